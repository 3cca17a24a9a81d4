// Helps a test to write one kind of slip in many ways, and in every kind of line.
import ../outcomes { complaint }

// Each `@` stands for the text that's tried, which is on the file's second line.
pub const in_patterns: [Str] = [
  "go: go @", "go: (go @ | x) x", "go: go [[x] @ x]", "<unused> = go @",
]

pub const in_list = `{unused} = x | @`
pub const in_nickname = `{a = x} = y | @`
pub const in_wake_word = "wake = y | @"
pub const in_names: [Str] = [`go {a = 5@}: go`, `{a = 5 @} = y`]
pub const in_comment = "go: go # @"

// Empty advice is a part of every message.
pub const any_advice = ""

// The file has to be refused at that line with this advice, or accepted if there's none.
pub fn expect_advice(place: Str, text: Str, advice: Str?) {
  line = place.replace("@", text)
  told = complaint("\{a} = x | 5\n{line}")
  is_right = match advice {
    some(words) => told.starts_with("2: ") and told.contains(words)
    none => told == "accepted"
  }

  // This is written so that a failure shows the line, and what was said of it.
  expect (line, told, is_right) == (line, told, true)
}

// Every text that has at most this many of these pieces.
pub fn texts_of(pieces: [Str], most: Int) -> List<Text> {
  if most == 0 { return [""] }
  [""] + texts_of(pieces, most - 1).flat_map(rest => pieces.map(piece => piece + rest))
}
