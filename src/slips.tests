// Each test writes one kind of slip in many ways, and in every kind of line. Beside them are texts
// that only look like it, which have to be accepted.
import ./outcomes { complaint }

// Each `@` stands for the text that's tried, which is on the file's second line.
const in_patterns: [Str] = ["go: go @", "go: (go @ | x) x", "go: go [[x] @ x]", "<unused> = go @"]
const in_list = `{unused} = x | @`
const in_nickname = `{a = x} = y | @`
const in_wake_word = "wake = y | @"
const in_names: [Str] = [`go {a = 5@}: go`, `{a = 5 @} = y`]
const in_comment = "go: go # @"

// Empty advice is a part of every message.
const any_advice = ""

// The file has to be refused at that line with this advice, or accepted if there's none.
fn expect_advice(place: Str, text: Str, advice: Str?) {
  line = place.replace("@", text)
  told = complaint("\{a} = x | 5\n{line}")
  is_right = match advice {
    some(words) => told.starts_with("2: ") and told.contains(words)
    none => told == "accepted"
  }

  // This is written so that a failure shows the line, and what was said of it.
  expect (line, told, is_right) == (line, told, true)
}

// Every text that has at most this many of these pieces.
fn texts_of(pieces: [Str], most: Int) -> List<Text> {
  if most == 0 { return [""] }
  [""] + texts_of(pieces, most - 1).flat_map(rest => pieces.map(piece => piece + rest))
}

fn is_between_digits(chars: [Char], at: Int) -> Bool {
  chars.get(at - 1) is some('0'..='9') and chars.get(at + 1) is some('0'..='9')
}

test "a pattern may have a colon just where it's between two digits" {
  place = each(in_patterns)
  for text in texts_of([":", "0", "9", "x", " ", "\""], 4) {
    chars = text.char_list()
    var advice: Str? = none
    for at, c in chars {
      if c == ':' and not is_between_digits(chars, at) { advice = "as in `7:30`" }
    }

    expect_advice(place, text, advice)
  }
}

test "a pattern can't have the word priority directly before a whole number" {
  place = each(in_patterns)
  for word in ["priority", "PRIORITY", "“Priority”", "prio\u{ad}rity"] {
    for gap in [" ", "\t ", "\u{a0}", " ! "] {
      for number in ["0", "2", "-2", "+2", "02", "2.", "2 x", "\"2\"", "99999999999999999999"] {
        expect_advice(place, word + gap + number, "write `priority (2)`")
      }

      for other in ["", "(2)", "[2]", `{a}`, "| 2", "x 2", "2nd", "2.5", "2:30", "-", "--2"] {
        expect_advice(place, word + gap + other, none)
      }
    }
  }

  expect_advice(place, each("(priority) 2", "priority2", "top-priority 2", "2 priority"), none)
}

test "only a pattern is refused for a colon or a priority" {
  place = each(in_list, in_nickname, in_wake_word, in_comment)
  expect_advice(place, each("priority 2", "priority 2: x", "x: y", "7:"), none)
}

fn texts_with_dots() -> List<Text> {
  texts_of(["0", "9", ".", "..", "…", " ", "%"], 4)
    .filter(text => text.contains("..") or text.contains("…"))
}

test "outside a blank's list, dots are refused wherever they stand, but for a comment" {
  place = each(in_patterns + in_names + [in_nickname, in_wake_word])
  for text in texts_with_dots() {
    expect_advice(place, text, any_advice)
    expect_advice(in_comment, text, none)
  }
}

test "in a blank's list, dots are accepted just in a proper range" {
  // A range may be followed by a space or a full stop, as any word may.
  var proper = Set<Text>()
  for low in [0, 9, 90, 99] {
    for high in [0, 9, 90, 99].filter(high => low <= high) {
      for after in ["", " ", "."] { proper.extend(["{low}..{high}{after}", " {low}..{high}"]) }
    }
  }

  for text in texts_with_dots() {
    expect_advice(in_list, text, if proper.has(text) { none } else { "range" })
  }
}

test "a range doesn't excuse other dots on its line" {
  other = each("0..9..", "0..9...", "0..9…", "0..9 ..", ".. 0..9", "0..9 | x..", "x… | 0..9")
  expect_advice(in_list, other, "leave out the dots")
  expect_advice(in_list, `"0..9", | 20..30. | x.`, none)
}

test "single dots are accepted anywhere" {
  place = each(in_patterns + [in_list, in_nickname, in_wake_word])
  expect_advice(place, each("1.5", "no. 5.", "a.m.", "x. . x", ".5"), none)
}

test "two numbers joined by a dash are refused just as a whole name in a blank's list" {
  numbers = ["0", "100", "05", "-5", "+5", "2.5", ".5", "99999999999999999999"]
  dash = each("", " ", "\u{a0}") + each("-", "–") + each("", "\t ")
  for low in numbers {
    for high in numbers[..] + ["1,000"] {
      text = low + dash + high
      for name in [text, "“{text}”.", "{text} | 7"] { expect_advice(in_list, name, "`0..100`") }
      for name in ["flat {text}", "{text} x", "{text}%", "{text}-3", "{low}{dash}x", low] {
        expect_advice(in_list, name, none)
      }

      for place in in_patterns + [in_nickname, in_wake_word] { expect_advice(place, text, none) }
    }
  }

  expect_advice(in_list, each("-", "5-", "- 5", "5 5", "1.2.3-4", "7:30-8:00", "5 | -5"), none)
}

// A plain model of the comma or semicolon at this position, which goes by characters.
fn joins_alternatives(line: [Char], at: Int) -> Bool {
  depth = line[..at].count(c => c is '(' | '[') - line[..at].count(c => c is ')' | ']')
  if depth == 0 and line[0] != '<' { return false }

  next = line[at..].first_where(c => c is not (' ' | ',' | ';' | '"'))
  if next is none or next is some('|' | ')' | ']') { return false }

  var start = at, end = at
  while line[start - 1] is not (' ' | '%') { start -= 1 }
  while end < line.size and line[end] is not (' ' | '%' | '|' | ')' | ']') { end += 1 }
  while end > at and line[end - 1] is ',' | ';' | '"' { end -= 1 }
  not (line[at] == ','
    and is_between_digits(line, at)
    and line[start..end].count(c => c == ',') == 1)
}

test "in brackets or a part, a comma has to end an alternative or be alone in a number" {
  place = each(
    "go: go (x@) x",
    "go: [x@] go",
    "go: go ((x) x@|x)",
    "<unused> = x@",
    "<unused> = [x@] x",
    "go: x@",
    "go: [(x)] x@ (x)",
  )
  for text in texts_of([",", ";", "1", "1,1", " ", "\"", "%", " | x", " [x] "], 4) {
    line = place.replace("@", text).char_list()
    var advice: Str? = none
    for at, c in line {
      if c is ',' | ';' and joins_alternatives(line, at) { advice = "put `|` between" }
    }

    expect_advice(place, text, advice)
  }
}

test "a comma doesn't end an alternative before a word, a blank or a bracket" {
  text =
    each(`x, {a}`, `{a}, x`, "x, (y)", "(x), (y)", "x,y", "x ,y", ", x", "x\u{37e} y", "1, 000")
  expect_advice(each("go: go [@]", "<unused> = @"), text, "put `|` between")
  expect_advice(each("go: @", in_comment), text, none)
}
