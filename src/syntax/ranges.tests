// Beside each way to mistype a range are texts that only look like one, which have to be accepted.
import server/scenarios
import ../main { refused, run_on, with_tool }
import ../outcomes { accepts }
import ../phrases
import ../problem { BadLine }
import ./places {
  any_advice, expect_advice, in_comment, in_list, in_names, in_nickname, in_patterns, in_wake_word,
  texts_of,
}

test "a range has each number from its low end to its high end, and no other" {
  (low, high) = each((0, 0), (0, 100), (99, 1001), (0, 9999), (9999, 9999))
  :blank(level) =
    phrases.parse("set: \{level}\n\{level} = {low}..{high}")[0].pattern else panic("it's a blank")
  expect level.names.size == high - low + 1
  for number in low..=high { expect level.names.has(["{number}"]) }
}

test "a range is checked" {
  expect phrases.parse("\{a} = {each("0..9999", "5..5")}").is_empty()
  expect phrases.parse(
    "\{a} = {each("0..10000", "2..1", "-1..5", "a..z", "..5", "0 .. 5")}"
  ) fails BadLine { line: 1, problem: :bad_range }
  expect phrases.parse("dim: dim to 0..100") fails BadLine { line: 1, problem: :misplaced_range }
}

test "a range that would be read as something else is refused" {
  range = each("0.. 100", "0 ... 100", "0…100", "5..", "00..59", "0..05")
  expect phrases.parse("\{a} = off | {range}") fails BadLine { line: 1, problem: :bad_range }
}

test "however a range is typed, it's refused or has both its ends as they were written" {
  (low, high) = (each("0", "5", "00", "05"), each("9", "09", "10"))
  dots = each("", " ", "\u{a0}") + each("..", "...", "....", "…", ". .") + each("", " ", "\t")
  file = "set: set \{level}\n\{level} = {low}{dots}{high}"
  _ = phrases.parse(file) catch bad {
    expect bad == BadLine { line: 2, problem: :bad_range }
    return
  }

  expect accepts(file, "set {low}") and accepts(file, "set {high}")
}

fn texts_with_dots() -> List<Text> {
  texts_of(["0", "9", ".", "..", "…", " ", "%"], 4)
    .filter(text => text.contains("..") or text.contains("…"))
}

test "outside a blank's list, dots are refused wherever they stand, but for a comment" {
  place = each(in_patterns + in_names + [in_nickname, in_wake_word])
  for text in texts_with_dots() {
    expect_advice(place, text, any_advice)
    expect_advice(in_comment, text, none)
  }
}

test "in a blank's list, dots are accepted just in a proper range" {
  // A range may be followed by a space or a full stop, as any word may.
  var proper = Set<Text>()
  for low in [0, 9, 90, 99] {
    for high in [0, 9, 90, 99].filter(high => low <= high) {
      for after in ["", " ", "."] { proper.extend(["{low}..{high}{after}", " {low}..{high}"]) }
    }
  }

  for text in texts_with_dots() {
    expect_advice(in_list, text, if proper.has(text) { none } else { "range" })
  }
}

test "a range doesn't excuse other dots on its line" {
  other = each("0..9..", "0..9...", "0..9…", "0..9 ..", ".. 0..9", "0..9 | x..", "x… | 0..9")
  expect_advice(in_list, other, "leave out the dots")
  expect_advice(in_list, `"0..9", | 20..30. | x.`, none)
}

test "single dots are accepted anywhere" {
  place = each(in_patterns + [in_list, in_nickname, in_wake_word])
  expect_advice(place, each("1.5", "no. 5.", "a.m.", "x. . x", ".5"), none)
}

test "single dots are only punctuation" {
  file = "go: 3. 2. \{song}\n\{song} = oops. again | 1.5 | no. 5. | 7..9."
  expect accepts(file, "3 2 {each("oops again", "1.5", "no 5", "8")}")
}

test "two numbers joined by a dash are refused just as a whole name in a blank's list" {
  numbers = ["0", "100", "05", "-5", "+5", "2.5", ".5", "99999999999999999999"]
  dash = each("", " ", "\u{a0}") + each("-", "–") + each("", "\t ")
  for low in numbers {
    for high in numbers[..] + ["1,000"] {
      text = low + dash + high
      for name in [text, "“{text}”.", "{text} | 7"] { expect_advice(in_list, name, "`0..100`") }
      for name in ["flat {text}", "{text} x", "{text}%", "{text}-3", "{low}{dash}x", low] {
        expect_advice(in_list, name, none)
      }

      for place in in_patterns + [in_nickname, in_wake_word] { expect_advice(place, text, none) }
    }
  }

  expect_advice(in_list, each("-", "5-", "- 5", "5 5", "1.2.3-4", "7:30-8:00", "5 | -5"), none)
}

const dots_advice = "leave out the dots: `..` and `…` are only for a range in a blank's list, as in `\{level} = 0..100`"
const dash_advice = "write a range with two dots, as in `0..100`, or make this a nickname, as in `\{shop = deli} = 7-11`"

test "a mistyped range is refused, and not taken for words" with scenarios {
  (dim, half) = (`dim: dim to {level}`, "half: dim to 50")
  dashed = each(`{level} = 0-100`, `{level} = max | 0-100`)
  dotted = each(`{level} = 0% ... 100%`, `{level} = 1 | 2 | ... 100`)
  with_tool(() => {
    expect run_on([dashed, dim, half], "check book") == refused("book:1: {dash_advice}")
    expect run_on([dim, half, dotted], "check book") == refused("book:3: {dots_advice}")
    expect run_on(["dim: dim to <level>", "<level> = 0…100", half], "check book")
      == refused("book:2: {dots_advice}")
  })
}

test "a broken range among nicknames gets advice on nicknames" with scenarios {
  file = [`{level} = 0..100`, `{level = 50} = half | 40.. 60`, `dim: dim to {level}`]
  with_tool(() => {
    expect run_on(file, "check book")
      == refused("book:2: a nickname is plain words, with no brackets, range, part or blank")
  })
}
