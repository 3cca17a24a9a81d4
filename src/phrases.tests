import ./words

// Does the file's first phrase match the sentence?
fn accepts(file: Str, sentence: Str) -> Bool {
  not parse(file)[0].pattern.ways_to_match(words.split(sentence)).is_empty()
}

fn complaint(file: Str) -> Text {
  _ = parse(file) catch bad { return "{bad.line}: {bad.problem.message()}" }
  "accepted"
}

test "a phrase has a line, an action and a priority" {
  phrases = parse("\u{feff}#Mine\r\n\r\nLights_On: on\r\nnight priority -2 : sleep # at ten\n")
  expect phrases.map(phrase => (phrase.line, phrase.action, phrase.priority))
    == [(3, "lights_on", 0), (4, "night", -2)]
  expect phrases[1].pattern == :word("sleep")
  expect parse("").is_empty()
}

test "optional words and alternatives nest" {
  file = "on: [Please], (turn|switch) on [the [big | small]] lamp #2 | let there be light!"
  expect accepts(file, each("turn on lamp #2", "please switch on the small lamp #2"))
  expect accepts(file, "let there be light")
  expect not accepts(file, each("turn on big lamp #2", "turn on lamp", "please let there be light"))
}

test "a bad heading is refused" {
  expect parse(each("lights on", ": on", "lights on: on", "on rank 2: on")) fails BadLine {
    line: 1,
    problem: :bad_heading,
  }

  expect complaint("\non!: on") == "2: \"on!\" isn't a label: use letters, digits, _ and -"
  expect parse("on priority {each("high", "1.5", "9223372036854775808")}: on") fails BadLine {
    line: 1,
    problem: :bad_priority,
  }
}

test "brackets have to pair up, around whole words" {
  expect complaint("on: (a | b") == "1: expected `)`"
  expect complaint("on: a [b) c") == "1: expected `]`"
  expect complaint("on: a b]") == "1: unexpected `]`"
  expect parse(
    each("on: light[s]", "on: (bed | bath)room", "on: (bed | bath)(room | rooms)")
  ) fails BadLine { line: 1, problem: :bracket_inside_word }
}

test "a phrase needs words" {
  expect parse(
    each("on:", "on: ?", "on: a ()", "on: a []", "on: a (b |)", "on: | a")
  ) fails BadLine { line: 1, problem: :no_words }
  expect parse(each("on: [a] [b]", "on: a | [b]")) fails BadLine { line: 1, problem: :all_optional }
}
