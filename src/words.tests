test "case, spacing and sentence punctuation don't matter" {
  expect split("  “Turn the\tLIGHT down,  please!” ") == ["turn", "the", "light", "down", "please"]
  expect split(" ... ? ").is_empty()
}

test "an accent or an apostrophe may be typed either way" {
  expect split("CAFE\u{301} kid’s") == split("café kid's")
  expect split("café") != split("cafe")
}

test "a number keeps its sign and its point, but not its percent sign" {
  expect split("-5 .5 1.5 5. 50%") == ["-5", ".5", "1.5", "5", "50", "%"]
}

test "a sentence that's printed can be typed back in" (text: Text) {
  expect split(split(text).join(" ")) == split(text)
}
