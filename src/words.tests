test "case, spacing and sentence punctuation don't matter" {
  expect split("  “Turn the\tLIGHT down,  please!” ") == ["turn", "the", "light", "down", "please"]
  expect split(" ... ? ").is_empty()
}

test "each mark that's dropped is dropped only on its side of a word" {
  for mark in "\"“”„«»¿¡".chars { expect split("{mark}on a{mark}b") == ["on", "a{mark}b"] }
  for mark in "\"“”„«».,;:!?…".chars { expect split("on{mark} off{mark}{mark}") == ["on", "off"] }
  for mark in ".,;:!?-'#".chars { expect split("{mark}5") == ["{mark}5"] }
  expect split("kids' 5-") == ["kids'", "5-"]
}

test "an accent or an apostrophe may be typed either way" {
  expect split("CAFE\u{301} kid’s") == split("café kid's")
  expect split("café") != split("cafe")
}

test "each way to type an apostrophe gives the same word" {
  mark = each("‘", "’", "ʼ", "´", "`", "＇")
  expect split("rock {mark}n{mark} roll kid{mark}s") == ["rock", "'n'", "roll", "kid's"]
}

test "a Greek question mark is dropped, like the semicolon that it's printed as" {
  expect split("on\u{37e}") == ["on"]
}

test "a number keeps its sign and its point, but not its percent sign" {
  expect split("-5 .5 1.5 5. 50%") == ["-5", ".5", "1.5", "5", "50", "%"]
}

test "a sentence that's printed can be typed back in" (text: Text) {
  expect split(split(text).join(" ")) == split(text)
}

test "any character gives the same words in each of its forms, and as it's printed" {
  for code in 0..0x20000 {
    c = Char.of(u32(code)) else continue
    text = "{c}a{c}b{c}"
    found = split(text)
    expect split(unicode.nfd(text)) == found and split(unicode.fold_full(text)) == found
    expect split(found.join(" ")) == found
  }
}
