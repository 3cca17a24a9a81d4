import ./words

fn blank(label: Str, names: [Str]) -> Pattern {
  :blank(Frozen.of(Blank(label, Set.of(names.map(name => words.split(name))))))
}

fn optional(word: Str) -> Pattern { :choice([:word(word), :sequence([])]) }

fn ways(pattern: Pattern, sentence: Str) -> List<List<Filling>> {
  pattern.ways_to_match(words.split(sentence))
}

test "a pattern has to match the whole sentence" {
  pattern: Pattern = :sequence([optional("please"), :choice([:word("stop"), :word("halt")])])
  expect ways(pattern, each("stop", "halt", "please stop")) == [[]]
  expect ways(pattern, each("", "please", "stop please", "stop halt", "oh stop")).is_empty()
}

test "a blank takes a whole name, and never a part of one" {
  room = blank("room", ["living room", "guest bedroom"])
  expect ways(room, "living room")
    == [[Filling { label: "room", name: ["living", "room"], start: 0 }]]
  expect ways(room, each("living", "room", "living bedroom", "room living")).is_empty()
}

test "each way to fill the blanks is found" {
  pattern: Pattern = :sequence([blank("room", ["reading", "reading light"]), optional("light")])
  expect ways(pattern, "reading light").map(fillings => fillings[0].name.size).sorted() == [1, 2]
}

test "many optional words give one way, and don't take long" {
  pattern: Pattern = :sequence(List.filled(100, optional("very")))
  expect ways(pattern, "very ".repeat(50)) == [[]]
}
