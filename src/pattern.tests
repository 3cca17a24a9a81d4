import ./words

// Each nickname comes before the name that it stands for.
fn blank(label: Str, names: [Str], nicknames: [(Str, Str)] = []) -> Pattern {
  var made = Blank(label)
  for name in names { made.add_name(words.split(name)) }
  for (said, name) in nicknames { made.add_nickname(words.split(said), words.split(name)) }
  :blank(Frozen.of(made))
}

fn optional(word: Str) -> Pattern { :choice([:word(word), :sequence([])]) }

fn ways(pattern: Pattern, sentence: Str) -> List<List<Filling>> {
  pattern.ways_to_match(words.split(sentence))
}

test "a pattern has to match the whole sentence" {
  pattern: Pattern = :sequence([optional("please"), :choice([:word("stop"), :word("halt")])])
  expect ways(pattern, each("stop", "halt", "please stop")) == [[]]
  expect ways(pattern, each("", "please", "stop please", "stop halt", "oh stop")).is_empty()
}

test "a blank takes a whole name, and never a part of one" {
  room = blank("room", ["living room", "guest bedroom"])
  expect ways(room, "living room")
    == [[Filling { label: "room", name: ["living", "room"], start: 0, end: 2 }]]
  expect ways(room, each("living", "room", "living bedroom", "room living")).is_empty()
}

test "each way to fill the blanks is found" {
  pattern: Pattern = :sequence([blank("room", ["reading", "reading light"]), optional("light")])
  expect ways(pattern, "reading light").map(fillings => fillings[0].name.size).sorted() == [1, 2]
}

test "a nickname, said whole, fills the blank with its name" {
  room = blank("room", ["hall"], [("the way in", "hall")])
  expect ways(room, "the way in") == [[Filling { label: "room", name: ["hall"], start: 0, end: 3 }]]
  expect ways(room, each("the way", "way in", "the hall in")).is_empty()
}

test "words fill a blank once with each name that they stand for" {
  room = blank(
    "room",
    ["den", "hall", "loft"],
    [("den", "hall"), ("den", "den"), ("den", "loft"), ("den", "hall")],
  )
  expect ways(room, "den").map(fillings => fillings[0].name) == [["den"], ["hall"], ["loft"]]
}

test "many optional words give one way, and don't take long" {
  pattern: Pattern = :sequence(List.filled(100, optional("very")))
  expect ways(pattern, "very ".repeat(50)) == [[]]
}
