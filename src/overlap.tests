import ./phrases

const blanks = """
  \{room} = living room | living room corner | guest room | hall
  \{spot} = room | living | corner
  """

fn shared(left: Str, right: Str) -> Text? {
  var graph = WordGraph()
  starts = phrases.parse("a: {left}\nb: {right}\n{blanks}").map(phrase => graph.add(phrase.pattern))
  question = Question { left: starts[0], right: starts[1], differences: [:differ] }
  shortest(graph, question).map(sentence => sentence.join(" "))
}

test "the shortest shared sentence is found" {
  expect shared("[please] turn (it | the lamp) down", "please turn [the lamp | it] down [now]")
    == "please turn it down"
  expect shared("a b c | [a] [b] [c] [d] [e] z", "a b c | [e] [d] [c] [b] [a] z") == "z"
}

test "the start of a sentence isn't a sentence" {
  expect shared("turn it down", each("turn it", "turn it down now", "it down")) is none
}

test "alternatives don't mix" {
  expect shared("a b | c d", "a d | c b") is none
  expect shared("([a] b | c) d", "a c d | d") is none
  expect shared("x (a [b] | c)", "x c b") is none
}

test "names stay whole" {
  expect shared(`to {room}`, `to {spot}`) is none
  expect shared(`to {room}`, `to guest room corner`) is none
  expect shared(`to {room}`, `to {spot} room corner`) == "to living room corner"
}

test "graphs are compared without listing their sentences" {
  many = "(a | b) ".repeat(100)
  expect shared("{many} x", "{many} y") is none
  expect shared(many, "b ".repeat(100)) == "b ".repeat(100).trim()
}
