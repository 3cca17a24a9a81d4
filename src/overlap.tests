import ./phrases
import ./words

const blanks = """
  \{room} = living room | living room corner | guest room | hall
  \{spot} = room | living | corner
  """

fn shared(left: Str, right: Str) -> Text? {
  var graph = WordGraph()
  starts = phrases.parse("a: {left}\nb: {right}\n{blanks}").map(phrase => graph.add(phrase.pattern))
  question = Question { left: starts[0], right: starts[1], differences: [:differ] }
  shortest(graph, question).map(sentence => sentence.join(" "))
}

test "the shortest shared sentence is found" {
  expect shared("[please] turn (it | the lamp) down", "please turn [the lamp | it] down [now]")
    == "please turn it down"
  expect shared("a b c | [a] [b] [c] [d] [e] z", "a b c | [e] [d] [c] [b] [a] z") == "z"
}

test "the start of a sentence isn't a sentence" {
  expect shared("turn it down", each("turn it", "turn it down now", "it down")) is none
}

test "alternatives don't mix" {
  expect shared("a b | c d", "a d | c b") is none
  expect shared("([a] b | c) d", "a c d | d") is none
  expect shared("x (a [b] | c)", "x c b") is none
}

test "names stay whole" {
  expect shared(`to {room}`, `to {spot}`) is none
  expect shared(`to {room}`, `to guest room corner`) is none
  expect shared(`to {room}`, `to {spot} room corner`) == "to living room corner"
}

test "graphs are compared without listing their sentences" {
  many = "(a | b) ".repeat(100)
  expect shared("{many} x", "{many} y") is none
  expect shared(many, "b ".repeat(100)) == "b ".repeat(100).trim()
}

fn room_preset(room: Str?) -> List<Binding> {
  name = room else return []
  [Binding { label: "room", name: words.split(name) }]
}

// Each side is a pattern, and the room that it presets, if any.
fn differing(left: (Str, Str?), right: (Str, Str?)) -> Text? {
  var graph = WordGraph()
  book = phrases.parse("a: {left.0}\na: {right.0}\n{blanks}")
  starts = book.map(phrase => graph.add(phrase.pattern))
  (left_presets, right_presets) = (room_preset(left.1), room_preset(right.1))
  question = Question {
    left: starts[0],
    right: starts[1],
    differences: [:unfilled(graph.label_number("room"))],
    left_presets,
    right_presets,
  }

  shortest(graph, question).map(sentence => sentence.join(" "))
}

test "a preset differs from another name, and from none" {
  expect differing(("go", "hall"), ("go", "hall")) is none
  expect differing(("go", "hall"), ("go", "guest room")) == "go"
  expect differing(("go", "hall"), ("go", none)) == "go"
  expect differing(("go", none), ("go", "hall")) == "go"
}

test "a preset is compared with the name that the other pattern is told" {
  expect differing((`go {room}`, none), ("go hall", "hall")) is none
  expect differing(("go hall", "hall"), (`go {room}`, none)) is none
  expect differing((`go {room}`, "guest room"), ("go hall", "guest room")) == "go hall"
  expect differing(("go hall", "guest room"), (`go {room}`, "guest room")) == "go hall"
}

test "presets make no difference where both patterns are told a name" {
  expect differing((`go {room}`, "hall"), (`go [{room}]`, "guest room")) is none
}
