import ./model { Saying }
import ./phrases

// Writes a fill as the model does.
fn WordGraph.spelled(self, fill: Fill) -> Text {
  "{@labels.keys()[fill.label]}={@names.keys()[fill.name].join(" ")}"
}

// Lists what every path from this node to the end says.
fn WordGraph.sayings(self, node: NodeId) -> List<Saying> {
  var sayings = @nodes[node].skips.flat_map(next => @sayings(next))
  if node == end { sayings.push(Saying { words: [], blanks: [] }) }
  for word, edges in @nodes[node].edges {
    for edge in edges {
      for rest in @sayings(edge.to) {
        var saying = copy rest
        saying.words.insert(0, word)
        if edge.fill is some(fill) { saying.blanks.push(@spelled(fill)) }
        saying.blanks.sort()
        sayings.push(saying)
      }
    }
  }

  sayings
}

test "a phrase's paths say just what the model's phrase does" (seed: u32) {
  for offset in 0..10 {
    book = model.random_book(Int(seed) * 10 + offset)
    var graph = WordGraph()
    starts = phrases.parse(book.file).map(phrase => {
      awake = graph.add(phrase.pattern)
      graph.add_wake_words(phrase.wake_words, awake)
    })

    for index, taught in book.phrases {
      unmarked = taught.sayings.map(saying => Saying { ..saying, marked: [] })
      expect Set.of(graph.sayings(starts[index])) == Set.of(unmarked)
    }
  }
}

test "a nickname's path fills the blank with its name" {
  var room = Blank("room")
  room.add_name(["living", "room"])
  room.add_nickname(["living"], ["living", "room"])
  var graph = WordGraph()
  start = graph.add(:blank(Frozen.of(room)))
  expect Set.of(graph.sayings(start)) == Set.of([
    Saying { words: ["living", "room"], blanks: ["room=living room"] },
    Saying { words: ["living"], blanks: ["room=living room"] },
  ])
}

// The most nodes that any words lead to. The search may pair each with each of another phrase's.
fn WordGraph.width(self, start: NodeId) -> Int {
  var places = Set.of([@with_skips([start])]), index = 0
  while index < places.size {
    place = copy places.key_at(index)
    for node in place {
      for word, _ in @nodes[node].edges { places.add(@after_word(place, word)) }
    }

    index += 1
  }

  places.map(place => place.size).max() else panic("there's a first place")
}

// In each of these, `@` is the number of the alternative.
const alike: [Str] = [
  "the lamp@",
  "the big old lamp@ [light]",
  "[the] lamp@",
  "[the] [big] lamp@",
  "(the | my [own]) lamp@",
  "[the big] lamp@",
  "(the lamp@ | the light@) bulb",
  "([the] lamp@) bulb",
  "<article> lamp@",
  `{room} lamp@`,
  `the [{room}] lamp@`,
  "<lamp@>",
  `{lamp@}`,
]

// Compiles a part that lists the two forms of alternative in turn, each this many times.
fn width_of_list(first: Str, second: Str, count: Int) -> Int {
  var file = "go: set <list> to dim\n<article> = [the | a]\n\{room} = hall | big room\n"
  var alternatives = List<Text>()
  for number in 0..2 * count {
    alternatives.push((if number % 2 == 0 { first } else { second }).replace("@", "{number}"))
    file.add("<lamp@> = [the] lamp@\n\{lamp@} = the lamp@\n".replace("@", "{number}"))
  }

  var graph = WordGraph()
  start = graph.add(phrases.parse("{file}<list> = {alternatives.join(" | ")}")[0].pattern)
  graph.width(start)
}

test "more alternatives that begin alike give the search no more nodes to pair" {
  (first, second) = (each(alike), each(alike))
  expect width_of_list(first, second, 10) == width_of_list(first, second, 2)
}
