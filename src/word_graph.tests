import ./model { Saying }
import ./phrases

// Writes a fill as the model does.
fn WordGraph.spelled(self, fill: Fill) -> Text {
  "{@labels.keys()[fill.label]}={@names.keys()[fill.name].join(" ")}"
}

// Lists what every path from this node to the end says.
fn WordGraph.sayings(self, node: NodeId) -> List<Saying> {
  var sayings = @nodes[node].skips.flat_map(next => @sayings(next))
  if node == end { sayings.push(Saying { words: [], blanks: [] }) }
  for word, edges in @nodes[node].edges {
    for edge in edges {
      for rest in @sayings(edge.to) {
        var saying = copy rest
        saying.words.insert(0, word)
        if edge.fill is some(fill) { saying.blanks.push(@spelled(fill)) }
        saying.blanks.sort()
        sayings.push(saying)
      }
    }
  }

  sayings
}

test "a phrase's paths say just what the model's phrase does" (seed: u32) {
  for offset in 0..10 {
    book = model.random_book(Int(seed) * 10 + offset)
    var graph = WordGraph()
    starts = phrases.parse(book.file).map(phrase => {
      awake = graph.add(phrase.pattern)
      graph.add_wake_words(phrase.wake_words, awake)
    })

    for index, taught in book.phrases {
      unmarked = taught.sayings.map(saying => Saying { ..saying, marked: [] })
      expect Set.of(graph.sayings(starts[index])) == Set.of(unmarked)
    }
  }
}

test "a nickname's path fills the blank with its name" {
  var room = Blank("room")
  room.add_name(["living", "room"])
  room.add_nickname(["living"], ["living", "room"])
  var graph = WordGraph()
  start = graph.add(:blank(Frozen.of(room)))
  expect Set.of(graph.sayings(start)) == Set.of([
    Saying { words: ["living", "room"], blanks: ["room=living room"] },
    Saying { words: ["living"], blanks: ["room=living room"] },
  ])
}
