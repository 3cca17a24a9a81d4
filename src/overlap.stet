// Finds a shortest sentence that two patterns share, by walking their word graphs side by side.
import ./word_graph { NodeId, WordGraph }
import ./words { Word }

// Where the two walks stand after the same words.
data State { left: NodeId, right: NodeId }

fn State.is_goal(self) -> Bool { @left == word_graph.end and @right == word_graph.end }

// The last word of a sentence that reaches a state, and the index of the state before that word.
data Origin { previous: Size, word: Word }

// The search is breadth-first. `states` is its queue too, since a Set keeps its order.
type Search { graph: read WordGraph, states: Set<State> = Set(), origins: List<Origin?> = [] }

// Skips add no words, so what they lead to is queued now, ahead of any longer sentence.
fn Search.reach(edit self, take first: State, origin: Origin?) {
  if @states.has(first) { return }

  var pending: List<State> = [first]
  while pending.pop() is some(state) {
    if not @states.add(state) { continue }
    @origins.push(copy origin)
    for left in @graph.nodes[state.left].skips { pending.push(State { ..state, left }) }
    for right in @graph.nodes[state.right].skips { pending.push(State { ..state, right }) }
  }
}

// Follows each word that both walks can take next.
fn Search.expand(edit self, index: Size) {
  state = copy @states.key_at(index)
  graph = @graph
  left_edges = graph.nodes[state.left].edges
  right_edges = graph.nodes[state.right].edges
  fewer = if left_edges.size <= right_edges.size { left_edges } else { right_edges }
  for word, _ in fewer {
    rights = right_edges.get(word) else continue
    lefts = left_edges.get(word) else continue
    origin = Origin { previous: index, word: copy word }
    for left in lefts {
      for right in rights { @reach(State { left: left.to, right: right.to }, origin) }
    }
  }
}

fn Search.sentence_to(self, index: Size) -> List<Word> {
  var sentence = List<Word>(), at = index
  while @origins[at] is some(origin) {
    sentence.push(copy origin.word)
    at = origin.previous
  }

  sentence.reversed()
}

// Returns a sentence with the fewest words of those that the patterns at these two starts share.
pub fn shortest(graph: WordGraph, left: NodeId, right: NodeId) -> List<Word>? {
  var search = Search { graph }, index: Size = 0
  search.reach(State { left, right }, none)
  while index < search.states.size {
    if search.states.key_at(index).is_goal() { return search.sentence_to(index) }
    search.expand(index)
    index += 1
  }

  none
}
