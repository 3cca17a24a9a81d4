// Finds a shortest sentence that two patterns share, by walking their word graphs side by side.
import ./word_graph { Fill, NodeId, WordGraph }
import ./words { Word }

// Whether the two walks mean different things. For one action, that takes a blank that they fill
// differently. A state watches just one blank, since all of them would multiply the states.
pub type Difference = differ | unfilled(label: Int) | only_left(Fill) | only_right(Fill)

fn name_for(label: Int, fill: Fill?) -> Int? {
  if fill is some(filled) and filled.label == label { filled.name } else { none }
}

// Returns none once both walks have given the blank the same name, since neither fills it again.
fn compare(label: Int, left: Int?, right: Int?) -> Difference? {
  match (left, right) {
    (none, none) => :unfilled(label)
    (some(name), none) => :only_left(Fill { label, name })
    (none, some(name)) => :only_right(Fill { label, name })
    (some(a), some(b)) => if a == b { none } else { :differ }
  }
}

fn Difference.after(self, left: Fill?, right: Fill?) -> Difference? {
  match self {
    :differ => :differ
    :unfilled(label) => compare(label, name_for(label, left), name_for(label, right))
    :only_left(fill) => compare(fill.label, fill.name, name_for(fill.label, right))
    :only_right(fill) => compare(fill.label, name_for(fill.label, left), fill.name)
  }
}

// Where the two walks stand after the same words, and everywhere that the avoided patterns could.
data State { left: NodeId, right: NodeId, difference: Difference, avoided: List<NodeId> }

fn State.is_goal(self) -> Bool {
  @left == word_graph.end
    and @right == word_graph.end
    and @difference is not :unfilled(_)
    and not @avoided.has(word_graph.end)
}

// The last word of a sentence that reaches a state, and the index of the state before that word.
data Origin { previous: Size, word: Word }

// The search is breadth-first. `states` is its queue too, since a Set keeps its order.
type Search { graph: read WordGraph, states: Set<State> = Set(), origins: List<Origin?> = [] }

// Skips add no words, so what they lead to is queued now, ahead of any longer sentence.
fn Search.reach(edit self, take first: State, origin: Origin?) {
  if @states.has(first) { return }

  var pending: List<State> = [first]
  while pending.pop() is some(state) {
    if not @states.add(state) { continue }
    @origins.push(copy origin)
    for left in @graph.nodes[state.left].skips { pending.push(State { ..state, left }) }
    for right in @graph.nodes[state.right].skips { pending.push(State { ..state, right }) }
  }
}

// Follows each word that both walks can take next.
fn Search.expand(edit self, index: Size) {
  state = copy @states.key_at(index)
  graph = @graph
  left_edges = graph.nodes[state.left].edges
  right_edges = graph.nodes[state.right].edges
  fewer = if left_edges.size <= right_edges.size { left_edges } else { right_edges }
  for word, _ in fewer {
    rights = right_edges.get(word) else continue
    lefts = left_edges.get(word) else continue
    origin = Origin { previous: index, word: copy word }
    avoided = graph.after_word(state.avoided, word)
    for left in lefts {
      for right in rights {
        difference = state.difference.after(left.fill, right.fill) else continue
        @reach(State { left: left.to, right: right.to, difference, avoided: copy avoided }, origin)
      }
    }
  }
}

fn Search.sentence_to(self, index: Size) -> List<Word> {
  var sentence = List<Word>(), at = index
  while @origins[at] is some(origin) {
    sentence.push(copy origin.word)
    at = origin.previous
  }

  sentence.reversed()
}

pub data Question {
  left: NodeId,  // where the two patterns start
  right: NodeId,
  differences: List<Difference>,  // each way in which their meanings might come to differ
  avoided: List<NodeId> = [],     // the starts of other patterns, which mustn't match the sentence
}

// Returns a sentence with the fewest words, of those that the patterns give different meanings.
pub fn shortest(graph: WordGraph, question: Question) -> List<Word>? {
  var search = Search { graph }, index: Size = 0
  for difference in question.differences {
    avoided = graph.with_skips(question.avoided)
    search.reach(State { left: question.left, right: question.right, difference, avoided }, none)
  }

  while index < search.states.size {
    if search.states.key_at(index).is_goal() { return search.sentence_to(index) }
    search.expand(index)
    index += 1
  }

  none
}
