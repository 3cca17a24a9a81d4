// Finds a shortest sentence that two patterns share, by walking their word graphs side by side.
import ./pattern { Binding, Filling, Name }
import ./word_graph { Edge, Fill, NodeId, WordGraph, filled_after }
import ./words { Word }

part proofs/overlap

// Whether the two walks mean different things. For one action, that takes a blank that they fill
// differently. A state watches just one blank, since all of them would multiply the states.
pub type Difference = differ | unfilled(label: Int) | only_left(Fill) | only_right(Fill)

fn name_for(label: Int, fill: Fill?) -> Int? {
  if fill is some(filled) and filled.label == label { filled.name } else { none }
}

// Returns none once both walks have given the blank the same name, since neither fills it again.
fn compare(label: Int, left: Int?, right: Int?) -> Difference? {
  match (left, right) {
    (none, none) => :unfilled(label)
    (some(name), none) => :only_left(Fill { label, name })
    (none, some(name)) => :only_right(Fill { label, name })
    (some(a), some(b)) => if a == b { none } else { :differ }
  }
}

fn Difference.after(self, left: Fill?, right: Fill?) -> Difference? {
  match self {
    :differ => :differ
    :unfilled(label) => compare(label, name_for(label, left), name_for(label, right))
    :only_left(fill) => compare(fill.label, fill.name, name_for(fill.label, right))
    :only_right(fill) => compare(fill.label, name_for(fill.label, left), fill.name)
  }
}

fn preset_name(graph: WordGraph, presets: [Binding], label: Int) -> read Name? {
  presets.first_where(preset => graph.labels.get(preset.label) == label)?.name
}

fn is_preset(graph: WordGraph, presets: [Binding], fill: Fill) -> Bool {
  preset_name(graph, presets, fill.label) is some(name) and graph.names.get(name) == fill.name
}

// Do the walks differ at the end, once presets have filled the blank for those that didn't?
fn Difference.remains(self, graph: WordGraph, question: Question) -> Bool {
  match self {
    :differ => true
    :unfilled(label) => preset_name(graph, question.left_presets, label)
      != preset_name(graph, question.right_presets, label)
    :only_left(fill) => not is_preset(graph, question.right_presets, fill)
    :only_right(fill) => not is_preset(graph, question.left_presets, fill)
  }
}

// Where the two walks stand after the same words, and everywhere that the avoided patterns could.
data State { left: NodeId, right: NodeId, difference: Difference, avoided: List<NodeId> }

fn State.is_goal(self, graph: WordGraph, question: Question) -> Bool {
  @left == word_graph.end
    and @right == word_graph.end
    and @difference.remains(graph, question)
    and not @avoided.has(word_graph.end)
}

// The last word of a sentence that reaches a state, and the index of the state before that word.
data Origin { previous: Size, word: Word }

// The search is breadth-first. `states` is its queue too, since a Set keeps its order.
type Search {
  graph: read WordGraph,
  states: Set<State> = Set(),
  origins: List<Origin?> = [],
  depths: ProofOnly<List<Int>> = proof_only([]),  // the number of words that lead to each state
}

fn push_skips(graph: WordGraph, state: State, edit pending: List<State>) {
  claim every next: State {
    if (old pending).has(next) or skips_to(graph, state, next) { pending.has(next) }
  }

  for left in graph.nodes[state.left].skips { pending.push(State { ..state, left }) }
  for right in graph.nodes[state.right].skips { pending.push(State { ..state, right }) }
}

// Skips add no words, so what they lead to is queued now, ahead of any longer sentence.
fn Search.reach(edit self, take first: State, origin: Origin?) {
  spec depth = old @depth_after(origin)
  proved require @is_in_order(@depth_after(origin)) and @has_all_skips()
  proved require if origin is some(last) { last.previous < @states.size }
  claim @is_in_order(depth) and @has_all_skips() and @grew_from(old self)
  claim @states.has(old first)

  if @states.has(first) { return }

  var pending: List<State> = [first]
  while pending.pop() is some(state) {
    invariant @is_in_order(depth)
      and @has_skips_or_pending(old @states.size, depth, pending)
      and @grew_from(old self)
    invariant @states.has(old first) or pending.has(old first)

    if not @states.add(state) { continue }
    @origins.push(copy origin)
    @depths = proof_only(@depths + [depth])
    push_skips(@graph, state, edit pending)
  }
}

// Follows each pair of edges that both walks can take for this word.
fn Search.follow(edit self, index: Size, state: State, word: Word, lefts: [Edge], rights: [Edge]) {
  proved require @can_expand(index) and state == @states.key_at(index)
  claim @can_expand(index) and @grew_from(old self)
  claim every left in lefts {
    every right in rights { @has_step(index, word, left, right) }
  }

  origin = Origin { previous: index, word }
  avoided = @graph.after_word(state.avoided, word)
  for done, left in lefts {
    invariant @can_expand(index) and @grew_from(old self)
    invariant every i in 0..done {
      every other in rights { @has_step(index, word, lefts[i], other) }
    }

    spec before = self
    for taken, right in rights {
      invariant @can_expand(index) and @grew_from(before)
      invariant every j in 0..taken { @has_step(index, word, left, rights[j]) }

      difference = state.difference.after(left.fill, right.fill) else continue
      @reach(State { left: left.to, right: right.to, difference, avoided: copy avoided }, origin)
    }
  }
}

// Follows each word that both walks can take next.
fn Search.expand(edit self, index: Size) {
  proved require @can_expand(index)
  claim @can_expand(index) and @grew_from(old self)
  claim every word: Word { @has_steps(index, word) }

  state = copy @states.key_at(index)
  graph = @graph
  left_edges = graph.nodes[state.left].edges
  right_edges = graph.nodes[state.right].edges
  fewer = if left_edges.size <= right_edges.size { left_edges } else { right_edges }
  for word, _ in fewer {
    invariant @can_expand(index) and @grew_from(old self)
    invariant every other: Word { _rest.has(other) or @has_steps(index, other) }

    rights = right_edges.get(word) else continue
    lefts = left_edges.get(word) else continue
    @follow(index, state, word, lefts, rights)
  }
}

fn Search.sentence_to(self, index: Size) -> List<Word> {
  proved require @can_expand(index)
  claim result.size == @depths[index]

  var sentence = List<Word>(), at = index
  while @origins[at] is some(origin) {
    invariant at <= index and sentence.size + @depths[at] == @depths[index]

    sentence.push(copy origin.word)
    at = origin.previous
  }

  sentence.reversed()
}

pub data Question {
  left: NodeId,  // where the two patterns start
  right: NodeId,
  differences: List<Difference>,  // each way in which their meanings might come to differ
  avoided: List<NodeId> = [],     // the starts of other patterns, which mustn't match the sentence
  left_presets: [Binding] = [],
  right_presets: [Binding] = [],
}

// A sentence, two ways to fill blanks with it, and a blank that they may fill differently.
pub data Example { sentence: List<Word>, left: List<Filling>, right: List<Filling>, label: Text }

// Do both patterns say this sentence, with different meanings, while no avoided one does?
pub spec fn answers(graph: WordGraph, question: Question, example: Example) -> Bool {
  graph.finishes(example.sentence, example.left, question.left, 0, 0)
    and graph.finishes(example.sentence, example.right, question.right, 0, 0)
    and any difference in question.differences {
      will_differ(graph, question, difference, example, 0, 0)
    }
    and not any node in question.avoided { graph.may_end(node, example.sentence, 0) }
}

// Returns a sentence with the fewest words, of those that the patterns give different meanings.
pub fn shortest(graph: WordGraph, question: Question) -> List<Word>? {
  claim every example: Example {
    if answers(graph, question, example) {
      result is some(sentence) and sentence.size <= example.sentence.size
    }
  }

  var search = Search { graph }, index: Size = 0
  for done, difference in question.differences {
    invariant every i in 0..done { search.has_start(question, question.differences[i]) }

    avoided = graph.with_skips(question.avoided)
    search.reach(State { left: question.left, right: question.right, difference, avoided }, none)
  }

  while index < search.states.size {
    invariant identical(search.graph, graph) and search.has_searched(question, index)

    proof nothing_shorter_is_missed(search, question, index)
    if search.states.key_at(index).is_goal(graph, question) { return search.sentence_to(index) }
    search.expand(index)
    index += 1
  }

  proof nothing_shorter_is_missed(search, question, index)
  none
}
