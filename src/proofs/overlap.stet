// Why the search misses nothing. It has taken every step from the states that it has expanded, so
// the two walks for any example lead to a state that's still queued, by no more words than they
// say.
part of overlap

spec fn Search.depth_after(self, origin: Origin?) -> Int {
  if origin is some(last) and last.previous < @depths.size { @depths[last.previous] + 1 } else { 0 }
}

// Are the states queued in order of depth, with none deeper than this?
spec fn Search.is_in_order(self, deepest: Int) -> Bool {
  @origins.size == @states.size and @depths.size == @states.size and every j in 0..@states.size {
    0 <= @depths[j] <= min(deepest, j)
      and @depths[j] == @depth_after(@origins[j])
      and (if @origins[j] is some(last) { last.previous < j })
      and every i in 0..j { @depths[i] <= @depths[j] }
  }
}

spec fn Search.grew_from(self, earlier: Search) -> Bool {
  identical(@graph, earlier.graph)
    and earlier.depths.is_prefix_of(@depths)
    and earlier.states.size <= @states.size
    and every i in 0..earlier.states.size { @states.key_at(i) == earlier.states.key_at(i) }
    and every state in earlier.states { @states.position(state) == earlier.states.position(state) }
}

// Has this state been reached by at most this many words?
spec fn Search.has_within(self, state: State, depth: Int) -> Bool {
  @states.position(state) is some(index) and index < @depths.size and @depths[index] <= depth
}

spec fn skips_to(graph: WordGraph, state: State, next: State) -> Bool {
  next.difference == state.difference
    and next.avoided == state.avoided
    and ((graph.has_skip(state.left, next.left) and next.right == state.right)
      or (graph.has_skip(state.right, next.right) and next.left == state.left))
}

spec fn Search.has_skips(self, index: Int) -> Bool {
  0 <= index < min(@states.size, @depths.size) and every next: State {
    if skips_to(@graph, @states.key_at(index), next) { @has_within(next, @depths[index]) }
  }
}

spec fn Search.has_all_skips(self) -> Bool {
  every index in 0..@states.size { @has_skips(index) }
}

// The same, while the states from `first_new` on are being added at this depth.
spec fn Search.has_skips_or_pending(self, first_new: Size, depth: Int, pending: [State]) -> Bool {
  every index in 0..first_new { @has_skips(index) } and every index in first_new..@states.size {
    @depths.get(index) == depth and every next: State {
      if skips_to(@graph, @states.key_at(index), next) { @states.has(next) or pending.has(next) }
    }
  }
}

spec fn Search.can_expand(self, index: Size) -> Bool {
  index < @depths.size and @is_in_order(@depths[index] + 1) and @has_all_skips()
}

// Has the search taken these two edges from the state at this index, unless the walks then agree?
spec fn Search.has_step(self, index: Size, word: Word, left: Edge, right: Edge) -> Bool {
  if index >= min(@states.size, @depths.size) { return false }
  state = @states.key_at(index)
  difference = state.difference.after(left.fill, right.fill) else return true
  any next: State {
    @has_within(next, @depths[index] + 1)
      and next.left == left.to
      and next.right == right.to
      and next.difference == difference
      and @graph.comes_after(next.avoided, state.avoided, word)
  }
}

spec fn Search.has_steps(self, index: Size, word: Word) -> Bool {
  index < @states.size and every left: Edge {
    every right: Edge {
      if @graph.has_edge(@states.key_at(index).left, word, left)
          and @graph.has_edge(@states.key_at(index).right, word, right) {
        @has_step(index, word, left, right)
      }
    }
  }
}

spec fn Search.has_start(self, question: Question, difference: Difference) -> Bool {
  any state: State {
    @has_within(state, 0)
      and state.left == question.left
      and state.right == question.right
      and state.difference == difference
      and every node in state.avoided { @graph.ends_within(node, question.avoided) }
  }
}

// Have the states before this index been expanded, with no goal among them?
spec fn Search.has_searched(self, question: Question, index: Size) -> Bool {
  index <= @states.size
    and @is_in_order(if index < @depths.size { @depths[index] + 1 } else { @states.size })
    and @has_all_skips()
    and every difference in question.differences { @has_start(question, difference) }
    and every i in 0..index {
      not @states.key_at(i).is_goal(@graph, question) and every word: Word { @has_steps(i, word) }
    }
}

// The first filling of this blank, from filling `filled` on.
pub spec fn next_filling(fillings: [Filling], filled: Int, label: Text) -> Filling? {
  decreases max(fillings.size - filled, 0)

  if not 0 <= filled < fillings.size { return none }
  if fillings[filled].label == label {
    fillings[filled]
  } else {
    next_filling(fillings, filled + 1, label)
  }
}

// The name that a walk will give this blank, from filling `filled` on, or failing that by a preset.
pub spec fn next_binding(
  fillings: [Filling],
  filled: Int,
  presets: [Binding],
  label: Text,
) -> Binding? {
  if next_filling(fillings, filled, label) is some(filling) {
    return Binding { label, name: filling.name }
  }

  presets.first_where(preset => preset.label == label)
}

// Will the two walks mean different things, once they've made the rest of their fillings?
pub spec fn will_differ(
  graph: WordGraph,
  question: Question,
  difference: Difference,
  example: Example,
  left_filled: Int,
  right_filled: Int,
) -> Bool {
  left = next_binding(example.left, left_filled, question.left_presets, example.label)
  right = next_binding(example.right, right_filled, question.right_presets, example.label)
  watched = graph.labels.get(example.label)
  match difference {
    :differ => true
    :unfilled(label) => watched == label and left?.name != right?.name
    :only_left(fill) => watched == fill.label
      and not (right is some(other) and graph.names.get(other.name) == fill.name)
    :only_right(fill) => watched == fill.label
      and not (left is some(other) and graph.names.get(other.name) == fill.name)
  }
}

// How far one of an example's walks has come, and the number of steps that it has left.
spec data Walk { filled: Int, steps: Int }

// Is this state on the example's way, after `used` of its words?
spec fn is_on_the_way(
  graph: WordGraph,
  question: Question,
  example: Example,
  state: State,
  used: Size,
  left: Walk,
  right: Walk,
) -> Bool {
  graph.finishes_in(left.steps, example.sentence, example.left, state.left, used, left.filled)
    and graph.finishes_in(
      right.steps, example.sentence, example.right, state.right, used, right.filled,
    )
    and will_differ(graph, question, state.difference, example, left.filled, right.filled)
    and not any node in state.avoided { graph.may_end(node, example.sentence, used) }
}

spec fn Search.is_still_within(self, index: Size, words: Int) -> Bool {
  index < @states.size and index < @depths.size and @depths[index] <= words
}

proof fn a_step_keeps_the_difference(
  graph: WordGraph,
  question: Question,
  example: Example,
  state: State,
  used: Size,
  left: Edge,
  left_filled: Int,
  right: Edge,
  right_filled: Int,
) {
  require will_differ(graph, question, state.difference, example, left_filled, right_filled)
  require graph.can_take(left, example.sentence, example.left, state.left, used, left_filled)
  require graph.can_take(right, example.sentence, example.right, state.right, used, right_filled)
  claim state.difference.after(left.fill, right.fill) is some(difference)
    and will_differ(
      graph,
      question,
      difference,
      example,
      filled_after(left, left_filled),
      filled_after(right, right_filled),
    )
}

proof fn walks_reach_the_queue(
  search: Search,
  question: Question,
  index: Size,
  example: Example,
  state: State,
  used: Size,
  left: Walk,
  right: Walk,
) {
  decreases max(left.steps, 0) + max(right.steps, 0)
  require search.has_searched(question, index), search.has_within(state, used)
  require is_on_the_way(search.graph, question, example, state, used, left, right)
  claim search.is_still_within(index, example.sentence.size)

  graph = search.graph
  sentence = example.sentence
  position = search.states.position(state) else return
  if position >= index { return }

  prove search.states.key_at(position) == state and search.has_skips(position)
  prove every node: NodeId {
    if graph.has_skip(state.left, node)
        and graph.finishes_in(left.steps - 1, sentence, example.left, node, used, left.filled) {
      search.is_still_within(index, sentence.size)
    }
  } by {
    next = State { ..state, left: node }
    walks_reach_the_queue(
      search,
      question,
      index,
      example,
      next,
      used,
      Walk { ..left, steps: left.steps - 1 },
      right,
    )
  }

  prove every node: NodeId {
    if graph.has_skip(state.right, node)
        and graph.finishes_in(right.steps - 1, sentence, example.right, node, used, right.filled) {
      search.is_still_within(index, sentence.size)
    }
  } by {
    next = State { ..state, right: node }
    walks_reach_the_queue(search, question, index, example, next, used, left, Walk {
      ..right,
      steps: right.steps - 1,
    })
  }

  if used == sentence.size {
    prove if left.steps == 0 and right.steps == 0 { state.is_goal(graph, question) }

    return
  }

  prove every a: Edge {
    every b: Edge {
      if graph.can_take(a, sentence, example.left, state.left, used, left.filled)
          and graph.can_take(b, sentence, example.right, state.right, used, right.filled)
          and graph.finishes_in(
            left.steps - 1,
            sentence,
            example.left,
            a.to,
            used + 1,
            filled_after(a, left.filled),
          )
          and graph.finishes_in(
            right.steps - 1,
            sentence,
            example.right,
            b.to,
            used + 1,
            filled_after(b, right.filled),
          ) {
        search.is_still_within(index, sentence.size)
      }
    }
  } by {
    a_step_keeps_the_difference(
      graph, question, example, state, used, a, left.filled, b, right.filled,
    )
    next_left = Walk { filled: filled_after(a, left.filled), steps: left.steps - 1 }
    next_right = Walk { filled: filled_after(b, right.filled), steps: right.steps - 1 }
    prove every next: State {
      if search.has_within(next, used + 1)
          and next.left == a.to
          and next.right == b.to
          and state.difference.after(a.fill, b.fill) == next.difference
          and graph.comes_after(next.avoided, state.avoided, sentence[used]) {
        search.is_still_within(index, sentence.size)
      }
    } by {
      walks_reach_the_queue(search, question, index, example, next, used + 1, next_left, next_right)
    }
  }
}

proof fn nothing_shorter_is_missed(search: Search, question: Question, index: Size) {
  require search.has_searched(question, index)
  claim every example: Example {
    if answers(search.graph, question, example) {
      search.is_still_within(index, example.sentence.size)
    }
  }

  prove every example: Example {
    if answers(search.graph, question, example) {
      search.is_still_within(index, example.sentence.size)
    }
  } by {
    prove every state: State {
      every left: word_graph.Steps {
        every right: word_graph.Steps {
          if search.has_within(state, 0)
              and search.graph.finishes_in(
                left.count,
                example.sentence,
                example.left,
                state.left,
                0,
                0,
              )
              and search.graph.finishes_in(
                right.count,
                example.sentence,
                example.right,
                state.right,
                0,
                0,
              )
              and will_differ(search.graph, question, state.difference, example, 0, 0)
              and every node in state.avoided { search.graph.ends_within(node, question.avoided) } {
            search.is_still_within(index, example.sentence.size)
          }
        }
      }
    } by {
      walks_reach_the_queue(
        search,
        question,
        index,
        example,
        state,
        0,
        Walk { filled: 0, steps: left.count },
        Walk { filled: 0, steps: right.count },
      )
    }
  }
}
