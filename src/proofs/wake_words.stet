// Why wake words lose no request, and make none up. The words after one are matched as a sentence
// of their own, while the graph says the whole request, so their positions have to be shifted.
part of word_graph

spec fn WordGraph.is_woken(self, wake_words: Frozen<WakeWords>, from: NodeId, to: NodeId) -> Bool {
  @endings.get(to) is some(later) and @has_ending(from, :woken(wake_words, later))
}

pub proof fn requests_stay_compiled(
  earlier: WordGraph,
  later: WordGraph,
  wake_words: Frozen<WakeWords>,
  pattern: Pattern,
  start: NodeId,
) {
  require later.includes(earlier), earlier.compiles_requests(wake_words, pattern, start)
  claim later.compiles_requests(wake_words, pattern, start)

  prove every awake: NodeId {
    if earlier.wakes(wake_words, start, awake) and earlier.compiles(pattern, awake) {
      later.wakes(wake_words, start, awake) and later.compiles(pattern, awake)
    }
  } by {
    paths_stay(earlier, later, start)
    stays_spelled(earlier, later, pattern, awake, end)
  }
}

proof fn a_path_shifts(
  graph: WordGraph,
  steps: Int,
  request: [Word],
  passed: Size,
  fillings: [Filling],
  node: NodeId,
  used: Int,
  filled: Int,
) {
  decreases max(steps, 0)
  require passed <= request.size
  require graph.finishes_in(steps, request[passed..], fillings, node, used, filled)
  claim graph.finishes_in(steps, request, fillings, node, passed + used, filled)

  if steps <= 0 { return }
  prove every next: NodeId {
    if graph.finishes_in(steps - 1, request[passed..], fillings, next, used, filled) {
      graph.finishes_in(steps - 1, request, fillings, next, passed + used, filled)
    }
  } by {
    a_path_shifts(graph, steps - 1, request, passed, fillings, next, used, filled)
  }

  prove every edge: Edge {
    if graph.can_take(edge, request[passed..], fillings, node, used, filled)
        and graph.finishes_in(
          steps - 1,
          request[passed..],
          fillings,
          edge.to,
          used + 1,
          filled_after(edge, filled),
        ) {
      graph.can_take(edge, request, fillings, node, passed + used, filled)
        and graph.finishes_in(
          steps - 1,
          request,
          fillings,
          edge.to,
          passed + used + 1,
          filled_after(edge, filled),
        )
    }
  } by {
    a_path_shifts(
      graph,
      steps - 1,
      request,
      passed,
      fillings,
      edge.to,
      used + 1,
      filled_after(edge, filled),
    )
  }
}

pub proof fn each_request_has_a_path(
  graph: WordGraph,
  wake_words: Frozen<WakeWords>,
  pattern: Pattern,
  start: NodeId,
  request: [Word],
  passed: Size,
  fillings: List<Filling>,
) {
  require graph.compiles_requests(wake_words, pattern, start), wake_words.may_pass(request, passed)
  require matches(pattern, request[passed..], fillings)
  claim graph.finishes(request, fillings, start, 0, 0)

  prove every awake: NodeId {
    if graph.wakes(wake_words, start, awake) and graph.compiles(pattern, awake) {
      graph.finishes(request, fillings, start, 0, 0)
    }
  } by {
    each_match_has_a_path(graph, pattern, awake, request[passed..], fillings)
    prove every steps: Steps {
      if graph.finishes_in(steps.count, request[passed..], fillings, awake, 0, 0) {
        graph.finishes(request, fillings, awake, passed, 0)
      }
    } by {
      a_path_shifts(graph, steps.count, request, passed, fillings, awake, 0, 0)
    }

    if passed > 0 {
      words_have_a_path(graph, request[..passed], passed, start, awake, request, fillings, 0, 0)
    } else if start != awake {
      finishes_by_skip(graph, request, fillings, start, awake, 0, 0)
    }
  }
}

proof fn a_span_shifts(pattern: Pattern, request: [Word], passed: Size, first: Size, last: Size) {
  require passed <= first, passed <= request.size, spans(pattern, request, first, last)
  claim first <= last and spans(pattern, request[passed..], first - passed, last - passed)

  if pattern is :sequence(parts) { spans_shift(parts, parts.size, request, passed, first, last) }
  if pattern is :choice(options) {
    prove every option in options {
      if spans(option, request, first, last) {
        first <= last and spans(option, request[passed..], first - passed, last - passed)
      }
    } by {
      a_span_shifts(option, request, passed, first, last)
    }
  }
}

proof fn spans_shift(
  parts: [Pattern],
  count: Int,
  request: [Word],
  passed: Size,
  first: Size,
  last: Size,
) {
  require passed <= first, passed <= request.size, span_in_turn(parts, count, request, first, last)
  claim first <= last
    and span_in_turn(parts, count, request[passed..], first - passed, last - passed)

  if not 0 < count <= parts.size { return }
  prove every middle: Size {
    if span_in_turn(parts, count - 1, request, first, middle)
        and spans(parts[count - 1], request, middle, last) {
      first <= last and span_in_turn(parts, count, request[passed..], first - passed, last - passed)
    }
  } by {
    spans_shift(parts, count - 1, request, passed, first, middle)
    a_span_shifts(parts[count - 1], request, passed, middle, last)
  }
}

pub proof fn each_ending_is_a_request(
  graph: WordGraph,
  wake_words: Frozen<WakeWords>,
  pattern: Pattern,
  start: NodeId,
  request: List<Word>,
) {
  require graph.compiles_requests(wake_words, pattern, start), graph.may_end(start, request, 0)
  require request.size <= Size.max_items()
  claim any passed: Size {
    wake_words.may_pass(request, passed)
      and any fillings: List<Filling> { matches(pattern, request[passed..], fillings) }
  }

  prove every awake: NodeId {
    every passed: Size {
      if graph.compiles(pattern, awake)
          and passed <= request.size
          and graph.may_end(awake, request, passed) {
        any fillings: List<Filling> { matches(pattern, request[passed..], fillings) }
      }
    }
  } by {
    a_span_shifts(pattern, request, passed, passed, request.size)
    each_ending_is_a_match(graph, pattern, awake, request[passed..])
  }
}
