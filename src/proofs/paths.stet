// Why no sentence is lost: each way to match a pattern is a path through its graph.
part of word_graph

pub spec fn WordGraph.has_edge(self, from: NodeId, word: Word, edge: Edge) -> Bool {
  from < @nodes.size and @nodes[from].edges.get(word) is some(edges) and edges.has(edge)
}

pub spec fn WordGraph.has_skip(self, from: NodeId, to: NodeId) -> Bool {
  from < @nodes.size and @nodes[from].skips.has(to)
}

pub spec fn WordGraph.stands_for(self, fill: Fill, label: Text, name: Name) -> Bool {
  @labels.get(label) == fill.label and @names.get(name) == fill.name
}

// Has this graph only grown from the earlier one?
pub spec fn WordGraph.includes(self, earlier: WordGraph) -> Bool {
  every from: NodeId {
    every word: Word {
      every edge: Edge {
        if earlier.has_edge(from, word, edge) { @has_edge(from, word, edge) }
      }
    }
  }
    and every from: NodeId {
      every to: NodeId {
        if earlier.has_skip(from, to) { @has_skip(from, to) }
      }
    }
    and every label, number in earlier.labels { @labels.get(label) == number }
    and every name, number in earlier.names { @names.get(name) == number }
    and earlier.endings.size <= @endings.size
    and every node, ending in earlier.endings { identical(@endings[node], ending) }
}

// Does the graph have the pattern's paths between these two nodes? It may have others too.
pub spec fn WordGraph.spells(self, pattern: Pattern, from: NodeId, to: NodeId) -> Bool {
  match pattern {
    :word(word) => @has_edge(from, word, Edge { to })
    :blank(blank) => every said: List<Word> {
      every name: Name {
        if blank.takes(said, name) { @spells_name(blank.label, said, name, from, to) }
      }
    }
    :sequence(parts) => if parts.is_empty() {
      @has_skip(from, to)
    } else {
      @spells_in_turn(parts, parts.size, from, to)
    }
    :choice(options) => every option in options { @spells(option, from, to) }
  }
}

spec fn WordGraph.spells_in_turn(
  self,
  parts: [Pattern],
  count: Int,
  from: NodeId,
  to: NodeId,
) -> Bool {
  if not 0 < count <= parts.size { return from == to }
  any middle: NodeId {
    @spells_in_turn(parts, count - 1, from, middle) and @spells(parts[count - 1], middle, to)
  }
}

spec fn WordGraph.spells_words(
  self,
  said: List<Word>,
  count: Int,
  from: NodeId,
  to: NodeId,
) -> Bool {
  if not 0 < count <= said.size { return from == to }
  any middle: NodeId {
    @spells_words(said, count - 1, from, middle) and @has_edge(middle, said[count - 1], Edge { to })
  }
}

// Does a path from the node say these words, and end with the edge `last`?
spec fn WordGraph.has_path(self, said: List<Word>, from: NodeId, last: Edge) -> Bool {
  said.size > 0 and any middle: NodeId {
    @spells_words(said, said.size - 1, from, middle)
      and @has_edge(middle, said[said.size - 1], last)
  }
}

spec fn WordGraph.keeps_paths_of(self, earlier: WordGraph, from: NodeId) -> Bool {
  every said: List<Word> {
    every last: Edge {
      if earlier.has_path(said, from, last) { @has_path(said, from, last) }
    }
  }
}

spec fn WordGraph.spells_name(
  self,
  label: Text,
  said: List<Word>,
  name: Name,
  from: NodeId,
  to: NodeId,
) -> Bool {
  @labels.get(label) is some(label_number)
    and @names.get(name) is some(name_number)
    and @has_path(said, from, Edge { to, fill: Fill { label: label_number, name: name_number } })
}

proof fn words_stay_spelled(
  earlier: WordGraph,
  later: WordGraph,
  said: List<Word>,
  count: Int,
  from: NodeId,
  to: NodeId,
) {
  require later.includes(earlier), earlier.spells_words(said, count, from, to)
  claim later.spells_words(said, count, from, to)

  if not 0 < count <= said.size { return }
  prove every middle: NodeId {
    if earlier.spells_words(said, count - 1, from, middle) {
      later.spells_words(said, count - 1, from, middle)
    }
  } by {
    words_stay_spelled(earlier, later, said, count - 1, from, middle)
  }
}

proof fn paths_stay(earlier: WordGraph, later: WordGraph, from: NodeId) {
  require later.includes(earlier)
  claim later.keeps_paths_of(earlier, from)

  prove every said: List<Word> {
    every middle: NodeId {
      if earlier.spells_words(said, said.size - 1, from, middle) {
        later.spells_words(said, said.size - 1, from, middle)
      }
    }
  } by {
    words_stay_spelled(earlier, later, said, said.size - 1, from, middle)
  }
}

pub proof fn stays_spelled(
  earlier: WordGraph,
  later: WordGraph,
  pattern: Pattern,
  from: NodeId,
  to: NodeId,
) {
  require later.includes(earlier), earlier.spells(pattern, from, to)
  claim later.spells(pattern, from, to)

  match pattern {
    :word(_) => {}
    :blank(_) => paths_stay(earlier, later, from)
    :sequence(parts) => if not parts.is_empty() {
      parts_stay_spelled(earlier, later, parts, parts.size, from, to)
    }
    :choice(options) => {
      prove every option in options { later.spells(option, from, to) } by {
        stays_spelled(earlier, later, option, from, to)
      }
    }
  }
}

proof fn parts_stay_spelled(
  earlier: WordGraph,
  later: WordGraph,
  parts: [Pattern],
  count: Int,
  from: NodeId,
  to: NodeId,
) {
  require later.includes(earlier), earlier.spells_in_turn(parts, count, from, to)
  claim later.spells_in_turn(parts, count, from, to)

  if not 0 < count <= parts.size { return }
  prove every middle: NodeId {
    if earlier.spells_in_turn(parts, count - 1, from, middle)
        and earlier.spells(parts[count - 1], middle, to) {
      later.spells_in_turn(parts, count - 1, from, middle)
        and later.spells(parts[count - 1], middle, to)
    }
  } by {
    parts_stay_spelled(earlier, later, parts, count - 1, from, middle)
    stays_spelled(earlier, later, parts[count - 1], middle, to)
  }
}

// A number of edges and skips. Unlike an Int, it has no limit.
pub spec data Steps { count: Int }

// Does a path of this many steps lead from the node to the end, saying the sentence from
// its word `used` on, and filling the blanks from filling `filled` on?
pub spec fn WordGraph.finishes_in(
  self,
  steps: Int,
  sentence: [Word],
  fillings: [Filling],
  node: NodeId,
  used: Int,
  filled: Int,
) -> Bool {
  decreases max(steps, 0)

  if not (0 <= used <= sentence.size and 0 <= filled <= fillings.size and steps >= 0) {
    return false
  }

  if steps == 0 {
    return node == end and used == sentence.size and filled == fillings.size
  }

  any next: NodeId {
    @has_skip(node, next) and @finishes_in(steps - 1, sentence, fillings, next, used, filled)
  }
    or any edge: Edge {
      @can_take(edge, sentence, fillings, node, used, filled)
        and @finishes_in(
          steps - 1,
          sentence,
          fillings,
          edge.to,
          used + 1,
          filled_after(edge, filled),
        )
    }
}

// Does the edge say the next word, and if it fills a blank, is that the next filling?
pub spec fn WordGraph.can_take(
  self,
  edge: Edge,
  sentence: [Word],
  fillings: [Filling],
  node: NodeId,
  used: Int,
  filled: Int,
) -> Bool {
  0 <= used < sentence.size
    and 0 <= filled
    and @has_edge(node, sentence[used], edge)
    and match edge.fill {
      some(fill) =>
        filled < fillings.size and @stands_for(fill, fillings[filled].label, fillings[filled].name)
      none => true
    }
}

pub spec fn filled_after(edge: Edge, filled: Int) -> Int {
  if edge.fill is none { filled } else { filled + 1 }
}

// The same, in any number of steps.
pub spec fn WordGraph.finishes(
  self,
  sentence: [Word],
  fillings: [Filling],
  node: NodeId,
  used: Int,
  filled: Int,
) -> Bool {
  any steps: Steps {
    @finishes_in(steps.count, sentence, fillings, node, used, filled)
  }
}

proof fn finishes_by_skip(
  graph: WordGraph,
  sentence: [Word],
  fillings: [Filling],
  node: NodeId,
  next: NodeId,
  used: Int,
  filled: Int,
) {
  require graph.has_skip(node, next), graph.finishes(sentence, fillings, next, used, filled)
  claim graph.finishes(sentence, fillings, node, used, filled)

  prove every steps: Steps {
    if graph.finishes_in(steps.count, sentence, fillings, next, used, filled) {
      graph.finishes(sentence, fillings, node, used, filled)
    }
  } by {
    finishes_after(graph, Steps { count: steps.count + 1 }, sentence, fillings, node, used, filled)
  }
}

proof fn finishes_by_edge(
  graph: WordGraph,
  sentence: [Word],
  fillings: [Filling],
  node: NodeId,
  edge: Edge,
  used: Int,
  filled: Int,
) {
  require graph.can_take(edge, sentence, fillings, node, used, filled)
  require graph.finishes(sentence, fillings, edge.to, used + 1, filled_after(edge, filled))
  claim graph.finishes(sentence, fillings, node, used, filled)

  prove every steps: Steps {
    if graph.finishes_in(
      steps.count,
      sentence,
      fillings,
      edge.to,
      used + 1,
      filled_after(edge, filled),
    ) {
      graph.finishes(sentence, fillings, node, used, filled)
    }
  } by {
    finishes_after(graph, Steps { count: steps.count + 1 }, sentence, fillings, node, used, filled)
  }
}

proof fn finishes_after(
  graph: WordGraph,
  steps: Steps,
  sentence: [Word],
  fillings: [Filling],
  node: NodeId,
  used: Int,
  filled: Int,
) {
  require graph.finishes_in(steps.count, sentence, fillings, node, used, filled)
  claim graph.finishes(sentence, fillings, node, used, filled)
}

proof fn words_have_a_path(
  graph: WordGraph,
  said: List<Word>,
  count: Int,
  from: NodeId,
  to: NodeId,
  sentence: [Word],
  fillings: [Filling],
  used: Int,
  filled: Int,
) {
  require 0 <= count <= said.size, 0 <= used, 0 <= filled, used + said.size <= sentence.size
  require sentence[used..used + said.size] == said, graph.spells_words(said, count, from, to)
  require graph.finishes(sentence, fillings, to, used + count, filled)
  claim graph.finishes(sentence, fillings, from, used, filled)

  if count == 0 { return }
  prove every middle: NodeId {
    if graph.spells_words(said, count - 1, from, middle)
        and graph.has_edge(middle, said[count - 1], Edge { to }) {
      graph.finishes(sentence, fillings, from, used, filled)
    }
  } by {
    finishes_by_edge(graph, sentence, fillings, middle, Edge { to }, used + count - 1, filled)
    words_have_a_path(graph, said, count - 1, from, middle, sentence, fillings, used, filled)
  }
}

// Is this progress on the way to those fillings, and can a path from the node finish the sentence?
spec fn WordGraph.goes_on(
  self,
  sentence: [Word],
  fillings: [Filling],
  node: NodeId,
  progress: Progress,
) -> Bool {
  progress.fillings.is_prefix_of(fillings)
    and @finishes(sentence, fillings, node, progress.used, progress.fillings.size)
}

proof fn blank_has_a_path(
  graph: WordGraph,
  filling: Filling,
  from: NodeId,
  to: NodeId,
  sentence: [Word],
  fillings: [Filling],
  filled: Int,
) {
  require filling.start < filling.end <= sentence.size
  require graph.spells_name(
    filling.label,
    sentence[filling.start..filling.end],
    filling.name,
    from,
    to,
  )
  require 0 <= filled < fillings.size, fillings[filled] == filling
  require graph.finishes(sentence, fillings, to, filling.end, filled + 1)
  claim graph.finishes(sentence, fillings, from, filling.start, filled)

  said = sentence[filling.start..filling.end]
  edge = Edge {
    to,
    fill: Fill { label: graph.labels[filling.label], name: graph.names[filling.name] },
  }

  prove every middle: NodeId {
    if graph.spells_words(said, said.size - 1, from, middle)
        and graph.has_edge(middle, said[said.size - 1], edge) {
      graph.finishes(sentence, fillings, from, filling.start, filled)
    }
  } by {
    finishes_by_edge(graph, sentence, fillings, middle, edge, filling.end - 1, filled)
    words_have_a_path(
      graph,
      said,
      said.size - 1,
      from,
      middle,
      sentence,
      fillings,
      filling.start,
      filled,
    )
  }
}

proof fn has_a_path(
  graph: WordGraph,
  pattern: Pattern,
  from: NodeId,
  to: NodeId,
  sentence: [Word],
  fillings: [Filling],
  before: Progress,
  after: Progress,
) {
  require graph.spells(pattern, from, to), leads(pattern, sentence, before, after)
  require graph.goes_on(sentence, fillings, to, after)
  claim graph.goes_on(sentence, fillings, from, before)

  filled = before.fillings.size
  match pattern {
    :word(_) => finishes_by_edge(graph, sentence, fillings, from, Edge { to }, before.used, filled)
    :blank(_) =>
      blank_has_a_path(graph, after.fillings[filled], from, to, sentence, fillings, filled)
    :sequence(parts) => if parts.is_empty() {
      finishes_by_skip(graph, sentence, fillings, from, to, before.used, filled)
    } else {
      parts_have_a_path(graph, parts, parts.size, from, to, sentence, fillings, before, after)
    }
    :choice(options) => {
      prove every option in options {
        if leads(option, sentence, before, after) {
          graph.goes_on(sentence, fillings, from, before)
        }
      } by {
        has_a_path(graph, option, from, to, sentence, fillings, before, after)
      }
    }
  }
}

proof fn parts_have_a_path(
  graph: WordGraph,
  parts: [Pattern],
  count: Int,
  from: NodeId,
  to: NodeId,
  sentence: [Word],
  fillings: [Filling],
  before: Progress,
  after: Progress,
) {
  require graph.spells_in_turn(parts, count, from, to),
    lead_in_turn(parts, count, sentence, before, after)
  require graph.goes_on(sentence, fillings, to, after)
  claim graph.goes_on(sentence, fillings, from, before)

  if not 0 < count <= parts.size { return }
  prove every node: NodeId {
    every middle: Progress {
      if graph.spells_in_turn(parts, count - 1, from, node)
          and graph.spells(parts[count - 1], node, to)
          and lead_in_turn(parts, count - 1, sentence, before, middle)
          and leads(parts[count - 1], sentence, middle, after) {
        graph.goes_on(sentence, fillings, from, before)
      }
    }
  } by {
    has_a_path(graph, parts[count - 1], node, to, sentence, fillings, middle, after)
    parts_have_a_path(graph, parts, count - 1, from, node, sentence, fillings, before, middle)
  }
}

pub proof fn each_match_has_a_path(
  graph: WordGraph,
  pattern: Pattern,
  start: NodeId,
  sentence: [Word],
  fillings: List<Filling>,
) {
  require graph.spells(pattern, start, end), matches(pattern, sentence, fillings)
  claim graph.finishes(sentence, fillings, start, 0, 0)

  // The path is built backward, from the empty one at the end.
  finishes_after(graph, Steps { count: 0 }, sentence, fillings, end, sentence.size, fillings.size)
  prove every after: Progress {
    if after.used == sentence.size
        and after.fillings == fillings
        and leads(pattern, sentence, Progress { used: 0, fillings: [] }, after) {
      graph.finishes(sentence, fillings, start, 0, 0)
    }
  } by {
    has_a_path(
      graph,
      pattern,
      start,
      end,
      sentence,
      fillings,
      Progress { used: 0, fillings: [] },
      after,
    )
  }
}
