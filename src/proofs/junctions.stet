// Why what begins alike may share a node. What leads to it, and what may follow it, depend only on
// the word or the part and the node before it, and equal parts say the same.
part of word_graph

spec fn WordGraph.has_junctions(self, junctions: Junctions) -> Bool {
  @has_word_junctions(junctions.after_word) and @has_part_junctions(junctions.after_part)
}

spec fn WordGraph.has_word_junctions(self, after_word: WordJunctions) -> Bool {
  every key, to in after_word {
    @has_edge(key.0, key.1, Edge { to })
      and @endings.get(key.0) is some(ending)
      and @has_ending(to, :after(:word(key.1), ending))
  }
}

spec fn WordGraph.has_part_junctions(self, after_part: PartJunctions) -> Bool {
  every key, junction in after_part {
    @spells(junction.part, key.0, junction.node)
      and @follows_part(junction.part, key.0, junction.node)
  }
}

proof fn part_junctions_stay(earlier: WordGraph, later: WordGraph, after_part: PartJunctions) {
  require later.includes(earlier), earlier.has_part_junctions(after_part)
  claim later.has_part_junctions(after_part)

  prove every key, junction in after_part { later.spells(junction.part, key.0, junction.node) } by {
    stays_spelled(earlier, later, junction.part, key.0, junction.node)
  }
}

proof fn equal_patterns_are_spelled_alike(
  graph: WordGraph,
  a: Pattern,
  b: Pattern,
  from: NodeId,
  to: NodeId,
) {
  require a == b, graph.spells(a, from, to)
  claim graph.spells(b, from, to)

  if a is :sequence(these) and b is :sequence(those) {
    equal_parts_are_spelled_alike(graph, these, those, these.size, from, to)
  }

  if a is :choice(these) and b is :choice(those) {
    prove every i in 0..those.size { graph.spells(those[i], from, to) } by {
      equal_patterns_are_spelled_alike(graph, these[i], those[i], from, to)
    }
  }
}

proof fn equal_parts_are_spelled_alike(
  graph: WordGraph,
  a: [Pattern],
  b: [Pattern],
  count: Int,
  from: NodeId,
  to: NodeId,
) {
  require a == b
  claim if graph.spells_in_turn(a, count, from, to) { graph.spells_in_turn(b, count, from, to) }

  if not 0 < count <= a.size { return }
  prove every middle: NodeId {
    if graph.spells_in_turn(a, count - 1, from, middle) and graph.spells(a[count - 1], middle, to) {
      graph.spells_in_turn(b, count - 1, from, middle) and graph.spells(b[count - 1], middle, to)
    }
  } by {
    equal_parts_are_spelled_alike(graph, a, b, count - 1, from, middle)
    equal_patterns_are_spelled_alike(graph, a[count - 1], b[count - 1], middle, to)
  }
}

proof fn equal_patterns_span_alike(a: Pattern, b: Pattern) {
  require a == b
  claim every sentence: List<Word> {
    every first: Size {
      every last: Size {
        if spans(a, sentence, first, last) { spans(b, sentence, first, last) }
      }
    }
  }

  if a is :sequence(these) and b is :sequence(those) {
    equal_parts_span_alike(these, those, these.size)
  }

  if a is :choice(these) and b is :choice(those) {
    prove every i in 0..these.size {
      every sentence: List<Word> {
        every first: Size {
          every last: Size {
            if spans(these[i], sentence, first, last) { spans(those[i], sentence, first, last) }
          }
        }
      }
    } by {
      equal_patterns_span_alike(these[i], those[i])
    }
  }
}

proof fn equal_parts_span_alike(a: [Pattern], b: [Pattern], count: Int) {
  require a == b
  claim every sentence: List<Word> {
    every first: Size {
      every last: Size {
        if span_in_turn(a, count, sentence, first, last) {
          span_in_turn(b, count, sentence, first, last)
        }
      }
    }
  }

  if not 0 < count <= a.size { return }
  equal_parts_span_alike(a, b, count - 1)
  equal_patterns_span_alike(a[count - 1], b[count - 1])
}
