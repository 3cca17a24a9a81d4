// Why no sentence is made up. Each node is given the endings that its paths may say, and an edge or
// a skip can only be added if it keeps to them. A pattern's start may say just its sentences.
part of word_graph

// Like `leads`, but about the words alone: does the pattern match those from `first` up to `last`?
spec fn spans(pattern: Pattern, sentence: [Word], first: Size, last: Size) -> Bool {
  match pattern {
    :word(word) => first < sentence.size and sentence[first] == word and last == first + 1
    :blank(blank) => first < last <= sentence.size
      and any name: Name { blank.takes(sentence[first..last], name) }
    :sequence(parts) => span_in_turn(parts, parts.size, sentence, first, last)
    :choice(options) => any option in options { spans(option, sentence, first, last) }
  }
}

spec fn span_in_turn(
  parts: [Pattern],
  count: Int,
  sentence: [Word],
  first: Size,
  last: Size,
) -> Bool {
  if not 0 < count <= parts.size { return first == last }
  any middle: Size {
    span_in_turn(parts, count - 1, sentence, first, middle)
      and spans(parts[count - 1], sentence, middle, last)
  }
}

// What may be left of a sentence at some node.
spec type Ending =
  | nothing
  | all_of(Pattern)
  | after(Pattern, earlier: Ending)  // whatever makes `earlier`, once the pattern is put in front
  | woken(Frozen<WakeWords>, later: Ending)  // one wake word or none, and then `later`

// May the sentence end in this way, from its word `at` on?
spec fn allows(ending: Ending, sentence: [Word], at: Size) -> Bool {
  match ending {
    :nothing => at == sentence.size
    :all_of(pattern) => any last: Size {
      last == sentence.size and spans(pattern, sentence, at, last)
    }
    :after(pattern, earlier) => every first: Size {
      if spans(pattern, sentence, first, at) { allows(earlier, sentence, first) }
    }
    :woken(wake_words, later) => allows(later, sentence, at) or any last: Size {
      at < last <= sentence.size
        and wake_words.listed.has(sentence[at..last])
        and allows(later, sentence, last)
    }
  }
}

spec fn WordGraph.has_ending(self, node: NodeId, ending: Ending) -> Bool {
  node < @endings.size and identical(@endings[node], ending)
}

pub spec fn WordGraph.may_end(self, node: NodeId, sentence: [Word], at: Size) -> Bool {
  node < @endings.size and allows(@endings[node], sentence, at)
}

// Would paths for the pattern between these nodes keep to their endings?
spec fn WordGraph.may_join(self, pattern: Pattern, from: NodeId, to: NodeId) -> Bool {
  from < @endings.size and to < @endings.size and fits(pattern, @endings[from], @endings[to])
}

spec fn fits(pattern: Pattern, before: Ending, after: Ending) -> Bool {
  every sentence: List<Word> {
    every first: Size {
      every last: Size {
        if spans(pattern, sentence, first, last) and allows(after, sentence, last) {
          allows(before, sentence, first)
        }
      }
    }
  }
}

spec fn WordGraph.may_skip(self, from: NodeId, to: NodeId) -> Bool {
  @may_join(:sequence([]), from, to)
}

// Would a path for just these words between these nodes keep to their endings?
spec fn WordGraph.may_join_words(self, said: List<Word>, from: NodeId, to: NodeId) -> Bool {
  from < @endings.size and to < @endings.size and every sentence: List<Word> {
    every first: Size {
      every last: Size {
        if first < last <= sentence.size
            and sentence[first..last] == said
            and @may_end(to, sentence, last) {
          @may_end(from, sentence, first)
        }
      }
    }
  }
}

spec fn WordGraph.keeps_to_endings(self) -> Bool {
  every from: NodeId {
    every word: Word {
      every edge: Edge {
        if @has_edge(from, word, edge) { @may_join(:word(word), from, edge.to) }
      }
    }
  }
    and every from: NodeId {
      every to: NodeId {
        if @has_skip(from, to) { @may_skip(from, to) }
      }
    }
}

// Is an ending allowed at `to`, unless the first words said make it one that `from` rules out?
spec fn WordGraph.follows_words(
  self,
  said: List<Word>,
  count: Int,
  from: NodeId,
  to: NodeId,
) -> Bool {
  from < @endings.size
    and to < @endings.size
    and 0 <= count <= said.size
    and every sentence: List<Word> {
      every last: Size {
        @may_end(to, sentence, last)
          or (count <= last
            and (every i in 0..count { sentence.get(last - count + i) == said[i] })
            and not @may_end(from, sentence, last - count))
      }
    }
}

// The same, after one part of a sequence.
spec fn WordGraph.follows_part(self, part: Pattern, from: NodeId, to: NodeId) -> Bool {
  from < @endings.size and to < @endings.size and every sentence: List<Word> {
    every last: Size {
      @may_end(to, sentence, last) or any first: Size {
        spans(part, sentence, first, last) and not @may_end(from, sentence, first)
      }
    }
  }
}

// The same, after the first parts of a sequence.
spec fn WordGraph.follows_parts(
  self,
  parts: [Pattern],
  count: Int,
  from: NodeId,
  to: NodeId,
) -> Bool {
  from < @endings.size and to < @endings.size and every sentence: List<Word> {
    every last: Size {
      @may_end(to, sentence, last) or any first: Size {
        span_in_turn(parts, count, sentence, first, last) and not @may_end(from, sentence, first)
      }
    }
  }
}

proof fn one_more_part_follows(
  earlier: WordGraph,
  later: WordGraph,
  parts: [Pattern],
  count: Int,
  from: NodeId,
  at: NodeId,
  to: NodeId,
) {
  require later.includes(earlier), 0 <= count < parts.size
  require earlier.follows_parts(parts, count, from, at), later.follows_part(parts[count], at, to)
  claim later.follows_parts(parts, count + 1, from, to)

  prove later.follows_parts(parts, count, from, at)
}

proof fn last_word_may_join(
  graph: WordGraph,
  said: List<Word>,
  from: NodeId,
  at: NodeId,
  to: NodeId,
) {
  require graph.may_join_words(said, from, to), said.size > 0
  require graph.follows_words(said, said.size - 1, from, at)
  claim graph.may_join(:word(said[said.size - 1]), at, to)
}

// Is each ending of this node an ending of one of those?
pub spec fn WordGraph.ends_within(self, node: NodeId, others: [NodeId]) -> Bool {
  every sentence: List<Word> {
    every at: Size {
      if @may_end(node, sentence, at) {
        any other in others { @may_end(other, sentence, at) }
      }
    }
  }
}

// With the word in front, is each ending of a later node an ending of an earlier one?
pub spec fn WordGraph.comes_after(self, later: [NodeId], earlier: [NodeId], word: Word) -> Bool {
  every sentence: List<Word> {
    every at: Size {
      if at < sentence.size
          and sentence[at] == word
          and any node in later { @may_end(node, sentence, at + 1) } {
        any node in earlier { @may_end(node, sentence, at) }
      }
    }
  }
}

// Can the pattern lead on from here, up to the word `last`? Each filling takes at least one word.
spec fn leads_up_to(pattern: Pattern, sentence: [Word], from: Progress, last: Size) -> Bool {
  any to: Progress {
    to.used == last and to.fillings.size <= last and leads(pattern, sentence, from, to)
  }
}

spec fn lead_in_turn_up_to(
  parts: [Pattern],
  count: Int,
  sentence: [Word],
  from: Progress,
  last: Size,
) -> Bool {
  any to: Progress {
    to.used == last and to.fillings.size <= last and lead_in_turn(parts, count, sentence, from, to)
  }
}

proof fn a_span_leads(pattern: Pattern, sentence: List<Word>, from: Progress, last: Size) {
  require spans(pattern, sentence, from.used, last), from.fillings.size <= from.used
  require sentence.size <= Size.max_items()
  claim leads_up_to(pattern, sentence, from, last)

  match pattern {
    :word(_) => {
      prove leads(pattern, sentence, from, Progress { used: last, fillings: from.fillings })
    }
    :blank(blank) => {
      prove every name: Name {
        if blank.takes(sentence[from.used..last], name) {
          leads_up_to(pattern, sentence, from, last)
        }
      } by {
        filling = Filling { label: blank.label, name, start: from.used, end: last }
        prove leads(pattern, sentence, from, Progress {
          used: last,
          fillings: from.fillings + [filling],
        })
      }
    }
    :sequence(parts) => spans_lead_in_turn(parts, parts.size, sentence, from, last)
    :choice(options) => {
      prove every option in options {
        if spans(option, sentence, from.used, last) { leads_up_to(option, sentence, from, last) }
      } by {
        a_span_leads(option, sentence, from, last)
      }
    }
  }
}

proof fn spans_lead_in_turn(
  parts: [Pattern],
  count: Int,
  sentence: List<Word>,
  from: Progress,
  last: Size,
) {
  require span_in_turn(parts, count, sentence, from.used, last), from.fillings.size <= from.used
  require sentence.size <= Size.max_items()
  claim lead_in_turn_up_to(parts, count, sentence, from, last)

  if not 0 < count <= parts.size { return }

  prove every at: Size {
    if span_in_turn(parts, count - 1, sentence, from.used, at) {
      lead_in_turn_up_to(parts, count - 1, sentence, from, at)
    }
  } by {
    spans_lead_in_turn(parts, count - 1, sentence, from, at)
  }

  prove every middle: Progress {
    if middle.fillings.size <= middle.used
        and spans(parts[count - 1], sentence, middle.used, last) {
      leads_up_to(parts[count - 1], sentence, middle, last)
    }
  } by {
    a_span_leads(parts[count - 1], sentence, middle, last)
  }
}

pub proof fn each_ending_is_a_match(
  graph: WordGraph,
  pattern: Pattern,
  start: NodeId,
  sentence: List<Word>,
) {
  require graph.compiles(pattern, start), graph.may_end(start, sentence, 0)
  require sentence.size <= Size.max_items()
  claim any fillings: List<Filling> { matches(pattern, sentence, fillings) }

  a_span_leads(pattern, sentence, Progress { used: 0, fillings: [] }, sentence.size)
}
