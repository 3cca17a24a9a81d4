// Why no collision is missed: each one is an answer to the question that the search is asked.
part of collisions

spec fn has_labels(graph: WordGraph, phrase: Phrase, numbers: [Int]) -> Bool {
  every label in phrase.labels {
    graph.labels.get(label) is some(number) and numbers.has(number)
  }
}

spec fn has_phrase(graph: WordGraph, phrase: Phrase, compiled: CompiledPhrase) -> Bool {
  graph.compiles_requests(phrase.wake_words, phrase.pattern, compiled.start)
    and has_labels(graph, phrase, compiled.labels)
}

// Are these the book's first phrases, compiled into this graph?
spec fn has_phrases(graph: WordGraph, book: [Phrase], phrases: [CompiledPhrase]) -> Bool {
  phrases.size <= book.size
    and every index in 0..phrases.size { has_phrase(graph, book[index], phrases[index]) }
}

spec fn is_compiled(book: [Phrase], compiled: Compiled) -> Bool {
  compiled.phrases.size == book.size and has_phrases(compiled.graph, book, compiled.phrases)
}

proof fn phrases_stay(
  earlier: WordGraph,
  later: WordGraph,
  book: [Phrase],
  phrases: [CompiledPhrase],
) {
  require later.includes(earlier), has_phrases(earlier, book, phrases)
  claim has_phrases(later, book, phrases)

  prove every index in 0..phrases.size { has_phrase(later, book[index], phrases[index]) } by {
    phrase = book[index]
    word_graph.requests_stay_compiled(
      earlier,
      later,
      phrase.wake_words,
      phrase.pattern,
      phrases[index].start,
    )
  }
}

// Does the question watch every way for the pair to differ, and avoid only phrases that outrank it?
spec fn asks_about(question: Question, book: [Phrase], compiled: Compiled, pair: Pair) -> Bool {
  a = book.get(pair.first) else return false
  b = book.get(pair.second) else return false
  left = compiled.phrases.get(pair.first) else return false
  right = compiled.phrases.get(pair.second) else return false
  question.left == left.start
    and question.right == right.start
    and if a.action != b.action {
      question.differences.has(:differ)
    } else {
      question.left_presets == a.presets
        and question.right_presets == b.presets
        and every label in left.labels { question.differences.has(:unfilled(label)) }
        and every label in right.labels { question.differences.has(:unfilled(label)) }
    }
    and every start in question.avoided {
      any index in 0..book.size {
        compiled.phrases.get(index)?.start == start
          and book[index].priority > min(a.priority, b.priority)
      }
    }
}

proof fn next_filling_is_the_only_one(fillings: [Filling], filled: Int, label: Text) {
  decreases max(fillings.size - filled, 0)
  require has_distinct_labels(fillings), 0 <= filled <= fillings.size
  claim every i in filled..fillings.size {
    if fillings[i].label == label { next_filling(fillings, filled, label) == fillings[i] }
  }

  claim if next_filling(fillings, filled, label) is some(next) {
    next.label == label and fillings.has(next)
  }

  if filled < fillings.size { next_filling_is_the_only_one(fillings, filled + 1, label) }
}

proof fn next_binding_is_what_is_given(
  phrase: Phrase,
  sentence: List<Word>,
  reading: Reading,
  label: Text,
) {
  require reads(phrase, sentence, reading)
  claim every name: Name {
    gives(reading, label, name)
      == (next_binding(reading.fillings, 0, phrase.presets, label) is some(next)
        and next.name == name)
  }

  claim if next_binding(reading.fillings, 0, phrase.presets, label) is not none {
    phrase.labels.has(label)
  }

  pattern.blanks_are_filled_once(phrase.pattern, sentence[reading.passed_over..], reading.fillings)
  next_filling_is_the_only_one(reading.fillings, 0, label)
}

spec fn has_answer(graph: WordGraph, question: Question, sentence: [Word]) -> Bool {
  any example: Example {
    example.sentence == sentence and answers(graph, question, example)
  }
}

proof fn two_meanings_are_an_answer(
  book: [Phrase],
  compiled: Compiled,
  pair: Pair,
  question: Question,
  sentence: List<Word>,
  first: Reading,
  second: Reading,
) {
  require is_compiled(book, compiled), asks_about(question, book, compiled, pair)
  require reads(book[pair.first], sentence, first), reads(book[pair.second], sentence, second)
  require not mean_the_same(first, second), sentence.size <= Size.max_items()
  require not any start in question.avoided { compiled.graph.may_end(start, sentence, 0) }
  claim has_answer(compiled.graph, question, sentence)

  graph = compiled.graph
  (a, b) = (book[pair.first], book[pair.second])
  word_graph.each_request_has_a_path(
    graph, a.wake_words, a.pattern, question.left, sentence, first.passed_over, first.fillings,
  )
  word_graph.each_request_has_a_path(
    graph, b.wake_words, b.pattern, question.right, sentence, second.passed_over, second.fillings,
  )
  example = Example { sentence, left: first.fillings, right: second.fillings, label: "" }
  if a.action != b.action { return }

  // For one action, the example has to watch a blank that the two readings fill differently.
  prove every label: Text {
    every name: Name {
      if gives(first, label, name) != gives(second, label, name) {
        has_answer(graph, question, sentence)
      }
    }
  } by {
    next_binding_is_what_is_given(a, sentence, first, label)
    next_binding_is_what_is_given(b, sentence, second, label)
    prove answers(graph, question, Example { ..example, label })
  }
}

proof fn an_avoided_sentence_is_settled(
  book: [Phrase],
  compiled: Compiled,
  pair: Pair,
  question: Question,
  sentence: List<Word>,
) {
  require is_compiled(book, compiled), asks_about(question, book, compiled, pair)
  require sentence.size <= Size.max_items()
  claim if any start in question.avoided { compiled.graph.may_end(start, sentence, 0) } {
    is_settled(book, book[pair.first], book[pair.second], sentence)
  }

  prove every index, phrase in book {
    if compiled.graph.may_end(compiled.phrases[index].start, sentence, 0) {
      any reading: Reading { reads(phrase, sentence, reading) }
    }
  } by {
    word_graph.each_ending_is_a_request(
      compiled.graph,
      phrase.wake_words,
      phrase.pattern,
      compiled.phrases[index].start,
      sentence,
    )
    prove every passed_over: Size {
      every fillings: List<Filling> {
        if phrase.wake_words.may_pass(sentence, passed_over)
            and pattern.matches(phrase.pattern, sentence[passed_over..], fillings) {
          reads(phrase, sentence, Reading {
            line: phrase.line,
            action: phrase.action,
            presets: phrase.presets,
            priority: phrase.priority,
            passed_over,
            fillings,
          })
        }
      }
    }
  }
}

proof fn collisions_are_answers(
  book: [Phrase],
  compiled: Compiled,
  pair: Pair,
  question: Question,
) {
  require is_compiled(book, compiled), asks_about(question, book, compiled, pair)
  claim every sentence: List<Word> {
    if collide_on(book[pair.first], book[pair.second], sentence)
        and (question.avoided.is_empty()
          or not is_settled(book, book[pair.first], book[pair.second], sentence)) {
      has_answer(compiled.graph, question, sentence)
    }
  } by {
    an_avoided_sentence_is_settled(book, compiled, pair, question, sentence)
    prove every first: Reading {
      every second: Reading {
        if reads(book[pair.first], sentence, first)
            and reads(book[pair.second], sentence, second)
            and not mean_the_same(first, second) {
          has_answer(compiled.graph, question, sentence)
        }
      }
    } by {
      two_meanings_are_an_answer(book, compiled, pair, question, sentence, first, second)
    }
  }
}

proof fn ambiguities_are_reported(book: [Phrase], collisions: [Collision]) {
  require every first in 0..book.size {
    every second in first..book.size { has_report(collisions, book, book[first], book[second]) }
  }

  claim every request: List<Word> {
    if is_ambiguous(book, request) {
      any collision in collisions { collision.settled_by is none }
    }
  }
}
