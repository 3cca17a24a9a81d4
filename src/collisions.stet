// Finds the sentences that mean two things. The word graphs only propose a sentence, and the proved
// matcher has to confirm it before it's reported. That they leave none out is proved.
import ./meaning { Reading, gives, is_ambiguous, is_best, is_reading, mean_the_same, reads }
import ./overlap { Difference, Example, Question, answers, next_binding, next_filling }
import ./pattern { Binding, Filling, Name, has_distinct_labels }
import ./phrases { Phrase, are_in_order }
import ./word_graph { NodeId, WordGraph }
import ./words { Word }

part proofs/collisions

// `settled_by` is a reading whose priority is above at least one of the two. It may be the other.
pub data Collision { sentence: List<Word>, first: Reading, second: Reading, settled_by: Reading? }

// Does the sentence really have these two meanings, and is it rightly called settled or not?
pub spec fn is_real(book: [Phrase], collision: Collision) -> Bool {
  is_reading(book, collision.sentence, collision.first)
    and is_reading(book, collision.sentence, collision.second)
    and not mean_the_same(collision.first, collision.second)
    and match collision.settled_by {
      some(winner) => is_best(book, collision.sentence, winner)
        and winner.priority > min(collision.first.priority, collision.second.priority)
      none => is_best(book, collision.sentence, collision.first)
        and is_best(book, collision.sentence, collision.second)
    }
}

// Do the two phrases give this sentence different meanings?
pub spec fn collide_on(a: Phrase, b: Phrase, sentence: [Word]) -> Bool {
  any first: Reading {
    any second: Reading {
      reads(a, sentence, first) and reads(b, sentence, second) and not mean_the_same(first, second)
    }
  }
}

// Does a priority outrank at least one of the two phrases on this sentence?
pub spec fn is_settled(book: [Phrase], a: Phrase, b: Phrase, sentence: [Word]) -> Bool {
  any winner: Reading {
    is_reading(book, sentence, winner) and winner.priority > min(a.priority, b.priority)
  }
}

// Is this what the user should be told, given that the phrases collide on this sentence? An
// ambiguous sentence comes before a settled one, and otherwise a shorter one comes first.
pub spec fn reports(
  collision: Collision,
  book: [Phrase],
  a: Phrase,
  b: Phrase,
  sentence: [Word],
) -> Bool {
  is_as_short = collision.sentence.size <= sentence.size
  is_unsettled = collision.settled_by is none
  is_between(collision, a, b)
    and if is_settled(book, a, b, sentence) {
      is_unsettled or is_as_short
    } else {
      is_unsettled and is_as_short
    }
}

pub spec fn is_between(collision: Collision, a: Phrase, b: Phrase) -> Bool {
  reads(a, collision.sentence, collision.first) and reads(b, collision.sentence, collision.second)
}

// Whichever sentence the two phrases collide on, does one of these collisions report it?
pub spec fn has_report(collisions: [Collision], book: [Phrase], a: Phrase, b: Phrase) -> Bool {
  every sentence: List<Word> {
    if collide_on(a, b, sentence) {
      any collision in collisions { reports(collision, book, a, b, sentence) }
    }
  }
}

spec fn lines_of(collision: Collision) -> (Int, Int) {
  (collision.first.line, collision.second.line)
}

// Two phrases, by their places in the book. They may be the same phrase.
data Pair { first: Size, second: Size }

fn confirm(book: [Phrase], pair: Pair, take sentence: List<Word>) -> Collision {
  claim is_real(book, result) and is_between(result, book[pair.first], book[pair.second])
  claim result.sentence == old sentence

  seconds = meaning.readings_of(book[pair.second], sentence)
  for first in meaning.readings_of(book[pair.first], sentence) {
    second = seconds.first_where(other => not first.agrees_with(other)) else continue
    settled_by = meaning.best_above(book, sentence, min(first.priority, second.priority))
    return Collision { sentence, first, second, settled_by }
  }

  panic("the word graphs gave a sentence that doesn't have two meanings")
}

// The node where a phrase starts, and the numbers of its labels.
data CompiledPhrase { start: NodeId, labels: List<Int> }

// The phrases are in the book's order, and share one graph.
type Compiled { graph: WordGraph, phrases: List<CompiledPhrase> }

fn label_numbers(edit graph: WordGraph, phrase: Phrase) -> List<Int> {
  claim graph.includes(old graph) and has_labels(graph, phrase, result)

  phrase.labels.map(label => graph.label_number(label))
}

fn compile_phrase(edit graph: WordGraph, phrase: Phrase) -> CompiledPhrase {
  claim graph.includes(old graph) and has_phrase(graph, phrase, result)

  awake = graph.add(phrase.pattern)
  spec added = graph
  start = graph.add_wake_words(phrase.wake_words, awake)
  proof word_graph.stays_spelled(added, graph, phrase.pattern, awake, word_graph.end)
  spec woken = graph
  labels = label_numbers(edit graph, phrase)
  proof word_graph.requests_stay_compiled(woken, graph, phrase.wake_words, phrase.pattern, start)
  CompiledPhrase { start, labels }
}

fn compile(book: [Phrase]) -> Compiled {
  claim is_compiled(book, result)

  var graph = WordGraph(), phrases = List<CompiledPhrase>()
  for done, phrase in book {
    invariant phrases.size == done and has_phrases(graph, book, phrases)

    spec before = graph
    compiled = compile_phrase(edit graph, phrase)
    proof phrases_stay(before, graph, book, phrases)
    phrases.push(compiled)
  }

  Compiled { graph, phrases }
}

fn question_for(book: [Phrase], compiled: Compiled, pair: Pair) -> Question {
  claim asks_about(result, book, compiled, pair) and result.avoided.is_empty()

  (left, right) = (compiled.phrases[pair.first], compiled.phrases[pair.second])
  if book[pair.first].action != book[pair.second].action {
    return Question { left: left.start, right: right.start, differences: [:differ] }
  }

  labels = left.labels + right.labels
  Question {
    left: left.start,
    right: right.start,
    differences: labels.map(label => Difference.unfilled(label)),
    left_presets: book[pair.first].presets,
    right_presets: book[pair.second].presets,
  }
}

fn start_of(book: [Phrase], compiled: Compiled, reading: Reading) -> NodeId {
  index =
    book.find_where(phrase => phrase.line == reading.line) else panic("a reading has a phrase")
  compiled.phrases[index].start
}

// Gives a shortest sentence that no priority settles, or failing that a shortest of all.
fn collide(book: [Phrase], compiled: Compiled, pair: Pair) -> Collision? {
  spec a = book[pair.first]
  spec b = book[pair.second]
  proved require pair.first < book.size and pair.second < book.size
  proved require are_in_order(book) and is_compiled(book, compiled)
  claim if result is some(collision) { is_real(book, collision) and is_between(collision, a, b) }
  claim every sentence: List<Word> {
    if collide_on(a, b, sentence) {
      result is some(collision) and reports(collision, book, a, b, sentence)
    }
  }

  var question = question_for(book, compiled, pair)
  proof collisions_are_answers(book, compiled, pair, question)
  shortest = confirm(book, pair, try overlap.shortest(compiled.graph, question))
  if book[pair.first].priority != book[pair.second].priority { return shortest }

  // A third phrase may outrank these two on some of their sentences and not on others. Each one
  // that's avoided can multiply the search's states, so only those that get in the way are.
  var latest = copy shortest
  while latest.settled_by is some(winner) {
    invariant asks_about(question, book, compiled, pair)
    invariant is_real(book, latest) and is_between(latest, a, b)

    // Only settled sentences have been avoided, so no ambiguous one is shorter than the latest.
    invariant every other: List<Word> {
      if collide_on(a, b, other) and not is_settled(book, a, b, other) {
        latest.sentence.size <= other.size
      }
    }

    start = start_of(book, compiled, winner)
    if question.avoided.has(start) {
      panic("the word graphs gave a sentence that they had to avoid")
    }

    question.avoided.push(start)
    proof collisions_are_answers(book, compiled, pair, question)
    sentence = overlap.shortest(compiled.graph, question) else return shortest
    latest = confirm(book, pair, sentence)
  }

  latest
}

// Returns one collision for each pair of phrases that has any, in the book's order.
pub fn find(book: [Phrase]) -> List<Collision> {
  proved require are_in_order(book)
  claim every collision in result { is_real(book, collision) }

  // No collision is missed, or called settled when it's ambiguous, or shown by too long a sentence.
  claim every first in 0..book.size {
    every second in first..book.size { has_report(result, book, book[first], book[second]) }
  }

  // The user is warned just when something that she could say would be ambiguous.
  claim result.any(collision => collision.settled_by is none)
    == any request: List<Word> { is_ambiguous(book, request) }

  // A pair is reported once, in the book's order.
  claim every collision in result { collision.first.line <= collision.second.line }
  claim every i in 1..result.size { lines_of(result[i - 1]) < lines_of(result[i]) }

  compiled = compile(book)
  var collisions = List<Collision>()
  for first in 0..book.size {
    invariant every i in 0..first {
      every j in i..book.size { has_report(collisions, book, book[i], book[j]) }
    }

    // Each collision so far begins with an earlier phrase, so those that follow are in order.
    invariant if collisions.last() is some(last) {
      first > 0 and last.first.line <= book[first - 1].line
    }

    spec earlier = collisions
    for second in first..book.size {
      invariant every collision in earlier { collisions.has(collision) }
      invariant every j in first..second { has_report(collisions, book, book[first], book[j]) }
      invariant if collisions.last() is some(last) {
        last.first.line < book[first].line
          or (second > first and lines_of(last) <= (book[first].line, book[second - 1].line))
      }

      if collide(book, compiled, Pair { first, second }) is some(found) { collisions.push(found) }
    }
  }

  // An ambiguous request is an unsettled collision of some pair, and each pair has been reported.
  proof ambiguities_are_reported(book, collisions)
  collisions
}
