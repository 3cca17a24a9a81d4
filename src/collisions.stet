// Finds the sentences that mean two things. The word graphs only propose a sentence, and the proved
// matcher has to confirm it before it's reported.
import ./meaning { Reading, is_best, is_reading, mean_the_same }
import ./overlap { Difference, Question }
import ./phrases { Phrase }
import ./word_graph { NodeId, WordGraph }
import ./words { Word }

// `settled_by` is a reading whose priority is above at least one of the two. It may be the other.
pub data Collision { sentence: List<Word>, first: Reading, second: Reading, settled_by: Reading? }

// Does the sentence really have these two meanings, and is it rightly called settled or not?
pub spec fn is_real(book: [Phrase], collision: Collision) -> Bool {
  is_reading(book, collision.sentence, collision.first)
    and is_reading(book, collision.sentence, collision.second)
    and not mean_the_same(collision.first, collision.second)
    and match collision.settled_by {
      some(winner) => is_best(book, collision.sentence, winner)
        and winner.priority > min(collision.first.priority, collision.second.priority)
      none => is_best(book, collision.sentence, collision.first)
        and is_best(book, collision.sentence, collision.second)
    }
}

// Two phrases, by their places in the book. They may be the same phrase.
data Pair { first: Size, second: Size }

fn confirm(book: [Phrase], pair: Pair, take sentence: List<Word>) -> Collision {
  claim is_real(book, result)

  seconds = meaning.readings_of(book[pair.second], sentence)
  for first in meaning.readings_of(book[pair.first], sentence) {
    second = seconds.first_where(other => not first.agrees_with(other)) else continue
    settled_by = meaning.best_above(book, sentence, min(first.priority, second.priority))
    return Collision { sentence, first, second, settled_by }
  }

  panic("the word graphs gave a sentence that doesn't have two meanings")
}

// For each phrase, this has the node where it starts and the numbers of its blanks' labels.
type Compiled { graph: WordGraph, starts: List<NodeId>, labels: List<List<Int>> }

fn compile(book: [Phrase]) -> Compiled {
  var graph = WordGraph()
  starts = book.map(phrase => graph.add(phrase.pattern))
  labels = book.map(phrase => phrase.blank_labels.map(label => graph.label_number(label)))
  Compiled { graph, starts, labels }
}

fn question_for(book: [Phrase], compiled: Compiled, pair: Pair) -> Question {
  differences: List<Difference> = if book[pair.first].action != book[pair.second].action {
    [:differ]
  } else {
    (compiled.labels[pair.first] + compiled.labels[pair.second]).map(
      label => Difference.unfilled(label)
    )
  }

  Question { left: compiled.starts[pair.first], right: compiled.starts[pair.second], differences }
}

fn start_of(book: [Phrase], compiled: Compiled, reading: Reading) -> NodeId {
  index =
    book.find_where(phrase => phrase.line == reading.line) else panic("a reading has a phrase")
  compiled.starts[index]
}

// Gives a shortest sentence that no priority settles, or failing that a shortest of all.
fn collide(book: [Phrase], compiled: Compiled, pair: Pair) -> Collision? {
  claim if result is some(collision) { is_real(book, collision) }

  var question = question_for(book, compiled, pair)
  shortest = confirm(book, pair, try overlap.shortest(compiled.graph, question))
  if book[pair.first].priority != book[pair.second].priority { return shortest }

  // A third phrase may outrank these two on some of their sentences and not on others. Each one
  // that's avoided can multiply the search's states, so only those that get in the way are.
  var latest = copy shortest
  while latest.settled_by is some(winner) {
    start = start_of(book, compiled, winner)
    if question.avoided.has(start) {
      panic("the word graphs gave a sentence that they had to avoid")
    }

    question.avoided.push(start)
    sentence = overlap.shortest(compiled.graph, question) else return shortest
    latest = confirm(book, pair, sentence)
  }

  latest
}

// Returns one collision for each pair of phrases that has any, in the book's order.
pub fn find(book: [Phrase]) -> List<Collision> {
  claim every collision in result { is_real(book, collision) }

  compiled = compile(book)
  var collisions = List<Collision>()
  for first in 0..book.size {
    for second in first..book.size {
      if collide(book, compiled, Pair { first, second }) is some(found) { collisions.push(found) }
    }
  }

  collisions
}
