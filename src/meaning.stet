// Decides what a request means, given all the phrases.
import ./pattern { Binding, Filling, Name, is_whole, matches }
import ./phrases { Phrase }
import ./words { Word }

// One way in which one phrase matches a sentence. It has all the phrase's presets, used or not.
pub data Reading {
  line: Int,
  action: Text,
  presets: List<Binding>,
  priority: Int,
  passed_over: Size,        // the number of words in the wake word, or 0
  fillings: List<Filling>,  // their positions count from the first word after those
}

pub type Verdict =
  | unknown
  | understood(chosen: Reading, outranked: List<Reading>)
  | ambiguous(tied: List<Reading>, outranked: List<Reading>)

pub spec fn reads(phrase: Phrase, sentence: [Word], reading: Reading) -> Bool {
  reading.line == phrase.line
    and reading.action == phrase.action
    and reading.presets == phrase.presets
    and reading.priority == phrase.priority
    and phrase.wake_words.may_pass(sentence, reading.passed_over)
    and matches(phrase.pattern, sentence[reading.passed_over..], reading.fillings)
}

pub spec fn is_reading(book: [Phrase], sentence: [Word], reading: Reading) -> Bool {
  any phrase in book { reads(phrase, sentence, reading) }
}

// Is this a reading that no other one outranks?
pub spec fn is_best(book: [Phrase], sentence: [Word], reading: Reading) -> Bool {
  is_reading(book, sentence, reading) and every other: Reading {
    if is_reading(book, sentence, other) { other.priority <= reading.priority }
  }
}

// Does the reading fill this blank with this name? What's said wins over a preset.
pub spec fn gives(reading: Reading, label: Text, name: Name) -> Bool {
  if any filling in reading.fillings { filling.label == label } {
    any filling in reading.fillings { filling.label == label and filling.name == name }
  } else {
    any preset in reading.presets { preset.label == label and preset.name == name }
  }
}

// However a blank is filled, it has just one name, which was said whole or is one of the presets.
// `phrases.parse` claims that those are on their lists.
pub proof fn a_blank_has_one_whole_name(
  phrase: Phrase,
  sentence: [Word],
  reading: Reading,
  label: Text,
  name: Name,
) {
  require reads(phrase, sentence, reading), gives(reading, label, name)
  claim every other: Name {
    if gives(reading, label, other) { other == name }
  }

  claim phrase.presets.has(Binding { label, name }) or any filling in reading.fillings {
    filling.label == label
      and filling.name == name
      and is_whole(filling, phrase.pattern, sentence[reading.passed_over..])
  }

  pattern.names_stay_whole(phrase.pattern, sentence[reading.passed_over..], reading.fillings)
  pattern.blanks_are_filled_once(phrase.pattern, sentence[reading.passed_over..], reading.fillings)
}

// Nothing is passed over but one whole wake word, at the start, and that's never the whole request.
// `phrases.parse` claims that a phrase's wake words are the file's.
pub proof fn only_a_wake_word_is_passed_over(phrase: Phrase, request: [Word], reading: Reading) {
  require reads(phrase, request, reading)
  claim reading.passed_over < request.size
  claim reading.passed_over == 0 or any said in phrase.wake_words.listed {
    said.size == reading.passed_over and said.is_prefix_of(request)
  }

  claim matches(phrase.pattern, request[reading.passed_over..], reading.fillings)
}

// A wake word is never needed and always allowed, whatever words the phrase itself begins with.
pub proof fn a_wake_word_is_optional(phrase: Phrase, sentence: [Word], fillings: List<Filling>) {
  require matches(phrase.pattern, sentence, fillings)

  spec plain = Reading {
    line: phrase.line,
    action: phrase.action,
    presets: phrase.presets,
    priority: phrase.priority,
    passed_over: 0,
    fillings,
  }

  claim reads(phrase, sentence, plain)
  claim every said in phrase.wake_words.listed {
    reads(phrase, said + sentence, Reading { ..plain, passed_over: said.size })
  }
}

// A meaning is an action, and a name for each of some blanks. Where the names stand doesn't matter,
// and nor does whether they were said, nicknamed or preset.
pub spec fn mean_the_same(a: Reading, b: Reading) -> Bool {
  a.action == b.action and every label: Text {
    every name: Name { gives(a, label, name) == gives(b, label, name) }
  }
}

// Does the request have two meanings that no priority settles?
pub spec fn is_ambiguous(book: [Phrase], request: [Word]) -> Bool {
  any a: Reading {
    any b: Reading {
      is_best(book, request, a) and is_best(book, request, b) and not mean_the_same(a, b)
    }
  }
}

pub fn Reading.uses(self, preset: Binding) -> Bool {
  not @fillings.any(filling => filling.label == preset.label)
}

fn Reading.fills(self, label: Text, name: Name) -> Bool {
  claim result == gives(self, label, name)

  @fillings.any(filling => filling.label == label and filling.name == name)
    or @presets.any(preset => preset.label == label and preset.name == name and @uses(preset))
}

// Does the other reading have each name that this one gives a blank?
fn Reading.is_within(self, other: Reading) -> Bool {
  claim result == every label: Text {
    every name: Name {
      if gives(self, label, name) { gives(other, label, name) }
    }
  }

  @fillings.all(filling => other.fills(filling.label, filling.name))
    and @presets.all(preset => not @uses(preset) or other.fills(preset.label, preset.name))
}

pub fn Reading.agrees_with(self, other: Reading) -> Bool {
  claim result == mean_the_same(self, other)

  @action == other.action and @is_within(other) and other.is_within(self)
}

fn add_readings(edit readings: List<Reading>, phrase: Phrase, sentence: [Word]) {
  claim every reading: Reading {
    readings.has(reading) == ((old readings).has(reading) or reads(phrase, sentence, reading))
  }

  // A phrase may begin as a wake word does, so the sentence is also tried with nothing passed over.
  for passed_over in reverse 0..min(phrase.wake_words.most_words, sentence.size) + 1 {
    invariant every reading: Reading {
      readings.has(reading)
        == ((old readings).has(reading)
          or (reading.passed_over >= passed_over and reads(phrase, sentence, reading)))
    }

    if not phrase.wake_words.can_pass(sentence, passed_over) { continue }
    ways = phrase.pattern.ways_to_match(sentence[passed_over..])
    spec before = readings
    spec all_ways = ways
    for done, fillings in take ways {
      invariant every reading: Reading {
        readings.has(reading)
          == (before.has(reading)
            or (reading.passed_over == passed_over
              and reads(phrase, sentence, reading)
              and all_ways[..done].has(reading.fillings)))
      }

      readings.push(Reading {
        line: phrase.line,
        action: phrase.action,
        presets: phrase.presets,
        priority: phrase.priority,
        passed_over,
        fillings,
      })
    }
  }
}

pub fn readings_of(phrase: Phrase, sentence: [Word]) -> List<Reading> {
  claim every reading: Reading { result.has(reading) == reads(phrase, sentence, reading) }

  var readings = List<Reading>()
  add_readings(edit readings, phrase, sentence)
  readings
}

// Returns the readings whose priority is at least `lowest`.
fn readings_from(book: [Phrase], sentence: [Word], lowest: i128) -> List<Reading> {
  claim every reading: Reading {
    result.has(reading) == (reading.priority >= lowest and is_reading(book, sentence, reading))
  }

  var readings = List<Reading>()
  for phrase in book {
    if phrase.priority >= lowest { add_readings(edit readings, phrase, sentence) }
  }

  readings
}

// Returns one of the sentence's best readings, if those outrank this priority.
pub fn best_above(book: [Phrase], sentence: [Word], priority: Int) -> Reading? {
  claim match result {
    some(best) => is_best(book, sentence, best) and best.priority > priority
    none => every other: Reading {
      if is_reading(book, sentence, other) { other.priority <= priority }
    }
  }

  readings_from(book, sentence, i128(priority) + 1).max_by(reading => reading.priority)
}

// Does this list have just those readings that another one outranks?
pub spec fn are_outranked(book: [Phrase], sentence: [Word], readings: [Reading]) -> Bool {
  every reading: Reading {
    readings.has(reading)
      == (is_reading(book, sentence, reading) and not is_best(book, sentence, reading))
  }
}

pub fn interpret(book: [Phrase], request: [Word]) -> Verdict {
  // A request is recognized just when some phrase matches it.
  claim (result is :unknown) == not any reading: Reading { is_reading(book, request, reading) }

  // Nothing is guessed: every other meaning that the request has is of a lower priority.
  claim if result is :understood(chosen, _) {
    is_best(book, request, chosen) and every other: Reading {
      if is_reading(book, request, other) and not mean_the_same(chosen, other) {
        other.priority < chosen.priority
      }
    }
  }

  claim (result is :ambiguous(_, _)) == is_ambiguous(book, request)

  // An ambiguous request has two meanings that no priority settles, and all the best are given.
  claim if result is :ambiguous(tied, _) {
    any a in tied {
      any b in tied { not mean_the_same(a, b) }
    } and every reading: Reading { tied.has(reading) == is_best(book, request, reading) }
  }

  // Every reading that loses to a priority is given, however far below the best it is.
  claim if result is :understood(_, outranked) | :ambiguous(_, outranked) {
    are_outranked(book, request, outranked)
  }

  readings = readings_from(book, request, Int.min_value())
  leader = readings.max_by(reading => reading.priority) else return :unknown
  tied = readings.filter(reading => reading.priority == leader.priority)
  outranked = readings.filter(reading => reading.priority < leader.priority)
  if tied.all(reading => leader.agrees_with(reading)) { return :understood(leader, outranked) }
  :ambiguous(tied, outranked)
}
