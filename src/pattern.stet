// What a pattern is, which sentences it matches, and how its blanks are filled.
import ./words { Word }

part proofs/pattern

// One of the things that can fill a blank, such as "living room".
pub type Name = List<Word>

// A blank's label and a name for it, as in `{room = hall}`.
pub data Binding { label: Text, name: Name }

pub type Blank {
  pub readonly label: Text,
  pub readonly names: Set<Name> = Set(),
  pub readonly nicknames: Map<List<Word>, Set<Name>> = Map(),  // the names that each stands for
  most_words: Size = 0,
}
  // However a blank is filled, it's with a name from its own list.
  claim every said: List<Word> {
    every name: Name {
      if @takes(said, name) { @names.has(name) and said.size <= @most_words }
    }
  }

// Do these words fill the blank with this name?
pub spec fn Blank.takes(self, said: [Word], name: Name) -> Bool {
  (said == name and @names.has(name)) or (@nicknames.get(said) is some(names) and names.has(name))
}

pub fn Blank.new(label: Str) -> Blank { Blank { label } }

pub fn Blank.add_name(edit self, take name: Name) {
  @most_words = max(@most_words, name.size)
  @names.put(name)
}

pub fn Blank.add_nickname(edit self, said: [Word], name: Name) {
  proved require @names.has(name)

  // A nickname never counts as a name.
  claim @names == old @names

  @most_words = max(@most_words, said.size)
  @nicknames.get_or_insert(said, Set()).add(name)
}

// Adds the other blank's names, along with their nicknames.
pub fn Blank.include(edit self, other: Blank) {
  @most_words = max(@most_words, other.most_words)
  @names.add_all(other.names)
  for said, names in other.nicknames { @nicknames.get_or_insert(said, Set()).add_all(names) }
}

// Optional words are a choice between those words and an empty sequence.
pub type Pattern =
  | word(Word)
  | blank(Frozen<Blank>)
  | sequence(List<Pattern>)
  | choice(List<Pattern>)

// Says that a sentence's words `start..end`, a name or a nickname, fill a blank with this name.
pub data Filling { label: Text, name: Name, start: Size, end: Size }

// How many of a sentence's words have been matched, and the blanks that they filled.
pub data Progress { used: Size, fillings: List<Filling> }

// Defines the pattern language: can matching `pattern` lead from `from` to `to` in this sentence?
pub spec fn leads(pattern: Pattern, sentence: [Word], from: Progress, to: Progress) -> Bool {
  match pattern {
    :word(word) => from.used < sentence.size
      and sentence[from.used] == word
      and to.used == from.used + 1
      and to.fillings == from.fillings
    :blank(blank) => from.used < to.used <= sentence.size and any name: Name {
      blank.takes(sentence[from.used..to.used], name)
        and to.fillings
          == from.fillings + [Filling { label: blank.label, name, start: from.used, end: to.used }]
    }
    :sequence(parts) => lead_in_turn(parts, parts.size, sentence, from, to)
    :choice(options) => any option in options { leads(option, sentence, from, to) }
  }
}

// The same, for the first `count` of some patterns, one after another.
pub spec fn lead_in_turn(
  parts: [Pattern],
  count: Int,
  sentence: [Word],
  from: Progress,
  to: Progress,
) -> Bool {
  if not 0 < count <= parts.size { return from == to }
  any middle: Progress {
    lead_in_turn(parts, count - 1, sentence, from, middle)
      and leads(parts[count - 1], sentence, middle, to)
  }
}

// Does the pattern match the whole sentence, with its blanks filled in this way?
pub spec fn matches(pattern: Pattern, sentence: [Word], fillings: List<Filling>) -> Bool {
  any to: Progress {
    to.used == sentence.size
      and to.fillings == fillings
      and leads(pattern, sentence, Progress { used: 0, fillings: [] }, to)
  }
}

fn after_word(word: Word, sentence: [Word], starts: Set<Progress>) -> Set<Progress> {
  claim every to: Progress {
    result.has(to) == any from in starts { leads(:word(word), sentence, from, to) }
  }

  var ends = Set<Progress>()
  for from in starts {
    if from.used < sentence.size and sentence[from.used] == word {
      ends.add(Progress { used: from.used + 1, fillings: from.fillings })
    }
  }

  ends
}

fn Progress.after_filling(self, label: Text, name: [Word], end: Size) -> Progress {
  Progress { used: end, fillings: copy @fillings + [Filling { label, name, start: @used, end }] }
}

fn after_blank(blank: Frozen<Blank>, sentence: [Word], from: Progress) -> Set<Progress> {
  claim every to: Progress { result.has(to) == leads(:blank(blank), sentence, from, to) }

  var ends = Set<Progress>()
  for last in from.used..min(sentence.size, from.used + blank.most_words) {
    invariant every to: Progress {
      ends.has(to) == (to.used <= last and leads(:blank(blank), sentence, from, to))
    }

    said = sentence[from.used..last + 1]
    if blank.names.has(said) { ends.add(from.after_filling(blank.label, said, last + 1)) }
    names = blank.nicknames.get(said) else continue
    spec before = ends
    for name in names {
      invariant every to: Progress {
        ends.has(to)
          == (before.has(to) or any other in names {
            not _rest.has(other)
              and to.used == last + 1
              and to.fillings
                == from.fillings
                  + [Filling { label: blank.label, name: other, start: from.used, end: to.used }]
          })
      }

      ends.add(from.after_filling(blank.label, name, last + 1))
    }
  }

  ends
}

// Follows all the ways to match at once. Backtracking would take exponential time on "[a] [a] …".
fn after(pattern: Pattern, sentence: [Word], starts: Set<Progress>) -> Set<Progress> {
  claim every to: Progress {
    result.has(to) == any from in starts { leads(pattern, sentence, from, to) }
  }

  if starts.is_empty() { return Set() }

  match pattern {
    :word(word) => after_word(word, sentence, starts)
    :blank(blank) => {
      var ends = Set<Progress>()
      for from in starts { ends.add_all(after_blank(blank, sentence, from)) }
      ends
    }
    :sequence(parts) => {
      var ends = copy starts
      for done, part in parts {
        invariant every to: Progress {
          ends.has(to) == any from in starts { lead_in_turn(parts, done, sentence, from, to) }
        }

        ends = after(part, sentence, ends)
      }

      ends
    }
    :choice(options) => {
      var ends = Set<Progress>()
      for done, option in options {
        invariant every to: Progress {
          ends.has(to) == any from in starts {
            any i in 0..done { leads(options[i], sentence, from, to) }
          }
        }

        ends.add_all(after(option, sentence, starts))
      }

      ends
    }
  }
}

// Returns each way to fill the blanks so that the pattern matches the whole sentence.
pub fn Pattern.ways_to_match(self, sentence: [Word]) -> List<List<Filling>> {
  claim every fillings: List<Filling> { result.has(fillings) == matches(self, sentence, fillings) }

  ends = after(self, sentence, Set.of([Progress { used: 0, fillings: [] }]))
  ends.keys().filter(end => end.used == sentence.size).map(end => end.fillings)
}

// Does the pattern have a blank with this label, whose list has exactly this name, and for which
// these words are that name or one of its nicknames?
pub spec fn offers(pattern: Pattern, label: Text, said: [Word], name: Name) -> Bool {
  match pattern {
    :word(_) => false
    :blank(blank) => blank.label == label and blank.names.has(name) and blank.takes(said, name)
    :sequence(parts) => any part in parts { offers(part, label, said, name) }
    :choice(options) => any option in options { offers(option, label, said, name) }
  }
}

// Is this a name from the blank's list? Was it or a nickname said in full, with no other word in
// the middle?
pub spec fn is_whole(filling: Filling, pattern: Pattern, sentence: [Word]) -> Bool {
  filling.start < filling.end <= sentence.size
    and offers(pattern, filling.label, sentence[filling.start..filling.end], filling.name)
}

pub proof fn names_stay_whole(pattern: Pattern, sentence: [Word], fillings: List<Filling>) {
  require matches(pattern, sentence, fillings)
  claim every filling in fillings { is_whole(filling, pattern, sentence) }

  prove every filling in fillings { is_whole(filling, pattern, sentence) } by {
    adds_only_whole_names(pattern, sentence, filling)
  }
}

// Does the pattern have a blank with this label?
pub spec fn has_blank(pattern: Pattern, label: Text) -> Bool {
  match pattern {
    :word(_) => false
    :blank(blank) => blank.label == label
    :sequence(parts) => any part in parts { has_blank(part, label) }
    :choice(options) => any option in options { has_blank(option, label) }
  }
}

pub spec fn share_a_blank(a: Pattern, b: Pattern) -> Bool {
  any label: Text { has_blank(a, label) and has_blank(b, label) }
}

// Does a blank come back later in some sequence? It's free to stand in several alternatives.
pub spec fn repeats_a_blank(pattern: Pattern) -> Bool {
  match pattern {
    :word(_) | :blank(_) => false
    :sequence(parts) => any part in parts { repeats_a_blank(part) } or any j in 0..parts.size {
      any i in 0..j { share_a_blank(parts[i], parts[j]) }
    }
    :choice(options) => any option in options { repeats_a_blank(option) }
  }
}

pub spec fn has_distinct_labels(fillings: [Filling]) -> Bool {
  every j in 0..fillings.size {
    every i in 0..j { fillings[i].label != fillings[j].label }
  }
}

pub proof fn blanks_are_filled_once(pattern: Pattern, sentence: [Word], fillings: List<Filling>) {
  require matches(pattern, sentence, fillings), not repeats_a_blank(pattern)
  claim has_distinct_labels(fillings)
  claim every filling in fillings { has_blank(pattern, filling.label) }

  prove every to: Progress {
    if leads(pattern, sentence, Progress { used: 0, fillings: [] }, to) {
      has_distinct_labels(to.fillings)
        and every filling in to.fillings { has_blank(pattern, filling.label) }
    }
  } by {
    adds_each_label_once(pattern, sentence, Progress { used: 0, fillings: [] }, to)
  }
}
