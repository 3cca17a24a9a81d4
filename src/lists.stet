// Reads the three kinds of list: a blank's names, a name's nicknames, and the wake words.
import ./pattern { Blank, Name }
import ./problem { ListKind, Problem, on_line }
import ./symbols { Definitions, look_up_blank }
import ./syntax { Line }
import ./syntax/tokens { Token }
import ./wake { WakeWords }
import ./words { Word }

spec fn is_written_as(said: [Word], entry: [Token]) -> Bool {
  entry.size == said.size and every i, token in entry { token is :word(word) and word == said[i] }
}

// Are these words all that stands between two bars, or at one end of the list?
// It splits the list itself, so that the claims would catch a slip in `entries`.
spec fn is_entry(said: [Word], tokens: [Token]) -> Bool {
  any entry in tokens.split_where(token => token == :mark('|')) { is_written_as(said, entry) }
}

fn entries(tokens: [Token]) -> List<[Token]> { tokens.split_where(token => token == :mark('|')) }

// Fails unless the entry is one or more words, and nothing else.
fn plain_words(entry: [Token], kind: ListKind) -> List<Word> {
  claim if succeeds { is_written_as(result, entry) and not result.is_empty() }

  if entry.is_empty() { fail kind.empty }
  said = entry.filter_map(token => if token is :word(word) { copy word } else { none })
  if said.size != entry.size { fail kind.not_plain }
  said
}

pub fn parse_blank(label: Text, tokens: [Token], definitions: Definitions) -> Blank {
  var blank = Blank(label)
  for entry in entries(tokens) {
    match entry {
      [:range(low, high)] => for number in low..=high { blank.add_name(["{number}"]) }
      [:symbol(:blank(other))] => blank.include(look_up_blank(definitions, other))
      else => blank.add_name(plain_words(entry, :names))
    }
  }

  blank
}

pub fn check_listed(blank: Blank, name: Name) {
  claim succeeds == blank.names.has(name)

  if not blank.names.has(name) { fail Problem.not_listed(blank.label, name.join(" ")) }
}

pub fn add_nicknames(edit blank: Blank, name: Name, tokens: [Token]) {
  check_listed(blank, name)
  for entry in entries(tokens) { blank.add_nickname(plain_words(entry, :nicknames), name) }
}

// Are these just the wake words that the lines list?
pub spec fn are_wake_words_of(lines: [Line], wake_words: WakeWords) -> Bool {
  every said: List<Word> {
    wake_words.listed.has(said)
      == any line in lines { line.heading is :wake_words and is_entry(said, line.tokens) }
  }
}

fn add_wake_words(edit wake_words: WakeWords, tokens: [Token]) {
  claim if succeeds {
    every said: List<Word> {
      wake_words.listed.has(said) == ((old wake_words).listed.has(said) or is_entry(said, tokens))
    }
  }

  for entry in entries(tokens) { wake_words.add(plain_words(entry, :wake_words)) }
}

pub fn parse_wake_words(lines: [Line]) -> WakeWords {
  claim if succeeds { are_wake_words_of(lines, result) }

  var wake_words = WakeWords()
  for line in lines {
    if line.heading is not :wake_words { continue }
    on_line(line.number, () => add_wake_words(edit wake_words, line.tokens))
  }

  wake_words
}
