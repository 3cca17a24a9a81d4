// Splits what follows a line's heading into words, marks, symbols and ranges.
import scan
import unicode
import ../problem { Problem }
import ../symbols { Symbol }
import ../words { Word }
import ./ranges { RangeEnd }

pub type Token = word(Word) | mark(Char) | symbol(Symbol) | range(low: RangeEnd, high: RangeEnd)

fn is_opener(c: Char) -> Bool { c is '(' | '[' | '<' | '{' }
fn is_closer(c: Char) -> Bool { c is ')' | ']' | '>' | '}' }
pub fn is_mark(c: Char) -> Bool { is_opener(c) or is_closer(c) or c == '|' }

// Marks count as letters, since many scripts write their vowels with them.
fn is_label_char(c: Char) -> Bool {
  unicode.is_letter(c)
    or unicode.is_digit(c)
    or c is '_' | '-'
    or unicode.category(c) is :nonspacing_mark | :spacing_mark
}

pub fn parse_label(text: Str) -> Text {
  if text.is_empty() or not text.chars.all(is_label_char) { fail Problem.bad_label(text) }
  unicode.name_key(text)
}

fn parse_label_before(edit input: scan.Scanner, closer: Char) -> Text {
  label = input.eat_chars_while(c => not is_mark(c))
  if input.next() != closer { fail Problem.missing(closer) }
  parse_label(label.trim())
}

// Returns none, and reads nothing, unless a symbol comes next.
pub fn parse_symbol(edit input: scan.Scanner) -> Symbol? {
  if input.eat("<") { return :part(parse_label_before(edit input, '>')) }
  if input.eat("\{") { return :blank(parse_label_before(edit input, '}')) }
  none
}

// "light[s]" and "{hour}:{minute}" each look like one word, but would be read as two.
fn has_bracket_inside_word(text: Str) -> Bool {
  unicode.split_where(text, c => words.is_gap(c) or c == '|').any(piece => {
    (_, rest) =
      unicode.split_prefix_where(piece, c => is_opener(c) or words.is_opening_punctuation(c))
    (word, _) =
      unicode.split_suffix_where(rest, c => is_closer(c) or words.is_closing_punctuation(c))
    word.chars.any(is_mark)
  })
}

fn parse_word(word: Word) -> Token {
  (low, high) = ranges.parse(word) else return :word(word)
  :range(low, high)
}

pub fn parse_tokens(text: Str) -> List<Token> {
  if has_bracket_inside_word(text) { fail Problem.bracket_inside_word }

  var input = scan.new(text), tokens = List<Token>()
  loop {
    tokens += words.split(input.eat_chars_while(c => not is_mark(c))).map(parse_word)
    if parse_symbol(edit input) is some(symbol) {
      tokens.push(:symbol(symbol))
    } else {
      mark = input.next() else break
      tokens.push(:mark(mark))
    }
  }

  tokens
}

pub fn count_ranges(tokens: [Token]) -> Int { tokens.count(token => token is :range(_, _)) }
