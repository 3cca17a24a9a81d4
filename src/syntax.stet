// Splits a phrase file into lines, and each line into a heading and the tokens of its pattern.
import scan
import unicode
import ./pattern { Binding }
import ./problem { BadLine, Problem }
import ./syntax/digits { is_between_digits, is_digits, without_sign }
import ./syntax/ranges { RangeEnd }
import ./syntax/source
import ./words { Word }

// Something that one line defines, and that other lines can use.
pub type Symbol = part(Text) | blank(Text)

pub fn Symbol.spelling(self) -> Text {
  match self {
    :part(label) => "<{label}>"
    :blank(label) => "\{{label}}"
  }
}

pub type Heading =
  | phrase(action: Text, presets: List<Binding>, priority: Int)
  | definition(Symbol)
  | nicknames(Binding)
  | wake_words

pub type Token = word(Word) | mark(Char) | symbol(Symbol) | range(low: RangeEnd, high: RangeEnd)
pub data Line { number: Int, heading: Heading, tokens: List<Token> }

fn is_opener(c: Char) -> Bool { c is '(' | '[' | '<' | '{' }
fn is_closer(c: Char) -> Bool { c is ')' | ']' | '>' | '}' }
fn is_mark(c: Char) -> Bool { is_opener(c) or is_closer(c) or c == '|' }

// Marks count as letters, since many scripts write their vowels with them.
fn is_label_char(c: Char) -> Bool {
  unicode.is_letter(c)
    or unicode.is_digit(c)
    or c is '_' | '-'
    or unicode.category(c) is :nonspacing_mark | :spacing_mark
}

fn parse_label(text: Str) -> Text {
  if text.is_empty() or not text.chars.all(is_label_char) { fail Problem.bad_label(text) }
  unicode.name_key(text)
}

fn parse_label_before(edit input: scan.Scanner, closer: Char) -> Text {
  label = input.eat_chars_while(c => not is_mark(c))
  if input.next() != closer { fail Problem.missing(closer) }
  parse_label(label.trim())
}

// Returns none, and reads nothing, unless a symbol comes next.
fn parse_symbol(edit input: scan.Scanner) -> Symbol? {
  if input.eat("<") { return :part(parse_label_before(edit input, '>')) }
  if input.eat("\{") { return :blank(parse_label_before(edit input, '}')) }
  none
}

// Returns none, and reads nothing, unless the start of a `{BLANK = NAME}` comes next.
fn parse_binding(edit input: scan.Scanner) -> Binding? {
  var ahead = copy input
  if not ahead.eat("\{") { return none }
  (before, some(after)) = ahead.eat_chars_while(c => not is_mark(c)).cut('=') else return none
  if not ahead.eat("}") { fail Problem.missing('}') }
  input = ahead

  label = parse_label(before.trim())
  if ranges.has_stray_dots(after, range_count: 0) { fail Problem.stray_dots }
  name = words.split(after)
  if name.is_empty() { fail Problem.no_name(label) }
  Binding { label, name }
}

fn parse_action_and_priority(text: Str) -> (Text, Int) {
  match unicode.words(text) {
    [action] => (parse_label(action), 0)
    [action, keyword, number] if unicode.equals_no_case(keyword, "priority") => {
      priority = number.to_int() else fail Problem.bad_priority
      (parse_label(action), priority)
    }
    [] => fail Problem.bad_heading
    else => fail Problem.spaced_action
  }
}

const colon_or_brace = ascii_set(":\{")

// A preset may have a colon, as in `{time = 7:30}`, so the heading ends at the first one after
// them.
fn parse_phrase_heading(edit input: scan.Scanner) -> Heading {
  before = input.eat_until_one_of(colon_or_brace)
  var presets = List<Binding>()
  while parse_binding(edit input) is some(preset) {
    presets.push(preset)
    input.skip_while(" ")
  }

  after = input.eat_until(':')
  if not input.eat(":") { fail Problem.bad_heading }

  has_presets = not presets.is_empty()
  if has_presets and after.has('{') { fail Problem.bad_preset }
  (action, priority) =
    parse_action_and_priority([before, after].join(if has_presets { " " } else { "" }))
  if has_presets and unicode.words(before).size > 1 { fail Problem.bad_preset }
  :phrase(action, presets, priority)
}

// "light[s]" and "{hour}:{minute}" each look like one word, but would be read as two.
fn has_bracket_inside_word(text: Str) -> Bool {
  unicode.split_where(text, c => words.is_gap(c) or c == '|').any(piece => {
    (_, rest) =
      unicode.split_prefix_where(piece, c => is_opener(c) or words.is_opening_punctuation(c))
    (word, _) =
      unicode.split_suffix_where(rest, c => is_closer(c) or words.is_closing_punctuation(c))
    word.chars.any(is_mark)
  })
}

fn parse_word(word: Word) -> Token {
  (low, high) = ranges.parse(word) else return :word(word)
  :range(low, high)
}

fn parse_tokens(text: Str) -> List<Token> {
  if has_bracket_inside_word(text) { fail Problem.bracket_inside_word }

  var input = scan.new(text), tokens = List<Token>()
  loop {
    tokens += words.split(input.eat_chars_while(c => not is_mark(c))).map(parse_word)
    if parse_symbol(edit input) is some(symbol) {
      tokens.push(:symbol(symbol))
    } else {
      mark = input.next() else break
      tokens.push(:mark(mark))
    }
  }

  if ranges.has_stray_dots(text, tokens.count(token => token is :range(_, _))) {
    fail Problem.stray_dots
  }

  tokens
}

// Reads nothing unless `wake =` comes next, since an action may be called `wake` too.
fn eat_wake_heading(edit input: scan.Scanner) -> Bool {
  (before, some(_)) = input.rest.cut('=') else return false
  unicode.equals_no_case(before.trim(), "wake") and input.eat("{before}=")
}

fn parse_heading(edit input: scan.Scanner) -> Heading {
  if eat_wake_heading(edit input) { return :wake_words }

  if parse_binding(edit input) is some(binding) {
    if not input.eat_token("=") { fail Problem.missing('=') }
    return :nicknames(binding)
  }

  if parse_symbol(edit input) is some(symbol) {
    if not input.eat_token("=") { fail Problem.missing('=') }
    return :definition(symbol)
  }

  parse_phrase_heading(edit input)
}

// "lights on priority 2" would pass for a sentence of four words.
fn has_misplaced_priority(tokens: [Token]) -> Bool {
  for at in 1..tokens.size {
    (:word("priority"), :word(next)) = (tokens[at - 1], tokens[at]) else continue
    if is_digits(without_sign(next)) { return true }
  }

  false
}

// "on: lights on; off: lights off" would pass for one phrase.
fn has_stray_colon(text: Str) -> Bool {
  pieces = text.split_text(":")
  for at in 1..pieces.size {
    if not is_between_digits(pieces[at - 1], pieces[at]) { return true }
  }

  false
}

fn without_closing_punctuation(text: Str) -> Str {
  unicode.split_suffix_where(text, c => c == ' ' or words.is_closing_punctuation(c)).0
}

// Is there a semicolon, or any comma but one in a number such as "1,000"?
fn has_separator(text: Str) -> Bool {
  text.has(';') or match text.split_text(",") {
    [_] => false
    [left, right] => not is_between_digits(left, right)
    else => true
  }
}

// "(turn, switch)" would pass for one alternative. A part's pattern stands as if in brackets.
fn has_comma_between_alternatives(text: Str, is_part: Bool) -> Bool {
  folded = text.replace("\u{37e}", ";")  // A word drops a Greek question mark as a semicolon.
  var input = scan.new(folded), depth = if is_part { 1 } else { 0 }
  loop {
    between_marks = input.eat_chars_while(c => not is_mark(c))
    mark = input.next()
    ends_alternative = mark is none | some('|' | ')' | ']')
    said = if ends_alternative { without_closing_punctuation(between_marks) } else { between_marks }
    if depth > 0 and unicode.split_where(said, words.is_gap).any(has_separator) { return true }
    match mark {
      none => return false
      some('(' | '[') => depth += 1
      some(')' | ']') => depth -= 1
      else => {}
    }
  }
}

// Reads the pattern of a phrase or a part.
fn parse_pattern_tokens(text: Str, is_part: Bool) -> List<Token> {
  tokens = parse_tokens(text)
  if has_misplaced_priority(tokens) { fail Problem.misplaced_priority }
  if has_stray_colon(text) { fail Problem.stray_colon }
  if has_comma_between_alternatives(text, is_part) { fail Problem.comma_between_alternatives }
  tokens
}

// "kitchen, hall" would pass for one name.
fn has_comma_between_names(entry: Str) -> Bool { has_separator(without_closing_punctuation(entry)) }

// Some mistakes in a list of names can't be seen once its punctuation has been dropped.
fn parse_list(text: Str) -> List<Token> {
  for entry in text.split('|') {
    if has_comma_between_names(entry) { fail Problem.comma_between_names }
    if ranges.has_broken_range(entry) { fail Problem.bad_range }
  }

  parse_tokens(text)
}

// Reads a blank's own list. Unlike a name, a nickname or a wake word may be "7-11".
fn parse_names(text: Str) -> List<Token> {
  tokens = parse_list(text)
  if text.split('|').any(ranges.is_dashed_range) { fail Problem.dashed_range }
  tokens
}

fn parse_line(number: Int, text: Str) -> Line {
  if source.has_stray_hash(text) { fail Problem.stray_hash }

  var input = scan.new(text)
  heading = parse_heading(edit input)
  tokens = match heading {
    :phrase(_, _, _) => parse_pattern_tokens(input.rest, is_part: false)
    :definition(:part(_)) => parse_pattern_tokens(input.rest, is_part: true)
    :definition(:blank(_)) => parse_names(input.rest)
    // Advice on how to write a range or a bracket would mislead, since a nickname can have neither.
    :nicknames(_) => parse_list(input.rest) catch problem {
      fail if problem is :comma_between_names | :stray_dots {
        problem
      } else {
        Problem.bad_nickname
      }
    }
    :wake_words => parse_list(input.rest) catch problem {
      if problem is :comma_between_names { fail Problem.comma_between_wake_words }
      fail if problem is :stray_dots { problem } else { Problem.bad_wake_word }
    }
  }

  Line { number, heading, tokens }
}

// Leaves out the lines that are blank, or have only a comment.
pub fn parse_lines(file: Str) -> List<Line> {
  claim if succeeds {
    every j in 0..result.size {
      every i in 0..j { result[i].number < result[j].number }
    }
  }

  visible = words.without_invisible(file)
  var lines = List<Line>()
  for index, line in source.split_lines(visible) {
    text = source.without_comment(line)
    if text.is_empty() { continue }
    lines.push(parse_line(index + 1, text) catch problem {
      fail BadLine { line: index + 1, problem }
    })
  }

  lines
}
