// Recognizes the priorities, colons and commas that would pass for plain words, and hide a
// collision. Mistyped ranges are in ranges.stet.
import scan
import unicode
import ../words
import ./digits { is_between_digits, is_digits, without_sign }
import ./tokens { Token, is_mark }

// "lights on priority 2" would pass for a sentence of four words.
pub fn has_misplaced_priority(tokens: [Token]) -> Bool {
  for at in 1..tokens.size {
    (:word("priority"), :word(next)) = (tokens[at - 1], tokens[at]) else continue
    if is_digits(without_sign(next)) { return true }
  }

  false
}

// "on: lights on; off: lights off" would pass for one phrase.
pub fn has_stray_colon(text: Str) -> Bool {
  pieces = text.split_text(":")
  for at in 1..pieces.size {
    if not is_between_digits(pieces[at - 1], pieces[at]) { return true }
  }

  false
}

fn without_closing_punctuation(text: Str) -> Str {
  unicode.split_suffix_where(text, c => c == ' ' or words.is_closing_punctuation(c)).0
}

// Is there a semicolon, or any comma but one in a number such as "1,000"?
fn has_separator(text: Str) -> Bool {
  text.has(';') or match text.split_text(",") {
    [_] => false
    [left, right] => not is_between_digits(left, right)
    else => true
  }
}

// "kitchen, hall" would pass for one name.
pub fn has_comma_between_names(entry: Str) -> Bool {
  has_separator(without_closing_punctuation(entry))
}

// "(turn, switch)" would pass for one alternative. A part's pattern stands as if in brackets.
pub fn has_comma_between_alternatives(text: Str, is_part: Bool) -> Bool {
  folded = text.replace("\u{37e}", ";")  // A word drops a Greek question mark as a semicolon.
  var input = scan.new(folded), depth = if is_part { 1 } else { 0 }
  loop {
    between_marks = input.eat_chars_while(c => not is_mark(c))
    mark = input.next()
    ends_alternative = mark is none | some('|' | ')' | ']')
    said = if ends_alternative { without_closing_punctuation(between_marks) } else { between_marks }
    if depth > 0 and unicode.split_where(said, words.is_gap).any(has_separator) { return true }
    match mark {
      none => return false
      some('(' | '[') => depth += 1
      some(')' | ']') => depth -= 1
      else => {}
    }
  }
}
