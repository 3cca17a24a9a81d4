// Splits a file's text into lines, and finds their comments.
import unicode

// Editors end a line at these too. If one were taken for a space, it would hide the next line.
fn is_other_line_break(c: Char) -> Bool { c is '\r' | '\u{b}' | '\u{85}' | '\u{2028}' | '\u{2029}' }

pub fn split_lines(file: Str) -> List<Str> {
  file.lines().flat_map(line => unicode.split_where(line, is_other_line_break))
}

// Within a line, a comment's # has to stand alone, so that "lamp #2" can be a name.
pub fn without_comment(line: Str) -> Text {
  parts = unicode.words(line)
  if parts.first() is some(first) and first.starts_with("#") { return "" }
  parts[..parts.find("#") else parts.size].join(" ")
}

// "hall #upstairs" could be a name, or a name and a note. Only a digit shows that a # is in a word.
pub fn has_stray_hash(text: Str) -> Bool {
  text.split_text("#")[1..].any(after => after.get(0) is not some('0'..='9'))
}
