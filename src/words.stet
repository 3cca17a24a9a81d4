// Splits text into words. Phrases and requests both go through here, so they agree on spelling.
import unicode

// A word in the form in which it's compared: in lower case, without the punctuation around it.
pub type Word = Text

// Pasted text may have these: a soft hyphen, characters of no width, and marks of direction.
fn is_invisible(c: Char) -> Bool {
  c is '\u{ad}' | '\u{2060}' | '\u{feff}'
    or c is '\u{200b}'..='\u{200f}' | '\u{202a}'..='\u{202e}' | '\u{2066}'..='\u{2069}'
}

// `split` keeps these characters, so a file or a request has to go through here before it's split.
pub fn without_invisible(text: Str) -> Text { unicode.split_where(text, is_invisible).join("") }

// Other punctuation is part of a word, so that "-5" and ".5" are never taken for "5".
pub fn is_opening_punctuation(c: Char) -> Bool {
  c is '"' | '“' | '”' | '„' | '«' | '»' | '¿' | '¡'
}

pub fn is_closing_punctuation(c: Char) -> Bool {
  c is '.' | ',' | ';' | ':' | '!' | '?' | '…' or is_opening_punctuation(c)
}

// Does this character end a word, whatever comes after it?
pub fn is_gap(c: Char) -> Bool { c.is_space() or c == '%' }

fn without_punctuation(word: Str) -> Str {
  (_, rest) = unicode.split_prefix_where(word, is_opening_punctuation)
  unicode.split_suffix_where(rest, is_closing_punctuation).0
}

// Keyboards and editors give any of these for an apostrophe.
fn is_apostrophe(c: Char) -> Bool { c is '’' | '‘' | 'ʼ' | '´' | '`' | '＇' }

// A percent sign is a word by itself, so that a blank can take the number in "50%".
pub fn split(text: Str) -> List<Word> {
  // This comes first, since it turns some characters into punctuation or apostrophes.
  folded = unicode.name_key(text)
  spaced = unicode.split_where(folded, is_apostrophe).join("'").replace("%", " % ")
  unicode.words(spaced)
    .map(word => copy without_punctuation(word))
    .filter(word => not word.is_empty())
}
