// What comes of reading a file, for the tests of all the modules that read one.
import ./phrases { Phrase }
import ./problem { BadLine }
import ./words

pub type Outcome = accepted(List<Phrase>) | refused(BadLine)

pub fn outcome(file: Str) -> Outcome {
  :accepted(phrases.parse(file) catch bad { return :refused(bad) })
}

// Returns the line and the message of the file's mistake, or else "accepted".
pub fn complaint(file: Str) -> Text {
  :refused(bad) = outcome(file) else return "accepted"
  "{bad.line}: {bad.problem.message()}"
}

// Does the file's first phrase match the sentence?
pub fn accepts(file: Str, sentence: Str) -> Bool {
  not phrases.parse(file)[0].pattern.ways_to_match(words.split(sentence)).is_empty()
}
