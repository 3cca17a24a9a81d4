// The mistakes that a phrase file can have, and what the user is told about each.

pub data BadLine { line: Int, problem: Problem }

pub type Problem =
  | bad_heading
  | bad_label(Text)
  | bad_priority
  | missing(Char)
  | unexpected(Char)
  | bracket_inside_word
  | no_words
  | all_optional
  | undefined(Text)
  | defined_twice(Text, first_line: Int)
  | refers_to_itself(cycle: List<Text>)

pub fn Problem.message(self) -> Text {
  match self {
    :bad_heading => "expected `ACTION [priority N]: PATTERN` or `<PART> = PATTERN`"
    :bad_label(label) => "\"{label}\" isn't a label: use letters, digits, _ and -"
    :bad_priority => "a priority is a whole number that fits in 64 bits"
    :missing(mark) => "expected `{mark}`"
    :unexpected(mark) => "unexpected `{mark}`"
    :bracket_inside_word => "brackets go around whole words: write (light | lights), not light[s]"
    :no_words => "a pattern, a pair of brackets or an alternative has no words"
    :all_optional => "every word is optional, so silence would trigger this action"
    :undefined(symbol) => "{symbol} isn't defined"
    :defined_twice(symbol, first_line) => "{symbol} is already defined on line {first_line}"
    :refers_to_itself(cycle) => "{cycle[0]} refers to itself: {cycle.join(" -> ")} -> {cycle[0]}"
  }
}
