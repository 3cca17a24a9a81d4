// The mistakes that a phrase file can have, and what the user is told about each.

pub data BadLine { line: Int, problem: Problem }

// Does some work on one line, and gives that line's number to any problem that comes of it.
pub fn on_line<T>(line: Int, work: fn() -> T fails Problem) -> T fails BadLine {
  work() catch problem { fail BadLine { line, problem } }
}

pub type Problem =
  | stray_hash
  | bad_heading
  | spaced_action
  | bad_label(Text)
  | bad_priority
  | misplaced_priority
  | stray_colon
  | missing(Char)
  | unexpected(Char)
  | bracket_inside_word
  | comma_between_alternatives
  | no_words
  | all_optional
  | undefined(Text)
  | defined_twice(Text, first_line: Int)
  | refers_to_itself(cycle: List<Text>)
  | bad_name
  | comma_between_names
  | bad_range
  | misplaced_range
  | stray_dots
  | dashed_range
  | filled_twice(label: Text)
  | no_name(label: Text)
  | not_listed(label: Text, name: Text)
  | empty_nickname
  | bad_nickname
  | bad_preset
  | preset_twice(label: Text)
  | empty_wake_word
  | bad_wake_word
  | comma_between_wake_words

// The three kinds of list are read alike, but each has its own words for a bad entry.
pub table ListKind | comma_inside: Problem     | empty: Problem   | not_plain: Problem {
  names            | :comma_between_names      | :no_words        | :bad_name
  nicknames        | :comma_between_names      | :empty_nickname  | :bad_nickname
  wake_words       | :comma_between_wake_words | :empty_wake_word | :bad_wake_word
}

// Returns what to say of a mistyped range, bracket or label in this kind of list. Advice on how to
// write one would mislead where only plain words are allowed.
pub fn ListKind.advice_on(self, take problem: Problem) -> Problem {
  if self is :names { problem } else { @not_plain }
}

pub fn Problem.message(self) -> Text {
  match self {
    :stray_hash =>
      "write a comment as ` # note`, with both spaces: any other `#` needs a digit, as in `lamp #2`"
    :bad_heading => "expected `ACTION: PATTERN`, `<PART> = PATTERN` or `\{BLANK} = NAME | NAME`"
    :spaced_action => "an action is one word, as in `lights_on:` or `lights_on priority 2:`"
    :bad_label(label) => "\"{label}\" isn't a label: use letters, digits, _ and -"
    :bad_priority => "a priority is a whole number that fits in 64 bits"
    :misplaced_priority => "a priority goes before the colon, as in `on priority 2:`: for those words, write `priority (2)`"
    :stray_colon => "a pattern's `:` needs a digit on each side, as in `7:30`: drop it, or give each phrase a line"
    :missing(mark) => "expected `{mark}`"
    :unexpected(mark) => "unexpected `{mark}`"
    :bracket_inside_word => "brackets go around whole words: write (light | lights), not light[s]"
    :comma_between_alternatives =>
      "put `|` between alternatives: a comma or a semicolon in brackets or a part can only end one"
    :no_words => "a pattern, a pair of brackets or an alternative has no words"
    :all_optional => "every word is optional, so silence would trigger this action"
    :undefined(symbol) => "{symbol} isn't defined"
    :defined_twice(symbol, first_line) => "{symbol} is already defined on line {first_line}"
    :refers_to_itself(cycle) => "{cycle[0]} refers to itself: {cycle.join(" -> ")} -> {cycle[0]}"
    :bad_name => "between its bars, a blank lists plain words, a range or another blank"
    :comma_between_names => "put `|` between a blank's names, not a comma or a semicolon"
    :bad_range =>
      "a range is written like 0..100: low end first, up to 9999, with no spaces or leading zeros"
    :misplaced_range => "a range can only be in a blank's list, as in `\{level} = 0..100`"
    :stray_dots => "leave out the dots: `..` and `…` are only for a range in a blank's list, as in `\{level} = 0..100`"
    :dashed_range => "write a range with two dots, as in `0..100`, or make this a nickname, as in `\{shop = deli} = 7-11`"
    :filled_twice(label) =>
      "\{{label}} could be filled twice: define `\{other} = \{{label}}` for one"
    :no_name(label) => "expected a name after `\{{label} =`"
    :not_listed(label, name) => "\"{name}\" isn't a name on the list of \{{label}}"
    :empty_nickname => "a nickname has no words"
    :bad_nickname => "a nickname is plain words, with no brackets, range, part or blank"
    :bad_preset => "a preset is written `\{BLANK = NAME}`, after the action and before any priority"
    :preset_twice(label) => "\{{label}} is preset twice in this phrase"
    :empty_wake_word => "a wake word is empty: write one as in `wake = hey house | computer`"
    :bad_wake_word => "a wake word is plain words, with no brackets, range, part or blank"
    :comma_between_wake_words =>
      "a wake word can't have a comma or a semicolon inside it: put `|` between wake words"
  }
}
