// Reads the start of a line, up to its `:` or `=`, which says what kind of line it is.
import scan
import unicode
import ../pattern { Binding }
import ../problem { Problem }
import ../symbols { Symbol }
import ../words
import ./ranges
import ./tokens { is_mark, parse_label, parse_symbol }

pub type Heading =
  | phrase(action: Text, presets: List<Binding>, priority: Int)
  | definition(Symbol)
  | nicknames(Binding)
  | wake_words

// Returns none, and reads nothing, unless the start of a `{BLANK = NAME}` comes next.
fn parse_binding(edit input: scan.Scanner) -> Binding? {
  var ahead = copy input
  if not ahead.eat("\{") { return none }
  (before, some(after)) = ahead.eat_chars_while(c => not is_mark(c)).cut('=') else return none
  if not ahead.eat("}") { fail Problem.missing('}') }
  input = ahead

  label = parse_label(before.trim())
  if ranges.has_stray_dots(after, range_count: 0) { fail Problem.stray_dots }
  name = words.split(after)
  if name.is_empty() { fail Problem.no_name(label) }
  Binding { label, name }
}

fn parse_action_and_priority(text: Str) -> (Text, Int) {
  match unicode.words(text) {
    [action] => (parse_label(action), 0)
    [action, keyword, number] if unicode.equals_no_case(keyword, "priority") => {
      priority = number.to_int() else fail Problem.bad_priority
      (parse_label(action), priority)
    }
    [] => fail Problem.bad_heading
    else => fail Problem.spaced_action
  }
}

const colon_or_brace = ascii_set(":\{")

// A preset may have a colon, as in `{time = 7:30}`, so the heading ends at the first one after
// them.
fn parse_phrase_heading(edit input: scan.Scanner) -> Heading {
  before = input.eat_until_one_of(colon_or_brace)
  var presets = List<Binding>()
  while parse_binding(edit input) is some(preset) {
    presets.push(preset)
    input.skip_while(" ")
  }

  after = input.eat_until(':')
  if not input.eat(":") { fail Problem.bad_heading }

  has_presets = not presets.is_empty()
  if has_presets and after.has('{') { fail Problem.bad_preset }
  (action, priority) =
    parse_action_and_priority([before, after].join(if has_presets { " " } else { "" }))
  if has_presets and unicode.words(before).size > 1 { fail Problem.bad_preset }
  :phrase(action, presets, priority)
}

// Reads nothing unless `wake =` comes next, since an action may be called `wake` too.
fn eat_wake_heading(edit input: scan.Scanner) -> Bool {
  (before, some(_)) = input.rest.cut('=') else return false
  unicode.equals_no_case(before.trim(), "wake") and input.eat("{before}=")
}

pub fn parse_heading(edit input: scan.Scanner) -> Heading {
  if eat_wake_heading(edit input) { return :wake_words }

  if parse_binding(edit input) is some(binding) {
    if not input.eat_token("=") { fail Problem.missing('=') }
    return :nicknames(binding)
  }

  if parse_symbol(edit input) is some(symbol) {
    if not input.eat_token("=") { fail Problem.missing('=') }
    return :definition(symbol)
  }

  parse_phrase_heading(edit input)
}
