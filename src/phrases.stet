// Reads a phrase file into the phrases that it teaches.
import ./definitions { has_a_loop, parse_definitions }
import ./lists { are_wake_words_of, check_listed, parse_wake_words }
import ./pattern { Binding, Filling, Pattern, has_blank, matches, repeats_a_blank }
import ./pattern_parser { parse_pattern, pattern_labels }
import ./problem { Problem, on_line }
import ./symbols { Definitions, look_up_blank }
import ./syntax { Line }
import ./wake { WakeWords }

pub type Phrase {
  pub readonly line: Int,
  pub readonly action: Text,
  pub readonly presets: List<Binding>,
  pub readonly priority: Int,
  pub readonly pattern: Pattern,
  pub readonly labels: List<Text>,  // of the blanks in its pattern, and of those that it presets
  pub readonly wake_words: Frozen<WakeWords>,  // the file's, which all its phrases share
}
  // The search for collisions watches just these labels, and takes each to be filled at most once.
  claim every label: Text {
    @labels.has(label)
      == (has_blank(@pattern, label) or any preset in @presets { preset.label == label })
  }
  claim not repeats_a_blank(@pattern) and not presets_a_blank_twice(@presets)

  // Silence triggers no action.
  claim not any fillings: List<Filling> { matches(@pattern, [], fillings) }

pub spec fn presets_a_blank_twice(presets: [Binding]) -> Bool {
  any j in 0..presets.size {
    any i in 0..j { presets[i].label == presets[j].label }
  }
}

// A reading names its phrase by the line, so no two phrases may have the same one.
pub spec fn are_in_order(book: [Phrase]) -> Bool {
  every j in 0..book.size {
    every i in 0..j { book[i].line < book[j].line }
  }
}

// Is the blank defined, with this name on its list?
spec fn is_listed(binding: Binding, definitions: Definitions) -> Bool {
  definitions.get(:blank(binding.label)) is some(:blank(blank)) and blank.names.has(binding.name)
}

spec fn has_listed_presets(phrase: Phrase, definitions: Definitions) -> Bool {
  every preset in phrase.presets { is_listed(preset, definitions) }
}

// Fails unless each preset gives a different blank a name from its list.
fn preset_labels(presets: [Binding], definitions: Definitions) -> Set<Text> {
  claim succeeds
    == (not presets_a_blank_twice(presets)
      and every preset in presets { is_listed(preset, definitions) })
  claim if succeeds {
    every label: Text {
      result.has(label) == any preset in presets { preset.label == label }
    }
  }

  var labels = Set<Text>()
  for preset in presets {
    check_listed(look_up_blank(definitions, preset.label), preset.name)
    if not labels.add(preset.label) { fail Problem.preset_twice(preset.label) }
  }

  labels
}

// Returns none if the line isn't a phrase.
fn parse_phrase(line: Line, definitions: Definitions, wake_words: Frozen<WakeWords>) -> Phrase? {
  claim if succeeds and result is some(phrase) {
    phrase.line == line.number and has_listed_presets(phrase, definitions)
  }

  :phrase(action, presets, priority) = line.heading else return none
  whole = parse_pattern(line.tokens, definitions)
  if not whole.ways_to_match([]).is_empty() { fail Problem.all_optional }
  labels = pattern_labels(whole).union(preset_labels(presets, definitions)).into_list()
  Phrase { line: line.number, action, presets, priority, pattern: whole, labels, wake_words }
}

pub spec fn has_phrase_of(book: [Phrase], line: Line) -> Bool {
  :phrase(action, presets, priority) = line.heading else return true
  any phrase in book {
    phrase.line == line.number
      and phrase.action == action
      and phrase.presets == presets
      and phrase.priority == priority
  }
}

// Returns the phrases in the file's order.
pub fn parse(file: Str) -> List<Phrase> {
  // A pattern that refers to itself, directly or through others, is rejected.
  claim if syntax.parse_lines(file) returns parsed and has_a_loop(parsed) { fails }

  // No phrase is dropped, or given another action or priority, or other presets.
  claim if succeeds and syntax.parse_lines(file) returns parsed {
    every line in parsed { has_phrase_of(result, line) }
  }

  // A preset's name is on its blank's list.
  claim if succeeds {
    any parse_definitions(_) returned definitions {
      every phrase in result { has_listed_presets(phrase, definitions) }
    }
  }

  // Each phrase may follow any wake word in the file, and no other words.
  claim if succeeds and syntax.parse_lines(file) returns parsed {
    every phrase in result { are_wake_words_of(parsed, phrase.wake_words) }
  }

  claim if succeeds { are_in_order(result) }

  lines = syntax.parse_lines(file)
  definitions = parse_definitions(lines)
  wake_words = Frozen.of(parse_wake_words(lines))
  var book = List<Phrase>()
  for done, line in lines {
    invariant are_in_order(book)
      and every phrase in book { done > 0 and phrase.line <= lines[done - 1].number }

    parsed = on_line(line.number, () => parse_phrase(line, definitions, wake_words))
    if parsed is some(phrase) { book.push(phrase) }
  }

  book
}
