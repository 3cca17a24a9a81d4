// Reads a phrase file into the phrases that it teaches.
import graph
import ./lists { add_nicknames, are_wake_words_of, check_listed, parse_blank, parse_wake_words }
import ./pattern { Binding, Filling, Pattern, has_blank, matches, repeats_a_blank }
import ./pattern_parser { blank_labels, parse_pattern }
import ./problem { BadLine, Problem, on_line }
import ./symbols { Definitions, Symbol, look_up_blank }
import ./syntax { Line }
import ./syntax/tokens { Token }
import ./wake { WakeWords }

part proofs/phrases

pub type Phrase {
  pub readonly line: Int,
  pub readonly action: Text,
  pub readonly presets: List<Binding>,
  pub readonly priority: Int,
  pub readonly pattern: Pattern,
  pub readonly blank_labels: List<Text>,
  pub readonly wake_words: Frozen<WakeWords>,  // the file's, which all its phrases share
}
  // The search for collisions watches just these labels, and takes each to be filled at most once.
  claim every label: Text {
    @blank_labels.has(label)
      == (has_blank(@pattern, label) or any preset in @presets { preset.label == label })
  }
  claim not repeats_a_blank(@pattern) and not presets_a_blank_twice(@presets)

  // Silence triggers no action.
  claim not any fillings: List<Filling> { matches(@pattern, [], fillings) }

pub spec fn presets_a_blank_twice(presets: [Binding]) -> Bool {
  any j in 0..presets.size {
    any i in 0..j { presets[i].label == presets[j].label }
  }
}

// A reading names its phrase by the line, so no two phrases may have the same one.
pub spec fn are_in_order(book: [Phrase]) -> Bool {
  every j in 0..book.size {
    every i in 0..j { book[i].line < book[j].line }
  }
}

fn parse_definition(symbol: Symbol, tokens: [Token], definitions: Definitions) -> Pattern {
  match symbol {
    :part(_) => {
      whole = parse_pattern(tokens, definitions)
      _ = blank_labels(whole)  // A mistake is reported here, and not where the part is used.
      whole
    }
    :blank(label) => :blank(Frozen.of(parse_blank(label, tokens, definitions)))
  }
}

// Is the blank defined, with this name on its list?
spec fn is_listed(binding: Binding, definitions: Definitions) -> Bool {
  definitions.get(:blank(binding.label)) is some(:blank(blank)) and blank.names.has(binding.name)
}

spec fn has_listed_presets(phrase: Phrase, definitions: Definitions) -> Bool {
  every preset in phrase.presets { is_listed(preset, definitions) }
}

// Fails unless each preset gives a different blank a name from its list.
fn preset_labels(presets: [Binding], definitions: Definitions) -> Set<Text> {
  claim succeeds
    == (not presets_a_blank_twice(presets)
      and every preset in presets { is_listed(preset, definitions) })
  claim if succeeds {
    every label: Text {
      result.has(label) == any preset in presets { preset.label == label }
    }
  }

  var labels = Set<Text>()
  for preset in presets {
    check_listed(look_up_blank(definitions, preset.label), preset.name)
    if not labels.add(preset.label) { fail Problem.preset_twice(preset.label) }
  }

  labels
}

// Returns none if the line isn't a phrase.
fn parse_phrase(line: Line, definitions: Definitions, wake_words: Frozen<WakeWords>) -> Phrase? {
  claim if succeeds and result is some(phrase) {
    phrase.line == line.number and has_listed_presets(phrase, definitions)
  }

  :phrase(action, presets, priority) = line.heading else return none
  whole = parse_pattern(line.tokens, definitions)
  if not whole.ways_to_match([]).is_empty() { fail Problem.all_optional }
  labels = blank_labels(whole).union(preset_labels(presets, definitions)).into_list()
  Phrase {
    line: line.number,
    action,
    presets,
    priority,
    pattern: whole,
    blank_labels: labels,
    wake_words,
  }
}

// Is `used` written in a line that defines `user`?
pub spec fn refers_to(lines: [Line], user: Symbol, used: Symbol) -> Bool {
  any line in lines {
    line.heading == :definition(user) and line.tokens.has(:symbol(used))
  }
}

// Does each of these symbols refer to the next, and the last to the first?
pub spec fn is_loop(lines: [Line], chain: [Symbol]) -> Bool {
  chain.size > 0
    and refers_to(lines, chain[chain.size - 1], chain[0])
    and every i in 1..chain.size { refers_to(lines, chain[i - 1], chain[i]) }
}

pub spec fn has_a_loop(lines: [Line]) -> Bool {
  any chain: List<Symbol> { is_loop(lines, chain) }
}

fn defining_lines(lines: [Line]) -> Map<Symbol, Line> {
  claim if succeeds { has_each_definition(result, lines) }

  var found = Map<Symbol, Line>()
  for line in lines {
    :definition(symbol) = line.heading else continue
    if found.get(symbol) is some(first) {
      fail BadLine { line: line.number, problem: :defined_twice(symbol.spelling(), first.number) }
    }

    found[symbol] = copy line
  }

  found
}

// Gathers each blank's lines of nicknames.
fn nickname_lines(lines: [Line], defining: Map<Symbol, Line>) -> Map<Symbol, List<Line>> {
  var found = Map<Symbol, List<Line>>()
  for line in lines {
    :nicknames(binding) = line.heading else continue
    symbol = Symbol.blank(binding.label)
    if not defining.has(symbol) {
      fail BadLine { line: line.number, problem: :undefined(symbol.spelling()) }
    }

    found.get_or_insert(symbol, []).push(line)
  }

  found
}

// Returns the positions of each symbol and of one that it uses.
fn uses_by_position(lines: Map<Symbol, Line>) -> List<(Int, Int)> {
  claim every user in 0..lines.size {
    every token in lines.value_at(user).tokens {
      if token is :symbol(symbol) and lines.position(symbol) is some(used) {
        result.has((user, used))
      }
    }
  }

  var uses = List<(Int, Int)>()
  for user in 0..lines.size {
    for token in lines.value_at(user).tokens {
      if token is :symbol(symbol) and lines.position(symbol) is some(used) {
        uses.push((user, used))
      }
    }
  }

  uses
}

// Puts each symbol after those that it uses, which can be done unless one refers to itself.
fn in_order_of_use(lines: Map<Symbol, Line>) -> List<Symbol> {
  claim if succeeds { is_order_of_use(lines, result) }

  uses = graph.Graph.from_edges(lines.size, uses_by_position(lines))
    else panic("each use joins two of the symbols")
  order = uses.reverse_toposort() catch cycle {
    problem = Problem.refers_to_itself(cycle.nodes.map(node => lines.key_at(node).spelling()))
    fail BadLine { line: lines.value_at(cycle.nodes[0]).number, problem }
  }

  symbols = order.map(node => copy lines.key_at(node))
  prove every i, symbol in symbols {
    every used, _ in lines {
      if lines.get(symbol) is some(line) and line.tokens.has(:symbol(used)) {
        any j in 0..i { symbols[j] == used }
      }
    }
  } by {
    if lines.position(used) is some(position) {
      prove uses.has_edge(order[i], u32.wrap(position))
      prove any j in 0..i { order[j] == position }
    }
  }

  symbols
}

fn parse_definitions(all_lines: [Line]) -> Definitions {
  claim if succeeds { not has_a_loop(all_lines) }

  lines = defining_lines(all_lines)
  order = in_order_of_use(lines)
  proof an_order_rules_out_loops(all_lines, lines, order)

  nicknames = nickname_lines(all_lines, lines)
  var definitions: Definitions = Map()
  for symbol in order {
    line = lines[symbol]
    definitions[symbol] =
      on_line(line.number, () => parse_definition(symbol, line.tokens, definitions))

    // A blank gets its nicknames now, so that the blanks which list it take them too.
    if nicknames.get(symbol) is some(given) and edit definitions[symbol] is :blank(shared) {
      for other in given {
        on_line(other.number, () => shared.edit_value(blank => add_nicknames(edit blank, other)))
      }
    }
  }

  definitions
}

pub spec fn has_phrase_of(book: [Phrase], line: Line) -> Bool {
  :phrase(action, presets, priority) = line.heading else return true
  any phrase in book {
    phrase.line == line.number
      and phrase.action == action
      and phrase.presets == presets
      and phrase.priority == priority
  }
}

// Returns the phrases in the file's order.
pub fn parse(file: Str) -> List<Phrase> {
  // A pattern that refers to itself, directly or through others, is rejected.
  claim if syntax.parse_lines(file) returns parsed and has_a_loop(parsed) { fails }

  // No phrase is dropped, or given another action or priority, or other presets.
  claim if succeeds and syntax.parse_lines(file) returns parsed {
    every line in parsed { has_phrase_of(result, line) }
  }

  // A preset's name is on its blank's list.
  claim if succeeds {
    any parse_definitions(_) returned definitions {
      every phrase in result { has_listed_presets(phrase, definitions) }
    }
  }

  // Each phrase may follow any wake word in the file, and no other words.
  claim if succeeds and syntax.parse_lines(file) returns parsed {
    every phrase in result { are_wake_words_of(parsed, phrase.wake_words) }
  }

  claim if succeeds { are_in_order(result) }

  lines = syntax.parse_lines(file)
  definitions = parse_definitions(lines)
  wake_words = Frozen.of(parse_wake_words(lines))
  var book = List<Phrase>()
  for done, line in lines {
    invariant are_in_order(book)
      and every phrase in book { done > 0 and phrase.line <= lines[done - 1].number }

    parsed = on_line(line.number, () => parse_phrase(line, definitions, wake_words))
    if parsed is some(phrase) { book.push(phrase) }
  }

  book
}
