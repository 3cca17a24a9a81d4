// Reads a phrase file into the phrases that it teaches.
import graph
import ./pattern {
  Blank, Filling, Name, Pattern, has_blank, matches, repeats_a_blank, share_a_blank,
}
import ./problem { BadLine, Problem }
import ./syntax { Line, Symbol, Token }

pub type Phrase {
  pub readonly line: Int,
  pub readonly action: Text,
  pub readonly priority: Int,
  pub readonly pattern: Pattern,
  pub readonly blank_labels: List<Text>,
}
  // The search for collisions watches just these labels, and takes each to be filled at most once.
  claim every label: Text { @blank_labels.has(label) == has_blank(@pattern, label) }
  claim not repeats_a_blank(@pattern)

  // Silence triggers no action.
  claim not any fillings: List<Filling> { matches(@pattern, [], fillings) }

// What each symbol stands for, with the symbols that it uses written out.
type Definitions = Map<Symbol, Pattern>

fn look_up(definitions: Definitions, symbol: Symbol) -> read Pattern {
  definitions.get(symbol) else fail Problem.undefined(symbol.spelling())
}

type Parser { definitions: read Definitions, tokens: [Token], at: Size = 0 }

fn Parser.eat(edit self, mark: Char) -> Bool {
  is_next = @tokens.get(@at) is some(:mark(next)) and next == mark
  if is_next { @at += 1 }
  is_next
}

// Reads what's in a pair of brackets, whose opening one has been read.
fn Parser.group(edit self, closer: Char) -> Pattern {
  inside = @alternatives()
  if not @eat(closer) { fail Problem.missing(closer) }
  inside
}

// Returns none at the end of an alternative.
fn Parser.item(edit self) -> Pattern? {
  if @eat('(') { return @group(')') }
  if @eat('[') { return :choice([@group(']'), :sequence([])]) }

  item: Pattern = match try @tokens.get(@at) {
    :word(word) => :word(word)
    :symbol(symbol) => look_up(@definitions, symbol)
    :range(_, _) => fail Problem.misplaced_range
    :mark(_) => return none
  }

  @at += 1
  item
}

fn Parser.sequence(edit self) -> Pattern {
  var parts = List<Pattern>()
  while @item() is some(part) { parts.push(part) }
  if parts.is_empty() { fail Problem.no_words }
  if parts.size == 1 { parts.remove(0) } else { :sequence(parts) }
}

fn Parser.alternatives(edit self) -> Pattern {
  var options: List<Pattern> = [@sequence()]
  while @eat('|') { options.push(@sequence()) }
  if options.size == 1 { options.remove(0) } else { :choice(options) }
}

fn parse_pattern(tokens: [Token], definitions: Definitions) -> Pattern {
  var parser = Parser { definitions, tokens }
  whole = parser.alternatives()
  if tokens.get(parser.at) is some(:mark(mark)) { fail Problem.unexpected(mark) }
  whole
}

// Fails if one sentence could fill a blank twice, since an action gets one name for each blank.
fn blank_labels(whole: Pattern) -> Set<Text> {
  claim fails == repeats_a_blank(whole)
  claim if succeeds {
    every label: Text { result.has(label) == has_blank(whole, label) }
  }

  var labels = Set<Text>()
  match whole {
    :word(_) => {}
    :blank(blank) => labels.add(blank.label)
    :choice(options) => for option in options { labels.add_all(blank_labels(option)) }
    :sequence(parts) => for done, part in parts {
      invariant every label: Text {
        labels.has(label) == any i in 0..done { has_blank(parts[i], label) }
      }

      invariant every j in 0..done {
        not repeats_a_blank(parts[j]) and every i in 0..j { not share_a_blank(parts[i], parts[j]) }
      }

      added = blank_labels(part)
      for label in added {
        if labels.has(label) { fail Problem.filled_twice(label) }
      }

      labels.add_all(added)
    }
  }

  labels
}

// Reads what stands between two bars in a blank's list.
fn parse_names(entry: [Token], definitions: Definitions) -> List<Name> {
  match entry {
    [] => fail Problem.no_words
    [:range(low, high)] => List.filled_by(high - low + 1, offset => ["{low + offset}"])
    [:symbol(:blank(label))] => {
      :blank(other) = look_up(definitions, :blank(label)) else panic("a blank is defined as one")
      other.names.keys()
    }
    else => [entry.map(token => if token is :word(word) { word } else { fail Problem.bad_name })]
  }
}

fn parse_definition(symbol: Symbol, tokens: [Token], definitions: Definitions) -> Pattern {
  match symbol {
    :part(_) => {
      whole = parse_pattern(tokens, definitions)
      _ = blank_labels(whole)  // A mistake is reported here, and not where the part is used.
      whole
    }
    :blank(label) => {
      entries = tokens.split_where(token => token == :mark('|'))
      names = entries.flat_map(entry => parse_names(entry, definitions))
      :blank(Frozen.of(Blank(label, Set.of(names))))
    }
  }
}

// Returns none if the line is a definition.
fn parse_phrase(line: Line, definitions: Definitions) -> Phrase? {
  :phrase(action, priority) = line.heading else return none
  whole = parse_pattern(line.tokens, definitions)
  if not whole.ways_to_match([]).is_empty() { fail Problem.all_optional }
  labels = blank_labels(whole).into_list()
  Phrase { line: line.number, action, priority, pattern: whole, blank_labels: labels }
}

fn defining_lines(lines: [Line]) -> Map<Symbol, Line> {
  var found = Map<Symbol, Line>()
  for line in lines {
    :definition(symbol) = line.heading else continue
    if found.get(symbol) is some(first) {
      fail BadLine { line: line.number, problem: :defined_twice(symbol.spelling(), first.number) }
    }

    found[symbol] = copy line
  }

  found
}

// Puts each symbol after those that it uses, which can be done unless one refers to itself.
fn in_order_of_use(lines: Map<Symbol, Line>) -> List<Symbol> {
  var uses = List<(Symbol, Symbol)>()
  for symbol, line in lines {
    for token in line.tokens {
      if token is :symbol(used) and lines.has(used) { uses.push((copy symbol, copy used)) }
    }
  }

  match graph.dependency_order(lines.keys(), uses) {
    :sorted(symbols) => symbols
    :cycle(symbols) => {
      problem = Problem.refers_to_itself(symbols.map(symbol => symbol.spelling()))
      fail BadLine { line: lines[symbols[0]].number, problem }
    }
  }
}

fn parse_definitions(all_lines: [Line]) -> Definitions {
  lines = defining_lines(all_lines)
  var definitions: Definitions = Map()
  for symbol in in_order_of_use(lines) {
    line = lines[symbol]
    definitions[symbol] = parse_definition(symbol, line.tokens, definitions) catch problem {
      fail BadLine { line: line.number, problem }
    }
  }

  definitions
}

// Returns the phrases in the file's order.
pub fn parse(file: Str) -> List<Phrase> {
  lines = syntax.parse_lines(file)
  definitions = parse_definitions(lines)
  lines.filter_map(line => parse_phrase(line, definitions) catch problem {
    fail BadLine { line: line.number, problem }
  })
}
