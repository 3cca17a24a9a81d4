// Reads the lines that define parts and blanks, each after those that it uses.
import graph
import ./lists { add_nicknames, parse_blank }
import ./pattern { Blank, Name, Pattern }
import ./pattern_parser { parse_pattern, pattern_labels }
import ./problem { BadLine, Problem, on_line }
import ./symbols { Definitions, Symbol }
import ./syntax { Line }
import ./syntax/tokens { Token }

part proofs/definitions

// Is `used` written in a line that defines `user`?
pub spec fn refers_to(lines: [Line], user: Symbol, used: Symbol) -> Bool {
  any line in lines {
    line.heading == :definition(user) and line.tokens.has(:symbol(used))
  }
}

// Does each of these symbols refer to the next, and the last to the first?
pub spec fn is_loop(lines: [Line], chain: [Symbol]) -> Bool {
  chain.size > 0
    and refers_to(lines, chain[chain.size - 1], chain[0])
    and every i in 1..chain.size { refers_to(lines, chain[i - 1], chain[i]) }
}

pub spec fn has_a_loop(lines: [Line]) -> Bool {
  any chain: List<Symbol> { is_loop(lines, chain) }
}

// The one line that defines each symbol.
type DefiningLines = Map<Symbol, Line>

fn defining_lines(lines: [Line]) -> DefiningLines {
  claim if succeeds { has_each_definition(result, lines) }

  var defining: DefiningLines = Map()
  for line in lines {
    :definition(symbol) = line.heading else continue
    if defining.get(symbol) is some(first) {
      fail BadLine { line: line.number, problem: :defined_twice(symbol.spelling(), first.number) }
    }

    defining[symbol] = copy line
  }

  defining
}

// Returns the positions of each symbol and of one that it uses.
fn uses_by_position(defining: DefiningLines) -> List<(Int, Int)> {
  claim every user in 0..defining.size {
    every token in defining.value_at(user).tokens {
      if token is :symbol(symbol) and defining.position(symbol) is some(used) {
        result.has((user, used))
      }
    }
  }

  var uses = List<(Int, Int)>()
  for user in 0..defining.size {
    for token in defining.value_at(user).tokens {
      if token is :symbol(symbol) and defining.position(symbol) is some(used) {
        uses.push((user, used))
      }
    }
  }

  uses
}

// Puts each symbol after those that it uses, which can be done unless one refers to itself.
fn in_order_of_use(defining: DefiningLines) -> List<Symbol> {
  claim if succeeds { is_order_of_use(defining, result) }

  uses = graph.Graph.from_edges(defining.size, uses_by_position(defining))
    else panic("each use joins two of the symbols")
  order = uses.reverse_toposort() catch cycle {
    problem = Problem.refers_to_itself(cycle.nodes.map(node => defining.key_at(node).spelling()))
    fail BadLine { line: defining.value_at(cycle.nodes[0]).number, problem }
  }

  symbols = order.map(node => copy defining.key_at(node))
  prove every i, symbol in symbols {
    every used, _ in defining {
      if defining.get(symbol) is some(line) and line.tokens.has(:symbol(used)) {
        any j in 0..i { symbols[j] == used }
      }
    }
  } by {
    if defining.position(used) is some(position) {
      prove uses.has_edge(order[i], u32.wrap(position))
      prove any j in 0..i { order[j] == position }
    }
  }

  symbols
}

// A line such as `{room = living room} = lounge | front room`.
data NicknameLine { number: Int, name: read Name, tokens: [Token] }

// Gathers each blank's lines of nicknames.
fn nickname_lines(lines: [Line], defining: DefiningLines) -> Map<Symbol, List<NicknameLine>> {
  var by_blank = Map<Symbol, List<NicknameLine>>()
  for line in lines {
    :nicknames(binding) = line.heading else continue
    symbol = Symbol.blank(binding.label)
    if not defining.has(symbol) {
      fail BadLine { line: line.number, problem: :undefined(symbol.spelling()) }
    }

    given = NicknameLine { number: line.number, name: binding.name, tokens: line.tokens }
    by_blank.get_or_insert(symbol, []).push(given)
  }

  by_blank
}

fn give_nicknames(edit blank: Blank, lines: [NicknameLine]) {
  for line in lines {
    on_line(line.number, () => add_nicknames(edit blank, line.name, line.tokens))
  }
}

fn parse_definition(symbol: Symbol, tokens: [Token], definitions: Definitions) -> Pattern {
  match symbol {
    :part(_) => {
      whole = parse_pattern(tokens, definitions)
      _ = pattern_labels(whole)  // A mistake is reported here, and not where the part is used.
      whole
    }
    :blank(label) => :blank(Frozen.of(parse_blank(label, tokens, definitions)))
  }
}

pub fn parse_definitions(lines: [Line]) -> Definitions {
  claim if succeeds { not has_a_loop(lines) }

  defining = defining_lines(lines)
  order = in_order_of_use(defining)
  proof an_order_rules_out_loops(lines, defining, order)

  nicknames = nickname_lines(lines, defining)
  var definitions: Definitions = Map()
  for symbol in order {
    line = defining[symbol]
    definitions[symbol] =
      on_line(line.number, () => parse_definition(symbol, line.tokens, definitions))

    // A blank gets its nicknames now, so that the blanks which list it take them too.
    if nicknames.get(symbol) is some(given) and edit definitions[symbol] is :blank(shared) {
      shared.edit_value(blank => give_nicknames(edit blank, given))
    }
  }

  definitions
}
