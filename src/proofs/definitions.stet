// Why a file that has a loop is rejected: its symbols can't each come after those that they use.
part of definitions

spec fn has_each_definition(defining: DefiningLines, lines: [Line]) -> Bool {
  every line in lines {
    if line.heading is :definition(symbol) { defining.get(symbol) == line }
  }
}

// Are all the symbols there, each after those that it uses?
spec fn is_order_of_use(defining: DefiningLines, order: [Symbol]) -> Bool {
  every symbol, _ in defining { order.has(symbol) } and every i, symbol in order {
    every used, _ in defining {
      if defining.get(symbol) is some(line) and line.tokens.has(:symbol(used)) {
        any j in 0..i { order[j] == used }
      }
    }
  }
}

proof fn an_order_rules_out_loops(lines: [Line], defining: DefiningLines, order: [Symbol]) {
  require has_each_definition(defining, lines), is_order_of_use(defining, order)
  claim not has_a_loop(lines)

  prove every chain: List<Symbol> {
    if is_loop(lines, chain) { false }
  } by {
    no_loop_among_first(lines, defining, order, chain, order.size)
  }
}

// The first of a loop's symbols to come in the order would have to come after the next in the loop.
proof fn no_loop_among_first(
  lines: [Line],
  defining: DefiningLines,
  order: [Symbol],
  chain: [Symbol],
  count: Int,
) {
  require has_each_definition(defining, lines), is_order_of_use(defining, order)
  require is_loop(lines, chain), 0 <= count <= order.size
  claim every i in 0..count { not chain.has(order[i]) }

  if count == 0 { return }
  no_loop_among_first(lines, defining, order, chain, count - 1)
  if chain.find(order[count - 1]) is some(at) {
    next = if at + 1 < chain.size { at + 1 } else { 0 }
    prove defining.has(chain[next])
  }
}
