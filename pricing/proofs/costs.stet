// The lemmas behind the claims in costs.stet.
part of costs

spec fn is_cost_table(puzzle: Puzzle, costs: [Cost], table: [List<i128>]) -> Bool {
  table.size == puzzle.known.size and every at, price_list in table {
    price_list.size == puzzle.symbols.size
      and every number, symbol in puzzle.symbols { price_list[number] == charge(costs, at, symbol) }
  }
}

proof fn price_is_cost(puzzle: Puzzle, graph: Graph, table: List<List<i128>>, row: [Size]) {
  require reached(graph.layers, graph.start, row) is not none
  require is_cost_table(puzzle, puzzle.costs, table),
    is_numbered(puzzle, row),
    row.size <= table.size
  decreases row.size
  claim price_of(graph.layers, graph.start, :by_position(table), row)
    == cost_of(spelled(puzzle, row), puzzle.costs)

  if row.size > 0 { price_is_cost(puzzle, graph, table, row[..row.size - 1]) }
}

proof fn charge_is_limited(costs: [Cost], at: Int, symbol: Text) {
  decreases costs.size
  claim -(costs.size << 63) <= charge(costs, at, symbol) <= costs.size << 63

  if costs.size > 0 { charge_is_limited(costs[..costs.size - 1], at, symbol) }
}

proof fn table_fits(puzzle: Puzzle, graph: Graph, table: List<List<i128>>) {
  require is_graph_of(puzzle, graph), is_cost_table(puzzle, puzzle.costs, table)
  claim are_priced(graph.layers, :by_position(table), puzzle.costs.size << 63)

  prove every at, price_list in table {
    every number, price in price_list {
      -(puzzle.costs.size << 63) <= price <= puzzle.costs.size << 63
    }
  } by {
    charge_is_limited(puzzle.costs, at, puzzle.symbols[number])
  }
}

proof fn sums_are_safe(puzzle: Puzzle, priced: Priced) {
  spec length = priced.graph.layers.size

  require cost_count(puzzle) * length < 1 << 64, priced.sums_at_most(cost_count(puzzle))

  claim are_priced(priced.graph.layers, priced.prices, largest_price(length))

  if length > 0 { terms_fit(cost_count(puzzle), length) }
}

proof fn terms_fit(terms: Int, length: Int) {
  require terms >= 0, length > 0, terms * length < 1 << 64
  claim terms << 63 <= largest_price(length)

  spec most = largest_price(length)
  prove (most + 1 - (terms << 63)) * length > 0
}

proof fn states_are_enough(puzzle: Puzzle, width: Int) {
  spec most_wide = most_width(puzzle.rules, puzzle.shape)
  spec more = start_factor(puzzle.start_costs.size, puzzle.shape)

  require width <= most_wide

  claim if puzzle.rules.size > 0 { puzzle.known.size * most_wide <= enough_states(puzzle) }
  claim if puzzle.start_costs.size > 0 {
    puzzle.known.size * (width * more) <= enough_states(puzzle)
  }
}
