// The lemmas behind the claims in filler.stet.
part of filler

proof fn completion_is_path(puzzle: Puzzle, graph: Graph, row: List<Text>) {
  require is_graph_of(puzzle, graph), is_completion(puzzle, row)
  claim spelled(puzzle, numbered(puzzle, row)) == row
  claim graph.has(numbered(puzzle, row))
}

proof fn paths_are_counted(puzzle: Puzzle, graph: Graph, prefix: [Size]) {
  require is_graph_of(puzzle, graph), is_numbered(puzzle, prefix), prefix.size <= puzzle.known.size
  decreases puzzle.known.size - prefix.size

  spec more = puzzle.known.size - prefix.size
  spec node = reached(graph.layers, graph.start, prefix)
  claim paths(graph.layers, prefix.size, node) == count_from(puzzle, spelled(puzzle, prefix), more)

  if prefix.size == puzzle.known.size {
    prove graph.has(prefix) == is_completion(puzzle, spelled(puzzle, prefix))
    return
  }

  prove every symbol in 0..puzzle.symbols.size {
    paths(graph.layers, prefix.size + 1, graph.layers[prefix.size].step(node, symbol))
      == count_from(puzzle, spelled(puzzle, prefix) + [puzzle.symbols[symbol]], more - 1)
  } by {
    paths_are_counted(puzzle, graph, prefix + [Size(symbol)])
    prove spelled(puzzle, prefix + [Size(symbol)])
      == spelled(puzzle, prefix) + [puzzle.symbols[symbol]]
  }
}

spec fn are_prices(puzzle: Puzzle, costs: [Cost], table: [List<i128>]) -> Bool {
  table.size == puzzle.known.size and every at, prices in table {
    prices.size == puzzle.symbols.size
      and every number, symbol in puzzle.symbols { prices[number] == charge(costs, at, symbol) }
  }
}

proof fn price_is_cost(puzzle: Puzzle, graph: Graph, table: List<List<i128>>, row: [Size]) {
  require reached(graph.layers, graph.start, row) is not none
  require are_prices(puzzle, puzzle.costs, table), is_numbered(puzzle, row), row.size <= table.size
  decreases row.size
  claim price_of(graph.layers, graph.start, :by_position(table), row)
    == cost_of(spelled(puzzle, row), puzzle.costs)

  if row.size > 0 { price_is_cost(puzzle, graph, table, row[..row.size - 1]) }
}

proof fn ties_are_spelled(puzzle: Puzzle, route: [Size], best: Completion) {
  require is_well_formed(puzzle), is_numbered(puzzle, route), best.symbols == spelled(puzzle, route)
  require every row: List<Text> {
    if is_completion(puzzle, row) and full_cost(puzzle, row) == best.cost {
      is_no_later(route, numbered(puzzle, row))
    }
  }

  claim wins_ties(puzzle, best)

  prove every row: List<Text> {
    if is_completion(puzzle, row) and full_cost(puzzle, row) == best.cost {
      every at in 0..min(row.size, best.symbols.size) {
        if row[..at] == best.symbols[..at] and row[at] != best.symbols[at] {
          rank(puzzle, best.symbols[at]) < rank(puzzle, row[at])
        }
      }
    }
  }
}

proof fn charge_is_limited(costs: [Cost], at: Int, symbol: Text) {
  decreases costs.size
  claim -(costs.size << 63) <= charge(costs, at, symbol) <= costs.size << 63

  if costs.size > 0 { charge_is_limited(costs[..costs.size - 1], at, symbol) }
}

proof fn prices_fit(puzzle: Puzzle, graph: Graph, table: List<List<i128>>) {
  require is_graph_of(puzzle, graph), are_prices(puzzle, puzzle.costs, table)
  claim are_priced(graph.layers, :by_position(table), puzzle.costs.size << 63)

  prove every at, prices in table {
    every number, price in prices {
      -(puzzle.costs.size << 63) <= price <= puzzle.costs.size << 63
    }
  } by {
    charge_is_limited(puzzle.costs, at, puzzle.symbols[number])
  }
}

proof fn sums_are_safe(puzzle: Puzzle, priced: Priced) {
  spec length = priced.graph.layers.size

  require cost_count(puzzle) * length < 1 << 64, priced.sums_at_most(cost_count(puzzle))

  claim are_priced(priced.graph.layers, priced.prices, largest_price(length))

  if length > 0 { terms_fit(cost_count(puzzle), length) }
}

proof fn terms_fit(terms: Int, length: Int) {
  require terms >= 0, length > 0, terms * length < 1 << 64
  claim terms << 63 <= largest_price(length)

  spec most = largest_price(length)
  prove (most + 1 - (terms << 63)) * length > 0
}

// The prices along each row add up to its cost, and no sum of them overflows.
spec fn are_costs(puzzle: Puzzle, graph: Graph, prices: Prices) -> Bool {
  are_priced(graph.layers, prices, largest_price(graph.layers.size)) and every row: List<Size> {
    if graph.has(row) {
      price_of(graph.layers, graph.start, prices, row) == full_cost(puzzle, spelled(puzzle, row))
    }
  }
}

proof fn states_are_enough(puzzle: Puzzle, width: Int) {
  spec most_wide = most_width(puzzle.rules, puzzle.shape)
  spec more = start_factor(puzzle.start_costs.size, puzzle.shape)

  require width <= most_wide

  claim if puzzle.rules.size > 0 { puzzle.known.size * most_wide <= enough_states(puzzle) }
  claim if puzzle.start_costs.size > 0 {
    puzzle.known.size * (width * more) <= enough_states(puzzle)
  }
}
