// Turns a puzzle's costs into prices on the graph of its completions. The costs of symbols make a
// table, and then starts.stet adds the start costs.
import ../completions { completions, is_graph_of }
import ../graph { Graph, reached, widest }
import ../meaning {
  charge, cost_count, cost_of, enough_states, full_cost, is_well_formed, most_width, start_factor,
}
import ../numbering { is_numbered, spelled }
import ./prices { Priced, Prices, are_priced, largest_price, price_of }
import ../puzzle { Cost, Puzzle }
import ./starts { with_start_costs }
import ../unroll { TooManyStates, is_short_of }

part proofs/costs

// Returns the graph of the completions, with prices that add up to the cost of each.
pub fn priced_completions(puzzle: Puzzle, max_states: Size?) -> Priced fails TooManyStates {
  proved require is_well_formed(puzzle)
  claim if succeeds {
    is_graph_of(puzzle, result.graph) and are_costs(puzzle, result.graph, result.prices)
  }

  claim if fails refusal { is_short_of(refusal, max_states, enough_states(puzzle)) }

  graph = completions(puzzle, max_states)
  table = cost_table(puzzle)
  proof states_are_enough(puzzle, widest(graph.layers))
  proof table_fits(puzzle, graph, table)
  prove every row: List<Size> {
    if graph.has(row) {
      price_of(graph.layers, graph.start, :by_position(table), row)
        == cost_of(spelled(puzzle, row), puzzle.costs)
    }
  } by {
    price_is_cost(puzzle, graph, table, row)
  }

  priced = with_start_costs(Priced { graph, prices: :by_position(table) }, puzzle, max_states)
  proof sums_are_safe(puzzle, priced)
  priced
}

// Returns what each symbol costs at each position, as `result[position][symbol]`.
fn cost_table(puzzle: Puzzle) -> List<List<i128>> {
  proved require is_well_formed(puzzle)
  claim is_cost_table(puzzle, puzzle.costs, result)

  var table = List.filled(puzzle.known.size, List.filled(puzzle.symbols.size, i128(0)))
  for done, cost in puzzle.costs {
    invariant is_cost_table(puzzle, puzzle.costs[..done], table)

    symbol = puzzle.number_of(cost.symbol)
    prove every at in 0..table.size { -(done << 63) <= table[at][symbol] <= done << 63 } by {
      charge_is_limited(puzzle.costs[..done], at, puzzle.symbols[symbol])
    }

    if cost.position is some(at) {
      table[at][symbol] += cost.amount
    } else {
      for edit row in table { row[symbol] += cost.amount }
    }
  }

  table
}

// The claims are written in these terms.

// The prices along each row add up to its cost, and no sum of them overflows.
pub spec fn are_costs(puzzle: Puzzle, graph: Graph, prices: Prices) -> Bool {
  are_priced(graph.layers, prices, largest_price(graph.layers.size)) and every row: List<Size> {
    if graph.has(row) {
      price_of(graph.layers, graph.start, prices, row) == full_cost(puzzle, spelled(puzzle, row))
    }
  }
}
