// Adds start costs to the prices of a graph's edges.
//
// What a symbol costs then depends on those before it. So each start cost is unrolled like a rule,
// until every node knows which of its edges start a run. No row is lost, so nothing is trimmed.
import ../completions { has_size_of, is_graph_of }
import ../graph {
  Graph, Layer, Node, has_at_most, has_no_orphans, node_is_reached, path_goes_on, reached,
  stays_on_path, widest,
}
import ../interning { intern }
import ../meaning { cost_count, cost_of_starts, start_count, start_factor }
import ../numbering { members, spelled }
import ./prices { NodePrices, Priced, Prices, are_priced, are_within, price_of }
import ../puzzle { Puzzle, Shape }
import ../rules/proofs/marks { marks_of }
import ../rules/start_cost { Progress, StartTracker, change_is_exact }
import ../unroll { State, TooManyStates, Unrolling, are_tracked, is_short_of, widest_unrolled }

part proofs/starts

// Returns a graph of the same rows, each of which also pays the puzzle's start costs.
pub fn with_start_costs(take priced: Priced, puzzle: Puzzle, max_states: Size?) -> Priced
    fails TooManyStates {
  proved require is_graph_of(puzzle, priced.graph), priced.sums_at_most(puzzle.costs.size)
  claim if fails refusal {
    puzzle.start_costs.size > 0
      and is_short_of(
        refusal,
        max_states,
        puzzle.known.size
          * (widest(priced.graph.layers) * start_factor(puzzle.start_costs.size, puzzle.shape)),
      )
  }

  claim if succeeds {
    is_graph_of(puzzle, result.graph) and result.sums_at_most(cost_count(puzzle))
  }

  claim if succeeds {
    every row: List<Size> {
      if result.graph.has(row) {
        result.price(row)
          == priced.price(row)
            + cost_of_starts(spelled(puzzle, row), puzzle.start_costs, puzzle.shape)
      }
    }
  }

  spec plain = priced
  var charged = take priced
  for done, cost in puzzle.start_costs {
    invariant has_size_of(puzzle, charged.graph), charged.sums_at_most(puzzle.costs.size + done)

    // Each start cost multiplies the width by at most its factor, keeps the rows, and charges them.
    invariant widest(charged.graph.layers)
      <= widest(plain.graph.layers) * start_factor(done, puzzle.shape)
    invariant every row: List<Size> { charged.graph.has(row) == plain.graph.has(row) }
    invariant every row: List<Size> {
      if plain.graph.has(row) {
        charged.price(row)
          == plain.price(row)
            + cost_of_starts(spelled(puzzle, row), puzzle.start_costs[..done], puzzle.shape)
      }
    }

    proof start_cost_fits_width(
      puzzle,
      done,
      widest(plain.graph.layers),
      widest(charged.graph.layers),
    )
    group = members(cost.symbols, puzzle)
    tracker = StartTracker { group, length: puzzle.known.size, shape: puzzle.shape }
    spec terms = Size(puzzle.costs.size + done)
    charged = with_start_cost(charged, tracker, cost.amount, max_states, proof_only(terms))
  }

  charged
}

// `terms` is the number of amounts that a price may be the sum of so far.
fn with_start_cost(
  priced: Priced,
  tracker: StartTracker,
  amount: Int,
  max_states: Size?,
  terms: ProofOnly<Size>,
) -> Priced fails TooManyStates {
  proved require tracker.length == priced.graph.layers.size, priced.sums_at_most(terms)
  proved require every layer in priced.graph.layers { layer.next.size == tracker.group.size }

  spec most_wide = widest_unrolled(priced.graph, tracker)
  claim if fails refusal { is_short_of(refusal, max_states, tracker.length * most_wide) }
  claim if succeeds { widest(result.graph.layers) <= most_wide }
  claim before Graph.untrimmed(finished) { has_at_most(finished, max_states) }
  claim if succeeds {
    result.graph.layers.size == tracker.length
      and every layer in result.graph.layers { layer.next.size == tracker.group.size }
  }

  claim if succeeds { result.sums_at_most(terms + 1) }
  claim if succeeds {
    every row: List<Size> { result.graph.has(row) == priced.graph.has(row) }
  }

  claim if succeeds {
    every row: List<Size> {
      if priced.graph.has(row) {
        result.price(row)
          == priced.price(row) + amount * start_count(marks_of(row, tracker.group), tracker.shape)
      }
    }
  }

  graph = priced.graph
  prove every row: List<Size> {
    if graph.has(row) { graph.start is not none }
  } by {
    stays_on_path(graph.layers, graph.start, row, 0)
  }

  if graph.start is none { return priced }
  var unrolling = Unrolling.new(graph, tracker, max_states), node_prices = List<NodePrices>()
  for at in 0..graph.layers.size {
    invariant unrolling.layers.size == at, node_prices.size == at, all_have_exits(unrolling.layers)
    invariant are_priced(unrolling.layers, :by_node(node_prices), (terms + 1) << 63)

    // Each row has paid for the runs that it has started so far.
    invariant all_have_paid(priced, tracker, amount, unrolling.layers, node_prices)

    spec earlier = node_prices
    states = unrolling.add_layer()
    node_prices.push(layer_prices(priced.prices, at, states, tracker, amount))
    proof no_node_is_stuck(graph, tracker, unrolling.layers, states, unrolling.states)
    proof charges_are_limited(priced, tracker, amount, unrolling.layers, states, node_prices, terms)
    proof one_more_charge(priced, tracker, amount, unrolling.layers, states, earlier, node_prices)
  }

  // The tracker forgets everything at the last position, so all rows end at one node.
  prove if unrolling.states.size > 1 { unrolling.states[0] == unrolling.states[1] }
  Priced { graph: Graph.untrimmed(unrolling.into_layers()), prices: :by_node(node_prices) }
}

// Prices the edges that leave these states, given the prices of the nodes that they came from.
fn layer_prices(
  earlier: Prices,
  at: Size,
  states: [State<Progress>],
  tracker: StartTracker,
  amount: Int,
) -> NodePrices {
  proved require every state in states {
    earlier.has_node(at, state.node) and has_room(earlier.leaving(at, state.node), tracker)
  }

  claim are_charged(result, earlier, at, states, tracker, amount)

  // Nodes share a list if they did before, and have the same memory.
  var kinds = Set<(u32, Progress)>(), list_of = List<u32>()
  for done, state in states {
    invariant list_of.size == done
    invariant every kind in kinds.keys() {
      earlier.has_list(at, kind.0) and has_room(earlier.listed(at, kind.0), tracker)
    }

    invariant every node, number in list_of {
      number < kinds.size
        and kinds.keys()[number].1 == states[node].memory
        and earlier.listed(at, kinds.keys()[number].0) == earlier.leaving(at, states[node].node)
    }

    list_of.push(intern((earlier.list_of(at, state.node), state.memory), edit kinds))
  }

  lists = kinds.into_list().map(((number, memory)) => {
    charged_list(earlier.list(at, number), memory, at, tracker, amount)
  })

  NodePrices { lists, list_of }
}

fn charged_list(
  earlier: [i128],
  memory: Progress,
  at: Size,
  tracker: StartTracker,
  amount: Int,
) -> List<i128> {
  proved require has_room(earlier, tracker)
  claim is_charged(result, earlier, memory, at, tracker, amount)

  List.filled_by(earlier.size, symbol => {
    earlier[symbol] + i128(amount) * tracker.runs_added(memory, at, symbol)
  })
}
