// The lemmas behind the claims in starts.stet.
part of starts

// The list has the earlier prices, and this amount for each run that a symbol adds.
spec fn is_charged(
  list: [i128],
  earlier: [i128],
  memory: Progress,
  at: Int,
  tracker: StartTracker,
  amount: Int,
) -> Bool {
  list.size == earlier.size and every symbol in 0..list.size {
    list[symbol] == earlier[symbol] + amount * tracker.change(memory, at, symbol)
  }
}

spec fn are_charged(
  charged: NodePrices,
  earlier: Prices,
  at: Int,
  states: [State<Progress>],
  tracker: StartTracker,
  amount: Int,
) -> Bool {
  charged.list_of.size == states.size and every node, state in states {
    charged.list_of[node] < charged.lists.size
      and is_charged(
        charged.lists[charged.list_of[node]],
        earlier.leaving(at, state.node),
        state.memory,
        at,
        tracker,
        amount,
      )
  }
}

// Over the layers so far, each row has paid its earlier prices, and the amount for each of its
// runs.
spec fn all_have_paid(
  priced: Priced,
  tracker: StartTracker,
  amount: Int,
  layers: [Layer],
  node_prices: List<NodePrices>,
) -> Bool {
  every row: List<Size> {
    if priced.graph.has(row) and layers.size <= row.size {
      price_of(layers, 0, :by_node(node_prices), row[..layers.size])
        == priced.price(row[..layers.size]) + amount * tracker.runs_counted(row, layers.size)
    }
  }
}

spec fn all_have_exits(layers: [Layer]) -> Bool {
  every layer in layers {
    every node: Node {
      if node < layer.width { layer.has_exit(node) }
    }
  }
}

// Some row of the graph passes each node of the last layer, and a start cost drops no row.
proof fn no_node_is_stuck(
  graph: Graph,
  tracker: StartTracker,
  layers: List<Layer>,
  states: [State<Progress>],
  following: [State<Progress>],
) {
  spec at = layers.size - 1

  require 0 <= at < graph.layers.size, has_no_orphans(layers, 0)
  require are_tracked(graph, tracker, layers[..at], states)
  require are_tracked(graph, tracker, layers, following)

  claim every node: Node {
    if node < layers[at].width { layers[at].has_exit(node) }
  } by {
    node_is_passed(graph, tracker, layers, states, node)
  }
}

proof fn node_is_passed(
  graph: Graph,
  tracker: StartTracker,
  layers: List<Layer>,
  states: [State<Progress>],
  node: Node,
) {
  spec at = layers.size - 1

  require 0 <= at < graph.layers.size, has_no_orphans(layers, 0), node < layers[at].width
  require are_tracked(graph, tracker, layers[..at], states)

  claim any row: List<Size> { graph.has(row) and reached(layers, 0, row[..at]) == node }

  node_is_reached(layers, 0, at, node)
  prove every prefix: List<Size> {
    if prefix.size == at and reached(layers, 0, prefix) == node {
      any row: List<Size> { graph.has(row) and row[..at] == prefix }
    }
  } by {
    spec padded = prefix + range_list(at, graph.layers.size).map(_ => Size(0))
    prove padded[..at] == prefix
    prove reached(graph.layers, graph.start, prefix) is not none
    path_goes_on(graph, prefix)
  }
}

// A prefix's price doesn't depend on the layers after it.
proof fn price_is_kept(
  layers: [Layer],
  earlier: List<NodePrices>,
  node_prices: List<NodePrices>,
  prefix: [Size],
) {
  require earlier.is_prefix_of(node_prices), prefix.size <= earlier.size <= layers.size
  require node_prices.size <= Size.max_items()  // Only a project that imports this needs it.
  decreases prefix.size
  claim reached(layers, 0, prefix) == reached(layers[..earlier.size], 0, prefix)
  claim price_of(layers, 0, :by_node(node_prices), prefix)
    == price_of(layers[..earlier.size], 0, :by_node(earlier), prefix)

  if prefix.size > 0 {
    price_is_kept(layers, earlier, node_prices, prefix[..prefix.size - 1])
  }
}

// The last of these layers and of `node_prices` are new, and were made from these states.
proof fn one_more_charge(
  priced: Priced,
  tracker: StartTracker,
  amount: Int,
  layers: [Layer],
  states: [State<Progress>],
  earlier: List<NodePrices>,
  node_prices: List<NodePrices>,
) {
  spec at = earlier.size
  spec graph = priced.graph

  require at < graph.layers.size, layers.size == at + 1, node_prices.size == at + 1
  require earlier.is_prefix_of(node_prices), are_tracked(graph, tracker, layers[..at], states)
  require all_have_paid(priced, tracker, amount, layers[..at], earlier)
  require are_charged(node_prices[at], priced.prices, at, states, tracker, amount)

  require every node in 0..graph.layers[at].width {
    priced.prices.leaving(at, node).size == graph.layers[at].next.size
  }

  claim all_have_paid(priced, tracker, amount, layers, node_prices)

  prove every row: List<Size> {
    if graph.has(row) {
      price_of(layers, 0, :by_node(node_prices), row[..at + 1])
        == priced.price(row[..at + 1]) + amount * tracker.runs_counted(row, at + 1)
    }
  } by {
    price_is_kept(layers, earlier, node_prices, row[..at])
    stays_on_path(graph.layers, graph.start, row, at + 1)
    if reached(layers, 0, row[..at]) is some(node) {
      state = states[node]
      change_is_exact(tracker, state.memory, row, at)
    }
  }
}

proof fn start_cost_fits_width(puzzle: Puzzle, done: Int, first_width: Int, width: Int) {
  spec all = start_factor(puzzle.start_costs.size, puzzle.shape)

  require 0 <= done < puzzle.start_costs.size, first_width >= 0
  require width <= first_width * start_factor(done, puzzle.shape)

  spec wider = width * if puzzle.shape is :circular { 5 } else { 2 }
  claim wider <= first_width * start_factor(done + 1, puzzle.shape)
  claim puzzle.known.size * wider <= puzzle.known.size * (first_width * all)

  start_factor_grows(done + 1, puzzle.start_costs.size, puzzle.shape)
}

proof fn start_factor_grows(count: Int, more: Int, shape: Shape) {
  require count <= more
  decreases more - count
  claim start_factor(count, shape) <= start_factor(more, shape)

  if count < more { start_factor_grows(count, more - 1, shape) }
}

// There's a price for each symbol, and one more amount can't overflow it.
spec fn has_room(list: [i128], tracker: StartTracker) -> Bool {
  list.size == tracker.group.size and are_within(list, 1 << 126)
}

proof fn charges_are_limited(
  priced: Priced,
  tracker: StartTracker,
  amount: Int,
  layers: [Layer],
  states: [State<Progress>],
  node_prices: List<NodePrices>,
  terms: Int,
) {
  spec at = layers.size - 1

  require 0 <= at < priced.graph.layers.size, node_prices.size == layers.size
  require layers[at].width == states.size, layers[at].next.size == priced.graph.layers[at].next.size
  require every state in states { state.node < priced.graph.layers[at].width }
  require are_charged(node_prices[at], priced.prices, at, states, tracker, amount)
  require priced.sums_at_most(terms), -(1 << 63) <= amount < 1 << 63

  claim Prices.by_node(node_prices).cover(at, layers[at], (terms + 1) << 63)
}
