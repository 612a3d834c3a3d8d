// The lemmas behind the claims in starts.stet.
part of starts

// The list has the earlier prices, and this amount for each run that a symbol adds.
spec fn is_charged(
  list: [i128],
  earlier: [i128],
  memory: Progress,
  at: Int,
  tracker: StartTracker,
  amount: Int,
) -> Bool {
  list.size == earlier.size and every symbol in 0..list.size {
    list[symbol] == earlier[symbol] + amount * tracker.change(memory, at, symbol)
  }
}

spec fn are_charged(
  prices: NodePrices,
  earlier: Prices,
  at: Int,
  states: [State<Progress>],
  tracker: StartTracker,
  amount: Int,
) -> Bool {
  prices.list_of.size == states.size and every node, state in states {
    prices.list_of[node] < prices.lists.size
      and is_charged(
        prices.lists[prices.list_of[node]],
        earlier.leaving(at, state.node),
        state.memory,
        at,
        tracker,
        amount,
      )
  }
}

// These are the graph's first layers, unrolled. `history` has the states before and after each.
spec fn is_unrolling(
  graph: Graph,
  tracker: StartTracker,
  layers: [Layer],
  history: [List<State<Progress>>],
) -> Bool {
  layers.size <= graph.layers.size
    and history.size == layers.size + 1
    and history[0].size == 1
    and graph.start == history[0][0].node
    and history[0][0].memory == cold
    and (every at in 0..layers.size {
      is_unrolled(graph.layers[at], at, history[at], tracker, layers[at], history[at + 1])
    })
    and every at in 0..layers.size {
      every state in history[at] { state.node < graph.layers[at].width }
    }
}

// A row leads to the state that stands for it, for as long as it's on a path of the graph.
proof fn row_is_followed(
  graph: Graph,
  tracker: StartTracker,
  layers: [Layer],
  history: [List<State<Progress>>],
  row: List<Size>,
  done: Int,
) {
  require is_unrolling(graph, tracker, layers, history)
  require 0 <= done <= layers.size, row.size == layers.size, row.size == tracker.length
  decreases done
  claim if reached(layers, 0, row[..done]) is some(node) {
    node < history[done].size
      and reached(graph.layers, graph.start, row[..done]) == history[done][node].node
      and tracker.describes(history[done][node].memory, row, done)
  } else {
    reached(graph.layers, graph.start, row[..done]) is none
  }

  if done > 0 {
    row_is_followed(graph, tracker, layers, history, row, done - 1)
  }
}

proof fn row_is_charged(
  priced: Priced,
  tracker: StartTracker,
  amount: Int,
  layers: [Layer],
  prices: List<NodePrices>,
  history: [List<State<Progress>>],
  row: List<Size>,
  done: Int,
) {
  spec graph = priced.graph

  require is_unrolling(graph, tracker, layers, history), prices.size == layers.size
  require every at in 0..layers.size {
    are_charged(prices[at], priced.prices, at, history[at], tracker, amount)
  }

  require every at, layer in graph.layers {
    every node in 0..layer.width { priced.prices.leaving(at, node).size == layer.next.size }
  }

  require 0 <= done <= layers.size, row.size == layers.size, row.size == tracker.length
  require reached(layers, 0, row[..done]) is not none
  decreases done

  claim price_of(layers, 0, :by_node(prices), row[..done])
    == price_of(graph.layers, graph.start, priced.prices, row[..done])
      + amount * tracker.runs_counted(row, done)

  if done == 0 { return }
  at = done - 1
  row_is_charged(priced, tracker, amount, layers, prices, history, row, at)
  row_is_followed(graph, tracker, layers, history, row, at)
  if reached(layers, 0, row[..at]) is some(node) {
    state = history[at][node]
    change_is_exact(tracker, state.memory, row, at)
  }
}

// A node keeps every edge of the one that it came from, and that has at least one.
proof fn node_has_exit(
  graph: Graph,
  tracker: StartTracker,
  layers: List<Layer>,
  history: [List<State<Progress>>],
  at: Size,
  node: Node,
) {
  require is_unrolling(graph, tracker, layers, history), has_no_orphans(layers, 0)
  require layers.size == tracker.length, at < layers.size, node < layers[at].width
  claim layers[at].has_exit(node)

  node_is_reached(layers, 0, at, node)
  from = history[at][node].node
  prove every prefix: List<Size> {
    every symbol in 0..graph.layers[at].next.size {
      if prefix.size == at
          and reached(layers, 0, prefix) == node
          and graph.layers[at].step(from, symbol) is not none {
        layers[at].has_exit(node)
      }
    }
  } by {
    spec row = prefix + range_list(at, layers.size).map(_ => Size(symbol))
    prove row[..at] == prefix and row[at] == symbol
    row_is_followed(graph, tracker, layers, history, row, at)
  }
}

proof fn nothing_needs_trimming(
  graph: Graph,
  tracker: StartTracker,
  layers: List<Layer>,
  history: [List<State<Progress>>],
) {
  require is_unrolling(graph, tracker, layers, history), layers.size == tracker.length
  require has_no_orphans(layers, 0), are_linked(layers, history[layers.size].size)
  require history[layers.size].size <= 1
  claim has_no_dead_ends(layers), has_ends(layers, 0)

  prove every at in 0..layers.size {
    every node: Node {
      if node < layers[at].width { layers[at].has_exit(node) }
    }
  } by {
    node_has_exit(graph, tracker, layers, history, at, node)
  }
}

proof fn start_cost_fits_width(puzzle: Puzzle, done: Int, first_width: Int, width: Int) {
  spec all = start_factor(puzzle.start_costs.size, puzzle.shape)

  require 0 <= done < puzzle.start_costs.size, first_width >= 0
  require width <= first_width * start_factor(done, puzzle.shape)

  spec wider = width * if puzzle.shape is :circular { 5 } else { 2 }
  claim wider <= first_width * start_factor(done + 1, puzzle.shape)
  claim puzzle.known.size * wider <= puzzle.known.size * (first_width * all)

  start_factor_grows(done + 1, puzzle.start_costs.size, puzzle.shape)
}

proof fn start_factor_grows(count: Int, more: Int, shape: Shape) {
  require count <= more
  decreases more - count
  claim start_factor(count, shape) <= start_factor(more, shape)

  if count < more { start_factor_grows(count, more - 1, shape) }
}

// There's a price for each symbol, and one more amount can't overflow it.
spec fn has_room(list: [i128], tracker: StartTracker) -> Bool {
  list.size == tracker.group.size and are_within(list, 1 << 126)
}

proof fn charges_are_limited(
  priced: Priced,
  tracker: StartTracker,
  amount: Int,
  layers: [Layer],
  prices: List<NodePrices>,
  history: [List<State<Progress>>],
  terms: Int,
) {
  require is_unrolling(priced.graph, tracker, layers, history), prices.size == layers.size
  require every at in 0..layers.size {
    are_charged(prices[at], priced.prices, at, history[at], tracker, amount)
  }

  require priced.sums_at_most(terms), -(1 << 63) <= amount < 1 << 63
  claim are_priced(layers, :by_node(prices), (terms + 1) << 63)
}
