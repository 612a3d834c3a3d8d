// Finds the cheapest row of a graph. It works back from the end to give each node its best edge,
// and then follows those edges from the start.
import ../graph { Graph, Layer, Node, graph_is_linked, reached, stays_on_path, width_at }
import ./prices { Prices, are_priced, are_within, largest_price, price_of }

part proofs/cheapest

pub data Route { symbols: List<Size>, cost: i128 }

// The first edge of the cheapest way from a node to the end, and what all of that way costs.
data Choice { symbol: Size, cost: i128 }

// Returns the cheapest row, given the prices of the edges. Of several that cost the same,
// it's the one with the lower symbol where they first differ.
pub fn cheapest_route(graph: Graph, prices: Prices) -> Route? {
  proved require are_priced(graph.layers, prices, largest_price(graph.layers.size))

  claim if result is some(route) {
    graph.has(route.symbols)
      and route.cost == price_of(graph.layers, graph.start, prices, route.symbols)
  }

  claim every row: List<Size> {
    if graph.has(row) {
      result is some(route) and route.cost <= price_of(graph.layers, graph.start, prices, row)
    }
  }

  claim every row: List<Size> {
    if graph.has(row)
        and result is some(route)
        and route.cost == price_of(graph.layers, graph.start, prices, row) {
      is_no_later(route.symbols, row)
    }
  }

  prove every row: List<Size> {
    if graph.has(row) { graph.start is not none }
  } by {
    stays_on_path(graph.layers, graph.start, row, 0)
  }

  start = try graph.start
  proof graph_is_linked(graph)
  spec most = largest_price(graph.layers.size)
  var costs: List<i128> = [0], best_symbols = List.filled(graph.layers.size, List<Size>())
  spec var history = range_list(0, graph.layers.size + 1).map(_ => costs)
  for at, layer in reverse graph.layers {
    invariant history.size == graph.layers.size + 1, best_symbols.size == graph.layers.size
    invariant history[at] == costs, history[graph.layers.size] == [0]
    invariant costs.size == width_at(graph.layers, at, 1)
    invariant are_within(costs, (graph.layers.size - at) * most)
    invariant every i in at..graph.layers.size {
      are_best(graph.layers[i], i, prices, history[i + 1], history[i], best_symbols[i])
    }

    proof one_more_price_fits(layer, prices, costs, graph.layers.size, at)
    choices = best_choices(layer, at, prices, costs)
    costs = choices.map(choice => choice.cost)
    best_symbols[at] = choices.map(choice => choice.symbol)
    spec history = history.with_item_at(at, costs)
  }

  // Every node now has its best symbol, so following those from the start is cheapest.
  prove are_all_best(graph.layers, prices, history, best_symbols)
  var symbols = List<Size>(), node = start
  for at, layer in graph.layers {
    invariant symbols.size == at, reached(graph.layers, start, symbols) == node
    invariant node < history[at].size
    invariant price_of(graph.layers, start, prices, symbols) + history[at][node] == costs[start]

    // Each choice was the lowest symbol of its cost, which is what wins ties.
    invariant follows_choices(graph.layers, start, best_symbols, symbols)

    prove are_best(layer, at, prices, history[at + 1], history[at], best_symbols[at])
    prove node < best_symbols[at].size and node < layer.width
    symbol = best_symbols[at][node]
    symbols.push(symbol)
    node = follow(layer, node, symbol)
  }

  prove every row: List<Size> {
    if graph.has(row) { costs[start] <= price_of(graph.layers, start, prices, row) }
  } by {
    none_is_cheaper(graph.layers, start, prices, history, best_symbols, row)
  }

  prove every row: List<Size> {
    if graph.has(row) and costs[start] == price_of(graph.layers, start, prices, row) {
      is_no_later(symbols, row)
    }
  } by {
    tie_is_won(graph.layers, start, prices, history, best_symbols, symbols, row)
  }

  Route { symbols, cost: costs[start] }
}

fn follow(layer: Layer, node: Node, symbol: Size) -> Node {
  proved require layer.step(node, symbol) is not none
  claim layer.step(node, symbol) == result

  layer.next[symbol][node] else panic("a chosen symbol has an edge")
}

// Returns the best choice from each node of this layer, which reads the given position.
fn best_choices(layer: Layer, at: Size, prices: Prices, following: [i128]) -> List<Choice> {
  proved require layer.leads_within(following.size)
  proved require every node in 0..layer.width {
    (any edges in layer.next { edges[node] is not none })
      and prices.has_node(at, node)
      and prices.leaving(at, node).size == layer.next.size
      and sums_fit(prices.leaving(at, node), following)
  }

  claim result.size == layer.width
  claim every node, choice in result {
    is_best(
      layer,
      node,
      prices.leaving(at, node),
      following,
      choice.symbol,
      choice.cost,
      layer.next.size,
    )
  }

  // The match is outside the loops, so that prices by position cost no more than a plain table.
  match prices {
    :by_position(lists) =>
      List.filled_by(layer.width, node => best_from(layer, node, lists[at], following))
    :by_node(layers) => List.filled_by(layer.width, node => {
      best_from(layer, node, layers[at].lists[layers[at].list_of[node]], following)
    })
  }
}

// Takes the least cost of reaching the end from each node of the following layer.
fn best_from(layer: Layer, node: Size, price_list: [i128], following: [i128]) -> Choice {
  proved require node < layer.width, any edges in layer.next { edges[node] is not none }
  proved require layer.leads_within(following.size)
  proved require price_list.size == layer.next.size, sums_fit(price_list, following)
  claim is_best(layer, node, price_list, following, result.symbol, result.cost, layer.next.size)

  var best: Choice? = none
  for symbol, edges in layer.next {
    invariant if best is some(choice) {
      is_best(layer, node, price_list, following, choice.symbol, choice.cost, symbol)
    } else {
      every earlier in 0..symbol { layer.next[earlier][node] is none }
    }

    target = edges[node] else continue
    cost = price_list[symbol] + following[target]
    if best is not some(earlier) or cost < earlier.cost { best = Choice { symbol, cost } }
  }

  best else panic("a trimmed graph has no dead ends")
}

// The claims are written in these terms.

// If the rows differ, the first has the lower symbol where they first do.
pub spec fn is_no_later(first: [Size], second: [Size]) -> Bool {
  every at in 0..min(first.size, second.size) {
    if first[..at] == second[..at] { first[at] <= second[at] }
  }
}
