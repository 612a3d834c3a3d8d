// The lemmas behind the claims in cheapest.stet.
part of cheapest

spec fn sums_fit(price_list: [i128], following: [i128]) -> Bool {
  every price in price_list {
    every cost in following { -(1 << 127) <= price + cost < 1 << 127 }
  }
}

proof fn one_more_price_fits(
  layer: Layer,
  prices: Prices,
  following: [i128],
  length: Int,
  at: Int,
) {
  spec most = largest_price(length)

  require 0 <= at < length,
    prices.cover(at, layer, most),
    are_within(following, (length - at - 1) * most)

  claim every node in 0..layer.width { sums_fit(prices.leaving(at, node), following) }
}

// What it costs to get to the end by this edge, if there is one.
spec fn cost_by(
  layer: Layer,
  node: Int,
  symbol: Int,
  price_list: [i128],
  following: [i128],
) -> Int? {
  if not (0 <= node < layer.width and 0 <= symbol < min(layer.next.size, price_list.size)) {
    return none
  }

  if layer.next[symbol][node] is some(target) and target < following.size {
    price_list[symbol] + following[target]
  } else {
    none
  }
}

// Of the node's edges for the first `tried` symbols, this symbol's is the first of least cost.
spec fn is_best(
  layer: Layer,
  node: Int,
  price_list: [i128],
  following: [i128],
  symbol: Size,
  cost: i128,
  tried: Int,
) -> Bool {
  cost_by(layer, node, symbol, price_list, following) is some(least)
    and least == cost
    and symbol < tried
    and every other in 0..min(tried, layer.next.size) {
      layer.next[other][node] is none
        or (cost_by(layer, node, other, price_list, following) is some(its)
          and (cost < its or (cost == its and symbol <= other)))
    }
}

spec fn are_best(
  layer: Layer,
  at: Int,
  prices: Prices,
  following: [i128],
  costs: [i128],
  symbols: [Size],
) -> Bool {
  costs.size == layer.width and symbols.size == layer.width and every node in 0..layer.width {
    is_best(
      layer,
      node,
      prices.leaving(at, node),
      following,
      symbols[node],
      costs[node],
      layer.next.size,
    )
  }
}

// Every node has its best symbol and its least cost, which is 0 at the end.
spec fn are_all_best(
  layers: [Layer],
  prices: Prices,
  costs: [List<i128>],
  symbols: [List<Size>],
) -> Bool {
  costs.size == layers.size + 1
    and symbols.size == layers.size
    and costs[layers.size] == [0]
    and every at, layer in layers {
      are_best(layer, at, prices, costs[at + 1], costs[at], symbols[at])
    }
}

proof fn none_is_cheaper(
  layers: [Layer],
  start: Node,
  prices: Prices,
  costs: [List<i128>],
  symbols: [List<Size>],
  prefix: [Size],
) {
  require are_all_best(layers, prices, costs, symbols), start < costs[0].size
  require prefix.size <= layers.size
  decreases prefix.size
  claim if reached(layers, start, prefix) is some(node) {
    node < costs[prefix.size].size
      and costs[0][start] <= price_of(layers, start, prices, prefix) + costs[prefix.size][node]
  }

  if prefix.size > 0 {
    none_is_cheaper(layers, start, prices, costs, symbols, prefix[..prefix.size - 1])
  }
}

// Each of the route's symbols is the one that was chosen for the node that it leaves.
spec fn follows_choices(
  layers: [Layer],
  start: Node,
  symbols: [List<Size>],
  route: [Size],
) -> Bool {
  every at, symbol in route {
    reached(layers, start, route[..at]) is some(node)
      and at < symbols.size
      and node < symbols[at].size
      and symbols[at][node] == symbol
  }
}

// A row that's as cheap as any takes a cheapest way on from each node that it passes.
proof fn cheapest_wastes_nothing(
  layers: [Layer],
  start: Node,
  prices: Prices,
  costs: [List<i128>],
  symbols: [List<Size>],
  row: [Size],
  done: Int,
) {
  require are_all_best(layers, prices, costs, symbols), start < costs[0].size
  require 0 <= done <= row.size, row.size == layers.size
  require reached(layers, start, row) is not none,
    price_of(layers, start, prices, row) == costs[0][start]
  decreases row.size - done
  claim reached(layers, start, row[..done]) is some(node)
    and node < costs[done].size
    and price_of(layers, start, prices, row[..done]) + costs[done][node] == costs[0][start]

  stays_on_path(layers, start, row, done)
  none_is_cheaper(layers, start, prices, costs, symbols, row[..done])
  if done < row.size {
    cheapest_wastes_nothing(layers, start, prices, costs, symbols, row, done + 1)
  }
}

proof fn tie_is_won(
  layers: [Layer],
  start: Node,
  prices: Prices,
  costs: [List<i128>],
  symbols: [List<Size>],
  route: [Size],
  row: [Size],
) {
  require are_all_best(layers, prices, costs, symbols), start < costs[0].size
  require row.size == layers.size
  require reached(layers, start, row) is not none,
    price_of(layers, start, prices, row) == costs[0][start]
  require follows_choices(layers, start, symbols, route)
  claim is_no_later(route, row)

  prove every at in 0..min(route.size, row.size) {
    if route[..at] == row[..at] { route[at] <= row[at] }
  } by {
    cheapest_wastes_nothing(layers, start, prices, costs, symbols, row, at)
    cheapest_wastes_nothing(layers, start, prices, costs, symbols, row, at + 1)
  }
}
