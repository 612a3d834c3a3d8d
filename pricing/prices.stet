// What it costs to take each edge of a graph. A row's price is the sum along its path.
//
// costs.stet works prices out from a puzzle, and cheapest.stet finds the row with the lowest.
import ../graph { Graph, Layer, Node, reached }

pub data Priced { graph: Graph, prices: Prices }

// What each symbol costs at each position. That may also depend on the node that its edge leaves.
pub type Prices = by_position(List<List<i128>>) | by_node(List<NodePrices>)

// A node's prices are `lists[list_of[node]]`. Most nodes share theirs, which saves a lot of memory.
pub data NodePrices { lists: List<List<i128>>, list_of: List<u32> }

// Says which of the position's lists of prices is this node's.
pub fn Prices.list_of(self, at: Size, node: Size) -> u32 {
  proved require @has_node(at, node)
  claim @has_list(at, result), @listed(at, result) == @leaving(at, node)

  match self {
    :by_position(_) => 0
    :by_node(layers) => layers[at].list_of[node]
  }
}

// Returns one of the position's lists, which has a price for each symbol.
pub fn Prices.list(self, at: Size, number: u32) -> [i128] {
  proved require @has_list(at, number)
  claim result == @listed(at, number)

  match self {
    :by_position(lists) => lists[at]
    :by_node(layers) => layers[at].lists[number]
  }
}

// The claims are written in these terms.

pub spec fn Priced.price(self, row: [Size]) -> Int {
  price_of(@graph.layers, @graph.start, @prices, row)
}

// Every edge has a price, which is no larger than the sum of this many Ints could be.
pub spec fn Priced.sums_at_most(self, terms: Int) -> Bool {
  are_priced(@graph.layers, @prices, terms << 63)
}

// What it costs to take the edges that the first symbols of a row lead along.
pub spec fn price_of(layers: [Layer], start: Node?, prices: Prices, prefix: [Size]) -> Int {
  if prefix.size == 0 { return 0 }
  last = prefix.size - 1
  node = reached(layers, start, prefix[..last]) else return 0
  price_of(layers, start, prices, prefix[..last])
    + (prices.leaving(last, node).get(prefix[last]) else 0)
}

pub spec fn Prices.has_list(self, at: Size, number: u32) -> Bool {
  match self {
    :by_position(lists) => at < lists.size
    :by_node(layers) => at < layers.size and number < layers[at].lists.size
  }
}

pub spec fn Prices.listed(self, at: Size, number: u32) -> [i128] {
  if not @has_list(at, number) { return [] }
  match self {
    :by_position(lists) => lists[at]
    :by_node(layers) => layers[at].lists[number]
  }
}

pub spec fn Prices.has_node(self, at: Int, node: Int) -> Bool {
  match self {
    :by_position(lists) => 0 <= at < lists.size
    :by_node(layers) => 0 <= at < layers.size
      and 0 <= node < layers[at].list_of.size
      and layers[at].list_of[node] < layers[at].lists.size
  }
}

// The prices of the edges that leave a node.
pub spec fn Prices.leaving(self, at: Int, node: Int) -> [i128] {
  if not @has_node(at, node) { return [] }
  match self {
    :by_position(lists) => lists[at]
    :by_node(layers) => layers[at].lists[layers[at].list_of[node]]
  }
}

// Each of this layer's nodes has a price for each symbol, of this size or less.
pub spec fn Prices.cover(self, at: Int, layer: Layer, most: Int) -> Bool {
  every node in 0..layer.width {
    @has_node(at, node)
      and @leaving(at, node).size == layer.next.size
      and are_within(@leaving(at, node), most)
  }
}

pub spec fn are_priced(layers: [Layer], prices: Prices, most: Int) -> Bool {
  every at, layer in layers { prices.cover(at, layer, most) }
}

// This many prices of this size, or less, add up to an i128.
pub spec fn largest_price(count: Int) -> Int { ((1 << 127) - 1) / max(count, 1) }

pub spec fn are_within(amounts: [i128], most: Int) -> Bool {
  every amount in amounts { -most <= amount <= most }
}
