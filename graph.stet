// A set of rows, kept as a layered graph. Each row is one path from the start to the end.
//
// A symbol is a number here, which is its place in the puzzle's list.
import big { Nat }

// A state, by its number among those at the same position.
pub type Node = u32

// The edges that read one position. `next[symbol][node]` is the node of the following layer that
// this symbol leads to, or none if it can't be used there.
pub data Layer { width: Size, next: List<List<Node?>> }

// Every node is on some path, and all paths end at the one node that follows the last layer. With
// no paths, there's no start and every layer is empty.
pub type Graph { pub readonly start: Node?, pub readonly layers: List<Layer> }

// Returns the graph of all the rows that keep the known symbols.
pub fn Graph.of_known(known: [Size?], symbol_count: Size) -> Graph {
  layers = known.map(cell => Layer {
    width: 1,
    next: List.filled_by(symbol_count, symbol => only_edge(cell is none or cell == symbol)),
  })

  Graph.trimmed(layers, [true])
}

fn only_edge(is_allowed: Bool) -> List<Node?> {
  if is_allowed { [0] } else { [none] }
}

// Makes a graph from layers that were unrolled forward from node 0, so that all of their nodes can
// be reached. It works back from the other end, and drops the nodes that lead nowhere. `can_end`
// has an item for each node that follows the last layer.
pub fn Graph.trimmed(take layers: List<Layer>, can_end: [Bool]) -> Graph {
  var kept = take layers
  var renumbered: List<Node?> = can_end.map(is_end => if is_end { Node(0) } else { none })
  for at in reverse 0..kept.size {
    (layer, numbers) = kept[at].without_dead_ends(renumbered)
    kept[at] = layer
    renumbered = numbers
  }

  Graph { start: renumbered[0], layers: kept }
}

// Takes the new number of each node in the following layer, which is none if it was dropped.
// Returns what's left of this layer, and the new numbers of its own nodes.
fn Layer.without_dead_ends(self, following: [Node?]) -> (Layer, List<Node?>) {
  var survivors = List<Size>(), numbers = List<Node?>()
  for node in 0..@width {
    if @next.any(edges => redirected(edges[node], following) is not none) {
      numbers.push(Node(survivors.size))
      survivors.push(node)
    } else {
      numbers.push(none)
    }
  }

  next = @next.map(edges => survivors.map(node => redirected(edges[node], following)))
  (Layer { width: survivors.size, next }, numbers)
}

fn redirected(edge: Node?, numbers: [Node?]) -> Node? { numbers[try edge] }

// Whether some row has this symbol at this position. Any edge will do, as they're all on paths.
pub fn Graph.is_possible(self, at: Size, symbol: Size) -> Bool {
  @layers[at].next[symbol].any(edge => edge is not none)
}

// Returns the number of rows.
pub fn Graph.count(self) -> Nat {
  start = @start else return Nat.zero()
  var ways: List<Nat> = [Nat.from_u64(1)]
  for layer in reverse @layers {
    ways = List.filled_by(layer.width, node => layer.ways_from(node, ways))
  }

  ways[start]
}

// Takes the number of paths to the end from each node of the following layer.
fn Layer.ways_from(self, node: Size, following: [Nat]) -> Nat {
  var total = Nat.zero()
  for edges in @next {
    if edges[node] is some(target) { total = total.add(following[target]) }
  }

  total
}

pub data Route { symbols: List<Size>, cost: i128 }

// The first edge of the cheapest way from a node to the end, and what all of that way costs.
data Choice { symbol: Size, cost: i128 }

// Returns the cheapest row, given each `prices[position][symbol]`. Of several that cost the same,
// it's the one with the lower symbol where they first differ.
pub fn Graph.cheapest(self, prices: [List<i128>]) -> Route? {
  start = try @start
  var costs: List<i128> = [0], best_symbols = List.filled(@layers.size, List<Size>())
  for at, layer in reverse @layers {
    choices = List.filled_by(layer.width, node => layer.best_from(node, prices[at], costs))
    costs = choices.map(choice => choice.cost)
    best_symbols[at] = choices.map(choice => choice.symbol)
  }

  var symbols = List<Size>(), node = start
  for at, layer in @layers {
    symbol = best_symbols[at][node]
    symbols.push(symbol)
    node = layer.next[symbol][node] else panic("a chosen symbol has an edge")
  }

  Route { symbols, cost: costs[start] }
}

// Takes the least cost of reaching the end from each node of the following layer.
fn Layer.best_from(self, node: Size, prices: [i128], following: [i128]) -> Choice {
  var best: Choice? = none
  for symbol, edges in @next {
    target = edges[node] else continue
    cost = prices[symbol] + following[target]
    if best is not some(earlier) or cost < earlier.cost { best = Choice { symbol, cost } }
  }

  best else panic("a trimmed graph has no dead ends")
}
