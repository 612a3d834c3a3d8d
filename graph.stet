// A set of rows, kept as a layered graph. Each row is one path from the start to the end.
//
// A symbol is a number here, which is its place in the puzzle's list.
import big { Nat }

// A state, by its number among those at the same position.
pub type Node = u32

// The edges that read one position. `next[symbol][node]` is the node of the following layer that
// this symbol leads to, or none if it can't be used there.
pub data Layer { width: Size, next: List<List<Node?>> }

// Every node is on some path, and all paths end at the one node that follows the last layer. With
// no paths, there's no start and every layer is empty.
pub type Graph { pub readonly start: Node?, pub readonly layers: List<Layer> }

// Returns the graph of all the rows that keep the known symbols.
pub fn Graph.of_known(known: [Size?], symbol_count: Size) -> Graph {
  layers = known.map(cell => Layer {
    width: 1,
    next: List.filled_by(symbol_count, symbol => only_edge(cell is none or cell == symbol)),
  })

  Graph.trimmed(layers, [true])
}

fn only_edge(is_allowed: Bool) -> List<Node?> {
  if is_allowed { [0] } else { [none] }
}

// Makes a graph from layers that were unrolled forward from node 0, so that all of their nodes can
// be reached. It works back from the other end, and drops the nodes that lead nowhere. `can_end`
// has an item for each node that follows the last layer.
pub fn Graph.trimmed(take layers: List<Layer>, can_end: [Bool]) -> Graph {
  var kept = take layers
  var renumbered: List<Node?> = can_end.map(is_end => if is_end { Node(0) } else { none })
  for at in reverse 0..kept.size {
    (layer, numbers) = kept[at].without_dead_ends(renumbered)
    kept[at] = layer
    renumbered = numbers
  }

  Graph { start: renumbered[0], layers: kept }
}

// Takes the new number of each node in the following layer, which is none if it was dropped.
// Returns what's left of this layer, and the new numbers of its own nodes.
fn Layer.without_dead_ends(self, following: [Node?]) -> (Layer, List<Node?>) {
  var survivors = List<Size>(), numbers = List<Node?>()
  for node in 0..@width {
    if @next.any(edges => redirected(edges[node], following) is not none) {
      numbers.push(Node(survivors.size))
      survivors.push(node)
    } else {
      numbers.push(none)
    }
  }

  next = @next.map(edges => survivors.map(node => redirected(edges[node], following)))
  (Layer { width: survivors.size, next }, numbers)
}

fn redirected(edge: Node?, numbers: [Node?]) -> Node? { numbers[try edge] }

// Whether some row has this symbol at this position. Any edge will do, as they're all on paths.
pub fn Graph.is_possible(self, at: Size, symbol: Size) -> Bool {
  @layers[at].next[symbol].any(edge => edge is not none)
}

// Returns the number of rows.
pub fn Graph.count(self) -> Nat {
  start = @start else return Nat.zero()
  var ways: List<Nat> = [Nat.from_u64(1)]
  for layer in reverse @layers {
    ways = List.filled_by(layer.width, node => layer.ways_from(node, ways))
  }

  ways[start]
}

// Takes the number of paths to the end from each node of the following layer.
fn Layer.ways_from(self, node: Size, following: [Nat]) -> Nat {
  var total = Nat.zero()
  for edges in @next {
    if edges[node] is some(target) { total = total.add(following[target]) }
  }

  total
}
