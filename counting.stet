// Counts a graph's rows, by adding up the paths to the end from each node, last layer first.
import big { Nat }
import ./graph { Graph, Layer, Node, graph_is_linked, width_at }

part proofs/counting

pub fn count_rows(graph: Graph) -> Nat {
  claim result.value() == paths(graph.layers, 0, graph.start)

  start = graph.start else return Nat.zero()
  var ways: List<Nat> = [Nat.from_u64(1)]
  proof graph_is_linked(graph)
  for at, layer in reverse graph.layers {
    invariant ways.size == width_at(graph.layers, at, 1)

    spec following = ways
    ways = List.filled_by(layer.width, node => ways_from(layer, node, ways))
    prove every node: Node {
      if node < ways.size { ways[node].value() == paths(graph.layers, at, node) }
    } by {
      paths_add_up(graph.layers, at, node, following)
    }
  }

  ways[start]
}

// Takes the number of paths to the end from each node of the following layer.
fn ways_from(layer: Layer, node: Size, following: [Nat]) -> Nat {
  proved require node < layer.width, layer.leads_within(following.size)
  claim result.value()
    == range_list(0, layer.next.size).sum(symbol => ways_after(layer.next[symbol][node], following))

  var total = Nat.zero()
  for edges in layer.next {
    if edges[node] is some(target) { total = total.add(following[target]) }
  }

  total
}

// The claims are written in these terms.

// The number of paths to the end from a node of this layer.
pub spec fn paths(layers: [Layer], at: Int, node: Node?) -> Int {
  require at >= 0
  decreases layers.size - at

  if node is none { return 0 }
  if at >= layers.size { return 1 }
  range_list(0, layers[at].next.size)
    .sum(symbol => paths(layers, at + 1, layers[at].step(node, symbol)))
}
