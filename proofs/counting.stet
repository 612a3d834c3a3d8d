// The lemmas behind the claims in counting.stet.
part of counting

spec fn ways_after(edge: Node?, ways: [Nat]) -> Int {
  if edge is some(target) and target < ways.size { ways[target].value() } else { 0 }
}

proof fn paths_add_up(layers: [Layer], at: Size, node: Node, following: [Nat]) {
  require at < layers.size, node < layers[at].width
  require every target: Node {
    if target < following.size { following[target].value() == paths(layers, at + 1, target) }
  }

  require every edges in layers[at].next {
    if edges[node] is some(target) { target < following.size }
  }

  claim paths(layers, at, node) == range_list(0, layers[at].next.size)
    .sum(symbol => ways_after(layers[at].next[symbol][node], following))
}
