// A set of rows, kept as a layered graph. Each row is one path from the start to the end.
//
// A symbol is a number here, which is its place in the puzzle's list.

part trimming, proofs/graph, proofs/trimming

// A state, by its number among those at the same position.
pub type Node = u32

// A layer can't be wider than this, since a Set of its states would have run out of room.
pub const node_count = 1 << 32

// The edges that read one position. `next[symbol][node]` is the node of the following layer that
// this symbol leads to, or none if it can't be used there.
pub data Layer { width: Size, next: List<List<Node?>> }
  where every edges in next { edges.size == width }

// Every node is on some path, and all paths end at the one node that follows the last layer. With
// no paths, there's no start and every layer is empty.
pub type Graph { pub readonly start: Node?, pub readonly layers: List<Layer> }
  claim has_no_orphans(@layers, @start), has_no_dead_ends(@layers), has_ends(@layers, @start)

// Returns the graph of all the rows that keep the known symbols.
pub fn Graph.of_known(known: [Size?], symbol_count: Size) -> Graph {
  proved require every cell in known {
    if cell is some(symbol) { symbol < symbol_count }
  }

  claim result.layers.size == known.size
  claim every layer in result.layers { layer.next.size == symbol_count and layer.width <= 1 }
  claim every row: List<Size> { result.has(row) == keeps_known(known, symbol_count, row) }

  if symbol_count == 0 and not known.is_empty() {
    return Graph { start: none, layers: List.filled(known.size, Layer { width: 0, next: [] }) }
  }

  layers = known.map(cell => known_layer(cell, symbol_count))
  prove every row: List<Size> {
    if row.size == known.size {
      (reached(layers, 0, row) is not none) == keeps_known(known, symbol_count, row)
    }
  } by {
    known_path(layers, known, symbol_count, row, row.size)
  }

  prove every at, layer in layers {
    layer.step(0, known[at] else 0) == some(0) and layer.leads_to(0) and layer.has_exit(0)
  }

  Graph { start: 0, layers }
}

fn known_layer(cell: Size?, symbol_count: Size) -> Layer {
  claim result.width == 1, result.next.size == symbol_count
  claim every symbol in 0..symbol_count {
    result.next[symbol][0] == if fits(cell, symbol_count, symbol) { some(Node(0)) } else { none }
  }

  next = List.filled_by(symbol_count, symbol => only_edge(cell is none or cell == symbol))
  Layer { width: 1, next }
}

fn only_edge(is_allowed: Bool) -> List<Node?> {
  if is_allowed { [0] } else { [none] }
}

// Whether some row has this symbol at this position. Any edge will do, as they're all on paths.
pub fn Graph.is_possible(self, at: Size, symbol: Size) -> Bool {
  require at < @layers.size, symbol < @layers[at].next.size
  claim result == any row: List<Size> { @has(row) and row[at] == symbol }

  prove every row: List<Size> {
    if @has(row) and row[at] == symbol {
      @layers[at].step(reached(@layers, @start, row[..at]), symbol) is not none
    }
  } by {
    stays_on_path(@layers, @start, row, at + 1)
  }

  prove every node in 0..@layers[at].width {
    if @layers[at].next[symbol][node] is not none {
      any row: List<Size> { @has(row) and row[at] == symbol }
    }
  } by {
    edge_is_on_path(self, at, Node(node), symbol)
  }

  @layers[at].next[symbol].any(edge => edge is not none)
}

// The claims are written in these terms.

// Whether this row is one of the graph's.
pub spec fn Graph.has(self, row: [Size]) -> Bool {
  row.size == @layers.size and reached(@layers, @start, row) is not none
}

// The node that the first symbols of a row lead to.
pub spec fn reached(layers: [Layer], start: Node?, prefix: [Size]) -> Node? {
  if prefix.size == 0 { return start }
  if prefix.size > layers.size { return none }
  last = prefix.size - 1
  layers[last].step(reached(layers, start, prefix[..last]), prefix[last])
}

pub spec fn Layer.step(self, from: Node?, symbol: Int) -> Node? {
  if from is some(node) and node < @width and 0 <= symbol < @next.size {
    @next[symbol][node]
  } else {
    none
  }
}

pub spec fn Layer.leads_to(self, target: Int) -> Bool {
  any symbol in 0..@next.size {
    any node in 0..@width { @next[symbol][node] is some(to) and to == target }
  }
}

// Each edge leads to one of the first `count` nodes of the following layer.
pub spec fn Layer.leads_within(self, count: Int) -> Bool {
  every symbol in 0..@next.size {
    every node in 0..@width { @next[symbol][node] is not some(to) or to < count }
  }
}

pub spec fn Layer.has_exit(self, node: Node) -> Bool {
  any symbol in 0..@next.size { @step(node, symbol) is not none }
}

// These layers have no more nodes than the limit, if there is one.
pub spec fn has_at_most(layers: [Layer], limit: Size?) -> Bool {
  limit is not some(most) or layers.sum(layer => layer.width) <= most
}

// The most nodes that there are at any position, counting the one at the end.
pub spec fn widest(layers: [Layer]) -> Int {
  claim result >= 1, every layer in layers { layer.width <= result }
  claim result == 1 or any layer in layers { layer.width == result }

  last = layers.last() else return 1
  max(widest(layers[..layers.size - 1]), last.width)
}

// The number of nodes before this position, where `ends` of them follow the last layer.
pub spec fn width_at(layers: [Layer], at: Int, ends: Int) -> Int {
  if 0 <= at < layers.size { layers[at].width } else { ends }
}

// There's a node to start at, each node has a number, and each edge leads to a node that exists.
pub spec fn are_linked(layers: [Layer], ends: Int) -> Bool {
  width_at(layers, 0, ends) > 0 and every at, layer in layers {
    layer.width <= node_count and layer.leads_within(width_at(layers, at + 1, ends))
  }
}

// An edge leaves the start, and only node 0 follows the last layer.
pub spec fn has_ends(layers: [Layer], start: Node?) -> Bool {
  if layers.size == 0 { return start is not some(node) or node == 0 }
  (start is not some(node) or layers[0].has_exit(node)) and layers[layers.size - 1].leads_within(1)
}

// Every node is the start, or has an edge that leads to it.
pub spec fn has_no_orphans(layers: [Layer], start: Node?) -> Bool {
  every at, layer in layers {
    every node in 0..layer.width {
      if at == 0 { start is some(first) and first == node } else { layers[at - 1].leads_to(node) }
    }
  }
}

// Every edge but those of the last layer is followed by another.
pub spec fn has_no_dead_ends(layers: [Layer]) -> Bool {
  every at in 1..layers.size {
    every node: Node {
      if layers[at - 1].leads_to(node) { layers[at].has_exit(node) }
    }
  }
}

pub spec fn keeps_known(known: [Size?], symbol_count: Size, row: [Size]) -> Bool {
  row.size == known.size and every at in 0..row.size { fits(known[at], symbol_count, row[at]) }
}

pub spec fn fits(cell: Size?, symbol_count: Size, symbol: Size) -> Bool {
  symbol < symbol_count and (cell is none or cell == symbol)
}
