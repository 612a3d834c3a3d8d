// The lemmas behind the claims in graph.stet.
part of graph

proof fn known_path(layers: [Layer], known: [Size?], symbol_count: Size, row: [Size], done: Int) {
  require layers.size == known.size, row.size == known.size, 0 <= done <= row.size
  require every at in 0..row.size {
    layers[at].step(0, row[at])
      == if fits(known[at], symbol_count, row[at]) { some(Node(0)) } else { none }
  }

  decreases done
  claim reached(layers, 0, row[..done])
    == if every at in 0..done { fits(known[at], symbol_count, row[at]) } {
      some(Node(0))
    } else {
      none
    }

  if done > 0 { known_path(layers, known, symbol_count, row, done - 1) }
}

pub proof fn graph_is_linked(graph: Graph) {
  require graph.start is not none
  claim graph.start is some(start) and start < width_at(graph.layers, 0, 1)
  claim every at, layer in graph.layers { layer.leads_within(width_at(graph.layers, at + 1, 1)) }
  claim every layer in graph.layers {
    every node in 0..layer.width {
      any edges in layer.next { edges[node] is not none }
    }
  }

  layers = graph.layers
  prove every at in 1..layers.size { layers[at - 1].leads_within(layers[at].width) } by {
    edges_land(layers[at - 1], layers[at])
  }
}

proof fn edges_land(first: Layer, second: Layer) {
  require every node: Node {
    if first.leads_to(node) { second.has_exit(node) }
  }

  claim first.leads_within(second.width)

  prove every symbol in 0..first.next.size {
    every node in 0..first.width {
      if first.next[symbol][node] is some(to) { first.leads_to(to) and second.has_exit(to) }
    }
  }
}

// A row that gets to the end has a node at each position on the way.
pub proof fn stays_on_path(layers: [Layer], start: Node?, row: [Size], at: Int) {
  require 0 <= at <= row.size
  decreases row.size - at
  claim if reached(layers, start, row) is not none { reached(layers, start, row[..at]) is not none }

  if at < row.size { stays_on_path(layers, start, row, at + 1) }
}

pub proof fn node_is_reached(layers: [Layer], start: Node?, at: Size, node: Node) {
  require has_no_orphans(layers, start),
    at < layers.size <= Size.max_items(),
    node < layers[at].width
  decreases at
  claim any prefix: List<Size> { prefix.size == at and reached(layers, start, prefix) == node }

  if at == 0 {
    prove reached(layers, start, []) == node
    return
  }

  layer = layers[at - 1]
  prove every symbol in 0..layer.next.size {
    every from in 0..layer.width {
      if layer.next[symbol][from] == node {
        any prefix: List<Size> { prefix.size == at and reached(layers, start, prefix) == node }
      }
    }
  } by {
    node_is_reached(layers, start, at - 1, Node(from))
    prove every shorter: List<Size> {
      if shorter.size == at - 1 and reached(layers, start, shorter) == Node(from) {
        reached(layers, start, shorter + [Size(symbol)]) == node
      }
    }
  }
}

pub proof fn path_goes_on(graph: Graph, prefix: [Size]) {
  require prefix.size <= graph.layers.size, reached(graph.layers, graph.start, prefix) is not none
  decreases graph.layers.size - prefix.size
  claim any row: List<Size> { graph.has(row) and prefix.is_prefix_of(row) }

  if prefix.size == graph.layers.size { return }

  layer = graph.layers[prefix.size]
  if reached(graph.layers, graph.start, prefix) is some(node) {
    // This node is the start, or an edge leads to it.
    prove prefix.size == 0 or graph.layers[prefix.size - 1].leads_to(node)

    // There are no dead ends, so another edge leaves it.
    prove layer.has_exit(node)
    prove every symbol in 0..layer.next.size {
      if layer.step(node, symbol) is not none {
        any row: List<Size> { graph.has(row) and prefix.is_prefix_of(row) }
      }
    } by {
      path_goes_on(graph, prefix + [Size(symbol)])
    }
  }
}

proof fn edge_is_on_path(graph: Graph, at: Size, node: Node, symbol: Size) {
  require at < graph.layers.size, graph.layers[at].step(node, symbol) is not none
  claim any row: List<Size> { graph.has(row) and row[at] == symbol }

  node_is_reached(graph.layers, graph.start, at, node)
  prove every prefix: List<Size> {
    if prefix.size == at and reached(graph.layers, graph.start, prefix) == node {
      any row: List<Size> { graph.has(row) and row[at] == symbol }
    }
  } by {
    path_goes_on(graph, prefix + [symbol])
  }
}
