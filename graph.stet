// A set of rows, kept as a layered graph. Each row is one path from the start to the end.
//
// A symbol is a number here, which is its place in the puzzle's list.
import big { Nat }

part proofs/graph

// A state, by its number among those at the same position.
pub type Node = u32

// A layer can't be wider than this, since a Set of its states would have run out of room.
pub const node_count = 1 << 32

// The edges that read one position. `next[symbol][node]` is the node of the following layer that
// this symbol leads to, or none if it can't be used there.
pub data Layer { width: Size, next: List<List<Node?>> }
  where every edges in next { edges.size == width }

// Every node is on some path, and all paths end at the one node that follows the last layer. With
// no paths, there's no start and every layer is empty.
pub type Graph { pub readonly start: Node?, pub readonly layers: List<Layer> }
  claim has_no_orphans(@layers, @start), has_no_dead_ends(@layers), has_ends(@layers, @start)

// Returns the graph of all the rows that keep the known symbols.
pub fn Graph.of_known(known: [Size?], symbol_count: Size) -> Graph {
  proved require every cell in known {
    if cell is some(symbol) { symbol < symbol_count }
  }

  claim result.layers.size == known.size
  claim every layer in result.layers { layer.next.size == symbol_count and layer.width <= 1 }
  claim every row: List<Size> { result.has(row) == keeps_known(known, symbol_count, row) }

  if symbol_count == 0 and not known.is_empty() {
    return Graph { start: none, layers: List.filled(known.size, Layer { width: 0, next: [] }) }
  }

  layers = known.map(cell => known_layer(cell, symbol_count))
  prove every row: List<Size> {
    if row.size == known.size {
      (reached(layers, 0, row) is not none) == keeps_known(known, symbol_count, row)
    }
  } by {
    known_path(layers, known, symbol_count, row, row.size)
  }

  prove every at, layer in layers {
    layer.step(0, known[at] else 0) == some(0) and layer.leads_to(0) and layer.has_exit(0)
  }

  Graph { start: 0, layers }
}

fn known_layer(cell: Size?, symbol_count: Size) -> Layer {
  claim result.width == 1, result.next.size == symbol_count
  claim every symbol in 0..symbol_count {
    result.next[symbol][0] == if fits(cell, symbol_count, symbol) { some(Node(0)) } else { none }
  }

  next = List.filled_by(symbol_count, symbol => only_edge(cell is none or cell == symbol))
  Layer { width: 1, next }
}

fn only_edge(is_allowed: Bool) -> List<Node?> {
  if is_allowed { [0] } else { [none] }
}

// Makes a graph from layers that were unrolled forward from node 0, so that all of their nodes can
// be reached. It works back from the other end, and drops the nodes that lead nowhere. `can_end`
// has an item for each node that follows the last layer.
pub fn Graph.trimmed(take layers: List<Layer>, can_end: [Bool]) -> Graph {
  proved require has_no_orphans(layers, 0), are_linked(layers, can_end.size)
  claim result.layers.size == layers.size
  claim every at, layer in result.layers { layer.width <= layers[at].width }
  claim every row: List<Size> {
    result.has(row)
      == (row.size == layers.size
        and reached(layers, 0, row) is some(last)
        and last < can_end.size
        and can_end[last])
  }

  spec unrolled = layers
  var kept = take layers
  var renumbered: List<Node?> = can_end.map(is_end => if is_end { Node(0) } else { none })
  spec ends = renumbered
  spec var history = range_list(0, kept.size + 1).map(_ => ends)
  for at in reverse 0..kept.size {
    invariant kept.size == unrolled.size, history.size == kept.size + 1
    invariant history[at] == renumbered, history[kept.size] == ends
    invariant renumbered.size == width_at(unrolled, at, can_end.size)
    invariant every i in 0..at { kept[i] == unrolled[i] }
    invariant every i in at..kept.size { is_trim(unrolled[i], kept[i], history[i], history[i + 1]) }

    (layer, numbers) = kept[at].without_dead_ends(renumbered)
    kept[at] = layer
    renumbered = numbers
    spec history = history.with_item_at(at, renumbered)
  }

  proof trim_is_tidy(unrolled, kept, history)
  proof trim_has_ends(unrolled, kept, history)
  prove every row: List<Size> {
    if row.size == kept.size {
      reached(kept, renamed(0, history[0]), row) == renamed(reached(unrolled, 0, row), ends)
    }
  } by {
    trim_keeps_paths(unrolled, kept, history, row)
  }

  Graph { start: renumbered[0], layers: kept }
}

// Makes a graph from layers that were unrolled forward from node 0, and have no dead ends to drop.
pub fn Graph.untrimmed(take layers: List<Layer>) -> Graph {
  proved require has_no_orphans(layers, 0), has_no_dead_ends(layers), has_ends(layers, 0)

  Graph { start: 0, layers }
}

// Takes the new number of each node in the following layer, which is none if it was dropped.
// Returns what's left of this layer, and the new numbers of its own nodes.
fn Layer.without_dead_ends(self, following: [Node?]) -> (Layer, List<Node?>) {
  proved require @width <= node_count, @leads_within(following.size)
  claim is_trim(self, result.0, result.1, following)

  var survivors = List<Size>(), numbers = List<Node?>()
  for node in 0..@width {
    invariant numbers.size == node, survivors.size <= node
    invariant every survivor in survivors { survivor < node }
    invariant every earlier, number in numbers {
      if number is some(n) {
        n < survivors.size
          and survivors[n] == earlier
          and any edges in @next { renamed(edges[earlier], following) is not none }
      } else {
        every edges in @next { renamed(edges[earlier], following) is none }
      }
    }

    if @next.any(edges => redirected(edges[node], following) is not none) {
      numbers.push(Node(survivors.size))
      survivors.push(node)
    } else {
      numbers.push(none)
    }
  }

  next = @next.map(edges => survivors.map(node => redirected(edges[node], following)))
  (Layer { width: survivors.size, next }, numbers)
}

inline fn redirected(edge: Node?, numbers: [Node?]) -> Node? { numbers[try edge] }

// Whether some row has this symbol at this position. Any edge will do, as they're all on paths.
pub fn Graph.is_possible(self, at: Size, symbol: Size) -> Bool {
  require at < @layers.size, symbol < @layers[at].next.size
  claim result == any row: List<Size> { @has(row) and row[at] == symbol }

  prove every row: List<Size> {
    if @has(row) and row[at] == symbol {
      @layers[at].step(reached(@layers, @start, row[..at]), symbol) is not none
    }
  } by {
    stays_on_path(@layers, @start, row, at + 1)
  }

  prove every node in 0..@layers[at].width {
    if @layers[at].next[symbol][node] is not none {
      any row: List<Size> { @has(row) and row[at] == symbol }
    }
  } by {
    edge_is_on_path(self, at, Node(node), symbol)
  }

  @layers[at].next[symbol].any(edge => edge is not none)
}

// Returns the number of rows.
pub fn Graph.count(self) -> Nat {
  claim result.value() == paths(@layers, 0, @start)

  start = @start else return Nat.zero()
  var ways: List<Nat> = [Nat.from_u64(1)]
  proof graph_is_linked(self)
  for at, layer in reverse @layers {
    invariant ways.size == width_at(@layers, at, 1)

    spec following = ways
    ways = List.filled_by(layer.width, node => layer.ways_from(node, ways))
    prove every node: Node {
      if node < ways.size { ways[node].value() == paths(@layers, at, node) }
    } by {
      paths_add_up(@layers, at, node, following)
    }
  }

  ways[start]
}

// Takes the number of paths to the end from each node of the following layer.
fn Layer.ways_from(self, node: Size, following: [Nat]) -> Nat {
  proved require node < @width, @leads_within(following.size)
  claim result.value()
    == range_list(0, @next.size).sum(symbol => ways_after(@next[symbol][node], following))

  var total = Nat.zero()
  for edges in @next {
    if edges[node] is some(target) { total = total.add(following[target]) }
  }

  total
}

// The claims are written in these terms.

// Whether this row is one of the graph's.
pub spec fn Graph.has(self, row: [Size]) -> Bool {
  row.size == @layers.size and reached(@layers, @start, row) is not none
}

// The node that the first symbols of a row lead to.
pub spec fn reached(layers: [Layer], start: Node?, prefix: [Size]) -> Node? {
  if prefix.size == 0 { return start }
  if prefix.size > layers.size { return none }
  last = prefix.size - 1
  layers[last].step(reached(layers, start, prefix[..last]), prefix[last])
}

// The number of paths to the end from a node of this layer.
pub spec fn paths(layers: [Layer], at: Int, node: Node?) -> Int {
  require at >= 0
  decreases layers.size - at

  if node is none { return 0 }
  if at >= layers.size { return 1 }
  range_list(0, layers[at].next.size)
    .sum(symbol => paths(layers, at + 1, layers[at].step(node, symbol)))
}

pub spec fn Layer.step(self, from: Node?, symbol: Int) -> Node? {
  if from is some(node) and node < @width and 0 <= symbol < @next.size {
    @next[symbol][node]
  } else {
    none
  }
}

pub spec fn Layer.leads_to(self, target: Int) -> Bool {
  any symbol in 0..@next.size {
    any node in 0..@width { @next[symbol][node] is some(to) and to == target }
  }
}

// Each edge leads to one of the first `count` nodes of the following layer.
pub spec fn Layer.leads_within(self, count: Int) -> Bool {
  every symbol in 0..@next.size {
    every node in 0..@width { @next[symbol][node] is not some(to) or to < count }
  }
}

pub spec fn Layer.has_exit(self, node: Node) -> Bool {
  any symbol in 0..@next.size { @step(node, symbol) is not none }
}

// These layers have no more nodes than the limit, if there is one.
pub spec fn has_at_most(layers: [Layer], limit: Size?) -> Bool {
  limit is not some(most) or layers.sum(layer => layer.width) <= most
}

// The most nodes that there are at any position, counting the one at the end.
pub spec fn widest(layers: [Layer]) -> Int {
  claim result >= 1, every layer in layers { layer.width <= result }
  claim result == 1 or any layer in layers { layer.width == result }

  last = layers.last() else return 1
  max(widest(layers[..layers.size - 1]), last.width)
}

// The number of nodes before this position, where `ends` of them follow the last layer.
pub spec fn width_at(layers: [Layer], at: Int, ends: Int) -> Int {
  if 0 <= at < layers.size { layers[at].width } else { ends }
}

// There's a node to start at, each node has a number, and each edge leads to a node that exists.
pub spec fn are_linked(layers: [Layer], ends: Int) -> Bool {
  width_at(layers, 0, ends) > 0 and every at, layer in layers {
    layer.width <= node_count and layer.leads_within(width_at(layers, at + 1, ends))
  }
}

// An edge leaves the start, and only node 0 follows the last layer.
pub spec fn has_ends(layers: [Layer], start: Node?) -> Bool {
  if layers.size == 0 { return start is not some(node) or node == 0 }
  (start is not some(node) or layers[0].has_exit(node)) and layers[layers.size - 1].leads_within(1)
}

// Every node is the start, or has an edge that leads to it.
pub spec fn has_no_orphans(layers: [Layer], start: Node?) -> Bool {
  every at, layer in layers {
    every node in 0..layer.width {
      if at == 0 { start is some(first) and first == node } else { layers[at - 1].leads_to(node) }
    }
  }
}

// Every edge but those of the last layer is followed by another.
pub spec fn has_no_dead_ends(layers: [Layer]) -> Bool {
  every at in 1..layers.size {
    every node: Node {
      if layers[at - 1].leads_to(node) { layers[at].has_exit(node) }
    }
  }
}

pub spec fn keeps_known(known: [Size?], symbol_count: Size, row: [Size]) -> Bool {
  row.size == known.size and every at in 0..row.size { fits(known[at], symbol_count, row[at]) }
}

pub spec fn fits(cell: Size?, symbol_count: Size, symbol: Size) -> Bool {
  symbol < symbol_count and (cell is none or cell == symbol)
}
