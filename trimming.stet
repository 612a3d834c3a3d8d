// Turns unrolled layers into a graph, which has no dead ends. This is part of graph.stet's module,
// since no other may build a Graph.
part of graph

// Makes a graph from layers that were unrolled forward from node 0, so that all of their nodes can
// be reached. It works back from the other end, and drops the nodes that lead nowhere. `can_end`
// has an item for each node that follows the last layer.
pub fn Graph.trimmed(take layers: List<Layer>, can_end: [Bool]) -> Graph {
  proved require has_no_orphans(layers, 0), are_linked(layers, can_end.size)
  claim result.layers.size == layers.size
  claim every at, layer in result.layers { layer.width <= layers[at].width }
  claim every row: List<Size> {
    result.has(row)
      == (row.size == layers.size
        and reached(layers, 0, row) is some(last)
        and last < can_end.size
        and can_end[last])
  }

  spec unrolled = layers
  var kept = take layers
  var renumbered: List<Node?> = can_end.map(is_end => if is_end { Node(0) } else { none })
  spec ends = renumbered
  spec var history = range_list(0, kept.size + 1).map(_ => ends)
  for at in reverse 0..kept.size {
    invariant kept.size == unrolled.size, history.size == kept.size + 1
    invariant history[at] == renumbered, history[kept.size] == ends
    invariant renumbered.size == width_at(unrolled, at, can_end.size)
    invariant every i in 0..at { kept[i] == unrolled[i] }
    invariant every i in at..kept.size { is_trim(unrolled[i], kept[i], history[i], history[i + 1]) }

    (layer, numbers) = kept[at].without_dead_ends(renumbered)
    kept[at] = layer
    renumbered = numbers
    spec history = history.with_item_at(at, renumbered)
  }

  proof trim_is_tidy(unrolled, kept, history)
  proof trim_has_ends(unrolled, kept, history)
  prove every row: List<Size> {
    if row.size == kept.size {
      reached(kept, renamed(0, history[0]), row) == renamed(reached(unrolled, 0, row), ends)
    }
  } by {
    trim_keeps_paths(unrolled, kept, history, row)
  }

  Graph { start: renumbered[0], layers: kept }
}

// Makes a graph from layers that were unrolled forward from node 0, and have no dead ends to drop.
pub fn Graph.untrimmed(take layers: List<Layer>) -> Graph {
  proved require has_no_orphans(layers, 0), has_no_dead_ends(layers), has_ends(layers, 0)

  Graph { start: 0, layers }
}

// Takes the new number of each node in the following layer, which is none if it was dropped.
// Returns what's left of this layer, and the new numbers of its own nodes.
fn Layer.without_dead_ends(self, following: [Node?]) -> (Layer, List<Node?>) {
  proved require @width <= node_count, @leads_within(following.size)
  claim is_trim(self, result.0, result.1, following)

  var survivors = List<Size>(), numbers = List<Node?>()
  for node in 0..@width {
    invariant numbers.size == node, survivors.size <= node
    invariant every survivor in survivors { survivor < node }
    invariant every earlier, number in numbers {
      if number is some(n) {
        n < survivors.size
          and survivors[n] == earlier
          and any edges in @next { renamed(edges[earlier], following) is not none }
      } else {
        every edges in @next { renamed(edges[earlier], following) is none }
      }
    }

    if @next.any(edges => redirected(edges[node], following) is not none) {
      numbers.push(Node(survivors.size))
      survivors.push(node)
    } else {
      numbers.push(none)
    }
  }

  next = @next.map(edges => survivors.map(node => redirected(edges[node], following)))
  (Layer { width: survivors.size, next }, numbers)
}

inline fn redirected(edge: Node?, numbers: [Node?]) -> Node? { numbers[try edge] }
