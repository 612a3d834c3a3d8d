// The lemmas behind the claims in unroll.stet.
part of unroll

spec fn can_read_layer<T: Tracker>(tracker: T, layer: Layer, at: Int) -> Bool {
  every symbol in 0..layer.next.size { tracker.can_read(at, symbol) }
}

// The most states that the tracker can give any position of this graph.
pub spec fn widest_unrolled<T: Tracker>(graph: Graph, tracker: T) -> Int {
  widest(graph.layers) * tracker.memory_count()
}

// Each of the nodes that follow these layers is the start, or has an edge that leads to it.
spec fn are_all_reached(layers: [Layer], ends: Int) -> Bool {
  if layers.size == 0 { return ends == 1 }
  every node in 0..ends { layers[layers.size - 1].leads_to(node) }
}

spec fn has_edge_to(edges: [Node?], node: Int) -> Bool {
  any from in 0..edges.size { edges[from] is some(to) and to == node }
}

spec fn are_below(edges: [Node?], count: Int) -> Bool {
  every edge in edges { edge is not some(to) or to < count }
}

// This edge is the right one for every row that gets to this state and goes on with this symbol.
spec fn is_edge<T: Tracker>(
  layer: Layer,
  at: Size,
  state: State<T.Memory>,
  symbol: Int,
  tracker: T,
  edge: Node?,
  following: [State<T.Memory>],
) -> Bool {
  every row: List<Size> {
    if at < row.size and row[at] == symbol and tracker.describes(state.memory, row, at) {
      if edge is some(to) {
        to < following.size
          and layer.step(state.node, symbol) == following[to].node
          and tracker.describes(following[to].memory, row, at + 1)
      } else {
        layer.step(state.node, symbol) is none or not tracker.allows(row)
      }
    }
  }
}

spec fn is_unrolled<T: Tracker>(
  layer: Layer,
  at: Size,
  states: [State<T.Memory>],
  tracker: T,
  unrolled: Layer,
  following: [State<T.Memory>],
) -> Bool {
  unrolled.width == states.size
    and unrolled.next.size == layer.next.size
    and every symbol in 0..layer.next.size {
      every from in 0..states.size {
        is_edge(layer, at, states[from], symbol, tracker, unrolled.next[symbol][from], following)
      }
    }
}

// The layers so far lead this row to the state that stands for it, or have rightly dropped it.
spec fn is_tracked<T: Tracker>(
  graph: Graph,
  tracker: T,
  layers: [Layer],
  states: [State<T.Memory>],
  row: [Size],
) -> Bool {
  if layers.size > row.size { return false }
  prefix = row[..layers.size]
  if reached(layers, 0, prefix) is some(node) {
    node < states.size
      and reached(graph.layers, graph.start, prefix) == states[node].node
      and tracker.describes(states[node].memory, row, layers.size)
  } else {
    not (graph.has(row) and tracker.allows(row))
  }
}

pub spec fn are_tracked<T: Tracker>(
  graph: Graph,
  tracker: T,
  layers: [Layer],
  states: [State<T.Memory>],
) -> Bool {
  every row: List<Size> {
    if row.size == graph.layers.size { is_tracked(graph, tracker, layers, states, row) }
  }
}

proof fn one_more_layer<T: Tracker>(
  graph: Graph,
  tracker: T,
  layers: [Layer],
  states: [State<T.Memory>],
  unrolled: Layer,
  following: [State<T.Memory>],
  row: List<Size>,
) {
  require layers.size < row.size, row.size == graph.layers.size
  require is_tracked(graph, tracker, layers, states, row)
  require is_unrolled(graph.layers[layers.size], layers.size, states, tracker, unrolled, following)
  claim is_tracked(graph, tracker, layers + [unrolled], following, row)

  stays_on_path(graph.layers, graph.start, row, layers.size + 1)
}

// Each state has its own pair of a node and a memory.
proof fn states_are_few<T: Tracker>(tracker: T, states: [State<T.Memory>], at: Size, width: Int) {
  require width >= 0, states.all_distinct(state => state)
  require every state in states { state.node < width and tracker.can_hold(state.memory, at) }
  claim states.size <= width * tracker.memory_count()

  count = tracker.memory_count()
  pigeonhole_in_range(states, state => state_number(tracker, state, at), 0, width * count)
}

spec fn state_number<T: Tracker>(tracker: T, state: State<T.Memory>, at: Int) -> Int {
  state.node * tracker.memory_count() + tracker.number_of(state.memory, at)
}
