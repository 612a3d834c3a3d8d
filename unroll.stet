// Unrolls a rule along a graph, which leaves the rows that obey it.
//
// Rules go in one at a time, and the graph is trimmed after each. So a step costs the same however
// many rules there are, and a state that an earlier rule has doomed is never multiplied by a later.
import ./graph {
  Graph, Layer, Node, are_linked, graph_is_linked, has_at_most, has_no_orphans, node_count, reached,
  stays_on_path, widest, width_at,
}
import ./interning { intern }

part proofs/unroll

// Checks one rule while it reads a row from left to right. Rows with equal memories share a node,
// so a memory should hold nothing that the rest of the row doesn't need.
pub trait Tracker {
  type Memory: Key + Copy + Owned

  // Whether it was set up for rows of this length.
  spec is_for(self, length: Int) -> Bool

  // Whether it was set up for this position and this symbol.
  spec can_read(self, at: Int, symbol: Int) -> Bool

  // Whether the row obeys the rule.
  spec allows(self, row: [Size]) -> Bool

  // Whether this is the memory that the row's first `at` symbols leave.
  spec describes(self, memory: Self.Memory, row: [Size], at: Int) -> Bool

  // Whether it could have this memory at this position. That's a rough test, for counting them.
  spec can_hold(self, memory: Self.Memory, at: Int) -> Bool

  // Tells apart the memories that it could have at one position.
  spec number_of(self, memory: Self.Memory, at: Int) -> Int

  // It has at most this many different memories at any one position.
  spec memory_count(self) -> Int
    claim result >= 1
    claim every at: Size {
      every memory: Self.Memory {
        if @can_hold(memory, at) {
          0 <= @number_of(memory, at) < result and every other: Self.Memory {
            if @can_hold(other, at) and @number_of(other, at) == @number_of(memory, at) {
              other == memory
            }
          }
        }
      }
    }

  // The memory before anything has been read.
  start(self) -> Self.Memory
    claim @can_hold(result, 0)
    claim every row: List<Size> {
      if @is_for(row.size) { @describes(result, row, 0) }
    }

  // Reads the symbol at this position. Returns none if the rule can no longer be obeyed.
  next(self, memory: Self.Memory, at: Size, symbol: Size) -> Self.Memory?
    proved require @can_read(at, symbol), @can_hold(memory, at)
    claim if result is some(later) { @can_hold(later, at + 1) }
    claim every row: List<Size> {
      if @describes(memory, row, at) and at < row.size and row[at] == symbol {
        if result is some(later) { @describes(later, row, at + 1) } else { not @allows(row) }
      }
    }

  // Whether a whole row that left this memory obeys the rule.
  can_end(self, memory: Self.Memory) -> Bool
    claim every row: List<Size> {
      if @describes(memory, row, row.size) { result == @allows(row) }
    }
}

// What a node of the new graph stands for: a node of the old one, and what the tracker remembers.
internal data State<Memory: Key + Copy + Owned> { node: Node, memory: Memory }

pub data TooManyStates { max_states: Size }

pub TooManyStates is Shown {
  fn text(self) -> Text {
    "the rules need more states than max_states, which is {@max_states}"
  }
}

// The refusal names the caller's limit, and that's less than this many states.
pub spec fn is_short_of(refusal: TooManyStates, max_states: Size?, enough: Int) -> Bool {
  max_states == refusal.max_states and refusal.max_states < enough
}

// Returns the graph of the rows that are in this one and obey the tracker's rule. It's
// `internal` because its guards are proved for this package's trackers, and no others.
internal fn unroll<T: Tracker>(graph: Graph, max_states: Size?, tracker: T) -> Graph
    fails TooManyStates {
  proved require tracker.is_for(graph.layers.size)
  proved require every at, layer in graph.layers { can_read_layer(tracker, layer, at) }

  spec most_wide = widest_unrolled(graph, tracker)
  claim if fails refusal {
    is_short_of(refusal, max_states, graph.layers.size * most_wide)
  }

  claim if succeeds { widest(result.layers) <= most_wide }
  claim before Graph.trimmed(untrimmed, _) { has_at_most(untrimmed, max_states) }
  claim if succeeds {
    result.layers.size == graph.layers.size
      and every at, layer in result.layers { layer.next.size == graph.layers[at].next.size }
  }

  claim if succeeds {
    every row: List<Size> { result.has(row) == (graph.has(row) and tracker.allows(row)) }
  }

  prove every row: List<Size> {
    if graph.has(row) { graph.start is not none }
  } by {
    stays_on_path(graph.layers, graph.start, row, 0)
  }

  if graph.start is none { return graph }
  var unrolling = Unrolling.new(graph, tracker, max_states)
  for at in 0..graph.layers.size {
    invariant unrolling.layers.size == at

    _ = unrolling.add_layer()
  }

  can_end = unrolling.states.map(state => tracker.can_end(state.memory))
  Graph.trimmed(unrolling.into_layers(), can_end)
}

// A tracker that's part of the way along a graph. Rules and start costs are both unrolled by this.
// Only the latest states are kept, so a caller that needs the others takes them as it goes.
internal type Unrolling<T: Tracker> {
  pub readonly graph: read Graph,
  pub readonly tracker: read T,
  pub readonly max_states: Size?,
  // The new graph's layers so far, which haven't been trimmed.
  pub readonly layers: List<Layer> = [],
  // What each node that follows those layers stands for.
  pub readonly states: List<State<T.Memory>>,
  state_count: i128 = 0,
}
  // The layers so far are joined up, and lead each row to the state that stands for it.
  claim @graph.start is not none, @layers.size <= @graph.layers.size, has_no_orphans(@layers, 0)
  claim every at, layer in @layers { layer.next.size == @graph.layers[at].next.size }
  claim are_linked(@layers, @states.size), are_all_reached(@layers, @states.size)
  claim are_tracked(@graph, @tracker, @layers, @states)

  // They're within the caller's limit.
  claim @state_count == @layers.sum(layer => layer.width), has_at_most(@layers, @max_states)
  claim 0 <= @state_count <= @layers.size * node_count, @states.size <= node_count

  // No two states are alike, which is what limits the width.
  claim @states.all_distinct(state => state)
  claim every state in @states { @tracker.can_hold(state.memory, @layers.size) }
  claim every state in @states { state.node < width_at(@graph.layers, @layers.size, 1) }
  claim every layer in @layers { layer.width <= widest_unrolled(@graph, @tracker) }
  claim @state_count <= @layers.size * widest_unrolled(@graph, @tracker)

internal fn Unrolling.new(graph: Graph, tracker: T, max_states: Size?) -> Unrolling<T> {
  proved require graph.start is not none, tracker.is_for(graph.layers.size)
  claim identical(result.graph, graph), identical(result.tracker, tracker)
  claim result.max_states == max_states, result.layers.size == 0

  node = graph.start else panic("a graph with no rows isn't unrolled")
  Unrolling { graph, tracker, max_states, states: [State { node, memory: tracker.start() }] }
}

// Unrolls the next position, unless its states would pass the limit. Returns those states, which
// are what the new layer's nodes stand for.
internal fn Unrolling.add_layer(edit self) -> List<State<T.Memory>> fails TooManyStates {
  proved require @layers.size < @graph.layers.size
  proved require can_read_layer(@tracker, @graph.layers[@layers.size], @layers.size)

  spec done = old @layers.size
  claim if fails refusal {
    is_short_of(refusal, @max_states, @graph.layers.size * widest_unrolled(@graph, @tracker))
  }

  claim if succeeds {
    result == old @states and @layers.size == done + 1 and @layers[..done] == old @layers
  }

  at = @layers.size
  proof graph_is_linked(@graph)
  proof states_are_few(@tracker, @states, at, widest(@graph.layers))
  state_count = @state_count + @states.size
  if @max_states is some(most) and state_count > most { fail TooManyStates { max_states: most } }

  (unrolled, following) = unroll_layer(@graph.layers[at], at, @states, @tracker)
  prove every row: List<Size> {
    if row.size == @graph.layers.size {
      is_tracked(@graph, @tracker, @layers + [unrolled], following, row)
    }
  } by {
    one_more_layer(@graph, @tracker, @layers, @states, unrolled, following, row)
  }

  @state_count = state_count
  @layers.push(unrolled)
  replace(edit @states, following)
}

internal fn Unrolling.into_layers(take self) -> List<Layer> { take @layers }

// Returns the layer whose nodes are these states, and the states that its edges lead to.
fn unroll_layer<T: Tracker>(
  layer: Layer,
  at: Size,
  states: [State<T.Memory>],
  tracker: T,
) -> (Layer, List<State<T.Memory>>) {
  proved require can_read_layer(tracker, layer, at),
    every state in states { state.node < layer.width }
  proved require every state in states { tracker.can_hold(state.memory, at) }
  claim is_unrolled(layer, at, states, tracker, result.0, result.1)
  claim every node in 0..result.1.size { result.0.leads_to(node) }
  claim result.0.leads_within(result.1.size), result.1.size <= node_count
  claim every state in result.1 { layer.leads_to(state.node) }
  claim every state in result.1 { tracker.can_hold(state.memory, at + 1) }
  claim result.1.all_distinct(state => state)

  var following = Set<State<T.Memory>>(), next = List<List<Node?>>()
  for symbol, old_edges in layer.next {
    invariant next.size == symbol, every edges in next { edges.size == states.size }
    invariant every state in following.keys() { layer.leads_to(state.node) }
    invariant every state in following.keys() { tracker.can_hold(state.memory, at + 1) }
    invariant every node in 0..following.size {
      any edges in next { has_edge_to(edges, node) }
    }

    invariant every done in 0..symbol {
      every from in 0..states.size {
        is_edge(layer, at, states[from], done, tracker, next[done][from], following.keys())
      }
    }

    spec earlier = following.keys()
    var edges = List<Node?>()
    for from, state in states {
      invariant edges.size == from, are_below(edges, following.size)
      invariant every found in following.keys() { layer.leads_to(found.node) }
      invariant every found in following.keys() { tracker.can_hold(found.memory, at + 1) }
      invariant earlier.is_prefix_of(following.keys())
      invariant every done in 0..from {
        is_edge(layer, at, states[done], symbol, tracker, edges[done], following.keys())
      }

      if old_edges[state.node] is some(node)
          and tracker.next(state.memory, at, symbol) is some(memory) {
        edges.push(intern(State { node, memory }, edit following))
      } else {
        edges.push(none)
      }
    }

    next.push(edges)
  }

  (Layer { width: states.size, next }, following.into_list())
}
