// Adds start costs to the prices of a graph's edges.
//
// What a symbol costs then depends on those before it. So each start cost is unrolled like a rule,
// until every node knows which of its edges start a run. No row is lost, so nothing is trimmed.
import ./completions { members }
import ./graph { Graph, Layer, NodePrices, Prices }
import ./puzzle { Puzzle }
import ./rules/start_cost { Progress, StartTracker }
import ./unroll { State, TooManyStates, node_for, unroll_layer }

pub data Priced { graph: Graph, prices: Prices }

// Returns a graph of the same rows, each of which also pays the puzzle's start costs.
pub fn with_start_costs(take priced: Priced, puzzle: Puzzle, max_states: Size?) -> Priced
    fails TooManyStates {
  var charged = take priced
  for cost in puzzle.start_costs {
    group = members(cost.symbols, puzzle)
    tracker = StartTracker { group, length: puzzle.known.size, shape: puzzle.shape }
    charged = with_start_cost(charged, tracker, cost.amount, max_states)
  }

  charged
}

fn with_start_cost(priced: Priced, tracker: StartTracker, amount: Int, max_states: Size?) -> Priced
    fails TooManyStates {
  start = priced.graph.start else return priced
  var states: List<State<Progress>> = [State { node: start, memory: tracker.start() }]
  var layers = List<Layer>(), prices = List<NodePrices>(), state_count: i128 = 0
  for at, layer in priced.graph.layers {
    state_count += states.size
    if max_states is some(most) and state_count > most { fail TooManyStates { max_states: most } }
    (unrolled, following) = unroll_layer(layer, at, states, tracker)
    layers.push(unrolled)
    prices.push(layer_prices(priced.prices, at, states, tracker, amount))
    states = following
  }

  Priced { graph: Graph.untrimmed(layers), prices: :by_node(prices) }
}

// Prices the edges that leave these states, given the prices of the nodes that they came from.
fn layer_prices(
  earlier: Prices,
  at: Size,
  states: [State<Progress>],
  tracker: StartTracker,
  amount: Int,
) -> NodePrices {
  // Nodes share a list if they did before, and have the same memory.
  var kinds = Set<(u32, Progress)>(), list_of = List<u32>()
  for state in states {
    list_of.push(node_for((earlier.list_of(at, state.node), state.memory), edit kinds))
  }

  lists = kinds.into_list().map(((number, memory)) => {
    list = earlier.list(at, number)
    List.filled_by(list.size, symbol => {
      list[symbol] + i128(amount) * tracker.runs_added(memory, at, symbol)
    })
  })

  NodePrices { lists, list_of }
}
