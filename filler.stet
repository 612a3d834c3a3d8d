// Completes a partly filled sequence under rules about run lengths, neighbors and totals, and
// shows which symbols remain possible at each position.

pub module

import big { Nat }
import ./completions { completions }
import ./graph { Graph }
import ./puzzle as puzzles
import ./unroll

pub type Puzzle = puzzles.Puzzle
pub type Rule = puzzles.Rule
pub type Shape = puzzles.Shape
pub type Cost = puzzles.Cost
pub type Mistake = puzzles.Mistake
pub type TooManyStates = unroll.TooManyStates

// The cost is an i128, so that no sum of Ints can overflow it.
pub data Completion { symbols: List<Text>, cost: i128 }

pub data Answer {
  // This is none if there's no completion. A tie goes to the one whose symbol comes earlier in the
  // puzzle's list, at the first position where they differ.
  cheapest: Completion?,
  // The number of valid completions.
  count: Nat,
  // For each position, the symbols that some valid completion has there, in the puzzle's order.
  possible: List<List<Text>>,
}

// Solves a puzzle. One that has no completion isn't a mistake, and gets a count of zero.
//
// Time and memory go by the number of states in the graph, which each total multiplies. Give
// `max_states` to fail on a puzzle that needs more, as you should if it comes from someone else.
pub fn fill(puzzle: Puzzle, max_states: Size? = none) -> Answer fails Mistake | TooManyStates {
  puzzle.check()
  graph = completions(puzzle, max_states)
  Answer {
    cheapest: cheapest(graph, puzzle),
    count: graph.count(),
    possible: List.filled_by(puzzle.known.size, at => possible_at(graph, puzzle.symbols, at)),
  }
}

fn possible_at(graph: Graph, symbols: [Text], at: Size) -> List<Text> {
  var possible = List<Text>()
  for number, symbol in symbols {
    if graph.is_possible(at, number) { possible.push(symbol) }
  }

  possible
}

fn cheapest(graph: Graph, puzzle: Puzzle) -> Completion? {
  route = try graph.cheapest(prices(puzzle))
  Completion { symbols: route.symbols.map(number => puzzle.symbols[number]), cost: route.cost }
}

// Returns what each symbol costs at each position, as `result[position][symbol]`.
fn prices(puzzle: Puzzle) -> List<List<i128>> {
  var table = List.filled(puzzle.known.size, List.filled(puzzle.symbols.size, i128(0)))
  for cost in puzzle.costs {
    symbol = puzzle.number_of(cost.symbol)
    if cost.position is some(at) {
      table[at][symbol] += cost.amount
    } else {
      for edit row in table { row[symbol] += cost.amount }
    }
  }

  table
}
