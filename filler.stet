// Completes a partly filled sequence under rules about run lengths, neighbors and totals, and
// shows which symbols remain possible at each position.

pub module

// A panic would stop the caller's program. This covers every module below, and the libraries too.
must not panic

import big { Nat }
import ./completions { is_graph_of }
import ./counting { count_rows, paths }
import ./graph { Graph, has_at_most, reached }
import ./meaning {
  count_from, enough_states, full_cost, has_mistake, is_completion, is_well_formed,
}
import ./numbering { is_numbered, numbered, spelled }
import ./pricing/cheapest { cheapest_route, is_no_later }
import ./pricing/costs { are_costs, priced_completions }
import ./pricing/prices { Priced, Prices }
import ./puzzle as puzzles
import ./unroll

part proofs/filler

pub type Puzzle = puzzles.Puzzle
pub type Rule = puzzles.Rule
pub type Shape = puzzles.Shape
pub type Cost = puzzles.Cost
pub type StartCost = puzzles.StartCost
pub type Mistake = puzzles.Mistake
pub type TooManyStates = unroll.TooManyStates

// The cost is an i128, since a sum of Ints may not fit an Int.
pub data Completion { symbols: List<Text>, cost: i128 }

pub data Answer {
  // This is none if there's no completion. A tie goes to the one whose symbol comes earlier in the
  // puzzle's list, at the first position where they differ.
  cheapest: Completion?,
  // The number of valid completions.
  count: Nat,
  // For each position, the symbols that some valid completion has there, in the puzzle's order.
  possible: List<List<Text>>,
}

// Solves a puzzle. One that has no completion isn't a mistake, and gets a count of zero.
//
// Time and memory go by the symbols times the states in the graph, which each total multiplies,
// as a start cost may. Give `max_states` to fail on a puzzle that needs more, as you should if it's
// someone else's.
pub fn fill(puzzle: Puzzle, max_states: Size? = none) -> Answer fails Mistake | TooManyStates {
  claim never panics
  claim terminates
  claim (fails Mistake(_)) == not is_well_formed(puzzle)
  claim if fails Mistake(mistake) { has_mistake(puzzle, mistake) }
  claim if is_well_formed(puzzle) and max_states is none { succeeds }
  claim if is_well_formed(puzzle) and max_states is some(most) and most >= enough_states(puzzle) {
    succeeds
  }

  claim if fails TooManyStates(refusal) { max_states == refusal.max_states }
  claim if succeeds { is_cheapest(puzzle, result.cheapest) }
  claim if succeeds {
    result.count.value() == count_from(puzzle, [], puzzle.known.size)
  }

  claim if succeeds {
    result.possible.size == puzzle.known.size
      and every at, symbols in result.possible { are_possible(puzzle, at, symbols) }
  }

  claim if succeeds and result.cheapest is some(best) { wins_ties(puzzle, best) }
  claim if succeeds {
    every symbols in result.possible { are_in_order(puzzle, symbols) }
  }

  // No rule's graph is finished with more states than the caller allows.
  claim before Graph.trimmed(layers, _) { has_at_most(layers, max_states) }

  // Nor is a start cost's.
  claim before Graph.untrimmed(layers) { has_at_most(layers, max_states) }

  // Known positions are never changed.
  claim if succeeds {
    every at, cell in puzzle.known {
      if cell is some(symbol) {
        (result.cheapest is not some(best) or best.symbols[at] == symbol)
          and every other in result.possible[at] { other == symbol }
      }
    }
  }

  puzzle.check()
  Priced { graph, prices } = priced_completions(puzzle, max_states)
  proof paths_are_counted(puzzle, graph, [])
  Answer {
    cheapest: cheapest_completion(graph, prices, puzzle),
    count: count_rows(graph),
    possible: List.filled_by(puzzle.known.size, at => possible_at(graph, puzzle, at)),
  }
}

fn possible_at(graph: Graph, puzzle: Puzzle, at: Size) -> List<Text> {
  proved require is_well_formed(puzzle), is_graph_of(puzzle, graph), at < puzzle.known.size
  claim are_possible(puzzle, at, result), are_in_order(puzzle, result)

  var possible = List<Text>()
  for number, symbol in puzzle.symbols {
    // Each listed symbol is possible, and no possible one has been passed over.
    invariant every listed in possible { is_possible(puzzle, at, listed) }
    invariant every row: List<Size> {
      if graph.has(row) and row[at] < number { possible.has(puzzle.symbols[row[at]]) }
    }

    if graph.is_possible(at, number) { possible.push(symbol) }
  }

  prove every row: List<Text> {
    if is_completion(puzzle, row) { possible.has(row[at]) }
  } by {
    completion_is_path(puzzle, graph, row)
  }

  possible
}

fn cheapest_completion(graph: Graph, take prices: Prices, puzzle: Puzzle) -> Completion? {
  proved require is_well_formed(puzzle),
    is_graph_of(puzzle, graph),
    are_costs(puzzle, graph, prices)
  claim is_cheapest(puzzle, result)
  claim if result is some(best) { wins_ties(puzzle, best) }

  prove every row: List<Text> {
    if is_completion(puzzle, row) {
      graph.has(numbered(puzzle, row)) and spelled(puzzle, numbered(puzzle, row)) == row
    }
  }

  route = try cheapest_route(graph, prices)
  symbols = route.symbols.map(number => puzzle.symbols[number])
  best = Completion { symbols, cost: route.cost }
  proof ties_are_spelled(puzzle, route.symbols, best)
  best
}

// The claims are written in these terms, and in those of meaning.stet.

// There's one if the puzzle has any completion. Then it is one, and none costs less.
spec fn is_cheapest(puzzle: Puzzle, cheapest: Completion?) -> Bool {
  best = cheapest else return every row: List<Text> { not is_completion(puzzle, row) }
  is_completion(puzzle, best.symbols)
    and best.cost == full_cost(puzzle, best.symbols)
    and every row: List<Text> {
      if is_completion(puzzle, row) { best.cost <= full_cost(puzzle, row) }
    }
}

// Where another completion of the same cost first differs, its symbol is listed later.
spec fn wins_ties(puzzle: Puzzle, best: Completion) -> Bool {
  every row: List<Text> {
    if is_completion(puzzle, row) and full_cost(puzzle, row) == best.cost {
      every at in 0..min(row.size, best.symbols.size) {
        if row[..at] == best.symbols[..at] and row[at] != best.symbols[at] {
          rank(puzzle, best.symbols[at]) < rank(puzzle, row[at])
        }
      }
    }
  }
}

// Each is listed later in the puzzle than all those before it, so none comes twice.
spec fn are_in_order(puzzle: Puzzle, symbols: [Text]) -> Bool {
  every at, symbol in symbols {
    every earlier in 0..at { rank(puzzle, symbols[earlier]) < rank(puzzle, symbol) }
  }
}

// A symbol's place in the puzzle's list.
spec fn rank(puzzle: Puzzle, symbol: Text) -> Int { puzzle.symbols.find(symbol) else 0 }

// These are exactly the symbols that some completion has at this position.
spec fn are_possible(puzzle: Puzzle, at: Int, symbols: [Text]) -> Bool {
  every symbol: Text { symbols.has(symbol) == is_possible(puzzle, at, symbol) }
}

spec fn is_possible(puzzle: Puzzle, at: Int, symbol: Text) -> Bool {
  any row: List<Text> {
    is_completion(puzzle, row) and 0 <= at < row.size and row[at] == symbol
  }
}
