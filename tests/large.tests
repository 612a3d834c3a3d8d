// Puzzles that are far too large for the model, and whose answers are known from a formula.
import big { Nat }
import filler { Puzzle, Shape, StartCost }
import ./support/helpers { open_row }

test "a thousand start costs on a straight row only need a state for each symbol" {
  symbols = List.filled_by(10, number => "{number}")
  start_costs = List.filled_by(1000, n => StartCost { symbols: [symbols[n % 10]], amount: -1 })
  puzzle = Puzzle { symbols, known: List.filled(20, none), start_costs }
  answer = filler.fill(puzzle, max_states: 20 * 10)
  expect answer.cheapest?.symbols.join("") == "01".repeat(10)
  expect answer.cheapest?.cost == -20 * 100
}

test "a long circle that's paid for each start has as many as will fit" {
  start_costs = [StartCost { symbols: ["N"], amount: -1 }]
  (shape, starts): (Shape, Int) = each((:straight, 5001), (:circular, 5000))
  answer = filler.fill(Puzzle { ..open_row("NR", 10_001, shape, []), start_costs })
  expect answer.cheapest?.cost == -starts
  expect answer.count == Nat.from_u64(2).pow(10_001)
}

// Any of the symbols may be the one that the circle does without.
test "start costs that would need a trillion states in a circle are refused early" {
  symbols = List.filled_by(40, number => "{number}")
  start_costs = symbols.map(left_out => {
    StartCost { symbols: symbols.filter(symbol => symbol != left_out), amount: 1 }
  })

  puzzle = Puzzle { symbols, known: List.filled(40, none), shape: :circular, start_costs }
  expect filler.fill(puzzle, max_states: 10_000) fails filler.TooManyStates { .. }
}
