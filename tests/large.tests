// Puzzles that are far too large for the model, and whose answers are known from a formula.
import big { Nat }
import filler { Puzzle, Rule, Shape, StartCost }
import ./support/helpers { choose, open_row }

test "a year with at most one night in any hundred days" {
  var ways = Nat.from_u64(1)
  for nights in 1..=4 {
    ways = ways.add(choose(u64(365 - 99 * (nights - 1)), u64(nights)))
  }

  rule: Rule = :window_total(["N"], width: 100, min: 0, max: 1)
  expect filler.fill(open_row("NR", 365, :straight, [rule])).count == ways
}

test "a year with a rest in every fortnight is one with no run of fourteen" {
  shape = each(Shape.all)
  expect filler.fill(open_row("NR", 365, shape, [
    :window_total(["R"], width: 14, min: 1, max: none),
  ])) == filler.fill(open_row("NR", 365, shape, [:run_length(["N"], min: 1, max: 13)]))
}

test "a year with exactly ten nights in any fortnight repeats its first" {
  rule: Rule = :window_total(["N"], width: 14, min: 10, max: 10)
  expect filler.fill(open_row("NR", 364, each(Shape.all), [rule])).count == choose(14, 10)
}

test "a year with at most ten nights in any fortnight only remembers its last four rests" {
  puzzle = open_row("NR", 365, :straight, [:window_total(["N"], width: 14, min: 0, max: 10)])
  expect filler.fill(puzzle, max_states: 365 * 1001) succeeds
}

// These two counts come from trying all 2^28 rows, with another program.
test "a circular month with limits on each fortnight needs few states" {
  (min, max, count): (Size, Size, Str) = each((0, 10, "219477738"), (6, 8, "10399766"))
  puzzle = open_row("NR", 28, :circular, [:window_total(["N"], width: 14, min, max)])
  expect filler.fill(puzzle, max_states: 300_000).count.decimal() == count
}

test "a window as wide as the row is a total, and costs no more states" {
  shape = each(Shape.all)
  window = open_row("NR", 364, shape, [:window_total(["N"], width: 364, min: 100, max: 120)])
  expect filler.fill(window, max_states: 364 * 121)
    == filler.fill(open_row("NR", 364, shape, [:total(["N"], min: 100, max: 120)]))
}

test "a window that would need trillions of states is refused early" {
  puzzle = open_row("NR", 365, each(Shape.all), [:window_total(["N"], width: 100, min: 0, max: 50)])
  expect filler.fill(puzzle, max_states: 10_000) fails filler.TooManyStates { .. }
}

test "a thousand start costs on a straight row only need a state for each symbol" {
  symbols = List.filled_by(10, number => "{number}")
  start_costs = List.filled_by(1000, n => StartCost { symbols: [symbols[n % 10]], amount: -1 })
  puzzle = Puzzle { symbols, known: List.filled(20, none), start_costs }
  answer = filler.fill(puzzle, max_states: 20 * 10)
  expect answer.cheapest?.symbols.join("") == "01".repeat(10)
  expect answer.cheapest?.cost == -20 * 100
}

test "a long circle that's paid for each start has as many as will fit" {
  start_costs = [StartCost { symbols: ["N"], amount: -1 }]
  (shape, starts): (Shape, Int) = each((:straight, 5001), (:circular, 5000))
  answer = filler.fill(Puzzle { ..open_row("NR", 10_001, shape, []), start_costs })
  expect answer.cheapest?.cost == -starts
  expect answer.count == Nat.from_u64(2).pow(10_001)
}

// Any of the symbols may be the one that the circle does without.
test "start costs that would need a trillion states in a circle are refused early" {
  symbols = List.filled_by(40, number => "{number}")
  start_costs = symbols.map(left_out => {
    StartCost { symbols: symbols.filter(symbol => symbol != left_out), amount: 1 }
  })

  puzzle = Puzzle { symbols, known: List.filled(40, none), shape: :circular, start_costs }
  expect filler.fill(puzzle, max_states: 10_000) fails filler.TooManyStates { .. }
}
