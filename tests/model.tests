// Compares the package with a model that tries every row.
import filler { Completion, Mistake, Puzzle, Shape, StartCost }
import random
import ./support/checks { expect_as_the_model_says }
import ./support/drawing { random_puzzle, random_puzzle_with_starts, slip }
import ./support/model { all_rows, cost_of, mistakes }

test "a random puzzle gets the model's answer" (seed: u64) {
  _ = expect_as_the_model_says(random_puzzle(seed))
}

test "a fixed batch of puzzles gets the model's answers, and many of them have a real choice" {
  counts = List.filled_by(1000, seed => expect_as_the_model_says(random_puzzle(u64(seed))))
  expect counts.count(count => count > 1) > 250
  expect counts.count(count => count == 0) > 100
}

test "a random puzzle with start costs gets the model's answer" (seed: u64) {
  _ = expect_as_the_model_says(random_puzzle_with_starts(seed))
}

test "a fixed batch with start costs gets the model's answers, and they change many of the plans" {
  puzzles = List.filled_by(1000, seed => random_puzzle_with_starts(u64(seed)))
  for puzzle in puzzles { _ = expect_as_the_model_says(puzzle) }
  expect puzzles.count(puzzle => {
    without = Puzzle { ..puzzle, start_costs: [] }
    filler.fill(puzzle).cheapest?.symbols != filler.fill(without).cheapest?.symbols
  }) > 100
}

// Returns the mistake that was reported, if any.
fn expect_slips_as_the_model_says(seed: u64) -> Mistake? {
  var puzzle = random_puzzle(seed), rng = random.new(~seed)
  for _ in 0..=rng.below(3) { slip(edit rng, edit puzzle) }
  first = mistakes(puzzle).first() else {
    _ = expect_as_the_model_says(puzzle)
    return none
  }

  // A mistake is reported however few states are allowed.
  for max_states in [none, some(Size(0))] {
    expect filler.fill(puzzle, max_states) fails Mistake(reported) and reported == first
  }

  first
}

test "a random puzzle with slips is refused for its first mistake, or else solved" (seed: u64) {
  _ = expect_slips_as_the_model_says(seed)
}

test "a fixed batch of slips has every kind of mistake, and some that aren't one" {
  reported = List.filled_by(1500, seed => expect_slips_as_the_model_says(u64(seed)))
  expect reported.count(mistake => mistake is some(:repeated_symbol(_))) > 30
  expect reported.count(mistake => mistake is some(:unknown_symbol(_))) > 30
  expect reported.count(mistake => mistake is some(:min_above_max(_, _))) > 30
  expect reported.count(mistake => mistake is some(:no_such_position(_))) > 30
  expect reported.count(mistake => mistake is some(:no_such_chosen_position(_))) > 30
  expect reported.count(mistake => mistake is some(:zero_width)) > 30
  expect reported.count(mistake => mistake is some(:min_above_width(_, _))) > 30
  expect reported.count(mistake => mistake is none) > 30
}

test "each run pays its start cost once, on every short row" {
  symbols: List<Text> = ["a", "b", "c"]
  start_costs = [
    StartCost { symbols: ["a", "b"], amount: 1 },
    StartCost { symbols: ["a"], amount: 10 },
  ]
  shape = each(Shape.all)
  for row in all_rows(symbols, each(0..=6)) {
    puzzle = Puzzle { symbols, known: row.map(symbol => some(symbol)), shape, start_costs }
    expect filler.fill(puzzle).cheapest == Completion { symbols: row, cost: cost_of(row, puzzle) }
  }
}
