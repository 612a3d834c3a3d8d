// Compares the answers to random puzzles, which mix every kind of rule and cost, with the model's.
import filler { Puzzle }
import ./support/checks { expect_as_the_model_says }
import ./support/drawing { random_puzzle, random_puzzle_with_starts }

test "a random puzzle gets the model's answer" (seed: u64) {
  _ = expect_as_the_model_says(random_puzzle(seed))
}

test "a fixed batch of puzzles gets the model's answers, and many of them have a real choice" {
  counts = List.filled_by(1000, seed => expect_as_the_model_says(random_puzzle(u64(seed))))
  expect counts.count(count => count > 1) > 250
  expect counts.count(count => count == 0) > 100
}

test "a random puzzle with start costs gets the model's answer" (seed: u64) {
  _ = expect_as_the_model_says(random_puzzle_with_starts(seed))
}

test "a fixed batch with start costs gets the model's answers, and they change many of the plans" {
  puzzles = List.filled_by(1000, seed => random_puzzle_with_starts(u64(seed)))
  for puzzle in puzzles { _ = expect_as_the_model_says(puzzle) }
  expect puzzles.count(puzzle => {
    without = Puzzle { ..puzzle, start_costs: [] }
    filler.fill(puzzle).cheapest?.symbols != filler.fill(without).cheapest?.symbols
  }) > 100
}
