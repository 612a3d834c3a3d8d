// Compares the states that the package needs with a model of them.
import filler { Puzzle, Rule, Shape }
import ./support/checks { expect_threshold_as_the_model_says }
import ./support/drawing { random_puzzle, random_puzzle_with_starts }
import ./support/state_model { states_needed }

test "a random puzzle is solved with the states that it needs, and not with one less" (seed: u64) {
  _ = expect_threshold_as_the_model_says(random_puzzle(seed))
}

test "a fixed batch of puzzles has the model's thresholds, and many are above a state a position" {
  needs = List.filled_by(1700, seed => expect_threshold_as_the_model_says(random_puzzle(u64(seed))))
  expect needs.count(needed => needed > 10) > 150
}

test "a random puzzle with start costs has the model's threshold" (seed: u64) {
  _ = expect_threshold_as_the_model_says(random_puzzle_with_starts(seed))
}

test "a fixed batch with start costs has the model's thresholds, and they raise many of those" {
  puzzles = List.filled_by(500, seed => random_puzzle_with_starts(u64(seed)))
  expect puzzles.count(puzzle => {
    expect_threshold_as_the_model_says(puzzle) > states_needed(Puzzle { ..puzzle, start_costs: [] })
  }) > 100
}

test "a rota with every kind of rule has the model's threshold, wherever its total is listed" {
  var rules: List<Rule> = [
    :run_length(["N"], min: 2, max: 3),
    :after_run(["N"], from_length: 2, then: ["R"], count: 2),
    :never_next(["D"], ["N"]),
  ]

  rules.insert(each(0..=3), :total(["R"], min: 2, max: 4))
  known: List<Text?> = List.filled(7, none)
  puzzle = Puzzle { symbols: ["D", "N", "R"], known, rules, shape: each(Shape.all) }
  _ = expect_threshold_as_the_model_says(puzzle)
}

test "with no rules, a puzzle needs no states" {
  puzzle = Puzzle { symbols: ["D", "N"], known: [none, none, none] }
  expect expect_threshold_as_the_model_says(puzzle) == 0
}
