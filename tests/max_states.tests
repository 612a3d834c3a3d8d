// How many states a puzzle needs, and its refusal when the limit is lower than that.
import big { Nat }
import filler { Puzzle, Rule, Shape, TooManyStates }
import ./support/checks { expect_threshold_as_the_model_says }
import ./support/drawing { random_puzzle, random_puzzle_with_starts }
import ./support/helpers { circle, straight }
import ./support/state_model { states_needed }

test "a puzzle may use all of max_states, and no more" {
  // Before each position, there have been no nights or one, except before the first.
  puzzle = straight("....", [:total(["N"], min: 1, max: 1)])
  expect filler.fill(puzzle, max_states: 7) == filler.fill(puzzle)
  expect filler.fill(puzzle, max_states: 6) fails TooManyStates { max_states: 6 }
}

test "a puzzle that would need a trillion states is refused early" {
  symbols = List.filled_by(40, number => "{number}")
  rules = symbols.map(symbol => Rule.total([symbol], min: 0, max: 1))
  all_different = Puzzle { symbols, known: List.filled(40, none), rules }
  expect filler.fill(all_different, max_states: 10_000) fails TooManyStates { .. }
}

test "a limit that's loose or nearly decided needs few states" {
  rules: List<Rule> = [
    :total(["N"], min: 0, max: 999),
    :total(["D", "N"], min: 1000, max: none),
    :run_length(["D"], min: 1, max: 1000),
  ]

  // A position has at most five states for the runs of days, and one for a row of only nights.
  answer = filler.fill(circle(".".repeat(1000), rules), max_states: 6000)
  expect answer.count.add(Nat.from_u64(1)) == Nat.from_u64(2).pow(1000)
}

test "a random puzzle is solved with the states that it needs, and not with one less" (seed: u64) {
  _ = expect_threshold_as_the_model_says(random_puzzle(seed))
}

test "a fixed batch of puzzles has the model's thresholds, and many are above a state a position" {
  needs = List.filled_by(1700, seed => expect_threshold_as_the_model_says(random_puzzle(u64(seed))))
  expect needs.count(needed => needed > 10) > 150
}

test "a random puzzle with start costs has the model's threshold" (seed: u64) {
  _ = expect_threshold_as_the_model_says(random_puzzle_with_starts(seed))
}

test "a fixed batch with start costs has the model's thresholds, and they raise many of those" {
  puzzles = List.filled_by(500, seed => random_puzzle_with_starts(u64(seed)))
  expect puzzles.count(puzzle => {
    expect_threshold_as_the_model_says(puzzle) > states_needed(Puzzle { ..puzzle, start_costs: [] })
  }) > 100
}

test "a rota with every kind of rule has the model's threshold, wherever its total is listed" {
  var rules: List<Rule> = [
    :run_length(["N"], min: 2, max: 3),
    :after_run(["N"], from_length: 2, then: ["R"], count: 2),
    :never_next(["D"], ["N"]),
  ]

  rules.insert(each(0..=3), :total(["R"], min: 2, max: 4))
  known: List<Text?> = List.filled(7, none)
  puzzle = Puzzle { symbols: ["D", "N", "R"], known, rules, shape: each(Shape.all) }
  _ = expect_threshold_as_the_model_says(puzzle)
}

test "with no rules, a puzzle needs no states" {
  puzzle = Puzzle { symbols: ["D", "N"], known: [none, none, none] }
  expect expect_threshold_as_the_model_says(puzzle) == 0
}
