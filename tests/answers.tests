// The answers to puzzles that mix every kind of rule and cost.
import filler { Cost, Puzzle, Rule, StartCost }
import ./support/checks { expect_as_the_model_says }
import ./support/drawing { random_puzzle, random_puzzle_with_starts }
import ./support/helpers { least_limit, possible, straight, summary }

test "a random puzzle gets the model's answer" (seed: u64) {
  _ = expect_as_the_model_says(random_puzzle(seed))
}

test "a fixed batch of puzzles gets the model's answers, and many of them have a real choice" {
  counts = List.filled_by(1000, seed => expect_as_the_model_says(random_puzzle(u64(seed))))
  expect counts.count(count => count > 1) > 250
  expect counts.count(count => count == 0) > 100
}

test "a random puzzle with start costs gets the model's answer" (seed: u64) {
  _ = expect_as_the_model_says(random_puzzle_with_starts(seed))
}

test "a fixed batch with start costs gets the model's answers, and they change many of the plans" {
  puzzles = List.filled_by(1000, seed => random_puzzle_with_starts(u64(seed)))
  for puzzle in puzzles { _ = expect_as_the_model_says(puzzle) }
  expect puzzles.count(puzzle => {
    without = Puzzle { ..puzzle, start_costs: [] }
    filler.fill(puzzle).cheapest?.symbols != filler.fill(without).cheapest?.symbols
  }) > 100
}

test "a row with every kind of rule and both kinds of cost has the answers that its owner gave" {
  rules: List<Rule> = [
    :run_length(["N"], min: 2, max: 3),
    :after_run(["N"], from_length: 1, then: ["R"], count: 2),
    :never_next(["D"], ["N"]),
    :total(["D", "N"], min: 5, max: 6),
    :window_total(["D", "N"], width: 4, min: 0, max: 3),
    :chosen_total(["D", "N"], positions: [5, 6], min: 0, max: 1),
  ]

  row = Puzzle {
    ..straight("N.........", rules),
    costs: [
      Cost { symbol: "D", amount: 3 },
      Cost { symbol: "N", amount: 2 },
      Cost { symbol: "N", amount: -4, position: 9 },
    ],
    start_costs: [
      StartCost { symbols: ["D", "N"], amount: 5 },
      StartCost { symbols: ["N"], amount: 1 },
    ],
  }

  expect summary(row) == "66 NNNRRRRRNN 18"
  expect possible(row) == "N N NR R DNR DNR DNR DNR DNR DNR"
  expect least_limit(row) == 53

  repeating = Puzzle { ..row, shape: :circular }
  expect summary(repeating) == "48 NNRRNNRRRN 18"
  expect possible(repeating) == "N NR NR DNR DNR DNR DNR DNR DNR NR"
  expect least_limit(repeating) == 102
}
