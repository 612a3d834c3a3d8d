// Which puzzles are refused for a mistake, and what the failure says. A mistake that only one kind
// of rule or cost can have is also in that kind's file.
import filler { Cost, Mistake, Puzzle, StartCost }
import random
import ./support/checks { expect_as_the_model_says }
import ./support/drawing { random_puzzle, slip }
import ./support/helpers { cells, puzzle_of, refusal, straight }
import ./support/model { mistakes }

test "repeated and misspelled symbols are refused" {
  expect filler.fill(Puzzle { symbols: ["D", "N", "D"], known: [] }) fails :repeated_symbol("D")
  expect filler.fill(straight("D.X")) fails :unknown_symbol("X")
}

test "a caller can check a puzzle without filling it, and find a symbol's number" {
  hopeless = Puzzle {
    ..puzzle_of("WR", "WW.W.", [:total(["W"], min: 2, max: 2)]),
    start_costs: [StartCost { symbols: ["W"], amount: 3 }],
  }

  expect hopeless.check() succeeds
  expect hopeless.number_of("R") == 1

  misspelled = Puzzle { ..hopeless, known: cells("X") }
  expect misspelled.check() fails :unknown_symbol("X")
  expect filler.fill(misspelled) fails :unknown_symbol("X")
}

test "each failure says what's wrong" {
  expect refusal(Puzzle { symbols: ["D", "N", "D"], known: [] }) == `the symbol "D" is listed twice`
  expect refusal(straight("D.X")) == `"X" isn't one of the puzzle's symbols`
  expect refusal(straight("..", [:run_length(["N"], min: 5, max: 3)]))
    == "a rule's minimum of 5 is above its maximum of 3"
  expect refusal(Puzzle { ..straight(".."), costs: [Cost { symbol: "D", amount: 1, position: 7 }] })
    == "a cost is for position 7, which is past the sequence's end"
  expect refusal(straight("....", [:total(["N"], min: 1, max: 1)]), max_states: 6)
    == "the rules need more states than max_states, which is 6"
}

test "a rule with a mistake is refused" {
  expect filler.fill(straight("..", [:total(["n"], min: 0, max: 1)])) fails :unknown_symbol("n")
  expect filler.fill(straight("..", [:never_next(["N"], ["d"])])) fails :unknown_symbol("d")
  expect filler.fill(straight("..", [:after_run(["N"], 1, ["r"], 2)])) fails :unknown_symbol("r")
  expect filler.fill(straight("..", [:total(["N"], min: 2, max: 1)])) fails :min_above_max(2, 1)
}

// Returns the mistake that was reported, if any.
fn expect_slips_as_the_model_says(seed: u64) -> Mistake? {
  var puzzle = random_puzzle(seed), rng = random.new(~seed)
  for _ in 0..=rng.below(3) { slip(edit rng, edit puzzle) }
  first = mistakes(puzzle).first() else {
    _ = expect_as_the_model_says(puzzle)
    return none
  }

  // A mistake is reported however few states are allowed.
  for max_states in [none, some(Size(0))] {
    expect filler.fill(puzzle, max_states) fails Mistake(reported) and reported == first
  }

  first
}

test "a random puzzle with slips is refused for its first mistake, or else solved" (seed: u64) {
  _ = expect_slips_as_the_model_says(seed)
}

test "a fixed batch of slips has every kind of mistake, and some that aren't one" {
  reported = List.filled_by(1500, seed => expect_slips_as_the_model_says(u64(seed)))
  expect reported.count(mistake => mistake is some(:repeated_symbol(_))) > 30
  expect reported.count(mistake => mistake is some(:unknown_symbol(_))) > 30
  expect reported.count(mistake => mistake is some(:min_above_max(_, _))) > 30
  expect reported.count(mistake => mistake is some(:no_such_position(_))) > 30
  expect reported.count(mistake => mistake is some(:no_such_chosen_position(_))) > 30
  expect reported.count(mistake => mistake is some(:zero_width)) > 30
  expect reported.count(mistake => mistake is some(:min_above_width(_, _))) > 30
  expect reported.count(mistake => mistake is none) > 30
}
