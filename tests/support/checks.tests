// Compares the package with the two models.
import filler { Puzzle, Rule, Shape, TooManyStates }
import ./model { all_rows, first_cheapest, is_valid, obeys }
import ./state_model { fewest_states, states_needed }

// Returns the number of completions.
pub fn expect_as_the_model_says(puzzle: Puzzle) -> Size {
  valid = all_rows(puzzle.symbols, puzzle.known.size).filter(row => is_valid(row, puzzle))
  answer = filler.fill(puzzle)
  expect answer.cheapest == first_cheapest(valid, puzzle)
  expect answer.count.decimal() == "{valid.size}"
  expect answer.possible == List.filled_by(puzzle.known.size, at => {
    puzzle.symbols.filter(symbol => valid.any(row => row[at] == symbol))
  })

  valid.size
}

// Tries a rule by itself on each whole row, so that a slip can't hide among a row's neighbors.
pub fn expect_rule_as_the_model_says(rule: Rule, symbols: [Text], longest: Size) {
  for shape in Shape.all {
    for length in 0..=longest {
      for row in all_rows(symbols, length) {
        puzzle = Puzzle { symbols, known: row.map(symbol => some(symbol)), rules: [rule], shape }
        expect filler.fill(puzzle).count.is_zero() != obeys(row, rule, shape)
      }
    }
  }
}

// Returns the number of states that the puzzle needs.
pub fn expect_threshold_as_the_model_says(puzzle: Puzzle) -> Size {
  needed = states_needed(puzzle)
  expect filler.fill(puzzle, max_states: needed) == filler.fill(puzzle)
  if needed > 0 {
    expect filler.fill(puzzle, max_states: needed - 1) fails TooManyStates(e)
      and e.max_states == needed - 1
  }

  needed
}

// Spare states multiply from rule to rule. One a position is let off, since a tracker may know
// whether it's in a run when that makes no difference.
pub fn expect_few_spare_states(rule: Rule, symbols: [Text], length: Size) {
  puzzle = Puzzle { symbols, known: List.filled(length, none), rules: [rule] }
  max_states = fewest_states(rule, symbols, length, :straight) + length
  expect filler.fill(puzzle, max_states) succeeds
}

// A circle's trackers keep the opening and the latest run apart, even where only their sum matters.
// So they're held less tightly, and not at all for a long from_length.
pub fn expect_circle_near_the_fewest_states(rule: Rule, symbols: [Text], length: Size) {
  puzzle = Puzzle { symbols, known: List.filled(length, none), rules: [rule], shape: :circular }
  max_states = 5 * fewest_states(rule, symbols, length, :circular)
  expect filler.fill(puzzle, max_states) succeeds
}
