// A window costs no states if the totals leave it nothing to forbid.
import filler { Puzzle, Rule, Shape, StartCost }
import random
import ./support/drawing { random_group, random_limits }
import ./support/helpers { count, least_limit, open_row, puzzle_of, sample_limit, summary }
import ./support/model { all_rows, obeys }

const eight_in_28: Rule = :window_total(["N"], width: 28, min: 0, max: 8)

fn nights(length: Size, shape: Shape, most: Size, window: Rule) -> Puzzle {
  open_row("NR", length, shape, [window, :total(["N"], min: 0, max: most)])
}

test "a year with no nights is all rests, whatever its window allows" {
  answer = filler.fill(nights(364, :straight, 0, eight_in_28), sample_limit)
  expect answer.count.decimal() == "1"
  expect answer.possible.all(symbols => symbols == ["R"])
}

test "a year with four nights is answered under a window that allows eight" {
  expect count(nights(364, :straight, 4, eight_in_28), sample_limit) == "727508146"
}

test "a total on other symbols, or on a larger group, can make a window needless" {
  total: Rule = each(:total(["R"], min: 360, max: none), :total(["L", "N"], min: 0, max: 4))
  puzzle = open_row("LNR", 364, :straight, [eight_in_28, total])
  expect count(puzzle, sample_limit) == "11575556721"
  expect least_limit(puzzle) == 1804
  expect least_limit(Puzzle { ..puzzle, rules: [total] }) == 1804
}

test "a window that no row could break needs no states, though a start cost still does" {
  puzzle = puzzle_of("WR", ".....", [:window_total(["W"], width: 3, min: 0, max: 3)])
  expect count(puzzle, max_states: 0) == "32"

  charged = Puzzle { ..puzzle, start_costs: [StartCost { symbols: ["R"], amount: -1 }] }
  expect least_limit(charged) == 9
  expect summary(charged) == "32 RWRWR -3"
}

test "a window that goes round a circle several times can forbid more than its total" {
  expect count(nights(7, :circular, 4, eight_in_28), sample_limit) == "29"
  expect count(open_row("NR", 7, :circular, [:total(["N"], min: 0, max: 4)]), sample_limit) == "99"
}

test "a window with a minimum, a lower maximum or a larger group forbids more than its total" {
  expect count(nights(10, :straight, 4, :window_total(["N"], 5, min: 1, max: 4)), sample_limit)
    == "280"
  expect count(nights(10, :straight, 4, :window_total(["N"], 5, min: 0, max: 3)), sample_limit)
    == "361"
  rules: List<Rule> = [:total(["N"], min: 0, max: 2), :window_total(["L", "N"], 5, min: 0, max: 2)]
  expect count(open_row("LNR", 8, :straight, rules), sample_limit) == "391"
}

test "a window that could forbid nothing is still checked for mistakes, in the order listed" {
  window: Rule = :window_total(["N"], width: 0, min: 0, max: 8)
  misnamed: Rule = :total(["X"], min: 0, max: 0)
  expect count(nights(5, :straight, 0, window), sample_limit) fails :zero_width
  expect count(open_row("NR", 5, :straight, [window, misnamed]), sample_limit) fails :zero_width
  expect count(
    open_row("NR", 5, :straight, [misnamed, window]),
    sample_limit,
  ) fails :unknown_symbol("X")
}

// Draws a total and a window, and tries every row to see whether the window forbids anything more.
// Returns true if it doesn't, though it would without the total.
fn expect_needless_window_is_free(seed: u64) -> Bool {
  var rng = random.new(seed)
  all_symbols: List<Text> = ["a", "b", "c"]
  symbols = all_symbols.first_items(2 + rng.below(2))
  shape: Shape = if rng.below(2) == 0 { :straight } else { :circular }
  length = 1 + rng.below(6)
  width = 1 + rng.below(2 * length + 2)
  (min, max) = random_limits(edit rng, length)
  total: Rule = :total(random_group(edit rng, symbols), min, max)
  (least, most) = random_limits(edit rng, width)
  window: Rule = :window_total(random_group(edit rng, symbols), width, least, most)

  rows = all_rows(symbols, length)
  allowed = rows.filter(row => obeys(row, total, shape))
  valid = allowed.count(row => obeys(row, window, shape))
  puzzle = open_row(symbols.join(""), length, shape, [window, total])
  expect count(puzzle, sample_limit) == "{valid}"
  if valid == 0 or valid < allowed.size { return false }

  expect least_limit(puzzle) == least_limit(Puzzle { ..puzzle, rules: [total] })
  rows.any(row => not obeys(row, window, shape))
}

test "a random window costs no states if its total leaves it nothing to forbid" (seed: u64) {
  _ = expect_needless_window_is_free(seed)
}

test "a fixed batch of windows has many that their totals make needless, and they cost no states" {
  seeds = List.filled_by(3000, seed => u64(seed))
  expect seeds.count(seed => expect_needless_window_is_free(seed)) > 100
}
