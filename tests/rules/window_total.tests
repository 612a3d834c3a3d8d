// Totals over every stretch of some width. Those that are left out are in ../needless.tests.
import big { Nat }
import filler { Rule, Shape }
import ../support/checks {
  expect_circle_near_the_fewest_states, expect_few_spare_states, expect_rule_as_the_model_says,
}
import ../support/helpers { choose, open_row, possible, refusal, summary, work }
import ../support/state_model { fewest_states }

test "a window counts known positions, and crosses the join" {
  rules: List<Rule> = [:window_total(["W"], width: 3, min: 0, max: 2)]
  expect summary(work("WW...", rules)) == "4 WWRWW -4"
  expect possible(work("WW...", rules)) == "W W R WR WR"
  expect summary(work("WW...", rules, :circular)) == "2 WWRWR -3"
  expect possible(work("WW...", rules, :circular)) == "W W R WR R"
}

test "an exact window makes a pattern that has to fit the circle" {
  rules: List<Rule> = [:window_total(["W"], width: 3, min: 2, max: 2)]
  expect summary(work(".....", rules)) == "3 WWRWW -4"
  expect summary(work(".....", rules, :circular)) == "0"
  expect summary(work("......", rules, :circular)) == "3 WWRWWR -4"
}

test "a window can be wider than the row" {
  expect summary(work("......", [:window_total(["W"], 7, min: 0, max: 5)])) == "63 WWWWWR -5"
  expect summary(work("......", [:window_total(["R"], 7, min: 2, max: none)])) == "63 WWWWWR -5"
  expect summary(work("....", [:window_total(["W"], 6, min: 0, max: 3)], :circular)) == "7 WRWR -2"
}

test "a row of no positions obeys every window total" {
  rule: Rule = :window_total(each(["W"], []), width: 3, min: 3, max: 3)
  expect summary(work("", [rule], each(Shape.all))) == "1  0"
}

test "a short row may be lengthened with what no symbol of the puzzle could give" {
  rule: Rule = each(:window_total(["W", "R"], 7, min: 0, max: 5), :window_total([], 7, 2, none))
  expect summary(work(".....", [rule])) == "32 WWWWW -5"
  expect summary(work("......", [rule])) == "0"
}

test "a window's width is checked after its names and its limits" {
  expect refusal(work(".....", [:window_total(["W"], 0, min: each(0, 1), max: none)]))
    == "a window total has a width of 0"
  expect refusal(work(".....", [:window_total(["W"], 3, min: 4, max: none)]))
    == "a window total's minimum of 4 is above its width of 3"
  expect refusal(work(".....", [:window_total(["W"], 0, min: 2, max: 1)]))
    == "a rule's minimum of 2 is above its maximum of 1"
  expect refusal(work(".....", [:window_total(["w"], 0, min: 2, max: 1)]))
    == `"w" isn't one of the puzzle's symbols`
}

test "every limit on windows of up to eight, on every short row" {
  width = each(1..=8)
  min = each(0..=width)
  max: Size? = if each(true, false) { none } else { each(min..=width + 1) }
  expect_rule_as_the_model_says(:window_total(["a"], width, min, max), ["a", "b"], longest: 6)
}

test "no window total gives a straight row states that it has no use for" {
  width = each(1..=11)
  min = each(0..=width)
  expect_few_spare_states(
    :window_total(["a"], width, min, each(min..=width)),
    ["a", "b"],
    length: 9,
  )
}

test "no window total gives a short circle many times the states that it has a use for" {
  width = each(1..=11)
  min = each(0..=width)
  rule: Rule = :window_total(["a"], width, min, each(min..=width))
  if fewest_states(rule, ["a", "b"], 9, :circular) > 0 {
    expect_circle_near_the_fewest_states(rule, ["a", "b"], length: 9)
  }
}

test "a year with at most one night in any hundred days" {
  var ways = Nat.from_u64(1)
  for nights in 1..=4 {
    ways = ways.add(choose(u64(365 - 99 * (nights - 1)), u64(nights)))
  }

  rule: Rule = :window_total(["N"], width: 100, min: 0, max: 1)
  expect filler.fill(open_row("NR", 365, :straight, [rule])).count == ways
}

test "a year with a rest in every fortnight is one with no run of fourteen" {
  shape = each(Shape.all)
  expect filler.fill(open_row("NR", 365, shape, [
    :window_total(["R"], width: 14, min: 1, max: none),
  ])) == filler.fill(open_row("NR", 365, shape, [:run_length(["N"], min: 1, max: 13)]))
}

test "a year with exactly ten nights in any fortnight repeats its first" {
  rule: Rule = :window_total(["N"], width: 14, min: 10, max: 10)
  expect filler.fill(open_row("NR", 364, each(Shape.all), [rule])).count == choose(14, 10)
}

test "a year with at most ten nights in any fortnight only remembers its last four rests" {
  puzzle = open_row("NR", 365, :straight, [:window_total(["N"], width: 14, min: 0, max: 10)])
  expect filler.fill(puzzle, max_states: 365 * 1001) succeeds
}

// These two counts come from trying all 2^28 rows, with another program.
test "a circular month with limits on each fortnight needs few states" {
  (min, max, count): (Size, Size, Str) = each((0, 10, "219477738"), (6, 8, "10399766"))
  puzzle = open_row("NR", 28, :circular, [:window_total(["N"], width: 14, min, max)])
  expect filler.fill(puzzle, max_states: 300_000).count.decimal() == count
}

test "a window as wide as the row is a total, and costs no more states" {
  shape = each(Shape.all)
  window = open_row("NR", 364, shape, [:window_total(["N"], width: 364, min: 100, max: 120)])
  expect filler.fill(window, max_states: 364 * 121)
    == filler.fill(open_row("NR", 364, shape, [:total(["N"], min: 100, max: 120)]))
}

test "a window that would need trillions of states is refused early" {
  puzzle = open_row("NR", 365, each(Shape.all), [:window_total(["N"], width: 100, min: 0, max: 50)])
  expect filler.fill(puzzle, max_states: 10_000) fails filler.TooManyStates { .. }
}
