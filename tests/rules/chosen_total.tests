// Totals over some chosen positions.
import big { Nat }
import filler { Puzzle, Rule, Shape }
import ../support/checks { expect_few_spare_states }
import ../support/helpers { possible, refusal, summary, work }
import ../support/model { all_rows, obeys }

test "chosen positions may be in any order, repeat and be known" {
  puzzle = work("W.....", [
    :run_length(["W"], min: 2, max: 3),
    :chosen_total(["W"], positions: [4, 0, 2, 2], min: 2, max: 2),
    :chosen_total(["W"], positions: [3], min: 0, max: 0),
  ])

  expect summary(puzzle) == "2 WWRRWW -4"
  expect possible(puzzle) == "W W WR R WR WR"
}

test "the first chosen position that's past the end is refused, after the names and the limits" {
  expect refusal(work(".....", [:chosen_total(["W"], [1, 7, 5], min: 0, max: none)]))
    == "a chosen total lists position 7, which is past the sequence's end"
  expect refusal(work(".....", [:chosen_total(["W"], [7], min: 2, max: 1)]))
    == "a rule's minimum of 2 is above its maximum of 1"
  expect refusal(work(".....", [:chosen_total(["w"], [7], min: 2, max: 1)]))
    == `"w" isn't one of the puzzle's symbols`
}

test "a minimum that the chosen positions can't reach isn't a mistake" {
  expect summary(work(".....", [:chosen_total(["W"], [0, 1], min: 3, max: none)])) == "0"
}

test "an empty list of positions has a total of 0" {
  expect summary(work("..", [:chosen_total(["W"], [], min: 0, max: 0)])) == "4 WW -2"
  expect summary(work(each("", ".."), [:chosen_total(["W"], [], min: 1, max: none)])) == "0"
}

test "every small limit on every choice of positions, on every row of five" {
  min = each(0..=4)
  max: Size? = if each(true, false) { none } else { min + each(0..=2) }
  rows = all_rows(["a", "b"], 5)
  for choice in rows {
    positions = List.filled_by(5, at => Size(at)).filter(at => choice[at] == "a")
    rule: Rule = :chosen_total(["a"], positions, min, max)
    for row in rows {
      puzzle = Puzzle { symbols: ["a", "b"], known: row.map(symbol => some(symbol)), rules: [rule] }
      expect filler.fill(puzzle).count.is_zero() != obeys(row, rule, :straight)
    }
  }
}

test "no chosen total gives a row states that it has no use for" {
  min = each(0..=6)
  max: Size? = if each(true, false) { none } else { each(min..=6) }
  rule: Rule = :chosen_total(["a"], [6, 1, 2, 4, 2, 7], min, max)
  expect_few_spare_states(rule, ["a", "b"], length: 9)
}

test "a total for each week of a year needs few states" {
  rules = List.filled_by(52, week => {
    Rule.chosen_total(["W"], List.filled_by(7, day => Size(7 * week + day)), min: 5, max: 5)
  })

  puzzle = work(".".repeat(364), rules, each(Shape.all))
  expect summary(puzzle) == "{Nat.from_u64(21).pow(52)} {"WWWWWRR".repeat(52)} -260"
  expect filler.fill(puzzle, max_states: 364 * 3) succeeds
}
