// Totals over the whole row.
import big { Nat }
import filler { Cost, Puzzle, Rule }
import ../support/checks { expect_few_spare_states, expect_rule_as_the_model_says }
import ../support/helpers { choose, count, possible, straight }

test "a total counts the known positions too" {
  expect possible(straight("N.N.", [:total(["N"], min: 0, max: 2)])) == "N DR N DR"
  expect possible(straight("D..R", [:total(["N"], min: 2, max: none)])) == "D N N R"
}

test "a total can be of several symbols" {
  expect count(straight("....", [:total(["D", "N"], min: 3, max: 3)])) == "32"
}

test "a circular year with 100 lone nights" {
  answer = filler.fill(Puzzle {
    symbols: ["N", "R"],
    known: List.filled(365, none),
    rules: [:total(["N"], min: 100, max: 100), :run_length(["N"], min: 1, max: 1)],
    shape: :circular,
    costs: List.filled_by(365, position => Cost { symbol: "N", amount: -position, position }),
  })

  // The first day is a rest or a night. The cheapest takes every other day, back from the last.
  expect answer.count == choose(265, 100).add(choose(264, 99))
  expect answer.cheapest?.cost == -26_500
}

test "twelve symbols that are each used once" {
  symbols = List.filled_by(12, number => "{number}")
  rules = symbols.map(symbol => filler.Rule.total([symbol], min: 1, max: 1))
  answer = filler.fill(Puzzle { symbols, known: List.filled(12, none), rules })
  expect answer.count == Nat.from_u64(479_001_600)
}

test "every small limit on totals, on every short row" {
  min = each(0..=4)
  max: Size? = if each(true, false) { none } else { min + each(0..=3) }
  rule: Rule = :total(["a"], min, max)
  expect_rule_as_the_model_says(rule, ["a", "b"], longest: 7)
}

test "no limit on totals gives a straight row states that it has no use for" {
  min = each(0..=10)
  max: Size? = if each(true, false) { none } else { each(min..=10) }
  rule: Rule = :total(["a"], min, max)
  expect_few_spare_states(rule, ["a", "b"], length: 9)
}
