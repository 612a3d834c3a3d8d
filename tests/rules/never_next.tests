// Symbols that may not be neighbors.
import filler { Rule }
import ../support/checks { expect_few_spare_states, expect_rule_as_the_model_says }
import ../support/helpers { circle, possible, straight }

test "a pair of neighbors is only forbidden in its own order" {
  expect possible(straight(".N.", [:never_next(["N"], ["D"])])) == "DNR N NR"
}

test "the ends of a circle are neighbors" {
  rules: List<Rule> = [:never_next(["N"], ["D"])]
  expect possible(straight("D..", rules)) == "D DNR DNR"
  expect possible(circle("D..", rules)) == "D DNR DR"
}

test "in a circle of one position, a symbol is its own neighbor" {
  expect possible(circle(".", [:never_next(["N"], ["N"])])) == "DR"
}

// Of these four symbols, one is in each group alone, one is in both, and one is in neither.
test "forbidden neighbors, on every short row" {
  expect_rule_as_the_model_says(
    :never_next(["a", "b"], ["b", "c"]),
    ["a", "b", "c", "d"],
    longest: 5,
  )
}

test "forbidden neighbors give a straight row no states that it has no use for" {
  expect_few_spare_states(:never_next(["a", "b"], ["b", "c"]), ["a", "b", "c", "d"], length: 6)
}
