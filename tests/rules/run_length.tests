// Limits on the length of a run.
import big { Nat }
import filler { Puzzle, Rule, Shape }
import ../support/checks {
  expect_circle_near_the_fewest_states, expect_few_spare_states, expect_rule_as_the_model_says,
}
import ../support/helpers { cells, circle, count, possible, straight }

test "a run can't be too long or too short" {
  rules: List<Rule> = [:run_length(["N"], min: 2, max: 3)]
  expect possible(straight(".NNN.", rules)) == "DR N N N DR"
  expect possible(straight("DN...", rules)) == "D N N DNR DR"
}

test "a run at either end of a straight row has to reach its minimum" {
  rules: List<Rule> = [:run_length(["N"], min: 2, max: none)]
  expect possible(straight(".R.", rules)) == "DR R DR"
}

test "a run's max of 0 bans its symbols, and is refused unless the min is 0 too" {
  puzzle = Puzzle { ..straight("..", [:run_length(["N"], min: 0, max: 0)]), shape: each(Shape.all) }
  expect possible(puzzle) == "DR DR"
  expect count(Puzzle { ..puzzle, known: cells("NN") }) == "0"
  expect filler.fill(Puzzle {
    ..puzzle,
    rules: [:run_length(["N"], min: 1, max: 0)],
  }) fails :min_above_max(1, 0)
}

test "with any other max, a run's min of 0 means the same as 1" {
  max: Size? = each(1, 2, 5, none)
  puzzle = Puzzle { ..straight("....."), shape: each(Shape.all) }
  expect filler.fill(Puzzle { ..puzzle, rules: [:run_length(["N"], min: 0, max)] })
    == filler.fill(Puzzle { ..puzzle, rules: [:run_length(["N"], min: 1, max)] })
}

test "a run can mix the symbols of its group" {
  expect possible(straight("DN.", [:run_length(["D", "N"], min: 1, max: 2)])) == "D N R"
}

test "a run that crosses the join is one run" {
  rules: List<Rule> = [:run_length(["N"], min: 3, max: 3)]
  expect count(circle("NNRRN", rules)) == "1" and count(straight("NNRRN", rules)) == "0"
  expect count(circle("NNNRNNN", rules)) == "0" and count(straight("NNNRNNN", rules)) == "1"
  expect possible(circle("NR....", rules)) == "N R DR DR N N"
}

test "a circle of one symbol is one run, as long as the circle" {
  rules: List<Rule> = [:run_length(["N"], min: 3, max: 4)]
  counts = List.filled_by(5, extra => count(circle("N".repeat(extra + 1), rules)))
  expect counts == ["0", "0", "1", "1", "0"]
}

test "rows with no two nights running are counted by the Fibonacci and Lucas numbers" {
  rules: List<Rule> = [:run_length(["N"], min: 1, max: 1)]
  row = Puzzle { symbols: ["N", "R"], known: cells(".".repeat(100)), rules }
  expect count(row) == "927372692193078999176"
  expect count(Puzzle { ..row, shape: :circular }) == "792070839848372253127"
}

test "three known positions fix a strict rota all the way round a long circle" {
  var known: List<Text?> = List.filled(50_000, none)
  known[49_999] = "N"
  known[2] = "R"
  known[1] = "N"
  answer = filler.fill(Puzzle {
    symbols: ["N", "R"],
    known,
    rules: [:run_length(["N"], min: 3, max: 3), :run_length(["R"], min: 2, max: 2)],
    shape: :circular,
  })

  expect answer.count == Nat.from_u64(1)
  expect every at, symbols in answer.possible {
    symbols == [if at % 5 is 2 | 3 { "R" } else { "N" }]
  }
}

test "every small limit on runs, on every short row" {
  min = each(0..=4)
  max: Size? = if each(true, false) { none } else { min + each(0..=3) }
  rule: Rule = :run_length(["a"], min, max)
  expect_rule_as_the_model_says(rule, ["a", "b"], longest: 7)
}

test "no limit on runs gives a straight row states that it has no use for" {
  min = each(0..=10)
  max: Size? = if each(true, false) { none } else { each(min..=10) }
  rule: Rule = :run_length(["a"], min, max)
  expect_few_spare_states(rule, ["a", "b"], length: 9)
}

test "no limit on runs gives a short circle many times the states that it has a use for" {
  min = each(0..=11)
  max: Size? = if each(true, false) { none } else { each(min..=11) }
  expect_circle_near_the_fewest_states(:run_length(["a"], min, max), ["a", "b"], length: 10)
}

test "a circle that has to use every shift needs few states" {
  puzzle = circle(".".repeat(52), [
    :run_length(["D", "N"], min: 1, max: 51),
    :run_length(["D", "R"], min: 1, max: 51),
    :run_length(["N", "R"], min: 1, max: 51),
  ])

  // That's all the rows, less those that use just two shifts or one.
  lacking = Nat.from_u64(3 * (1 << 52) - 3)
  expect filler.fill(puzzle, max_states: 52 * 50).count.add(lacking) == Nat.from_u64(3).pow(52)
}
