// What has to follow a run.
import big { Nat }
import filler { Puzzle, Rule }
import ../support/checks {
  expect_circle_near_the_fewest_states, expect_few_spare_states, expect_rule_as_the_model_says,
}
import ../support/helpers { circle, count, possible, straight, two_rests }

test "no more than three nights running, and two rests afterward" {
  rules: List<Rule> = [:run_length(["N"], min: 1, max: 3), two_rests]
  expect possible(straight(".NNN...", rules)) == "DR N N N R R DNR"
  expect possible(straight("N...D", rules)) == "N NR R DR D"
}

test "rests can be owed only after a long run" {
  rules: List<Rule> = [:after_run(["N"], from_length: 3, then: ["R"], count: 2)]
  expect count(straight("NND", rules)) == "1"
  expect count(straight("NNND", rules)) == "0" and count(straight("NNNNRD", rules)) == "0"
}

test "rests are cut off by the end of a straight row, but go on across a join" {
  expect possible(straight("...NR", [two_rests])) == "DNR DNR DNR N R"
  expect possible(circle("...NR", [two_rests])) == "R DNR DNR N R"
}

test "a run that's only long across the join earns its rests" {
  rules: List<Rule> = [:after_run(["N"], from_length: 3, then: ["R"], count: 2)]
  expect possible(circle("NR..DNN", rules)) == "N R R DNR D N N"
  expect possible(circle("NR..DDN", rules)) == "N R DNR DNR D D N"
}

test "a circle of nights never ends, so it owes no rests" {
  expect possible(circle("N.", [two_rests])) == "N N"
}

// Of these four symbols, one is in each group alone, one is in both, and one is in neither.
test "what follows a run, on every short row" {
  rule: Rule =
    :after_run(["a", "b"], from_length: each(0..=4), then: ["b", "c"], count: each(0..=6))
  expect_rule_as_the_model_says(rule, ["a", "b", "c", "d"], longest: 5)
}

test "no rule on what follows a run gives a straight row states that it has no use for" {
  rule: Rule =
    :after_run(["a", "b"], from_length: each(0..=7), then: ["b", "c"], count: each(1..=7))
  expect_few_spare_states(rule, ["a", "b", "c", "d"], length: 6)
}

test "no count of rests gives a short circle many times the states that it has a use for" {
  rule: Rule =
    :after_run(["a", "b"], from_length: each(1..=2), then: ["b", "c"], count: each(1..=9))
  expect_circle_near_the_fewest_states(rule, ["a", "b", "c", "d"], length: 8)
}

test "five jobs that each get at most one block of a year's weeks need few states" {
  jobs: List<Text> = ["a", "b", "c", "d", "e"]
  rules = jobs.map(job => {
    Rule.after_run([job], from_length: 1, then: jobs.filter(other => other != job), count: 52)
  })

  // All that matters is the current job, and which of the other four are done.
  answer = filler.fill(Puzzle { symbols: jobs, known: List.filled(52, none), rules }, 52 * 5 * 16)

  // For each number of jobs, that's their orders times the ways to place the cuts between them.
  expect answer.count.decimal() == "{5 + 20 * 51 + 60 * 1275 + 120 * 20_825 + 120 * 249_900}"
}

test "a circle where some shifts rule out others needs few states" {
  puzzle = circle(".".repeat(52), [
    :after_run(["D"], from_length: 1, then: ["D", "R"], count: 52),
    :after_run(["N"], from_length: 1, then: ["N", "R"], count: 52),
  ])

  // A row has days or nights, and the row of only rests is counted once.
  expect filler.fill(puzzle, max_states: 52 * 50).count == Nat.from_u64(2 * (1 << 52) - 1)
}
