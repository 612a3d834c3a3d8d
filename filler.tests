import ./tests/support/helpers { cells, circle, count, possible, refusal, straight }

// Writes the cheapest completion and its cost.
fn cheapest_with(puzzle: Puzzle, costs: [Cost]) -> Text {
  best = fill(Puzzle { ..puzzle, costs }).cheapest else return "none"
  "{best.symbols.join("")} {best.cost}"
}

test "with no rules, only the known positions are fixed" {
  expect possible(straight("N..R")) == "N DNR DNR R"
  expect count(straight("N..R")) == "9"
}

test "a count can be larger than an Int" {
  expect count(straight(".".repeat(50))) == "717897987691852588770249"
}

test "an empty sequence has one completion" {
  expect count(straight("")) == "1"
  expect count(Puzzle { symbols: [], known: [] }) == "1"
}

test "with no symbols, nothing can fill a position" {
  answer = fill(Puzzle { symbols: [], known: cells("..") })
  expect answer.count.is_zero()
  expect answer.possible.size == 2 and answer.possible.all(symbols => symbols.is_empty())
}

test "repeated and misspelled symbols are refused" {
  expect fill(Puzzle { symbols: ["D", "N", "D"], known: [] }) fails :repeated_symbol("D")
  expect fill(straight("D.X")) fails :unknown_symbol("X")
}

test "each failure says what's wrong" {
  expect refusal(Puzzle { symbols: ["D", "N", "D"], known: [] }) == `the symbol "D" is listed twice`
  expect refusal(straight("D.X")) == `"X" isn't one of the puzzle's symbols`
  expect refusal(straight("..", [:run_length(["N"], min: 5, max: 3)]))
    == "a rule's minimum of 5 is above its maximum of 3"
  expect refusal(Puzzle { ..straight(".."), costs: [Cost { symbol: "D", amount: 1, position: 7 }] })
    == "a cost is for position 7, which is past the sequence's end"
  expect refusal(straight("....", [:total(["N"], min: 1, max: 1)]), max_states: 6)
    == "the rules need more states than max_states, which is 6"
}

test "a total counts the known positions too" {
  expect possible(straight("N.N.", [:total(["N"], min: 0, max: 2)])) == "N DR N DR"
  expect possible(straight("D..R", [:total(["N"], min: 2, max: none)])) == "D N N R"
}

test "a total can be of several symbols" {
  expect count(straight("....", [:total(["D", "N"], min: 3, max: 3)])) == "32"
}

test "rules that can't all be met leave nothing possible, even where a symbol is known" {
  puzzle = straight("D..", [:total(["N"], min: 2, max: none), :total(["R"], min: 1, max: none)])
  expect count(puzzle) == "0"
  expect fill(puzzle).cheapest is none
  expect fill(puzzle).possible.all(symbols => symbols.is_empty())
}

test "a rule with a mistake is refused" {
  expect fill(straight("..", [:total(["n"], min: 0, max: 1)])) fails :unknown_symbol("n")
  expect fill(straight("..", [:never_next(["N"], ["d"])])) fails :unknown_symbol("d")
  expect fill(straight("..", [:after_run(["N"], 1, ["r"], 2)])) fails :unknown_symbol("r")
  expect fill(straight("..", [:total(["N"], min: 2, max: 1)])) fails :min_above_max(2, 1)
}

test "a run can't be too long or too short" {
  rules: List<Rule> = [:run_length(["N"], min: 2, max: 3)]
  expect possible(straight(".NNN.", rules)) == "DR N N N DR"
  expect possible(straight("DN...", rules)) == "D N N DNR DR"
}

test "a run at either end of a straight row has to reach its minimum" {
  rules: List<Rule> = [:run_length(["N"], min: 2, max: none)]
  expect possible(straight(".R.", rules)) == "DR R DR"
}

test "a run's max of 0 bans its symbols, and is refused unless the min is 0 too" {
  puzzle = Puzzle { ..straight("..", [:run_length(["N"], min: 0, max: 0)]), shape: each(Shape.all) }
  expect possible(puzzle) == "DR DR"
  expect count(Puzzle { ..puzzle, known: cells("NN") }) == "0"
  expect fill(Puzzle {
    ..puzzle,
    rules: [:run_length(["N"], min: 1, max: 0)],
  }) fails :min_above_max(1, 0)
}

test "with any other max, a run's min of 0 means the same as 1" {
  max: Size? = each(1, 2, 5, none)
  puzzle = Puzzle { ..straight("....."), shape: each(Shape.all) }
  expect fill(Puzzle { ..puzzle, rules: [:run_length(["N"], min: 0, max)] })
    == fill(Puzzle { ..puzzle, rules: [:run_length(["N"], min: 1, max)] })
}

test "a run can mix the symbols of its group" {
  expect possible(straight("DN.", [:run_length(["D", "N"], min: 1, max: 2)])) == "D N R"
}

test "a run that crosses the join is one run" {
  rules: List<Rule> = [:run_length(["N"], min: 3, max: 3)]
  expect count(circle("NNRRN", rules)) == "1" and count(straight("NNRRN", rules)) == "0"
  expect count(circle("NNNRNNN", rules)) == "0" and count(straight("NNNRNNN", rules)) == "1"
  expect possible(circle("NR....", rules)) == "N R DR DR N N"
}

test "a circle of one symbol is one run, as long as the circle" {
  rules: List<Rule> = [:run_length(["N"], min: 3, max: 4)]
  counts = List.filled_by(5, extra => count(circle("N".repeat(extra + 1), rules)))
  expect counts == ["0", "0", "1", "1", "0"]
}

test "rows with no two nights running are counted by the Fibonacci and Lucas numbers" {
  rules: List<Rule> = [:run_length(["N"], min: 1, max: 1)]
  row = Puzzle { symbols: ["N", "R"], known: cells(".".repeat(100)), rules }
  expect count(row) == "927372692193078999176"
  expect count(Puzzle { ..row, shape: :circular }) == "792070839848372253127"
}

test "a pair of neighbors is only forbidden in its own order" {
  expect possible(straight(".N.", [:never_next(["N"], ["D"])])) == "DNR N NR"
}

test "the ends of a circle are neighbors" {
  rules: List<Rule> = [:never_next(["N"], ["D"])]
  expect possible(straight("D..", rules)) == "D DNR DNR"
  expect possible(circle("D..", rules)) == "D DNR DR"
}

test "in a circle of one position, a symbol is its own neighbor" {
  expect possible(circle(".", [:never_next(["N"], ["N"])])) == "DR"
}

const two_rests: Rule = :after_run(["N"], from_length: 1, then: ["R"], count: 2)

test "no more than three nights running, and two rests afterward" {
  rules: List<Rule> = [:run_length(["N"], min: 1, max: 3), two_rests]
  expect possible(straight(".NNN...", rules)) == "DR N N N R R DNR"
  expect possible(straight("N...D", rules)) == "N NR R DR D"
}

test "rests can be owed only after a long run" {
  rules: List<Rule> = [:after_run(["N"], from_length: 3, then: ["R"], count: 2)]
  expect count(straight("NND", rules)) == "1"
  expect count(straight("NNND", rules)) == "0" and count(straight("NNNNRD", rules)) == "0"
}

test "rests are cut off by the end of a straight row, but go on across a join" {
  expect possible(straight("...NR", [two_rests])) == "DNR DNR DNR N R"
  expect possible(circle("...NR", [two_rests])) == "R DNR DNR N R"
}

test "a run that's only long across the join earns its rests" {
  rules: List<Rule> = [:after_run(["N"], from_length: 3, then: ["R"], count: 2)]
  expect possible(circle("NR..DNN", rules)) == "N R R DNR D N N"
  expect possible(circle("NR..DDN", rules)) == "N R DNR DNR D D N"
}

test "a circle of nights never ends, so it owes no rests" {
  expect possible(circle("N.", [two_rests])) == "N N"
}

test "with no costs, the earliest symbols that fit are used" {
  expect cheapest_with(straight("..NR..", [two_rests]), []) == "DDNRRD 0"
  expect cheapest_with(straight(""), []) == " 0"
}

test "costs add up, and a known position is paid for and kept" {
  costs = [
    Cost { symbol: "D", amount: 5 },
    Cost { symbol: "N", amount: 9 },
    Cost { symbol: "R", amount: 7 },
    Cost { symbol: "D", amount: 3, position: 1 },
  ]

  expect cheapest_with(straight("..N"), costs) == "DRN 21"
}

test "a bargain is passed up if what has to follow it is dear" {
  costs = [Cost { symbol: "N", amount: -3, position: 0 }, Cost { symbol: "R", amount: 2 }]
  rules: List<Rule> = [:run_length(["N"], min: 1, max: 1), two_rests]
  expect cheapest_with(straight("...", rules), costs) == "DDD 0"
  expect cheapest_with(straight("..", rules), costs) == "NR -1"
}

test "the largest and smallest costs add up exactly" {
  costs = [
    Cost { symbol: "D", amount: Int.max_value() },
    Cost { symbol: "N", amount: Int.min_value() },
  ]
  expect cheapest_with(straight("DDD"), costs) == "DDD 27670116110564327421"
  expect cheapest_with(straight("..."), costs) == "NNN -27670116110564327424"
}

test "a cost with a mistake is refused" {
  expect cheapest_with(straight(".."), [Cost { symbol: "d", amount: 1 }]) fails :unknown_symbol("d")
  past_the_end = Cost { symbol: "D", amount: 1, position: 2 }
  expect cheapest_with(straight(".."), [past_the_end]) fails :no_such_position(2)
}

test "a puzzle may use all of max_states, and no more" {
  // Before each position, there have been no nights or one, except before the first.
  puzzle = straight("....", [:total(["N"], min: 1, max: 1)])
  expect fill(puzzle, max_states: 7) == fill(puzzle)
  expect fill(puzzle, max_states: 6) fails TooManyStates { max_states: 6 }
}

test "a puzzle that would need a trillion states is refused early" {
  symbols = List.filled_by(40, number => "{number}")
  rules = symbols.map(symbol => Rule.total([symbol], min: 0, max: 1))
  all_different = Puzzle { symbols, known: List.filled(40, none), rules }
  expect fill(all_different, max_states: 10_000) fails TooManyStates { .. }
}

test "a limit that's loose or nearly decided needs few states" {
  rules: List<Rule> = [
    :total(["N"], min: 0, max: 999),
    :total(["D", "N"], min: 1000, max: none),
    :run_length(["D"], min: 1, max: 1000),
  ]

  // A position has at most five states for the runs of days, and one for a row of only nights.
  answer = fill(circle(".".repeat(1000), rules), max_states: 6000)
  expect answer.count.add(Nat.from_u64(1)) == Nat.from_u64(2).pow(1000)
}

test "five jobs that each get at most one block of a year's weeks need few states" {
  jobs: List<Text> = ["a", "b", "c", "d", "e"]
  rules = jobs.map(job => {
    Rule.after_run([job], from_length: 1, then: jobs.filter(other => other != job), count: 52)
  })

  // All that matters is the current job, and which of the other four are done.
  answer = fill(Puzzle { symbols: jobs, known: List.filled(52, none), rules }, 52 * 5 * 16)

  // For each number of jobs, that's their orders times the ways to place the cuts between them.
  expect answer.count.decimal() == "{5 + 20 * 51 + 60 * 1275 + 120 * 20_825 + 120 * 249_900}"
}

test "a circle that has to use every shift needs few states" {
  puzzle = circle(".".repeat(52), [
    :run_length(["D", "N"], min: 1, max: 51),
    :run_length(["D", "R"], min: 1, max: 51),
    :run_length(["N", "R"], min: 1, max: 51),
  ])

  // That's all the rows, less those that use just two shifts or one.
  lacking = Nat.from_u64(3 * (1 << 52) - 3)
  expect fill(puzzle, max_states: 52 * 50).count.add(lacking) == Nat.from_u64(3).pow(52)
}

test "a circle where some shifts rule out others needs few states" {
  puzzle = circle(".".repeat(52), [
    :after_run(["D"], from_length: 1, then: ["D", "R"], count: 52),
    :after_run(["N"], from_length: 1, then: ["N", "R"], count: 52),
  ])

  // A row has days or nights, and the row of only rests is counted once.
  expect fill(puzzle, max_states: 52 * 50).count == Nat.from_u64(2 * (1 << 52) - 1)
}

test "limits as large as a Size are fine" {
  huge: Size = 1 << 56
  (rule, if_straight, if_circular): (Rule, Str, Str) = each(
    (:run_length(["N"], min: huge, max: huge), "8", "8"),
    (:total(["N"], min: huge, max: none), "0", "0"),
    (:total(["N"], min: 0, max: huge), "27", "27"),
    (:after_run(["N"], from_length: huge, then: [], count: huge), "27", "27"),
    (:after_run(["N"], from_length: 1, then: ["R"], count: huge), "19", "9"),
    (:window_total(["N"], width: huge, min: huge, max: huge), "1", "1"),
    (:window_total(["N"], width: huge, min: 0, max: 2), "26", "8"),
    (:window_total(["N"], width: huge, min: 0, max: huge / 3 + 1), "27", "20"),
    (:window_total(["N"], width: huge, min: 0, max: huge / 3), "27", "8"),
    (:chosen_total(["N"], [0, 2], min: huge, max: huge), "0", "0"),
  )

  expect count(straight("...", [rule])) == if_straight
  expect count(circle("...", [rule])) == if_circular
}
