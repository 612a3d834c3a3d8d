import ./tests/support/helpers { cells, circle, count, possible, refusal, straight, two_rests }

// Writes the cheapest completion and its cost.
fn cheapest_with(puzzle: Puzzle, costs: [Cost]) -> Text {
  best = fill(Puzzle { ..puzzle, costs }).cheapest else return "none"
  "{best.symbols.join("")} {best.cost}"
}

test "with no rules, only the known positions are fixed" {
  expect possible(straight("N..R")) == "N DNR DNR R"
  expect count(straight("N..R")) == "9"
}

test "a count can be larger than an Int" {
  expect count(straight(".".repeat(50))) == "717897987691852588770249"
}

test "an empty sequence has one completion" {
  expect count(straight("")) == "1"
  expect count(Puzzle { symbols: [], known: [] }) == "1"
}

test "with no symbols, nothing can fill a position" {
  answer = fill(Puzzle { symbols: [], known: cells("..") })
  expect answer.count.is_zero()
  expect answer.possible.size == 2 and answer.possible.all(symbols => symbols.is_empty())
}

test "repeated and misspelled symbols are refused" {
  expect fill(Puzzle { symbols: ["D", "N", "D"], known: [] }) fails :repeated_symbol("D")
  expect fill(straight("D.X")) fails :unknown_symbol("X")
}

test "each failure says what's wrong" {
  expect refusal(Puzzle { symbols: ["D", "N", "D"], known: [] }) == `the symbol "D" is listed twice`
  expect refusal(straight("D.X")) == `"X" isn't one of the puzzle's symbols`
  expect refusal(straight("..", [:run_length(["N"], min: 5, max: 3)]))
    == "a rule's minimum of 5 is above its maximum of 3"
  expect refusal(Puzzle { ..straight(".."), costs: [Cost { symbol: "D", amount: 1, position: 7 }] })
    == "a cost is for position 7, which is past the sequence's end"
  expect refusal(straight("....", [:total(["N"], min: 1, max: 1)]), max_states: 6)
    == "the rules need more states than max_states, which is 6"
}

test "rules that can't all be met leave nothing possible, even where a symbol is known" {
  puzzle = straight("D..", [:total(["N"], min: 2, max: none), :total(["R"], min: 1, max: none)])
  expect count(puzzle) == "0"
  expect fill(puzzle).cheapest is none
  expect fill(puzzle).possible.all(symbols => symbols.is_empty())
}

test "a rule with a mistake is refused" {
  expect fill(straight("..", [:total(["n"], min: 0, max: 1)])) fails :unknown_symbol("n")
  expect fill(straight("..", [:never_next(["N"], ["d"])])) fails :unknown_symbol("d")
  expect fill(straight("..", [:after_run(["N"], 1, ["r"], 2)])) fails :unknown_symbol("r")
  expect fill(straight("..", [:total(["N"], min: 2, max: 1)])) fails :min_above_max(2, 1)
}

test "with no costs, the earliest symbols that fit are used" {
  expect cheapest_with(straight("..NR..", [two_rests]), []) == "DDNRRD 0"
  expect cheapest_with(straight(""), []) == " 0"
}

test "costs add up, and a known position is paid for and kept" {
  costs = [
    Cost { symbol: "D", amount: 5 },
    Cost { symbol: "N", amount: 9 },
    Cost { symbol: "R", amount: 7 },
    Cost { symbol: "D", amount: 3, position: 1 },
  ]

  expect cheapest_with(straight("..N"), costs) == "DRN 21"
}

test "a bargain is passed up if what has to follow it is dear" {
  costs = [Cost { symbol: "N", amount: -3, position: 0 }, Cost { symbol: "R", amount: 2 }]
  rules: List<Rule> = [:run_length(["N"], min: 1, max: 1), two_rests]
  expect cheapest_with(straight("...", rules), costs) == "DDD 0"
  expect cheapest_with(straight("..", rules), costs) == "NR -1"
}

test "the largest and smallest costs add up exactly" {
  costs = [
    Cost { symbol: "D", amount: Int.max_value() },
    Cost { symbol: "N", amount: Int.min_value() },
  ]
  expect cheapest_with(straight("DDD"), costs) == "DDD 27670116110564327421"
  expect cheapest_with(straight("..."), costs) == "NNN -27670116110564327424"
}

test "a cost with a mistake is refused" {
  expect cheapest_with(straight(".."), [Cost { symbol: "d", amount: 1 }]) fails :unknown_symbol("d")
  past_the_end = Cost { symbol: "D", amount: 1, position: 2 }
  expect cheapest_with(straight(".."), [past_the_end]) fails :no_such_position(2)
}

test "a puzzle may use all of max_states, and no more" {
  // Before each position, there have been no nights or one, except before the first.
  puzzle = straight("....", [:total(["N"], min: 1, max: 1)])
  expect fill(puzzle, max_states: 7) == fill(puzzle)
  expect fill(puzzle, max_states: 6) fails TooManyStates { max_states: 6 }
}

test "a puzzle that would need a trillion states is refused early" {
  symbols = List.filled_by(40, number => "{number}")
  rules = symbols.map(symbol => Rule.total([symbol], min: 0, max: 1))
  all_different = Puzzle { symbols, known: List.filled(40, none), rules }
  expect fill(all_different, max_states: 10_000) fails TooManyStates { .. }
}

test "a limit that's loose or nearly decided needs few states" {
  rules: List<Rule> = [
    :total(["N"], min: 0, max: 999),
    :total(["D", "N"], min: 1000, max: none),
    :run_length(["D"], min: 1, max: 1000),
  ]

  // A position has at most five states for the runs of days, and one for a row of only nights.
  answer = fill(circle(".".repeat(1000), rules), max_states: 6000)
  expect answer.count.add(Nat.from_u64(1)) == Nat.from_u64(2).pow(1000)
}

test "limits as large as a Size are fine" {
  huge: Size = 1 << 56
  (rule, if_straight, if_circular): (Rule, Str, Str) = each(
    (:run_length(["N"], min: huge, max: huge), "8", "8"),
    (:total(["N"], min: huge, max: none), "0", "0"),
    (:total(["N"], min: 0, max: huge), "27", "27"),
    (:after_run(["N"], from_length: huge, then: [], count: huge), "27", "27"),
    (:after_run(["N"], from_length: 1, then: ["R"], count: huge), "19", "9"),
    (:window_total(["N"], width: huge, min: huge, max: huge), "1", "1"),
    (:window_total(["N"], width: huge, min: 0, max: 2), "26", "8"),
    (:window_total(["N"], width: huge, min: 0, max: huge / 3 + 1), "27", "20"),
    (:window_total(["N"], width: huge, min: 0, max: huge / 3), "27", "8"),
    (:chosen_total(["N"], [0, 2], min: huge, max: huge), "0", "0"),
  )

  expect count(straight("...", [rule])) == if_straight
  expect count(circle("...", [rule])) == if_circular
}
