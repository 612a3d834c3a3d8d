import ./tests/support/helpers { cells, circle, count, possible, straight }

test "with no rules, only the known positions are fixed" {
  expect possible(straight("N..R")) == "N DNR DNR R"
  expect count(straight("N..R")) == "9"
}

test "a count can be larger than an Int" {
  expect count(straight(".".repeat(50))) == "717897987691852588770249"
}

test "an empty sequence has one completion" {
  expect count(straight("")) == "1"
  expect count(Puzzle { symbols: [], known: [] }) == "1"
}

test "with no symbols, nothing can fill a position" {
  answer = fill(Puzzle { symbols: [], known: cells("..") })
  expect answer.count.is_zero()
  expect answer.possible.size == 2 and answer.possible.all(symbols => symbols.is_empty())
}

test "rules that can't all be met leave nothing possible, even where a symbol is known" {
  puzzle = straight("D..", [:total(["N"], min: 2, max: none), :total(["R"], min: 1, max: none)])
  expect count(puzzle) == "0"
  expect fill(puzzle).cheapest is none
  expect fill(puzzle).possible.all(symbols => symbols.is_empty())
}

test "limits as large as a Size are fine" {
  huge: Size = 1 << 56
  (rule, if_straight, if_circular): (Rule, Str, Str) = each(
    (:run_length(["N"], min: huge, max: huge), "8", "8"),
    (:total(["N"], min: huge, max: none), "0", "0"),
    (:total(["N"], min: 0, max: huge), "27", "27"),
    (:after_run(["N"], from_length: huge, then: [], count: huge), "27", "27"),
    (:after_run(["N"], from_length: 1, then: ["R"], count: huge), "19", "9"),
    (:window_total(["N"], width: huge, min: huge, max: huge), "1", "1"),
    (:window_total(["N"], width: huge, min: 0, max: 2), "26", "8"),
    (:window_total(["N"], width: huge, min: 0, max: huge / 3 + 1), "27", "20"),
    (:window_total(["N"], width: huge, min: 0, max: huge / 3), "27", "8"),
    (:chosen_total(["N"], [0, 2], min: huge, max: huge), "0", "0"),
  )

  expect count(straight("...", [rule])) == if_straight
  expect count(circle("...", [rule])) == if_circular
}
