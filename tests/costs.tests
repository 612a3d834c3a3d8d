// Costs for using a symbol, and the choice of the cheapest completion.
import filler { Cost, Puzzle, Rule }
import ./support/helpers { straight, two_rests }

// Writes the cheapest completion and its cost.
fn cheapest_with(puzzle: Puzzle, costs: [Cost]) -> Text {
  best = filler.fill(Puzzle { ..puzzle, costs }).cheapest else return "none"
  "{best.symbols.join("")} {best.cost}"
}

test "with no costs, the earliest symbols that fit are used" {
  expect cheapest_with(straight("..NR..", [two_rests]), []) == "DDNRRD 0"
  expect cheapest_with(straight(""), []) == " 0"
}

test "costs add up, and a known position is paid for and kept" {
  costs = [
    Cost { symbol: "D", amount: 5 },
    Cost { symbol: "N", amount: 9 },
    Cost { symbol: "R", amount: 7 },
    Cost { symbol: "D", amount: 3, position: 1 },
  ]

  expect cheapest_with(straight("..N"), costs) == "DRN 21"
}

test "a bargain is passed up if what has to follow it is dear" {
  costs = [Cost { symbol: "N", amount: -3, position: 0 }, Cost { symbol: "R", amount: 2 }]
  rules: List<Rule> = [:run_length(["N"], min: 1, max: 1), two_rests]
  expect cheapest_with(straight("...", rules), costs) == "DDD 0"
  expect cheapest_with(straight("..", rules), costs) == "NR -1"
}

test "the largest and smallest costs add up exactly" {
  costs = [
    Cost { symbol: "D", amount: Int.max_value() },
    Cost { symbol: "N", amount: Int.min_value() },
  ]
  expect cheapest_with(straight("DDD"), costs) == "DDD 27670116110564327421"
  expect cheapest_with(straight("..."), costs) == "NNN -27670116110564327424"
}

test "a cost with a mistake is refused" {
  expect cheapest_with(straight(".."), [Cost { symbol: "d", amount: 1 }]) fails :unknown_symbol("d")
  past_the_end = Cost { symbol: "D", amount: 1, position: 2 }
  expect cheapest_with(straight(".."), [past_the_end]) fails :no_such_position(2)
}
