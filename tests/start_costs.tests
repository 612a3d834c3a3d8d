// Costs for starting a run.
import big { Nat }
import filler { Completion, Cost, Puzzle, Shape, StartCost, TooManyStates }
import ./support/helpers { least_limit, letters, open_row, possible, puzzle_of, summary }
import ./support/model { all_rows, cost_of }

// A row of W and R that has these start costs, and nothing else.
fn paying(row: Str, start_costs: [StartCost], shape: Shape = :straight) -> Puzzle {
  Puzzle { ..puzzle_of("WR", row, [], shape), start_costs }
}

fn start(group: Str, amount: Int) -> StartCost { StartCost { symbols: letters(group), amount } }

// Asks for exactly this much work, which has its own cost at each position.
fn with_quota(puzzle: Puzzle, quota: Size, amounts: [Int]) -> Puzzle {
  costs =
    List.filled_by(amounts.size, at => Cost { symbol: "W", amount: amounts[at], position: at })
  Puzzle { ..puzzle, rules: [:total(["W"], min: quota, max: quota)], costs }
}

test "a dearer start joins up the runs, and leaves the count and the possible symbols" {
  (amount, expected): (Int, Str) = each((1, "20 WRWRWR 6"), (2, "20 RRWWWR 8"))
  puzzle = with_quota(paying("......", [start("W", amount)]), 3, [1, 5, 1, 4, 1, 6])
  expect summary(puzzle) == expected
  expect possible(puzzle) == "WR WR WR WR WR WR"
}

test "known positions pay, start costs add up, and a group may be empty or repeat a symbol" {
  expect summary(paying("WWRWR", [start("W", 10)])) == "1 WWRWR 20"
  expect summary(paying("WWRWR", [start("W", 10), start("WW", 1), start("", 7), start("R", 100)]))
    == "1 WWRWR 222"
}

test "changing symbols within a group is free" {
  costs = [start("EL", 10), start("L", 3)]
  expect summary(Puzzle { ..paying("ELRLE", costs), symbols: ["E", "L", "R"] }) == "1 ELRLE 26"
  expect summary(Puzzle { ..paying("E..L.", costs), symbols: ["E", "L", "R"] }) == "27 EEELE 13"
}

test "a start cost may be negative, or as large as an Int" {
  expect summary(paying("....", [start("W", -2)])) == "16 WWRW -4"
  expect summary(paying("", [start("W", -2)], each(Shape.all))) == "1  0"
  expect summary(paying("WRWRW", [start("W", Int.max_value())])) == "1 WRWRW 27670116110564327421"
}

test "the largest start costs and the smallest costs add up exactly" {
  start_costs = [start("W", Int.max_value()), start("W", Int.max_value()), start("WR", 1)]
  costs = [Cost { symbol: "W", amount: Int.min_value() }]
  expect summary(Puzzle { ..paying("WWWW", start_costs, each(Shape.all)), costs })
    == "1 WWWW -18446744073709551617"
}

test "a start cost joins up a circle's runs" {
  amounts = [0, 4, 0, 3, 2, 1]
  expect summary(with_quota(paying("R.W...", [], :circular), 3, amounts)) == "6 RRWRWW 3"
  expect summary(with_quota(paying("R.W...", [start("W", 5)], :circular), 3, amounts))
    == "6 RRWWWR 10"
}

test "a start cost's unknown symbol is refused, after the other costs' mistakes" {
  puzzle = paying("...", [start("X", 1)])
  expect filler.fill(puzzle) fails :unknown_symbol("X")
  costs = [Cost { symbol: "W", amount: 1, position: 9 }]
  expect filler.fill(Puzzle { ..puzzle, costs }) fails :no_such_position(9)
}

test "a pump starts twice a day, and not 38 times" {
  amounts = List.filled_by(96, at => 37 * at % 23)
  free = with_quota(paying(".".repeat(96), []), 48, amounts)
  restless = filler.fill(free).cheapest else panic("48 of 96 can be chosen")
  expect restless.cost == 247
  expect ("R" + restless.symbols.join("")).count("RW") == 38

  steady = filler.fill(Puzzle { ..free, start_costs: [start("W", 20)] }).cheapest
  expect steady?.cost == 528
  expect steady?.symbols.join("")
    == List.filled_by(96, at => if at is 20..=56 | 66..=76 { "W" } else { "R" }).join("")
}

test "a run that crosses the join pays once" {
  expect summary(paying("WRRW", [start("W", 10)])) == "1 WRRW 20"
  expect summary(paying(each("WRRW", "WWRW", "WRWW"), [start("W", 10)], :circular)).ends_with(" 10")
  expect summary(paying("WRWW", [start("W", Int.min_value())], :circular))
    == "1 WRWW -9223372036854775808"
}

test "the cheapest circle may put its one run across the join" {
  amounts = [1, 3, 9, 9, 2, 1]
  expect summary(with_quota(paying("......", [start("W", 10)]), 3, amounts)) == "20 RRRWWW 22"
  expect summary(with_quota(paying("......", [start("W", 10)], :circular), 3, amounts))
    == "20 WRRRWW 14"
}

test "a run that fills a circle pays once" {
  row: Str = each("W", "WW", "WWWW")
  expect summary(paying(row, [start("W", 10)], :circular)) == "1 {row} 10"
  expect summary(paying("...", [start("W", 10)], :circular)) == "8 RRR 0"
}

test "start costs' states count towards the limit, even with no rules" {
  // The positions of a straight row have 1, 2, 2, 2 and 2, and a circle's have 1, 2, 4, 5 and 5.
  (shape, needed): (Shape, Size) = each((:straight, 9), (:circular, 17))
  puzzle = paying(".....", [start("W", 1)], shape)
  expect filler.fill(puzzle, max_states: needed) == filler.fill(puzzle)
  expect filler.fill(puzzle, max_states: needed - 1) fails TooManyStates { .. }
}

test "a limit that passes the rules can still refuse a start cost" {
  puzzle = with_quota(paying(".....", [start("W", 3)]), 2, [])
  expect least_limit(Puzzle { ..puzzle, start_costs: [] }) == 11
  expect least_limit(puzzle) == 16
  expect summary(puzzle) == "10 WWRRR 3"
}

test "a start cost adds no states once there's no completion" {
  puzzle = with_quota(paying("WW.W.", [start("W", 3)]), 2, [])
  answer = filler.fill(puzzle)
  expect answer.count.is_zero() and answer.cheapest is none
  expect answer.possible.map(symbols => symbols.size) == [0, 0, 0, 0, 0]
  expect least_limit(puzzle) == 4
  expect least_limit(Puzzle { ..puzzle, start_costs: [] }) == 4
}

test "each run pays its start cost once, on every short row" {
  symbols: List<Text> = ["a", "b", "c"]
  start_costs = [
    StartCost { symbols: ["a", "b"], amount: 1 },
    StartCost { symbols: ["a"], amount: 10 },
  ]
  shape = each(Shape.all)
  for row in all_rows(symbols, each(0..=6)) {
    puzzle = Puzzle { symbols, known: row.map(symbol => some(symbol)), shape, start_costs }
    expect filler.fill(puzzle).cheapest == Completion { symbols: row, cost: cost_of(row, puzzle) }
  }
}

test "a thousand start costs on a straight row only need a state for each symbol" {
  symbols = List.filled_by(10, number => "{number}")
  start_costs = List.filled_by(1000, n => StartCost { symbols: [symbols[n % 10]], amount: -1 })
  puzzle = Puzzle { symbols, known: List.filled(20, none), start_costs }
  answer = filler.fill(puzzle, max_states: 20 * 10)
  expect answer.cheapest?.symbols.join("") == "01".repeat(10)
  expect answer.cheapest?.cost == -20 * 100
}

test "a long circle that's paid for each start has as many as will fit" {
  start_costs = [StartCost { symbols: ["N"], amount: -1 }]
  (shape, starts): (Shape, Int) = each((:straight, 5001), (:circular, 5000))
  answer = filler.fill(Puzzle { ..open_row("NR", 10_001, shape, []), start_costs })
  expect answer.cheapest?.cost == -starts
  expect answer.count == Nat.from_u64(2).pow(10_001)
}

// Any of the symbols may be the one that the circle does without.
test "start costs that would need a trillion states in a circle are refused early" {
  symbols = List.filled_by(40, number => "{number}")
  start_costs = symbols.map(left_out => {
    StartCost { symbols: symbols.filter(symbol => symbol != left_out), amount: 1 }
  })

  puzzle = Puzzle { symbols, known: List.filled(40, none), shape: :circular, start_costs }
  expect filler.fill(puzzle, max_states: 10_000) fails filler.TooManyStates { .. }
}
