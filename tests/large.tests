// Puzzles that are far too large for the model, and whose answers are known from a formula.
import big { Nat }
import filler { Cost, Puzzle }

fn choose(n: u64, k: u64) -> Nat {
  var ways = Nat.from_u64(1)
  for i in 0..k {
    division =
      ways.mul(Nat.from_u64(n - i)).div_rem(Nat.from_u64(i + 1)) else panic("i + 1 isn't 0")
    ways = division.quotient
  }

  ways
}

test "a circular year with 100 lone nights" {
  answer = filler.fill(Puzzle {
    symbols: ["N", "R"],
    known: List.filled(365, none),
    rules: [:total(["N"], min: 100, max: 100), :run_length(["N"], min: 1, max: 1)],
    shape: :circular,
    costs: List.filled_by(365, position => Cost { symbol: "N", amount: -position, position }),
  })

  // The first day is a rest or a night. The cheapest takes every other day, back from the last.
  expect answer.count == choose(265, 100).add(choose(264, 99))
  expect answer.cheapest?.cost == -26_500
}

test "three known positions fix a strict rota all the way round a long circle" {
  var known: List<Text?> = List.filled(50_000, none)
  known[49_999] = "N"
  known[2] = "R"
  known[1] = "N"
  answer = filler.fill(Puzzle {
    symbols: ["N", "R"],
    known,
    rules: [:run_length(["N"], min: 3, max: 3), :run_length(["R"], min: 2, max: 2)],
    shape: :circular,
  })

  expect answer.count == Nat.from_u64(1)
  expect every at, symbols in answer.possible {
    symbols == [if at % 5 is 2 | 3 { "R" } else { "N" }]
  }
}

test "twelve symbols that are each used once" {
  symbols = List.filled_by(12, number => "{number}")
  rules = symbols.map(symbol => filler.Rule.total([symbol], min: 1, max: 1))
  answer = filler.fill(Puzzle { symbols, known: List.filled(12, none), rules })
  expect answer.count == Nat.from_u64(479_001_600)
}
