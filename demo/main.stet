// Plans a two-week rota that repeats, with a wedding on the first Saturday.
import filler { Cost, Puzzle }

const weekdays = ["Mon", "Tue", "Wed", "Thu", "Fri", "Sat", "Sun"]

fn rota() -> Puzzle {
  var known: List<Text?> = List.filled(14, none)
  known[0] = "night"
  known[5] = "rest"
  known[9] = "day"

  // Working on a weekend costs extra.
  var costs: List<Cost> = [
    Cost { symbol: "day", amount: 100 },
    Cost { symbol: "night", amount: 130 },
  ]
  for position in [5, 6, 12, 13] {
    for symbol in ["day", "night"] { costs.push(Cost { symbol, amount: 50, position }) }
  }

  Puzzle {
    symbols: ["day", "night", "rest"],
    known,
    rules: [
      :run_length(["night"], min: 2, max: 3),
      :after_run(["night"], from_length: 1, then: ["rest"], count: 2),
      :run_length(["day", "night"], min: 2, max: 5),
      :never_next(["day"], ["night"]),
      :total(["night"], min: 3, max: 4),
      :total(["rest"], min: 5, max: 6),
    ],
    shape: :circular,
    costs,
  }
}

fn main() {
  answer = filler.fill(rota())
  cheapest = answer.cheapest else {
    Console.print("No rota obeys the rules.")
    return
  }

  Console.print("{answer.count} rotas obey the rules, and the cheapest costs {cheapest.cost}.")
  Console.print("     cheapest  possible")
  for at, symbol in cheapest.symbols {
    Console.print("{weekdays[at % 7]}  {symbol.pad_end(8)}  {answer.possible[at].join(" ")}")
  }
}
