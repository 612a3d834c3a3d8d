// README.md's examples. slow/importer.sh also runs them, just as they're written there.
import filler { Cost, Puzzle, StartCost }
import ./support/checks { expect_threshold_as_the_model_says }
import ./support/helpers { summary }

test "the first example in README.md needs the states that it says" {
  puzzle = Puzzle {
    symbols: ["day", "night", "rest"],
    known: ["night", none, none, none, "day"],
    rules: [
      :run_length(["night"], min: 1, max: 3),
      :after_run(["night"], from_length: 1, then: ["rest"], count: 2),
    ],
  }

  expect expect_threshold_as_the_model_says(puzzle) == 10
}

test "the second example in README.md gives what it says" {
  answer = filler.fill(Puzzle {
    symbols: ["W", "R"],
    known: List.filled(14, none),
    rules: [
      :window_total(["W"], width: 7, min: 0, max: 5),
      :chosen_total(["W"], positions: [5, 6, 12, 13], min: 0, max: 2),
      :chosen_total(["W"], positions: [2], min: 0, max: 0),
    ],
    shape: :circular,
    costs: [Cost { symbol: "W", amount: -1 }],
  })

  expect answer.count.decimal() == "4879"
  expect answer.cheapest?.symbols.join("") == "WWRWWWRWWRWWWR"
}

test "the third example in README.md gives what it says" {
  tariff = [1, 5, 1, 4, 1, 6]
  puzzle = Puzzle {
    symbols: ["on", "off"],
    known: List.filled(6, none),
    rules: [:total(["on"], min: 3, max: 3)],
    costs: List.filled_by(6, hour => Cost { symbol: "on", amount: tariff[hour], position: hour }),
    start_costs: [StartCost { symbols: ["on"], amount: 2 }],
  }

  expect summary(puzzle) == "20 offoffonononoff 8"
  expect summary(Puzzle { ..puzzle, start_costs: [] }) == "20 onoffonoffonoff 3"
}
