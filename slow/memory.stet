// Solves one large puzzle, and prints the bytes that README.md's figures allow for it. With no
// name, it lists the puzzles. slow/memory.sh measures what each really takes.
import filler { Puzzle, Rule, Shape, StartCost, TooManyStates }
import ../tests/ward { shifts, ward }

data Sample { name: Text, puzzle: Puzzle, states: Size, is_refused: Bool = false }

fn Sample.new(take name: Text, take puzzle: Puzzle, states: Size) -> Sample {
  Sample { name, puzzle, states }
}

// These are README.md's figures.
fn allowance(puzzle: Puzzle, states: Size) -> Int {
  bytes_a_pair = if puzzle.start_costs.is_empty() { 20 } else { 60 }
  pairs = (states + 10 * puzzle.known.size) * puzzle.symbols.size
  widths = puzzle.rules.map(rule => if rule is :window_total(_, width, _, _) { width } else { 0 })
  pairs * bytes_a_pair + states * 30 * (widths.max() else 0)
}

fn samples() -> List<Sample> {
  total: Rule = :total(shifts, min: 200, max: 220)
  short_runs = List.filled_by(20, n => Rule.run_length(["{n}"], min: 2, max: 5))
  wide_window: Rule = :window_total(["0"], width: 28, min: 0, max: 14)
  fortnights: List<Rule> = [
    :window_total(shifts, width: 14, min: 0, max: 10),
    :window_total(["L"], width: 14, min: 0, max: 4),
    :window_total(["N"], width: 14, min: 0, max: 4),
  ]

  weeks: List<Rule> = [
    :window_total(shifts, width: 7, min: 0, max: 5),
    :window_total(["L"], width: 7, min: 0, max: 2),
  ]

  [
    Sample("200-starts", each_starts(numbered(200, 365, :straight)), 72_801),
    Sample("65-starts", each_starts(numbered(65, 365, :straight)), 23_661),
    Sample("circle-of-starts", each_starts(numbered(20, 365, :circular)), 152_461),
    Sample("long-row-of-starts", each_starts(numbered(9, 20_000, :straight)), 179_992),
    Sample("long-row", numbered(200, 10_000, :straight), 0),
    Sample("short-runs", numbered(20, 365, :circular, short_runs), 3_569_643),
    Sample("ward", ward(365, :circular, [total]), 10_457_282),
    Sample("two-windows-in-a-circle", ward(28, :circular, fortnights[..2]), 26_000_000),
    Sample("three-windows-in-a-circle", ward(28, :circular, fortnights), 66_000_000),
    Sample("two-windows-in-a-month", ward(28, :straight, fortnights[..2]), 300_000),
    Sample("two-windows-in-a-year", ward(364, :straight, fortnights[..2]), 11_000_000),
    Sample("two-weekly-windows", ward(364, :circular, weeks), 7_000_000),
    Sample {
      ..Sample("wide-window", numbered(2, 365, :straight, [wide_window]), 1_050_000),
      is_refused: true,
    },
  ]
}

fn numbered(symbol_count: Size, length: Size, shape: Shape, rules: [Rule] = []) -> Puzzle {
  symbols = List.filled_by(symbol_count, n => "{n}")
  Puzzle { symbols, known: List.filled(length, none), rules, shape }
}

fn each_starts(puzzle: Puzzle) -> Puzzle {
  start_costs = puzzle.symbols.map(symbol => StartCost { symbols: [symbol], amount: 1 })
  Puzzle { ..puzzle, start_costs }
}

fn is_refused(puzzle: Puzzle, max_states: Size) -> Bool {
  _ = filler.fill(puzzle, max_states) catch TooManyStates(_) { return true }
  false
}

fn main() {
  [name] = Env.args() else {
    for sample in samples() { Console.print(sample.name) }
    return
  }

  all = samples()
  sample = all.first_where(each => each.name == "{name}") else panic("no such puzzle")
  if is_refused(sample.puzzle, sample.states) != sample.is_refused {
    panic("this puzzle's states have changed")
  }

  Console.print("{allowance(sample.puzzle, sample.states)}")
}
