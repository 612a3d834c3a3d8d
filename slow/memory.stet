// Solves one large puzzle, and prints the bytes that README.md's figures allow for it. With no
// name, it lists the puzzles. slow/memory.sh measures what each really takes.
import filler { Puzzle, StartCost }

data Sample { name: Text, puzzle: Puzzle, states: Size }

// These are README.md's figures.
fn allowance(puzzle: Puzzle, states: Size) -> Int {
  bytes_a_pair = if puzzle.start_costs.is_empty() { 12 } else { 24 }
  states * puzzle.symbols.size * bytes_a_pair
}

fn samples() -> List<Sample> {
  [
    Sample {
      name: "200-starts",
      puzzle: each_starts(numbered(200, 365, :straight)),
      states: 72_801,
    },
  ]
}

fn numbered(symbol_count: Size, length: Size, shape: filler.Shape) -> Puzzle {
  Puzzle {
    symbols: List.filled_by(symbol_count, n => "{n}"),
    known: List.filled(length, none),
    shape,
  }
}

fn each_starts(puzzle: Puzzle) -> Puzzle {
  start_costs = puzzle.symbols.map(symbol => StartCost { symbols: [symbol], amount: 1 })
  Puzzle { ..puzzle, start_costs }
}

fn main() {
  [name] = Env.args() else {
    for sample in samples() { Console.print(sample.name) }
    return
  }

  all = samples()
  sample = all.first_where(each => each.name == "{name}") else panic("no such puzzle")
  _ = filler.fill(sample.puzzle, max_states: sample.states)
  Console.print("{allowance(sample.puzzle, sample.states)}")
}
