// Compares the package with a model that tries every row. The model is written from the words of
// SPEC.md and NOTES.md, and calls nothing of the package's.
import filler { Puzzle, Rule }
import random

fn all_rows(symbols: [Text], length: Size) -> List<List<Text>> {
  var rows: List<List<Text>> = [[]]
  for _ in 0..length {
    rows = rows.flat_map(row => symbols.map(symbol => row + [symbol]))
  }

  rows
}

fn is_within(number: Int, min: Size, max: Size?) -> Bool {
  number >= min and (max is not some(most) or number <= most)
}

fn obeys(row: [Text], rule: Rule) -> Bool {
  match rule {
    :total(symbols, min, max) => is_within(row.count(symbol => symbols.has(symbol)), min, max)
  }
}

fn is_valid(row: [Text], puzzle: Puzzle) -> Bool {
  (every at, cell in puzzle.known { cell is none or cell == row[at] })
    and puzzle.rules.all(rule => obeys(row, rule))
}

// Returns the number of completions.
fn expect_as_the_model_says(puzzle: Puzzle) -> Size {
  valid = all_rows(puzzle.symbols, puzzle.known.size).filter(row => is_valid(row, puzzle))
  answer = filler.fill(puzzle)
  expect answer.count.decimal() == "{valid.size}"
  expect answer.possible == List.filled_by(puzzle.known.size, at => {
    puzzle.symbols.filter(symbol => valid.any(row => row[at] == symbol))
  })

  valid.size
}

fn random_group(edit rng: random.Rng, symbols: [Text]) -> List<Text> {
  symbols.filter(_ => rng.below(2) == 0)
}

// Its numbers go a little past the length of the row.
fn random_rule(edit rng: random.Rng, symbols: [Text], length: Size) -> Rule {
  group = random_group(edit rng, symbols)
  min = rng.below(if rng.below(4) == 0 { length + 3 } else { 3 })
  max: Size? = if rng.below(3) == 0 { none } else { min + rng.below(length + 2) }
  :total(group, min, max)
}

fn random_puzzle(seed: u64) -> Puzzle {
  var rng = random.new(seed)
  all_symbols: List<Text> = ["c", "a", "d", "b"]
  symbols = all_symbols.first_items(1 + rng.below(4))
  length = rng.below(if symbols.size <= 2 { 10 } else { 10 - symbols.size })
  Puzzle {
    symbols,
    known: List.filled_by(length, _ => if rng.below(5) == 0 { rng.choice(symbols) } else { none }),
    rules: List.filled_by(rng.below(5), _ => random_rule(edit rng, symbols, length)),
  }
}

test "a random puzzle gets the model's answer" (seed: u64) {
  _ = expect_as_the_model_says(random_puzzle(seed))
}

test "a fixed batch of puzzles gets the model's answers, and many of them have a real choice" {
  counts = List.filled_by(1000, seed => expect_as_the_model_says(random_puzzle(u64(seed))))
  expect counts.count(count => count > 1) > 250
  expect counts.count(count => count == 0) > 100
}
