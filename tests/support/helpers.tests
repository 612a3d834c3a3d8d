// Short ways to write a puzzle, and to write out what the package says about it.
import big { Nat }
import filler { Cost, Puzzle, Rule, Shape }

// The limit that README.md gives as an example.
pub const sample_limit = 10_000_000

pub const two_rests: Rule = :after_run(["N"], from_length: 1, then: ["R"], count: 2)

// Each letter is a symbol.
pub fn letters(word: Str) -> List<Text> { word.char_list().map(letter => "{letter}") }

// Reads a row such as "N..R", where each letter is a symbol and a dot is still to be filled.
pub fn cells(row: Str) -> List<Text?> {
  letters(row).map(letter => if letter == "." { none } else { some(letter) })
}

pub fn puzzle_of(symbols: Str, row: Str, rules: [Rule] = [], shape: Shape = :straight) -> Puzzle {
  Puzzle { symbols: letters(symbols), known: cells(row), rules, shape }
}

pub fn open_row(symbols: Str, length: Size, shape: Shape, rules: [Rule]) -> Puzzle {
  puzzle_of(symbols, ".".repeat(length), rules, shape)
}

// A straight row of days, nights and rests.
pub fn straight(row: Str, rules: [Rule] = []) -> Puzzle { puzzle_of("DNR", row, rules) }

// A circle of days, nights and rests.
pub fn circle(row: Str, rules: [Rule]) -> Puzzle { puzzle_of("DNR", row, rules, :circular) }

// A row of work, which is preferred, and rests.
pub fn work(row: Str, rules: [Rule], shape: Shape = :straight) -> Puzzle {
  Puzzle { ..puzzle_of("WR", row, rules, shape), costs: [Cost { symbol: "W", amount: -1 }] }
}

pub fn count(puzzle: Puzzle, max_states: Size? = none) -> Text {
  filler.fill(puzzle, max_states).count.decimal()
}

// Writes the possible symbols as a word for each position.
pub fn possible(puzzle: Puzzle) -> Text {
  filler.fill(puzzle).possible.map(symbols => symbols.join("")).join(" ")
}

// Writes the count, the cheapest completion and its cost.
pub fn summary(puzzle: Puzzle) -> Text {
  answer = filler.fill(puzzle)
  best = answer.cheapest else return "{answer.count}"
  "{answer.count} {best.symbols.join("")} {best.cost}"
}

// Writes what a caller would print if the puzzle were refused.
pub fn refusal(puzzle: Puzzle, max_states: Size? = none) -> Text {
  _ = filler.fill(puzzle, max_states) catch e { return "{e}" }
  "accepted"
}

// Finds the least max_states at which the package answers. This knows nothing of how it works.
pub fn least_limit(puzzle: Puzzle) -> Size {
  var low: Size = 0, high: Size = 100_000
  expect filler.fill(puzzle, high) succeeds
  while low < high {
    middle = (low + high) / 2
    _ = filler.fill(puzzle, middle) catch filler.TooManyStates(_) {
      low = middle + 1
      continue
    }

    high = middle
  }

  low
}

// The number of ways to choose k things out of n.
pub fn choose(n: u64, k: u64) -> Nat {
  var ways = Nat.from_u64(1)
  for i in 0..k {
    division =
      ways.mul(Nat.from_u64(n - i)).div_rem(Nat.from_u64(i + 1)) else panic("i + 1 isn't 0")
    ways = division.quotient
  }

  ways
}
