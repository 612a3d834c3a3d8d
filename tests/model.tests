// Compares the package with a model that tries every row. The model is written from the words of
// SPEC.md and NOTES.md, and calls nothing of the package's.
import filler { Completion, Cost, Puzzle, Rule, Shape }
import random

// They come in dictionary order, by the order of the symbols.
fn all_rows(symbols: [Text], length: Size) -> List<List<Text>> {
  var rows: List<List<Text>> = [[]]
  for _ in 0..length {
    rows = rows.flat_map(row => symbols.map(symbol => row + [symbol]))
  }

  rows
}

fn is_within(number: Int, min: Size, max: Size?) -> Bool {
  number >= min and (max is not some(most) or number <= most)
}

data Run { last: Size, length: Size }

fn runs(row: [Text], group: [Text], shape: Shape) -> List<Run> {
  var found = List<Run>(), length = 0
  for at, symbol in row {
    length = if group.has(symbol) { length + 1 } else { 0 }
    is_last = at == row.size - 1 or not group.has(row[at + 1])
    if length > 0 and is_last { found.push(Run { last: at, length }) }
  }

  if shape is :circular and found.size > 1 and group.has(row[0]) and group.has(row[row.size - 1]) {
    found[0].length += found.remove(found.size - 1).length
  }

  found
}

// The symbols that come after a position, up to `count` of them.
fn symbols_after(row: [Text], at: Size, count: Size, shape: Shape) -> List<Text> {
  match shape {
    :straight => row[at + 1..].first_items(count)
    :circular => List.filled_by(count, step => row[(at + 1 + step) % row.size])
  }
}

fn obeys(row: [Text], rule: Rule, shape: Shape) -> Bool {
  match rule {
    :run_length(symbols, min, max) =>
      runs(row, symbols, shape).all(run => is_within(run.length, min, max))
    :after_run(symbols, from_length, then, count) => runs(row, symbols, shape).all(run => {
      ends = run.length < row.size
      is_paid = symbols_after(row, run.last, count, shape).all(symbol => then.has(symbol))
      is_paid or not ends or run.length < from_length
    })
    :never_next(first, second) => every at, symbol in row {
      not (first.has(symbol) and symbols_after(row, at, 1, shape).any(next => second.has(next)))
    }
    :total(symbols, min, max) => is_within(row.count(symbol => symbols.has(symbol)), min, max)
  }
}

fn is_valid(row: [Text], puzzle: Puzzle) -> Bool {
  (every at, cell in puzzle.known { cell is none or cell == row[at] })
    and puzzle.rules.all(rule => obeys(row, rule, puzzle.shape))
}

fn cost_of(row: [Text], costs: [Cost]) -> Int {
  costs.sum(cost => {
    charged = if cost.position is some(at) { row[at..=at] } else { row }
    cost.amount * charged.count(symbol => symbol == cost.symbol)
  })
}

fn first_cheapest(rows: [List<Text>], costs: [Cost]) -> Completion? {
  least = try rows.map(row => cost_of(row, costs)).min()
  Completion { symbols: try rows.first_where(row => cost_of(row, costs) == least), cost: least }
}

// Returns the number of completions.
fn expect_as_the_model_says(puzzle: Puzzle) -> Size {
  valid = all_rows(puzzle.symbols, puzzle.known.size).filter(row => is_valid(row, puzzle))
  answer = filler.fill(puzzle)
  expect answer.cheapest == first_cheapest(valid, puzzle.costs)
  expect answer.count.decimal() == "{valid.size}"
  expect answer.possible == List.filled_by(puzzle.known.size, at => {
    puzzle.symbols.filter(symbol => valid.any(row => row[at] == symbol))
  })

  valid.size
}

fn random_group(edit rng: random.Rng, symbols: [Text]) -> List<Text> {
  symbols.filter(_ => rng.below(2) == 0)
}

// Its numbers go a little past the length of the row.
fn random_rule(edit rng: random.Rng, symbols: [Text], length: Size) -> Rule {
  group = random_group(edit rng, symbols)
  min = rng.below(if rng.below(4) == 0 { length + 3 } else { 3 })
  max: Size? = if rng.below(3) == 0 { none } else { min + rng.below(length + 2) }
  match rng.below(4) {
    0 => :run_length(group, min, max)
    1 => :never_next(group, random_group(edit rng, symbols))
    2 => :after_run(group, min, random_group(edit rng, symbols), rng.below(length + 3))
    else => :total(group, min, max)
  }
}

// The amounts are small, so that there are ties.
fn random_cost(edit rng: random.Rng, symbols: [Text], length: Size) -> Cost {
  Cost {
    symbol: symbols[rng.below(symbols.size)],
    amount: rng.below(9) - 4,
    position: if length > 0 and rng.below(4) > 0 { rng.below(length) } else { none },
  }
}

fn random_puzzle(seed: u64) -> Puzzle {
  var rng = random.new(seed)
  all_symbols: List<Text> = ["c", "a", "d", "b"]
  symbols = all_symbols.first_items(1 + rng.below(4))
  length = rng.below(if symbols.size <= 2 { 10 } else { 10 - symbols.size })
  Puzzle {
    symbols,
    known: List.filled_by(length, _ => if rng.below(5) == 0 { rng.choice(symbols) } else { none }),
    rules: List.filled_by(rng.below(5), _ => random_rule(edit rng, symbols, length)),
    shape: if rng.below(2) == 0 { :straight } else { :circular },
    costs: List.filled_by(rng.below(12), _ => random_cost(edit rng, symbols, length)),
  }
}

test "a random puzzle gets the model's answer" (seed: u64) {
  _ = expect_as_the_model_says(random_puzzle(seed))
}

test "a fixed batch of puzzles gets the model's answers, and many of them have a real choice" {
  counts = List.filled_by(1000, seed => expect_as_the_model_says(random_puzzle(u64(seed))))
  expect counts.count(count => count > 1) > 250
  expect counts.count(count => count == 0) > 100
}

// Tries a rule by itself on each whole row, so that a slip can't hide among a row's neighbors.
fn expect_rule_as_the_model_says(rule: Rule, symbols: [Text], longest: Size) {
  for shape in Shape.all {
    for length in 0..=longest {
      for row in all_rows(symbols, length) {
        puzzle = Puzzle { symbols, known: row.map(symbol => some(symbol)), rules: [rule], shape }
        expect filler.fill(puzzle).count.is_zero() != obeys(row, rule, shape)
      }
    }
  }
}

test "every small limit on runs and totals, on every short row" {
  min = each(0..=4)
  max: Size? = if each(true, false) { none } else { min + each(0..=3) }
  rule: Rule = each(:run_length(["a"], min, max), :total(["a"], min, max))
  expect_rule_as_the_model_says(rule, ["a", "b"], longest: 7)
}

// Of these four symbols, one is in each group alone, one is in both, and one is in neither.
test "forbidden neighbors, on every short row" {
  expect_rule_as_the_model_says(
    :never_next(["a", "b"], ["b", "c"]),
    ["a", "b", "c", "d"],
    longest: 5,
  )
}

test "what follows a run, on every short row" {
  rule: Rule =
    :after_run(["a", "b"], from_length: each(0..=4), then: ["b", "c"], count: each(0..=6))
  expect_rule_as_the_model_says(rule, ["a", "b", "c", "d"], longest: 5)
}
