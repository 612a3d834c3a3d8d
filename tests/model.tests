// Compares the package with a model that tries every row. The model is written from the words of
// SPEC.md and NOTES.md, and calls nothing of the package's.
import filler { Completion, Cost, Mistake, Puzzle, Rule, Shape, StartCost }
import random

// They come in dictionary order, by the order of the symbols.
pub fn all_rows(symbols: [Text], length: Size) -> List<List<Text>> {
  var rows: List<List<Text>> = [[]]
  for _ in 0..length {
    rows = rows.flat_map(row => symbols.map(symbol => row + [symbol]))
  }

  rows
}

fn is_within(number: Int, min: Size, max: Size?) -> Bool {
  number >= min and (max is not some(most) or number <= most)
}

pub data Run { last: Size, length: Size }

pub fn runs(row: [Text], group: [Text], shape: Shape) -> List<Run> {
  var found = List<Run>(), length = 0
  for at, symbol in row {
    length = if group.has(symbol) { length + 1 } else { 0 }
    is_last = at == row.size - 1 or not group.has(row[at + 1])
    if length > 0 and is_last { found.push(Run { last: at, length }) }
  }

  if shape is :circular and found.size > 1 and group.has(row[0]) and group.has(row[row.size - 1]) {
    found[0].length += found.remove(found.size - 1).length
  }

  found
}

// The symbols that come after a position, up to `count` of them.
fn symbols_after(row: [Text], at: Size, count: Size, shape: Shape) -> List<Text> {
  match shape {
    :straight => row[at + 1..].first_items(count)
    :circular => List.filled_by(count, step => row[(at + 1 + step) % row.size])
  }
}

fn stretches_fit(
  row: [Text],
  group: [Text],
  width: Size,
  min: Size,
  max: Size?,
  shape: Shape,
) -> Bool {
  if row.is_empty() { return true }
  found = row.map(symbol => Int(group.has(symbol)))
  if shape is :straight and row.size < width {
    return any added in 0..=width - row.size { is_within(found.sum() + added, min, max) }
  }

  starts = if shape is :circular { row.size } else { row.size - width + 1 }
  every start in 0..starts {
    is_within(List.filled_by(width, step => found[(start + step) % row.size]).sum(), min, max)
  }
}

pub fn obeys(row: [Text], rule: Rule, shape: Shape) -> Bool {
  match rule {
    :run_length(symbols, min, max) =>
      runs(row, symbols, shape).all(run => is_within(run.length, min, max))
    :after_run(symbols, from_length, then, count) => runs(row, symbols, shape).all(run => {
      ends = run.length < row.size
      is_paid = symbols_after(row, run.last, count, shape).all(symbol => then.has(symbol))
      is_paid or not ends or run.length < from_length
    })
    :never_next(first, second) => every at, symbol in row {
      not (first.has(symbol) and symbols_after(row, at, 1, shape).any(next => second.has(next)))
    }
    :total(symbols, min, max) => is_within(row.count(symbol => symbols.has(symbol)), min, max)
    :window_total(symbols, width, min, max) => stretches_fit(row, symbols, width, min, max, shape)
    :chosen_total(symbols, positions, min, max) =>
      is_within(Set.of(positions).count(at => symbols.has(row[at])), min, max)
  }
}

pub fn is_valid(row: [Text], puzzle: Puzzle) -> Bool {
  (every at, cell in puzzle.known { cell is none or cell == row[at] })
    and puzzle.rules.all(rule => obeys(row, rule, puzzle.shape))
}

fn cost_of(row: [Text], puzzle: Puzzle) -> Int {
  for_starts =
    puzzle.start_costs.sum(cost => cost.amount * runs(row, cost.symbols, puzzle.shape).size)
  for_starts + puzzle.costs.sum(cost => {
    charged = if cost.position is some(at) { row[at..=at] } else { row }
    cost.amount * charged.count(symbol => symbol == cost.symbol)
  })
}

fn first_cheapest(rows: [List<Text>], puzzle: Puzzle) -> Completion? {
  least = try rows.map(row => cost_of(row, puzzle)).min()
  Completion { symbols: try rows.first_where(row => cost_of(row, puzzle) == least), cost: least }
}

// Returns the number of completions.
fn expect_as_the_model_says(puzzle: Puzzle) -> Size {
  valid = all_rows(puzzle.symbols, puzzle.known.size).filter(row => is_valid(row, puzzle))
  answer = filler.fill(puzzle)
  expect answer.cheapest == first_cheapest(valid, puzzle)
  expect answer.count.decimal() == "{valid.size}"
  expect answer.possible == List.filled_by(puzzle.known.size, at => {
    puzzle.symbols.filter(symbol => valid.any(row => row[at] == symbol))
  })

  valid.size
}

// It's in any order, and may name a symbol twice.
pub fn random_group(edit rng: random.Rng, symbols: [Text]) -> List<Text> {
  var group = symbols.filter(_ => rng.below(2) == 0)
  if rng.below(4) == 0 and rng.choice(group) is some(again) { group.push(again) }
  rng.shuffle(edit group)
  group
}

// They're in any order, and may repeat.
fn random_positions(edit rng: random.Rng, length: Size) -> List<Size> {
  List.filled_by(rng.below(2 * length + 1), _ => rng.below(length))
}

// Its numbers go a little past the length of the row.
pub fn random_rule(edit rng: random.Rng, symbols: [Text], length: Size) -> Rule {
  group = random_group(edit rng, symbols)
  min = rng.below(if rng.below(4) == 0 { length + 3 } else { 3 })
  max: Size? = if rng.below(3) == 0 { none } else { min + rng.below(length + 2) }
  match rng.below(6) {
    0 => :run_length(group, min, max)
    1 => :never_next(group, random_group(edit rng, symbols))
    2 => :after_run(group, min, random_group(edit rng, symbols), rng.below(length + 3))
    3 => :chosen_total(group, random_positions(edit rng, length), min, max)
    4 => {
      width = 1 + rng.below(if rng.below(4) == 0 { 3 * length + 3 } else { length + 1 })
      least = rng.below(width + 1)
      :window_total(group, width, least, max.map(_ => least + rng.below(width - least + 2)))
    }
    else => :total(group, min, max)
  }
}

// The amounts are small, so that there are ties.
fn random_cost(edit rng: random.Rng, symbols: [Text], length: Size) -> Cost {
  Cost {
    symbol: symbols[rng.below(symbols.size)],
    amount: rng.below(9) - 4,
    position: if length > 0 and rng.below(4) > 0 { rng.below(length) } else { none },
  }
}

fn random_start_cost(edit rng: random.Rng, symbols: [Text]) -> StartCost {
  StartCost { symbols: random_group(edit rng, symbols), amount: rng.below(9) - 4 }
}

pub fn random_puzzle(seed: u64) -> Puzzle {
  var rng = random.new(seed)
  all_symbols: List<Text> = ["c", "a", "d", "b"]
  symbols = all_symbols.first_items(1 + rng.below(4))
  length = rng.below(if symbols.size <= 2 { 10 } else { 10 - symbols.size })
  Puzzle {
    symbols,
    known: List.filled_by(length, _ => if rng.below(5) == 0 { rng.choice(symbols) } else { none }),
    rules: List.filled_by(rng.below(5), _ => random_rule(edit rng, symbols, length)),
    shape: if rng.below(2) == 0 { :straight } else { :circular },
    costs: List.filled_by(rng.below(12), _ => random_cost(edit rng, symbols, length)),
  }
}

pub fn random_puzzle_with_starts(seed: u64) -> Puzzle {
  var puzzle = random_puzzle(seed), rng = random.new(seed +% 1)
  for _ in 0..=rng.below(4) {
    puzzle.start_costs.push(random_start_cost(edit rng, puzzle.symbols))
  }

  puzzle
}

test "a random puzzle gets the model's answer" (seed: u64) {
  _ = expect_as_the_model_says(random_puzzle(seed))
}

test "a fixed batch of puzzles gets the model's answers, and many of them have a real choice" {
  counts = List.filled_by(1000, seed => expect_as_the_model_says(random_puzzle(u64(seed))))
  expect counts.count(count => count > 1) > 250
  expect counts.count(count => count == 0) > 100
}

test "a random puzzle with start costs gets the model's answer" (seed: u64) {
  _ = expect_as_the_model_says(random_puzzle_with_starts(seed))
}

test "a fixed batch with start costs gets the model's answers, and they change many of the plans" {
  puzzles = List.filled_by(1000, seed => random_puzzle_with_starts(u64(seed)))
  for puzzle in puzzles { _ = expect_as_the_model_says(puzzle) }
  expect puzzles.count(puzzle => {
    without = Puzzle { ..puzzle, start_costs: [] }
    filler.fill(puzzle).cheapest?.symbols != filler.fill(without).cheapest?.symbols
  }) > 100
}

fn unknown_among(names: [Text], symbols: [Text]) -> List<Mistake> {
  names.filter(name => not symbols.has(name)).map(name => Mistake.unknown_symbol(name))
}

fn crossed_limits(min: Size, max: Size?) -> List<Mistake> {
  if max is some(most) and most < min { [:min_above_max(min, most)] } else { [] }
}

// Lists all of a puzzle's mistakes, in the order that NOTES.md gives.
fn mistakes(puzzle: Puzzle) -> List<Mistake> {
  var found = List<Mistake>(), seen = Set<Text>()
  for symbol in puzzle.symbols {
    if not seen.add(symbol) { found.push(:repeated_symbol(symbol)) }
  }

  found += unknown_among(puzzle.known.filter_map(cell => cell), puzzle.symbols)
  for rule in puzzle.rules {
    match rule {
      :run_length(group, min, max) | :total(group, min, max) =>
        found += unknown_among(group, puzzle.symbols) + crossed_limits(min, max)
      :after_run(first, _, second, _) | :never_next(first, second) =>
        found += unknown_among(first + second, puzzle.symbols)
      :window_total(group, width, min, max) => {
        found += unknown_among(group, puzzle.symbols) + crossed_limits(min, max)
        if width == 0 { found.push(:zero_width) }
        if width < min { found.push(:min_above_width(min, width)) }
      }
      :chosen_total(group, positions, min, max) => {
        found += unknown_among(group, puzzle.symbols) + crossed_limits(min, max)
        for at in positions {
          if puzzle.known.get(at) is none { found.push(:no_such_chosen_position(at)) }
        }
      }
    }
  }

  for cost in puzzle.costs {
    found += unknown_among([cost.symbol], puzzle.symbols)
    if cost.position is some(at) and puzzle.known.get(at) is none {
      found.push(:no_such_position(at))
    }
  }

  for cost in puzzle.start_costs { found += unknown_among(cost.symbols, puzzle.symbols) }

  found
}

// Makes an edit that's often a mistake, and sometimes only just valid.
fn slip(edit rng: random.Rng, edit puzzle: Puzzle) {
  names = puzzle.symbols + ["", "A", "a "]
  name = names[rng.below(names.size)]
  length = puzzle.known.size
  rule_at = rng.below(puzzle.rules.size + 1)
  cost_at = rng.below(puzzle.costs.size + 1)
  match rng.below(11) {
    0 => puzzle.symbols.insert(rng.below(puzzle.symbols.size + 1), name)
    1 => if length > 0 { puzzle.known[rng.below(length)] = name }
    2 => puzzle.rules.insert(rule_at, random_rule(edit rng, names, length))
    3 => puzzle.rules.insert(rule_at, :run_length([name], rng.below(3), rng.below(3)))
    4 => puzzle.rules.insert(rule_at, :total([name], rng.below(3), rng.below(3)))
    5 => puzzle.costs.insert(cost_at, random_cost(edit rng, names, length))
    6 => {
      positions = random_positions(edit rng, length + 2)
      puzzle.rules.insert(rule_at, :chosen_total([name], positions, rng.below(2), rng.below(3)))
    }
    7 | 8 => {
      rule: Rule = :window_total([name], rng.below(4), rng.below(5), 2 + rng.below(6))
      puzzle.rules.insert(rule_at, rule)
    }
    9 => {
      cost = random_start_cost(edit rng, names)
      puzzle.start_costs.insert(rng.below(puzzle.start_costs.size + 1), cost)
    }
    else => {
      position = max(length - 1, 0) + rng.below(3)
      puzzle.costs.insert(cost_at, Cost { symbol: name, amount: 1, position })
    }
  }
}

// Returns the mistake that was reported, if any.
fn expect_slips_as_the_model_says(seed: u64) -> Mistake? {
  var puzzle = random_puzzle(seed), rng = random.new(~seed)
  for _ in 0..=rng.below(3) { slip(edit rng, edit puzzle) }
  first = mistakes(puzzle).first() else {
    _ = expect_as_the_model_says(puzzle)
    return none
  }

  // A mistake is reported however few states are allowed.
  for max_states in [none, some(Size(0))] {
    expect filler.fill(puzzle, max_states) fails Mistake(reported) and reported == first
  }

  first
}

test "a random puzzle with slips is refused for its first mistake, or else solved" (seed: u64) {
  _ = expect_slips_as_the_model_says(seed)
}

test "a fixed batch of slips has every kind of mistake, and some that aren't one" {
  reported = List.filled_by(1500, seed => expect_slips_as_the_model_says(u64(seed)))
  expect reported.count(mistake => mistake is some(:repeated_symbol(_))) > 30
  expect reported.count(mistake => mistake is some(:unknown_symbol(_))) > 30
  expect reported.count(mistake => mistake is some(:min_above_max(_, _))) > 30
  expect reported.count(mistake => mistake is some(:no_such_position(_))) > 30
  expect reported.count(mistake => mistake is some(:no_such_chosen_position(_))) > 30
  expect reported.count(mistake => mistake is some(:zero_width)) > 30
  expect reported.count(mistake => mistake is some(:min_above_width(_, _))) > 30
  expect reported.count(mistake => mistake is none) > 30
}

// Tries a rule by itself on each whole row, so that a slip can't hide among a row's neighbors.
fn expect_rule_as_the_model_says(rule: Rule, symbols: [Text], longest: Size) {
  for shape in Shape.all {
    for length in 0..=longest {
      for row in all_rows(symbols, length) {
        puzzle = Puzzle { symbols, known: row.map(symbol => some(symbol)), rules: [rule], shape }
        expect filler.fill(puzzle).count.is_zero() != obeys(row, rule, shape)
      }
    }
  }
}

test "every small limit on runs and totals, on every short row" {
  min = each(0..=4)
  max: Size? = if each(true, false) { none } else { min + each(0..=3) }
  rule: Rule = each(:run_length(["a"], min, max), :total(["a"], min, max))
  expect_rule_as_the_model_says(rule, ["a", "b"], longest: 7)
}

test "every limit on windows of up to eight, on every short row" {
  width = each(1..=8)
  min = each(0..=width)
  max: Size? = if each(true, false) { none } else { each(min..=width + 1) }
  expect_rule_as_the_model_says(:window_total(["a"], width, min, max), ["a", "b"], longest: 6)
}

test "every small limit on every choice of positions, on every row of five" {
  min = each(0..=4)
  max: Size? = if each(true, false) { none } else { min + each(0..=2) }
  rows = all_rows(["a", "b"], 5)
  for choice in rows {
    positions = List.filled_by(5, at => Size(at)).filter(at => choice[at] == "a")
    rule: Rule = :chosen_total(["a"], positions, min, max)
    for row in rows {
      puzzle = Puzzle { symbols: ["a", "b"], known: row.map(symbol => some(symbol)), rules: [rule] }
      expect filler.fill(puzzle).count.is_zero() != obeys(row, rule, :straight)
    }
  }
}

test "each run pays its start cost once, on every short row" {
  symbols: List<Text> = ["a", "b", "c"]
  start_costs = [
    StartCost { symbols: ["a", "b"], amount: 1 },
    StartCost { symbols: ["a"], amount: 10 },
  ]
  shape = each(Shape.all)
  for row in all_rows(symbols, each(0..=6)) {
    puzzle = Puzzle { symbols, known: row.map(symbol => some(symbol)), shape, start_costs }
    expect filler.fill(puzzle).cheapest == Completion { symbols: row, cost: cost_of(row, puzzle) }
  }
}

// Of these four symbols, one is in each group alone, one is in both, and one is in neither.
test "forbidden neighbors, on every short row" {
  expect_rule_as_the_model_says(
    :never_next(["a", "b"], ["b", "c"]),
    ["a", "b", "c", "d"],
    longest: 5,
  )
}

test "what follows a run, on every short row" {
  rule: Rule =
    :after_run(["a", "b"], from_length: each(0..=4), then: ["b", "c"], count: each(0..=6))
  expect_rule_as_the_model_says(rule, ["a", "b", "c", "d"], longest: 5)
}
