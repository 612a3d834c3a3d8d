// A model of the package that tries every row. It's written from the words of SPEC.md, README.md
// and NOTES.md, and calls nothing of the package's.
import filler { Completion, Mistake, Puzzle, Rule, Shape }

// They come in dictionary order, by the order of the symbols.
pub fn all_rows(symbols: [Text], length: Size) -> List<List<Text>> {
  var rows: List<List<Text>> = [[]]
  for _ in 0..length {
    rows = rows.flat_map(row => symbols.map(symbol => row + [symbol]))
  }

  rows
}

fn is_within(number: Int, min: Size, max: Size?) -> Bool {
  number >= min and (max is not some(most) or number <= most)
}

pub data Run { last: Size, length: Size }

pub fn runs(row: [Text], group: [Text], shape: Shape) -> List<Run> {
  var found = List<Run>(), length = 0
  for at, symbol in row {
    length = if group.has(symbol) { length + 1 } else { 0 }
    is_last = at == row.size - 1 or not group.has(row[at + 1])
    if length > 0 and is_last { found.push(Run { last: at, length }) }
  }

  if shape is :circular and found.size > 1 and group.has(row[0]) and group.has(row[row.size - 1]) {
    found[0].length += found.remove(found.size - 1).length
  }

  found
}

// The symbols that come after a position, up to `count` of them.
fn symbols_after(row: [Text], at: Size, count: Size, shape: Shape) -> List<Text> {
  match shape {
    :straight => row[at + 1..].first_items(count)
    :circular => List.filled_by(count, step => row[(at + 1 + step) % row.size])
  }
}

fn stretches_fit(
  row: [Text],
  group: [Text],
  width: Size,
  min: Size,
  max: Size?,
  shape: Shape,
) -> Bool {
  if row.is_empty() { return true }
  found = row.map(symbol => Int(group.has(symbol)))
  if shape is :straight and row.size < width {
    return any added in 0..=width - row.size { is_within(found.sum() + added, min, max) }
  }

  starts = if shape is :circular { row.size } else { row.size - width + 1 }
  every start in 0..starts {
    is_within(List.filled_by(width, step => found[(start + step) % row.size]).sum(), min, max)
  }
}

pub fn obeys(row: [Text], rule: Rule, shape: Shape) -> Bool {
  match rule {
    :run_length(symbols, min, max) =>
      runs(row, symbols, shape).all(run => is_within(run.length, min, max))
    :after_run(symbols, from_length, then, count) => runs(row, symbols, shape).all(run => {
      ends = run.length < row.size
      is_paid = symbols_after(row, run.last, count, shape).all(symbol => then.has(symbol))
      is_paid or not ends or run.length < from_length
    })
    :never_next(first, second) => every at, symbol in row {
      not (first.has(symbol) and symbols_after(row, at, 1, shape).any(next => second.has(next)))
    }
    :total(symbols, min, max) => is_within(row.count(symbol => symbols.has(symbol)), min, max)
    :window_total(symbols, width, min, max) => stretches_fit(row, symbols, width, min, max, shape)
    :chosen_total(symbols, positions, min, max) =>
      is_within(Set.of(positions).count(at => symbols.has(row[at])), min, max)
  }
}

pub fn is_valid(row: [Text], puzzle: Puzzle) -> Bool {
  (every at, cell in puzzle.known { cell is none or cell == row[at] })
    and puzzle.rules.all(rule => obeys(row, rule, puzzle.shape))
}

pub fn cost_of(row: [Text], puzzle: Puzzle) -> Int {
  for_starts =
    puzzle.start_costs.sum(cost => cost.amount * runs(row, cost.symbols, puzzle.shape).size)
  for_starts + puzzle.costs.sum(cost => {
    charged = if cost.position is some(at) { row[at..=at] } else { row }
    cost.amount * charged.count(symbol => symbol == cost.symbol)
  })
}

pub fn first_cheapest(rows: [List<Text>], puzzle: Puzzle) -> Completion? {
  least = try rows.map(row => cost_of(row, puzzle)).min()
  Completion { symbols: try rows.first_where(row => cost_of(row, puzzle) == least), cost: least }
}

fn unknown_among(names: [Text], symbols: [Text]) -> List<Mistake> {
  names.filter(name => not symbols.has(name)).map(name => Mistake.unknown_symbol(name))
}

fn crossed_limits(min: Size, max: Size?) -> List<Mistake> {
  if max is some(most) and most < min { [:min_above_max(min, most)] } else { [] }
}

// Lists all of a puzzle's mistakes, in the order that NOTES.md gives.
pub fn mistakes(puzzle: Puzzle) -> List<Mistake> {
  var found = List<Mistake>(), seen = Set<Text>()
  for symbol in puzzle.symbols {
    if not seen.add(symbol) { found.push(:repeated_symbol(symbol)) }
  }

  found += unknown_among(puzzle.known.filter_map(cell => cell), puzzle.symbols)
  for rule in puzzle.rules {
    match rule {
      :run_length(group, min, max) | :total(group, min, max) =>
        found += unknown_among(group, puzzle.symbols) + crossed_limits(min, max)
      :after_run(first, _, second, _) | :never_next(first, second) =>
        found += unknown_among(first + second, puzzle.symbols)
      :window_total(group, width, min, max) => {
        found += unknown_among(group, puzzle.symbols) + crossed_limits(min, max)
        if width == 0 { found.push(:zero_width) }
        if width < min { found.push(:min_above_width(min, width)) }
      }
      :chosen_total(group, positions, min, max) => {
        found += unknown_among(group, puzzle.symbols) + crossed_limits(min, max)
        for at in positions {
          if puzzle.known.get(at) is none { found.push(:no_such_chosen_position(at)) }
        }
      }
    }
  }

  for cost in puzzle.costs {
    found += unknown_among([cost.symbol], puzzle.symbols)
    if cost.position is some(at) and puzzle.known.get(at) is none {
      found.push(:no_such_position(at))
    }
  }

  for cost in puzzle.start_costs { found += unknown_among(cost.symbols, puzzle.symbols) }

  found
}
