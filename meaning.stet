// What a puzzle means, in the terms that the claims use. None of this is ever run.
import ./puzzle { Cost, Mistake, Puzzle, Rule, Shape, StartCost }

pub spec fn is_well_formed(puzzle: Puzzle) -> Bool {
  symbols = puzzle.symbols
  (every at in 0..symbols.size {
    every earlier in 0..at { symbols[earlier] != symbols[at] }
  })
    and (every cell in puzzle.known {
      if cell is some(symbol) { symbols.has(symbol) }
    })
    and (every rule in puzzle.rules { is_sound(rule, symbols, puzzle.known.size) })
    and (every cost in puzzle.start_costs { are_among(cost.symbols, symbols) })
    and cost_count(puzzle) * puzzle.known.size < 1 << 64
    and every cost in puzzle.costs {
      symbols.has(cost.symbol) and (cost.position is not some(at) or at < puzzle.known.size)
    }
}

pub spec fn cost_count(puzzle: Puzzle) -> Int { puzzle.costs.size + puzzle.start_costs.size }

pub spec fn is_sound(rule: Rule, symbols: [Text], length: Int) -> Bool {
  match rule {
    :run_length(group, min, max) | :total(group, min, max) =>
      are_among(group, symbols) and is_within(min, 0, max)
    :after_run(first, _, second, _) | :never_next(first, second) =>
      are_among(first, symbols) and are_among(second, symbols)
    :window_total(group, width, min, max) =>
      are_among(group, symbols) and is_within(min, 0, max) and width >= 1 and min <= width
    :chosen_total(group, positions, min, max) => are_among(group, symbols)
      and is_within(min, 0, max)
      and every at in positions { at < length }
  }
}

spec fn are_among(group: [Text], symbols: [Text]) -> Bool {
  every symbol in group { symbols.has(symbol) }
}

// Whether what this mistake says is true of the puzzle.
pub spec fn has_mistake(puzzle: Puzzle, mistake: Mistake) -> Bool {
  match mistake {
    :repeated_symbol(symbol) => any at, listed in puzzle.symbols {
      listed == symbol and puzzle.symbols[..at].has(symbol)
    }
    :unknown_symbol(symbol) => is_named(puzzle, symbol) and not puzzle.symbols.has(symbol)
    :min_above_max(min, max) => min > max
      and any rule in puzzle.rules { has_limits(rule, min, max) }
    :no_such_position(at) => at >= puzzle.known.size
      and any cost in puzzle.costs { cost.position == at }
    :too_many_costs(count, positions) => count == cost_count(puzzle)
      and positions == puzzle.known.size
      and count * positions >= 1 << 64
    :no_such_chosen_position(at) => at >= puzzle.known.size
      and any rule in puzzle.rules { rule is :chosen_total(_, chosen, _, _) and chosen.has(at) }
    :zero_width => any rule in puzzle.rules { rule is :window_total(_, 0, _, _) }
    :min_above_width(min, width) => min > width and any rule in puzzle.rules {
      rule is :window_total(_, its_width, its_min, _) and its_width == width and its_min == min
    }
  }
}

// Whether a known position, a rule or either kind of cost uses this name.
spec fn is_named(puzzle: Puzzle, symbol: Text) -> Bool {
  (any cell in puzzle.known { cell == symbol })
    or (any rule in puzzle.rules { is_in_rule(rule, symbol) })
    or (any cost in puzzle.costs { cost.symbol == symbol })
    or any cost in puzzle.start_costs { cost.symbols.has(symbol) }
}

spec fn is_in_rule(rule: Rule, symbol: Text) -> Bool {
  match rule {
    :run_length(group, _, _) | :total(group, _, _) => group.has(symbol)
    :window_total(group, _, _, _) | :chosen_total(group, _, _, _) => group.has(symbol)
    :after_run(first, _, second, _) | :never_next(first, second) =>
      first.has(symbol) or second.has(symbol)
  }
}

spec fn has_limits(rule: Rule, least: Size, most: Size) -> Bool {
  match rule {
    :run_length(_, min, max) | :total(_, min, max) => min == least and max == most
    :window_total(_, _, min, max) | :chosen_total(_, _, min, max) => min == least and max == most
    :after_run(_, _, _, _) | :never_next(_, _) => false
  }
}

pub spec fn is_completion(puzzle: Puzzle, row: [Text]) -> Bool {
  is_filled_in(puzzle, row) and every rule in puzzle.rules { obeys(row, rule, puzzle.shape) }
}

// The row has one of the puzzle's symbols at each position, and keeps those that are known.
pub spec fn is_filled_in(puzzle: Puzzle, row: [Text]) -> Bool {
  row.size == puzzle.known.size and every at, cell in puzzle.known {
    puzzle.symbols.has(row[at]) and (cell is none or cell == row[at])
  }
}

// Tries every way to add `more` symbols to the prefix, and counts those that give a completion.
pub spec fn count_from(puzzle: Puzzle, prefix: [Text], more: Int) -> Int {
  decreases more

  if more <= 0 { return Int(is_completion(puzzle, prefix)) }
  puzzle.symbols.sum(symbol => count_from(puzzle, prefix + [symbol], more - 1))
}

pub spec fn full_cost(puzzle: Puzzle, row: [Text]) -> Int {
  cost_of(row, puzzle.costs) + cost_of_starts(row, puzzle.start_costs, puzzle.shape)
}

pub spec fn cost_of(row: [Text], costs: [Cost]) -> Int {
  range_list(0, row.size).sum(at => charge(costs, at, row[at]))
}

// What it costs to have this symbol at this position.
pub spec fn charge(costs: [Cost], at: Int, symbol: Text) -> Int {
  costs.sum(cost => if cost.symbol == symbol and (cost.position is not some(only) or only == at) {
    cost.amount
  } else {
    0
  })
}

pub spec fn cost_of_starts(row: [Text], costs: [StartCost], shape: Shape) -> Int {
  costs.sum(cost => cost.amount * start_count(marks(row, cost.symbols), shape))
}

pub spec fn start_count(marks: [Bool], shape: Shape) -> Int {
  range_list(0, marks.size).count(at => is_start(marks, shape, at))
}

// The position is marked, and the one before it isn't. A run that fills a circle starts at 0.
pub spec fn is_start(marks: [Bool], shape: Shape, at: Int) -> Bool {
  is_marked(marks, shape, at)
    and (not is_marked(marks, shape, at - 1) or (at == 0 and every mark in marks { mark }))
}

pub spec fn obeys(row: [Text], rule: Rule, shape: Shape) -> Bool {
  match rule {
    :run_length(symbols, min, max) => runs_fit(marks(row, symbols), shape, min, max)
    :after_run(symbols, from_length, then, count) =>
      runs_are_followed(marks(row, symbols), from_length, marks(row, then), count, shape)
    :never_next(first, second) => is_never_next(marks(row, first), marks(row, second), shape)
    :total(symbols, min, max) => total_fits(marks(row, symbols), min, max)
    :window_total(symbols, width, min, max) =>
      stretches_fit(marks(row, symbols), shape, width, min, max)
    :chosen_total(symbols, positions, min, max) =>
      chosen_total_fits(marks(row, symbols), positions, min, max)
  }
}

// A rule is judged on a row's marks, which say whether each position holds one of its group.
pub spec fn marks(row: [Text], group: [Text]) -> [Bool] { row.map(symbol => group.has(symbol)) }

// A circle goes on in both directions. Nothing is marked beyond the ends of a straight row.
pub spec fn is_marked(marks: [Bool], shape: Shape, at: Int) -> Bool {
  opaque
  match shape {
    :straight => 0 <= at < marks.size and marks[at]
    :circular => marks.size > 0 and marks[at.floor_mod(marks.size)]
  }
}

// These positions are all marked, and are the whole row or have no marked neighbor.
pub spec fn is_run(marks: [Bool], shape: Shape, start: Int, length: Int) -> Bool {
  0 <= start < marks.size
    and 1 <= length <= marks.size
    and (every at in start..start + length { is_marked(marks, shape, at) })
    and (length == marks.size
      or not (is_marked(marks, shape, start - 1) or is_marked(marks, shape, start + length)))
}

pub spec fn is_within(number: Int, min: Size, max: Size?) -> Bool {
  number >= min and (max is not some(most) or number <= most)
}

pub spec fn runs_fit(marks: [Bool], shape: Shape, min: Size, max: Size?) -> Bool {
  every start in 0..marks.size {
    every length in 1..=marks.size {
      if is_run(marks, shape, start, length) { is_within(length, min, max) }
    }
  }
}

// A run that fills the whole row never ends, so nothing has to follow it.
pub spec fn runs_are_followed(
  marks: [Bool],
  from_length: Size,
  then: [Bool],
  count: Size,
  shape: Shape,
) -> Bool {
  every start in 0..marks.size {
    every length in from_length..marks.size {
      if is_run(marks, shape, start, length) { are_marked_from(then, shape, start + length, count) }
    }
  }
}

// The end of a straight row lets off the positions that would be beyond it.
pub spec fn are_marked_from(marks: [Bool], shape: Shape, from: Int, count: Int) -> Bool {
  every at in from..from + count {
    is_marked(marks, shape, at) or (shape is :straight and at >= marks.size)
  }
}

pub spec fn is_never_next(first: [Bool], second: [Bool], shape: Shape) -> Bool {
  every at in 0..first.size { not (first[at] and is_marked(second, shape, at + 1)) }
}

pub spec fn total_fits(marks: [Bool], min: Size, max: Size?) -> Bool {
  is_within(marks.count(mark => mark), min, max)
}

// A short straight row may be lengthened with any mix of marked and unmarked positions.
pub spec fn stretches_fit(marks: [Bool], shape: Shape, width: Size, min: Size, max: Size?) -> Bool {
  if shape is :straight and marks.size < width {
    return any added in 0..=width - marks.size {
      is_within(marks.count(mark => mark) + added, min, max)
    }
  }

  every start in 0..marks.size {
    if shape is :circular or start + width <= marks.size {
      is_within(marks_in(marks, shape, start, width), min, max)
    }
  }
}

// The number of marks in a stretch, which in a circle counts a position each time that it passes.
pub spec fn marks_in(marks: [Bool], shape: Shape, start: Int, width: Int) -> Int {
  range_list(start, start + width).count(at => is_marked(marks, shape, at))
}

pub spec fn chosen_total_fits(marks: [Bool], positions: [Size], min: Size, max: Size?) -> Bool {
  is_within(range_list(0, marks.size).count(at => marks[at] and is_chosen(positions, at)), min, max)
}

pub spec fn is_chosen(positions: [Size], at: Int) -> Bool {
  any chosen in positions { chosen == at }
}

// No puzzle needs a larger `max_states` than this, and most need far less.
pub spec fn enough_states(puzzle: Puzzle) -> Int {
  if puzzle.rules.size == 0 and puzzle.start_costs.size == 0 { return 0 }
  puzzle.known.size
    * (most_width(puzzle.rules, puzzle.shape) * start_factor(puzzle.start_costs.size, puzzle.shape))
}

// The most by which this many start costs multiply the states.
pub spec fn start_factor(count: Int, shape: Shape) -> Int {
  decreases count
  claim result >= 1

  if count <= 0 { return 1 }
  start_factor(count - 1, shape) * if shape is :circular { 5 } else { 2 }
}

// The most states that these rules can give a position.
pub spec fn most_width(rules: [Rule], shape: Shape) -> Int {
  claim result >= 1

  last = rules.last() else return 1
  most_width(rules[..rules.size - 1], shape) * factor(last, shape)
}

// The most by which a rule multiplies the states. In a circle, it also remembers how that opens.
pub spec fn factor(rule: Rule, shape: Shape) -> Int {
  claim result >= 1

  match rule {
    :run_length(_, min, max) => {
      lengths = (max else min) + 1
      if shape is :circular { (lengths + 1) * lengths } else { lengths }
    }
    :after_run(_, from_length, _, count) => after_run_factor(from_length, count, shape)
    :never_next(_, _) => if shape is :circular { 4 } else { 2 }
    :total(_, min, max) | :chosen_total(_, _, min, max) => (max else min) + 1
    :window_total(_, width, _, _) => window_factor(width, shape)
  }
}

pub spec fn after_run_factor(from_length: Size, count: Size, shape: Shape) -> Int {
  pairs = (count + 1) * (max(from_length, 1) + 1)
  if shape is :circular { (count + 1) * pairs * pairs } else { pairs }
}

pub spec fn window_factor(width: Size, shape: Shape) -> Int {
  if shape is :circular { 1 << (3 * width) } else { 1 << width }
}
