// Draws random puzzles that are small enough for the models.
import filler { Cost, Puzzle, Rule, StartCost }
import random

// It's in any order, and may name a symbol twice.
pub fn random_group(edit rng: random.Rng, symbols: [Text]) -> List<Text> {
  var group = symbols.filter(_ => rng.below(2) == 0)
  if rng.below(4) == 0 and rng.choice(group) is some(again) { group.push(again) }
  rng.shuffle(edit group)
  group
}

// They're in any order, and may repeat.
fn random_positions(edit rng: random.Rng, length: Size) -> List<Size> {
  List.filled_by(rng.below(2 * length + 1), _ => rng.below(length))
}

// Its numbers go a little past the length of the row.
pub fn random_rule(edit rng: random.Rng, symbols: [Text], length: Size) -> Rule {
  group = random_group(edit rng, symbols)
  min = rng.below(if rng.below(4) == 0 { length + 3 } else { 3 })
  max: Size? = if rng.below(3) == 0 { none } else { min + rng.below(length + 2) }
  match rng.below(6) {
    0 => :run_length(group, min, max)
    1 => :never_next(group, random_group(edit rng, symbols))
    2 => :after_run(group, min, random_group(edit rng, symbols), rng.below(length + 3))
    3 => :chosen_total(group, random_positions(edit rng, length), min, max)
    4 => {
      width = 1 + rng.below(if rng.below(4) == 0 { 3 * length + 3 } else { length + 1 })
      least = rng.below(width + 1)
      :window_total(group, width, least, max.map(_ => least + rng.below(width - least + 2)))
    }
    else => :total(group, min, max)
  }
}

// The amounts are small, so that there are ties.
fn random_cost(edit rng: random.Rng, symbols: [Text], length: Size) -> Cost {
  Cost {
    symbol: symbols[rng.below(symbols.size)],
    amount: rng.below(9) - 4,
    position: if length > 0 and rng.below(4) > 0 { rng.below(length) } else { none },
  }
}

fn random_start_cost(edit rng: random.Rng, symbols: [Text]) -> StartCost {
  StartCost { symbols: random_group(edit rng, symbols), amount: rng.below(9) - 4 }
}

pub fn random_puzzle(seed: u64) -> Puzzle {
  var rng = random.new(seed)
  all_symbols: List<Text> = ["c", "a", "d", "b"]
  symbols = all_symbols.first_items(1 + rng.below(4))
  length = rng.below(if symbols.size <= 2 { 10 } else { 10 - symbols.size })
  Puzzle {
    symbols,
    known: List.filled_by(length, _ => if rng.below(5) == 0 { rng.choice(symbols) } else { none }),
    rules: List.filled_by(rng.below(5), _ => random_rule(edit rng, symbols, length)),
    shape: if rng.below(2) == 0 { :straight } else { :circular },
    costs: List.filled_by(rng.below(12), _ => random_cost(edit rng, symbols, length)),
  }
}

pub fn random_puzzle_with_starts(seed: u64) -> Puzzle {
  var puzzle = random_puzzle(seed), rng = random.new(seed +% 1)
  for _ in 0..=rng.below(4) {
    puzzle.start_costs.push(random_start_cost(edit rng, puzzle.symbols))
  }

  puzzle
}

// Half of them have only one limit.
pub fn random_limits(edit rng: random.Rng, counted: Size) -> (Size, Size?) {
  min = rng.below(counted + 1)
  max = min + rng.below(counted - min + 1)
  match rng.below(4) {
    0 => (0, max)
    1 => (min, none)
    else => (min, max)
  }
}

// Makes an edit that's often a mistake, and sometimes only just valid.
pub fn slip(edit rng: random.Rng, edit puzzle: Puzzle) {
  names = puzzle.symbols + ["", "A", "a "]
  name = names[rng.below(names.size)]
  length = puzzle.known.size
  rule_at = rng.below(puzzle.rules.size + 1)
  cost_at = rng.below(puzzle.costs.size + 1)
  match rng.below(11) {
    0 => puzzle.symbols.insert(rng.below(puzzle.symbols.size + 1), name)
    1 => if length > 0 { puzzle.known[rng.below(length)] = name }
    2 => puzzle.rules.insert(rule_at, random_rule(edit rng, names, length))
    3 => puzzle.rules.insert(rule_at, :run_length([name], rng.below(3), rng.below(3)))
    4 => puzzle.rules.insert(rule_at, :total([name], rng.below(3), rng.below(3)))
    5 => puzzle.costs.insert(cost_at, random_cost(edit rng, names, length))
    6 => {
      positions = random_positions(edit rng, length + 2)
      puzzle.rules.insert(rule_at, :chosen_total([name], positions, rng.below(2), rng.below(3)))
    }
    7 | 8 => {
      rule: Rule = :window_total([name], rng.below(4), rng.below(5), 2 + rng.below(6))
      puzzle.rules.insert(rule_at, rule)
    }
    9 => {
      cost = random_start_cost(edit rng, names)
      puzzle.start_costs.insert(rng.below(puzzle.start_costs.size + 1), cost)
    }
    else => {
      position = max(length - 1, 0) + rng.below(3)
      puzzle.costs.insert(cost_at, Cost { symbol: name, amount: 1, position })
    }
  }
}
