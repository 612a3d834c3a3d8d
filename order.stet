// Chooses the order in which a puzzle's rules are unrolled. Any order gives the same rows, but the
// graphs along the way can be far larger in one than in another.
import ./numbering { members }
import ./puzzle { Puzzle, Rule }

pub fn in_order(rules: [Rule], puzzle: Puzzle) -> List<Rule> {
  claim is_permutation(result, rules)

  rules.sorted_by(rule => {
    Turn { stage, reach, room } = turn(rule, puzzle)
    (Int(stage), reach, room, contents(rule, puzzle))
  })
}

// The further a rule reaches, the more it widens the graph, so those go late and the others work on
// a narrow one. The less room it leaves, the more it narrows the graph for those that follow.
data Turn { stage: Stage, reach: Int = 0, room: Int = 0 }

// A ban has nothing to remember, so it adds no states, however far it reaches.
type Stage = bans | runs | stretches | totals

fn turn(rule: Rule, puzzle: Puzzle) -> Turn {
  match rule {
    :run_length(_, _, max) if max == 0 => Turn { stage: :bans }
    :run_length(_, min, max) => Turn { stage: :runs, reach: max else min }
    :after_run(_, from_length, _, count) => Turn { stage: :runs, reach: from_length + count }
    :never_next(_, _) => Turn { stage: :runs, reach: 2 }
    :window_total(symbols, width, min, max) => {
      stretch = Turn { stage: :stretches, reach: width }
      stretch.with_limits(members(symbols, puzzle), width, min, max)
    }
    :chosen_total(symbols, positions, min, max) => {
      span = (positions.max() else 0) - (positions.min() else 0) + 1
      stretch = Turn { stage: :stretches, reach: span }
      stretch.with_limits(members(symbols, puzzle), distinct(positions).size, min, max)
    }
    :total(symbols, min, max) =>
      Turn { stage: :totals }.with_limits(members(symbols, puzzle), puzzle.known.size, min, max)
  }
}

// A total is tight if it leaves few of its positions to the symbols that it limits, and has little
// slack between its limits. A `max` limits the symbols in its group, and a `min` limits the others.
fn Turn.with_limits(self, group: [Bool], positions: Size, least: Size, most: Size?) -> Turn {
  if most == 0 or least >= positions { return Turn { stage: :bans } }

  highest = min(most else positions, positions)
  slack = highest - least
  inside = group.count(is_member => is_member)
  var room = Int.max_value()
  if highest < positions { room = (highest + slack) / max(inside, 1) }
  if least > 0 {
    room = min(room, (positions - least + slack) / max(group.size - inside, 1))
  }

  Turn { ..self, room }
}

// Settles ties by everything that a rule says, so that the caller's order never decides one.
fn contents(rule: Rule, puzzle: Puzzle) -> (List<Int>, List<Bool>) {
  match rule {
    :run_length(symbols, min, max) => ([0, min, max else -1], members(symbols, puzzle))
    :after_run(symbols, from_length, then, count) =>
      ([1, from_length, count], members(symbols, puzzle) + members(then, puzzle))
    :never_next(first, second) => ([2], members(first, puzzle) + members(second, puzzle))
    :total(symbols, min, max) => ([3, min, max else -1], members(symbols, puzzle))
    :chosen_total(symbols, positions, min, max) =>
      ([4] + distinct(positions) + [min, max else -1], members(symbols, puzzle))
    :window_total(symbols, width, min, max) =>
      ([5, width, min, max else -1], members(symbols, puzzle))
  }
}

fn distinct(positions: [Size]) -> List<Int> {
  var sorted = positions.map(at => Int(at)).sorted()
  sorted.dedup()
  sorted
}
