// Chooses the order in which a puzzle's rules are unrolled. Any order gives the same rows, but the
// graphs along the way can be far larger in one than in another.
import ./numbering { members }
import ./puzzle { Puzzle, Rule }

pub fn in_order(rules: [Rule], puzzle: Puzzle) -> List<Rule> {
  claim is_permutation(result, rules)

  // The lowest goes first. Stages and kinds go in the order that their types list them.
  rules.sorted_by(rule => {
    Priority { stage, reach, room } = priority(rule, puzzle)
    TieBreak { kind, numbers, groups } = tie_break(rule, puzzle)
    (Int(stage), reach, room, Int(kind), numbers, groups)
  })
}

// A rule's place in the queue.
data Priority {
  stage: Stage,
  // The further a rule reaches, the more it widens the graph. So those go late, and the others work
  // on a narrow one.
  reach: Int = 0,
  // The less room a rule leaves, the more it narrows the graph for those that follow.
  room: Int = 0,
}

type Stage = bans | runs | stretches | totals

fn priority(rule: Rule, puzzle: Puzzle) -> Priority {
  counted = positions_counted(rule, puzzle)
  if is_ban(rule, counted) { return Priority { stage: :bans } }

  match rule {
    :run_length(_, min, max) => Priority { stage: :runs, reach: max else min }
    :after_run(_, from_length, _, count) => Priority { stage: :runs, reach: from_length + count }
    :never_next(_, _) => Priority { stage: :runs, reach: 2 }
    :window_total(symbols, width, min, max) => Priority {
      stage: :stretches,
      reach: width,
      room: room_of(members(symbols, puzzle), counted, min, max),
    }
    :chosen_total(symbols, positions, min, max) => Priority {
      stage: :stretches,
      reach: (positions.max() else 0) - (positions.min() else 0) + 1,
      room: room_of(members(symbols, puzzle), counted, min, max),
    }
    :total(symbols, min, max) => Priority {
      stage: :totals,
      room: room_of(members(symbols, puzzle), counted, min, max),
    }
  }
}

// The number of positions that a rule's limits are about.
fn positions_counted(rule: Rule, puzzle: Puzzle) -> Size {
  match rule {
    :window_total(_, width, _, _) => width
    :chosen_total(_, positions, _, _) => distinct(positions).size
    :run_length(_, _, _) | :after_run(_, _, _, _) | :never_next(_, _) | :total(_, _, _) =>
      puzzle.known.size
  }
}

// A ban keeps some symbols off every position that it counts. It has nothing to remember, so it
// adds no states, however far it reaches.
fn is_ban(rule: Rule, counted: Size) -> Bool {
  match rule {
    :run_length(_, _, max) => max == 0
    :after_run(_, _, _, _) | :never_next(_, _) => false
    :total(_, min, max) | :window_total(_, _, min, max) | :chosen_total(_, _, min, max) =>
      max == 0 or min >= counted
  }
}

// A total is tight if it leaves few of its positions to the symbols that it limits, and has little
// slack between its limits. A `max` limits the symbols in its group, and a `min` limits the others.
// The tighter of the two counts.
fn room_of(group: [Bool], counted: Size, least: Size, most: Size?) -> Int {
  highest = min(most else counted, counted)
  slack = highest - least
  inside = group.count(is_member => is_member)
  under_max = if highest < counted { share(highest + slack, inside) } else { unlimited }
  over_min = if least > 0 { share(counted - least + slack, group.size - inside) } else { unlimited }
  min(under_max, over_min)
}

// The room of a limit that every row obeys.
const unlimited = Int.max_value()

// The symbols under one limit have to share its room, so the more there are, the more it forbids.
// "At most 4 of L and N" holds down both, where "at most 4 N" leaves L free.
fn share(positions: Int, symbol_count: Int) -> Int { positions / max(symbol_count, 1) }

// Everything that a rule says, so that the caller's order never settles a tie. Which rule wins is
// arbitrary, but changing that would change the number of states that some puzzles need.
data TieBreak {
  kind: Kind,
  // In the order that the rule gives them. A chosen total's positions run straight on into its
  // limits, so one rule's `min` may be compared with another's position.
  numbers: List<Int>,
  // The `members` of each of the rule's groups, one after the other.
  groups: List<Bool>,
}

type Kind = run_length | after_run | never_next | total | chosen_total | window_total

// Stands for a `max` of none, which goes before any number.
const no_max = -1

fn tie_break(rule: Rule, puzzle: Puzzle) -> TieBreak {
  match rule {
    :run_length(symbols, min, max) => TieBreak {
      kind: :run_length,
      numbers: [min, max else no_max],
      groups: members(symbols, puzzle),
    }
    :after_run(symbols, from_length, then, count) => TieBreak {
      kind: :after_run,
      numbers: [from_length, count],
      groups: members(symbols, puzzle) + members(then, puzzle),
    }
    :never_next(first, second) => TieBreak {
      kind: :never_next,
      numbers: [],
      groups: members(first, puzzle) + members(second, puzzle),
    }
    :total(symbols, min, max) => TieBreak {
      kind: :total,
      numbers: [min, max else no_max],
      groups: members(symbols, puzzle),
    }
    :chosen_total(symbols, positions, min, max) => TieBreak {
      kind: :chosen_total,
      numbers: distinct(positions) + [min, max else no_max],
      groups: members(symbols, puzzle),
    }
    :window_total(symbols, width, min, max) => TieBreak {
      kind: :window_total,
      numbers: [width, min, max else no_max],
      groups: members(symbols, puzzle),
    }
  }
}

// Returns each position once, lowest first.
fn distinct(positions: [Size]) -> List<Int> {
  var sorted = positions.map(at => Int(at)).sorted()
  sorted.dedup()
  sorted
}
