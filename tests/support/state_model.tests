// A model that finds the least max_states that a puzzle needs, by trying every way that a row can
// begin. Two beginnings share a state if each rule remembers the same of both.
import filler { Puzzle, Rule, Shape }
import ./model { all_rows, is_valid, obeys, runs }

fn leading(row: [Text], group: [Text]) -> Size {
  row.find_where(symbol => not group.has(symbol)) else row.size
}

// One unrolling of a rule. A circle's window total has a second, for the stretches at the join.
data Pass { rule: Rule, is_at_join: Bool = false }

// Lists each stretch's positions, with those past the end of a straight row left as they are. The
// pass at the join has the two stretches that only touch it, too.
fn stretches(width: Size, length: Size, shape: Shape, is_at_join: Bool) -> List<List<Int>> {
  if shape is :straight {
    return List.filled_by(
      max(length - width, 0) + 1,
      start => List.filled_by(width, i => start + i),
    )
  }

  last_clear = length - 1 - (width - 1) % length
  (first, last) = if is_at_join { (last_clear, length) } else { (0, last_clear) }
  List.filled_by(last - first + 1, n => List.filled_by(width, i => (first + n + i) % length))
}

// What a rule remembers of a row's beginning, or none if it has turned that down already.
fn memory(pass: Pass, begun: [Text], length: Size, shape: Shape) -> List<Int>? {
  left = length - begun.size
  rule = pass.rule
  match rule {
    :run_length(group, least, most) => {
      current = leading(begun.reversed(), group)
      opening = leading(begun, group)
      is_opened = shape is :circular and opening < begun.size
      reach = current + left + if is_opened { opening } else { 0 }
      for run in runs(begun, group, :straight) {
        may_grow = run.last == begun.size - 1 or (shape is :circular and run.last < opening)
        longest = if may_grow { reach } else { run.length }
        if run.length > (most else length) or longest < least { return none }
      }

      cap = if most is some(limit) and limit < reach { limit } else { least }
      [min(current, cap), if is_opened { min(opening, cap) } else { -1 }]
    }
    :after_run(group, from_length, then, count) => {
      if not obeys(begun, rule, :straight) { return none }
      (long, earned) = (max(from_length, 1), min(count, length))
      var owed = 0
      for run in runs(begun, group, :straight) {
        since = begun.size - 1 - run.last
        if run.length >= long and since > 0 { owed = max(earned - since, 0) }
      }

      current = min(leading(begun.reversed(), group), long)
      if shape is :straight {
        if owed >= left { return [0, left] }
        return [if current + left > long { current } else { 0 }, owed]
      }

      rests = min(leading(begun, then), earned)
      if owed > left + rests { return none }
      opening = min(leading(begun, group), long)
      is_unrested = opening < min(long, begun.size)
        and (opening + earned > length + rests
          or begun[opening..].first_items(earned).any(symbol => not then.has(symbol)))
      useful_rests = if earned > left + rests { 0 } else { rests }
      [current, min(owed, left), opening, Int(is_unrested), useful_rests]
    }
    :never_next(first, second) => {
      if not obeys(begun, rule, :straight) { return none }
      opens_circle = shape is :circular and leading(begun, second) > 0
      [Int(leading(begun.reversed(), first) > 0), Int(opens_circle)]
    }
    :total(group, least, most) => {
      used = begun.count(symbol => group.has(symbol))
      if used > (most else length) or (begun.size > 0 and used + left < least) { return none }
      [max(least - used, 0), min((most else length) - used, left)]
    }
    :window_total(group, width, least, most) => {
      // Stretches that have the same positions to come share the tightest of their limits.
      var limits = Map<List<Int>, (Int, Int)>()
      for stretch in stretches(width, length, shape, pass.is_at_join) {
        to_come = stretch.filter(at => begun.size <= at < length).sorted()
        used = stretch.count(at => at < begun.size and group.has(begun[at]))
        needed = least - used - stretch.count(at => at >= length)
        edit shared = limits.get_or_insert(to_come, (0, to_come.size))
        shared = (max(shared.0, needed), min(shared.1, (most else width) - used))
        if shared.0 > shared.1 { return none }
      }

      limits.values().map(((needed, allowed)) => needed * (width + 1) + allowed)
    }
    :chosen_total(group, positions, least, most) => {
      chosen = Set.of(positions)
      passed = chosen.filter(at => at < begun.size).map(at => begun[at])
      memory(Pass { rule: :total(group, least, most) }, passed, chosen.size, shape)
    }
  }
}

// A total's room, as README.md defines it, or 1000 if it limits nothing.
fn room(symbols: [Text], group: [Text], counted: Size, least: Size, most: Size?) -> Int {
  slack = min(most else counted, counted) - least
  sides = [(true, Int(most else counted)), (false, counted - least)]
  shares = sides.filter(((_, left)) => left < counted).map(((is_in, left)) => {
    (left + slack) / max(symbols.count(symbol => group.has(symbol) == is_in), 1)
  })

  shares.min() else 1000
}

fn is_ban(rule: Rule, length: Size) -> Bool {
  match rule {
    :run_length(_, _, most) => most == 0
    :after_run(_, _, _, _) | :never_next(_, _) => false
    :window_total(_, width, least, most) => most == 0 or least == width
    :chosen_total(_, positions, least, most) => most == 0 or least >= Set.of(positions).size
    :total(_, least, most) => most == 0 or least >= length
  }
}

// Rules are unrolled in the order of these lists, which README.md gives.
fn rank(rule: Rule, puzzle: Puzzle) -> List<Int> {
  if is_ban(rule, puzzle.known.size) { return [0] }
  match rule {
    :run_length(_, least, most) => [1, most else least]
    :after_run(_, from_length, _, count) => [1, from_length + count]
    :never_next(_, _) => [1, 2]
    :window_total(group, width, least, most) => [
      2,
      width,
      room(puzzle.symbols, group, width, least, most),
    ]
    :chosen_total(group, positions, least, most) => {
      span = 1 + (positions.max() else 0) - (positions.min() else 0)
      [2, span, room(puzzle.symbols, group, Set.of(positions).size, least, most)]
    }
    :total(group, least, most) => [3, room(puzzle.symbols, group, puzzle.known.size, least, most)]
  }
}

// Ties go by kind, then by numbers, and then by groups, as NOTES.md says.
fn tie_break(rule: Rule, symbols: [Text]) -> (Int, List<Int>, List<List<Bool>>) {
  (kind, numbers, groups): (Int, List<Int>, List<List<Text>>) = match rule {
    :run_length(group, least, most) => (0, [least, most else -1], [group])
    :after_run(group, from_length, then, count) => (1, [from_length, count], [group, then])
    :never_next(first, second) => (2, [], [first, second])
    :total(group, least, most) => (3, [least, most else -1], [group])
    :chosen_total(group, positions, least, most) =>
      (4, Set.of(positions).map(at => Int(at)).sorted() + [least, most else -1], [group])
    :window_total(group, width, least, most) => (5, [width, least, most else -1], [group])
  }

  (kind, numbers, groups.map(group => symbols.map(symbol => group.has(symbol))))
}

// The most of these symbols that any one total allows in a stretch. They're packed at its start,
// where a circle's stretch passes most often.
fn fullest_stretch(symbols: [Text], width: Size, puzzle: Puzzle) -> Int {
  length = puzzle.known.size
  if symbols.is_empty() or length == 0 { return 0 }
  limits = puzzle.rules.map(rule => match rule {
    :total(group, _, some(most)) if symbols.all(symbol => group.has(symbol)) => Int(most)
    :total(group, least, _) if not symbols.any(symbol => group.has(symbol)) => length - least
    else => length
  })

  passed = List.filled_by(width, at => if puzzle.shape is :circular { at % length } else { at })
  passed.count(at => at < length and limits.all(limit => at < limit))
}

fn is_skipped(rule: Rule, puzzle: Puzzle) -> Bool {
  :window_total(group, width, least, most) = rule else return false
  others = puzzle.symbols.filter(symbol => not group.has(symbol))
  fullest_stretch(group, width, puzzle) <= (most else width)
    and width - fullest_stretch(others, width, puzzle) >= least
}

fn passes_of(puzzle: Puzzle) -> List<Pass> {
  rules = puzzle.rules
    .filter(rule => not is_skipped(rule, puzzle))
    .sorted_by(rule => (rank(rule, puzzle), tie_break(rule, puzzle.symbols)))
  var passes = List<Pass>()
  for rule in rules {
    passes.push(Pass { rule })
    if rule is :window_total(_, _, _, _) and puzzle.shape is :circular {
      passes.push(Pass { rule, is_at_join: true })
    }
  }

  passes
}

fn is_kept(row: [Text], pass: Pass, shape: Shape) -> Bool {
  if pass.rule is :window_total(_, _, _, _) and shape is :circular and not pass.is_at_join {
    return row.is_empty() or memory(pass, row, row.size, shape) is not none
  }

  obeys(row, pass.rule, shape)
}

// What a start cost remembers: whether a run is under way, and in a circle, whether there's a first
// run for the last to join, and whether that's the same run.
fn start_memory(group: [Text], begun: [Text], shape: Shape) -> List<Int> {
  opening = if shape is :circular { leading(begun, group) } else { 0 }
  [Int(leading(begun.reversed(), group) > 0), Int(opening > 0), Int(0 < opening == begun.size)]
}

// Start costs come last and drop no rows, so the last of them needs the most states.
fn states_for_starts(puzzle: Puzzle, completions: [List<Text>]) -> Size {
  if puzzle.start_costs.is_empty() { return 0 }
  length = puzzle.known.size
  passes = passes_of(puzzle)
  var count = 0
  for at in 0..length {
    var states = Set<List<List<Int>>>()
    for begun in Set.of(completions.map(row => row[..at].list())) {
      for_rules = passes.filter_map(pass => memory(pass, begun, length, puzzle.shape))
      for_starts = puzzle.start_costs.map(cost => start_memory(cost.symbols, begun, puzzle.shape))
      states.add(for_rules + for_starts)
    }

    count += states.size
  }

  count
}

pub fn states_needed(puzzle: Puzzle) -> Size {
  length = puzzle.known.size
  passes = passes_of(puzzle)
  var rows = all_rows(puzzle.symbols, length)
    .filter(row => { is_valid(row, Puzzle { ..puzzle, rules: [] }) })

  var needed = 0
  for done, pass in passes {
    var count = 0
    for at in 0..length {
      var states = Set<List<List<Int>>>()
      for begun in Set.of(rows.map(row => row[..at].list())) {
        state = passes[..=done].filter_map(applied => memory(applied, begun, length, puzzle.shape))
        if state.size == done + 1 { states.add(state) }
      }

      count += states.size
    }

    needed = max(needed, count)
    rows.retain(row => is_kept(row, pass, puzzle.shape))
  }

  max(needed, states_for_starts(puzzle, rows))
}

// The fewest states that any graph of this rule could have. Two beginnings have to be kept apart
// only if some ending suits one and not the other. This knows nothing of memories.
pub fn fewest_states(rule: Rule, symbols: [Text], length: Size, shape: Shape) -> Size {
  // Beginnings get the same number if the same endings suit them, and 0 if none does.
  var numbers = all_rows(symbols, length).map(row => Int(obeys(row, rule, shape)))
  var count = 0
  for _ in 0..length {
    var found = Map<List<Int>, Int>()
    numbers = numbers.chunks(symbols.size).map(next => {
      if next.all(number => number == 0) { 0 } else { found.get_or_insert(next, found.size + 1) }
    })

    count += found.size
  }

  count
}
