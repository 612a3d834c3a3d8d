// Finds the windows that a puzzle's totals leave nothing to forbid. Those needn't be unrolled,
// which could take far more states than the totals do.
import ./meaning { is_marked, is_sound, is_within, marks_in, obeys, stretches_fit }
import ./numbering { is_numbered, members, spelled }
import ./puzzle { Puzzle, Rule, Shape }
import ./rules/proofs/marks { are_opposite, first_turn_is_counted, marks_of }

part proofs/needless

pub fn is_needless(rule: Rule, puzzle: Puzzle) -> Bool {
  proved require is_sound(rule, puzzle.symbols, puzzle.known.size)
  claim if result { follows_from_totals(rule, puzzle) }

  :window_total(symbols, width, min, max) = rule else return false

  // A minimum for the group is a maximum for the other symbols.
  group = members(symbols, puzzle)
  others = group.map(is_member => not is_member)
  if most_in_stretch(group, width, puzzle) > (max else width) { return false }
  if most_in_stretch(others, width, puzzle) > width - min { return false }
  prove every row: List<Size> {
    if obeys_totals(puzzle, row) {
      stretches_fit(marks_of(row, group), puzzle.shape, width, min, max)
    }
  } by {
    both_limits_hold(marks_of(row, group), marks_of(row, others), puzzle.shape, width, min, max)
  }

  true
}

// No stretch of this width has more of the group, in a row that obeys the totals.
fn most_in_stretch(group: [Bool], width: Size, puzzle: Puzzle) -> i128 {
  proved require group.size == puzzle.symbols.size
  claim every row: List<Size> {
    if obeys_totals(puzzle, row) {
      none_has_more(marks_of(row, group), puzzle.shape, width, result)
    }
  }

  length = puzzle.known.size
  most = most_in_row(group, puzzle)
  (turns, rest) = if puzzle.shape is :circular and length > 0 {
    (width / length, width % length)
  } else {
    (0, width)
  }

  fullest = i128(turns) * most + min(most, rest)
  prove every row: List<Size> {
    if obeys_totals(puzzle, row) {
      none_has_more(marks_of(row, group), puzzle.shape, width, fullest)
    }
  } by {
    stretches_are_limited(marks_of(row, group), puzzle.shape, width, turns, rest, most)
  }

  fullest
}

// No row that obeys the totals has more of the group. This looks at one total at a time.
fn most_in_row(group: [Bool], puzzle: Puzzle) -> Size {
  proved require group.size == puzzle.symbols.size
  claim is_most(puzzle, group, result)

  if not group.has(true) { return 0 }
  length = puzzle.known.size
  var most: Size = length
  for rule in puzzle.rules {
    invariant is_most(puzzle, group, most)

    :total(symbols, least, limit) = rule else continue
    counted = members(symbols, puzzle)
    if every i, is_member in group { not is_member or counted[i] } {
      most = min(most, limit else length)
    } else if every i, is_member in group { not (is_member and counted[i]) } {
      most = min(most, max(length - least, 0))
    }
  }

  most
}

// The claims are written in these terms.

// A total doesn't count, since it could follow from itself.
pub spec fn follows_from_totals(rule: Rule, puzzle: Puzzle) -> Bool {
  rule is not :total(_, _, _) and every row: List<Size> {
    if obeys_totals(puzzle, row) { obeys(spelled(puzzle, row), rule, puzzle.shape) }
  }
}

spec fn obeys_totals(puzzle: Puzzle, row: [Size]) -> Bool {
  row.size == puzzle.known.size and is_numbered(puzzle, row) and every rule in puzzle.rules {
    if rule is :total(_, _, _) { obeys(spelled(puzzle, row), rule, puzzle.shape) }
  }
}

spec fn is_most(puzzle: Puzzle, group: [Bool], most: Int) -> Bool {
  every row: List<Size> {
    if obeys_totals(puzzle, row) { marks_of(row, group).count(mark => mark) <= most }
  }
}

// A straight row that's shorter than the width counts as one stretch.
spec fn none_has_more(marks: [Bool], shape: Shape, width: Int, most: Int) -> Bool {
  if shape is :straight and marks.size < width { return marks.count(mark => mark) <= most }
  every start in 0..marks.size {
    if shape is :circular or start + width <= marks.size {
      marks_in(marks, shape, start, width) <= most
    }
  }
}
