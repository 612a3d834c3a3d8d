// Finds the windows that a puzzle's totals leave nothing to forbid. Those needn't be unrolled,
// which could take far more states than the totals do.
import ./completions { members }
import ./puzzle { Puzzle, Rule }

pub fn is_needless(rule: Rule, puzzle: Puzzle) -> Bool {
  :window_total(symbols, width, min, max) = rule else return false

  // A minimum for the group is a maximum for the other symbols.
  group = members(symbols, puzzle)
  others = group.map(is_member => not is_member)
  most_in_stretch(group, width, puzzle) <= (max else width)
    and most_in_stretch(others, width, puzzle) <= width - min
}

// No stretch of this width has more of the group, in a row that obeys the totals.
fn most_in_stretch(group: [Bool], width: Size, puzzle: Puzzle) -> i128 {
  length = puzzle.known.size
  most = most_in_row(group, puzzle)
  if puzzle.shape is :straight or length == 0 { return min(most, width) }
  i128(width / length) * most + min(most, width % length)
}

// No row that obeys the totals has more of the group. This looks at one total at a time.
fn most_in_row(group: [Bool], puzzle: Puzzle) -> Size {
  if not group.has(true) { return 0 }
  length = puzzle.known.size
  var most: Size = length
  for rule in puzzle.rules {
    :total(symbols, least, limit) = rule else continue
    counted = members(symbols, puzzle)
    if every i, is_member in group { not is_member or counted[i] } {
      most = min(most, limit else length)
    } else if every i, is_member in group { not (is_member and counted[i]) } {
      most = min(most, max(length - least, 0))
    }
  }

  most
}
