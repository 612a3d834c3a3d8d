// Goes between a puzzle's names for its symbols and their numbers, which graphs and trackers use.
// A symbol's number is its place in the puzzle's list.
import ./meaning { marks }
import ./puzzle { Puzzle }
import ./rules/proofs/marks as scanning { marks_of }

// Says, for each of the puzzle's symbols, whether it's in the group.
pub fn members(group: [Text], puzzle: Puzzle) -> List<Bool> {
  claim result.size == puzzle.symbols.size
  claim every row: List<Size> {
    if is_numbered(puzzle, row) { marks_of(row, result) == marks(spelled(puzzle, row), group) }
  }

  puzzle.symbols.map(symbol => group.has(symbol))
}

// The claims are written in these terms.

pub spec fn spelled(puzzle: Puzzle, row: [Size]) -> [Text] {
  row.map(number => if number < puzzle.symbols.size { puzzle.symbols[number] } else { "" })
}

pub spec fn numbered(puzzle: Puzzle, row: [Text]) -> [Size] {
  row.map(symbol => Size(puzzle.symbols.find(symbol) else 0))
}

pub spec fn is_numbered(puzzle: Puzzle, row: [Size]) -> Bool {
  every number in row { number < puzzle.symbols.size }
}
