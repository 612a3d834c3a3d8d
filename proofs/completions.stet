// The lemmas behind the claims in completions.stet.
part of completions

proof fn known_is_kept(puzzle: Puzzle, known: [Size?], row: [Size]) {
  require is_well_formed(puzzle), known.size == puzzle.known.size
  require every at, cell in known {
    if cell is some(number) {
      number < puzzle.symbols.size and puzzle.known[at] == puzzle.symbols[number]
    } else {
      puzzle.known[at] is none
    }
  }

  claim keeps_known(known, puzzle.symbols.size, row)
    == (is_numbered(puzzle, row) and is_filled_in(puzzle, spelled(puzzle, row)))
}

proof fn one_turn_covers_all(then: [Bool], shape: Shape, from: Int, count: Int) {
  require from >= 0, count >= then.size > 0
  claim are_marked_from(then, shape, from, count) == are_marked_from(then, shape, from, then.size)

  if shape is :circular and are_marked_from(then, shape, from, then.size) {
    prove every at in from..from + count { is_marked(then, shape, at) } by {
      prove is_marked(then, shape, from + (at - from).floor_mod(then.size))
    }
  }
}

proof fn one_turn_is_enough(
  marks: [Bool],
  from_length: Size,
  then: [Bool],
  count: Size,
  shape: Shape,
) {
  require marks.size == then.size
  claim runs_are_followed(marks, from_length, then, count, shape)
    == runs_are_followed(marks, max(from_length, 1), then, min(count, then.size), shape)

  if count > then.size > 0 {
    prove every from in 0..2 * then.size {
      are_marked_from(then, shape, from, count) == are_marked_from(then, shape, from, then.size)
    } by {
      one_turn_covers_all(then, shape, from, count)
    }
  }
}
