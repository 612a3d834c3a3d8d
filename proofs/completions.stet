// The lemmas behind the claims in completions.stet.
part of completions

proof fn known_is_kept(puzzle: Puzzle, known: [Size?], row: [Size]) {
  require is_well_formed(puzzle), known.size == puzzle.known.size
  require every at, cell in known {
    if cell is some(number) {
      number < puzzle.symbols.size and puzzle.known[at] == puzzle.symbols[number]
    } else {
      puzzle.known[at] is none
    }
  }

  claim keeps_known(known, puzzle.symbols.size, row)
    == (is_numbered(puzzle, row) and is_filled_in(puzzle, spelled(puzzle, row)))
}

proof fn width_without(rules: [Rule], shape: Shape, at: Int) {
  require 0 <= at < rules.size
  decreases rules.size
  claim most_width(rules, shape) == most_width(rules.without(at), shape) * factor(rules[at], shape)

  last = rules.size - 1
  if at < last { width_without(rules[..last], shape, at) }
}

proof fn order_keeps_width(rules: [Rule], others: [Rule], shape: Shape) {
  require is_permutation(rules, others)
  decreases rules.size
  claim most_width(rules, shape) == most_width(others, shape)

  if rules.last() is some(last) and others.find(last) is some(at) {
    width_without(others, shape, at)
    order_keeps_width(rules[..rules.size - 1], others.without(at), shape)
  }
}

proof fn rule_fits_width(rules: [Rule], shape: Shape, done: Int, width: Int, length: Size) {
  require 0 <= done < rules.size, width <= most_width(rules[..done], shape)

  spec wider = width * factor(rules[done], shape)
  claim wider <= most_width(rules[..done + 1], shape)
  claim length * wider <= length * most_width(rules, shape)
}
