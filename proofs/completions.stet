// The lemmas behind the claims in completions.stet.
part of completions

proof fn known_is_kept(puzzle: Puzzle, known: [Size?], row: [Size]) {
  require is_well_formed(puzzle), known.size == puzzle.known.size
  require every at, cell in known {
    if cell is some(number) {
      number < puzzle.symbols.size and puzzle.known[at] == puzzle.symbols[number]
    } else {
      puzzle.known[at] is none
    }
  }

  claim keeps_known(known, puzzle.symbols.size, row)
    == (is_numbered(puzzle, row) and is_filled_in(puzzle, spelled(puzzle, row)))
}

proof fn one_turn_covers_all(then: [Bool], shape: Shape, from: Int, count: Int) {
  require from >= 0, count >= then.size > 0
  claim are_marked_from(then, shape, from, count) == are_marked_from(then, shape, from, then.size)

  if shape is :circular and are_marked_from(then, shape, from, then.size) {
    prove every at in from..from + count { is_marked(then, shape, at) } by {
      prove is_marked(then, shape, from + (at - from).floor_mod(then.size))
    }
  }
}

proof fn one_turn_is_enough(
  marks: [Bool],
  from_length: Size,
  then: [Bool],
  count: Size,
  shape: Shape,
) {
  require marks.size == then.size
  claim runs_are_followed(marks, from_length, then, count, shape)
    == runs_are_followed(marks, max(from_length, 1), then, min(count, then.size), shape)

  if count > then.size > 0 {
    prove every from in 0..2 * then.size {
      are_marked_from(then, shape, from, count) == are_marked_from(then, shape, from, then.size)
    } by {
      one_turn_covers_all(then, shape, from, count)
    }
  }
}

proof fn width_without(rules: [Rule], shape: Shape, at: Int) {
  require 0 <= at < rules.size
  decreases rules.size
  claim most_width(rules, shape) == most_width(rules.without(at), shape) * factor(rules[at], shape)

  last = rules.size - 1
  if at < last { width_without(rules[..last], shape, at) }
}

proof fn order_keeps_width(rules: [Rule], others: [Rule], shape: Shape) {
  require is_permutation(rules, others)
  decreases rules.size
  claim most_width(rules, shape) == most_width(others, shape)

  if rules.last() is some(last) and others.find(last) is some(at) {
    width_without(others, shape, at)
    order_keeps_width(rules[..rules.size - 1], others.without(at), shape)
  }
}

proof fn rule_fits_width(rules: [Rule], shape: Shape, done: Int, width: Int, length: Size) {
  require 0 <= done < rules.size, width <= most_width(rules[..done], shape)

  spec wider = width * factor(rules[done], shape)
  claim wider <= most_width(rules[..done + 1], shape)
  claim length * wider <= length * most_width(rules, shape)
}

proof fn product_grows(a: Int, b: Int, more_a: Int, more_b: Int) {
  require 0 <= a <= more_a, 0 <= b <= more_b
  claim 0 <= a * b <= more_a * more_b
}

// The tracker's count of rests stops at the row's length, and the rule's doesn't.
proof fn fewer_rests_are_no_wider(
  tracker: AfterTracker,
  rule: Rule,
  from_length: Size,
  count: Size,
  width: Int,
) {
  require rule is :after_run(_, from, _, owed) and from == from_length and owed == count
  require tracker.long_run == max(from_length, 1), tracker.earned <= count, width >= 0

  spec most = factor(rule, tracker.shape)
  claim width * tracker.memory_count() <= width * most
  claim tracker.length * (width * tracker.memory_count()) <= tracker.length * (width * most)

  (runs, earned) = (tracker.long_run + 1, tracker.earned + 1)
  (pairs, all_pairs) = (earned * runs, (count + 1) * runs)
  product_grows(earned * pairs, pairs, (count + 1) * all_pairs, all_pairs)
  prove tracker.memory_count() <= most
}
