// The lemmas behind the claims in proved.stet.
part of proved

spec fn is_turn_of(marks: [Bool], turned: [Bool]) -> Bool {
  marks.size > 0 and turned == marks[1..] + [marks[0]]
}

// Where a position of the turned circle was before.
spec fn unturned(at: Int, size: Int) -> Int {
  if at + 1 < size { at + 1 } else { 0 }
}

proof fn turned_mark(marks: [Bool], turned: [Bool], at: Int) {
  require is_turn_of(marks, turned)
  claim is_marked(turned, :circular, at) == is_marked(marks, :circular, at + 1)
  claim is_marked(turned, :circular, at) == is_marked(marks, :circular, at + 1 - marks.size)
}

proof fn turned_run(marks: [Bool], turned: [Bool], start: Int, length: Int) {
  require is_turn_of(marks, turned), is_run(turned, :circular, start, length)

  spec from = unturned(start, marks.size)
  claim is_run(marks, :circular, from, length)

  prove every at in from..from + length { is_marked(marks, :circular, at) } by {
    turned_mark(marks, turned, at - from + start)
  }
}

proof fn turned_runs_fit(marks: [Bool], turned: [Bool], min: Size, max: Size?) {
  require is_turn_of(marks, turned), runs_fit(marks, :circular, min, max)
  claim runs_fit(turned, :circular, min, max)

  prove every start in 0..turned.size {
    every length in 1..=turned.size {
      if is_run(turned, :circular, start, length) { is_within(length, min, max) }
    }
  } by {
    turned_run(marks, turned, start, length)
  }
}

proof fn turned_runs_are_followed(
  marks: [Bool],
  turned: [Bool],
  from_length: Size,
  then: [Bool],
  turned_then: [Bool],
  count: Size,
) {
  require is_turn_of(marks, turned), is_turn_of(then, turned_then), marks.size == then.size
  require runs_are_followed(marks, from_length, then, count, :circular)
  claim runs_are_followed(turned, from_length, turned_then, count, :circular)

  prove every start in 0..turned.size {
    every length in from_length..turned.size {
      if is_run(turned, :circular, start, length) {
        are_marked_from(turned_then, :circular, start + length, count)
      }
    }
  } by {
    turned_run(marks, turned, start, length)
    prove every at in start + length..start + length + count {
      is_marked(turned_then, :circular, at)
    } by {
      turned_mark(then, turned_then, at)
    }
  }
}

proof fn turned_neighbors(
  first: [Bool],
  turned_first: [Bool],
  second: [Bool],
  turned_second: [Bool],
) {
  require is_turn_of(first, turned_first),
    is_turn_of(second, turned_second),
    first.size == second.size
  require is_never_next(first, second, :circular)
  claim is_never_next(turned_first, turned_second, :circular)
}

proof fn turned_stretch(marks: [Bool], turned: [Bool], start: Int, width: Int) {
  require is_turn_of(marks, turned), width >= 0
  decreases width
  claim marks_in(turned, :circular, start, width) == marks_in(marks, :circular, start + 1, width)

  if width > 0 {
    turned_stretch(marks, turned, start, width - 1)
    turned_mark(marks, turned, start + width - 1)
  }
}

proof fn turned_stretches_fit(marks: [Bool], turned: [Bool], width: Size, min: Size, max: Size?) {
  require is_turn_of(marks, turned), stretches_fit(marks, :circular, width, min, max)
  claim stretches_fit(turned, :circular, width, min, max)

  prove every start in 0..turned.size {
    is_within(marks_in(turned, :circular, start, width), min, max)
  } by {
    turned_stretch(marks, turned, start, width)
    stretch_repeats(marks, 0, width)
  }
}

proof fn days_are_marks(row: [Text], group: [Text], shape: Shape, start: Int, days: Int) {
  require row.size > 0, start >= 0, days >= 0, shape is :circular or start + days <= row.size
  decreases days
  claim range_list(start, start + days).count(day => group.has(row[day.floor_mod(row.size)]))
    == marks_in(marks(row, group), shape, start, days)

  if days > 0 {
    days_are_marks(row, group, shape, start, days - 1)
    last = start + days - 1
    prove is_marked(marks(row, group), shape, last) == group.has(row[last.floor_mod(row.size)])
  }
}

// Any stretch of a circle is like one that starts on its first turn.
proof fn every_turn_fits(marks: [Bool], width: Size, min: Size, max: Size, start: Int) {
  require marks.size > 0, start >= 0, stretches_fit(marks, :circular, width, min, max)
  decreases start
  claim min <= marks_in(marks, :circular, start, width) <= max

  if start >= marks.size {
    every_turn_fits(marks, width, min, max, start - marks.size)
    stretch_repeats(marks, start - marks.size, width)
  }
}

proof fn part_has_no_more(
  marks: [Bool],
  shape: Shape,
  from: Int,
  width: Int,
  start: Int,
  days: Int,
) {
  require from <= start, days >= 0, start + days <= from + width
  claim marks_in(marks, shape, start, days) <= marks_in(marks, shape, from, width)
}

proof fn part_of_stretch_fits(
  marks: [Bool],
  shape: Shape,
  width: Size,
  least: Size,
  most: Size,
  start: Size,
  days: Size,
) {
  require stretches_fit(marks, shape, width, least, most), marks.size > 0, days <= width
  require shape is :circular or start + days <= marks.size
  claim marks_in(marks, shape, start, days) <= most
  claim if days == width { marks_in(marks, shape, start, days) >= least }

  if shape is :circular {
    every_turn_fits(marks, width, least, most, start)
    part_has_no_more(marks, shape, start, width, start, days)
  } else if marks.size < width {
    part_has_no_more(marks, shape, 0, marks.size, start, days)
  } else {
    from = min(start, marks.size - width)
    part_has_no_more(marks, shape, from, width, start, days)
  }
}

proof fn opposites_add_up(a: [Bool], b: [Bool], shape: Shape, start: Int, width: Int) {
  require are_opposite(a, b), start >= 0, width >= 0
  require if shape is :circular { a.size > 0 } else { start + width <= a.size }
  decreases width
  claim marks_in(a, shape, start, width) + marks_in(b, shape, start, width) == width

  if width > 0 { opposites_add_up(a, b, shape, start, width - 1) }
}

proof fn opposites_fit_alike(
  a: [Bool],
  b: [Bool],
  shape: Shape,
  width: Size,
  most: Size,
  fewest: Size,
) {
  require are_opposite(a, b), most + fewest == width
  claim stretches_fit(a, shape, width, 0, most) == stretches_fit(b, shape, width, fewest, none)

  if shape is :straight and a.size < width {
    opposites_add_up(a, b, shape, 0, a.size)
    first_turn_is_counted(a, shape, a.size)
    first_turn_is_counted(b, shape, a.size)
  }
}

proof fn step_of_run(marks: [Bool], shape: Shape, start: Int, length: Int, step: Int) {
  require is_run(marks, shape, start, length), length < marks.size or start == 0, 0 <= step < length

  spec at = (start + step) % marks.size
  claim is_start(marks, shape, at) == (step == 0)

  if length < marks.size {
    prove is_marked(marks, shape, at - 1) == is_marked(marks, shape, start + step - 1)
  }
}

proof fn marks_need_a_start(marks: [Bool], shape: Shape) {
  claim (start_count(marks, shape) > 0) == any mark in marks { mark }

  prove every at in 0..marks.size {
    if marks[at] { start_count(marks, shape) > 0 }
  } by {
    spec first = at - run_before(marks, at)
    spec last = marks.size - run_before(marks, marks.size)
    spec start = if first == 0 and shape is :circular and last < marks.size { last } else { first }
    prove is_start(marks, shape, start)
    prove range_list(0, marks.size)[start] == start
  }
}

// The marked positions before `end` that follow an unmarked one, in a circle.
spec fn rises(marks: [Bool], end: Int) -> Int {
  decreases end

  if end <= 0 { return 0 }
  rises(marks, end - 1)
    + Int(is_marked(marks, :circular, end - 1) and not is_marked(marks, :circular, end - 2))
}

proof fn starts_are_rises(marks: [Bool], end: Int) {
  require 0 <= end <= marks.size
  decreases end
  claim range_list(0, end).count(at => is_start(marks, :circular, at))
    == rises(marks, end) + Int(end > 0 and every mark in marks { mark })

  if end > 0 { starts_are_rises(marks, end - 1) }
}

proof fn turned_rises(marks: [Bool], turned: [Bool], end: Int) {
  require is_turn_of(marks, turned), end >= 0
  decreases end
  claim rises(turned, end) == rises(marks, end + 1) - rises(marks, 1)

  if end > 0 {
    turned_rises(marks, turned, end - 1)
    turned_mark(marks, turned, end - 1)
    turned_mark(marks, turned, end - 2)
  }
}

proof fn turned_starts(marks: [Bool], turned: [Bool]) {
  require is_turn_of(marks, turned)
  claim start_count(turned, :circular) == start_count(marks, :circular)

  starts_are_rises(marks, marks.size)
  starts_are_rises(turned, marks.size)
  turned_rises(marks, turned, marks.size)
  turned_mark(marks, turned, marks.size - 1)
  turned_mark(marks, turned, marks.size - 2)
}

proof fn same_rows_count_alike(a: Puzzle, b: Puzzle, prefix: [Text], more: Int) {
  require a.symbols == b.symbols
  require every row: List<Text> { is_completion(a, row) == is_completion(b, row) }
  decreases more
  claim count_from(a, prefix, more) == count_from(b, prefix, more)

  if more > 0 {
    prove every symbol in a.symbols {
      count_from(a, prefix + [symbol], more - 1) == count_from(b, prefix + [symbol], more - 1)
    } by {
      same_rows_count_alike(a, b, prefix + [symbol], more - 1)
    }
  }
}
