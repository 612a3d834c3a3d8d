// The lemmas behind the claims in proved.stet.
part of proved

spec fn is_turn_of(marks: [Bool], turned: [Bool]) -> Bool {
  marks.size > 0 and turned == marks[1..] + [marks[0]]
}

// Where a position of the turned circle was before.
spec fn unturned(at: Int, size: Int) -> Int {
  if at + 1 < size { at + 1 } else { 0 }
}

proof fn turned_mark(marks: [Bool], turned: [Bool], at: Int) {
  require is_turn_of(marks, turned)
  claim is_marked(turned, :circular, at) == is_marked(marks, :circular, at + 1)
  claim is_marked(turned, :circular, at) == is_marked(marks, :circular, at + 1 - marks.size)
}

proof fn turned_run(marks: [Bool], turned: [Bool], start: Int, length: Int) {
  require is_turn_of(marks, turned), is_run(turned, :circular, start, length)

  spec from = unturned(start, marks.size)
  claim is_run(marks, :circular, from, length)

  prove every at in from..from + length { is_marked(marks, :circular, at) } by {
    turned_mark(marks, turned, at - from + start)
  }
}

proof fn turned_runs_fit(marks: [Bool], turned: [Bool], min: Size, max: Size?) {
  require is_turn_of(marks, turned), runs_fit(marks, :circular, min, max)
  claim runs_fit(turned, :circular, min, max)

  prove every start in 0..turned.size {
    every length in 1..=turned.size {
      if is_run(turned, :circular, start, length) { is_within(length, min, max) }
    }
  } by {
    turned_run(marks, turned, start, length)
  }
}

proof fn turned_runs_are_followed(
  marks: [Bool],
  turned: [Bool],
  from_length: Size,
  then: [Bool],
  turned_then: [Bool],
  count: Size,
) {
  require is_turn_of(marks, turned), is_turn_of(then, turned_then), marks.size == then.size
  require runs_are_followed(marks, from_length, then, count, :circular)
  claim runs_are_followed(turned, from_length, turned_then, count, :circular)

  prove every start in 0..turned.size {
    every length in from_length..turned.size {
      if is_run(turned, :circular, start, length) {
        are_marked_from(turned_then, :circular, start + length, count)
      }
    }
  } by {
    turned_run(marks, turned, start, length)
    prove every at in start + length..start + length + count {
      is_marked(turned_then, :circular, at)
    } by {
      turned_mark(then, turned_then, at)
    }
  }
}

proof fn turned_neighbors(
  first: [Bool],
  turned_first: [Bool],
  second: [Bool],
  turned_second: [Bool],
) {
  require is_turn_of(first, turned_first),
    is_turn_of(second, turned_second),
    first.size == second.size
  require is_never_next(first, second, :circular)
  claim is_never_next(turned_first, turned_second, :circular)
}

proof fn turned_stretch(marks: [Bool], turned: [Bool], start: Int, width: Int) {
  require is_turn_of(marks, turned), width >= 0
  decreases width
  claim marks_in(turned, :circular, start, width) == marks_in(marks, :circular, start + 1, width)

  if width > 0 {
    turned_stretch(marks, turned, start, width - 1)
    turned_mark(marks, turned, start + width - 1)
  }
}

proof fn turned_stretches_fit(marks: [Bool], turned: [Bool], width: Size, min: Size, max: Size?) {
  require is_turn_of(marks, turned), stretches_fit(marks, :circular, width, min, max)
  claim stretches_fit(turned, :circular, width, min, max)

  prove every start in 0..turned.size {
    is_within(marks_in(turned, :circular, start, width), min, max)
  } by {
    turned_stretch(marks, turned, start, width)
    stretch_repeats(marks, 0, width)
    prove is_within(marks_in(marks, :circular, unturned(start, marks.size), width), min, max)
  }
}
