// The lemmas behind the claims in needless.stet.
part of needless

// A whole turn passes every mark once, wherever it starts.
proof fn turn_has_all(marks: [Bool], start: Int) {
  require marks.size > 0, start >= 0
  decreases start
  claim marks_in(marks, :circular, start, marks.size) == marks.count(mark => mark)

  if start == 0 {
    first_turn_is_counted(marks, :circular, marks.size)
  } else {
    turn_has_all(marks, start - 1)
    prove is_marked(marks, :circular, start - 1 + marks.size)
      == is_marked(marks, :circular, start - 1)
  }
}

proof fn turns_are_limited(marks: [Bool], start: Int, turns: Int, rest: Int, most: Int) {
  require start >= 0, turns >= 0, 0 <= rest < marks.size, marks.count(mark => mark) <= most
  decreases turns
  claim marks_in(marks, :circular, start, turns * marks.size + rest)
    <= turns * most + min(most, rest)

  turn_has_all(marks, start)
  if turns > 0 {
    turns_are_limited(marks, start + marks.size, turns - 1, rest, most)
  }
}

proof fn stretches_are_limited(
  marks: [Bool],
  shape: Shape,
  width: Int,
  turns: Int,
  rest: Int,
  most: Int,
) {
  require turns >= 0,
    rest >= 0,
    width == turns * marks.size + rest,
    marks.count(mark => mark) <= most
  require if shape is :circular and marks.size > 0 { rest < marks.size } else { turns == 0 }
  claim none_has_more(marks, shape, width, turns * most + min(most, rest))

  if shape is :straight {
    first_turn_is_counted(marks, shape, marks.size)
    return
  }

  prove every start in 0..marks.size {
    marks_in(marks, shape, start, width) <= turns * most + min(most, rest)
  } by {
    turns_are_limited(marks, start, turns, rest, most)
  }
}

proof fn both_limits_hold(
  marks: [Bool],
  others: [Bool],
  shape: Shape,
  width: Size,
  least: Size,
  most: Size?,
) {
  require are_opposite(marks, others), is_within(least, 0, most)
  require none_has_more(marks, shape, width, most else width),
    none_has_more(others, shape, width, width - least)
  claim stretches_fit(marks, shape, width, least, most)

  // A short row has a rule of its own, so it's a separate case.
  if shape is :straight and marks.size < width { return }
}
