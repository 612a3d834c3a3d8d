// Why a rule's WindowTrackers judge the stretches that meaning.stet describes.
part of window_total

spec fn WindowTracker.is_set_for(
  self,
  width: Size,
  least: Size,
  most: Size?,
  shape: Shape,
) -> Bool {
  turns = @outside_weight
  added = width - turns * @length - @span
  1 <= width
    and least <= width
    and is_within(least, 0, most)
    and @inside_weight == turns + 1
    and @wanted.marked == max(least - added, 0)
    and @wanted.unmarked == max(width - (most else width) - added, 0)
    and if shape is :circular and @length > 0 {
      added == 0 and @span >= 1
    } else {
      turns == 0 and @span == min(width, @length)
    }
}

spec fn WindowTracker.is_reverse_of(self, other: WindowTracker) -> Bool {
  @group == other.group
    and @wanted == other.wanted
    and @length == other.length
    and @span == other.length - other.span
    and @inside_weight == other.outside_weight
    and @outside_weight == other.inside_weight
}

proof fn tally_is_counted(tracker: WindowTracker, marks: [Bool], start: Int) {
  require start >= 0
  decreases marks.size

  spec inside = marks_before(marks, start + tracker.span) - marks_before(marks, start)
  claim tracker.tally(marks, true, start)
    == inside * tracker.inside_weight
      + (marks_before(marks, marks.size) - inside) * tracker.outside_weight

  if marks.size == 0 { return }
  last = marks.size - 1
  tally_is_counted(tracker, marks[..last], start)
}

spec fn WindowTracker.is_met(self, marks: [Bool], start: Int) -> Bool {
  @lack(marks, true, start) == 0 and @lack(marks, false, start) == 0
}

proof fn turns_are_counted(marks: [Bool], turns: Int, end: Int) {
  require marks.size > 0, turns >= 0, 0 <= end <= marks.size
  decreases turns
  claim marks_in(marks, :circular, 0, turns * marks.size + end)
    == turns * marks_before(marks, marks.size) + marks_before(marks, end)

  if turns > 0 {
    rest = (turns - 1) * marks.size + end
    turns_are_counted(marks, turns - 1, end)
    first_turn_is_counted(marks, :circular, marks.size)
    stretch_repeats(marks, 0, rest)
  }
}

proof fn window_is_stretch(
  tracker: WindowTracker,
  marks: [Bool],
  width: Size,
  least: Size,
  most: Size?,
  shape: Shape,
  start: Int,
) {
  require tracker.is_set_for(width, least, most, shape), marks.size == tracker.length > 0
  require shape is :circular or width <= marks.size, 0 <= start <= marks.size - tracker.span
  claim tracker.is_met(marks, start) == is_within(marks_in(marks, shape, start, width), least, most)

  first_turn_is_counted(marks, shape, start)
  if shape is :circular {
    turns_are_counted(marks, tracker.outside_weight, start + tracker.span)
  } else {
    first_turn_is_counted(marks, shape, start + width)
  }

  tally_is_counted(tracker, marks, start)
  sides_add_up(tracker, marks, start)
  prove tracker.tally(marks, true, start) + tracker.tally(marks, false, start) == width
}

// The stretch that leaves out a window starts where that window ends.
proof fn gap_is_stretch(
  tracker: WindowTracker,
  across: WindowTracker,
  marks: [Bool],
  width: Size,
  least: Size,
  most: Size?,
  gap: Int,
) {
  require tracker.is_set_for(width, least, most, :circular), marks.size == tracker.length > 0
  require across.is_reverse_of(tracker), 0 <= gap <= tracker.span

  spec start = gap + across.span
  claim across.is_met(marks, gap)
    == is_within(marks_in(marks, :circular, start, width), least, most)

  first_turn_is_counted(marks, :circular, start)
  turns_are_counted(marks, tracker.outside_weight + 1, gap)
  tally_is_counted(across, marks, gap)
  prove across.tally(marks, true, gap) == marks_in(marks, :circular, start, width)
  sides_add_up(across, marks, gap)
  prove across.tally(marks, true, gap) + across.tally(marks, false, gap) == width
}

proof fn straight_row_is_judged(
  tracker: WindowTracker,
  marks: [Bool],
  width: Size,
  least: Size,
  most: Size?,
) {
  require tracker.is_set_for(width, least, most, :straight), marks.size == tracker.length
  claim tracker.all_are_met(marks) == stretches_fit(marks, :straight, width, least, most)

  if marks.size < width {
    sides_add_up(tracker, marks, 0)
    count = marks.count(mark => mark)
    added = max(least - count, 0)
    prove tracker.is_met(marks, 0)
      == (added <= width - marks.size and is_within(count + added, least, most))
    return
  }

  prove every start in 0..=marks.size - width {
    tracker.is_met(marks, start) == is_within(marks_in(marks, :straight, start, width), least, most)
  } by {
    window_is_stretch(tracker, marks, width, least, most, :straight, start)
  }
}

proof fn circle_is_judged(
  tracker: WindowTracker,
  across: WindowTracker,
  marks: [Bool],
  width: Size,
  least: Size,
  most: Size?,
) {
  require tracker.is_set_for(width, least, most, :circular), marks.size == tracker.length
  require across.is_reverse_of(tracker)
  claim (tracker.all_are_met(marks) and across.all_are_met(marks))
    == stretches_fit(marks, :circular, width, least, most)

  if marks.size == 0 { return }
  if stretches_fit(marks, :circular, width, least, most) {
    prove every start in 0..=marks.size - tracker.span { tracker.is_met(marks, start) } by {
      window_is_stretch(tracker, marks, width, least, most, :circular, start)
    }

    prove every gap in 0..=tracker.span { across.is_met(marks, gap) } by {
      gap_is_stretch(tracker, across, marks, width, least, most, gap)
      stretch_repeats(marks, 0, width)
    }
  } else if tracker.all_are_met(marks) and across.all_are_met(marks) {
    prove every start in 0..marks.size {
      is_within(marks_in(marks, :circular, start, width), least, most)
    } by {
      if start <= across.span {
        window_is_stretch(tracker, marks, width, least, most, :circular, start)
      } else {
        gap_is_stretch(tracker, across, marks, width, least, most, start - across.span)
      }
    }
  }
}

// The first tracker's memory depends on at most `width` marks, and the second's on twice as many.
proof fn memories_are_few(
  tracker: WindowTracker,
  across: WindowTracker,
  width: Size,
  least: Size,
  most: Size?,
  shape: Shape,
) {
  require tracker.is_set_for(width, least, most, shape), across.is_reverse_of(tracker)
  claim tracker.memory_count() <= 1 << width
  claim if shape is :circular {
    tracker.memory_count() * across.memory_count() <= 1 << (3 * width)
  }
}

// A graph that has been widened by one factor, and is about to be by another, stays within `most`.
proof fn factors_fit(length: Size, width: Int, first: Int, second: Int, wider: Int, most: Int) {
  require width >= 0, second >= 0, wider <= width * first, first * second <= most
  claim wider * second <= width * most
  claim length * (wider * second) <= length * (width * most)
}
