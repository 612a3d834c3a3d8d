// Why an AfterTracker's memory is enough.
part of after_run

// Whether a long run ends here, not counting any part of it that's before the join.
spec fn AfterTracker.earns_rests(self, nights: [Bool], end: Int) -> Bool {
  0 <= end < nights.size and not nights[end] and run_before(nights, end) >= @long_run
}

// Where the rests end that were last earned before this position, or 0 if none were.
spec fn AfterTracker.rests_end(self, nights: [Bool], at: Int) -> Int {
  decreases at
  claim every end in 0..at {
    if @earns_rests(nights, end) { end + @earned <= result }
  }

  claim result == 0 or (result - @earned < at and @earns_rests(nights, result - @earned))

  if at <= 0 { return 0 }
  if @earns_rests(nights, at - 1) { at - 1 + @earned } else { @rests_end(nights, at - 1) }
}

// Whether the rests that start at `end` are there before this position, and across any join.
spec fn AfterTracker.is_paid_up(self, rests: [Bool], end: Int, at: Int) -> Bool {
  require 0 <= end, at <= rests.size

  (every i in end..min(end + @earned, at) { rests[i] })
    and (@shape is :straight or end + @earned - @length <= run_from(rests, 0))
}

spec fn AfterTracker.is_paid_before(self, nights: [Bool], rests: [Bool], at: Int) -> Bool {
  require at <= rests.size

  every end in 0..at {
    if @earns_rests(nights, end) { @is_paid_up(rests, end, at) }
  }
}

spec fn AfterTracker.opens_with(
  self,
  opening: Opening,
  nights: [Bool],
  rests: [Bool],
  at: Int,
) -> Bool {
  require nights.size == rests.size, at <= rests.size

  run = run_from(nights, 0)
  rested = min(run_from(rests, 0), min(at, @earned))
  opening.rests == (if rested < at + @earned - @length { 0 } else { rested })
    and opening.nights == min(run, min(at, @long_run))
    and opening.is_unrested == (run < min(at, @long_run) and not @is_paid_up(rests, run, at))
}

spec fn AfterTracker.remembers(self, memory: Debt, nights: [Bool], rests: [Bool], at: Int) -> Bool {
  if not (0 <= at <= @length and nights.size == @length and rests.size == @length) { return false }
  run = min(run_before(nights, at), @long_run)
  left = @length - at
  @is_paid_before(nights, rests, at)
    and memory.owed == min(max(@rests_end(nights, at) - at, 0), left)
    and if @shape is :circular {
      memory.nights == run and @opens_with(memory.opening, nights, rests, at)
    } else {
      memory.nights == if memory.owed < left and run + left > @long_run { run } else { 0 }
    }
}

// Whether the rests that a run earns by ending here are all there.
spec fn AfterTracker.is_paid(self, rests: [Bool], end: Int) -> Bool {
  require 0 <= end < rests.size, rests.size == @length

  (every at in end..min(end + @earned, @length) { rests[at] })
    and (@shape is :straight or every at in 0..end + @earned - @length { rests[at] })
}

spec fn AfterTracker.is_all_paid(self, nights: [Bool], rests: [Bool]) -> Bool {
  require nights.size == @length, rests.size == @length

  every end in 0..@length {
    if not nights[end] and run_ended_by(nights, @shape, end) >= @long_run { @is_paid(rests, end) }
  }
}

proof fn paid_is_marked(tracker: AfterTracker, rests: [Bool], end: Int) {
  require 0 <= end < rests.size, rests.size == tracker.length

  spec (shape, earned, length) = (tracker.shape, tracker.earned, tracker.length)
  claim are_marked_from(rests, shape, end, earned) == tracker.is_paid(rests, end)
  claim if shape is :circular {
    are_marked_from(rests, shape, end + length, earned) == tracker.is_paid(rests, end)
  }

  if shape is :circular {
    prove every at in 0..length { is_marked(rests, shape, at + length) == rests[at] }
    turn_changes_nothing(rests, end, earned)
  }
}

proof fn scan_is_enough(tracker: AfterTracker, nights: [Bool], rests: [Bool]) {
  require nights.size == tracker.length, rests.size == tracker.length

  spec shape = tracker.shape
  claim runs_are_followed(nights, tracker.long_run, rests, tracker.earned, shape)
    == tracker.is_all_paid(nights, rests)

  if runs_are_followed(nights, tracker.long_run, rests, tracker.earned, shape) {
    prove every end in 0..nights.size {
      if not nights[end] and run_ended_by(nights, shape, end) >= tracker.long_run {
        tracker.is_paid(rests, end)
      }
    } by {
      end_has_run(nights, shape, end)
      paid_is_marked(tracker, rests, end)
    }
  }

  if tracker.is_all_paid(nights, rests) {
    prove every start in 0..nights.size {
      every length in tracker.long_run..nights.size {
        if is_run(nights, shape, start, length) {
          are_marked_from(rests, shape, start + length, tracker.earned)
        }
      }
    } by {
      run_has_end(nights, shape, start, length)
    }
  }
}

// What the last memory says about the run that crosses the join.
proof fn join_is_judged(tracker: AfterTracker, memory: Debt, nights: [Bool], rests: [Bool]) {
  require tracker.remembers(memory, nights, rests, tracker.length)
  claim tracker.is_all_paid(nights, rests)
    == (tracker.shape is :straight or tracker.is_join_rested(memory))

  if tracker.shape is :straight { return }
  length = tracker.length
  run = run_from(nights, 0)
  is_long_when_joined = run < length and run < tracker.long_run <= run + run_before(nights, length)

  // Only the opening run can be made long by the join. The scan has checked every other long run.
  prove tracker.is_all_paid(nights, rests)
    == (not is_long_when_joined or tracker.is_paid(rests, run))
}

spec fn AfterTracker.is_capped(self, memory: Debt) -> Bool {
  opening = memory.opening
  max(memory.nights, opening.nights) <= @long_run
    and max(memory.owed, max(opening.rests, Int(opening.is_unrested))) <= @earned
    and (@shape is :circular or opening == Opening {})
}

// Each of a memory's counts is a digit of its number.
spec fn AfterTracker.debt_number(self, memory: Debt) -> Int {
  pair = memory.owed * (@long_run + 1) + memory.nights
  @opening_number(memory.opening) * @pair_count() + pair
}

spec fn AfterTracker.opening_number(self, opening: Opening) -> Int {
  pair = Int(opening.is_unrested) * (@long_run + 1) + opening.nights
  opening.rests * @pair_count() + pair
}

// The number of ways to pair a count of nights with one of rests.
spec fn AfterTracker.pair_count(self) -> Int { (@earned + 1) * (@long_run + 1) }

spec fn AfterTracker.debt_count(self) -> Int {
  if @shape is :circular { (@earned + 1) * @pair_count() * @pair_count() } else { @pair_count() }
}

spec fn AfterTracker.are_told_apart(self, memory: Debt, other: Debt) -> Bool {
  if not @is_capped(memory) { return true }
  0 <= @debt_number(memory) < @debt_count()
    and (not @is_capped(other) or @debt_number(other) != @debt_number(memory) or other == memory)
}

proof fn debts_are_numbered(tracker: AfterTracker, a: Debt, b: Debt) {
  claim tracker.are_told_apart(a, b)

  (nights, rests, pairs) = (tracker.long_run + 1, tracker.earned + 1, tracker.pair_count())
  (x, y) = (a.opening, b.opening)
  two_digits(a.owed, a.nights, b.owed, b.nights, rests, nights)
  two_digits(Int(x.is_unrested), x.nights, Int(y.is_unrested), y.nights, rests, nights)
  two_digits(
    x.rests,
    Int(x.is_unrested) * nights + x.nights,
    y.rests,
    Int(y.is_unrested) * nights + y.nights,
    rests,
    pairs,
  )
  two_digits(
    tracker.opening_number(x),
    a.owed * nights + a.nights,
    tracker.opening_number(y),
    b.owed * nights + b.nights,
    rests * pairs,
    pairs,
  )
}

// A number of two digits, of which the low one is in this base, determines them both.
proof fn two_digits(high: Int, low: Int, other_high: Int, other_low: Int, count: Int, base: Int) {
  claim if 0 <= high < count and 0 <= low < base { 0 <= high * base + low < count * base }
  claim if 0 <= low < base
      and 0 <= other_low < base
      and high * base + low == other_high * base + other_low {
    high == other_high and low == other_low
  }
}

proof fn one_turn_covers_all(then: [Bool], shape: Shape, from: Int, count: Int) {
  require from >= 0, count >= then.size > 0
  claim are_marked_from(then, shape, from, count) == are_marked_from(then, shape, from, then.size)

  if shape is :circular and are_marked_from(then, shape, from, then.size) {
    prove every at in from..from + count { is_marked(then, shape, at) } by {
      prove is_marked(then, shape, from + (at - from).floor_mod(then.size))
    }
  }
}

proof fn one_turn_is_enough(
  marks: [Bool],
  from_length: Size,
  then: [Bool],
  count: Size,
  shape: Shape,
) {
  require marks.size == then.size
  claim runs_are_followed(marks, from_length, then, count, shape)
    == runs_are_followed(marks, max(from_length, 1), then, min(count, then.size), shape)

  if count > then.size > 0 {
    prove every from in 0..2 * then.size {
      are_marked_from(then, shape, from, count) == are_marked_from(then, shape, from, then.size)
    } by {
      one_turn_covers_all(then, shape, from, count)
    }
  }
}

proof fn product_grows(a: Int, b: Int, more_a: Int, more_b: Int) {
  require 0 <= a <= more_a, 0 <= b <= more_b
  claim 0 <= a * b <= more_a * more_b
}

// The tracker's count of rests stops at the row's length, and the rule's doesn't.
proof fn fewer_rests_are_no_wider(tracker: AfterTracker, from_length: Size, count: Size) {
  require tracker.long_run == max(from_length, 1), tracker.earned <= count
  claim tracker.memory_count() <= after_run_factor(from_length, count, tracker.shape)

  (runs, earned) = (tracker.long_run + 1, tracker.earned + 1)
  (pairs, all_pairs) = (earned * runs, (count + 1) * runs)
  product_grows(earned * pairs, pairs, (count + 1) * all_pairs, all_pairs)
}
