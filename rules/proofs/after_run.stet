// Why an AfterTracker's memory is enough.
part of after_run

// Whether a long run ends here, not counting any part of it that's before the join.
spec fn AfterTracker.earns_rests(self, nights: [Bool], end: Int) -> Bool {
  0 <= end < nights.size and not nights[end] and run_before(nights, end) >= @long_run
}

// Where the rests end that were last earned before this position, or 0 if none were.
spec fn AfterTracker.rests_end(self, nights: [Bool], at: Int) -> Int {
  decreases at
  claim every end in 0..at {
    if @earns_rests(nights, end) { end + @earned <= result }
  }

  claim result == 0 or (result - @earned < at and @earns_rests(nights, result - @earned))

  if at <= 0 { return 0 }
  if @earns_rests(nights, at - 1) { at - 1 + @earned } else { @rests_end(nights, at - 1) }
}

spec fn AfterTracker.is_paid_before(self, nights: [Bool], rests: [Bool], at: Int) -> Bool {
  require at <= rests.size

  every end in 0..at {
    if @earns_rests(nights, end) {
      every i in end..min(end + @earned, at) { rests[i] }
    }
  }
}

spec fn AfterTracker.opens_with(
  self,
  opening: Opening,
  nights: [Bool],
  rests: [Bool],
  at: Int,
) -> Bool {
  require nights.size == rests.size

  run = run_from(nights, 0)
  opening.rests == min(run_from(rests, 0), min(at, @earned))
    and opening.nights == min(run, min(at, @long_run))
    and opening.rests_after_nights
      == if run < min(at, @long_run) {
        min(run_from(rests, run), min(at - run, @earned))
      } else {
        0
      }
}

spec fn AfterTracker.remembers(self, memory: Debt, nights: [Bool], rests: [Bool], at: Int) -> Bool {
  0 <= at <= @length
    and nights.size == @length
    and rests.size == @length
    and memory.nights == min(run_before(nights, at), @long_run)
    and memory.owed == max(@rests_end(nights, at) - at, 0)
    and @is_paid_before(nights, rests, at)
    and (@shape is :straight or @opens_with(memory.opening, nights, rests, at))
}
