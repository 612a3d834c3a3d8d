// Why a WindowTracker's memory is enough. A `side` of true is about the marked positions, and
// false about the others.
part of window_total

spec fn Need.of(self, side: Bool) -> Int {
  if side { @marked } else { @unmarked }
}

spec fn WindowTracker.weight(self, start: Int, at: Int) -> Int {
  if start <= at < start + @span { @inside_weight } else { @outside_weight }
}

// What one side of these marks weighs, for the window at this start.
spec fn WindowTracker.tally(self, marks: [Bool], side: Bool, start: Int) -> Int {
  claim result >= 0

  last = marks.last() else return 0
  @tally(marks[..marks.size - 1], side, start)
    + if last == side { @weight(start, marks.size - 1) } else { 0 }
}

spec fn WindowTracker.lack(self, marks: [Bool], side: Bool, start: Int) -> Int {
  max(@wanted.of(side) - @tally(marks, side, start), 0)
}

// The most that any window lacks, up to the one at this start.
spec fn WindowTracker.worst_lack(self, marks: [Bool], side: Bool, start: Int) -> Int {
  decreases start
  claim result >= 0
  claim every earlier in 0..=start { @lack(marks, side, earlier) <= result }
  claim start < 0 or any earlier in 0..=start { @lack(marks, side, earlier) == result }

  if start < 0 {
    0
  } else {
    max(@worst_lack(marks, side, start - 1), @lack(marks, side, start))
  }
}

spec fn WindowTracker.all_are_met(self, marks: [Bool]) -> Bool {
  every start in 0..=@length - @span {
    @lack(marks, true, start) == 0 and @lack(marks, false, start) == 0
  }
}

// The size of a memory. The claims don't call `oldest_start` or `newest_start` for it, since a
// project that imports the package would then have to assume that those return.
spec fn WindowTracker.need_count(self, at: Int) -> Int {
  min(at, @length - @span) - max(at - @span, 0) + 1
}

// Whether this memory has the right needs for one side, after a row's beginning.
spec fn WindowTracker.has_lacks(self, memory: [Need], begun: [Bool], side: Bool) -> Bool {
  oldest = max(begun.size - @span, 0)
  begun.size <= @length
    and memory.size == @need_count(begun.size)
    and memory[0].of(side) == @worst_lack(begun, side, oldest)
    and every i in 1..memory.size { memory[i].of(side) == @lack(begun, side, oldest + i) }
}

spec fn WindowTracker.remembers(self, memory: [Need], begun: [Bool]) -> Bool {
  @has_lacks(memory, begun, true)
    and @has_lacks(memory, begun, false)
    // If nothing counts outside a window, those that have ended were met.
    and if @outside_weight == 0 and begun.size > @span {
      memory[0] == Need { marked: 0, unmarked: 0 }
    }
}

// The marks of a row's beginning, which unlike a List may be of any length.
spec data Beginning { marks: List<Bool> }

spec fn WindowTracker.is_reached(self, memory: [Need], at: Int) -> Bool {
  any begun: Beginning { begun.marks.size == at and @remembers(memory, begun.marks) }
}

// A memory depends on only this many of the first marks, and on `tail_size` of the latest.
spec fn WindowTracker.head_size(self) -> Int {
  if @outside_weight == 0 { 0 } else if @inside_weight == 0 { @length - @span } else { @length }
}

spec fn WindowTracker.tail_size(self) -> Int {
  if @outside_weight == 0 { @span } else if @inside_weight == 0 { @length - @span } else { 0 }
}

// Those marks, as a binary number.
spec fn WindowTracker.code(self, begun: [Bool]) -> Int {
  binary(begun[..min(@head_size(), begun.size)] + begun[max(begun.size - @tail_size(), 0)..])
}

spec fn binary(marks: [Bool]) -> Int {
  last = marks.last() else return 0
  2 * binary(marks[..marks.size - 1]) + Int(last)
}

spec fn WindowTracker.code_count(self) -> Int { 1 << (@head_size() + @tail_size()) }

spec fn WindowTracker.has_code(self, memory: [Need], at: Int, code: Int) -> Bool {
  any begun: Beginning {
    begun.marks.size == at and @remembers(memory, begun.marks) and @code(begun.marks) == code
  }
}

// Many beginnings may leave one memory, so it takes its number from the lowest of their codes.
spec fn WindowTracker.least_code(self, memory: [Need], at: Int) -> Int {
  range_list(0, @code_count()).find_where(code => @has_code(memory, at, code)) else 0
}

// Each need loses this position's weight, and the oldest takes on that of a window that has ended.
spec fn WindowTracker.is_step(
  self,
  memory: [Need],
  at: Int,
  mark: Bool,
  side: Bool,
  later: [Need],
) -> Bool {
  (oldest, next_oldest) = (max(at - @span, 0), max(at + 1 - @span, 0))
  memory.size > 0 and later.size == @need_count(at + 1) and every i, need in later {
    need.of(side) == max(
      @stepped(memory, at, mark, side, next_oldest + i),
      if i == 0 { @stepped(memory, at, mark, side, oldest) } else { 0 },
    )
  }
}

spec fn WindowTracker.stepped(
  self,
  memory: [Need],
  at: Int,
  mark: Bool,
  side: Bool,
  start: Int,
) -> Int {
  require memory.size > 0, start >= max(at - @span, 0)

  need = memory[min(start - max(at - @span, 0), memory.size - 1)]
  max(need.of(side) - if mark == side { @weight(start, at) } else { 0 }, 0)
}

spec fn WindowTracker.room(self, start: Int, at: Int) -> Int {
  (start + @span - at) * @inside_weight + (@length - start - @span) * @outside_weight
}

spec fn WindowTracker.have_room(self, needs: [Need], at: Int) -> Bool {
  every i, need in needs {
    need.marked + need.unmarked <= @room(max(at - @span, 0) + i, at)
  }
}

// Two windows that weigh the marks alike, wherever those differ, have the same tally.
proof fn tallies_agree(
  tracker: WindowTracker,
  a: [Bool],
  b: [Bool],
  side: Bool,
  start: Int,
  other: Int,
) {
  require a.size == b.size
  require every at in 0..a.size {
    tracker.weight(start, at) == tracker.weight(other, at)
      and (a[at] == b[at] or tracker.weight(start, at) == 0)
  }

  decreases a.size
  claim tracker.tally(a, side, start) == tracker.tally(b, side, other)

  if a.size > 0 {
    tallies_agree(tracker, a[..a.size - 1], b[..a.size - 1], side, start, other)
  }
}

proof fn worst_is_stepped(
  tracker: WindowTracker,
  begun: [Bool],
  mark: Bool,
  side: Bool,
  start: Int,
) {
  require start >= 0, start == 0 or start + tracker.span <= begun.size
  decreases start
  claim tracker.worst_lack(begun + [mark], side, start) == max(
    tracker.worst_lack(begun, side, start)
      - if mark == side { tracker.weight(start, begun.size) } else { 0 },
    0,
  )

  if start > 0 { worst_is_stepped(tracker, begun, mark, side, start - 1) }
}

proof fn step_keeps_lacks(
  tracker: WindowTracker,
  memory: [Need],
  begun: [Bool],
  mark: Bool,
  side: Bool,
  later: [Need],
) {
  spec at = begun.size

  require at < tracker.length, tracker.has_lacks(memory, begun, side)
  require tracker.is_step(memory, at, mark, side, later)

  claim tracker.has_lacks(later, begun + [mark], side)

  oldest = max(at - tracker.span, 0)
  worst_is_stepped(tracker, begun, mark, side, oldest)
  prove tracker.stepped(memory, at, mark, side, oldest)
    == tracker.worst_lack(begun + [mark], side, oldest)

  // The windows that have yet to start have all read the same, so one Need serves for them all.
  tallies_agree(tracker, begun, begun, side, at + 1, at)
}

proof fn step_is_remembered(
  tracker: WindowTracker,
  memory: [Need],
  begun: [Bool],
  mark: Bool,
  later: [Need],
) {
  require begun.size < tracker.length, tracker.remembers(memory, begun)
  require tracker.is_step(memory, begun.size, mark, true, later),
    tracker.is_step(memory, begun.size, mark, false, later)
  require tracker.have_room(later, begun.size + 1)
  claim tracker.remembers(later, begun + [mark])

  step_keeps_lacks(tracker, memory, begun, mark, true, later)
  step_keeps_lacks(tracker, memory, begun, mark, false, later)
}

proof fn step_is_reached(
  tracker: WindowTracker,
  memory: [Need],
  at: Int,
  mark: Bool,
  later: [Need],
) {
  require at < tracker.length, tracker.is_reached(memory, at)
  require tracker.is_step(memory, at, mark, true, later),
    tracker.is_step(memory, at, mark, false, later)
  claim if tracker.have_room(later, at + 1) { tracker.is_reached(later, at + 1) }

  if not tracker.have_room(later, at + 1) { return }
  prove every begun: Beginning {
    if begun.marks.size == at and tracker.remembers(memory, begun.marks) {
      tracker.is_reached(later, at + 1)
    }
  } by {
    step_is_remembered(tracker, memory, begun.marks, mark, later)
  }
}

// What one side of the marks from `at` on weighs.
spec fn WindowTracker.gain(self, marks: [Bool], side: Bool, start: Int, at: Int) -> Int {
  require 0 <= at <= marks.size

  @tally(marks, side, start) - @tally(marks[..at], side, start)
}

proof fn sides_add_up(tracker: WindowTracker, marks: [Bool], start: Int) {
  require start >= 0
  decreases marks.size

  spec inside = min(max(marks.size - start, 0), tracker.span)
  claim tracker.tally(marks, true, start) + tracker.tally(marks, false, start)
    == inside * tracker.inside_weight + (marks.size - inside) * tracker.outside_weight

  if marks.size > 0 { sides_add_up(tracker, marks[..marks.size - 1], start) }
}

proof fn ended_gain_alike(
  tracker: WindowTracker,
  marks: [Bool],
  side: Bool,
  start: Int,
  earlier: Int,
  at: Int,
) {
  require 0 <= at <= marks.size,
    earlier == start or (earlier < start and start + tracker.span <= at)
  decreases marks.size
  claim 0 <= tracker.gain(marks, side, earlier, at) == tracker.gain(marks, side, start, at)

  if at < marks.size {
    ended_gain_alike(tracker, marks[..marks.size - 1], side, start, earlier, at)
  }
}

proof fn need_is_gained(
  tracker: WindowTracker,
  needs: [Need],
  marks: [Bool],
  side: Bool,
  at: Int,
  i: Int,
) {
  require 0 <= at <= marks.size, 0 <= i < needs.size
  require tracker.has_lacks(needs, marks[..at], side), tracker.all_are_met(marks)

  spec start = max(at - tracker.span, 0) + i
  claim needs[i].of(side) <= tracker.gain(marks, side, start, at)

  prove every earlier in 0..=start {
    if earlier == start or i == 0 {
      tracker.lack(marks[..at], side, earlier) <= tracker.gain(marks, side, start, at)
    }
  } by {
    ended_gain_alike(tracker, marks, side, start, earlier, at)
  }
}

// A row that obeys the rule always has room for what it still needs.
proof fn needs_have_room(tracker: WindowTracker, needs: [Need], marks: [Bool], at: Int) {
  require 0 <= at <= marks.size == tracker.length, tracker.all_are_met(marks)
  require tracker.has_lacks(needs, marks[..at], true), tracker.has_lacks(needs, marks[..at], false)
  claim tracker.have_room(needs, at)

  oldest = max(at - tracker.span, 0)
  prove every i, need in needs { need.marked + need.unmarked <= tracker.room(oldest + i, at) } by {
    need_is_gained(tracker, needs, marks, true, at, i)
    need_is_gained(tracker, needs, marks, false, at, i)
    gains_fill_room(tracker, marks, oldest + i, at)
  }
}

proof fn gains_fill_room(tracker: WindowTracker, marks: [Bool], start: Int, at: Int) {
  require 0 <= start <= at <= start + tracker.span <= marks.size == tracker.length
  claim tracker.gain(marks, true, start, at) + tracker.gain(marks, false, start, at)
    == tracker.room(start, at)

  sides_add_up(tracker, marks, start)
}

proof fn step_is_judged(
  tracker: WindowTracker,
  memory: [Need],
  marks: [Bool],
  at: Int,
  later: [Need],
) {
  require 0 <= at < marks.size == tracker.length, tracker.remembers(memory, marks[..at])
  require tracker.is_step(memory, at, marks[at], true, later),
    tracker.is_step(memory, at, marks[at], false, later)
  claim if tracker.have_room(later, at + 1) {
    tracker.remembers(later, marks[..at + 1])
  } else {
    not tracker.all_are_met(marks)
  }

  if tracker.have_room(later, at + 1) {
    step_is_remembered(tracker, memory, marks[..at], marks[at], later)
  } else if tracker.all_are_met(marks) {
    step_keeps_lacks(tracker, memory, marks[..at], marks[at], true, later)
    step_keeps_lacks(tracker, memory, marks[..at], marks[at], false, later)
    needs_have_room(tracker, later, marks, at + 1)
  }
}

spec fn WindowTracker.are_told_apart(self, memory: [Need], other: [Need], at: Int) -> Bool {
  if not @is_reached(memory, at) { return true }
  0 <= @least_code(memory, at) < @code_count()
    and (not @is_reached(other, at)
      or @least_code(other, at) != @least_code(memory, at)
      or other == memory)
}

proof fn binary_is_small(marks: [Bool], digits: Int) {
  require marks.size <= digits
  decreases marks.size
  claim 0 <= binary(marks) < 1 << digits

  if marks.size > 0 { binary_is_small(marks[..marks.size - 1], digits - 1) }
}

proof fn binary_is_unique(a: [Bool], b: [Bool]) {
  require a.size == b.size, binary(a) == binary(b)
  decreases a.size
  claim a == b

  if a.size > 0 { binary_is_unique(a[..a.size - 1], b[..a.size - 1]) }
}

proof fn code_fixes_marks(tracker: WindowTracker, a: [Bool], b: [Bool]) {
  require a.size == b.size, tracker.code(a) == tracker.code(b)
  claim every at in 0..a.size {
    if at < tracker.head_size() or at >= a.size - tracker.tail_size() { a[at] == b[at] }
  }

  (head, tail) = (min(tracker.head_size(), a.size), max(a.size - tracker.tail_size(), 0))
  (x, y) = (a[..head] + a[tail..], b[..head] + b[tail..])
  binary_is_unique(x, y)
}

proof fn code_fixes_memory(
  tracker: WindowTracker,
  memory: [Need],
  a: [Bool],
  other: [Need],
  b: [Bool],
) {
  require a.size == b.size, tracker.code(a) == tracker.code(b)
  require tracker.remembers(memory, a), tracker.remembers(other, b)
  claim memory == other

  code_fixes_marks(tracker, a, b)
  oldest = max(a.size - tracker.span, 0)
  first = if tracker.outside_weight == 0 { oldest } else { 0 }
  prove every start in first..=tracker.length - tracker.span {
    tracker.lack(a, true, start) == tracker.lack(b, true, start)
      and tracker.lack(a, false, start) == tracker.lack(b, false, start)
  } by {
    // Both sides weigh the same, since the marks only differ where they weigh nothing.
    tallies_agree(tracker, a, b, true, start, start)
    tallies_agree(tracker, a, b, false, start, start)
  }
}

proof fn least_code_is_its_own(tracker: WindowTracker, memory: [Need], at: Int) {
  require tracker.is_reached(memory, at)
  claim 0 <= tracker.least_code(memory, at) < tracker.code_count()
  claim tracker.has_code(memory, at, tracker.least_code(memory, at))

  prove every begun: Beginning {
    if begun.marks.size == at and tracker.remembers(memory, begun.marks) {
      0 <= tracker.least_code(memory, at) < tracker.code_count()
        and tracker.has_code(memory, at, tracker.least_code(memory, at))
    }
  } by {
    (head, tail) = (tracker.head_size(), tracker.tail_size())
    binary_is_small(begun.marks[..min(head, at)] + begun.marks[max(at - tail, 0)..], head + tail)
    code = tracker.code(begun.marks)
    prove range_list(0, tracker.code_count())[code] == code
  }
}

proof fn memories_are_numbered(tracker: WindowTracker, memory: [Need], other: [Need], at: Int) {
  claim tracker.are_told_apart(memory, other, at)

  if not tracker.is_reached(memory, at) { return }
  least_code_is_its_own(tracker, memory, at)
  if not tracker.is_reached(other, at) { return }
  least_code_is_its_own(tracker, other, at)
  prove every a: Beginning {
    every b: Beginning {
      if a.marks.size == b.marks.size
          and tracker.remembers(memory, a.marks)
          and tracker.remembers(other, b.marks)
          and tracker.code(a.marks) == tracker.code(b.marks) {
        memory == other
      }
    }
  } by {
    code_fixes_memory(tracker, memory, a.marks, other, b.marks)
  }
}
