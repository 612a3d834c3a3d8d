// Why a WindowTracker's memory is enough. A `side` of true is about the marked positions, and
// false about the others.
part of window_total

spec fn Need.of(self, side: Bool) -> Int {
  if side { @marked } else { @unmarked }
}

spec fn WindowTracker.weight(self, start: Int, at: Int) -> Int {
  if start <= at < start + @span { @inside_weight } else { @outside_weight }
}

// What one side of these marks weighs, for the window at this start.
spec fn WindowTracker.tally(self, marks: [Bool], side: Bool, start: Int) -> Int {
  claim result >= 0

  last = marks.last() else return 0
  @tally(marks[..marks.size - 1], side, start)
    + if last == side { @weight(start, marks.size - 1) } else { 0 }
}

spec fn WindowTracker.lack(self, marks: [Bool], side: Bool, start: Int) -> Int {
  max(@wanted.of(side) - @tally(marks, side, start), 0)
}

// The most that any window lacks, up to the one at this start.
spec fn WindowTracker.worst_lack(self, marks: [Bool], side: Bool, start: Int) -> Int {
  decreases start
  claim result >= 0
  claim every earlier in 0..=start { @lack(marks, side, earlier) <= result }
  claim start < 0 or any earlier in 0..=start { @lack(marks, side, earlier) == result }

  if start < 0 {
    0
  } else {
    max(@worst_lack(marks, side, start - 1), @lack(marks, side, start))
  }
}

pub spec fn WindowTracker.all_are_met(self, marks: [Bool]) -> Bool {
  every start in 0..=@length - @span {
    @lack(marks, true, start) == 0 and @lack(marks, false, start) == 0
  }
}

// Whether this memory has the right needs for one side, after a row's beginning.
spec fn WindowTracker.has_lacks(self, memory: [Need], begun: [Bool], side: Bool) -> Bool {
  oldest = max(begun.size - @span, 0)
  begun.size <= @length
    and memory.size == min(begun.size, @length - @span) - oldest + 1
    and memory[0].of(side) == @worst_lack(begun, side, oldest)
    and every i in 1..memory.size { memory[i].of(side) == @lack(begun, side, oldest + i) }
}

spec fn WindowTracker.remembers(self, memory: [Need], begun: [Bool]) -> Bool {
  @has_lacks(memory, begun, true)
    and @has_lacks(memory, begun, false)
    // If nothing counts outside a window, those that have ended were met.
    and if @outside_weight == 0 and begun.size > @span {
      memory[0] == Need { marked: 0, unmarked: 0 }
    }
}

// The marks of a row's beginning, which unlike a List may be of any length.
spec data Beginning { marks: List<Bool> }

spec fn WindowTracker.is_reached(self, memory: [Need], at: Int) -> Bool {
  any begun: Beginning { begun.marks.size == at and @remembers(memory, begun.marks) }
}

// A memory depends on only this many of the first marks, and on `tail_size` of the latest.
spec fn WindowTracker.head_size(self) -> Int {
  if @outside_weight == 0 { 0 } else if @inside_weight == 0 { @length - @span } else { @length }
}

spec fn WindowTracker.tail_size(self) -> Int {
  if @outside_weight == 0 { @span } else if @inside_weight == 0 { @length - @span } else { 0 }
}

// Those marks, as a binary number.
spec fn WindowTracker.code(self, begun: [Bool]) -> Int {
  binary(begun[..min(@head_size(), begun.size)] + begun[max(begun.size - @tail_size(), 0)..])
}

spec fn binary(marks: [Bool]) -> Int {
  last = marks.last() else return 0
  2 * binary(marks[..marks.size - 1]) + Int(last)
}

spec fn WindowTracker.code_count(self) -> Int { 1 << (@head_size() + @tail_size()) }

spec fn WindowTracker.has_code(self, memory: [Need], at: Int, code: Int) -> Bool {
  any begun: Beginning {
    begun.marks.size == at and @remembers(memory, begun.marks) and @code(begun.marks) == code
  }
}

spec fn WindowTracker.least_code(self, memory: [Need], at: Int) -> Int {
  range_list(0, @code_count()).find_where(code => @has_code(memory, at, code)) else 0
}
