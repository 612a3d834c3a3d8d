// Tracks how many of some chosen positions hold a symbol of a group. That's a total over the
// shorter row that they make, so it has one memory before the first of them and after the last.
import ../meaning { chosen_total_fits, is_chosen }
import ./proofs/marks { marks_of }
import ./total { Remainder, TotalTracker }
import ../unroll { Tracker }

pub type ChosenTracker {
  pub readonly total: TotalTracker,
  pub readonly positions: List<Size>,
  // For each position, and for the end of the row, the number of chosen positions before it.
  pub readonly ranks: List<Size>,
}
  claim @ranks.size > 0 and @total.length == @ranks[@ranks.size - 1]
  claim every at, rank in @ranks { rank == chosen_before(@positions, at) }

pub fn ChosenTracker.new(
  group: [Bool],
  positions: [Size],
  min: Size,
  max: Size?,
  length: Size,
) -> ChosenTracker {
  proved require max is not some(most) or min <= most, every at in positions { at < length }
  claim result.ranks.size == length + 1, result.positions == positions
  claim result.total.group == group, result.total.min == min, result.total.max == max

  var is_listed = List.filled(length, false)
  for done, at in positions {
    invariant every i in 0..length { is_listed[i] == is_chosen(positions[..done], i) }

    is_listed[at] = true
  }

  var ranks: List<Size> = [0]
  for at in 0..length { ranks.push(ranks[at] + Int(is_listed[at])) }

  ChosenTracker { total: TotalTracker { group, min, max, length: ranks[length] }, positions, ranks }
}

pub ChosenTracker is Tracker {
  spec fn is_for(self, length: Int) -> Bool { length == @ranks.size - 1 }

  spec fn can_read(self, at: Int, symbol: Int) -> Bool {
    at < @ranks.size - 1 and symbol < @total.group.size
  }

  spec fn allows(self, row: [Size]) -> Bool {
    chosen_total_fits(marks_of(row, @total.group), @positions, @total.min, @total.max)
  }

  spec fn describes(self, memory: Remainder, row: [Size], at: Int) -> Bool {
    if not 0 <= at <= row.size == @ranks.size - 1 { return false }
    used = @used(row, at)
    memory.needed == max(@total.min - used, 0)
      and memory.allowed == min((@total.max else @total.length) - used, @total.length - @ranks[at])
  }

  spec fn can_hold(self, memory: Remainder, at: Int) -> Bool {
    0 <= at < @ranks.size and @total.can_hold(memory, @ranks[at])
  }

  spec fn number_of(self, memory: Remainder, at: Int) -> Int { @total.number_of(memory, at) }

  spec fn memory_count(self) -> Int { @total.memory_count() }

  fn start(self) -> Remainder { @total.start() }

  fn next(self, memory: Remainder, at: Size, symbol: Size) -> Remainder? {
    // The rank rises at just the chosen positions, and only those that are left can add to the
    // count.
    prove @ranks[at + 1] == @ranks[at] + Int(is_chosen(@positions, at))
    prove every row: List<Size> {
      if at < row.size == @ranks.size - 1 {
        0 <= @used(row, row.size) - @used(row, at + 1) <= @total.length - @ranks[at + 1]
      }
    } by {
      only_chosen_are_used(self, row, at + 1, row.size)
    }

    if @ranks[at + 1] == @ranks[at] { return memory }
    @total.next(memory, @ranks[at], symbol)
  }

  fn can_end(self, memory: Remainder) -> Bool { @total.can_end(memory) }
}

spec fn chosen_before(positions: [Size], at: Int) -> Int {
  range_list(0, at).count(i => is_chosen(positions, i))
}

// The number of chosen positions before this one that hold a symbol of the group.
spec fn ChosenTracker.used(self, row: [Size], at: Int) -> Int {
  require at <= row.size

  marks = marks_of(row, @total.group)
  range_list(0, at).count(i => marks[i] and is_chosen(@positions, i))
}

proof fn only_chosen_are_used(tracker: ChosenTracker, row: [Size], from: Int, to: Int) {
  require 0 <= from <= to <= row.size
  decreases to
  claim 0
    <= tracker.used(row, to) - tracker.used(row, from)
    <= chosen_before(tracker.positions, to) - chosen_before(tracker.positions, from)

  if from < to { only_chosen_are_used(tracker, row, from, to - 1) }
}
