// Tracks how long each run of a group's symbols is.
import ../meaning { is_run, is_within, runs_fit }
import ./proofs/marks { end_has_run, marks_of, run_before, run_ended_by, run_from, run_has_end }
import ../puzzle { Shape }
import ../unroll { Tracker }

part proofs/run_length

pub data RunTracker { group: List<Bool>, min: Size, max: Size?, length: Size, shape: Shape }
  where max is not some(most) or min <= most

// Once these runs can't get too long, they're only counted up to the minimum.
pub data Runs {
  // The length of the run that ends here, which is 0 outside of one.
  current: Size,
  // The length of the run that opens a circle, or none while it's still being read. It can't be
  // judged until the end, where the last run joins it. In a straight row this is 0 throughout.
  opening: Size?,
}

pub RunTracker is Tracker {
  spec fn is_for(self, length: Int) -> Bool { length == @length }

  spec fn can_read(self, _at: Int, symbol: Int) -> Bool { symbol < @group.size }

  spec fn allows(self, row: [Size]) -> Bool { runs_fit(marks_of(row, @group), @shape, @min, @max) }

  spec fn describes(self, memory: Runs, row: [Size], at: Int) -> Bool {
    @remembers(memory, marks_of(row, @group), at)
  }

  spec fn can_hold(self, memory: Runs, _at: Int) -> Bool {
    longest = @max else @min
    memory.current <= longest
      and if @shape is :circular { (memory.opening else 0) <= longest } else { memory.opening == 0 }
  }

  spec fn number_of(self, memory: Runs, _at: Int) -> Int {
    longest = @max else @min
    opening = if memory.opening is some(length) { Int(length) } else { longest + 1 }
    opening * (longest + 1) + memory.current
  }

  spec fn memory_count(self) -> Int {
    longest = @max else @min
    if @shape is :circular { (longest + 2) * (longest + 1) } else { longest + 1 }
  }

  fn start(self) -> Runs {
    Runs { current: 0, opening: if @shape is :circular { none } else { 0 } }
  }

  fn next(self, memory: Runs, at: Size, symbol: Size) -> Runs? {
    prove every row: List<Size> {
      if @allows(row) {
        @all_fit(marks_of(row, @group))
          and @none_is_too_long(marks_of(row, @group))
          and @all_have_room(marks_of(row, @group))
      }
    } by {
      scan_is_enough(self, marks_of(row, @group))
      never_too_long(self, marks_of(row, @group))
      always_has_room(self, marks_of(row, @group))
    }

    var (current, opening) = (0, memory.opening)
    if @group[symbol] {
      current = memory.current + 1
      if @is_too_long(current) { return none }
    } else if opening is none {
      opening = memory.current
    } else if @is_too_short(memory.current) {
      return none
    }

    // Neither run can get longer than this, which takes every position that's left, and the join.
    joined = current + (opening else 0)
    could_reach = joined + (@length - at - 1)
    if joined > 0 and could_reach < @min { return none }
    if @is_too_long(could_reach) { return Runs { current, opening } }

    // Since neither can get too long, all lengths from the minimum up are alike.
    Runs { current: min(current, @min), opening: opening.map(run => min(run, @min)) }
  }

  fn can_end(self, memory: Runs) -> Bool {
    prove every row: List<Size> { @allows(row) == @all_fit(marks_of(row, @group)) } by {
      scan_is_enough(self, marks_of(row, @group))
    }

    joined = memory.current + (memory.opening else 0)
    not @is_too_short(joined) and not @is_too_long(joined)
  }
}

fn RunTracker.is_too_short(self, run: Int) -> Bool { 0 < run < @min }

fn RunTracker.is_too_long(self, run: Int) -> Bool { @max is some(most) and run > most }
