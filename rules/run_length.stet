// Tracks how long each run of a group's symbols is.
import ../puzzle { Shape }
import ../unroll { Tracker }

pub data RunTracker { group: List<Bool>, min: Size, max: Size?, length: Size, shape: Shape }

pub data Runs {
  // The length of the run that ends here, which is 0 outside of one.
  current: Size,
  // The length of the run that opens a circle, or none while it's still being read. It can't be
  // judged until the end, where the last run joins it. In a straight row this is 0 throughout.
  opening: Size?,
}

pub RunTracker is Tracker {
  fn start(self) -> Runs {
    Runs { current: 0, opening: if @shape is :circular { none } else { 0 } }
  }

  fn next(self, memory: Runs, _at: Size, symbol: Size) -> Runs? {
    if @group[symbol] {
      if @is_too_long(memory.current + 1) { return none }
      return Runs { ..memory, current: min(memory.current + 1, @longest_to_count()) }
    }

    if memory.opening is none { return Runs { current: 0, opening: memory.current } }
    if @is_too_short(memory.current) { return none }
    Runs { ..memory, current: 0 }
  }

  fn can_end(self, memory: Runs) -> Bool {
    joined = memory.current + (memory.opening else 0)
    not @is_too_short(joined) and not @is_too_long(joined)
  }
}

fn RunTracker.is_too_short(self, run: Int) -> Bool { 0 < run < @min }

fn RunTracker.is_too_long(self, run: Int) -> Bool { @max is some(most) and run > most }

// If no run can be too long, then all that have reached the minimum are alike.
fn RunTracker.longest_to_count(self) -> Size {
  if @max is some(most) and most < @length { most } else { @min }
}
