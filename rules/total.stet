// Tracks how many positions hold a symbol of a group.
import ../meaning { total_fits }
import ./proofs/marks { marks_of }
import ../unroll { Tracker }

pub data TotalTracker { group: List<Bool>, min: Size, max: Size?, length: Size }
  where max is not some(most) or min <= most

// How many more there have to be, and how many more there may be. Unlike a plain count, this is the
// same for all the rows that can no longer miss either limit.
pub data Remainder { needed: Size, allowed: Size }

pub TotalTracker is Tracker {
  spec fn is_for(self, length: Int) -> Bool { length == @length }

  spec fn can_read(self, at: Int, symbol: Int) -> Bool { at < @length and symbol < @group.size }

  spec fn allows(self, row: [Size]) -> Bool { total_fits(marks_of(row, @group), @min, @max) }

  spec fn describes(self, memory: Remainder, row: [Size], at: Int) -> Bool {
    if not 0 <= at <= row.size == @length { return false }
    used = marks_of(row, @group)[..at].count(mark => mark)
    memory.needed == max(@min - used, 0)
      and memory.allowed == min((@max else @length) - used, @length - at)
  }

  spec fn can_hold(self, memory: Remainder, at: Int) -> Bool {
    most = @max else return memory.needed <= @min and memory.allowed == @length - at
    room = most - @min + memory.needed
    memory.needed <= @min
      and if memory.needed > 0 {
        memory.allowed == min(room, @length - at)
      } else {
        memory.allowed <= room
      }
  }

  spec fn number_of(self, memory: Remainder, _at: Int) -> Int {
    if @max is some(most) and memory.needed == 0 {
      most - memory.allowed
    } else {
      @min - memory.needed
    }
  }

  spec fn memory_count(self) -> Int { (@max else @min) + 1 }

  fn start(self) -> Remainder {
    Remainder { needed: @min, allowed: min(@max else @length, @length) }
  }

  fn next(self, memory: Remainder, at: Size, symbol: Size) -> Remainder? {
    used = Int(@group[symbol])
    positions_left = @length - at - 1
    if used > memory.allowed or memory.needed - used > positions_left { return none }
    Remainder {
      needed: max(memory.needed - used, 0),
      allowed: min(memory.allowed - used, positions_left),
    }
  }

  fn can_end(self, memory: Remainder) -> Bool { memory.needed == 0 }
}
