// Tracks how many positions hold a symbol of a group.
import ../unroll { Tracker }

pub data TotalTracker { group: List<Bool>, min: Size, max: Size?, length: Size }

// How many more there have to be, and how many more there may be. Unlike a plain count, this is the
// same for all the rows that can no longer miss either limit.
pub data Remainder { needed: Size, allowed: Size }

pub TotalTracker is Tracker {
  fn start(self) -> Remainder {
    Remainder { needed: @min, allowed: min(@max else @length, @length) }
  }

  fn next(self, memory: Remainder, at: Size, symbol: Size) -> Remainder? {
    used = Int(@group[symbol])
    positions_left = @length - at - 1
    if used > memory.allowed or memory.needed - used > positions_left { return none }
    Remainder {
      needed: max(memory.needed - used, 0),
      allowed: min(memory.allowed - used, positions_left),
    }
  }

  fn can_end(self, memory: Remainder) -> Bool { memory.needed == 0 }
}
