// Tracks that no symbol of one group is directly followed by a symbol of another.
import ../meaning { is_never_next }
import ./proofs/marks { marks_of }
import ../puzzle { Shape }
import ../unroll { Tracker }

pub data NeighborTracker { first: List<Bool>, second: List<Bool>, shape: Shape }

// `opens_with_second` is only set in a circle, where that symbol follows the last one.
pub data Ends { ends_with_first: Bool, opens_with_second: Bool }

pub NeighborTracker is Tracker {
  spec fn is_for(self, _length: Int) -> Bool { true }

  spec fn can_read(self, _at: Int, symbol: Int) -> Bool {
    symbol < @first.size and symbol < @second.size
  }

  spec fn allows(self, row: [Size]) -> Bool {
    is_never_next(marks_of(row, @first), marks_of(row, @second), @shape)
  }

  spec fn describes(self, memory: Ends, row: [Size], at: Int) -> Bool {
    first = marks_of(row, @first)
    second = marks_of(row, @second)
    0 <= at <= row.size
      and memory.ends_with_first == (at > 0 and first[at - 1])
      and memory.opens_with_second == (at > 0 and @shape is :circular and second[0])
      and every i in 1..at { not (first[i - 1] and second[i]) }
  }

  spec fn can_hold(self, memory: Ends, _at: Int) -> Bool {
    @shape is :circular or not memory.opens_with_second
  }

  spec fn number_of(self, memory: Ends, _at: Int) -> Int {
    Int(memory.ends_with_first) + 2 * Int(memory.opens_with_second)
  }

  spec fn memory_count(self) -> Int {
    if @shape is :circular { 4 } else { 2 }
  }

  fn start(self) -> Ends { Ends { ends_with_first: false, opens_with_second: false } }

  fn next(self, memory: Ends, at: Size, symbol: Size) -> Ends? {
    if memory.ends_with_first and @second[symbol] { return none }
    opens_circle = at == 0 and @shape is :circular
    Ends {
      ends_with_first: @first[symbol],
      opens_with_second: if opens_circle { @second[symbol] } else { memory.opens_with_second },
    }
  }

  fn can_end(self, memory: Ends) -> Bool {
    not (memory.ends_with_first and memory.opens_with_second)
  }
}
