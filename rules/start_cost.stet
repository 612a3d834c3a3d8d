// Tracks where the runs of a group start. It forbids nothing, and only tells apart the rows that
// will be charged differently.
import ../meaning { is_start, start_count }
import ./proofs/marks { marks_of }
import ../puzzle { Shape }
import ../unroll { Tracker }

part proofs/start_cost

pub data StartTracker { group: List<Bool>, length: Size, shape: Shape }

// The run that a circle opens with, which its last run may join. A straight row's is `absent`.
pub type Opening = absent | under_way | ended

pub data Progress { is_running: Bool, opening: Opening }

pub const cold = Progress { is_running: false, opening: :absent }

// How many more runs there are once this symbol has been read. A circle's last run is counted when
// it starts, and is taken back if it turns out to be part of the first.
pub fn StartTracker.runs_added(self, memory: Progress, at: Size, symbol: Size) -> Int {
  proved require symbol < @group.size
  claim result == @change(memory, at, symbol)

  if not @group[symbol] { return 0 }
  joins_opening = at == @length - 1 and memory.opening is :ended
  Int(not memory.is_running) - Int(joins_opening)
}

pub StartTracker is Tracker {
  spec fn is_for(self, length: Int) -> Bool { length == @length }

  spec fn can_read(self, _at: Int, symbol: Int) -> Bool { symbol < @group.size }

  spec fn allows(self, _row: [Size]) -> Bool { true }

  spec fn describes(self, memory: Progress, row: [Size], at: Int) -> Bool {
    if not 0 <= at <= row.size == @length { return false }
    if at == 0 or at == @length { return memory == cold }
    marks = marks_of(row, @group)
    memory.is_running == marks[at - 1]
      and (memory.opening is not :absent) == (@shape is :circular and marks[0])
      and (memory.opening is :under_way) == (@shape is :circular and every i in 0..at { marks[i] })
  }

  spec fn can_hold(self, memory: Progress, at: Int) -> Bool {
    if at == 0 or at == @length { return memory == cold }
    (@shape is :circular or memory.opening is :absent)
      and (memory.is_running or memory.opening is not :under_way)
  }

  spec fn number_of(self, memory: Progress, _at: Int) -> Int {
    match memory.opening {
      :absent => Int(memory.is_running)
      :ended => 2 + Int(memory.is_running)
      :under_way => 4
    }
  }

  spec fn memory_count(self) -> Int {
    if @shape is :circular { 5 } else { 2 }
  }

  fn start(self) -> Progress { cold }

  fn next(self, memory: Progress, at: Size, symbol: Size) -> Progress? {
    // Nothing is left to charge, so all rows can end at one node.
    if at == @length - 1 { return cold }

    is_running = @group[symbol]
    opening: Opening = match memory.opening {
      :absent => if at == 0 and @shape is :circular and is_running { :under_way } else { :absent }
      :under_way => if is_running { :under_way } else { :ended }
      :ended => :ended
    }

    Progress { is_running, opening }
  }

  fn can_end(self, _memory: Progress) -> Bool { true }
}
