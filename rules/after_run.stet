// Tracks that each long enough run of one group is followed by some symbols of another. The
// comments call them nights and rests, though the two groups may overlap.
import ../meaning { after_run_factor, are_marked_from, is_marked, is_run, runs_are_followed }
import ./proofs/marks {
  end_has_run, marks_of, run_before, run_ended_by, run_from, run_has_end, turn_changes_nothing,
}
import ../puzzle { Shape }
import ../unroll { Tracker }

part proofs/after_run

pub data AfterTracker {
  nights: List<Bool>,
  // The shortest run that earns rests.
  long_run: Size,
  rests: List<Bool>,
  // How many it earns. More than the row's length would only ask for the same positions again.
  earned: Size,
  length: Size,
  shape: Shape,
} where long_run >= 1, earned <= length

// Each of these counts stops at `long_run` or `earned`, since it makes no difference beyond that.
pub data Debt {
  // The nights that end here. In a straight row this is 0 if they can't earn another rest.
  nights: Size = 0,
  // The rests that have to come next, up to the last position.
  owed: Size = 0,
  // How a circle opens, which its end has to fit. In a straight row this never changes.
  opening: Opening = Opening {},
}

pub data Opening {
  // The rests from the first position on, which pay what's owed across the join. This is 0 once
  // they're too few for any run that has yet to end.
  rests: Size = 0,
  // The nights from the first position on.
  nights: Size = 0,
  // Whether those nights lack a rest, should the nights at the end make them into a long run.
  is_unrested: Bool = false,
}

pub fn AfterTracker.new(
  take nights: List<Bool>,
  from_length: Size,
  take rests: List<Bool>,
  count: Size,
  length: Size,
  shape: Shape,
) -> AfterTracker {
  claim result.nights == nights, result.rests == rests, result.length == length
  claim result.memory_count() <= after_run_factor(from_length, count, shape)
  claim every row: List<Size> {
    if row.size == length {
      result.allows(row)
        == runs_are_followed(marks_of(row, nights), from_length, marks_of(row, rests), count, shape)
    }
  } by {
    one_turn_is_enough(marks_of(row, nights), from_length, marks_of(row, rests), count, shape)
  }

  tracker = AfterTracker {
    nights,
    long_run: max(from_length, 1),
    rests,
    earned: min(count, length),
    length,
    shape,
  }

  proof fewer_rests_are_no_wider(tracker, from_length, count)
  tracker
}

pub AfterTracker is Tracker {
  spec fn is_for(self, length: Int) -> Bool { length == @length }

  spec fn can_read(self, at: Int, symbol: Int) -> Bool {
    at < @length and symbol < @nights.size and symbol < @rests.size
  }

  spec fn allows(self, row: [Size]) -> Bool {
    runs_are_followed(marks_of(row, @nights), @long_run, marks_of(row, @rests), @earned, @shape)
  }

  spec fn describes(self, memory: Debt, row: [Size], at: Int) -> Bool {
    @remembers(memory, marks_of(row, @nights), marks_of(row, @rests), at)
  }

  spec fn can_hold(self, memory: Debt, _at: Int) -> Bool { @is_capped(memory) }

  spec fn number_of(self, memory: Debt, _at: Int) -> Int { @debt_number(memory) }

  spec fn memory_count(self) -> Int {
    claim every memory: Debt {
      every other: Debt { @are_told_apart(memory, other) }
    } by {
      debts_are_numbered(self, memory, other)
    }

    @debt_count()
  }

  fn start(self) -> Debt { Debt {} }

  fn next(self, memory: Debt, at: Size, symbol: Size) -> Debt? {
    prove every row: List<Size> {
      if @describes(memory, row, at) and at < row.size and @allows(row) {
        @is_paid_before(marks_of(row, @nights), marks_of(row, @rests), at + 1)
      }
    } by {
      scan_is_enough(self, marks_of(row, @nights), marks_of(row, @rests))
    }

    ends_long_run = memory.nights == @long_run and not @nights[symbol]
    owed = if ends_long_run { @earned } else { memory.owed }
    if owed > 0 and not @rests[symbol] { return none }

    positions_left = @length - at - 1
    nights = if @nights[symbol] { min(memory.nights + 1, @long_run) } else { 0 }
    still_owed = min(max(owed - 1, 0), positions_left)
    if @shape is :circular {
      if ends_long_run and memory.opening.rests < @owed_across_join(at) { return none }
      return Debt { nights, owed: still_owed, opening: @extended(memory.opening, at, symbol) }
    }

    can_earn_more = still_owed < positions_left and nights + positions_left > @long_run
    Debt { nights: if can_earn_more { nights } else { 0 }, owed: still_owed }
  }

  fn can_end(self, memory: Debt) -> Bool {
    prove every row: List<Size> {
      if @describes(memory, row, row.size) {
        @allows(row) == (@shape is :straight or @is_join_rested(memory))
      }
    } by {
      scan_is_enough(self, marks_of(row, @nights), marks_of(row, @rests))

      // This has the argument for why the test below is enough.
      join_is_judged(self, memory, marks_of(row, @nights), marks_of(row, @rests))
    }

    @shape is :straight or @is_join_rested(memory)
  }
}

// How many of the rests that start at this position fall after the join, if that's above 0.
fn AfterTracker.owed_across_join(self, at: Size) -> Int { at + @earned - @length }

fn AfterTracker.extended(self, opening: Opening, at: Size, symbol: Size) -> Opening {
  proved require @can_read(at, symbol)

  // A count only grows while it reaches up to this position.
  var next = opening
  if @rests[symbol] and next.rests == at < @earned { next.rests += 1 }
  if @nights[symbol] and next.nights == at < @long_run { next.nights += 1 }
  if next.rests < @owed_across_join(at + 1) { next.rests = 0 }

  // A run that's long by itself has been dealt with like any other.
  if next.nights < @long_run and next.nights <= at < next.nights + @earned {
    is_short_at_join = next.nights == at and opening.rests < @owed_across_join(at)
    if is_short_at_join or not @rests[symbol] { next.is_unrested = true }
  }

  next
}

// If a run only becomes long across the join, whether it has its rests.
fn AfterTracker.is_join_rested(self, memory: Debt) -> Bool {
  not memory.opening.is_unrested or memory.opening.nights + memory.nights < @long_run
}
