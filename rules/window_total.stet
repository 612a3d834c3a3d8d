// Tracks how many positions hold a symbol of a group, in each stretch of some width.
//
// A tracker slides a window along the row, and never across the join. The window and the rest of
// the row each have a weight, which is the number of times that a stretch passes their positions.
// On a straight row those are 1 and 0. A stretch that crosses the join is the other way round: it
// holds all of the row but a window. So a circle takes two trackers, and each full turn that a
// stretch makes adds 1 to all of their weights.
import ../graph { Graph, widest }
import ../meaning { is_within, marks_in, stretches_fit, window_factor }
import ./proofs/marks { first_turn_is_counted, marks_before, marks_of, stretch_repeats }
import ../puzzle { Shape }
import ../unroll { TooManyStates, Tracker, is_short_of, unroll }

part proofs/window_total, proofs/stretches

// How many more of a stretch's positions have to be in the group, and how many have to be outside
// it. Unlike a plain count, this is the same for all the rows that can no longer miss a limit.
data Need { marked: Size, unmarked: Size }

data WindowTracker {
  group: List<Bool>,
  // What each stretch needs before anything has been read.
  wanted: Need,
  // The number of positions in the window.
  span: Size,
  inside_weight: Size,
  outside_weight: Size,
  length: Size,
} where span <= length

// Returns the graph of the rows whose stretches are all within these limits too. A straight row
// takes one pass, and a circle takes a second for the stretches that cross the join.
pub fn with_windows(
  graph: Graph,
  group: [Bool],
  width: Size,
  min: Size,
  max: Size?,
  shape: Shape,
  max_states: Size?,
) -> Graph fails TooManyStates {
  proved require width >= 1, min <= width, is_within(min, 0, max)
  proved require every layer in graph.layers { layer.next.size == group.size }

  spec most_wide = widest(graph.layers) * window_factor(width, shape)
  claim if fails refusal {
    is_short_of(refusal, max_states, graph.layers.size * most_wide)
  }

  claim if succeeds { widest(result.layers) <= most_wide }
  claim if succeeds {
    result.layers.size == graph.layers.size
      and every layer in result.layers { layer.next.size == group.size }
  }

  claim if succeeds {
    every row: List<Size> {
      result.has(row)
        == (graph.has(row) and stretches_fit(marks_of(row, group), shape, width, min, max))
    }
  }

  tracker = WindowTracker.new(group, width, min, max, graph.layers.size, shape)
  across = tracker.across_join()
  proof memories_are_few(tracker, across, width, min, max, shape)
  prove every row: List<Size> {
    if row.size == graph.layers.size {
      stretches_fit(marks_of(row, group), shape, width, min, max)
        == (tracker.allows(row) and (shape is :straight or across.allows(row)))
    }
  } by {
    if shape is :straight {
      straight_row_is_judged(tracker, marks_of(row, group), width, min, max)
    } else {
      circle_is_judged(tracker, across, marks_of(row, group), width, min, max)
    }
  }

  unjoined = unroll(graph, max_states, tracker)
  if shape is :straight { return unjoined }
  proof factors_fit(
    graph.layers.size,
    widest(graph.layers),
    tracker.memory_count(),
    across.memory_count(),
    widest(unjoined.layers),
    window_factor(width, shape),
  )
  unroll(unjoined, max_states, across)
}

// Tracks the stretches that don't cross a join, other than by whole turns.
fn WindowTracker.new(
  group: [Bool],
  width: Size,
  min: Size,
  max: Size?,
  length: Size,
  shape: Shape,
) -> WindowTracker {
  proved require width >= 1, min <= width, is_within(min, 0, max)
  claim result.group == group, result.length == length
  claim result.is_set_for(width, min, max, shape)

  turns = if shape is :circular and length > 0 { (width - 1) / length } else { 0 }
  last_turn = width - turns * length

  // A short straight row is lengthened with whatever it lacks.
  added = less(last_turn, length)
  span = last_turn - added
  wanted = Need { marked: less(min, added), unmarked: less(less(width, max else width), added) }

  WindowTracker { group, wanted, span, inside_weight: turns + 1, outside_weight: turns, length }
}

// Tracks the rest of a circle's stretches.
fn WindowTracker.across_join(self) -> WindowTracker {
  claim result.is_reverse_of(self)

  WindowTracker {
    ..self,
    span: @length - @span,
    inside_weight: @outside_weight,
    outside_weight: @inside_weight,
  }
}

// A memory has a Need for each window from `oldest_start` to `newest_start`. The rest of the row
// counts alike for all the windows that have ended, so the first Need is the greatest of theirs.
// The last one is shared by all the windows that have yet to start.
WindowTracker is Tracker {
  spec fn is_for(self, length: Int) -> Bool { length == @length }

  spec fn can_read(self, at: Int, symbol: Int) -> Bool { at < @length and symbol < @group.size }

  spec fn allows(self, row: [Size]) -> Bool { @all_are_met(marks_of(row, @group)) }

  spec fn describes(self, memory: List<Need>, row: [Size], at: Int) -> Bool {
    0 <= at <= row.size == @length and @remembers(memory, marks_of(row, @group)[..at])
  }

  spec fn can_hold(self, memory: List<Need>, at: Int) -> Bool { @is_reached(memory, at) }

  spec fn number_of(self, memory: List<Need>, at: Int) -> Int { @least_code(memory, at) }

  spec fn memory_count(self) -> Int {
    claim every at: Size {
      every memory: List<Need> {
        every other: List<Need> { @are_told_apart(memory, other, at) }
      }
    } by {
      memories_are_numbered(self, memory, other, at)
    }

    @code_count()
  }

  fn start(self) -> List<Need> { [@wanted] }

  fn next(self, memory: List<Need>, at: Size, symbol: Size) -> List<Need>? {
    needs = @advanced(memory, at, @group[symbol])
    proof step_is_reached(self, memory, at, @group[symbol], needs)
    prove every row: List<Size> {
      if @describes(memory, row, at) and at < row.size and row[at] == symbol {
        if @have_room(needs, at + 1) { @describes(needs, row, at + 1) } else { not @allows(row) }
      }
    } by {
      step_is_judged(self, memory, marks_of(row, @group), at, needs)
    }

    if @can_meet(needs, at + 1) { needs } else { none }
  }

  fn can_end(self, memory: List<Need>) -> Bool {
    memory.all(need => need.marked == 0 and need.unmarked == 0)
  }
}

// Returns the needs once this position has been read.
fn WindowTracker.advanced(self, memory: [Need], at: Size, mark: Bool) -> List<Need> {
  proved require at < @length, memory.size == @need_count(at)
  claim @is_step(memory, at, mark, true, result), @is_step(memory, at, mark, false, result)

  oldest = @oldest_start(at)
  var needs = List.filled_by(@newest_start(at + 1) - oldest + 1, i => {
    weight = if oldest + i <= at < oldest + i + @span { @inside_weight } else { @outside_weight }
    memory[min(i, memory.size - 1)].after(mark, weight)
  })

  if @oldest_start(at + 1) > oldest {
    ended = needs.remove(0)
    needs[0] = needs[0].at_least(ended)
  }

  needs
}

// Whether enough of the row is left for each of these needs.
fn WindowTracker.can_meet(self, needs: [Need], at: Size) -> Bool {
  proved require at <= @length, needs.size == @need_count(at)
  claim result == @have_room(needs, at)

  every i, need in needs {
    need.marked + need.unmarked <= @weight_left(@oldest_start(at) + i, at)
  }
}

fn WindowTracker.oldest_start(self, at: Size) -> Size { max(at - @span, 0) }

fn WindowTracker.newest_start(self, at: Size) -> Size { min(at, @length - @span) }

// What the positions from `at` on weigh, for a window whose start and end are either side of it.
fn WindowTracker.weight_left(self, start: Size, at: Size) -> i128 {
  proved require start <= at <= start + @span <= @length
  claim result == @room(start, at)

  inside = i128(start + @span - at)
  outside = i128(@length - start - @span)
  inside * @inside_weight + outside * @outside_weight
}

fn Need.after(self, mark: Bool, weight: Size) -> Need {
  if mark {
    Need { ..self, marked: less(@marked, weight) }
  } else {
    Need { ..self, unmarked: less(@unmarked, weight) }
  }
}

fn Need.at_least(self, other: Need) -> Need {
  Need { marked: max(@marked, other.marked), unmarked: max(@unmarked, other.unmarked) }
}

// What's still needed of an amount, once this much has been found.
fn less(needed: Size, found: Size) -> Size { max(needed - found, 0) }
