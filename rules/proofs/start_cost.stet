// The lemmas behind the claims in start_cost.stet.
part of start_cost

// The runs that start before this position, if the row is read as a straight one.
spec fn starts_before(marks: [Bool], end: Int) -> Int {
  require 0 <= end <= marks.size
  decreases end

  if end == 0 { return 0 }
  starts_before(marks, end - 1) + Int(marks[end - 1] and (end == 1 or not marks[end - 2]))
}

// Whether the last run and the first are two on a straight row, and one in this shape.
spec fn is_joined(marks: [Bool], shape: Shape) -> Bool {
  shape is :circular
    and marks.size > 0
    and marks[0]
    and marks[marks.size - 1]
    and not every mark in marks { mark }
}

proof fn join_saves_a_start(marks: [Bool], shape: Shape, end: Int) {
  require 0 <= end <= marks.size
  decreases end
  claim range_list(0, end).count(at => is_start(marks, shape, at))
    == starts_before(marks, end) - Int(end > 0 and is_joined(marks, shape))

  if end > 0 { join_saves_a_start(marks, shape, end - 1) }
}

// The runs that have been counted once this many symbols are read. In the end, that's all of them.
pub spec fn StartTracker.runs_counted(self, row: [Size], done: Int) -> Int {
  marks = marks_of(row, @group)
  if 0 <= done < row.size { starts_before(marks, done) } else { start_count(marks, @shape) }
}

pub spec fn StartTracker.change(self, memory: Progress, at: Int, symbol: Int) -> Int {
  claim -1 <= result <= 1

  if not (0 <= symbol < @group.size and @group[symbol]) { return 0 }
  Int(not memory.is_running) - Int(at == @length - 1 and memory.opening is :ended)
}

pub proof fn change_is_exact(tracker: StartTracker, memory: Progress, row: [Size], at: Int) {
  require tracker.describes(memory, row, at), at < row.size
  claim tracker.runs_counted(row, at + 1)
    == tracker.runs_counted(row, at) + tracker.change(memory, at, row[at])

  join_saves_a_start(marks_of(row, tracker.group), tracker.shape, row.size)
}
