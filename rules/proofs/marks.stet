// Restates meaning.stet in the terms of a scan from left to right, as the trackers make.
import ../../meaning { are_marked_from, is_marked, is_run, marks_in }
import ../../puzzle { Shape }

// The marks of a row of numbered symbols.
pub spec fn marks_of(row: [Size], group: [Bool]) -> [Bool] {
  row.map(symbol => symbol < group.size and group[symbol])
}

// The number of marks in a row that end just before this position.
pub spec fn run_before(marks: [Bool], at: Int) -> Int {
  require 0 <= at <= marks.size
  decreases at
  claim 0 <= result <= at
  claim every i in at - result..at { marks[i] }
  claim result == at or not marks[at - result - 1]

  if at > 0 and marks[at - 1] { run_before(marks, at - 1) + 1 } else { 0 }
}

// The number of marks in a row from this position on.
pub spec fn run_from(marks: [Bool], at: Int) -> Int {
  require 0 <= at <= marks.size
  decreases marks.size - at
  claim 0 <= result <= marks.size - at
  claim every i in at..at + result { marks[i] }
  claim at + result == marks.size or not marks[at + result]

  if at < marks.size and marks[at] { run_from(marks, at + 1) + 1 } else { 0 }
}

// The length of the run that this unmarked position ends, with its part before the join if any.
pub spec fn run_ended_by(marks: [Bool], shape: Shape, end: Int) -> Int {
  require 0 <= end < marks.size

  before = run_before(marks, end)
  if shape is :circular and before == end { before + run_before(marks, marks.size) } else { before }
}

// An unmarked position ends a run, unless that would be empty.
pub proof fn end_has_run(marks: [Bool], shape: Shape, end: Int) {
  require 0 <= end < marks.size, not marks[end]

  spec length = run_ended_by(marks, shape, end)
  claim length < marks.size
  claim if length > 0 {
    is_run(
      marks,
      shape,
      if length <= end { end - length } else { end - length + marks.size },
      length,
    )
  }
}

// A run stops at an unmarked position, or at the end of a straight row, or else fills the row.
pub proof fn run_has_end(marks: [Bool], shape: Shape, start: Int, length: Int) {
  require is_run(marks, shape, start, length)

  spec end = if start + length < marks.size { start + length } else { start + length - marks.size }
  claim if length == marks.size or (shape is :straight and start + length >= marks.size) {
    run_before(marks, marks.size) == length and (shape is :circular or start + length == marks.size)
  } else {
    not marks[end] and run_ended_by(marks, shape, end) == length
  }

  prove every at in 0..start + length - marks.size {
    is_marked(marks, shape, at + marks.size) and marks[at]
  }
}

pub proof fn turn_changes_nothing(marks: [Bool], from: Int, count: Int) {
  require marks.size > 0
  claim are_marked_from(marks, :circular, from + marks.size, count)
    == are_marked_from(marks, :circular, from, count)

  prove every at in from..from + count {
    is_marked(marks, :circular, at + marks.size) == is_marked(marks, :circular, at)
  }
}

// Moving a stretch on by a whole turn changes nothing.
pub proof fn stretch_repeats(marks: [Bool], start: Int, width: Int) {
  require marks.size > 0, width >= 0
  decreases width
  claim marks_in(marks, :circular, start + marks.size, width)
    == marks_in(marks, :circular, start, width)

  if width > 0 {
    stretch_repeats(marks, start, width - 1)
    last = start + width - 1
    prove is_marked(marks, :circular, last + marks.size) == is_marked(marks, :circular, last)
  }
}

pub spec fn marks_before(marks: [Bool], at: Int) -> Int {
  marks[..min(max(at, 0), marks.size)].count(mark => mark)
}

pub proof fn first_turn_is_counted(marks: [Bool], shape: Shape, end: Int) {
  require 0 <= end <= marks.size
  decreases end
  claim marks_in(marks, shape, 0, end) == marks_before(marks, end)

  if end > 0 { first_turn_is_counted(marks, shape, end - 1) }
}

pub spec fn are_opposite(a: [Bool], b: [Bool]) -> Bool {
  a.size == b.size and every at in 0..a.size { a[at] != b[at] }
}
