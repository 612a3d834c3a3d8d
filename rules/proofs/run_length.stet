// Why a RunTracker's memory is enough.
part of run_length

spec fn RunTracker.fits(self, run: Int) -> Bool { run == 0 or is_within(run, @min, @max) }

// The runs that have ended before this position fit, apart from one that opens a circle.
spec fn RunTracker.ended_runs_fit(self, marks: [Bool], at: Int) -> Bool {
  require at <= marks.size

  every end in 0..at {
    if not marks[end] and (@shape is :straight or run_before(marks, end) < end) {
      @fits(run_before(marks, end))
    }
  }
}

spec fn RunTracker.all_fit(self, marks: [Bool]) -> Bool {
  last = run_before(marks, marks.size)
  opening = if @shape is :circular and last < marks.size { run_from(marks, 0) } else { 0 }
  @ended_runs_fit(marks, marks.size) and @fits(last + opening)
}

spec fn RunTracker.none_is_too_long(self, marks: [Bool]) -> Bool {
  every at in 0..=marks.size { is_within(run_before(marks, at), 0, @max) }
}

// The length of the run that opens a circle, if it has ended before this position, or else 0.
spec fn RunTracker.opened(self, marks: [Bool], at: Int) -> Int {
  if @shape is :circular and run_from(marks, 0) < at { run_from(marks, 0) } else { 0 }
}

// What the last run and the opening one add up to, at this position.
spec fn RunTracker.joined(self, marks: [Bool], at: Int) -> Int {
  require 0 <= at <= marks.size

  run_before(marks, at) + @opened(marks, at)
}

// Each run that has begun has room to reach the minimum.
spec fn RunTracker.all_have_room(self, marks: [Bool]) -> Bool {
  every at in 0..=marks.size { @has_room(marks, at) }
}

spec fn RunTracker.has_room(self, marks: [Bool], at: Int) -> Bool {
  require 0 <= at <= marks.size

  @joined(marks, at) == 0 or @joined(marks, at) + marks.size - at >= @min
}

spec fn RunTracker.remembers(self, memory: Runs, marks: [Bool], at: Int) -> Bool {
  if not 0 <= at <= marks.size == @length { return false }
  (current, opening) = (run_before(marks, at), @opened(marks, at))
  most = if is_within(current + opening + @length - at, 0, @max) { @min } else { @length }
  @ended_runs_fit(marks, at)
    and is_within(current, 0, @max)
    and is_within(opening, 0, @max)
    and memory.current == min(current, most)
    and if memory.opening is some(counted) {
      (@shape is :straight or current < at) and counted == min(opening, most)
    } else {
      @shape is :circular and current == at
    }
}

proof fn scan_is_enough(tracker: RunTracker, marks: [Bool]) {
  claim runs_fit(marks, tracker.shape, tracker.min, tracker.max) == tracker.all_fit(marks)

  shape = tracker.shape
  if runs_fit(marks, shape, tracker.min, tracker.max) {
    prove tracker.ended_runs_fit(marks, marks.size) by {
      prove every end in 0..marks.size {
        if not marks[end] { tracker.fits(run_ended_by(marks, shape, end)) }
      } by {
        end_has_run(marks, shape, end)
      }
    }
  }

  if tracker.all_fit(marks) {
    prove every start in 0..marks.size {
      every length in 1..=marks.size {
        if is_run(marks, shape, start, length) { tracker.fits(length) }
      }
    } by {
      run_has_end(marks, shape, start, length)
    }
  }
}

proof fn never_too_long(tracker: RunTracker, marks: [Bool]) {
  claim if tracker.all_fit(marks) { tracker.none_is_too_long(marks) }
}

proof fn always_has_room(tracker: RunTracker, marks: [Bool]) {
  claim if tracker.all_fit(marks) { tracker.all_have_room(marks) }

  if not tracker.all_fit(marks) { return }
  prove every at in 0..=marks.size { tracker.has_room(marks, at) }
}
