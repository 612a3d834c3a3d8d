// Checks on meaning.stet itself, worded from the side of whoever plans or works the rota. Users
// can't import this file, which is only here for its proofs.
import ./meaning {
  are_marked_from, is_completion, is_marked, is_never_next, is_run, is_within, marks, obeys,
  runs_are_followed, runs_fit, marks_in, is_chosen, stretches_fit, count_from, is_start,
  start_count, full_cost,
}
import ./puzzle { Puzzle, Rule, Shape, StartCost }
import ./rules/proofs/marks as scanning {
  are_opposite, end_has_run, first_turn_is_counted, run_from, run_before, stretch_repeats,
}

part proofs/proved

// Wherever you start in a circle, even just before the join, you get a break within `max` nights.
pub proof fn nobody_works_past_the_limit(
  puzzle: Puzzle,
  row: [Text],
  nights: List<Text>,
  min: Size,
  max: Size,
  start: Size,
) {
  require puzzle.shape is :circular, puzzle.rules.has(:run_length(nights, min, max))
  require is_completion(puzzle, row), start < row.size, max < row.size
  claim any step in 0..=max { not nights.has(row[(start + step) % row.size]) }

  spec worked = marks(row, nights)
  prove runs_fit(worked, :circular, min, max)
  spec to_join = run_from(worked, start)
  spec crosses = start + to_join == row.size
  spec end = if crosses { run_from(worked, 0) } else { start + to_join }
  spec step = if crosses { to_join + end } else { to_join }
  end_has_run(worked, :circular, end)
  prove (start + step) % row.size == end
}

// Whichever day you count from, on a straight row or on a circle that's repeated for ever, you
// never work more than `max` days within the width, and a whole width has at least `min`.
pub proof fn no_stretch_is_past_its_limits(
  puzzle: Puzzle,
  row: [Text],
  shifts: List<Text>,
  width: Size,
  min: Size,
  max: Size,
  start: Size,
  days: Size,
) {
  require puzzle.rules.has(:window_total(shifts, width, min, max)), is_completion(puzzle, row)
  require row.size > 0, days <= width, puzzle.shape is :circular or start + days <= row.size

  spec worked =
    range_list(start, start + days).count(day => shifts.has(row[day.floor_mod(row.size)]))
  claim worked <= max
  claim if days == width { worked >= min }

  spec marked = marks(row, shifts)
  days_are_marks(row, shifts, puzzle.shape, start, days)
  part_of_stretch_fits(marked, puzzle.shape, width, min, max, start, days)
}

// "At most 5 shifts in any 7" and "at least 2 rests in any 7" agree, however short the row is.
pub proof fn shifts_and_rests_agree(
  row: [Text],
  shape: Shape,
  shifts: List<Text>,
  rests: List<Text>,
  width: Size,
  most_shifts: Size,
  fewest_rests: Size,
) {
  require every symbol in row { shifts.has(symbol) != rests.has(symbol) }
  require most_shifts + fewest_rests == width
  claim obeys(row, :window_total(shifts, width, 0, most_shifts), shape)
    == obeys(row, :window_total(rests, width, fewest_rests, none), shape)

  opposites_fit_alike(
    marks(row, shifts),
    marks(row, rests),
    shape,
    width,
    most_shifts,
    fewest_rests,
  )
}

// Someone who asked for no night on some days never gets one on any of them.
pub proof fn a_day_off_is_kept(
  puzzle: Puzzle,
  row: [Text],
  nights: List<Text>,
  days: List<Size>,
  day: Size,
) {
  require puzzle.rules.has(:chosen_total(nights, days, 0, 0)), is_completion(puzzle, row)
  require days.has(day), day < row.size
  claim not nights.has(row[day])

  prove range_list(0, row.size)[day] == day and is_chosen(days, day)
}

// No run is empty, so a length of 0 allows the same rows as a length of 1.
pub proof fn zero_means_one(
  row: [Text],
  shape: Shape,
  nights: List<Text>,
  max: Size?,
  rests: List<Text>,
  count: Size,
) {
  claim obeys(row, :run_length(nights, 0, max), shape)
    == obeys(row, :run_length(nights, 1, max), shape)
  claim obeys(row, :after_run(nights, 0, rests, count), shape)
    == obeys(row, :after_run(nights, 1, rests, count), shape)
}

// The join is like any other place in a circle. Moving the first symbol to the end never makes a
// row break a rule. Nor can it mend one, since enough such turns bring the row back. A
// chosen total is left out, since its positions stay where they are.
pub proof fn the_join_is_nowhere_special(row: [Text], rule: Rule) {
  require row.size > 0, obeys(row, rule, :circular), rule is not :chosen_total(_, _, _, _)

  spec turned = row[1..] + [row[0]]
  claim obeys(turned, rule, :circular)

  match rule {
    :run_length(group, min, max) =>
      turned_runs_fit(marks(row, group), marks(turned, group), min, max)
    :after_run(group, from_length, then, count) => turned_runs_are_followed(
      marks(row, group),
      marks(turned, group),
      from_length,
      marks(row, then),
      marks(turned, then),
      count,
    )
    :never_next(first, second) => turned_neighbors(
      marks(row, first),
      marks(turned, first),
      marks(row, second),
      marks(turned, second),
    )
    :window_total(group, width, min, max) =>
      turned_stretches_fit(marks(row, group), marks(turned, group), width, min, max)
    :total(_, _, _) | :chosen_total(_, _, _, _) => {}
  }
}

// Nobody pays twice for one run. Each run pays where it begins, and nowhere along the way, even if
// that crosses the join. One that fills a circle could be said to begin anywhere, so take it
// from 0.
pub proof fn each_run_pays_once(worked: [Bool], shape: Shape, start: Int, length: Int) {
  require is_run(worked, shape, start, length), length < worked.size or start == 0
  claim every step in 0..length {
    is_start(worked, shape, (start + step) % worked.size) == (step == 0)
  }

  prove every step in 0..length {
    is_start(worked, shape, (start + step) % worked.size) == (step == 0)
  } by {
    step_of_run(worked, shape, start, length, step)
  }
}

// A machine that's never used pays nothing, and one that's used at all has to be started.
pub proof fn only_use_is_paid_for(worked: [Bool], shape: Shape) {
  claim (start_count(worked, shape) > 0) == any mark in worked { mark }

  marks_need_a_start(worked, shape)
}

// A rota pays for as many starts whichever day you write it from.
pub proof fn turning_saves_no_start(row: [Text], group: [Text]) {
  require row.size > 0

  spec turned = row[1..] + [row[0]]
  claim start_count(marks(turned, group), :circular) == start_count(marks(row, group), :circular)

  turned_starts(marks(row, group), marks(turned, group))
}

// Start costs never change which rows are completions, or how many there are.
pub proof fn start_costs_forbid_nothing(puzzle: Puzzle, start_costs: List<StartCost>, row: [Text]) {
  spec other = Puzzle { ..puzzle, start_costs }
  claim is_completion(other, row) == is_completion(puzzle, row)
  claim count_from(other, [], puzzle.known.size) == count_from(puzzle, [], puzzle.known.size)
}

// Listing the rules in another order never changes which rows are completions, how many there are,
// or what each costs.
pub proof fn order_changes_no_answer(puzzle: Puzzle, rules: List<Rule>, row: [Text]) {
  require is_permutation(rules, puzzle.rules)

  spec other = Puzzle { ..puzzle, rules }
  claim is_completion(other, row) == is_completion(puzzle, row)
  claim count_from(other, [], puzzle.known.size) == count_from(puzzle, [], puzzle.known.size)
  claim full_cost(other, row) == full_cost(puzzle, row)

  same_rows_count_alike(other, puzzle, [], puzzle.known.size)
}
