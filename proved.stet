// A check on meaning.stet itself, worded from the side of whoever works the rota. Users can't
// import this file, which is only here for its proof.
import ./meaning { is_completion, marks, runs_fit }
import ./puzzle { Puzzle }
import ./rules/proofs/marks as scanning { end_has_run, run_from }

// Wherever you start in a circle, even just before the join, you get a break within `max` nights.
pub proof fn nobody_works_past_the_limit(
  puzzle: Puzzle,
  row: [Text],
  nights: List<Text>,
  min: Size,
  max: Size,
  start: Size,
) {
  require puzzle.shape is :circular, puzzle.rules.has(:run_length(nights, min, max))
  require is_completion(puzzle, row), start < row.size, max < row.size
  claim any step in 0..=max { not nights.has(row[(start + step) % row.size]) }

  spec worked = marks(row, nights)
  prove runs_fit(worked, :circular, min, max)
  spec to_join = run_from(worked, start)
  spec crosses = start + to_join == row.size
  spec end = if crosses { run_from(worked, 0) } else { start + to_join }
  spec step = if crosses { to_join + end } else { to_join }
  end_has_run(worked, :circular, end)
  prove (start + step) % row.size == end
}
