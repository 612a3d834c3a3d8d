// The hospital ward that README.md's figures are for. This isn't a .tests file, so that the program
// in slow/ can import it too.
import filler { Puzzle, Rule, Shape }

// Early, late and night. The fourth symbol is R, for a rest.
pub const shifts: List<Text> = ["E", "L", "N"]

pub fn ward(length: Size, shape: Shape, more_rules: [Rule]) -> Puzzle {
  rules: List<Rule> = [
    :run_length(["N"], min: 2, max: 3),
    :after_run(["N"], from_length: 1, then: ["R"], count: 2),
    :run_length(shifts, min: 2, max: 5),
    :run_length(["R"], min: 1, max: 4),
    :never_next(["L"], ["E"]),
  ]

  Puzzle {
    symbols: shifts + ["R"],
    known: List.filled(length, none),
    rules: rules + more_rules,
    shape,
  }
}
