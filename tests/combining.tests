// Easy puzzles have to stay easy, however their rules are listed or worded.
import filler { Puzzle, Rule }
import ./rosters { shifts, ward }

// The limit that README.md gives as an example.
const sample_limit = 10_000_000

test "a ward's year is answered wherever one nurse's total is listed, and however it's worded" {
  set_time_limit(120s)
  var totals: List<Rule> = [
    :total(shifts, min: 200, max: 220),
    :total(["L"], min: 0, max: 80),
    :total(["N"], min: 0, max: 60),
  ]

  if each(true, false) {
    totals.insert(each(0..=3), :total(["L", "N"], min: 0, max: 4))
  } else {
    totals.insert(each(0, 3), :total(["E", "R"], min: 360, max: none))
  }

  puzzle = Puzzle { ..ward(364, :straight, totals), costs: [] }
  expect filler.fill(puzzle, sample_limit).count.decimal()
    == "2390617355554942188263290201836226986292084176942314209459838246441341139065296805012249"
}
