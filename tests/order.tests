// The order in which rules are unrolled. Easy puzzles have to stay easy, however their rules are
// listed or worded.
import filler { Puzzle, Rule, Shape }
import random
import ./support/drawing { random_puzzle_with_starts, random_rule }
import ./support/helpers { least_limit, open_row, sample_limit }
import ./ward { shifts, ward }

test "a ward's year is answered wherever one nurse's total is listed, and however it's worded" {
  set_time_limit(120s)
  var totals: List<Rule> = [
    :total(shifts, min: 200, max: 220),
    :total(["L"], min: 0, max: 80),
    :total(["N"], min: 0, max: 60),
  ]

  if each(true, false) {
    totals.insert(each(0..=3), :total(["L", "N"], min: 0, max: 4))
  } else {
    totals.insert(each(0, 3), :total(["E", "R"], min: 360, max: none))
  }

  puzzle = ward(364, :straight, totals)
  expect filler.fill(puzzle, sample_limit).count.decimal()
    == "2390617355554942188263290201836226986292084176942314209459838246441341139065296805012249"
}

// Lists a rule's symbols and positions backwards, and then again.
fn relisted(rule: Rule) -> Rule {
  match rule {
    :run_length(group, min, max) => :run_length(group.reversed() + group, min, max)
    :after_run(group, from_length, then, count) =>
      :after_run(group.reversed() + group, from_length, then.reversed() + then, count)
    :never_next(first, second) => :never_next(first.reversed() + first, second.reversed() + second)
    :total(group, min, max) => :total(group.reversed() + group, min, max)
    :window_total(group, width, min, max) =>
      :window_total(group.reversed() + group, width, min, max)
    :chosen_total(group, positions, min, max) =>
      :chosen_total(group.reversed() + group, positions.reversed() + positions, min, max)
  }
}

fn expect_order_changes_nothing(seed: u64) {
  var puzzle = random_puzzle_with_starts(seed), rng = random.new(~seed)
  if rng.below(2) == 0 { puzzle.start_costs.clear() }
  for _ in 0..3 {
    puzzle.rules.push(random_rule(edit rng, puzzle.symbols, puzzle.known.size))
  }

  var shuffled = Puzzle { ..puzzle, rules: puzzle.rules.map(rule => relisted(rule)) }
  rng.shuffle(edit shuffled.rules)
  rng.shuffle(edit shuffled.start_costs)
  expect filler.fill(shuffled) == filler.fill(puzzle)
  expect least_limit(shuffled) == least_limit(puzzle)
}

test "a random puzzle has the same answer and needs the same limit in any order" (seed: u64) {
  expect_order_changes_nothing(seed)
}

test "a fixed batch of puzzles has the same answers and needs the same limits in any order" {
  for seed in 0..500 { expect_order_changes_nothing(u64(seed)) }
}

// Two rules that differ in just one part are the likeliest to be left in the order that they came.
test "no two rules need a different limit when they swap places" {
  var rules = List<Rule>()
  groups: List<List<Text>> = [["a"], ["b"]]
  for group in groups {
    for (low, high) in [(Size(1), Size(2)), (2, 2), (2, 3)] {
      rules += [Rule.run_length(group, low, high), :total(group, low, high)]
      for width in 3..=4 { rules.push(:window_total(group, width, low, high)) }
      for middle in 1..=2 { rules.push(:chosen_total(group, [0, middle, 3], low, high)) }
      for then in groups { rules.push(:after_run(group, low, then + ["c"], high)) }
    }

    for second in groups { rules.push(:never_next(group, second)) }
  }

  known: List<Text?> = [none, none, none, none, "a", none]
  puzzle = Puzzle { symbols: ["a", "b", "c"], known, shape: each(Shape.all) }
  for at, first in rules {
    for second in rules[..at] {
      expect least_limit(Puzzle { ..puzzle, rules: [first, second] })
        == least_limit(Puzzle { ..puzzle, rules: [second, first] })
    }
  }
}

// A ban that nothing can obey needs one state if it goes first, and any other needs one a position.
test "tied chosen totals go by one list of their positions and then their limits" {
  harmless: Rule = :chosen_total(["a"], [0, 2], min: 0, max: 0)

  // The hopeless rule's min is compared with the harmless one's position 2.
  (min, needed): (Size, Size) = each((2, 1), (3, 5))
  hopeless: Rule = :chosen_total(["a"], [0], min, max: none)
  expect least_limit(open_row("ab", 5, :straight, [harmless, hopeless])) == needed
  expect least_limit(open_row("ab", 5, :straight, [hopeless, harmless])) == needed
}

// One fixed order isn't enough, since it could be a bad one.
test "a tight total keeps the states few, wherever it's listed among looser ones" (seed: u64) {
  var rng = random.new(seed)
  jobs = List.filled_by(20, number => "{number}")
  var rules = jobs.map(job => Rule.total([job], min: 0, max: 1 + rng.below(9)))
  rules.push(if rng.below(2) == 0 { :total(jobs, 0, 2) } else { :total(["idle"], 28, none) })
  rng.shuffle(edit rules)

  // A position needs a state for each way to have done up to two jobs.
  puzzle = Puzzle { symbols: jobs + ["idle"], known: List.filled(30, none), rules }
  expect filler.fill(puzzle, max_states: 30 * (1 + 20 + 210)) succeeds
}

fn weekdays(length: Size) -> List<Size> {
  List.filled_by(length, day => Size(day)).filter(day => day % 7 < 5)
}

test "one rule keeps a circle's calls off all of its weekdays" {
  ban: Rule = each(
    :chosen_total(["C"], weekdays(84), min: 0, max: 0),
    :chosen_total(["R"], weekdays(84), min: 60, max: none),
  )

  puzzle = open_row("CR", 84, :circular, [:window_total(["C"], 28, min: 0, max: 4), ban])
  answer = filler.fill(puzzle, sample_limit)
  expect answer.count.decimal() == "1446484"
  expect answer.possible.map(symbols => symbols.join("") + " ").join("")
    == "R R R R R CR CR ".repeat(12)
}

test "one rule keeps a year's calls off all of its weekdays" {
  set_time_limit(120s)
  puzzle = open_row("CR", 364, :straight, [
    :window_total(["C"], width: 56, min: 0, max: 4),
    :chosen_total(["C"], weekdays(364), min: 0, max: 0),
  ])

  expect filler.fill(puzzle, sample_limit).count.decimal() == "44573118314999524509"
}

// With two symbols, banning one from a position is the same as knowing that it holds the other.
test "a ban needs no more states than known positions do, however it's worded" (seed: u64) {
  var rng = random.new(seed)
  symbols: List<Text> = ["C", "R"]
  length = 6 + rng.below(9)
  rules = List.filled_by(1 + rng.below(3), _ => random_rule(edit rng, symbols, length))
  all_days = List.filled_by(length, day => Size(day))
  some_days = all_days.filter(_ => rng.below(3) > 0)
  width = 1 + rng.below(2 * length)
  bans: List<(Rule, List<Size>)> = [
    (:chosen_total(["C"], some_days, min: 0, max: 0), some_days),
    (:chosen_total(["R"], some_days + some_days, min: some_days.size, max: none), some_days),
    (:total(["C"], min: 0, max: 0), all_days),
    (:total(["R"], min: length, max: none), all_days),
    (:window_total(["C"], width, min: 0, max: 0), all_days),
    (:window_total(["R"], width, min: width, max: none), all_days),
    (:run_length(["C"], min: 0, max: 0), all_days),
  ]

  for shape in Shape.all {
    for (ban, days) in bans {
      banned = open_row("CR", length, shape, rules + [ban])
      var known = open_row("CR", length, shape, rules)
      for day in days { known.known[day] = "R" }

      // The ban itself takes one state a position.
      expect filler.fill(banned, max(least_limit(known), length)) == filler.fill(known)
    }
  }
}
