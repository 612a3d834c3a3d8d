// Rosters that are limited week by week, with answers that the package's owner worked out.
import big { Nat }
import filler { Cost, Puzzle, Rule, Shape }
import ./support/helpers { possible, refusal, summary, work }

test "a window counts known positions, and crosses the join" {
  rules: List<Rule> = [:window_total(["W"], width: 3, min: 0, max: 2)]
  expect summary(work("WW...", rules)) == "4 WWRWW -4"
  expect possible(work("WW...", rules)) == "W W R WR WR"
  expect summary(work("WW...", rules, :circular)) == "2 WWRWR -3"
  expect possible(work("WW...", rules, :circular)) == "W W R WR R"
}

test "an exact window makes a pattern that has to fit the circle" {
  rules: List<Rule> = [:window_total(["W"], width: 3, min: 2, max: 2)]
  expect summary(work(".....", rules)) == "3 WWRWW -4"
  expect summary(work(".....", rules, :circular)) == "0"
  expect summary(work("......", rules, :circular)) == "3 WWRWWR -4"
}

test "a window can be wider than the row" {
  expect summary(work("......", [:window_total(["W"], 7, min: 0, max: 5)])) == "63 WWWWWR -5"
  expect summary(work("......", [:window_total(["R"], 7, min: 2, max: none)])) == "63 WWWWWR -5"
  expect summary(work("....", [:window_total(["W"], 6, min: 0, max: 3)], :circular)) == "7 WRWR -2"
}

test "a row of no positions obeys every window total" {
  rule: Rule = :window_total(each(["W"], []), width: 3, min: 3, max: 3)
  expect summary(work("", [rule], each(Shape.all))) == "1  0"
}

test "a short row may be lengthened with what no symbol of the puzzle could give" {
  rule: Rule = each(:window_total(["W", "R"], 7, min: 0, max: 5), :window_total([], 7, 2, none))
  expect summary(work(".....", [rule])) == "32 WWWWW -5"
  expect summary(work("......", [rule])) == "0"
}

test "a window's width is checked after its names and its limits" {
  expect refusal(work(".....", [:window_total(["W"], 0, min: each(0, 1), max: none)]))
    == "a window total has a width of 0"
  expect refusal(work(".....", [:window_total(["W"], 3, min: 4, max: none)]))
    == "a window total's minimum of 4 is above its width of 3"
  expect refusal(work(".....", [:window_total(["W"], 0, min: 2, max: 1)]))
    == "a rule's minimum of 2 is above its maximum of 1"
  expect refusal(work(".....", [:window_total(["w"], 0, min: 2, max: 1)]))
    == `"w" isn't one of the puzzle's symbols`
}

test "chosen positions may be in any order, repeat and be known" {
  puzzle = work("W.....", [
    :run_length(["W"], min: 2, max: 3),
    :chosen_total(["W"], positions: [4, 0, 2, 2], min: 2, max: 2),
    :chosen_total(["W"], positions: [3], min: 0, max: 0),
  ])

  expect summary(puzzle) == "2 WWRRWW -4"
  expect possible(puzzle) == "W W WR R WR WR"
}

test "the first chosen position that's past the end is refused, after the names and the limits" {
  expect refusal(work(".....", [:chosen_total(["W"], [1, 7, 5], min: 0, max: none)]))
    == "a chosen total lists position 7, which is past the sequence's end"
  expect refusal(work(".....", [:chosen_total(["W"], [7], min: 2, max: 1)]))
    == "a rule's minimum of 2 is above its maximum of 1"
  expect refusal(work(".....", [:chosen_total(["w"], [7], min: 2, max: 1)]))
    == `"w" isn't one of the puzzle's symbols`
}

test "a minimum that the chosen positions can't reach isn't a mistake" {
  expect summary(work(".....", [:chosen_total(["W"], [0, 1], min: 3, max: none)])) == "0"
}

test "an empty list of positions has a total of 0" {
  expect summary(work("..", [:chosen_total(["W"], [], min: 0, max: 0)])) == "4 WW -2"
  expect summary(work(each("", ".."), [:chosen_total(["W"], [], min: 1, max: none)])) == "0"
}

test "a total for each week of a year needs few states" {
  rules = List.filled_by(52, week => {
    Rule.chosen_total(["W"], List.filled_by(7, day => Size(7 * week + day)), min: 5, max: 5)
  })

  puzzle = work(".".repeat(364), rules, each(Shape.all))
  expect summary(puzzle) == "{Nat.from_u64(21).pow(52)} {"WWWWWRR".repeat(52)} -260"
  expect filler.fill(puzzle, max_states: 364 * 3) succeeds
}

test "the second example in README.md gives what it says" {
  answer = filler.fill(Puzzle {
    symbols: ["W", "R"],
    known: List.filled(14, none),
    rules: [
      :window_total(["W"], width: 7, min: 0, max: 5),
      :chosen_total(["W"], positions: [5, 6, 12, 13], min: 0, max: 2),
      :chosen_total(["W"], positions: [2], min: 0, max: 0),
    ],
    shape: :circular,
    costs: [Cost { symbol: "W", amount: -1 }],
  })

  expect answer.count.decimal() == "4879"
  expect answer.cheapest?.symbols.join("") == "WWRWWWRWWRWWWR"
}
