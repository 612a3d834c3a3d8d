// A ward's month, with answers that the package's owner worked out.
import filler { Cost, Puzzle, Rule, Shape, StartCost }
import ./support/helpers { count, summary }

const five_in_seven: Rule = :window_total(shifts, width: 7, min: 0, max: 5)

// Four weeks of the ward, in which each shift is paid for.
fn month(shape: Shape, more_rules: [Rule]) -> Puzzle {
  costs = [
    Cost { symbol: "E", amount: 100 },
    Cost { symbol: "L", amount: 110 },
    Cost { symbol: "N", amount: 130 },
  ]

  Puzzle { ..ward(28, shape, more_rules), costs }
}

test "a ward's month is limited week by week, at weekends and on one night" {
  var rules: List<Rule> = [:total(["N"], min: 4, max: 7), :total(shifts, min: 18, max: 20)]
  expect count(month(:straight, rules)) == "4614923720"

  rules.push(five_in_seven)
  expect summary(month(:straight, rules)) == "647575678 EEEEERREEEEERREEEERRNNRRNNRR 1920"

  rules.push(:chosen_total(shifts, [5, 6, 12, 13, 19, 20, 26, 27], min: 0, max: 4))
  rules.push(:chosen_total(["N"], [11], min: 0, max: 0))
  expect summary(month(:straight, rules)) == "115705318 EEEEERREEEEERREEEERRNNRRNNRR 1920"
}

test "a ward's month pays to call a nurse in, and more for a block of nights" {
  rules: List<Rule> = [
    :total(["N"], min: 4, max: 7),
    :total(shifts, min: 18, max: 20),
    five_in_seven,
  ]
  start_costs = [
    StartCost { symbols: ["N"], amount: 200 },
    StartCost { symbols: shifts, amount: 50 },
  ]
  expect summary(Puzzle { ..month(:straight, rules), start_costs })
    == "647575678 EEEEERREEEEERREEENNRRENNRRRR 2520"
}

test "a ward's month that repeats is limited week by week" {
  expect count(month(:circular, [])) == "22217770852"
  expect summary(month(:circular, [five_in_seven]))
    == "4987109542 EERREERRRREERRRREERRRREERRRR 1000"
}
