// A real puzzle of this size would fill hundreds of gigabytes, so this tries just its sizes.
test "costs are only refused once their number times the positions reaches 2^64" {
  expect check_cost_count((1 << 32) - 1, (1 << 32) + 1) succeeds
  expect check_cost_count(1 << 56, 0) succeeds
  expect check_cost_count(1 << 24, 1 << 40) fails :too_many_costs(_, _)
  expect check_cost_count(1 << 56, 1 << 56) fails :too_many_costs(_, _)
  expect "{Mistake.too_many_costs(1 << 24, 1 << 40)}"
    == "16777216 costs over 1099511627776 positions could add up to more than an i128 holds"
}
