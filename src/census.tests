test "a search that's too much work looks at a sample, of at least 64 baskets" {
  var plenty = Effort.new(), short = Effort.new(budget: 40_000), spent = Effort.new(budget: 0)
  expect plan_search([10, 4000], edit plenty) is none
  expect plan_search([10, 4000], edit short) == 2000
  expect plan_search([10, 4000], edit spent) == 64
  expect plan_search([10, 64], edit spent) is none
}
