import ./fixtures { bakery, in_july, july }

test "only ordinary working days use the allowance" {
  shop = bakery()
  ana = shop.people[0]
  expect shop.is_due_in(ana, july(9)) and shop.uses_allowance(ana, july(9))

  // A Saturday, a closed holiday and an open one.
  expect not shop.is_due_in(ana, july(10)) and not shop.uses_allowance(ana, july(10))
  expect not shop.is_due_in(ana, july(14)) and not shop.uses_allowance(ana, july(14))
  expect shop.is_due_in(ana, july(21)) and not shop.uses_allowance(ana, july(21))
}

test "needs add up during their period, and a closed holiday has none" {
  var shop = bakery()
  shop.needs.push(Need { role: 0, count: 2, weekdays: [true; 7], period: in_july(9, 15) })
  expect [8, 9, 10, 14, 15, 16, 21].map(n => shop.needed(0, july(n))) == [1, 3, 2, 0, 3, 1, 1]
  expect [9, 10, 11].map(n => shop.needed(1, july(n))) == [1, 1, 0]
}
