import ./fixtures { ana, ana_covers, bakery, bo, covered, cy, cy_covers, july }

fn short_days(booked: [Leave], leave: Leave) -> List<Int> {
  assess(bakery(), booked, leave).gaps.map(gap => gap.day - july(1) + 1)
}

test "leave is safe if the others can be moved around to fill the roles" {
  expect assess(bakery(), [], ana(5, 9)) == Assessment { gaps: [], cost: 5, left: 10 }
  expect staffing_on(bakery(), [ana(5, 9)], july(5)).roster == [none, 0, 1]
}

test "a day is short if one person would have to fill two roles" {
  expect assess(bakery(), [ana(5, 9)], cy(9, 10)).gaps
    == [Gap { day: july(9), missing: 1, scarce: [0, 1], was_short: false }]
}

test "an open holiday needs staff, and a closed one doesn't" {
  expect short_days([ana(12, 23)], bo(14, 14)) == []
  expect short_days([ana(12, 23)], bo(21, 21)) == [21]
}

test "a day that's already short counts only if the person would have worked it" {
  booked = [bo(9, 10), cy(9, 10)]
  expect assess(bakery(), booked, ana(9, 11)).gaps
    == [Gap { day: july(9), missing: 2, scarce: [0, 1], was_short: true }]
}

test "weekends, holidays and days that are already booked cost nothing" {
  expect cost(bakery(), [], ana(10, 25)) == 8
  expect cost(bakery(), [ana(12, 13), bo(15, 16)], ana(10, 25)) == 6
  expect allowance_left(bakery(), [ana(5, 9), bo(5, 9), ana(8, 14)], 0) == 3
}

test "the allowance may be used up, but not exceeded" {
  expect assess(bakery(), [], cy(5, 7)).is_safe()
  expect not assess(bakery(), [], cy(5, 8)).is_safe()

  // Someone who was granted too much may still take a holiday off.
  expect assess(bakery(), [cy(5, 9)], cy(21, 21)).is_safe()
}

test "someone who covers is in on that day alone, and frees a colleague for another role" {
  var shop = covered([ana_covers(10)])
  shop.needs[0].weekdays[5] = true
  expect staffing_on(shop, [cy(10, 17)], july(10)).roster == [0, 1, none]
  expect assess(shop, [], cy(10, 17)).gaps.map(gap => gap.day) == [july(17)]
}

test "each day of cover earns a day, unless it's closed or has become a usual workday" {
  var shop = covered([cy_covers(18), ana_covers(10), cy_covers(11), cy_covers(12)])
  expect allowance_left(shop, [], 2) == 5 and assess(shop, [], cy(5, 9)).is_safe()
  shop.holidays[july(11)] = team.Holiday { name: "Fete", is_open: true }
  expect shop.cover_days(2) == [july(11), july(18)]
  shop.holidays[july(11)] = team.Holiday { name: "Fete", is_open: false }
  expect allowance_left(shop, [], 2) == 4 and not assess(shop, [], cy(5, 9)).is_safe()
}
