import ./fixtures { ana, ana_covers, bakery, bo, covered, cy, in_july }

test "the longest part lies between the days that fall short" {
  expect longest_part(bakery(), [bo(6, 6), bo(13, 13)], ana(5, 15)) == in_july(7, 12)
}

test "a weekend doesn't make a part longer, and isn't left at its ends" {
  expect longest_part(bakery(), [bo(5, 5)], ana(2, 7)) == in_july(6, 7)
  expect longest_part(bakery(), [bo(2, 2), bo(12, 12)], ana(2, 12)) == in_july(5, 9)
}

test "the earliest of two equal parts is offered" {
  expect longest_part(bakery(), [bo(7, 7)], ana(5, 9)) == in_july(5, 6)
}

test "a part fits the allowance, and a holiday that would be worked stretches it" {
  expect longest_part(bakery(), [], cy(5, 10)) == in_july(5, 7)
  expect longest_part(bakery(), [], cy(15, 24)) == in_july(17, 21)
  expect longest_part(bakery(), [cy(5, 9)], cy(19, 24)) == in_july(21, 21)
}

test "there's no offer of days that the person has off anyway" {
  expect longest_part(bakery(), [bo(9, 12)], ana(9, 12)) is none
  expect longest_part(bakery(), [ana(8, 8), bo(9, 9)], ana(8, 9)) is none
}

test "a part never spans its person's cover, even if that has lapsed" {
  expect longest_part(covered([ana_covers(10)]), [], ana(7, 13)) == in_july(7, 9)
  expect longest_part(covered([ana_covers(6)]), [], ana(5, 9)) == in_july(7, 9)
  expect longest_part(covered([ana_covers(10)]), [], bo(7, 13)) == in_july(7, 13)
}
