import ./fixtures { day, in_july }

test "weekdays agree with the calendar" (any_day: Day) {
  expect weekday(any_day) + 1 == date(any_day).weekday()
}

test "a span names each year that it needs to" {
  expect in_july(5, 5).long_text() == "Mon 5 Jul 2027"
  expect in_july(5, 9).long_text() == "Mon 5 Jul to Fri 9 Jul 2027"
  expect Span { first: day("2027-12-30"), last: day("2028-01-03") }.long_text()
    == "Thu 30 Dec 2027 to Mon 3 Jan 2028"
}
