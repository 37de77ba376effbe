// Helpers that several test files share.
import time
import ./days { Day, Span }

pub fn day(text: Str) -> Day {
  (time.Date.parse(text) else panic("that's a date")).day_number()
}

// July 2027 has Mondays on the 5th, 12th, 19th and 26th.
pub fn july(number: Int) -> Day { day("2027-07-01") + number - 1 }

pub fn in_july(first: Int, last: Int) -> Span { Span { first: july(first), last: july(last) } }
