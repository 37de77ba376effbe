// Days, runs of days, and how they're written for people.
import time

// Days are counted from 1 January 1970, so that the rules need only arithmetic.
pub type Day = time.DayNumber

// The first day of the year 0, and the last of 9999.
pub const earliest: Day = -719_528
pub const latest: Day = 2_932_896

// A run of days, which includes both of its ends.
pub data Span { first: Day, last: Day } where first <= last

pub const weekday_names: [Str; 7] = [
  "Monday", "Tuesday", "Wednesday", "Thursday", "Friday", "Saturday", "Sunday",
]

pub fn Span.has(self, day: Int) -> Bool {
  claim result == not (day < @first or day > @last)

  @first <= day <= @last
}

pub fn Span.overlaps(self, other: Span) -> Bool { @first <= other.last and other.first <= @last }

// Monday is 0. Day 0 was a Thursday.
pub fn weekday(day: Int) -> Size {
  claim result < 7
  claim if earliest <= day <= latest { result + 1 == date(day).weekday() }

  (day.floor_mod(7) + 3) % 7
}

// The Monday of this day's week.
pub fn monday(day: Day) -> Int { day - weekday(day) }

pub fn date(day: Day) -> time.Date { time.Date.from_day_number(day) }

// As in "5 Jul".
pub fn short_text(day: Day) -> Text {
  "{date(day).day} {time.month_names[date(day).month - 1].first_bytes(3)}"
}

// As in "Mon 5 Jul".
pub fn text(day: Day) -> Text {
  "{weekday_names[weekday(day)].first_bytes(3)} {short_text(day)}"
}

// As in "Mon 5 Jul 2027".
pub fn long_text(day: Day) -> Text { "{text(day)} {date(day).year}" }

// As in "Mon 5 Jul to Fri 9 Jul 2027".
pub fn Span.long_text(self) -> Text {
  if @first == @last { return long_text(@first) }
  start = if date(@first).year == date(@last).year { text(@first) } else { long_text(@first) }
  "{start} to {long_text(@last)}"
}

// As in "5–9 Jul" or "29 Jul–14 Aug".
pub fn Span.short_text(self) -> Text {
  if @first == @last { return short_text(@first) }
  is_one_month = date(@first).year_month() == date(@last).year_month()
  start = if is_one_month { "{date(@first).day}" } else { short_text(@first) }
  "{start}–{short_text(@last)}"
}
