// Helpers that several test files share.
import time
import ./days { Day, Span }
import ./leave { Leave }
import ./queue { Entry, Queue, Request }
import ./team { Cover, Team }
import ./team_files

pub fn day(text: Str) -> Day {
  (time.Date.parse(text) else panic("that's a date")).day_number()
}

// July 2027 has Mondays on the 5th, 12th, 19th and 26th.
pub fn july(number: Int) -> Day { day("2027-07-01") + number - 1 }

pub fn in_july(first: Int, last: Int) -> Span { Span { first: july(first), last: july(last) } }

// Bo is the link: the bakery can do without Ana only if Bo moves from the till to the ovens.
pub const people_csv = """
  name,skills,works,allowance
  Ana,Baker,Mon-Fri,10
  Bo,Baker; Till,Mon-Sat,10
  Cy,Till,Mon-Sat,3
  """

pub const roles_csv = """
  role,needed,days,first,last
  Baker,1,Mon-Fri,,
  Till,1,Mon-Sat,,
  """

pub const holidays_csv = """
  date,name,workplace
  2027-07-14,Fair day,closed
  2027-07-21,Founders day,open
  """

pub const requests_csv = """
  name,first,last,received
  Bo,2027-07-09,2027-07-13,2027-05-02
  Ana,2027-07-05,2027-07-09,2027-05-01
  Cy,2027-07-19,2027-07-24,2027-05-03
  """

pub const bakery_files: [(Str, [u8])] = [
  ("shop/people.csv", people_csv),
  ("shop/roles.csv", roles_csv),
  ("shop/holidays.csv", holidays_csv),
  ("shop/requests.csv", requests_csv),
]

pub fn bakery() -> Team { team_files.parse(people_csv, roles_csv, holidays_csv) }

pub fn covered(cover: [Cover]) -> Team { Team { ..bakery(), cover } }

// Ana is the only one who is off on Saturdays. Everyone is off on Sundays.
pub fn ana_covers(number: Int) -> Cover { Cover { day: july(number), person: 0 } }
pub fn bo_covers(number: Int) -> Cover { Cover { day: july(number), person: 1 } }
pub fn cy_covers(number: Int) -> Cover { Cover { day: july(number), person: 2 } }

pub fn ana(first: Int, last: Int) -> Leave { Leave { person: 0, span: in_july(first, last) } }
pub fn bo(first: Int, last: Int) -> Leave { Leave { person: 1, span: in_july(first, last) } }
pub fn cy(first: Int, last: Int) -> Leave { Leave { person: 2, span: in_july(first, last) } }

// The bakery's queue, in which these requests are waiting.
pub fn waiting(asked: [Leave], cover: [Cover] = []) -> Queue {
  Queue(
    covered(cover),
    asked.map(one => Entry { request: Request { leave: one, received: day("2027-05-01") } }),
  )
}
