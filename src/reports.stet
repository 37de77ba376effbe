// The two files that are written for people: the replies and the leave calendar.
import time
import unicode
import ./days { Day, Span }
import ./queue { Entry, Queue }
import ./team { Person, Team }
import ./wording

// Has the latest reply to each request that's been decided, oldest request first.
pub fn replies(requests: Queue) -> Text {
  letters = requests.entries
    .filter(entry => entry.status is not :waiting | :withdrawn)
    .map(entry => {
      asked = entry.request.leave
      name = requests.team.people[asked.person].name
      "To: {name}\nSubject: Your leave request for {asked.span.long_text()}\n\nHi {name},\n\n{entry.reply}\n"
    })

  if letters.is_empty() {
    "Nothing has been decided yet.\n"
  } else {
    letters.join("\n{"-".repeat(72)}\n\n")
  }
}

// Leave that's been granted or offered.
data Booking { person: Size, span: Span, is_offer: Bool }

// A wall chart for each month that has any leave. It leaves out allowances and declined requests,
// so that it can be put up for everyone to see.
pub fn calendar(requests: Queue) -> Text {
  var months = Map<time.YearMonth, List<Booking>>()
  for booking in requests.entries
      .filter_map(entry => booking_of(entry))
      .sorted_by(one => one.span.first) {
    first = days.date(booking.span.first).year_month()
    for month in first.through(days.date(booking.span.last).year_month()) {
      months.get_or_insert(month, []).push(booking)
    }
  }

  if months.is_empty() { return "Leave calendar\n\nNo leave is booked.\n" }
  var text =
    "Leave calendar\n\n# on leave   ? offered, and not yet accepted   . day off   * closed\n"

  // The bookings came in order of their first days, so the months are in order too.
  for month, bookings in months { text += "\n{chart(requests.team, month, bookings)}" }
  text
}

fn booking_of(entry: Entry) -> Booking? {
  granted = try entry.booking()
  Booking { person: granted.person, span: granted.span, is_offer: entry.status is :offered(_) }
}

fn chart(team: Team, month: time.YearMonth, bookings: [Booking]) -> Text {
  dates = month.first_day().through(month.last_day()).map(date => date.day_number())
  weekdays = dates.map(day => days.weekday_names[days.weekday(day)].first_bytes(2))
  var rows: List<(Text, List<Text>)> = [
    ("", dates.map(day => "{days.date(day).day}")),
    ("", weekdays.map(name => "{name}")),
  ]
  for at, person in team.people {
    own = bookings.filter(booking => booking.person == at)
    if not own.is_empty() {
      rows.push((person.name, dates.map(day => "{symbol(team, person, own, day)}")))
    }
  }

  width = rows.map(((name, _)) => unicode.display_width(name)).max() else 0
  var text = "{time.month_names[month.month - 1]} {month.year}\n"
  for (name, cells) in rows {
    line = unicode.pad_end(name, width) + cells.map(cell => cell.pad_start(3)).join("")
    text += "{line.trim_end()}\n"
  }

  text += "\n"
  for booking in bookings {
    note = if booking.is_offer { " (offered)" } else { "" }
    text += "  {team.people[booking.person].name}: {booking.span.long_text()}{note}\n"
  }

  for day in dates {
    if team.holidays.get(day) is some(holiday) {
      text += "  {days.text(day)}: {wording.holiday(holiday)}\n"
    }
  }

  text
}

fn symbol(team: Team, person: Person, own: [Booking], day: Day) -> Str {
  if not team.is_due_in(person, day) {
    return if team.is_closed(day) { "*" } else { "." }
  }

  if own.any(booking => booking.span.has(day) and not booking.is_offer) { return "#" }
  if own.any(booking => booking.span.has(day)) { "?" } else { "" }
}
