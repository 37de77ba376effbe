// The two files that are written for people: the replies and the leave calendar.
import time
import unicode
import ./days { Day, Span }
import ./queue { Entry, Queue }
import ./team { Person, Team }
import ./wording

// How the subject of each kind of letter begins.
pub const reply_subject = "Your leave request for"
pub const note_subject = "Your cover"

// Has the latest reply to each request that's been decided, oldest request first, and then a note
// to each person who covers.
pub fn replies(requests: Queue) -> Text {
  var letters = requests.entries
    .filter(entry => entry.status is not :waiting | :withdrawn)
    .map(entry => {
      asked = entry.request.leave
      name = requests.team.name_of(asked.person)
      letter(name, "{reply_subject} {asked.span.long_text()}", entry.reply)
    })

  for at, person in requests.team.people {
    dates = requests.team.cover_days(at)
    if not dates.is_empty() {
      letters.push(letter(person.name, note_subject, wording.cover_note(dates)))
    }
  }

  if letters.is_empty() {
    "Nothing has been decided yet.\n"
  } else {
    letters.join("\n{"-".repeat(72)}\n\n")
  }
}

fn letter(name: Str, subject: Str, body: Str) -> Text {
  "To: {name}\nSubject: {subject}\n\nHi {name},\n\n{body}\n"
}

// Whether the text of replies.txt has a letter with such a subject.
pub fn has_letter(text: Str, subject: Str) -> Bool {
  text.lines().any(line => line.starts_with("Subject: {subject}"))
}

table Kind | note: Str {
  leave    | ""
  offer    | " (offered)"
  cover    | " (cover)"
}

// Leave that's been granted or offered, or a day of cover.
data Booking { person: Size, span: Span, kind: Kind }

// A wall chart for each month that has any leave or cover. It leaves out allowances and declined
// requests, so that it can be put up for everyone to see.
pub fn calendar(requests: Queue) -> Text {
  away = requests.entries.filter_map(entry => booking_of(entry))
  covering = cover_bookings(requests.team)
  var months = Map<time.YearMonth, List<Booking>>()
  for booking in (away + covering).sorted_by(one => one.span.first) {
    first = days.date(booking.span.first).year_month()
    for month in first.through(days.date(booking.span.last).year_month()) {
      months.get_or_insert(month, []).push(booking)
    }
  }

  if months.is_empty() { return "Leave calendar\n\nNo leave is booked.\n" }
  var text = "Leave calendar\n\n# on leave   ? offered, and not yet accepted   . day off   * closed"
  text += if covering.is_empty() { "\n" } else { "   + cover\n" }

  // The bookings came in order of their first days, so the months are in order too.
  for month, bookings in months { text += "\n{chart(requests.team, month, bookings)}" }
  text
}

fn booking_of(entry: Entry) -> Booking? {
  granted = try entry.booking()
  kind: Kind = if entry.status is :offered(_) { :offer } else { :leave }
  Booking { person: granted.person, span: granted.span, kind }
}

fn cover_bookings(team: Team) -> List<Booking> {
  team.sorted_cover().filter(cover => not team.is_lapsed(cover)).map(cover => Booking {
    person: cover.person,
    span: Span { first: cover.day, last: cover.day },
    kind: :cover,
  })
}

fn chart(team: Team, month: time.YearMonth, bookings: [Booking]) -> Text {
  dates = month.first_day().through(month.last_day()).map(date => date.day_number())
  weekdays = dates.map(day => days.weekday_names[days.weekday(day)].first_bytes(2))
  var rows: List<(Text, List<Text>)> = [
    ("", dates.map(day => "{days.date(day).day}")),
    ("", weekdays.map(name => "{name}")),
  ]
  for at, person in team.people {
    own = bookings.filter(booking => booking.person == at)
    if not own.is_empty() {
      rows.push((person.name, dates.map(day => "{symbol(team, person, own, day)}")))
    }
  }

  width = rows.map(((name, _)) => unicode.display_width(name)).max() else 0
  var text = "{time.month_names[month.month - 1]} {month.year}\n"
  for (name, cells) in rows {
    line = unicode.pad_end(name, width) + cells.map(cell => cell.pad_start(3)).join("")
    text += "{line.trim_end()}\n"
  }

  text += "\n"
  for booking in bookings {
    text += "  {team.name_of(booking.person)}: {booking.span.long_text()}{booking.kind.note}\n"
  }

  for day in dates {
    if team.holidays.get(day) is some(holiday) {
      text += "  {days.text(day)}: {wording.holiday(holiday)}\n"
    }
  }

  text
}

fn symbol(team: Team, person: Person, own: [Booking], day: Day) -> Str {
  if own.any(booking => booking.span.has(day) and booking.kind is :cover) { return "+" }
  if not team.is_due_in(person, day) {
    return if team.is_closed(day) { "*" } else { "." }
  }

  if own.any(booking => booking.span.has(day) and booking.kind is :leave) { return "#" }
  if own.any(booking => booking.span.has(day)) { "?" } else { "" }
}
