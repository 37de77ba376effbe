// The small calendar: a row for each request, with a column for each day.
import unicode
import extra/term_ui as ui
import extra/tui { Run, Style }
import ./app { App, Review }
import ./days { Day, Span }
import ./layout
import ./leave { Assessment }
import ./queue { Entry }

const dim = Style { dim: true }

// The columns beside the name: the pointer, two dates, the status, and the spaces between them.
const other_columns = 35

// The columns after the days: one for the arrow, and one for the scroll bar.
const end_columns = 2

table Mark | symbol: Str | meaning: Str | style: Style {
  asked    | "░"         | "asked"      | Style {}
  short    | "!"         | "short"      | Style { color: :red, bold: true }
  approved | "█"         | "approved"   | Style { color: :green }
  offered  | "▒"         | "offered"    | Style { color: :cyan }
  refused  | "x"         | "declined"   | Style { dim: true }
  off      | "·"         | "day off"    | Style { dim: true }
}

pub fn show(edit app: App, review: Review, columns: Int) {
  name_width = layout.name_width(app.queue.team, at_least: "Who".size)
  weeks = max((columns - name_width - other_columns - end_columns) / 7, 1)
  asked = app.queue.entries[review.at].request.leave
  app.window_start = scrolled(app.window_start, weeks, asked.span, review.day)

  // The window may run past the first or the last day that has a date.
  start = app.window_start
  window = List.filled_by(weeks * 7, at => Day.of(start + at))
  heading(app, window, name_width, review.day)
  selected = ui.list("requests", app.queue.entries.size, review.at, at => {
    ui.styled_text(row(app, review, at, window, name_width), wraps: false)
  })

  if selected != review.at { app.select(selected) }
  legend()
}

// Moves the window as few weeks as it can to show the span, or `day` if the span is too long.
fn scrolled(start: Int, weeks: Int, span: Span, day: Day) -> Int {
  reach = (weeks - 1) * 7
  is_too_long = days.monday(span.last) - days.monday(span.first) > reach
  (first, last) = if is_too_long { (day, day) } else { (span.first, span.last) }
  start.clamp(days.monday(last) - reach, days.monday(first))
}

fn heading(app: App, window: [Day?], name_width: Int, cursor: Day) {
  var mondays = " ".repeat(name_width + other_columns)
  for week in window.chunks(7) {
    mondays += (if week[0] is some(day) { days.short_text(day) } else { "" }).pad_end(7)
  }

  var runs: List<Run> = [
    Run {
      text: "  Asked  {"Who".pad_end(name_width)} {"Dates".pad_end(13)} Status     ",
      style: dim,
    },
  ]
  for at, day in window {
    is_holiday = day is some(known) and app.queue.team.holidays.has(known)
    letter = if is_holiday { "*" } else { days.weekday_names[at % 7].first_bytes(1) }
    runs.push(Run { text: letter, style: Style { dim: day != cursor, reverse: day == cursor } })
  }

  ui.label(mondays.trim_end())
  ui.styled_text(runs, wraps: false)
}

fn row(app: App, review: Review, at: Size, window: [Day?], name_width: Int) -> List<Run> {
  entry = app.queue.entries[at]
  span = entry.request.leave.span
  name = unicode.fit(app.queue.team.name_of(entry.request.leave.person), name_width)
  pointer = if at == review.at { ">" } else { " " }
  received = days.short_text(entry.request.received).pad_start(6)
  (status, style) = if review.blocked.has(at) {
    ("at risk", Style { color: :yellow, bold: true })
  } else {
    status_label(entry, app.assessments[at])
  }

  var runs: List<Run> = [
    Run { text: "{pointer} {received} {name} {unicode.fit(span.short_text(), 13)} " },
    Run { text: status.pad_end(10), style },
    Run { text: if window[0] is some(first) and span.first < first { "‹" } else { " " } },
  ]
  for day in window {
    if day is some(known) and span.has(known) {
      mark = mark_on(app, at, known)
      runs.push(Run { text: mark.symbol, style: mark.style })
    } else {
      runs.push(Run { text: " " })
    }
  }

  if window[window.size - 1] is some(last) and span.last > last { runs.push(Run { text: "›" }) }
  runs
}

fn status_label(entry: Entry, assessment: Assessment) -> (Str, Style) {
  claim (result.0 == "safe") == (entry.status is :waiting and assessment.is_safe())
  claim (result.0 == "covering") == (entry.status is :waiting and assessment.covering is not none)
  claim result.0.ends_with("!")
    == (entry.booking() is not none and (not assessment.gaps.is_empty() or assessment.left < 0))

  is_short = not assessment.gaps.is_empty()
  is_flagged = is_short or assessment.days_over() > 0
  match entry.status {
    :waiting if assessment.is_safe() => ("safe", Style { color: :green })
    :waiting if assessment.covering is not none => ("covering", Mark.short.style)
    :waiting => (if is_short { "short" } else { "over limit" }, Mark.short.style)
    :withdrawn => ("withdrawn", dim)
    :declined => ("declined", dim)
    :approved => if is_flagged { ("approved!", Mark.short.style) } else { ("approved", dim) }
    :offered(_) => if is_flagged {
      ("offered!", Mark.short.style)
    } else {
      ("offered", Mark.offered.style)
    }
    :accepted(_) => if is_flagged { ("accepted!", Mark.short.style) } else { ("accepted", dim) }
  }
}

fn mark_on(app: App, at: Size, day: Day) -> Mark {
  entry = app.queue.entries[at]
  team = app.queue.team
  if not team.is_due_in(team.people[entry.request.leave.person], day) { return :off }

  is_booked = entry.booking() is some(granted) and granted.span.has(day)
  if not is_booked and entry.status is not :waiting { return :refused }
  if app.assessments[at].gaps.any(gap => gap.day == day) { return :short }
  if not is_booked { :asked } else if entry.status is :offered(_) { :offered } else { :approved }
}

fn legend() {
  var runs = List<Run>()
  for mark in Mark.all {
    runs.push(Run { text: mark.symbol, style: mark.style })
    runs.push(Run { text: " {mark.meaning}  ", style: dim })
  }

  runs.push(Run { text: "* holiday", style: dim })
  ui.styled_text(runs, wraps: false, align: :right)
}
