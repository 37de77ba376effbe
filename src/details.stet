// What the selected request would mean, and who would fill each role on one of its days.
import extra/term_ui as ui
import extra/tui { Style }
import ./app { App, Review }
import ./days
import ./layout { Line, bad, caution, good }
import ./leave { Assessment, Gap, Leave }
import ./queue { Action, Queue }
import ./team { Team }
import ./wording

pub fn title(app: App, review: Review) -> Text {
  asked = app.queue.entries[review.at].request.leave
  "{app.queue.team.people[asked.person].name}, {asked.span.long_text()}"
}

// A request in decisions.csv can have thousands of short days, so no list has more than
// `max_lines`.
pub fn verdict(app: App, review: Review, max_lines: Size = Size.largest()) -> List<Line> {
  entry = app.queue.entries[review.at]
  assessment = app.assessments[review.at]
  if entry.status is :withdrawn {
    return [Line { text: "It's no longer in requests.csv, and leaves the queue when you reload." }]
  }

  name = app.queue.team.people[entry.request.leave.person].name
  var lines = List<Line>()
  if entry.status is not :waiting {
    if entry.booking() is not none and assessment.days_over() > 0 {
      over = wording.day_count(assessment.days_over())
      lines.push(Line { text: "{name} is {over} over the allowance.", style: bad })
    }

    if entry.booking() is not none and not assessment.gaps.is_empty() {
      lines.push(Line { text: "This leave is booked, but some days fall short:", style: bad })
      lines += short_days(app.queue.team, assessment.gaps, max_lines, shows_cause: false)
    }

    for at, text in entry.reply.split('\n') {
      if at == max_lines { break }
      lines.push(Line { text })
    }

    return lines
  }

  lines.push(headline(name, assessment))
  lines.push(Line {
    text: "Uses {wording.day_count(assessment.cost)} of allowance ({wording.balance(assessment.left)}).",
    style: if assessment.is_affordable() { Style {} } else { bad },
  })

  // The short days come last, because the calendar shows them too if the list is cut off.
  lines.push(blocking(app.queue, :approve, review.blocked))
  if review.part is some(part) {
    lines.push(Line { text: "You can offer {part.long_text()}.", style: Style { color: :cyan } })
    lines.push(blocking(app.queue, :offer_part, review.blocked_by_part))
  } else if not assessment.is_safe() {
    lines.push(Line { text: "No part of it is workable." })
  }

  lines + short_days(app.queue.team, assessment.gaps, max_lines, shows_cause: true)
}

fn headline(name: Str, assessment: Assessment) -> Line {
  if assessment.is_safe() {
    Line { text: "Safe: every day can still be staffed.", style: good }
  } else if assessment.covering is some(day) {
    Line { text: "Not safe: {name} is covering on {days.short_text(day)}.", style: bad }
  } else if assessment.gaps.is_empty() {
    Line { text: "Not safe: it's over the allowance.", style: bad }
  } else {
    Line {
      text: "Not safe: {wording.day_count(assessment.gaps.size)} would fall short.",
      style: bad,
    }
  }
}

fn blocking(requests: Queue, action: Action, blocked: [Size]) -> Line {
  choice = if action is :offer_part { "That offer" } else { "Approving it" }
  if blocked.is_empty() { return Line { text: "{choice} would block nobody." } }
  names = blocked.map(at => {
    other = requests.entries[at].request.leave
    "{requests.team.people[other.person].name} ({other.span.short_text()})"
  })

  text = "{choice} would block {blocked.size}: {names.join(", ")}."
  Line { text, style: caution, warns_of: action }
}

fn short_days(team: Team, gaps: [Gap], max_lines: Size, shows_cause: Bool) -> List<Line> {
  wording.gap_runs(gaps, max_lines).map(run => {
    shortage = wording.shortage(team, run.gap.missing, run.gap.scarce)
    cause = if shows_cause and run.gap.was_short { " (already short)" } else { "" }
    Line { text: "! {run.span.short_text()}: {shortage}{cause}", style: Style { color: :red } }
  })
}

// Shows the day as it would be if the request were approved, or as it is once that's decided.
pub fn roster(app: App, review: Review) {
  team = app.queue.team
  entry = app.queue.entries[review.at]
  if team.holidays.get(review.day) is some(holiday) {
    ui.text(wording.holiday(holiday))
    if not holiday.is_open { return }
  }

  var away: List<Leave> = app.queue.booked()
  if entry.status is :waiting { away.push(entry.request.leave) }
  staffing = leave.staffing_on(team, away, review.day)

  extra = team.cover
    .filter(cover => cover.day == review.day and not team.is_lapsed(cover))
    .map(cover => cover.person)
  var in_role = List.filled(team.roles.size, List<Text>())
  var spare = List<Text>()
  var on_leave = List<Text>()
  for at, person in team.people {
    is_cover = extra.has(at)
    name = if is_cover { "{person.name} (cover)" } else { person.name }
    if staffing.roster[at] is some(role) {
      in_role[role].push(name)
    } else if is_cover {
      spare.push(name)
    } else if team.is_due_in(person, review.day) {
      if leave.is_on_leave(away, at, review.day) { on_leave.push(name) } else { spare.push(name) }
    }
  }

  if staffing.missing == 0 and in_role.all(names => names.is_empty()) {
    ui.text("No roles are needed.")
  }

  for role, names in in_role {
    missing = team.needed(role, review.day) - names.size
    if missing > 0 {
      ui.text("{team.roles[role]}: {(names + ["{missing} missing"]).join(", ")}", style: bad)
    } else if not names.is_empty() {
      ui.text("{team.roles[role]}: {names.join(", ")}")
    }
  }

  if not spare.is_empty() {
    ui.text("Spare: {spare.join(", ")}", style: Style { dim: true })
  }

  if not on_leave.is_empty() {
    ui.text("Away: {on_leave.join(", ")}", style: Style { dim: true })
  }
}
