// What the selected request would mean, and who would cover each role on one of its days.
import extra/term_ui as ui
import extra/tui { Style }
import ./app { App, Review }
import ./leave { Gap, Leave }
import ./queue { Queue }
import ./team { Team }
import ./wording

const good = Style { color: :green, bold: true }
const bad = Style { color: :red, bold: true }
const caution = Style { color: :yellow }

pub fn title(app: App, review: Review) -> Text {
  asked = app.queue.entries[review.at].request.leave
  "{app.queue.team.people[asked.person].name}, {asked.span.long_text()}"
}

// A mistyped year can make thousands of short days, so no more than `max_lines` of a list are
// drawn.
pub fn verdict(app: App, review: Review, max_lines: Size = Size.largest()) {
  entry = app.queue.entries[review.at]
  assessment = app.assessments[review.at]
  if entry.status is not :waiting {
    if entry.booking() is not none and not assessment.gaps.is_empty() {
      ui.text("This leave is booked, but some days fall short:", style: bad)
      short_days(app.queue.team, assessment.gaps, max_lines, shows_cause: false)
    }

    var drawn = 0
    for line in entry.reply.split('\n') {
      if drawn == max_lines { break }
      ui.text(line)
      drawn += 1
    }

    return
  }

  if assessment.is_safe() {
    ui.text("Safe: every day can still be staffed.", style: good)
  } else if assessment.gaps.is_empty() {
    ui.text("Not safe: it's over the allowance.", style: bad)
  } else {
    ui.text("Not safe: {wording.day_count(assessment.gaps.size)} would fall short.", style: bad)
  }

  ui.text(
    "Uses {wording.day_count(assessment.cost)} of allowance ({wording.balance(assessment.left)}).",
    style: if assessment.is_affordable() { Style {} } else { bad },
  )

  // The short days come last, because the calendar shows them too if the list is cut off.
  blocking(app.queue, "Approving it", review.blocked)
  if review.part is some(part) {
    ui.text("You can offer {part.long_text()}.", style: Style { color: :cyan })
    blocking(app.queue, "That offer", review.blocked_by_part)
  } else if not assessment.is_safe() {
    ui.text("No part of it is workable.")
  }

  short_days(app.queue.team, assessment.gaps, max_lines, shows_cause: true)
}

fn blocking(requests: Queue, choice: Str, blocked: [Size]) {
  if blocked.is_empty() { return ui.text("{choice} would block nobody.") }
  names = blocked.map(at => {
    other = requests.entries[at].request.leave
    "{requests.team.people[other.person].name} ({other.span.short_text()})"
  })

  ui.text("{choice} would block {blocked.size}: {names.join(", ")}.", style: caution)
}

fn short_days(team: Team, gaps: [Gap], max_lines: Size, shows_cause: Bool) {
  for run in wording.gap_runs(gaps, max_lines) {
    shortage = wording.shortage(team, run.gap.missing, run.gap.scarce)
    cause = if shows_cause and run.gap.was_short { " (already short)" } else { "" }
    ui.text("! {run.span.short_text()}: {shortage}{cause}", style: Style { color: :red })
  }
}

// Shows the day as it would be if the request were approved, or as it is once that's decided.
pub fn roster(app: App, review: Review) {
  team = app.queue.team
  entry = app.queue.entries[review.at]
  if team.holidays.get(review.day) is some(holiday) {
    ui.text(wording.holiday(holiday))
    if not holiday.is_open { return }
  }

  var away: List<Leave> = app.queue.booked()
  if entry.status is :waiting { away.push(entry.request.leave) }
  staffing = leave.staffing_on(team, away, review.day)

  var covering = List.filled(team.roles.size, List<Text>())
  var spare = List<Text>()
  var on_leave = List<Text>()
  for at, person in team.people {
    if staffing.roster[at] is some(role) {
      covering[role].push(person.name)
    } else if team.is_due_in(person, review.day) {
      if leave.is_on_leave(away, at, review.day) {
        on_leave.push(person.name)
      } else {
        spare.push(person.name)
      }
    }
  }

  if staffing.missing == 0 and covering.all(names => names.is_empty()) {
    ui.text("No roles are needed.")
  }

  for role, names in covering {
    missing = team.needed(role, review.day) - names.size
    if missing > 0 {
      ui.text("{team.roles[role]}: {(names + ["{missing} missing"]).join(", ")}", style: bad)
    } else if not names.is_empty() {
      ui.text("{team.roles[role]}: {names.join(", ")}")
    }
  }

  if not spare.is_empty() {
    ui.text("Spare: {spare.join(", ")}", style: Style { dim: true })
  }

  if not on_leave.is_empty() {
    ui.text("Away: {on_leave.join(", ")}", style: Style { dim: true })
  }
}
