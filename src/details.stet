// The words for the selected request: its title, and the verdict on it.
import extra/tui { Style }
import ./app { App, Review }
import ./days
import ./layout { Line, bad, caution, good }
import ./leave { Assessment, Gap }
import ./queue { Action, Entry, Queue }
import ./team { Team }
import ./wording

pub fn title(app: App, review: Review) -> Text {
  asked = app.queue.entries[review.at].request.leave
  "{app.queue.team.name_of(asked.person)}, {asked.span.long_text()}"
}

// A request in decisions.csv can have thousands of short days, so no list has more than
// `max_lines`.
pub fn verdict(app: App, review: Review, max_lines: Size = Size.largest()) -> List<Line> {
  entry = app.queue.entries[review.at]
  assessment = app.assessments[review.at]
  match entry.status {
    :waiting => waiting_verdict(app.queue, review, assessment, max_lines)
    :withdrawn => [
      Line { text: "It's no longer in requests.csv, and leaves the queue when you reload." },
    ]
    :declined => reply_lines(entry, max_lines)
    :approved | :offered(_) | :accepted(_) =>
      booked_warnings(app.queue.team, entry, assessment, max_lines) + reply_lines(entry, max_lines)
  }
}

fn reply_lines(entry: Entry, max_lines: Size) -> List<Line> {
  var lines = List<Line>()
  for text in entry.reply.split('\n') {
    if lines.size == max_lines { break }
    lines.push(Line { text })
  }

  lines
}

// What has gone wrong for leave that's booked, if anything has.
fn booked_warnings(
  team: Team,
  entry: Entry,
  assessment: Assessment,
  max_lines: Size,
) -> List<Line> {
  var lines = List<Line>()
  if assessment.days_over() > 0 {
    name = team.name_of(entry.request.leave.person)
    over = wording.day_count(assessment.days_over())
    lines.push(Line { text: "{name} is {over} over the allowance.", style: bad })
  }

  if not assessment.gaps.is_empty() {
    lines.push(Line { text: "This leave is booked, but some days fall short:", style: bad })
    lines += short_days(team, assessment.gaps, max_lines, shows_cause: false)
  }

  lines
}

// What approving the request, or offering a part of it, would do.
fn waiting_verdict(
  requests: Queue,
  review: Review,
  assessment: Assessment,
  max_lines: Size,
) -> List<Line> {
  name = requests.team.name_of(requests.entries[review.at].request.leave.person)
  var lines: List<Line> = [
    headline(name, assessment),
    allowance_line(assessment),
    blocking(requests, :approve, review.blocked),
  ]
  if review.part is some(part) {
    lines.push(Line { text: "You can offer {part.long_text()}.", style: Style { color: :cyan } })
    lines.push(blocking(requests, :offer_part, review.blocked_by_part))
  } else if not assessment.is_safe() {
    lines.push(Line { text: "No part of it is workable." })
  }

  // The short days come last, because the calendar shows them too if the list is cut off.
  lines + short_days(requests.team, assessment.gaps, max_lines, shows_cause: true)
}

fn headline(name: Str, assessment: Assessment) -> Line {
  if assessment.is_safe() {
    Line { text: "Safe: every day can still be staffed.", style: good }
  } else if assessment.covering is some(day) {
    Line { text: "Not safe: {name} is covering on {days.short_text(day)}.", style: bad }
  } else if assessment.gaps.is_empty() {
    Line { text: "Not safe: it's over the allowance.", style: bad }
  } else {
    Line {
      text: "Not safe: {wording.day_count(assessment.gaps.size)} would fall short.",
      style: bad,
    }
  }
}

fn allowance_line(assessment: Assessment) -> Line {
  cost = wording.day_count(assessment.cost)
  Line {
    text: "Uses {cost} of allowance ({wording.balance(assessment.left)}).",
    style: if assessment.is_affordable() { Style {} } else { bad },
  }
}

fn blocking(requests: Queue, action: Action, blocked: [Size]) -> Line {
  choice = if action is :offer_part { "That offer" } else { "Approving it" }
  if blocked.is_empty() { return Line { text: "{choice} would block nobody." } }
  names = blocked.map(at => wording.request(requests.team, requests.entries[at].request.leave))
  text = "{choice} would block {blocked.size}: {names.join(", ")}."
  Line { text, style: caution, warns_of: action }
}

fn short_days(team: Team, gaps: [Gap], max_lines: Size, shows_cause: Bool) -> List<Line> {
  wording.gap_runs(gaps, max_lines).map(run => {
    shortage = wording.shortage(team, run.gap.missing, run.gap.scarce)
    cause = if shows_cause and run.gap.was_short { " (already short)" } else { "" }
    Line { text: "! {run.span.short_text()}: {shortage}{cause}", style: Style { color: :red } }
  })
}
