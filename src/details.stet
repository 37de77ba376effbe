// The words for the selected request: its title, and the verdict on it.
import extra/tui { Style }
import ./app { App, Review }
import ./days
import ./layout { Line, bad, caution, good }
import ./leave { Assessment, Gap }
import ./queue { Action, Queue }
import ./team { Team }
import ./wording

pub fn title(app: App, review: Review) -> Text {
  asked = app.queue.entries[review.at].request.leave
  "{app.queue.team.people[asked.person].name}, {asked.span.long_text()}"
}

// A request in decisions.csv can have thousands of short days, so no list has more than
// `max_lines`.
pub fn verdict(app: App, review: Review, max_lines: Size = Size.largest()) -> List<Line> {
  entry = app.queue.entries[review.at]
  assessment = app.assessments[review.at]
  if entry.status is :withdrawn {
    return [Line { text: "It's no longer in requests.csv, and leaves the queue when you reload." }]
  }

  name = app.queue.team.people[entry.request.leave.person].name
  var lines = List<Line>()
  if entry.status is not :waiting {
    if entry.booking() is not none and assessment.days_over() > 0 {
      over = wording.day_count(assessment.days_over())
      lines.push(Line { text: "{name} is {over} over the allowance.", style: bad })
    }

    if entry.booking() is not none and not assessment.gaps.is_empty() {
      lines.push(Line { text: "This leave is booked, but some days fall short:", style: bad })
      lines += short_days(app.queue.team, assessment.gaps, max_lines, shows_cause: false)
    }

    for at, text in entry.reply.split('\n') {
      if at == max_lines { break }
      lines.push(Line { text })
    }

    return lines
  }

  lines.push(headline(name, assessment))
  lines.push(Line {
    text: "Uses {wording.day_count(assessment.cost)} of allowance ({wording.balance(assessment.left)}).",
    style: if assessment.is_affordable() { Style {} } else { bad },
  })

  // The short days come last, because the calendar shows them too if the list is cut off.
  lines.push(blocking(app.queue, :approve, review.blocked))
  if review.part is some(part) {
    lines.push(Line { text: "You can offer {part.long_text()}.", style: Style { color: :cyan } })
    lines.push(blocking(app.queue, :offer_part, review.blocked_by_part))
  } else if not assessment.is_safe() {
    lines.push(Line { text: "No part of it is workable." })
  }

  lines + short_days(app.queue.team, assessment.gaps, max_lines, shows_cause: true)
}

fn headline(name: Str, assessment: Assessment) -> Line {
  if assessment.is_safe() {
    Line { text: "Safe: every day can still be staffed.", style: good }
  } else if assessment.covering is some(day) {
    Line { text: "Not safe: {name} is covering on {days.short_text(day)}.", style: bad }
  } else if assessment.gaps.is_empty() {
    Line { text: "Not safe: it's over the allowance.", style: bad }
  } else {
    Line {
      text: "Not safe: {wording.day_count(assessment.gaps.size)} would fall short.",
      style: bad,
    }
  }
}

fn blocking(requests: Queue, action: Action, blocked: [Size]) -> Line {
  choice = if action is :offer_part { "That offer" } else { "Approving it" }
  if blocked.is_empty() { return Line { text: "{choice} would block nobody." } }
  names = blocked.map(at => {
    other = requests.entries[at].request.leave
    "{requests.team.people[other.person].name} ({other.span.short_text()})"
  })

  text = "{choice} would block {blocked.size}: {names.join(", ")}."
  Line { text, style: caution, warns_of: action }
}

fn short_days(team: Team, gaps: [Gap], max_lines: Size, shows_cause: Bool) -> List<Line> {
  wording.gap_runs(gaps, max_lines).map(run => {
    shortage = wording.shortage(team, run.gap.missing, run.gap.scarce)
    cause = if shows_cause and run.gap.was_short { " (already short)" } else { "" }
    Line { text: "! {run.span.short_text()}: {shortage}{cause}", style: Style { color: :red } }
  })
}
