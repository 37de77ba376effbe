// The words for what the rules find, and the replies to the people who asked.
import ./days { Day, Span }
import ./leave { Assessment, Gap, Leave }
import ./team { Holiday, Role, Team }

// Days in a row that fall short in the same way as `gap`.
pub data GapRun { span: Span, gap: Gap }

pub fn gap_runs(gaps: [Gap], max_runs: Size = Size.largest()) -> List<GapRun> {
  var runs = List<GapRun>()
  for gap in gaps {
    if edit runs.last() is some(run) and continues(run, gap) {
      run.span = Span { first: run.span.first, last: gap.day }
    } else {
      if runs.size == max_runs { break }
      runs.push(GapRun { span: Span { first: gap.day, last: gap.day }, gap })
    }
  }

  runs
}

fn continues(run: GapRun, gap: Gap) -> Bool {
  gap.day == run.span.last + 1
    and gap.missing == run.gap.missing
    and gap.scarce == run.gap.scarce
    and gap.was_short == run.gap.was_short
}

// As in "1 short of Baker, Driver or Till".
pub fn shortage(team: Team, missing: Int, scarce: [Role]) -> Text {
  var text = "{missing} short of "
  for at, role in scarce {
    if at > 0 {
      text += if at == scarce.size - 1 { " or " } else { ", " }
    }

    text += team.roles[role]
  }

  text
}

// As in "Ben (15–27 Jul)".
pub fn request(team: Team, asked: Leave) -> Text {
  "{team.name_of(asked.person)} ({asked.span.short_text()})"
}

pub fn holiday(day: Holiday) -> Text {
  "{day.name} ({if day.is_open { "open" } else { "closed" }})"
}

pub fn day_count(count: Int) -> Text { count.with_noun("day", "days") }

// As in "6 days left" or "1 day over".
pub fn balance(left: Int) -> Text {
  if left < 0 { "{day_count(-left)} over" } else { "{day_count(left)} left" }
}

pub fn approval(team: Team, booked: [Leave], asked: Leave) -> Text {
  "Your leave for {asked.span.long_text()} is approved.\n{charge(team, booked, asked)}"
}

pub fn refusal(team: Team, asked: Leave, assessment: Assessment) -> Text {
  "I'm sorry that I can't approve your leave for {asked.span.long_text()}.{reasons(team, assessment)}"
}

pub fn offer(
  team: Team,
  booked: [Leave],
  asked: Leave,
  assessment: Assessment,
  part: Span,
) -> Text {
  """
    I can't approve all of your leave for {asked.span.long_text()}.{reasons(team, assessment)}
    I can offer you {part.long_text()}.
    {charge(team, booked, Leave { person: asked.person, span: part })}
    I'm holding those days for you, so please tell me whether you want them.
    """
}

pub fn offer_accepted(part: Span) -> Text {
  "As we agreed, your leave for {part.long_text()} is approved.\nThe rest of your request isn't."
}

pub fn offer_dropped(part: Span) -> Text {
  "I'm no longer holding {part.long_text()} for you.\nThis request uses none of your allowance."
}

pub fn cover_note(dates: [Day]) -> Text {
  var text = "Thank you for agreeing to cover on:"
  for day in dates { text += "\n  {days.long_text(day)}" }
  "{text}\nThat's {day_count(dates.size)} earned, and added to your allowance."
}

// The sentences of a reply that give two figures, each after its own words.
//
// Saved replies depend on these words, since `with_new_figures` finds the sentences by them. If you
// change one, the replies that are already in decisions.csv will stop getting new figures.
table Sentence | opening: Str | middle: Str {
  need         | "It needs "  | " of allowance, and you have "
  charge       | "That uses " | " of your allowance, and "
}

fn Sentence.fill(self, first: Str, second: Str) -> Text { "{@opening}{first}{@middle}{second}." }

fn Sentence.matches(self, text: Str) -> Bool {
  text.starts_with(@opening) and text.contains(@middle)
}

// Works out afresh what a reply says of the allowance, counting only the `booked` leave. The other
// words stay, since the reasons for a decision can't be found again later.
pub fn with_new_figures(
  reply: Str,
  team: Team,
  booked: [Leave],
  asked: Leave,
  granted: Leave,
) -> Text {
  lines = reply.split('\n').map(line => {
    (sentence, some(rest)) = line.cut('.') else return "{line}"
    if Sentence.charge.matches(sentence) {
      charge(team, booked, granted) + rest
    } else if Sentence.need.matches(sentence) {
      need(leave.cost(team, booked, asked), leave.allowance_left(team, booked, asked.person)) + rest
    } else {
      "{line}"
    }
  })

  lines.join("\n")
}

fn need(cost: Int, left: Int) -> Text { Sentence.need.fill(day_count(cost), "{max(left, 0)} left") }

fn charge(team: Team, booked: [Leave], granted: Leave) -> Text {
  cost = leave.cost(team, booked, granted)
  left = leave.allowance_left(team, booked, granted.person) - cost
  rest = if left < 0 { "puts you {day_count(-left)} over" } else { "leaves {day_count(left)}" }
  Sentence.charge.fill(day_count(cost), rest)
}

// Each reason starts a new line. They name no colleague, whose leave is their own business.
fn reasons(team: Team, assessment: Assessment) -> Text {
  var text = ""
  if assessment.covering is some(day) { text += "\nYou're covering on {days.long_text(day)}." }
  if not assessment.gaps.is_empty() { text += "\nWe couldn't fill every role on these days:" }
  for run in gap_runs(assessment.gaps) {
    text += "\n  {run.span.long_text()} ({shortage(team, run.gap.missing, run.gap.scarce)})"
  }

  if not assessment.is_affordable() { text += "\n{need(assessment.cost, assessment.left)}" }

  text
}
