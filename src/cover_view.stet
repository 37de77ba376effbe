// The dialogs for cover.
import unicode
import extra/term_ui as ui
import extra/tui { Style }
import ./app { App, CancelQuestion, Review }
import ./cover { Choice, Harm, Hurt, Split }
import ./days { Day }
import ./details
import ./layout { Line }
import ./pager
import ./queue { Queue }
import ./team { Cover, Team }
import ./wording

const nobody = "nobody"
const chosen_style = Style { reverse: true }

// Has a row for each person who could cover each short day.
pub fn finder(edit app: App, review: Review, choices: Frozen<List<Choice>>, chosen: Size) {
  claim before App.book_cover(_, _) { ui.is_pressed(:char('y')) returned true }

  ui.dialog("finder", "Who could cover?", width: :percent(95), height: :percent(75), () => {
    ui.label(details.title(app, review), style: Style { bold: true })
    width = name_width(app.queue.team)
    moved = ui.list("choices", choices.size, chosen, at => {
      choice = choices[at]
      name = choice.person.map(person => app.queue.team.name_of(person)) else nobody
      is_new_day = at == 0 or choices[at - 1].gap.day != choice.gap.day
      shortage = if is_new_day {
        wording.shortage(app.queue.team, choice.gap.missing, choice.gap.scarce)
      } else {
        ""
      }

      row(
        days.text(choice.gap.day).pad_end(10),
        unicode.pad_end(name, width),
        shortage,
        at == chosen,
      )
    })

    landed = past_nobody(choices.value, chosen, moved)
    if landed != chosen { app.dialog = :find_cover(choices, landed) }
    ui.separator()
    choice = choices[landed]
    if choice.person is some(person) and ui.is_pressed(:char('y'), help: "book") {
      app.dialog = none
      app.book_cover(Cover { day: choice.gap.day, person })
    }

    if ui.is_pressed(:escape, help: "close") { app.dialog = none }
    ui.key_help()
  })
}

// An arrow goes on to the next person if they're in view. Otherwise it stops at a day that has
// nobody, so that every day can be scrolled to.
fn past_nobody(choices: [Choice], from: Size, to: Size) -> Size {
  (first, end) = ui.visible_items("choices")
  var at: Int = to
  while (to - from).abs() == 1 and first <= at < end {
    if choices[at].person is not none { return at }
    at += to - from
  }

  to
}

pub fn all_cover(edit app: App, chosen: Size) {
  ui.dialog("cover", "Cover", width: :percent(95), height: :percent(75), () => {
    listed = app.queue.team.sorted_cover()
    if listed.is_empty() { ui.text("No cover is booked.") }
    width = name_width(app.queue.team)
    moved = ui.list("booked", listed.size, chosen, at => {
      one = listed[at]
      name = unicode.pad_end(app.queue.team.name_of(one.person), width)
      row(days.long_text(one.day).pad_end(15), name, cover.mark(app.queue, one).word, at == chosen)
    })

    if moved != chosen { app.dialog = :all_cover(moved) }
    ui.separator()
    if listed.get(moved) is some(one) and ui.is_pressed(:char('u'), help: "cancel it") {
      app.ask_to_cancel(:one(one), moved)
    }

    if ui.is_pressed(:char('s'), help: "cancel all spare") { app.ask_to_cancel_spare(moved) }
    if ui.is_pressed(:escape, help: "close") { app.dialog = none }
    ui.key_help()
  })
}

// Asks before u or s cancels any cover.
pub fn cancel_dialog(edit app: App, question: CancelQuestion) {
  // Only y cancels, only what was asked about, and only once that and its harm are drawn.
  claim before App.cancel_cover(_, cancellation, _) {
    cancellation == question.cancellation.value and pager.ask returned some(:yes)
  }

  prompt = match question.cancellation.value {
    :one(one) => prompt_for_one(app.queue, one, question.hurt.value)
    :spare(split) => prompt_for_spare(app.queue, split, question.hurt.value)
  }

  ui.dialog("cancel", prompt.title, width: :percent(95), height: :percent(75), () => {
    if prompt.heading is some(heading) { ui.label(heading, style: Style { bold: true }) }
    var seen = copy question.seen
    match pager.ask(edit seen, prompt.lines, prompt.help, _ => prompt.must_be_seen) {
      none => app.dialog = :cancel_cover(CancelQuestion { ..question, seen })
      some(:no) => app.dialog = :all_cover(question.chosen)
      some(:yes) => app.cancel_cover(question.cancellation.value, question.chosen)
    }
  })
}

// The words of that question. `help` says what y does.
data Prompt { title: Text, heading: Text?, lines: List<Line>, must_be_seen: Bool, help: Text }

fn prompt_for_one(requests: Queue, chosen: Cover, hurt: [Hurt]) -> Prompt {
  var lines = hurt.map(one => hurt_line(requests, one))
  if lines.is_empty() { lines.push(Line { text: "That would hurt no request." }) }
  Prompt {
    title: "Cancel this cover?",
    heading: "{requests.team.name_of(chosen.person)}, {days.long_text(chosen.day)}",
    lines,
    must_be_seen: not hurt.is_empty(),
    help: "cancel it",
  }
}

fn prompt_for_spare(requests: Queue, split: Split, hurt: [Hurt]) -> Prompt {
  going = split.going.map(one => Line {
    text: "{days.long_text(one.day).pad_end(15)}  {requests.team.name_of(one.person)}",
  })

  kept = split.kept.map(one => Line {
    text: "Kept: {requests.team.name_of(one.person)}, {days.long_text(one.day)}",
  })

  // Any harm comes last, so that y turns to it just before it cancels.
  lines = going + kept + hurt.map(one => hurt_line(requests, one))
  count = wording.day_count(split.going.size)
  Prompt {
    title: "Cancel {count} of spare cover?",
    heading: none,
    lines,
    must_be_seen: true,
    help: "cancel {count}",
  }
}

fn hurt_line(requests: Queue, hurt: Hurt) -> Line {
  request = wording.request(requests.team, requests.entries[hurt.at].request.leave)
  Line {
    text: "{request} {effect(hurt.harm)}.",
    style: Style { color: if hurt.harm is :not_safe { :yellow } else { :red } },
  }
}

fn effect(harm: Harm) -> Text {
  match harm {
    :short(dates) => "is booked, and would be short on {date_list(dates)}"
    :over => "is booked, and would be over the allowance"
    :short_and_over(dates) =>
      "is booked, and would be short on {date_list(dates)} and over the allowance"
    :not_safe => "is waiting, and would stop being safe"
  }
}

fn date_list(dates: [Day]) -> Text { dates.map(day => days.short_text(day)).join(", ") }

// A longer name is shown whole, but doesn't push the other rows over.
fn name_width(team: Team) -> Int { layout.name_width(team, at_least: nobody.size) }

fn row(date: Str, name: Str, note: Str, is_chosen: Bool) {
  ui.row(gap: 2, style: if is_chosen { chosen_style } else { Style {} }, () => {
    ui.label("{if is_chosen { ">" } else { " " }} {date}  {name}")
    ui.text(note, width: :fill)
  })
}
