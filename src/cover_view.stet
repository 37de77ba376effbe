// The dialogs for cover.
import unicode
import extra/term_ui as ui
import extra/tui { Style }
import ./app { App, Review, SpareCover }
import ./cover { Choice, Harm, Hurt }
import ./days { Day }
import ./details
import ./layout { Line }
import ./pager
import ./queue { Queue }
import ./team { Cover, Team }
import ./wording

const nobody = "nobody"
const chosen_style = Style { reverse: true }

// Has a row for each person who could cover each short day.
pub fn finder(edit app: App, review: Review, choices: [Choice]) {
  claim before App.book_cover(_, _) { ui.is_pressed(:char('y')) returned true }

  ui.dialog("finder", "Who could cover?", width: :percent(95), height: :percent(75), () => {
    ui.label(details.title(app, review), style: Style { bold: true })
    width = name_width(app.queue.team)
    moved = ui.list("choices", choices.size, app.chosen, at => {
      choice = choices[at]
      name = choice.person.map(person => app.queue.team.name_of(person)) else nobody
      is_new_day = at == 0 or choices[at - 1].gap.day != choice.gap.day
      shortage = if is_new_day {
        wording.shortage(app.queue.team, choice.gap.missing, choice.gap.scarce)
      } else {
        ""
      }

      row(
        days.text(choice.gap.day).pad_end(10),
        unicode.pad_end(name, width),
        shortage,
        at == app.chosen,
      )
    })

    if moved != app.chosen { app.chosen = past_nobody(choices, app.chosen, moved) }
    ui.separator()
    choice = choices[app.chosen]
    if choice.person is some(person) and ui.is_pressed(:char('y'), help: "book") {
      app.dialog = none
      app.book_cover(Cover { day: choice.gap.day, person })
    }

    if ui.is_pressed(:escape, help: "close") { app.dialog = none }
    ui.key_help()
  })
}

// An arrow goes on to the next person if they're in view. Otherwise it stops at a day that has
// nobody, so that every day can be scrolled to.
fn past_nobody(choices: [Choice], from: Size, to: Size) -> Size {
  (first, end) = ui.visible_items("choices")
  var at: Int = to
  while (to - from).abs() == 1 and first <= at < end {
    if choices[at].person is not none { return at }
    at += to - from
  }

  to
}

pub fn all_cover(edit app: App) {
  ui.dialog("cover", "Cover", width: :percent(95), height: :percent(75), () => {
    listed = app.queue.team.sorted_cover()
    if listed.is_empty() { ui.text("No cover is booked.") }
    width = name_width(app.queue.team)

    // The list is shorter once its last row has been cancelled.
    chosen = min(app.chosen, max(listed.size - 1, 0))
    moved = ui.list("booked", listed.size, chosen, at => {
      one = listed[at]
      name = unicode.pad_end(app.queue.team.name_of(one.person), width)
      row(days.long_text(one.day).pad_end(15), name, cover.mark(app.queue, one).word, at == chosen)
    })

    if moved != chosen { app.chosen = moved }
    ui.separator()
    if listed.get(moved) is some(one) and ui.is_pressed(:char('u'), help: "cancel it") {
      app.ask_to_cancel(one)
    }

    if ui.is_pressed(:char('s'), help: "cancel all spare") { app.ask_to_cancel_spare() }
    if ui.is_pressed(:escape, help: "close") { app.dialog = none }
    ui.key_help()
  })
}

pub fn cancel_dialog(edit app: App, chosen: Cover, hurt: [Hurt]) {
  // Only y cancels, and only once the requests that it hurts are drawn.
  claim before App.cancel_cover(_, cancelled, _) {
    cancelled == [chosen] and pager.ask returned some(:yes)
  }

  ui.dialog("cancel", "Cancel this cover?", width: :percent(95), height: :percent(75), () => {
    name: Text = app.queue.team.name_of(chosen.person)
    ui.label("{name}, {days.long_text(chosen.day)}", style: Style { bold: true })
    var lines = hurt.map(one => hurt_line(app.queue, one))
    if lines.is_empty() { lines.push(Line { text: "That would hurt no request." }) }
    if is_confirmed(edit app, lines, help: "cancel it", must_be_seen: not hurt.is_empty()) {
      done = "{name}'s cover on {days.text(chosen.day)} is cancelled. Let them know."
      app.cancel_cover([chosen], done)
    }
  })
}

pub fn spare_dialog(edit app: App, spare: SpareCover) {
  // Only y cancels, only what's listed as going, and only once that's drawn.
  claim before App.cancel_cover(_, cancelled, _) {
    cancelled == spare.going and pager.ask returned some(:yes)
  }

  count = wording.day_count(spare.going.size)
  ui.dialog(
    "spare",
    "Cancel {count} of spare cover?",
    width: :percent(95),
    height: :percent(75),
    () => {
      lines = spare_lines(app.queue, spare)
      if is_confirmed(edit app, lines, help: "cancel {count}", must_be_seen: true) {
        app.cancel_cover(spare.going, "Cancelled {count} of cover. Let them know.")
      }
    },
  )
}

// Any harm comes last, so that y turns to it just before it cancels.
fn spare_lines(requests: Queue, spare: SpareCover) -> List<Line> {
  var lines = spare.going.map(one => Line {
    text: "{days.long_text(one.day).pad_end(15)}  {requests.team.name_of(one.person)}",
  })

  for one in spare.kept {
    name = requests.team.name_of(one.person)
    lines.push(Line { text: "Kept: {name}, {days.long_text(one.day)}" })
  }

  lines + spare.hurt.map(one => hurt_line(requests, one))
}

// Any other answer goes back to the list.
fn is_confirmed(edit app: App, lines: [Line], help: Str, must_be_seen: Bool) -> Bool {
  answer = pager.ask(edit app.seen, lines, help, must_be_seen: _ => must_be_seen)
  if answer is some(:no) { app.dialog = :all_cover }
  answer is some(:yes)
}

fn hurt_line(requests: Queue, hurt: Hurt) -> Line {
  request = wording.request(requests.team, requests.entries[hurt.at].request.leave)
  Line {
    text: "{request} {effect(hurt.harm)}.",
    style: Style { color: if hurt.harm is :not_safe { :yellow } else { :red } },
  }
}

fn effect(harm: Harm) -> Text {
  match harm {
    :short(dates) => "is booked, and would be short on {date_list(dates)}"
    :over => "is booked, and would be over the allowance"
    :short_and_over(dates) =>
      "is booked, and would be short on {date_list(dates)} and over the allowance"
    :not_safe => "is waiting, and would stop being safe"
  }
}

fn date_list(dates: [Day]) -> Text { dates.map(day => days.short_text(day)).join(", ") }

// A longer name is shown whole, but doesn't push the other rows over.
fn name_width(team: Team) -> Int { layout.name_width(team, at_least: nobody.size) }

fn row(date: Str, name: Str, note: Str, is_chosen: Bool) {
  ui.row(gap: 2, style: if is_chosen { chosen_style } else { Style {} }, () => {
    ui.label("{if is_chosen { ">" } else { " " }} {date}  {name}")
    ui.text(note, width: :fill)
  })
}
