// The dialogs for cover.
import unicode
import extra/term_ui as ui
import extra/tui { Style }
import ./app { App, Review }
import ./cover { Choice }
import ./days
import ./details
import ./strip
import ./team { Cover, Team }
import ./wording

const nobody = "nobody"
const chosen_style = Style { reverse: true }

// Has a row for each person who could cover each short day.
pub fn finder(edit app: App, review: Review, choices: [Choice]) {
  claim before App.book_cover(_, _) { ui.is_pressed(:char('y')) returned true }

  ui.dialog("finder", "Who could cover?", width: :percent(95), height: :percent(75), () => {
    ui.label(details.title(app, review), style: Style { bold: true })
    width = name_width(app.queue.team)
    moved = ui.list("choices", choices.size, app.chosen, at => {
      choice = choices[at]
      name = choice.person.map(person => app.queue.team.people[person].name) else nobody
      is_new_day = at == 0 or choices[at - 1].gap.day != choice.gap.day
      shortage = if is_new_day {
        wording.shortage(app.queue.team, choice.gap.missing, choice.gap.scarce)
      } else {
        ""
      }

      row(
        days.text(choice.gap.day).pad_end(10),
        unicode.pad_end(name, width),
        shortage,
        at == app.chosen,
      )
    })

    if moved != app.chosen { app.chosen = past_nobody(choices, app.chosen, moved) }
    ui.separator()
    choice = choices[app.chosen]
    if choice.person is some(person) and ui.is_pressed(:char('y'), help: "book") {
      app.dialog = none
      app.book_cover(Cover { day: choice.gap.day, person })
    }

    if ui.is_pressed(:escape, help: "close") { app.dialog = none }
    ui.key_help()
  })
}

// An arrow goes on to the next person if they're in view. Otherwise it stops at a day that has
// nobody, so that every day can be scrolled to.
fn past_nobody(choices: [Choice], from: Size, to: Size) -> Size {
  (first, end) = ui.visible_items("choices")
  var at: Int = to
  while (to - from).abs() == 1 and first <= at < end {
    if choices[at].person is not none { return at }
    at += to - from
  }

  to
}

// A longer name is shown whole, but doesn't push the other rows over.
fn name_width(team: Team) -> Int {
  longest = team.people.map(person => unicode.display_width(person.name)).max() else 0
  longest.clamp(nobody.size, strip.widest_name)
}

fn row(date: Str, name: Str, note: Str, is_chosen: Bool) {
  ui.row(gap: 2, style: if is_chosen { chosen_style } else { Style {} }, () => {
    ui.label("{if is_chosen { ">" } else { " " }} {date}  {name}")
    ui.text(note, width: :fill)
  })
}
