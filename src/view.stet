// What the screen shows, and what each key does.
import extra/term_ui as ui
import extra/tui { Style }
import ./app { App, Review }
import ./days
import ./details
import ./queue { Status }
import ./strip

// The calendar's rows have colors of their own, which reversing them would muddle.
pub const theme = ui.Theme {
  selection: Style { bold: true },
  inactive_selection: Style { bold: true },
}

// This runs several times for each key, so the state may change only inside a handler.
pub fn show(edit app: App) {
  waiting = app.queue.entries.count(entry => entry.status is :waiting)
  ui.label(" Time off requests: {waiting} of {app.queue.entries.size} waiting", style: Style {
    reverse: true,
  })

  if copy app.review is some(review) {
    ui.with_size((columns, _) => strip.show(edit app, review, columns))
    summary(app, review)
    review_keys(edit app, app.queue.entries[review.at].status)
    match app.dialog {
      some(:details) => details_dialog(edit app, review)
      some(:overrule) => overrule_dialog(edit app, review)
      none => {}
    }
  } else {
    ui.text("There are no requests in requests.csv.")
    ui.spacer()
  }

  if app.folder.report_problem is some(problem) {
    ui.text("The replies and the calendar are out of date: {problem}", style: Style { color: :red })
  }

  if app.notice is some(notice) {
    ui.text(notice.text, style: Style { color: if notice.is_problem { :red } else { :green } })
  } else {
    ui.label("")
  }

  if ui.is_pressed(:char('r'), help: "reload") { app.reload() }
  if ui.is_pressed(:char('q'), help: "quit") { ui.quit() }
  ui.key_help()
}

fn summary(app: App, review: Review) {
  ui.row(height: :percent(42), () => {
    ui.panel(details.title(app, review), width: :weighted(2), () => {
      // One line more than fits makes the panel end in an ellipsis.
      ui.with_size((_, rows) => details.verdict(app, review, max_lines: rows + 1))
    })

    ui.panel("← {days.text(review.day)} →", width: :fill, () => details.roster(app, review))
  })
}

// Every key always answers, but the help lists only those that suit the request.
fn review_keys(edit app: App, status: Status) {
  claim before App.decide(_, action) { action is not :overrule }

  (approve, decline, offer, undo) = key_names(status)
  if ui.is_pressed(:char('a'), help: approve) { app.decide(:approve) }
  if ui.is_pressed(:char('d'), help: decline) { app.decide(:decline) }
  if ui.is_pressed(:char('o'), help: offer) { app.decide(:offer_part) }
  if ui.is_pressed(:char('u'), help: undo) { app.decide(:reopen) }
  if ui.is_pressed(:char('n'), help: "next") { app.select_next_waiting() }
  if ui.is_pressed(:left) { app.move_day(-1) }
  if ui.is_pressed(:right) { app.move_day(1) }
  if ui.is_pressed(:enter, help: "details") { app.dialog = :details }
}

table key_names(status: Status) -> (Str, Str, Str, Str) {
  :waiting                               => ("approve", "decline", "offer part", "")
  :offered(_)                            => ("accepted", "turned down", "", "undo")
  :approved or :declined or :accepted(_) => ("", "", "", "undo")
}

fn overrule_dialog(edit app: App, review: Review) {
  // Only y overrules, and only once the warning is drawn.
  claim before App.decide(_, _) {
    details.verdict called and ui.is_pressed(:char('y')) returned true
  }

  ui.dialog("overrule", "Approve it anyway?", width: :percent(80), () => {
    ui.label(details.title(app, review), style: Style { bold: true })
    details.verdict(app, review)
    ui.separator()
    if ui.is_pressed(:char('y'), help: "approve anyway") {
      app.dialog = none
      app.decide(:overrule)
    }

    if ui.is_pressed(:char('n'), help: "go back") or ui.is_pressed(:escape) { app.dialog = none }
    ui.key_help()
  })
}

// Has room for all that the summary may have cut off.
fn details_dialog(edit app: App, review: Review) {
  ui.dialog(
    "details",
    details.title(app, review),
    width: :percent(90),
    height: :percent(90),
    () => {
      ui.scroll("details", () => {
        details.verdict(app, review)
        ui.separator()
        ui.label("← {days.long_text(review.day)} →", style: Style { bold: true })
        details.roster(app, review)
      })

      if ui.is_pressed(:left) { app.move_day(-1) }
      if ui.is_pressed(:right) { app.move_day(1) }
      if ui.is_pressed(:escape, help: "close") or ui.is_pressed(:enter) { app.dialog = none }
      ui.key_help()
    },
  )
}
