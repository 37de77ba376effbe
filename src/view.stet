// What the screen shows, and what each key does.
import extra/term_ui as ui
import extra/tui { Style }
import ./app { App }
import ./strip

// The calendar's rows have colors of their own, which reversing them would muddle.
pub const theme = ui.Theme {
  selection: Style { bold: true },
  inactive_selection: Style { bold: true },
}

// This runs several times for each key, so the state may change only inside a handler.
pub fn show(edit app: App) {
  waiting = app.queue.entries.count(entry => entry.status is :waiting)
  ui.label(" Time off requests: {waiting} of {app.queue.entries.size} waiting", style: Style {
    reverse: true,
  })

  if copy app.review is some(review) {
    ui.with_size((columns, _) => strip.show(edit app, review, columns))
    if ui.is_pressed(:left) { app.move_day(-1) }
    if ui.is_pressed(:right) { app.move_day(1) }
  } else {
    ui.text("There are no requests in requests.csv.")
    ui.spacer()
  }

  if ui.is_pressed(:char('q'), help: "quit") { ui.quit() }
  ui.key_help()
}
