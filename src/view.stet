// What the screen shows, and what each key does.
import extra/term_ui as ui
import ./app { App }

// This runs several times for each key, so the state may change only inside a handler.
pub fn show(edit app: App) {
  app.selected = ui.list("requests", app.queue.entries.size, app.selected, at => {
    asked = app.queue.entries[at].request.leave
    ui.label("{app.queue.team.people[asked.person].name}: {asked.span.long_text()}")
  })

  if ui.is_pressed(:char('q'), help: "quit") { ui.quit() }
  ui.key_help()
}
