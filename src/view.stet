// What the screen shows, and what each key does.
import extra/term_ui as ui
import extra/tui { Style }
import ./app { App, Review }
import ./cover_view
import ./days { Span }
import ./details
import ./layout { Line }
import ./pager { Seen }
import ./queue { Action, Status }
import ./roster
import ./skills
import ./strip

// The calendar's rows have colors of their own, which reversing them would muddle.
pub const theme = ui.Theme {
  selection: Style { bold: true },
  inactive_selection: Style { bold: true },
}

// On a screen this wide, the longest help fits in two rows.
const help_width = 60

// This runs several times for each key, so the state may change only inside a handler. The
// exception is what a question has shown, which the pager notes in every pass.
pub fn show(edit app: App) {
  waiting = app.queue.entries.count(entry => entry.status is :waiting)
  ui.label(" Time off requests: {waiting} of {app.queue.entries.size} waiting", style: Style {
    reverse: true,
  })

  if copy app.review is some(review) {
    ui.with_size((columns, _) => strip.show(edit app, review, columns))
    cut_off = summary(app, review)
    review_keys(edit app, review, cut_off)
    if copy app.dialog is some(:confirm(action, seen)) {
      confirm_dialog(edit app, review, action, seen)
    }

    if copy app.dialog is some(:find_cover(choices, chosen)) {
      cover_view.finder(edit app, review, choices, chosen)
    }
  } else {
    ui.text("There are no requests in requests.csv.")
    ui.spacer()
  }

  if ui.is_pressed(:char('v'), help: "view or cancel cover") { app.list_cover() }
  if app.dialog is some(:all_cover(chosen)) { cover_view.all_cover(edit app, chosen) }
  if copy app.dialog is some(:cancel_cover(question)) {
    cover_view.cancel_dialog(edit app, question)
  }

  // These two dialogs may have something to say even if the queue is empty.
  has_ignored_skills = not app.queue.team.ignored_skills.is_empty()
  if (app.review is not none or has_ignored_skills) and ui.is_pressed(:enter, help: "details") {
    app.dialog = :details
  }

  if app.dialog is some(:details) { details_dialog(edit app) }
  if copy app.dialog is some(:gone(name, span)) { gone_dialog(edit app, name, span) }

  if app.folder.report_problem is some(problem) {
    ui.text("The replies and the calendar are out of date: {problem}", style: Style { color: :red })
  }

  // If there's no notice, the warning takes its row, and not one of the calendar's.
  if has_ignored_skills { skills.show_warning(app.queue.team.ignored_skills) }
  if app.notice is some(notice) {
    ui.text(notice.text, style: Style { color: if notice.is_problem { :red } else { :green } })
  }

  if ui.is_pressed(:char('r'), help: "reload") { app.reload() }
  if ui.is_pressed(:char('q'), help: "quit") { ui.quit() }
  if app.notice is none and not has_ignored_skills { padded_help() } else { ui.key_help() }
}

// The help has the notice's row too while that's free, so its second row isn't one of the
// calendar's.
fn padded_help() {
  ui.with_size(height: :fit, (columns, _) => {
    ui.column(height: if columns < help_width { :fit } else { :fixed(2) }, () => {
      ui.spacer()
      ui.key_help()
    })
  })
}

// Returns the rows of the verdict that there was no room to show whole.
fn summary(app: App, review: Review) -> List<Line> {
  var cut_off = List<Line>()
  ui.row(height: :percent(42), () => {
    ui.panel(details.title(app, review), width: :weighted(2), () => {
      ui.with_size((columns, room) => cut_off = short_verdict(app, review, columns, room))
    })

    ui.panel("← {days.text(review.day)} →", width: :fill, () => roster.show(app, review))
  })

  cut_off
}

fn short_verdict(app: App, review: Review, columns: Size, room: Size) -> List<Line> {
  // One row more than fits makes the panel end in an ellipsis, which may hide a letter.
  rows = layout.wrap(details.verdict(app, review, max_lines: room + 1), columns)
  for row in rows.first_items(room + 1) { ui.label(row.text, style: row.style) }
  if rows.size <= room { [] } else { copy rows[max(room - 1, 0)..] }
}

// Whether this row names requests that the action would block.
fn warns_of(row: Line, action: Action) -> Bool {
  row.warns_of == if action is :overrule { Action.approve } else { action }
}

// Every key always answers, but the help lists only those that suit the request.
fn review_keys(edit app: App, review: Review, cut_off: [Line]) {
  claim before App.decide(_, action) { action is not :overrule }

  (approve, decline, offer, undo) = key_names(app.queue.entries[review.at].status)
  if ui.is_pressed(:char('a'), help: approve) {
    // One that isn't safe has a dialog of its own.
    if cut_off.any(row => warns_of(row, :approve)) and app.assessments[review.at].is_safe() {
      app.dialog = :confirm(:approve, seen: [])
    } else {
      app.decide(:approve)
    }
  }

  if ui.is_pressed(:char('d'), help: decline) { app.decide(:decline) }
  if ui.is_pressed(:char('o'), help: offer) {
    if cut_off.any(row => warns_of(row, :offer_part)) {
      app.dialog = :confirm(:offer_part, seen: [])
    } else {
      app.decide(:offer_part)
    }
  }

  if ui.is_pressed(:char('u'), help: undo) { app.decide(:reopen) }
  if ui.is_pressed(:char('n'), help: "next") { app.select_next_waiting() }
  if ui.is_pressed(:char('c'), help: "cover") { app.find_cover() }
  if ui.is_pressed(:left) { app.move_day(-1) }
  if ui.is_pressed(:right) { app.move_day(1) }
}

table key_names(status: Status) -> (Str, Str, Str, Str) {
  :waiting                               => ("approve", "decline", "offer part", "")
  :withdrawn                             => ("", "", "", "")
  :offered(_)                            => ("accepted", "turned down", "", "undo")
  :approved or :declined or :accepted(_) => ("", "", "", "undo")
}

// Asks before leave is booked that isn't safe, or that blocks more than the summary could name.
fn confirm_dialog(edit app: App, review: Review, action: Action, take seen: Seen) {
  // Only y overrules, and only once the warning is drawn.
  claim before App.decide(_, taken) { taken == action and pager.ask returned some(:yes) }

  (title, help) = question(action)
  ui.dialog("confirm", title, width: :percent(80), height: :percent(75), () => {
    ui.label(details.title(app, review), style: Style { bold: true })
    lines = details.verdict(app, review)
    answer = pager.ask(edit seen, lines, help, must_be_seen: row => warns_of(row, action))
    app.dialog = if answer is none { :confirm(action, seen) } else { none }
    if answer is some(:yes) { app.decide(action) }
  })
}

table question(action: Action) -> (Str, Str) {
  :overrule   => ("Approve it anyway?", "approve anyway")
  :offer_part => ("Offer that part?", "offer")
  else        => ("Approve it?", "approve")
}

// Has room for all that the summary and the warning about skills may have cut off.
fn details_dialog(edit app: App) {
  title = app.review.map(review => details.title(app, review)) else "Skills"
  ui.dialog("details", title, width: :percent(90), height: :percent(90), () => {
    ui.scroll("details", () => full_details(app))
    if ui.is_pressed(:left) { app.move_day(-1) }
    if ui.is_pressed(:right) { app.move_day(1) }
    if ui.is_pressed(:escape, help: "close") or ui.is_pressed(:enter) { app.dialog = none }
    ui.key_help()
  })
}

fn full_details(app: App) {
  ignored = app.queue.team.ignored_skills
  review = app.review else return skills.show_all(ignored)
  for line in details.verdict(app, review) { ui.text(line.text, style: line.style) }
  if not ignored.is_empty() {
    ui.separator()
    skills.show_all(ignored)
  }

  ui.separator()
  ui.label("← {days.long_text(review.day)} →", style: Style { bold: true })
  roster.show(app, review)
}

// While it's open, a key that was meant for that request can't reach the one that's selected now.
fn gone_dialog(edit app: App, name: Str, span: Span) {
  ui.dialog("gone", "That request has gone", width: :percent(80), () => {
    ui.text("{name}, {span.long_text()}", style: Style { bold: true })
    ui.text("It's no longer in the files, so it has left the queue.")
    if ui.is_pressed(:escape, help: "close") or ui.is_pressed(:enter) { app.dialog = none }
    ui.key_help()
  })
}
