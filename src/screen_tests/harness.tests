// Runs the program with no terminal, on the folder "shop" of a fake disk.
import io
import extra/term_ui as ui
import extra/tui
import ../app { App }
import ../days
import ../fixtures
import ../leave { Leave }
import ../queue { Queue, Status }
import ../queue_files
import ../view
import ./crowd { Crowd }

pub const up = "\x1b[A"
pub const down = "\x1b[B"
pub const right = "\x1b[C"
pub const escape = "\x1b"

pub data Program {
  app: App,
  session: ui.Session,
  screen: Text = "",
  seen: Text = "",  // all that was inside a panel or a dialog, on the screens before this one
}

pub fn start(size: (Int, Int) = (80, 24)) -> Program {
  Program { app: App.open("shop"), session: ui.Session.new(size, view.theme) }
}

pub fn start_bakery(requests: Queue, size: (Int, Int) = (80, 24)) -> Program {
  write_bakery(requests)
  start(size)
}

pub fn start_crowd(shop: Crowd, size: (Int, Int) = (80, 24)) -> Program {
  for (file, text) in shop.files() { write(file, text) }
  start(size)
}

// Why the program won't start, if it won't.
pub fn refusal_to_start() -> Text? {
  _ = start() catch e { return e.message }
  none
}

fn Program.render(edit self) -> tui.Frame {
  @session.render((edit provider) => with ui.View = edit provider { view.show(edit @app) })
}

// Returns the screen, as do the methods below that act on the program.
pub fn Program.draw(edit self) -> Text {
  for line in @screen.lines() { @seen += line.cut_text("│").1 else "" }
  @screen = @render().text()
  @screen
}

// The screen is drawn only after the last of the keys.
pub fn Program.press(edit self, keys: Str) -> Text {
  @session.send_keys(keys)
  @draw()
}

pub fn Program.send(edit self, event: tui.Event) -> Text {
  @session.send_event(event)
  @draw()
}

pub fn Program.resize(edit self, size: (Int, Int)) -> Text {
  @session.resize(size)
  @draw()
}

// Selects the first request whose row has this text.
pub fn Program.go_to(edit self, text: Str) -> Text {
  var screen = @press(up.repeat(9))
  for _ in 0..9 {
    if not selected_row(screen).contains(text) { screen = @press(down) }
  }

  expect selected_row(screen).contains(text)
  screen
}

// The color of the first thing on the screen that has this text.
pub fn Program.color_of(edit self, text: Str) -> tui.Color {
  runs = @render().runs().flat_map(row => row)
  (runs.first_where(run => run.text.contains(text)) else panic("it isn't drawn")).style.color
}

pub fn Program.statuses(self) -> List<Status> { @app.queue.entries.map(entry => entry.status) }

pub fn selected_row(screen: Str) -> Text {
  screen.lines().first_where(line => line.starts_with(">")) else panic("a request is selected")
}

pub fn has_all(screen: Str, texts: [Str]) -> Bool { texts.all(text => screen.contains(text)) }

pub fn read(file: Str) -> Text { io.read_text("shop/{file}") }

pub fn write(file: Str, text: [u8]) {
  io.make_folders("shop")
  io.save("shop/{file}", text)
}

pub fn add_row(file: Str, row: Str) { write(file, "{read(file)}{row}\n") }

// Replaces text that's in the file just once.
pub fn change(file: Str, from: Str, to: Str) {
  text = read(file)
  expect text.count(from) == 1
  write(file, text.replace(from, to))
}

const example: [(Str, [u8])] = embed "../../example/"

pub fn copy_example() {
  for (file, contents) in example { write(file, contents) }
}

// Writes the three-person bakery of fixtures.tests, with these requests and their decisions.
pub fn write_bakery(requests: Queue) {
  for (path, contents) in fixtures.bakery_files { write(path.trim_prefix("shop/"), contents) }
  var text = "name,first,last,received\n"
  for entry in requests.entries {
    Leave { person, span } = entry.request.leave
    text += "{requests.team.name_of(person)},{days.date(span.first)},{days.date(span.last)},2027-05-01\n"
  }

  write("requests.csv", text)
  write("decisions.csv", queue_files.decisions_text(requests))
}
