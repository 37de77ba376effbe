// The owner's cases. Each starts from a fresh copy of example/, on a screen of 80 by 24.
import io
import system { FakeDisk }
import extra/term_ui as ui
import ./app { App }
import ./model_screen { boxed }
import ./view

with Fs, Disk, FileInfo, FileControl = FakeDisk.new()

const example: [(Str, [u8])] = embed "../example/"
const down = "\x1b[B"
const escape = "\x1b"

data Program { app: App, session: ui.Session }

fn copy_example() {
  io.make_folders("bakery")
  for (name, contents) in example { io.save("bakery/{name}", contents) }
}

fn change(file: Str, from: Str, to: Str) {
  text = io.read_text("bakery/{file}")
  expect text.count(from) == 1
  io.save("bakery/{file}", text.replace(from, to))
}

fn add_row(file: Str, row: Str) {
  io.save("bakery/{file}", "{io.read_text("bakery/{file}")}{row}\n")
}

fn start() -> Program {
  Program { app: App.open("bakery"), session: ui.Session.new((80, 24)) }
}

// Returns the screen.
fn Program.press(edit self, keys: Str) -> Text {
  @session.send_keys(keys)
  @session.render((edit provider) => with ui.View = edit provider { view.show(edit @app) }).text()
}

fn selected_row(screen: Str) -> Text {
  screen.lines().first_where(line => line.starts_with(">")) else panic("a request is selected")
}

test "a reload keeps Carmen selected, though she moves in the queue and in people.csv" {
  copy_example()
  var program = start()
  expect selected_row(program.press(down.repeat(4))).contains("Carmen")

  carmen = "Carmen,Counter; Keyholder,Mon-Fri,14\n"
  add_row("requests.csv", "Hugo,2027-09-02,2027-09-04,2027-03-10")
  change("people.csv", carmen, "")
  change("people.csv", "Amara", "{carmen}Amara")
  expect program.press("a").contains("press r to reload")
  expect not io.exists("bakery/decisions.csv")

  expect selected_row(program.press("r")).contains("Carmen") and program.app.review?.at == 5
  screen = program.press("a")
  expect selected_row(screen).contains("Carmen 26 Jul–6 Aug  approved ")
  expect screen.contains("Amara  5–16 Jul      safe") and screen.contains("8 of 9 waiting")
  expect io.read_text("bakery/replies.txt").contains("9 days of your allowance, and leaves 5 days.")
  expect selected_row(program.press("ru")).contains("Carmen 26 Jul–6 Aug  safe")
}

test "if Carmen's request has gone, a dialog says so, and no key decides until it's closed" {
  copy_example()
  var program = start()
  _ = program.press(down.repeat(4))
  change("requests.csv", "2027-08-06", "2027-08-05")

  // The first may come with other keys, typed before the dialog is drawn.
  for key in [each("r", "radou"), "a", "d", "o", "u", "y", "n", "r", down] {
    expect boxed(program.press(key).lines(), "That request has gone")[0]
      == "Carmen, Mon 26 Jul to Fri 6 Aug 2027"
  }

  screen = program.press(each(escape, "\r"))
  expect selected_row(screen).contains("Amara") and screen.contains("8 of 8 waiting")
  expect program.app.dialog is none and not io.exists("bakery/decisions.csv")
}

test "a skill that isn't a role is named at the start and after a reload, until it's mended" {
  copy_example()
  change("people.csv", "Driver; Baker", "Driver; Bakr")
  change("people.csv", "Ben,Baker; Driver", "Ben,Baker; Driver; First aid")
  change("people.csv", "Hugo,Counter; Keyholder", "Hugo,Counter; Keyholder; first aid")
  var program = start()
  for key in ["", "r"] {
    screen = program.press(key)
    expect screen.contains("Not a role: First aid (Ben), Bakr (Dev).")
    expect screen.contains("Not safe: 4 days would fall short.")
  }

  change("people.csv", "Bakr", "Baker")
  add_row("roles.csv", "First aid,0,Mon,,")
  screen = program.press("r")
  expect not screen.contains("Not a role")
  expect selected_row(screen).contains("Amara  5–16 Jul      safe")
}

test "if there are more such skills than fit, the warning says so, and Enter shows them all" {
  copy_example()
  skills = List.filled_by(12, at => "Spare skill {(at + 1).zero_pad(2)}")
  change("people.csv", "Elin,Counter", "Elin,Counter; {skills.join("; ")}")
  var program = start()
  expect program.press("")
    .contains("Not a role: Spare skill 01 (Elin) and 11 more. Enter shows all.")
  screen = program.press("\r")
  expect skills.all(skill => screen.contains("{skill} (Elin)"))
}

test "a request of 366 days loads" {
  copy_example()
  change("requests.csv", "2027-07-16", "2028-07-04")
  var program = start()
  expect program.press("").contains("Amara, Mon 5 Jul 2027 to Tue 4 Jul 2028")
}

fn refusal_to_start() -> Text? {
  _ = start() catch e { return e.message }
  none
}

test "a longer one is refused, and a reload then leaves the queue and the selection alone" {
  copy_example()
  var program = start()
  _ = program.press(down.repeat(4))
  entries = program.app.queue.entries

  change("requests.csv", "2027-07-16", each("2028-07-05", "9999-07-16"))
  message = "requests.csv: line 2: a request may span 366 days at most"
  expect refusal_to_start() == message
  screen = program.press("r")
  expect screen.contains(message) and selected_row(screen).contains("Carmen")
  expect program.app.queue.entries == entries
}

test "a longer one that's in decisions.csv still loads, and can be undone" {
  copy_example()
  io.save("bakery/decisions.csv", "name,first,last,received,outcome,offer_first,offer_last,reply\n")
  add_row("decisions.csv", "Amara,2027-07-05,2072-07-16,2027-03-01,declined,,,Sorry.")
  var program = start()
  expect program.press("").contains("8 of 9 waiting")
  expect selected_row(program.press(down)).contains("Amara  5 Jul–16 Jul  declined")
  expect selected_row(program.press("u")).contains("Amara  5 Jul–16 Jul  withdrawn")
  expect program.press("r").contains("That request has gone")
}

test "booked leave is flagged while its person is over their allowance" {
  copy_example()
  var program = start()
  _ = program.press("a")
  calendar = io.read_text("bakery/calendar.txt")

  (allowance, status, opening) = each(
    (5, "approved!", "Amara is 4 days over the allowance."),
    (8, "approved!", "Amara is 1 day over the allowance."),
    (9, "approved ", "Your leave for Mon 5 Jul"),
  )
  change("people.csv", "Mon-Fri,15", "Mon-Fri,{allowance}")
  expect selected_row(program.press("r")).ends_with("Amara  5–16 Jul      {status}  █████··█████")
  for key in ["", "\r"] {
    screen = program.press(key)
    expect boxed(screen.lines(), "Amara, Mon 5 Jul to Fri 16 Jul 2027")[0].starts_with(opening)
  }

  expect io.read_text("bakery/replies.txt").contains("leaves 6 days")
  expect io.read_text("bakery/calendar.txt") == calendar
}

test "an offer that's both over and short has one !, and is accepted without asking" {
  copy_example()
  var program = start()
  expect program.press("ano").contains("I can offer you Fri 16 Jul to Sat 24 Jul 2027.")
  change("people.csv", "Mon-Sat,16", "Mon-Sat,7")
  add_row("roles.csv", "Baker,2,Tue,2027-07-20,2027-07-20")

  screen = program.press("r")
  expect selected_row(screen).contains("Dev    12–24 Jul     offered!  ")
  expect boxed(screen.lines(), "Dev, Mon 12 Jul to Sat 24 Jul 2027")[..3] == [
    "Dev is 1 day over the allowance.",
    "This leave is booked, but some days fall short:",
    "! 20 Jul: 2 short of Baker or Driver",
  ]
  expect selected_row(program.press("a")).contains("accepted! ") and program.app.dialog is none
}
