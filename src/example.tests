// The owner's cases. Each starts from a fresh copy of example/, on a screen of 80 by 24.
import system { FakeDisk }
import ./model_screen { boxed }
import ./screen_tests/example {
  addressees, all_cover, book, days_marked, expect_left, rows_of, with_dev_covered,
}
import ./screen_tests/harness {
  Program, add_row, change, copy_example, down, escape, read, selected_row, start, up, write,
}

with Fs, Disk, FileInfo, FileControl = FakeDisk.new()

// What the dialog that asks to cancel says, after its heading.
fn hurt(screen: Str) -> List<Text> { rows_of(screen, "Cancel this cover?")[1..] }

test "a request that spans its person's cover can't be approved until that's cancelled" {
  copy_example()
  var program = start()
  _ = program.press("ancy{up}u")
  add_row("requests.csv", "Ben,2027-07-09,2027-07-14,2027-06-01")
  _ = program.press("r")
  var screen = program.go_to("9–14 Jul      covering")
  expect boxed(screen.lines(), "Ben, Fri 9 Jul to Wed 14 Jul 2027")[..2]
    == ["Not safe: Ben is covering on 12 Jul.", "Uses 3 days of allowance (13 days left)."]
  expect screen.contains("You can offer Fri 9 Jul to Sat 10 Jul 2027.")
  expect program.press("ay").contains("cancel the cover first") and program.app.queue.booked() == []

  expect all_cover(program.press("v")) == ["Mon 12 Jul 2027 Ben spare"]
  expect hurt(program.press("u")) == ["That would hurt no request."]
  expect all_cover(program.press("y")) == ["No cover is booked."]
  screen = program.press(escape)
  expect selected_row(screen).contains("9–14 Jul      safe")
  expect screen.contains("Uses 3 days of allowance (12 days left).")
}

test "cancelling names the booked leave that it hurts, which stays booked" {
  var program = with_dev_covered()
  change("people.csv", "Mon Thu-Sat,6", "Mon Thu-Sat,8")
  _ = program.press("r")
  expect program.go_to("Femi   29 Jul–14 Aug safe")
    .contains("Uses 10 days of allowance (10 days left).")
  _ = program.press("a")

  files = copy Fs.files
  expect hurt(program.press("v{down}u")) == [
    "Amara (5–16 Jul) is booked, and would be short on 13 Jul.",
    "Dev (12–24 Jul) is booked, and would be short on 13 Jul.",
    "Femi (29 Jul–14 Aug) is booked, and would be over the allowance.",
  ]
  expect all_cover(program.press(each("n", escape))).size == 4 and Fs.files == files

  expect all_cover(program.press("uy"))
    == ["Mon 12 Jul 2027 Ben", "Wed 14 Jul 2027 Femi", "Thu 15 Jul 2027 Grace"]
  screen = program.press(escape)
  expect screen.count("approved!") == 3 and screen.contains("│Femi is 1 day over the allowance.")
  for name in ["Amara", "Dev"] { expect program.go_to(name).contains("! 13 Jul: 1 short") }
}

test "cover stays when its request is declined, and isn't cancelled once the files have changed" {
  var program = with_dev_covered()
  expect all_cover(program.press("udv")).map(row => row.ends_with(" spare")) == [true; 4]
  expect hurt(program.press("{down.repeat(3)}u"))
    == ["Ben (15–27 Jul) is waiting, and would stop being safe."]
  _ = program.press("n")
  add_row("holidays.csv", "2027-12-25,Christmas,closed")
  expect program.press("uy").contains("press r to reload")
  expect program.app.queue.team.cover.size == 4 and all_cover(program.press("rv")).size == 4
}

test "v works even if the queue is empty" {
  copy_example()
  write("requests.csv", "name,first,last,received\n")
  write("cover.csv", "name,date\nHugo,2027-07-05\nBen,2027-07-12\nBen,2027-07-05\n")
  var program = start()
  expect all_cover(program.press("cv"))
    == ["Mon 5 Jul 2027 Ben spare", "Mon 5 Jul 2027 Hugo spare", "Mon 12 Jul 2027 Ben spare"]
  expect program.press("{down}{down}uy").contains("> Mon 5 Jul 2027   Hugo")
  expect all_cover(program.press("uyuyuy")) == ["No cover is booked."]
  expect start().app.queue.team.cover == []
}

fn with_dev_and_ben_declined() -> Program {
  var program = with_dev_covered("d")
  _ = program.go_to("Ben")
  _ = program.press("d")
  program
}

const dev_rows: List<Text> = [
  "Mon 12 Jul 2027 Ben",
  "Tue 13 Jul 2027 Femi",
  "Wed 14 Jul 2027 Femi",
  "Thu 15 Jul 2027 Grace",
]

test "s gives each day of spare cover with its person, and y cancels them all" {
  var program = with_dev_and_ben_declined()
  expect program.press("v").contains("s cancel all spare")
  expect rows_of(program.press("s"), "Cancel 4 days of spare cover?") == dev_rows
  screen = program.press("y")
  expect all_cover(screen) == ["No cover is booked."]
  expect screen.contains("Cancelled 4 days of cover. Let them know.")

  expect program.press(escape).contains("5–16 Jul      approved ")
  expect addressees() == ["Amara", "Dev", "Ben"] and days_marked() == 0
  _ = program.go_to("Ben")
  _ = program.press("u")
  for (name, left) in [("Ben", 12), ("Femi", 6), ("Grace", 15)] {
    expect_left(edit program, name, left)
  }

  program = start()
  expect all_cover(program.press("v")) == ["No cover is booked."]
}

test "n or Escape goes back to the list, and outside that s does nothing" {
  var program = with_dev_and_ben_declined()
  files = copy Fs.files
  list = program.press("v")
  expect all_cover(list).size == 4
  for key in ["n", escape] {
    expect program.press("s").contains("Cancel 4 days of spare cover?")
    expect program.press(key) == list
  }

  closed = program.press(escape)
  expect program.press("s") == closed and program.press("y") == closed and Fs.files == files
}

test "s leaves the cover that's needed, even if its row is chosen" {
  var program = with_dev_covered()
  _ = program.go_to("Elin")
  for choice in ["5 Jul Hugo", "6 Jul Hugo"] { _ = book(edit program, choice) }
  expect program.press("dv{down}{down}").contains("> Mon 12 Jul 2027  Ben")
  expect rows_of(program.press("s"), "Cancel 2 days of spare cover?")
    == ["Mon 5 Jul 2027 Hugo", "Tue 6 Jul 2027 Hugo"]
  var screen = program.press("y")
  expect all_cover(screen) == dev_rows and screen.contains("> Mon 12 Jul 2027  Ben")

  screen = program.press(escape)
  expect screen.contains("5–16 Jul      approved ") and screen.contains("12–24 Jul     approved ")
  expect_left(edit program, "Hugo", 9)
  expect not addressees().has("Hugo") and days_marked() == 4
}

test "for one day, both messages say 1 day" {
  copy_example()
  var program = start()
  expect rows_of(program.press("ancydvs"), "Cancel 1 day of spare cover?") == dev_rows[..1]
  expect program.press("y").contains("Cancelled 1 day of cover. Let them know.")
}

test "if no cover is spare, s says so and asks nothing" {
  copy_example()
  var program = if each(false, true) { with_dev_covered() } else { start() }
  files = copy Fs.files
  listed = all_cover(program.press("v"))
  screen = program.press("s")
  expect screen.contains("No cover is spare.") and all_cover(screen) == listed
  expect all_cover(program.press("y")) == listed and Fs.files == files
}

test "s leaves cover that has lapsed" {
  var program = with_dev_and_ben_declined()
  change("holidays.csv", "open", "closed")
  expect rows_of(program.press("rvs"), "Cancel 3 days of spare cover?")
    == dev_rows[..2] + dev_rows[3..]
  expect all_cover(program.press("y")) == ["Wed 14 Jul 2027 Femi lapsed"]
  expect program.press("s").contains("No cover is spare.")
}

test "s cancels nothing once the files have changed, until they're reloaded" {
  var program = with_dev_and_ben_declined()
  add_row("holidays.csv", "2027-12-25,Christmas,closed")
  files = copy Fs.files
  expect program.press("vsy").contains("press r to reload") and Fs.files == files
  expect all_cover(program.press("rv")).size == 4
  expect all_cover(program.press("sy")) == ["No cover is booked."]
}

test "s names a waiting request that depends on spare cover" {
  var program = with_dev_covered("d")
  expect rows_of(program.press("vs"), "Cancel 4 days of spare cover?")
    == dev_rows + ["Ben (15–27 Jul) is waiting, and would stop being safe."]
}

test "s leaves no approved leave short, though each of two people is spare" {
  copy_example()
  write("cover.csv", "name,date\nHugo,2027-07-05\nBen,2027-07-05\n")
  change("requests.csv", "2027-07-05,2027-07-10", "2027-07-05,2027-07-05")
  var program = start()
  screen = program.press("anna")
  expect screen.contains("5–16 Jul      approved ") and screen.contains("5 Jul         approved ")
  expect rows_of(program.press("vs"), "Cancel 1 day of spare cover?")
    == ["Mon 5 Jul 2027 Ben", "Kept: Hugo, Mon 5 Jul 2027"]
  expect all_cover(program.press("y")) == ["Mon 5 Jul 2027 Hugo"]
  expect program.press(escape).count("approved!") == 0
}

test "if two people are each spare, but one of them is needed, s keeps the second" {
  copy_example()
  (first, second) = each(("Ben", "Hugo"), ("Hugo", "Ben"))
  write("cover.csv", "name,date\n{first},2027-07-05\n{second},2027-07-05\n")
  var program = start()
  expect program.press("anno").contains("I can offer you Mon 5 Jul 2027.")
  expect rows_of(program.press("vs"), "Cancel 1 day of spare cover?")
    == ["Mon 5 Jul 2027 Ben", "Kept: Hugo, Mon 5 Jul 2027"]
  expect all_cover(program.press("y")) == ["Mon 5 Jul 2027 Hugo"]
  expect program.press("s").contains("No cover is spare.")

  screen = program.press(escape)
  expect screen.contains("5–16 Jul      approved ") and screen.contains("5–10 Jul      offered ")
  for (name, left) in [("Ben", 12), ("Hugo", 10)] { expect_left(edit program, name, left) }
}

test "s keeps a spare day that its person's booked leave has used" {
  var program = with_dev_and_ben_declined()
  change("people.csv", "Mon Thu-Sat,6", "Mon Thu-Sat,9")
  _ = program.press("r")
  _ = program.go_to("Femi")
  expect rows_of(program.press("avs"), "Cancel 3 days of spare cover?")
    == dev_rows[..2] + dev_rows[3..] + ["Kept: Femi, Wed 14 Jul 2027"]
  var screen = program.press("y")
  expect screen.contains("Cancelled 3 days of cover. Let them know.")
  expect all_cover(screen) == ["Wed 14 Jul 2027 Femi spare"]

  files = copy Fs.files
  screen = program.press("s")
  expect screen.contains("The spare cover is still needed.")
  expect program.press("y") == screen and Fs.files == files
  expect selected_row(program.press(escape)).contains("Femi   29 Jul–14 Aug approved ")
  expect program.press("u").contains("Uses 10 days of allowance (10 days left).")
}

test "a column that she adds to cover.csv stays until that file is next saved" {
  copy_example()
  told = "name,date,told\nBen,2026-12-07,yes\nHugo,2027-07-05,yes\n"
  write("cover.csv", told)
  var program = start()
  expect program.press("d").contains("Declined.") and read("cover.csv") == told
  expect program.press("vuy").contains("Ben's cover on Mon 7 Dec is cancelled. Let them know.")
  expect read("cover.csv").lines() == ["name,date", "Hugo,2027-07-05"]
}
