// s, which cancels the spare cover together.
import system { FakeDisk }
import ./example {
  addressees, all_cover, book, days_marked, expect_left, rows_of, with_dev_covered,
}
import ./harness {
  Program, add_row, change, copy_example, down, escape, selected_row, start, write,
}

with Fs, Disk, FileInfo, FileControl = FakeDisk.new()

fn with_dev_and_ben_declined() -> Program {
  var program = with_dev_covered("d")
  _ = program.go_to("Ben")
  _ = program.press("d")
  program
}

const dev_rows: List<Text> = [
  "Mon 12 Jul 2027 Ben",
  "Tue 13 Jul 2027 Femi",
  "Wed 14 Jul 2027 Femi",
  "Thu 15 Jul 2027 Grace",
]

test "s gives each day of spare cover with its person, and y cancels them all" {
  var program = with_dev_and_ben_declined()
  expect program.press("v").contains("s cancel all spare")
  expect rows_of(program.press("s"), "Cancel 4 days of spare cover?") == dev_rows
  screen = program.press("y")
  expect all_cover(screen) == ["No cover is booked."]
  expect screen.contains("Cancelled 4 days of cover. Let them know.")

  expect program.press(escape).contains("5–16 Jul      approved ")
  expect addressees() == ["Amara", "Dev", "Ben"] and days_marked() == 0
  _ = program.go_to("Ben")
  _ = program.press("u")
  for (name, left) in [("Ben", 12), ("Femi", 6), ("Grace", 15)] {
    expect_left(edit program, name, left)
  }

  program = start()
  expect all_cover(program.press("v")) == ["No cover is booked."]
}

test "if s cancels one day, its question and its message both say 1 day" {
  copy_example()
  var program = start()
  expect rows_of(program.press("ancydvs"), "Cancel 1 day of spare cover?") == dev_rows[..1]
  expect program.press("y").contains("Cancelled 1 day of cover. Let them know.")
}

test "n or Escape goes back from s to the list, and outside that s does nothing" {
  var program = with_dev_and_ben_declined()
  files = copy Fs.files
  list = program.press("v")
  expect all_cover(list).size == 4
  for key in ["n", escape] {
    expect program.press("s").contains("Cancel 4 days of spare cover?")
    expect program.press(key) == list
  }

  closed = program.press(escape)
  expect program.press("s") == closed and program.press("y") == closed and Fs.files == files
}

test "if no cover is spare, s says so and asks nothing" {
  copy_example()
  var program = if each(false, true) { with_dev_covered() } else { start() }
  files = copy Fs.files
  listed = all_cover(program.press("v"))
  screen = program.press("s")
  expect screen.contains("No cover is spare.") and all_cover(screen) == listed
  expect all_cover(program.press("y")) == listed and Fs.files == files
}

test "s leaves the cover that's needed, even if its row is chosen" {
  var program = with_dev_covered()
  _ = program.go_to("Elin")
  for choice in ["5 Jul Hugo", "6 Jul Hugo"] { _ = book(edit program, choice) }
  expect program.press("dv{down}{down}").contains("> Mon 12 Jul 2027  Ben")
  expect rows_of(program.press("s"), "Cancel 2 days of spare cover?")
    == ["Mon 5 Jul 2027 Hugo", "Tue 6 Jul 2027 Hugo"]
  var screen = program.press("y")
  expect all_cover(screen) == dev_rows and screen.contains("> Mon 12 Jul 2027  Ben")

  screen = program.press(escape)
  expect screen.contains("5–16 Jul      approved ") and screen.contains("12–24 Jul     approved ")
  expect_left(edit program, "Hugo", 9)
  expect not addressees().has("Hugo") and days_marked() == 4
}

test "s leaves cover that has lapsed" {
  var program = with_dev_and_ben_declined()
  change("holidays.csv", "open", "closed")
  expect rows_of(program.press("rvs"), "Cancel 3 days of spare cover?")
    == dev_rows[..2] + dev_rows[3..]
  expect all_cover(program.press("y")) == ["Wed 14 Jul 2027 Femi lapsed"]
  expect program.press("s").contains("No cover is spare.")
}

test "s leaves no approved leave short, though each of two people is spare" {
  copy_example()
  write("cover.csv", "name,date\nHugo,2027-07-05\nBen,2027-07-05\n")
  change("requests.csv", "2027-07-05,2027-07-10", "2027-07-05,2027-07-05")
  var program = start()
  screen = program.press("anna")
  expect screen.contains("5–16 Jul      approved ") and screen.contains("5 Jul         approved ")
  expect rows_of(program.press("vs"), "Cancel 1 day of spare cover?")
    == ["Mon 5 Jul 2027 Ben", "Kept: Hugo, Mon 5 Jul 2027"]
  expect all_cover(program.press("y")) == ["Mon 5 Jul 2027 Hugo"]
  expect program.press(escape).count("approved!") == 0
}

test "if two people are each spare, but one of them is needed, s keeps the second" {
  copy_example()
  (first, second) = each(("Ben", "Hugo"), ("Hugo", "Ben"))
  write("cover.csv", "name,date\n{first},2027-07-05\n{second},2027-07-05\n")
  var program = start()
  expect program.press("anno").contains("I can offer you Mon 5 Jul 2027.")
  expect rows_of(program.press("vs"), "Cancel 1 day of spare cover?")
    == ["Mon 5 Jul 2027 Ben", "Kept: Hugo, Mon 5 Jul 2027"]
  expect all_cover(program.press("y")) == ["Mon 5 Jul 2027 Hugo"]
  expect program.press("s").contains("No cover is spare.")

  screen = program.press(escape)
  expect screen.contains("5–16 Jul      approved ") and screen.contains("5–10 Jul      offered ")
  for (name, left) in [("Ben", 12), ("Hugo", 10)] { expect_left(edit program, name, left) }
}

test "s keeps a spare day that its person's booked leave has used" {
  var program = with_dev_and_ben_declined()
  change("people.csv", "Mon Thu-Sat,6", "Mon Thu-Sat,9")
  _ = program.press("r")
  _ = program.go_to("Femi")
  expect rows_of(program.press("avs"), "Cancel 3 days of spare cover?")
    == dev_rows[..2] + dev_rows[3..] + ["Kept: Femi, Wed 14 Jul 2027"]
  var screen = program.press("y")
  expect screen.contains("Cancelled 3 days of cover. Let them know.")
  expect all_cover(screen) == ["Wed 14 Jul 2027 Femi spare"]

  files = copy Fs.files
  screen = program.press("s")
  expect screen.contains("The spare cover is still needed.")
  expect program.press("y") == screen and Fs.files == files
  expect selected_row(program.press(escape)).contains("Femi   29 Jul–14 Aug approved ")
  expect program.press("u").contains("Uses 10 days of allowance (10 days left).")
}

test "s names a waiting request that depends on spare cover" {
  var program = with_dev_covered("d")
  expect rows_of(program.press("vs"), "Cancel 4 days of spare cover?")
    == dev_rows + ["Ben (15–27 Jul) is waiting, and would stop being safe."]
}

test "s cancels nothing once the files have changed, until they're reloaded" {
  var program = with_dev_and_ben_declined()
  add_row("holidays.csv", "2027-12-25,Christmas,closed")
  files = copy Fs.files
  expect program.press("vsy").contains("press r to reload") and Fs.files == files
  expect all_cover(program.press("rv")).size == 4
  expect all_cover(program.press("sy")) == ["No cover is booked."]
}
