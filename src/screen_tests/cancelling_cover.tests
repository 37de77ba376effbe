// v, which lists all the cover, and u, which cancels one day of it.
import system { FakeDisk }
import ../model_screen { boxed }
import ./example { all_cover, rows_of, with_dev_covered }
import ./harness {
  add_row, change, copy_example, down, escape, read, selected_row, start, up, write,
}

with Fs, Disk, FileInfo, FileControl = FakeDisk.new()

// What the dialog that asks to cancel says, after its heading.
fn hurt(screen: Str) -> List<Text> { rows_of(screen, "Cancel this cover?")[1..] }

test "a request that spans its person's cover can't be approved until that's cancelled" {
  copy_example()
  var program = start()
  _ = program.press("ancy{up}u")
  add_row("requests.csv", "Ben,2027-07-09,2027-07-14,2027-06-01")
  _ = program.press("r")
  var screen = program.go_to("9–14 Jul      covering")
  expect boxed(screen.lines(), "Ben, Fri 9 Jul to Wed 14 Jul 2027")[..2]
    == ["Not safe: Ben is covering on 12 Jul.", "Uses 3 days of allowance (13 days left)."]
  expect screen.contains("You can offer Fri 9 Jul to Sat 10 Jul 2027.")
  expect program.press("ay").contains("cancel the cover first") and program.app.queue.booked() == []

  expect all_cover(program.press("v")) == ["Mon 12 Jul 2027 Ben spare"]
  expect hurt(program.press("u")) == ["That would hurt no request."]
  expect all_cover(program.press("y")) == ["No cover is booked."]
  screen = program.press(escape)
  expect selected_row(screen).contains("9–14 Jul      safe")
  expect screen.contains("Uses 3 days of allowance (12 days left).")
}

test "cancelling names the booked leave that it hurts, which stays booked" {
  var program = with_dev_covered()
  change("people.csv", "Mon Thu-Sat,6", "Mon Thu-Sat,8")
  _ = program.press("r")
  expect program.go_to("Femi   29 Jul–14 Aug safe")
    .contains("Uses 10 days of allowance (10 days left).")
  _ = program.press("a")

  files = copy Fs.files
  expect hurt(program.press("v{down}u")) == [
    "Amara (5–16 Jul) is booked, and would be short on 13 Jul.",
    "Dev (12–24 Jul) is booked, and would be short on 13 Jul.",
    "Femi (29 Jul–14 Aug) is booked, and would be over the allowance.",
  ]
  expect all_cover(program.press(each("n", escape))).size == 4 and Fs.files == files

  expect all_cover(program.press("uy"))
    == ["Mon 12 Jul 2027 Ben", "Wed 14 Jul 2027 Femi", "Thu 15 Jul 2027 Grace"]
  screen = program.press(escape)
  expect screen.count("approved!") == 3 and screen.contains("│Femi is 1 day over the allowance.")
  for name in ["Amara", "Dev"] { expect program.go_to(name).contains("! 13 Jul: 1 short") }
}

test "cover stays when its request is declined, and isn't cancelled once the files have changed" {
  var program = with_dev_covered()
  expect all_cover(program.press("udv")).map(row => row.ends_with(" spare")) == [true; 4]
  expect hurt(program.press("{down.repeat(3)}u"))
    == ["Ben (15–27 Jul) is waiting, and would stop being safe."]
  _ = program.press("n")
  add_row("holidays.csv", "2027-12-25,Christmas,closed")
  expect program.press("uy").contains("press r to reload")
  expect program.app.queue.team.cover.size == 4 and all_cover(program.press("rv")).size == 4
}

test "v works even if the queue is empty" {
  copy_example()
  write("requests.csv", "name,first,last,received\n")
  write("cover.csv", "name,date\nHugo,2027-07-05\nBen,2027-07-12\nBen,2027-07-05\n")
  var program = start()
  expect all_cover(program.press("cv"))
    == ["Mon 5 Jul 2027 Ben spare", "Mon 5 Jul 2027 Hugo spare", "Mon 12 Jul 2027 Ben spare"]
  expect program.press("{down}{down}uy").contains("> Mon 5 Jul 2027   Hugo")
  expect all_cover(program.press("uyuyuy")) == ["No cover is booked."]
  expect start().app.queue.team.cover == []
}

test "a column that she adds to cover.csv stays until that file is next saved" {
  copy_example()
  told = "name,date,told\nBen,2026-12-07,yes\nHugo,2027-07-05,yes\n"
  write("cover.csv", told)
  var program = start()
  expect program.press("d").contains("Declined.") and read("cover.csv") == told
  expect program.press("vuy").contains("Ben's cover on Mon 7 Dec is cancelled. Let them know.")
  expect read("cover.csv").lines() == ["name,date", "Hugo,2027-07-05"]
}
