// c, which lists who could cover a short day, and books them.
import io
import system { FakeDisk }
import ./example {
  addressees, all_cover, book, choices, days_marked, expect_left, for_dev, rows_of,
  with_dev_covered,
}
import ./harness {
  Program, add_row, change, copy_example, down, escape, read, refusal_to_start, selected_row, start,
  up, write,
}

with Fs, Disk, FileInfo, FileControl = FakeDisk.new()

test "the help shows both keys for cover, whatever has been decided" {
  copy_example()
  var program = start()
  lines = program.press(each("", "a", "d", "ano", "anoa")).lines()
  help = lines[lines.size - 2..].join("\n")
  for key in ["c cover", "v view or cancel cover", "enter details", "r reload", "q quit"] {
    expect help.contains(key)
  }
}

fn Program.expect_dev_covered(edit self) {
  screen = @go_to("Dev")
  expect screen.contains("5–16 Jul      approved ") and screen.contains("12–24 Jul     approved ")
  expect screen.contains("← Mon 12 Jul →") and screen.contains("Baker: Ben (cover), Grace")
  for (name, left) in [("Ben", 13), ("Femi", 8), ("Grace", 16)] {
    expect_left(edit self, name, left)
  }

  replies = read("replies.txt")
  expect addressees() == ["Amara", "Dev", "Ben", "Femi", "Grace"] and days_marked() == 4
  expect replies.contains("That uses 11 days of your allowance, and leaves 5 days.")
  expect replies.contains("on:\n  Tue 13 Jul 2027\n  Wed 14 Jul 2027\nThat's 2 days earned")
}

test "c lists who could cover each of Dev's short days, and booking them makes his leave safe" {
  copy_example()
  var program = start()
  expect program.draw().contains("Hugo   8–17 Jul")  // The longer help doesn't crowd him out.
  expect program.press("c").contains("It has no short days") and program.app.dialog is none
  expect rows_of(program.press("anc"), "Who could cover?") == [
    "Dev, Mon 12 Jul to Sat 24 Jul 2027",
    "Mon 12 Jul Ben 1 short of Baker",
    "Tue 13 Jul Femi 1 short of Baker or Driver",
    "Wed 14 Jul Femi 1 short of Baker or Driver",
    "Thu 15 Jul Grace 1 short of Baker",
  ]
  _ = program.press(escape)
  expect program.app.dialog is none and not io.exists("shop/cover.csv")

  for choice in for_dev { _ = book(edit program, choice) }
  screen = program.draw()
  expect selected_row(screen).contains("Dev    12–24 Jul     safe")
    and screen.contains("7 of 8 waiting")
  expect screen.contains("Approving it would block 1: Ben (15–27 Jul).")

  _ = program.press("a")
  program.expect_dev_covered()
  program = start()
  program.expect_dev_covered()
}

test "the arrows pass over a day that has nobody" {
  copy_example()
  add_row("requests.csv", "Femi,2027-07-13,2027-07-14,2027-06-01")
  var program = start()
  expect program.press("anc{down}").contains("> Thu 15 Jul  Grace")
  expect program.press(up).contains("> Mon 12 Jul  Ben")
}

test "whoever has earned the fewest days comes first, and ties follow people.csv" {
  copy_example()
  var program = start()
  expect choices(program.press("annc"))
    == ["5 Jul Ben", "5 Jul Hugo", "6 Jul Femi", "6 Jul Hugo", "7 Jul Femi", "7 Jul Hugo"]
  expect choices(program.press("{down}{down}yc"))
    == ["5 Jul Ben", "5 Jul Hugo", "7 Jul Hugo", "7 Jul Femi"]
  expect program.press("{down}y").contains("You can offer Mon 5 Jul to Tue 6 Jul 2027.")
  expect choices(program.press("c")) == ["7 Jul Femi", "7 Jul Hugo"]
}

test "cover mends booked leave, but someone who has asked for the day isn't listed" {
  copy_example()
  add_row("requests.csv", "Ben,2027-07-12,2027-07-12,2027-06-01")
  var program = start()
  expect program.press("anay").count("approved!") == 2
  for (keys, first) in [("", "12 Jul nobody"), ("a", "12 Jul nobody"), ("ud", "12 Jul Ben")] {
    _ = program.go_to("Ben    12 Jul")
    _ = program.press(keys)
    _ = program.go_to("Dev")
    expect choices(program.press("c"))[0] == first
    _ = program.press(escape)
  }

  for choice in for_dev { _ = book(edit program, choice) }
  screen = program.go_to("Amara")
  expect screen.contains("5–16 Jul      approved ") and screen.contains("12–24 Jul     approved ")
  _ = program.go_to("Ben    12 Jul")
  expect program.press("c").contains("It isn't waiting or booked")
}

// Adds a column to people.csv. `cell` is given each person's name.
fn add_column(heading: Str, cell: fn(Str) -> Text) {
  var text = ""
  for at, line in read("people.csv").lines() {
    text += "{line},{if at == 0 { heading } else { cell(line.cut(',').0) }}\n"
  }

  write("people.csv", text)
}

test "nobody is listed for a day that would take them over their max_days" {
  copy_example()
  add_column("max_days", name => match name {
    "Ben" => "0"
    "Femi" => "5"
    else => ""
  })

  var program = start()
  expect choices(program.press("anc")) == ["12 Jul nobody"] + for_dev[1..]
  expect choices(program.press("yc")) == ["12 Jul nobody", "14 Jul nobody", "15 Jul Grace"]

  // There's nothing to book on a day that has nobody.
  expect program.press("{up}y").contains("> Wed 14 Jul  nobody")
  expect program.app.queue.team.cover.size == 1

  // Lowering it cancels nothing.
  change("people.csv", "Mon Thu-Sat,6,5", "Mon Thu-Sat,6,0")
  expect start().app.queue.team.cover.size == 1
  change("people.csv", "Mon Thu-Sat,6,0", "Mon Thu-Sat,6,8")
  expect refusal_to_start() == "people.csv: line 7: max_days has to be from 0 to 7, or blank"
}

test "a limit counts however max_days is spelled, but not under another heading" {
  copy_example()
  heading = each("Max days", "max-days", "MaxDays", "Most days")
  add_column(heading, _ => "5")
  var program = start()
  expect choices(program.press("anc"))
    == if heading == "Most days" {
      for_dev
    } else {
      ["12 Jul nobody", "13 Jul Femi", "14 Jul Femi", "15 Jul nobody"]
    }
}

test "two spellings of max_days are refused" {
  copy_example()
  for heading in ["max_days", "Max days"] { add_column(heading, _ => "5") }
  expect refusal_to_start() == "people.csv: two columns have the same name, on line 1"
}

test "cover lapses while its day is closed or is a usual workday" {
  var program = with_dev_covered()
  change("holidays.csv", "open", "closed")
  change("people.csv", "Driver,Tue-Sat", "Driver,Mon-Sat")
  expect all_cover(program.press("rv")) == [
    "Mon 12 Jul 2027 Ben lapsed",
    "Tue 13 Jul 2027 Femi",
    "Wed 14 Jul 2027 Femi lapsed",
    "Thu 15 Jul 2027 Grace",
  ]
  screen = program.press(escape)
  expect screen.contains("5–16 Jul      approved ") and screen.contains("12–24 Jul     approved ")
  expect screen.contains("Baker: Ben, Grace")
  for (name, left) in [("Ben", 12), ("Femi", 7)] { expect_left(edit program, name, left) }
  expect addressees() == ["Amara", "Dev", "Femi", "Grace"] and days_marked() == 2

  change("holidays.csv", "fair,closed", "fair,open")
  change("people.csv", "Driver,Mon-Sat", "Driver,Tue-Sat")
  _ = program.press("r")
  program.expect_dev_covered()
}

test "a long name is cut short on the calendar, and is whole wherever it's about cover" {
  copy_example()
  femi = "Femi Oluwaseun-Adeyemi"
  for file in ["people.csv", "requests.csv"] { change(file, "Femi", femi) }
  var program = start()
  expect program.draw().contains("Femi Oluwaseu… 29 Jul")
  screen = program.press("anc")
  expect screen.contains("Tue 13 Jul  {femi}  1 short")
  expect screen.contains("Thu 15 Jul  Grace           1 short of Baker")

  expect program.press("ycy").contains("{femi} is booked to cover on Tue 13 Jul.")
  rows = ["Mon 12 Jul 2027 Ben", "Tue 13 Jul 2027 {femi}"]
  expect all_cover(program.press("v")) == rows.map(row => "{row} spare")
  expect rows_of(program.press("{down}u"), "Cancel this cover?")[0] == "{femi}, Tue 13 Jul 2027"
  expect rows_of(program.press("ns"), "Cancel 2 days of spare cover?")[..2] == rows
}
