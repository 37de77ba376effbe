// The keys that decide a request, and the replies that follow.
import system { FakeDisk }
import ../days
import ../fixtures { ana, bo, cy, waiting }
import ../leave { Leave }
import ./example { addressees, charges }
import ./harness {
  add_row, change, copy_example, down, has_all, read, start, start_bakery, up, write, write_bakery,
}

with Fs, Disk, FileInfo, FileControl = FakeDisk.new()

test "only y approves a request that isn't safe" {
  var program = start_bakery(waiting([ana(5, 9), bo(9, 13)]))
  expect program.press("aaanaaa\r ").contains("Approve it anyway?")
  expect not program.press("ny").contains("Approve it anyway?")
  expect program.statuses() == [:approved, :waiting]
  _ = program.press("ay")
  expect program.statuses() == [:approved, :approved]
}

test "a request whose row has gone isn't waiting once its decision is undone" {
  var program = start_bakery(waiting([ana(5, 9), bo(9, 13)]))
  _ = program.press("a")
  write("requests.csv", "name,first,last,received\nBo,2027-07-09,2027-07-13,2027-05-02\n")
  expect has_all(program.press("r{up}u"), ["5–9 Jul       withdrawn", "It's withdrawn."])
  expect has_all(program.press("an"), ["1 of 2 waiting", "would block nobody."])
  expect program.app.queue.booked() == []
  expect read("replies.txt") == "Nothing has been decided yet.\n"
  expect program.press("r").contains("1 of 1 waiting")
}

test "undoing leave gives the person's other replies new figures" {
  copy_example()
  add_row("requests.csv", "Amara,2027-07-05,2027-07-09,2027-03-02")
  add_row("requests.csv", "Amara,2027-09-06,2027-09-07,2027-03-03")
  var program = start()
  _ = program.press("anana")
  news = "Their other replies have new figures."
  expect program.press("{up}{up}u").contains(news)

  july = "That uses 5 days of your allowance, and leaves 10 days."
  september = "That uses 2 days of your allowance, and leaves 8 days."
  expect charges() == [july, september]
  program = start()
  expect charges() == [july, september]

  _ = program.go_to("6–7 Sep")
  expect not program.press("u").contains("new figures") and charges() == [july]
}

test "an offer's reason gets new figures too, and undoing the offer lets her decide it again" {
  copy_example()
  add_row("requests.csv", "Amara,2027-09-06,2027-09-17,2027-03-02")
  var program = start()
  expect program.press("ano").contains("I can offer you Mon 6 Sep to Mon 13 Sep 2027.")

  _ = program.press("{up}u")
  expect read("replies.txt").contains("It needs 10 days of allowance, and you have 15 left.")
  expect charges() == ["That uses 6 days of your allowance, and leaves 9 days."]

  _ = program.press("{down}ua")
  expect addressees() == ["Amara"]
  expect charges() == ["That uses 10 days of your allowance, and leaves 5 days."]
}

test "a new work pattern recounts booked leave, but doesn't change its reply" {
  copy_example()
  var program = start()
  _ = program.press("a")
  change("people.csv", "Mon-Fri,15", "Sat,15")
  add_row("requests.csv", "Amara,2027-09-04,2027-09-04,2027-03-02")
  expect program.press("rn").contains("Uses 1 day of allowance (14 days left).")
  expect charges() == ["That uses 9 days of your allowance, and leaves 6 days."]
}

type Extent = Int where 1 <= it <= 130

test "no keys and no size of screen make it panic" (
  choices: [u8; 30],
  columns: Extent,
  rows: Extent,
) {
  // The first and the last days that have dates are at the edges of the calendar.
  edges = [days.earliest, days.latest - 1].map(first => Leave {
    person: 1,
    span: days.Span { first, last: first + 1 },
  })

  write_bakery(waiting([ana(5, 9), bo(9, 13), cy(8, 16)] + edges))
  if each(false, true) {
    write("roles.csv", "{fixtures.roles_csv}\nBaker,1,Sat-Sun,,")
    write("cover.csv", "name,date\nAna,0000-01-01\nCy,9999-12-31\nCy,2027-07-11\n")
  }

  var program = start((columns, rows))
  _ = program.draw()
  for choice in choices {
    events = program.session.active_events()
    _ = program.send(events[choice % events.size])
  }

  expect start().app.queue.entries == program.app.queue.entries
  expect start().app.queue.team.cover == program.app.queue.team.cover
}
