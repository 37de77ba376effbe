import random
import system { FakeDisk }
import ./days
import ./fixtures { ana, bo, cy, waiting }
import ./leave { Leave }
import ./screen_tests/harness { down, has_all, read, start, start_bakery, up, write, write_bakery }

with Fs, Disk, FileInfo, FileControl = FakeDisk.new()

test "a request whose row has gone isn't waiting once its decision is undone" {
  var program = start_bakery(waiting([ana(5, 9), bo(9, 13)]))
  _ = program.press("a")
  write("requests.csv", "name,first,last,received\nBo,2027-07-09,2027-07-13,2027-05-02\n")
  expect has_all(program.press("r{up}u"), ["5–9 Jul       withdrawn", "It's withdrawn."])
  expect has_all(program.press("an"), ["1 of 2 waiting", "would block nobody."])
  expect program.app.queue.booked() == []
  expect read("replies.txt") == "Nothing has been decided yet.\n"
  expect program.press("r").contains("1 of 1 waiting")
}

test "only y approves a request that isn't safe" {
  var program = start_bakery(waiting([ana(5, 9), bo(9, 13)]))
  expect program.press("aaanaaa\r ").contains("Approve it anyway?")
  expect not program.press("ny").contains("Approve it anyway?")
  expect program.statuses() == [:approved, :waiting]
  _ = program.press("ay")
  expect program.statuses() == [:approved, :approved]
}

// Each of the others differs from the first in just one cell.
const similar_rows: List<Text> = [
  "ana,2027-07-05,2027-07-09,2027-05-02",
  "bo,2027-07-05,2027-07-09,2027-05-02",
  "ana,2027-07-06,2027-07-09,2027-05-02",
  "ana,2027-07-05,2027-07-08,2027-05-02",
  "ana,2027-07-05,2027-07-09,2027-05-01",
]

// Writes some of those rows in any order, and the people in any order and either case.
fn shuffle_files(edit rng: random.Rng) -> List<Text> {
  var rows = similar_rows.filter(_ => rng.below(3) > 0)
  var people = fixtures.people_csv.lines()[1..]
    .map(line => if rng.below(2) == 0 { line.upper_ascii() } else { line.lower_ascii() })
  rng.shuffle(edit rows)
  rng.shuffle(edit people)
  write("requests.csv", "name,first,last,received\n{rows.join("\n")}")
  write("people.csv", "name,skills,works,allowance\n{people.join("\n")}")
  rows
}

// The selected request, as its row in `similar_rows`.
fn selected_request(app: App) -> Text? {
  request = app.queue.entries[(try app.review).at].request
  Leave { person, span } = request.leave
  dates = [span.first, span.last, request.received].map(day => "{days.date(day)}")
  "{app.queue.team.people[person].name.lower_ascii()},{dates.join(",")}"
}

test "however the files change, a reload keeps the request or says that it has gone" (seed: u32) {
  var rng = random.new(seed), program = start_bakery(waiting([]))
  for _ in 0..6 {
    _ = program.press(down.repeat(rng.below(3)) + ["", "d", "ay", "u"][rng.below(4)])
    before = selected_request(program.app)
    is_decided =
      program.app.review is some(review) and program.statuses()[review.at] is :approved | :declined
    rows = shuffle_files(edit rng)
    stays = before is some(row) and (is_decided or rows.has(row))

    screen = program.press("r")
    restarted = start().app
    expect screen.contains("That request has gone") == (before is not none and not stays)
    if program.app.dialog is not none { _ = program.press("adouy{down}\r") }
    expect program.app.dialog is none and program.app.queue.entries == restarted.queue.entries
    expect selected_request(program.app) == if stays { before } else { selected_request(restarted) }
  }
}

type Extent = Int where 1 <= it <= 130

test "no keys and no size of screen make it panic" (
  choices: [u8; 30],
  columns: Extent,
  rows: Extent,
) {
  // The first and the last days that have dates are at the edges of the calendar.
  edges = [days.earliest, days.latest - 1].map(first => Leave {
    person: 1,
    span: days.Span { first, last: first + 1 },
  })

  write_bakery(waiting([ana(5, 9), bo(9, 13), cy(8, 16)] + edges))
  if each(false, true) {
    write("roles.csv", "{fixtures.roles_csv}\nBaker,1,Sat-Sun,,")
    write("cover.csv", "name,date\nAna,0000-01-01\nCy,9999-12-31\nCy,2027-07-11\n")
  }

  var program = start((columns, rows))
  _ = program.draw()
  for choice in choices {
    events = program.session.active_events()
    _ = program.send(events[choice % events.size])
  }

  expect start().app.queue.entries == program.app.queue.entries
  expect start().app.queue.team.cover == program.app.queue.team.cover
}
