import random
import system { FakeDisk }
import ./days
import ./fixtures { ana, bo, cy, waiting }
import ./leave { Leave }
import ./screen_tests/harness { down, has_all, read, start, start_bakery, up, write, write_bakery }

with Fs, Disk, FileInfo, FileControl = FakeDisk.new()

type Columns = Int where 20 <= it <= 130

test "each decision is saved, and the other requests are assessed again" {
  var program = start_bakery(waiting([ana(5, 9), bo(9, 13), cy(19, 20)]))
  expect has_all(program.press("a"), ["Approved.", "Your leave for", "9–13 Jul      short"])
  expect program.press("no").contains("I can offer you Sat 10 Jul")
  _ = program.press("and")
  expect program.statuses() == [:approved, :accepted(fixtures.in_july(10, 13)), :declined]
  expect start().app.queue.entries == program.app.queue.entries
  expect program.press("n").contains("Nothing is waiting.")
  expect program.press("u").contains("1 of 3 waiting")
  expect start().statuses()[2] is :waiting
}

test "a request whose row has gone isn't waiting once its decision is undone" {
  var program = start_bakery(waiting([ana(5, 9), bo(9, 13)]))
  _ = program.press("a")
  write("requests.csv", "name,first,last,received\nBo,2027-07-09,2027-07-13,2027-05-02\n")
  expect has_all(program.press("r{up}u"), ["5–9 Jul       withdrawn", "It's withdrawn."])
  expect has_all(program.press("an"), ["1 of 2 waiting", "would block nobody."])
  expect program.app.queue.booked() == []
  expect read("replies.txt") == "Nothing has been decided yet.\n"
  expect program.press("r").contains("1 of 1 waiting")
}

test "only y approves a request that isn't safe" {
  var program = start_bakery(waiting([ana(5, 9), bo(9, 13)]))
  expect program.press("aaanaaa\r ").contains("Approve it anyway?")
  expect not program.press("ny").contains("Approve it anyway?")
  expect program.statuses() == [:approved, :waiting]
  _ = program.press("ay")
  expect program.statuses() == [:approved, :approved]
}

test "a decision that can't be saved isn't made" {
  var program = start_bakery(waiting([ana(5, 9)]))
  Fs.free_bytes = 0
  expect program.press("a").contains("Couldn't save")
  expect program.statuses() == [:waiting]
}

test "cover that can't be saved isn't booked, and isn't cancelled" {
  write_bakery(waiting([cy(10, 10), bo(10, 10)]))
  write("roles.csv", "{fixtures.roles_csv}\nBaker,1,Sat,,")
  var program = start()
  free = Fs.free_bytes
  for (keys, before, after) in [("cy", 0, 1), ("vuy", 1, 0)] {
    Fs.free_bytes = 0
    expect program.press(keys).contains("Couldn't save")
      and program.app.queue.team.cover.size == before
    Fs.free_bytes = free
    _ = program.press(keys)
    expect program.app.queue.team.cover.size == after and start().app.queue.team.cover.size == after
  }
}

test "s cancels all the days or none, wherever the disk fails or the power is cut" {
  last_step = 25
  (step, is_cut) = (each(0..=last_step), each(true, false))
  write_bakery(waiting([]))
  write("cover.csv", "name,date\nAna,2027-07-10\nBo,2027-07-11\nAna,2027-07-17\n")
  var program = start()
  if is_cut { Disk.power_loss_after = step } else { Fs.failing_changes = [step] }
  screen = program.press("vsy")
  Fs.failing_changes = []
  if is_cut { Disk.restart(each(0..5)) }

  was_saved = screen.contains("Cancelled 3 days")
  if step == 0 or step == last_step { expect was_saved == (step == last_step) }
  (shown, kept) = (program.app.queue.team.cover.size, start().app.queue.team.cover.size)
  if was_saved {
    expect shown == 0 and kept == 0
  } else {
    expect screen.contains("Couldn't save") and shown == 3 and kept is 0 | 3
  }
}

test "nothing is decided on files that have changed, until they're reloaded" {
  var program = start_bakery(waiting([ana(5, 9)]))
  write("roles.csv", "role,needed,days,first,last\nBaker,two,Mon,,\n")
  expect program.press("a").contains("press r to reload")
  expect program.press("r").contains("Couldn't reload: roles.csv: needed")
  write("roles.csv", "role,needed,days,first,last\nBaker,2,Mon,,\n")
  expect program.press("r").contains("Not safe: 1 day would fall short.")
  expect program.statuses() == [:waiting]
}

// Each of the others differs from the first in just one cell.
const similar_rows: List<Text> = [
  "ana,2027-07-05,2027-07-09,2027-05-02",
  "bo,2027-07-05,2027-07-09,2027-05-02",
  "ana,2027-07-06,2027-07-09,2027-05-02",
  "ana,2027-07-05,2027-07-08,2027-05-02",
  "ana,2027-07-05,2027-07-09,2027-05-01",
]

// Writes some of those rows in any order, and the people in any order and either case.
fn shuffle_files(edit rng: random.Rng) -> List<Text> {
  var rows = similar_rows.filter(_ => rng.below(3) > 0)
  var people = fixtures.people_csv.lines()[1..]
    .map(line => if rng.below(2) == 0 { line.upper_ascii() } else { line.lower_ascii() })
  rng.shuffle(edit rows)
  rng.shuffle(edit people)
  write("requests.csv", "name,first,last,received\n{rows.join("\n")}")
  write("people.csv", "name,skills,works,allowance\n{people.join("\n")}")
  rows
}

// The selected request, as its row in `similar_rows`.
fn selected_request(app: App) -> Text? {
  request = app.queue.entries[(try app.review).at].request
  Leave { person, span } = request.leave
  dates = [span.first, span.last, request.received].map(day => "{days.date(day)}")
  "{app.queue.team.people[person].name.lower_ascii()},{dates.join(",")}"
}

test "however the files change, a reload keeps the request or says that it has gone" (seed: u32) {
  var rng = random.new(seed), program = start_bakery(waiting([]))
  for _ in 0..6 {
    _ = program.press(down.repeat(rng.below(3)) + ["", "d", "ay", "u"][rng.below(4)])
    before = selected_request(program.app)
    is_decided =
      program.app.review is some(review) and program.statuses()[review.at] is :approved | :declined
    rows = shuffle_files(edit rng)
    stays = before is some(row) and (is_decided or rows.has(row))

    screen = program.press("r")
    restarted = start().app
    expect screen.contains("That request has gone") == (before is not none and not stays)
    if program.app.dialog is not none { _ = program.press("adouy{down}\r") }
    expect program.app.dialog is none and program.app.queue.entries == restarted.queue.entries
    expect selected_request(program.app) == if stays { before } else { selected_request(restarted) }
  }
}

// Gives the bakery's people skills in either case, among blanks and real roles. Returns those that
// aren't roles, as the warning should list them.
fn draw_skills(edit rng: random.Rng) -> List<Text> {
  var people = "name,skills,works,allowance\n", listed = List<Text>(), given = Set<Int>()
  most = [2, 4, 20][rng.below(3)]
  for name in ["Cy", "Ana", "Bo"] {
    var cell = ""
    for _ in 0..rng.below(most) {
      number = 10 + rng.below(2 * most)
      skill = "{["é", "É"][rng.below(2)]}{"漢".repeat(number % 4)}{number}"
      if not given.has(number) { listed.push("{skill} ({name})") }
      given.add(number)
      cell += skill + [";", " , ", "\n", ";\u{a0};", "; TILL; "][rng.below(5)]
    }

    people += "{name},\"{cell}\",Mon-Sat,9\n"
  }

  write("people.csv", people)
  listed
}

type RoomyRows = Int where 8 <= it <= 50

test "no skill is ignored without the screen saying so, with or without any requests" (
  seed: u32,
  columns: Columns,
  rows: RoomyRows,
) {
  var rng = random.new(seed)
  var program = start_bakery(waiting([ana(5, 9), bo(9, 13)][..rng.below(3)]), (columns, rows))
  listed = draw_skills(edit rng)
  if rng.below(2) == 0 { program = start((columns, rows)) } else { program.app.reload() }

  screen = program.draw().words().list().join(" ")
  expect screen.contains("Not a role") == not listed.is_empty()
  if listed.is_empty() or screen.contains("Not a role: {listed.join(", ")}.") { return }
  expect screen.contains(if columns < 45 { "Not a role: … Enter" } else { "Enter shows all." })

  var seen = List<Text>()
  for presses in 0..listed.size + 30 {
    text = program.press(if presses == 0 { "\r" } else { down })
    lines = text.lines().filter(line => line.contains("│"))

    // In a narrow dialog, the person may be on the next row.
    for at in 1..lines.size {
      for entry in listed {
        (skill, some(person)) = entry.cut(' ') else panic("it names a person")
        if lines[at - 1].contains(skill) and (lines[at - 1] + lines[at]).contains(person) {
          seen.push_unique(entry)
        }
      }
    }

    if seen.size == listed.size { break }
  }

  expect seen == listed
}

type Extent = Int where 1 <= it <= 130

test "no keys and no size of screen make it panic" (
  choices: [u8; 30],
  columns: Extent,
  rows: Extent,
) {
  // The first and the last days that have dates are at the edges of the calendar.
  edges = [days.earliest, days.latest - 1].map(first => Leave {
    person: 1,
    span: days.Span { first, last: first + 1 },
  })

  write_bakery(waiting([ana(5, 9), bo(9, 13), cy(8, 16)] + edges))
  if each(false, true) {
    write("roles.csv", "{fixtures.roles_csv}\nBaker,1,Sat-Sun,,")
    write("cover.csv", "name,date\nAna,0000-01-01\nCy,9999-12-31\nCy,2027-07-11\n")
  }

  var program = start((columns, rows))
  _ = program.draw()
  for choice in choices {
    events = program.session.active_events()
    _ = program.send(events[choice % events.size])
  }

  expect start().app.queue.entries == program.app.queue.entries
  expect start().app.queue.team.cover == program.app.queue.team.cover
}

test "a decision stands if a report can't be written, and the screen says so until it is" {
  var program = start_bakery(waiting([ana(5, 9)]))
  Fs.denied = [each("shop/replies.txt", "shop/calendar.txt")]
  expect has_all(program.press("a"), ["Approved.", "out of date"])
  Fs.denied = []
  expect not program.press("r").contains("out of date")
  expect read("replies.txt").contains("is approved")
  expect read("calendar.txt").contains("Ana")
}
