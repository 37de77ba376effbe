// A Session runs the view with no terminal.
import io
import random
import system { FakeDisk }
import ./fixtures { ana, bo, cy, waiting }
import ./days
import ./leave { Leave }
import ./queue { Queue }
import ./queue_files
import ./screen_tests/crowd { Crowd, short_names }
import ./screen_tests/harness

with Fs, Disk, FileInfo, FileControl = FakeDisk.new()

const up = "\x1b[A"
const down = "\x1b[B"
const right = "\x1b[C"

// Opens the bakery's folder with this queue in it.
fn open_with(requests: Queue) -> App {
  io.make_folders("shop")
  for (name, contents) in fixtures.bakery_files { Fs.files[name] = copy contents }
  var text = "name,first,last,received\n"
  for entry in requests.entries {
    Leave { person, span } = entry.request.leave
    text += "{requests.team.people[person].name},{days.date(span.first)},{days.date(span.last)},2027-05-01\n"
  }

  io.save("shop/requests.csv", text)
  io.save("shop/decisions.csv", queue_files.decisions_text(requests))
  App.open("shop")
}

fn screen_after(edit app: App, keys: Str, size: (Int, Int) = (80, 24)) -> Text {
  var session = ui.Session.new(size)
  session.send_keys(keys)
  session.render((edit provider) => with ui.View = edit provider { show(edit app) }).text()
}

test "the calendar shows each request, and marks those that the selected one would block" {
  var requests = waiting([ana(5, 9), bo(9, 13), bo(19, 22), cy(19, 24), ana(20, 26), cy(1, 2)])
  requests.decide(2, :approve)
  requests.decide(5, :decline)
  var app = open_with(requests)
  expect screen_after(edit app, "").lines()[..9].map(line => line.trim_end()).join("\n") == """
     Time off requests: 4 of 6 waiting
                                          5 Jul  12 Jul 19 Jul 26 Jul 2 Aug
      Asked  Who Dates         Status     MTWTFSSMT*TFSSMT*TFSSMTWTFSSMTWTFSS
    >  1 May Ana 5–9 Jul       safe       ░░░░░
       1 May Bo  9–13 Jul      at risk        ░░·░░
       1 May Bo  19–22 Jul     approved                 ████
       1 May Cy  19–24 Jul     short                    !!!!░░
       1 May Ana 20–26 Jul     short                     !!!░··░
       1 May Cy  1–2 Jul       declined  ‹
    """
}

test "the calendar follows the selection, and the day in a request too long to fit" {
  far = Leave {
    person: 0,
    span: days.Span { first: fixtures.day("2027-10-04"), last: fixtures.day("2027-12-31") },
  }

  var app = open_with(waiting([ana(5, 9), far]))
  expect screen_after(edit app, "").contains("5 Jul  12 Jul")
  expect screen_after(edit app, down).contains("27 Sep 4 Oct")
  expect screen_after(edit app, right.repeat(100)).contains("20 Dec 27 Dec")
  expect app.review?.day == far.span.last
}

test "the scroll bar doesn't hide the last day of the calendar" {
  var app = open_with(waiting([ana(5, 9), bo(5, 45)] + List.filled_by(10, at => cy(5, 5 + at))))
  expect screen_after(edit app, "", (74, 24)).lines()[4].contains("░·›")
}

test "at any width that has room for a week, each day in the heading has its mark" {
  others = List.filled_by(each(0, 10), at => cy(5, 5 + at))
  var app = open_with(waiting([ana(5, 9), bo(5, 120)] + others))
  for columns in 47..=130 {
    lines = screen_after(edit app, "", (columns, 24)).lines().map(line => line.char_list())
    for at in 38..columns {
      if lines[2].get(at) is some(letter) and letter != ' ' { expect lines[4][at] is '░' | '·' }
    }
  }
}

test "an empty queue says so" {
  var app = open_with(waiting([]))
  expect screen_after(edit app, down + right).contains("There are no requests")
}

fn has_all(screen: Str, texts: [Str]) -> Bool { texts.all(text => screen.contains(text)) }

test "a safe request shows its cost, whom it would block and who would cover" {
  var app = open_with(waiting([ana(5, 9), bo(9, 13)]))
  expect has_all(screen_after(edit app, ""), [
    "Ana, Mon 5 Jul to Fri 9 Jul 2027",
    "Safe: every day can still be staffed.",
    "Uses 5 days of allowance (10 days left).",
    "Approving it would block 1: Bo (9–13 Jul).",
    "Baker: Bo",
    "Till: Cy",
    "Away: Ana",
  ])
}

test "an unsafe request opens at its first short day, and shows the offer" {
  var requests = waiting([ana(8, 9), bo(7, 13), cy(13, 13), cy(19, 23)])
  requests.decide(0, :approve)
  var app = open_with(requests)
  expect has_all(screen_after(edit app, ""), [
    "Not safe: 2 days would fall short.",
    "! 8–9 Jul: 1 short of Baker",
    "You can offer Sat 10 Jul to Tue 13 Jul 2027.",
    "That offer would block 1: Cy (13 Jul).",
    "← Thu 8 Jul →",
    "Baker: 1 missing",
  ])
  expect screen_after(edit app, right.repeat(3)).contains("No roles are needed.")
  expect has_all(screen_after(edit app, down + down), [
    "over limit",
    "Not safe: it's over the allowance.",
  ])
}

// The color of the first thing on the screen that has this text.
fn color_of(edit app: App, text: Str) -> tui.Color {
  var session = ui.Session.new((80, 24), theme)
  frame = session.render((edit provider) => with ui.View = edit provider { show(edit app) })
  runs = frame.runs().flat_map(row => row)
  (runs.first_where(run => run.text.contains(text)) else panic("it isn't drawn")).style.color
}

test "what's safe is green, what's at risk is yellow, and what isn't safe is red" {
  var requests = waiting([ana(5, 9), bo(9, 13), cy(12, 16), ana(22, 22), bo(22, 22), cy(22, 22)])
  requests.decide(3, :approve)
  requests.decide(4, :overrule)
  var app = open_with(requests)
  for text in ["safe", "Safe:"] { expect color_of(edit app, text) == :green }
  for text in ["at risk", "would block 1"] { expect color_of(edit app, text) == :yellow }
  for text in ["over limit", "short", "approved!", "!"] { expect color_of(edit app, text) == :red }

  for (at, texts) in [
    (2, ["Not safe", "Uses 4 days"]),
    (4, ["This leave is booked", "! 22 Jul"]),
    (5, ["Not safe", "missing"]),
  ] {
    app.select(at)
    for text in texts { expect color_of(edit app, text) == :red }
  }
}

test "booked leave that falls short is flagged" {
  var requests = waiting([ana(8, 9), bo(9, 13)])
  requests.decide(0, :approve)
  requests.decide(1, :overrule)
  var app = open_with(requests)
  expect has_all(screen_after(edit app, ""), [
    "approved!",
    "some days fall short",
    "! 9 Jul: 1 short",
  ])
}

test "all of someone's booked leave is flagged while they're over, even if it uses no allowance" {
  var app = open_with(waiting([cy(21, 21), cy(1, 2), cy(26, 26), ana(12, 12), cy(5, 6)]))
  expect has_all(screen_after(edit app, "anandnanay"), [
    "21 Jul        approved! ",
    "1–2 Jul       approved! ",
    "26 Jul        declined ",
    "12 Jul        approved ",
    "5–6 Jul       approved! ",
  ])
  expect color_of(edit app, "Cy is 1 day over the allowance.") == :red
  expect not screen_after(edit app, up + up).contains("over the allowance")
  expect not screen_after(edit app, "{up}u").contains("approved!")
}

test "an offer whose days fall short is flagged, before and after it's accepted" {
  var requests = waiting([ana(9, 9), bo(9, 13), cy(12, 12)])
  requests.decide(0, :approve)
  requests.decide(1, :offer_part)
  requests.decide(2, :overrule)
  var app = open_with(requests)
  expect has_all(screen_after(edit app, down), ["9–13 Jul      offered!       x▒·!▒", "! 12 Jul"])
  expect screen_after(edit app, "a").contains("9–13 Jul      accepted!      x█·!█")
}

test "the warning before an overruling says whom it would block, and so does the offer" {
  var app = open_with(waiting([cy(5, 9), ana(6, 6), bo(9, 9)]))
  expect has_all(screen_after(edit app, "a", (120, 40)), [
    "Approve it anyway?",
    "Approving it would block 2: Ana (6 Jul), Bo (9 Jul).",
    "You can offer Mon 5 Jul to Wed 7 Jul 2027.",
    "That offer would block 1: Ana (6 Jul).",
  ])
}

test "if more are blocked than the summary has room for, it counts them, and Enter names them" {
  firsts = [5, 6, 7, 8, 9]
  others = firsts.flat_map(
    first => firsts
      .filter(last => last >= first)
      .flat_map(last => [bo(first, last)] + if last - first < 3 { [cy(first, last)] } else { [] })
  )
  var app = open_with(waiting([ana(5, 9)] + others))
  expect has_all(screen_after(edit app, ""), ["would block 27:", "…│"])
  expect screen_after(edit app, "\r").count("Jul)") == 27
}

fn open_crowd(shop: Crowd) -> App {
  for (file, text) in shop.files() { harness.write(file, text) }
  App.open("shop")
}

test "short days don't crowd out the names of those whom an offer would block" {
  var app = open_crowd(Crowd { others: short_names(3), last: "2027-09-30" })
  expect screen_after(edit app, "").count("P12 (") == 2
}

type Columns = Int where 20 <= it <= 130

test "Enter shows what the summary has no room for" {
  var requests = waiting([ana(1, 31), bo(1, 31)])
  requests.decide(0, :overrule)
  var app = open_with(requests)
  expect not screen_after(edit app, "").contains("! 26–30 Jul")
  expect screen_after(edit app, "").contains("…│")
  expect screen_after(edit app, "\r").contains("! 26–30 Jul")
  expect not screen_after(edit app, "\x1b").contains("! 26–30 Jul")
}

fn statuses(app: App) -> List<Status> { app.queue.entries.map(entry => entry.status) }

test "each decision is saved, and the other requests are assessed again" {
  var app = open_with(waiting([ana(5, 9), bo(9, 13), cy(19, 20)]))
  expect has_all(screen_after(edit app, "a"), [
    "Approved.",
    "Your leave for",
    "9–13 Jul      short",
  ])
  expect screen_after(edit app, "no").contains("I can offer you Sat 10 Jul")
  _ = screen_after(edit app, "and")
  expect statuses(app) == [:approved, :accepted(fixtures.in_july(10, 13)), :declined]
  expect App.open("shop").queue.entries == app.queue.entries
  expect screen_after(edit app, "n").contains("Nothing is waiting.")
  expect screen_after(edit app, "u").contains("1 of 3 waiting")
  expect statuses(App.open("shop"))[2] is :waiting
}

test "a request whose row has gone isn't waiting once its decision is undone" {
  var app = open_with(waiting([ana(5, 9), bo(9, 13)]))
  _ = screen_after(edit app, "a")
  io.save("shop/requests.csv", "name,first,last,received\nBo,2027-07-09,2027-07-13,2027-05-02\n")
  expect has_all(screen_after(edit app, "r{up}u"), ["5–9 Jul       withdrawn", "It's withdrawn."])
  expect has_all(screen_after(edit app, "an"), ["1 of 2 waiting", "would block nobody."])
  expect app.queue.booked() == []
  expect io.read_text("shop/replies.txt") == "Nothing has been decided yet.\n"
  expect screen_after(edit app, "r").contains("1 of 1 waiting")
}

test "only y approves a request that isn't safe" {
  var app = open_with(waiting([ana(5, 9), bo(9, 13)]))
  expect screen_after(edit app, "aaanaaa\r ").contains("Approve it anyway?")
  expect not screen_after(edit app, "ny").contains("Approve it anyway?")
  expect statuses(app) == [:approved, :waiting]
  _ = screen_after(edit app, "ay")
  expect statuses(app) == [:approved, :approved]
}

test "a decision that can't be saved isn't made" {
  var app = open_with(waiting([ana(5, 9)]))
  Fs.free_bytes = 0
  expect screen_after(edit app, "a").contains("Couldn't save")
  expect statuses(app) == [:waiting]
}

test "cover that can't be saved isn't booked, and isn't cancelled" {
  _ = open_with(waiting([cy(10, 10), bo(10, 10)]))
  io.save("shop/roles.csv", "{fixtures.roles_csv}\nBaker,1,Sat,,")
  var app = App.open("shop")
  free = Fs.free_bytes
  for (keys, before, after) in [("cy", 0, 1), ("vuy", 1, 0)] {
    Fs.free_bytes = 0
    expect screen_after(edit app, keys).contains("Couldn't save")
      and app.queue.team.cover.size == before
    Fs.free_bytes = free
    _ = screen_after(edit app, keys)
    expect app.queue.team.cover.size == after and App.open("shop").queue.team.cover.size == after
  }
}

test "s cancels all the days or none, wherever the disk fails or the power is cut" {
  last_step = 25
  (step, is_cut) = (each(0..=last_step), each(true, false))
  _ = open_with(waiting([]))
  io.save("shop/cover.csv", "name,date\nAna,2027-07-10\nBo,2027-07-11\nAna,2027-07-17\n")
  var app = App.open("shop")
  if is_cut { Disk.power_loss_after = step } else { Fs.failing_changes = [step] }
  screen = screen_after(edit app, "vsy")
  Fs.failing_changes = []
  if is_cut { Disk.restart(each(0..5)) }

  was_saved = screen.contains("Cancelled 3 days")
  if step == 0 or step == last_step { expect was_saved == (step == last_step) }
  (shown, kept) = (app.queue.team.cover.size, App.open("shop").queue.team.cover.size)
  if was_saved {
    expect shown == 0 and kept == 0
  } else {
    expect screen.contains("Couldn't save") and shown == 3 and kept is 0 | 3
  }
}

test "nothing is decided on files that have changed, until they're reloaded" {
  var app = open_with(waiting([ana(5, 9)]))
  io.save("shop/roles.csv", "role,needed,days,first,last\nBaker,two,Mon,,\n")
  expect screen_after(edit app, "a").contains("press r to reload")
  expect screen_after(edit app, "r").contains("Couldn't reload: roles.csv: needed")
  io.save("shop/roles.csv", "role,needed,days,first,last\nBaker,2,Mon,,\n")
  expect screen_after(edit app, "r").contains("Not safe: 1 day would fall short.")
  expect statuses(app) == [:waiting]
}

// Each of the others differs from the first in just one cell.
const similar_rows: List<Text> = [
  "ana,2027-07-05,2027-07-09,2027-05-02",
  "bo,2027-07-05,2027-07-09,2027-05-02",
  "ana,2027-07-06,2027-07-09,2027-05-02",
  "ana,2027-07-05,2027-07-08,2027-05-02",
  "ana,2027-07-05,2027-07-09,2027-05-01",
]

// Writes some of those rows in any order, and the people in any order and either case.
fn shuffle_files(edit rng: random.Rng) -> List<Text> {
  var rows = similar_rows.filter(_ => rng.below(3) > 0)
  var people = fixtures.people_csv.lines()[1..]
    .map(line => if rng.below(2) == 0 { line.upper_ascii() } else { line.lower_ascii() })
  rng.shuffle(edit rows)
  rng.shuffle(edit people)
  io.save("shop/requests.csv", "name,first,last,received\n{rows.join("\n")}")
  io.save("shop/people.csv", "name,skills,works,allowance\n{people.join("\n")}")
  rows
}

// The selected request, as its row in `similar_rows`.
fn selected_row(app: App) -> Text? {
  request = app.queue.entries[(try app.review).at].request
  Leave { person, span } = request.leave
  dates = [span.first, span.last, request.received].map(day => "{days.date(day)}")
  "{app.queue.team.people[person].name.lower_ascii()},{dates.join(",")}"
}

test "however the files change, a reload keeps the request or says that it has gone" (seed: u32) {
  var rng = random.new(seed), app = open_with(waiting([]))
  for _ in 0..6 {
    _ = screen_after(edit app, down.repeat(rng.below(3)) + ["", "d", "ay", "u"][rng.below(4)])
    before = selected_row(app)
    is_decided = app.review is some(review) and statuses(app)[review.at] is :approved | :declined
    rows = shuffle_files(edit rng)
    stays = before is some(row) and (is_decided or rows.has(row))

    screen = screen_after(edit app, "r")
    restarted = App.open("shop")
    expect screen.contains("That request has gone") == (before is not none and not stays)
    if app.dialog is not none { _ = screen_after(edit app, "adouy{down}\r") }
    expect app.dialog is none and app.queue.entries == restarted.queue.entries
    expect selected_row(app) == if stays { before } else { selected_row(restarted) }
  }
}

// Gives the bakery's people skills in either case, among blanks and real roles. Returns those that
// aren't roles, as the warning should list them.
fn draw_skills(edit rng: random.Rng) -> List<Text> {
  var people = "name,skills,works,allowance\n", listed = List<Text>(), given = Set<Int>()
  most = [2, 4, 20][rng.below(3)]
  for name in ["Cy", "Ana", "Bo"] {
    var cell = ""
    for _ in 0..rng.below(most) {
      number = 10 + rng.below(2 * most)
      skill = "{["é", "É"][rng.below(2)]}{"漢".repeat(number % 4)}{number}"
      if not given.has(number) { listed.push("{skill} ({name})") }
      given.add(number)
      cell += skill + [";", " , ", "\n", ";\u{a0};", "; TILL; "][rng.below(5)]
    }

    people += "{name},\"{cell}\",Mon-Sat,9\n"
  }

  io.save("shop/people.csv", people)
  listed
}

type RoomyRows = Int where 8 <= it <= 50

test "no skill is ignored without the screen saying so, with or without any requests" (
  seed: u32,
  columns: Columns,
  rows: RoomyRows,
) {
  var rng = random.new(seed), session = ui.Session.new((columns, rows))
  var app = open_with(waiting([ana(5, 9), bo(9, 13)][..rng.below(3)]))
  listed = draw_skills(edit rng)
  if rng.below(2) == 0 { app = App.open("shop") } else { app.reload() }

  screen = screen_after(edit app, "", (columns, rows)).words().list().join(" ")
  expect screen.contains("Not a role") == not listed.is_empty()
  if listed.is_empty() or screen.contains("Not a role: {listed.join(", ")}.") { return }
  expect screen.contains(if columns < 45 { "Not a role: … Enter" } else { "Enter shows all." })

  var seen = List<Text>()
  for presses in 0..listed.size + 30 {
    session.send_keys(if presses == 0 { "\r" } else { down })
    frame = session.render((edit provider) => with ui.View = edit provider { show(edit app) })
    text = frame.text()
    lines = text.lines().filter(line => line.contains("│"))

    // In a narrow dialog, the person may be on the next row.
    for at in 1..lines.size {
      for entry in listed {
        (skill, some(person)) = entry.cut(' ') else panic("it names a person")
        if lines[at - 1].contains(skill) and (lines[at - 1] + lines[at]).contains(person) {
          seen.push_unique(entry)
        }
      }
    }

    if seen.size == listed.size { break }
  }

  expect seen == listed
}

type Extent = Int where 1 <= it <= 130

test "no keys and no size of screen make it panic" (
  choices: [u8; 30],
  columns: Extent,
  rows: Extent,
) {
  // The first and the last days that have dates are at the edges of the calendar.
  edges = [days.earliest, days.latest - 1].map(first => Leave {
    person: 1,
    span: days.Span { first, last: first + 1 },
  })

  var app = open_with(waiting([ana(5, 9), bo(9, 13), cy(8, 16)] + edges))
  if each(false, true) {
    io.save("shop/roles.csv", "{fixtures.roles_csv}\nBaker,1,Sat-Sun,,")
    io.save("shop/cover.csv", "name,date\nAna,0000-01-01\nCy,9999-12-31\nCy,2027-07-11\n")
    app = App.open("shop")
  }

  var session = ui.Session.new((columns, rows))
  for choice in choices {
    _ = session.render((edit provider) => with ui.View = edit provider { show(edit app) })
    events = session.active_events()
    session.send_event(events[choice % events.size])
  }

  expect App.open("shop").queue.entries == app.queue.entries
  expect App.open("shop").queue.team.cover == app.queue.team.cover
}

test "a decision stands if a report can't be written, and the screen says so until it is" {
  var app = open_with(waiting([ana(5, 9)]))
  Fs.denied = [each("shop/replies.txt", "shop/calendar.txt")]
  expect has_all(screen_after(edit app, "a"), ["Approved.", "out of date"])
  Fs.denied = []
  expect not screen_after(edit app, "r").contains("out of date")
  expect io.read_text("shop/replies.txt").contains("is approved")
  expect io.read_text("shop/calendar.txt").contains("Ana")
}
