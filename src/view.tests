import random
import system { FakeDisk }
import ./days
import ./fixtures { waiting }
import ./leave { Leave }
import ./screen_tests/harness { down, start, start_bakery, write }

with Fs, Disk, FileInfo, FileControl = FakeDisk.new()

// Each of the others differs from the first in just one cell.
const similar_rows: List<Text> = [
  "ana,2027-07-05,2027-07-09,2027-05-02",
  "bo,2027-07-05,2027-07-09,2027-05-02",
  "ana,2027-07-06,2027-07-09,2027-05-02",
  "ana,2027-07-05,2027-07-08,2027-05-02",
  "ana,2027-07-05,2027-07-09,2027-05-01",
]

// Writes some of those rows in any order, and the people in any order and either case.
fn shuffle_files(edit rng: random.Rng) -> List<Text> {
  var rows = similar_rows.filter(_ => rng.below(3) > 0)
  var people = fixtures.people_csv.lines()[1..]
    .map(line => if rng.below(2) == 0 { line.upper_ascii() } else { line.lower_ascii() })
  rng.shuffle(edit rows)
  rng.shuffle(edit people)
  write("requests.csv", "name,first,last,received\n{rows.join("\n")}")
  write("people.csv", "name,skills,works,allowance\n{people.join("\n")}")
  rows
}

// The selected request, as its row in `similar_rows`.
fn selected_request(app: App) -> Text? {
  request = app.queue.entries[(try app.review).at].request
  Leave { person, span } = request.leave
  dates = [span.first, span.last, request.received].map(day => "{days.date(day)}")
  "{app.queue.team.people[person].name.lower_ascii()},{dates.join(",")}"
}

test "however the files change, a reload keeps the request or says that it has gone" (seed: u32) {
  var rng = random.new(seed), program = start_bakery(waiting([]))
  for _ in 0..6 {
    _ = program.press(down.repeat(rng.below(3)) + ["", "d", "ay", "u"][rng.below(4)])
    before = selected_request(program.app)
    is_decided =
      program.app.review is some(review) and program.statuses()[review.at] is :approved | :declined
    rows = shuffle_files(edit rng)
    stays = before is some(row) and (is_decided or rows.has(row))

    screen = program.press("r")
    restarted = start().app
    expect screen.contains("That request has gone") == (before is not none and not stays)
    if program.app.dialog is not none { _ = program.press("adouy{down}\r") }
    expect program.app.dialog is none and program.app.queue.entries == restarted.queue.entries
    expect selected_request(program.app) == if stays { before } else { selected_request(restarted) }
  }
}
