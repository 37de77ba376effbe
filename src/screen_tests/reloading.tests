// What a reload keeps selected.
import io
import random
import system { FakeDisk }
import ../app { App }
import ../days
import ../fixtures { waiting }
import ../leave { Leave }
import ../model_screen { boxed }
import ./harness {
  add_row, change, copy_example, down, escape, read, selected_row, start, start_bakery, write,
}

with Fs, Disk, FileInfo, FileControl = FakeDisk.new()

test "a reload keeps Carmen selected, though she moves in the queue and in people.csv" {
  copy_example()
  var program = start()
  expect selected_row(program.press(down.repeat(4))).contains("Carmen")

  carmen = "Carmen,Counter; Keyholder,Mon-Fri,14\n"
  add_row("requests.csv", "Hugo,2027-09-02,2027-09-04,2027-03-10")
  change("people.csv", carmen, "")
  change("people.csv", "Amara", "{carmen}Amara")
  expect program.press("a").contains("press r to reload")
  expect not io.exists("shop/decisions.csv")

  expect selected_row(program.press("r")).contains("Carmen") and program.app.review?.at == 5
  screen = program.press("a")
  expect selected_row(screen).contains("Carmen 26 Jul–6 Aug  approved ")
  expect screen.contains("Amara  5–16 Jul      safe") and screen.contains("8 of 9 waiting")
  expect read("replies.txt").contains("9 days of your allowance, and leaves 5 days.")
  expect selected_row(program.press("ru")).contains("Carmen 26 Jul–6 Aug  safe")
}

test "if Carmen's request has gone, a dialog says so, and no key decides until it's closed" {
  copy_example()
  var program = start()
  _ = program.press(down.repeat(4))
  change("requests.csv", "2027-08-06", "2027-08-05")

  // The first may come with other keys, typed before the dialog is drawn.
  for key in [each("r", "radou"), "a", "d", "o", "u", "y", "n", "r", down] {
    expect boxed(program.press(key).lines(), "That request has gone")[0]
      == "Carmen, Mon 26 Jul to Fri 6 Aug 2027"
  }

  screen = program.press(each(escape, "\r"))
  expect selected_row(screen).contains("Amara") and screen.contains("8 of 8 waiting")
  expect program.app.dialog is none and not io.exists("shop/decisions.csv")
}

// Each of the others differs from the first in just one cell.
const similar_rows: List<Text> = [
  "ana,2027-07-05,2027-07-09,2027-05-02",
  "bo,2027-07-05,2027-07-09,2027-05-02",
  "ana,2027-07-06,2027-07-09,2027-05-02",
  "ana,2027-07-05,2027-07-08,2027-05-02",
  "ana,2027-07-05,2027-07-09,2027-05-01",
]

// Writes some of those rows in any order, and the people in any order and either case.
fn shuffle_files(edit rng: random.Rng) -> List<Text> {
  var rows = similar_rows.filter(_ => rng.below(3) > 0)
  var people = fixtures.people_csv.lines()[1..]
    .map(line => if rng.below(2) == 0 { line.upper_ascii() } else { line.lower_ascii() })
  rng.shuffle(edit rows)
  rng.shuffle(edit people)
  write("requests.csv", "name,first,last,received\n{rows.join("\n")}")
  write("people.csv", "name,skills,works,allowance\n{people.join("\n")}")
  rows
}

// The selected request, as its row in `similar_rows`.
fn selected_request(app: App) -> Text? {
  request = app.queue.entries[(try app.review).at].request
  Leave { person, span } = request.leave
  dates = [span.first, span.last, request.received].map(day => "{days.date(day)}")
  "{app.queue.team.name_of(person).lower_ascii()},{dates.join(",")}"
}

test "however the files change, a reload keeps the request or says that it has gone" (seed: u32) {
  var rng = random.new(seed), program = start_bakery(waiting([]))
  for _ in 0..6 {
    _ = program.press(down.repeat(rng.below(3)) + ["", "d", "ay", "u"][rng.below(4)])
    before = selected_request(program.app)
    is_decided =
      program.app.review is some(review) and program.statuses()[review.at] is :approved | :declined
    rows = shuffle_files(edit rng)
    stays = before is some(row) and (is_decided or rows.has(row))

    screen = program.press("r")
    restarted = start().app
    expect screen.contains("That request has gone") == (before is not none and not stays)
    if program.app.dialog is not none { _ = program.press("adouy{down}\r") }
    expect program.app.dialog is none and program.app.queue.entries == restarted.queue.entries
    expect selected_request(program.app) == if stays { before } else { selected_request(restarted) }
  }
}
