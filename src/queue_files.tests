import ./fixtures { ana, bakery, holidays_csv, roles_csv }
import ./queue { Action }
import ./reports

const heading = "name,first,last,received\n"
const decisions_heading = "name,first,last,received,outcome,offer_first,offer_last,reply\n"

fn people_in(text: Str) -> List<Size> {
  parse(bakery(), text, none).entries.map(entry => entry.request.leave.person)
}

fn problem(text: Str, decisions: Str? = none) -> Text {
  _ = parse(bakery(), text, decisions) catch e { return e.message }
  "none"
}

test "requests come oldest first, and a tie keeps the file's order" {
  text = heading + """
    Cy,2027-07-05,2027-07-09,2027-05-02
    Bo,2027-07-05,2027-07-09,2027-05-01
    ana,2027-07-01,2027-07-01,2027-05-02
    """
  expect people_in(text) == [1, 2, 0]
}

test "what a spreadsheet adds is ignored" {
  text = "\u{feff}Received, Name ,Note,First,Last\r\n2027-05-01, Bo ,hi,2027-07-05,2027-07-09\r\n,,,,\r\n"
  expect people_in(text) == [1]
}

test "other columns are ignored, even if two have the same heading" {
  text =
    "name,Note,first,last,received,{each("Note", "note")}\nBo,a,2027-07-05,2027-07-09,2027-05-01,b"
  expect problem(text) == "none"
}

test "a mistake is named with its line" {
  expect problem(heading + "Bo,2027-07-09,2027-07-05,2027-05-01")
    == "requests.csv: line 2: 2027-07-05 is before 2027-07-09"
  expect problem(heading + "Bo,2027-02-30,2027-07-05,2027-05-01")
    == "requests.csv: first: must be a date, such as 2026-01-02, on line 2"
  expect problem(heading + "Bo,2027-07-05")
    == "requests.csv: a row has a different number of cells than the header, on line 2"
  expect problem("Bo,2027-07-05,2027-07-09,2027-05-01")
    == "requests.csv: the first line has no column called name"
  expect problem(heading + "Al,2027-07-05,2027-07-09,2027-05-01")
    == "requests.csv: line 2: there's nobody called \"Al\" in people.csv"
  expect problem(heading + "Bo,2027-07-05,2027-07-09,2027-05-01\n".repeat(2))
    == "requests.csv: line 3: this request is listed twice"
}

type Extra = Int where 0 <= it <= 1000

test "wherever it falls, a row loads just if it spans at most 366 days, and a decision always does" (
  first: days.Day,
  extra: Extra,
) {
  last = min(first + each(0, 365, 366, Int(extra), 4_000_000), days.latest)
  row = "Bo,{days.date(first)},{days.date(last)},2027-05-01"
  decided = "{decisions_heading}{row},approved,,,"
  expect problem(heading, decided) == "none"

  refusal = "requests.csv: line 5: a request may span 366 days at most"
  expected = if last - first < 366 { "none" } else { refusal }
  expect problem("{fixtures.requests_csv}\n{row}") == expected
  expect problem("{fixtures.requests_csv}\n{row}", decided) == expected
}

test "damaged decisions are refused, and not taken for none" {
  start = decisions_heading + "Bo,2027-07-05,2027-07-09,2027-05-01"
  expect problem(heading, "") == "decisions.csv: the first line has no column called name"
  expect problem(heading, "{start},maybe,,,").starts_with("decisions.csv: outcome")
  expect problem(heading, "{start},offered,,,").ends_with("don't go with the outcome")
  expect problem(heading, "{start},offered,2027-07-09,2027-07-10,").ends_with("part of the request")
  expect problem(heading, "{start},approved,,,\nBo,2027-07-05,2027-07-09,2027-05-01,declined,,,")
    == "decisions.csv: line 3: this request is decided twice"
}

fn cover_problem(rows: Str) -> Text {
  offered = "{decisions_heading}Ana,2027-07-09,2027-07-18,2027-05-01,offered,2027-07-09,2027-07-12,"
  _ = parse(bakery(), heading, offered, "name,date\n{rows}") catch e { return e.message }
  "none"
}

test "cover is refused if it's nobody's, is there twice, or is within its person's booked leave" {
  expect cover_problem("ANA,2027-07-17\nBo,2027-07-11") == "none"
  expect cover_problem("Al,2027-07-17")
    == "cover.csv: line 2: there's nobody called \"Al\" in people.csv"
  expect cover_problem("Ana,2027-07-17\nana,2027-07-17")
    == "cover.csv: line 3: this cover is listed twice"
  expect cover_problem("Ana,2027-07-10") == "cover.csv: line 2: Ana has leave booked on 2027-07-10"
}

test "leave stays booked when its request is taken out of the file" {
  var requests = parse(bakery(), heading + "Ana,2027-07-05,2027-07-09,2027-05-01", none)
  requests.decide(0, :approve)
  expect parse(bakery(), heading, decisions_text(requests)).booked() == [ana(5, 9)]
}

type Position = Int where 0 <= it <= 2

test "decisions read back as they were made, whatever the names" (steps: List<(Position, Action)>) {
  names = ["=Ana", "\"Bo \"\"B\"\", Jr\"", "007"]
  people = """
    name,skills,works,allowance
    {names[0]},Baker,Mon-Fri,10
    {names[1]},Baker;Till,Mon-Sat,10
    {names[2]},Till,Mon-Sat,3
    """
  text = heading + """
    {names[0]},2027-07-05,2027-07-09,2027-05-01
    {names[1]},2027-07-09,2027-07-13,2027-05-01
    {names[2]},2027-07-08,2027-07-16,2027-05-01
    """
  shop = team_files.parse(people, roles_csv, holidays_csv)
  var requests = parse(shop, text, none)
  for (at, action) in steps {
    requests.decide(at, action) catch _ {}
  }

  expect parse(shop, text, decisions_text(requests)).entries == requests.entries
}

fn waiting_in(requests: Queue) -> List<Request> {
  requests.entries.filter(entry => entry.status is :waiting).map(entry => entry.request)
}

// Before a step, requests.csv may be given another choice of the rows, and reloaded.
test "whatever rows come and go, a reload changes nothing that's waiting, booked or replied" (
  steps: [([Bool; 3]?, Position, Action); 8],
) {
  rows = fixtures.requests_csv.lines()[1..]
  var text: Text = fixtures.requests_csv
  var requests = parse(bakery(), text, none)
  for (kept, at, action) in steps {
    if kept is some(is_kept) {
      text = heading
      for place, row in rows {
        if is_kept[place] { text += "{row}\n" }
      }

      requests = parse(bakery(), text, decisions_text(requests))
    }

    if requests.entries.is_empty() { continue }
    requests.decide(at % requests.entries.size, action) catch _ {}
    reloaded = parse(bakery(), text, decisions_text(requests))
    expect waiting_in(requests) == waiting_in(reloaded) and requests.booked() == reloaded.booked()
    expect reports.replies(requests) == reports.replies(reloaded)
  }
}

// Spreadsheets treat these specially, so they're escaped in decisions.csv.
const awkward = ["'", "=", "-", "+", "@", "\"", ",", ";", " ", "\u{a0}", "0", "7", "é", "A", "true"]

fn quoted(choices: [u8]) -> Text {
  "\"{choices.map(choice => "{awkward[choice % awkward.size]}").join("").replace("\"", "\"\"")}\""
}

test "any name and role that can be loaded can be read back from a decision or from cover" (
  name: [u8; 4],
  role: [u8; 4],
) {
  people = "name,skills,works,allowance\n{quoted(name)},,Mon-Fri,10"
  roles = "role,needed,days,first,last\n{quoted(role)},1,Mon,,"
  shop = team_files.parse(people, roles, holidays_csv) catch _ { return }
  text = heading + "{quoted(name)},2027-07-05,2027-07-09,2027-05-01"
  var requests = parse(shop, text, none)
  requests.decide(0, :decline)
  expect parse(shop, text, decisions_text(requests)).entries == requests.entries

  cover: List<Cover> = [days.latest, days.earliest].map(day => Cover { day, person: 0 })
  expect parse(shop, text, none, cover_text(Team { ..shop, cover })).team.cover == cover
}
