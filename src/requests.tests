const heading = "name,first,last,received\n"

fn problem(text: Str) -> Text {
  _ = parse(text) catch e { return e.message }
  "none"
}

test "requests come oldest first, and a tie keeps the file's order" {
  text = heading + """
    Cy,2027-07-05,2027-07-09,2027-05-02
    Bo,2027-07-05,2027-07-09,2027-05-01
    Al,2027-07-01,2027-07-01,2027-05-02
    """
  expect parse(text).map(request => request.name) == ["Bo", "Cy", "Al"]
}

test "what a spreadsheet adds is ignored" {
  text = "\u{feff}Received, Name ,Note,First,Last\r\n2027-05-01, Al ,hi,2027-07-05,2027-07-09\r\n,,,,\r\n"
  expect parse(text).map(request => request.name) == ["Al"]
}

test "a mistake is named with its line" {
  expect problem(heading + "Al,2027-07-09,2027-07-05,2027-05-01")
    == "requests.csv: line 2: 2027-07-05 is before 2027-07-09"
  expect problem(heading + "Al,2027-02-30,2027-07-05,2027-05-01")
    == "requests.csv: first: must be a date, such as 2026-01-02, on line 2"
  expect problem(heading + "Al,2027-07-05")
    == "requests.csv: a row has a different number of cells than the header, on line 2"
  expect problem("Al,2027-07-05,2027-07-09,2027-05-01")
    == "requests.csv: the first line has no column called name"
}
