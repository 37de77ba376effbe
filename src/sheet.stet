// Reads the rows of a CSV file, and says where a mistake is. The program's own records are read in
// the same forgiving way as the supervisor's files, since she may have edited them.
import csv
import time
import unicode
import ./days { Span }

// What's wrong with one row.
pub data BadRow { message: Text }

// What's wrong with a file, in words for the supervisor.
pub data Problem { message: Text }

// Calls `handle` with each row that isn't blank. Headings may be in any order, and match by
// `heading_key`. Columns that T doesn't have are ignored. Only the `optional` ones may be left out.
pub fn each_row<T: csv.Csv + Owned>(
  file: Str,
  text: Str,
  optional: [Str] = [],
  handle: fn(T) fails BadRow,
) fails Problem {
  read_rows<T>(file, text, optional, handle) catch csv.ParseError(e) {
    fail Problem { message: "{file}: {e}" }
  }
}

fn read_rows<T: csv.Csv + Owned>(
  file: Str,
  text: Str,
  optional: [Str],
  handle: fn(T) fails BadRow,
) {
  numbered = number_headings(text)
  var reader = csv.named_reader(numbered, ',')
  reader.rename_columns(name => {
    key = heading_key(name.cut(' ').1 else "")
    csv.column_names<T>().first_where(column => heading_key(column) == key) else name
  })

  // Otherwise a file of one row with no headings would pass for an empty one.
  for column in csv.column_names<T>() {
    if not reader.names.has(column) and not optional.has(column) {
      fail Problem { message: "{file}: the first line has no column called {column}" }
    }
  }

  options = csv.RecordOptions { allow_missing: optional, trim_cells: true, unescape_formulas: true }
  while reader.next() {
    if reader.row.all(cell => cell.is_blank()) { continue }
    row = reader.decode<T>(options) catch e { fail Problem { message: "{file}: {e}" } }

    handle(row) catch e {
      fail Problem { message: "{file}: line {reader.line}: {e.message}" }
    }
  }
}

// Headings are the same if they differ only in case, spaces, hyphens and underscores.
fn heading_key(heading: Str) -> Text {
  var key = ""
  for char in unicode.name_key(heading).chars {
    if not char.is_space() and char is not '-' | '\u{2010}' | '\u{2011}' | '_' {
      key.push_char(char)
    }
  }

  key
}

// Puts a number and a space before each heading, since the reader would refuse two that were the
// same. They keep their text, in case it has a line break that lines are counted by.
fn number_headings(text: Str) -> Text {
  var reader = csv.reader(text, ','), changes = List<csv.Change>()
  if not reader.next() { return text }
  for at, heading in reader.row { changes.push(:set(reader.row_number, at, "{at} {heading}")) }

  csv.with_changes(text, csv.Writer.for_programs(','), changes) catch csv.MissingRow(_) {
    panic("the headings were just read from that row")
  }
}

pub fn span(first: time.Date, last: time.Date) -> Span {
  if last.day_number() < first.day_number() { fail BadRow { message: "{last} is before {first}" } }
  Span { first: first.day_number(), last: last.day_number() }
}
