// Reads requests.csv.
import csv
import time
import ./days { Day, Span }
import ./sheet

pub const file = "requests.csv"

pub data Request { name: Text, span: Span, received: Day }

data Row is csv.Csv { name: Text, first: time.Date, last: time.Date, received: time.Date }

// Returns the requests oldest first. Those that came on the same day keep the file's order.
pub fn parse(text: Str) -> List<Request> {
  var requests = List<Request>()
  sheet.each_row<Row>(file, text, row => {
    span = sheet.span(row.first, row.last)
    requests.push(Request { name: row.name, span, received: row.received.day_number() })
  })

  requests.sort_by(request => request.received)
  requests
}
