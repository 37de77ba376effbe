// Reads requests.csv, which the supervisor keeps, and decisions.csv and cover.csv, which the
// program keeps.
import csv
import time
import ./days { Span }
import ./leave { Leave }
import ./queue { Entry, Queue, Request, Status }
import ./sheet { BadRow }
import ./team { Cover, Team }
import ./team_files

// A longer request is taken for a mistyped year. The limit is only on requests.csv, so that no
// decision is lost to it.
const max_request_days = 366

data RequestRow is csv.Csv { name: Text, first: time.Date, last: time.Date, received: time.Date }

type Outcome = approved | declined | offered | accepted

// A decision repeats its request, so it doesn't depend on the order of the rows in requests.csv.
data DecisionRow {
  name: Text,
  first: time.Date,
  last: time.Date,
  received: time.Date,
  outcome: Outcome,
  offer_first: time.Date?,
  offer_last: time.Date?,
  reply: Text,
}

DecisionRow is csv.Csv { is_saved = true }

data CoverRow { name: Text, date: time.Date }

CoverRow is csv.Csv { is_saved = true }

// A decision stays in the queue even if its request has left requests.csv, since its leave is
// still booked. `decisions` is none until something has been decided, and `cover` until some is
// booked.
pub fn parse(take team: Team, requests: Str, decisions: Str?, cover: Str? = none) -> Queue {
  var entries = Map<Request, Entry>()
  sheet.each_row<RequestRow>("requests.csv", requests, row => {
    request = read_request(team, row)
    if request.leave.span.last - request.leave.span.first + 1 > max_request_days {
      fail BadRow { message: "a request may span {max_request_days} days at most" }
    }

    if entries.has(request) { fail BadRow { message: "this request is listed twice" } }
    entries[request] = Entry { request }
  })

  if decisions is some(text) {
    sheet.each_row<DecisionRow>("decisions.csv", text, row => {
      DecisionRow { name, first, last, received, .. } = row
      request = read_request(team, RequestRow { name, first, last, received })
      if entries.get(request) is some(known) and known.status is not :waiting {
        fail BadRow { message: "this request is decided twice" }
      }

      status = read_status(row, request)
      is_listed = entries.has(request)
      entries[request] = Entry { request, status, reply: row.reply, is_listed }
    })
  }

  listed = entries.values()
  if cover is some(text) { team.cover = read_cover(team, listed, text) }
  Queue(team, listed)
}

fn read_cover(team: Team, entries: [Entry], text: Str) -> List<Cover> {
  var found = Set<Cover>()
  sheet.each_row<CoverRow>("cover.csv", text, row => {
    cover = Cover { day: row.date.day_number(), person: read_person(team, row.name) }
    if found.has(cover) { fail BadRow { message: "this cover is listed twice" } }
    if entries.any(entry => entry.is_booked_on(cover)) {
      fail BadRow { message: "{row.name} has leave booked on {row.date}" }
    }

    found.add(cover)
  })

  found.keys()
}

fn read_person(team: Team, name: Str) -> Size {
  team_files.find_person(team.people, name)
    else fail BadRow { message: "there's nobody called \"{name}\" in people.csv" }
}

fn read_request(team: Team, row: RequestRow) -> Request {
  person = read_person(team, row.name)
  Request {
    leave: Leave { person, span: sheet.span(row.first, row.last) },
    received: row.received.day_number(),
  }
}

fn read_status(row: DecisionRow, request: Request) -> Status {
  match (row.outcome, row.offer_first, row.offer_last) {
    (:approved, none, none) => :approved
    (:declined, none, none) => :declined
    (:offered, some(first), some(last)) => :offered(read_part(first, last, request))
    (:accepted, some(first), some(last)) => :accepted(read_part(first, last, request))
    else => fail BadRow { message: "the offer's dates don't go with the outcome" }
  }
}

fn read_part(first: time.Date, last: time.Date, request: Request) -> Span {
  part = sheet.span(first, last)
  if not (request.leave.span.has(part.first) and request.leave.span.has(part.last)) {
    fail BadRow { message: "the offer isn't a part of the request" }
  }

  part
}

pub fn decisions_text(requests: Queue) -> Text {
  var writer = csv.Writer.for_people(',')
  writer.write_header<DecisionRow>()
  for entry in requests.entries {
    (outcome, part): (Outcome, Span?) = match entry.status {
      :waiting | :withdrawn => continue
      :approved => (:approved, none)
      :declined => (:declined, none)
      :offered(span) => (:offered, span)
      :accepted(span) => (:accepted, span)
    }

    asked = entry.request.leave
    row = DecisionRow {
      name: requests.team.name_of(asked.person),
      first: days.date(asked.span.first),
      last: days.date(asked.span.last),
      received: days.date(entry.request.received),
      outcome,
      offer_first: part.map(span => days.date(span.first)),
      offer_last: part.map(span => days.date(span.last)),
      reply: entry.reply,
    }

    writer.write_record(row) catch _ { panic("every field of a DecisionRow fits in a cell") }
  }

  writer.take_text()
}

pub fn cover_text(team: Team) -> Text {
  var writer = csv.Writer.for_people(',')
  writer.write_header<CoverRow>()
  for cover in team.cover {
    row = CoverRow { name: team.name_of(cover.person), date: days.date(cover.day) }
    writer.write_record(row) catch _ { panic("every field of a CoverRow fits in a cell") }
  }

  writer.take_text()
}
