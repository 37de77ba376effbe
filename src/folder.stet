// The supervisor's folder: what's loaded from it, and what's saved in it.
import io
import ./queue { Queue }
import ./queue_files
import ./reports
import ./sheet { Problem }
import ./team_files

// Other copies of the program hold the folder's lock only while they load or save.
const lock_wait = 10s

data Contents {
  people: Text,
  roles: Text,
  holidays: Text,
  requests: Text,
  records: Map<Record, Text>,  // has no entry for a file that's missing
}

// The files that the program keeps. A key changes only one of them, so it's never half saved.
// `subject` is that of the letters in replies.txt that are written from it.
pub table Record | file: Str       | subject: Str {
  decisions      | "decisions.csv" | reports.reply_subject
  cover          | "cover.csv"     | reports.note_subject
}

pub type Folder {
  path: Path,
  known: Frozen<Contents>,             // what the files held when they were last read or saved
  pub readonly report_problem: Text?,  // why the replies and the calendar may be out of date
}

// Loading writes too, since it brings the replies and the calendar up to date.
pub fn load(path: Path) -> (Folder, Queue) fails Problem {
  claim if succeeds {
    any load_and_report(_) returned loaded { identical(loaded, result) }
  }

  load_and_report(path) catch io.Error(e) { fail Problem { message: e.unquoted() } }
}

pub fn Folder.reload(self) -> (Folder, Queue) fails Problem {
  claim if succeeds {
    any load(_) returned loaded { identical(loaded, result) }
  }

  load(@path)
}

// Holds the folder's lock while it reads the files, syncs them and writes the reports afresh. It
// and `save_and_report` are the only ways to the disk.
fn load_and_report(path: Path) -> (Folder, Queue) {
  claim before write_reports(_, reported) {
    io.sync returned _ and any parse(_) returned parsed { identical(parsed, reported) }
  }

  // The replies aren't written over until it's known that none has lost its record.
  claim before write_reports(_, _) {
    any parse(source) returned _ { check_missing_records(_, source) returned _ }
  }

  // Saving compares the files with `known`, so that has to be what the queue was made from.
  claim if succeeds {
    any parse(source) returned parsed {
      source == result.0.known.value and identical(parsed, result.1)
    }
  }

  _lock = io.lock("{path}/", lock_wait)
  known = read_contents(path)
  check_missing_records(path, known)

  // A save that failed or was killed may have left decisions that a power cut would still undo.
  io.sync(path)
  loaded = parse(known)

  // The last run may have been stopped between saving a decision and writing its reply.
  report_problem = write_reports(path, loaded)
  (Folder { path, known: Frozen.of(known), report_problem }, loaded)
}

fn parse(contents: Contents) -> Queue {
  team = team_files.parse(contents.people, contents.roles, contents.holidays)
  queue_files.parse(
    team,
    contents.requests,
    contents.records.get(:decisions),
    contents.records.get(:cover),
  )
}

fn read_contents(path: Path) -> Contents {
  Contents {
    people: io.read_text("{path}/people.csv"),
    roles: io.read_text("{path}/roles.csv"),
    holidays: io.read_text("{path}/holidays.csv"),
    requests: io.read_text("{path}/requests.csv"),
    records: read_records(path),
  }
}

fn read_records(path: Path) -> Map<Record, Text> {
  var records = Map<Record, Text>()
  for record in Record.all {
    text = io.read_text("{path}/{record.file}") catch io.Error { reason: :missing, .. } { continue }
    records[record] = text
  }

  records
}

// A new folder has no records. But if one has gone, its letters are all that's left of it.
fn check_missing_records(path: Path, contents: Contents) {
  missing = Record.all.filter(record => not contents.records.has(record))
  if missing.is_empty() { return }
  replies = io.read("{path}/replies.txt") catch io.Error { reason: :missing | :is_folder, .. } {
    return
  }

  text = replies.utf8_lossy()
  lost = missing.filter(record => reports.has_letter(text, record.subject))
  if lost.is_empty() { return }
  files = lost.map(record => record.file).join(" and ")
  (are, them) = if lost.size == 1 { ("is", "it") } else { ("are", "them") }
  fail Problem {
    message: "{files} {are} missing. Put {them} back, or delete replies.txt to go on without {them}.",
  }
}

// `record` is the part of `requests` that has changed.
pub fn Folder.save(edit self, requests: Queue, record: Record) fails Problem {
  claim if succeeds { save_record(_, requests, record) returned _ }

  @save_and_report(requests, record) catch io.Error(e) { fail Problem { message: e.unquoted() } }
}

// Holds the folder's lock while it checks the files, saves one record and writes the reports
// afresh.
fn Folder.save_and_report(edit self, requests: Queue, record: Record) {
  claim before write_reports(_, reported) { save_record(_, reported, record) returned _ }
  claim if succeeds {
    save_record(_, requests, record) returned _ and write_reports(_, requests) called
  }

  // Nothing is saved unless all six files were just found to be as they were.
  claim before save_record(_, _, _) {
    last read_contents(_) returned now and now == (old @known).value
  }

  // Only the program's own change becomes known, so trying again doesn't get past that check.
  claim if fails {
    @known == old @known
  } else {
    any save_record(_, _, _) returned saved {
      @known.value == Contents { ..(old @known).value, records: @known.records }
        and @known.records.get(record) == saved
        and every other: Record {
          other == record or @known.records.get(other) == (old @known).records.get(other)
        }
    }
  }

  _lock = io.lock("{@path}/", lock_wait)

  // A decision that rests on files that have changed since may be unsafe, or undo somebody else's.
  var contents = read_contents(@path)
  if Frozen.of(contents) != @known {
    fail Problem { message: "the files have changed, so press r to reload them" }
  }

  contents.records[record] = save_record(@path, requests, record)
  @known = Frozen.of(contents)
  @report_problem = write_reports(@path, requests)
}

// Returns what it saved.
fn save_record(path: Path, requests: Queue, record: Record) -> Text {
  claim if succeeds {
    result == (match record {
      :decisions => queue_files.decisions_text(requests)
      :cover => queue_files.cover_text(requests.team)
    }) and any io.save(_, saved, is_durable) returned _ { saved == result.bytes and is_durable }
  }

  text = match record {
    :decisions => queue_files.decisions_text(requests)
    :cover => queue_files.cover_text(requests.team)
  }

  io.save("{path}/{record.file}", text)
  text
}

// The reports are replies.txt and calendar.txt. They can always be made again from the records, so
// this returns the reason for a failure and doesn't fail.
fn write_reports(path: Path, requests: Queue) -> Text? {
  {
    io.save("{path}/replies.txt", reports.replies(requests))
    io.save("{path}/calendar.txt", reports.calendar(requests))
  } catch e {
    return e.unquoted()
  }

  none
}
