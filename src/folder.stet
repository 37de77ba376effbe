// The supervisor's folder: what's loaded from it, and what's saved in it.
import io
import ./queue { Queue }
import ./queue_files
import ./sheet { Problem }
import ./team_files

// Other copies of the program hold the folder's lock only while they load or save.
const lock_wait = 10s

data Contents { people: Text, roles: Text, holidays: Text, requests: Text, decisions: Text? }

// `known` is what the files held when they were last read or saved.
pub type Folder { path: Path, known: Frozen<Contents> }

pub fn load(path: Path) -> (Folder, Queue) fails Problem {
  read_queue(path) catch io.Error(e) { fail Problem { message: e.unquoted() } }
}

pub fn Folder.reload(self) -> (Folder, Queue) fails Problem { load(@path) }

fn read_queue(path: Path) -> (Folder, Queue) {
  _lock = io.lock("{path}/", lock_wait)
  known = read_contents(path)
  team = team_files.parse(known.people, known.roles, known.holidays)
  loaded = queue_files.parse(team, known.requests, known.decisions)
  (Folder { path, known: Frozen.of(known) }, loaded)
}

fn read_contents(path: Path) -> Contents {
  Contents {
    people: io.read_text("{path}/people.csv"),
    roles: io.read_text("{path}/roles.csv"),
    holidays: io.read_text("{path}/holidays.csv"),
    requests: io.read_text("{path}/requests.csv"),
    decisions: read_decisions(path),
  }
}

fn read_decisions(path: Path) -> Text? {
  io.read_text("{path}/decisions.csv") catch io.Error { reason: :missing, .. } { return none }
}

pub fn Folder.save(edit self, requests: Queue) fails Problem {
  @write(requests) catch io.Error(e) { fail Problem { message: e.unquoted() } }
}

fn Folder.write(edit self, requests: Queue) {
  _lock = io.lock("{@path}/", lock_wait)

  // A decision that rests on files that have changed since may be unsafe, or undo somebody else's.
  var contents = read_contents(@path)
  if Frozen.of(contents) != @known {
    fail Problem { message: "the files have changed, so press r to reload them" }
  }

  text = queue_files.decisions_text(requests)
  io.save("{@path}/decisions.csv", text)
  contents.decisions = text
  @known = Frozen.of(contents)
}
