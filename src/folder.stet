// The supervisor's folder: what's loaded from it, and what's saved in it.
import file_changes
import io
import ./queue { Queue }
import ./queue_files
import ./sheet { Problem }
import ./team_files

// `decisions` is what decisions.csv held when it was last read or saved.
pub type Folder { path: Path, decisions: file_changes.Snapshot }

pub fn load(path: Path) -> (Folder, Queue) fails Problem {
  read_files(path) catch io.Error(e) { fail Problem { message: e.unquoted() } }
}

fn read_files(path: Path) -> (Folder, Queue) {
  team = team_files.parse(
    io.read_text("{path}/people.csv"),
    io.read_text("{path}/roles.csv"),
    io.read_text("{path}/holidays.csv"),
  )
  requests = io.read_text("{path}/requests.csv")
  decisions = file_changes.snapshot("{path}/decisions.csv")
  saved: Str? = if decisions.bytes is some(bytes) {
    bytes.utf8() else fail Problem { message: "decisions.csv isn't UTF-8" }
  } else {
    none
  }

  loaded = queue_files.parse(team, requests, saved)
  (Folder { path, decisions }, loaded)
}
