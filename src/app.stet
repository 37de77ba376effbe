// The state of the interface, and what the supervisor can do to it.
import io
import ./requests { Request }
import ./sheet { Problem }

pub type App { pub readonly requests: List<Request>, pub selected: Size = 0 }

pub fn App.open(folder: Path) -> App {
  text = io.read_text("{folder}/requests.csv") catch e { fail Problem { message: e.unquoted() } }
  App { requests: requests.parse(text) }
}
