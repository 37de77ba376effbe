// The state of the interface, and what the supervisor can do to it.
import ./folder
import ./queue { Queue }

pub type App { pub readonly queue: Queue, pub selected: Size = 0 }

pub fn App.open(path: Path) -> App { App { queue: folder.load(path).1 } }
