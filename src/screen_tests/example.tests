// Helpers for the tests that start from a copy of example/.
import ../model_screen
import ./harness { Program, copy_example, down, read, start }

// The rows of a dialog's list, with single spaces and no pointer.
pub fn rows_of(screen: Str, title: Str) -> List<Text> {
  model_screen.dialog_rows(screen.lines(), title).map(row => "{row.trim_prefix("> ")}")
}

// Each choice, as in "12 Jul Ben".
pub fn choices(screen: Str) -> List<Text> {
  rows_of(screen, "Who could cover?")[1..].map(row => row.words().list()[1..4].join(" "))
}

pub fn all_cover(screen: Str) -> List<Text> { rows_of(screen, "Cover") }

// Books this choice for the selected request, and returns the screen.
pub fn book(edit program: Program, choice: Str) -> Text {
  people = choices(program.press("c")).filter(one => not one.ends_with("nobody"))
  program.press("{down.repeat(people.find(choice) else panic("{choice} is listed"))}y")
}

pub const for_dev: List<Text> = ["12 Jul Ben", "13 Jul Femi", "14 Jul Femi", "15 Jul Grace"]

// Approves Amara, books cover for Dev, and decides his request with this key.
pub fn with_dev_covered(decision: Str = "a") -> Program {
  copy_example()
  var program = start()
  _ = program.press("an")
  for choice in for_dev { _ = book(edit program, choice) }
  _ = program.press(decision)
  program
}

// Only a waiting request shows the days that its person has left.
pub fn expect_left(edit program: Program, name: Str, count: Int) {
  expect program.go_to(name).contains("({count} days left)")
}

pub fn addressees() -> List<Text> {
  read("replies.txt").lines().filter_map(line => line.strip_prefix("To: ").map(name => "{name}"))
}

pub fn days_marked() -> Int { read("calendar.txt").replace("+ cover", "").count("+") }

// The lines of replies.txt that give what leave uses.
pub fn charges() -> List<Text> {
  read("replies.txt").lines().filter(line => line.starts_with("That uses")).map(line => "{line}")
}
