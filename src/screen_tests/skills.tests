// The warning about skills that match no role.
import random
import system { FakeDisk }
import ../fixtures { ana, bo, waiting }
import ./harness { add_row, change, copy_example, down, selected_row, start, start_bakery, write }

with Fs, Disk, FileInfo, FileControl = FakeDisk.new()

test "a skill that isn't a role is named at the start and after a reload, until it's mended" {
  copy_example()
  change("people.csv", "Driver; Baker", "Driver; Bakr")
  change("people.csv", "Ben,Baker; Driver", "Ben,Baker; Driver; First aid")
  change("people.csv", "Hugo,Counter; Keyholder", "Hugo,Counter; Keyholder; first aid")
  var program = start()
  for key in ["", "r"] {
    screen = program.press(key)
    expect screen.contains("Not a role: First aid (Ben), Bakr (Dev).")
    expect screen.contains("Not safe: 4 days would fall short.")
  }

  change("people.csv", "Bakr", "Baker")
  add_row("roles.csv", "First aid,0,Mon,,")
  screen = program.press("r")
  expect not screen.contains("Not a role")
  expect selected_row(screen).contains("Amara  5–16 Jul      safe")
}

test "if more skills aren't roles than the warning can name, it says so, and Enter shows them all" {
  copy_example()
  skills = List.filled_by(12, at => "Spare skill {(at + 1).zero_pad(2)}")
  change("people.csv", "Elin,Counter", "Elin,Counter; {skills.join("; ")}")
  var program = start()
  expect program.draw().contains("Not a role: Spare skill 01 (Elin) and 11 more. Enter shows all.")
  screen = program.press("\r")
  expect skills.all(skill => screen.contains("{skill} (Elin)"))
}

// Gives the bakery's people skills in either case, among blanks and real roles. Returns those that
// aren't roles, as the warning should list them.
fn draw_skills(edit rng: random.Rng) -> List<Text> {
  var people = "name,skills,works,allowance\n", listed = List<Text>(), given = Set<Int>()
  most = [2, 4, 20][rng.below(3)]
  for name in ["Cy", "Ana", "Bo"] {
    var cell = ""
    for _ in 0..rng.below(most) {
      number = 10 + rng.below(2 * most)
      skill = "{["é", "É"][rng.below(2)]}{"漢".repeat(number % 4)}{number}"
      if not given.has(number) { listed.push("{skill} ({name})") }
      given.add(number)
      cell += skill + [";", " , ", "\n", ";\u{a0};", "; TILL; "][rng.below(5)]
    }

    people += "{name},\"{cell}\",Mon-Sat,9\n"
  }

  write("people.csv", people)
  listed
}

type Columns = Int where 20 <= it <= 130
type RoomyRows = Int where 8 <= it <= 50

test "no skill is ignored without the screen saying so, with or without any requests" (
  seed: u32,
  columns: Columns,
  rows: RoomyRows,
) {
  var rng = random.new(seed)
  var program = start_bakery(waiting([ana(5, 9), bo(9, 13)][..rng.below(3)]), (columns, rows))
  listed = draw_skills(edit rng)
  if rng.below(2) == 0 { program = start((columns, rows)) } else { program.app.reload() }

  screen = program.draw().words().list().join(" ")
  expect screen.contains("Not a role") == not listed.is_empty()
  if listed.is_empty() or screen.contains("Not a role: {listed.join(", ")}.") { return }
  expect screen.contains(if columns < 45 { "Not a role: … Enter" } else { "Enter shows all." })

  var seen = List<Text>()
  for presses in 0..listed.size + 30 {
    text = program.press(if presses == 0 { "\r" } else { down })
    lines = text.lines().filter(line => line.contains("│"))

    // In a narrow dialog, the person may be on the next row.
    for at in 1..lines.size {
      for entry in listed {
        (skill, some(person)) = entry.cut(' ') else panic("it names a person")
        if lines[at - 1].contains(skill) and (lines[at - 1] + lines[at]).contains(person) {
          seen.push_unique(entry)
        }
      }
    }

    if seen.size == listed.size { break }
  }

  expect seen == listed
}
