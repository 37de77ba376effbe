import ./fixtures { holidays_csv, in_july, people_csv, roles_csv }
import ./sheet

// Returns what's wrong once these lines are added to the bakery's files.
fn problem(person: Str = "", role: Str = "", holiday: Str = "") -> Text {
  _ = parse("{people_csv}\n{person}", "{roles_csv}\n{role}", "{holidays_csv}\n{holiday}") catch e {
    return e.message
  }

  "none"
}

fn letters(text: Str) -> Text {
  parse_weekdays(text).map(is_on => if is_on { "x" } else { "." }).join("")
}

test "days of the week are read singly and in runs" {
  expect letters("Mon-Fri") == "xxxxx.."
  expect letters("monday, THURS; Sat") == "x..x.x."
  expect letters("Fri-Mon Wed") == "x.x.xxx"
  expect parse_weekdays(each("", ",", "T", "Mon-", "Mon - Fri", "Mon-Wed-Fri")) fails BadRow { .. }
}

test "skills and roles are matched whatever their case" {
  shop = parse(
    "{people_csv}\nDi,\"juggling, TILL\",Sat,0",
    "{roles_csv}\nbaker,2,Sat,2027-07-01,2027-07-31",
    holidays_csv,
  )
  expect shop.roles == ["Baker", "Till"]
  expect shop.people[1].skills == [0, 1] and shop.people[3].skills == [1]
  expect shop.needs[2].role == 0 and shop.needs[2].period == in_july(1, 31)
}

test "a mistake is named with its file and line" {
  expect problem(person: "ANA,Till,Mon,1") == "people.csv: line 5: ANA is listed twice"
  expect problem(person: ",Till,Mon,1") == "people.csv: line 5: the name is blank"
  expect problem(person: "D\x1bi,Till,Mon,1").contains("control character")
  expect problem(person: "Di,Till,Mon,{each("-1", "2.5", "")}").starts_with("people.csv: allowance")
  expect problem(role: "Till,1,Sun,2027-07-01,")
    == "roles.csv: line 4: give both first and last, or neither"
  expect problem(holiday: "2027-07-14,Again,open")
    == "holidays.csv: line 4: 2027-07-14 is listed twice"
  expect problem(holiday: "2027-07-15,Fete,")
    == "holidays.csv: line 4: workplace has to be open or closed"
}

test "a role whose name couldn't be listed as a skill is refused, and not left unstaffed" {
  expect problem(role: "\"Pick{each(",", ";")} pack\",1,Sat,,")
    == "roles.csv: line 4: a role's name can't have a comma or a semicolon"
}

test "a role with an odd name can be given as a skill" {
  role = each("Pick/pack", "Front of house", "=Pack", "'=Pack", "-Pack", "007", "'007", "Café")
  shop = parse("{people_csv}\nDi,Till; {role},Sat,0", "{roles_csv}\n{role},1,Sat,,", holidays_csv)
  expect shop.people[3].skills == [1, 2]
}

test "skills may be on separate lines of a cell" {
  shop = parse("{people_csv}\nDi,\"Till{each("\n", "\r\n")}Baker\",Sat,0", roles_csv, holidays_csv)
  expect shop.people[3].skills == [1, 0]
}

// Otherwise the skills on both sides of it would be lost.
test "a character that no role's name can have separates skills" (drawn: Char) {
  for char in List.filled_by(256, code => Char(u8(code))) + ['\u{2028}', drawn] {
    cell = "\"{"Till{char}Baker".replace("\"", "\"\"")}\""
    if problem(role: "{cell},1,Sat,,") == "none" { continue }
    expect parse("{people_csv}\nDi,{cell},Sat,0", roles_csv, holidays_csv).people[3].skills
      == [1, 0]
  }
}

fn max_days_in(cell: Str) -> Int {
  people = "name,skills,works,allowance, Max_Days\nAna,Baker,Mon-Sun,10,{cell}"
  parse(people, roles_csv, holidays_csv).people[0].max_days
}

test "max_days is from 0 to 7, and is 6 if it's blank or absent" {
  for count in 0..=7 { expect max_days_in("{count}") == count }
  expect max_days_in(each("", " ")) == 6 and fixtures.bakery().people[0].max_days == 6
  expect max_days_in(each("8", "-1", "2.5", "six", "9".repeat(30))) fails sheet.Problem {
    message: "people.csv: line 2: max_days has to be from 0 to 7, or blank",
  }
}
