// Reads people.csv, roles.csv and holidays.csv.
import csv
import time
import unicode
import ./days { Day }
import ./sheet { BadRow }
import ./team { DaysInWeek, Holiday, IgnoredSkill, Need, Person, Team, Weekdays }

data PersonRow is csv.Csv {
  name: Text,
  skills: Text,
  works: Text,
  allowance: Size,
  max_days: Text = "",
}

data RoleRow is csv.Csv { role: Text, needed: u32, days: Text, first: time.Date?, last: time.Date? }
data HolidayRow is csv.Csv { date: time.Date, name: Text, workplace: Text }

pub fn parse(people: Str, roles: Str, holidays: Str) -> Team {
  (names, needs) = parse_roles(roles)
  (staff, ignored_skills) = parse_people(people, names)
  Team { people: staff, roles: names, needs, holidays: parse_holidays(holidays), ignored_skills }
}

// Names are the same if they differ only in case.
pub fn find_person(people: [Person], name: Str) -> Size? {
  claim if result is some(at) { at < people.size }

  key = unicode.name_key(name)
  people.find_where(person => unicode.name_key(person.name) == key)
}

fn find_role(roles: [Text], name: Str) -> Size? {
  key = unicode.name_key(name)
  roles.find_where(role => unicode.name_key(role) == key)
}

// A role's name loses a spreadsheet's leading ' as it's read, but a later skill in a cell doesn't.
fn find_skill(roles: [Text], skill: Str) -> Size? {
  find_role(roles, skill) else find_role(roles, csv.unescape_formula(skill))
}

// A line break separates skills too, as does anything else that can't be in a role's name.
fn split_skills(cell: Str) -> List<Text> {
  var skills: List<Text> = [""]
  for char in cell.chars {
    if char is ',' | ';' or char.is_unsafe_to_print() {
      skills.push("")
    } else {
      skills[skills.size - 1].push_char(char)
    }
  }

  skills
}

fn parse_roles(text: Str) -> (List<Text>, List<Need>) {
  var names = List<Text>(), needs = List<Need>()
  sheet.each_row<RoleRow>("roles.csv", text, row => {
    check_name(row.role)

    // These separate a person's skills, so nobody could be given such a role.
    if row.role.has(',') or row.role.has(';') {
      fail BadRow { message: "a role's name can't have a comma or a semicolon" }
    }

    role = find_role(names, row.role) else names.size
    if role == names.size { names.push(row.role) }

    period: days.Span? = match (row.first, row.last) {
      (none, none) => none
      (some(first), some(last)) => sheet.span(first, last)
      else => fail BadRow { message: "give both first and last, or neither" }
    }

    needs.push(Need { role, count: row.needed, weekdays: parse_weekdays(row.days), period })
  })

  (names, needs)
}

fn parse_people(text: Str, roles: [Text]) -> (List<Person>, List<IgnoredSkill>) {
  var people = List<Person>(), ignored = Map<Text, IgnoredSkill>()
  sheet.each_row<PersonRow>("people.csv", text, optional: ["max_days"], row => {
    check_name(row.name)
    if find_person(people, row.name) is not none {
      fail BadRow { message: "{row.name} is listed twice" }
    }

    // A skill that matches no role may be a slip, or just not needed at present.
    var skills = List<Size>()
    for typed in split_skills(row.skills) {
      skill = unicode.trim(typed)
      if find_skill(roles, skill) is some(role) {
        skills.push(role)
      } else if not skill.is_empty() {
        key = unicode.name_key(csv.unescape_formula(skill))
        if not ignored.has(key) { ignored[key] = IgnoredSkill { skill, person: row.name } }
      }
    }

    pattern = parse_weekdays(row.works)
    max_days = parse_max_days(row.max_days)
    people.push(Person { name: row.name, skills, pattern, allowance: row.allowance, max_days })
  })

  (people, ignored.values())
}

fn parse_max_days(cell: Str) -> DaysInWeek {
  text = unicode.trim(cell)
  if text.is_empty() { return team.usual_max_days }
  if text.parse_digits(10) is some(number) and DaysInWeek.of(number) is some(count) { return count }
  fail BadRow { message: "max_days has to be from 0 to 7, or blank" }
}

fn parse_holidays(text: Str) -> Map<Day, Holiday> {
  var holidays = Map<Day, Holiday>()
  sheet.each_row<HolidayRow>("holidays.csv", text, row => {
    check_name(row.name)
    is_open = match row.workplace.lower_ascii() {
      "open" => true
      "closed" => false
      else => fail BadRow { message: "workplace has to be open or closed" }
    }

    day = row.date.day_number()
    if holidays.has(day) { fail BadRow { message: "{row.date} is listed twice" } }
    holidays[day] = Holiday { name: row.name, is_open }
  })

  holidays
}

// A name goes into replies and tables, where a line break or an escape code would spoil them.
fn check_name(name: Str) {
  if unicode.trim(name).is_empty() { fail BadRow { message: "the name is blank" } }
  if name.chars.any(char => char.is_unsafe_to_print()) {
    fail BadRow { message: "the name has a line break or another control character" }
  }
}

// Reads days and runs of days, as in "Mon-Wed Sat". A run may wrap around, as "Fri-Mon" does.
fn parse_weekdays(text: Str) -> Weekdays {
  var weekdays = [false; 7]
  for word in text.replace(",", " ").replace(";", " ").words() {
    (from, to) = word.cut('-')
    (some(first), some(last)) = (find_weekday(from), find_weekday(to else from))
      else fail BadRow { message: "can't read \"{word}\" as days of the week, such as Mon-Wed Sat" }
    for step in 0..=(last - first).floor_mod(7) { weekdays[(first + step) % 7] = true }
  }

  if not weekdays.has(true) {
    fail BadRow { message: "give days of the week, as in Mon-Wed Sat" }
  }

  weekdays
}

// Accepts a day's whole name, or three or more of its first letters.
fn find_weekday(word: Str) -> Size? {
  if word.size < 3 { return none }
  days.weekday_names.find_where(name => name.lower_ascii().starts_with(word.lower_ascii()))
}
