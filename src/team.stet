// The people, the roles that each day needs, the holidays, and who comes in on a day off.
import ./days { Day, Span, weekday }

// A position in `Team.roles`.
pub type Role = Size

// A flag for each day of the week, from Monday.
pub type Weekdays = [Bool; 7]

pub type DaysInWeek = Int where 0 <= it <= 7

pub const usual_max_days: DaysInWeek = 6

pub data Person {
  name: Text,
  skills: List<Role>,
  pattern: Weekdays,
  allowance: Size,
  max_days: DaysInWeek = usual_max_days,  // the most that cover may bring their week to
}

// So many people are needed in a role on some weekdays, either always or during one period.
pub data Need { role: Role, count: u32, weekdays: Weekdays, period: Span? = none }

pub data Holiday { name: Text, is_open: Bool }

// A skill that matches no role, and the name of the first person who has it.
pub data IgnoredSkill { skill: Text, person: Text }

// Someone has agreed to come in on their day off. That's all that "cover" means in this program:
// a role is "filled". `person` is a position in `Team.people`.
pub data Cover { day: Day, person: Size }

pub data Team {
  people: List<Person>,
  roles: List<Text>,
  needs: List<Need>,
  holidays: Map<Day, Holiday>,
  ignored_skills: List<IgnoredSkill>,
  cover: List<Cover> = [],  // in the order that it was booked, including any that has lapsed
}

pub fn Team.name_of(self, person: Size) -> Str {
  require person < @people.size

  @people[person].name
}

pub fn Team.is_closed(self, day: Day) -> Bool {
  claim result == any date, holiday in @holidays { date == day and not holiday.is_open }

  @holidays.get(day) is some(holiday) and not holiday.is_open
}

// Whether someone would be at work on this day if they had no leave and no cover.
pub fn Team.is_due_in(self, person: Person, day: Day) -> Bool {
  claim result == if @is_closed(day) { false } else { person.pattern[weekday(day)] }

  person.pattern[weekday(day)] and not @is_closed(day)
}

// Whether leave on this day comes out of the person's allowance.
pub fn Team.uses_allowance(self, person: Person, day: Day) -> Bool {
  claim if @holidays.has(day) or not person.pattern[weekday(day)] { not result }

  @is_due_in(person, day) and not @holidays.has(day)
}

// Cover counts only on a day when the workplace is open, and its person would have been off.
pub spec fn Team.is_live(self, cover: Cover) -> Bool {
  cover.person < @people.size
    and not @is_closed(cover.day)
    and not @people[cover.person].pattern[weekday(cover.day)]
}

pub fn Team.is_lapsed(self, cover: Cover) -> Bool {
  require cover.person < @people.size
  claim result == not @is_live(cover)

  @people[cover.person].pattern[weekday(cover.day)] or @is_closed(cover.day)
}

pub spec fn Team.is_covering(self, person: Int, day: Int) -> Bool {
  any cover in @cover {
    cover.person == person and cover.day == day and @is_live(cover)
  }
}

// The days on which someone comes in to cover, in order. Each earns them a day.
pub fn Team.cover_days(self, person: Size) -> List<Day> {
  require person < @people.size
  claim result.size == @days_earned(person)

  @cover
    .filter(cover => cover.person == person and not @is_lapsed(cover))
    .map(cover => cover.day)
    .sorted()
}

pub spec fn Team.is_without(self, cancelled: [Cover], after: Team) -> Bool {
  identical(after, Team { ..self, cover: after.cover })
    and after.cover == @cover.filter(cover => not cancelled.has(cover))
}

pub fn Team.without(self, cancelled: [Cover]) -> Team {
  claim @is_without(cancelled, result)

  Team { ..copy self, cover: @cover.filter(cover => not cancelled.has(cover)) }
}

// All of it, by date and then in the order of the people.
pub fn Team.sorted_cover(self) -> List<Cover> {
  @cover.sorted_by(cover => (cover.day, cover.person))
}

pub spec fn Team.days_earned(self, person: Int) -> Int {
  @cover.count(cover => cover.person == person and @is_live(cover))
}

pub spec fn Team.full_allowance(self, person: Int) -> Int {
  (@people.get(person)?.allowance else 0) + @days_earned(person)
}

// Someone's usual workdays and days of cover in the week that starts on `monday`. Leave and
// holidays don't lower it.
pub spec fn Team.days_in_week(self, person: Size, monday: Int) -> Int {
  pattern = @people.get(person)?.pattern else return 0
  range_list(0, 7).count(
    at => pattern[at] or any cover in @cover { cover.person == person and cover.day == monday + at }
  )
}

// Works that out for the week that has this day.
pub fn Team.count_days_in_week(self, person: Size, day: Day) -> Int {
  require person < @people.size
  claim result == @days_in_week(person, days.monday(day))

  monday = days.monday(day)
  var total = 0
  for at, works in @people[person].pattern {
    if works or @cover.any(cover => cover.person == person and cover.day == monday + at) {
      total += 1
    }
  }

  total
}

pub fn Need.applies_on(self, day: Day) -> Bool {
  @weekdays[weekday(day)] and if @period is some(period) { period.has(day) } else { true }
}

// What one row of roles.csv asks for in this role on this day.
pub spec fn Need.share(self, role: Role, day: Day) -> Int {
  if @role != role or not @weekdays[weekday(day)] { return 0 }
  if @period is some(period) and (day < period.first or day > period.last) { return 0 }
  @count
}

// How many people a role needs on this day. Needs that overlap add up.
pub fn Team.needed(self, role: Role, day: Day) -> Int {
  claim result >= 0
  claim if @is_closed(day) {
    result == 0
  } else {
    result == @needs.sum(need => need.share(role, day))
  }

  if @is_closed(day) { return 0 }
  @needs.sum(need => if need.role == role and need.applies_on(day) { Int(need.count) } else { 0 })
}
