// The rules for leave: whom it leaves to do the work, what it costs, and when it's safe.
part proofs/leave

import ./days { Day, Span, weekday }
import ./matching { Roster, Shift, Staffing, head_count }
import ./team { Role, Team }

// `person` is a position in `Team.people`.
pub data Leave { person: Size, span: Span }

// A day that would fall short. If `was_short`, it does so even without this leave.
pub data Gap { day: Day, missing: Int, scarce: List<Role>, was_short: Bool }

// `left` is the allowance before this leave. It's negative if more than that has been granted.
// `covering` is the first day of it on which its person is booked to cover.
pub data Assessment { gaps: List<Gap>, cost: Int, left: Int, covering: Day? = none }

pub fn Assessment.is_affordable(self) -> Bool { @cost <= max(@left, 0) }

// How far the person's booked leave is over their allowance.
pub fn Assessment.days_over(self) -> Int { max(-@left, 0) }

pub fn Assessment.is_safe(self) -> Bool {
  @covering is none and @gaps.is_empty() and @is_affordable()
}

pub spec fn is_away(booked: [Leave], person: Int, day: Int) -> Bool {
  any leave in booked {
    leave.person == person and leave.span.first <= day <= leave.span.last
  }
}

// They're booked to cover, or else they're due in and aren't on leave.
pub spec fn is_present(team: Team, booked: [Leave], person: Int, day: Day) -> Bool {
  0 <= person < team.people.size
    and (team.is_covering(person, day)
      or (team.is_due_in(team.people[person], day) and not is_away(booked, person, day)))
}

// Everyone who has a role has the skill for it, and is at work that day.
pub spec fn is_fair_roster(team: Team, booked: [Leave], day: Day, roster: [Role?]) -> Bool {
  roster.size == team.people.size and every at, person in team.people {
    if roster[at] is some(role) {
      role < team.roles.size and person.skills.has(role) and is_present(team, booked, at, day)
    }
  }
}

pub spec fn is_full_roster(team: Team, booked: [Leave], day: Day, roster: [Role?]) -> Bool {
  is_fair_roster(team, booked, day, roster)
    and every role in 0..team.roles.size { head_count(roster, role) >= team.needed(role, day) }
}

pub spec fn can_be_staffed(team: Team, booked: [Leave], day: Day) -> Bool {
  any roster: Roster { is_full_roster(team, booked, day, roster) }
}

// The leave takes its person away from work on this day, and the others can't fill the roles.
pub spec fn falls_short(team: Team, booked: [Leave], leave: Leave, day: Day) -> Bool {
  leave.person < team.people.size
    and leave.span.has(day)
    and team.is_due_in(team.people[leave.person], day)
    and not can_be_staffed(team, booked + [leave], day)
}

// Counts the days in the whole calendar on which someone is away, but for holidays and their usual
// days off. So no day can count twice.
pub spec fn days_used(team: Team, booked: [Leave], person: Int) -> Int {
  days_used_before(team, booked, person, days.latest + 1)
}

pub spec fn days_used_before(team: Team, booked: [Leave], person: Int, end: Int) -> Int {
  range_list(days.earliest, end)
    .count(day => is_away(booked, person, day) and is_ordinary_workday(team, person, day))
}

pub spec fn is_ordinary_workday(team: Team, person: Int, day: Int) -> Bool {
  0 <= person < team.people.size
    and days.earliest <= day <= days.latest
    and team.people[person].pattern[weekday(day)]
    and not team.holidays.has(day)
}

// The leave uses no allowance, or its person stays within theirs.
pub spec fn is_affordable(team: Team, booked: [Leave], leave: Leave) -> Bool {
  leave.person < team.people.size
    and days_used(team, booked + [leave], leave.person)
      <= max(team.full_allowance(leave.person), days_used(team, booked, leave.person))
}

// Lapsed cover counts here too, since a change to the files could bring it back.
pub spec fn spans_cover(team: Team, leave: Leave) -> Bool {
  any cover in team.cover {
    cover.person == leave.person and leave.span.first <= cover.day <= leave.span.last
  }
}

pub spec fn is_first_cover(team: Team, leave: Leave, found: Day?) -> Bool {
  day = found else return not spans_cover(team, leave)
  leave.span.has(day)
    and (any cover in team.cover { cover.person == leave.person and cover.day == day })
    and every cover in team.cover {
      if cover.person == leave.person and leave.span.has(cover.day) { day <= cover.day }
    }
}

pub spec fn is_safe(team: Team, booked: [Leave], leave: Leave) -> Bool {
  is_affordable(team, booked, leave)
    and not spans_cover(team, leave)
    and every day: Day { not falls_short(team, booked, leave, day) }
}

// The assessment has the right verdict and figures, and each day that falls short, once and in
// order.
pub spec fn is_assessed(team: Team, booked: [Leave], leave: Leave, found: Assessment) -> Bool {
  used = days_used(team, booked, leave.person)
  leave.person < team.people.size
    and found.is_safe() == is_safe(team, booked, leave)
    and is_first_cover(team, leave, found.covering)
    and found.left == team.full_allowance(leave.person) - used
    and found.cost == days_used(team, booked + [leave], leave.person) - used
    and (every day: Day {
      falls_short(team, booked, leave, day) == any gap in found.gaps { gap.day == day }
    })
    and (every at in 1..found.gaps.size { found.gaps[at - 1].day < found.gaps[at].day })
    and every gap in found.gaps { gap.was_short == not can_be_staffed(team, booked, gap.day) }
}

pub spec fn does_no_harm(team: Team, before: [Leave], after: [Leave]) -> Bool {
  (every day: Day {
    if can_be_staffed(team, before, day) { can_be_staffed(team, after, day) }
  })
    and every at in 0..team.people.size {
      days_used(team, after, at) <= max(team.full_allowance(at), days_used(team, before, at))
    }
}

pub fn is_on_leave(booked: [Leave], person: Size, day: Day) -> Bool {
  claim result == is_away(booked, person, day)

  booked.any(leave => leave.person == person and leave.span.has(day))
}

pub fn first_cover(team: Team, leave: Leave) -> Day? {
  claim is_first_cover(team, leave, result)

  team.cover
    .filter(cover => cover.person == leave.person and leave.span.has(cover.day))
    .min_by(cover => cover.day)?.day
}

// Returns the best roster for a day, given everyone's leave and cover.
pub fn staffing_on(team: Team, booked: [Leave], day: Day) -> Staffing {
  claim is_fair_roster(team, booked, day, result.roster)
  claim if result.missing == 0 { is_full_roster(team, booked, day, result.roster) }
  claim (result.missing == 0) == can_be_staffed(team, booked, day)

  var is_in = team.people.map(person => team.is_due_in(person, day))
  for done, leave in booked {
    invariant is_in.size == team.people.size and every at, person in team.people {
      is_in[at] == (team.is_due_in(person, day) and not is_away(booked[..done], at, day))
    }

    if leave.span.has(day) { is_in[leave.person] = false }
  }

  for done, cover in team.cover {
    invariant is_in.size == team.people.size and every at, person in team.people {
      is_in[at]
        == ((team.is_due_in(person, day) and not is_away(booked, at, day))
          or any one in team.cover[..done] {
            one.person == at and one.day == day and team.is_live(one)
          })
    }

    if cover.day == day and not team.is_lapsed(cover) { is_in[cover.person] = true }
  }

  needs = List.filled_by(team.roles.size, role => Size(team.needed(role, day)))
  shift = Shift { needs, is_in }
  matching.staff(team.people, shift)
}

// How many more days of its person's allowance this leave would use.
pub fn cost(team: Team, booked: [Leave], leave: Leave) -> Int {
  require leave.person < team.people.size
  claim result >= 0
  claim days_used(team, booked + [leave], leave.person)
    == days_used(team, booked, leave.person) + result

  var total = 0
  for day in leave.span.first..leave.span.last + 1 {
    invariant total == days_added(team, booked, leave, leave.span.first, day)

    is_charged = team.uses_allowance(team.people[leave.person], day)
    if is_charged and not is_on_leave(booked, leave.person, day) { total += 1 }
  }

  proof used_grows_by_added(team, booked, leave, days.latest + 1)
  total
}

pub fn allowance_left(team: Team, booked: [Leave], person: Size) -> Int {
  require person < team.people.size
  claim result == team.full_allowance(person) - days_used(team, booked, person)

  var left: Int = team.people[person].allowance + team.cover_days(person).size
  for at, leave in booked {
    if leave.person == person { left -= cost(team, booked[..at], leave) }
  }

  left
}

// Works out what would happen if this leave were booked too.
pub fn assess(team: Team, booked: [Leave], leave: Leave) -> Assessment {
  require leave.person < team.people.size
  claim is_assessed(team, booked, leave, result)

  after = booked + [leave]
  var gaps = List<Gap>()
  for day in leave.span.first..leave.span.last + 1 {
    invariant every gap in gaps { gap.day < day and falls_short(team, booked, leave, gap.day) }
    invariant every gap in gaps { gap.was_short == not can_be_staffed(team, booked, gap.day) }
    invariant every at in 1..gaps.size { gaps[at - 1].day < gaps[at].day }
    invariant every past: Day {
      if past < day and falls_short(team, booked, leave, past) {
        any gap in gaps { gap.day == past }
      }
    }

    if not team.is_due_in(team.people[leave.person], day) { continue }
    Staffing { missing, scarce, .. } = staffing_on(team, after, day)
    if missing == 0 { continue }
    gaps.push(Gap { day, missing, scarce, was_short: staffing_on(team, booked, day).missing != 0 })
  }

  prove gaps.is_empty() == every day: Day { not falls_short(team, booked, leave, day) }

  Assessment {
    gaps,
    cost: cost(team, booked, leave),
    left: allowance_left(team, booked, leave.person),
    covering: first_cover(team, leave),
  }
}

// Whether booking `leave` would make `other` unsafe.
pub fn would_block(team: Team, booked: [Leave], leave: Leave, other: Leave) -> Bool {
  require other.person < team.people.size
  claim result == (is_safe(team, booked, other) and not is_safe(team, booked + [leave], other))

  // Most pairs of requests have nothing to do with each other, and need no matching.
  if leave.person != other.person and not leave.span.overlaps(other.span) { return false }

  assess(team, booked, other).is_safe() and not assess(team, booked + [leave], other).is_safe()
}
