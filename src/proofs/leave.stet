part of leave

// A shift that describes a day has the same rosters as that day.
proof fn same_rosters(team: Team, booked: [Leave], day: Day, shift: Shift) {
  require shift.needs.size == team.roles.size and shift.is_in.size == team.people.size
  require every role in 0..team.roles.size { shift.needs[role] == team.needed(role, day) }
  require every at, person in team.people {
    shift.is_in[at] == (team.is_due_in(person, day) and not is_away(booked, at, day))
  }

  claim every roster: Roster {
    matching.is_allowed(team.people, shift, roster) == is_fair_roster(team, booked, day, roster)
  }

  claim every roster: Roster {
    matching.covers(team.people, shift, roster) == is_full_roster(team, booked, day, roster)
  }

  claim matching.can_be_covered(team.people, shift) == can_be_staffed(team, booked, day)
}

// The ordinary workdays in `from..end` that the leave's person doesn't have off yet.
pub spec fn days_added(team: Team, booked: [Leave], leave: Leave, from: Int, end: Int) -> Int {
  decreases end - from

  if end <= from { return 0 }
  day = end - 1
  is_added = is_ordinary_workday(team, leave.person, day) and not is_away(booked, leave.person, day)
  days_added(team, booked, leave, from, day) + Int(is_added)
}

pub proof fn used_grows_by_added(team: Team, booked: [Leave], leave: Leave, end: Int) {
  require end >= days.earliest
  decreases end - days.earliest
  claim days_used_before(team, booked + [leave], leave.person, end)
    == days_used_before(team, booked, leave.person, end)
      + days_added(team, booked, leave, leave.span.first, min(end, leave.span.last + 1))

  if end > days.earliest { used_grows_by_added(team, booked, leave, end - 1) }
}

// Whether a day can be staffed depends only on who is away from work that day.
pub proof fn only_absences_matter(team: Team, one: [Leave], other: [Leave], day: Day) {
  require every at, person in team.people {
    if team.is_due_in(person, day) { is_away(one, at, day) == is_away(other, at, day) }
  }

  claim can_be_staffed(team, one, day) == can_be_staffed(team, other, day)

  prove every roster: Roster {
    is_full_roster(team, one, day, roster) == is_full_roster(team, other, day, roster)
  }
}

proof fn only_own_leave_is_charged(team: Team, one: [Leave], other: [Leave], person: Int) {
  require every day in days.earliest..=days.latest {
    is_away(one, person, day) == is_away(other, person, day)
  }

  claim days_used(team, one, person) == days_used(team, other, person)
}

proof fn unrelated_leave_changes_nothing(team: Team, booked: [Leave], leave: Leave, other: Leave) {
  require leave.person != other.person and not leave.span.overlaps(other.span)
  claim is_safe(team, booked, other) == is_safe(team, booked + [leave], other)

  only_own_leave_is_charged(team, booked, booked + [leave], other.person)
  only_own_leave_is_charged(team, booked + [other], booked + [leave] + [other], other.person)
  prove every day: Day {
    falls_short(team, booked, other, day) == falls_short(team, booked + [leave], other, day)
  } by {
    if other.span.has(day) {
      only_absences_matter(team, booked + [other], booked + [leave] + [other], day)
    }
  }
}

proof fn less_leave_is_easier_to_staff(team: Team, more: [Leave], less: [Leave], day: Day) {
  require every one in less { more.has(one) }
  claim if can_be_staffed(team, more, day) { can_be_staffed(team, less, day) }

  prove every roster: Roster {
    if is_full_roster(team, more, day, roster) { is_full_roster(team, less, day, roster) }
  }
}

proof fn less_leave_uses_less(team: Team, more: [Leave], less: [Leave], person: Int) {
  require every one in less { more.has(one) }
  claim days_used(team, less, person) <= days_used(team, more, person)
}

pub proof fn less_leave_does_no_harm(team: Team, before: [Leave], after: [Leave]) {
  require every one in after { before.has(one) }
  claim does_no_harm(team, before, after)

  prove every day: Day {
    if can_be_staffed(team, before, day) { can_be_staffed(team, after, day) }
  } by {
    less_leave_is_easier_to_staff(team, before, after, day)
  }

  prove every at in 0..team.people.size {
    days_used(team, after, at) <= days_used(team, before, at)
  } by {
    less_leave_uses_less(team, before, after, at)
  }
}

pub proof fn safe_leave_does_no_harm(team: Team, before: [Leave], leave: Leave, after: [Leave]) {
  require is_safe(team, before, leave)
  require every one in after { one == leave or before.has(one) }
  claim does_no_harm(team, before, after)

  less_leave_does_no_harm(team, before + [leave], after)
  prove every day: Day {
    if can_be_staffed(team, before, day) { can_be_staffed(team, before + [leave], day) }
  } by {
    prove not falls_short(team, before, leave, day)
    if not (leave.span.has(day) and team.is_due_in(team.people[leave.person], day)) {
      only_absences_matter(team, before, before + [leave], day)
    }
  }

  prove every at, person in team.people {
    days_used(team, before + [leave], at) <= max(person.allowance, days_used(team, before, at))
  } by {
    if at != leave.person {
      only_own_leave_is_charged(team, before, before + [leave], at)
    }
  }
}
