part of leave

// The ordinary workdays in `from..end` that the leave's person doesn't have off yet.
pub spec fn days_added(team: Team, booked: [Leave], leave: Leave, from: Int, end: Int) -> Int {
  decreases end - from

  if end <= from { return 0 }
  day = end - 1
  is_added = is_ordinary_workday(team, leave.person, day) and not is_away(booked, leave.person, day)
  days_added(team, booked, leave, from, day) + Int(is_added)
}

pub proof fn used_grows_by_added(team: Team, booked: [Leave], leave: Leave, end: Int) {
  require end >= days.earliest
  decreases end - days.earliest
  claim days_used_before(team, booked + [leave], leave.person, end)
    == days_used_before(team, booked, leave.person, end)
      + days_added(team, booked, leave, leave.span.first, min(end, leave.span.last + 1))

  if end > days.earliest { used_grows_by_added(team, booked, leave, end - 1) }
}

pub proof fn less_leave_does_no_harm(team: Team, before: [Leave], after: [Leave]) {
  require every one in after { before.has(one) }
  claim does_no_harm(team, before, after)
}

pub proof fn safe_leave_does_no_harm(team: Team, before: [Leave], leave: Leave, after: [Leave]) {
  require is_safe(team, before, leave)
  require every one in after { one == leave or before.has(one) }
  claim does_no_harm(team, before, after)

  less_leave_does_no_harm(team, before + [leave], after)
}
