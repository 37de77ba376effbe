// Why cancelling cover can hurt only the requests on its days, and its people's.
part of cover

proof fn the_rest_is_unchanged(before: Team, booked: [Leave], cancelled: [Cover], after: Team) {
  require before.is_without(cancelled, after)
  claim every day: Day {
    if not cancelled.any(cover => cover.day == day) {
      leave.can_be_staffed(after, booked, day) == leave.can_be_staffed(before, booked, day)
    }
  }

  claim every person in 0..before.people.size {
    if not cancelled.any(cover => cover.person == person) {
      after.full_allowance(person) == before.full_allowance(person)
    }
  }
}

proof fn other_leave_stays_safe(
  before: Team,
  booked: [Leave],
  own: Leave,
  cancelled: [Cover],
  after: Team,
) {
  require before.is_without(cancelled, after)
  require every cover in cancelled { own.person != cover.person and not own.span.has(cover.day) }
  claim if leave.is_safe(before, booked, own) { leave.is_safe(after, booked, own) }

  the_rest_is_unchanged(before, booked + [own], cancelled, after)

  // The prover finds this by itself, but only slowly.
  prove every day: Day {
    if leave.falls_short(after, booked, own, day) { leave.falls_short(before, booked, own, day) }
  } by {
    other_day_stays_staffed(before, booked, own, cancelled, after, day)
  }
}

proof fn other_day_stays_staffed(
  before: Team,
  booked: [Leave],
  own: Leave,
  cancelled: [Cover],
  after: Team,
  day: Day,
) {
  require before.is_without(cancelled, after)
  require every cover in cancelled { not own.span.has(cover.day) }
  claim if leave.falls_short(after, booked, own, day) {
    leave.falls_short(before, booked, own, day)
  }

  // No day of this leave loses any cover, so each has the same rosters as before.
  the_rest_is_unchanged(before, booked + [own], cancelled, after)
}

proof fn nothing_else_gets_worse(requests: Queue, cancelled: [Cover], after: Team, entry: Entry) {
  require requests.team.is_without(cancelled, after)
    and entry.request.leave.person < after.people.size
  claim if is_worse_off(requests, after, entry) { is_hurt(requests, cancelled, after, entry) }

  if entry.booking() is some(own) {
    the_rest_is_unchanged(requests.team, requests.booked() + [own], cancelled, after)
  }
}
