// Why cancelling cover can hurt only the requests on its days, and its people's.
part of cover

proof fn the_rest_is_unchanged(before: Team, booked: [Leave], cancelled: [Cover], after: Team) {
  require before.is_without(cancelled, after)
  claim every day: Day {
    if not cancelled.any(cover => cover.day == day) {
      leave.can_be_staffed(after, booked, day) == leave.can_be_staffed(before, booked, day)
    }
  }

  claim every person in 0..before.people.size {
    if not cancelled.any(cover => cover.person == person) {
      after.full_allowance(person) == before.full_allowance(person)
    }
  }
}

proof fn other_leave_stays_safe(
  before: Team,
  booked: [Leave],
  own: Leave,
  cancelled: [Cover],
  after: Team,
) {
  require before.is_without(cancelled, after)
  require every cover in cancelled { own.person != cover.person and not own.span.has(cover.day) }
  claim if leave.is_safe(before, booked, own) { leave.is_safe(after, booked, own) }

  the_rest_is_unchanged(before, booked + [own], cancelled, after)

  // The prover finds this by itself, but only slowly.
  prove every day: Day {
    if leave.falls_short(after, booked, own, day) { leave.falls_short(before, booked, own, day) }
  } by {
    other_day_stays_staffed(before, booked, own, cancelled, after, day)
  }
}

proof fn other_day_stays_staffed(
  before: Team,
  booked: [Leave],
  own: Leave,
  cancelled: [Cover],
  after: Team,
  day: Day,
) {
  require before.is_without(cancelled, after)
  require every cover in cancelled { not own.span.has(cover.day) }
  claim if leave.falls_short(after, booked, own, day) {
    leave.falls_short(before, booked, own, day)
  }

  // No day of this leave loses any cover, so each has the same rosters as before.
  the_rest_is_unchanged(before, booked + [own], cancelled, after)
}

proof fn nothing_else_gets_worse(requests: Queue, cancelled: [Cover], after: Team, entry: Entry) {
  require requests.team.is_without(cancelled, after)
    and entry.request.leave.person < after.people.size
  claim if is_worse_off(requests, after, entry) { is_hurt(requests, cancelled, after, entry) }

  if entry.booking() is some(own) {
    the_rest_is_unchanged(requests.team, requests.booked() + [own], cancelled, after)
  }
}

spec fn left_of(all: [Cover], gone: [Cover]) -> [Cover] { all.filter(cover => not gone.has(cover)) }

proof fn removals_add_up(all: [Cover], first: [Cover], second: [Cover]) {
  claim left_of(left_of(all, first), second) == left_of(all, first + second)
  claim left_of(left_of(all, second), first) == left_of(all, first + second)

  if all.size > 0 { removals_add_up(all[..all.size - 1], first, second) }
}

proof fn one_more_is_gone(first: Team, gone: [Cover], before: Team, cover: Cover, after: Team) {
  require first.is_without(gone, before) and before.is_without([cover], after)
  claim first.is_without(gone + [cover], after)

  removals_add_up(first.cover, gone, [cover])
}

proof fn one_more_is_harmless(
  first: Team,
  gone: [Cover],
  before: Team,
  booked: [Leave],
  cover: Cover,
  after: Team,
) {
  require first.is_without(gone, before) and before.is_without([cover], after)
  require is_harmless(first, before, booked) and not is_missed(after, booked, cover)
  claim is_harmless(first, after, booked)

  the_rest_is_unchanged(before, booked, [cover], after)
  prove every day: Day {
    if leave.can_be_staffed(before, booked, day) { leave.can_be_staffed(after, booked, day) }
  } by {
    day_stays_staffed(before, booked, cover, after, day)
  }
}

proof fn day_stays_staffed(before: Team, booked: [Leave], cover: Cover, after: Team, day: Day) {
  require before.is_without([cover], after) and leave.can_be_staffed(after, booked, cover.day)
  require leave.can_be_staffed(before, booked, day)
  claim leave.can_be_staffed(after, booked, day)

  if day != cover.day { the_rest_is_unchanged(before, booked, [cover], after) }
}

proof fn less_cover_is_no_better(
  before: Team,
  booked: [Leave],
  gone: [Cover],
  after: Team,
  one: Cover,
) {
  require before.is_without(gone, after)
  claim if leave.can_be_staffed(after, booked, one.day) {
    leave.can_be_staffed(before, booked, one.day)
  }

  claim after.full_allowance(one.person) <= before.full_allowance(one.person)
  claim leave.days_used(after, booked, one.person) == leave.days_used(before, booked, one.person)
}

proof fn it_is_still_missed(before: Team, booked: [Leave], gone: Cover, after: Team, kept: Cover) {
  require before.is_without([gone], after) and is_missed(before.without([kept]), booked, kept)
  claim is_missed(after.without([kept]), booked, kept)

  removals_add_up(before.cover, [gone], [kept])
  less_cover_is_no_better(before.without([kept]), booked, [gone], after.without([kept]), kept)
}
