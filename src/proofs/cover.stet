// Why cancelling cover can hurt only the requests on its day, and its person's.
part of cover

proof fn the_rest_is_unchanged(before: Team, booked: [Leave], cover: Cover, after: Team) {
  require before.is_without(cover, after)
  claim every day: days.Day {
    if day != cover.day {
      leave.can_be_staffed(after, booked, day) == leave.can_be_staffed(before, booked, day)
    }
  }

  claim every person in 0..before.people.size {
    if person != cover.person {
      after.full_allowance(person) == before.full_allowance(person)
    }
  }
}

proof fn other_leave_stays_safe(
  before: Team,
  booked: [Leave],
  own: Leave,
  cover: Cover,
  after: Team,
) {
  require before.is_without(cover, after)
    and own.person != cover.person
    and not own.span.has(cover.day)
  claim if leave.is_safe(before, booked, own) { leave.is_safe(after, booked, own) }

  the_rest_is_unchanged(before, booked + [own], cover, after)
}

proof fn nothing_else_gets_worse(requests: Queue, cover: Cover, after: Team, entry: Entry) {
  require requests.team.is_without(cover, after) and entry.request.leave.person < after.people.size
  claim if is_worse_off(requests, after, entry) { is_hurt(requests, cover, after, entry) }

  if entry.booking() is some(own) {
    the_rest_is_unchanged(requests.team, requests.booked() + [own], cover, after)
  }
}
