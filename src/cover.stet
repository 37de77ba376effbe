// Finds who could cover a short day, and what cancelling cover would do.
part proofs/cover

import ./days { Day }
import ./leave { Gap, Leave }
import ./queue { Entry, Queue }
import ./team { Cover, Person, Team }

// Someone who could cover a short day, or none if nobody could.
pub data Choice { gap: Gap, person: Size? }

// The choices for each of these days in turn. Whoever has earned the fewest days comes first.
pub fn choices(requests: Queue, gaps: [Gap]) -> List<Choice> {
  earned =
    List.filled_by(requests.team.people.size, person => requests.team.cover_days(person).size)
  gaps.flat_map(gap => {
    people = helpers(requests, gap).sorted_by(person => earned[person])
    if people.is_empty() {
      [Choice { gap, person: none }]
    } else {
      people.map(person => Choice { gap, person })
    }
  })
}

fn helpers(requests: Queue, gap: Gap) -> List<Size> {
  claim every at, person in requests.team.people {
    result.has(at)
      == (would_help(person, gap) and requests.is_free_for(Cover { day: gap.day, person: at }))
  }

  var found = List<Size>()
  for at, person in requests.team.people {
    if would_help(person, gap) and requests.can_book(Cover { day: gap.day, person: at }) {
      found.push(at)
    }
  }

  found
}

// Moving the others around can put the gap in any of the scarce roles, and in no other.
fn would_help(person: Person, gap: Gap) -> Bool { person.skills.any(role => gap.scarce.has(role)) }

// Whether its day can be staffed without it, counting only the leave that's booked.
pub fn is_spare(requests: Queue, cover: Cover) -> Bool {
  claim result == leave.can_be_staffed(requests.team.without([cover]), requests.booked(), cover.day)

  leave.staffing_on(requests.team.without([cover]), requests.booked(), cover.day).missing == 0
}

// What the list of cover says of each day.
pub table Mark | word: Str {
  lapsed       | "lapsed"
  spare        | "spare"
  needed       | ""
}

pub fn mark(requests: Queue, cover: Cover) -> Mark {
  claim (result is :lapsed) == not requests.team.is_live(cover)
  claim (result is :spare) == (requests.team.is_live(cover) and is_spare(requests, cover))

  if requests.team.is_lapsed(cover) {
    :lapsed
  } else if is_spare(requests, cover) {
    :spare
  } else {
    :needed
  }
}

// The cover that's marked spare, in the list's order.
pub fn all_spare(requests: Queue) -> List<Cover> {
  claim every cover: Cover {
    result.has(cover) == (requests.team.cover.has(cover) and mark(requests, cover) is :spare)
  }

  requests.team.sorted_cover().filter(cover => mark(requests, cover) is :spare)
}

// With some cover gone, no day has become short, and nobody has lost a day that their booked leave
// uses.
pub spec fn is_harmless(before: Team, after: Team, booked: [Leave]) -> Bool {
  (every day: Day {
    if leave.can_be_staffed(before, booked, day) { leave.can_be_staffed(after, booked, day) }
  })
    and every person in 0..before.people.size {
      after.full_allowance(person)
        >= min(before.full_allowance(person), leave.days_used(after, booked, person))
    }
}

// A team that has lost this cover is short on its day, or has its person over their allowance.
spec fn is_missed(after: Team, booked: [Leave], cover: Cover) -> Bool {
  not leave.can_be_staffed(after, booked, cover.day)
    or leave.days_used(after, booked, cover.person) > after.full_allowance(cover.person)
}

// The spare cover that can all be cancelled together, and the rest of it.
pub data Split { going: List<Cover>, kept: List<Cover> }

// Each day is spare by itself, but may be needed once those before it in the list have gone.
pub fn split_spare(requests: Queue) -> Split {
  claim every cover: Cover {
    all_spare(requests).has(cover) == (result.going.has(cover) or result.kept.has(cover))
  }

  claim is_harmless(requests.team, requests.team.without(result.going), requests.booked())

  // Nothing is kept that could go too.
  claim every cover in result.kept {
    is_missed(requests.team.without(result.going).without([cover]), requests.booked(), cover)
  }

  booked = requests.booked()
  var rest = copy requests.team, split = Split { going: [], kept: [] }
  for cover in all_spare(requests) {
    invariant requests.team.is_without(split.going, rest)
    invariant is_harmless(requests.team, rest, booked)
    invariant every one in split.kept { is_missed(rest.without([one]), booked, one) }

    after = rest.without([cover])
    if leave.staffing_on(after, booked, cover.day).missing != 0
        or leave.allowance_left(after, booked, cover.person) < 0 {
      split.kept.push(cover)
    } else {
      proof one_more_is_gone(requests.team, split.going, rest, cover, after)
      proof one_more_is_harmless(requests.team, split.going, rest, booked, cover, after)
      prove every one in split.kept { is_missed(after.without([one]), booked, one) } by {
        it_is_still_missed(rest, booked, cover, after, one)
      }

      split.going.push(cover)
      rest = after
    }
  }

  split
}

// Booked leave would be short on these days, over the coverer's allowance or both, and a waiting
// request would stop being safe.
pub type Harm = short(List<Day>) | over | short_and_over(List<Day>) | not_safe

// `at` is a position in `Queue.entries`.
pub data Hurt { at: Size, harm: Harm }

// `after` is the team without that cover.
pub spec fn is_hurt(requests: Queue, cancelled: [Cover], after: Team, entry: Entry) -> Bool {
  booked = requests.booked()
  if entry.booking() is some(granted) {
    any cover in cancelled {
      leave.falls_short(after, booked, granted, cover.day)
        or (granted.person == cover.person
          and leave.days_used(after, booked, cover.person) > after.full_allowance(cover.person))
    }
  } else {
    entry.status is :waiting
      and leave.is_safe(requests.team, booked, entry.request.leave)
      and not leave.is_safe(after, booked, entry.request.leave)
  }
}

// Something goes wrong for the request, on any day and whoever's it is, that was right before.
pub spec fn is_worse_off(requests: Queue, after: Team, entry: Entry) -> Bool {
  own = entry.asked_or_booked() else return false
  (before, booked) = (requests.team, requests.booked())
  if entry.status is :waiting {
    leave.is_safe(before, booked, own) and not leave.is_safe(after, booked, own)
  } else {
    (any day: Day {
      leave.falls_short(after, booked, own, day) and not leave.falls_short(before, booked, own, day)
    })
      or (leave.days_used(after, booked, own.person) > after.full_allowance(own.person)
        and leave.days_used(before, booked, own.person) <= before.full_allowance(own.person))
  }
}

// The requests to name before all this cover is cancelled at once, oldest first. That can hurt a
// request that no one day of it would.
pub fn hurt_by_cancelling(requests: Queue, cancelled: [Cover]) -> List<Hurt> {
  claim every at, entry in requests.entries {
    result.any(hurt => hurt.at == at)
      == is_hurt(requests, cancelled, requests.team.without(cancelled), entry)
  }

  claim every at, entry in requests.entries {
    if is_worse_off(requests, requests.team.without(cancelled), entry) {
      result.any(hurt => hurt.at == at)
    }
  }

  after = requests.team.without(cancelled)
  booked = requests.booked()
  var found = List<Hurt>()
  for at, entry in requests.entries {
    invariant every hurt in found { hurt.at < at }
    invariant every done in 0..at {
      found.any(hurt => hurt.at == done)
        == is_hurt(requests, cancelled, after, requests.entries[done])
    }

    if harm_to(requests, booked, cancelled, after, entry) is some(harm) {
      found.push(Hurt { at, harm })
    }
  }

  prove every entry in requests.entries {
    if is_worse_off(requests, after, entry) { is_hurt(requests, cancelled, after, entry) }
  } by {
    nothing_else_gets_worse(requests, cancelled, after, entry)
  }

  found
}

fn harm_to(
  requests: Queue,
  booked: [Leave],
  cancelled: [Cover],
  after: Team,
  entry: Entry,
) -> Harm? {
  proved require booked == requests.booked() and requests.team.is_without(cancelled, after)
  proved require entry.request.leave.person < after.people.size
  claim (result is not none) == is_hurt(requests, cancelled, after, entry)

  own = try entry.asked_or_booked()
  is_coverer = cancelled.any(cover => cover.person == own.person)

  // Most requests have nothing to do with it, and need no matching.
  if not is_coverer and not cancelled.any(cover => own.span.has(cover.day)) {
    proof other_leave_stays_safe(requests.team, booked, own, cancelled, after)
    return none
  }

  assessment = leave.assess(after, booked, own)
  if entry.status is :waiting {
    is_spoiled = not assessment.is_safe() and leave.assess(requests.team, booked, own).is_safe()
    prove is_spoiled == is_hurt(requests, cancelled, after, entry)
    return if is_spoiled { :not_safe } else { none }
  }

  short =
    assessment.gaps.map(gap => gap.day).filter(day => cancelled.any(cover => cover.day == day))
  harm_to_booked(short, is_over: is_coverer and assessment.days_over() > 0)
}

fn harm_to_booked(take short: List<Day>, is_over: Bool) -> Harm? {
  match (not short.is_empty(), is_over) {
    (true, true) => :short_and_over(short)
    (true, false) => :short(short)
    (false, true) => :over
    (false, false) => none
  }
}
