// Finds the longest part of a request that would be safe.
part proofs/offer

import ./days { Day, Span }
import ./leave { Leave }
import ./team { Cover, Team }

// What one day of a request means. A `barred` day would fall short, or has the person's cover.
// `idle` is a day that they have off anyway, and `free` is a holiday on which they'd have worked.
type Kind = barred | idle | free | charged

// The days in `from..end` on which someone would be at work, given the leave that's booked.
pub spec fn days_gained(team: Team, booked: [Leave], person: Int, from: Int, end: Int) -> Int {
  range_list(from, end).count(day => is_at_work(team, booked, person, day))
}

pub spec fn is_at_work(team: Team, booked: [Leave], person: Int, day: Int) -> Bool {
  0 <= person < team.people.size
    and days.earliest <= day <= days.latest
    and team.is_due_in(team.people[person], day)
    and not leave.is_away(booked, person, day)
}

pub spec fn is_safe_part(team: Team, booked: [Leave], asked: Leave, part: Span) -> Bool {
  asked.span.first <= part.first
    and part.last <= asked.span.last
    and leave.is_safe(team, booked, Leave { person: asked.person, span: part })
}

// How many days off work a part of a request gives.
pub spec fn length(team: Team, booked: [Leave], asked: Leave, part: Span?) -> Int {
  span = part else return 0
  days_gained(team, booked, asked.person, span.first, span.last + 1)
}

// `found` is the safe run of days that gives the most days off work, or none if no safe run gives
// any. It begins and ends on such a day, and the earliest wins a tie.
pub spec fn is_longest_part(team: Team, booked: [Leave], asked: Leave, found: Span?) -> Bool {
  longest = length(team, booked, asked, found)
  (if found is some(part) {
    is_safe_part(team, booked, asked, part)
      and longest > 0
      and is_at_work(team, booked, asked.person, part.first)
      and is_at_work(team, booked, asked.person, part.last)
  })
    and every other: Span {
      if is_safe_part(team, booked, asked, other) {
        length(team, booked, asked, other) <= longest
          and if found is some(part) and other.last < part.last {
            length(team, booked, asked, other) < longest
          }
      }
    }
}

pub fn longest_part(team: Team, booked: [Leave], asked: Leave) -> Span? {
  require asked.person < team.people.size
  claim is_longest_part(team, booked, asked, result)

  first = asked.span.first
  kinds =
    List.filled_by(asked.span.last - first + 1, at => kind_of(team, booked, asked, first + at))
  budget = max(leave.allowance_left(team, booked, asked.person), 0)
  (from, end) = longest_run(kinds, budget)
  prove every part: Span { is_mirrored(team, booked, asked, kinds, budget, part) } by {
    parts_are_runs(team, booked, asked, kinds, budget, part)
  }

  if from == end { none } else { Span { first: first + from, last: first + end - 1 } }
}

fn kind_of(team: Team, booked: [Leave], asked: Leave, day: Day) -> Kind {
  require asked.person < team.people.size and asked.span.has(day)
  claim describes(team, booked, asked, day, result)

  person = team.people[asked.person]
  if team.cover.has(Cover { day, person: asked.person }) { return :barred }
  if not team.is_due_in(person, day) { return :idle }
  if leave.staffing_on(team, booked + [asked], day).missing != 0 { return :barred }
  if leave.is_on_leave(booked, asked.person, day) { return :idle }
  if team.uses_allowance(person, day) { :charged } else { :free }
}

// Slides a window along the days, and returns the start and the end of the best one.
fn longest_run(kinds: [Kind], budget: Int) -> (Size, Size) {
  require budget >= 0
  claim is_workable(kinds, budget, result.0, result.1)
  claim result.0 == result.1 or gained(kinds, result.0, result.1) > 0
  claim is_trimmed(kinds, result.0, result.1) and is_earliest(kinds, budget, result.0, result.1)
  claim every end in 0..=kinds.size {
    every from in 0..=end {
      if is_workable(kinds, budget, from, end) {
        gained(kinds, from, end) <= gained(kinds, result.0, result.1)
      }
    }
  }

  var best: (Size, Size) = (0, 0), best_gain = 0
  var from: Size = 0, gain = 0, cost = 0
  for at, kind in kinds {
    invariant from <= at and is_workable(kinds, budget, from, at)
    invariant gain == gained(kinds, from, at) and cost == charged(kinds, from, at)
    invariant is_widest(kinds, budget, from, at)
    invariant is_workable(kinds, budget, best.0, best.1)
      and best_gain == gained(kinds, best.0, best.1)
    invariant best.0 == best.1 or best_gain > 0
    invariant is_trimmed(kinds, best.0, best.1) and is_earliest(kinds, budget, best.0, best.1)
    invariant every end in 0..=at {
      every start in 0..=end {
        if is_workable(kinds, budget, start, end) { gained(kinds, start, end) <= best_gain }
      }
    }

    if kind is :barred {
      (from, gain, cost) = (at + 1, 0, 0)
      continue
    }

    if kind is not :idle { gain += 1 }
    if kind is :charged { cost += 1 }
    while from <= at and (cost > budget or kinds[from] is :idle) {
      invariant from <= at + 1 and every inside in from..at + 1 { kinds[inside] is not :barred }
      invariant gain == gained(kinds, from, at + 1) and cost == charged(kinds, from, at + 1)
      invariant is_widest(kinds, budget, from, at + 1)

      if kinds[from] is not :idle { gain -= 1 }
      if kinds[from] is :charged { cost -= 1 }
      from += 1
    }

    if gain > best_gain { (best, best_gain) = ((from, at + 1), gain) }
  }

  best
}
