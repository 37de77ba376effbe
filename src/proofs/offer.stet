// Why the best run in a list of kinds is the longest safe part of the request that it describes.
part of offer

spec fn gained_before(kinds: [Kind], end: Int) -> Int {
  if 0 <= end <= kinds.size { kinds[..end].count(kind => kind is :free | :charged) } else { 0 }
}

spec fn charged_before(kinds: [Kind], end: Int) -> Int {
  if 0 <= end <= kinds.size { kinds[..end].count(kind => kind is :charged) } else { 0 }
}

spec fn gained(kinds: [Kind], from: Int, end: Int) -> Int {
  gained_before(kinds, end) - gained_before(kinds, from)
}

spec fn charged(kinds: [Kind], from: Int, end: Int) -> Int {
  charged_before(kinds, end) - charged_before(kinds, from)
}

spec fn is_workable(kinds: [Kind], budget: Int, from: Int, end: Int) -> Bool {
  0 <= from <= end <= kinds.size
    and charged(kinds, from, end) <= budget
    and every at in from..end { kinds[at] is not :barred }
}

// Starting the window earlier would gain nothing.
spec fn is_widest(kinds: [Kind], budget: Int, from: Int, end: Int) -> Bool {
  every start in 0..from {
    if is_workable(kinds, budget, start, end) { gained(kinds, start, from) == 0 }
  }
}

spec fn is_trimmed(kinds: [Kind], from: Int, end: Int) -> Bool {
  if 0 <= from < end <= kinds.size { kinds[from] is not :idle and kinds[end - 1] is not :idle }
}

// Every run that ends sooner gains less.
spec fn is_earliest(kinds: [Kind], budget: Int, from: Int, end: Int) -> Bool {
  every sooner in 0..end {
    every start in 0..=sooner {
      if is_workable(kinds, budget, start, sooner) {
        gained(kinds, start, sooner) < gained(kinds, from, end)
      }
    }
  }
}

spec fn describes(team: Team, booked: [Leave], asked: Leave, day: Int, kind: Kind) -> Bool {
  days.earliest <= day <= days.latest
    and (kind is :barred)
      == (leave.falls_short(team, booked, asked, day)
        or any cover in team.cover { cover.person == asked.person and cover.day == day })
    and if kind is not :barred {
      (kind is not :idle) == is_at_work(team, booked, asked.person, day)
        and (kind is :charged)
          == (leave.is_ordinary_workday(team, asked.person, day)
            and not leave.is_away(booked, asked.person, day))
    }
}

// A part of the request is safe just when its run is workable, and then they're equally long.
spec fn is_mirrored(
  team: Team,
  booked: [Leave],
  asked: Leave,
  kinds: [Kind],
  budget: Int,
  part: Span,
) -> Bool {
  from = part.first - asked.span.first
  end = part.last + 1 - asked.span.first
  is_safe_part(team, booked, asked, part) == is_workable(kinds, budget, from, end)
    and if is_workable(kinds, budget, from, end) {
      length(team, booked, asked, part) == gained(kinds, from, end)
    }
}

proof fn counts_agree(
  team: Team,
  booked: [Leave],
  asked: Leave,
  kinds: [Kind],
  part: Leave,
  from: Int,
  end: Int,
) {
  require 0 <= from <= end <= kinds.size and part.person == asked.person
  require every at in from..end {
    kinds[at] is not :barred and describes(team, booked, asked, asked.span.first + at, kinds[at])
  }

  decreases end - from
  claim gained(kinds, from, end)
    == days_gained(team, booked, asked.person, asked.span.first + from, asked.span.first + end)
  claim charged(kinds, from, end)
    == leave.days_added(team, booked, part, asked.span.first + from, asked.span.first + end)

  if end > from {
    counts_agree(team, booked, asked, kinds, part, from, end - 1)
  }
}

proof fn parts_are_runs(
  team: Team,
  booked: [Leave],
  asked: Leave,
  kinds: [Kind],
  budget: Int,
  part: Span,
) {
  require asked.person < team.people.size and kinds.size == asked.span.last - asked.span.first + 1
  require every at, kind in kinds { describes(team, booked, asked, asked.span.first + at, kind) }
  require budget
    == max(team.full_allowance(asked.person) - leave.days_used(team, booked, asked.person), 0)
  claim is_mirrored(team, booked, asked, kinds, budget, part)

  from = part.first - asked.span.first
  end = part.last + 1 - asked.span.first
  shorter = Leave { person: asked.person, span: part }
  if 0 <= from and end <= kinds.size {
    if every at in from..end { kinds[at] is not :barred } {
      counts_agree(team, booked, asked, kinds, shorter, from, end)
      leave.used_grows_by_added(team, booked, shorter, days.latest + 1)
    }
  }
}

// So the part that's booked is the one that was shown, though each is worked out separately.
pub proof fn only_one_is_longest(
  team: Team,
  booked: [Leave],
  asked: Leave,
  one: Span?,
  other: Span,
) {
  require is_longest_part(team, booked, asked, one) and is_longest_part(team, booked, asked, other)
  claim one == other

  if one is some(part) and part.last == other.last and part.first != other.first {
    (sooner, later) = (min(part.first, other.first), max(part.first, other.first))
    an_earlier_start_gains_more(team, booked, asked.person, sooner, later, part.last + 1)
  }
}

proof fn an_earlier_start_gains_more(
  team: Team,
  booked: [Leave],
  person: Int,
  sooner: Int,
  later: Int,
  end: Int,
) {
  require sooner < later <= end and is_at_work(team, booked, person, sooner)
  decreases end - sooner
  claim days_gained(team, booked, person, sooner, end)
    > days_gained(team, booked, person, later, end)

  if end > later {
    an_earlier_start_gains_more(team, booked, person, sooner, later, end - 1)
  }
}
