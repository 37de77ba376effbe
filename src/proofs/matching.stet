// Why a search that fails shows that no roster at all could fill every role. The roles that it
// tried need more people between them than have any of those skills (Hall's condition).
part of matching

spec fn is_among(held: Role?, group: [Bool]) -> Bool {
  held is some(role) and role < group.size and group[role]
}

// Everyone who could take `role` already has a role in the group.
spec fn is_exhausted(
  people: [Person],
  shift: Shift,
  roster: [Role?],
  group: [Bool],
  role: Int,
) -> Bool {
  roster.size == people.size and shift.is_in.size == people.size and every at in 0..people.size {
    if shift.is_in[at] and (any skill in people[at].skills { skill == role }) {
      is_among(roster[at], group)
    }
  }
}

// The number of people in the group's roles, among the roles below `end`.
spec fn group_count(roster: [Role?], group: [Bool], end: Int) -> Int {
  roster.count(held => held is some(role) and role < end and is_among(held, group))
}

proof fn count_one_more_role(roster: [Role?], group: [Bool], role: Int) {
  require 0 <= role < group.size
  claim group_count(roster, group, role + 1)
    == group_count(roster, group, role) + if group[role] { head_count(roster, role) } else { 0 }
}

// Counted role by role, a roster that fills every role has more people in the group.
proof fn more_by_role(ours: [Role?], theirs: [Role?], group: [Bool], short: Int, end: Int) {
  require 0 <= end <= group.size and 0 <= short < group.size and group[short]
  require every role in 0..group.size { head_count(ours, role) <= head_count(theirs, role) }
  require head_count(ours, short) < head_count(theirs, short)
  claim group_count(ours, group, end) + Int(short < end) <= group_count(theirs, group, end)

  if end > 0 {
    more_by_role(ours, theirs, group, short, end - 1)

    // Our roster's count grows by its people in that role.
    count_one_more_role(ours, group, end - 1)

    // So does theirs.
    count_one_more_role(theirs, group, end - 1)
  }
}

// Counted person by person, it can't have more.
proof fn no_more_by_person(ours: [Role?], theirs: [Role?], group: [Bool]) {
  require ours.size == theirs.size
  require every at in 0..ours.size {
    if is_among(theirs[at], group) { is_among(ours[at], group) }
  }

  claim group_count(theirs, group, group.size) <= group_count(ours, group, group.size)

  if ours.size > 0 {
    no_more_by_person(ours[..ours.size - 1], theirs[..ours.size - 1], group)
  }
}

proof fn a_dead_end_is_final(
  people: [Person],
  shift: Shift,
  roster: [Role?],
  group: [Bool],
  short: Int,
) {
  require group.size == shift.needs.size and 0 <= short < group.size and group[short]
  require every role in 0..group.size { head_count(roster, role) <= shift.needs[role] }
  require head_count(roster, short) < shift.needs[short]
  require every role in 0..group.size {
    if group[role] { is_exhausted(people, shift, roster, group, role) }
  }

  claim not can_fill_every_role(people, shift)

  prove every other: Roster { not fills_every_role(people, shift, other) } by {
    if fills_every_role(people, shift, other) {
      more_by_role(roster, other, group, short, group.size)

      // The two ways of counting contradict each other, so there's no such roster.
      no_more_by_person(roster, other, group)
    }
  }
}
