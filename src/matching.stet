// Matches the people who are in on one day to the roles that it needs.
part proofs/matching

import ./team { Person, Role }

// How many people each role needs, and whether each person is at work.
pub data Shift { needs: List<Size>, is_in: List<Bool> }

// Each person's role. There's room for only one, so nobody can fill two.
pub type Roster = List<Role?>

// `roster` fills as many places as any could, and leaves `missing` empty. By moving people around,
// a gap could be put in any of the `scarce` roles.
pub data Staffing { roster: Roster, missing: Int, scarce: List<Role> }

// Everyone who has a role is at work and has the skill for it.
pub spec fn is_allowed(people: [Person], shift: Shift, roster: [Role?]) -> Bool {
  roster.size == people.size and shift.is_in.size == people.size and every at in 0..people.size {
    if roster[at] is some(role) {
      role < shift.needs.size and shift.is_in[at] and people[at].skills.has(role)
    }
  }
}

pub spec fn head_count(roster: [Role?], role: Int) -> Int {
  roster.count(held => held is some(other) and other == role)
}

pub spec fn fills_every_role(people: [Person], shift: Shift, roster: [Role?]) -> Bool {
  is_allowed(people, shift, roster)
    and every role in 0..shift.needs.size { head_count(roster, role) >= shift.needs[role] }
}

pub spec fn can_fill_every_role(people: [Person], shift: Shift) -> Bool {
  any roster: Roster { fills_every_role(people, shift, roster) }
}

pub fn staff(people: [Person], shift: Shift) -> Staffing {
  require shift.is_in.size == people.size
  claim is_allowed(people, shift, result.roster)
  claim result.missing >= 0
  claim if result.missing == 0 { fills_every_role(people, shift, result.roster) }
  claim (result.missing == 0) == can_fill_every_role(people, shift)

  var roster: Roster = List.filled(people.size, none), missing = 0, scarce = List<Role>()
  for role, need in shift.needs {
    invariant is_allowed(people, shift, roster) and missing >= 0
    invariant every other in role..shift.needs.size { head_count(roster, other) == 0 }
    invariant every other in 0..role { head_count(roster, other) <= shift.needs[other] }
    invariant if missing == 0 {
      every other in 0..role { head_count(roster, other) == shift.needs[other] }
    } else {
      not can_fill_every_role(people, shift)
    }

    spec before = roster
    for filled in 0..need {
      invariant every other in 0..shift.needs.size {
        head_count(roster, other) == if other == role { filled } else { head_count(before, other) }
      }

      var is_tried = List.filled(shift.needs.size, false)
      if not add_one(people, shift, role, edit roster, edit is_tried) {
        proof a_dead_end_is_final(people, shift, roster, is_tried, role)
        missing += need - filled
        for other, was_tried in is_tried {
          if was_tried { scarce.push_unique(other) }
        }

        break
      }
    }
  }

  scarce.sort()
  Staffing { roster, missing, scarce }
}

// Puts one more person in `role`. If nobody is free, it takes someone from another role that can be
// refilled in the same way. `is_tried` marks the roles that this search has reached.
fn add_one(
  people: [Person],
  shift: Shift,
  role: Role,
  edit roster: Roster,
  edit is_tried: List<Bool>,
) -> Bool {
  proved require is_allowed(people, shift, roster)
  proved require is_tried.size == shift.needs.size and role < is_tried.size and not is_tried[role]
  claim is_allowed(people, shift, roster) and is_tried.size == shift.needs.size
  claim is_tried[role] and every other in 0..is_tried.size {
    if (old is_tried)[other] { is_tried[other] }
  }

  claim if result {
    every other in 0..is_tried.size {
      head_count(roster, other) == head_count(old roster, other) + Int(other == role)
    }
  } else {
    roster == old roster and every other in 0..is_tried.size {
      if is_tried[other] and not (old is_tried)[other] {
        is_exhausted(people, shift, roster, is_tried, other)
      }
    }
  }

  // The people whom the callers are about to move stay where they are.
  claim every at in 0..people.size {
    if (old roster)[at] is some(held) and (held == role or (old is_tried)[held]) {
      roster[at] == held
    }
  }

  is_tried[role] = true
  for at, person in people {
    invariant every seen in 0..at {
      if shift.is_in[seen] and people[seen].skills.has(role) { roster[seen] is not none }
    }

    if roster[at] is none and shift.is_in[at] and person.skills.has(role) {
      roster[at] = role
      return true
    }
  }

  for at, person in people {
    invariant roster == old roster and is_tried.size == shift.needs.size and is_tried[role]
    invariant every other in 0..is_tried.size {
      if (old is_tried)[other] { is_tried[other] }
    }

    invariant every other in 0..is_tried.size {
      if is_tried[other] and not (old is_tried)[other] and other != role {
        is_exhausted(people, shift, roster, is_tried, other)
      }
    }

    invariant every seen in 0..at {
      if shift.is_in[seen] and people[seen].skills.has(role) { is_among(roster[seen], is_tried) }
    }

    held = roster[at] else continue
    if is_tried[held] or not person.skills.has(role) { continue }
    if add_one(people, shift, held, edit roster, edit is_tried) {
      roster[at] = role
      return true
    }
  }

  false
}
