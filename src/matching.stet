// Matches the people who are in on one day to the roles that it needs.
import ./team { Person, Role }

// How many people each role needs, and whether each person is at work.
pub data Shift { needs: List<Size>, is_in: List<Bool> }

// Each person's role. There's room for only one, so nobody can cover two.
pub type Roster = List<Role?>

// `roster` fills as many places as any could, and leaves `missing` empty. By moving people around,
// a gap could be put in any of the `scarce` roles.
pub data Staffing { roster: Roster, missing: Int, scarce: List<Role> }

// Everyone who has a role is at work and has the skill for it.
pub spec fn is_allowed(people: [Person], shift: Shift, roster: [Role?]) -> Bool {
  roster.size == people.size and shift.is_in.size == people.size and every at in 0..people.size {
    if roster[at] is some(role) {
      role < shift.needs.size and shift.is_in[at] and people[at].skills.has(role)
    }
  }
}

pub spec fn head_count(roster: [Role?], role: Int) -> Int {
  roster.count(held => held is some(other) and other == role)
}

pub spec fn covers(people: [Person], shift: Shift, roster: [Role?]) -> Bool {
  is_allowed(people, shift, roster)
    and every role in 0..shift.needs.size { head_count(roster, role) >= shift.needs[role] }
}

pub fn staff(people: [Person], shift: Shift) -> Staffing {
  require shift.is_in.size == people.size
  claim is_allowed(people, shift, result.roster)
  claim result.missing >= 0
  claim if result.missing == 0 { covers(people, shift, result.roster) }

  var roster: Roster = List.filled(people.size, none), missing = 0, scarce = List<Role>()
  for role, need in shift.needs {
    for filled in 0..need {
      var is_tried = List.filled(shift.needs.size, false)
      if not add_one(people, shift, role, edit roster, edit is_tried) {
        missing += need - filled
        for other, was_tried in is_tried {
          if was_tried { scarce.push_unique(other) }
        }

        break
      }
    }
  }

  scarce.sort()
  Staffing { roster, missing, scarce }
}

// Puts one more person in `role`. If nobody is free, it takes someone from another role that can be
// refilled in the same way. `is_tried` marks the roles that this search has reached.
fn add_one(
  people: [Person],
  shift: Shift,
  role: Role,
  edit roster: Roster,
  edit is_tried: List<Bool>,
) -> Bool {
  is_tried[role] = true
  for at, person in people {
    if roster[at] is none and shift.is_in[at] and person.skills.has(role) {
      roster[at] = role
      return true
    }
  }

  for at, person in people {
    held = roster[at] else continue
    if is_tried[held] or not person.skills.has(role) { continue }
    if add_one(people, shift, held, edit roster, edit is_tried) {
      roster[at] = role
      return true
    }
  }

  false
}
