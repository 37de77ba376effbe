fn with_skills(skills: [List<Role>]) -> List<Person> {
  skills.map(own => Person { name: "", skills: own, pattern: [true; 7], allowance: 0 })
}

fn all_in(people: [Person], needs: [Size]) -> Staffing {
  staff(people, Shift { needs, is_in: people.map(_ => true) })
}

test "someone with two skills fills only one role" {
  expect all_in(with_skills([[0, 1]]), [1, 1])
    == Staffing { roster: [0], missing: 1, scarce: [0, 1] }
}

test "people are moved along a chain to free the only one with a skill" {
  expect all_in(with_skills([[0, 2], [0, 1], [1, 3], [1]]), [1, 1, 1, 1])
    == Staffing { roster: [2, 0, 3, 1], missing: 0, scarce: [] }
}

test "a need far beyond the staff is only counted" {
  expect all_in(with_skills([[0], [1]]), [4_000_000_000, 1])
    == Staffing { roster: [0, 1], missing: 3_999_999_999, scarce: [0] }
}

// Tries every way of giving these people roles, and returns the fewest places left empty.
fn fewest_gaps(skills: [List<Role>], needs: [Size]) -> Int {
  own = skills.first() else return needs.sum()
  var best = fewest_gaps(skills[1..], needs)
  for role in own {
    if needs[role] == 0 { continue }
    var rest = copy needs
    rest[role] -= 1
    best = min(best, fewest_gaps(skills[1..], rest))
  }

  best
}

type SmallNeed = Int where 0 <= it <= 2
data Drawn { can: [Bool; 4], is_in: Bool }

test "it leaves as few gaps as trying every roster does" (
  drawn: [Drawn; 6],
  needs: [SmallNeed; 4],
) {
  skills =
    drawn.map(one => [0, 1, 2, 3].filter_map(role => if one.can[role] { Role(role) } else { none }))
  shift = Shift { needs: needs.map(need => Size(need)), is_in: drawn.map(one => one.is_in) }
  var present = List<List<Role>>()
  for at, one in drawn {
    if one.is_in { present.push(skills[at]) }
  }

  found = staff(with_skills(skills), shift)
  expect found.missing == fewest_gaps(present, shift.needs)
  expect found.roster.count(held => held is not none) == needs.sum() - found.missing

  // A role is scarce if needing one fewer in it would close a gap.
  for role, need in shift.needs {
    var fewer = copy shift.needs
    fewer[role] = max(need - 1, 0)
    expect found.scarce.has(role) == (fewest_gaps(present, fewer) < found.missing)
  }
}
