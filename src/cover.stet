// Finds who could cover a short day.
import ./leave { Gap }
import ./queue { Queue }
import ./team { Cover, Person }

// Someone who could cover a short day, or none if nobody could.
pub data Choice { gap: Gap, person: Size? }

// The choices for each of these days in turn. Whoever has earned the fewest days comes first.
pub fn choices(requests: Queue, gaps: [Gap]) -> List<Choice> {
  earned =
    List.filled_by(requests.team.people.size, person => requests.team.cover_days(person).size)
  gaps.flat_map(gap => {
    people = helpers(requests, gap).sorted_by(person => earned[person])
    if people.is_empty() {
      [Choice { gap, person: none }]
    } else {
      people.map(person => Choice { gap, person })
    }
  })
}

fn helpers(requests: Queue, gap: Gap) -> List<Size> {
  claim every at, person in requests.team.people {
    result.has(at)
      == (would_help(person, gap) and requests.is_free_for(Cover { day: gap.day, person: at }))
  }

  var found = List<Size>()
  for at, person in requests.team.people {
    if would_help(person, gap) and requests.can_book(Cover { day: gap.day, person: at }) {
      found.push(at)
    }
  }

  found
}

// Moving the others around can put the gap in any of the scarce roles, and in no other.
fn would_help(person: Person, gap: Gap) -> Bool { person.skills.any(role => gap.scarce.has(role)) }
