// Who would fill each role on one day of the selected request.
import extra/term_ui as ui
import extra/tui { Style }
import ./app { App, Review }
import ./days { Day }
import ./layout { bad }
import ./leave { Leave }
import ./team { Team }
import ./wording

// The names of those who are due in or covering. `in_role` has a list for each role.
data Groups { in_role: List<List<Text>>, spare: List<Text> = [], on_leave: List<Text> = [] }

fn sort_into_groups(team: Team, away: [Leave], day: Day) -> Groups {
  roles = leave.staffing_on(team, away, day).roster
  covering = team.cover
    .filter(cover => cover.day == day and not team.is_lapsed(cover))
    .map(cover => cover.person)
  var groups = Groups { in_role: List.filled(team.roles.size, List<Text>()) }
  for at, person in team.people {
    is_covering = covering.has(at)
    if not is_covering and not team.is_due_in(person, day) { continue }

    name = if is_covering { "{person.name} (cover)" } else { person.name }
    if roles[at] is some(role) {
      groups.in_role[role].push(name)
    } else if is_covering or not leave.is_on_leave(away, at, day) {
      groups.spare.push(name)
    } else {
      groups.on_leave.push(name)
    }
  }

  groups
}

// Shows the day as it would be if the request were approved, or as it is once that's decided.
pub fn show(app: App, review: Review) {
  team = app.queue.team
  if team.holidays.get(review.day) is some(holiday) {
    ui.text(wording.holiday(holiday))
    if not holiday.is_open { return }
  }

  entry = app.queue.entries[review.at]
  var away: List<Leave> = app.queue.booked()
  if entry.status is :waiting { away.push(entry.request.leave) }
  groups = sort_into_groups(team, away, review.day)

  show_roles(team, review.day, groups.in_role)
  show_others("Spare", groups.spare)
  show_others("Away", groups.on_leave)
}

fn show_roles(team: Team, day: Day, in_role: [List<Text>]) {
  needs = List.filled_by(in_role.size, role => team.needed(role, day))
  if needs.all(need => need == 0) { return ui.text("No roles are needed.") }

  for role, names in in_role {
    missing = needs[role] - names.size
    if missing > 0 {
      ui.text("{team.roles[role]}: {(names + ["{missing} missing"]).join(", ")}", style: bad)
    } else if not names.is_empty() {
      ui.text("{team.roles[role]}: {names.join(", ")}")
    }
  }
}

fn show_others(heading: Str, names: [Text]) {
  if not names.is_empty() {
    ui.text("{heading}: {names.join(", ")}", style: Style { dim: true })
  }
}
