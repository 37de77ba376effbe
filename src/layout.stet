// What the calendar, the panels and the dialogs share: lines of text, their styles and their
// widths.
import unicode
import extra/tui { Run, Style }
import ./queue { Action }
import ./team { Team }

pub const good = Style { color: :green, bold: true }
pub const bad = Style { color: :red, bold: true }
pub const caution = Style { color: :yellow }

const widest_name = 14

// The width of a column of names. A very long name may not fit in it.
pub fn name_width(team: Team, at_least: Size) -> Int {
  require at_least <= widest_name

  longest = team.people.map(person => unicode.display_width(person.name)).max() else 0
  longest.clamp(at_least, widest_name)
}

// A paragraph, or one row of it once it's wrapped. If it names blocked requests, `warns_of` is what
// would block them.
pub data Line { text: Text, style: Style = Style {}, warns_of: Action? = none }

// Breaks the lines into rows, so that the caller knows which of them are on the screen.
pub fn wrap(lines: [Line], columns: Size) -> List<Line> {
  lines.flat_map(line => tui.wrap([Run { text: line.text }], columns).map(runs => {
    row = runs.map(run => run.text).join("")

    // A space of any kind may pass the edge, and would bring an ellipsis over the last letter.
    Line { ..line, text: unicode.split_suffix_where(row, char => char.is_space()).0 }
  }))
}
