// Warns of the skills that match no role, since a mistyped one makes safe leave look short.
import unicode
import extra/term_ui as ui
import extra/tui { Style }
import ./layout { caution }
import ./team { IgnoredSkill }

const heading = "Not a role:"

// A height that depended on the text could be squeezed on a small screen, and lose the end of it.
pub fn show_warning(ignored: [IgnoredSkill]) {
  ui.with_size(height: :fixed(1), (columns, _) => {
    ui.label(warning(ignored, columns), style: caution)
  })
}

// Names as many as fit in one row.
fn warning(ignored: [IgnoredSkill], columns: Size) -> Text {
  var best = "{heading} too long to fit. Enter shows all."
  if best.size > columns { best = "{heading} … Enter" }

  var names = List<Text>()
  for one in ignored.first_items(columns) {
    names.push(name(one))
    left_out = ignored.size - names.size
    ending = if left_out == 0 { "." } else { " and {left_out} more. Enter shows all." }
    text = "{heading} {names.join(", ")}{ending}"
    if unicode.display_width(text) <= columns { best = text }
  }

  best
}

pub fn show_all(ignored: [IgnoredSkill]) {
  ui.label(heading, style: Style { bold: true })
  for one in ignored { ui.text(name(one), style: caution) }
}

fn name(ignored: IgnoredSkill) -> Text { "{ignored.skill} ({ignored.person})" }
