// Asks a question that y can't answer until certain lines of it have been on the screen.
import extra/term_ui as ui
import ./layout { Line }

const scroll_bar_width = 1

// In fewer columns than this, a name may be drawn as just an ellipsis.
const widest_letter = 2

pub type Answer = yes | no

// How much of a question has been on the screen. It starts empty, and gets a flag for each letter
// of the lines, since their rows change with the window's width.
pub type Seen = List<Bool>

// Draws the lines, and the keys that answer them. Until each that `must_be_seen` has been in view,
// y only turns to the first row that hasn't.
pub fn ask(edit seen: Seen, lines: [Line], help: Str, must_be_seen: fn(Line) -> Bool) -> Answer? {
  claim if result is some(:yes) { ui.is_pressed(:char('y')) returned true and draw called }

  page = draw(edit seen, lines, must_be_seen)
  ui.separator()

  var answer: Answer? = none
  if ui.is_pressed(:char('y'), help: if page.has_more { "more" } else { help }) {
    if page.has_more { ui.scroll_to(page.list, page.first_unseen else 0) } else { answer = :yes }
  }

  if ui.is_pressed(:char('n'), help: "go back") or ui.is_pressed(:escape) { answer = :no }

  // If the help could wrap, rewording it would hide a row that was just found to be in view.
  ui.column(height: :fixed(1), () => ui.key_help())
  answer
}

data Page { list: Text = "", first_unseen: Size? = none, has_more: Bool }

// Draws the lines in a list that scrolls, and flags what's in view. That's done in every pass, and
// not in a handler, because the wheel and a resize reach none.
fn draw(edit seen: Seen, lines: [Line], must_be_seen: fn(Line) -> Bool) -> Page {
  var page = Page { has_more: lines.any(must_be_seen) }
  ui.with_size((columns, _) => {
    width = columns - scroll_bar_width
    rows = layout.wrap(lines, max(width, 1))

    // Each width has its own list, so what was in view at one is never taken for rows of another.
    page = Page { list: "lines {columns}", has_more: false }
    ui.scroll_list(page.list, rows.size, at => ui.label(rows[at].text, style: rows[at].style))
    (first, end) = ui.visible_items(page.list)

    var from = 0
    for at, row in rows {
      to = from + letter_count(row.text)
      seen.grow_to(to, false)
      if first <= at < end and width >= widest_letter {
        for edit flag in seen[from..to] { flag = true }
      }

      if seen[from..to].has(false) {
        if page.first_unseen is none { page.first_unseen = at }
        if must_be_seen(row) { page.has_more = true }
      }

      from = to
    }
  })

  page
}

// Wrapping drops some of the spaces, so they aren't counted.
fn letter_count(text: Str) -> Size {
  var count = 0
  for char in text.chars {
    if not char.is_space() { count += 1 }
  }

  count
}
