// No question can be answered until every name in it has been on the screen.
import random
import system { FakeDisk }
import extra/tui
import ../details
import ../layout
import ./crowd { Crowd, long_names, short_names }
import ./harness { Program, down, start_crowd, up }

with Fs, Disk, FileInfo, FileControl = FakeDisk.new()

const home = "\x1b[H"
const end = "\x1b[F"
const page_down = "\x1b[6~"

type Columns = Int where 20 <= it <= 130
type Rows = Int where 1 <= it <= 50
type CrowdSize = Int where 1 <= it <= 40

// `keys` ask it. On a screen that has room for a row, it's answered within `most_steps`.
table Question | keys: Str | most_steps: Int {
  approve      | "a"       | 200
  overrule     | "a"       | 200
  offer        | "o"       | 200
  cancel       | "vu"      | 300
  spare        | "vs"      | 600
}

// A shop in which this question has to name each of these people.
fn Question.crowd(self, others: [Text]) -> Crowd {
  match self {
    :approve => Crowd { others }
    :overrule | :offer => Crowd { others, last: "2027-09-30" }
    :cancel | :spare => Crowd { others, depends_on: :her_cover }
  }
}

// Takes one step after another until the queue changes, and returns how many that took.
fn Program.answer(edit self, most_steps: Int, take_step: fn(edit Program, Int)) -> Int? {
  before = copy @app.queue
  for step in 0..most_steps {
    take_step(edit self, step)
    if @app.queue != before { return step + 1 }
  }

  none
}

fn Program.answer_by_y(edit self) -> Int {
  @answer(50, (edit program, _) => _ = program.press("y")) else panic("y never answered it")
}

fn Program.unseen(self, texts: [Text]) -> List<Text> {
  texts.filter(text => not @seen.contains(text))
}

test "a doesn't approve at once if the summary can't name all that it would block" {
  var program = start_crowd(Crowd { others: short_names(30) })
  expect not program.draw().contains("P39 (")
  expect program.press("a").contains("P39") and program.statuses()[0] is :waiting
  expect not program.press("n").contains("Approve it?") and program.statuses()[0] is :waiting
  expect program.press("ay").contains("Approved.")
}

// Asks the question and answers it by these steps, which only a screen with no room may prevent.
fn expect_named_first(
  question: Question,
  shop: Crowd,
  size: (Int, Int),
  take_step: fn(edit Program, Int),
) {
  var program = start_crowd(shop, size)
  is_about_cover = question is :cancel | :spare
  if not is_about_cover { _ = program.draw() }  // The summary may have room to name them all.

  steps = program.answer(question.most_steps, (edit same, step) => {
    if step == 0 { _ = same.press(question.keys) } else { take_step(edit same, step) }
  })

  if steps is none {
    expect size.1 < 8
  } else if is_about_cover {
    expect program.unseen(shop.helpers + shop.others.map(name => "{name} (")) == []
    expect program.app.queue.team.cover == []
  } else {
    expect program.unseen(shop.others) == [] and program.app.queue.booked().size == 1
    expect (program.statuses()[0] is :offered(_)) == (question is :offer)
  }
}

fn expect_blocked_named_first(size: (Int, Int), count: Size, extra_skill: Str = "") {
  question = each(Question.approve, Question.overrule, Question.offer)
  shop = Crowd { ..question.crowd(short_names(count)), extra_skill }
  expect_named_first(question, shop, size, (edit program, _) => _ = program.press("y"))
}

test "on any screen, nothing is booked until each request that it blocks has been named" (
  columns: Columns,
  rows: Rows,
  count: CrowdSize,
  warns_of_skill: Bool,
) {
  set_time_limit(120s)
  expect_blocked_named_first((columns, rows), count, if warns_of_skill { "Juggling" } else { "" })
}

test "a screen too narrow for the dialog's help still names each request that's blocked" {
  expect_blocked_named_first((29, 8), 18)
}

test "on any screen, u and s cancel nothing until each day and each request that's hurt is named" (
  columns: Columns,
  rows: Rows,
  count: CrowdSize,
  seed: u32,
) {
  set_time_limit(240s)
  var rng = random.new(seed)
  question = each(Question.cancel, Question.spare)
  var shop = question.crowd(short_names(count))
  if question is :spare {
    shop.helpers = short_names(count, "Q")
  } else if rng.below(2) == 0 {
    shop.depends_on = :booked_on_cover
  }

  // She may try to skip ahead, or widen the window so that the rows wrap differently.
  expect_named_first(question, shop, (columns, rows), (edit program, step) => {
    _ = if step == 4 and rng.below(2) == 0 {
      program.resize((130, rows))
    } else {
      program.press(["y", "y", "y", "y", end, page_down, down, up][rng.below(8)])
    }
  })
}

// Half the time, it's one that has hardly any room.
fn draw_size(edit rng: random.Rng) -> (Int, Int) {
  (1 + rng.below([12, 160][rng.below(2)]), 1 + rng.below([12, 40][rng.below(2)]))
}

// The tests above show that she gets to an answer. This one tries harder to get there too soon.
test "whatever keys, wheel and sizes she uses, no question is answered until every name was shown" (
  seed: u32,
  count: CrowdSize,
) {
  set_time_limit(120s)
  var rng = random.new(seed)
  question = each(Question.all)

  // Each name has a letter of its own, which can be found however narrow the rows are.
  letters = List.filled_by(count, at => "{Char.of(u32(0x4e00 + at)) else panic("that's a letter")}")
  names = letters.map(letter => ["", "Jo ", "Mary-Jo\u{3000}de la "][rng.below(3)] + letter)
  var program = start_crowd(question.crowd(names), draw_size(edit rng))
  _ = program.draw()

  keys = question.keys.char_list()
  steps = program.answer(keys.size + 100, (edit same, step) => {
    others =
      same.session.active_events().filter(event => event is not :key(:char('n') | :escape, _))
    _ = if keys.get(step) is some(key) {
      same.press("{key}")
    } else if step == keys.size + 50 {
      same.resize((80, 24))  // From here on, y has to get to the end.
    } else if step > keys.size + 50 or rng.below(3) == 0 {
      same.press("y")
    } else if rng.below(6) == 0 {
      same.resize(draw_size(edit rng))
    } else {
      same.send(others[rng.below(others.size)])
    }
  })

  expect steps is not none and program.unseen(letters) == []
}

test "the wheel skips no name, even if a turn of it is longer than a page" {
  (question, row) = (each(Question.all), each(3..=6))
  var program = start_crowd(question.crowd(short_names(20)), (40, 9))
  _ = program.press(question.keys)
  steps = program.answer(60, (edit same, step) => {
    _ = same.press(if step < 20 { "\x1b[<65;20;{row}M" } else { "y" })
  })

  expect steps is not none and program.unseen(short_names(20)) == []
}

// Each of these takes half a row of a question at 80 columns, so 59 fill three pages.
fn colleagues(count: Size) -> Crowd {
  Crowd { others: long_names(count).map(name => "Colleague {name}") }
}

test "End doesn't let an approval, an overruling or an offer skip any name" {
  (allowance, key) = each((20, "a"), (2, "a"), (2, "o"))
  var program = start_crowd(Crowd { ..colleagues(59), allowance })
  for one in [key, end] { _ = program.press(one) }
  _ = program.answer_by_y()
  expect program.unseen(long_names(59)) == []
}

test "widening the window between pages skips no name" {
  var program = start_crowd(colleagues(199))
  for key in ["a", "y", "y"] { _ = program.press(key) }
  _ = program.resize((160, 24))
  _ = program.answer_by_y()
  expect program.unseen(long_names(199)) == []
}

test "a page counts however she came to it, and only for the question that's open" {
  var program = start_crowd(colleagues(59))
  for key in ["a", end] { expect program.press(key).contains("y more") }
  for key in ["y", home] { expect program.press(key).contains("y approve") }
  expect program.resize((60, 20)).contains("y approve")

  _ = program.resize((80, 24))
  _ = program.press(each("n", "n{down}"))
  expect program.press("a").contains("y more") and program.answer_by_y() == 3
}

test "a wide space at the end of a row doesn't put an ellipsis over a name" {
  app = start_crowd(Crowd { others: short_names(9).map(name => "Jo\u{3000}{name}") }).app
  lines = details.verdict(app, app.review else panic("there are requests"))
  for columns in 40..60 {
    expect layout.wrap(lines, columns).all(row => tui.display_width(row.text) <= columns)
  }
}
