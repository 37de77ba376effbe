// Checks a screen against the model. The screen has to be large enough that nothing is cut off.
import ./model { Away, Desk, Extra, names, numbers, role_names }
import ./model_text { dates, days, short_dates }

fn status(desk: Desk, at: Int, selected: Int) -> Text {
  if desk.states[selected] is :waiting and desk.blocked_by(desk.asked[selected]).has(at) {
    return "at risk"
  }

  wish = desk.held(at) else desk.asked[at]
  is_short = not desk.shop.short_days(desk.away(), wish).is_empty()
  flag = if is_short or desk.shop.left(desk.away(), wish.who) < 0 { "!" } else { "" }
  match desk.states[at] {
    :waiting if desk.shop.is_safe(desk.away(), wish) => "safe"
    :waiting if desk.shop.clash(wish) is not none => "covering"
    :waiting => if is_short { "short" } else { "over limit" }
    :declined => "declined"
    :approved => "approved{flag}"
    :offered(_) => "offered{flag}"
    :accepted(_) => "accepted{flag}"
  }
}

fn mark(desk: Desk, at: Int, day: Int) -> Text {
  wish = desk.held(at) else desk.asked[at]
  if not desk.asked[at].has(day) { return " " }
  if not desk.shop.works(wish.who, day) { return "·" }
  if desk.states[at] is :declined or not wish.has(day) { return "x" }
  if desk.shop.missing(desk.away() + [wish], day) > 0 { return "!" }
  match desk.states[at] {
    :waiting => "░"
    :offered(_) => "▒"
    else => "█"
  }
}

fn cut(line: Str, from: Int, count: Int) -> Text {
  var text = ""
  for at, char in line.char_list() {
    if from <= at < from + count { text.push_char(char) }
  }

  text
}

// The columns at which a row's name and its days start.
const name_column = 9
const days_column = 38

pub fn expect_rows(lines: [Str], desk: Desk, selected: Int) {
  waiting = desk.states.count(state => state is :waiting)
  expect lines[0].trim() == "Time off requests: {waiting} of {desk.asked.size} waiting"

  // The calendar scrolls, so find the model's first day by its heading.
  start = lines[1].bytes.find_bytes("27 Dec")
    else (lines[1].bytes.find_bytes("3 Jan") else panic("it shows one of the two weeks")) - 7
  shown = model.fortnight().filter(day => start + day >= days_column)
  expect shown.filter(day => lines[2][start + day] == '*')
    == shown.filter(day => model_text.holiday(desk.shop, day) is not none)

  for at, wish in desk.asked {
    row = lines[3 + at]
    expect row.starts_with(">") == (at == selected)
    expect cut(row, name_column, 3).trim() == names[wish.who]
    expect cut(row, name_column + 4, 13).trim() == short_dates(wish.first, wish.last)
    expect cut(row, name_column + 18, 10).trim() == status(desk, at, selected)
    expect cut(row, start + shown[0], shown.size).trim_end()
      == shown.map(day => mark(desk, at, day)).join("").trim_end()
  }
}

// The lines inside the panel or the dialog that has this title, without blank ones.
pub fn boxed(lines: [Str], title: Str) -> List<Text> {
  corner = "╭ {title} ─"
  top = lines.find_where(line => line.contains(corner)) else panic("nothing has the title {title}")
  column = lines[top].cut_text(corner).0.char_count()
  var inside = List<Text>()
  for line in lines[top + 1..] {
    rest = cut(line, column, line.size)
    content = rest.strip_prefix("│") else break
    text = content.cut_text("│").0.trim()
    if not text.is_empty() { inside.push(text) }
  }

  inside
}

pub fn title(wish: Away) -> Text { "{names[wish.who]}, {dates(wish)}" }

fn blocking(desk: Desk, granted: Away) -> Text {
  others = desk.blocked_by(granted).map(at => {
    other = desk.asked[at]
    "{names[other.who]} ({short_dates(other.first, other.last)})"
  })

  if others.is_empty() {
    "would block nobody."
  } else {
    "would block {others.size}: {others.join(", ")}."
  }
}

fn short_lines(desk: Desk, wish: Away, is_waiting: Bool) -> List<Text> {
  model_text.short_runs(desk.shop, desk.away(), wish).map(run => {
    cause = if is_waiting and run.was_short { " (already short)" } else { "" }
    "! {short_dates(run.first, run.last)}: {run.shortage}{cause}"
  })
}

// What's said of a request. Once it's decided, that's its reply.
pub fn verdict(desk: Desk, at: Int, reply: [Text]) -> List<Text> {
  (shop, away, wish) = (desk.shop, desk.away(), desk.asked[at])
  var lines = List<Text>()
  if desk.states[at] is not :waiting {
    if desk.held(at) is some(held) { lines = short_lines(desk, held, is_waiting: false) }
    if not lines.is_empty() {
      lines.insert(0, "This leave is booked, but some days fall short:")
    }

    over = -shop.left(away, wish.who)
    if desk.held(at) is not none and over > 0 {
      lines.insert(0, "{names[wish.who]} is {days(over)} over the allowance.")
    }

    return lines + reply.map(line => "{line.trim()}")
  }

  short = shop.short_days(away, wish).size
  if shop.clash(wish) is some(day) {
    lines.push("Not safe: {names[wish.who]} is covering on {short_dates(day, day)}.")
  } else if short > 0 {
    lines.push("Not safe: {days(short)} would fall short.")
  } else if not shop.is_affordable(away, wish) {
    lines.push("Not safe: it's over the allowance.")
  } else {
    lines.push("Safe: every day can still be staffed.")
  }

  left = shop.left(away, wish.who)
  balance = "{days(left.abs())} {if left < 0 { "over" } else { "left" }}"
  lines.push("Uses {days(shop.cost(away, wish))} of allowance ({balance}).")
  lines.push("Approving it {blocking(desk, wish)}")
  if shop.offer(away, wish) is some(part) {
    lines.push("You can offer {dates(part)}.")
    lines.push("That offer {blocking(desk, part)}")
  } else if not shop.is_safe(away, wish) {
    lines.push("No part of it is workable.")
  }

  lines + short_lines(desk, wish, is_waiting: true)
}

// The people named after a heading such as "Baker" or "Away", and how many are said to be missing.
fn listed(panel: [Text], heading: Str) -> (List<Int>, Int) {
  var people = List<Int>(), missing = 0
  for line in panel {
    rest = line.strip_prefix("{heading}: ") else continue
    for item in rest.split(',') {
      if item.trim().strip_suffix(" missing") is some(count) {
        missing += count.to_int() else panic("that's a number")
      } else {
        people.push(names.find(item.trim().trim_suffix(" (cover)")) else panic("that's a name"))
      }
    }
  }

  (people, missing)
}

// Several rosters may be equally good, so this checks the one that's shown.
pub fn expect_roster(panel: [Text], desk: Desk, at: Int, day: Int) {
  shop = desk.shop
  var away = desk.away()
  if desk.states[at] is :waiting { away.push(desk.asked[at]) }
  if model_text.holiday(shop, day) is some(name) { expect panel[0] == name }

  var at_work = listed(panel, "Spare").0, all_missing = 0
  for role, need in shop.needs(day) {
    (people, missing) = listed(panel, role_names[role])
    expect people.all(who => shop.workers[who].can[role]) and people.size + missing == need
    at_work.append(people)
    all_missing += missing
  }

  // Everyone who is in is named just once, so nobody fills two roles, or any while they're off.
  expect at_work.sorted() == shop.present(away, day)
  expect numbers(6).filter(who => panel.any(line => line.contains("{names[who]} (cover)")))
    == numbers(6).filter(who => shop.covers(who, day))
  expect all_missing == shop.missing(away, day)
  expect panel.has("No roles are needed.") == (day != shop.closed and shop.needs(day).sum() == 0)
  expect listed(panel, "Away").0
    == numbers(6).filter(who => shop.works(who, day) and model.is_off(away, who, day))
}

// The rows of a dialog, with single spaces, up to the separator above its keys.
pub fn dialog_rows(lines: [Str], heading: Str) -> List<Text> {
  inside = boxed(lines, heading)
  inside[..inside.size - 2].map(line => line.words().list().join(" "))
}

// A row of the list that c opens.
pub data Option { day: Int, who: Int? }

pub fn options(desk: Desk, at: Int) -> List<Option> {
  var found = List<Option>()
  for day in desk.short_days(at) {
    people = desk.helpers(at, day)
    if people.is_empty() { found.push(Option { day, who: none }) }
    for who in people { found.push(Option { day, who }) }
  }

  found
}

pub fn option_rows(desk: Desk, at: Int, chosen: Int) -> List<Text> {
  runs = model_text.short_runs(desk.shop, desk.away(), desk.held(at) else desk.asked[at])
  var rows: List<Text> = [title(desk.asked[at])], last_day = -1
  for place, option in options(desk, at) {
    var row = "{if place == chosen { "> " } else { "" }}{model_text.named_day(option.day)} "
    row += if option.who is some(who) { names[who] } else { "nobody" }
    for run in runs {
      if option.day != last_day and run.first <= option.day <= run.last { row += " {run.shortage}" }
    }

    rows.push(row)
    last_day = option.day
  }

  rows
}

pub fn cover_rows(desk: Desk, chosen: Int) -> List<Text> {
  spare = desk.marked_spare()
  var rows = List<Text>()
  for place, extra in desk.extras_in_order() {
    Extra { day, who } = extra
    note = if not desk.shop.covers(who, day) {
      " lapsed"
    } else if spare.has(extra) {
      " spare"
    } else {
      ""
    }

    rows.push(
      "{if place == chosen { "> " } else { "" }}{model_text.long_dates(day, day)} {names[who]}{note}"
    )
  }

  if rows.is_empty() { ["No cover is booked."] } else { rows }
}

fn harm_rows(desk: Desk, gone: [Extra]) -> List<Text> {
  after = desk.without(gone)
  desk.hurt_by(gone).map(at => {
    wish = desk.asked[at]
    var harms = List<Text>()
    short = after.short_days(at).filter(day => gone.any(extra => extra.day == day))
    if not short.is_empty() {
      harms.push("short on {short.map(day => short_dates(day, day)).join(", ")}")
    }

    if gone.any(extra => extra.who == wish.who) and after.shop.left(desk.away(), wish.who) < 0 {
      harms.push("over the allowance")
    }

    effect = if desk.states[at] is :waiting {
      "waiting, and would stop being safe"
    } else {
      "booked, and would be {harms.join(" and ")}"
    }

    "{names[wish.who]} ({short_dates(wish.first, wish.last)}) is {effect}."
  })
}

pub fn hurt_rows(desk: Desk, extra: Extra) -> List<Text> {
  var rows = harm_rows(desk, [extra])
  if rows.is_empty() { rows.push("That would hurt no request.") }
  ["{names[extra.who]}, {model_text.long_dates(extra.day, extra.day)}"] + rows
}

pub fn spare_rows(desk: Desk) -> List<Text> {
  gone = desk.going()
  var rows = gone.map(extra => "{model_text.long_dates(extra.day, extra.day)} {names[extra.who]}")
  for extra in desk.marked_spare().filter(one => not gone.has(one)) {
    rows.push("Kept: {names[extra.who]}, {model_text.long_dates(extra.day, extra.day)}")
  }

  rows + harm_rows(desk, gone)
}
