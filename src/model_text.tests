// What the model expects in replies.txt and calendar.txt. It shares none of the program's code.
import ./model { Away, Desk, Shop, State, day_names, fortnight, names, numbers, role_names }

// A day of the model may be anywhere in December 2027 or January 2028.
fn day_of_month(day: Int) -> Int {
  if day < 5 { day + 27 } else { day - 4 }
}

fn year(day: Int) -> Int {
  if day < 5 { 2027 } else { 2028 }
}

fn weekday(day: Int) -> Str { day_names[day.floor_mod(7)] }

fn short_date(day: Int) -> Text { "{day_of_month(day)} {if day < 5 { "Dec" } else { "Jan" }}" }

pub fn named_day(day: Int) -> Text { "{weekday(day)} {short_date(day)}" }

pub fn short_dates(first: Int, last: Int) -> Text {
  if first == last { return short_date(first) }
  "{if year(first) == year(last) { "{day_of_month(first)}" } else { short_date(first) }}–{short_date(last)}"
}

pub fn long_dates(first: Int, last: Int) -> Text {
  end = "{named_day(last)} {year(last)}"
  if first == last { return end }
  "{named_day(first)}{if year(first) == year(last) { "" } else { " 2027" }} to {end}"
}

pub fn dates(away: Away) -> Text { long_dates(away.first, away.last) }

pub fn days(count: Int) -> Text {
  if count == 1 { "1 day" } else { "{count} days" }
}

// Days in a row that would fall short in the same way.
pub data ShortRun { first: Int, last: Int, shortage: Text, was_short: Bool }

pub fn short_runs(shop: Shop, away: [Away], wish: Away) -> List<ShortRun> {
  var runs = List<ShortRun>()
  for day in shop.short_days(away, wish) {
    roles = match shop.scarce(away + [wish], day).map(role => "{role_names[role]}") {
      [_, _, _] => "Baker, Driver or Till"
      fewer => fewer.join(" or ")
    }

    shortage = "{shop.missing(away + [wish], day)} short of {roles}"
    was_short = shop.missing(away, day) > 0
    if edit runs.last() is some(run)
        and run == ShortRun { first: run.first, last: day - 1, shortage, was_short } {
      run.last = day
    } else {
      runs.push(ShortRun { first: day, last: day, shortage, was_short })
    }
  }

  runs
}

fn reasons(shop: Shop, away: [Away], wish: Away) -> List<Text> {
  var lines =
    short_runs(shop, away, wish).map(run => "  {long_dates(run.first, run.last)} ({run.shortage})")
  if not lines.is_empty() {
    lines.insert(0, "We couldn't fill every role on these days:")
  }

  if shop.clash(wish) is some(day) {
    lines.insert(0, "You're covering on {long_dates(day, day)}.")
  }

  if not shop.is_affordable(away, wish) { lines.push(need(shop, away, wish)) }

  lines
}

fn need(shop: Shop, away: [Away], wish: Away) -> Text {
  left = max(shop.left(away, wish.who), 0)
  "It needs {days(shop.cost(away, wish))} of allowance, and you have {left} left."
}

fn charge(shop: Shop, away: [Away], granted: Away) -> Text {
  left = shop.left(away + [granted], granted.who)
  rest = if left < 0 { "puts you {days(-left)} over" } else { "leaves {days(left)}" }
  "That uses {days(shop.cost(away, granted))} of your allowance, and {rest}."
}

// The lines of the reply that's written when a request is about to be put in this state.
pub fn reply(desk: Desk, at: Int, state: State) -> List<Text> {
  (shop, away, wish) = (desk.shop, desk.away(), desk.asked[at])
  var lines = List<Text>()
  match state {
    :waiting => {}
    :approved => lines = ["Your leave for {dates(wish)} is approved.", charge(shop, away, wish)]
    :declined if desk.states[at] is :offered(part) => lines = [
      "I'm no longer holding {dates(part)} for you.",
      "This request uses none of your allowance.",
    ]
    :declined => {
      lines.push("I'm sorry that I can't approve your leave for {dates(wish)}.")
      lines.append(reasons(shop, away, wish))
    }
    :offered(part) => {
      lines.push("I can't approve all of your leave for {dates(wish)}.")
      lines.append(reasons(shop, away, wish))
      lines.push("I can offer you {dates(part)}.")
      lines.push(charge(shop, away, part))
      lines.push("I'm holding those days for you, so please tell me whether you want them.")
    }
    :accepted(part) => lines = [
      "As we agreed, your leave for {dates(part)} is approved.",
      "The rest of your request isn't.",
    ]
  }

  lines
}

// The replies once some of this person's booked leave has been undone or turned down.
pub fn with_new_figures(desk: Desk, replies: [List<Text>], who: Int) -> List<List<Text>> {
  var updated = copy replies
  for at, wish in desk.asked {
    held = desk.held(at) else continue
    if wish.who != who { continue }
    above = numbers(at).filter_map(other => desk.held(other))
    for edit line in updated[at] {
      if line.starts_with("That uses") { line = charge(desk.shop, above, held) }
      if line.starts_with("It needs") { line = need(desk.shop, above, wish) }
    }
  }

  updated
}

// `replies` has each request's lines.
pub fn replies_txt(desk: Desk, replies: [List<Text>]) -> Text {
  var letters = numbers(desk.asked.size).filter(at => desk.states[at] is not :waiting).map(at => {
    name = names[desk.asked[at].who]
    heading = "To: {name}\nSubject: Your leave request for {dates(desk.asked[at])}\n"
    "{heading}\nHi {name},\n\n{replies[at].join("\n")}\n"
  })

  for who in numbers(6).filter(one => desk.shop.earned(one) > 0) {
    lines =
      fortnight().filter(day => desk.shop.covers(who, day)).map(day => "  {long_dates(day, day)}\n")
    heading = "To: {names[who]}\nSubject: Your cover\n\nHi {names[who]},\n\n"
    ending = "That's {days(lines.size)} earned, and added to your allowance.\n"
    letters.push("{heading}Thank you for agreeing to cover on:\n{lines.join("")}{ending}")
  }

  if letters.is_empty() {
    "Nothing has been decided yet.\n"
  } else {
    letters.join("\n{"-".repeat(72)}\n\n")
  }
}

data Listed { away: Away, is_offer: Bool = false, is_cover: Bool = false }

fn symbol(shop: Shop, listed: [Listed], who: Int, day: Int) -> Text {
  if shop.covers(who, day) { return "+" }
  if day == shop.closed { return "*" }
  if not shop.works(who, day) { return "." }
  spanning = listed.filter(one => one.away.who == who and one.away.has(day))
  if spanning.is_empty() { "" } else if spanning.all(one => one.is_offer) { "?" } else { "#" }
}

// Both months have 31 days, from `start`.
fn month_chart(desk: Desk, title: Str, start: Int) -> Text {
  month = numbers(31).map(day => start + day)
  cover = fortnight()
    .flat_map(day => numbers(6)
      .filter(who => desk.shop.covers(who, day))
      .map(who => Listed { away: Away { who, first: day, last: day }, is_cover: true }))
  booked = numbers(desk.asked.size).filter_map(at => desk.held(at)
    .map(away => Listed { away, is_offer: desk.states[at] is :offered(_) }))
  listed = (booked + cover)
    .filter(one => month.any(day => one.away.has(day)))
    .sorted_by(one => one.away.first)
  if listed.is_empty() { return "" }

  people = numbers(6).filter(who => listed.any(one => one.away.who == who))
  width = people.map(who => names[who].size).max() else 0
  var text = "\n{title}\n"
  text += chart_row("", width, month.map(day => "{day_of_month(day)}"))
  text += chart_row("", width, month.map(day => "{weekday(day)[..2]}"))
  for who in people {
    text += chart_row(names[who], width, month.map(day => symbol(desk.shop, listed, who, day)))
  }

  text += "\n"
  for one in listed {
    note = if one.is_cover { " (cover)" } else if one.is_offer { " (offered)" } else { "" }
    text += "  {names[one.away.who]}: {dates(one.away)}{note}\n"
  }

  for day in month {
    if holiday(desk.shop, day) is some(name) { text += "  {named_day(day)}: {name}\n" }
  }

  text
}

fn chart_row(name: Str, width: Int, cells: [Text]) -> Text {
  "{(name.pad_end(width) + cells.map(cell => cell.pad_start(3)).join("")).trim_end()}\n"
}

pub fn holiday(shop: Shop, day: Int) -> Text? {
  if day == shop.closed {
    "Shut (closed)"
  } else if day == shop.open_holiday {
    "Fair (open)"
  } else {
    none
  }
}

pub fn calendar_txt(desk: Desk) -> Text {
  charts = month_chart(desk, "December 2027", -26) + month_chart(desk, "January 2028", 5)
  if charts.is_empty() { return "Leave calendar\n\nNo leave is booked.\n" }
  cover = if numbers(6).any(who => desk.shop.earned(who) > 0) { "   + cover" } else { "" }
  "Leave calendar\n\n# on leave   ? offered, and not yet accepted   . day off   * closed{cover}\n{charts}"
}
