// A slow model of SPEC.md and NOTES.md, which shares none of the program's code. Its days are
// numbered from 0, which is Monday 27 December 2027, so that its fortnight spans two years.
import random

pub const names = ["Ana", "Bo", "Cy", "Di", "Ed", "Flo"]
pub const role_names = ["Baker", "Driver", "Till"]
pub const day_names = ["Mon", "Tue", "Wed", "Thu", "Fri", "Sat", "Sun"]

type Who = Int where 0 <= it <= 5
type When = Int where 0 <= it <= 13
type Weekday = Int where 0 <= it <= 6
type Allowance = Int where 0 <= it <= 12
type MaxDays = Int where 0 <= it <= 7
type Few = Int where 0 <= it <= 2

// A run of weekdays, which may wrap around.
pub data Week { first: Weekday, length_less_one: Weekday }
pub data Period { one_end: When, other_end: When }

pub data Worker { can: [Bool; 3], works: Week, allowance: Allowance, max_days: MaxDays? }
pub data Demand { count: Few, on: Week, during: Period? }

// Someone has agreed to come in on a day.
pub data Extra { day: When, who: Who }

// The demands are for each role in turn, so two of the roles have two that add up.
pub data Shop {
  workers: [Worker; 6],
  demands: [Demand; 5],
  closed: When,
  open_holiday: When,
  extras: List<Extra> = [],
}

// A row of requests.csv, which was received on one of three days.
pub data Wish { who: Who, period: Period, received: Few }

// Someone is away from `first` to `last`.
pub data Away { who: Int, first: Int, last: Int }

pub fn numbers(count: Size) -> List<Int> { List.filled_by(count, at => at) }

pub fn fortnight() -> List<Int> { numbers(14) }

fn Week.has(self, day: Int) -> Bool { (day - @first).floor_mod(7) <= @length_less_one }

fn Period.first(self) -> Int { min(@one_end, @other_end) }
fn Period.last(self) -> Int { max(@one_end, @other_end) }

fn Wish.away(self) -> Away {
  Away { who: @who, first: @period.first(), last: @period.last() }
}

pub fn Away.has(self, day: Int) -> Bool { @first <= day <= @last }

pub fn is_off(away: [Away], who: Int, day: Int) -> Bool {
  away.any(one => one.who == who and one.has(day))
}

pub fn Shop.works(self, who: Int, day: Int) -> Bool {
  day != @closed and @workers[who].works.has(day)
}

// Whether they're booked to cover, even if that has lapsed.
pub fn Shop.has_agreed(self, who: Int, day: Int) -> Bool {
  @extras.any(extra => extra.who == who and extra.day == day)
}

pub fn Shop.covers(self, who: Int, day: Int) -> Bool {
  @has_agreed(who, day) and day != @closed and not @workers[who].works.has(day)
}

pub fn Shop.earned(self, who: Int) -> Int { fortnight().count(day => @covers(who, day)) }

// How many people each role needs.
pub fn Shop.needs(self, day: Int) -> List<Int> {
  var needs = List.filled(3, 0)
  for at, demand in @demands {
    if demand.during is some(period) and not (period.first() <= day <= period.last()) { continue }
    if day != @closed and demand.on.has(day) { needs[at % 3] += demand.count }
  }

  needs
}

pub fn Shop.present(self, away: [Away], day: Int) -> List<Int> {
  numbers(6).filter(who => @covers(who, day) or (@works(who, day) and not is_off(away, who, day)))
}

// Tries every way of giving these people roles, and returns the fewest places left empty.
fn Shop.fewest_gaps(self, people: [Int], edit needs: List<Int>) -> Int {
  who = people.first() else return needs.sum()
  var best = Int.max_value()
  for role in 0..3 {
    if needs[role] == 0 or not @workers[who].can[role] { continue }
    needs[role] -= 1
    best = min(best, @fewest_gaps(people[1..], edit needs))
    needs[role] += 1
    if best == 0 { return 0 }
  }

  min(best, @fewest_gaps(people[1..], edit needs))
}

pub fn Shop.missing(self, away: [Away], day: Int) -> Int {
  var needs = @needs(day)
  @fewest_gaps(@present(away, day), edit needs)
}

// The roles in which needing one fewer would close a gap.
pub fn Shop.scarce(self, away: [Away], day: Int) -> List<Int> {
  numbers(3).filter(role => {
    var fewer = @needs(day)
    fewer[role] = max(fewer[role] - 1, 0)
    @fewest_gaps(@present(away, day), edit fewer) < @missing(away, day)
  })
}

pub fn Shop.left(self, away: [Away], who: Int) -> Int {
  @workers[who].allowance
    + @earned(who)
    - fortnight().count(day => is_off(away, who, day) and @works(who, day) and day != @open_holiday)
}

pub fn Shop.cost(self, away: [Away], wish: Away) -> Int {
  @left(away, wish.who) - @left(away + [wish], wish.who)
}

pub fn Shop.is_affordable(self, away: [Away], wish: Away) -> Bool {
  @left(away + [wish], wish.who) >= 0 or @cost(away, wish) == 0
}

pub fn Shop.short_days(self, away: [Away], wish: Away) -> List<Int> {
  fortnight()
    .filter(day => wish.has(day) and @works(wish.who, day) and @missing(away + [wish], day) > 0)
}

// The first day of the wish on which its person has agreed to cover.
pub fn Shop.clash(self, wish: Away) -> Int? {
  fortnight().first_where(day => wish.has(day) and @has_agreed(wish.who, day))
}

pub fn Shop.is_safe(self, away: [Away], wish: Away) -> Bool {
  @clash(wish) is none and @is_affordable(away, wish) and @short_days(away, wish).is_empty()
}

// There's no offer for a request that's safe as a whole.
pub fn Shop.offer(self, away: [Away], wish: Away) -> Away? {
  if @is_safe(away, wish) { return none }
  gained = fortnight()
    .filter(day => wish.has(day) and @works(wish.who, day) and not is_off(away, wish.who, day))
  for length in reverse 1..gained.size + 1 {
    for start in 0..=gained.size - length {
      part = Away { who: wish.who, first: gained[start], last: gained[start + length - 1] }
      if @is_safe(away, part) { return part }
    }
  }

  none
}

pub type State = waiting | approved | declined | offered(Away) | accepted(Away)
pub type Choice = approve | overrule | decline | offer_part | reopen

// `asked` and `states` are oldest first.
pub data Desk { shop: Shop, asked: List<Away>, states: List<State> }

// Identical rows are refused, so only the first is written.
fn distinct(wishes: [Wish]) -> List<Wish> {
  var kept = List<Wish>()
  for wish in wishes {
    if not kept.any(one => one.away() == wish.away() and one.received == wish.received) {
      kept.push(wish)
    }
  }

  kept
}

pub fn Desk.new(shop: Shop, wishes: [Wish]) -> Desk {
  asked = numbers(3)
    .flat_map(day => distinct(wishes).filter(wish => wish.received == day).map(wish => wish.away()))
  Desk { shop, asked, states: asked.map(_ => State.waiting) }
}

pub fn Desk.held(self, at: Int) -> Away? {
  match @states[at] {
    :waiting | :declined => none
    :approved => @asked[at]
    :offered(part) | :accepted(part) => part
  }
}

pub fn Desk.away(self) -> List<Away> { numbers(@asked.size).filter_map(at => @held(at)) }

pub fn Desk.blocked_by(self, granted: Away) -> List<Int> {
  numbers(@asked.size).filter(
    at => @states[at] is :waiting
      and @shop.is_safe(@away(), @asked[at])
      and not @shop.is_safe(@away() + [granted], @asked[at])
  )
}

// The request's short days, if it's waiting or booked.
pub fn Desk.short_days(self, at: Int) -> List<Int> {
  if @states[at] is :declined { [] } else { @shop.short_days(@away(), @held(at) else @asked[at]) }
}

// Tries each person on one of the request's short days.
pub fn Desk.helpers(self, at: Int, day: Int) -> List<Int> {
  away = @away() + [@held(at) else @asked[at]]
  waiting =
    numbers(@asked.size).filter(other => @states[other] is :waiting).map(other => @asked[other])
  week = fortnight().filter(other => other / 7 == day / 7)
  numbers(6)
    .filter(who => {
      worker = @shop.workers[who]
      tried = @shop.with_cover(who, day)
      not worker.works.has(day)
        and not @shop.has_agreed(who, day)
        and not is_off(away + waiting, who, day)
        and tried.missing(away, day) < @shop.missing(away, day)
        and week.count(other => worker.works.has(other) or tried.has_agreed(who, other))
          <= (worker.max_days else 6)
    })
    .sorted_by(who => (@shop.earned(who), who))
}

pub fn Desk.without(self, gone: [Extra]) -> Desk {
  Desk { ..self, shop: Shop { ..@shop, extras: @shop.extras.filter(other => not gone.has(other)) } }
}

pub fn Shop.with_cover(self, who: Int, day: Int) -> Shop {
  Shop { ..copy self, extras: @extras + [Extra { day: When(day), who: Who(who) }] }
}

// The requests that are named before this cover is cancelled.
pub fn Desk.hurt_by(self, gone: [Extra]) -> List<Int> {
  after = @without(gone)
  numbers(@asked.size).filter(at => match @states[at] {
    :declined => false
    :waiting => @shop.is_safe(@away(), @asked[at]) and not after.shop.is_safe(@away(), @asked[at])
    else => after.short_days(at).any(day => gone.any(extra => extra.day == day))
      or gone.any(extra => @asked[at].who == extra.who and after.shop.left(@away(), extra.who) < 0)
  })
}

pub fn Desk.is_spare(self, extra: Extra) -> Bool {
  @without([extra]).shop.missing(@away(), extra.day) == 0
}

// The cover in the list's order.
pub fn Desk.extras_in_order(self) -> List<Extra> {
  @shop.extras.sorted_by(extra => extra.day * 6 + extra.who)
}

// Lapsed cover isn't marked spare.
pub fn Desk.marked_spare(self) -> List<Extra> {
  @extras_in_order().filter(extra => @shop.covers(extra.who, extra.day) and @is_spare(extra))
}

// The cover that s cancels.
pub fn Desk.going(self) -> List<Extra> {
  var taken = List<Extra>()
  for extra in @marked_spare() {
    shop = @without(taken + [extra]).shop
    if shop.missing(@away(), extra.day) == 0 and shop.left(@away(), extra.who) >= 0 {
      taken.push(extra)
    }
  }

  taken
}

// What becomes of a request, which is nothing if the choice isn't allowed.
pub fn Desk.after(self, at: Int, choice: Choice) -> State {
  match (@states[at], choice) {
    (_, :reopen) => :waiting
    (:waiting | :offered(_), :decline) => :declined
    (:offered(part), :approve) => :accepted(part)
    (:waiting, :overrule) if @shop.clash(@asked[at]) is none => :approved
    (:waiting, :approve) if @shop.is_safe(@away(), @asked[at]) => :approved
    (:waiting, :offer_part) if @shop.offer(@away(), @asked[at]) is some(part) => :offered(part)
    else => @states[at]
  }
}

pub fn date(day: Int) -> Text {
  if day < 5 { "2027-12-{day + 27}" } else { "2028-01-0{day - 4}" }
}

fn Week.text(self) -> Text {
  "{day_names[@first]}-{day_names[(@first + @length_less_one) % 7]}"
}

pub fn Shop.people_csv(self) -> Text {
  var text = "name,skills,works,allowance,max_days\n"
  for who, worker in @workers {
    skills = numbers(3).filter(role => worker.can[role]).map(role => "{role_names[role]}").join(";")
    limit = worker.max_days.map(count => "{count}") else ""
    text += "{names[who]},{skills},{worker.works.text()},{worker.allowance},{limit}\n"
  }

  text
}

pub fn Shop.roles_csv(self) -> Text {
  var text = "role,needed,days,first,last\n"
  for at, demand in @demands {
    dates = demand.during.map(period => "{date(period.first())},{date(period.last())}") else ","
    text += "{role_names[at % 3]},{demand.count},{demand.on.text()},{dates}\n"
  }

  text
}

pub fn Shop.holidays_csv(self) -> Text {
  fair = if @open_holiday == @closed { "" } else { "{date(@open_holiday)},Fair,open\n" }
  "date,name,workplace\n{date(@closed)},Shut,closed\n{fair}"
}

pub fn Shop.cover_csv(self) -> Text {
  "name,date\n{@extras.map(extra => "{names[extra.who]},{date(extra.day)}\n").join("")}"
}

pub fn requests_csv(wishes: [Wish]) -> Text {
  var text = "name,first,last,received\n"
  for wish in distinct(wishes) {
    Away { who, first, last } = wish.away()
    text += "{names[who]},{date(first)},{date(last)},2027-05-0{wish.received + 1}\n"
  }

  text
}

fn draw_period(edit rng: random.Rng) -> Period {
  first = When(rng.below(11))
  Period { one_end: first, other_end: min(first + rng.below(8), 13) }
}

fn draw_week(edit rng: random.Rng) -> Week {
  Week { first: Weekday(rng.below(7)), length_less_one: Weekday(6 - rng.below(3)) }
}

fn draw_worker(edit rng: random.Rng) -> Worker {
  Worker {
    can: [rng.below(3) > 0, rng.below(3) > 0, rng.below(3) > 0],
    works: draw_week(edit rng),
    allowance: Allowance(2 + rng.below(11)),
    max_days: if rng.below(3) == 0 { none } else { MaxDays(7 - rng.below(3) / 2) },
  }
}

fn draw_demand(edit rng: random.Rng, has_dates: Bool) -> Demand {
  Demand {
    count: if rng.below(8) == 0 { 2 } else { 1 },
    on: draw_week(edit rng),
    during: if has_dates { draw_period(edit rng) } else { none },
  }
}

// A shop that's generated field by field can seldom be staffed at all. This one usually can, but
// only just, so that requests compete.
pub fn draw_shop(edit rng: random.Rng) -> Shop {
  var workers = [draw_worker(edit rng); 6], demands = [draw_demand(edit rng, has_dates: false); 5]
  for at in 1..6 { workers[at] = draw_worker(edit rng) }
  for at in 1..5 { demands[at] = draw_demand(edit rng, has_dates: at >= 3) }
  Shop { workers, demands, closed: When(rng.below(14)), open_holiday: When(rng.below(14)) }
}

// Most of these are on days off, and the rest have lapsed.
pub fn draw_extras(edit rng: random.Rng, shop: Shop) -> List<Extra> {
  var extras = List<Extra>()
  for _ in 0..24 {
    extra = Extra { day: When(rng.below(14)), who: Who(rng.below(6)) }
    if not shop.works(extra.who, extra.day) or rng.below(16) == 0 { extras.push_unique(extra) }
  }

  extras
}

pub fn draw_wishes(edit rng: random.Rng) -> List<Wish> {
  numbers(6).map(_ => Wish {
    who: Who(rng.below(6)),
    period: draw_period(edit rng),
    received: Few(rng.below(3)),
  })
}
