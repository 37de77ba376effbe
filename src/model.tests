// Compares the program, from its CSV files to its answers, with a slow model of SPEC.md that shares
// none of its code. The model's days are numbered from 0, which is Monday 5 July 2027.
import ./fixtures { in_july, july }
import ./queue { Action }
import ./queue_files
import ./team_files

const day_names = ["Mon", "Tue", "Wed", "Thu", "Fri", "Sat", "Sun"]

type Who = Int where 0 <= it <= 3
type When = Int where 0 <= it <= 9
type Allowance = Int where 0 <= it <= 7

data Worker { bakes: Bool, drives: Bool, day_off: When, allowance: Allowance }
data Wish { who: Who, one_end: When, other_end: When }

// It needs a baker every day, and a driver on weekdays.
data Shop { workers: [Worker; 4], closed: When, open_holiday: When }

// Someone is away from `first` to `last`.
data Away { who: Int, first: Int, last: Int }

fn Wish.away(self) -> Away {
  Away { who: @who, first: min(@one_end, @other_end), last: max(@one_end, @other_end) }
}

fn is_off(away: [Away], who: Int, day: Int) -> Bool {
  away.any(one => one.who == who and one.first <= day <= one.last)
}

fn Shop.works(self, who: Int, day: Int) -> Bool {
  day != @closed and day % 7 != @workers[who].day_off % 7
}

fn Shop.is_staffed(self, away: [Away], day: Int) -> Bool {
  present = [0, 1, 2, 3].filter(who => @works(who, day) and not is_off(away, who, day))
  day == @closed
    or present.any(
      baker => @workers[baker].bakes
        and (day % 7 >= 5 or present.any(driver => driver != baker and @workers[driver].drives))
    )
}

fn every_day() -> List<Int> { List.filled_by(10, day => day) }

fn Shop.used(self, away: [Away], who: Int) -> Int {
  every_day().count(day => is_off(away, who, day) and @works(who, day) and day != @open_holiday)
}

fn Shop.short_days(self, away: [Away], wish: Away) -> List<Int> {
  every_day().filter(
    day => wish.first <= day <= wish.last
      and @works(wish.who, day)
      and not @is_staffed(away + [wish], day)
  )
}

fn Shop.is_safe(self, away: [Away], wish: Away) -> Bool {
  used = @used(away + [wish], wish.who)
  @short_days(away, wish).is_empty()
    and (used <= @workers[wish.who].allowance or used == @used(away, wish.who))
}

fn Shop.best_part(self, away: [Away], wish: Away) -> Away? {
  gained = every_day().filter(
    day => wish.first <= day <= wish.last
      and @works(wish.who, day)
      and not is_off(away, wish.who, day)
  )
  for length in reverse 1..gained.size + 1 {
    for start in 0..=gained.size - length {
      part = Away { who: wish.who, first: gained[start], last: gained[start + length - 1] }
      if @is_safe(away, part) { return part }
    }
  }

  none
}

fn date(day: Int) -> Text { "2027-07-{(day + 5).zero_pad(2)}" }

fn load(shop: Shop, wishes: [Away]) -> queue.Queue {
  var people = "name,skills,works,allowance\n"
  for who, worker in shop.workers {
    skills = "{if worker.bakes { "Baker" } else { "" }};{if worker.drives { "Driver" } else { "" }}"
    works = "{day_names[(worker.day_off + 1) % 7]}-{day_names[(worker.day_off + 6) % 7]}"
    people += "P{who},{skills},{works},{worker.allowance}\n"
  }

  roles = "role,needed,days,first,last\nDriver,1,Mon-Fri,,\nBaker,1,Mon-Sun,,\n"
  var holidays = "date,name,workplace\n{date(shop.closed)},Shut,closed\n"
  if shop.open_holiday != shop.closed { holidays += "{date(shop.open_holiday)},Fair,open\n" }

  var requests = "name,first,last,received\n"
  for at, wish in reverse wishes {
    requests += "P{wish.who},{date(wish.first)},{date(wish.last)},2027-05-0{at + 1}\n"
  }

  queue_files.parse(team_files.parse(people, roles, holidays), requests, none)
}

type State = waiting | held(Away) | granted(Away) | refused

fn booked(states: [State]) -> List<Away> {
  states.filter_map(state => if state is :held(away) | :granted(away) { away } else { none })
}

// What becomes of a request, which is nothing if the action isn't allowed.
fn Shop.after(self, away: [Away], wish: Away, state: State, action: Action) -> State {
  match (state, action) {
    (_, :reopen) => :waiting
    (:waiting | :held(_), :decline) => :refused
    (:held(part), :approve) => :granted(part)
    (:waiting, :overrule) => :granted(wish)
    (:waiting, :approve) if @is_safe(away, wish) => :granted(wish)
    (:waiting, :offer_part) if not @is_safe(away, wish) and @best_part(away, wish) is some(part) =>
      :held(part)
    else => state
  }
}

test "it agrees with the model" (shop: Shop, drawn: [Wish; 4], steps: [(Who, Action); 6]) {
  wishes = drawn.map(wish => wish.away())
  var requests = load(shop, wishes), states = List.filled(4, State.waiting)
  for (chosen, action) in steps {
    requests.decide(chosen, action) catch _ {}
    states[chosen] = shop.after(booked(states), wishes[chosen], states[chosen], action)
    away = booked(states)
    expect requests.booked().map(one => (one.person, one.span))
      == away.map(one => (Size(one.who), in_july(one.first + 5, one.last + 5)))

    for at, assessment in requests.assess_all() {
      if states[at] is not :waiting { continue }
      wish = wishes[at]
      expect assessment.is_safe() == shop.is_safe(away, wish)
      expect assessment.gaps.map(gap => gap.day - july(5)) == shop.short_days(away, wish)
      expect assessment.gaps.all(gap => gap.was_short != shop.is_staffed(away, gap.day - july(5)))
      expect assessment.left == shop.workers[wish.who].allowance - shop.used(away, wish.who)
      expect assessment.cost == shop.used(away + [wish], wish.who) - shop.used(away, wish.who)
      expect requests.blocked_by(requests.entries[at].request.leave).map(other => Int(other))
        == [0, 1, 2, 3].filter(
          other => states[other] is :waiting
            and shop.is_safe(away, wishes[other])
            and not shop.is_safe(away + [wish], wishes[other])
        )
    }
  }
}
