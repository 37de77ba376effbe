import ./fixtures { ana, ana_covers, bo, bo_covers, cy, cy_covers, july, waiting }
import ./leave { Leave }
import ./team { Holiday }

// A queue for the bakery that also needs a baker on Saturdays, and someone at the till on Sundays.
fn at_weekends(asked: [Leave], cover: [Cover] = []) -> Queue {
  var shop = fixtures.covered(cover)
  shop.needs[0].weekdays[5] = true
  shop.needs[1].weekdays[6] = true
  Queue(shop, waiting(asked).entries)
}

// Who could cover for the first request.
fn listed(requests: Queue) -> List<Text> {
  choices(requests, requests.assess_all()[0].gaps).map(choice => {
    name = choice.person.map(at => requests.team.name_of(at)) else "nobody"
    "{choice.gap.day - july(1) + 1} {name}"
  })
}

test "someone is listed for their day off, if they'd help by freeing a colleague" {
  // Ana can't work the till, but with her at the ovens Bo can.
  expect listed(at_weekends([cy(9, 10), ana(9, 9)])) == ["10 Ana"]

  var requests = at_weekends([cy(9, 10), ana(9, 9)])
  requests.decide(1, :approve)
  expect listed(requests) == ["9 nobody", "10 Ana"]
}

test "nobody is listed who is covering already, or whose skills aren't what's missing" {
  var requests = at_weekends([cy(10, 10), bo(10, 10)])
  requests.decide(1, :overrule)
  requests.book_cover(ana_covers(10))
  expect listed(requests) == ["10 nobody"]

  var shop = copy requests.team
  (shop.cover, shop.needs[0].count) = ([], 0)
  expect listed(Queue(shop, requests.entries)) == ["10 nobody"]
}

test "a waiting request or booked leave rules its person out, even on a day off in the middle" {
  var requests = at_weekends([cy(10, 10), ana(9, 12)])
  expect listed(requests) == ["10 nobody"]
  requests.decide(1, :approve)
  expect listed(requests) == ["10 nobody"]
  requests.decide(1, :reopen)
  requests.decide(1, :decline)
  expect listed(requests) == ["10 Ana"]
}

test "the days that were left out of an offer are free" {
  var requests = at_weekends([cy(10, 10), ana(8, 12), bo(12, 12)])
  requests.decide(2, :approve)
  requests.decide(1, :offer_part)
  expect listed(requests) == ["10 Ana"]
}

test "max_days counts from Monday to Sunday, and neither leave nor a holiday lowers the count" {
  var requests =
    at_weekends([cy(17, 17), ana(12, 13)], [ana_covers(11), ana_covers(12), ana_covers(25)])
  expect listed(requests) == ["17 Ana"]

  requests = at_weekends([cy(17, 17), ana(12, 13)], [ana_covers(18)])
  requests.decide(1, :approve)
  var shop = copy requests.team
  if each(false, true) {
    shop.holidays[july(18)] = Holiday { name: "Fete", is_open: false }
  }

  expect listed(Queue(shop, requests.entries)) == ["17 nobody"]
  shop.people[0].max_days = 7
  expect listed(Queue(shop, requests.entries)) == ["17 Ana"]
}

test "cover is spare if only waiting requests need it" {
  var requests = at_weekends([cy(10, 10)], [ana_covers(10)])
  expect is_spare(requests, ana_covers(10))
  requests.decide(0, :approve)
  expect not is_spare(requests, ana_covers(10))
}

test "all the spare cover is found by date and person, without any that's needed or has lapsed" {
  booked = [cy_covers(18), ana_covers(10), bo_covers(18), ana_covers(12), ana_covers(17)]
  var requests = at_weekends([cy(10, 10)], booked)
  requests.decide(0, :approve)
  expect all_spare(requests) == [ana_covers(17), bo_covers(18), cy_covers(18)]
}

test "of two people who are each spare on a day that needs one, the later in the list is kept" {
  requests = at_weekends([], [cy_covers(18), ana_covers(17), bo_covers(18)])
  expect split_spare(requests)
    == Split { going: [ana_covers(17), bo_covers(18)], kept: [cy_covers(18)] }
}

test "spare days are kept as far as booked leave uses them, and all of them if that's over" {
  earned = [cy_covers(11), cy_covers(18)]
  (last, going) = each((7, 2), (8, 1), (9, 0), (10, 0))
  var requests = waiting([cy(5, last)], earned)
  expect split_spare(requests) == Split { going: earned, kept: [] }
  requests.decide(0, :overrule)
  expect split_spare(requests) == Split { going: earned[..going], kept: earned[going..] }
}

test "a day that's kept for its person's allowance lets a colleague's go" {
  var requests = at_weekends([bo(5, 17)], [bo_covers(18), cy_covers(18)])
  requests.decide(0, :overrule)
  expect split_spare(requests) == Split { going: [cy_covers(18)], kept: [bo_covers(18)] }
}

fn hurt(requests: Queue, cancelled: [Cover]) -> List<(Size, Harm)> {
  hurt_by_cancelling(requests, cancelled).map(one => (one.at, one.harm))
}

test "cancelling hurts booked leave that needs the day, but not a request that's unsafe already" {
  var requests = at_weekends([cy(10, 10), bo(10, 10), bo(9, 10)], [ana_covers(10)])
  expect hurt(requests, [ana_covers(10)]) == [(0, :not_safe), (1, :not_safe), (2, :not_safe)]
  requests.decide(0, :approve)
  requests.decide(2, :decline)
  expect hurt(requests, [ana_covers(10)]) == [(0, :short([july(10)]))]

  requests.cancel_cover([ana_covers(10)])
  expect requests.team.cover == [] and requests.booked() == [cy(10, 10)]
}

test "cancelling hurts all the coverer's booked leave, or a request, that needs the day earned" {
  var requests = waiting([cy(5, 7), cy(8, 8), cy(21, 21), ana(12, 12)], [cy_covers(11)])
  for at in [0, 2, 3] { requests.decide(at, :approve) }
  expect hurt(requests, [cy_covers(11)]) == [(1, :not_safe)]
  requests.decide(1, :approve)
  expect hurt(requests, [cy_covers(11)]) == [(0, :over), (1, :over), (2, :over)]
}

test "days that are cancelled together can hurt a request that neither would alone" {
  both = [cy_covers(11), cy_covers(18)]
  var requests = waiting([cy(5, 8)], both)
  for one in both { expect hurt(requests, [one]) == [] }
  expect hurt(requests, both) == [(0, :not_safe)]
  requests.decide(0, :approve)
  expect hurt(requests, both) == [(0, :over)] and hurt(requests, []) == []
}

test "a request is named once, with each of those days that it would be short on" {
  both = [ana_covers(17), ana_covers(10)]
  var requests = at_weekends([bo(10, 24)], both)
  requests.decide(0, :overrule)
  expect hurt(requests, both) == [(0, :short([july(10), july(17)]))]
}
