import ./fixtures { ana, ana_covers, bakery, bo, cy, in_july, july, waiting }

test "the oldest request is first, and a tie keeps its order" {
  entries = [(ana(5, 5), 2), (cy(5, 5), 1), (bo(5, 5), 1)].map(((asked, received)) => Entry {
    request: Request { leave: asked, received },
  })

  expect Queue(bakery(), entries).entries.map(entry => entry.request.leave.person) == [2, 1, 0]
}

test "an approval blocks requests that need the same staff or the same allowance" {
  requests = waiting([ana(5, 9), bo(9, 12), cy(10, 10), ana(19, 27), ana(26, 27), cy(5, 10)])

  // The last is over its allowance already, so this approval isn't what blocks it.
  expect requests.blocked_by(ana(5, 9)) == [1, 3]
}

test "an unsafe request is approved only by overruling" {
  var requests = waiting([ana(5, 9), bo(9, 12)])
  requests.decide(0, :approve)
  expect requests.decide(1, :approve) fails :not_safe
  requests.decide(1, :overrule)
  expect requests.booked() == [ana(5, 9), bo(9, 12)]
}

test "an offer holds its days until it's turned down" {
  var requests = waiting([ana(5, 9), bo(9, 13), cy(12, 12)])
  expect requests.decide(1, :offer_part) fails :already_safe
  requests.decide(0, :approve)
  requests.decide(1, :offer_part)
  expect requests.entries[1].status == :offered(in_july(10, 13))
  expect requests.decide(2, :approve) fails :not_safe
  expect requests.decide(2, :offer_part) fails :no_workable_part

  var accepted = copy requests
  accepted.decide(1, :approve)
  expect accepted.entries[1].status == :accepted(in_july(10, 13))

  requests.decide(1, :decline)
  requests.decide(2, :approve)
  expect requests.booked() == [ana(5, 9), cy(12, 12)]
}

test "a decision stands until it's reopened" {
  var requests = waiting([ana(5, 9)])
  expect requests.decide(0, :reopen) fails :not_decided
  requests.decide(0, each(Action.approve, Action.decline))
  for action in [Action.approve, Action.overrule, Action.decline, Action.offer_part] {
    expect requests.decide(0, action) fails :already_decided
  }

  requests.decide(0, :reopen)
  expect requests.entries[0].status is :waiting and requests.booked() == []
}

test "leave that spans its person's cover can't be approved, even by overruling" {
  // The second is on a usual workday, so it has lapsed.
  first = each(10, 9)
  var requests = waiting([ana(8, 12)], [ana_covers(11), ana_covers(first)])
  expect requests.decide(0, each(Action.approve, Action.overrule)) fails :covering("Ana", _)
  expect requests.assess_all()[0].covering == july(first) and requests.booked() == []
}
