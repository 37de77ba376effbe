import ./fixtures { ana, ana_covers, bo, cy, waiting }
import ./queue { Action }

// The reply to `asked` after these actions, once Ana has 5 to 9 July off.
fn reply_after(asked: Leave, actions: [Action]) -> Text {
  var requests = waiting([ana(5, 9), asked])
  requests.decide(0, :approve)
  for action in actions { requests.decide(1, action) }
  requests.entries[1].reply
}

test "an approval gives the cost, without the weekend and the holiday" {
  expect reply_after(ana(10, 15), [:approve]) == """
    Your leave for Sat 10 Jul to Thu 15 Jul 2027 is approved.
    That uses 3 days of your allowance, and leaves 2 days.
    """
  expect reply_after(cy(26, 29), [:overrule]).ends_with("and puts you 1 day over.")
}

test "a refusal gives the reasons that there are, and makes none up" {
  expect reply_after(cy(8, 12), [:decline]) == """
    I'm sorry that I can't approve your leave for Thu 8 Jul to Mon 12 Jul 2027.
    We couldn't fill every role on these days:
      Thu 8 Jul to Fri 9 Jul 2027 (1 short of Baker or Till)
    It needs 4 days of allowance, and you have 3 left.
    """
  expect reply_after(cy(12, 12), [:decline])
    == "I'm sorry that I can't approve your leave for Mon 12 Jul 2027."
}

test "a refusal or an offer gives the first day of the person's own cover as a reason" {
  var requests = waiting([ana(8, 12)], [ana_covers(11), ana_covers(10)])
  requests.decide(0, each(Action.decline, Action.offer_part))
  expect requests.entries[0].reply.lines()[1] == "You're covering on Sat 10 Jul 2027."
}

test "someone who is over their allowance is told that they have none left" {
  var requests = waiting([cy(5, 9), cy(12, 12)])
  requests.decide(0, :overrule)
  requests.decide(1, :decline)
  expect requests.entries[1].reply.ends_with("It needs 1 day of allowance, and you have 0 left.")
}

test "an offer is followed by a reply to its answer" {
  expect reply_after(bo(9, 13), [:offer_part]) == """
    I can't approve all of your leave for Fri 9 Jul to Tue 13 Jul 2027.
    We couldn't fill every role on these days:
      Fri 9 Jul 2027 (1 short of Baker)
    I can offer you Sat 10 Jul to Tue 13 Jul 2027.
    That uses 3 days of your allowance, and leaves 7 days.
    I'm holding those days for you, so please tell me whether you want them.
    """
  expect reply_after(bo(9, 13), [:offer_part, :approve])
    .starts_with("As we agreed, your leave for Sat 10 Jul to Tue 13 Jul 2027 is approved.")
  expect reply_after(bo(9, 13), [:offer_part, :decline]).starts_with("I'm no longer holding Sat 10")
  expect reply_after(bo(9, 13), [:offer_part, :reopen]) == ""
}

test "short days are joined only if they're next to each other and alike" {
  gaps = [(1, 1), (2, 1), (3, 2), (5, 2)].map(((day, missing)) => Gap {
    day,
    missing,
    scarce: [0],
    was_short: false,
  })

  expect gap_runs(gaps).map(run => (run.span.first, run.span.last)) == [(1, 2), (3, 3), (5, 5)]
  expect gap_runs(gaps, max_runs: 2) == gap_runs(gaps)[..2]
}

test "three or more roles are listed with commas" {
  shop = Team { ..fixtures.bakery(), roles: ["Baker", "Till", "Driver"] }
  expect shortage(shop, 2, [0, 1, 2]) == "2 short of Baker, Till or Driver"
}

type Date = Int where 1 <= it <= 24
type Length = Int where 0 <= it <= 6
type Position = Int where 0 <= it <= 3

// The number that follows these words in a reply.
fn figure(reply: Str, words: Str) -> Int? {
  rest = try reply.cut_text(words).1
  rest.cut(' ').0.to_int()
}

test "after an undo, the days in someone's replies add up, and the last gives their balance" (
  asked: [(Date, Length); 4],
  order: [Position; 4],
  undone: Position,
) {
  var requests = waiting(asked.map(((first, length)) => ana(first, first + length)))
  for at in order[..] + [undone] {
    requests.decide(at, :overrule) catch _ {}
  }

  requests.decide(undone, :reopen)
  var left = 10
  for entry in requests.entries.filter(one => one.status is :approved) {
    left -= figure(entry.reply, "That uses ") else panic("an approval gives its cost")
    said = if left < 0 { figure(entry.reply, "puts you ") } else { figure(entry.reply, "leaves ") }
    expect said == left.abs()
  }

  expect left == leave.allowance_left(requests.team, requests.booked(), 0)
}

test "an offer gets new figures in both places, and keeps its reasons and any words of hers" {
  var requests = waiting([ana(19, 29), bo(5, 5), ana(5, 9)])
  for at in [0, 1] { requests.decide(at, :approve) }
  requests.decide(2, :offer_part)
  before = requests.entries[2].reply
  expect before.contains("It needs 5 days of allowance, and you have 2 left.")
  expect before.contains("That uses 2 days of your allowance, and leaves 0 days.")

  requests.decide(1, :reopen)
  requests.decide(0, :reopen)
  after = before.replace("have 2 left", "have 10 left").replace("leaves 0 days", "leaves 8 days")
  expect requests.entries[2].reply == after and after.contains("Mon 5 Jul 2027 (1 short of Baker)")

  // As a spreadsheet might save decisions.csv, once she has added to the reply.
  edited = before.replace(".\n", ". Sorry.\r\n")
  expect with_new_figures(edited, requests.team, [], ana(5, 9), ana(6, 7))
    == after.replace(".\n", ". Sorry.\r\n")
}
