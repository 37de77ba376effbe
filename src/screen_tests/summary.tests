// What the screen says of the selected request, and how it flags booked leave.
import system { FakeDisk }
import ../fixtures { ana, bo, cy, waiting }
import ../model_screen { boxed }
import ./crowd { Crowd, short_names }
import ./harness {
  add_row, change, copy_example, down, escape, has_all, read, right, selected_row, start,
  start_bakery, start_crowd, up,
}

with Fs, Disk, FileInfo, FileControl = FakeDisk.new()

test "a safe request shows its cost, whom it would block and who would fill each role" {
  var program = start_bakery(waiting([ana(5, 9), bo(9, 13)]))
  expect has_all(program.draw(), [
    "Ana, Mon 5 Jul to Fri 9 Jul 2027",
    "Safe: every day can still be staffed.",
    "Uses 5 days of allowance (10 days left).",
    "Approving it would block 1: Bo (9–13 Jul).",
    "Baker: Bo",
    "Till: Cy",
    "Away: Ana",
  ])
}

test "an unsafe request opens at its first short day, and shows the offer" {
  var requests = waiting([ana(8, 9), bo(7, 13), cy(13, 13), cy(19, 23)])
  requests.decide(0, :approve)
  var program = start_bakery(requests)
  expect has_all(program.draw(), [
    "Not safe: 2 days would fall short.",
    "! 8–9 Jul: 1 short of Baker",
    "You can offer Sat 10 Jul to Tue 13 Jul 2027.",
    "That offer would block 1: Cy (13 Jul).",
    "← Thu 8 Jul →",
    "Baker: 1 missing",
  ])
  expect program.press(right.repeat(3)).contains("No roles are needed.")
  expect has_all(program.press(down + down), ["over limit", "Not safe: it's over the allowance."])
}

test "what's safe is green, what's at risk is yellow, and what isn't safe is red" {
  var requests = waiting([ana(5, 9), bo(9, 13), cy(12, 16), ana(22, 22), bo(22, 22), cy(22, 22)])
  requests.decide(3, :approve)
  requests.decide(4, :overrule)
  var program = start_bakery(requests)
  for text in ["safe", "Safe:"] { expect program.color_of(text) == :green }
  for text in ["at risk", "would block 1"] { expect program.color_of(text) == :yellow }
  for text in ["over limit", "short", "approved!", "!"] { expect program.color_of(text) == :red }

  for (at, texts) in [
    (2, ["Not safe", "Uses 4 days"]),
    (4, ["This leave is booked", "! 22 Jul"]),
    (5, ["Not safe", "missing"]),
  ] {
    program.app.select(at)
    for text in texts { expect program.color_of(text) == :red }
  }
}

test "the warning before an overruling says whom it would block, and so does the offer" {
  var program = start_bakery(waiting([cy(5, 9), ana(6, 6), bo(9, 9)]), (120, 40))
  expect has_all(program.press("a"), [
    "Approve it anyway?",
    "Approving it would block 2: Ana (6 Jul), Bo (9 Jul).",
    "You can offer Mon 5 Jul to Wed 7 Jul 2027.",
    "That offer would block 1: Ana (6 Jul).",
  ])
}

test "if more are blocked than the summary has room for, it counts them, and Enter names them" {
  firsts = [5, 6, 7, 8, 9]
  others = firsts.flat_map(
    first => firsts
      .filter(last => last >= first)
      .flat_map(last => [bo(first, last)] + if last - first < 3 { [cy(first, last)] } else { [] })
  )
  var program = start_bakery(waiting([ana(5, 9)] + others))
  expect has_all(program.draw(), ["would block 27:", "…│"])
  expect program.press("\r").count("Jul)") == 27
}

test "short days don't crowd out the names of those whom an offer would block" {
  var program = start_crowd(Crowd { others: short_names(3), last: "2027-09-30" })
  expect program.draw().count("P12 (") == 2
}

test "Enter shows what the summary has no room for" {
  var requests = waiting([ana(1, 31), bo(1, 31)])
  requests.decide(0, :overrule)
  var program = start_bakery(requests)
  expect not program.draw().contains("! 26–30 Jul")
  expect program.draw().contains("…│")
  expect program.press("\r").contains("! 26–30 Jul")
  expect not program.press(escape).contains("! 26–30 Jul")
}

test "booked leave that falls short is flagged" {
  var requests = waiting([ana(8, 9), bo(9, 13)])
  requests.decide(0, :approve)
  requests.decide(1, :overrule)
  var program = start_bakery(requests)
  expect has_all(program.draw(), ["approved!", "some days fall short", "! 9 Jul: 1 short"])
}

test "an offer whose days fall short is flagged, before and after it's accepted" {
  var requests = waiting([ana(9, 9), bo(9, 13), cy(12, 12)])
  requests.decide(0, :approve)
  requests.decide(1, :offer_part)
  requests.decide(2, :overrule)
  var program = start_bakery(requests)
  expect has_all(program.press(down), ["9–13 Jul      offered!       x▒·!▒", "! 12 Jul"])
  expect program.press("a").contains("9–13 Jul      accepted!      x█·!█")
}

test "booked leave is flagged while its person is over their allowance" {
  copy_example()
  var program = start()
  _ = program.press("a")
  calendar = read("calendar.txt")

  (allowance, status, opening) = each(
    (5, "approved!", "Amara is 4 days over the allowance."),
    (8, "approved!", "Amara is 1 day over the allowance."),
    (9, "approved ", "Your leave for Mon 5 Jul"),
  )
  change("people.csv", "Mon-Fri,15", "Mon-Fri,{allowance}")
  expect selected_row(program.press("r")).ends_with("Amara  5–16 Jul      {status}  █████··█████")
  for key in ["", "\r"] {
    screen = program.press(key)
    expect boxed(screen.lines(), "Amara, Mon 5 Jul to Fri 16 Jul 2027")[0].starts_with(opening)
  }

  expect read("replies.txt").contains("leaves 6 days")
  expect read("calendar.txt") == calendar
}

test "all of someone's booked leave is flagged while they're over, even if it uses no allowance" {
  var program = start_bakery(waiting([cy(21, 21), cy(1, 2), cy(26, 26), ana(12, 12), cy(5, 6)]))
  expect has_all(program.press("anandnanay"), [
    "21 Jul        approved! ",
    "1–2 Jul       approved! ",
    "26 Jul        declined ",
    "12 Jul        approved ",
    "5–6 Jul       approved! ",
  ])
  expect program.color_of("Cy is 1 day over the allowance.") == :red
  expect not program.press(up + up).contains("over the allowance")
  expect not program.press("{up}u").contains("approved!")
}

test "an offer that's both over and short has one !, and is accepted without asking" {
  copy_example()
  var program = start()
  expect program.press("ano").contains("I can offer you Fri 16 Jul to Sat 24 Jul 2027.")
  change("people.csv", "Mon-Sat,16", "Mon-Sat,7")
  add_row("roles.csv", "Baker,2,Tue,2027-07-20,2027-07-20")

  screen = program.press("r")
  expect selected_row(screen).contains("Dev    12–24 Jul     offered!  ")
  expect boxed(screen.lines(), "Dev, Mon 12 Jul to Sat 24 Jul 2027")[..3] == [
    "Dev is 1 day over the allowance.",
    "This leave is booked, but some days fall short:",
    "! 20 Jul: 2 short of Baker or Driver",
  ]
  expect selected_row(program.press("a")).contains("accepted! ") and program.app.dialog is none
}
