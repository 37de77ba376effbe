import ./fixtures { ana, ana_covers, bo, bo_covers, cy, cy_covers, waiting }

fn decided() -> Queue {
  var requests = waiting([cy(30, 33), ana(12, 16), bo(15, 19), cy(5, 5), bo(26, 26)])
  requests.decide(0, :approve)
  requests.decide(1, :approve)
  requests.decide(2, :offer_part)
  requests.decide(3, :decline)
  requests
}

test "there's a reply for each decision, and none for a request that's waiting" {
  text = replies(decided())
  expect text.starts_with("""
    To: Cy
    Subject: Your leave request for Fri 30 Jul to Mon 2 Aug 2027

    Hi Cy,

    Your leave for Fri 30 Jul to Mon 2 Aug 2027 is approved.
    That uses 3 days of your allowance, and leaves 0 days.

    ---
    """)
  expect text.lines().filter(line => line.starts_with("To: "))
    == ["To: Cy", "To: Ana", "To: Bo", "To: Cy"]
}

test "the calendar has a chart for each month with leave in it" {
  expect calendar(decided()) == """
    Leave calendar

    # on leave   ? offered, and not yet accepted   . day off   * closed

    July 2027
         1  2  3  4  5  6  7  8  9 10 11 12 13 14 15 16 17 18 19 20 21 22 23 24 25 26 27 28 29 30 31
        Th Fr Sa Su Mo Tu We Th Fr Sa Su Mo Tu We Th Fr Sa Su Mo Tu We Th Fr Sa Su Mo Tu We Th Fr Sa
    Ana        .  .                 .  .  #  #  *  #  #  .  .                 .  .                 .
    Bo            .                    .        *        ?  .  ?                 .
    Cy            .                    .        *           .                    .              #  #

      Ana: Mon 12 Jul to Fri 16 Jul 2027
      Bo: Sat 17 Jul to Mon 19 Jul 2027 (offered)
      Cy: Fri 30 Jul to Mon 2 Aug 2027
      Wed 14 Jul: Fair day (closed)
      Wed 21 Jul: Founders day (open)

    August 2027
        1  2  3  4  5  6  7  8  9 10 11 12 13 14 15 16 17 18 19 20 21 22 23 24 25 26 27 28 29 30 31
       Su Mo Tu We Th Fr Sa Su Mo Tu We Th Fr Sa Su Mo Tu We Th Fr Sa Su Mo Tu We Th Fr Sa Su Mo Tu
    Cy  .  #                 .                    .                    .                    .

      Cy: Fri 30 Jul to Mon 2 Aug 2027

    """
}

test "both files say so when there's nothing in them" {
  expect replies(waiting([ana(5, 9)])) == "Nothing has been decided yet.\n"
  expect calendar(waiting([ana(5, 9)])).contains("No leave is booked.")
}

// Bo's is on a usual workday, so it has lapsed.
fn with_cover() -> Queue {
  waiting([ana(33, 33)], [cy_covers(18), bo_covers(12), ana_covers(31), cy_covers(11)])
}

test "a note to each person who covers follows the replies" {
  var requests = with_cover()
  expect replies(requests).starts_with("To: Ana\nSubject: Your cover\n")
  requests.decide(0, :approve)
  text = replies(requests)
  expect text.lines().filter(line => line.starts_with("To: ")) == ["To: Ana", "To: Ana", "To: Cy"]
  expect text.ends_with("""
    To: Cy
    Subject: Your cover

    Hi Cy,

    Thank you for agreeing to cover on:
      Sun 11 Jul 2027
      Sun 18 Jul 2027
    That's 2 days earned, and added to your allowance.

    """)
}

test "the calendar shows cover, even for a person or a month with no leave" {
  var requests = with_cover()
  if each(false, true) { requests.decide(0, :approve) }
  expect calendar(requests).starts_with("""
    Leave calendar

    # on leave   ? offered, and not yet accepted   . day off   * closed   + cover

    July 2027
         1  2  3  4  5  6  7  8  9 10 11 12 13 14 15 16 17 18 19 20 21 22 23 24 25 26 27 28 29 30 31
        Th Fr Sa Su Mo Tu We Th Fr Sa Su Mo Tu We Th Fr Sa Su Mo Tu We Th Fr Sa Su Mo Tu We Th Fr Sa
    Ana        .  .                 .  .        *        .  .                 .  .                 +
    Cy            .                    +        *           +                    .

      Cy: Sun 11 Jul 2027 (cover)
      Cy: Sun 18 Jul 2027 (cover)
      Ana: Sat 31 Jul 2027 (cover)
      Wed 14 Jul: Fair day (closed)
    """)
}
