// A Session runs the view with no terminal.
import ./fixtures { ana, bo, cy, waiting }
import ./days
import ./leave { Leave }

const down = "\x1b[B"
const right = "\x1b[C"

fn screen_after(edit app: App, keys: Str, size: (Int, Int) = (80, 24)) -> Text {
  var session = ui.Session.new(size)
  session.send_keys(keys)
  session.render((edit provider) => with ui.View = edit provider { show(edit app) }).text()
}

test "the calendar shows each request, and marks those that the selected one would block" {
  var requests = waiting([ana(5, 9), bo(9, 13), bo(19, 22), cy(19, 24), ana(20, 26), cy(1, 2)])
  requests.decide(2, :approve)
  requests.decide(5, :decline)
  var app = App.new(requests)
  expect screen_after(edit app, "").lines()[..9].map(line => line.trim_end()).join("\n") == """
     Time off requests: 4 of 6 waiting
                                          5 Jul  12 Jul 19 Jul 26 Jul 2 Aug
      Asked  Who Dates         Status     MTWTFSSMT*TFSSMT*TFSSMTWTFSSMTWTFSS
    >  1 May Ana 5–9 Jul       safe       ░░░░░
       1 May Bo  9–13 Jul      at risk        ░░·░░
       1 May Bo  19–22 Jul     approved                 ████
       1 May Cy  19–24 Jul     short                    !!!!░░
       1 May Ana 20–26 Jul     short                     !!!░··░
       1 May Cy  1–2 Jul       declined  ‹
    """
}

test "the calendar follows the selection, and the day in a request too long to fit" {
  far = Leave {
    person: 0,
    span: days.Span { first: fixtures.day("2027-10-04"), last: fixtures.day("2027-12-31") },
  }

  var app = App.new(waiting([ana(5, 9), far]))
  expect screen_after(edit app, "").contains("5 Jul  12 Jul")
  expect screen_after(edit app, down).contains("27 Sep 4 Oct")
  expect screen_after(edit app, right.repeat(100)).contains("20 Dec 27 Dec")
  expect app.review?.day == far.span.last
}

test "an empty queue says so" {
  var app = App.new(waiting([]))
  expect screen_after(edit app, down + right).contains("There are no requests")
}
