// The small calendar at the top of the screen.
import system { FakeDisk }
import ../days
import ../fixtures { ana, bo, cy, waiting }
import ../leave { Leave }
import ./harness { down, right, start_bakery }

with Fs, Disk, FileInfo, FileControl = FakeDisk.new()

test "the calendar shows each request, and marks those that the selected one would block" {
  var requests = waiting([ana(5, 9), bo(9, 13), bo(19, 22), cy(19, 24), ana(20, 26), cy(1, 2)])
  requests.decide(2, :approve)
  requests.decide(5, :decline)
  var program = start_bakery(requests)
  expect program.draw().lines()[..9].map(line => line.trim_end()).join("\n") == """
     Time off requests: 4 of 6 waiting
                                          5 Jul  12 Jul 19 Jul 26 Jul 2 Aug
      Asked  Who Dates         Status     MTWTFSSMT*TFSSMT*TFSSMTWTFSSMTWTFSS
    >  1 May Ana 5–9 Jul       safe       ░░░░░
       1 May Bo  9–13 Jul      at risk        ░░·░░
       1 May Bo  19–22 Jul     approved                 ████
       1 May Cy  19–24 Jul     short                    !!!!░░
       1 May Ana 20–26 Jul     short                     !!!░··░
       1 May Cy  1–2 Jul       declined  ‹
    """
}

test "the calendar follows the selection, and the day in a request too long to fit" {
  far = Leave {
    person: 0,
    span: days.Span { first: fixtures.day("2027-10-04"), last: fixtures.day("2027-12-31") },
  }

  var program = start_bakery(waiting([ana(5, 9), far]))
  expect program.draw().contains("5 Jul  12 Jul")
  expect program.press(down).contains("27 Sep 4 Oct")
  expect program.press(right.repeat(100)).contains("20 Dec 27 Dec")
  expect program.app.review?.day == far.span.last
}

test "the scroll bar doesn't hide the last day of the calendar" {
  var program =
    start_bakery(waiting([ana(5, 9), bo(5, 45)] + List.filled_by(10, at => cy(5, 5 + at))))
  expect program.resize((74, 24)).lines()[4].contains("░·›")
}

test "at any width that has room for a week, each day in the heading has its mark" {
  others = List.filled_by(each(0, 10), at => cy(5, 5 + at))
  var program = start_bakery(waiting([ana(5, 9), bo(5, 120)] + others))
  for columns in 47..=130 {
    lines = program.resize((columns, 24)).lines().map(line => line.char_list())
    for at in 38..columns {
      if lines[2].get(at) is some(letter) and letter != ' ' { expect lines[4][at] is '░' | '·' }
    }
  }
}

test "an empty queue says so" {
  var program = start_bakery(waiting([]))
  expect program.press(down + right).contains("There are no requests")
}
