// The state of the interface, and what the supervisor can do to it.
import ./days { Day, Span }
import ./folder
import ./leave { Assessment }
import ./offer
import ./queue { Queue }

// The selected request, and what its choices would lead to.
pub data Review {
  at: Size,
  day: Day,             // the day whose roster is shown
  blocked: List<Size>,  // the requests that approving it would block
  part: Span?,          // what could be offered, if it isn't safe
  blocked_by_part: List<Size>,
}

pub type Dialog = details

// The state is copied for each key, so its large parts are frozen.
pub type App {
  pub readonly queue: Frozen<Queue>,
  pub readonly assessments: Frozen<List<Assessment>>,
  pub readonly review: Review?,  // none if the queue is empty
  pub dialog: Dialog? = none,
  pub window_start: Int = days.monday(days.latest),  // the Monday at the left of the calendar
}

pub fn App.open(path: Path) -> App { App.new(folder.load(path).1) }

// Starts at the oldest request that's waiting.
pub fn App.new(take requests: Queue) -> App {
  oldest = requests.entries.find_where(entry => entry.status is :waiting) else 0
  assessments = Frozen.of(requests.assess_all())
  var app = App { queue: Frozen.of(requests), assessments, review: none }
  app.select(oldest)
  app
}

// Selects a request, on its first short day if it has one. Does nothing if there's no such request.
pub fn App.select(edit self, at: Int) {
  entry = @queue.entries.get(at) else return
  asked = entry.request.leave
  assessment = @assessments[at]
  day = assessment.gaps.first()?.day else asked.span.first
  var review = Review { at, day, blocked: [], part: none, blocked_by_part: [] }
  if entry.status is :waiting {
    review.blocked = @queue.blocked_by(asked)
    if not assessment.is_safe()
        and offer.longest_part(@queue.team, @queue.booked(), asked) is some(part) {
      review.part = part
      review.blocked_by_part = @queue.blocked_by(leave.Leave { person: asked.person, span: part })
    }
  }

  @review = review
}

// Moves to another day of the selected request.
pub fn App.move_day(edit self, step: Int) {
  edit review = @review else return
  if @queue.entries[review.at].request.leave.span.has(review.day + step) { review.day += step }
}
