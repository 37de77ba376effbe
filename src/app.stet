// The state of the interface, and what the supervisor can do to it.
import ./cover { Choice, Hurt, Split }
import ./days { Day, Span }
import ./folder { Folder, Record }
import ./leave { Assessment, Leave }
import ./offer
import ./pager { Seen }
import ./queue { Action, Queue, Refusal, RequestKey }
import ./team { Cover, Team }
import ./wording

// The selected request, and what its choices would lead to.
pub data Review {
  at: Size,
  day: Day,             // the day whose roster is shown
  blocked: List<Size>,  // the requests that approving it would block
  part: Span?,          // what could be offered, if it isn't safe
  blocked_by_part: List<Size>,
}

// Approving or offering is only a choice while a request is waiting, and then the review shows
// just what each would do, whether or not the request is safe.
spec fn Review.is_true_of(self, requests: Queue) -> Bool {
  entry = requests.entries.get(@at) else return false
  asked = entry.request.leave
  is_waiting = entry.status is :waiting
  asked.span.has(@day)
    and (if is_waiting { requests.is_blocked_list(asked, @blocked) } else { @blocked.is_empty() })
    and (if is_waiting and not leave.is_safe(requests.team, requests.booked(), asked) {
      offer.is_longest_part(requests.team, requests.booked(), asked, @part)
    } else {
      @part is none
    })
    and if @part is some(span) {
      requests.is_blocked_list(Leave { person: asked.person, span }, @blocked_by_part)
    } else {
      @blocked_by_part.is_empty()
    }
}

// Starts on the request's first short day, if it has one.
fn Review.new(requests: Queue, assessments: [Assessment], at: Size) -> Review {
  require at < requests.entries.size
  proved require requests.is_assessed(assessments)
  claim result.at == at and result.is_true_of(requests)

  entry = requests.entries[at]
  asked = entry.request.leave
  day = assessments[at].gaps.first()?.day else asked.span.first
  var review = Review { at, day, blocked: [], part: none, blocked_by_part: [] }
  if entry.status is :waiting {
    review.blocked = requests.blocked_by(asked)
    if not assessments[at].is_safe()
        and offer.longest_part(requests.team, requests.booked(), asked) is some(part) {
      review.part = part
      review.blocked_by_part = requests.blocked_by(Leave { person: asked.person, span: part })
    }
  }

  review
}

// Each dialog holds its own state, so it starts afresh whenever it's opened. `chosen` is a row of
// its list. `gone` names the request that was selected, if a reload has taken it out of the queue.
pub type Dialog =
  | details
  | confirm(action: Action, seen: Seen)
  | gone(name: Text, span: Span)
  | find_cover(choices: Frozen<List<Choice>>, chosen: Size)
  | all_cover(chosen: Size)
  | cancel_cover(CancelQuestion)

// What u or s would cancel.
pub type Cancellation = one(Cover) | spare(Split)

pub fn Cancellation.going(self) -> List<Cover> {
  claim if self is :one(cover) { result == [cover] }
  claim if self is :spare(split) { result == split.going }

  match self {
    :one(cover) => [cover]
    :spare(split) => split.going
  }
}

pub data CancelQuestion {
  cancellation: Frozen<Cancellation>,
  hurt: Frozen<List<Hurt>>,
  chosen: Size,  // the row to go back to in the list of all cover
  seen: Seen = [],
}

// What came of the last action.
pub data Notice { text: Text, is_problem: Bool = false }

// The state is copied for each key, so its large parts are frozen.
pub type App {
  pub readonly folder: Folder,
  pub readonly queue: Frozen<Queue>,
  pub readonly assessments: Frozen<List<Assessment>>,
  pub readonly review: Review?,  // none if the queue is empty
  pub readonly notice: Notice? = none,
  pub dialog: Dialog? = none,
  pub window_start: Int = days.monday(days.latest),  // the Monday at the left of the calendar
}
  // What the screen is drawn from is never wrong, or left over from before a decision.
  claim @queue.is_assessed(@assessments.value)
  claim if @review is some(review) { review.is_true_of(@queue) } else { @queue.entries.is_empty() }

// The folder and the queue come from one load, so a save can't put old decisions over newer ones.
spec fn App.is_from(self, loaded: (Folder, Queue)) -> Bool {
  identical(@folder, loaded.0) and identical(@queue.value, loaded.1)
}

pub fn App.open(path: Path) -> App {
  claim if succeeds {
    any folder.load(_) returned loaded { result.is_from(loaded) }
  }

  (opened, requests) = folder.load(path)
  App.new(opened, requests)
}

// Unless one is `selected`, it starts at the oldest request that's waiting.
fn App.new(take opened: Folder, take requests: Queue, selected: Size? = none) -> App {
  require if selected is some(at) { at < requests.entries.size }
  claim result.is_from((old opened, old requests))
  claim if selected is some(at) { result.review?.at == at }

  at = selected else requests.entries.find_where(entry => entry.status is :waiting) else 0
  assessments = requests.assess_all()
  review = if requests.entries.is_empty() { none } else { Review(requests, assessments, at) }
  App { folder: opened, queue: Frozen.of(requests), assessments: Frozen.of(assessments), review }
}

fn App.selected_key(self) -> RequestKey? { @queue.entries[(try @review).at].key(@queue.team) }

pub fn App.reload(edit self) {
  claim Folder.reload called
  claim if Folder.reload returned _ {
    any Folder.reload(_) returned loaded { @is_from(loaded) }
  } else {
    @is_from((old @folder, (old @queue).value)) and @review == old @review
  }

  // It selects another request only if this one has left the queue, and then it says so.
  claim if (old self).selected_key() is some(key) and @selected_key() != key {
    @dialog is some(:gone(_, _)) and every entry in @queue.entries { entry.key(@queue.team) != key }
  }

  (opened, requests) = @folder.reload() catch e { return @warn("Couldn't reload: {e.message}") }
  kept = if @selected_key() is some(key) { requests.find(key) } else { none }
  var dialog: Dialog? = none
  if kept is none and @review is some(review) {
    asked = @queue.entries[review.at].request.leave
    dialog = :gone(@queue.team.name_of(asked.person), asked.span)
  }

  self = App.new(opened, requests, selected: kept)
  @dialog = dialog
  @notice = Notice { text: "Reloaded." }
}

// Does nothing if there's no such request.
pub fn App.select(edit self, at: Int) {
  if not (0 <= at < @queue.entries.size) { return }
  @review = Review(@queue, @assessments.value, at)
  @notice = none
}

// Moves to another day of the selected request.
pub fn App.move_day(edit self, step: Int) {
  edit review = @review else return
  if @queue.entries[review.at].request.leave.span.has(review.day + step) { review.day += step }
}

// Goes to the next request that's waiting, and round to the oldest after the last.
pub fn App.select_next_waiting(edit self) {
  after = (@review else return).at + 1
  count = @queue.entries.size
  for step in 0..count {
    at = (after + step) % count
    if @queue.entries[at].status is :waiting { return @select(at) }
  }

  @notice = Notice { text: "Nothing is waiting." }
}

// The screen never shows a change that wasn't saved in its record, and it shows whatever was.
spec fn App.shows_what_was_saved(self, before: App, record: Record) -> Bool {
  (identical(@queue.value, before.queue.value)
      or any Folder.save(_, saved, written) returned _ {
        identical(saved, @queue.value) and written == record
      })
    and every Folder.save(_, saved, _) returned _ { identical(saved, @queue.value) }
}

// Every decision and change to cover goes through here, and keeps the selection. `record` is the
// part that has changed, and `done` is what the screen then says. Returns whether it was saved.
fn App.save_and_show(edit self, take next: Queue, record: Record, take done: Text) -> Bool {
  proved require next.entries.size == @queue.entries.size
  claim identical(@queue.value, if result { old next } else { (old @queue).value })

  @folder.save(next, record) catch e {
    @warn("Couldn't save: {e.message}")
    return false
  }

  assessments = next.assess_all()
  if @review is some(review) { @review = Review(next, assessments, review.at) }
  @assessments = Frozen.of(assessments)
  @queue = Frozen.of(next)
  @notice = Notice { text: done }
  true
}

// The selection stays where it is, so that a key pressed twice can't decide a request unseen.
pub fn App.decide(edit self, action: Action) {
  claim @shows_what_was_saved(old self, :decisions)

  // Whatever the rules allow is saved.
  claim if old @review is some(review) { Queue.decide(_, review.at, action) called }
  claim after Queue.decide(_, _, _) returned _ { Folder.save called }

  // It overrules only if it's asked to.
  claim before Queue.decide(_, _, taken) { taken == action }

  // Only the request on the screen is decided.
  claim @queue.entries.size == (old @queue).entries.size and every at, entry in @queue.entries {
    entry.differs_only_in_reply((old @queue).entries[at]) or (old @review)?.at == at
  }

  claim if old @review is some(review) { @queue.keeps_other_replies(old @queue, review.at) }

  // A new offer is the part that the screen showed.
  claim if old @review is some(review) and @queue.entries[review.at].status is :offered(part) {
    (old @queue).entries[review.at].status == :offered(part) or review.part == part
  }

  claim if action is not :overrule {
    leave.does_no_harm(@queue.team, (old @queue).booked(), @queue.booked())
  }

  at = (@review else return).at
  var next: Queue = copy @queue
  next.decide(at, action) catch refusal { return @refuse(refusal) }
  proof if next.entries[at].status is :offered(part) {
    offer.only_one_is_longest(
      @queue.team,
      @queue.booked(),
      @queue.entries[at].request.leave,
      @review?.part,
      part,
    )
  }

  var done: Text = confirmation(next.entries[at].status)
  if other_replies(next, at) != other_replies(@queue, at) {
    done += "\nTheir other replies have new figures."
  }

  _ = @save_and_show(next, :decisions, done)
}

// Lists who could cover the selected request's short days, starting at the first person.
pub fn App.find_cover(edit self) {
  at = (@review else return).at
  if @queue.entries[at].asked_or_booked() is none {
    return @warn("It isn't waiting or booked, so there's nothing to cover.")
  }

  gaps = @assessments[at].gaps
  if gaps.is_empty() {
    @notice = Notice { text: "It has no short days, so there's no need for cover." }
    return
  }

  choices = cover.choices(@queue, gaps)
  chosen = choices.find_where(choice => choice.person is not none) else 0
  @dialog = :find_cover(Frozen.of(choices), chosen)
  @notice = none
}

pub fn App.book_cover(edit self, booked: Cover) {
  claim @shows_what_was_saved(old self, :cover)
  claim Queue.book_cover(_, booked) called and Folder.save called

  // It decides no request.
  claim @queue.entries == (old @queue).entries

  var next: Queue = copy @queue

  // allow(slow-guard): that's once for each key, and far quicker than assessing the queue.
  next.book_cover(booked)
  done = "{@queue.team.name_of(booked.person)} is booked to cover on {days.text(booked.day)}."
  _ = @save_and_show(next, :cover, done)
}

pub fn App.list_cover(edit self) {
  @dialog = :all_cover(0)
  @notice = none
}

pub fn App.ask_to_cancel(edit self, take cancellation: Cancellation, chosen: Size) {
  hurt = cover.hurt_by_cancelling(@queue, cancellation.going())
  @dialog = :cancel_cover(CancelQuestion {
    cancellation: Frozen.of(cancellation),
    hurt: Frozen.of(hurt),
    chosen,
  })

  @notice = none
}

pub fn App.ask_to_cancel_spare(edit self, chosen: Size) {
  // It asks about just the spare cover that can go, and all that cancelling it together would do.
  claim identical(@queue.value, (old @queue).value)
  claim if cover.split_spare(@queue).going.is_empty() {
    @dialog == old @dialog
  } else {
    @dialog is some(:cancel_cover(question))
      and question.cancellation.value == :spare(cover.split_spare(@queue))
      and question.hurt.value == cover.hurt_by_cancelling(@queue, question.cancellation.going())
  }

  // The harm: what it asks to cancel makes no day short, and takes nobody over their allowance.
  claim if @dialog != old @dialog and @dialog is some(:cancel_cover(question)) {
    cover.is_harmless(
      @queue.team,
      @queue.team.without(question.cancellation.going()),
      @queue.booked(),
    )
  }

  split = cover.split_spare(@queue)
  if not split.going.is_empty() { return @ask_to_cancel(:spare(split), chosen) }
  text = if split.kept.is_empty() {
    "No cover is spare."
  } else {
    "The spare cover is still needed."
  }

  @notice = Notice { text }
}

// `chosen` is the row that was chosen in the list of all cover.
pub fn App.cancel_cover(edit self, cancellation: Cancellation, chosen: Size) {
  claim @shows_what_was_saved(old self, :cover)
  claim Queue.cancel_cover(_, cancellation.going()) called and Folder.save called

  // It all goes together, in one save, and no other cover does.
  claim Folder.save.calls.size == 1
  claim before Folder.save(_, saved, _) {
    (old @queue).team.is_without(cancellation.going(), saved.team)
  }

  // Leave stays booked.
  claim @queue.entries == (old @queue).entries

  // If it can't be saved, the dialogs close, so that r can reload.
  @dialog = none
  cancelled = cancellation.going()
  var next: Queue = copy @queue
  next.cancel_cover(cancelled)

  // The list stays open, so that another u can't undo a decision by mistake.
  list = Dialog.all_cover(row_after_cancelling(@queue.team, cancelled, chosen))
  if @save_and_show(next, :cover, cancelled_text(@queue.team, cancellation)) { @dialog = list }
}

// The chosen row moves up, past those above it that go. If it goes with all below it, the last is
// chosen.
fn row_after_cancelling(team: Team, cancelled: [Cover], chosen: Size) -> Size {
  listed = team.sorted_cover()
  above = listed[..chosen].count(one => not cancelled.has(one))
  is_any_left = listed[chosen..].any(one => not cancelled.has(one))
  if is_any_left { above } else { max(above - 1, 0) }
}

fn App.refuse(edit self, refusal: Refusal) {
  match refusal {
    :not_safe => @dialog = :confirm(:overrule, seen: [])
    :covering(name, day) => {
      @warn("{name} is covering on {days.short_text(day)}. Press v, and cancel the cover first.")
    }
    :already_safe => @warn("All of it is safe, so there's no need to offer a part.")
    :no_workable_part => @warn("There's no workable part to offer.")
    :already_decided => @warn("That's been decided. Press u to undo the decision.")
    :not_decided => @warn("There's no decision to undo.")
    :withdrawn => @warn("To decide it again, put its row back in requests.csv and press r.")
  }
}

fn App.warn(edit self, take text: Text) { @notice = Notice { text, is_problem: true } }

fn other_replies(requests: Queue, at: Size) -> List<Text> {
  var replies = requests.entries.map(entry => entry.reply)
  _ = replies.remove(at)
  replies
}

table confirmation(status: queue.Status) -> Str {
  :waiting     => "It's waiting again. If you've sent its reply, let them know."
  :withdrawn   => "It's withdrawn. If you've sent its reply, let them know."
  :approved    => "Approved. Press n for the next request."
  :declined    => "Declined. Press n for the next request."
  :offered(_)  => "Offered. When they answer, press a if they accept, or d if they don't."
  :accepted(_) => "The offer is accepted. Press n for the next request."
}

fn cancelled_text(team: Team, cancellation: Cancellation) -> Text {
  match cancellation {
    :one(Cover { day, person }) =>
      "{team.name_of(person)}'s cover on {days.text(day)} is cancelled. Let them know."
    :spare(split) => "Cancelled {wording.day_count(split.going.size)} of cover. Let them know."
  }
}
