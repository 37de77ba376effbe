// The requests, and what the supervisor has decided about each.
import unicode
import ./days { Day, Span, weekday }
import ./leave { Assessment, Leave }
import ./offer
import ./team { Cover, Team }
import ./wording

pub data Request { leave: Leave, received: Day }

// An offer holds its days until it's answered, so that nobody else is promised them. A request is
// withdrawn if its decision is undone after its row has left requests.csv.
pub type Status = waiting | withdrawn | approved | declined | offered(Span) | accepted(Span)

// The reply is worded when the decision is made, so that later decisions don't change its reasons.
// Its figures are worked out again only when other booked leave of its person's is given up.
pub data Entry {
  request: Request,
  status: Status = :waiting,
  reply: Text = "",
  is_listed: Bool = true,  // whether requests.csv has its row
}

// Of an offer, `approve` and `decline` record the answer. `overrule` approves even if it's unsafe,
// unless it spans its person's cover.
pub type Action = approve | overrule | decline | offer_part | reopen

pub type Refusal =
  | not_safe
  | covering(name: Text, day: Day)
  | already_safe
  | no_workable_part
  | already_decided
  | not_decided
  | withdrawn

pub type Queue { pub readonly team: Team, pub readonly entries: List<Entry> }
  claim every entry in @entries { entry.request.leave.person < @team.people.size }
  claim every entry in @entries { entry.is_within_request() }
  claim every cover in @team.cover { cover.person < @team.people.size }
  // Nobody is booked both to cover and to be on leave on one day.
  claim every entry in @entries {
    if entry.booking() is some(granted) { not leave.spans_cover(@team, granted) }
  }
  // The oldest request is first.
  claim every at in 1..@entries.size {
    @entries[at - 1].request.received <= @entries[at].request.received
  }

pub fn Queue.new(take team: Team, take entries: List<Entry>) -> Queue {
  require every entry in entries { entry.request.leave.person < team.people.size }
  require every entry in entries { entry.is_within_request() }
  require every cover in team.cover { cover.person < team.people.size }
  require every cover in team.cover { not entries.any(entry => entry.is_booked_on(cover)) }
  claim identical(result.team, old team) and is_permutation(result.entries, old entries)

  // Requests that came on the same day keep their order.
  claim keeps_ties(result.entries, old entries, (a, b) => a.request.received < b.request.received)

  entries.sort_by(entry => entry.request.received)
  Queue { team, entries }
}

// What a request is known by from one load to the next, when its position and its person's may
// both have changed.
pub data RequestKey { name: Text, span: Span, received: Day }

pub fn Entry.key(self, team: Team) -> RequestKey {
  require @request.leave.person < team.people.size

  name = unicode.name_key(team.name_of(@request.leave.person))
  RequestKey { name, span: @request.leave.span, received: @request.received }
}

pub fn Queue.find(self, key: RequestKey) -> Size? {
  claim if result is some(at) {
    at < @entries.size and @entries[at].key(@team) == key
  } else {
    every entry in @entries { entry.key(@team) != key }
  }

  @entries.find_where(entry => entry.key(@team) == key)
}

// Nobody is offered a day that they didn't ask for.
fn Entry.is_within_request(self) -> Bool {
  asked = @request.leave.span
  if @status is :offered(part) | :accepted(part) {
    asked.has(part.first) and asked.has(part.last)
  } else {
    true
  }
}

// The leave that this entry has been granted or offered.
pub fn Entry.booking(self) -> Leave? {
  claim (result is none) == (@status is :waiting | :withdrawn | :declined)
  claim if result is some(granted) {
    granted.person == @request.leave.person
      and granted.span
        == if @status is :offered(part) | :accepted(part) { part } else { @request.leave.span }
  }

  match @status {
    :waiting | :withdrawn | :declined => none
    :approved => @request.leave
    :offered(span) | :accepted(span) => Leave { person: @request.leave.person, span }
  }
}

// The leave that still matters: what's asked for while it's waiting, and then what's booked.
pub fn Entry.asked_or_booked(self) -> Leave? {
  if @status is :waiting { @request.leave } else { @booking() }
}

// Whether its leave is booked on this person's day of cover, even as a day off in the middle.
pub fn Entry.is_booked_on(self, cover: Cover) -> Bool {
  @booking() is some(granted) and granted.person == cover.person and granted.span.has(cover.day)
}

spec fn Entry.is_booked_for(self, person: Size) -> Bool {
  @booking() is not none and @request.leave.person == person
}

pub spec fn Entry.differs_only_in_reply(self, other: Entry) -> Bool {
  @request == other.request and @status == other.status and @is_listed == other.is_listed
}

pub fn Queue.booked(self) -> List<Leave> {
  claim every granted in result {
    any entry in @entries { entry.booking() == granted }
  }

  claim every entry in @entries {
    if entry.booking() is some(granted) { result.has(granted) }
  }

  @entries.filter_map(entry => entry.booking())
}

// Each entry has its assessment. For one that's booked, that shows which of its days fall short
// now.
pub spec fn Queue.is_assessed(self, found: [Assessment]) -> Bool {
  found.size == @entries.size and every at, entry in @entries {
    leave.is_assessed(@team, @booked(), entry.booking() else entry.request.leave, found[at])
  }
}

pub fn Queue.assess_all(self) -> List<Assessment> {
  claim @is_assessed(result)

  booked = @booked()
  @entries.map(entry => leave.assess(@team, booked, entry.booking() else entry.request.leave))
}

// The request is waiting and safe now, and wouldn't be safe once `granted` was booked.
pub spec fn Queue.is_blocked(self, granted: Leave, entry: Entry) -> Bool {
  entry.status is :waiting
    and leave.is_safe(@team, @booked(), entry.request.leave)
    and not leave.is_safe(@team, @booked() + [granted], entry.request.leave)
}

// `found` has the position of each blocked request once, oldest first.
pub spec fn Queue.is_blocked_list(self, granted: Leave, found: [Size]) -> Bool {
  (every at, entry in @entries { found.has(at) == @is_blocked(granted, entry) })
    and (every at in found { at < @entries.size })
    and every place in 1..found.size { found[place - 1] < found[place] }
}

pub fn Queue.blocked_by(self, granted: Leave) -> List<Size> {
  claim @is_blocked_list(granted, result)

  booked = @booked()
  var blocked = List<Size>()
  for at, entry in @entries {
    // The prover sometimes finds these by itself, but not reliably.
    invariant every done in 0..at { blocked.has(done) == @is_blocked(granted, @entries[done]) }
    invariant every found in blocked { found < at }

    // Each is added after all the earlier ones, so none is there twice.
    invariant every place in 1..blocked.size { blocked[place - 1] < blocked[place] }

    if entry.status is :waiting and leave.would_block(@team, booked, granted, entry.request.leave) {
      blocked.push(at)
    }
  }

  blocked
}

// Once the request `at` is decided, another's reply has changed only if it's to the same person's
// booked leave, and this request's was given up.
pub spec fn Queue.keeps_other_replies(self, before: Queue, at: Size) -> Bool {
  at < @entries.size and @entries.size == before.entries.size and every other, entry in @entries {
    if other != at and entry.reply != before.entries[other].reply {
      entry.is_booked_for(@entries[at].request.leave.person)
        and before.entries[at].booking() is not none
        and @entries[at].booking() is none
    }
  }
}

pub fn Queue.decide(edit self, at: Size, action: Action) fails Refusal {
  require at < @entries.size
  claim if fails { identical(self, old self) }
  claim identical(@team, old @team) and @entries.size == (old @entries).size
  claim every other, entry in @entries {
    if other == at {
      entry.request == (old @entries)[at].request
        and entry.is_listed == (old @entries)[at].is_listed
    } else {
      entry.differs_only_in_reply((old @entries)[other])
    }
  }

  claim @keeps_other_replies(old self, at)

  // Unless it's overruled, whatever is newly booked was safe.
  claim if action is not :overrule and @entries[at].booking() is some(granted) {
    (old @entries)[at].booking() == granted or leave.is_safe(@team, (old self).booked(), granted)
  }

  // The harm: no day that could be staffed is left short, and nobody goes further over their
  // allowance.
  claim if action is not :overrule { leave.does_no_harm(@team, (old self).booked(), @booked()) }

  // A safe request can always be approved.
  claim if action is :approve and (old @entries)[at].status is :waiting {
    (succeeds and @entries[at].status is :approved)
      == leave.is_safe(@team, (old self).booked(), @entries[at].request.leave)
  }

  // An offer is the longest workable part, and is refused only if all or none of it is workable.
  claim if action is :offer_part and (old @entries)[at].status is :waiting {
    asked = @entries[at].request.leave
    if leave.is_safe(@team, (old self).booked(), asked) {
      fails :already_safe
    } else if @entries[at].status is :offered(part) {
      offer.is_longest_part(@team, (old self).booked(), asked, part)
    } else {
      fails :no_workable_part and offer.is_longest_part(@team, (old self).booked(), asked, none)
    }
  }

  // Each action leads only where it says, and what's accepted is just what was offered.
  claim if succeeds {
    before = (old @entries)[at].status
    match @entries[at].status {
      :waiting => action is :reopen and @entries[at].reply == "" and @entries[at].is_listed
      :withdrawn => action is :reopen and @entries[at].reply == "" and not @entries[at].is_listed
      :approved => action is :approve | :overrule and before is :waiting
      :declined => action is :decline and before is :waiting | :offered(_)
      :offered(_) => action is :offer_part and before is :waiting
      :accepted(part) => action is :approve and before == :offered(part)
    }
  }

  // She can always decline, record the answer to an offer, or undo. Only cover stops an overruling.
  claim if (old @entries)[at].status is :waiting {
    if action is :overrule {
      succeeds == not leave.spans_cover(@team, @entries[at].request.leave)
    } else if action is :decline {
      succeeds
    }
  } else if action is :reopen and (old @entries)[at].status is not :withdrawn {
    succeeds
  }

  claim if (old @entries)[at].status is :offered(_) and action is :approve | :decline { succeeds }

  asked = @entries[at].request.leave
  booked = @booked()
  assessment = leave.assess(@team, booked, asked)
  is_safe = assessment.is_safe()
  status: Status = match (@entries[at].status, action) {
    (:withdrawn, _) => fail Refusal.withdrawn
    (:waiting, :approve | :overrule) if assessment.covering is some(day) => {
      fail Refusal.covering(@team.name_of(asked.person), day)
    }
    (:waiting, :approve) => if is_safe { :approved } else { fail Refusal.not_safe }
    (:waiting, :overrule) => :approved
    (:waiting, :offer_part) => {
      if is_safe { fail Refusal.already_safe }
      :offered(offer.longest_part(@team, booked, asked) else fail Refusal.no_workable_part)
    }
    (:waiting, :reopen) => fail Refusal.not_decided
    (:offered(span), :approve) => :accepted(span)
    (:waiting | :offered(_), :decline) => :declined
    (_, :reopen) => if @entries[at].is_listed { :waiting } else { :withdrawn }
    else => fail Refusal.already_decided
  }

  was_booked = @entries[at].booking() is not none
  @entries[at].reply = reply(@team, booked, @entries[at], status)
  @entries[at].status = status
  if was_booked and @entries[at].booking() is none { @renew_figures(asked.person) }
  proof if action is not :overrule {
    added = if status is :accepted(_) { none } else { @entries[at].booking() }
    if added is some(granted) {
      leave.safe_leave_does_no_harm(@team, booked, granted, @booked())
    } else {
      leave.less_leave_does_no_harm(@team, booked, @booked())
    }
  }
}

// Each reply to the person's booked leave counts only their booked leave that's above it.
fn Queue.renew_figures(edit self, person: Size) {
  claim identical(@team, old @team) and @entries.size == (old @entries).size
  claim every at, entry in @entries {
    entry.differs_only_in_reply((old @entries)[at])
      and (entry.reply == (old @entries)[at].reply or entry.is_booked_for(person))
  }

  var above = List<Leave>()
  for edit entry in @entries {
    if entry.booking() is some(granted) and granted.person == person {
      entry.reply =
        wording.with_new_figures(entry.reply, @team, above, entry.request.leave, granted)
      above.push(granted)
    }
  }
}

// It's the person's day off, nothing of theirs spans it, and their week has room for it.
pub spec fn Queue.is_free_for(self, cover: Cover) -> Bool {
  person = @team.people.get(cover.person) else return false
  not person.pattern[weekday(cover.day)]
    and not @team.cover.has(cover)
    and @team.days_in_week(cover.person, days.monday(cover.day)) + 1 <= person.max_days
    and every entry in @entries {
      if entry.request.leave.person == cover.person {
        (if entry.status is :waiting { not entry.request.leave.span.has(cover.day) })
          and not entry.is_booked_on(cover)
      }
    }
}

pub fn Queue.can_book(self, cover: Cover) -> Bool {
  require cover.person < @team.people.size
  claim result == @is_free_for(cover)

  person = @team.people[cover.person]
  not person.pattern[weekday(cover.day)]
    and not @team.cover.has(cover)
    and @team.count_days_in_week(cover.person, cover.day) < person.max_days
    and not @entries.any(
      entry => entry.request.leave.person == cover.person
        and entry.asked_or_booked() is some(own)
        and own.span.has(cover.day)
    )
}

pub fn Queue.book_cover(edit self, cover: Cover) {
  require cover.person < @team.people.size and @can_book(cover)
  claim @entries == old @entries
  claim identical(@team, Team { ..old @team, cover: (old @team).cover + [cover] })

  // The harm: nobody's week grows past their limit, and no request stops being safe.
  claim every at, person in @team.people {
    every day: Day {
      @team.days_in_week(at, days.monday(day))
        <= max(person.max_days, (old @team).days_in_week(at, days.monday(day)))
    }
  }

  claim every entry in @entries {
    if entry.asked_or_booked() is some(own) and leave.is_safe(old @team, @booked(), own) {
      leave.is_safe(@team, @booked(), own)
    }
  }

  @team.cover.push(cover)
}

// Leave stays booked, whatever that does to it.
pub fn Queue.cancel_cover(edit self, cancelled: [Cover]) {
  claim @entries == old @entries and identical(@team, (old @team).without(cancelled))

  @team = @team.without(cancelled)
}

// The reply that tells someone of a change to their entry.
fn reply(team: Team, booked: [Leave], entry: Entry, status: Status) -> Text {
  asked = entry.request.leave
  match status {
    :waiting | :withdrawn => ""
    :approved => wording.approval(team, booked, asked)
    :declined if entry.status is :offered(part) => wording.offer_dropped(part)
    :declined => wording.refusal(team, asked, leave.assess(team, booked, asked))
    :offered(part) => wording.offer(team, booked, asked, leave.assess(team, booked, asked), part)
    :accepted(part) => wording.offer_accepted(part)
  }
}
