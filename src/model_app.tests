// Presses keys in the program and in the model, and compares what they show and write after each
// one.
import random
import system { FakeDisk }
import ./model { Choice, Desk, Shop, Wish, numbers }
import ./model_screen { boxed, dialog_rows, options }
import ./model_text
import ./screen_tests/harness { read, write }

with Fs, Disk, FileInfo, FileControl = FakeDisk.new()

// A screen that cuts nothing off.
const roomy = (170, 100)

// `change_files` gives the shop other people, needs and holidays, and then reloads.
table Step     | key: Str {
  approve      | "a"
  next         | "n"
  offer        | "o"
  yes          | "y"
  down         | "\x1b[B"
  decline      | "d"
  undo         | "u"
  up           | "\x1b[A"
  left         | "\x1b[D"
  right        | "\x1b[C"
  enter        | "\r"
  escape       | "\x1b"
  find_cover   | "c"
  view_cover   | "v"
  cancel_spare | "s"
  reload       | "r"
  change_files | "r"
  restart      | ""
}

type Dialog = warning | details | finder | all_cover | cancel | spare

data Sitting {
  desk: Desk,
  replies: List<List<Text>>,
  at: Int = 0,
  day: Int = 0,
  dialog: Dialog? = none,
  chosen: Int = 0,
  notice: Text = "",  // how the answer to the last key begins, if that was a decision
  has_new_figures: Bool = false,
}

fn Sitting.select(edit self, at: Int) {
  wish = @desk.asked.get(at) else return
  @at = at
  @day = @desk.shop.short_days(@desk.away(), @desk.held(at) else wish).first() else wish.first
}

fn Sitting.waiting(self) -> List<Int> {
  numbers(@desk.asked.size).filter(at => @desk.states[at] is :waiting)
}

fn Sitting.start(edit self) {
  @dialog = none
  @select(@waiting().first() else 0)
}

fn Sitting.decide(edit self, choice: Choice) {
  state = @desk.after(@at, choice)
  @dialog = none
  if state == @desk.states[@at] { return @refuse(choice) }
  @notice = match state {
    :waiting => "It's waiting again."
    :approved => "Approved."
    :declined => "Declined."
    :offered(_) => "Offered."
    :accepted(_) => "The offer is accepted."
  }

  @replies[@at] = model_text.reply(@desk, @at, state)
  was_held = @desk.held(@at) is not none
  @desk.states[@at] = state
  if was_held and @desk.held(@at) is none {
    updated = model_text.with_new_figures(@desk, @replies, @desk.asked[@at].who)
    @has_new_figures = updated != @replies
    @replies = updated
  }

  @select(@at)
}

fn Sitting.refuse(edit self, choice: Choice) {
  if @desk.states[@at] is not :waiting {
    @notice = "That's been decided."
  } else if choice is :approve {
    wish = @desk.asked[@at]
    if @desk.shop.clash(wish) is some(day) {
      date = model_text.short_dates(day, day)
      @notice =
        "{model.names[wish.who]} is covering on {date}. Press v, and cancel the cover first."
    } else {
      @dialog = :warning
    }
  } else if choice is :reopen {
    @notice = "There's no decision to undo."
  } else if @desk.shop.is_safe(@desk.away(), @desk.asked[@at]) {
    @notice = "All of it is safe"
  } else {
    @notice = "There's no workable part"
  }
}

fn Sitting.find_cover(edit self) {
  listed = options(@desk, @at)
  if @desk.states[@at] is :declined {
    @notice = "It isn't waiting or booked"
  } else if listed.is_empty() {
    @notice = "It has no short days"
  } else {
    @dialog = :finder
    @chosen = listed.find_where(option => option.who is not none) else 0
  }
}

// An arrow goes to the next person, or else to the next row.
fn Sitting.move_in_finder(edit self, step: Int) {
  listed = options(@desk, @at)
  ahead = numbers(listed.size)
    .map(count => @chosen + (count + 1) * step)
    .filter(at => 0 <= at < listed.size)
  @chosen = ahead.first_where(at => listed[at].who is not none) else ahead.first() else @chosen
}

fn Sitting.book_cover(edit self) {
  option = options(@desk, @at)[@chosen]
  who = option.who else return
  @desk.shop = @desk.shop.with_cover(who, option.day)
  @notice = "{model.names[who]} is booked to cover on {model_text.named_day(option.day)}."
  @dialog = none
  @select(@at)
}

fn Sitting.cancel_cover(edit self) {
  extra = @desk.extras_in_order()[@chosen]
  @desk = @desk.without([extra])
  @notice = "{model.names[extra.who]}'s cover on {model_text.named_day(extra.day)} is cancelled."
  @dialog = :all_cover
  @move_in_cover(0)
  @select(@at)
}

fn Sitting.ask_about_spare(edit self) {
  if @desk.marked_spare().is_empty() {
    @notice = "No cover is spare."
  } else if @desk.going().is_empty() {
    @notice = "The spare cover is still needed."
  } else {
    @dialog = :spare
  }
}

fn Sitting.cancel_spare(edit self) {
  gone = @desk.going()
  next = copy @desk.extras_in_order()[@chosen..].first_where(extra => not gone.has(extra))
  @desk = @desk.without(gone)
  @chosen = @desk.extras_in_order().find_where(extra => next == extra) else @desk.shop.extras.size
  @notice = "Cancelled {model_text.days(gone.size)} of cover. Let them know."
  @dialog = :all_cover
  @move_in_cover(0)
  @select(@at)
}

fn Sitting.move_in_cover(edit self, step: Int) {
  @chosen = max(min(@chosen + step, @desk.shop.extras.size - 1), 0)
}

fn Sitting.take_step(edit self, step: Step) {
  (@notice, @has_new_figures) = ("", false)
  match (@dialog, step) {
    (none, _) | (_, :restart) | (some(:details), :left | :right) => @use_key(step)
    (some(:warning), :yes) => @decide(:overrule)
    (some(:warning), :next | :escape) | (some(:details), :enter | :escape) => @dialog = none
    (some(:finder | :all_cover), :escape) => @dialog = none
    (some(:finder), :up) => @move_in_finder(-1)
    (some(:finder), :down) => @move_in_finder(1)
    (some(:finder), :yes) => @book_cover()
    (some(:all_cover), :up) => @move_in_cover(-1)
    (some(:all_cover), :down) => @move_in_cover(1)
    (some(:all_cover), :undo) if not @desk.shop.extras.is_empty() => @dialog = :cancel
    (some(:cancel), :yes) => @cancel_cover()
    (some(:all_cover), :cancel_spare) => @ask_about_spare()
    (some(:spare), :yes) => @cancel_spare()
    (some(:cancel | :spare), :next | :escape) => @dialog = :all_cover
    else => {}
  }
}

fn Sitting.use_key(edit self, step: Step) {
  match step {
    :approve => @decide(:approve)
    :decline => @decide(:decline)
    :offer => @decide(:offer_part)
    :undo => @decide(:reopen)
    :yes | :escape | :cancel_spare => {}
    :enter => @dialog = :details
    :find_cover => @find_cover()
    :view_cover => (@dialog, @chosen) = (:all_cover, 0)
    :next => @select(@waiting().first_where(at => at > @at) else @waiting().first() else -1)
    :up => @select(@at - 1)
    :down => @select(@at + 1)
    :left => @day = max(@day - 1, @desk.asked[@at].first)
    :right => @day = min(@day + 1, @desk.asked[@at].last)
    :reload | :change_files => @select(@at)
    :restart => @start()
  }
}

fn Sitting.expect_screen(self, screen: Str) {
  lines = screen.lines()
  title = model_screen.title(@desk.asked[@at])
  verdict = model_screen.verdict(@desk, @at, @replies[@at])

  // A key that has no answer may leave the last one on the screen.
  if not @notice.is_empty() {
    expect (lines[lines.size - 2].trim() == "Their other replies have new figures.")
      == @has_new_figures
    expect lines[lines.size - 2 - Int(@has_new_figures)].starts_with(@notice)
  }

  expect screen.contains("Approve it anyway?") == (@dialog == :warning)
  if @dialog != :details { model_screen.expect_rows(lines, @desk, @at) }

  // A dialog has a separator after the verdict, and ends with its keys.
  match @dialog {
    none => {
      expect boxed(lines, title) == verdict
      model_screen.expect_roster(boxed(lines, "← {model_text.named_day(@day)} →"), @desk, @at, @day)
    }
    some(:warning) => {
      warning = boxed(lines, "Approve it anyway?")
      expect warning[..warning.size - 2] == [title] + verdict
    }
    some(:details) => {
      details = boxed(lines, title)
      expect details[..verdict.size] == verdict
      expect details[verdict.size + 1] == "← {model_text.long_dates(@day, @day)} →"
      model_screen.expect_roster(details[verdict.size + 2..], @desk, @at, @day)
    }
    some(:finder) =>
      expect dialog_rows(lines, "Who could cover?") == model_screen.option_rows(@desk, @at, @chosen)
    some(:all_cover) =>
      expect dialog_rows(lines, "Cover") == model_screen.cover_rows(@desk, @chosen)
    some(:cancel) => expect dialog_rows(lines, "Cancel this cover?")
      == model_screen.hurt_rows(@desk, @desk.extras_in_order()[@chosen])
    some(:spare) => {
      question = "Cancel {model_text.days(@desk.going().size)} of spare cover?"
      expect dialog_rows(lines, question) == model_screen.spare_rows(@desk)
    }
  }
}

fn write_shop(shop: Shop) {
  write("people.csv", shop.people_csv())
  write("roles.csv", shop.roles_csv())
  write("holidays.csv", shop.holidays_csv())
}

// Goes through the queue as a supervisor might, with slips of the finger in between.
fn draw_steps(edit rng: random.Rng, uses_cover: Bool) -> List<Step> {
  var habits: List<List<Step>> = [
    [:approve, :next],
    [:approve, :yes, :down],
    [:offer, :down],
    [:offer, :approve],
    [:offer, :decline],
    [:approve, :escape],
    [:enter, :right, :right, :left, :enter],
  ]
  if uses_cover {
    habits += [
      [:find_cover, :yes, :escape],
      [:find_cover, :yes, :find_cover, :yes, :escape, :approve, :yes, :next],
      [:find_cover, :down, :down, :up, :yes, :escape, :down],
      [:view_cover, :down, :undo, :yes, :escape],
      [:view_cover, :undo, :next, :down, :undo, :escape, :escape],
      [:view_cover, :cancel_spare, :next, :down, :down, :cancel_spare, :yes, :escape],
    ]
  }

  // The keys for cover would otherwise leave their dialogs open for most of a run.
  slips = Step.all.filter(step => uses_cover or step is not :find_cover | :view_cover)
  var steps = List<Step>()
  while steps.size < if uses_cover { 48 } else { 32 } {
    if rng.below(2) == 0 {
      steps.extend(habits[rng.below(habits.size)])
    } else {
      steps.push(slips[rng.below(slips.size)])
    }
  }

  steps
}

fn expect_agreement(edit rng: random.Rng, shop: Shop, wishes: [Wish], steps: [Step]) {
  write_shop(shop)
  if not shop.extras.is_empty() { write("cover.csv", shop.cover_csv()) }
  write("requests.csv", model.requests_csv(wishes))

  var program = harness.start(roomy)
  var sitting = Sitting { desk: Desk(shop, wishes), replies: wishes.map(_ => List<Text>()) }
  sitting.start()
  for step in steps {
    if step is :restart { program = harness.start(roomy) }
    if step is :change_files and sitting.dialog is none {
      sitting.desk.shop = Shop { ..model.draw_shop(edit rng), extras: sitting.desk.shop.extras }
      write_shop(sitting.desk.shop)
    }

    sitting.take_step(step)
    sitting.expect_screen(program.press(step.key))
    expect read("replies.txt") == model_text.replies_txt(sitting.desk, sitting.replies)
    expect read("calendar.txt") == model_text.calendar_txt(sitting.desk)
  }
}

test "after every key, the screen, the replies and the calendar are the model's" (seed: u32) {
  set_time_limit(120s)
  var rng = random.new(seed)
  var shop = model.draw_shop(edit rng)
  wishes = model.draw_wishes(edit rng)
  uses_cover = each(false, true)
  if uses_cover and rng.below(2) == 0 { shop.extras = model.draw_extras(edit rng, shop) }
  steps = draw_steps(edit rng, uses_cover)
  expect_agreement(edit rng, shop, wishes, steps)
}

test "the replies are the model's when two people have all the requests, booked and then undone" (
  seed: u32,
) {
  set_time_limit(120s)
  var rng = random.new(seed)
  var shop = model.draw_shop(edit rng)
  wishes = model.draw_wishes(edit rng).map(wish => Wish { ..wish, who: wish.who % 2 })
  if rng.below(3) == 0 { shop.extras = model.draw_extras(edit rng, shop) }

  var steps = List<Step>()
  for _ in wishes {
    steps.push(if rng.below(2) == 0 { :offer } else { :approve })
    steps.extend([if rng.below(4) == 0 { Step.approve } else { :yes }, :down])
  }

  if rng.below(2) == 0 { steps.push(:change_files) }
  for _ in wishes {
    steps.extend([[Step.undo, :decline, :escape][rng.below(3)], :up])
  }

  expect_agreement(edit rng, shop, wishes, steps)
}
