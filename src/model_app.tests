// Presses keys in the program and in the model, and compares what they show and write after each
// one.
import io
import random
import system { FakeDisk }
import extra/term_ui as ui
import ./app { App }
import ./model { Choice, Desk, Shop, numbers }
import ./model_screen { boxed }
import ./model_text
import ./view

with Fs, Disk, FileInfo, FileControl = FakeDisk.new()

// `change_files` gives the shop other people, needs and holidays, and then reloads.
table Step     | key: Str {
  approve      | "a"
  next         | "n"
  offer        | "o"
  yes          | "y"
  down         | "\x1b[B"
  decline      | "d"
  undo         | "u"
  up           | "\x1b[A"
  left         | "\x1b[D"
  right        | "\x1b[C"
  enter        | "\r"
  escape       | "\x1b"
  reload       | "r"
  change_files | "r"
  restart      | ""
}

type Dialog = warning | details

data Sitting {
  desk: Desk,
  replies: List<List<Text>>,
  at: Int = 0,
  day: Int = 0,
  dialog: Dialog? = none,
  notice: Text = "",  // how the answer to the last key begins, if that was a decision
}

fn Sitting.select(edit self, at: Int) {
  wish = @desk.asked.get(at) else return
  @at = at
  @day = @desk.shop.short_days(@desk.away(), @desk.held(at) else wish).first() else wish.first
}

fn Sitting.waiting(self) -> List<Int> {
  numbers(@desk.asked.size).filter(at => @desk.states[at] is :waiting)
}

fn Sitting.start(edit self) {
  @dialog = none
  @select(@waiting().first() else 0)
}

fn Sitting.decide(edit self, choice: Choice) {
  state = @desk.after(@at, choice)
  @dialog = none
  if state == @desk.states[@at] { return @refuse(choice) }
  @notice = match state {
    :waiting => "It's waiting again."
    :approved => "Approved."
    :declined => "Declined."
    :offered(_) => "Offered."
    :accepted(_) => "The offer is accepted."
  }

  @replies[@at] = model_text.reply(@desk, @at, state)
  @desk.states[@at] = state
  @select(@at)
}

fn Sitting.refuse(edit self, choice: Choice) {
  if @desk.states[@at] is not :waiting {
    @notice = "That's been decided."
  } else if choice is :approve {
    wish = @desk.asked[@at]
    if @desk.shop.clash(wish) is some(day) {
      date = model_text.short_dates(day, day)
      @notice =
        "{model.names[wish.who]} is covering on {date}. Press v, and cancel the cover first."
    } else {
      @dialog = :warning
    }
  } else if choice is :reopen {
    @notice = "There's no decision to undo."
  } else if @desk.shop.is_safe(@desk.away(), @desk.asked[@at]) {
    @notice = "All of it is safe"
  } else {
    @notice = "There's no workable part"
  }
}

fn Sitting.take_step(edit self, step: Step) {
  @notice = ""
  match (@dialog, step) {
    (none, _) | (_, :restart) | (some(:details), :left | :right) => @use_key(step)
    (some(:warning), :yes) => @decide(:overrule)
    (some(:warning), :next | :escape) | (some(:details), :enter | :escape) => @dialog = none
    else => {}
  }
}

fn Sitting.use_key(edit self, step: Step) {
  match step {
    :approve => @decide(:approve)
    :decline => @decide(:decline)
    :offer => @decide(:offer_part)
    :undo => @decide(:reopen)
    :yes | :escape => {}
    :enter => @dialog = :details
    :next => @select(@waiting().first_where(at => at > @at) else @waiting().first() else -1)
    :up => @select(@at - 1)
    :down => @select(@at + 1)
    :left => @day = max(@day - 1, @desk.asked[@at].first)
    :right => @day = min(@day + 1, @desk.asked[@at].last)
    :reload | :change_files => @select(@at)
    :restart => @start()
  }
}

fn Sitting.expect_screen(self, screen: Str) {
  lines = screen.lines()
  title = model_screen.title(@desk.asked[@at])
  verdict = model_screen.verdict(@desk, @at, @replies[@at])
  expect lines[lines.size - 2].starts_with(@notice)
  expect screen.contains("Approve it anyway?") == (@dialog == :warning)
  if @dialog != :details { model_screen.expect_rows(lines, @desk, @at) }

  // A dialog has a separator after the verdict, and ends with its keys.
  match @dialog {
    none => {
      expect boxed(lines, title) == verdict
      model_screen.expect_roster(boxed(lines, "← {model_text.named_day(@day)} →"), @desk, @at, @day)
    }
    some(:warning) => {
      warning = boxed(lines, "Approve it anyway?")
      expect warning[..warning.size - 2] == [title] + verdict
    }
    some(:details) => {
      details = boxed(lines, title)
      expect details[..verdict.size] == verdict
      expect details[verdict.size + 1] == "← {model_text.long_dates(@day, @day)} →"
      model_screen.expect_roster(details[verdict.size + 2..], @desk, @at, @day)
    }
  }
}

fn write_shop(shop: Shop) {
  io.make_folders("shop")
  io.save("shop/people.csv", shop.people_csv())
  io.save("shop/roles.csv", shop.roles_csv())
  io.save("shop/holidays.csv", shop.holidays_csv())
}

// Goes through the queue as a supervisor might, with slips of the finger in between.
fn draw_steps(edit rng: random.Rng) -> List<Step> {
  habits: [List<Step>; 7] = [
    [:approve, :next],
    [:approve, :yes, :down],
    [:offer, :down],
    [:offer, :approve],
    [:offer, :decline],
    [:approve, :escape],
    [:enter, :right, :right, :left, :enter],
  ]
  var steps = List<Step>()
  while steps.size < 32 {
    if rng.below(2) == 0 {
      steps.extend(habits[rng.below(habits.size)])
    } else {
      steps.push(Step.all[rng.below(Step.all.size)])
    }
  }

  steps
}

test "after every key, the screen, the replies and the calendar are the model's" (seed: u32) {
  var rng = random.new(seed)
  var shop = model.draw_shop(edit rng)
  wishes = model.draw_wishes(edit rng)
  write_shop(shop)
  if each(false, true) {
    shop.extras = model.draw_extras(edit rng, shop)
    io.save("shop/cover.csv", shop.cover_csv())
  }

  io.save("shop/requests.csv", model.requests_csv(wishes))

  var app = App.open("shop"), session = ui.Session.new((170, 100))
  var sitting = Sitting { desk: Desk(shop, wishes), replies: wishes.map(_ => List<Text>()) }
  sitting.start()
  for step in draw_steps(edit rng) {
    if step is :restart { app = App.open("shop") }
    if step is :change_files and sitting.dialog is none {
      sitting.desk.shop = Shop { ..model.draw_shop(edit rng), extras: sitting.desk.shop.extras }
      write_shop(sitting.desk.shop)
    }

    sitting.take_step(step)
    session.send_keys(step.key)
    frame = session.render((edit provider) => with ui.View = edit provider { view.show(edit app) })
    sitting.expect_screen(frame.text())
    expect io.read_text("shop/replies.txt") == model_text.replies_txt(sitting.desk, sitting.replies)
    expect io.read_text("shop/calendar.txt") == model_text.calendar_txt(sitting.desk)
  }
}
