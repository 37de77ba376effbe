// Presses keys in the program and in the model, and compares what they show and write after each
// one.
import io
import random
import system { FakeDisk }
import extra/term_ui as ui
import ./app { App }
import ./model { Choice, Desk, Shop, numbers }
import ./model_screen { boxed }
import ./model_text
import ./view

with Fs, Disk, FileInfo, FileControl = FakeDisk.new()

// `change_files` gives the shop other people, needs and holidays, and then reloads.
table Step     | key: Str {
  approve      | "a"
  next         | "n"
  offer        | "o"
  yes          | "y"
  down         | "\x1b[B"
  decline      | "d"
  undo         | "u"
  up           | "\x1b[A"
  left         | "\x1b[D"
  right        | "\x1b[C"
  reload       | "r"
  change_files | "r"
  restart      | ""
}

// `is_asking` is true while the warning before an overruling is open.
data Sitting {
  desk: Desk,
  replies: List<List<Text>>,
  at: Int = 0,
  day: Int = 0,
  is_asking: Bool = false,
}

fn Sitting.select(edit self, at: Int) {
  wish = @desk.asked.get(at) else return
  @at = at
  @day = @desk.shop.short_days(@desk.away(), @desk.held(at) else wish).first() else wish.first
}

fn Sitting.waiting(self) -> List<Int> {
  numbers(@desk.asked.size).filter(at => @desk.states[at] is :waiting)
}

fn Sitting.start(edit self) {
  @is_asking = false
  @select(@waiting().first() else 0)
}

fn Sitting.decide(edit self, choice: Choice) {
  state = @desk.after(@at, choice)
  @is_asking = choice is :approve and state is :waiting
  if state == @desk.states[@at] { return }
  @replies[@at] = model_text.reply(@desk, @at, state)
  @desk.states[@at] = state
  @select(@at)
}

fn Sitting.take_step(edit self, step: Step) {
  if @is_asking {
    match step {
      :yes => @decide(:overrule)
      :next => @is_asking = false
      :restart => @start()
      else => {}
    }

    return
  }

  match step {
    :approve => @decide(:approve)
    :decline => @decide(:decline)
    :offer => @decide(:offer_part)
    :undo => @decide(:reopen)
    :yes => {}
    :next => @select(@waiting().first_where(at => at > @at) else @waiting().first() else -1)
    :up => @select(@at - 1)
    :down => @select(@at + 1)
    :left => @day = max(@day - 1, @desk.asked[@at].first)
    :right => @day = min(@day + 1, @desk.asked[@at].last)
    :reload | :change_files | :restart => @start()
  }
}

fn Sitting.expect_screen(self, screen: Str) {
  lines = screen.lines()
  title = model_screen.title(@desk.asked[@at])
  verdict = model_screen.verdict(@desk, @at, @replies[@at])
  model_screen.expect_rows(lines, @desk, @at)
  expect screen.contains("Approve it anyway?") == @is_asking
  if @is_asking {
    // It ends with a separator and the keys.
    warning = boxed(lines, "Approve it anyway?")
    expect warning[..warning.size - 2] == [title] + verdict
  } else {
    expect boxed(lines, title) == verdict
    model_screen.expect_roster(lines, @desk, @at, @day)
  }
}

fn write_shop(shop: Shop) {
  io.make_folders("shop")
  io.save("shop/people.csv", shop.people_csv())
  io.save("shop/roles.csv", shop.roles_csv())
  io.save("shop/holidays.csv", shop.holidays_csv())
}

// Goes through the queue as a supervisor might, with slips of the finger in between.
fn draw_steps(edit rng: random.Rng) -> List<Step> {
  habits: [List<Step>; 5] = [
    [:approve, :next],
    [:approve, :yes, :down],
    [:offer, :down],
    [:offer, :approve],
    [:offer, :decline],
  ]
  var steps = List<Step>()
  while steps.size < 24 {
    if rng.below(3) == 0 {
      steps.extend(habits[rng.below(5)])
    } else {
      steps.push(Step.all[rng.below(Step.all.size)])
    }
  }

  steps
}

test "after every key, the screen, the replies and the calendar are the model's" (seed: u32) {
  var rng = random.new(seed)
  shop = model.draw_shop(edit rng)
  wishes = model.draw_wishes(edit rng)
  write_shop(shop)
  io.save("shop/requests.csv", model.requests_csv(wishes))

  var app = App.open("shop"), session = ui.Session.new((170, 100))
  var sitting = Sitting { desk: Desk(shop, wishes), replies: wishes.map(_ => List<Text>()) }
  sitting.start()
  for step in draw_steps(edit rng) {
    if step is :restart { app = App.open("shop") }
    if step is :change_files and not sitting.is_asking {
      sitting.desk.shop = model.draw_shop(edit rng)
      write_shop(sitting.desk.shop)
    }

    sitting.take_step(step)
    session.send_keys(step.key)
    frame = session.render((edit provider) => with ui.View = edit provider { view.show(edit app) })
    sitting.expect_screen(frame.text())
    expect io.read_text("shop/replies.txt") == model_text.replies_txt(sitting.desk, sitting.replies)
    expect io.read_text("shop/calendar.txt") == model_text.calendar_txt(sitting.desk)
  }
}
