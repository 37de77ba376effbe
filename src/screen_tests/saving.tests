// What's saved, and what the screen says if saving fails.
import system { FakeDisk }
import ../fixtures { ana, bo, cy, waiting }
import ./harness { has_all, read, start, start_bakery, write, write_bakery }

with Fs, Disk, FileInfo, FileControl = FakeDisk.new()

test "each decision is saved, and the other requests are assessed again" {
  var program = start_bakery(waiting([ana(5, 9), bo(9, 13), cy(19, 20)]))
  expect has_all(program.press("a"), ["Approved.", "Your leave for", "9–13 Jul      short"])
  expect program.press("no").contains("I can offer you Sat 10 Jul")
  _ = program.press("and")
  expect program.statuses() == [:approved, :accepted(fixtures.in_july(10, 13)), :declined]
  expect start().app.queue.entries == program.app.queue.entries
  expect program.press("n").contains("Nothing is waiting.")
  expect program.press("u").contains("1 of 3 waiting")
  expect start().statuses()[2] is :waiting
}

test "a decision that can't be saved isn't made" {
  var program = start_bakery(waiting([ana(5, 9)]))
  Fs.free_bytes = 0
  expect program.press("a").contains("Couldn't save")
  expect program.statuses() == [:waiting]
}

test "cover that can't be saved isn't booked, and isn't cancelled" {
  write_bakery(waiting([cy(10, 10), bo(10, 10)]))
  write("roles.csv", "{fixtures.roles_csv}\nBaker,1,Sat,,")
  var program = start()
  free = Fs.free_bytes
  for (keys, before, after) in [("cy", 0, 1), ("vuy", 1, 0)] {
    Fs.free_bytes = 0
    expect program.press(keys).contains("Couldn't save")
      and program.app.queue.team.cover.size == before
    Fs.free_bytes = free
    _ = program.press(keys)
    expect program.app.queue.team.cover.size == after and start().app.queue.team.cover.size == after
  }
}

test "s cancels all the days or none, wherever the disk fails or the power is cut" {
  last_step = 25
  (step, is_cut) = (each(0..=last_step), each(true, false))
  write_bakery(waiting([]))
  write("cover.csv", "name,date\nAna,2027-07-10\nBo,2027-07-11\nAna,2027-07-17\n")
  var program = start()
  if is_cut { Disk.power_loss_after = step } else { Fs.failing_changes = [step] }
  screen = program.press("vsy")
  Fs.failing_changes = []
  if is_cut { Disk.restart(each(0..5)) }

  was_saved = screen.contains("Cancelled 3 days")
  if step == 0 or step == last_step { expect was_saved == (step == last_step) }
  (shown, kept) = (program.app.queue.team.cover.size, start().app.queue.team.cover.size)
  if was_saved {
    expect shown == 0 and kept == 0
  } else {
    expect screen.contains("Couldn't save") and shown == 3 and kept is 0 | 3
  }
}

test "nothing is decided on files that have changed, until they're reloaded" {
  var program = start_bakery(waiting([ana(5, 9)]))
  write("roles.csv", "role,needed,days,first,last\nBaker,two,Mon,,\n")
  expect program.press("a").contains("press r to reload")
  expect program.press("r").contains("Couldn't reload: roles.csv: needed")
  write("roles.csv", "role,needed,days,first,last\nBaker,2,Mon,,\n")
  expect program.press("r").contains("Not safe: 1 day would fall short.")
  expect program.statuses() == [:waiting]
}

test "a decision stands if a report can't be written, and the screen says so until it is" {
  var program = start_bakery(waiting([ana(5, 9)]))
  Fs.denied = [each("shop/replies.txt", "shop/calendar.txt")]
  expect has_all(program.press("a"), ["Approved.", "out of date"])
  Fs.denied = []
  expect not program.press("r").contains("out of date")
  expect read("replies.txt").contains("is approved")
  expect read("calendar.txt").contains("Ana")
}
