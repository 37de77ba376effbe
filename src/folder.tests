import system { FakeDisk }
import ./fixtures { ana, ana_covers, bakery_files }
import ./queue { Action }

with Fs, Disk, FileInfo, FileControl = FakeDisk.new()

fn open_bakery() -> (Folder, Queue) {
  io.make_folders("shop")
  for (name, contents) in bakery_files { io.save("shop/{name.trim_prefix("shop/")}", contents) }
  load("shop")
}

// Whether the approval was reported as saved.
fn approves_oldest(fault: fn()) -> Bool {
  var (opened, requests) = open_bakery()
  requests.decide(0, :approve)
  fault()
  opened.save(requests, :decisions) catch _ { return false }
  true
}

// More changes to the disk than a decision makes, so the last fault comes too late to matter.
const last_step = 25

// No reply runs ahead of its decision, and the next start brings the reports up to date.
fn expect_recovery(was_saved: Bool, step: Int) {
  if step == 0 { expect not was_saved }
  if step == last_step { expect io.read_text("shop/calendar.txt").contains("Ana") }

  was_replied = io.read_text("shop/replies.txt").contains("is approved")
  booked = load("shop").1.booked()
  expect booked == [ana(5, 9)] or (booked == [] and not was_saved and not was_replied)
  expect io.read_text("shop/replies.txt").contains("is approved") == not booked.is_empty()
  expect io.read_text("shop/calendar.txt").contains("Ana") == not booked.is_empty()
}

test "a power cut at any point loses no decision that was shown" {
  step = each(0..=last_step)
  was_saved = approves_oldest(() => Disk.power_loss_after = step)
  Disk.restart(each(0..5))
  expect_recovery(was_saved, step)
}

test "a failure of any one change to the disk loses no decision that was shown" {
  step = each(0..=last_step)
  was_saved = approves_oldest(() => Fs.failing_changes = [step])
  Fs.failing_changes = []
  expect_recovery(was_saved, step)
}

test "cover that was shown as booked or cancelled survives a power cut or a failing disk" {
  (step, is_booking, is_cut) = (each(0..=last_step), each(true, false), each(true, false))
  var (opened, requests) = open_bakery()
  requests.book_cover(ana_covers(17))
  if not is_booking {
    opened.save(requests, :cover)
    requests.cancel_cover([ana_covers(17)])
  }

  if is_cut { Disk.power_loss_after = step } else { Fs.failing_changes = [step] }
  var was_saved = true
  opened.save(requests, :cover) catch _ { was_saved = false }
  Fs.failing_changes = []
  if is_cut { Disk.restart(each(0..5)) }
  if step == 0 or step == last_step { expect was_saved == (step == last_step) }

  // The note never runs ahead of the cover, and the next start brings it up to date.
  was_written = io.read_text("shop/replies.txt").contains("Your cover") == is_booking
  is_booked = load("shop").1.team.cover == [ana_covers(17)]
  expect is_booked == is_booking or (not was_saved and not was_written)
  expect io.read_text("shop/replies.txt").contains("Your cover") == is_booked
}

test "nothing is written once any of the six files has changed or gone, until it's reloaded" {
  var (opened, requests) = open_bakery()
  requests.decide(2, :decline)
  opened.save(requests, :cover)
  opened.save(requests, :decisions)

  name = each("people", "roles", "holidays", "requests", "decisions", "cover")
  had = io.read_text("shop/{name}.csv")
  if each(true, false) {
    io.save("shop/{name}.csv", "{had}\n")
  } else {
    io.remove("shop/{name}.csv")
  }

  files = copy Fs.files
  requests.decide(0, :approve)
  for record in Record.all[..] + Record.all {
    expect opened.save(requests, record) fails Problem { .. }
  }

  expect Fs.files == files

  io.save("shop/{name}.csv", "{had}\n")
  (opened, requests) = opened.reload()
  requests.decide(0, :approve)
  opened.save(requests, :decisions)
  expect load("shop").1.entries == requests.entries
}

test "decisions or cover that can't be read aren't taken for none" {
  var (opened, requests) = open_bakery()
  requests.decide(0, :approve)
  opened.save(requests, :decisions)
  opened.save(requests, :cover)
  file = each("shop/decisions.csv", "shop/cover.csv")
  if each(true, false) { Fs.denied = [file] } else { Fs.files[file] = [0xff] }

  expect load("shop") fails Problem { .. }
  expect io.read_text("shop/replies.txt").contains("is approved")
}

type Position = Int where 0 <= it <= 2

test "whatever was decided and whichever records go, a load loses no reply or note" (
  steps: [(Position, Action); 2],
) {
  var (opened, requests) = open_bakery()
  for (at, action) in steps {
    requests.decide(at, action) catch _ {}
  }

  if each(false, true) { requests.book_cover(ana_covers(17)) }
  for record in Record.all { opened.save(requests, record) }

  // She may have saved the replies in an editor, and it may not use UTF-8.
  replies = io.read_text("shop/replies.txt")
  crlf = replies.replace("\n", "\r\n")
  io.save("shop/replies.txt", concat([each(replies, "\u{feff}{crlf}")]) + each([], [0xe9]))

  gone = Record.all.filter(_ => each(false, true))
  for record in gone { io.remove("shop/{record.file}") }
  lost = gone.filter(record => match record {
    :decisions => requests.entries.any(entry => entry.status is not :waiting)
    :cover => not requests.team.cover.is_empty()
  })

  files = copy Fs.files
  _ = opened.reload() catch e {
    expect not lost.is_empty() and Fs.files == files
    expect Record.all.filter(record => e.message.contains(record.file)) == lost
    io.remove("shop/replies.txt")
    _ = load("shop")
    return
  }

  expect io.read_text("shop/replies.txt") == replies
}

test "replies that can't be read aren't taken for none, if a record is missing" {
  var (opened, requests) = open_bakery()
  requests.decide(0, :approve)
  for record in Record.all { opened.save(requests, record) }
  Fs.denied = ["shop/replies.txt"]
  expect load("shop").0.report_problem is not none

  io.remove("shop/decisions.csv")
  files = copy Fs.files
  expect load("shop") fails Problem { .. }
  expect Fs.files == files
}

test "a folder called replies.txt holds no reply" {
  io.make_folders("shop/replies.txt")
  expect open_bakery().0.report_problem is not none
}

test "a decision that a reload shows survives a power cut, even if its save had failed" {
  step = each(0..=last_step)
  _ = approves_oldest(() => Fs.failing_changes = [step])
  Fs.failing_changes = []

  // Writing a report would sync the whole folder.
  Fs.free_bytes = 0
  shown = load("shop").1.entries
  Disk.restart(each(0..5))
  expect load("shop").1.entries == shown
}

test "nothing is read or saved while another copy has the folder's lock" {
  var (opened, requests) = open_bakery()
  requests.decide(0, :approve)
  lock = io.lock("shop/")
  expect opened.save(requests, :decisions) fails Problem { .. }
  expect load("shop") fails Problem { .. }
  _ = take lock
  expect load("shop").1.booked() == []
}

test "loading and saving work on a disk that can't sync a folder" {
  Fs.can_sync_folders = false
  expect approves_oldest(() => {})
  expect load("shop").1.booked() == [ana(5, 9)]
}
