// Which folders load, and what is said of those that are refused.
import io
import system { FakeDisk }
import ../model_screen { boxed }
import ./example { addressees, all_cover }
import ./harness {
  add_row, change, copy_example, down, refusal_to_start, selected_row, start, write,
}

with Fs, Disk, FileInfo, FileControl = FakeDisk.new()

test "a request of 366 days loads" {
  copy_example()
  change("requests.csv", "2027-07-16", "2028-07-04")
  var program = start()
  expect program.draw().contains("Amara, Mon 5 Jul 2027 to Tue 4 Jul 2028")
}

test "a request of over 366 days is refused, and a reload leaves the queue and selection alone" {
  copy_example()
  var program = start()
  _ = program.press(down.repeat(4))
  entries = program.app.queue.entries

  change("requests.csv", "2027-07-16", each("2028-07-05", "9999-07-16"))
  message = "requests.csv: line 2: a request may span 366 days at most"
  expect refusal_to_start() == message
  screen = program.press("r")
  expect screen.contains(message) and selected_row(screen).contains("Carmen")
  expect program.app.queue.entries == entries
}

test "a request of over 366 days that's in decisions.csv still loads, and can be undone" {
  copy_example()
  write("decisions.csv", "name,first,last,received,outcome,offer_first,offer_last,reply\n")
  add_row("decisions.csv", "Amara,2027-07-05,2072-07-16,2027-03-01,declined,,,Sorry.")
  var program = start()
  expect program.draw().contains("8 of 9 waiting")
  expect selected_row(program.press(down)).contains("Amara  5 Jul–16 Jul  declined")
  expect selected_row(program.press("u")).contains("Amara  5 Jul–16 Jul  withdrawn")
  expect program.press("r").contains("That request has gone")
}

test "someone who has a decision has to stay in people.csv, though their skills can be blank" {
  copy_example()
  var program = start()
  _ = program.press("d")
  change("people.csv", "Amara,Baker; Keyholder,Mon-Fri,15\n", "")
  change("requests.csv", "Amara,2027-07-05,2027-07-16,2027-03-01\n", "")
  var screen = program.press("r")
  problem = `decisions.csv: line 2: there's nobody called "Amara" in people.csv`
  expect screen.words().list().join(" ").contains("Couldn't reload: {problem}")
  expect screen.contains("Dev    12–24 Jul     safe")

  add_row("people.csv", "Amara,,Mon-Fri,15")
  screen = program.press("r")
  expect selected_row(screen).contains("Amara  5–16 Jul      declined")
  expect boxed(screen.lines(), "← Mon 5 Jul →").has("Spare: Amara")
  expect program.press(down).contains("Not safe: 8 days would fall short.")
}

test "the folder doesn't load without decisions.csv while replies.txt has a reply" {
  copy_example()
  var program = start()
  _ = program.press("ano")
  io.rename("shop/decisions.csv", "moved.csv")
  files = copy Fs.files
  expect refusal_to_start()
    == "decisions.csv is missing. Put it back, or delete replies.txt to go on without it."
  expect Fs.files == files

  io.rename("moved.csv", "shop/decisions.csv")
  program = start()
  screen = program.draw()
  expect screen.contains("5–16 Jul      approved ") and screen.contains("12–24 Jul     offered ")

  for name in ["decisions.csv", "replies.txt"] { io.remove("shop/{name}") }
  program = start()
  expect program.draw().contains("8 of 8 waiting")
}

test "the folder doesn't reload without cover.csv while replies.txt has a note" {
  copy_example()
  write("cover.csv", "name,date\nBen,2027-07-12\n")
  _ = start()
  var program = start()
  expect not io.exists("shop/decisions.csv") and addressees() == ["Ben"]

  io.remove("shop/cover.csv")
  files = copy Fs.files
  expect program.press("r")
    .contains("Couldn't reload: cover.csv is missing. Put it back, or delete")
  expect Fs.files == files and all_cover(program.press("v")) == ["Mon 12 Jul 2027 Ben spare"]
}
