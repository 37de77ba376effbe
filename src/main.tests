// These tests run the real main on a simulated machine.
import tasks
import extra/tui
import server/scenarios { CommandResult, HostProcess, becomes_true, run_command, start_command }
import ./fixtures { bakery_files }
import ./screen_tests/crowd { Crowd }

fn in_shop(scene: fn()) {
  scenarios.run(main, autostart: false, files: bakery_files, scene)
}

fn screen(process: HostProcess) -> Text {
  var pane = tui.Pane.new(80, 24, 0)
  _ = pane.push(process.terminal_output().bytes)
  pane.frame(0).text()
}

fn shows(process: HostProcess, text: Str) -> Bool {
  becomes_true(2s, () => screen(process).contains(text))
}

fn open_shop() -> HostProcess {
  process = start_command("shop", has_terminal: true)
  expect shows(process, "Ana")
  process
}

test "q quits, and Ctrl-C isn't a success" with scenarios {
  (key, code) = each(("q", 0), ("\x03", 130))
  in_shop(() => {
    process = open_shop()
    process.type_text(key)
    expect process.wait_for_exit(1s) == code
  })
}

test "it says why it can't start" with scenarios {
  in_shop(() => {
    expect run_command("shop").stderr.contains("can't use the terminal")
    expect run_command("nowhere", has_terminal: true).exit_code == 1
    expect run_command("").exit_code == 2
  })
}

test "two copies at once can't both grant leave that's safe only alone" with scenarios {
  in_shop(() => {
    first = open_shop()
    second = open_shop()
    second.type_text("n")
    expect shows(second, "Bo, Fri 9 Jul")
    first.type_text("a")
    second.type_text("a")

    expect becomes_true(2s, () => [first, second].any(one => screen(one).contains("press r")))
    expect becomes_true(2s, () => [first, second].any(one => screen(one).contains("Approved.")))
    expect scenarios.read_file("shop/decisions.csv")?.count(`,"approved",`) == 1
    for process in [first, second] {
      process.type_text("q")
      expect process.wait_for_exit(1s) == 0
    }
  })
}

test "two copies at once can't book someone both to cover and to be on leave" with scenarios {
  in_shop(() => {
    scenarios.write_file("shop/roles.csv", "{fixtures.roles_csv}\nBaker,1,Sat,,")
    scenarios.write_file(
      "shop/requests.csv",
      "name,first,last,received\nAna,2027-07-09,2027-07-12,2027-05-01\nCy,2027-07-10,2027-07-10,2027-05-02\n",
    )

    // Both see Ana's request declined. One books her to cover, and the other changes its mind.
    first = open_shop()
    first.type_text("dnc")
    expect shows(first, "> Sat 10 Jul  Ana")
    second = open_shop()
    second.type_text("\x1b[A")
    expect shows(second, "I'm sorry")
    for (process, keys) in each([(0, "y"), (1, "ua")], [(1, "ua"), (0, "y")]) {
      (if process == 0 { first } else { second }).type_text(keys)
      _ = tasks.sleep(each(0s, 1s))
    }

    for process in [first, second] {
      process.type_text("q")
      expect process.wait_for_exit(1s) == 0
    }

    is_approved = scenarios.read_file("shop/decisions.csv")?.count(`,"approved",`) == 1
    expect is_approved != (scenarios.read_file("shop/cover.csv") is not none)
  })
}

test "s can't cancel cover that another copy has just come to need" with scenarios {
  in_shop(() => {
    scenarios.write_file("shop/roles.csv", "{fixtures.roles_csv}\nBaker,1,Sat,,")
    scenarios.write_file("shop/cover.csv", "name,date\nAna,2027-07-10\nAna,2027-07-17\n")
    first = open_shop()
    first.type_text("vs")
    expect shows(first, "Cancel 2 days of spare cover?")
    second = open_shop()
    second.type_text("n")
    expect shows(second, "Bo, Fri 9 Jul")
    for (process, keys) in each([(0, "y"), (1, "a")], [(1, "a"), (0, "y")]) {
      (if process == 0 { first } else { second }).type_text(keys)
      _ = tasks.sleep(each(0s, 1s))
    }

    expect becomes_true(2s, () => [first, second].any(one => screen(one).contains("press r")))
    for process in [first, second] {
      process.type_text("\x03")
      expect process.wait_for_exit(1s) == 130
    }

    is_approved = scenarios.read_file("shop/decisions.csv") is not none
    expect scenarios.read_file("shop/cover.csv")?.count("Ana") == if is_approved { 2 } else { 0 }
  })
}

test "each page of names reaches the terminal, even if the keys all arrive at once" with scenarios {
  in_shop(() => {
    names = crowd.long_names(200)
    for (file, text) in (Crowd { others: names }).files() {
      scenarios.write_file("shop/{file}", text)
    }

    process = start_command("shop", has_terminal: true)
    expect shows(process, "Safe:")
    process.type_text("a{"y".repeat(20)}")
    expect shows(process, "Approved.")
    drawn = process.terminal_output()
    expect names.filter(name => not drawn.contains(name)) == []
    process.type_text("q")
    expect process.wait_for_exit(1s) == 0
  })
}
