// These tests run the real main on a simulated machine.
import extra/tui
import server/scenarios { CommandResult, HostProcess, becomes_true, run_command, start_command }
import ./fixtures { bakery_files }

fn in_shop(scene: fn()) {
  scenarios.run(main, autostart: false, files: bakery_files, scene)
}

fn screen(process: HostProcess) -> Text {
  var pane = tui.Pane.new(80, 24, 0)
  _ = pane.push(process.terminal_output().bytes)
  pane.frame(0).text()
}

fn shows(process: HostProcess, text: Str) -> Bool {
  becomes_true(2s, () => screen(process).contains(text))
}

fn open_shop() -> HostProcess {
  process = start_command("shop", has_terminal: true)
  expect shows(process, "Ana")
  process
}

test "q quits, and Ctrl-C isn't a success" with scenarios {
  (key, code) = each(("q", 0), ("\x03", 130))
  in_shop(() => {
    process = open_shop()
    process.type_text(key)
    expect process.wait_for_exit(1s) == code
  })
}

test "it says why it can't start" with scenarios {
  in_shop(() => {
    expect run_command("shop").stderr.contains("can't use the terminal")
    expect run_command("nowhere", has_terminal: true).exit_code == 1
    expect run_command("").exit_code == 2
  })
}

test "two copies at once can't both grant leave that's safe only alone" with scenarios {
  in_shop(() => {
    first = open_shop()
    second = open_shop()
    second.type_text("n")
    expect shows(second, "Bo, Fri 9 Jul")
    first.type_text("a")
    second.type_text("a")

    expect becomes_true(2s, () => [first, second].any(one => screen(one).contains("press r")))
    expect becomes_true(2s, () => [first, second].any(one => screen(one).contains("Approved.")))
    expect scenarios.read_file("shop/decisions.csv")?.count(`,"approved",`) == 1
    for process in [first, second] {
      process.type_text("q")
      expect process.wait_for_exit(1s) == 0
    }
  })
}
