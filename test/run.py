#!/usr/bin/env python3
"""Follows the README's walk through the example, on the built program and a pseudo-terminal."""
import pathlib
import shutil

from terminal import Terminal

shutil.copytree(pathlib.Path(__file__).parent.parent / "example", "bakery")

program = Terminal("bakery")
program.wait_for("Approving it would block 4")
program.type("a")
program.wait_for("Approved.")
program.type("n")
program.wait_for("You can offer Fri 16 Jul to Sat 24 Jul 2027.")
program.type("o")
program.wait_for("Offered.")

# What the screen has shown survives a kill, and the next run starts at the oldest that's waiting.
program.process.kill()
program.process.wait()
program = Terminal("bakery")
program.wait_for("Elin, Mon 5 Jul")
program.type("d")
assert program.quit() == 0

replies = pathlib.Path("bakery/replies.txt").read_text()
assert [line for line in replies.splitlines() if line.startswith("To: ")] == [
    "To: Amara",
    "To: Dev",
    "To: Elin",
], replies
assert "That uses 9 days of your allowance, and leaves 6 days." in replies, replies

calendar = pathlib.Path("bakery/calendar.txt").read_text()
assert "Amara: Mon 5 Jul to Fri 16 Jul 2027\n" in calendar, calendar
assert "Dev: Fri 16 Jul to Sat 24 Jul 2027 (offered)\n" in calendar, calendar
assert "Elin" not in calendar, calendar
