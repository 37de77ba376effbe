#!/usr/bin/env python3
"""Follows the README's walk through the example, and then books cover, on the built program and a pseudo-terminal."""
import os
import pathlib
import shutil
import subprocess

from terminal import Terminal

shutil.copytree(pathlib.Path(__file__).parent.parent / "example", "bakery")

program = Terminal("bakery")
program.wait_for("Approving it would block 4")
program.type("a")
program.wait_for("Approved.")
program.type("n")
program.wait_for("You can offer Fri 16 Jul to Sat 24 Jul 2027.")
program.type("o")
program.wait_for("Offered.")

# What the screen has shown survives a kill, and the next run starts at the oldest that's waiting.
program.process.kill()
program.process.wait()
program = Terminal("bakery")
program.wait_for("Elin, Mon 5 Jul")
program.type("d")
assert program.quit() == 0

replies = pathlib.Path("bakery/replies.txt").read_text()
assert [line for line in replies.splitlines() if line.startswith("To: ")] == [
    "To: Amara",
    "To: Dev",
    "To: Elin",
], replies
assert replies.startswith("""\
To: Amara
Subject: Your leave request for Mon 5 Jul to Fri 16 Jul 2027

Hi Amara,

Your leave for Mon 5 Jul to Fri 16 Jul 2027 is approved.
That uses 9 days of your allowance, and leaves 6 days.
"""), replies

calendar = pathlib.Path("bakery/calendar.txt").read_text()
assert "Amara: Mon 5 Jul to Fri 16 Jul 2027\n" in calendar, calendar
assert "Dev: Fri 16 Jul to Sat 24 Jul 2027 (offered)\n" in calendar, calendar
assert "Elin" not in calendar, calendar

# Elin's request is reopened, and cover that the screen has shown survives a kill too.
program = Terminal("bakery")
program.wait_for("Ben, Thu 15 Jul")
program.type("\x1b[Auc")
program.wait_for("Who could cover?")
program.type("y")
program.wait_for("Ben is booked to cover on Mon 5 Jul.")
program.process.kill()
program.process.wait()
program = Terminal("bakery")
program.wait_for("Elin, Mon 5 Jul")
assert program.quit() == 0
calendar = pathlib.Path("bakery/calendar.txt").read_text()
assert "Ben: Mon 5 Jul 2027 (cover)\n" in calendar, calendar

# If both records go, that's all that a start says, even of a folder that has another mistake.
folder = shutil.copytree(pathlib.Path(__file__).parent.parent / "example", pathlib.Path("lost"))
program = Terminal(folder)
program.wait_for("Approving it would block 4")
program.type("ancy")
program.wait_for("Ben is booked to cover on Mon 12 Jul.")
assert program.quit() == 0
(folder / "decisions.csv").unlink()
(folder / "cover.csv").unlink()
people = folder / "people.csv"
people.write_text(people.read_text().replace("Mon-Fri,15", "Mon-Fri,x"))

files = {file: file.read_bytes() for file in folder.iterdir()}
refused = subprocess.run([os.environ["PROGRAM"], folder], capture_output=True, text=True, timeout=20)
message = "timeoff: decisions.csv and cover.csv are missing. Put them back, or delete replies.txt to go on without them.\n"
assert (refused.returncode, refused.stdout, refused.stderr) == (1, "", message), refused
assert {file: file.read_bytes() for file in folder.iterdir()} == files
