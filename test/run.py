#!/usr/bin/env python3
"""Types into the built program on a pseudo-terminal, with a copy of the README's example."""
import pathlib
import shutil

from terminal import Terminal

shutil.copytree(pathlib.Path(__file__).parent.parent / "example", "bakery")

program = Terminal("bakery")
program.wait_for("Amara")
assert program.quit() == 0
