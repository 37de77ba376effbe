#!/usr/bin/env python3
"""Types into the built program on a pseudo-terminal."""
from terminal import Terminal

with open("requests.csv", "w") as file:
    file.write("name,first,last,received\nAna,2027-07-05,2027-07-09,2027-05-01\n")

program = Terminal(".")
program.wait_for("Ana")
assert program.quit() == 0
