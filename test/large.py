#!/usr/bin/env python3
"""Times the built program on far more than one supervisor has, and on a mistyped year."""
import datetime
import os
import pathlib
import random
import subprocess
import time

from terminal import Terminal

PEOPLE, ROLES, REQUESTS = 200, 12, 1000


def write(name, rows):
    pathlib.Path(name).write_text("\n".join(rows) + "\n")


def timed(what, keys, text):
    start = time.monotonic()
    program.type(keys)
    program.wait_for(text)
    print(f"{what}: {time.monotonic() - start:.2f} s")


rng = random.Random(1)
people = ["name,skills,works,allowance"]
for person in range(PEOPLE):
    skills = ";".join(f"R{role}" for role in rng.sample(range(ROLES), 3))
    people.append(f"P{person},{skills},{rng.choice(['Mon-Fri', 'Tue-Sat', 'Thu-Mon'])},60")

requests = ["name,first,last,received", "P0,2027-07-05,2027-07-16,2027-01-01"]
requests.append("P1,2027-07-05,2028-07-04,2027-01-02")
for number in range(REQUESTS):
    first = datetime.date(2027, 6, 1) + datetime.timedelta(rng.randrange(100))
    last = first + datetime.timedelta(rng.randrange(14))
    requests.append(f"P{number % PEOPLE},{first},{last},2027-0{2 + number // PEOPLE % 4}-{10 + number // 100}")

write("people.csv", people)
write("roles.csv", ["role,needed,days,first,last"] + [f"R{role},10,Mon-Fri,," for role in range(ROLES)])
write("holidays.csv", ["date,name,workplace"])
write("decisions.csv", [
    "name,first,last,received,outcome,offer_first,offer_last,reply",
    "P2,2027-07-05,2072-07-16,2027-01-03,declined,,,Mistyped",
])

write("requests.csv", requests + ["P3,2027-07-05,9999-07-16,2027-01-04"])
refused = subprocess.run([os.environ["PROGRAM"], "."], capture_output=True, text=True, timeout=20)
assert refused.returncode == 1
assert "requests.csv: line 1004: a request may span 366 days at most" in refused.stderr, refused.stderr

write("requests.csv", requests)
program = Terminal(".")
timed("start", "", "Safe:")
timed("approve", "a", "Approved.")
timed("select 366 days", "n", "Not safe")
timed("offer", "o", "Offered.")
timed("select 45 years", "\x1b[B", "Mistyped")
timed("undo", "u", "withdrawn")
timed("next", "n", "Uses")
assert program.quit() == 0
assert pathlib.Path("replies.txt").read_text().count("To: ") == 2

# Now most days are short, and everyone but the first three has half a year of cover.
write("roles.csv", ["role,needed,days,first,last"] + [f"R{role},15,Mon-Fri,," for role in range(ROLES)])
write("decisions.csv", ["name,first,last,received,outcome,offer_first,offer_last,reply"])
write("requests.csv", requests[:1] + requests[2:])
tuesdays = [datetime.date(2027, 7, 6) + datetime.timedelta(14 * number) for number in range(13)]
cover = [f"P{person},{day}" for day in tuesdays for person in range(3, PEOPLE)]
write("cover.csv", ["name,date"] + cover)
program = Terminal(".")
timed("start with cover", "", "Not safe")
timed("find cover for 366 days", "c", "Who could cover?")
timed("book cover", "y", "is booked to cover")
timed("view cover", "v", "lapsed")
timed("ask to cancel", "u", "Cancel this cover?")
timed("cancel", "y" * 50, "cancelled")
timed("close", "\x1b", "approve")
assert program.quit() == 0
assert len(pathlib.Path("cover.csv").read_text().splitlines()) == 1 + len(cover)

# Now few are needed, so all the cover that hasn't lapsed is spare.
write("roles.csv", ["role,needed,days,first,last"] + [f"R{role},10,Mon-Fri,," for role in range(ROLES)])
day_off = {"Mon-Fri": 4, "Tue-Sat": 6, "Thu-Mon": 0}
cover = [
    f"P{person},{day + datetime.timedelta(day_off[people[1 + person].split(',')[2]])}"
    for day in tuesdays
    for person in range(PEOPLE)
]
write("cover.csv", ["name,date"] + cover)
program = Terminal(".")
timed("start with spare cover", "", "Not safe")
timed("view spare cover", "v", "spare")
timed("ask to cancel it all", "s", f"{len(cover):,} days of spare cover?")
timed("page through it and cancel", "y" * 300, f"Cancelled {len(cover):,} days")
timed("close", "\x1b", "approve")
assert program.quit() == 0
assert len(pathlib.Path("cover.csv").read_text().splitlines()) == 1

# Now one person has all 1,000 requests booked, and undoing the first changes every other reply.
write("cover.csv", ["name,date"])
spans = [(tuesdays[0] + datetime.timedelta(7 * number)).isoformat() for number in range(REQUESTS)]
rows = [f"P0,{day},{day},2027-01-01" for day in spans]
write("people.csv", people[:1] + ["P0,R0,Mon-Fri,1000"] + people[2:])
write("requests.csv", requests[:1] + rows)
reply = '"That uses 0 days of your allowance, and leaves 0 days."'
write("decisions.csv", ["name,first,last,received,outcome,offer_first,offer_last,reply"] + [f"{row},approved,,,{reply}" for row in rows])
program = Terminal(".")
timed("start with one person's leave", "", "That uses")
timed("undo, with new figures", "u", "Their other replies have new figures.")
assert program.quit() == 0
assert pathlib.Path("replies.txt").read_text().endswith("That uses 1 day of your allowance, and leaves 1 day.\n")
