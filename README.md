# Time Off Requests

A leave approval queue for the terminal. It shows the requests oldest first on a small calendar. For each one, it matches the remaining people to each day's roles, names the days that would fall short, and shows which waiting requests an approval would block. You approve, decline or offer the longest workable part, and it writes the replies and the leave calendar.

    stet build
    cp -r example tmp/bakery
    tmp/main tmp/bakery

Amara's request is safe, but approving it would block four others. Press `a` to approve it and `n` to go on to Dev, whose request now leaves four days short. Press `o` to offer the part that works, and `q` to quit. Then look at replies.txt and calendar.txt in tmp/bakery.

| Key | What it does |
|-|-|
| ↑ ↓ | Selects a request. Those that approving it would block are marked `at risk` |
| ← → | Shows who would cover each role on another of its days |
| `a` | Approves it, or records that an offer was accepted. If it isn't safe, you have to confirm with `y` |
| `d` | Declines it, or records that an offer was turned down |
| `o` | Offers its longest workable part, and holds those days |
| `u` | Undoes its decision |
| `n` | Goes to the next request that's waiting |
| Enter | Shows the details in full, if the panels cut them off |
| `r` | Reloads the files |
| `q` | Quits. Each decision was saved when you made it |

## The folder
You keep four CSV files in UTF-8, as in example/. Each needs all of its headings, in any order, and other columns are ignored. Dates are written as 2027-07-05, and a period includes both `first` and `last`.

| File | Columns | For example | |
|-|-|-|-|
| people.csv | name, skills, works, allowance | `Ben,Baker; Driver,Mon-Wed Sat,12` | Skills are the names of roles. The allowance is in whole days |
| roles.csv | role, needed, days, first, last | `Baker,2,Mon-Sat,,` | Rows for one role add up. Give `first` and `last` for a need that only lasts a while |
| holidays.csv | date, name, workplace | `2027-07-14,Town fair,open` | An `open` holiday needs its usual roles, and a `closed` one needs nobody |
| requests.csv | name, first, last, received | `Ben,2027-07-15,2027-07-27,2027-03-22` | |

The program keeps its record in decisions.csv. It writes replies.txt and calendar.txt afresh at each start and each decision, so don't edit those two. It doesn't send the replies.

## What's proved
- A roster gives each person at most one role, which they have the skill for, on a day when they're due in and not on leave.
- A request is found safe exactly when its allowance covers it and a full roster exists for each day that the person would have worked. The days found short are exactly those with no full roster at all.
- Holidays and usual days off use no allowance, and no day is charged twice.
- The requests found to be blocked are exactly the waiting ones that are safe now and wouldn't be afterward.
- The part found for an offer is safe, and no safe part gives more days off work.
- Unless you overrule the warning, no decision leaves a day short that could be staffed before, or takes anyone further over their allowance. A decision changes no other request.
- The queue is in order of the dates received.
- When a decision is saved, the replies and the calendar are written only after decisions.csv has been.

## What's only tested
The proofs take as given which weekday a date is, who is due in on a day, and how many people a role needs on it. Those are tested, and so is the whole path from the CSV files to the answers, against a plain model that tries every roster.

These are only tested too: the screen and its keys, including that only `y` overrules; how many people a day is short of, and in which roles; the words in the replies and the calendar; and that decisions survive a restart, a power cut, a failing disk and two copies running at once.

With 200 people and 1,000 requests, the slowest key takes about a second.
