# Time Off Requests

A leave approval queue for the terminal. It shows the requests oldest first on a small calendar. For each one, it matches the remaining people to each day's roles, names the days that would fall short, and shows which waiting requests an approval would block. You approve, decline, offer the longest workable part or ask a colleague to cover on their day off, and it writes the replies and the leave calendar.

    stet build
    cp -r example tmp/bakery
    tmp/main tmp/bakery

Amara's request is safe, but approving it would block four others. Press `a` to approve it and `n` to go on to Dev, whose request now leaves four days short. Press `o` to offer the part that works, or `c` to see who could cover those days, and `q` to quit. Then look at replies.txt and calendar.txt in tmp/bakery.

| Key | What it does |
|-|-|
| ↑ ↓ | Selects a request. Those that approving it would block are marked `at risk` |
| ← → | Shows who would cover each role on another of its days |
| `a` | Approves it, or records that an offer was accepted. If it isn't safe, or blocks more than the summary can name, you have to confirm with `y`. If it spans its person's cover, you have to cancel that first |
| `d` | Declines it, or records that an offer was turned down |
| `o` | Offers its longest workable part, and holds those days. It too asks first if the summary can't name all that it blocks |
| `u` | Undoes its decision. If that frees booked leave, as turning down an offer also does, the replies to that person's other booked leave get new figures |
| `n` | Goes to the next request that's waiting |
| `c` | Lists its short days, and who could cover each on their day off. ↑ and ↓ choose, `y` books that cover, and Escape books nothing. Each day of cover adds a day to their allowance |
| `v` | Lists all cover, and marks what's `spare` or `lapsed`. There, `u` names the requests that cancelling the chosen one would hurt, and `y` cancels it. `s` gives the `spare` days that can go, those that it keeps because a day or an allowance would still need them, and any waiting request that would stop being safe. `y` cancels together those that can go |
| Enter | Shows the details in full, if the panels cut them off, and every skill that isn't a role |
| `r` | Reloads the files, and keeps the same request selected. If that has left the queue, a dialog says so |
| `q` | Quits. Each decision and each day of cover was saved when you made it |

## The folder
You keep four CSV files in UTF-8, as in example/. Each needs all of its headings but `max_days`, in any order. In every file, a heading matches whatever its case, spaces, hyphens and underscores, so `Max days` will do, and two that match the same column are refused. Any other heading is ignored: if you head the limit `Most days`, everyone's is 6. Dates are written as 2027-07-05, and a period includes both `first` and `last`.

| File | Columns | For example | |
|-|-|-|-|
| people.csv | name, skills, works, allowance, max_days | `Ben,Baker; Driver,Mon-Wed Sat,12,5` | Skills are the names of roles. The allowance is in whole days. `max_days` is the most that cover may bring their week to, from 0 to 7, and is 6 if it's blank or absent |
| roles.csv | role, needed, days, first, last | `Baker,2,Mon-Sat,,` | Rows for one role add up. Give `first` and `last` for a need that only lasts a while |
| holidays.csv | date, name, workplace | `2027-07-14,Town fair,open` | An `open` holiday needs its usual roles, and a `closed` one needs nobody |
| requests.csv | name, first, last, received | `Ben,2027-07-15,2027-07-27,2027-03-22` | A row may span 366 days at most. A longer request that's already in decisions.csv still loads from there, and can be undone |

A skill that matches no role is ignored, and the screen warns of it, as in `Not a role: Bakr (Dev).` If it isn't a slip, quiet the warning by adding a role that needs nobody to roles.csv, such as `First aid,0,Mon,,`.

The program keeps its record in decisions.csv and cover.csv. It writes replies.txt and calendar.txt afresh at each start and each change, so don't edit those two. replies.txt ends with a note to each person who covers, and calendar.txt marks their days `+`. It doesn't send the replies.

The folder isn't loaded, and no file changes, if decisions.csv is missing while replies.txt holds a reply, or cover.csv is missing while it holds a note. Put the file back, or delete replies.txt to go on without it.

## What's proved
The proofs start from the people, needs, holidays, requests and cover as they were loaded, and cover the calls that finish without a panic. They show that the program finds the right answers. That a key acts on what you chose, and that you're shown each answer in full, is only tested, except where a line below says more.

**Leave**
- A roster gives each person at most one role, and only one that they have the skill for. It uses only those who are due in and not on leave, or whose cover hasn't lapsed.
- Who is due in, and how many each role needs, follow from the weekday, the work patterns, the dated needs and the closed holidays.
- A request is found safe exactly when three things hold: the allowance covers it, it spans none of its person's cover, and every role can be filled on each day that they'd usually have worked.
- One of those days is found short exactly when there's no way to fill every role. That holds for booked leave too.
- Holidays and usual days off use no allowance, and no day is charged twice. Each day of cover adds a day to the allowance, unless it has lapsed: that day is closed, or is now a usual workday.
- The requests found to be blocked, by an approval or by an offer, are exactly the waiting ones that are safe now and wouldn't be afterward.
- An offer is safe, and no safe part gives more days off work. It begins and ends on a workday, and the earliest wins a tie. The part that's booked is the one found for the screen, and accepting it books no other.
- Unless you overrule the warning, no decision leaves a day short that could be staffed before, or takes anyone further over their allowance. Only `y`, in the dialog that asks you to confirm, overrules. A decision changes only the selected request's status. It changes another reply only if it frees booked leave, and that reply is to other booked leave of the same person's. The new figures, and that no other words change, are only tested.

**Cover**
- Nobody is booked both to cover and to be on leave on one day, even by overruling.
- Someone is found free to cover exactly if it's their usual day off, they aren't covering it already, no waiting request or booked leave of theirs spans it, and their week has room for it. That's checked again each time that cover is booked.
- Booking cover takes nobody over their `max_days`, and makes no waiting or booked request unsafe.
- Cover is found spare exactly if it hasn't lapsed and its day can be staffed without it. Only booked leave counts, so cover for a request that's still waiting can be spare. So can each of two people when one of them is needed.
- The cover found for `s` to cancel is all spare. Cancelling it together makes no day short, and takes nobody over their allowance, or further over. The rest of the spare cover is kept, and cancelling any of that as well would leave its day short or its person over. Which of two days is the one that's kept is only tested. `u` doesn't warn of short days, only of requests.
- The requests found to be hurt by cancelling cover are exactly these: booked leave that would be short on one of those days, a coverer's booked leave if they'd be over their allowance, and waiting requests that would stop being safe. No other booked leave gains a short day or goes over the allowance. The reason that's given for each is only tested.
- Only `y` cancels cover, and all the days that it cancels go in one save.
- Booking or cancelling cover changes no decision, and a decision changes no cover.

**The queue and the files**
- The verdicts, blocked lists and offer that the screen is drawn from always belong to the current queue.
- A request's status is `safe` only if it's waiting and safe. It's `covering` exactly if it's waiting and spans its person's cover. It ends in `!` exactly if it's booked, and either a day falls short or its person is over their allowance.
- Sorting the queue by the dates received loses no request, and keeps ties in their order.
- A decision or a change to cover reaches the screen, the replies and the calendar only after it has been saved, and whatever is saved is shown. That the save includes the decision or the cover that you just made is only tested.
- Nothing is saved unless the six files have just been read again, and are as the program last loaded or saved them.
- Starting or reloading takes the whole queue from one reading of the files. A reload that fails doesn't change the queue, the selection or what's known of the files.
- A reload selects another request only if none in the queue matches the one that was selected, and then it opens the dialog that says so.

As the queue is built, it's checked at run time that each request and each day of cover is someone's, that each offer lies within its request, and that no booked leave spans its person's cover.

## What's only tested
- **From the files to the proofs:** reading the CSV files, including that headings are matched, that every row becomes a request, and that decisions.csv and cover.csv read back as they were written.
- **From the proofs to you:** what the keys do, which lists the dialogs show, drawing the screen and its roster, and the words in the replies, the notes and the calendar.
- **How many people a day is short of, and in which roles,** and so which of the people who are free would help. Their order in the list is only tested too, as is the order of the cover in `v` and `s`.
- **A reload:** that requests are matched by their name and three dates, what the dialog says of one that has gone, that it holds back other keys, and what's selected after it.
- **Slips in the files:** that each skill that matches no role is shown, on screens of at least 20 by 8, and that a row of more than 366 days is refused.
- **The disk:** that each file is read or written under its own name, that a change to any of the six files is noticed, that a folder whose replies or notes have lost their record is refused, and that decisions and cover survive a restart, a power cut, a failing disk and two copies running at once. That includes `s` leaving cover.csv with all of its days or none.

The first three are compared with a plain model that tries every roster (src/model*.tests). It has six people, three roles, needs with dates and a fortnight that spans New Year. A test presses keys in both, changes the files and restarts, and after each key compares the screen's text, replies.txt and calendar.txt. That screen is large enough to cut nothing off, so smaller ones have only examples, a test that nothing panics, and tests that nothing is booked until each request that it blocks has been on the screen, and no cover is cancelled until each request that it hurts has been, and for `s` each person who covers. Those draw the keys, the wheel and changes of size, and one example types all its keys at once. One example checks the colors of the verdicts and the warnings.

With 200 people and 1,000 requests of up to a fortnight, the slowest key takes about a second, or one and a half with 2,500 days of cover. If every request spans 366 days, it takes about 11, and can take a minute if many of those days are short.
