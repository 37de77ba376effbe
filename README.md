# Time Off Requests

This is a terminal program for a supervisor who has leave requests to decide, and staff with different skills. For each request, it matches the people who'd be left to each day's roles. It names the days that would fall short, and the waiting requests that an approval would block. You approve, decline, offer the longest workable part or book a colleague to cover on their day off, and it writes the replies and the leave calendar.

## Try it
Build the program, and run it on a copy of the example, which is a bakery with eight requests:

    stet build
    cp -r example tmp/bakery
    tmp/main tmp/bakery

1. Amara's request is the oldest. It's safe, but approving it would block four others. Press `a` to approve it.
2. Press `n` to go on to Dev, whose request now leaves four days short.
3. Press `o` to offer him the part that works, which is 16 to 24 July.
4. Press `q` to quit. Each decision was saved when you made it.

The leave is now in tmp/bakery/calendar.txt, and tmp/bakery/replies.txt has the replies for you to send. It begins:

    To: Amara
    Subject: Your leave request for Mon 5 Jul to Fri 16 Jul 2027

    Hi Amara,

    Your leave for Mon 5 Jul to Fri 16 Jul 2027 is approved.
    That uses 9 days of your allowance, and leaves 6 days.

## Using it
| Key | What it does |
|-|-|
| ↑ ↓ | Selects a request |
| ← → | Shows who would fill each role on another of its days |
| `n` | Goes to the next request that's waiting |
| `a` | Approves it, or records that an offer was accepted |
| `d` | Declines it, or records that an offer was turned down |
| `o` | Offers its longest workable part, and holds those days |
| `u` | Undoes its decision |
| `c` | Lists who could cover its short days |
| `v` | Lists all the cover that's booked |
| Enter | Shows the details in full |
| `r` | Reloads the files |
| `q` | Quits |

### Deciding
The requests that approving the selected one would block are marked `at risk`. If the summary has no room to name all that `a` or `o` would block, a dialog names them and you confirm with `y`. You can approve leave that isn't safe in the same way, unless it spans a day of its person's cover, which you have to cancel first.

When you undo booked leave, or an offer is turned down, the replies to that person's other booked leave get new figures. An offer keeps its reason, so it may then say `It needs 10 days of allowance, and you have 15 left.` Undo such an offer, and decide it again.

### Cover
To cover is to come in on a day off, and each day of it adds a day to that person's allowance. In the list that `c` opens, choose with ↑ and ↓, and press `y` to book that cover or Escape to book nothing.

In the list that `v` opens, cover is `spare` if its day can be staffed without it. It's `lapsed`, and earns nothing, while its day is closed or is one of that person's usual workdays. There are two ways to cancel cover from this list, and each waits for `y`:
- `u` cancels the chosen day. It first names the requests that this would hurt. It warns only of requests, so a day can go short without a word.
- `s` cancels the spare cover together, but keeps any that a day or an allowance would still need. It first lists what goes, what's kept, and any waiting request that would stop being safe.

## Your own folder
You keep four CSV files in UTF-8, as in example/.

| File | Headings | A row |
|-|-|-|
| people.csv | name, skills, works, allowance, max_days | `Ben,Baker; Driver,Mon-Wed Sat,12,5` |
| roles.csv | role, needed, days, first, last | `Baker,2,Mon-Sat,,` |
| holidays.csv | date, name, workplace | `2027-07-14,Town fair,open` |
| requests.csv | name, first, last, received | `Ben,2027-07-15,2027-07-27,2027-03-22` |

- **Headings.** Each file needs all of its headings but `max_days`, in any order. A heading matches whatever its case, spaces, hyphens and underscores, so `Max days` will do, and two that match the same column are refused. Any other heading is ignored.
- **Dates.** Write them as 2027-07-05. A period includes both `first` and `last`.
- **People.** The allowance is in whole days. `max_days` is the most days that cover may bring their week to, from 0 to 7, and it's 6 if it's blank or absent.
- **Skills.** These are the names of roles. One that matches no role is ignored, and the screen warns of it, as in `Not a role: Bakr (Dev).` If it isn't a slip, add a role that needs nobody, such as `First aid,0,Mon,,`.
- **Roles.** The rows for one role add up. Give `first` and `last` for a need that only lasts a while.
- **Holidays.** An `open` holiday needs its usual roles, and a `closed` one needs nobody. Neither uses any allowance.
- **Requests.** A row may span 366 days at most. A longer request that's already in decisions.csv still loads from there, and can be undone.

The program keeps its own records in decisions.csv and cover.csv. If any of the six files changes while it's running, it saves nothing until you press `r`. That keeps the same request selected, or tells you that it has gone.

It writes replies.txt and calendar.txt afresh at each start and each change, so don't edit those two. replies.txt ends with a note to each person who covers, and calendar.txt marks their days `+`.

The folder isn't loaded, and no file changes, if decisions.csv is missing while replies.txt holds a reply, or cover.csv is missing while it holds a note. Put the file back, or delete replies.txt to go on without it.

## Limits
- One folder is one leave year, since allowances don't start again in January.
- Someone who leaves has to stay in people.csv while they have a decision or cover. Blank their skills, so that they fill no role.
- A new work pattern recounts the leave that's already booked.
- Deleting a request's row doesn't cancel its leave. Undo the decision to do that.
- Cancelling cover that has been worked takes back the day that it earned.
- Lapsed cover still bars its person's leave on that day.
- Undoing a decision asks nothing, and can lose an offer that was agreed.
- A request that's entered twice, with different `received` dates, gets two replies.
- Two lone `"` marks in a file hide the rows between them.
- A column that you add to decisions.csv or cover.csv goes when that file is next saved.
- After `Couldn't save`, reload to see whether the change was saved.
- With 200 people and 1,000 requests of up to a fortnight, the slowest key takes about a second, or one and a half with 2,500 days of cover. If every request spans 366 days, it takes about 11 seconds, or up to a minute if many of those days are short.

## What's proved
`stet prove` shows that the program finds the right answers, for any people, needs, holidays, requests and cover. The proofs start from those as they were loaded, and apply to the calls that finish without a panic.

**Leave**
- A roster gives each person at most one role, and only one that they have the skill for. It uses only those who are due in and not on leave, or whose cover hasn't lapsed.
- Who is due in, and how many each role needs, follow from the weekday, the work patterns, the dated needs and the closed holidays.
- A request is found safe exactly when three things hold: it fits the allowance, it spans none of its person's cover, and every role can be filled on each day that they'd usually have worked.
- One of those days is found short exactly when there's no way to fill every role. That holds for booked leave too.
- Holidays and usual days off use no allowance, and no day is charged twice. Each day of cover adds a day to the allowance, unless it has lapsed.
- The requests found to be blocked, by an approval or by an offer, are exactly the waiting ones that are safe now and wouldn't be afterward.
- An offer is safe, and no safe part gives more days off work. It begins and ends on a workday, and the earliest wins a tie. The part that's booked is the one found for the screen, and accepting it books no other.
- Unless you overrule the warning, no decision leaves a day short that could be staffed before, or takes anyone further over their allowance. Only `y`, in the dialog that asks you to confirm, overrules.
- A decision changes only the selected request's status. It changes another reply only if it frees booked leave, and that reply is to other booked leave of the same person's.

**Cover**
- Nobody is booked both to cover and to be on leave on one day, even by overruling.
- Someone is found free to cover exactly if it's their usual day off, they aren't covering it already, no waiting request or booked leave of theirs spans it, and their week has room for it.
- Booking cover takes nobody over their `max_days`, and makes no waiting or booked request unsafe.
- Cover is found spare exactly if it hasn't lapsed and its day can be staffed without it. Only booked leave counts, so cover for a request that's still waiting can be spare. So can each of two people when one of them is needed.
- The cover found for `s` to cancel is all spare. Cancelling it together makes no day short, and takes nobody over their allowance, or further over. The rest of the spare cover is kept, and cancelling any of that as well would leave its day short or its person over.
- The requests found to be hurt by cancelling cover are exactly these: booked leave that would be short on one of those days, a coverer's booked leave if they'd be over their allowance, and waiting requests that would stop being safe. No other booked leave gains a short day or goes over the allowance.
- Only `y` cancels cover, and all the days that it cancels go in one save.
- Booking or cancelling cover changes no decision, and a decision changes no cover.

**The queue and the files**
- The verdicts, blocked lists and offer that the screen is drawn from always belong to the current queue.
- A request's status is `safe` only if it's waiting and safe. It's `covering` exactly if it's waiting and spans its person's cover. It ends in `!` exactly if it's booked, and either a day falls short or its person is over their allowance.
- Sorting the queue by the dates received loses no request, and keeps ties in their order.
- The screen takes up a changed queue only once it has been saved, and always does then. The replies and the calendar are written from it only after that save too.
- Nothing is saved unless the six files have just been read again, and are as the program last loaded or saved them.
- Starting or reloading takes the whole queue from one reading of the files. A reload that fails doesn't change the queue, the selection or what's known of the files.
- A reload selects another request only if none in the queue matches the one that was selected, and then it opens the dialog that says so.

The proofs rely on a few things that are checked as the program runs. Each load checks that every request and day of cover is someone's, that each offer lies within its request, and that no booked leave spans its person's cover. Each booking of cover checks that its person is free.

## What's only tested
`stet test --scripts` tests the rest.

- **Reading the files.** The tests check that headings are matched, that every row becomes a request, that a row of more than 366 days is refused, and that the two records read back as they were written.
- **The keys.** They check that a key acts on what you chose, and that the queue that's saved includes the decision or the cover that you just made.
- **The screen.** They check how it's drawn, which lists the dialogs show, and that every name in a question is shown before `y` answers it. They also check that each skill that matches no role is shown, on screens of at least 20 by 8.
- **The words.** They check the replies, the notes and the calendar, the new figures in a reply, and that its other words stay.
- **Shortages and cover.** They check how many people a day is short of, in which roles, and so which of the free people would help. They check the order of each list, which of two spare days `s` keeps, and the reason that's given for each request that's hurt.
- **Reloading.** They check that requests are matched by their name and three dates. If one has gone, they check what the dialog says, that it holds back other keys, and what's selected after it.
- **The disk.** They check that each file is read and written under its own name, that a change to any of the six is noticed, and that a folder whose replies or notes have lost their record is refused. They also check that decisions and cover survive a restart, a power cut, a failing disk and two copies running at once, and that `s` saves all of its days or none.

Much of this is compared with a plain model that tries every roster, for six people, three roles and a fortnight. A test presses keys in both, and after each key compares the screen's text, replies.txt and calendar.txt. That screen is large enough to cut nothing off. On smaller ones, the tests have examples, and check that nothing panics and that no name is skipped, whatever keys, wheel and sizes are used.
