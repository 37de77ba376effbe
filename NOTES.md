# Notes

## Open questions
- Should an offer keep its reason `It needs 5 days of allowance, and you have 2 left.` once other leave is undone? You asked for fresh figures and no other change of words, so for now it stays, with new figures. It can then say that they have enough, as in `you have 10 left`.

## Rules that must always hold
1. Nobody covers two roles on one day, a role that they can't do, or any role on a day when they're off. Someone who is booked to cover isn't off.
2. A request is called safe only if every day that it affects can still be staffed, the allowance covers it, and it spans no day of its person's cover.
3. A day is called short only if there's no way at all to staff it.
4. Holidays and a person's usual days off never use up their allowance, and no day is charged twice.
5. Before I approve a request or offer a part, I'm shown each waiting request that's safe now and wouldn't be afterward. Nothing is booked until each of them has been on the screen.
6. Leave that isn't safe is never booked unless I overrule the warning. An offer is always safe, and no safe part is longer.
7. A decision or a day of cover that the screen shows is never lost, and no reply or note is written for one that wasn't saved.
8. A reload never selects a different request without telling me.
9. No skill is ignored without my being told.
10. Booked leave has `!` after its status exactly when one of its days falls short or its person is over their allowance.
11. Nobody is ever booked both to cover and to be on leave on one day.
12. Booking cover never takes anyone over their `max_days`, or makes any request unsafe.
13. Before cover is cancelled, I'm shown every request that it would hurt.
14. `s` never cancels cover that wasn't marked `spare`.
15. The days that `s` lists as going are cancelled all together or not at all, even if saving fails.
16. Loading never wipes replies or notes whose record is missing.
17. `s` never makes a day short, or takes anyone over their allowance.

## Other rules
- Each holiday says whether the workplace is `open` or `closed`.
- I may approve leave that isn't safe by confirming the warning, unless it spans its person's cover. It's never called safe.
- An allowance covers all the requests in one folder. It doesn't start again in January, so a new leave year needs a new folder.
- "Longest" counts days off work, and not days on the calendar, so a weekend doesn't make a part longer.
- A request affects only the days on which its person is usually due in. If one of those is short already, the request isn't safe, even if that person couldn't have helped, and the day is marked "already short".
- Leave on an open holiday is free, but the others still have to cover that day.
- A request that uses no allowance is never refused for its allowance, even if the person is over theirs.
- Requests received on the same day keep the order of requests.csv. They may be decided in any order, and dates in the past are treated like any others.
- If the summary has no room to name all that `a` or `o` would block, a dialog names them and asks first.
- In that dialog, in the warning and in the questions about cancelling cover, `y` only turns to the first row that hasn't been on the screen, until every name has been. A page counts however it was reached, and at any size that has room for two columns of text. Going back and asking again starts afresh.
- The screen is drawn after every key, even if several arrive together. Keys typed after `q` are left for the shell, and Ctrl-J counts as Enter.
- An offer is one unbroken run, which begins and ends on a day that would have been worked. The earliest wins a tie. There's no offer for a request that's safe as a whole.
- An offer counts as leave, for staffing and allowance, until it's turned down or undone. Accepting it doesn't ask again, even if its days have since fallen short. They were promised, and the screen already flags them.
- Leave stays booked if its days later fall short or its person goes over their allowance, through an overruling or a change to the files. While they're over, the summary and the details of each of their booked requests begin by saying how far, even for one that uses no allowance. Being over doesn't change the marks for its days, its reply or calendar.txt.
- A reply is worded when its decision is made, and names no colleague. Undoing a decision removes its reply.
- When booked leave is undone or an offer is turned down, the figures for the allowance are worked out afresh in the replies to that person's other booked leave. Each counts their allowance as it stands, and only their booked leave that's above it in the queue. If one changed, the screen says so. No other words change, and at all other times figures stay as they are.
- A request is known by its name and its three dates, and two identical rows are refused. Changing or deleting its row doesn't cancel its decision, which stays in the queue until it's undone. It's then shown as `withdrawn` until the next reload, and can't be decided again unless its row is put back.
- A row of requests.csv that spans more than 366 days is refused even if it has been decided. Once the row is corrected or deleted, the decision loads from decisions.csv.
- A name in requests.csv, decisions.csv or cover.csv has to be in people.csv, or the folder isn't loaded. Names and skills are matched whatever their case.
- The warning about skills that match no role stays on the screen for as long as there are any. It gives each once, whatever its case, with the first person who has it, in the order of people.csv. It names as many as fit in one row, and counts the rest. Enter lists them all after the request's verdict, or alone if there are no requests.
- Commas, semicolons, line breaks and tabs separate a person's skills, so a role whose name has one is refused.
- If any of the six CSV files has changed since it was loaded, no decision is saved, and no cover is booked or cancelled, until the files are reloaded.
- A start selects the oldest request that's waiting, or the oldest of all if none is. So does a reload if the selected request has gone, and then only Enter or Escape closes the dialog that names it. A reload that fails leaves the selection alone.
- Loading syncs the folder, so that a power cut can't undo a decision that it shows. If that fails, the folder isn't loaded.
- If decisions.csv or cover.csv is missing and replies.txt can't be read, the folder isn't loaded, since that may hold a reply or a note.
- If replies.txt or calendar.txt can't be written, the decision stands, and the screen says that they're out of date.

### Cover
- Someone can cover a short day if it's their usual day off, they aren't covering it already, no waiting request or booked leave of theirs spans it, fewer people are missing with them in, and they stay within their `max_days`. The days of a request that were left out of its offer are free.
- `max_days` counts each day from Monday to Sunday that's a usual workday or has cover, lapsed or not. Leave and holidays don't lower the count, and lowering `max_days` cancels nothing.
- Whoever has earned the fewest days is listed first, and ties follow people.csv. A request that's declined or withdrawn has no list.
- In that list, ↑ and ↓ pass over a day that has `nobody` if the next person is in view. `y` does nothing on such a day.
- Booking cover decides no request, and cover stays when any request is declined or undone. Each day of it adds a day to the allowance, even on an open holiday.
- A waiting request that spans its person's cover is `covering`, ahead of `short` and `over limit`. Its summary and its reply give the first such day, and no offer spans one. The person still counts as in on that day, in that request's own roster and blocked list too.
- Cover is `spare` if its day can be staffed without it, counting only booked leave and the other cover. So two people can each be spare, though one of them is needed.
- Cover is `lapsed` while its day is closed or is one of the person's usual workdays. It then earns nothing, and shows in no roster, note or calendar, but it still bars their leave.
- Cancelling cover first names each booked request that would then be short that day, the coverer's booked requests if they'd be over their allowance, and each waiting request that would stop being safe. A booked one is named even if it's short or over already. Leave stays booked, and the list of cover stays open unless the save failed.
- `s` takes the spare cover in the list's order. It keeps a day if cancelling that, with those already taken, would leave the date short or the coverer over their allowance, even if they're over already. A waiting request keeps nothing back. If all would stay, it says `The spare cover is still needed.` and asks nothing.
- The question that `s` asks, and the message afterward, count only the days that go. After those it gives each that's kept, and then each waiting request that would stop being safe.
- After `s`, the same cover is still chosen in the list. If that was cancelled, the next that's left is, or else the last.
- The notes follow the replies, in the order of people.csv. Unlike a reply, a note always gives the cover as it stands now, and it goes when none is left. It names no colleague.
- If cover.csv has the same cover twice, or cover on a day of that person's booked leave, the folder isn't loaded.
