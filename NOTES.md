# Notes

## Rules that must always hold
1. Nobody fills two roles on one day, a role that they can't do, or any role on a day when they're off. Someone who is booked to cover isn't off.
2. A request is called safe only if every day that it affects can still be staffed, it fits the allowance, and it spans no day of its person's cover. A day is called short only if there's no way at all to staff it.
3. Holidays and a person's usual days off never use up their allowance, and no day is charged twice.
4. Leave that isn't safe is never booked unless I overrule the warning. An offer is always safe, and no safe part is longer.
5. Nothing is approved or offered until the screen has shown me each waiting request that's safe now and wouldn't be afterward. No cover is cancelled until it has shown me each request that this would hurt.
6. Booked leave has `!` after its status exactly when one of its days falls short or its person is over their allowance. That may come of an overruling, cancelled cover or a change to the files, and the leave stays booked.
7. Nobody is ever booked both to cover and to be on leave on one day, even by overruling.
8. Booking cover never takes anyone over their `max_days`, or makes any request unsafe.
9. `s` cancels only cover that's marked `spare`, and never makes a day short or takes anyone over their allowance. It takes that cover in the list's order, and keeps a day only if cancelling it, with those already taken, would leave the date short or its person over, even if they're over already. A waiting request keeps nothing back. The rest are cancelled all together or not at all, even if saving fails.
10. A decision or a day of cover that the screen shows is never lost, even to a power cut. No reply or note is written for one that wasn't saved, and loading never wipes replies or notes whose record is missing.
11. A reload never selects a different request without telling me.
12. No skill is ignored without my being told.

## Other rules

### Requests
- A request is known by its name and its three dates. Those received on the same day keep the order of requests.csv. They may be decided in any order, and dates in the past are treated like any others.
- A request affects only the days on which its person is usually due in. If one of those is short already, the request isn't safe, even if that person couldn't have helped, and the day is marked "already short".
- A request that uses no allowance is never refused for its allowance, even if the person is over theirs.
- A waiting request that spans its person's cover is `covering`, ahead of `short` and `over limit`. Its summary and its reply give the first such day. The person still counts as in on that day, in that request's own roster and blocked list too.
- While someone is over their allowance, the summary and the details of each of their booked requests begin by saying how far, even for one that uses no allowance.
- A decided request whose row is changed or deleted stays in the queue until its decision is undone. It's then shown as `withdrawn` until the next reload, and can't be decided again unless its row is put back.

### Offers and replies
- An offer is one unbroken run of days. There's none for a request that's safe as a whole.
- An offer counts as leave, for staffing and allowance, until it's turned down or undone. Accepting it doesn't ask again, even if its days have since fallen short.
- A reply is worded when its decision is made, and undoing the decision removes it.
- A reply's new figures count its person's allowance as it stands, and only their booked leave that's above it in the queue. If one changed, the screen says so. A change to the files or to cover never changes a reply.
- The notes follow the replies, in the order of people.csv. A note always gives the cover as it stands now, and it goes when none is left.
- No reply or note names a colleague.

### Cover
- `c` lists someone only if fewer people are missing with them in. The days of their own request that were left out of its offer are free. A request that's declined or withdrawn has no list.
- Whoever has earned the fewest days is listed first, and ties follow people.csv. ↑ and ↓ pass over a day that has `nobody` if the next person is in view, and `y` does nothing on such a day.
- `max_days` counts each day from Monday to Sunday that's a usual workday or has cover, lapsed or not. Leave and holidays don't lower the count, and lowering `max_days` cancels nothing.
- Cover on an open holiday earns a day like any other. Lapsed cover shows in no roster, note or calendar.
- Booked leave is named as hurt by cancelling cover even if it's short or over already.
- The question that `s` asks gives the days that go, then each that's kept, and then each waiting request that would stop being safe. Its title and the message afterward count only those that go. If all would stay, it says `The spare cover is still needed.` and asks nothing.
- Once cover is cancelled, the list stays open unless the save failed. The same cover is still chosen, or if that has gone the next that's left, or else the last.

### The screen
- In any question, `y` only turns to the first row that hasn't been on the screen, until every name has been. A page counts however it was reached, and at any size that has room for two columns of text. Going back and asking again starts afresh.
- The screen is drawn after every key, even if several arrive together. Keys typed after `q` are left for the shell, and Ctrl-J counts as Enter.
- A start selects the oldest request that's waiting, or the oldest of all if none is. So does a reload if the selected request has gone, and then only Enter or Escape closes the dialog that names it.
- The warning about skills that match no role stays on the screen for as long as there are any. It gives each once, whatever its case, with the first person who has it, in the order of people.csv. It names as many as fit in one row, and counts the rest. Enter lists them all after the request's verdict, or alone if there are no requests.

### The files
- Names and skills are matched whatever their case. Commas, semicolons, line breaks and tabs separate a person's skills, so a role whose name has one is refused.
- The folder isn't loaded if:
  - a name in requests.csv, decisions.csv or cover.csv isn't in people.csv
  - requests.csv has the same request twice, or a row of more than 366 days, even one that has been decided
  - cover.csv has the same cover twice, or cover on a day of that person's booked leave
  - decisions.csv or cover.csv is missing and replies.txt can't be read, since that may hold a reply or a note
  - the folder can't be synced, since a power cut could then undo a decision that it shows
- If replies.txt or calendar.txt can't be written, the decision stands, and the screen says that they're out of date.
