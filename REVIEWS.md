# Reviews

## 7 January 2027, of fa22637
I ran the built program in a terminal, and found one bug. It's a small one, and takes a long list.

### Bug: End lets leave be booked without naming all that it blocks
**Input.** Make this folder, open it on a screen of 80 by 24, and press `a`, End and `y`.

    echo name,skills,works,allowance > people.csv
    echo name,first,last,received > requests.csv
    echo date,name,workplace > holidays.csv
    printf 'role,needed,days,first,last\nTill,59,Mon-Fri,,\n' > roles.csv
    for n in $(seq -w 0 59); do
      echo "Colleague Number$n,Till,Mon-Fri,20" >> people.csv
      echo "Colleague Number$n,2027-07-05,2027-07-09,2027-03-01" >> requests.csv
    done

**The right answer.** Nothing is booked until all 59 blocked requests have been on the screen. Rule 5 in NOTES.md says that each is shown first. The dialog for cancelling cover keeps its like rule, and End skips nothing there.

**What it did.** It said `Approved.`, though Number22 to Number33 were never shown. The count, 59, was. If Number00's allowance is 2, the same twelve are skipped in `Approve it anyway?`, and in `Offer that part?` after `o`. With `y` alone in place of End, `Approve it?` shows every name.

### For the owner to decide
I saw each of these. None breaks a written rule, but each could hurt.

1. **`u` doesn't say that a day would go short.** Saturday needs two on the till, and only Cy works it. From Cy's request for 10 Jul, book Ann, and then decline Cy. In `v`, `u` says only `That would hurt no request.`, and `y` leaves that day one short. `s` does name such days. Should `u`?
2. **A heading of `Max days` or `max-days` is ignored without a word,** so everyone's limit is 6. In example/, give everyone 5 under that heading, and approve Amara. Dev's `c` then offers Ben and Grace a sixth day, where under `max_days` it says `nobody`.
3. **Ditto marks hide rows.** Add a `note` column to example/requests.csv in a text editor, with a lone `"` for Dev and another for Ben. That's valid CSV for one long note, so Elin's and Ben's requests are missing with no warning, and Amara is said to block 2 and not 4.
4. **If decisions.csv goes missing, the next start wipes the replies too.** Every request is waiting again, and replies.txt, from which the decisions could have been put back, becomes `Nothing has been decided yet.` There's no warning.
5. **Leave whose row was deleted looks like any other.** Approve Amara, delete her row and reload. She stays `approved`, as NOTES.md says, and four others stay `short`, but nothing shows that her row has gone. If her row is shortened instead, both requests are listed, and the longer stays booked.
6. **A reply can give the wrong balance.** Add a request from Amara for 5 to 9 Jul, approve both of hers, and undo the longer. Her only reply says `That uses 0 days of your allowance, and leaves 6 days.` It now uses 5, and leaves 10.
7. **`s` can leave approved leave short,** which is the open question in NOTES.md. With Ann and Bob both covering a day that needs one of them, it cancels both. It does name the day and the request first.
8. **Lapsed cover still bars leave.** With Carmen's cover on the closed 2 Aug, her request is `covering`, and declining it tells her `You're covering on Mon 2 Aug 2027.`
9. **Two rules in NOTES.md work as written.** Amara's request for July 2028 is `over limit` because of her leave in 2027. And an offer whose days have since fallen short is accepted without a question, and is marked `accepted!`.

### What else I tried, and found right
- **`s`:** the ticket's first case as far as the files, and a list of 60 days with End, the page keys, resizing and reopening.
- **The files:** byte-order marks, line endings, repeated headings, ragged rows, empty files and a cut date, names with quotes, formulas or Chinese through a save and a reload, the years 0 and 9999, and huge allowances and needs.
- **The folder:** reached through a link, a decisions.csv that links outside it (refused), a replies.txt that can't be written, two copies at once, and piping the program into itself.
- **Random use:** 40 runs of 400 keys, on screens from 1 by 1 to 200 by 50, each ended by a signal and restarted. None panicked, and each had as many replies as decisions.
- **Size:** test/large.py, and its 1,000 requests with 700 approved. No key that I timed took over a second. I didn't try 1,000 requests of 366 days each, which README.md says can take a minute.

### What the claims permit
These five slips, made together in a scratch copy, left `stet prove` passing. The program has none of them.

- `App.decide` saves and shows the queue as it was before the decision.
- `App.book_cover` does the same with the cover.
- `App.ask_to_cancel` asks what cancelling no cover would hurt, so `u` names nothing.
- The `s` key opens its dialog on all the cover, spare or not.
- `harm_to_booked` says "over the allowance" of leave that would be short.

## 7 January 2027, a second review, of 7ee2f3e
The code is as it was for the review above, so I looked where that didn't. I found one bug. It breaks the same rule as the one above, without End, and takes a still longer list.

### Bug: widening the window lets leave be booked without naming all that it blocks
**Input.** Make this folder, and open it on a screen of 80 by 24. Press `a`, `y` and `y`, widen the window to 160 by 24, and press `y` twice more.

    echo name,skills,works,allowance > people.csv
    echo name,first,last,received > requests.csv
    echo date,name,workplace > holidays.csv
    printf 'role,needed,days,first,last\nTill,199,Mon-Fri,,\n' > roles.csv
    for n in $(seq -w 0 199); do
      echo "Colleague Number$n,Till,Mon-Fri,20" >> people.csv
      echo "Colleague Number$n,2027-07-05,2027-07-09,2027-03-01" >> requests.csv
    done

**The right answer.** Nothing is booked until all 199 blocked requests have been on the screen, by rule 5 in NOTES.md.

**What it did.** The page ended at Number064 before the window was widened, and began at Number096 afterward. It said `Approved.`, though the 31 between them were never shown. The count was. If the window is left alone, every name is shown. I saw it with 120 people too, but not with 60 or 100.

### For the owner to decide
I saw each of these. None breaks a written rule, but each could hurt. The numbers go on from those above.

10. **`s` cancels cover that has already been worked, and takes back the day that it earned.** Saturday needs one on the till, and only Cy works it. Book Ann for 5 Dec 2026, and approve Cy's leave for that day. In January, add a new Saturday worker to people.csv and reload. Ann's day is now `spare`, and `s` cancels it and her note along with any others, without saying that it's past. Should `s` leave past days alone?
11. **A new work pattern recounts the leave that's booked, even if it has been taken.** Approve Amara, which leaves her 6 days. Change her `works` to `Sat` and reload. She has 14 left, and nothing says that it changed.
12. **Someone who leaves can't be taken out of people.csv once they have a decision,** even a refusal. Decline Amara, and delete her from people.csv and requests.csv. The folder isn't loaded, and `u` is refused until she's put back. For as long as her row is there as it was, she counts as staff, so leave can be `safe` because of her. README.md doesn't say what to do.
13. **One `u` can lose an agreed offer, and no key brings it back.** In example/, approve Amara, offer Dev 16 to 24 Jul and accept it. Undo Amara, and decline her. A stray `u` on Dev now removes those dates from decisions.csv without asking, and `o` says that there's no need to offer a part. He can have all of his request or none, unless she edits a file.
14. **A column that she adds to decisions.csv or cover.csv is wiped at the next save of that file.** With `sent` or `told` filled in, each loads without a word, and the next decision or day of cover drops the column. README.md warns against editing only replies.txt and calendar.txt.
15. **`Couldn't save` can be said of a change that was saved.** With a sync made to fail during `s`, it said that, but after a restart all the days were cancelled. She was never told to let those people know.
16. **A request that's entered twice can get opposite replies.** Repeat Amara's row with another `received`. Approve the first, and decline the second to clear it. replies.txt tells her both that 5 to 16 Jul is approved and that it can't be, and the screen never says that one repeats the other.

### What else I tried, and found right
- **The answers that are only tested,** against a separate matcher: 80 random shops of 10 to 22 people and 4 to 8 roles, over a leap day, with 22 rounds of keys each. All 1,476 short days had the right number and roles missing, and the 707 lists from `c`, 1,518 rosters and each shop's last calendar.txt agreed too.
- **Other input than plain keys:** clicks, drags and the wheel, inside and outside dialogs, a paste that the terminal marks as one, Ctrl and Alt keys, and stray escape codes. None decided anything or skipped a row. Closing the terminal ends the program.
- **Rule 5 on small screens:** 120 sizes from 1 by 1 to 80 by 24, with and without warnings and notices taking up rows. From 20 columns up, example/'s four blocked requests were always named first.
- **The folder:** moved and replaced, deleted and restored, and its link pointed elsewhere, all while in use.
- **The disk, on the built program:** a limit on file size, and failed syncs, failed renames and kills during `s`. Each left all the days or none, and a restart mended the replies and the calendar.
- **The files:** about 55 more slips, in dates, numbers, weekdays, encodings, quotes and names. Those that it can't read are refused with the file's name. So is a line that has only a space.
- **Size:** 200 people and 1,000 requests of 366 days took 15 seconds to start and 10 for a key, or 42 and 28 with many days short, much as README.md says. With six-week requests, or 4,380 rows in roles.csv, each took under a second. Approved leave that runs to the year 9999 loads in about a second, and can be undone.

I didn't try a real power cut or a folder on a network.
