# Reviews

## 7 January 2027, of fa22637
I ran the built program in a terminal, and found one bug. It's a small one, and takes a long list.

### Bug: End lets leave be booked without naming all that it blocks
**Input.** Make this folder, open it on a screen of 80 by 24, and press `a`, End and `y`.

    echo name,skills,works,allowance > people.csv
    echo name,first,last,received > requests.csv
    echo date,name,workplace > holidays.csv
    printf 'role,needed,days,first,last\nTill,59,Mon-Fri,,\n' > roles.csv
    for n in $(seq -w 0 59); do
      echo "Colleague Number$n,Till,Mon-Fri,20" >> people.csv
      echo "Colleague Number$n,2027-07-05,2027-07-09,2027-03-01" >> requests.csv
    done

**The right answer.** Nothing is booked until all 59 blocked requests have been on the screen. Rule 5 in NOTES.md says that each is shown first. The dialog for cancelling cover keeps its like rule, and End skips nothing there.

**What it did.** It said `Approved.`, though Number22 to Number33 were never shown. The count, 59, was. If Number00's allowance is 2, the same twelve are skipped in `Approve it anyway?`, and in `Offer that part?` after `o`. With `y` alone in place of End, `Approve it?` shows every name.

### For the owner to decide
I saw each of these. None breaks a written rule, but each could hurt.

1. **`u` doesn't say that a day would go short.** Saturday needs two on the till, and only Cy works it. From Cy's request for 10 Jul, book Ann, and then decline Cy. In `v`, `u` says only `That would hurt no request.`, and `y` leaves that day one short. `s` does name such days. Should `u`?
2. **A heading of `Max days` or `max-days` is ignored without a word,** so everyone's limit is 6. In example/, give everyone 5 under that heading, and approve Amara. Dev's `c` then offers Ben and Grace a sixth day, where under `max_days` it says `nobody`.
3. **Ditto marks hide rows.** Add a `note` column to example/requests.csv in a text editor, with a lone `"` for Dev and another for Ben. That's valid CSV for one long note, so Elin's and Ben's requests are missing with no warning, and Amara is said to block 2 and not 4.
4. **If decisions.csv goes missing, the next start wipes the replies too.** Every request is waiting again, and replies.txt, from which the decisions could have been put back, becomes `Nothing has been decided yet.` There's no warning.
5. **Leave whose row was deleted looks like any other.** Approve Amara, delete her row and reload. She stays `approved`, as NOTES.md says, and four others stay `short`, but nothing shows that her row has gone. If her row is shortened instead, both requests are listed, and the longer stays booked.
6. **A reply can give the wrong balance.** Add a request from Amara for 5 to 9 Jul, approve both of hers, and undo the longer. Her only reply says `That uses 0 days of your allowance, and leaves 6 days.` It now uses 5, and leaves 10.
7. **`s` can leave approved leave short,** which is the open question in NOTES.md. With Ann and Bob both covering a day that needs one of them, it cancels both. It does name the day and the request first.
8. **Lapsed cover still bars leave.** With Carmen's cover on the closed 2 Aug, her request is `covering`, and declining it tells her `You're covering on Mon 2 Aug 2027.`
9. **Two rules in NOTES.md work as written.** Amara's request for July 2028 is `over limit` because of her leave in 2027. And an offer whose days have since fallen short is accepted without a question, and is marked `accepted!`.

### What else I tried, and found right
- **`s`:** the ticket's first case as far as the files, and a list of 60 days with End, the page keys, resizing and reopening.
- **The files:** byte-order marks, line endings, repeated headings, ragged rows, empty files and a cut date, names with quotes, formulas or Chinese through a save and a reload, the years 0 and 9999, and huge allowances and needs.
- **The folder:** reached through a link, a decisions.csv that links outside it (refused), a replies.txt that can't be written, two copies at once, and piping the program into itself.
- **Random use:** 40 runs of 400 keys, on screens from 1 by 1 to 200 by 50, each ended by a signal and restarted. None panicked, and each had as many replies as decisions.
- **Size:** test/large.py, and its 1,000 requests with 700 approved. No key that I timed took over a second. I didn't try 1,000 requests of 366 days each, which README.md says can take a minute.

### What the claims permit
These five slips, made together in a scratch copy, left `stet prove` passing. The program has none of them.

- `App.decide` saves and shows the queue as it was before the decision.
- `App.book_cover` does the same with the cover.
- `App.ask_to_cancel` asks what cancelling no cover would hurt, so `u` names nothing.
- The `s` key opens its dialog on all the cover, spare or not.
- `harm_to_booked` says "over the allowance" of leave that would be short.
