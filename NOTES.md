# Notes

## Open questions
- **Is the workplace open on a holiday?** The spec doesn't say, and guessing "closed" could call an unsafe request safe. So each holiday has to say `open` or `closed`.
- **May the supervisor approve a request that isn't safe?** She may, after a warning that she has to confirm. It's never called safe.
- **What period does an allowance cover?** All the requests in one folder. It doesn't start again in January, so a new leave year needs a new folder.
- **What does "longest" measure?** Days off work, and not days on the calendar, so a weekend doesn't make a part longer.

## Rules that must always hold
1. Nobody covers two roles on one day, a role that they can't do, or any role on a day when they're off.
2. A request is called safe only if every day that it affects can still be staffed, and the allowance covers it.
3. A day is called short only if there's no way at all to staff it.
4. Holidays and a person's usual days off never use up their allowance, and no day is charged twice.
5. Before I approve a request, I'm shown each waiting request that's safe now and wouldn't be afterward.
6. Leave that isn't safe is never booked unless I overrule the warning. An offer is always safe, and no safe part is longer.
7. A decision that the screen shows is never lost, and no reply is written for one that wasn't saved.
