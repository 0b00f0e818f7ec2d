# Reviews

## 2027-01-09, at 4b73ec5
**I found no bug.** The gaps that could hurt a user are listed below, for the owner to decide.

### What I tried
All of it was through a separate program that imports the package.
- 1,500 random streams, against a model of my own with exact fractions. They had one to five axes, decimal readings, early and late points, ties, lulls, both optional weights, refused calls, and numbers set near used names and the limit. All 27,000 reports matched, with their 51,321 events in order.
- The limits: cells 2^53 from 0, widths and weights of 5e-324 and 1e308, the two ends of time, bad settings, and names past 1,000,000,000,000,000.
- Times for up to a million cells, points or names: combs, diagonals, rows that become columns, cells 2^40 apart, a burst that's forgotten, points far in the future, and numbers set at random or downwards. Each took under 4 s. Gaps 1 and 6 have the slow cases.
- README.md's restart example proves and releases in an importer, and `stet prove deps` passes there.

### Gaps for the owner to decide, worst first
Unless they say otherwise, cases have one axis, a width of 1, a half-life of 10 minutes and a `dense_weight` of 1.

1. **Many yes/no axes make a checkpoint take minutes.** With 20 axes, and points whose coordinates are each 0 or 1 at random, as customer habits might be, one checkpoint took 3 s for 5,000 points and 51 s for 20,000. For 50,000 I stopped it after 4 minutes. The answer is one group, which a plain loop over all pairs, in C, finds in 0.8 s for 20,000 and 5 s for 50,000. README.md warns that the time can grow with the square of the number of cells. But its advice on the order of axes, which NOTES.md gives as the way out, can't help when they're all alike.
2. **Past a million cells from 0, an even crowd falls apart with no warning.** With a width of 0.00001, which is about a meter of longitude, put a point at each of the 1,000 readings 151.20000, 151.20001 and so on. That's one crowd of 1,000 cells, but the report has 113 groups and 889 cells. With a width of 0.1, readings from 1,800,000,000 give 201 groups. README.md gives the limit, but only says that rounding "can decide a close case".
3. **After a restart, a shift's round number can mix up the log again.** The first run logs #2000. After a restart I set 2001, as README.md says, and then my program sets its shift's 2000 again. That's accepted, and an unrelated crowd is born as #2000. README.md warns of it, but there's no way to tell a tracker which names are taken.
4. **A speck's name can take over half of a large crowd.** Cells 0, 1, 2 and 4 get 510, 1, 490 and 2 points, which makes #1 and #2. Cell 3 gets a point at 10 minutes. Then #3 splits from #1 and merges into #2, so a group that weighs 247 goes on under the name of one that brought 1. NOTES.md has this rule.
5. **An importer can't rely on the claim about applying events.** Wrap `checkpoint` in a function that claims `apply_events(names_of(old tracker.groups), result.events) == names_of(result.groups)` if it succeeds. `stet prove` fails on three of the package's own proof steps ("a proof's list, whose items have no limit"), and it may be a gap in Stet. Three simpler claims about `checkpoint` passed.
6. **Going back to a lower number again and again takes quadratic time.** Set 25,000, then 24,999 and so on down to 1, with two births after each, so that the second has to pass over every name so far. That took 21 s, and 10,000 took 3 s. I doubt that a user would do it. It bears on the open question in NOTES.md, since refusing lower numbers would rule it out.
7. **README.md's way to restart stops working at the limit.** Once the log has #1000000000000000 or above, one more than its highest name is refused. The ticket asks for both that limit and counting past it.

## 2027-01-09, at 281ff3c
**I found one bug: memory grows without limit when a few points are dated far ahead.** I saw no wrong report.

### What I tried
I looked where the review above didn't, through a separate program that imports the package.
- Peak memory over long runs, of up to 432 million points, with and without early points among the live ones.
- Up to 500,000 checkpoints with points waiting: a history loaded newest first, points that all fall due at once, and leads of any length. Each took under 2 s.
- Bell-shaped crowds on 4 to 500 axes, and a checkpoint after each point. The times fit README.md's warnings. The slowest was 51 s for 175,000 cells on 10 axes, so gap 1 above isn't only about yes/no axes.
- Late points before a split, a checkpoint at a wrong time, a copied tracker, the longest half-life, and odd lists for `apply_events`. A build for JavaScript printed the same for these as a native one.
- The demo, and writing events and a tracker to JSON or bytes.

### Bug: points that have been counted still take memory, if their cell had an early point
**Input.** There's one axis, a width of 1, a half-life of 10 minutes and a `dense_weight` of 1. A busy cell has one sensor whose clock is a year fast:
```stet
for minute in 0..43_200 {
  now = Moment.epoch() + 1m * minute
  for _ in 0..10_000 { tracker.add(Point { time: now, position: [0.0] }) }
  tracker.add(Point { time: now + 24h * 365, position: [0.0] })
  _ = tracker.checkpoint(now)
}
```
**The right answer** is a few MB. README.md says that "a point takes memory until a checkpoint has counted it", and that an early one just waits for its time. No more than 53,200 points are ever uncounted here, and only one cell has weight.

**What it did.** The peak was 171 MB after a day of this stream, 1,251 MB after a week and **5,405 MB after the 30 days**. That's 128 KB for each waiting point, and README.md says that running out of memory panics. With the early points at `[5.0]`, the groups are the same and the peak stays under 14 MB, which is the least that I could measure.

It doesn't take a bad clock. With 60,000 points a minute over 100 cells, of which 1 in 100 is a booking for the next day, the peak is 1,145 MB after a day, for 864,000 waiting points. It then stays there. With no bookings it's under 14 MB.

### More gaps for the owner to decide, worst first
The settings are as in the bug, unless a case says otherwise.

1. **Late points have no say in who keeps a name.** Cells 0 to 2 get 4, 1 and 102 points, all dated 0, and there are checkpoints at 0 and 10 minutes. #1 goes on as cell 2, which weighs 51. If 100 of cell 2's points are passed in just after the first checkpoint, the weights come out the same, but #1 goes on as cell 0, which weighs 2. That follows from NOTES.md's rule for shared weight, but its rule 6 and README.md's table read as if lateness made no difference.
2. **Yes/no axes can't tell crowds apart at a width of 1.** On three axes, 100 points at (0, 0, 0) and 100 at (1, 1, 1) are one group, since all such cells touch. A width of 0.5 gives two. SPEC.md names customer habits, and README.md speaks of on/off axes, but gives no advice on their width.
3. **One checkpoint at a wrong time spoils a tracker.** After a checkpoint that's a year ahead, every group has ended, and one at the true time is refused for that year. `OutOfOrder` is documented, but the only way on is a new tracker, or a copy made beforehand.
4. **The package has no way to read logged events back.** README.md's restart example begins with the log as a `List<Event>`. But an importer's `json.encode` of events doesn't compile, it can't add `Event is Json`, and nothing parses the printed form. So each user has to write a format of their own. A `Tracker` can't be saved either, so waiting points are lost at a restart.
5. **No axis wraps round.** Headings of 359.5 and 0.5 degrees are two groups, as a crowd on the date line or around midnight would be. README.md doesn't mention it.
