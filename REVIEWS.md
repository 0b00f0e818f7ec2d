# Reviews

## 2027-01-09, at 4b73ec5
**I found no bug.** The gaps that could hurt a user are listed below, for the owner to decide.

### What I tried
All of it was through a separate program that imports the package.
- 1,500 random streams, against a model of my own with exact fractions. They had one to five axes, decimal readings, early and late points, ties, lulls, both optional weights, refused calls, and numbers set near used names and the limit. All 27,000 reports matched, with their 51,321 events in order.
- The limits: cells 2^53 from 0, widths and weights of 5e-324 and 1e308, the two ends of time, bad settings, and names past 1,000,000,000,000,000.
- Times for up to a million cells, points or names: combs, diagonals, rows that become columns, cells 2^40 apart, a burst that's forgotten, points far in the future, and numbers set at random or downwards. Each took under 4 s. Gaps 1 and 6 have the slow cases.
- README.md's restart example proves and releases in an importer, and `stet prove deps` passes there.

### Gaps for the owner to decide, worst first
Unless they say otherwise, cases have one axis, a width of 1, a half-life of 10 minutes and a `dense_weight` of 1.

1. **Many yes/no axes make a checkpoint take minutes.** With 20 axes, and points whose coordinates are each 0 or 1 at random, as customer habits might be, one checkpoint took 3 s for 5,000 points and 51 s for 20,000. For 50,000 I stopped it after 4 minutes. The answer is one group, which a plain loop over all pairs, in C, finds in 0.8 s for 20,000 and 5 s for 50,000. README.md warns that the time can grow with the square of the number of cells. But its advice on the order of axes, which NOTES.md gives as the way out, can't help when they're all alike.
2. **Past a million cells from 0, an even crowd falls apart with no warning.** With a width of 0.00001, which is about a meter of longitude, put a point at each of the 1,000 readings 151.20000, 151.20001 and so on. That's one crowd of 1,000 cells, but the report has 113 groups and 889 cells. With a width of 0.1, readings from 1,800,000,000 give 201 groups. README.md gives the limit, but only says that rounding "can decide a close case".
3. **After a restart, a shift's round number can mix up the log again.** The first run logs #2000. After a restart I set 2001, as README.md says, and then my program sets its shift's 2000 again. That's accepted, and an unrelated crowd is born as #2000. README.md warns of it, but there's no way to tell a tracker which names are taken.
4. **A speck's name can take over half of a large crowd.** Cells 0, 1, 2 and 4 get 510, 1, 490 and 2 points, which makes #1 and #2. Cell 3 gets a point at 10 minutes. Then #3 splits from #1 and merges into #2, so a group that weighs 247 goes on under the name of one that brought 1. NOTES.md has this rule.
5. **An importer can't rely on the claim about applying events.** Wrap `checkpoint` in a function that claims `apply_events(names_of(old tracker.groups), result.events) == names_of(result.groups)` if it succeeds. `stet prove` fails on three of the package's own proof steps ("a proof's list, whose items have no limit"), and it may be a gap in Stet. Three simpler claims about `checkpoint` passed.
6. **Going back to a lower number again and again takes quadratic time.** Set 25,000, then 24,999 and so on down to 1, with two births after each, so that the second has to pass over every name so far. That took 21 s, and 10,000 took 3 s. I doubt that a user would do it. It bears on the open question in NOTES.md, since refusing lower numbers would rule it out.
7. **README.md's way to restart stops working at the limit.** Once the log has #1000000000000000 or above, one more than its highest name is refused. The ticket asks for both that limit and counting past it.
