# Notes
README.md says what warm cells, patches and strays are.

## Rules that must always hold
1. A group is a whole patch: it has just those cells that a chain of warm neighbors joins to any one of its own, so no cell is in two groups. Every cell that reaches `dense_weight` is either in a group or is a stray, and never both.
2. A group ends exactly when none of its cells reaches `keep_weight`, and a group whose name wasn't in the previous list always reaches `naming_weight`.
3. After a split, the name goes to the part that shares the most weight, or to one that's lighter by no more than a billionth.
4. No two groups have the same name, and a retired name never returns.
5. Setting the next name changes only what new groups are called.
6. Applying the reported events to the previous list of groups gives exactly the current list.
7. A point counts toward its cell's weight from its own timestamp, however early or late I pass it in. The order in which points are added between two checkpoints never changes a report.
8. A second checkpoint at the same time, with no points added, reports no events, and the same groups and strays.
9. A call that's refused changes nothing.
10. Within the limits that README.md gives, rounding alone doesn't end a group, deny a patch a name, decide a tie, or move a reading that I write in decimal as a whole number of cell widths out of the cell of that number.
11. Memory depends on the points that are still waiting and the cells that still have weight, and not on how many points have been counted.

## Other rules
- Every point weighs 1 at its own time.
- On every axis, and on both sides of 0, a cell includes its lower edge and not its upper one. Cell 0 starts at 0.
- Reported weights aren't adjusted for rounding, so one can be a billionth below the setting that it reaches.
- A checkpoint forgets a cell that's down to a millionth of one point's weight, or of `keep_weight` if that's less. Points that are waiting there for a later checkpoint are kept, and start from nothing. The weight that's dropped can decide a close case if the cell fills again.
- Left out, `keep_weight` equals `dense_weight`. It can't be above `dense_weight` by even a billionth. It's checked after the required settings, and `naming_weight` is checked last.
- A patch that isn't a group uses up no name, even if it has just broken off a group. If it later earns a name, that's a birth, and if it joins a group, that group just grows.
- Strays are listed with their weights, in order of index, whichever patches they're in.
- I can set the next name before or between any checkpoints. That causes no event, and if I set it again before the number is used, the later call stands. Counting may go past the highest number that I can set.
- That number is checked for its range first, and may be below those in use. It counts as given out even if it only went to a part that merged away at once, but not if it was only set.
- A group is older than another if it got its name first, whichever number is lower.
- Each shared weight is measured for a tie against the largest alone. Of those that tie, the name goes, in a split, to the part with the lowest of the previous group's cells, and in a merger, to the older group.
- The part that keeps a name is chosen once, among all the patches, so the largest sets the mark even if it doesn't become a group. Choosing again among just the groups could leave a light one with a new name, against rule 2.
- A merger has the name of the group that brings the most shared weight. Parts that have only just split off are left out of that comparison unless there are no others, so they never displace an older name.
- If a group splits and merges at one checkpoint, its largest part keeps the name in the split. A merger that follows may then retire it, and a smaller part never inherits it.
- A part that goes straight from one group to another is a split and then a merger, however light it is.
- A group that only drifts, grows or shrinks has no event, so the events rebuild the list of names, lowest first, and not the groups' cells.
- A report lists splits and endings first, oldest group first, and then mergers and births, in order of each group's lowest cell.
