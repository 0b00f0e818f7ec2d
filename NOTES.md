# Notes

## Open questions about the spec
There are none.

## Rules that must always hold
1. Every dense cell is in exactly one group, and no other cell is in any. The dense cells are those of the patches that are groups.
2. Two dense cells are in the same group exactly when a chain of warm neighbors joins them.
3. After a split, the part that shares the most weight keeps the name, or one that ties with it does. A part that's lighter than another by more than a billionth never keeps the name in a split.
4. No two groups have the same name, and a retired name never returns.
5. Applying the reported events to the previous list of groups gives exactly the current list.
6. A point counts toward its cell's weight from its own timestamp, however early or late I pass it in.
7. A call that's refused changes nothing.
8. A reading that I write in decimal as a whole number of cell widths is in the cell of that number, up to a million cells from 0.
9. Rounding alone doesn't end a group, deny a patch a name or decide a tie, within the limit that README.md gives.
10. Every cell that reaches `dense_weight` is either in exactly one group or is a stray, and never both.
11. A group ends exactly when none of its cells reaches `keep_weight`, and a group whose name wasn't in the previous list always reaches `naming_weight`.
12. A second checkpoint at the same time, with no points added, reports no events, and the same groups and strays.
13. Setting the number for the next name changes only what new groups are called. Which cells are in a group, their weights, the strays and what happens to each group are just as they would have been.
14. Memory depends on the points that are still waiting and the cells that still have weight, and not on how many points have been counted.

## Other rules
- Every point weighs 1 at its own time. A weight reaches `dense_weight`, `keep_weight` or `naming_weight` if it falls short by no more than a billionth of that setting.
- A cell is warm if it reaches `dense_weight`, or if it was in a group at the previous checkpoint and reaches `keep_weight`. Left out, `keep_weight` equals `dense_weight`. Warm cells that touch form a patch.
- A patch is a group if its cells' current weights together reach `naming_weight`, or if it's the part that keeps a previous group's name, or that group's only part. With no `naming_weight`, every patch is a group.
- The part that keeps a name is chosen once, among all the patches. So a tie in a split is measured against the largest part even if that doesn't become a group. Choosing again among just the groups could leave a light one with a new name, against rule 11.
- A patch that isn't a group causes no event and uses up no name, even if it has just broken off a group. If it later earns a name, that's a birth, and if it joins a group, that group just grows. A part that goes straight from one group to another is a split and then a merger, however light it is.
- Strays are the cells that reach `dense_weight` and are in no group. They're listed in order of index, whichever patches they're in.
- `keep_weight` and `naming_weight`, if given, must be finite and above 0, and `keep_weight` can't be above `dense_weight` by any amount. They're checked in that order, after the other settings.
- A cell includes its lower edge and not its upper one. Cell 0 starts at 0. A coordinate that's less than a billionth of a cell's width below an edge counts as on that edge, and so is in the cell above. This goes for every axis, on both sides of 0.
- The order in which points are added between two checkpoints never changes a report.
- A checkpoint forgets a cell that's down to a millionth of one point's weight, or of `keep_weight` if that's less. Points that are waiting there for a later checkpoint are kept, and start from nothing.
- Cells are neighbors if they touch, even at a corner.
- Shared weight is the weight of the points that both groups hold: what the previous group had in the cells that the current one has. A burst of new points in a fragment doesn't win it the name.
- A late point counts toward its cell's weight, but doesn't change what a previous group is held to have weighed. So it has no say in who keeps a name at the next checkpoint.
- A crowd that's wholly replaced between two checkpoints keeps the name, if it has any of the same cells, however long the gap.
- Names count up by one, from 1 or from the number that I last set with `set_next_name`, and pass over any that the tracker has already given out. Counting may go past 1,000,000,000,000,000.
- A number that I set must be from 1 to 1,000,000,000,000,000, and not a name that the tracker has given out, even to a part that merged away at once. The range is checked first. An unused number is accepted even if it's below those in use. A number that was set and never used is still free.
- A group is older than another if it got its name first, whichever number is lower. Ties and the order of events go by age. Lists of groups, and the names that `apply_events` returns, go by number.
- A merger has the name of the group that brings the most shared weight. A part that has only just split off never displaces an older name.
- If a group splits and merges at one checkpoint, the split is reported first, and the largest part keeps the name there. A merger that follows may then retire it. A smaller part never inherits it.
- A shared weight ties with the largest if it falls short by no more than a billionth of the largest. Each is measured against the largest alone. Of those that tie, the name goes, in a split, to the part with the lowest of the previous group's cells, and in a merger, to the older group.
- In a merger that has any older name, "the largest" is the largest of those that can win, and never a part that has only just split off.
- The events rebuild the list of names, in order, and not the groups' cells. A group that only drifts, grows or shrinks has no event.
- A report lists splits and endings first, oldest group first, and then mergers and births, in order of each group's lowest cell.
- A checkpoint may be at the same time as the previous one.
