# lifestories
A Stet package that follows dense groups of any shape in a drifting stream of points, and reports when each appears, splits, merges or fades away.

Each point adds fading weight to a cell of a sparse grid, in any number of dimensions. At a checkpoint, dense cells that touch, even at a corner, form a group. Groups keep their names for as long as they share weight from one checkpoint to the next. Two optional settings keep the flicker at a crowd's rim out of the story.

## Using it
Add this folder to your project with `stet add DIR local/lifestories`.

```stet
import local/lifestories { Point, Settings, Tracker }

fn main() {
  // Cells are 100 m square, and dense when they have the weight of three fresh pickups.
  settings = Settings { cell_widths: [100.0, 100.0], half_life: 10m, dense_weight: 3.0 }
  var tracker = Tracker.new(settings)

  start = Clock.now()
  for x in [10.0, 40.0, 70.0, 110.0, 150.0, 190.0, 900.0] {
    tracker.add(Point { time: start, position: [x, 50.0] })
  }

  for now in [start, start + 30m] {
    report = tracker.checkpoint(now)
    for event in report.events { Console.print("{event}") }
    for group in report.groups {
      Console.print("#{group.name} has {group.cells.size} cells, and weighs {group.weight()}")
    }
  }
}
```
```text
#1 appeared
#1 has 2 cells, and weighs 6
#1 faded away
```

demo/main.stet follows an evening of taxi pickups, and draws a map at each event. Build and run it with `stet build demo/main.stet -o tmp/demo && tmp/demo`.

| Call | What it does | Fails with |
|-|-|-|
| `Tracker.new(settings)` | Starts with no points and no groups. | `BadSettings`, unless there's an axis, each number is finite and above 0, and `keep_weight` is no more than `dense_weight` |
| `tracker.add(point)` | Takes points in any order. A late one adds to its cell the weight that it has left, and an early one waits for its time. | `BadPoint`, if it has the wrong number of coordinates, or one that isn't finite or is over 2^53 cells from 0 |
| `tracker.checkpoint(now)` | Returns the current `groups`, lowest name first, the `events` since the previous checkpoint, and any `strays`. `tracker.groups` keeps the groups. | `OutOfOrder`, if `now` is before the previous checkpoint |
| `tracker.set_next_name(name)` | Sets the next new name, which later ones count up from. | `BadName`, if it's below 1 or above 1,000,000,000,000,000, or this tracker has already given it out |
| `apply_events(names, events)` | Turns the previous groups' names into the current ones. | `Mismatch`, if an event doesn't fit the list |

| Event | Meaning |
|-|-|
| `:birth(name)` | A group shares no weight with any previous one. |
| `:split(name, offshoots)` | The part that shares the most weight goes on as `name`, and the others get new names. |
| `:merger(name, absorbed)` | `name` takes in the others, whose names are retired. |
| `:ending(name)` | None of the group's cells still reaches `keep_weight`, which is `dense_weight` if you leave it out, and its name is retired. |

Apply the events in order. If part of #1 breaks off and joins #2 between two checkpoints, you get `:split(1, [3])` and then `:merger(2, [3])`, so #3 is never in a list of groups.

The weight that a group shares with a part is what those cells weighed at the previous checkpoint. A late point counts toward its cell's weight, but doesn't change what a previous group is held to have weighed, so it has no say in who keeps a name at the next checkpoint.

## Crowds without the flicker
Cells at a crowd's rim hover around `dense_weight`, so specks keep appearing, splitting off and merging back. These settings stop that, alone or together.

- **`keep_weight` is a lower threshold for staying.** A cell is *warm* if it reaches `dense_weight`, or if it was in a group at the previous checkpoint and reaches `keep_weight`. Once a checkpoint finds it in no group, it needs `dense_weight` again. Left out, `keep_weight` equals `dense_weight`.
- **`naming_weight` is the least weight that earns a new name.** Warm cells that touch form a *patch*. A patch is a group if its cells together reach `naming_weight`, or if it's the part of a previous group that keeps the name. So a group that grows light goes on until none of its cells is warm. Left out, every patch is a group.

Any other patch causes no event and uses up no name, even if it has just broken off a group. If it later earns a name, that's a birth, and if it joins a group, that group just grows. So that nothing busy is hidden, a report's `strays` are the cells that reach `dense_weight` but are in no group, with their weights, in order of index.

```stet
import local/lifestories { Point, Settings, Tracker }

fn main() {
  var tracker = Tracker.new(Settings {
    cell_widths: [100.0],
    half_life: 10m,
    dense_weight: 4.0,
    keep_weight: 2.0,
    naming_weight: 20.0,
  })

  // There's a crowd in two cells, and a speck farther down the street.
  start = Clock.now()
  for (x, count) in [(50.0, 12), (150.0, 12), (950.0, 5)] {
    for _ in 0..count { tracker.add(Point { time: start, position: [x] }) }
  }

  for now in [start, start + 20m, start + 30m] {
    report = tracker.checkpoint(now)
    for event in report.events { Console.print("{event}") }
    for group in report.groups { Console.print("#{group.name} weighs {group.weight()}") }
    for cell in report.strays { Console.print("cell {cell.index} is a stray of {cell.weight}") }
  }
}
```
```text
#1 appeared
#1 weighs 24
cell [9] is a stray of 5
#1 weighs 6
#1 faded away
```

**With either setting, how often you look can change which cells are in a group,** since each checkpoint depends on the previous one's groups. A cell that dips below `keep_weight` and partly recovers stays in its group unless a checkpoint sees the dip. A patch that's only briefly heavy enough gets a name only if a checkpoint sees that.

## Setting the next name
Names count up from 1, unless you call `tracker.set_next_name(2000)`, say, at the start of a shift. The next birth or part that splits off is then #2000, and the one after it #2001, even past the limit on what you can set. You can make the call before or between any checkpoints, and if you make it again before the number is used, the later call stands. It causes no event, and changes only what new groups are called.

- **A tracker never gives out a name twice.** It refuses a number that it has already given out, whether or not that group still exists. It accepts any other, even a lower one, and if counting then reaches names that it has used, it passes over them.
- **Once you've gone back to a lower number, a lower name isn't always an older one.** Groups are still listed by name. Ties and the order of events still go by age.

To carry on after a restart, set one more than the highest name in your log. Look at the events and not just the groups, since a part can split off and merge away in one report.

```stet
import local/lifestories { Event, Name, Point, Settings, Tracker }

fn new_names(event: Event) -> List<Name> {
  match event {
    :birth(name) => [name]
    :split(_, offshoots) => offshoots
    :merger(_, _) | :ending(_) => []
  }
}

fn main() {
  // This is what the program logged before it stopped.
  log: List<Event> = [:birth(1), :birth(2), :split(1, [3]), :merger(2, [3])]

  var tracker = Tracker.new(Settings { cell_widths: [100.0], half_life: 10m, dense_weight: 1.0 })
  if log.flat_map(new_names).max() is some(highest) { tracker.set_next_name(highest + 1) }

  now = Clock.now()
  for x in [50.0, 950.0] { tracker.add(Point { time: now, position: [x] }) }
  for event in tracker.checkpoint(now).events { Console.print("{event}") }
}
```
```text
#4 appeared
#5 appeared
```

A new tracker knows nothing else of the old one. A crowd that's still there is born again under a new name, and its old name gets no ending. Nor can the tracker refuse a name from an earlier run, so keep any later numbers above those too.

## Choosing settings
- **Past a million cells from 0, an even crowd of readings that are whole numbers of widths can fall apart.** Rounding puts many of them in the cell below, which leaves gaps. With a width of 0.00001, a point at each of the 1,000 longitudes from 151.20000 to 151.20999 gives 113 groups and 889 cells, and not one group of 1,000. To avoid that, add half a width to each reading, as in `longitude + 0.000005`. That puts it in the middle of its cell, and works up to 10^15 cells from 0. Subtracting a nearby origin, such as 151, doesn't help, since the reading has already been rounded.
- A cell that steadily gets n points in each half-life settles at a weight of about 1.44 n. Put `dense_weight` well between the background's weight and a crowd's, since a cell that hovers around it makes groups come and go.
- Half of `dense_weight` for `keep_weight`, and five times `dense_weight` for `naming_weight`, are a fair start. Lower `keep_weight` if groups still fray, and raise it if they linger or stay joined for too long. Put `naming_weight` above a speck's weight and below that of the smallest crowd that you care about. If the same cells are always strays, it may be too high.
- Take checkpoints often enough that a moving group still covers some of its previous cells. Otherwise it ends, and another is born.
- Only checkpoints are compared. If a crowd leaves and another gathers in the same cells before the next one, there's no event, and the new crowd has the old name.
- With many axes, put those that spread the points over the most cells first.
- A point takes memory until a checkpoint has counted it, whatever else is waiting in its cell, and a cell does until it has faded to nearly nothing. Each number that you set and then use takes a few dozen bytes for good.

In two dimensions, ten million points in 900 cells with 1,000 checkpoints took about 4 s, and adding and grouping a million dense cells took 0.7 s (test/large.stet). Early points don't slow the checkpoints before their time, so you can load a whole history first.

A checkpoint's time grows with the number of cells that still have weight. In many dimensions it can grow with the square of the number of dense cells, if they touch or are only told apart by the last axes. At worst, that's about as slow as comparing every pair of them. 20,000 dense cells on 20 yes/no axes took about 1 s. If one of the axes is wide, they took 2.5 s with that one last, and 10 ms with it first.

## Rounding
Floats round, so the package allows a billionth where that would change the story.
- **Cells.** A coordinate that's less than a billionth of a cell's width below an edge is in the cell above. So 0.3 is in cell 3 with a width of 0.1, though dividing them gives just under 3.
- **Thresholds.** A weight reaches `dense_weight`, `keep_weight` or `naming_weight` if it falls short by no more than a billionth of that setting. Reported weights aren't adjusted, so one can be that little below it.
- **Ties.** A shared weight ties with the largest if it falls short by no more than a billionth of the largest. Of those that tie, the part with the lowest of the previous group's cells keeps the name in a split, and the older group does in a merger. In a split, the largest part sets the mark even if it doesn't become a group.

Rounding itself stays under a billionth within these limits. Past them, calls still work, but it can decide a close case. Every reading that's on an edge is such a case, so past the first limit a whole crowd can fall apart, unless you add half a width as under "Choosing settings".
- A reading is at most a million cells from 0, and the cells' width is at least 1e-300. That's for a reading and a width that you write in decimal. If you calculate them, your own rounding counts too.
- The points of the groups and patches involved, and the checkpoints since the first of them, come to at most a million, and `dense_weight`, `keep_weight` and `naming_weight` are each at least 1e-300. Rounding fades with the weight, so for a crowd that's steadily renewed, only count the last two half-lives.

Forgetting isn't rounding. When a checkpoint forgets a faint cell, it drops up to a millionth of a point, which can be enough to decide a close case if that cell fills again.

## What's proved
These rules are claims on `Tracker.new`, `add`, `set_next_name` and `checkpoint` in lifestories.stet. They hold with any settings, for every call that returns.

**The proofs don't say that a cell's weight is right.** They start from the weight that the tracker holds for each cell. That a point adds to that weight, and how it fades, are only tested. The proofs also rely on the claims of Stet's own libraries.

Below, a weight *reaches* a setting, or *ties* with a larger weight, if it's at least 0.999999999 times as much. A group's *parts* are the patches that have any of its cells at the next checkpoint. The weight that it *shares* with a part is what those cells weighed at the earlier checkpoint. Weights are added up as floats.

**Cells and groups**
- Every warm cell is in exactly one patch, and no other cell is in any. No patch is empty.
- Two warm cells are in the same patch exactly when a chain of warm cells joins them, each touching the next.
- Every group is a whole patch, and no cell is in two groups.
- Every patch that reaches `naming_weight` is a group, and every group with a new name reaches it.
- Every cell that reaches `dense_weight` is either in exactly one group or is a stray, and never both. No other cell is a stray.
- With no `naming_weight`, every warm cell is in exactly one group, and there are no strays.

**Events**
- A group ends exactly when none of its cells reaches `keep_weight`, and splits exactly when its cells are now in several groups.
- A group is born exactly when it has no cell of a previous group, and comes from a merger exactly when it has cells of several.
- Splits and mergers list the right number of names.
- Applying a report's events to the previous groups' names succeeds, and gives exactly the current groups' names, in order.

**Names**
- Unless a group ends, its name goes to the part that shares the most weight with it, or to one that ties. That part is a group, and no other patch gets the name.
- That part only loses the name in a reported merger. The group whose name it takes shared more weight with it, or tied.
- No two groups have the same name. A tracker never brings back a name that it has retired, whatever numbers you set.
- New names go on from the number that you set, or else from where counting had got to, which is 1 at first. Counting only skips names that the tracker has already given out.
- `set_next_name` changes nothing in the tracker but that number.

**Calls**
- A point waits, with its own time, until the first checkpoint that isn't before that time.
- A point's cell is its position divided by the widths, as floats, and rounded down. Less than a billionth below a whole number, it's rounded up.
- Settings, points, numbers and checkpoints are refused exactly when the table of calls says. The claim about points takes its limit from the code, so it's only tested that the limit is 2^53 cells.
- A refused point, number or checkpoint changes nothing.
- A checkpoint never loops forever, and no index or size is ever out of range.

Your own `stet prove` or release proves some of these claims again, which takes under a minute the first time. Your claims can rely on them. For instance, a function of yours that returns `tracker.checkpoint(now)` can say `claim if succeeds { apply_events(names_of(old tracker.groups), result.events) == names_of(result.groups) }`, with no proof steps. test/relying.sh proves that one and others.

## What's only tested
Examples, and random streams that are compared with a slow model (tests/comparison.tests), check the rest:
- that a decimal reading which is a whole number of widths is in the cell of that number, up to a million cells from 0, or 10^15 with half a width added (tests/rounding.tests)
- that a second checkpoint at the same time, with no points added, reports no events, and the same groups and strays
- that rounding alone doesn't end a group, deny a patch a name or decide a tie, which test/large.stet tries with a million checkpoints and with a million points
- how much weight a point adds, how that fades, and when a cell is forgotten
- that weights within a billionth do tie, who wins then, and which name survives a merger of parts that have all just split off
- that the new names in a split lead to its smaller parts, directly or by a merger
- the order of events, of a group's cells and of strays, and which new group in a report gets which of the new names
- that after you set a number, reports are just as they would have been apart from the names, which a second tracker tries on every stream

The streams vary the half-life, the thresholds and the cells' widths, in one to three dimensions, with neither, either or both of the optional settings. They have early and late points, points beside an edge, equal weights that checkpoints have rounded, times at any microsecond, and lulls in which cells are forgotten. Weights have to match exactly at whole half-lives, and otherwise to 12 digits.

tests/flicker.tests follows a day of three steady crowds, which has over 200 events without the optional settings, and just three births with them.

test/arrival.stet checks that passing points in early, in any order, changes no report and takes little more time. test/memory.stet checks that points which have been counted, and cells which have been forgotten, give their memory back. test/timing.stet checks that a checkpoint on many axes isn't much slower than comparing every pair of cells, and that names take little longer to give out whatever numbers you set.

Only examples check which failure a refused call gives, how failures and events are printed, and `Group.weight`.

## What's checked at run time
The count of names panics if it overflows, which takes 2^63 names. That's the one guard that `stet add` mentions. It also counts two calls of `panic`, with the libraries'. The package's own is for a group whose name was never given out, which is proved not to happen. Running out of memory panics too, as does a grid of 2^32 cells.
