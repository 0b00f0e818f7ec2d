# lifestories
This Stet package follows crowds in a stream of timestamped points, such as taxi pickups, sensor states or customer habits. Whenever you ask, it returns the dense groups, of any shape, under names that last. It also tells you which have appeared, split, merged or faded away.

## Getting started
Start in the folder that holds this one, which is called `lifestories` here. Make a project, and add the package to it.

```sh
stet new pickups tool empty
cd pickups
stet add ../lifestories local/lifestories
```

Replace src/main.stet with this program.

```stet
import local/lifestories { Point, Settings, Tracker }

fn main() {
  // Cells are 100 m square, and dense when they have the weight of three fresh pickups.
  settings = Settings { cell_widths: [100.0, 100.0], half_life: 10m, dense_weight: 3.0 }
  var tracker = Tracker.new(settings)

  start = Clock.now()
  for x in [10.0, 40.0, 70.0, 110.0, 150.0, 190.0, 900.0] {
    tracker.add(Point { time: start, position: [x, 50.0] })
  }

  for now in [start, start + 30m] {
    report = tracker.checkpoint(now)
    for event in report.events { Console.print("{event}") }
    for group in report.groups {
      Console.print("#{group.name} has {group.cells.size} cells, and weighs {group.weight()}")
    }
  }
}
```

Then run it.

```sh
stet run
```
```text
#1 appeared
#1 has 2 cells, and weighs 6
#1 faded away
```

For a longer story with maps, run `stet run demo/main.stet` in the package's own folder.

## How it works
Each point adds fading weight to a cell of a grid, which can have any number of axes. At a *checkpoint*, a cell is *warm* if it reaches `dense_weight`. Warm cells that touch, even at a corner, form a *patch*. Unless you use the optional settings below, every patch is a *group*.

A previous group's *parts* are the patches that now have any of its cells. It *shares* with each part what those cells weighed at the previous checkpoint, so points that you've added since, even late ones, have no say in who keeps a name.

| Call | What it does | When it's refused |
|-|-|-|
| `Tracker.new(settings)` | It starts with no points. | It fails with `BadSettings` unless there's an axis, each number is finite and above 0, and `keep_weight` is no more than `dense_weight`. |
| `tracker.add(point)` | It takes points in any order. A late one adds the weight that it has left, and an early one waits for its time. | It fails with `BadPoint` if the number of coordinates is wrong, or one isn't finite or is over 2^53 cells from 0. |
| `tracker.checkpoint(now)` | It reports the `groups`, lowest name first, the `events` since the previous checkpoint, and any `strays`. `tracker.groups` keeps the groups. | It fails with `OutOfOrder` if `now` is before the previous checkpoint. |
| `tracker.set_next_name(name)` | It sets the next new name. | It fails with `BadName` if that's below 1 or above 1,000,000,000,000,000, or this tracker has given it out. |
| `apply_events(names, events)` | It turns the previous groups' names into the current ones. | It fails with `Mismatch` if an event doesn't fit the list. |

| Event | When it's reported |
|-|-|
| `:birth(name)` | A group has no cell of a previous one. |
| `:split(name, offshoots)` | A group's cells are now in several groups, and the offshoots get new names. |
| `:merger(name, absorbed)` | A group has cells of several previous ones, and the absorbed names are retired. |
| `:ending(name)` | None of a group's cells is still warm, and its name is retired. |

Apply the events in order. If part of #1 breaks off and joins #2, you get `:split(1, [3])` and then `:merger(2, [3])`, so #3 is never in a list of groups. NOTES.md has the finer rules, such as who wins a tie.

## What's proved
These rules are proved for any settings, and for every call that returns. **The proofs don't say that a cell's weight is right.** They start from the weight that the tracker holds, add weights up as floats, and rely on the claims of Stet's own libraries. A weight *reaches* a setting, or *ties* with a larger weight, if it falls short by no more than a billionth of that.

- Every warm cell is in exactly one patch, with just the cells that a chain of warm neighbors joins it to. Every group is a whole patch, and no cell is in two groups.
- Every cell that reaches `dense_weight` is either in a group or is a stray, and never both. No other cell is a stray. With no `naming_weight`, every patch is a group.
- Every patch that reaches `naming_weight` is a group, and every group with a new name reaches it.
- Each event is reported exactly when the table says, with the right number of names. Applying the events to the previous names gives exactly the current ones.
- Unless a group ends, its name goes to the part that shares the most weight with it, or to one that ties, and to no other. That part only loses the name in a reported merger, to a group that shared more weight with it or tied.
- No two groups have the same name, and a retired name never returns.
- New names count up from 1, or from the number that you set, and only skip those already given out. Setting that number changes nothing else in the tracker.
- A point's cell is its position divided by the widths, as floats, and rounded down, unless that's less than a billionth below a whole number. The point waits there until the first checkpoint that isn't before its time.
- A tracker refuses a call exactly when the table says, and then nothing changes. It's only tested that the limit on points is 2^53 cells.
- A checkpoint never loops forever, and no index or size is ever out of range.

Your own claims can rely on these, as test/relying.sh shows. Your first `stet prove` proves some of them again, which takes under a minute.

`stet add` mentions one guard, which panics after 2^63 names, and two calls of `panic`. One is a library's, and the package's own is proved not to happen. Running out of memory panics too, as does a grid of 2^32 cells.

## What's only tested
Examples, and random streams that are compared with a slow model (tests/comparison.tests), check the rest.

- They check how much weight a point adds, how that fades, and when a cell is forgotten.
- They check that weights within a billionth do tie, who wins then, which name survives when only offshoots merge, and which part or group gets which new name.
- They check the order of events, cells and strays.
- They check that a repeated checkpoint reports nothing new, and that setting a number changes only the names in later reports.
- They check that, within the limits below, rounding doesn't end a group, deny a patch a name, decide a tie or put a decimal reading in the wrong cell.

Only examples check which failure a refused call gives, how failures and events are printed, and `Group.weight`. The scripts in test/ check speed and memory, and that passing points in early changes no report.

## Limits
- **No axis wraps round.** Headings of 359.5 and 0.5 degrees are at opposite ends of theirs, so they make two groups.
- **Time only moves forward.** After a checkpoint at a wrong, later time, the only way to take one at the true time is with a new tracker or an earlier `copy`.
- **A tracker can't be saved,** so its weights and waiting points are lost at a restart. Events can't be read back either, so log them in a format of your own.
- **Only checkpoints are compared.** A group that moves off all its cells between two of them ends, and another is born. A crowd that replaces another in any of the same cells gets the old name, with no event.
- **Rounding can decide a close case** once the points involved and the checkpoints since the first of them come to over a million. For a crowd that's steadily renewed, only count the last two half-lives. It can also do so if a width or a weight setting is below 1e-300, or if you calculate readings or widths and don't write them in decimal.
- **Memory** is held for a point until a checkpoint has counted it, and for a cell until it has faded to nearly nothing. Each number that you set and then use takes a few dozen bytes for good.
- **A checkpoint's time** grows with the number of cells that have weight, and not with the number of early points. A million dense cells on two axes took under a second. On many axes it can be as slow as comparing every pair, and 20,000 cells on 20 yes/no axes took about a second.

## Choosing settings
- **Yes/no axes need a width of 0.5.** With readings of 0 and 1 and a width of 1, all their cells touch.
- **Past a million cells from 0, an even crowd of readings that are whole numbers of widths can fall apart,** since rounding puts many in the cell below. With a width of 0.00001, the 1,000 longitudes from 151.20000 to 151.20999 give 113 groups and 889 cells. Add half a width to each reading, which works up to 10^15 cells from 0. Subtracting a nearby origin doesn't help.
- With many axes, put those that spread the points over the most cells first, which can be far quicker.
- A cell that steadily gets n points in each half-life settles at a weight of about 1.44 n. Put `dense_weight` well between the background's weight and a crowd's.

## Crowds without the flicker
Cells at a crowd's rim hover around `dense_weight`, so specks keep appearing, splitting off and merging back. Two optional settings stop that, alone or together.

- **`keep_weight` is a lower threshold for staying.** A cell that was in a group at the previous checkpoint is still warm if it reaches this. Start with half of `dense_weight`, and lower it if groups still fray, or raise it if they linger.
- **`naming_weight` is the least weight that earns a new name.** A lighter patch is only a group if it keeps a previous group's name. Otherwise it causes no event, and its cells that reach `dense_weight` are reported as *strays*. Start with five times `dense_weight`, and stay below the weight of the smallest crowd that you care about.

With either setting, how often you look can change which cells are in a group, since a brief dip or peak only counts if a checkpoint sees it.

```stet
import local/lifestories { Point, Settings, Tracker }

fn main() {
  var tracker = Tracker.new(Settings {
    cell_widths: [100.0],
    half_life: 10m,
    dense_weight: 4.0,
    keep_weight: 2.0,
    naming_weight: 20.0,
  })

  // There's a crowd in two cells, and a speck farther down the street.
  start = Clock.now()
  for (x, count) in [(50.0, 12), (150.0, 12), (950.0, 5)] {
    for _ in 0..count { tracker.add(Point { time: start, position: [x] }) }
  }

  for now in [start, start + 20m, start + 30m] {
    report = tracker.checkpoint(now)
    for event in report.events { Console.print("{event}") }
    for group in report.groups { Console.print("#{group.name} weighs {group.weight()}") }
    for cell in report.strays { Console.print("cell {cell.index} is a stray of {cell.weight}") }
  }
}
```
```text
#1 appeared
#1 weighs 24
cell [9] is a stray of 5
#1 weighs 6
#1 faded away
```

## Carrying on after a restart
A new tracker counts names from 1. To carry on from your log, set the next name to one more than the highest there. Look at the events and not just the groups, since some names are only in events. **This is refused once the log has #1000000000000000,** or any higher name.

```stet
import local/lifestories { Event, Name, Point, Settings, Tracker }

fn new_names(event: Event) -> List<Name> {
  match event {
    :birth(name) => [name]
    :split(_, offshoots) => offshoots
    :merger(_, _) | :ending(_) => []
  }
}

fn main() {
  // This is what the program logged before it stopped.
  log: List<Event> = [:birth(1), :birth(2), :split(1, [3]), :merger(2, [3])]

  var tracker = Tracker.new(Settings { cell_widths: [100.0], half_life: 10m, dense_weight: 1.0 })
  if log.flat_map(new_names).max() is some(highest) { tracker.set_next_name(highest + 1) }

  now = Clock.now()
  for x in [50.0, 950.0] { tracker.add(Point { time: now, position: [x] }) }
  for event in tracker.checkpoint(now).events { Console.print("{event}") }
}
```
```text
#4 appeared
#5 appeared
```

A crowd that's still there is born again under a new name, and its old name gets no ending. The tracker can't refuse a name from an earlier run, so keep any numbers that you set later above those too.
