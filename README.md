# lifestories
A Stet package that follows dense groups of any shape in a drifting stream of points, and reports when each appears, splits, merges or fades away.

Each point adds fading weight to a cell of a sparse grid, in any number of dimensions. At a checkpoint, dense cells that touch, even at a corner, form a group. Groups keep their names for as long as they share weight from one checkpoint to the next.

## Using it
Add this folder to your project with `stet add DIR local/lifestories`.

```stet
import local/lifestories { Point, Settings, Tracker }

fn main() {
  // Cells are 100 m square, and dense when they have the weight of three fresh pickups.
  settings = Settings { cell_widths: [100.0, 100.0], half_life: 10m, dense_weight: 3.0 }
  var tracker = Tracker.new(settings)

  start = Clock.now()
  for x in [10.0, 40.0, 70.0, 110.0, 150.0, 190.0, 900.0] {
    tracker.add(Point { time: start, position: [x, 50.0] })
  }

  for now in [start, start + 30m] {
    report = tracker.checkpoint(now)
    for event in report.events { Console.print("{event}") }
    for group in report.groups {
      Console.print("#{group.name} has {group.cells.size} cells, and weighs {group.weight()}")
    }
  }
}
```
```text
#1 appeared
#1 has 2 cells, and weighs 6
#1 faded away
```

demo/main.stet follows an evening of taxi pickups, and draws a map at each event. Build and run it with `stet build demo/main.stet -o tmp/demo && tmp/demo`.

| Call | What it does | Fails with |
|-|-|-|
| `Tracker.new(settings)` | Starts with no points and no groups. | `BadSettings`, unless there's an axis and each number is finite and above 0 |
| `tracker.add(point)` | Takes points in any order. A late one counts with the weight that it has left, and an early one waits for its time. | `BadPoint`, if it has the wrong number of coordinates, or one that isn't finite or is over 2^53 cells from 0 |
| `tracker.checkpoint(now)` | Returns the current `groups`, oldest name first, and the `events` since the previous checkpoint. `tracker.groups` keeps the former. | `OutOfOrder`, if `now` is before the previous checkpoint |
| `apply_events(names, events)` | Turns the previous groups' names into the current ones. | `Mismatch`, if an event doesn't fit the list |

| Event | Meaning |
|-|-|
| `:birth(name)` | A group shares no weight with any previous one. |
| `:split(name, offshoots)` | The part that shares the most weight goes on as `name`, and the others get new names. |
| `:merger(name, absorbed)` | `name` takes in the others, whose names are retired. |
| `:ending(name)` | None of the group's cells is still dense, and its name is retired. |

Apply the events in order. If part of #1 breaks off and joins #2 between two checkpoints, you get `:split(1, [3])` and then `:merger(2, [3])`, so #3 is never in a list of groups.

## Choosing settings
- A cell that steadily gets n points in each half-life settles at a weight of about 1.44 n. Put `dense_weight` well between the background's weight and a crowd's, since a cell that hovers around it makes groups come and go.
- Take checkpoints often enough that a moving group still covers some of its previous cells. Otherwise it ends, and another is born.
- A point takes memory until a checkpoint has counted it, and a cell does until it has faded to nearly nothing.

In two dimensions, ten million points in 900 cells with 1,000 checkpoints took about 4 s, and adding and grouping a million dense cells took 0.7 s (test/large.stet). A checkpoint's time grows with the number of cells that are remembered, and with the number of pairs of dense cells that touch, which can be far higher in many dimensions.

## What's proved
These hold for every call that returns.
- Every dense cell is in exactly one group, and no other cell is in any. Working out the cells' weights is only tested.
- After a split, the part with the largest share has the name, unless a reported merger then absorbs that part. Adding up the shares is only tested.
- No two groups have the same name, and a retired name never returns.
- Applying a report's events to the previous groups' names succeeds, and gives exactly the current groups' names, in order.
- A checkpoint is refused only if it's before the previous one. A refused point or checkpoint changes nothing.

## What's only tested
Examples, and random streams that are compared with a slow model (tests/model.tests), check the rest: which cell a point falls in, how weight fades, that groups are exactly the connected sets of dense cells, that each event is of the right kind, and which name survives a merger or a tie.

A few indexes and sizes are checked at run time, and aren't proved to be in range.
