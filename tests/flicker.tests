// The optional settings that stop cells at a crowd's rim from causing events.

import lifestories { Event, Point, Settings, Tracker }
import random

import ./helpers { crowd, look, minute, names, put, street, told }

const neither = Settings { ..street, dense_weight: 4.0 }
const keeping = Settings { ..neither, keep_weight: 2.0 }
const naming = Settings { ..neither, naming_weight: 12.0 }
const both = Settings { ..keeping, naming_weight: 12.0 }

test "a cell stays down to keep_weight, and then needs dense_weight again" {
  var tracker = crowd([4, 3], keeping)
  expect told(look(edit tracker, 0s)) == "#1 appeared; #1 has [0] and weighs 4"
  expect told(look(edit tracker, 10m)) == "#1 has [0] and weighs 2"
  expect told(look(edit tracker, 10m + 1ms)) == "#1 faded away"
  put(edit tracker, 0, 1, 10m)
  expect told(look(edit tracker, 11m)) == ""
}

test "a patch is born when it reaches naming_weight, and keeps its name when it grows light" {
  var tracker = crowd([4, 4, 0, 0, 0, 12, 0, 0, 0, 3], naming)
  expect told(look(edit tracker, 0s))
    == "#1 appeared; #1 has [5] and weighs 12; stray 0 weighs 4; stray 1 weighs 4"
  put(edit tracker, 2, 4)
  expect told(look(edit tracker, 0s))
    == "#2 appeared; #1 has [5] and weighs 12; #2 has [0, 1, 2] and weighs 12"
  expect told(look(edit tracker, 10m)) == "#2 faded away; #1 has [5] and weighs 6"
}

test "a light part breaks off with no event, and is born if it later earns a name" {
  var tracker = crowd([16, 16, 4, 16, 8], both)
  expect look(edit tracker, 0s).events == [:birth(1)]
  for _ in 0..2 {
    expect told(look(edit tracker, 20m)) == "#1 has [0, 1] and weighs 8; stray 3 weighs 4"
  }

  put(edit tracker, 3, 8, 20m)
  expect told(look(edit tracker, 20m))
    == "#2 appeared; #1 has [0, 1] and weighs 8; #2 has [3] and weighs 12"
}

test "a part splits off only if it reaches naming_weight" {
  (count, expected) = each(
    (6, "#2 split from #1; #1 has [0, 1] and weighs 8; #2 has [3, 4] and weighs 12"),
    (5, "#1 has [0, 1] and weighs 8; stray 3 weighs 9"),
  )

  var tracker = crowd([16, 16, 4, 16, 8], both)
  _ = look(edit tracker, 0s)
  put(edit tracker, 3, count, 20m)
  expect told(look(edit tracker, 20m)) == expected
}

test "a light patch that joins a group just makes it grow" {
  var tracker = crowd([12, 0, 4], both)
  _ = look(edit tracker, 0s)
  put(edit tracker, 1, 4)
  expect told(look(edit tracker, 0s)) == "#1 has [0, 1, 2] and weighs 20"
}

test "light groups still merge" {
  var tracker = crowd([12, 0, 16], both)
  expect look(edit tracker, 0s).events == [:birth(1), :birth(2)]
  put(edit tracker, 1, 4, 20m)
  expect told(look(edit tracker, 20m)) == "#1 merged into #2; #2 has [0, 1, 2] and weighs 11"
}

test "a light part that goes straight to another group splits and then merges" {
  var tracker = crowd([32, 4, 8, 0, 16], both)
  expect told(look(edit tracker, 0s))
    == "#1 appeared; #2 appeared; #1 has [0, 1, 2] and weighs 44; #2 has [4] and weighs 16"
  put(edit tracker, 3, 4, 20m)
  expect told(look(edit tracker, 20m))
    == "#3 split from #1; #3 merged into #2; #1 has [0] and weighs 8; #2 has [2, 3, 4] and weighs 10"
}

test "light parts of two groups that meet each other cause no event" {
  var tracker = crowd([32, 4, 8, 0, 8, 4, 32], both)
  _ = look(edit tracker, 0s)
  put(edit tracker, 3, 4, 20m)
  expect told(look(edit tracker, 20m))
    == "#1 has [0] and weighs 8; #2 has [6] and weighs 8; stray 3 weighs 4"
}

test "a stray needs dense_weight to join a group, since it was never in one" {
  var tracker = crowd([4], both)
  expect told(look(edit tracker, 0s)) == "stray 0 weighs 4"
  put(edit tracker, 1, 12, 10m)
  expect told(look(edit tracker, 10m)) == "#1 appeared; #1 has [1] and weighs 12"
}

test "strays are in order of index, whichever patches they're in" {
  var tracker = Tracker.new(Settings { ..both, cell_widths: [1.0, 1.0] })
  for position in [[1.0, 5.0], [1.0, 0.0], [0.0, 5.0], [0.0, 0.0]] {
    for _ in 0..4 { tracker.add(Point { time: Moment.epoch(), position }) }
  }

  expect look(edit tracker, 0s).strays.map(cell => cell.index) == [[0, 0], [0, 5], [1, 0], [1, 5]]
}

test "a cell isn't forgotten while it reaches a tiny keep_weight" {
  var tracker = crowd([1], Settings { ..street, keep_weight: 0.000_000_001 })
  expect look(edit tracker, 0s).events == [:birth(1)]
  for count in 1..=29 {
    report = look(edit tracker, 10m * count)
    expect report.events.is_empty() and names(report.groups) == [1]
  }

  expect told(look(edit tracker, 300m)) == "#1 faded away"
}

test "keep_weight has to be above 0, and no more than dense_weight" {
  bad = each(0.0, -1.0, 4.5, 4.000_000_000_001, F64.infinity(), 0.0 / 0.0)
  expect Tracker.new(Settings { ..neither, keep_weight: bad }) fails :keep_weight
  expect Tracker.new(Settings { ..neither, keep_weight: 4.0 }) succeeds
}

test "naming_weight has to be finite and above 0" {
  bad = each(0.0, -1.0, F64.infinity(), 0.0 / 0.0)
  expect Tracker.new(Settings { ..both, naming_weight: bad }) fails :naming_weight
  expect Tracker.new(Settings { ..both, naming_weight: 1.0 }) succeeds
}

test "the other settings are checked first, then keep_weight, and then naming_weight" {
  bad = Settings { ..neither, keep_weight: 5.0, naming_weight: 0.0 }
  expect Tracker.new(bad) fails :keep_weight
  expect Tracker.new(Settings { ..bad, cell_widths: [] }) fails :no_axes
  expect Tracker.new(Settings { ..bad, cell_widths: [0.0] }) fails :cell_width(0)
  expect Tracker.new(Settings { ..bad, half_life: 0s }) fails :half_life
  expect Tracker.new(Settings { ..bad, dense_weight: 0.0 }) fails :dense_weight
}

// The events of a day with three steady crowds that thin out toward their rims, seen each minute.
fn taxi_day(settings: Settings) -> List<Event> {
  var tracker = Tracker.new(Settings { ..settings, cell_widths: [1.0, 1.0] })
  var rng = random.new(1), events = List<Event>()
  for count in 0..24 * 60 {
    time = minute(count)
    for at in 0..90 {
      offset = List.filled_by(2, _ => 4.0 * (rng.float() + rng.float() + rng.float()))
      tracker.add(Point { time, position: [F64(at % 3 * 30) + offset[0], offset[1]] })
    }

    events.append(tracker.checkpoint(time).events)
  }

  events
}

test "a day of three steady crowds has three events, where it had hundreds" {
  expect taxi_day(neither).size > 200
  expect taxi_day(Settings { ..keeping, naming_weight: 20.0 }) == [:birth(1), :birth(2), :birth(3)]
}
