// The optional settings that stop cells at a crowd's rim from causing events.

import lifestories { Point, Report, Settings, Tracker }

const plain = Settings { cell_widths: [1.0], half_life: 10m, dense_weight: 4.0 }
const keeping = Settings { ..plain, keep_weight: 2.0 }

fn put(edit tracker: Tracker, x: Int, count: Int, time: Duration = 0s) {
  for _ in 0..count {
    tracker.add(Point { time: Moment.epoch() + time, position: [F64(x)] })
  }
}

fn look(edit tracker: Tracker, time: Duration) -> Report {
  tracker.checkpoint(Moment.epoch() + time)
}

// A tracker with this many points in cell 0, cell 1 and so on.
fn crowd(counts: [Int], settings: Settings) -> Tracker {
  var tracker = Tracker.new(settings)
  for x, count in counts { put(edit tracker, x, count) }
  tracker
}

// The events, and then each group's cells and weight.
fn told(report: Report) -> Text {
  groups = report.groups.map(group => {
    "#{group.name} has {group.cells.map(cell => cell.index[0])} and weighs {group.weight()}"
  })

  (report.events.map(event => "{event}") + groups).join("; ")
}

test "a cell stays down to keep_weight, and then needs dense_weight again" {
  var tracker = crowd([4, 3], keeping)
  expect told(look(edit tracker, 0s)) == "#1 appeared; #1 has [0] and weighs 4"
  expect told(look(edit tracker, 10m)) == "#1 has [0] and weighs 2"
  expect told(look(edit tracker, 10m + 1ms)) == "#1 faded away"
  put(edit tracker, 0, 1, 10m)
  expect told(look(edit tracker, 11m)) == ""
}

test "a cell isn't forgotten while it reaches a tiny keep_weight" {
  var tracker = crowd([1], Settings { ..plain, dense_weight: 1.0, keep_weight: 0.000_000_001 })
  expect look(edit tracker, 0s).events == [:birth(1)]
  for count in 1..=29 {
    report = look(edit tracker, 10m * count)
    expect report.events.is_empty() and report.groups.map(group => group.name) == [1]
  }

  expect told(look(edit tracker, 300m)) == "#1 faded away"
}

test "keep_weight has to be above 0, and no more than dense_weight" {
  bad = each(0.0, -1.0, 4.5, 4.000_000_000_001, F64.infinity(), 0.0 / 0.0)
  expect Tracker.new(Settings { ..plain, keep_weight: bad }) fails :keep_weight
  expect Tracker.new(Settings { ..plain, keep_weight: 4.0 }) succeeds
}

test "the other settings are checked first" {
  bad = Settings { ..plain, keep_weight: 5.0 }
  expect Tracker.new(Settings { ..bad, cell_widths: [] }) fails :no_axes
  expect Tracker.new(Settings { ..bad, cell_widths: [0.0] }) fails :cell_width(0)
  expect Tracker.new(Settings { ..bad, half_life: 0s }) fails :half_life
  expect Tracker.new(Settings { ..bad, dense_weight: 0.0 }) fails :dense_weight
}
