// What the tests and the scripts in test/ use to fill a tracker and to read its reports.

import lifestories { Group, Name, Point, Report, Settings, Tracker }

// One axis, whose cells are dense with a single fresh point.
pub const street = Settings { cell_widths: [1.0], half_life: 10m, dense_weight: 1.0 }

pub fn minute(count: Int) -> Moment { Moment.epoch() + 1m * count }

// Adds some points at one place on a single axis. Here and in `look`, `time` counts from minute 0.
pub fn put_reading(edit tracker: Tracker, x: F64, count: Int = 1, time: Duration = 0s) {
  point = Point { time: Moment.epoch() + time, position: [x] }
  for _ in 0..count { tracker.add(point) }
}

// With a width of 1, this adds the points to cell `x`.
pub fn put(edit tracker: Tracker, x: Int, count: Int = 1, time: Duration = 0s) {
  put_reading(edit tracker, F64(x), count, time)
}

pub fn look(edit tracker: Tracker, time: Duration = 0s) -> Report {
  tracker.checkpoint(Moment.epoch() + time)
}

// A tracker with this many points in cell 0, cell 1 and so on.
pub fn crowd(counts: [Int], settings: Settings = street) -> Tracker {
  var tracker = Tracker.new(settings)
  for x, count in counts { put(edit tracker, x, count) }
  tracker
}

pub fn names(groups: [Group]) -> List<Name> { groups.map(group => group.name) }

// The events, then each group's cells and weight, and then the strays, on a single axis.
pub fn told(report: Report) -> Text {
  groups = report.groups.map(group => {
    "#{group.name} has {group.cells.map(cell => cell.index[0])} and weighs {group.weight()}"
  })

  strays = report.strays.map(cell => "stray {cell.index[0]} weighs {cell.weight}")
  (report.events.map(event => "{event}") + groups + strays).join("; ")
}
