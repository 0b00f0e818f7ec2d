// Rounding mustn't change the story.

import lifestories { Cell, Group, Point, Report, Settings, Tracker }

const street = Settings { cell_widths: [1.0], half_life: 10m, dense_weight: 1.0 }

fn put(edit tracker: Tracker, x: F64, count: Int = 1, time: Duration = 0s) {
  for _ in 0..count {
    tracker.add(Point { time: Moment.epoch() + time, position: [x] })
  }
}

fn look(edit tracker: Tracker, time: Duration) -> Report {
  tracker.checkpoint(Moment.epoch() + time)
}

// The report of #1's birth, with the cells from `first` to `last`.
fn even_crowd(first: Int, last: Int, weight: F64) -> Report {
  cells = List.filled_by(last - first + 1, at => Cell { index: [first + at], weight })
  Report { groups: [Group { name: 1, cells }], events: [:birth(1)] }
}

test "readings in steps of the cells' width are one crowd" {
  (first, last) = each((0, 9), (-500, 499))
  var tracker = Tracker.new(Settings { ..street, cell_widths: [0.1] })
  for tenths in first..=last { put(edit tracker, F64.from_decimal(tenths, -1)) }
  expect look(edit tracker, 0s) == even_crowd(first, last, 1.0)
}

test "readings in steps of half the cells' width put two in each cell" {
  var tracker = Tracker.new(Settings { ..street, cell_widths: [0.2], dense_weight: 2.0 })
  for tenths in 150..=249 { put(edit tracker, F64.from_decimal(tenths, -1)) }
  expect look(edit tracker, 0s) == even_crowd(75, 124, 2.0)
}

test "a reading that's only just below an edge is in the cell above" {
  (x, cell) = each((0.29999999, 2), (0.29999999999, 3), (-0.00000001, -1), (-0.00000000001, 0))
  var tracker = Tracker.new(Settings { ..street, cell_widths: [0.1] })
  put(edit tracker, x)
  expect look(edit tracker, 0s) == even_crowd(cell, cell, 1.0)
}
