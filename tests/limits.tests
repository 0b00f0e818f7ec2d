// The things that README.md warns a tracker can't do, and its ways round them.

import lifestories { Cell, Group, OutOfOrder, Point, Report, Settings, Tracker }

import ./helpers { crowd, look, minute, put, put_reading, street, told }

// A hundred customers say no to all of three questions, and a hundred say yes.
fn opposite_habits(width: F64) -> Report {
  var tracker = Tracker.new(Settings { ..street, cell_widths: List.filled(3, width) })
  for answer in [0.0, 1.0] {
    for _ in 0..100 {
      tracker.add(Point { time: minute(0), position: List.filled(3, answer) })
    }
  }

  look(edit tracker)
}

test "on yes/no axes, all the cells touch at a width of 1, and not at 0.5" {
  all_no = Cell { index: [0, 0, 0], weight: 100.0 }
  together = Group { name: 1, cells: [all_no, Cell { index: [1, 1, 1], weight: 100.0 }] }
  expect opposite_habits(1.0) == Report { groups: [together], events: [:birth(1)] }

  apart: List<Group> = [
    Group { name: 1, cells: [all_no] },
    Group { name: 2, cells: [Cell { index: [2, 2, 2], weight: 100.0 }] },
  ]

  expect opposite_habits(0.5) == Report { groups: apart, events: [:birth(1), :birth(2)] }
}

test "an axis doesn't wrap round" {
  var tracker = Tracker.new(street)
  for heading in [359.5, 0.5] { put_reading(edit tracker, heading) }
  expect told(look(edit tracker))
    == "#1 appeared; #2 appeared; #1 has [0] and weighs 1; #2 has [359] and weighs 1"
}

test "after a checkpoint at a wrong, later time, only an earlier copy takes the true time" {
  var tracker = crowd([4])
  put(edit tracker, 5, time: 20m)
  expect look(edit tracker).events == [:birth(1)]
  var earlier = copy tracker

  expect told(look(edit tracker, 24h * 365)) == "#1 faded away"
  expect look(edit tracker, 20m) fails OutOfOrder { .. }
  expect told(look(edit earlier, 20m))
    == "#2 appeared; #1 has [0] and weighs 1; #2 has [5] and weighs 1"
}
