import ./tests/helpers { minute, street }

// A tracker whose weights halve in each minute.
fn quick_tracker() -> Tracker { Tracker.new(Settings { ..street, half_life: 1m }) }

// Each digit is the number of points to add to the cell at its place, before the checkpoint.
fn Tracker.step(edit self, time: Int, counts: Text) -> Report {
  for x, digit in counts.bytes {
    for _ in '0'..digit { @add(Point { time: minute(time), position: [F64(x)] }) }
  }

  @checkpoint(minute(time))
}

// The name of the group in each of the street's first seven cells.
fn Tracker.drawn(self) -> Text {
  var marks = List.filled(7, Text("."))
  for group in @groups {
    for cell in group.cells { marks[cell.index[0]] = "{group.name}" }
  }

  marks.join("")
}

test "with no points, there's nothing to report" {
  var tracker = quick_tracker()
  expect tracker.checkpoint(minute(0)) == Report { groups: [], events: [] }
}

test "a group appears, splits, merges and fades, and its place gets a new name" {
  var tracker = quick_tracker()
  expect tracker.step(0, "0221440").events == [:birth(1)]
  expect tracker.drawn() == ".11111." and tracker.groups[0].weight() == 13.0
  expect tracker.step(1, "0000000").events == [:split(1, [2])]
  expect tracker.drawn() == ".22.11."
  expect tracker.step(2, "0111000").events == [:merger(1, [2])]
  expect tracker.drawn() == ".11111."
  expect tracker.step(3, "0000000").events == [:ending(1)]
  expect tracker.drawn() == "......."
  expect tracker.step(4, "0221440").events == [:birth(3)]
}

test "a group that drifts off all of its first cells keeps its name" {
  var tracker = quick_tracker()
  _ = tracker.step(0, "11")
  for time in 1..=5 {
    expect tracker.step(time, "0".repeat(time) + "11").events.is_empty()
  }

  expect tracker.drawn() == ".....11"
}

test "weight decides a split, and not the number of cells" {
  var tracker = quick_tracker()
  _ = tracker.step(0, "2222190")
  _ = tracker.step(1, "0000000")
  expect tracker.drawn() == "2222.1."
}

test "all of a part's cells count, and not just its heaviest" {
  var tracker = quick_tracker()
  _ = tracker.step(0, "0712222")
  _ = tracker.step(1, "0000000")
  expect tracker.drawn() == ".2.1111"
}

test "in an even split, the part with the lowest of the group's cells keeps the name" {
  var tracker = quick_tracker()
  _ = tracker.step(0, "0221400")
  _ = tracker.step(1, "0000000")
  expect tracker.drawn() == ".11.2.."
}

test "a burst of new points doesn't win the smaller part the name" {
  var tracker = quick_tracker()
  _ = tracker.step(0, "0021300")
  _ = tracker.step(1, "9990000")
  expect tracker.drawn() == "222.1.."
}

test "late points count toward their cell's weight, but have no say in who keeps the name" {
  var tracker = quick_tracker()
  _ = tracker.step(0, "412")
  for _ in 0..100 { tracker.add(Point { time: minute(0), position: [2.0] }) }
  report = tracker.step(1, "")
  expect tracker.drawn() == "1.2...."
  expect report.groups.map(group => group.weight()) == [2.0, 51.0]
}

test "a cell that changes sides splits from one group and merges into the other" {
  var tracker = quick_tracker()
  _ = tracker.step(0, "8140200")
  expect tracker.step(1, "0001000").events == [:split(1, [3]), :merger(2, [3])]
  expect tracker.drawn() == "1.222.."
}

test "a crowd that's replaced between checkpoints passes its name on" {
  var tracker = quick_tracker()
  _ = tracker.step(0, "0220")
  expect tracker.step(30 * 24 * 60, "0022").events.is_empty()
  expect tracker.drawn() == "..11..."
}

test "a repeated checkpoint has the same groups, and no events" {
  var tracker = quick_tracker()
  first = tracker.step(0, "1020304")
  expect tracker.checkpoint(minute(0)) == Report { groups: first.groups, events: [] }
}

test "checkpoints can be at the two ends of time, with the shortest half-life" {
  var tracker = Tracker.new(Settings { ..street, half_life: 1us })
  first = Moment.from_seconds(-576_460_752_303)
  last = Moment.from_seconds(576_460_752_303)
  tracker.add(Point { time: last, position: [5.0] })
  tracker.add(Point { time: first, position: [0.0] })
  expect tracker.checkpoint(first).events == [:birth(1)]
  expect tracker.checkpoint(last).events == [:ending(1), :birth(2)]
}

test "a refused call changes nothing" {
  var tracker = quick_tracker()
  _ = tracker.step(5, "1020304")
  var untouched = copy tracker
  expect tracker.checkpoint(minute(4)) fails OutOfOrder { .. }
  expect tracker.add(Point { time: minute(5), position: [0.0 / 0.0] }) fails :not_finite(0)
  expect tracker.groups == untouched.groups
  expect tracker.step(6, "0001") == untouched.step(6, "0001")
}
