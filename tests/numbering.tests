// Setting the number that names go on from.

import lifestories { Settings, Tracker }

import ./helpers { crowd, look, names, put, street, told }

const limit = 1_000_000_000_000_000

test "a new tracker counts up from the number" {
  var tracker = Tracker.new(street)
  tracker.set_next_name(501)
  for x in [0, 5] { put(edit tracker, x) }
  expect told(look(edit tracker))
    == "#501 appeared; #502 appeared; #501 has [0] and weighs 1; #502 has [5] and weighs 1"
}

test "the call causes no event, and groups keep their names" {
  var tracker = crowd([4])
  expect look(edit tracker).events == [:birth(1)]
  tracker.set_next_name(2000)
  expect told(look(edit tracker)) == "#1 has [0] and weighs 4"
  put(edit tracker, 5)
  expect told(look(edit tracker))
    == "#2000 appeared; #1 has [0] and weighs 4; #2000 has [5] and weighs 1"
}

test "a part that splits off gets the number" {
  var tracker = crowd([8, 1, 4])
  expect look(edit tracker).events == [:birth(1)]
  tracker.set_next_name(100)
  expect told(look(edit tracker, 10m))
    == "#100 split from #1; #1 has [0] and weighs 4; #100 has [2] and weighs 2"
}

test "a part that merges away at once uses up the number" {
  var tracker = crowd([8, 1, 2, 0, 8])
  expect told(look(edit tracker))
    == "#1 appeared; #2 appeared; #1 has [0, 1, 2] and weighs 11; #2 has [4] and weighs 8"
  tracker.set_next_name(70)
  for x in [3, 9] { put(edit tracker, x, time: 10m) }
  report = look(edit tracker, 10m)
  expect report.events == [:split(1, [70]), :merger(2, [70]), :birth(71)]
  expect told(report)
    .ends_with("#1 has [0] and weighs 4; #2 has [2, 3, 4] and weighs 6; #71 has [9] and weighs 1")
  expect tracker.set_next_name(70) fails :already_used(70)
}

test "the older group wins a tie, whether its name is lower or higher" {
  (older, newer) = each((1, 300), (300, 1))
  var tracker = crowd([0, 0, 2])
  if older != 1 { tracker.set_next_name(older) }
  expect look(edit tracker).events == [:birth(older)]
  tracker.set_next_name(newer)
  put(edit tracker, 0, 2)
  expect look(edit tracker).events == [:birth(newer)]
  put(edit tracker, 1)
  expect look(edit tracker).events == [:merger(older, [newer])]
}

test "the group that was named first is the older, even if its name is higher" {
  var tracker = crowd([0, 0, 0, 0, 4, 1, 2])
  tracker.set_next_name(7)
  expect look(edit tracker).events == [:birth(7)]
  tracker.set_next_name(3)
  for x, count in [2, 1, 4] { put(edit tracker, x, count) }
  expect look(edit tracker).events == [:birth(3)]

  // Each loses its middle cell, and their heavier parts are joined.
  put(edit tracker, 3, time: 10m)
  expect told(look(edit tracker, 10m))
    == "#4 split from #7; #5 split from #3; #3 merged into #7; "
      + "#4 has [6] and weighs 1; #5 has [0] and weighs 1; #7 has [2, 3, 4] and weighs 5"
}

test "the later call stands" {
  var tracker = crowd([1])
  expect look(edit tracker).events == [:birth(1)]
  tracker.set_next_name(9000)
  expect look(edit tracker).events.is_empty()
  tracker.set_next_name(900)
  put(edit tracker, 5)
  expect look(edit tracker).events == [:birth(900)]
}

test "a stray uses up no number" {
  var tracker = crowd([1, 0, 0, 0, 0, 3], Settings { ..street, naming_weight: 3.0 })
  tracker.set_next_name(40)
  expect told(look(edit tracker)) == "#40 appeared; #40 has [5] and weighs 3; stray 0 weighs 1"
  put(edit tracker, 0, 2)
  expect look(edit tracker).events == [:birth(41)]
}

test "a number that's out of range is refused, and changes nothing" {
  var tracker = crowd([1])
  for name in [0, -1, Int.min_value()] { expect tracker.set_next_name(name) fails :too_low(_) }
  for name in [limit + 1, Int.max_value()] { expect tracker.set_next_name(name) fails :too_high(_) }
  expect look(edit tracker).events == [:birth(1)]
}

test "counting goes on past the highest number" {
  var tracker = crowd([1, 0, 1])
  tracker.set_next_name(limit)
  expect look(edit tracker).events == [:birth(limit), :birth(limit + 1)]
}

test "a current or a retired name is refused, and the earlier call stands" {
  var tracker = crowd([1, 0, 8])
  _ = look(edit tracker)
  expect look(edit tracker, 10m).events == [:ending(1)]
  tracker.set_next_name(50)
  expect tracker.set_next_name(each(1, 2)) fails :already_used(_)
  put(edit tracker, 0, time: 10m)
  expect look(edit tracker, 10m).events == [:birth(50)]
}

test "a number that was set and never used can be set again" {
  var tracker = crowd([1])
  for name in [7, 7, 9, 7] { tracker.set_next_name(name) }
  expect look(edit tracker).events == [:birth(7)]
}

test "a lower number is accepted, and counting passes over current and retired names" {
  var tracker = crowd([1, 0, 8])
  tracker.set_next_name(10)
  _ = look(edit tracker)
  expect told(look(edit tracker, 10m)) == "#10 faded away; #11 has [2] and weighs 4"
  tracker.set_next_name(9)
  for x in [4, 6] { put(edit tracker, x, time: 10m) }
  report = look(edit tracker, 10m)
  expect report.events == [:birth(9), :birth(12)]
  expect names(report.groups) == [9, 11, 12]
    and lifestories.apply_events([11], report.events) == names(report.groups)
  expect look(edit tracker, 2h).events == [:ending(11), :ending(9), :ending(12)]
}

test "a split's new names pass over the name of the group that splits" {
  var tracker = crowd([8, 1, 4, 1, 2])
  tracker.set_next_name(5)
  expect look(edit tracker).events == [:birth(5)]
  tracker.set_next_name(4)
  expect told(look(edit tracker, 10m))
    == "#4, #6 split from #5; #4 has [2] and weighs 2; #5 has [0] and weighs 4; #6 has [4] and weighs 1"
}

test "a merger lists the groups that it takes in by age, and not by number" {
  var tracker = Tracker.new(street)
  for (name, x, count) in [(30, 4, 1), (20, 0, 1), (10, 2, 5)] {
    tracker.set_next_name(name)
    put(edit tracker, x, count)
    expect look(edit tracker).events == [:birth(name)]
  }

  for x in [1, 3] { put(edit tracker, x) }
  expect told(look(edit tracker))
    == "#30, #20 merged into #10; #10 has [0, 1, 2, 3, 4] and weighs 9"
}
