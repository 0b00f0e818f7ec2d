// Runs inputs that are large enough to show a step that takes quadratic time or recurses too deep.
// Three of them are at the limit that README.md gives for rounding.

import lifestories { Event, Point, Settings, Tracker }
import random

import ../tests/helpers { minute, names }
import ./checks { confirm }

const two_axes = Settings { cell_widths: [1.0, 1.0], half_life: 1m, dense_weight: 1.0 }

fn plane() -> Tracker { Tracker.new(two_axes) }

fn plot(edit tracker: Tracker, time: Int, x: Int, y: Int) {
  tracker.add(Point { time: minute(time), position: [F64(x), F64(y)] })
}

fn events_at(edit tracker: Tracker, time: Int) -> List<Event> {
  before = names(tracker.groups)
  report = tracker.checkpoint(minute(time))
  replayed = lifestories.apply_events(before, report.events)
  confirm(replayed == names(report.groups), "the events to give the groups")
  report.events
}

// Ten million points come in random order before the first checkpoint.
fn whole_history() {
  var tracker = plane(), rng = random.new(1), events = List<Event>()
  for _ in 0..10_000_000 {
    plot(edit tracker, rng.below(1000), rng.below(30), rng.below(30))
  }

  for time in 0..1000 { events.append(events_at(edit tracker, time)) }
  confirm(events == [:birth(1)], "one steady group")
}

// A month of a drifting crowd and of lone points comes before the first checkpoint, so most cells
// have nothing but early points.
fn drifting_history() {
  minutes = 30 * 24 * 60
  var tracker = plane(), events = List<Event>()
  for time in 0..minutes {
    for x in time..time + 2 { plot(edit tracker, time, x, 0) }
    for row in 1..=10 { plot(edit tracker, time, time, 2 * row) }
  }

  // This takes a second, or minutes if each checkpoint looks at every early point's cell.
  deadline = Clock.monotonic() + 30s
  for time in 0..minutes {
    events.append(events_at(edit tracker, time))
    confirm(Clock.monotonic() < deadline, "the month to take under 30 s")
  }

  confirm(
    events.count(event => event is :ending(_)) == 10 * (minutes - 1),
    "each lone point's group to end",
  )
  confirm(tracker.groups[0].name == 1, "the crowd to keep its name")
}

fn solid_square() {
  var tracker = plane()
  for at in 0..1_000_000 { plot(edit tracker, 0, at % 1000, at / 1000) }
  confirm(events_at(edit tracker, 0) == [:birth(1)], "one group")
  confirm(tracker.groups[0].cells.size == 1_000_000, "every cell to be in it")
}

// Every other cell of a long line fades, and then comes back.
fn shattered_line() {
  var tracker = plane()
  for x in 0..1_000_000 {
    plot(edit tracker, 0, x, 0)
    if x % 2 == 0 { plot(edit tracker, 1, x, 0) }
    plot(edit tracker, 2, x, 0)
  }

  others = List.filled_by(499_999, at => at + 2)
  confirm(events_at(edit tracker, 0) == [:birth(1)], "a birth")
  confirm(events_at(edit tracker, 1) == [:split(1, others)], "a split")
  confirm(events_at(edit tracker, 2) == [:merger(1, others)], "a merger")
  confirm(events_at(edit tracker, 3) == [:ending(1)], "an ending")
}

// A long line breaks into a quarter of a million groups, with as many strays between them.
fn groups_and_strays() {
  var tracker = Tracker.new(Settings { ..two_axes, keep_weight: 0.5, naming_weight: 2.0 })
  for x in 0..1_000_000 {
    plot(edit tracker, 0, x, 0)
    for _ in 0..[2, 0, 1, 0][x % 4] { plot(edit tracker, 2, x, 0) }
  }

  others = List.filled_by(249_999, at => at + 2)
  confirm(events_at(edit tracker, 0) == [:birth(1)], "a birth")
  confirm(events_at(edit tracker, 1).is_empty(), "every cell to stay")
  confirm(events_at(edit tracker, 2) == [:split(1, others)], "a split")
  confirm(tracker.checkpoint(minute(2)).strays.size == 250_000, "the light parts to be strays")
}

// Evenly spaced checkpoints all fade by the same rounded factor, so its error builds up.
fn restless_watcher() {
  var tracker = plane()
  for x, count in [3, 4, 0, 7, 0, 2] {
    for _ in 0..count { plot(edit tracker, 0, x, 0) }
  }

  plot(edit tracker, 1, 2, 0)
  for step in 0..999_980 { _ = tracker.checkpoint(minute(0) + 60us * step) }
  confirm(events_at(edit tracker, 1) == [:merger(1, [2])], "a tie, and no ending")
}

// After a million checkpoints, #1 is at exactly keep_weight, and a patch at exactly naming_weight.
fn restless_thresholds() {
  var tracker =
    Tracker.new(Settings { ..two_axes, dense_weight: 4.0, keep_weight: 2.0, naming_weight: 19.0 })
  for x, count in [4, 4, 4, 4, 4, 0, 14, 0, 16] {
    for _ in 0..count { plot(edit tracker, 0, x, 0) }
  }

  for _ in 0..4 { plot(edit tracker, 1, 7, 0) }
  for step in 0..999_940 { _ = tracker.checkpoint(minute(0) + 60us * step) }
  confirm(events_at(edit tracker, 1) == [:birth(2)], "a birth, and no ending")
}

// Two crowds have half a million points each. One has them in a single cell, and the other in a
// line of cells that fade to exactly dense_weight.
fn heavy_rivals() {
  for heap in [-2, 250_001] {
    var tracker = plane()
    for at in 0..500_000 {
      plot(edit tracker, 0, heap, 0)
      plot(edit tracker, 0, at / 2, 0)
    }

    plot(edit tracker, 1, if heap < 0 { heap + 1 } else { heap - 1 }, 0)
    _ = tracker.checkpoint(minute(0) + 7s)
    confirm(events_at(edit tracker, 1) == [:merger(1, [2])], "a tie, whichever is older")
    confirm(tracker.groups[0].cells.size == 250_002, "every cell to be dense")
  }
}

// Each checkpoint's birth has a number of its own. Counting then starts below all of those, and has
// to pass over them.
fn restless_numbering() {
  var tracker = plane()
  for time in 0..1_000_000 {
    tracker.set_next_name(2 * time + 2)
    plot(edit tracker, time, 2 * (time % 2), 0)
    confirm(events_at(edit tracker, time).last() == :birth(2 * time + 2), "the number to be used")
  }

  tracker.set_next_name(1)
  for at in 0..1_000_000 { plot(edit tracker, 1_000_000, 2 * at, 2) }
  _ = events_at(edit tracker, 1_000_000)
  odd = List.filled_by(1_000_000, at => 2 * at + 1)
  confirm(names(tracker.groups) == odd, "the names in between")
}

fn timed<E>(title: Str, work: fn() fails E) fails E {
  start = Clock.monotonic()
  work()
  Console.print("{title}: {Clock.monotonic() - start}")
}

fn main() {
  timed("10 million points, 1,000 checkpoints", whole_history)
  timed("a month passed in first, 43,200 checkpoints", drifting_history)
  timed("a square of a million cells, 1 checkpoint", solid_square)
  timed("half a million groups, 4 checkpoints", shattered_line)
  timed("a million cells, with groups and strays, 4 checkpoints", groups_and_strays)
  timed("a tie after a million checkpoints", restless_watcher)
  timed("both optional weights after a million checkpoints", restless_thresholds)
  timed("two ties of a million points", heavy_rivals)
  timed("a million numbers set, and then passed over", restless_numbering)
}
