// Memory has to depend on the points that are still waiting and the cells that still have weight,
// and not on how many points have been counted.

import lifestories { Point, Settings, Tracker }
import unix { Process }

const megabyte = 1_000_000
const day = 24 * 60
const year = 365 * day

data Problem { case: Text, problem: Text }

fn minute(count: Int) -> Moment { Moment.epoch() + 1m * count }

fn street() -> Tracker {
  Tracker.new(Settings { cell_widths: [1.0], half_life: 10m, dense_weight: 1.0 })
}

fn put(edit tracker: Tracker, time: Int, x: Int, count: Int = 1) {
  point = Point { time: minute(time), position: [F64(x)] }
  for _ in 0..count { tracker.add(point) }
}

// This is the peak of the whole program so far, so cases with lower limits have to come first.
fn confirm_peak(case: Str, limit: Int) {
  :ok(_, _, peak) = Process.resource_usage() else panic("a process can ask for its own peak")
  if peak >= limit * megabyte {
    fail Problem { case, problem: "it took {peak / megabyte} MB, and {limit} is the limit" }
  }

  Console.print("{case}: {peak / megabyte} MB")
}

fn confirm_groups(case: Str, tracker: Tracker, expected: Str) {
  told = tracker.groups.map(group => {
    cells = group.cells.map(cell => cell.index[0])
    "#{group.name}: {cells.size} cells from {cells[0]}, weighing {group.weight().to_fixed(2)}"
  })

  if told.join("; ") != expected { fail Problem { case, problem: "the groups are {told}" } }
}

fn fast_clock() {
  case = "a busy cell, and a sensor whose clock is a year fast"
  var tracker = street()
  for time in 0..day {
    put(edit tracker, time, 0, count: 10_000)
    put(edit tracker, time + year, 0)
    _ = tracker.checkpoint(minute(time))
  }

  confirm_groups(case, tracker, "#1: 1 cells from 0, weighing 149327.26")
  confirm_peak(case, 15)
}

fn moving_crowd() {
  case = "a crowd that's five minutes early, and leaves a point waiting in each cell"
  var tracker = street()
  for time in 0..1000 {
    put(edit tracker, time + 5, time, count: 10_000)
    put(edit tracker, time + year, time)
    _ = tracker.checkpoint(minute(time))
  }

  confirm_groups(case, tracker, "#1: 133 cells from 862, weighing 149312.46")
  confirm_peak(case, 15)
}

fn next_day_bookings() {
  case = "one point in a hundred is for the next day"
  var tracker = street()
  for time in 0..360 {
    for x in 0..100 {
      put(edit tracker, time, x, count: 594)
      put(edit tracker, time + day, x, count: 6)
    }

    _ = tracker.checkpoint(minute(time))
  }

  confirm_groups(case, tracker, "#1: 100 cells from 0, weighing 887003.93")
  confirm_peak(case, 30)
}

fn main() {
  fast_clock()
  moving_crowd()
  next_day_bookings()
}
