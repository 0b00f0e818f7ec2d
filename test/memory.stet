// Memory has to depend on the points that are still waiting and the cells that still have weight,
// and not on how many points have been counted.

import lifestories { Tracker }
import random { Rng }
import unix { Process }

import ../tests/helpers { minute, put, street }
import ./checks { confirm }

const megabyte = 1_000_000
const day = 24 * 60
const year = 365 * day

// This is the peak of the whole program so far, so cases with lower limits have to come first.
fn confirm_peak(case: Str, limit: Int) {
  :ok(_, _, peak) = Process.resource_usage() else panic("a process can ask for its own peak")
  confirm(peak < limit * megabyte, "{case}: under {limit} MB, and not {peak / megabyte}")
  Console.print("{case}: {peak / megabyte} MB")
}

fn confirm_groups(case: Str, tracker: Tracker, expected: Str) {
  found = tracker.groups.map(group => {
    cells = group.cells.map(cell => cell.index[0])
    "#{group.name}: {cells.size} cells from {cells[0]}, weighing {group.weight().to_fixed(2)}"
  })

  confirm(found.join("; ") == expected, "{case}: [{expected}], and not {found}")
}

// Whether a rush of points is in one cell, in a few, or mostly in cells of their own. The peak
// only shows what a tracker holds on to if many are kept, so `trackers` says how many to try.
table Spread | cells: Int | trackers: Size {
  single     | 1          | 300
  few        | 30         | 300
  scattered  | 30_000     | 60
}

// When a rush's points are passed in: once they're due, a minute before, at any time, or first.
type Lead = punctual | short | varied | whole

// A tracker that has counted a rush of points, and then forgotten their cells. A few of those still
// have a point waiting.
fn after_rush(edit rng: Rng, spread: Spread, lead: Lead) -> Tracker {
  var tracker = Tracker.new(street)
  minutes = 1 + rng.below(5)
  for _ in 0..1 + rng.below(50) { put(edit tracker, rng.below(spread.cells), time: 1m * year) }
  for now in 0..minutes {
    count = if lead is not :whole { 60_000 / minutes } else if now == 0 { 60_000 } else { 0 }
    for _ in 0..count {
      time = match lead {
        :punctual => now - rng.below(3)
        :short => now + 1
        :varied | :whole => now + rng.below(minutes + 1 - now)
      }

      put(edit tracker, rng.below(spread.cells), time: 1m * time)
    }

    _ = tracker.checkpoint(minute(now))
  }

  _ = tracker.checkpoint(minute(day))
  tracker
}

// A tracker with so little left in it needs a few kilobytes, whatever it has been through.
fn rushes(edit rng: Rng, spread: Spread, lead: Lead) {
  case = "{spread.trackers} trackers after a rush, {spread.name} and {lead.name}"
  trackers = List.filled_by(spread.trackers, _ => after_rush(edit rng, spread, lead))
  confirm_peak(case, 25)
  for tracker in trackers { confirm_groups(case, tracker, "") }
}

fn fast_clock() {
  case = "a busy cell, and a sensor whose clock is a year fast"
  var tracker = Tracker.new(street)
  for time in 0..day {
    put(edit tracker, 0, count: 10_000, time: 1m * time)
    put(edit tracker, 0, time: 1m * (time + year))
    _ = tracker.checkpoint(minute(time))
  }

  confirm_groups(case, tracker, "#1: 1 cells from 0, weighing 149327.26")
  confirm_peak(case, 15)
}

fn moving_crowd() {
  case = "a crowd that's five minutes early, and leaves a point waiting in each cell"
  var tracker = Tracker.new(street)
  for time in 0..1000 {
    put(edit tracker, time, count: 10_000, time: 1m * (time + 5))
    put(edit tracker, time, time: 1m * (time + year))
    _ = tracker.checkpoint(minute(time))
  }

  confirm_groups(case, tracker, "#1: 133 cells from 862, weighing 149312.46")
  confirm_peak(case, 15)
}

fn next_day_bookings() {
  case = "one point in a hundred is for the next day"
  var tracker = Tracker.new(street)
  for time in 0..360 {
    for x in 0..100 {
      put(edit tracker, x, count: 594, time: 1m * time)
      put(edit tracker, x, count: 6, time: 1m * (time + day))
    }

    _ = tracker.checkpoint(minute(time))
  }

  confirm_groups(case, tracker, "#1: 100 cells from 0, weighing 887003.93")
  confirm_peak(case, 30)
}

fn main() {
  fast_clock()
  moving_crowd()

  var rng = random.new(1)
  for spread in Spread.all {
    for lead in Lead.all { rushes(edit rng, spread, lead) }
  }

  next_day_bookings()
}
