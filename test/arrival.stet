// Passes the same points in at different times and in different orders. The reports have to be the
// same as when each point is passed in just before it's due, and take about as long.

import lifestories { Point, Report, Settings, Tracker }
import random { Rng }

import ../tests/helpers { minute }
import ./checks { confirm, confirm_time }

const checkpoints = 20_000
const points_per_checkpoint = 5

// Holding early points takes some work, and the machine may be busy. Work that grows with their
// number at each checkpoint is far over this.
const slowdown_allowed = 10

// Where the points fall: in a few cells, in a crowd that moves on, anywhere, or along a long route
// that's gone round several times.
type Shape = steady | drifting | scattered | recurring

// How many checkpoints ahead a point is passed in: a fixed number, any number, or all of them.
type Lead = fixed | varied | whole
type Order = oldest_first | newest_first | shuffled

// `at` is the checkpoint that the point is passed in before.
data Arrival { at: Int, point: Point }

fn position(edit rng: Rng, shape: Shape, at: Int) -> List<F64> {
  (left, width) = match shape {
    :steady => (0, 4)
    :drifting => (at * 2, 4)
    :scattered => (0, 1000)
    :recurring => (at % (checkpoints / 4) * 2, 4)
  }

  [F64(left + rng.below(width)), F64(rng.below(width))]
}

// Each point arrives just before the first checkpoint that counts it.
fn stream(edit rng: Rng, shape: Shape) -> List<Arrival> {
  List.filled_by(checkpoints * points_per_checkpoint, count => {
    at = count / points_per_checkpoint
    time = minute(at) - 1us * rng.below(1m.micros())
    Arrival { at, point: Point { time, position: position(edit rng, shape, at) } }
  })
}

fn brought_forward(edit rng: Rng, arrivals: [Arrival], lead: Lead, order: Order) -> List<Arrival> {
  var early = arrivals.map(arrival => {
    at = match lead {
      :fixed => max(0, arrival.at - checkpoints / 2)
      :varied => rng.below(arrival.at + 1)
      :whole => 0
    }

    Arrival { ..arrival, at }
  })

  match order {
    :oldest_first => early.sort_by(arrival => arrival.point.time)
    :newest_first => early.sort_with((a, b) => a.point.time > b.point.time)
    :shuffled => rng.shuffle(edit early)
  }

  early.sorted_by(arrival => arrival.at)
}

// Returns every report, and how long they took.
fn follow(arrivals: [Arrival]) -> (List<Report>, Duration) {
  start = Clock.monotonic()
  var tracker = Tracker.new(Settings { cell_widths: [1.0, 1.0], half_life: 1m, dense_weight: 0.7 })
  var reports = List<Report>(), next = 0
  for at in 0..checkpoints {
    while arrivals.get(next) is some(arrival) and arrival.at == at {
      tracker.add(arrival.point)
      next += 1
    }

    reports.push(tracker.checkpoint(minute(at)))
  }

  (reports, Clock.monotonic() - start)
}

fn compare(edit rng: Rng, shape: Shape) {
  punctual = stream(edit rng, shape)
  (expected, usual) = follow(punctual)
  for lead in Lead.all {
    for order in Order.all {
      case = "{shape.name} points, {lead.name} lead, {order.name}"
      (reports, taken) = follow(brought_forward(edit rng, punctual, lead, order))
      confirm(reports == expected, "{case}: the same reports")
      confirm_time(case, taken, usual * slowdown_allowed + 1s)
    }
  }
}

fn main() {
  var rng = random.new(1)
  for shape in Shape.all { compare(edit rng, shape) }
}
