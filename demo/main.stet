// An evening of taxi pickups. A crowd gathers round a stadium, some of it walks off to join the
// crowd at the station, and the rest goes home.

import lifestories { Group, Point, Settings, Tracker }
import math { tau }
import random { Rng }

// The town is measured in blocks, and each block is a cell.
const columns = 44
const rows = 11
const block_meters = 100.0

fn main() {
  var tracker = Tracker.new(Settings {
    cell_widths: [block_meters, block_meters],
    half_life: 10m,
    dense_weight: 25.0,
  })

  var rng = random.new(1)
  for minute in 18 * 60..=22 * 60 {
    time = Moment.epoch() + 1m * minute
    for (x, y) in pickups(edit rng, minute) {
      tracker.add(Point { time, position: [x * block_meters, y * block_meters] })
    }

    if minute % 10 != 0 { continue }
    report = tracker.checkpoint(time)
    for event in report.events {
      Console.print("{minute / 60}:{(minute % 60).zero_pad(2)} {event}")
    }

    if not report.events.is_empty() { Console.print(town_map(report.groups)) }
  }
}

// Where taxis are hailed during one minute of the day, in blocks.
fn pickups(edit rng: Rng, minute: Int) -> List<(F64, F64)> {
  var places = List<(F64, F64)>()
  for _ in 0..100 {
    places.push((rng.float() * F64(columns), rng.float() * F64(rows)))
  }

  if minute < 20 * 60 + 30 { places.append(crowd(edit rng, 7.0, 3.0, 4.5)) }
  if minute >= 18 * 60 + 30 { places.append(crowd(edit rng, 37.0, 0.0, 3.0)) }

  walked = minute - 19 * 60
  if 0 <= walked < 100 {
    places.append(crowd(edit rng, 12.0 + F64(walked) / 4.0, 0.0, 2.0))
  }

  places
}

// One minute's pickups, spread evenly over a ring whose center is `x` blocks along the main street.
fn crowd(edit rng: Rng, x: F64, inner: F64, outer: F64) -> List<(F64, F64)> {
  List.filled_by(300, _ => {
    radius = (inner * inner + rng.float() * (outer * outer - inner * inner)).sqrt()
    angle = rng.float() * tau
    (x + radius * angle.cos(), F64(rows) / 2.0 + radius * angle.sin())
  })
}

// Marks each dense block with the last digit of its group's name.
fn town_map(groups: [Group]) -> Text {
  var marks = List.filled(rows, List.filled(columns, Text(".")))
  for group in groups {
    for cell in group.cells { marks[cell.index[1]][cell.index[0]] = "{group.name % 10}" }
  }

  marks.map(row => "  {row.join(" ")}\n").join("")
}
