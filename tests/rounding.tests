// Rounding mustn't change the story.

import lifestories { Cell, Group, Point, Report, Settings, Tracker }
import random { Rng }

import ./helpers { crowd, look, names, put, put_reading, street }

// The report of #1's birth, with the cells from `first` to `last`.
fn even_crowd(first: Int, last: Int, weight: F64) -> Report {
  cells = List.filled_by(last - first + 1, at => Cell { index: [first + at], weight })
  Report { groups: [Group { name: 1, cells }], events: [:birth(1)] }
}

test "readings in steps of the cells' width are one crowd" {
  (first, last) = each((0, 9), (-500, 499))
  var tracker = Tracker.new(Settings { ..street, cell_widths: [0.1] })
  for tenths in first..=last { put_reading(edit tracker, F64.from_decimal(tenths, -1)) }
  expect look(edit tracker, 0s) == even_crowd(first, last, 1.0)
}

test "readings in steps of half the cells' width put two in each cell" {
  var tracker = Tracker.new(Settings { ..street, cell_widths: [0.2], dense_weight: 2.0 })
  for tenths in 150..=249 { put_reading(edit tracker, F64.from_decimal(tenths, -1)) }
  expect look(edit tracker, 0s) == even_crowd(75, 124, 2.0)
}

test "rounded readings fill every cell if half a step is added to them" {
  var tracker = Tracker.new(Settings { ..street, cell_widths: [0.1] })
  for tenths in -500..500 { put_reading(edit tracker, F64(tenths) / 10.0 + 0.05) }
  expect look(edit tracker, 0s) == even_crowd(-500, 499, 1.0)
}

test "a reading that's only just below an edge is in the cell above" {
  (x, cell) = each((0.29999999, 2), (0.29999999999, 3), (-0.00000001, -1), (-0.00000000001, 0))
  var tracker = Tracker.new(Settings { ..street, cell_widths: [0.1] })
  put_reading(edit tracker, x)
  expect look(edit tracker, 0s) == even_crowd(cell, cell, 1.0)
}

// A cell's width as a user writes it, which is `digits` times 10 to the power of `exponent`.
type Width { digits: Int, exponent: Int } where 1 <= digits <= 999_999, -300 <= exponent <= 290

fn cell_of(position: [F64], widths: [Width]) -> List<Int> {
  cell_widths = widths.map(width => F64.from_decimal(width.digits, width.exponent))
  var tracker = Tracker.new(Settings { ..street, cell_widths })
  tracker.add(Point { time: Moment.epoch(), position })
  look(edit tracker, 0s).groups[0].cells[0].index.map(n => Int(n))
}

test "a whole number of widths is in that cell, up to a million" (widths: [Width; 3], seed: Int) {
  var rng = random.new(seed)
  for reach in [3, 1000, 1_000_000] {
    cell = [rng.below(2 * reach + 1) - reach, reach - rng.below(3), rng.below(3) - reach]
    position = List.filled_by(3, axis => {
      F64.from_decimal(cell[axis] * widths[axis].digits, widths[axis].exponent)
    })

    expect cell_of(position, widths) == cell
  }
}

// These are the 1,000 longitudes from 151.20000 to 151.20999, which are 15 million cells from 0.
fn longitudes(added: F64) -> Report {
  var tracker = Tracker.new(Settings { ..street, cell_widths: [0.00001] })
  for steps in 15_120_000..15_121_000 {
    put_reading(edit tracker, F64.from_decimal(steps, -5) + added)
  }

  look(edit tracker, 0s)
}

test "past a million cells, an even crowd falls apart as README.md says" {
  groups = longitudes(0.0).groups
  expect groups.size == 113 and groups.sum(group => group.cells.size) == 889
}

test "with half a width added to each reading, it's one crowd" {
  expect longitudes(0.00001 / 2.0) == even_crowd(15_120_000, 15_120_999, 1.0)
}

test "adding half a width keeps a reading in its cell, up to 10^15" (width: Width, seed: Int) {
  var rng = random.new(seed)
  half = F64.from_decimal(width.digits, width.exponent) / 2.0
  for power in 6..=15 {
    cell = [1, -1][rng.below(2)] * (10.pow(power) - rng.below(10.pow(power - 1)))
    x = "{cell * i128(width.digits)}e{width.exponent}".to_float() else panic("it's a number")
    if x.is_finite() { expect cell_of([x + half], [width]) == [cell] }
  }
}

test "an edge reaches down by a billionth of a cell, and no more" (width: Width, edge: i16) {
  // These are in hundredths of a billionth of the width.
  for gap in [-100, 1, 95, 105, 1000] {
    digits = (Int(edge) * 100_000_000_000 - gap) * i128(width.digits)
    x = "{digits}e{width.exponent - 11}".to_float() else panic("it's a number")
    expect cell_of([x], [width]) == [if gap < 100 { Int(edge) } else { Int(edge) - 1 }]
  }
}

test "a group that has faded to exactly dense_weight is still there, however often I look" {
  step = each(10m, 2m, 1s)
  var tracker = Tracker.new(street)
  put(edit tracker, 0, count: 2)
  expect look(edit tracker, 0s).events == [:birth(1)]
  for count in 1..=10m.micros() / step.micros() {
    expect look(edit tracker, step * count).events.is_empty()
  }

  expect names(tracker.groups) == [1]
  expect look(edit tracker, 10m + 1ms).events == [:ending(1)]
}

type Count = Int where 1 <= it <= 50

// With this half-life, a weight fades by 0.87 billionths in 3 microseconds, and by 1.16 in 4.
const slow_street = Settings { ..street, half_life: 40m }

test "whenever I look, a group lasts until it's a billionth short" (count: Count, seed: Int) {
  var rng = random.new(seed)
  half_lives = rng.below(60) + 1
  least = F64(count).ldexp(-half_lives)
  due = slow_street.half_life * half_lives
  var tracker = Tracker.new(
    each(
      Settings { ..slow_street, dense_weight: least },
      Settings { ..slow_street, keep_weight: least, dense_weight: F64(count) },
    )
  )

  put(edit tracker, 0, count)
  _ = look(edit tracker, 0s)

  earlier = List.filled_by(rng.below(200), _ => 1us * rng.below(due.micros())).sorted()
  for time in earlier + [due, due + 3us] { expect look(edit tracker, time).events.is_empty() }

  expect look(edit tracker, due + 4us).events == [:ending(1)]
}

// Each group's name and cells.
fn places(report: Report) -> List<(Int, List<Int>)> {
  report.groups.map(group => (Int(group.name), group.cells.map(cell => Int(cell.index[0]))))
}

test "an even split gives the name to the lower part" {
  var tracker = crowd([3, 4, 6, 2, 6, 4, 3])
  _ = look(edit tracker, 2s)
  report = look(edit tracker, 11m)
  expect report.events == [:split(1, [2])]
  expect places(report) == [(1, [0, 1, 2]), (2, [4, 5, 6])]
}

test "a part with one point that's a millisecond newer really is heavier" {
  var tracker = crowd([3, 4, 6, 2, 6, 4, 2])
  put(edit tracker, 6, time: 1ms)
  _ = look(edit tracker, 2s)
  report = look(edit tracker, 11m)
  expect report.events == [:split(1, [2])]
  expect places(report) == [(1, [4, 5, 6]), (2, [0, 1, 2])]
}

test "the older of two equal groups keeps its name in a merger, whenever I first look" {
  for seconds in 1..=599 {
    var tracker = crowd([3, 4, 0, 7])
    put(edit tracker, 2, time: 10m)
    first = look(edit tracker, 1s * seconds)
    expect first.events == [:birth(1), :birth(2)] and places(first) == [(1, [0, 1]), (2, [3])]
    expect look(edit tracker, 10m).events == [:merger(1, [2])]
  }
}

// How many microseconds after 0 a crowd's points are dated, which makes it that much heavier.
type Delay = Int where 0 <= it <= 8
type Delays = List<Delay> where 2 <= it.size <= 6

// Crowd n is in cells 3n and 3n + 1. Each has as many points, shared differently between the two.
fn rivals(edit rng: Rng, delays: Delays) -> Tracker {
  var tracker = Tracker.new(slow_street)
  spare = rng.below(50)
  for at, delay in delays {
    left = rng.below(spare + 1)
    put(edit tracker, 3 * at, 3 + left, 1us * delay)
    put(edit tracker, 3 * at + 1, 3 + spare - left, 1us * delay)
  }

  tracker
}

fn look_a_few_times(edit tracker: Tracker, edit rng: Rng) {
  for seconds in List.filled_by(rng.below(5) + 1, _ => rng.below(2400) + 1).sorted() {
    _ = look(edit tracker, 1s * seconds)
  }
}

// The first crowd that's within a billionth of the heaviest.
fn winner(delays: Delays) -> Int {
  delays.find_where(delay => delays.all(other => other - delay <= 3)) else panic("one is heaviest")
}

test "the lowest part within a billionth of the heaviest wins a split" (delays: Delays, seed: Int) {
  var rng = random.new(seed)
  var tracker = rivals(edit rng, delays)
  for at in 1..delays.size { put(edit tracker, 3 * at - 1, count: 2) }
  look_a_few_times(edit tracker, edit rng)
  after = places(look(edit tracker, 1h))
  expect after.size == delays.size
  expect after[0] == (1, [3 * winner(delays), 3 * winner(delays) + 1])
}

test "the oldest within a billionth of the heaviest names a merger" (delays: Delays, seed: Int) {
  var rng = random.new(seed)
  var tracker = rivals(edit rng, delays)
  for at in 1..delays.size { put(edit tracker, 3 * at - 1, time: 1h) }
  look_a_few_times(edit tracker, edit rng)
  expect names(look(edit tracker, 1h).groups) == [winner(delays) + 1]
}

test "whenever I look, a patch earns a name unless it's over a billionth short" (seed: Int) {
  var rng = random.new(seed)
  (lateness, is_named) = each((0us, true), (3us, true), (4us, false))
  left = rng.below(50) + 3
  right = rng.below(50) + 3

  // The two cells only weigh enough when the one between them fills, after a half-life.
  var tracker = crowd([left, 0, right], Settings {
    ..slow_street,
    naming_weight: F64(left + right) / 2.0 + 60.0,
  })

  put(edit tracker, 1, 60, 40m)
  for micros in List.filled_by(rng.below(200), _ => rng.below(40m.micros())).sorted() {
    expect look(edit tracker, 1us * micros).events.is_empty()
  }

  expect look(edit tracker, 40m + lateness).events.size == Int(is_named)
}

test "a tie is measured against the largest part, even if that's too light to be a group" {
  // Cell 2 ties with cell 4, the heaviest. Cell 0 only ties with cell 2.
  var tracker = crowd([0, 2, 0, 2], Settings { ..slow_street, naming_weight: 10.0 })
  for at in 0..3 { put(edit tracker, 2 * at, 4, 3us * at) }
  expect places(look(edit tracker, 1s)) == [(1, [0, 1, 2, 3, 4])]

  // Cell 0 earns a name of its own, and cell 2 is only a group because it keeps the old one.
  put(edit tracker, 0, 10, 1h)
  report = look(edit tracker, 1h)
  expect report.events == [:split(1, [2])]
  expect places(report) == [(1, [2]), (2, [0])]
}
