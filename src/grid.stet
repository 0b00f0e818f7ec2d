// A sparse grid whose cells hold the fading weight of the points that fell in them.

import ./backlog { Backlog }
import ./peak { Peak }
import ./times { Times }
import ./weights { is_nearly_at_least, reaches }

// Past 2^53, a float can't tell a cell from its neighbor.
const farthest_cell = 1 << 53

// A coordinate that's less than this part of a cell's width below an edge counts as on the edge.
// Otherwise 0.3 would be in cell 2 with a width of 0.1, since their quotient is just under 3.
const edge_tolerance = 1e-9

// A cell is forgotten when it has less than this part of one point's weight. That takes a lone
// point 20 half-lives.
const negligible = 1e-6

pub type Coordinate = Int where -farthest_cell <= it <= farthest_cell

pub data Settings {
  // The width of a cell along each axis. Points have as many coordinates as there are widths.
  cell_widths: List<F64>,
  // A point weighs 1 at its own time, and half as much after each half-life.
  half_life: Duration,
  // A cell is warm when it reaches this weight, or falls short by no more than a billionth of it.
  dense_weight: F64,
  // A cell that was in a group at the previous checkpoint only has to reach this to stay warm.
  // Left out, it equals `dense_weight`.
  keep_weight: F64? = none,
  // Warm cells that touch form a patch, which has to reach this weight in all to earn a new name.
  // Left out, every patch is a group.
  naming_weight: F64? = none,
}

fn Settings.weight_to_stay(self) -> F64 { @keep_weight else @dense_weight }

pub data Point { time: Moment, position: List<F64> }

// Along each axis, a cell runs from `index * width` up to `(index + 1) * width`. A coordinate
// that's on an edge, or less than a billionth of the width below it, is in the cell above.
pub data Cell { index: List<Coordinate>, weight: F64 }

pub fn total_weight(cells: [Cell]) -> F64 { cells.sum(cell => cell.weight) }

pub type BadSettings =
  | no_axes
  | cell_width(Size)
  | half_life
  | dense_weight
  | keep_weight
  | naming_weight

pub BadSettings is Shown {
  fn text(self) -> Text {
    match self {
      :no_axes => "cell_widths needs a width for at least one axis"
      :cell_width(axis) => "cell_widths[{axis}] has to be finite and above 0"
      :half_life => "half_life has to be above 0"
      :dense_weight => "dense_weight has to be finite and above 0"
      :keep_weight => "keep_weight has to be above 0, and no more than dense_weight"
      :naming_weight => "naming_weight has to be finite and above 0"
    }
  }
}

// `axis_count` holds the number of axes that the grid has, and the others hold the axis at fault.
pub type BadPoint = axis_count(Size) | not_finite(Size) | too_far(Size)

pub BadPoint is Shown {
  fn text(self) -> Text {
    match self {
      :axis_count(count) =>
        "a position needs exactly {count.with_noun("coordinate", "coordinates")}"
      :not_finite(axis) => "position[{axis}] isn't a finite number"
      :too_far(axis) => "position[{axis}] is more than 2^53 cells from 0"
    }
  }
}

// Weight that has faded can't be brought back, so time only moves forward.
pub data OutOfOrder { requested: Moment, previous: Moment }

pub OutOfOrder is Shown {
  fn text(self) -> Text {
    "a checkpoint at {@requested} can't follow the one at {@previous}"
  }
}

// `weight` is as of the grid's time. The points in `waiting` aren't part of it yet, since the next
// checkpoint may come before some of them.
type Tally { weight: F64 = 0.0, waiting: Times = Times.new() }

// Each checkpoint goes through all of `tallies`, so early points are set aside in `backlog`, where
// they cost nothing until they're due.
pub type Grid {
  pub readonly settings: Settings,
  pub readonly time: Moment?,
  tallies: Map<List<Coordinate>, Tally>,
  tallies_peak: Peak,
  backlog: Backlog,
}
  claim @settings.cell_widths.size > 0
  claim 0.0 < @settings.weight_to_stay() <= @settings.dense_weight
  claim every index, _ in @tallies { index.size == @settings.cell_widths.size }
  claim @backlog.has_axes(@settings.cell_widths.size)

pub fn Grid.new(take settings: Settings) -> Grid fails BadSettings {
  claim succeeds == are_valid(old settings)
  claim if succeeds { result.is_fresh(old settings) }

  if settings.cell_widths.is_empty() { fail :no_axes }
  if settings.cell_widths.find_where(width => not is_positive(width)) is some(axis) {
    fail :cell_width(axis)
  }

  if settings.half_life <= 0s { fail :half_life }
  if not is_positive(settings.dense_weight) { fail :dense_weight }
  if not (0.0 < settings.weight_to_stay() <= settings.dense_weight) { fail :keep_weight }
  if settings.naming_weight is some(weight) and not is_positive(weight) { fail :naming_weight }
  Grid { settings, time: none, tallies: Map(), tallies_peak: Peak.new(), backlog: Backlog.new() }
}

fn is_positive(number: F64) -> Bool { number.is_finite() and number > 0.0 }

// The point is counted once the grid advances to its time, or past it.
pub fn Grid.add(edit self, point: Point) fails BadPoint {
  claim succeeds == @can_place(point.position)
  claim if fails { identical(self, old self) } else { @has_queued(point, old self) }

  index = cell_index(point.position, @settings.cell_widths)
  @tallies.get_or_insert(index, Tally {}).waiting.add(point.time)
}

fn cell_index(position: [F64], widths: [F64]) -> List<Coordinate> fails BadPoint {
  claim succeeds == has_index(position, widths)
  claim if succeeds { is_index_of(result, position, widths) }

  if position.size != widths.size { fail :axis_count(widths.size) }

  var index = List<Coordinate>()
  for axis, value in position {
    if not value.is_finite() { fail :not_finite(axis) }
    index.push(coordinate(value / widths[axis]) else fail :too_far(axis))
  }

  index
}

// The cell of a value that's `steps` widths from 0, unless that's too far out.
fn coordinate(steps: F64) -> Coordinate? {
  claim (result is not none) == is_in_range(steps)
  claim if result is some(cell) { cell == coordinate_of(steps) }

  // Adding the tolerance and rounding down would move too many, since far from 0 that sum rounds.
  edge = if steps.ceil() - steps < edge_tolerance { steps.ceil() } else { steps.floor() }
  edge.to_int(-farthest_cell, farthest_cell)
}

// Brings every cell's weight up to `now`, and forgets the cells that have faded to nearly nothing.
pub fn Grid.advance(edit self, now: Moment) fails OutOfOrder {
  claim fails == (old @time is some(time) and now < time)
  claim if fails {
    identical(self, old self)
  } else {
    @time == now and @has_taken_due(now, old self)
  }

  claim terminates

  // The next checkpoint won't have to go through a cell that has nothing but early points.
  claim if succeeds { @has_no_empty_cell() }

  previous = @time else now
  if now < previous { fail OutOfOrder { requested: now, previous } }

  @recall_due(now)
  half_life = @settings.half_life
  remaining = weight_after(now - previous, half_life)
  for index, edit tally in @tallies {
    // Each cell's due points are taken when the loop comes to it, and the rest are set aside.
    invariant @backlog.is_after(now)
    invariant every other: List<Coordinate> {
      every time: Moment {
        @waiting(other, time)
          == if time > now or _rest.has(other) { (old self).waiting(other, time) } else { 0 }
      }
    }

    tally.weight *= remaining
    tally.count_due(now, half_life)
    @backlog.put(index, replace(edit tally.waiting, Times.new()))
  }

  // This mustn't grow with the threshold, or frequent checkpoints would wipe a cell that's filling
  // slowly.
  least = negligible * min(1.0, @settings.weight_to_stay())
  before = @tallies.size
  @tallies.retain((_, tally) => tally.weight > least)
  if @tallies_peak.reset_if_oversized(before, @tallies.size) { @tallies.shrink_to_fit() }
  @time = now
}

// Returns each batch that has a point due by `now` to its cell.
fn Grid.recall_due(edit self, now: Moment) {
  claim identical(@settings, old @settings) and @time == old @time
  claim @backlog.is_after(now)
  claim every index: List<Coordinate> {
    every time: Moment { @waiting(index, time) == (old self).waiting(index, time) }
  }

  while @backlog.take_due(now) is some((index, times)) {
    decreases @backlog.size()
    invariant every other: List<Coordinate> {
      every time: Moment { @waiting(other, time) == (old self).waiting(other, time) }
    }

    @tallies.get_or_insert(index, Tally {}).waiting.add_all(times)
  }
}

fn Tally.count_due(edit self, now: Moment, half_life: Duration) {
  claim every time: Moment {
    @waiting.count_of(time) == if time > now { (old @waiting).count_of(time) } else { 0 }
  }

  // Adding the oldest first makes the rounding the same whatever order the points came in.
  while @waiting.take_due(now) is some(time) {
    decreases @waiting.size()
    invariant every later: Moment {
      if later > now { @waiting.count_of(later) == (old @waiting).count_of(later) }
    }

    @weight += weight_after(now - time, half_life)
  }
}

fn weight_after(age: Duration, half_life: Duration) -> F64 {
  (-F64(age.micros()) / F64(half_life.micros())).exp2()
}

// Claims are written in terms of these definitions, which are never compiled.

pub spec fn are_valid(settings: Settings) -> Bool {
  settings.cell_widths.size > 0
    and settings.half_life > 0s
    and (if settings.keep_weight is some(weight) { 0.0 < weight <= settings.dense_weight })
    and (if settings.naming_weight is some(weight) { 0.0 < weight < F64.infinity() })
    and every number in settings.cell_widths + [settings.dense_weight] {
      0.0 < number < F64.infinity()
    }
}

pub spec fn Grid.is_fresh(self, settings: Settings) -> Bool {
  identical(@settings, settings) and @time is none and @tallies.is_empty() and @backlog.size() == 0
}

spec fn is_in_range(steps: F64) -> Bool { steps.abs() <= F64(farthest_cell) }

// The cell of a value that's `steps` widths from 0. That's rounded down, unless it's less than a
// billionth below a whole number.
spec fn coordinate_of(steps: F64) -> Int? {
  if steps.ceil() - steps < 1e-9 { steps.ceil().to_int() } else { steps.floor().to_int() }
}

spec fn has_index(position: [F64], widths: [F64]) -> Bool {
  position.size == widths.size
    and every axis, value in position { value.is_finite() and is_in_range(value / widths[axis]) }
}

spec fn is_index_of(index: [Coordinate], position: [F64], widths: [F64]) -> Bool {
  index.size == position.size == widths.size
    and every axis, value in position { coordinate_of(value / widths[axis]) == index[axis] }
}

pub spec fn Grid.can_place(self, position: [F64]) -> Bool {
  has_index(position, @settings.cell_widths)
}

// How many points with this time are waiting to be counted in a cell.
spec fn Grid.waiting(self, index: List<Coordinate>, time: Moment) -> Int {
  (if @tallies.get(index) is some(tally) { tally.waiting.count_of(time) } else { 0 })
    + @backlog.count_of(index, time)
}

// The point is waiting in its cell with its own time, and nothing else has changed since `before`.
pub spec fn Grid.has_queued(self, point: Point, before: Grid) -> Bool {
  identical(@settings, before.settings) and @time == before.time and every index: List<Coordinate> {
    identical(@weight_of(index), before.weight_of(index)) and every time: Moment {
      @waiting(index, time)
        == before.waiting(index, time)
          + Int(time == point.time and is_index_of(index, point.position, @settings.cell_widths))
    }
  }
}

// Of the points that were waiting in `before`, just those that are dated after `now` still are.
pub spec fn Grid.has_taken_due(self, now: Moment, before: Grid) -> Bool {
  identical(@settings, before.settings) and every index: List<Coordinate> {
    every time: Moment {
      @waiting(index, time) == if time > now { before.waiting(index, time) } else { 0 }
    }
  }
}

pub spec fn Grid.has_no_empty_cell(self) -> Bool {
  every _, tally in @tallies { tally.weight > 0.0 }
}

// Whether a cell reached dense_weight when the grid last advanced.
pub spec fn Grid.reaches_dense_weight(self, index: List<Coordinate>) -> Bool {
  @tallies.get(index) is some(tally) and is_nearly_at_least(tally.weight, @settings.dense_weight)
}

pub spec fn Grid.reaches_keep_weight(self, index: List<Coordinate>) -> Bool {
  @tallies.get(index) is some(tally)
    and is_nearly_at_least(tally.weight, @settings.keep_weight else @settings.dense_weight)
}

pub spec fn Grid.is_warm(self, index: List<Coordinate>, was_grouped: Bool) -> Bool {
  @reaches_dense_weight(index) or (was_grouped and @reaches_keep_weight(index))
}

// What a cell weighed when the grid last advanced.
pub spec fn Grid.weight_of(self, index: List<Coordinate>) -> F64 {
  if @tallies.get(index) is some(tally) { tally.weight } else { 0.0 }
}

pub spec fn occurrences(cells: [Cell], index: List<Coordinate>) -> Int {
  cells.count(cell => cell.index == index)
}

pub spec fn has_cell(cells: [Cell], index: List<Coordinate>) -> Bool {
  any cell in cells { cell.index == index }
}

// The cells all have the same number of axes, and each has a higher index than those before it.
pub spec fn is_in_order(cells: [Cell]) -> Bool {
  (every cell in cells { cell.index.size == cells[0].index.size > 0 })
    and every j in 0..cells.size {
      every i in 0..j { cells[i].index < cells[j].index }
    }
}

// The cells that were warm when the grid last advanced, in order of their indexes. `grouped` has
// the cells that were in a group before that.
pub fn Grid.warm_cells(self, grouped: Set<List<Coordinate>>) -> List<Cell> {
  proved require @has_no_empty_cell()
  claim every index: List<Coordinate> {
    occurrences(result, index) == Int(@is_warm(index, grouped.has(index)))
  }

  claim every index: List<Coordinate> {
    has_cell(result, index) == @is_warm(index, grouped.has(index))
  }

  claim every cell in result { cell.weight > 0.0 and cell.weight == @weight_of(cell.index) }
  claim is_in_order(result)
  claim result.size < 1 << 32

  var cells = List<Cell>()
  for index, tally in @tallies {
    // Each warm cell is listed once, when the loop comes to it.
    invariant every other: List<Coordinate> {
      occurrences(cells, other) == Int(@is_warm(other, grouped.has(other)) and not _rest.has(other))
    }

    if reaches(tally.weight, @settings.dense_weight)
        or (reaches(tally.weight, @settings.weight_to_stay()) and grouped.has(index)) {
      cells.push(Cell { index, weight: tally.weight })
    }
  }

  // The sort only promises an order if its comparison is a valid one.
  proof indexes_can_be_sorted(cells)
  cells.sort_with((a, b) => a.index < b.index)
  proof sorted_cells_are_in_order(cells, @settings.cell_widths.size)
  cells
}

// Those of the cells that reach dense_weight, in order of their indexes.
pub fn Grid.dense_among(self, take cells: List<Cell>) -> List<Cell> {
  proved require every cell in cells { cell.weight > 0.0 and cell.weight == @weight_of(cell.index) }
  claim every cell in result { cell.weight == @weight_of(cell.index) }
  claim every index: List<Coordinate> {
    occurrences(result, index)
      == if @reaches_dense_weight(index) { occurrences(old cells, index) } else { 0 }
  }

  cells.retain(cell => reaches(cell.weight, @settings.dense_weight))
  cells.sort_with((a, b) => a.index < b.index)
  cells
}

// keep_weight is no more than dense_weight, and taking a billionth off each doesn't change that.
pub proof fn dense_can_stay(grid: Grid, index: List<Coordinate>) {
  claim if grid.reaches_dense_weight(index) { grid.reaches_keep_weight(index) }
}

proof fn sorted_cells_are_in_order(cells: [Cell], axes: Int) {
  require axes > 0, every cell in cells { cell.index.size == axes }
  require every index: List<Coordinate> { occurrences(cells, index) <= 1 }
  require every j in 0..cells.size {
    every i in 0..j { not cells[j].index < cells[i].index }
  }

  claim is_in_order(cells)
}

proof fn indexes_can_be_sorted(cells: [Cell]) {
  claim is_strict_weak_order(cells, (a, b) => a.index < b.index)

  // Proving this for any three cells first keeps the search short.
  prove every a in cells {
    every b in cells {
      every c in cells {
        not (a.index < b.index and b.index < a.index)
          and (not a.index < c.index or a.index < b.index or b.index < c.index)
      }
    }
  }
}
