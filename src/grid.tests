import ../tests/helpers { minute }

const line = Settings { cell_widths: [1.0], half_life: 1m, dense_weight: 1.0 }

fn Grid.put(edit self, time: Int, position: [F64], count: Int = 1) {
  for _ in 0..count { @add(Point { time: minute(time), position }) }
}

fn Grid.dense_at(edit self, time: Int) -> List<Cell> {
  @advance(minute(time))
  @warm_cells(Set())
}

test "settings that make no grid are refused" {
  bad = each(0.0, -1.0, F64.infinity(), 0.0 / 0.0)
  expect Grid.new(Settings { ..line, cell_widths: [] }) fails :no_axes
  expect Grid.new(Settings { ..line, cell_widths: [1.0, bad] }) fails :cell_width(1)
  expect Grid.new(Settings { ..line, half_life: each(0s, -1s) }) fails :half_life
  expect Grid.new(Settings { ..line, dense_weight: bad }) fails :dense_weight
}

test "a cell includes its lower edge, on both sides of 0" {
  expect cell_index([0.0, -0.0, 9.9, 10.0], [10.0; 4]) == [0, 0, 0, 1]
  expect cell_index([-0.1, -10.0, -10.1], [10.0; 3]) == [-1, -1, -2]
  expect cell_index([3.0, 3.0], [0.5, 2.0]) == [6, 1]
}

test "far from 0, the nearest float below an edge is too far below to be on it" {
  edge = each(1 << 24, -(1 << 23), 1 << 52, 1 << 53)
  expect cell_index([F64(edge), F64(edge).nextafter(-F64.infinity())], [1.0; 2]) == [edge, edge - 1]
}

test "the farthest cells are 2^53 from 0" {
  edge = each(1 << 53, -(1 << 53))
  expect cell_index([F64(edge)], [1.0]) == [edge]
  expect cell_index([F64(edge + 2 * edge.sign())], [1.0]) fails :too_far(0)
}

test "a point that has no cell is refused" {
  var grid = Grid.new(Settings { ..line, cell_widths: [1.0, 0.5] })
  expect grid.put(0, [1.0]) fails :axis_count(2)
  expect grid.put(0, [1.0, 2.0, 3.0]) fails :axis_count(2)
  expect grid.put(0, [1.0, each(0.0 / 0.0, F64.infinity())]) fails :not_finite(1)
  expect grid.put(0, [1.0, each(1e16, -1e16, F64.max_value())]) fails :too_far(1)
  expect grid.tallies.is_empty()
}

test "weight halves in each half-life, and is dense down to the threshold itself" {
  var grid = Grid.new(line)
  grid.put(0, [0.5], count: 4)
  expect grid.dense_at(0) == [Cell { index: [0], weight: 4.0 }]
  expect grid.dense_at(1) == [Cell { index: [0], weight: 2.0 }]
  expect grid.dense_at(2) == [Cell { index: [0], weight: 1.0 }]
  expect grid.dense_at(3).is_empty()
}

test "a late point has already faded" {
  var grid = Grid.new(line)
  grid.advance(minute(2))
  grid.put(0, [0.5], count: 8)
  expect grid.dense_at(2) == [Cell { index: [0], weight: 2.0 }]
}

test "a point from the far future waits for its time, and disturbs nothing" {
  var grid = Grid.new(line)
  grid.put(1_000_000_000, [0.5])
  grid.put(0, [0.5], count: 2)
  expect grid.dense_at(0) == [Cell { index: [0], weight: 2.0 }]
  expect grid.dense_at(100).is_empty()
  expect grid.dense_at(1_000_000_000) == [Cell { index: [0], weight: 1.0 }]
}

test "time can't go back" {
  var grid = Grid.new(line)
  grid.advance(minute(-5))
  expect grid.advance(minute(-6)) fails OutOfOrder { .. }
  expect grid.time == minute(-5)
}

test "a lone point is forgotten after 20 half-lives" {
  var grid = Grid.new(line)
  grid.put(0, [0.5])
  grid.advance(minute(19))
  expect grid.tallies.size == 1
  grid.advance(minute(20))
  expect grid.tallies.is_empty()
}

test "a lone point is forgotten whether or not a later one is already waiting in its cell" {
  var grid = Grid.new(line)
  is_early = each(false, true)
  grid.put(0, [0.5])
  if is_early { grid.put(21, [0.5]) }
  grid.advance(minute(20))
  if not is_early { grid.put(21, [0.5]) }
  expect grid.dense_at(21) == [Cell { index: [0], weight: 1.0 }]
}

test "a cell isn't forgotten for being far below a high threshold" {
  var grid = Grid.new(Settings { ..line, dense_weight: 1e9 })
  grid.put(0, [0.5])
  grid.advance(minute(1))
  expect grid.tallies.size == 1
}

test "a cell isn't forgotten while it's above a tiny threshold" {
  var grid = Grid.new(Settings { ..line, dense_weight: 1e-12 })
  grid.put(0, [0.5])
  expect grid.dense_at(39).size == 1
}

test "a cell is forgotten at a millionth of keep_weight, if that's less than a point" {
  var grid = Grid.new(Settings { ..line, keep_weight: 1.0 / 1024.0 })
  grid.put(0, [0.5])
  grid.advance(minute(29))
  expect grid.tallies.size == 1
  grid.advance(minute(30))
  expect grid.tallies.is_empty()
}

test "the order of arrival doesn't change a bit of any weight" (points: List<(u8, Bool)>) {
  var forward = Grid.new(Settings { ..line, half_life: 97m, dense_weight: 0.1 })
  var backward = copy forward
  for (time, is_left) in points {
    forward.put(time, [if is_left { -1.0 } else { 1.0 }])
  }

  for (time, is_left) in reverse points {
    backward.put(time, [if is_left { -1.0 } else { 1.0 }])
  }

  expect forward.dense_at(200) == backward.dense_at(200)
}

expect "{BadSettings.no_axes}" == "cell_widths needs a width for at least one axis"
expect "{BadSettings.cell_width(1)}" == "cell_widths[1] has to be finite and above 0"
expect "{BadSettings.half_life}" == "half_life has to be above 0"
expect "{BadSettings.dense_weight}" == "dense_weight has to be finite and above 0"
expect "{BadSettings.keep_weight}" == "keep_weight has to be above 0, and no more than dense_weight"
expect "{BadSettings.naming_weight}" == "naming_weight has to be finite and above 0"
expect "{BadPoint.axis_count(2)}" == "a position needs exactly 2 coordinates"
expect "{BadPoint.not_finite(0)}" == "position[0] isn't a finite number"
expect "{BadPoint.too_far(1)}" == "position[1] is more than 2^53 cells from 0"

test "a refused checkpoint says which times were out of order" {
  var grid = Grid.new(line)
  grid.advance(minute(2))
  grid.advance(minute(1)) catch e {
    expect "{e}" == "a checkpoint at {minute(1)} can't follow the one at {minute(2)}"
    return
  }

  panic("it's refused")
}
