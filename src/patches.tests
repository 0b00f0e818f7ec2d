import random

fn cells_at(indexes: [List<Coordinate>]) -> List<Cell> {
  Set.of(indexes).keys().sorted().map(index => Cell { index, weight: 1.0 })
}

// Redraws a picture with each `#` replaced by a letter for its patch.
fn lettered(picture: Str) -> Text {
  var rows = picture.lines().map(line => copy line.bytes), indexes = List<List<Coordinate>>()
  for y, row in rows {
    for x, mark in row {
      if mark == '#' { indexes.push([y, x]) }
    }
  }

  for at, patch in connect(cells_at(indexes)) {
    for cell in patch { rows[cell.index[0]][cell.index[1]] = 'a' + u8(at) }
  }

  rows.map(row => row.utf8_lossy()).join("\n")
}

test lettered {
  "..."                 => "..."
  "##.#"                => "aa.b"
  "#..#\n.##.\n#..#"    => "a..a\n.aa.\na..a"
  "#.#.#\n#.#.#\n#####" => "a.a.a\na.a.a\naaaaa"
  "..#\n#.."            => "..a\nb.."
}

test "a ring and the island inside it are two patches" {
  picture = """
    .###.
    #...#
    #.#.#
    #...#
    .###.
    """

  expect lettered(picture) == """
    .aaa.
    a...a
    a.b.a
    a...a
    .aaa.
    """
}

test "cells touch at a corner in 100 dimensions" {
  diagonal = [-1, 0, 2].map(step => List.filled(100, Coordinate(step)))
  expect connect(cells_at(diagonal)).map(patch => patch.size) == [2, 1]
}

test "cells at the ends of the grid have neighbors too" {
  end = 1 << 53
  cells = cells_at([[-end], [1 - end], [end - 1], [end]])
  expect connect(cells).map(patch => patch.size) == [2, 2]
}

type Near = Int where -2 <= it <= 2

// The positions of the cells that `label` would take to touch `center`.
fn touching(cells: [Cell], center: [Coordinate]) -> List<Size> {
  var found = List<Size>()
  for span in nearby(cells, center) {
    for at in span.start..span.end {
      if touches_after(cells[at].index, center, span.axes) { found.push(at) }
    }
  }

  found.sorted()
}

test "the search finds just the cells that touch" (indexes: List<[Near; 3]>, center: [Near; 3]) {
  cells = cells_at(indexes.map(index => index.map(n => Coordinate(n))))
  expected =
    cells.filter(cell => [0, 1, 2].all(axis => (cell.index[axis] - center[axis]).abs() <= 1))
  expect touching(cells, center.map(n => Coordinate(n))).map(at => cells[at]) == expected
}

test "it does so among enough cells that some runs are searched and some are short" (seed: Int) {
  var rng = random.new(seed)
  indexes =
    List.filled_by(1 + rng.below(600), _ => List.filled_by(5, _ => Coordinate(rng.below(4))))
  cells = cells_at(indexes)
  center = indexes[0]
  expected = cells.filter(cell => every axis, n in center { (cell.index[axis] - n).abs() <= 1 })
  expect touching(cells, center).map(at => cells[at]) == expected
}
