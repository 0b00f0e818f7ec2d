// Connects cells that touch into regions. A region is a group that hasn't been named yet.

part proofs/regions

import graph
import ./grid { Cell, Coordinate, is_in_order, occurrences }

// No cell is lost, repeated or made up.
pub spec fn is_partition(regions: [List<Cell>], cells: [Cell]) -> Bool {
  every index: List<Coordinate> {
    regions.sum(region => occurrences(region, index)) == occurrences(cells, index)
  }
}

// Two cells touch if they're at most one step apart along every axis.
pub spec fn touches(a: [Coordinate], b: [Coordinate]) -> Bool {
  a.size == b.size and is_within(a, b, a.size, 1)
}

// On their first few axes, two indexes differ by at most `steps`.
spec fn is_within(a: [Coordinate], b: [Coordinate], axes: Int, steps: Int) -> Bool {
  axes <= a.size
    and axes <= b.size
    and every axis in 0..axes { -steps <= a[axis] - b[axis] <= steps }
}

// Each region is in order of index, and the regions are in order of their first cells.
pub fn connect(cells: [Cell]) -> List<List<Cell>> {
  proved require is_in_order(cells)
  claim is_partition(result, cells)

  var sets = graph.UnionFind.new()
  for at, cell in cells {
    for other in touching(cells[..at], cell.index) { _ = sets.union(at, other) }
  }

  gather(cells, sets.labels(cells.size))
}

// Puts the cells that have the same label together.
fn gather(cells: [Cell], labels: [Size]) -> List<List<Cell>> {
  require labels.size == cells.size
  claim is_partition(result, cells)

  var regions = Map<Size, List<Cell>>()
  for at, cell in cells { regions.get_or_insert(labels[at], []).push(cell) }
  regions.values()
}

// A run of sorted cells whose indexes agree on the axes that have been searched so far.
type Span { start: Size, end: Size }

// The span has some cells, which agree on their first few axes and are next to `center` on those.
spec fn Span.is_near(self, cells: [Cell], center: [Coordinate], axes: Int) -> Bool {
  @start < @end <= cells.size and every at in @start..@end {
    is_within(cells[at].index, center, axes, 1)
      and is_within(cells[at].index, cells[@start].index, axes, 0)
  }
}

spec fn covers(spans: [Span], at: Int) -> Bool {
  any span in spans { span.start <= at < span.end }
}

// Returns the positions of the cells that touch `center`. There are 3^d places for those, so it
// doesn't look each one up. It narrows the sorted list an axis at a time, and drops a run as soon
// as it's empty.
fn touching(cells: [Cell], center: [Coordinate]) -> List<Size> {
  proved require is_in_order(cells), every cell in cells { cell.index.size == center.size }
  claim every at in result { at < cells.size and touches(cells[at].index, center) }
  claim every at, cell in cells {
    if touches(cell.index, center) { result.has(at) }
  }

  if cells.is_empty() { return [] }
  var spans: List<Span> = [Span { start: 0, end: cells.size }]
  for axis in 0..center.size {
    invariant every span in spans { span.is_near(cells, center, axis) }
    invariant every at, cell in cells {
      if is_within(cell.index, center, axis, 1) { covers(spans, at) }
    }

    spans = narrowed(cells, spans, center, axis)
  }

  // No two cells agree on every axis, so each run is now a single cell.
  prove every span in spans { span.end == span.start + 1 } by { is_single(cells, span, center) }
  spans.map(span => span.start)
}

// Divides each span by the next axis, and keeps the runs that are next to `center` on that too.
fn narrowed(cells: [Cell], spans: [Span], center: [Coordinate], axis: Size) -> List<Span> {
  require axis < center.size
  proved require is_in_order(cells), every cell in cells { cell.index.size == center.size }
  proved require every span in spans { span.is_near(cells, center, axis) }
  claim every span in result { span.is_near(cells, center, axis + 1) }
  claim every at, cell in cells {
    if covers(spans, at) and -1 <= cell.index[axis] - center[axis] <= 1 { covers(result, at) }
  }

  middle = center[axis]
  var narrower = List<Span>()
  for done, span in spans {
    invariant every each in narrower { each.is_near(cells, center, axis + 1) }
    invariant every at, cell in cells {
      if covers(spans[..done], at) and -1 <= cell.index[axis] - middle <= 1 { covers(narrower, at) }
    }

    proof rises_along(cells, span, center, axis)
    var start = first_reaching(cells, span, axis, middle - 1)
    for coordinate in middle - 1..middle + 2 {
      invariant span.start <= start <= span.end
      invariant every at in span.start..span.end {
        (at < start) == (cells[at].index[axis] < coordinate)
      }

      invariant every each in narrower { each.is_near(cells, center, axis + 1) }
      invariant every at, cell in cells {
        if (covers(spans[..done], at) or span.start <= at < start)
            and -1 <= cell.index[axis] - middle <= 1 {
          covers(narrower, at)
        }
      }

      end = first_reaching(cells, Span { start, end: span.end }, axis, coordinate + 1)
      if end > start { narrower.push(Span { start, end }) }
      start = end
    }
  }

  narrower
}

// The span's cells have this axis, and are in order along it.
spec fn Span.rises(self, cells: [Cell], axis: Int) -> Bool {
  @start <= @end <= cells.size
    and (every at in @start..@end { 0 <= axis < cells[at].index.size })
    and every j in @start..@end {
      every i in @start..j { cells[i].index[axis] <= cells[j].index[axis] }
    }
}

// The first position in a span whose coordinate on `axis` is at least `least`, or else its end.
fn first_reaching(cells: [Cell], span: Span, axis: Size, least: Int) -> Size {
  proved require span.rises(cells, axis)
  claim span.start <= result <= span.end
  claim every at in span.start..span.end { (at < result) == (cells[at].index[axis] < least) }

  span.start + cells[span.start..span.end].partition_point(cell => cell.index[axis] < least)
}
