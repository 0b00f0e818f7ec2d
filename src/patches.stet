// Connects cells that touch into patches. selection.stet decides which of those are groups.

part proofs/patches

import graph
import ./grid { Cell, Coordinate, has_cell, is_in_order, occurrences }

// No cell is lost, repeated or made up.
pub spec fn is_partition(patches: [List<Cell>], cells: [Cell]) -> Bool {
  every index: List<Coordinate> {
    patches.sum(patch => occurrences(patch, index)) == occurrences(cells, index)
  }
}

// Two cells touch if they're at most one step apart along every axis.
pub spec fn touches(a: [Coordinate], b: [Coordinate]) -> Bool {
  a.size == b.size and is_within(a, b, a.size, 1)
}

// On their first few axes, two indexes differ by at most `steps`.
spec fn is_within(a: [Coordinate], b: [Coordinate], axes: Int, steps: Int) -> Bool {
  axes <= a.size
    and axes <= b.size
    and every axis in 0..axes { -steps <= a[axis] - b[axis] <= steps }
}

pub spec data Chain { indexes: List<List<Coordinate>> }

// The chain starts at `a` and ends at `b`, and each of its cells touches the next.
pub spec fn Chain.leads(self, a: List<Coordinate>, b: List<Coordinate>) -> Bool {
  @indexes.size > 0
    and @indexes[0] == a
    and @indexes[@indexes.size - 1] == b
    and every at in 1..@indexes.size { touches(@indexes[at - 1], @indexes[at]) }
}

pub spec fn Chain.stays_in(self, cells: [Cell]) -> Bool {
  every index in @indexes { has_cell(cells, index) }
}

pub spec fn are_joined(cells: [Cell], a: List<Coordinate>, b: List<Coordinate>) -> Bool {
  opaque
  any chain: Chain { chain.leads(a, b) and chain.stays_in(cells) }
}

// The patch isn't empty, and has just those cells that a chain joins to any one of its own.
pub spec fn is_component(patch: [Cell], cells: [Cell]) -> Bool {
  patch.size > 0 and every cell in patch {
    every index: List<Coordinate> {
      has_cell(patch, index) == are_joined(cells, cell.index, index)
    }
  }
}

// Each patch is in order of index, and the patches are in order of their first cells.
pub fn connect(cells: [Cell]) -> List<List<Cell>> {
  require cells.size < 1 << 32
  proved require is_in_order(cells)
  claim is_partition(result, cells)
  claim every patch in result { is_component(patch, cells) }
  claim every patch in result {
    every cell in patch {
      any same in cells { identical(cell, same) }
    }
  }

  gather(cells, label(cells))
}

// Gives two cells the same label exactly when a chain joins them.
fn label(cells: [Cell]) -> List<Size> {
  require cells.size < 1 << 32
  proved require is_in_order(cells)
  claim result.size == cells.size
  claim every i in 0..cells.size {
    every j in 0..cells.size {
      (result[i] == result[j]) == are_joined(cells, cells[i].index, cells[j].index)
    }
  }

  var sets = graph.UnionFind.new()
  prove every cell in cells { are_joined(cells, cell.index, cell.index) } by {
    joined_to_itself(cells, cell.index)
  }

  for at, cell in cells {
    invariant joins_all_neighbors(sets, cells[..at])

    spans = nearby(cells[..at], cell.index)
    for done, span in spans {
      invariant every other in 0..at {
        if covers(spans[..done], other) and touches(cells[other].index, cell.index) {
          sets.smallest_in_set(other) == sets.smallest_in_set(at)
        }
      }

      join_touching(edit sets, cells, at, span)
    }
  }

  labels = sets.labels(cells.size)
  prove every i in 0..cells.size {
    every j in 0..cells.size {
      if are_joined(cells, cells[i].index, cells[j].index) { labels[i] == labels[j] }
    }
  } by {
    joined_cells_agree(cells, labels, i, j)
  }

  labels
}

// Joins the cell at `at` to those in the span that it touches.
fn join_touching(edit sets: graph.UnionFind, cells: [Cell], at: Size, span: Span) {
  require at < cells.size < 1 << 32
  proved require is_in_order(cells), span.is_near(cells[..at], cells[at].index)
  proved require joins_only_chains(sets, cells)
  claim joins_only_chains(sets, cells) and keeps_joins(sets, old sets)
  claim every other in span.start..span.end {
    if touches(cells[other].index, cells[at].index) {
      sets.smallest_in_set(other) == sets.smallest_in_set(at)
    }
  }

  center = cells[at].index
  for other in span.start..span.end {
    invariant joins_only_chains(sets, cells) and keeps_joins(sets, old sets)

    // In a crowd, most are joined already, and that's quicker to find out.
    if sets.find(other) == sets.find(at) { continue }
    if touches_after(cells[other].index, center, span.axes) {
      proof touching_joins_chains(cells, cells[other].index, center)
      _ = sets.union(at, other)
    }
  }
}

// Whether two cells touch, given that they do on their first few axes.
fn touches_after(a: [Coordinate], b: [Coordinate], axes: Size) -> Bool {
  proved require a.size == b.size, is_within(a, b, axes, 1)
  claim result == touches(a, b)

  every axis in axes..a.size { -1 <= a[axis] - b[axis] <= 1 }
}

// The patch has just the cells that have one label.
spec fn is_class(patch: [Cell], cells: [Cell], labels: [Size], wanted: Size) -> Bool {
  labels.size == cells.size
    and patch.size > 0
    and (every cell in patch {
      any at in 0..cells.size { labels[at] == wanted and identical(cell, cells[at]) }
    })
    and every at in 0..cells.size {
      if labels[at] == wanted { has_cell(patch, cells[at].index) }
    }
}

// Puts the cells that have the same label together.
fn gather(cells: [Cell], labels: [Size]) -> List<List<Cell>> {
  require labels.size == cells.size
  claim is_partition(result, cells)
  claim every patch in result {
    any wanted: Size { is_class(patch, cells, labels, wanted) }
  }

  var patches = Map<Size, List<Cell>>()
  for at, cell in cells {
    invariant every wanted, patch in patches { is_class(patch, cells[..at], labels[..at], wanted) }

    invariant every done in labels[..at] { patches.has(done) }
    invariant is_partition(patches.values(), cells[..at])

    patches.get_or_insert(labels[at], []).push(cell)
  }

  patches.values()
}

// A run of sorted cells whose indexes agree on the first few axes, which have been searched.
type Span { start: Size, end: Size, axes: Size }

// The most cells that it's quicker to compare one by one than to search among. A search may divide
// them in three on each axis that's left, so it costs more with more axes.
//
// It stops at 81, which is four axes' worth, because a search drops a run as soon as it's empty,
// and seldom goes through all the axes that are left. If it kept tripling, a grid with many axes
// would hardly be searched at all. The exact number is a compromise: in test/timing.stet, 27 is
// slower on yes/no axes, and 729 is slower on most others.
table few_cells(axes_left: Int) -> Size {
  1    => 3
  2    => 9
  3    => 27
  else => 81
}

// The span has some cells, which agree on its axes and are next to `center` on those.
spec fn Span.is_near(self, cells: [Cell], center: [Coordinate]) -> Bool {
  @start < @end <= cells.size and every at in @start..@end {
    is_within(cells[at].index, center, @axes, 1)
      and is_within(cells[at].index, cells[@start].index, @axes, 0)
  }
}

spec fn covers(spans: [Span], at: Int) -> Bool {
  any span in spans { span.start <= at < span.end }
}

// Returns spans that have every cell that touches `center`. There are 3^d places for those, so it
// doesn't look each one up. It narrows the sorted list an axis at a time, drops a run as soon as
// it's empty, and leaves one as it is once it's short.
fn nearby(cells: [Cell], center: [Coordinate]) -> List<Span> {
  proved require is_in_order(cells), every cell in cells { cell.index.size == center.size }
  claim every span in result { span.is_near(cells, center) }
  claim every at, cell in cells {
    if touches(cell.index, center) { covers(result, at) }
  }

  if cells.is_empty() { return [] }
  var spans: List<Span> = [Span { start: 0, end: cells.size, axes: 0 }], short = List<Span>()
  for axis in 0..center.size {
    invariant every span in spans { span.axes == axis and span.is_near(cells, center) }

    // No cell that touches the center has been dropped.
    invariant every at, cell in cells {
      if touches(cell.index, center) { covers(spans, at) or covers(short, at) }
    }

    move_short(edit spans, edit short, few_cells(center.size - axis))
    spans = narrowed(cells, spans, center, axis)
  }

  spans.append(short)
  spans
}

// Moves the spans that have no more than `few` cells to `short`.
fn move_short(edit spans: List<Span>, edit short: List<Span>, few: Size) {
  claim every span in spans { (old spans).has(span) }
  claim every span in short { (old spans).has(span) or (old short).has(span) }
  claim every at: Int {
    if covers(old spans, at) or covers(old short, at) { covers(spans, at) or covers(short, at) }
  }

  short.append(spans.filter(span => span.end - span.start <= few))
  spans.retain(span => span.end - span.start > few)
}

// Divides each span by the next axis, and keeps the runs that are next to `center` on that too.
fn narrowed(cells: [Cell], spans: [Span], center: [Coordinate], axis: Size) -> List<Span> {
  require axis < center.size
  proved require is_in_order(cells), every cell in cells { cell.index.size == center.size }
  proved require every span in spans { span.axes == axis and span.is_near(cells, center) }
  claim every span in result { span.axes == axis + 1 and span.is_near(cells, center) }
  claim every at, cell in cells {
    if covers(spans, at) and -1 <= cell.index[axis] - center[axis] <= 1 { covers(result, at) }
  }

  middle = center[axis]
  var narrower = List<Span>()
  for done, span in spans {
    // Sorted cells that agree on the earlier axes are in order on this one, so it can be searched.
    prove span.rises(cells, axis)
    var start = first_reaching(cells, span, axis, middle - 1)
    for coordinate in middle - 1..middle + 2 {
      invariant span.start <= start <= span.end
      invariant every at in span.start..span.end {
        (at < start) == (cells[at].index[axis] < coordinate)
      }

      invariant every each in narrower { each.axes == axis + 1 and each.is_near(cells, center) }
      invariant every at, cell in cells {
        if (covers(spans[..done], at) or span.start <= at < start)
            and -1 <= cell.index[axis] - middle <= 1 {
          covers(narrower, at)
        }
      }

      end = first_reaching(cells, Span { ..span, start }, axis, coordinate + 1)
      if end > start { narrower.push(Span { start, end, axes: axis + 1 }) }
      start = end
    }
  }

  narrower
}

// The span's cells have this axis, and are in order along it.
spec fn Span.rises(self, cells: [Cell], axis: Int) -> Bool {
  @start <= @end <= cells.size
    and (every at in @start..@end { 0 <= axis < cells[at].index.size })
    and every j in @start..@end {
      every i in @start..j { cells[i].index[axis] <= cells[j].index[axis] }
    }
}

// The first position in a span whose coordinate on `axis` is at least `least`, or else its end.
fn first_reaching(cells: [Cell], span: Span, axis: Size, least: Int) -> Size {
  proved require span.rises(cells, axis)
  claim span.start <= result <= span.end
  claim every at in span.start..span.end { (at < result) == (cells[at].index[axis] < least) }

  span.start + cells[span.start..span.end].partition_point(cell => cell.index[axis] < least)
}
