// Lemmas for src/regions.stet.

part of regions

proof fn rises_along(cells: [Cell], span: Span, center: [Coordinate], axis: Size) {
  require is_in_order(cells), every cell in cells { axis < cell.index.size }
  require span.is_near(cells, center, axis)
  claim span.rises(cells, axis)

  prove every j in span.start..span.end {
    every i in span.start..j { cells[i].index[axis] <= cells[j].index[axis] }
  } by {
    next_axis_decides(cells[i].index, cells[j].index, axis)
  }
}

proof fn next_axis_decides(a: List<Coordinate>, b: List<Coordinate>, axis: Size) {
  require axis < a.size, axis < b.size, a < b, is_within(a, b, axis, 0)
  claim a[axis] <= b[axis]
}

proof fn is_single(cells: [Cell], span: Span, center: [Coordinate]) {
  require is_in_order(cells), every cell in cells { cell.index.size == center.size }
  require span.is_near(cells, center, center.size)
  claim span.end == span.start + 1

  prove cells[span.end - 1].index == cells[span.start].index
}
