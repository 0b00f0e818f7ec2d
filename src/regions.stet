// Connects cells that touch into regions. A region is a group that hasn't been named yet.

import graph
import ./grid { Cell, Coordinate, occurrences }

// No cell is lost, repeated or made up.
pub spec fn is_partition(regions: [List<Cell>], cells: [Cell]) -> Bool {
  every index: List<Coordinate> {
    regions.sum(region => occurrences(region, index)) == occurrences(cells, index)
  }
}

// `cells` has to be in order of index. So is each region, and the regions are in order of their
// first cells.
pub fn connect(cells: [Cell]) -> List<List<Cell>> {
  claim is_partition(result, cells)

  var sets = graph.UnionFind.new()
  for at, cell in cells {
    for other in touching(cells[..at], cell.index) { _ = sets.union(at, other) }
  }

  gather(cells, sets.labels(cells.size))
}

// Puts the cells that have the same label together.
fn gather(cells: [Cell], labels: [Size]) -> List<List<Cell>> {
  require labels.size == cells.size
  claim is_partition(result, cells)

  var regions = Map<Size, List<Cell>>()
  for at, cell in cells { regions.get_or_insert(labels[at], []).push(cell) }
  regions.values()
}

// A run of sorted cells whose indexes agree on the axes that have been searched so far.
type Span { start: Size, end: Size }

// Returns the positions of the cells that are at most one step from `center` along every axis.
// There are 3^d places for those, so it doesn't look each one up. It narrows the sorted list an
// axis at a time, and drops a run as soon as it's empty.
fn touching(cells: [Cell], center: [Coordinate]) -> List<Size> {
  var spans: List<Span> = [Span { start: 0, end: cells.size }]
  for axis, middle in center {
    var narrower = List<Span>()
    for span in spans {
      var start = first_reaching(cells, span, axis, middle - 1)
      for coordinate in middle - 1..=middle + 1 {
        end = first_reaching(cells, Span { start, end: span.end }, axis, coordinate + 1)
        if end > start { narrower.push(Span { start, end }) }
        start = end
      }
    }

    spans = narrower
  }

  // No two cells agree on every axis, so each run is now a single cell.
  spans.map(span => span.start)
}

// The first position in a span whose coordinate on `axis` is at least `least`, or else its end.
fn first_reaching(cells: [Cell], span: Span, axis: Size, least: Int) -> Size {
  span.start + cells[span.start..span.end].partition_point(cell => cell.index[axis] < least)
}
