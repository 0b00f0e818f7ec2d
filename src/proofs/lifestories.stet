// Lemmas for lifestories.stet.

part of lifestories

proof fn chains_are_dense(space: Grid, dense: [Cell]) {
  require every index: List<Coordinate> { has_cell(dense, index) == space.is_dense(index) }
  claim every a: List<Coordinate> {
    every b: List<Coordinate> { regions.are_joined(dense, a, b) == is_chained(space, a, b) }
  }
}

proof fn partition_is_disjoint(current: [List<Cell>], dense: [Cell]) {
  require regions.is_partition(current, dense)
  require every index: List<Coordinate> { occurrences(dense, index) <= 1 }
  claim are_disjoint(current)

  prove every j in 0..current.size {
    every i in 0..j {
      every cell in current[i] { not has_cell(current[j], cell.index) }
    }
  } by {
    two_regions_count(current, i, j, cell.index)
  }
}

proof fn two_regions_count(current: [List<Cell>], i: Int, j: Int, index: List<Coordinate>) {
  require 0 <= i < j < current.size
  claim occurrences(current[i], index) + occurrences(current[j], index)
    <= current.sum(region => occurrences(region, index))
}
