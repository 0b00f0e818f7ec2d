// Lemmas for lifestories.stet.

part of lifestories

proof fn chains_are_dense(space: Grid, dense: [Cell]) {
  require every index: List<Coordinate> { has_cell(dense, index) == space.is_dense(index) }
  claim every a: List<Coordinate> {
    every b: List<Coordinate> { regions.are_joined(dense, a, b) == is_chained(space, a, b) }
  }
}
