// Lemmas for src/patches.stet.

part of patches

spec fn joins_only_chains(sets: graph.UnionFind, cells: [Cell]) -> Bool {
  every i in 0..cells.size {
    every j in 0..cells.size {
      if sets.smallest_in_set(i) == sets.smallest_in_set(j) {
        are_joined(cells, cells[i].index, cells[j].index)
      }
    }
  }
}

spec fn joins_all_neighbors(sets: graph.UnionFind, cells: [Cell]) -> Bool {
  every j in 0..cells.size {
    every i in 0..j {
      if touches(cells[i].index, cells[j].index) {
        sets.smallest_in_set(i) == sets.smallest_in_set(j)
      }
    }
  }
}

spec fn keeps_joins(sets: graph.UnionFind, before: graph.UnionFind) -> Bool {
  every i: Size {
    every j: Size {
      if before.smallest_in_set(i) == before.smallest_in_set(j) {
        sets.smallest_in_set(i) == sets.smallest_in_set(j)
      }
    }
  }
}

proof fn chain_joins(cells: [Cell], chain: Chain, a: List<Coordinate>, b: List<Coordinate>) {
  require chain.leads(a, b), chain.stays_in(cells)
  claim are_joined(cells, a, b)
}

proof fn joined_to_itself(cells: [Cell], a: List<Coordinate>) {
  require has_cell(cells, a)
  claim are_joined(cells, a, a)

  chain_joins(cells, Chain { indexes: [a] }, a, a)
}

proof fn joined_both_ways(cells: [Cell], a: List<Coordinate>, b: List<Coordinate>) {
  require are_joined(cells, a, b)
  claim are_joined(cells, b, a)

  prove every chain: Chain {
    if chain.leads(a, b) and chain.stays_in(cells) { are_joined(cells, b, a) }
  } by {
    chain_joins(cells, Chain { indexes: chain.indexes.reversed() }, b, a)
  }
}

// A chain that ends at `b` can go on along one that starts at its neighbor `c`.
proof fn joined_across(
  cells: [Cell],
  a: List<Coordinate>,
  b: List<Coordinate>,
  c: List<Coordinate>,
  d: List<Coordinate>,
) {
  require are_joined(cells, a, b), touches(b, c), are_joined(cells, c, d)
  claim are_joined(cells, a, d)

  prove every first: Chain {
    every second: Chain {
      if first.leads(a, b)
          and first.stays_in(cells)
          and second.leads(c, d)
          and second.stays_in(cells) {
        are_joined(cells, a, d)
      }
    }
  } by {
    chain_joins(cells, Chain { indexes: first.indexes + second.indexes }, a, d)
  }
}

proof fn touching_joins_chains(cells: [Cell], b: List<Coordinate>, c: List<Coordinate>) {
  require touches(b, c)
  claim every i in 0..cells.size {
    every j in 0..cells.size {
      if are_joined(cells, cells[i].index, b) and are_joined(cells, c, cells[j].index) {
        are_joined(cells, cells[i].index, cells[j].index)
          and are_joined(cells, cells[j].index, cells[i].index)
      }
    }
  } by {
    joined_across(cells, cells[i].index, b, c, cells[j].index)
    joined_both_ways(cells, cells[i].index, cells[j].index)
  }
}

spec fn neighbors_agree(cells: [Cell], labels: [Size]) -> Bool {
  labels.size == cells.size and every i in 0..cells.size {
    every j in 0..cells.size {
      if touches(cells[i].index, cells[j].index) { labels[i] == labels[j] }
    }
  }
}

proof fn joined_cells_agree(cells: [Cell], labels: [Size], i: Int, j: Int) {
  require neighbors_agree(cells, labels), 0 <= i < cells.size, 0 <= j < cells.size
  require are_joined(cells, cells[i].index, cells[j].index)
  claim labels[i] == labels[j]

  prove every chain: Chain {
    if chain.leads(cells[i].index, cells[j].index) and chain.stays_in(cells) {
      labels[i] == labels[j]
    }
  } by {
    chain_keeps_label(cells, labels, chain, i, j, chain.indexes.size - 1)
  }
}

// By induction, each cell along a chain has the label of its first.
proof fn chain_keeps_label(cells: [Cell], labels: [Size], chain: Chain, i: Int, j: Int, step: Int) {
  require neighbors_agree(cells, labels), 0 <= i < cells.size, 0 <= j < cells.size
  require 0 <= step < chain.indexes.size, chain.stays_in(cells)
  require chain.leads(cells[i].index, chain.indexes[chain.indexes.size - 1]),
    chain.indexes[step] == cells[j].index
  claim labels[i] == labels[j]
  decreases step

  if step > 0 and cells.find_where(cell => cell.index == chain.indexes[step - 1]) is some(before) {
    chain_keeps_label(cells, labels, chain, i, before, step - 1)
  }
}
