// Works out how much weight a previous group shares with each of the current regions.

import ./grid { Cell, Coordinate, has_cell }
import ./naming { Share }

pub spec fn overlaps(earlier: [Cell], later: [Cell]) -> Bool {
  any cell in earlier { has_cell(later, cell.index) }
}

// What a group weighed, when it was reported, in the cells that a later one has.
pub spec fn shared_weight(earlier: [Cell], later: [Cell]) -> F64 {
  earlier.filter(cell => has_cell(later, cell.index)).sum(cell => cell.weight)
}

pub spec fn are_disjoint(current: [List<Cell>]) -> Bool {
  every j in 0..current.size {
    every i in 0..j { not overlaps(current[i], current[j]) }
  }
}

// There's one share for each region that has any of the cells, with their weight in it.
pub spec fn are_shares(list: [Share], cells: [Cell], current: [List<Cell>]) -> Bool {
  list.size == current.count(later => overlaps(cells, later))
    and list.all_distinct(share => share.region)
    and (every share in list {
      share.region < current.size
        and overlaps(cells, current[share.region])
        and identical(share.weight, shared_weight(cells, current[share.region]))
    })
    and every region, later in current {
      if overlaps(cells, later) {
        any share in list { share.region == region }
      }
    }
}

// The map gives the region of each cell that's in one, and has no other cells.
spec fn locates(region_of: Map<List<Coordinate>, Size>, current: [List<Cell>]) -> Bool {
  every index: List<Coordinate> {
    (if region_of.get(index) is some(region) { region < current.size })
      and every region, cells in current {
        has_cell(cells, index) == (region_of.get(index) == region)
      }
  }
}

// Finds the region that a cell is in.
pub type Atlas {
  region_of: Map<List<Coordinate>, Size>,
  pub readonly regions: ProofOnly<List<List<Cell>>>,
}
  claim locates(@region_of, @regions)

pub fn Atlas.of(regions: [List<Cell>]) -> Atlas {
  proved require are_disjoint(regions)
  claim identical(result.regions, regions)

  var region_of = Map<List<Coordinate>, Size>()
  for region, cells in regions {
    spec before = region_of
    for at, cell in cells {
      invariant every index: List<Coordinate> {
        if has_cell(cells[..at], index) {
          region_of.get(index) == region
        } else {
          region_of.get(index) == before.get(index)
        }
      }

      region_of[cell.index] = region
    }
  }

  Atlas { region_of, regions: proof_only(regions) }
}

// The shares are in order of the first of `cells` that each has.
pub fn Atlas.shares(self, cells: [Cell]) -> List<Share> {
  claim are_shares(result, cells, @regions)

  var weights = Map<Size, F64>()
  for at, cell in cells {
    invariant weights.size == @regions.count(later => overlaps(cells[..at], later))
    invariant every region, _ in weights { region < @regions.size }
    invariant every region, later in @regions {
      weights.has(region) == overlaps(cells[..at], later)
        and identical(weights.get(region) else 0.0, shared_weight(cells[..at], later))
    }

    if @region_of.get(cell.index) is some(region) {
      // Only this region can be newly overlapped.
      proof count_differs_at(
        @regions,
        region,
        later => overlaps(cells[..at + 1], later),
        later => overlaps(cells[..at], later),
      )
      weights.get_or_insert(region, 0.0) += cell.weight
    }
  }

  weights.map((region, weight) => Share { region, weight })
}
