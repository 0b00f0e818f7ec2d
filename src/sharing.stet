// Works out how much weight a previous group shares with each of the current patches.

import ./grid { Cell, Coordinate, has_cell }

// The weight that a previous group shares with one of the current patches.
pub data Share { patch: Size, weight: F64 }

// Finds the patch that a cell is in.
pub type Atlas {
  patch_of: Map<List<Coordinate>, Size>,
  pub readonly patches: ProofOnly<List<List<Cell>>>,
}
  claim locates(@patch_of, @patches)

pub fn Atlas.of(patches: [List<Cell>]) -> Atlas {
  proved require are_disjoint(patches)
  claim identical(result.patches, patches)

  var patch_of = Map<List<Coordinate>, Size>()
  for patch, cells in patches {
    spec before = patch_of
    for at, cell in cells {
      invariant every index: List<Coordinate> {
        if has_cell(cells[..at], index) {
          patch_of.get(index) == patch
        } else {
          patch_of.get(index) == before.get(index)
        }
      }

      patch_of[cell.index] = patch
    }
  }

  Atlas { patch_of, patches: proof_only(patches) }
}

// The shares are in order of the first of `cells` that each has.
pub fn Atlas.shares(self, cells: [Cell]) -> List<Share> {
  claim are_shares(result, cells, @patches)

  var weights = Map<Size, F64>()
  for at, cell in cells {
    invariant weights.size == @patches.count(later => overlaps(cells[..at], later))
    invariant every patch, _ in weights { patch < @patches.size }
    invariant every patch, later in @patches {
      weights.has(patch) == overlaps(cells[..at], later)
        and identical(weights.get(patch) else 0.0, shared_weight(cells[..at], later))
    }

    if @patch_of.get(cell.index) is some(patch) {
      // Only this patch can be newly overlapped.
      proof count_differs_at(
        @patches,
        patch,
        later => overlaps(cells[..at + 1], later),
        later => overlaps(cells[..at], later),
      )
      weights.get_or_insert(patch, 0.0) += cell.weight
    }
  }

  weights.map((patch, weight) => Share { patch, weight })
}

// Claims are written in terms of these definitions, which are never compiled.

pub spec fn Share.is_in_group(self, is_group: [Bool]) -> Bool {
  @patch < is_group.size and is_group[@patch]
}

pub spec fn overlaps(earlier: [Cell], later: [Cell]) -> Bool {
  any cell in earlier { has_cell(later, cell.index) }
}

// What a group weighed, when it was reported, in the cells that a later one has.
pub spec fn shared_weight(earlier: [Cell], later: [Cell]) -> F64 {
  earlier.filter(cell => has_cell(later, cell.index)).sum(cell => cell.weight)
}

pub spec fn are_disjoint(patches: [List<Cell>]) -> Bool {
  every j in 0..patches.size {
    every i in 0..j { not overlaps(patches[i], patches[j]) }
  }
}

// There's one share for each patch that has any of the cells, with their weight in it.
pub spec fn are_shares(list: [Share], cells: [Cell], patches: [List<Cell>]) -> Bool {
  list.size == patches.count(later => overlaps(cells, later))
    and list.all_distinct(share => share.patch)
    and (every share in list {
      share.patch < patches.size
        and overlaps(cells, patches[share.patch])
        and identical(share.weight, shared_weight(cells, patches[share.patch]))
    })
    and every patch, later in patches {
      if overlaps(cells, later) {
        any share in list { share.patch == patch }
      }
    }
}

// The map gives the patch of each cell that's in one, and has no other cells.
spec fn locates(patch_of: Map<List<Coordinate>, Size>, patches: [List<Cell>]) -> Bool {
  every index: List<Coordinate> {
    (if patch_of.get(index) is some(patch) { patch < patches.size })
      and every patch, cells in patches { has_cell(cells, index) == (patch_of.get(index) == patch) }
  }
}
