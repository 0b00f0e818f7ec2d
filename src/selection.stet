// Decides which patches of warm cells are groups.

part proofs/selection

import ./grid { Cell, Coordinate, occurrences, total_weight }
import ./naming { Predecessor, Share, are_moved }
import ./sharing { are_shares, overlaps, shared_weight }
import ./weights { is_nearly_at_least, reaches }

// `regions` are the patches that are groups, and `previous` has just the shares in those.
// `leftover` has the cells of the other patches.
pub data Selection { regions: List<List<Cell>>, previous: List<Predecessor>, leftover: List<Cell> }

// `previous` has the previous groups' shares in all of the patches.
pub fn select(
  take patches: List<List<Cell>>,
  take previous: List<Predecessor>,
  naming_weight: F64?,
) -> Selection {
  proved require every group in previous {
    every share in group.shares { share.region < patches.size }
  }

  claim result.is_from(old patches, naming_weight)
  claim result.previous.size == (old previous).size
  claim every at, group in old previous {
    is_carried_over(group, old patches, result.previous[at], result.regions)
  }

  least = naming_weight else return Selection { regions: patches, previous, leftover: [] }
  is_group = choose(patches, previous, least)
  var regions = List<List<Cell>>(), places = List<Size?>(), leftover = List<Cell>()
  for at, patch in take patches {
    invariant is_divided((old patches)[..at], regions, leftover)
    invariant are_placed((old patches)[..at], places, regions)
    invariant every done in 0..at { (places[done] is not none) == is_group[done] }

    if is_group[at] {
      places.push(regions.size)
      regions.push(patch)
    } else {
      places.push(none)
      leftover.append(patch)
    }
  }

  moved = previous.map(group => group.renumbered(places))
  prove every at, group in previous { is_carried_over(group, old patches, moved[at], regions) } by {
    moving_carries_over(group, old patches, moved[at], regions, places)
  }

  proof heirs_are_moved(previous, moved, places)
  Selection { regions, previous: moved, leftover }
}

// A patch is a group if it's heavy enough to earn a name, or if it keeps a previous group's.
fn choose(patches: [List<Cell>], previous: [Predecessor], naming_weight: F64) -> List<Bool> {
  proved require every group in previous {
    every share in group.shares { share.region < patches.size }
  }

  claim result.size == patches.size
  claim every at, patch in patches {
    result[at] == (earns_name(patch, naming_weight) or is_heir(previous, at))
  }

  var is_group = patches.map(patch => reaches(total_weight(patch), naming_weight))
  for done, group in previous {
    invariant is_group.size == patches.size
    invariant every at, patch in patches {
      is_group[at] == (earns_name(patch, naming_weight) or is_heir(previous[..done], at))
    }

    if group.heir is some(heir) { is_group[group.shares[heir].region] = true }
  }

  is_group
}

// Claims are written in terms of these definitions, which are never compiled.

// The cells together reach naming_weight, or there isn't one.
pub spec fn earns_name(cells: [Cell], naming_weight: F64?) -> Bool {
  if naming_weight is some(least) { is_nearly_at_least(cells.sum(cell => cell.weight), least) }
}

pub spec fn is_heir(previous: [Predecessor], region: Int) -> Bool {
  any group in previous { group.heir_share() is some(share) and share.region == region }
}

pub spec fn has_patch(patches: [List<Cell>], cells: [Cell]) -> Bool {
  any patch in patches { identical(patch, cells) }
}

// The regions are the patches that earn a name, and any that are heirs.
pub spec fn Selection.is_from(self, patches: [List<Cell>], naming_weight: F64?) -> Bool {
  is_divided(patches, @regions, @leftover)
    and (if naming_weight is none { @leftover.is_empty() })
    and (every patch in patches {
      if earns_name(patch, naming_weight) { has_patch(@regions, patch) }
    })
    and every region, cells in @regions {
      earns_name(cells, naming_weight) or is_heir(@previous, region)
    }
}

// Each patch is one of the regions, or else its cells are left over.
pub spec fn is_divided(patches: [List<Cell>], regions: [List<Cell>], leftover: [Cell]) -> Bool {
  (every region in regions { has_patch(patches, region) })
    and (every cell in leftover {
      any patch in patches {
        any same in patch { identical(cell, same) }
      }
    })
    and every index: List<Coordinate> {
      regions.sum(region => occurrences(region, index)) + occurrences(leftover, index)
        == patches.sum(patch => occurrences(patch, index))
    }
}

// `after` says of the regions what `before` says of the patches, and its heir has the same cells.
pub spec fn is_carried_over(
  before: Predecessor,
  patches: [List<Cell>],
  after: Predecessor,
  regions: [List<Cell>],
) -> Bool {
  after.name == before.name
    and (every cells: List<Cell> {
      if are_shares(before.shares, cells, patches) { are_shares(after.shares, cells, regions) }
    })
    and if before.heir_share() is some(was) {
      after.heir_share() is some(share)
        and share.region < regions.size
        and was.region < patches.size
        and identical(regions[share.region], patches[was.region])
    } else {
      after.heir_share() is none
    }
}
