// Decides which patches of warm cells are groups.

import ./grid { Cell, total_weight }
import ./heirs { Predecessor }
import ./weights { is_nearly_at_least, reaches }

// Says of each patch whether it's a group. It is if it's heavy enough to earn a name, or if it
// keeps a previous group's.
pub fn choose(patches: [List<Cell>], previous: [Predecessor], naming_weight: F64?) -> List<Bool> {
  proved require every group in previous {
    every share in group.shares { share.patch < patches.size }
  }

  claim are_chosen(result, patches, previous, naming_weight)

  least = naming_weight else return List.filled(patches.size, true)
  var is_group = patches.map(patch => reaches(total_weight(patch), least))
  for done, group in previous {
    invariant are_chosen(is_group, patches, previous[..done], naming_weight)

    if group.heir is some(heir) { is_group[group.shares[heir].patch] = true }
  }

  is_group
}

// Claims are written in terms of these definitions, which are never compiled.

// The cells together reach naming_weight, or there isn't one.
pub spec fn earns_name(cells: [Cell], naming_weight: F64?) -> Bool {
  if naming_weight is some(least) { is_nearly_at_least(cells.sum(cell => cell.weight), least) }
}

pub spec fn is_heir(previous: [Predecessor], patch: Int) -> Bool {
  any group in previous { group.heir_share() is some(share) and share.patch == patch }
}

pub spec fn are_chosen(
  is_group: [Bool],
  patches: [List<Cell>],
  previous: [Predecessor],
  naming_weight: F64?,
) -> Bool {
  is_group.size == patches.size and every at, patch in patches {
    is_group[at] == (earns_name(patch, naming_weight) or is_heir(previous, at))
  }
}
