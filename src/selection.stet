// Decides which patches of warm cells are groups.

import ./grid { Cell, total_weight }
import ./naming { Predecessor }
import ./weights { reaches }

// `regions` are the patches that are groups, and `previous` has just the shares in those.
// `leftover` has the cells of the other patches.
pub data Selection { regions: List<List<Cell>>, previous: List<Predecessor>, leftover: List<Cell> }

// `previous` has the previous groups' shares in all of the patches.
pub fn select(
  take patches: List<List<Cell>>,
  take previous: List<Predecessor>,
  naming_weight: F64?,
) -> Selection {
  least = naming_weight else return Selection { regions: patches, previous, leftover: [] }
  is_group = choose(patches, previous, least)
  var regions = List<List<Cell>>(), places = List<Size?>(), leftover = List<Cell>()
  for at, patch in take patches {
    if is_group[at] {
      places.push(regions.size)
      regions.push(patch)
    } else {
      places.push(none)
      leftover.append(patch)
    }
  }

  Selection { regions, previous: previous.map(group => group.renumbered(places)), leftover }
}

// A patch is a group if it's heavy enough to earn a name, or if it keeps a previous group's.
fn choose(patches: [List<Cell>], previous: [Predecessor], naming_weight: F64) -> List<Bool> {
  var is_group = patches.map(patch => reaches(total_weight(patch), naming_weight))
  for group in previous {
    if group.heir is some(heir) { is_group[group.shares[heir].region] = true }
  }

  is_group
}
