// The steps of Tracker.checkpoint that work on Groups, in the order that it takes them.

part of lifestories

// Connects the cells that are warm, which depends on the previous groups.
fn find_patches(space: Grid, previous: [Group]) -> List<List<Cell>> {
  proved require space.has_no_empty_cell()
  claim are_the_patches(result, space, previous) and are_disjoint(result)
  claim every patch in result { all_weigh_something(patch) }

  // Without a keep_weight, it makes no difference which cells were in a group.
  grouped = if space.settings.keep_weight is none {
    Set<List<Coordinate>>()
  } else {
    indexes_in(previous)
  }

  warm = space.warm_cells(grouped)
  proof chains_are_warm(space, previous, warm)
  patches = connect(warm)
  proof partition_is_disjoint(patches, warm)
  patches
}

fn indexes_in(groups: [Group]) -> Set<List<Coordinate>> {
  claim every index: List<Coordinate> {
    result.has(index) == groups.any(group => has_cell(group.cells, index))
  }

  var indexes = Set<List<Coordinate>>()
  for group in groups {
    spec before = indexes
    for at, cell in group.cells {
      invariant every index: List<Coordinate> {
        indexes.has(index) == (before.has(index) or has_cell(group.cells[..at], index))
      }

      indexes.add(cell.index)
    }
  }

  indexes
}

// Events are listed in this order, and the older group wins a tie.
fn oldest_first(take groups: List<Group>, register: Register) -> List<Group> {
  proved require every name in names_of(groups) { register.has_given(name) }
  claim is_permutation(result, old groups) and are_in_order_of_age(result, register)
  claim every name: Name {
    names_of(result).count_of(name) == names_of(old groups).count_of(name)
  }

  groups.sort_by(group => register.seniority(group.name))
  groups
}

// Works out the weight that each previous group shares with each patch, and so its heir. That's the
// weight of the points that both hold, so it's measured by the cells' previous weights. Those have
// all faded by the same factor since, which doesn't change how they compare.
fn find_predecessors(previous: [Group], patches: [List<Cell>]) -> List<Predecessor> {
  proved require are_disjoint(patches)
  proved require every group in previous { all_weigh_something(group.cells) }
  claim are_predecessors(result, previous, patches)
  claim every group in result {
    every share in group.shares { share.patch < patches.size and share.weight > 0.0 }
  }

  prove every group in previous {
    every later in patches {
      if overlaps(group.cells, later) { shared_weight(group.cells, later) > 0.0 }
    }
  } by {
    overlap_has_weight(group.cells, later)
  }

  atlas = Atlas.of(patches)
  previous.map(group => Predecessor.new(group.name, atlas.shares(group.cells)))
}

// `groups` has the lowest name first, and `leftover` has the cells of the patches that aren't
// groups. The proofs also need the groups as they were before they were sorted.
type Grouping { groups: List<Group>, leftover: List<Cell>, unsorted: ProofOnly<List<Group>> }

// Makes a group of each patch that has a name.
fn make_groups(take patches: List<List<Cell>>, names: [Name?]) -> Grouping {
  require names.size == patches.size
  claim are_named(result.groups, names, old patches)
    and events.is_ascending(names_of(result.groups))
  claim every name: Name {
    names_of(result.groups).count_of(name) == names.count_of(name)
  }

  claim is_divided(old patches, result.groups, result.leftover)
  claim if names.all(name => name is not none) { result.leftover.is_empty() }
  claim are_in_patch_order(result.unsorted, names, old patches)
  claim is_permutation(result.groups, result.unsorted)

  var groups = List<Group>(), leftover = List<Cell>()
  for at, cells in take patches {
    invariant are_in_patch_order(groups, names[..at], (old patches)[..at])
    invariant is_divided((old patches)[..at], groups, leftover)

    if names[at] is some(name) {
      groups.push(Group { name, cells })
    } else {
      leftover.append(cells)
    }
  }

  spec before = groups
  groups.sort_by(group => group.name)
  Grouping { groups, leftover, unsorted: proof_only(before) }
}
