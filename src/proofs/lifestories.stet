// Lemmas for lifestories.stet.

part of lifestories

proof fn chains_are_warm(space: Grid, before: [Group], warm: [Cell]) {
  require every index: List<Coordinate> { has_cell(warm, index) == is_warm(space, before, index) }
  claim every a: List<Coordinate> {
    every b: List<Coordinate> { are_joined(warm, a, b) == is_chained(space, before, a, b) }
  }
}

proof fn partition_is_disjoint(current: [List<Cell>], warm: [Cell]) {
  require is_partition(current, warm)
  require every index: List<Coordinate> { occurrences(warm, index) <= 1 }
  claim are_disjoint(current)

  prove every j in 0..current.size {
    every i in 0..j {
      every cell in current[i] { not has_cell(current[j], cell.index) }
    }
  }
}

proof fn overlap_has_weight(earlier: [Cell], later: [Cell]) {
  require all_weigh_something(earlier)
  claim if overlaps(earlier, later) {
    shared_weight(earlier, later) > 0.0
  } else {
    shared_weight(earlier, later) == 0.0
  }

  // By induction, since each cell adds its weight or nothing.
  if earlier.last() is some(last) {
    rest = earlier[..earlier.size - 1]
    overlap_has_weight(rest, later)
    prove overlaps(earlier, later) == (overlaps(rest, later) or has_cell(later, last.index))
    prove identical(
      shared_weight(earlier, later),
      if has_cell(later, last.index) {
        shared_weight(rest, later) + last.weight
      } else {
        shared_weight(rest, later)
      },
    )
  }
}

// The groups are the regions with their names, in some order.
spec fn are_named(groups: [Group], names: [Name], current: [List<Cell>]) -> Bool {
  names.size == current.size
    and (every group in groups {
      any at in 0..names.size {
        group.name == names[at] and identical(group.cells, current[at])
      }
    })
    and every at in 0..names.size {
      any group in groups {
        group.name == names[at] and identical(group.cells, current[at])
      }
    }
}

spec fn names_its_heir(
  earlier: Group,
  before: [Group],
  groups: [Group],
  patches: [List<Cell>],
  changes: [Event],
) -> Bool {
  (if groups.any(later => overlaps(earlier.cells, later.cells)) {
    any heir in groups {
      is_largest_part(heir.cells, earlier, patches) and heir.carries_on(earlier, before, changes)
    }
  })
    and every later in groups {
      if later.name == earlier.name { is_largest_part(later.cells, earlier, patches) }
    }
}

// The region of the group's heir is its largest part among all of the patches.
spec fn leads_to_largest(
  earlier: Group,
  group: Predecessor,
  current: [List<Cell>],
  patches: [List<Cell>],
) -> Bool {
  if group.heir_share() is some(share) {
    share.region < current.size and is_largest_part(current[share.region], earlier, patches)
  }
}

proof fn heir_is_largest_part(earlier: Group, group: Predecessor, patches: [List<Cell>]) {
  require all_weigh_something(earlier.cells),
    are_shares(group.shares, earlier.cells, patches),
    group.has_largest_heir()
  claim leads_to_largest(earlier, group, patches, patches)

  prove every later in patches {
    shared_weight(earlier.cells, later) >= 0.0
      and (overlaps(earlier.cells, later) or shared_weight(earlier.cells, later) == 0.0)
  } by {
    overlap_has_weight(earlier.cells, later)
  }
}

// The predecessor has the earlier group's shares in the regions, and has an heir if any patch has a
// part of it.
spec fn follows(
  earlier: Group,
  group: Predecessor,
  current: [List<Cell>],
  patches: [List<Cell>],
) -> Bool {
  group.name == earlier.name
    and are_shares(group.shares, earlier.cells, current)
    and (every share in group.shares { share.weight > 0.0 })
    and leads_to_largest(earlier, group, current, patches)
    and current.any(cells => overlaps(earlier.cells, cells))
      == patches.any(cells => overlaps(earlier.cells, cells))
}

proof fn selection_follows(
  earlier: Group,
  candidate: Predecessor,
  patches: [List<Cell>],
  group: Predecessor,
  current: [List<Cell>],
) {
  require all_weigh_something(earlier.cells),
    candidate.name == earlier.name,
    candidate.has_largest_heir()
  require are_shares(candidate.shares, earlier.cells, patches)
  require selection.is_carried_over(candidate, patches, group, current)
  claim follows(earlier, group, current, patches)

  heir_is_largest_part(earlier, candidate, patches)
  prove every later in current {
    if overlaps(earlier.cells, later) { shared_weight(earlier.cells, later) > 0.0 }
  } by {
    overlap_has_weight(earlier.cells, later)
  }
}

// A previous group's cell is in a patch exactly when it reaches keep_weight.
proof fn warm_cells_can_stay(space: Grid, before: [Group], at: Int, patches: [List<Cell>]) {
  require 0 <= at < before.size
  require every index: List<Coordinate> {
    patches.sum(patch => occurrences(patch, index)) == Int(is_warm(space, before, index))
  }

  claim patches.any(patch => overlaps(before[at].cells, patch))
    == before[at].cells.any(cell => space.reaches_keep_weight(cell.index))

  prove every cell in before[at].cells {
    patches.any(patch => has_cell(patch, cell.index)) == space.reaches_keep_weight(cell.index)
  } by {
    grid.dense_can_stay(space, cell.index)
    prove is_warm(space, before, cell.index) == space.reaches_keep_weight(cell.index)
  }
}

// A region that doesn't earn a name is an heir, and so has a previous group's.
proof fn light_groups_are_old(
  before: [Group],
  previous: [Predecessor],
  current: [List<Cell>],
  named: naming.Naming,
  groups: [Group],
  naming_weight: F64?,
) {
  require previous.map(group => group.name) == names_of(before),
    are_named(groups, named.names, current)
  require every group in previous { named.continues(group, previous) }
  require every region, cells in current {
    earns_name(cells, naming_weight) or selection.is_heir(previous, region)
  }

  claim every group in groups {
    earns_name(group.cells, naming_weight) or names_of(before).has(group.name)
  }
}

// Carries what naming says about shares and regions over to the groups that a caller gets.
proof fn heir_is_named(
  at: Int,
  before: [Group],
  previous: [Predecessor],
  current: [List<Cell>],
  named: naming.Naming,
  groups: [Group],
  patches: [List<Cell>],
) {
  require 0 <= at < before.size, previous.size == before.size
  require leads_to_largest(before[at], previous[at], current, patches)
  require every k, group in before {
    previous[k].name == group.name and are_shares(previous[k].shares, group.cells, current)
  }

  require named.continues(previous[at], previous), are_named(groups, named.names, current)
  require every region, name in named.names {
    if name == before[at].name {
      previous[at].heir_share() is some(share) and share.region == region
    }
  }

  claim names_its_heir(before[at], before, groups, patches, named.events)
}

proof fn parts_are_regions(earlier: Group, ordered: [Group], current: [List<Cell>]) {
  require ordered.size == current.size
  require every at, group in ordered { identical(group.cells, current[at]) }
  claim ordered.count(later => overlaps(earlier.cells, later.cells))
    == current.count(cells => overlaps(earlier.cells, cells))

  // By induction, since each group counts just when its region does.
  if not ordered.is_empty() {
    parts_are_regions(earlier, ordered[..ordered.size - 1], current[..current.size - 1])
  }
}

proof fn shares_are_parts(
  before: [Group],
  previous: [Predecessor],
  current: [List<Cell>],
  ordered: [Group],
  groups: [Group],
) {
  require previous.size == before.size,
    ordered.size == current.size,
    is_permutation(groups, ordered)
  require every at, group in ordered { identical(group.cells, current[at]) }
  require every k, group in before {
    previous[k].name == group.name and are_shares(previous[k].shares, group.cells, current)
  }

  claim naming.share_counts(previous) == part_counts(before, groups)

  // Without this step the search only just passes, and can fail in a program that imports this.
  prove every k, earlier in before {
    previous[k].shares.size == groups.count(later => overlaps(earlier.cells, later.cells))
  } by {
    // A group has as many parts among the regions as among the groups in their order.
    parts_are_regions(earlier, ordered, current)

    // Sorting the groups by name doesn't change that.
    prove groups.count(later => overlaps(earlier.cells, later.cells))
      == ordered.count(later => overlaps(earlier.cells, later.cells))
  }
}

proof fn shares_are_sources(
  before: [Group],
  previous: [Predecessor],
  current: [List<Cell>],
  names: [Name],
  ordered: [Group],
  groups: [Group],
) {
  require previous.size == before.size,
    names.size == current.size == ordered.size,
    is_permutation(groups, ordered)
  require every at, group in ordered {
    group.name == names[at] and identical(group.cells, current[at])
  }

  require every k, group in before { are_shares(previous[k].shares, group.cells, current) }
  claim is_permutation(
    eventful(naming.source_counts(previous, names)),
    eventful(source_counts(before, groups)),
  )

  prove every region, cells in current {
    naming.source_count(previous, region) == before.count(earlier => overlaps(earlier.cells, cells))
  }

  prove naming.source_counts(previous, names) == source_counts(before, ordered)
}
