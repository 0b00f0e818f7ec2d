// Lemmas for lifestories.stet.

part of lifestories

// Carries what the steps of a checkpoint say, about shares and patches, over to the groups that a
// caller gets. `previous` has the groups of `before`, oldest first, and `unsorted` has those of
// `after` in the patches' order.
proof fn steps_keep_promises(
  before: Tracker,
  after: Tracker,
  previous: [Group],
  predecessors: [Predecessor],
  is_group: [Bool],
  named: Naming,
  unsorted: [Group],
) {
  spec patches = after.patches
  spec groups = after.groups
  spec naming_weight = after.grid.settings.naming_weight

  require are_the_patches(patches, after.grid, before.groups)
  require is_permutation(previous, before.groups), are_in_order_of_age(previous, before.register)
  require are_predecessors(predecessors, previous, patches)
  require selection.are_chosen(is_group, patches, predecessors, naming_weight)
  require named.is_for(is_group),
    named.passes_names_on(predecessors),
    named.counts_parts(predecessors, is_group)
  require are_named(groups, named.names, patches)
  require are_in_patch_order(unsorted, named.names, patches), is_permutation(groups, unsorted)

  claim are_the_groups(groups, patches, after.grid, before.groups)
  claim last_while_warm(before.groups, groups, after.grid)
  claim pass_names_on(before.groups, groups, patches, named.events)
  claim tell_every_change(named.events, before.groups, groups)
  claim is_oldest_first(divisions(named.events), before.register)

  light_groups_are_old(previous, predecessors, patches, is_group, named, groups, naming_weight)
  prove every at, earlier in previous {
    groups.any(later => overlaps(earlier.cells, later.cells))
      == patches.any(patch => overlaps(earlier.cells, patch))
  } by {
    heir_is_a_group(earlier, predecessors[at], patches, named.names, groups)
  }

  prove every at, earlier in before.groups {
    patches.any(patch => overlaps(earlier.cells, patch))
      == earlier.cells.any(cell => after.grid.reaches_keep_weight(cell.index))
  } by {
    warm_cells_can_stay(after.grid, before.groups, at, patches)
  }

  prove every at, earlier in previous {
    names_its_heir(earlier, previous, groups, patches, named.events)
  } by {
    heir_is_largest_part(earlier, predecessors[at], patches)
    heir_is_named(at, previous, predecessors, named, groups, patches)
  }

  shares_are_parts(previous, predecessors, patches, is_group, named.names, unsorted, groups)
  shares_are_sources(previous, predecessors, patches, named.names, unsorted, groups)
  events_keep_order(previous, groups, before.register)
  order_is_ignored(previous, before.groups, groups, patches, named.events)
}

proof fn chains_are_warm(space: Grid, before: [Group], warm: [Cell]) {
  require every index: List<Coordinate> { has_cell(warm, index) == is_warm(space, before, index) }
  claim every a: List<Coordinate> {
    every b: List<Coordinate> { are_joined(warm, a, b) == is_chained(space, before, a, b) }
  }
}

proof fn partition_is_disjoint(patches: [List<Cell>], warm: [Cell]) {
  require is_partition(patches, warm)
  require every index: List<Coordinate> { occurrences(warm, index) <= 1 }
  claim are_disjoint(patches)

  prove every j in 0..patches.size {
    every i in 0..j {
      every cell in patches[i] { not has_cell(patches[j], cell.index) }
    }
  }
}

proof fn overlap_has_weight(earlier: [Cell], later: [Cell]) {
  require all_weigh_something(earlier)
  claim if overlaps(earlier, later) {
    shared_weight(earlier, later) > 0.0
  } else {
    shared_weight(earlier, later) == 0.0
  }

  // By induction, since each cell adds its weight or nothing.
  if earlier.last() is some(last) {
    rest = earlier[..earlier.size - 1]
    overlap_has_weight(rest, later)
    prove overlaps(earlier, later) == (overlaps(rest, later) or has_cell(later, last.index))
    prove identical(
      shared_weight(earlier, later),
      if has_cell(later, last.index) {
        shared_weight(rest, later) + last.weight
      } else {
        shared_weight(rest, later)
      },
    )
  }
}

// The groups are the patches that have names, in some order.
spec fn are_named(groups: [Group], names: [Name?], patches: [List<Cell>]) -> Bool {
  names.size == patches.size
    and (every group in groups {
      any at in 0..names.size {
        names[at] == group.name and identical(group.cells, patches[at])
      }
    })
    and every at in 0..names.size {
      if names[at] is some(name) {
        any group in groups { group.name == name and identical(group.cells, patches[at]) }
      }
    }
}

// The groups are the patches that have names, in the same order.
spec fn are_in_patch_order(groups: [Group], names: [Name?], patches: [List<Cell>]) -> Bool {
  if names.size != patches.size { return false }
  last = names.last() else return groups.is_empty()
  at = names.size - 1
  name = last else return are_in_patch_order(groups, names[..at], patches[..at])
  groups.last() is some(group)
    and group.name == name
    and identical(group.cells, patches[at])
    and are_in_patch_order(groups[..groups.size - 1], names[..at], patches[..at])
}

// Each of the patches' cells is in a group, or else is left over.
spec fn is_divided(patches: [List<Cell>], groups: [Group], leftover: [Cell]) -> Bool {
  (every cell in leftover {
    any patch in patches {
      any same in patch { identical(cell, same) }
    }
  })
    and every index: List<Coordinate> {
      memberships(groups, index) + occurrences(leftover, index)
        == patches.sum(patch => occurrences(patch, index))
    }
}

// Each previous group has a predecessor in the same place, with its shares and its largest as heir.
spec fn are_predecessors(
  predecessors: [Predecessor],
  previous: [Group],
  patches: [List<Cell>],
) -> Bool {
  predecessors.size == previous.size
    and predecessors.map(group => group.name) == names_of(previous)
    and (every group in predecessors { group.has_largest_heir() })
    and every at, group in previous { are_shares(predecessors[at].shares, group.cells, patches) }
}

// The patch of the group's heir is its largest part among all of the patches.
spec fn leads_to_largest(earlier: Group, group: Predecessor, patches: [List<Cell>]) -> Bool {
  if group.heir_share() is some(share) {
    share.patch < patches.size and is_largest_part(patches[share.patch], earlier, patches)
  }
}

proof fn heir_is_largest_part(earlier: Group, group: Predecessor, patches: [List<Cell>]) {
  require all_weigh_something(earlier.cells),
    are_shares(group.shares, earlier.cells, patches),
    group.has_largest_heir()
  claim leads_to_largest(earlier, group, patches)

  prove every later in patches {
    shared_weight(earlier.cells, later) >= 0.0
      and (overlaps(earlier.cells, later) or shared_weight(earlier.cells, later) == 0.0)
  } by {
    overlap_has_weight(earlier.cells, later)
  }
}

// If any patch has a part of the earlier group, then its heir's does, and that's a group.
proof fn heir_is_a_group(
  earlier: Group,
  group: Predecessor,
  patches: [List<Cell>],
  names: [Name?],
  groups: [Group],
) {
  require are_shares(group.shares, earlier.cells, patches), are_named(groups, names, patches)
  require if group.heir_share() is some(share) {
    share.patch < names.size and names[share.patch] is not none
  }

  claim groups.any(later => overlaps(earlier.cells, later.cells))
    == patches.any(patch => overlaps(earlier.cells, patch))
}

// A previous group's cell is in a patch exactly when it reaches keep_weight.
proof fn warm_cells_can_stay(space: Grid, before: [Group], at: Int, patches: [List<Cell>]) {
  require 0 <= at < before.size
  require every index: List<Coordinate> {
    patches.sum(patch => occurrences(patch, index)) == Int(is_warm(space, before, index))
  }

  claim patches.any(patch => overlaps(before[at].cells, patch))
    == before[at].cells.any(cell => space.reaches_keep_weight(cell.index))

  prove every cell in before[at].cells {
    patches.any(patch => has_cell(patch, cell.index)) == space.reaches_keep_weight(cell.index)
  } by {
    grid.dense_can_stay(space, cell.index)
    prove is_warm(space, before, cell.index) == space.reaches_keep_weight(cell.index)
  }
}

// A patch that doesn't earn a name is an heir, and so has a previous group's.
proof fn light_groups_are_old(
  before: [Group],
  previous: [Predecessor],
  patches: [List<Cell>],
  is_group: [Bool],
  named: Naming,
  groups: [Group],
  naming_weight: F64?,
) {
  require previous.map(group => group.name) == names_of(before),
    are_named(groups, named.names, patches)
  require every group in previous { named.continues(group, previous) }
  require selection.are_chosen(is_group, patches, previous, naming_weight)
  require every patch, name in named.names { (name is not none) == is_group[patch] }
  claim every group in groups {
    earns_name(group.cells, naming_weight) or names_of(before).has(group.name)
  }
}

// Carries what naming says about shares and patches over to the groups that a caller gets.
proof fn heir_is_named(
  at: Int,
  before: [Group],
  previous: [Predecessor],
  named: Naming,
  groups: [Group],
  patches: [List<Cell>],
) {
  require 0 <= at < before.size, previous.size == before.size
  require leads_to_largest(before[at], previous[at], patches)
  require every k, group in before {
    previous[k].name == group.name and are_shares(previous[k].shares, group.cells, patches)
  }

  require named.continues(previous[at], previous), are_named(groups, named.names, patches)
  require every patch, name in named.names {
    if name == before[at].name {
      previous[at].heir_share() is some(share) and share.patch == patch
    }
  }

  claim names_its_heir(before[at], before, groups, patches, named.events)
}

// A previous group has a share in a patch that's a group for each group that it overlaps.
proof fn shares_are_counted(
  cells: [Cell],
  shares: [Share],
  is_group: [Bool],
  groups: [Group],
  names: [Name?],
  patches: [List<Cell>],
) {
  require are_in_patch_order(groups, names, patches), names.size == patches.size <= is_group.size
  require every patch, name in names { (name is not none) == is_group[patch] }
  require every patch, later in patches {
    shares.count(share => share.patch == patch) == Int(overlaps(cells, later))
  }

  claim shares.count(share => share.patch < names.size and share.is_in_group(is_group))
    == groups.count(later => overlaps(cells, later.cells))
  decreases names.size

  // By induction, since the last patch adds one to each count or to neither.
  if names.last() is some(last) {
    at = names.size - 1
    rest = groups[..groups.size - Int(last is not none)]
    shares_are_counted(cells, shares, is_group, rest, names[..at], patches[..at])
    prove shares.count(share => share.patch < names.size and share.is_in_group(is_group))
      == shares.count(share => share.patch < at and share.is_in_group(is_group))
        + if is_group[at] { shares.count(share => share.patch == at) } else { 0 }
  }
}

proof fn shares_are_parts(
  before: [Group],
  previous: [Predecessor],
  patches: [List<Cell>],
  is_group: [Bool],
  names: [Name?],
  unsorted: [Group],
  groups: [Group],
) {
  require previous.size == before.size, names.size == patches.size == is_group.size
  require are_in_patch_order(unsorted, names, patches), is_permutation(groups, unsorted)
  require every patch, name in names { (name is not none) == is_group[patch] }
  require every k, group in before {
    previous[k].name == group.name and are_shares(previous[k].shares, group.cells, patches)
  }

  claim naming.share_counts(previous, is_group) == part_counts(before, groups)

  // Without this step the search only just passes, and can fail in a program that imports this.
  prove every k, earlier in before {
    previous[k].shares.count(share => share.is_in_group(is_group))
      == groups.count(later => overlaps(earlier.cells, later.cells))
  } by {
    // That's true of the groups in the patches' order.
    shares_are_counted(earlier.cells, previous[k].shares, is_group, unsorted, names, patches)

    // Sorting them by name doesn't change it.
    prove groups.count(later => overlaps(earlier.cells, later.cells))
      == unsorted.count(later => overlaps(earlier.cells, later.cells))
  }
}

proof fn sources_are_counted(
  before: [Group],
  previous: [Predecessor],
  groups: [Group],
  names: [Name?],
  patches: [List<Cell>],
) {
  require are_in_patch_order(groups, names, patches), names.size == patches.size
  require every patch, cells in patches {
    naming.source_count(previous, patch) == before.count(earlier => overlaps(earlier.cells, cells))
  }

  claim naming.source_counts(previous, names) == source_counts(before, groups)
  decreases names.size

  // By induction, since the last patch adds the same to each list.
  if names.last() is some(last) {
    at = names.size - 1
    rest = groups[..groups.size - Int(last is not none)]
    sources_are_counted(before, previous, rest, names[..at], patches[..at])
  }
}

proof fn shares_are_sources(
  before: [Group],
  previous: [Predecessor],
  patches: [List<Cell>],
  names: [Name?],
  unsorted: [Group],
  groups: [Group],
) {
  require previous.size == before.size, names.size == patches.size
  require are_in_patch_order(unsorted, names, patches), is_permutation(groups, unsorted)
  require every k, group in before { are_shares(previous[k].shares, group.cells, patches) }
  claim is_permutation(
    eventful(naming.source_counts(previous, names)),
    eventful(source_counts(before, groups)),
  )

  sources_are_counted(before, previous, unsorted, names, patches)
}

spec fn are_in_order_of_age(groups: [Group], register: Register) -> Bool {
  every j in 0..groups.size {
    every i in 0..j { not register.gave_earlier(groups[j].name, groups[i].name) }
  }
}

proof fn events_keep_order(by_age: [Group], groups: [Group], register: Register) {
  require are_in_order_of_age(by_age, register)
  claim is_oldest_first(eventful(part_counts(by_age, groups)), register)
}

// What's true of the previous groups in order of age is true of them in order of name.
proof fn order_is_ignored(
  by_age: [Group],
  before: [Group],
  groups: [Group],
  patches: [List<Cell>],
  changes: [Event],
) {
  require is_permutation(by_age, before), pass_names_on(by_age, groups, patches, changes)
  claim pass_names_on(before, groups, patches, changes)
  claim every name: Name { names_of(by_age).has(name) == names_of(before).has(name) }
  claim is_permutation(eventful(part_counts(by_age, groups)), eventful(part_counts(before, groups)))
  claim source_counts(by_age, groups) == source_counts(before, groups)
}
