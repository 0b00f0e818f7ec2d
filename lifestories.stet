// Follows dense groups of any shape in a drifting stream of points, and reports when each appears,
// splits, merges or fades away.
//
// Make a Tracker, `add` points as they arrive, and call `checkpoint` whenever you want a report.

pub module

// Every index and size has to be proved in range, here and in src/.
must only panic explicitly

part src/steps, src/proofs/lifestories

import ./src/events { Counted, divisions, eventful, unions }
import ./src/grid { Grid, has_cell, occurrences }
import ./src/heirs { Predecessor }
import ./src/naming { Naming }
import ./src/patches { Chain, are_joined, connect, is_partition }
import ./src/register { Register }
import ./src/selection { earns_name }
import ./src/sharing { Atlas, Share, are_disjoint, are_shares, overlaps, shared_weight }
import ./src/weights { is_nearly_at_least }

pub type Settings = grid.Settings
pub type Point = grid.Point
pub type Coordinate = grid.Coordinate
pub type Cell = grid.Cell
pub type Name = events.Name
pub type Event = events.Event

pub type BadSettings = grid.BadSettings
pub type BadPoint = grid.BadPoint
pub type OutOfOrder = grid.OutOfOrder
pub type BadName = register.BadName
pub type Mismatch = events.Mismatch

// Warm cells that are connected, in order of their indexes.
pub data Group { name: Name, cells: List<Cell> }

pub fn Group.weight(self) -> F64 { grid.total_weight(@cells) }

pub data Report {
  // The current groups, lowest name first.
  groups: List<Group>,
  // What has happened since the previous checkpoint, in the order to apply it.
  events: List<Event>,
  // The cells that reach dense_weight but are in no group, in order of their indexes.
  strays: List<Cell> = [],
}

// `groups` are those of the latest checkpoint. So are `patches`, which only claims can read.
pub type Tracker {
  grid: Grid,
  pub readonly groups: List<Group>,
  patches: ProofOnly<List<List<Cell>>> = proof_only([]),
  register: Register,
}
  // No two groups have the same name, and none has a name that's still to be given out.
  claim every name: Name {
    names_of(@groups).count_of(name) <= Int(@register.has_given(name))
  }
  claim every group in @groups { all_weigh_something(group.cells) }

pub fn Tracker.new(take settings: Settings) -> Tracker fails BadSettings {
  // Valid settings are accepted, and kept as they are.
  claim succeeds == grid.are_valid(old settings)
  claim if succeeds {
    result.grid.is_fresh(old settings) and result.groups.is_empty()
  }

  claim if succeeds {
    result.register.next == 1 and every name: Name { not result.has_retired(name) }
  }

  Tracker { grid: Grid.new(settings), groups: [], register: Register.new() }
}

// Points can come in any order. One that's late counts with the weight that it has left, and one
// that's dated after a checkpoint waits for a later one.
pub fn Tracker.add(edit self, point: Point) fails BadPoint {
  // A point is only refused if it has no cell. Otherwise it waits there with its own time.
  claim succeeds == @grid.can_place(point.position)
  claim if fails { identical(self, old self) } else { @grid.has_queued(point, old @grid) }
  claim identical(@groups, old @groups) and identical(@register, old @register)

  @grid.add(point)
}

// The next new group gets this name, and later ones count up from it. No name is given out twice,
// so one that this tracker has used is refused here, and is passed over if counting reaches it.
pub fn Tracker.set_next_name(edit self, name: Name) fails BadName {
  // A number is only refused if it's out of range, or is a current or a retired name.
  claim succeeds
    == (1 <= name <= 1_000_000_000_000_000
      and not names_of(old @groups).has(name)
      and not (old self).has_retired(name))
  claim if fails { identical(self, old self) } else { @register.next == name }

  // Nothing else changes.
  claim identical(self, Tracker { ..old self, register: @register })
  claim @register.has_history_of(old @register)

  @register.set_next(name)
}

// Finds the groups as they are at `now`, and compares them with the previous checkpoint's.
pub fn Tracker.checkpoint(edit self, now: Moment) -> Report fails OutOfOrder {
  // A checkpoint is only refused if it's before the previous one, and then nothing changes.
  claim fails == (old @grid.time is some(latest) and now < latest)
  claim if fails { identical(self, old self) }
  claim if succeeds { @grid.time == now and identical(result.groups, @groups) }
  claim terminates

  // A point is taken up by the first checkpoint that isn't before its time.
  claim if succeeds { @grid.has_taken_due(now, old @grid) }

  // Warm cells that touch form patches, some of those are groups, and other dense cells are strays.
  claim if succeeds { are_the_patches(@patches, @grid, old @groups) }
  claim if succeeds { are_the_groups(result.groups, @patches, @grid, old @groups) }
  claim if succeeds { result.accounts_for_cells(@grid, old @groups) }

  // A group lasts while any of its cells reaches keep_weight, and its largest part keeps its name.
  claim if succeeds { last_while_warm(old @groups, result.groups, @grid) }
  claim if succeeds {
    pass_names_on(old @groups, result.groups, @patches, result.events)
  }

  // Every change has its event, and applying those to the previous list gives the current one.
  claim if succeeds { tell_every_change(result.events, old @groups, result.groups) }
  claim if succeeds { is_oldest_first(divisions(result.events), old @register) }
  claim if succeeds {
    apply_events(names_of(old @groups), result.events) == names_of(result.groups)
  }

  // A retired name never returns, and new names go on from where counting had got to.
  claim @keeps_names_retired(old self) and @register.has_counted_from(old @register)
  claim if succeeds { @records_names_in(result.events, old self) }

  // Bring the weights up to date, and find the patches.
  @grid.advance(now)
  patches = find_patches(@grid, @groups)
  @patches = proof_only(patches)

  // Compare those with the previous groups, to decide which are groups and what they're called.
  previous = oldest_first(replace(edit @groups, []), @register)
  predecessors = find_predecessors(previous, patches)
  is_group = selection.choose(patches, predecessors, @grid.settings.naming_weight)
  named = naming.name_groups(predecessors, is_group, edit @register)
  Grouping { groups, leftover, unsorted } = make_groups(patches, named.names)
  @groups = groups

  proof {
    steps_keep_promises(old self, self, previous, predecessors, is_group, named, unsorted)
    events.same_names_same_story(names_of(old @groups), names_of(previous), named.events)
    events.apply_gives(names_of(old @groups), named.events, names_of(@groups))
  }

  Report { groups: @groups, events: named.events, strays: @grid.dense_among(leftover) }
}

// Given the names of one report's groups and the next report's events, this returns the names of
// the next report's groups.
pub fn apply_events(names: [Name], changes: [Event]) -> List<Name> fails Mismatch {
  events.apply(names, changes)
}

// Claims are written in terms of these definitions, which are never compiled.

pub spec fn names_of(groups: [Group]) -> [Name] { groups.map(group => group.name) }

// Whether a name has been given out, and no group has it.
pub spec fn Tracker.has_retired(self, name: Name) -> Bool {
  @register.has_given(name) and not names_of(@groups).has(name)
}

// These are the promises of `checkpoint`, in the same order.

// Every warm cell is in exactly one of the patches, and no other cell is in any.
spec fn are_the_patches(patches: [List<Cell>], space: Grid, previous: [Group]) -> Bool {
  (every patch in patches { is_patch(patch, space, previous) }) and every index: List<Coordinate> {
    patches.sum(patch => occurrences(patch, index)) == Int(is_warm(space, previous, index))
  }
}

// Every group is one of the patches, and every patch that reaches naming_weight is a group. A group
// whose name wasn't in the previous list reaches naming_weight.
spec fn are_the_groups(
  groups: [Group],
  patches: [List<Cell>],
  space: Grid,
  previous: [Group],
) -> Bool {
  least = space.settings.naming_weight
  (every group in groups {
    has_patch(patches, group.cells) and is_patch(group.cells, space, previous)
  })
    and (every patch in patches {
      if earns_name(patch, least) {
        any group in groups { identical(group.cells, patch) }
      }
    })
    and every group in groups {
      earns_name(group.cells, least) or names_of(previous).has(group.name)
    }
}

// A cell that reaches dense_weight is in exactly one group or is a stray, and never both. Any other
// cell isn't a stray, and is in one group at most, and only if it's warm. With no naming_weight,
// every warm cell is in exactly one group, and there are no strays.
spec fn Report.accounts_for_cells(self, space: Grid, previous: [Group]) -> Bool {
  (every index: List<Coordinate> {
    if space.reaches_dense_weight(index) {
      memberships(@groups, index) + occurrences(@strays, index) == 1
    } else {
      occurrences(@strays, index) == 0
        and memberships(@groups, index) <= Int(is_warm(space, previous, index))
    }
  })
    and (every cell in @strays { cell.weight == space.weight_of(cell.index) })
    and if space.settings.naming_weight is none {
      @strays.is_empty() and every index: List<Coordinate> {
        memberships(@groups, index) == Int(is_warm(space, previous, index))
      }
    }
}

// A previous group has a part left exactly when any of its cells reaches keep_weight.
spec fn last_while_warm(previous: [Group], current: [Group], space: Grid) -> Bool {
  every earlier in previous {
    current.any(later => overlaps(earlier.cells, later.cells))
      == earlier.cells.any(cell => space.reaches_keep_weight(cell.index))
  }
}

spec fn pass_names_on(
  previous: [Group],
  current: [Group],
  patches: [List<Cell>],
  changes: [Event],
) -> Bool {
  every earlier in previous { names_its_heir(earlier, previous, current, patches, changes) }
}

// If a previous group has a part left, the patch that shares the most weight with it is a group,
// and has its name. It only loses that in a reported merger, to a previous group that shares at
// least as much. Both of these comparisons allow for a billionth.
//
// Its name never goes to a part that's lighter than another by more than a billionth, even if that
// other isn't a group, or to a group that shares nothing.
spec fn names_its_heir(
  earlier: Group,
  previous: [Group],
  current: [Group],
  patches: [List<Cell>],
  changes: [Event],
) -> Bool {
  (if current.any(later => overlaps(earlier.cells, later.cells)) {
    any heir in current {
      is_largest_part(heir.cells, earlier, patches) and heir.carries_on(earlier, previous, changes)
    }
  })
    and every later in current {
      if later.name == earlier.name { is_largest_part(later.cells, earlier, patches) }
    }
}

// A previous group ends exactly when it has no part left, and splits when it has several. A current
// one is born exactly when it overlaps no previous one, and is a merger when it overlaps several.
spec fn tell_every_change(changes: [Event], previous: [Group], current: [Group]) -> Bool {
  is_permutation(divisions(changes), eventful(part_counts(previous, current)))
    and is_permutation(unions(changes), eventful(source_counts(previous, current)))
}

// The groups are listed in the order that they were named.
spec fn is_oldest_first(groups: [Counted], register: Register) -> Bool {
  every j in 0..groups.size {
    every i in 0..j { not register.gave_earlier(groups[j].name, groups[i].name) }
  }
}

spec fn Tracker.keeps_names_retired(self, before: Tracker) -> Bool {
  every name: Name {
    if before.has_retired(name) { @has_retired(name) }
  }
}

// A name is retired when an event says so, and no event brings back one that was retired. Nor does
// a name return later in the same report, since each new one is given out just once.
spec fn Tracker.records_names_in(self, changes: [Event], before: Tracker) -> Bool {
  (every event in changes {
    every name: Name {
      (if event.retires(name) { @has_retired(name) })
        and (if event.introduces(name) { not before.has_retired(name) })
    }
  })
    and every name: Name {
      changes.count(event => event.introduces(name))
        == Int(@register.has_given_since(before.register, name))
    }
}

// These are the terms that the promises use.

spec fn all_weigh_something(cells: [Cell]) -> Bool {
  every cell in cells { cell.weight > 0.0 }
}

// How many times a cell is listed in the groups.
spec fn memberships(groups: [Group], index: List<Coordinate>) -> Int {
  groups.sum(group => occurrences(group.cells, index))
}

spec fn has_patch(patches: [List<Cell>], cells: [Cell]) -> Bool {
  any patch in patches { identical(patch, cells) }
}

// There are some cells, which have the weights that the grid has worked out. Each is there with
// just those that a warm chain joins it to.
spec fn is_patch(cells: [Cell], space: Grid, previous: [Group]) -> Bool {
  cells.size > 0 and every cell in cells {
    cell.weight == space.weight_of(cell.index) and every index: List<Coordinate> {
      has_cell(cells, index) == is_chained(space, previous, cell.index, index)
    }
  }
}

// Of all the patches, this one shares the most weight with the earlier group, or ties for that.
spec fn is_largest_part(cells: [Cell], earlier: Group, patches: [List<Cell>]) -> Bool {
  overlaps(earlier.cells, cells) and every other in patches {
    is_nearly_at_least(shared_weight(earlier.cells, cells), shared_weight(earlier.cells, other))
  }
}

// The group has the earlier one's name, or that of a rival which has absorbed it and brought at
// least as much weight, to within a billionth.
spec fn Group.carries_on(self, earlier: Group, previous: [Group], changes: [Event]) -> Bool {
  @name == earlier.name or any rival in previous {
    @name == rival.name
      and events.goes_on_as(changes, earlier.name, rival.name)
      and is_nearly_at_least(
        shared_weight(rival.cells, @cells),
        shared_weight(earlier.cells, @cells),
      )
  }
}

// How many of the current groups each previous one overlaps.
spec fn part_counts(previous: [Group], current: [Group]) -> [Counted] {
  previous.map(earlier => Counted {
    name: earlier.name,
    count: current.count(later => overlaps(earlier.cells, later.cells)),
  })
}

// How many of the previous groups each current one overlaps.
spec fn source_counts(previous: [Group], current: [Group]) -> [Counted] {
  current.map(later => Counted {
    name: later.name,
    count: previous.count(earlier => overlaps(earlier.cells, later.cells)),
  })
}

// A cell is warm if it reaches dense_weight, or was in a previous group and reaches keep_weight.
spec fn is_warm(space: Grid, previous: [Group], index: List<Coordinate>) -> Bool {
  space.is_warm(index, previous.any(group => has_cell(group.cells, index)))
}

// Whether a chain of warm cells, each touching the next, leads from `a` to `b`.
spec fn is_chained(
  space: Grid,
  previous: [Group],
  a: List<Coordinate>,
  b: List<Coordinate>,
) -> Bool {
  opaque
  any chain: Chain {
    chain.leads(a, b) and every index in chain.indexes { is_warm(space, previous, index) }
  }
}
