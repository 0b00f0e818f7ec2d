// Follows dense groups of any shape in a drifting stream of points, and reports when each appears,
// splits, merges or fades away.
//
// Make a Tracker, `add` points as they arrive, and call `checkpoint` whenever you want a report.

pub module

// Every index and size has to be proved in range, here and in src/.
must only panic explicitly

part src/proofs/lifestories

import ./src/events { Counted, divisions, eventful, unions }
import ./src/grid { Grid, has_cell, occurrences }
import ./src/heirs { Predecessor }
import ./src/naming
import ./src/patches { Chain, are_joined, connect, is_partition }
import ./src/register { Register }
import ./src/selection { earns_name }
import ./src/sharing { Atlas, Share, are_disjoint, are_shares, overlaps, shared_weight }
import ./src/weights { is_nearly_at_least }

pub type Settings = grid.Settings
pub type Point = grid.Point
pub type Coordinate = grid.Coordinate
pub type Cell = grid.Cell
pub type Name = events.Name
pub type Event = events.Event

pub type BadSettings = grid.BadSettings
pub type BadPoint = grid.BadPoint
pub type OutOfOrder = grid.OutOfOrder
pub type BadName = register.BadName
pub type Mismatch = events.Mismatch

// Warm cells that are connected, in order of their indexes.
pub data Group { name: Name, cells: List<Cell> }

pub fn Group.weight(self) -> F64 { grid.total_weight(@cells) }

pub data Report {
  // The current groups, lowest name first.
  groups: List<Group>,
  // What has happened since the previous checkpoint, in the order to apply it.
  events: List<Event>,
  // The cells that reach dense_weight but are in no group, in order of their indexes.
  strays: List<Cell> = [],
}

// `groups` are those of the latest checkpoint. So are `patches`, which only claims can read.
pub type Tracker {
  grid: Grid,
  pub readonly groups: List<Group>,
  patches: ProofOnly<List<List<Cell>>> = proof_only([]),
  register: Register,
}
  // No two groups have the same name, and none has a name that's still to be given out.
  claim every name: Name {
    names_of(@groups).count_of(name) <= Int(@register.has_given(name))
  }
  claim every group in @groups { all_weigh_something(group.cells) }

pub fn Tracker.new(take settings: Settings) -> Tracker fails BadSettings {
  // Valid settings are accepted, and kept as they are.
  claim succeeds == grid.are_valid(old settings)
  claim if succeeds {
    result.grid.is_fresh(old settings) and result.groups.is_empty()
  }

  claim if succeeds {
    result.register.next == 1 and every name: Name { not result.has_retired(name) }
  }

  Tracker { grid: Grid.new(settings), groups: [], register: Register.new() }
}

// Points can come in any order. One that's late counts with the weight that it has left, and one
// that's dated after a checkpoint waits for a later one.
pub fn Tracker.add(edit self, point: Point) fails BadPoint {
  // A point is only refused if it has no cell. Otherwise it waits there with its own time.
  claim succeeds == @grid.can_place(point.position)
  claim if fails { identical(self, old self) } else { @grid.has_queued(point, old @grid) }
  claim identical(@groups, old @groups) and identical(@register, old @register)

  @grid.add(point)
}

// The next new group gets this name, and later ones count up from it. No name is given out twice,
// so one that this tracker has used is refused here, and is passed over if counting reaches it.
pub fn Tracker.set_next_name(edit self, name: Name) fails BadName {
  // A number is only refused if it's out of range, or is a current or a retired name.
  claim succeeds
    == (1 <= name <= 1_000_000_000_000_000
      and not names_of(old @groups).has(name)
      and not (old self).has_retired(name))
  claim if fails { identical(self, old self) } else { @register.next == name }

  // Nothing else changes.
  claim identical(self, Tracker { ..old self, register: @register })
  claim @register.has_history_of(old @register)

  @register.set_next(name)
}

// Finds the groups as they are at `now`, and compares them with the previous checkpoint's.
pub fn Tracker.checkpoint(edit self, now: Moment) -> Report fails OutOfOrder {
  // A checkpoint is only refused if it's before the previous one, and then nothing changes.
  claim fails == (old @grid.time is some(previous) and now < previous)
  claim if fails { identical(self, old self) }
  claim if succeeds { @grid.time == now and identical(result.groups, @groups) }
  claim terminates

  // A point is taken up by the first checkpoint that isn't before its time.
  claim if succeeds { @grid.has_taken_due(now, old @grid) }

  // Every warm cell is in exactly one patch, and no other cell is in any.
  claim if succeeds {
    every index: List<Coordinate> {
      @patches.sum(patch => occurrences(patch, index)) == Int(is_warm(@grid, old @groups, index))
    }
  }

  claim if succeeds {
    every patch in @patches { is_patch(patch, @grid, old @groups) }
  }

  // Every group is one of the patches, and every patch that reaches naming_weight is a group.
  claim if succeeds {
    every group in result.groups {
      has_patch(@patches, group.cells) and is_patch(group.cells, @grid, old @groups)
    }
  }

  claim if succeeds {
    every patch in @patches {
      if earns_name(patch, @grid.settings.naming_weight) {
        any group in result.groups { identical(group.cells, patch) }
      }
    }
  }

  // A group whose name wasn't in the previous list reaches naming_weight.
  claim if succeeds {
    every group in result.groups {
      earns_name(group.cells, @grid.settings.naming_weight) or names_of(old @groups).has(group.name)
    }
  }

  // A cell that reaches dense_weight is in exactly one group or is a stray, and never both. Any
  // other cell isn't a stray, and is in one group at most, and only if it's warm.
  claim if succeeds {
    every index: List<Coordinate> {
      if @grid.reaches_dense_weight(index) {
        memberships(result.groups, index) + occurrences(result.strays, index) == 1
      } else {
        occurrences(result.strays, index) == 0
          and memberships(result.groups, index) <= Int(is_warm(@grid, old @groups, index))
      }
    }
  }

  claim if succeeds {
    every cell in result.strays { cell.weight == @grid.weight_of(cell.index) }
  }

  // With no naming_weight, every warm cell is in exactly one group, and there are no strays.
  claim if succeeds and @grid.settings.naming_weight is none {
    result.strays.is_empty() and every index: List<Coordinate> {
      memberships(result.groups, index) == Int(is_warm(@grid, old @groups, index))
    }
  }

  // A previous group has a part left exactly when any of its cells reaches keep_weight.
  claim if succeeds {
    every earlier in old @groups {
      result.groups.any(later => overlaps(earlier.cells, later.cells))
        == earlier.cells.any(cell => @grid.reaches_keep_weight(cell.index))
    }
  }

  // Then the patch that shares the most weight with it is a group, and has its name. It only loses
  // that in a reported merger, to a previous group that shares at least as much. Both of these
  // comparisons allow for a billionth.
  claim if succeeds {
    every earlier in old @groups {
      if result.groups.any(later => overlaps(earlier.cells, later.cells)) {
        any heir in result.groups {
          is_largest_part(heir.cells, earlier, @patches)
            and heir.carries_on(earlier, old @groups, result.events)
        }
      }
    }
  }

  // A previous group's name never goes to a part that's lighter than another by more than a
  // billionth, even if that other isn't a group, or to a group that shares nothing.
  claim if succeeds {
    every earlier in old @groups {
      every later in result.groups {
        if later.name == earlier.name { is_largest_part(later.cells, earlier, @patches) }
      }
    }
  }

  // A previous group ends exactly when it has no part left, and splits when it has several. A
  // current one is born exactly when it overlaps no previous one, and is a merger when it overlaps
  // several.
  claim if succeeds {
    is_permutation(divisions(result.events), eventful(part_counts(old @groups, result.groups)))
      and is_permutation(unions(result.events), eventful(source_counts(old @groups, result.groups)))
  }

  // Endings and splits are listed in the order that their groups were named.
  claim if succeeds { is_oldest_first(divisions(result.events), old @register) }

  // Applying the events to the previous list of groups gives exactly the current list.
  claim if succeeds {
    apply_events(names_of(old @groups), result.events) == names_of(result.groups)
  }

  // A name is retired when an event says so, and never returns in a group or an event.
  claim every name: Name {
    if (old self).has_retired(name) { @has_retired(name) }
  }

  claim if succeeds {
    every event in result.events {
      every name: Name {
        (if event.retires(name) { @has_retired(name) })
          and (if event.introduces(name) { not (old self).has_retired(name) })
      }
    }
  }

  // Nor does it return later in the same report, since each new name is given out just once.
  claim if succeeds {
    every name: Name {
      result.events.count(event => event.introduces(name))
        == Int(@register.has_given_since(old @register, name))
    }
  }

  // The new names go on from where counting had got to, and leave out only those that are used.
  claim @register.has_counted_from(old @register)

  @grid.advance(now)
  warm = warm_cells(@grid, @groups)
  proof chains_are_warm(@grid, @groups, warm)
  patches = connect(warm)
  @patches = proof_only(patches)
  proof partition_is_disjoint(patches, warm)
  by_age = oldest_first(replace(edit @groups, []), @register)
  previous = predecessors(by_age, patches)
  is_group = selection.choose(patches, previous, @grid.settings.naming_weight)
  named = naming.name_groups(previous, is_group, edit @register)
  (groups, leftover) = named_groups(patches, named.names)
  spec ordered = groups
  @groups = by_name(groups)
  prove are_named(@groups, named.names, @patches)

  // Without this step, every program that imports this would have to prove the lemmas below too.
  prove every name: Name {
    names_of(@groups).count_of(name) <= Int(@register.has_given(name))
  }

  prove every at, earlier in by_age {
    names_its_heir(earlier, by_age, @groups, @patches, named.events)
  } by {
    heir_is_largest_part(earlier, previous[at], @patches)
    heir_is_named(at, by_age, previous, named, @groups, @patches)
  }

  prove every at, earlier in old @groups {
    @groups.any(later => overlaps(earlier.cells, later.cells))
      == earlier.cells.any(cell => @grid.reaches_keep_weight(cell.index))
  } by {
    warm_cells_can_stay(@grid, old @groups, at, @patches)
  }

  proof light_groups_are_old(
    by_age, previous, @patches, is_group, named, @groups, @grid.settings.naming_weight,
  )
  proof shares_are_parts(by_age, previous, @patches, is_group, named.names, ordered, @groups)
  proof shares_are_sources(by_age, previous, @patches, named.names, ordered, @groups)
  proof events_keep_order(by_age, @groups, old @register)
  proof order_is_ignored(by_age, old @groups, @groups)
  proof events.same_names_same_story(names_of(old @groups), names_of(by_age), named.events)
  proof events.apply_gives(names_of(old @groups), named.events, names_of(@groups))
  Report { groups: @groups, events: named.events, strays: @grid.dense_among(leftover) }
}

// Given the names of one report's groups and the next report's events, this returns the names of
// the next report's groups.
pub fn apply_events(names: [Name], changes: [Event]) -> List<Name> fails Mismatch {
  events.apply(names, changes)
}

fn warm_cells(space: Grid, previous: [Group]) -> List<Cell> {
  proved require space.has_no_empty_cell()
  claim every index: List<Coordinate> {
    occurrences(result, index) == Int(is_warm(space, previous, index))
  }

  claim every index: List<Coordinate> { has_cell(result, index) == is_warm(space, previous, index) }
  claim every cell in result {
    cell.weight > 0.0 and cell.weight == space.weight_of(cell.index)
  }

  claim grid.is_in_order(result) and result.size < 1 << 32

  var members = Set<List<Coordinate>>()

  // Without a keep_weight, it makes no difference which cells were in a group.
  if space.settings.keep_weight is not none {
    for done, group in previous {
      invariant every index: List<Coordinate> {
        members.has(index) == previous[..done].any(each => has_cell(each.cells, index))
      }

      spec before = members
      for at, cell in group.cells {
        invariant every index: List<Coordinate> {
          members.has(index) == (before.has(index) or has_cell(group.cells[..at], index))
        }

        members.add(cell.index)
      }
    }
  }

  space.warm_cells(members)
}

// Events are listed in this order, and the older group wins a tie.
fn oldest_first(take groups: List<Group>, register: Register) -> List<Group> {
  proved require every name in names_of(groups) { register.has_given(name) }
  claim is_permutation(result, old groups) and are_in_order_of_age(result, register)
  claim every name: Name {
    names_of(result).count_of(name) == names_of(old groups).count_of(name)
  }

  groups.sort_by(group => register.seniority(group.name))
  groups
}

// Works out the weight that each previous group shares with each current patch. That's the weight
// of the points that both hold, so it's measured by the cells' previous weights. Those have all
// faded by the same factor since, which doesn't change how they compare.
fn predecessors(previous: [Group], patches: [List<Cell>]) -> List<Predecessor> {
  proved require are_disjoint(patches)
  proved require every group in previous { all_weigh_something(group.cells) }
  claim result.map(group => group.name) == names_of(previous)
  claim result.size == previous.size
  claim every group in result {
    every share in group.shares { share.patch < patches.size and share.weight > 0.0 }
  }

  claim every group in result { group.has_largest_heir() }

  claim every at, group in previous { are_shares(result[at].shares, group.cells, patches) }

  prove every group in previous {
    every later in patches {
      if overlaps(group.cells, later) { shared_weight(group.cells, later) > 0.0 }
    }
  } by {
    overlap_has_weight(group.cells, later)
  }

  atlas = Atlas.of(patches)
  previous.map(group => Predecessor.new(group.name, atlas.shares(group.cells)))
}

// Makes a group of each patch that has a name. It returns those, and the other patches' cells.
fn named_groups(take patches: List<List<Cell>>, names: [Name?]) -> (List<Group>, List<Cell>) {
  require names.size == patches.size
  claim are_in_patch_order(result.0, names, old patches)
  claim are_named(result.0, names, old patches)
  claim every name: Name { names_of(result.0).count_of(name) == names.count_of(name) }
  claim is_divided(old patches, result.0, result.1)
  claim if names.all(name => name is not none) { result.1.is_empty() }

  var groups = List<Group>(), leftover = List<Cell>()
  for at, cells in take patches {
    invariant are_in_patch_order(groups, names[..at], (old patches)[..at])
    invariant are_named(groups, names[..at], (old patches)[..at])
    invariant every name: Name {
      names_of(groups).count_of(name) == names[..at].count_of(name)
    }

    invariant is_divided((old patches)[..at], groups, leftover)

    if names[at] is some(name) {
      groups.push(Group { name, cells })
    } else {
      leftover.append(cells)
    }
  }

  (groups, leftover)
}

fn by_name(take groups: List<Group>) -> List<Group> {
  claim is_permutation(result, old groups) and events.is_ascending(names_of(result))
  claim every name: Name {
    names_of(result).count_of(name) == names_of(old groups).count_of(name)
  }

  claim every index: List<Coordinate> {
    memberships(result, index) == memberships(old groups, index)
  }

  groups.sort_by(group => group.name)
  groups
}

// Claims are written in terms of these definitions, which are never compiled.

pub spec fn names_of(groups: [Group]) -> [Name] { groups.map(group => group.name) }

// Whether a name has been given out, and no group has it.
pub spec fn Tracker.has_retired(self, name: Name) -> Bool {
  @register.has_given(name) and not names_of(@groups).has(name)
}

spec fn all_weigh_something(cells: [Cell]) -> Bool {
  every cell in cells { cell.weight > 0.0 }
}

// How many times a cell is listed in the groups.
spec fn memberships(groups: [Group], index: List<Coordinate>) -> Int {
  groups.sum(group => occurrences(group.cells, index))
}

spec fn has_patch(patches: [List<Cell>], cells: [Cell]) -> Bool {
  any patch in patches { identical(patch, cells) }
}

// There are some cells, which have the weights that the grid has worked out. Each is there with
// just those that a warm chain joins it to.
spec fn is_patch(cells: [Cell], space: Grid, previous: [Group]) -> Bool {
  cells.size > 0 and every cell in cells {
    cell.weight == space.weight_of(cell.index) and every index: List<Coordinate> {
      has_cell(cells, index) == is_chained(space, previous, cell.index, index)
    }
  }
}

// Of all the patches, this one shares the most weight with the earlier group, or ties for that.
spec fn is_largest_part(cells: [Cell], earlier: Group, patches: [List<Cell>]) -> Bool {
  overlaps(earlier.cells, cells) and every other in patches {
    is_nearly_at_least(shared_weight(earlier.cells, cells), shared_weight(earlier.cells, other))
  }
}

// The group has the earlier one's name, or that of a rival which has absorbed it and brought at
// least as much weight, to within a billionth.
spec fn Group.carries_on(self, earlier: Group, previous: [Group], changes: [Event]) -> Bool {
  @name == earlier.name or any rival in previous {
    @name == rival.name
      and events.goes_on_as(changes, earlier.name, rival.name)
      and is_nearly_at_least(
        shared_weight(rival.cells, @cells),
        shared_weight(earlier.cells, @cells),
      )
  }
}

// How many of the current groups each previous one overlaps.
spec fn part_counts(previous: [Group], current: [Group]) -> [Counted] {
  previous.map(earlier => Counted {
    name: earlier.name,
    count: current.count(later => overlaps(earlier.cells, later.cells)),
  })
}

// How many of the previous groups each current one overlaps.
spec fn source_counts(previous: [Group], current: [Group]) -> [Counted] {
  current.map(later => Counted {
    name: later.name,
    count: previous.count(earlier => overlaps(earlier.cells, later.cells)),
  })
}

spec fn is_oldest_first(groups: [Counted], register: Register) -> Bool {
  every j in 0..groups.size {
    every i in 0..j { not register.gave_earlier(groups[j].name, groups[i].name) }
  }
}

// A cell is warm if it reaches dense_weight, or was in a previous group and reaches keep_weight.
spec fn is_warm(space: Grid, previous: [Group], index: List<Coordinate>) -> Bool {
  space.is_warm(index, previous.any(group => has_cell(group.cells, index)))
}

// Whether a chain of warm cells, each touching the next, leads from `a` to `b`.
spec fn is_chained(
  space: Grid,
  previous: [Group],
  a: List<Coordinate>,
  b: List<Coordinate>,
) -> Bool {
  opaque
  any chain: Chain {
    chain.leads(a, b) and every index in chain.indexes { is_warm(space, previous, index) }
  }
}
