// Decides which regions inherit the previous groups' names, and which events say so.
//
// Groups can split and merge at the same checkpoint, so that's told in two stages. Each previous
// group first divides into a part for each region that it shares weight with. The parts in each
// region then unite.

part proofs/naming

import ./events {
  Counted, Event, Name, all_fit, divisions, eventful, goes_on_as, is_living, unions,
}
import ./register { Register }
import ./weights { is_nearly_at_least, reaches }

// The weight that a previous group shares with one of the current regions.
pub data Share { region: Size, weight: F64 }

// A previous group, with a share for each region that has any of its cells. `heir` is the position
// of the share that keeps its name.
pub type Predecessor {
  pub readonly name: Name,
  pub readonly shares: List<Share>,
  pub readonly heir: Size?,
}
  claim if @heir is some(at) { at < @shares.size } else { @shares.is_empty() }

// A tie goes to the share that's listed first.
pub fn Predecessor.new(name: Name, take shares: List<Share>) -> Predecessor {
  claim result.name == name and identical(result.shares, old shares)
  claim if result.shares.all(share => share.weight > 0.0) { result.has_largest_heir() }

  heir = heir_position(shares)
  Predecessor { name, shares, heir }
}

// Moves each share to its region's new place, and drops those whose regions have none.
//
// The heir isn't chosen again. If the largest share were dropped, another might tie with what's
// left and take the name, and the heir would then need a new one, however light it is.
pub fn Predecessor.renumbered(self, places: [Size?]) -> Predecessor {
  proved require @can_move(places)
  claim result.is_moved(self, places)

  var shares = List<Share>(), heir: Size? = none
  for at, share in @shares {
    // The shares so far have moved, and so has the heir if it's one of them.
    invariant are_moved(shares, @shares[..at], places)
    invariant if @heir is some(was) and was < at {
      heir is some(now) and now < shares.size and shares[now].is_moved(@shares[was], places)
    } else {
      heir is none
    }

    region = places[share.region] else continue
    if @heir == at { heir = shares.size }
    shares.push(Share { ..share, region })
  }

  // Without this step the search only just passes, and can fail in a program that imports this.
  prove if heir is none { @heir is none and @shares.size == 0 and shares.size == 0 }
  Predecessor { name: @name, shares, heir }
}

// `names` has each region's name.
pub data Naming { names: List<Name>, events: List<Event> }

// A group's heir is the part that keeps its name.
type Part { name: Name, share: Share, is_heir: Bool }

// The events of one checkpoint so far. The last two fields are how things stood when it began.
type Journal {
  events: List<Event>,
  register: Register,
  old_names: ProofOnly<List<Name>>,
  old_register: ProofOnly<Register>,
}
  claim all_fit(@old_names, @events)
  claim reuses_no_name(@old_names, @events, @old_register, @register)

// The events bring in just the names that were given out between `before` and `after`, once each,
// and any name that they retire stays out.
spec fn reuses_no_name(names: [Name], events: [Event], before: Register, after: Register) -> Bool {
  opaque
  after.has_counted_from(before)
    and (every name: Name {
      if is_living(names, events, name) {
        after.has_given(name) and (names.has(name) or not before.has_given(name))
      }
    })
    and (every name: Name {
      events.count(event => event.introduces(name)) == Int(after.has_given_since(before, name))
    })
    and every event in events {
      every name: Name {
        (if event.introduces(name) { after.has_given_since(before, name) })
          and (if event.retires(name) {
            after.has_given(name) and not is_living(names, events, name)
          })
      }
    }
}

// How many groups have this name, which is 0 or 1. The proofs balance it against the parts' names.
spec fn Journal.holders(self, name: Name) -> Int { Int(is_living(@old_names, @events, name)) }

spec fn count_named(parts: [Part], name: Name) -> Int { parts.count(part => part.name == name) }

// The part has one of the group's shares. If it's the heir, it has the group's name and the heir's
// share, and otherwise it has a new name.
spec fn Part.is_of(self, group: Predecessor, old_register: Register) -> Bool {
  (any share in group.shares { identical(@share, share) })
    and if @is_heir { @is_heir_of(group) } else { not old_register.has_given(@name) }
}

spec fn Part.is_heir_of(self, group: Predecessor) -> Bool {
  @is_heir
    and @name == group.name
    and group.heir_share() is some(share)
    and identical(@share, share)
}

spec fn has_heir(parts: [Part], group: Predecessor) -> Bool {
  group.shares.is_empty() or any part in parts { part.is_heir_of(group) }
}

// The name is that of one of the parts, which ties with the heaviest heir if there are any heirs.
spec fn is_survivor(parts: [Part], name: Name) -> Bool {
  any survivor in parts {
    survivor.name == name and every part in parts {
      if part.is_heir {
        survivor.is_heir and is_nearly_at_least(survivor.share.weight, part.share.weight)
      }
    }
  }
}

pub spec fn Predecessor.heir_share(self) -> Share? { @shares.get(try @heir) }

pub spec fn Predecessor.has_largest_heir(self) -> Bool {
  kept = @heir_share() else return true
  every other in @shares { is_nearly_at_least(kept.weight, other.weight) }
}

// Each share's region is in the list of places, and the heir's has a place there.
pub spec fn Predecessor.can_move(self, places: [Size?]) -> Bool {
  (every share in @shares { share.region < places.size })
    and if @heir_share() is some(share) { places[share.region] is not none }
}

pub spec fn Predecessor.is_moved(self, before: Predecessor, places: [Size?]) -> Bool {
  @name == before.name
    and are_moved(@shares, before.shares, places)
    and if before.heir_share() is some(was) {
      @heir_share() is some(share) and share.is_moved(was, places)
    } else {
      @heir_share() is none
    }
}

pub spec fn Share.is_moved(self, before: Share, places: [Size?]) -> Bool {
  before.region < places.size
    and places[before.region] == @region
    and identical(@weight, before.weight)
}

// There's one share for each of those in `before` whose region has a place.
pub spec fn are_moved(shares: [Share], before: [Share], places: [Size?]) -> Bool {
  (every share in shares {
    any was in before { share.is_moved(was, places) }
  })
    and every region: Size {
      shares.count(share => share.region == region)
        == before.count(was => was.region < places.size and places[was.region] == region)
    }
}

pub spec fn share_counts(previous: [Predecessor]) -> [Counted] {
  previous.map(group => Counted { name: group.name, count: group.shares.size })
}

pub spec fn source_count(previous: [Predecessor], region: Int) -> Int {
  previous.sum(group => group.shares.count(share => share.region == region))
}

pub spec fn source_counts(previous: [Predecessor], names: [Name]) -> [Counted] {
  range_list(0, names.size)
    .map(at => Counted { name: names[at], count: source_count(previous, at) })
}

// How many parts have been gathered in each region.
spec fn gathered_counts(regions: [List<Part>], names: [Name]) -> [Counted] {
  range_list(0, min(regions.size, names.size))
    .map(at => Counted { name: names[at], count: regions[at].size })
}

pub spec fn is_oldest_first(groups: [Counted], register: Register) -> Bool {
  every j in 0..groups.size {
    every i in 0..j { not register.gave_earlier(groups[j].name, groups[i].name) }
  }
}

// The region of the group's heir has its name. Or it has the name of a group whose heir is there
// too and is at most a billionth lighter, and a merger says so.
pub spec fn Naming.continues(self, group: Predecessor, previous: [Predecessor]) -> Bool {
  share = group.heir_share() else return true
  any keeper in previous {
    keeper.heir_share() is some(kept)
      and kept.region == share.region
      and is_nearly_at_least(kept.weight, share.weight)
      and @names.get(share.region) == keeper.name
      and goes_on_as(@events, group.name, keeper.name)
  }
}

// The first share that ties with the largest.
fn heir_position(shares: [Share]) -> Size? {
  claim (result is none) == shares.is_empty()
  claim if result is some(at) {
    0 <= at < shares.size
      and if shares.all(share => share.weight > 0.0) {
        every other in shares { is_nearly_at_least(shares[at].weight, other.weight) }
      }
  }

  largest = try shares.find_max_by(share => share.weight)
  shares[..largest].find_where(share => reaches(share.weight, shares[largest].weight)) else largest
}

// The first part that ties with the largest. If there are any heirs, only they are compared, so
// that a name that was only just made never displaces an older one.
fn survivor_position(parts: [Part]) -> Int? {
  proved require every part in parts { part.share.weight > 0.0 }
  claim (result is none) == parts.is_empty()
  claim if result is some(at) { 0 <= at < parts.size and is_survivor(parts, parts[at].name) }

  largest = try parts.find_max_by(part => (part.is_heir, part.share.weight))
  Part { is_heir, share, .. } = parts[largest]
  parts[..largest].find_where(
    part => part.is_heir == is_heir and reaches(part.share.weight, share.weight)
  ) else largest
}

fn oldest_first(take previous: List<Predecessor>, register: Register) -> List<Predecessor> {
  spec old_names = (old previous).map(group => group.name)

  proved require every name in old_names { register.has_given(name) }
  claim is_permutation(result, old previous)
  claim every name: Name {
    result.map(group => group.name).count_of(name) == old_names.count_of(name)
  }

  claim is_oldest_first(eventful(share_counts(result)), register)

  previous.sort_by(group => register.seniority(group.name))
  proof events_keep_order(previous, register)
  previous
}

// The oldest predecessor's events come first, and it wins a tie.
pub fn name_regions(
  take previous: List<Predecessor>,
  region_count: Size,
  edit register: Register,
) -> Naming {
  spec old_names = (old previous).map(group => group.name)

  proved require every name in old_names {
    register.has_given(name) and old_names.count_of(name) == 1
  }

  proved require every group in previous {
    every share in group.shares { share.region < region_count and share.weight > 0.0 }
  }

  claim result.names.size == region_count
  claim all_fit(old_names, result.events)
  claim reuses_no_name(old_names, result.events, old register, register)
  claim every name: Name {
    result.names.count_of(name) == Int(is_living(old_names, result.events, name))
  }

  claim every name: Name { result.names.count_of(name) <= Int(register.has_given(name)) }
  claim every group in old previous { result.continues(group, old previous) }

  // No other region has the group's name.
  claim every group in old previous {
    every region, name in result.names {
      if name == group.name { group.heir_share() is some(share) and share.region == region }
    }
  }

  // There's an event for each group and each region that doesn't have exactly one share.
  claim is_permutation(divisions(result.events), eventful(share_counts(old previous)))
  claim is_oldest_first(divisions(result.events), old register)
  claim unions(result.events) == eventful(source_counts(old previous, result.names))

  by_age = oldest_first(previous, register)
  named = name_in_order(by_age, region_count, edit register)
  proof order_is_ignored(named, by_age, old previous)
  proof events.same_names_same_story(old_names, by_age.map(group => group.name), named.events)
  named
}

// A tie goes to the predecessor that's listed first.
fn name_in_order(previous: [Predecessor], region_count: Size, edit register: Register) -> Naming {
  spec old_names = previous.map(group => group.name)

  proved require every name in old_names {
    register.has_given(name) and old_names.count_of(name) == 1
  }

  proved require every group in previous {
    every share in group.shares { share.region < region_count and share.weight > 0.0 }
  }

  claim result.names.size == region_count
  claim all_fit(old_names, result.events)
  claim reuses_no_name(old_names, result.events, old register, register)
  claim every name: Name {
    result.names.count_of(name) == Int(is_living(old_names, result.events, name))
  }

  claim every name: Name { result.names.count_of(name) <= Int(register.has_given(name)) }
  claim every group in previous { result.continues(group, previous) }

  // No other region has the group's name.
  claim every group in previous {
    every region, name in result.names {
      if name == group.name { group.heir_share() is some(share) and share.region == region }
    }
  }

  // There's an event for each group and each region that doesn't have exactly one share.
  claim divisions(result.events) == eventful(share_counts(previous))
  claim unions(result.events) == eventful(source_counts(previous, result.names))

  var journal = Journal {
    events: [],
    register,
    old_names: proof_only(old_names),
    old_register: proof_only(old register),
  }

  parts = journal.divide_all(previous)
  regions = by_region(parts, region_count)
  names = journal.unite_all(regions)
  prove gathered_counts(regions, names) == source_counts(previous, names)
  register = journal.register
  Naming { names, events: journal.events }
}

fn Journal.divide_all(edit self, previous: [Predecessor]) -> List<Part> {
  proved require every name: Name {
    @holders(name) == previous.count(group => group.name == name)
  }

  claim every name: Name { @holders(name) == count_named(result, name) }
  claim @old_names == old @old_names and identical(@old_register, old @old_register)
  claim every group in previous { has_heir(result, group) }
  claim every part in result {
    any group in previous { part.is_of(group, @old_register) }
  }

  claim every region: Size {
    result.count(part => part.share.region == region) == source_count(previous, region)
  }

  claim divisions(@events) == divisions(old @events) + eventful(share_counts(previous))
  claim unions(@events) == unions(old @events)

  var parts = List<Part>()
  for at, group in previous {
    invariant divisions(@events) == divisions(old @events) + eventful(share_counts(previous[..at]))
    invariant every region: Size {
      parts.count(part => part.share.region == region) == source_count(previous[..at], region)
    }

    invariant every name: Name {
      @holders(name) == count_named(parts, name) + previous[at..].count(each => each.name == name)
    }

    parts.append(@divide(group))
  }

  parts
}

fn Journal.divide(edit self, group: Predecessor) -> List<Part> {
  proved require @holders(group.name) == 1
  claim every name: Name {
    @holders(name) == (old self).holders(name) - Int(name == group.name) + count_named(result, name)
  }

  claim @old_names == old @old_names and identical(@old_register, old @old_register)
  claim has_heir(result, group)
  claim every part in result { part.is_of(group, @old_register) }

  claim identical(result.map(part => part.share), group.shares)
  claim divisions(@events) == divisions(old @events) + eventful(share_counts([group]))
  claim unions(@events) == unions(old @events)

  heir = group.heir else {
    @events.push(:ending(group.name))
    return []
  }

  var parts = List<Part>(), offshoots = List<Name>()
  for at, share in group.shares {
    invariant offshoots.size == at - Int(heir < at)
    invariant if heir < at { has_heir(parts, group) }
    invariant @register.has_counted_from(old @register)
    invariant every other: Name {
      offshoots.count_of(other) == Int(@register.has_given_since(old @register, other))
    }

    invariant every other: Name {
      count_named(parts, other)
        == offshoots.count_of(other) + Int(heir < at and other == group.name)
    }

    if at == heir {
      parts.push(Part { name: group.name, share, is_heir: true })
    } else {
      name = @register.give()
      parts.push(Part { name, share, is_heir: false })
      offshoots.push(name)
    }
  }

  if not offshoots.is_empty() { @events.push(:split(group.name, offshoots)) }
  parts
}

fn by_region(parts: [Part], region_count: Size) -> List<List<Part>> {
  proved require every part in parts { part.share.region < region_count }
  claim result.size == region_count
  claim every name: Name {
    result.sum(each => count_named(each, name)) == count_named(parts, name)
  }

  claim every part in parts {
    part.share.region < region_count
      and any same in result[part.share.region] { identical(same, part) }
  }

  claim every region, each in result {
    every part in each {
      part.share.region == region and any same in parts { identical(same, part) }
    }
  }

  claim every region, each in result {
    each.size == parts.count(part => part.share.region == region)
  }

  var regions = List.filled(region_count, List<Part>())
  for part in parts { regions[part.share.region].push(part) }
  regions
}

fn Journal.unite_all(edit self, regions: [List<Part>]) -> List<Name> {
  proved require every name: Name {
    @holders(name) == regions.sum(each => count_named(each, name))
  }

  proved require every parts in regions {
    every part in parts { part.share.weight > 0.0 }
  }

  claim result.size == regions.size
  claim every name: Name { @holders(name) == result.count_of(name) }
  claim @old_names == old @old_names and identical(@old_register, old @old_register)
  claim every at, parts in regions {
    every part in parts { goes_on_as(@events, part.name, result[at]) }
  }

  claim every at, parts in regions {
    if parts.is_empty() {
      not @old_register.has_given(result[at])
    } else {
      is_survivor(parts, result[at])
    }
  }

  claim divisions(@events) == divisions(old @events)
  claim unions(@events) == unions(old @events) + eventful(gathered_counts(regions, result))

  var names = List<Name>()
  for at, parts in regions {
    invariant every name: Name {
      @holders(name) == names.count_of(name) + regions[at..].sum(each => count_named(each, name))
    }

    spec before = gathered_counts(regions, names)
    names.push(@unite(parts))
    prove gathered_counts(regions, names)
      == before + [Counted { name: names[at], count: parts.size }]
  }

  names
}

// Returns the name of the region that these parts are in.
fn Journal.unite(edit self, parts: [Part]) -> Name {
  proved require every other: Name { count_named(parts, other) <= @holders(other) }
  proved require every part in parts { part.share.weight > 0.0 }
  claim every other: Name {
    @holders(other) == (old self).holders(other) - count_named(parts, other) + Int(other == result)
  }

  claim @old_names == old @old_names and identical(@old_register, old @old_register)
  claim every part in parts { goes_on_as(@events, part.name, result) }
  claim if parts.is_empty() {
    not @old_register.has_given(result)
  } else {
    is_survivor(parts, result)
  }

  claim (old @events).is_prefix_of(@events)
  claim divisions(@events) == divisions(old @events)
  claim unions(@events)
    == unions(old @events) + eventful([Counted { name: result, count: parts.size }])

  survivor = survivor_position(parts) else {
    name = @register.give()
    @events.push(:birth(name))
    return name
  }

  var absorbed = parts.map(part => part.name)
  name = absorbed.remove(survivor)

  // Without this step the search only just passes, and can fail in a program that imports this.
  prove every other: Name {
    count_named(parts, other) == absorbed.count_of(other) + Int(other == name)
  }

  prove every other in absorbed {
    other != name and absorbed.count_of(other) == 1 and @holders(other) == 1
  }

  if not absorbed.is_empty() { @events.push(:merger(name, absorbed)) }
  name
}
