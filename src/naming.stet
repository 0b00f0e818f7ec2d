// Decides which patches inherit the previous groups' names, and which events say so.
//
// Groups can split and merge at the same checkpoint, so that's told in two stages. Each previous
// group first divides into a part for each current group that it shares weight with. The parts in
// each of those then unite.

part proofs/naming

import ./events {
  Counted, Event, Name, all_fit, divisions, eventful, goes_on_as, is_living, unions,
}
import ./heirs { Predecessor }
import ./register { Register }
import ./sharing { Share }
import ./weights { is_nearly_at_least, reaches }

// `names` has a name for each patch that's a group, and none for each other one.
pub data Naming { names: List<Name?>, events: List<Event> }

// A group's heir is the part that keeps its name.
type Part { name: Name, share: Share, is_heir: Bool }

// The events of one checkpoint so far. The last two fields are how things stood when it began.
type Journal {
  events: List<Event>,
  register: Register,
  old_names: ProofOnly<List<Name>>,
  old_register: ProofOnly<Register>,
}
  claim all_fit(@old_names, @events)
  claim reuses_no_name(@old_names, @events, @old_register, @register)

// The predecessors' events come in the order of the list, and the earlier one wins a tie.
pub fn name_groups(previous: [Predecessor], is_group: [Bool], edit register: Register) -> Naming {
  spec old_names = previous.map(group => group.name)

  proved require every name in old_names {
    register.has_given(name) and old_names.count_of(name) == 1
  }

  proved require every group in previous { group.fits(is_group) }
  claim result.is_for(is_group)
  claim all_fit(old_names, result.events)
  claim reuses_no_name(old_names, result.events, old register, register)
  claim every name: Name {
    result.names.count_of(name) == Int(is_living(old_names, result.events, name))
  }

  claim every name: Name { result.names.count_of(name) <= Int(register.has_given(name)) }
  claim result.passes_names_on(previous)
  claim result.counts_parts(previous, is_group)

  var journal = Journal {
    events: [],
    register,
    old_names: proof_only(old_names),
    old_register: proof_only(old register),
  }

  parts = journal.divide_all(previous, is_group)
  gathered = by_patch(parts, is_group.size)
  names = journal.unite_all(gathered, is_group)
  proof counts_agree(previous, gathered.map(each => each.size), names)
  register = journal.register
  named = Naming { names, events: journal.events }
  proof heirs_go_on(named, previous, gathered, old register)
  named
}

fn Journal.divide_all(edit self, previous: [Predecessor], is_group: [Bool]) -> List<Part> {
  proved require every group in previous { group.fits(is_group) }
  proved require every name: Name {
    @holders(name) == previous.count(group => group.name == name)
  }

  claim every name: Name { @holders(name) == count_named(result, name) }
  claim @old_names == old @old_names and identical(@old_register, old @old_register)
  claim every group in previous { has_heir(result, group) }
  claim every part in result {
    any group in previous { part.is_of(group, @old_register) }
  }

  claim every part in result { part.share.is_in_group(is_group) }
  claim every patch in 0..is_group.size {
    if is_group[patch] {
      result.count(part => part.share.patch == patch) == source_count(previous, patch)
    }
  }

  claim divisions(@events) == divisions(old @events) + eventful(share_counts(previous, is_group))
  claim unions(@events) == unions(old @events)

  var parts = List<Part>()
  for at, group in previous {
    invariant divisions(@events)
      == divisions(old @events) + eventful(share_counts(previous[..at], is_group))
    invariant every patch in 0..is_group.size {
      if is_group[patch] {
        parts.count(part => part.share.patch == patch) == source_count(previous[..at], patch)
      }
    }

    invariant every name: Name {
      @holders(name) == count_named(parts, name) + previous[at..].count(each => each.name == name)
    }

    parts.append(@divide(group, is_group))
  }

  parts
}

// A share in a patch that isn't a group makes no part, and so causes no event.
fn Journal.divide(edit self, group: Predecessor, is_group: [Bool]) -> List<Part> {
  proved require @holders(group.name) == 1, group.fits(is_group)
  claim every name: Name {
    @holders(name) == (old self).holders(name) - Int(name == group.name) + count_named(result, name)
  }

  claim @old_names == old @old_names and identical(@old_register, old @old_register)
  claim has_heir(result, group)
  claim every part in result { part.is_of(group, @old_register) }
  claim every part in result { part.share.is_in_group(is_group) }
  claim every patch in 0..is_group.size {
    if is_group[patch] {
      result.count(part => part.share.patch == patch)
        == group.shares.count(share => share.patch == patch)
    }
  }

  claim divisions(@events) == divisions(old @events) + eventful(share_counts([group], is_group))
  claim unions(@events) == unions(old @events)

  heir = group.heir else {
    @events.push(:ending(group.name))
    return []
  }

  var parts = List<Part>(), offshoots = List<Name>()
  for at, share in group.shares {
    invariant parts.size == group.shares[..at].count(each => each.is_in_group(is_group))
    invariant every patch in 0..is_group.size {
      if is_group[patch] {
        parts.count(part => part.share.patch == patch)
          == group.shares[..at].count(each => each.patch == patch)
      }
    }

    invariant offshoots.size == parts.size - Int(heir < at)
    invariant if heir < at { has_heir(parts, group) }
    invariant @register.has_counted_from(old @register)
    invariant every other: Name {
      offshoots.count_of(other) == Int(@register.has_given_since(old @register, other))
    }

    invariant every other: Name {
      count_named(parts, other)
        == offshoots.count_of(other) + Int(heir < at and other == group.name)
    }

    if at == heir {
      parts.push(Part { name: group.name, share, is_heir: true })
    } else if is_group[share.patch] {
      name = @register.give()
      parts.push(Part { name, share, is_heir: false })
      offshoots.push(name)
    }
  }

  if not offshoots.is_empty() { @events.push(:split(group.name, offshoots)) }
  parts
}

fn by_patch(parts: [Part], patch_count: Size) -> List<List<Part>> {
  proved require every part in parts { part.share.patch < patch_count }
  claim result.size == patch_count
  claim every name: Name {
    result.sum(each => count_named(each, name)) == count_named(parts, name)
  }

  claim every part in parts {
    part.share.patch < patch_count
      and any same in result[part.share.patch] { identical(same, part) }
  }

  claim every patch, each in result {
    every part in each {
      part.share.patch == patch and any same in parts { identical(same, part) }
    }
  }

  claim every patch, each in result { each.size == parts.count(part => part.share.patch == patch) }

  var patches = List.filled(patch_count, List<Part>())
  for part in parts { patches[part.share.patch].push(part) }
  patches
}

// `gathered` has the parts in each patch.
fn Journal.unite_all(edit self, gathered: [List<Part>], is_group: [Bool]) -> List<Name?> {
  proved require gathered.size == is_group.size
  proved require every name: Name {
    @holders(name) == gathered.sum(each => count_named(each, name))
  }

  proved require every at, parts in gathered {
    (is_group[at] or parts.is_empty()) and every part in parts { part.share.weight > 0.0 }
  }

  claim result.size == gathered.size
  claim every at, name in result { (name is not none) == is_group[at] }
  claim every name: Name { @holders(name) == result.count_of(name) }
  claim @old_names == old @old_names and identical(@old_register, old @old_register)
  claim are_united(gathered, result, @events, @old_register)
  claim divisions(@events) == divisions(old @events)
  claim unions(@events)
    == unions(old @events) + eventful(with_names(gathered.map(each => each.size), result))

  var names = List<Name?>()
  for at, parts in gathered {
    invariant names.size == at
    invariant every name: Name {
      @holders(name) == names.count_of(name) + gathered[at..].sum(each => count_named(each, name))
    }

    names.push(if is_group[at] { @unite(parts) } else { none })
  }

  names
}

// Returns the name of the patch that these parts are in.
fn Journal.unite(edit self, parts: [Part]) -> Name {
  proved require every other: Name { count_named(parts, other) <= @holders(other) }
  proved require every part in parts { part.share.weight > 0.0 }
  claim every other: Name {
    @holders(other) == (old self).holders(other) - count_named(parts, other) + Int(other == result)
  }

  claim @old_names == old @old_names and identical(@old_register, old @old_register)
  claim every part in parts { goes_on_as(@events, part.name, result) }
  claim if parts.is_empty() {
    not @old_register.has_given(result)
  } else {
    is_survivor(parts, result)
  }

  claim (old @events).is_prefix_of(@events)
  claim divisions(@events) == divisions(old @events)
  claim unions(@events)
    == unions(old @events) + eventful([Counted { name: result, count: parts.size }])

  survivor = survivor_position(parts) else {
    name = @register.give()
    @events.push(:birth(name))
    return name
  }

  var absorbed = parts.map(part => part.name)
  name = absorbed.remove(survivor)

  // Without this step the search only just passes, and can fail in a program that imports this.
  prove every other: Name {
    count_named(parts, other) == absorbed.count_of(other) + Int(other == name)
  }

  prove every other in absorbed {
    other != name and absorbed.count_of(other) == 1 and @holders(other) == 1
  }

  if not absorbed.is_empty() { @events.push(:merger(name, absorbed)) }
  name
}

// The first part that ties with the largest. If there are any heirs, only they are compared, so
// that a name that was only just made never displaces an older one.
fn survivor_position(parts: [Part]) -> Int? {
  proved require every part in parts { part.share.weight > 0.0 }
  claim (result is none) == parts.is_empty()
  claim if result is some(at) { 0 <= at < parts.size and is_survivor(parts, parts[at].name) }

  largest = try parts.find_max_by(part => (part.is_heir, part.share.weight))
  Part { is_heir, share, .. } = parts[largest]
  parts[..largest].find_where(
    part => part.is_heir == is_heir and reaches(part.share.weight, share.weight)
  ) else largest
}

// Claims are written in terms of these definitions, which are never compiled.

// Just the patches that are groups have names.
pub spec fn Naming.is_for(self, is_group: [Bool]) -> Bool {
  @names.size == is_group.size
    and every patch, name in @names { (name is not none) == is_group[patch] }
}

// Each previous group goes on in its heir's patch, and no other patch has its name.
pub spec fn Naming.passes_names_on(self, previous: [Predecessor]) -> Bool {
  (every group in previous { @continues(group, previous) }) and every group in previous {
    every patch, name in @names {
      if name == group.name { group.heir_share() is some(share) and share.patch == patch }
    }
  }
}

// There's an event for each previous and each current group that doesn't have exactly one part.
pub spec fn Naming.counts_parts(self, previous: [Predecessor], is_group: [Bool]) -> Bool {
  divisions(@events) == eventful(share_counts(previous, is_group))
    and unions(@events) == eventful(source_counts(previous, @names))
}

// The events bring in just the names that were given out between `before` and `after`, once each,
// and any name that they retire stays out.
spec fn reuses_no_name(names: [Name], events: [Event], before: Register, after: Register) -> Bool {
  opaque
  after.has_counted_from(before)
    and (every name: Name {
      if is_living(names, events, name) {
        after.has_given(name) and (names.has(name) or not before.has_given(name))
      }
    })
    and (every name: Name {
      events.count(event => event.introduces(name)) == Int(after.has_given_since(before, name))
    })
    and every event in events {
      every name: Name {
        (if event.introduces(name) { after.has_given_since(before, name) })
          and (if event.retires(name) {
            after.has_given(name) and not is_living(names, events, name)
          })
      }
    }
}

// How many groups have this name, which is 0 or 1. The proofs balance it against the parts' names.
spec fn Journal.holders(self, name: Name) -> Int { Int(is_living(@old_names, @events, name)) }

spec fn count_named(parts: [Part], name: Name) -> Int { parts.count(part => part.name == name) }

// The part has one of the group's shares. If it's the heir, it has the group's name and the heir's
// share, and otherwise it has a new name.
spec fn Part.is_of(self, group: Predecessor, old_register: Register) -> Bool {
  (any share in group.shares { identical(@share, share) })
    and if @is_heir { @is_heir_of(group) } else { not old_register.has_given(@name) }
}

spec fn Part.is_heir_of(self, group: Predecessor) -> Bool {
  @is_heir
    and @name == group.name
    and group.heir_share() is some(share)
    and identical(@share, share)
}

spec fn has_heir(parts: [Part], group: Predecessor) -> Bool {
  group.shares.is_empty() or any part in parts { part.is_heir_of(group) }
}

// The name is that of one of the parts, which ties with the heaviest heir if there are any heirs.
spec fn is_survivor(parts: [Part], name: Name) -> Bool {
  any survivor in parts {
    survivor.name == name and every part in parts {
      if part.is_heir {
        survivor.is_heir and is_nearly_at_least(survivor.share.weight, part.share.weight)
      }
    }
  }
}

// A group's name is new if it has no parts, and otherwise they all go on under the survivor's.
spec fn are_united(
  gathered: [List<Part>],
  names: [Name?],
  events: [Event],
  old_register: Register,
) -> Bool {
  opaque
  names.size == gathered.size
    and (every at, parts in gathered {
      if names[at] is some(name) {
        every part in parts { goes_on_as(events, part.name, name) }
      }
    })
    and every at, parts in gathered {
      if names[at] is some(name) {
        if parts.is_empty() { not old_register.has_given(name) } else { is_survivor(parts, name) }
      }
    }
}

// How many of the current groups each previous one has a share in.
pub spec fn share_counts(previous: [Predecessor], is_group: [Bool]) -> [Counted] {
  previous.map(group => Counted {
    name: group.name,
    count: group.shares.count(share => share.is_in_group(is_group)),
  })
}

pub spec fn source_count(previous: [Predecessor], patch: Int) -> Int {
  previous.sum(group => group.shares.count(share => share.patch == patch))
}

// How many of the previous groups have a share in each current one.
pub spec fn source_counts(previous: [Predecessor], names: [Name?]) -> [Counted] {
  last = names.last() else return []
  at = names.size - 1
  source_counts(previous, names[..at])
    + if last is some(name) { [Counted { name, count: source_count(previous, at) }] } else { [] }
}

// Each name with the count in its place, leaving out the patches that have none.
pub spec fn with_names(counts: [Int], names: [Name?]) -> [Counted] {
  last = names.last() else return []
  at = names.size - 1
  with_names(counts, names[..at])
    + if last is some(name) and at < counts.size {
      [Counted { name, count: counts[at] }]
    } else {
      []
    }
}

// The patch of the group's heir has its name. Or it has the name of a group whose heir is there
// too and is at most a billionth lighter, and a merger says so.
pub spec fn Naming.continues(self, group: Predecessor, previous: [Predecessor]) -> Bool {
  share = group.heir_share() else return true
  any keeper in previous {
    keeper.heir_share() is some(kept)
      and kept.patch == share.patch
      and is_nearly_at_least(kept.weight, share.weight)
      and share.patch < @names.size
      and @names[share.patch] == keeper.name
      and goes_on_as(@events, group.name, keeper.name)
  }
}
