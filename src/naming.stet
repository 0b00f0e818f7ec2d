// Decides which regions inherit the previous groups' names, and which events say so.
//
// Groups can split and merge at the same checkpoint, so that's told in two stages. Each previous
// group first divides into a part for each region that it shares weight with. The parts in each
// region then unite.

import ./events { Event, Name }

// The weight that a previous group shares with one of the current regions.
pub data Share { region: Size, weight: F64 }

// A previous group, with a share for each region that has any of its cells.
pub data Predecessor { name: Name, shares: List<Share> }

// `names` has each region's name, and `next_name` is the first that has never been used.
pub data Naming { names: List<Name>, events: List<Event>, next_name: Name }

// A group's heir is the part that keeps its name.
type Part { name: Name, share: Share, is_heir: Bool }

// The events of one checkpoint so far.
type Journal { events: List<Event>, next_name: Name }

// A tie goes to the share or the predecessor that's listed first.
pub fn name_regions(previous: [Predecessor], region_count: Size, next_name: Name) -> Naming {
  var journal = Journal { events: [], next_name }
  parts = journal.divide_all(previous)
  names = journal.unite_all(by_region(parts, region_count))
  Naming { names, events: journal.events, next_name: journal.next_name }
}

fn Journal.divide_all(edit self, previous: [Predecessor]) -> List<Part> {
  var parts = List<Part>()
  for group in previous { parts.append(@divide(group)) }
  parts
}

fn Journal.divide(edit self, group: Predecessor) -> List<Part> {
  heir = group.shares.find_max_by(share => share.weight) else {
    @events.push(:ending(group.name))
    return []
  }

  var parts = List<Part>(), offshoots = List<Name>()
  for at, share in group.shares {
    if at == heir {
      parts.push(Part { name: group.name, share, is_heir: true })
    } else {
      name = @new_name()
      parts.push(Part { name, share, is_heir: false })
      offshoots.push(name)
    }
  }

  if not offshoots.is_empty() { @events.push(:split(group.name, offshoots)) }
  parts
}

fn by_region(parts: [Part], region_count: Size) -> List<List<Part>> {
  var regions = List.filled(region_count, List<Part>())
  for part in parts { regions[part.share.region].push(part) }
  regions
}

fn Journal.unite_all(edit self, regions: [List<Part>]) -> List<Name> {
  var names = List<Name>()
  for parts in regions { names.push(@unite(parts)) }
  names
}

// Returns the name of the region that these parts are in.
fn Journal.unite(edit self, parts: [Part]) -> Name {
  // Heirs come first, so that a name that was only just made never displaces an older one.
  survivor = parts.find_max_by(part => (part.is_heir, part.share.weight)) else {
    name = @new_name()
    @events.push(:birth(name))
    return name
  }

  var absorbed = parts.map(part => part.name)
  name = absorbed.remove(survivor)
  if not absorbed.is_empty() { @events.push(:merger(name, absorbed)) }
  name
}

fn Journal.new_name(edit self) -> Name {
  @next_name += 1
  @next_name - 1
}
