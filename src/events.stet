// What can happen to a group, and what each event does to a list of names.

// Counting can be set to go on from a lower number, so a lower name isn't always an older one.
pub type Name = Int

pub type Event =
  // A group has appeared that shares no weight with any previous one.
  | birth(Name)
  // The group goes on as its largest part. The list has the new names of its other parts.
  | split(Name, List<Name>)
  // The group has taken in those in the list, whose names are retired.
  | merger(Name, List<Name>)
  // None of the group's cells is still warm, and its name is retired.
  | ending(Name)

pub Event is Shown {
  fn text(self) -> Text {
    match self {
      :birth(name) => "#{name} appeared"
      :split(name, offshoots) => "{listed(offshoots)} split from #{name}"
      :merger(name, absorbed) => "{listed(absorbed)} merged into #{name}"
      :ending(name) => "#{name} faded away"
    }
  }
}

fn listed(names: [Name]) -> Text { names.map(name => "#{name}").join(", ") }

// The event is about a group that isn't in the list, or brings in a name that already is.
pub data Mismatch { event: Event }

pub Mismatch is Shown {
  fn text(self) -> Text { "the event \"{@event}\" doesn't fit the list of groups" }
}

// Returns the names of the groups that there are after the events, lowest first.
pub fn apply(names: [Name], events: [Event]) -> List<Name> fails Mismatch {
  claim succeeds == all_fit(names, events)
  claim if succeeds {
    every name: Name { result.count_of(name) == Int(is_living(names, events, name)) }
  }

  claim if succeeds { is_ascending(result) }

  var living = Set.of(names)
  for at, event in events {
    invariant all_fit(names, events[..at])
    invariant every name: Name { living.has(name) == is_living(names, events[..at], name) }

    if not event.apply_to(edit living) { fail Mismatch { event } }
  }

  living.keys().sorted()
}

// Returns false if the event doesn't fit, and may then have applied part of it.
fn Event.apply_to(self, edit living: Set<Name>) -> Bool {
  match self {
    :birth(name) => living.add(name)
    :split(name, offshoots) => living.has(name) and add_each(edit living, offshoots)
    :merger(name, absorbed) => remove_each(edit living, absorbed) and living.has(name)
    :ending(name) => living.swap_remove(name)
  }
}

fn add_each(edit living: Set<Name>, names: [Name]) -> Bool {
  claim result == every name in names { names.count_of(name) == 1 and not (old living).has(name) }
  claim if result {
    every name: Name {
      living.has(name) == ((old living).has(name) or names.has(name))
    }
  }

  for at, name in names {
    invariant every done in names[..at] {
      names[..at].count_of(done) == 1 and not (old living).has(done)
    }

    invariant every other: Name {
      living.has(other) == ((old living).has(other) or names[..at].has(other))
    }

    if not living.add(name) { return false }
  }

  true
}

fn remove_each(edit living: Set<Name>, names: [Name]) -> Bool {
  claim result == every name in names { names.count_of(name) == 1 and (old living).has(name) }
  claim if result {
    every name: Name {
      living.has(name) == ((old living).has(name) and not names.has(name))
    }
  }

  for name in names {
    if not living.swap_remove(name) { return false }
  }

  true
}

// Claims are written in terms of these definitions, which are never compiled.

pub spec fn Event.introduces(self, name: Name) -> Bool {
  match self {
    :birth(born) => name == born
    :split(_, offshoots) => offshoots.has(name)
    :merger(_, _) | :ending(_) => false
  }
}

pub spec fn Event.retires(self, name: Name) -> Bool {
  match self {
    :birth(_) | :split(_, _) => false
    :merger(_, absorbed) => absorbed.has(name)
    :ending(ended) => name == ended
  }
}

// A group, with the number of parts that it has now or the number of groups that it comes from.
pub spec data Counted { name: Name, count: Int }

// It takes an event to report any number but 1.
pub spec fn eventful(groups: [Counted]) -> [Counted] { groups.filter(group => group.count != 1) }

// What the endings and splits say about how many parts each previous group has.
pub spec fn divisions(events: [Event]) -> [Counted] {
  events.filter_map(event => match event {
    :ending(name) => some(Counted { name, count: 0 })
    :split(name, offshoots) => some(Counted { name, count: offshoots.size + 1 })
    :birth(_) | :merger(_, _) => none
  })
}

// What the births and mergers say about how many groups each current one comes from.
pub spec fn unions(events: [Event]) -> [Counted] {
  events.filter_map(event => match event {
    :birth(name) => some(Counted { name, count: 0 })
    :merger(name, absorbed) => some(Counted { name, count: absorbed.size + 1 })
    :ending(_) | :split(_, _) => none
  })
}

// The two names are the same, or one of the events merges the first group into the second.
pub spec fn goes_on_as(events: [Event], name: Name, survivor: Name) -> Bool {
  name == survivor or any event in events {
    event is :merger(into, absorbed) and into == survivor and absorbed.has(name)
  }
}

// Whether a group has this name after the events, if the groups had `names` before them.
pub spec fn is_living(names: [Name], events: [Event], name: Name) -> Bool {
  last = events.last() else return names.has(name)
  last.introduces(name)
    or (is_living(names, events[..events.size - 1], name) and not last.retires(name))
}

spec fn Event.fits(self, names: [Name], earlier: [Event]) -> Bool {
  match self {
    :birth(name) => not is_living(names, earlier, name)
    :split(name, offshoots) => is_living(names, earlier, name) and every other in offshoots {
      offshoots.count_of(other) == 1 and not is_living(names, earlier, other)
    }
    :merger(name, absorbed) => is_living(names, earlier, name) and every other in absorbed {
      other != name and absorbed.count_of(other) == 1 and is_living(names, earlier, other)
    }
    :ending(name) => is_living(names, earlier, name)
  }
}

pub spec fn all_fit(names: [Name], events: [Event]) -> Bool {
  last = events.last() else return true
  earlier = events[..events.size - 1]
  all_fit(names, earlier) and last.fits(names, earlier)
}

pub spec fn is_ascending(names: [Name]) -> Bool {
  every j in 0..names.size {
    every i in 0..j { names[i] <= names[j] }
  }
}

// A proof's numbers and lists have no limits, and code's do. Stet infers that a lemma needs those
// when it proves the package, but not when it proves a program that imports it.
spec fn are_within_limits(names: [Name]) -> Bool {
  names.size <= Size.max_items()
    and every name in names { Int.min_value() <= name <= Int.max_value() }
}

// There's only one ascending list of the living names, so `apply` returns that one.
pub proof fn apply_gives(names: [Name], events: [Event], expected: [Name]) {
  require are_within_limits(names), are_within_limits(expected), events.size <= Size.max_items()
  require all_fit(names, events), is_ascending(expected)
  require every name: Name {
    expected.count_of(name) == Int(is_living(names, events, name))
  }

  claim apply(names, events) == expected

  ascending_lists_agree(apply(names, events), expected)
}

proof fn ascending_lists_agree(names: [Name], others: [Name]) {
  require are_within_limits(names), are_within_limits(others)
  require is_ascending(names), is_ascending(others)
  require every name: Name { names.count_of(name) == others.count_of(name) }
  claim names == others

  permutation_sorted(names, others, (a, b) => a < b)
}

// The order of the names makes no difference to the events.
pub proof fn same_names_same_story(names: [Name], others: [Name], events: [Event]) {
  require every name: Name { names.count_of(name) == others.count_of(name) }
  claim every name: Name {
    is_living(names, events, name) == is_living(others, events, name)
  }

  claim all_fit(names, events) == all_fit(others, events)

  if not events.is_empty() {
    same_names_same_story(names, others, events[..events.size - 1])
  }
}
