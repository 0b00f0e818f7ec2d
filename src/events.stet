// What can happen to a group, and what each event does to a list of names.

// Names count up from 1, so a lower name is an older one.
pub type Name = Int

pub type Event =
  // A group has appeared that shares no weight with any previous one.
  | birth(Name)
  // The group goes on as its largest part. The list has the new names of its other parts.
  | split(Name, List<Name>)
  // The group has taken in those in the list, whose names are retired.
  | merger(Name, List<Name>)
  // None of the group's cells is still dense, and its name is retired.
  | ending(Name)

pub Event is Shown {
  fn text(self) -> Text {
    match self {
      :birth(name) => "#{name} appeared"
      :split(name, offshoots) => "{listed(offshoots)} split from #{name}"
      :merger(name, absorbed) => "{listed(absorbed)} merged into #{name}"
      :ending(name) => "#{name} faded away"
    }
  }
}

fn listed(names: [Name]) -> Text { names.map(name => "#{name}").join(", ") }

// The event is about a group that isn't in the list, or brings in a name that already is.
pub data Mismatch { event: Event }

pub Mismatch is Shown {
  fn text(self) -> Text { "the event \"{@event}\" doesn't fit the list of groups" }
}

// Returns the names of the groups that there are after the events, oldest first.
pub fn apply(names: [Name], events: [Event]) -> List<Name> fails Mismatch {
  var living = Set.of(names)
  for event in events {
    if not event.apply_to(edit living) { fail Mismatch { event } }
  }

  living.keys().sorted()
}

// Returns false if the event doesn't fit, and may then have applied part of it.
fn Event.apply_to(self, edit living: Set<Name>) -> Bool {
  match self {
    :birth(name) => living.add(name)
    :split(name, offshoots) => living.has(name) and add_each(edit living, offshoots)
    :merger(name, absorbed) => remove_each(edit living, absorbed) and living.has(name)
    :ending(name) => living.swap_remove(name)
  }
}

fn add_each(edit living: Set<Name>, names: [Name]) -> Bool {
  for name in names {
    if not living.add(name) { return false }
  }

  true
}

fn remove_each(edit living: Set<Name>, names: [Name]) -> Bool {
  for name in names {
    if not living.swap_remove(name) { return false }
  }

  true
}
