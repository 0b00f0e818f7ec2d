// Gives out names, and remembers which it has given and in what order.

import sorted { SortedMap }

import ./events { Name }

const highest_start = 1_000_000_000_000_000

// Each case holds the number that was refused.
pub type BadName = too_low(Name) | too_high(Name) | already_used(Name)

pub BadName is Shown {
  fn text(self) -> Text {
    match self {
      :too_low(name) => "the next name can't be {name}, which is below 1"
      :too_high(name) =>
        "the next name can't be {name}, which is above {highest_start.with_commas()}"
      :already_used(name) => "the next name can't be {name}, which has already been given out"
    }
  }
}

// The names from `first` to just below `end` were given out one after another. `turn` is the number
// of runs that came before.
type Run { first: Name, end: Name, turn: Size }

// Counting goes on from `next`. There's only one run until that's set to something else, so the
// register doesn't grow with the number of names.
//
// `shortcuts` says where counting has begun to pass over used names, and where it came out. It can
// only come that way again from a lower name, so it meets the shortcut before the runs that it
// covers, and doesn't go through any of those twice.
pub type Register {
  runs: SortedMap<Name, Run>,
  shortcuts: Map<Name, Name>,
  pub readonly next: Name,
}
  claim @next >= 1

  // A shortcut leads upward, and only past names that have been given out.
  claim every start, end in @shortcuts {
    start < end and every name in start..end { @has_given(name) }
  }

  // Each run is kept under its first name, and shares no name or turn with another.
  claim @runs.is_valid()
  claim every entry in @runs.entries() { entry.key == entry.value.first < entry.value.end }
  claim every entry in @runs.entries() { entry.value.turn < @runs.size }
  claim every lower in @runs.entries() {
    every higher in @runs.entries() {
      if lower.key < higher.key {
        lower.value.end <= higher.key and lower.value.turn != higher.value.turn
      }
    }
  }

pub fn Register.new() -> Register {
  claim result.next == 1 and every name: Name { not result.has_given(name) }

  Register { runs: SortedMap.new(), shortcuts: Map(), next: 1 }
}

pub fn Register.set_next(edit self, name: Name) fails BadName {
  claim succeeds == (1 <= name <= 1_000_000_000_000_000 and not (old self).has_given(name))
  claim if fails { identical(self, old self) } else { @next == name and @has_history_of(old self) }

  if name < 1 { fail :too_low(name) }
  if name > highest_start { fail :too_high(name) }
  if @run_with(name) is not none { fail :already_used(name) }
  @next = name
}

// Returns the first name from `next` on that hasn't been given out.
pub fn Register.give(edit self) -> Name {
  claim old @next <= result and @next == result + 1 and not (old self).has_given(result)
  claim every name in old @next..result { (old self).has_given(name) }
  claim every name: Name {
    @has_given(name) == ((old self).has_given(name) or name == result)
  }

  // It's the youngest name, and the others stay in the same order.
  claim every name: Name {
    if (old self).has_given(name) {
      @gave_earlier(name, result) and @turn_of(name) == (old self).turn_of(name)
    }
  }

  @pass_over_used()
  name = @next
  @next += 1

  // Only the latest run may grow, because a group's age is the turn of its name's run. If this name
  // joined an earlier run that ends just below it, it would seem older than every later run's.
  run = if @run_with(name - 1) is some(latest) and latest.turn == @runs.size - 1 {
    Run { ..latest, end: @next }
  } else {
    Run { first: name, end: @next, turn: @runs.size }
  }

  _ = @runs.put(run.first, run)
  name
}

fn Register.pass_over_used(edit self) {
  claim old @next <= @next and not @has_given(@next) and identical(@runs, old @runs)
  claim every name in old @next..@next { @has_given(name) }

  start = @next
  while @run_with(@next) is some(run) {
    decreases Int.max_value() - @next
    invariant start <= @next and identical(@runs, old @runs)
    invariant every name in start..@next { @has_given(name) }

    @next = @shortcuts.swap_remove(@next) else run.end
  }

  if @next > start { @shortcuts[start] = @next }
}

// A key that sorts names in the order that they were given out.
pub fn Register.seniority(self, name: Name) -> (Size, Name) {
  proved require @has_given(name)
  claim result.0 == @turn_of(name) and result.1 == name

  // Every checkpoint asks this of every group, so the usual case skips the search.
  if @runs.size == 1 { return (0, name) }
  run = @run_with(name) else panic("the name has been given out")
  (run.turn, name)
}

fn Register.run_with(self, name: Name) -> Run? {
  claim (result is not none) == @has_given(name)
  claim if result is some(run) { run.turn == @turn_of(name) }

  nearest = try @runs.iter().at_most(name).descending().first()
  if name < nearest.value.end { nearest.value } else { none }
}

// Claims are written in terms of these definitions, which are never compiled.

spec fn Run.has(self, name: Name) -> Bool { @first <= name < @end }

pub spec fn Register.has_given(self, name: Name) -> Bool { is_in_a_run(@runs, name) }

spec fn is_in_a_run(runs: SortedMap<Name, Run>, name: Name) -> Bool {
  opaque
  any entry in runs.entries() { entry.value.has(name) }
}

// Since `before`, it has given out just the free names that it has counted through.
pub spec fn Register.has_counted_from(self, before: Register) -> Bool {
  before.next <= @next and every name: Name {
    @has_given(name) == (before.has_given(name) or before.next <= name < @next)
  }
}

pub spec fn Register.has_given_since(self, before: Register, name: Name) -> Bool {
  @has_given(name) and not before.has_given(name)
}

pub spec fn Register.turn_of(self, name: Name) -> Int {
  opaque
  entry = @runs.entries().first_where(each => each.value.has(name)) else return @runs.size
  entry.value.turn
}

pub spec fn Register.gave_earlier(self, name: Name, other: Name) -> Bool {
  @turn_of(name) < @turn_of(other) or (@turn_of(name) == @turn_of(other) and name < other)
}

// Both have given out the same names, in the same order, and passed over the same ones.
pub spec fn Register.has_history_of(self, other: Register) -> Bool {
  identical(@runs, other.runs) and identical(@shortcuts, other.shortcuts)
}
