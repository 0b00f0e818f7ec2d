// Gives out names, and remembers which it has given and in what order.

import ./events { Name }

const highest_start = 1_000_000_000_000_000

// Each case holds the number that was refused.
pub type BadName = too_low(Name) | too_high(Name) | already_used(Name)

pub BadName is Shown {
  fn text(self) -> Text {
    match self {
      :too_low(name) => "the next name can't be {name}, which is below 1"
      :too_high(name) =>
        "the next name can't be {name}, which is above {highest_start.with_commas()}"
      :already_used(name) => "the next name can't be {name}, which has already been given out"
    }
  }
}

// The names from `first` to just below `end` were given out one after another. `turn` is the number
// of runs that came before.
type Run { first: Name, end: Name, turn: Size }

// Counting goes on from `next`. There's only one run until that's set to something else, so the
// register doesn't grow with the number of names.
pub type Register { runs: List<Run>, pub readonly next: Name }
  // The runs are in order of name, and don't overlap.
  claim every run in @runs { run.first < run.end }
  claim every j in 0..@runs.size {
    every i in 0..j { @runs[i].end <= @runs[j].first }
  }

pub fn Register.new() -> Register {
  claim result.next == 1 and every name: Name { not result.has_given(name) }

  Register { runs: [], next: 1 }
}

pub fn Register.set_next(edit self, name: Name) fails BadName {
  claim succeeds == (1 <= name <= 1_000_000_000_000_000 and not (old self).has_given(name))
  claim if fails { identical(self, old self) } else { @next == name and @has_history_of(old self) }

  if name < 1 { fail :too_low(name) }
  if name > highest_start { fail :too_high(name) }
  if @runs.get(@position(name)) is some(run) and run.first <= name { fail :already_used(name) }
  @next = name
}

// Returns the first name from `next` on that hasn't been given out.
pub fn Register.give(edit self) -> Name {
  claim old @next <= result and @next == result + 1 and not (old self).has_given(result)
  claim every name in old @next..result { (old self).has_given(name) }
  claim every name: Name {
    @has_given(name) == ((old self).has_given(name) or name == result)
  }

  var name = @next, at = @position(name)
  while at < @runs.size and @runs[at].first <= name {
    name = @runs[at].end
    at += 1
  }

  @next = name + 1
  if at > 0 and @runs[at - 1].end == name and @runs[at - 1].turn == @runs.size - 1 {
    @runs[at - 1].end = @next
  } else {
    @runs.insert(at, Run { first: name, end: @next, turn: @runs.size })
  }

  name
}

// A key that sorts names in the order that they were given out.
pub fn Register.seniority(self, name: Name) -> (Size, Name) {
  proved require @has_given(name)

  (@runs[@position(name)].turn, name)
}

// The position of the run that has this name, or else of the first run above it.
fn Register.position(self, name: Name) -> Int { @runs.partition_point(run => run.end <= name) }

// Claims are written in terms of these definitions, which are never compiled.

pub spec fn Register.has_given(self, name: Name) -> Bool {
  any run in @runs { run.first <= name < run.end }
}

// Since `before`, it has given out just the free names that it has counted through.
pub spec fn Register.has_counted_from(self, before: Register) -> Bool {
  before.next <= @next and every name: Name {
    @has_given(name) == (before.has_given(name) or before.next <= name < @next)
  }
}

pub spec fn Register.has_given_since(self, before: Register, name: Name) -> Bool {
  @has_given(name) and not before.has_given(name)
}

pub spec fn Register.gave_earlier(self, name: Name, other: Name) -> Bool {
  any run in @runs {
    run.first <= name < run.end and any later in @runs {
      later.first <= other < later.end
        and (run.turn < later.turn or (run.turn == later.turn and name < other))
    }
  }
}

// Both have given out the same names, in the same order.
pub spec fn Register.has_history_of(self, other: Register) -> Bool { identical(@runs, other.runs) }
