// A second tracker for comparison.tests, which gets the same points as the first and has its next
// name set at random.

import lifestories { Event, Group, Name, Point, Report, Settings, Tracker }
import random { Rng }

import ./helpers { names }
import ./model { new_names }
import ./streams { pick }

// `given` has its names for the first tracker's #1, #2 and so on.
pub type Twin {
  tracker: Tracker,
  rng: Rng,
  next: Name = 1,
  given: List<Name> = [],
  pub readonly refused: Int = 0,
  pub readonly passed_over: Int = 0,
}

pub fn Twin.new(settings: Settings, seed: Int) -> Twin {
  Twin { tracker: Tracker.new(settings), rng: random.new(seed) }
}

pub fn Twin.add(edit self, point: Point) { @tracker.add(point) }

// Each number is near a limit or a name, so it's often refused, or soon counts up to a used one.
pub fn Twin.set_numbers(edit self) {
  limit = 1_000_000_000_000_000
  for _ in 0..@rng.below(3) {
    name = pick(edit @rng, [1, 50, limit] + @given) + @rng.below(7) - 3
    if 1 <= name <= limit and not @given.has(name) {
      @tracker.set_next_name(name)
      @next = name
    } else {
      expect @tracker.set_next_name(name) fails _
      @refused += 1
    }
  }
}

// Its report is the first tracker's, apart from what the groups are called.
pub fn Twin.check(edit self, time: Moment, original: Report) {
  for _ in new_names(original.events) {
    while @given.has(@next) {
      @next += 1
      @passed_over += 1
    }

    @given.push(@next)
    @next += 1
  }

  previous = names(@tracker.groups)
  report = @tracker.checkpoint(time)
  expect report == renamed(original, @given)
  expect lifestories.apply_events(previous, report.events) == names(report.groups)
}

fn renamed(report: Report, given: [Name]) -> Report {
  groups = report.groups.map(group => Group { ..group, name: given[group.name - 1] })
  events = report.events.map(event => match event {
    :birth(name) => Event.birth(given[name - 1])
    :split(name, parts) => Event.split(given[name - 1], parts.map(part => given[part - 1]))
    :merger(name, parts) => Event.merger(given[name - 1], parts.map(part => given[part - 1]))
    :ending(name) => Event.ending(given[name - 1])
  })

  Report { ..report, groups: groups.sorted_by(group => group.name), events }
}
