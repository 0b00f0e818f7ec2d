// Compares a Tracker with a slow model, which keeps every point and is written from the spec's
// words. Times are whole half-lives, so weights are exact and ties are common.

import lifestories { Event, Group, Name, Point, Report, Settings, Tracker }
import random { Rng }

// Streams stay under the 20 half-lives after which a Tracker may forget a point.
const last_minute = 14
const dense_weight = 1.5

type Axes = Int where 1 <= it <= 3
type Index = List<Int>
type Sample { minute: Int, index: Index }

fn moment(minute: Int) -> Moment { Moment.epoch() + 1m * minute }

fn weights_at(samples: [Sample], now: Int) -> Map<Index, F64> {
  var weights = Map<Index, F64>()
  for sample in samples.filter(each => each.minute <= now) {
    weights.get_or_insert(sample.index, 0.0) += 1.0 / F64(1 << (now - sample.minute))
  }

  weights
}

fn are_neighbors(a: Index, b: Index) -> Bool {
  every axis in 0..a.size { (a[axis] - b[axis]).abs() <= 1 }
}

fn connected_to(start: Index, dense: Map<Index, F64>) -> Set<Index> {
  var found = Set.of([start]), done = 0
  while done < found.size {
    for index, _ in dense {
      if are_neighbors(index, found.key_at(done)) { found.add(index) }
    }

    done += 1
  }

  found
}

fn indexes(group: Group) -> List<Index> { group.cells.map(cell => cell.index.map(n => Int(n))) }

fn names(groups: [Group]) -> List<Name> { groups.map(group => group.name) }

fn check_groups(groups: [Group], weights: Map<Index, F64>) {
  dense = weights.filter((_, weight) => weight >= dense_weight)
  expect groups.flat_map(group => indexes(group)).sorted() == dense.keys().sorted()
  for group in groups {
    members = indexes(group)
    expect members == connected_to(members[0], dense).keys().sorted()
    expect group.cells.map(cell => cell.weight) == members.map(index => dense[index])
  }
}

// `weights` are those that the previous checkpoint's points have now.
fn shared_weight(earlier: Group, later: Group, weights: Map<Index, F64>) -> F64 {
  kept = indexes(later)
  indexes(earlier).filter(index => kept.has(index)).sum(index => weights[index])
}

// The group that a name belongs to once the report's mergers have happened.
fn destination(name: Name, report: Report) -> Name {
  for event in report.events {
    if event is :merger(survivor, absorbed) and absorbed.has(name) { return survivor }
  }

  name
}

fn offshoots(name: Name, report: Report) -> List<Name> {
  report.events.flat_map(event => match event {
    :split(parent, parts) if parent == name => parts
    else => List<Name>()
  })
}

fn check_story(previous: [Group], report: Report, weights: Map<Index, F64>) {
  for earlier in previous {
    parts = report.groups.filter(later => shared_weight(earlier, later, weights) > 0.0)
    expect report.events.has(:ending(earlier.name)) == parts.is_empty()
    if parts.is_empty() { continue }

    // The events lead to each of the group's parts once, and its own name to the largest.
    reached =
      ([earlier.name] + offshoots(earlier.name, report)).map(name => destination(name, report))
    expect reached.sorted() == names(parts)
    heir = parts.first_where(part => part.name == reached[0]) else panic("it's among the parts")
    most = shared_weight(earlier, heir, weights)
    expect parts.all(part => shared_weight(earlier, part, weights) <= most)

    // It only loses its name to a group that brings more, or as much and is older.
    winner = previous.first_where(other => other.name == heir.name) else panic("a new name won")
    expect (shared_weight(winner, heir, weights), -winner.name) >= (most, -earlier.name)
  }

  for later in report.groups {
    sources = previous.count(earlier => shared_weight(earlier, later, weights) > 0.0)
    expect report.events.has(:birth(later.name)) == (sources == 0)
    expect report.events.any(event => event is :merger(name, _) and name == later.name)
      == (sources > 1)
  }
}

fn check_new_names(events: [Event], edit used: Set<Name>) {
  for event in events {
    new_names: List<Name> = match event {
      :birth(name) => [name]
      :split(_, parts) => parts
      :merger(_, _) | :ending(_) => []
    }

    for name in new_names {
      expect not used.has(name)
      used.add(name)
    }
  }
}

// A point that may be up to two minutes late or early. The grid is small, so that groups meet.
fn random_sample(edit rng: Rng, axes: Axes, now: Int) -> Sample {
  side = [20, 7, 5][axes - 1]
  Sample { minute: now - 2 + rng.below(5), index: List.filled_by(axes, _ => rng.below(side) - 2) }
}

// Checks every report of a random stream, and returns all of their events.
fn check_stream(seed: Int, axes: Axes) -> List<Event> {
  widths = [0.5, 2.0, 10.0][..axes]
  var tracker = Tracker.new(Settings { cell_widths: widths, half_life: 1m, dense_weight })
  var rng = random.new(seed), samples = List<Sample>(), counted = List<Sample>()
  var previous = List<Group>(), used = Set<Name>(), events = List<Event>()
  for now in 0..=last_minute {
    for _ in 0..rng.below(40 * axes) {
      sample = random_sample(edit rng, axes, now)
      position = List.filled_by(axes, axis => (F64(sample.index[axis]) + 0.5) * widths[axis])
      tracker.add(Point { time: moment(sample.minute), position })
      samples.push(sample)
    }

    if rng.chance(0.2) { continue }
    report = tracker.checkpoint(moment(now))
    check_groups(report.groups, weights_at(samples, now))
    check_story(previous, report, weights_at(counted, now))
    check_new_names(report.events, edit used)
    expect lifestories.apply_events(names(previous), report.events) == names(report.groups)

    counted = samples.filter(sample => sample.minute <= now)
    previous = report.groups
    events.extend(report.events)
  }

  events
}

test "a Tracker agrees with the model" (seed: Int, axes: Axes) { _ = check_stream(seed, axes) }

test "the random streams have every kind of event" {
  axes = Axes(each(1..=3))
  events = [1, 2, 3].flat_map(seed => check_stream(seed, axes))
  expect events.any(event => event is :birth(_)) and events.any(event => event is :ending(_))
  expect events.any(event => event is :split(_, _)) and events.any(event => event is :merger(_, _))
}
