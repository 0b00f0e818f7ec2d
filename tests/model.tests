// A slow model of a Tracker, which keeps every point and is written from the spec's words. The
// model comes first, and then the checks of a report against it. comparison.tests runs it.

import lifestories { Cell, Event, Group, Name, Report, Settings }

import ./helpers { names }
import ./streams { Index, Rhythm, Sample }

type Patch = List<Index>

// `previous` has the groups of the latest report.
pub type Model {
  settings: Settings,
  samples: List<Sample> = [],
  previous: List<Group> = [],
  names_given: Int = 0,
  pub readonly forgotten_cells: Int = 0,
}

// How things stand at a checkpoint. `groups` are the patches that are groups.
pub type Outcome {
  time: Moment,
  weights: Map<Index, F64>,
  patches: List<Patch>,
  groups: List<Patch>,
}

pub fn Model.new(settings: Settings) -> Model { Model { settings } }

pub fn Model.add(edit self, sample: Sample) { @samples.push(sample) }

pub fn Model.outcome_at(self, time: Moment) -> Outcome {
  weights = weights_at(@samples, time, @settings.half_life)
  patches = patches_of(warm_cells(weights, @previous, @settings))
  heirs = @previous.filter_map(earlier => heir_of(earlier, patches))
  groups = patches.filter(patch => earns_name(patch, weights, @settings) or heirs.has(patch))
  Outcome { time, weights, patches, groups }
}

// Moves past a checkpoint. The model takes its names from the report, so check that first.
pub fn Model.move_on(edit self, outcome: Outcome, report: Report) {
  @previous = report.groups
  @names_given += new_names(report.events).size

  // A cell is forgotten at a millionth of one point's weight, or of keep_weight if that's less.
  faint =
    outcome.weights.filter((_, weight) => weight <= 1e-6 and weight <= keep_weight(@settings) / 1e6)
  @samples.retain(sample => sample.time > outcome.time or not faint.has(sample.index))
  @forgotten_cells += faint.size
}

fn weights_at(samples: [Sample], now: Moment, half_life: Duration) -> Map<Index, F64> {
  var weights = Map<Index, F64>()
  for sample in samples.filter(each => each.time <= now) {
    half_lives = F64((now - sample.time).micros()) / F64(half_life.micros())
    weights.get_or_insert(sample.index, 0.0) += 0.5.pow(half_lives)
  }

  weights
}

// The weight reaches the target, or falls short by no more than a billionth of the target.
fn is_enough(weight: F64, target: F64) -> Bool { target - weight <= target / 1e9 }

fn are_neighbors(a: Index, b: Index) -> Bool {
  every axis in 0..a.size { (a[axis] - b[axis]).abs() <= 1 }
}

fn connected_to(start: Index, warm: Map<Index, F64>) -> Set<Index> {
  var found = Set.of([start]), done = 0
  while done < found.size {
    for index, _ in warm {
      if are_neighbors(index, found.key_at(done)) { found.add(index) }
    }

    done += 1
  }

  found
}

fn index_of(cell: Cell) -> Index { cell.index.map(n => Int(n)) }

fn indexes(group: Group) -> List<Index> { group.cells.map(index_of) }

fn keep_weight(settings: Settings) -> F64 { settings.keep_weight else settings.dense_weight }

fn warm_cells(weights: Map<Index, F64>, previous: [Group], settings: Settings) -> Map<Index, F64> {
  grouped = Set.of(previous.flat_map(group => indexes(group)))
  weights.filter((index, weight) => {
    is_enough(weight, settings.dense_weight)
      or (grouped.has(index) and is_enough(weight, keep_weight(settings)))
  })
}

// Each patch is in order, and so is the list.
fn patches_of(warm: Map<Index, F64>) -> List<Patch> {
  var patches = List<Patch>()
  for index in warm.keys().sorted() {
    if not patches.any(patch => patch.has(index)) {
      patches.push(connected_to(index, warm).keys().sorted())
    }
  }

  patches
}

fn earns_name(patch: Patch, weights: Map<Index, F64>, settings: Settings) -> Bool {
  is_enough(patch.sum(index => weights[index]), settings.naming_weight else return true)
}

// The earlier group's weights were compared with the model's when it was reported.
fn weight_in(earlier: Group, patch: Patch) -> F64 {
  earlier.cells.filter(cell => patch.has(index_of(cell))).sum(cell => cell.weight)
}

fn shared_weight(earlier: Group, later: Group) -> F64 { weight_in(earlier, indexes(later)) }

// Of the parts that tie with the largest, this is the one that has the lowest of the group's cells.
fn heir_of(earlier: Group, patches: [Patch]) -> Patch? {
  parts = patches.filter(patch => weight_in(earlier, patch) > 0.0)
  most = try parts.map(part => weight_in(earlier, part)).max()
  tied = parts.filter(part => is_enough(weight_in(earlier, part), most))
  for index in indexes(earlier) {
    if tied.first_where(part => part.has(index)) is some(heir) { return heir }
  }

  panic("the largest has one of its cells")
}

// Of the groups that tie with the one that brings the most to a merger, this is the oldest.
fn oldest_of_heaviest(rivals: [Group], later: Group) -> Name {
  most = rivals.map(earlier => shared_weight(earlier, later)).max() else panic("there's a rival")
  tied = rivals.filter(earlier => is_enough(shared_weight(earlier, later), most))
  names(tied).min() else panic("the largest ties with itself")
}

pub fn new_names(events: [Event]) -> List<Name> {
  events.flat_map(event => match event {
    :birth(name) => [name]
    :split(_, parts) => parts
    :merger(_, _) | :ending(_) => List<Name>()
  })
}

// The rest of this file checks a Tracker's report against the model.

pub fn Model.check(self, report: Report, outcome: Outcome, rhythm: Rhythm) {
  check_groups(report.groups, outcome.groups, outcome.weights, rhythm)
  check_strays(report, outcome.weights, @settings, rhythm)
  check_story(@previous, outcome.patches, report)
  check_lives(@previous, report, outcome.weights, @settings)
  check_order(report)
  check_new_names(report.events, @names_given)
  expect lifestories.apply_events(names(@previous), report.events) == names(report.groups)
}

fn check_groups(groups: [Group], expected: [Patch], weights: Map<Index, F64>, rhythm: Rhythm) {
  expect groups.map(group => indexes(group)).sorted() == expected
  for group in groups { check_weights(group.cells, weights, rhythm) }
}

fn check_weights(cells: [Cell], weights: Map<Index, F64>, rhythm: Rhythm) {
  for cell in cells {
    expect is_same_weight(cell.weight, weights[index_of(cell)], rhythm)
  }
}

// The model fades each point in one step, and a Tracker in many, so they round differently.
fn is_same_weight(actual: F64, expected: F64, rhythm: Rhythm) -> Bool {
  match rhythm {
    :whole => actual == expected
    :offbeat | :ragged => (actual - expected).abs() <= 1e-12 * expected
  }
}

// Strays are the cells that reach dense_weight but are in no group, in order.
fn check_strays(report: Report, weights: Map<Index, F64>, settings: Settings, rhythm: Rhythm) {
  grouped = Set.of(report.groups.flat_map(group => indexes(group)))
  expected = weights.filter((index, weight) => {
    is_enough(weight, settings.dense_weight) and not grouped.has(index)
  })

  expect report.strays.map(index_of) == expected.keys().sorted()
  check_weights(report.strays, weights, rhythm)
}

// The group that a name belongs to once the report's mergers have happened.
fn destination(name: Name, report: Report) -> Name {
  for event in report.events {
    if event is :merger(survivor, absorbed) and absorbed.has(name) { return survivor }
  }

  name
}

fn offshoots(name: Name, report: Report) -> List<Name> {
  report.events.flat_map(event => match event {
    :split(parent, parts) if parent == name => parts
    else => List<Name>()
  })
}

fn check_story(previous: [Group], patches: [Patch], report: Report) {
  for earlier in previous {
    parts = report.groups.filter(later => shared_weight(earlier, later) > 0.0)
    expect report.events.has(:ending(earlier.name)) == parts.is_empty()
    expect report.events.any(event => event is :split(name, _) and name == earlier.name)
      == (parts.size > 1)
    if parts.is_empty() { continue }

    // The events lead to each of the group's parts once, and its own name to the largest.
    reached =
      ([earlier.name] + offshoots(earlier.name, report)).map(name => destination(name, report))
    expect reached.sorted() == names(parts)
    expect parts.any(part => part.name == reached[0] and heir_of(earlier, patches) == indexes(part))
  }

  for later in report.groups {
    sources = previous.filter(earlier => shared_weight(earlier, later) > 0.0)
    expect report.events.has(:birth(later.name)) == sources.is_empty()
    expect report.events.any(event => event is :merger(name, _) and name == later.name)
      == (sources.size > 1)
    if sources.is_empty() { continue }

    // A part that has only just split off never displaces an older name.
    keepers = sources.filter(earlier => heir_of(earlier, patches) == indexes(later))
    if keepers.is_empty() {
      expect offshoots(oldest_of_heaviest(sources, later), report).has(later.name)
    } else {
      expect later.name == oldest_of_heaviest(keepers, later)
    }
  }
}

// A group ends exactly when none of its cells reaches keep_weight, and one whose name is new
// reaches naming_weight.
fn check_lives(previous: [Group], report: Report, weights: Map<Index, F64>, settings: Settings) {
  lasting = weights.filter((_, weight) => is_enough(weight, keep_weight(settings)))
  for earlier in previous {
    expect report.events.has(:ending(earlier.name))
      == not indexes(earlier).any(index => lasting.has(index))
  }

  for later in report.groups {
    expect names(previous).has(later.name) or earns_name(indexes(later), weights, settings)
  }
}

// Splits and endings come first, by age, and then mergers and births, by lowest cell.
fn check_order(report: Report) {
  places = report.events.map(event => match event {
    :split(name, _) | :ending(name) => (1, name, Index())
    :merger(name, _) | :birth(name) => {
      group = report.groups.first_where(each => each.name == name) else panic("it's reported")
      (2, 0, indexes(group)[0])
    }
  })

  expect every at in 1..places.size { places[at - 1] < places[at] }
}

// Names count up from 1, so none is used twice.
fn check_new_names(events: [Event], given: Int) {
  for at, name in new_names(events) { expect name == given + at + 1 }
}
