// Compares a Tracker with a slow model, which keeps every point and is written from the spec's
// words.

import lifestories { Cell, Event, Group, Name, Point, Report, Settings, Tracker }
import random { Rng }

import ./helpers { names }

type Axes = Int where 1 <= it <= 3
type Index = List<Int>
type Patch = List<Index>
type Sample { time: Moment, index: Index }

// `whole` streams have a few whole half-lives, so weights are exact and ties are common.
// `offbeat` ones have the same points, but some checkpoints fall between the half-lives, so those
// weights are rounded. In `ragged` ones, times are any microsecond, and there are lulls in which
// cells are forgotten.
type Rhythm = whole | offbeat | ragged

// Which of the optional settings a stream has.
type Options = neither | keeping | naming | both

fn weights_at(samples: [Sample], now: Moment, half_life: Duration) -> Map<Index, F64> {
  var weights = Map<Index, F64>()
  for sample in samples.filter(each => each.time <= now) {
    half_lives = F64((now - sample.time).micros()) / F64(half_life.micros())
    weights.get_or_insert(sample.index, 0.0) += 0.5.pow(half_lives)
  }

  weights
}

// The weight reaches the target, or falls short by no more than a billionth of the target.
fn is_enough(weight: F64, target: F64) -> Bool { target - weight <= target / 1e9 }

fn are_neighbors(a: Index, b: Index) -> Bool {
  every axis in 0..a.size { (a[axis] - b[axis]).abs() <= 1 }
}

fn connected_to(start: Index, warm: Map<Index, F64>) -> Set<Index> {
  var found = Set.of([start]), done = 0
  while done < found.size {
    for index, _ in warm {
      if are_neighbors(index, found.key_at(done)) { found.add(index) }
    }

    done += 1
  }

  found
}

fn index_of(cell: Cell) -> Index { cell.index.map(n => Int(n)) }

fn indexes(group: Group) -> List<Index> { group.cells.map(index_of) }

// The model fades each point in one step, and a Tracker in many, so they round differently.
fn is_same_weight(actual: F64, expected: F64, rhythm: Rhythm) -> Bool {
  match rhythm {
    :whole => actual == expected
    :offbeat | :ragged => (actual - expected).abs() <= 1e-12 * expected
  }
}

fn keep_weight(settings: Settings) -> F64 { settings.keep_weight else settings.dense_weight }

fn warm_cells(weights: Map<Index, F64>, previous: [Group], settings: Settings) -> Map<Index, F64> {
  grouped = Set.of(previous.flat_map(group => indexes(group)))
  weights.filter((index, weight) => {
    is_enough(weight, settings.dense_weight)
      or (grouped.has(index) and is_enough(weight, keep_weight(settings)))
  })
}

// Each patch is in order, and so is the list.
fn patches_of(warm: Map<Index, F64>) -> List<Patch> {
  var patches = List<Patch>()
  for index in warm.keys().sorted() {
    if not patches.any(patch => patch.has(index)) {
      patches.push(connected_to(index, warm).keys().sorted())
    }
  }

  patches
}

fn earns_name(patch: Patch, weights: Map<Index, F64>, settings: Settings) -> Bool {
  is_enough(patch.sum(index => weights[index]), settings.naming_weight else return true)
}

fn check_groups(groups: [Group], expected: [Patch], weights: Map<Index, F64>, rhythm: Rhythm) {
  expect groups.map(group => indexes(group)).sorted() == expected
  for group in groups { check_weights(group.cells, weights, rhythm) }
}

fn check_weights(cells: [Cell], weights: Map<Index, F64>, rhythm: Rhythm) {
  for cell in cells {
    expect is_same_weight(cell.weight, weights[index_of(cell)], rhythm)
  }
}

// Strays are the cells that reach dense_weight but are in no group, in order.
fn check_strays(report: Report, weights: Map<Index, F64>, settings: Settings, rhythm: Rhythm) {
  grouped = Set.of(report.groups.flat_map(group => indexes(group)))
  expected = weights.filter((index, weight) => {
    is_enough(weight, settings.dense_weight) and not grouped.has(index)
  })

  expect report.strays.map(index_of) == expected.keys().sorted()
  check_weights(report.strays, weights, rhythm)
}

// The earlier group's weights were compared with the model's when it was reported.
fn weight_in(earlier: Group, patch: Patch) -> F64 {
  earlier.cells.filter(cell => patch.has(index_of(cell))).sum(cell => cell.weight)
}

fn shared_weight(earlier: Group, later: Group) -> F64 { weight_in(earlier, indexes(later)) }

// The group that a name belongs to once the report's mergers have happened.
fn destination(name: Name, report: Report) -> Name {
  for event in report.events {
    if event is :merger(survivor, absorbed) and absorbed.has(name) { return survivor }
  }

  name
}

fn offshoots(name: Name, report: Report) -> List<Name> {
  report.events.flat_map(event => match event {
    :split(parent, parts) if parent == name => parts
    else => List<Name>()
  })
}

// Of the parts that tie with the largest, this is the one that has the lowest of the group's cells.
fn heir_of(earlier: Group, patches: [Patch]) -> Patch? {
  parts = patches.filter(patch => weight_in(earlier, patch) > 0.0)
  most = try parts.map(part => weight_in(earlier, part)).max()
  tied = parts.filter(part => is_enough(weight_in(earlier, part), most))
  for index in indexes(earlier) {
    if tied.first_where(part => part.has(index)) is some(heir) { return heir }
  }

  panic("the largest has one of its cells")
}

// Of the groups that tie with the one that brings the most to a merger, this is the oldest.
fn oldest_of_heaviest(rivals: [Group], later: Group) -> Name {
  most = rivals.map(earlier => shared_weight(earlier, later)).max() else panic("there's a rival")
  tied = rivals.filter(earlier => is_enough(shared_weight(earlier, later), most))
  names(tied).min() else panic("the largest ties with itself")
}

fn check_story(previous: [Group], patches: [Patch], report: Report) {
  for earlier in previous {
    parts = report.groups.filter(later => shared_weight(earlier, later) > 0.0)
    expect report.events.has(:ending(earlier.name)) == parts.is_empty()
    expect report.events.any(event => event is :split(name, _) and name == earlier.name)
      == (parts.size > 1)
    if parts.is_empty() { continue }

    // The events lead to each of the group's parts once, and its own name to the largest.
    reached =
      ([earlier.name] + offshoots(earlier.name, report)).map(name => destination(name, report))
    expect reached.sorted() == names(parts)
    expect parts.any(part => part.name == reached[0] and heir_of(earlier, patches) == indexes(part))
  }

  for later in report.groups {
    sources = previous.filter(earlier => shared_weight(earlier, later) > 0.0)
    expect report.events.has(:birth(later.name)) == sources.is_empty()
    expect report.events.any(event => event is :merger(name, _) and name == later.name)
      == (sources.size > 1)
    if sources.is_empty() { continue }

    // A part that has only just split off never displaces an older name.
    keepers = sources.filter(earlier => heir_of(earlier, patches) == indexes(later))
    if keepers.is_empty() {
      expect offshoots(oldest_of_heaviest(sources, later), report).has(later.name)
    } else {
      expect later.name == oldest_of_heaviest(keepers, later)
    }
  }
}

// A group ends exactly when none of its cells reaches keep_weight, and one whose name is new
// reaches naming_weight.
fn check_lives(previous: [Group], report: Report, weights: Map<Index, F64>, settings: Settings) {
  lasting = weights.filter((_, weight) => is_enough(weight, keep_weight(settings)))
  for earlier in previous {
    expect report.events.has(:ending(earlier.name))
      == not indexes(earlier).any(index => lasting.has(index))
  }

  for later in report.groups {
    expect names(previous).has(later.name) or earns_name(indexes(later), weights, settings)
  }
}

// Splits and endings come first, by age, and then mergers and births, by lowest cell.
fn check_order(report: Report) {
  places = report.events.map(event => match event {
    :split(name, _) | :ending(name) => (1, name, Index())
    :merger(name, _) | :birth(name) => {
      group = report.groups.first_where(each => each.name == name) else panic("it's reported")
      (2, 0, indexes(group)[0])
    }
  })

  expect every at in 1..places.size { places[at - 1] < places[at] }
}

fn new_names(events: [Event]) -> List<Name> {
  events.flat_map(event => match event {
    :birth(name) => [name]
    :split(_, parts) => parts
    :merger(_, _) | :ending(_) => List<Name>()
  })
}

// Names count up from 1, so none is used twice.
fn check_new_names(events: [Event], edit used: Set<Name>) {
  for name in new_names(events) {
    expect name == used.size + 1
    used.add(name)
  }
}

// A second tracker, which gets the same points and has its next name set at random. `given` has its
// names for the first tracker's #1, #2 and so on.
type Twin {
  tracker: Tracker,
  rng: Rng,
  next: Name = 1,
  given: List<Name> = [],
  refused: Int = 0,
  passed_over: Int = 0,
}

// Each number is near a limit or a name, so it's often refused, or soon counts up to a used one.
fn Twin.set_numbers(edit self) {
  limit = 1_000_000_000_000_000
  for _ in 0..@rng.below(3) {
    name = pick(edit @rng, [1, 50, limit] + @given) + @rng.below(7) - 3
    if 1 <= name <= limit and not @given.has(name) {
      @tracker.set_next_name(name)
      @next = name
    } else {
      expect @tracker.set_next_name(name) fails _
      @refused += 1
    }
  }
}

// Its report is the first tracker's, apart from what the groups are called.
fn Twin.check(edit self, time: Moment, original: Report) {
  for _ in new_names(original.events) {
    while @given.has(@next) {
      @next += 1
      @passed_over += 1
    }

    @given.push(@next)
    @next += 1
  }

  previous = names(@tracker.groups)
  report = @tracker.checkpoint(time)
  expect report == renamed(original, @given)
  expect lifestories.apply_events(previous, report.events) == names(report.groups)
}

fn renamed(report: Report, given: [Name]) -> Report {
  groups = report.groups.map(group => Group { ..group, name: given[group.name - 1] })
  events = report.events.map(event => match event {
    :birth(name) => Event.birth(given[name - 1])
    :split(name, parts) => Event.split(given[name - 1], parts.map(part => given[part - 1]))
    :merger(name, parts) => Event.merger(given[name - 1], parts.map(part => given[part - 1]))
    :ending(name) => Event.ending(given[name - 1])
  })

  Report { ..report, groups: groups.sorted_by(group => group.name), events }
}

fn pick<T: Copy>(edit rng: Rng, choices: [T]) -> T { choices[rng.below(choices.size)] }

fn random_settings(edit rng: Rng, axes: Axes, rhythm: Rhythm, options: Options) -> Settings {
  // Weights often land on the threshold itself, except in the ragged streams.
  dense_weight = match rhythm {
    :whole | :offbeat => pick(edit rng, [0.25, 1.0, 1.5, 3.0])
    :ragged => pick(edit rng, [1e-9, 0.3, 1.1, 1.7, 3.3])
  }

  var settings = Settings {
    cell_widths: List.filled_by(axes, _ => pick(edit rng, [0.1, 0.125, 0.5, 0.7, 2.0, 10.0])),
    half_life: pick(edit rng, [3us, 7ms, 1.5s, 1m, 97m, 1000h]),
    dense_weight,
  }

  if options is :keeping | :both {
    settings.keep_weight = dense_weight * pick(edit rng, [0.125, 0.25, 0.5, 0.75, 1.0])
  }

  if options is :naming | :both {
    settings.naming_weight = dense_weight * pick(edit rng, [0.5, 2.0, 3.0, 5.0, 12.0])
  }

  settings
}

// A time of up to `count` half-lives.
fn random_wait(edit rng: Rng, count: Int, half_life: Duration, rhythm: Rhythm) -> Duration {
  match rhythm {
    :whole | :offbeat => half_life * rng.below(count + 1)
    :ragged => 1us * rng.below(half_life.micros() * count + 1)
  }
}

// How many half-lives a ragged stream may wait for its next checkpoint. A long wait is one in which
// some or all of the cells are forgotten.
fn longest_wait(edit rng: Rng) -> Int {
  if rng.chance(0.15) { pick(edit rng, [25, 60]) } else { 2 }
}

// A point that may be late or early. The grid is small, so that groups meet.
fn random_sample(edit rng: Rng, now: Moment, settings: Settings, rhythm: Rhythm) -> Sample {
  axes = settings.cell_widths.size
  side = [20, 7, 5][axes - 1]
  reach = if rhythm is :ragged and rng.chance(0.1) { 30 } else { 2 }
  earliest = now - settings.half_life * reach
  Sample {
    time: earliest + random_wait(edit rng, 2 * reach, settings.half_life, rhythm),
    index: List.filled_by(axes, _ => rng.below(side) - 2),
  }
}

// Somewhere in the cell, which may be on its lower edge, less than a billionth of its width below
// that, or just over a billionth below its upper one.
fn random_position(edit rng: Rng, index: Index, widths: [F64]) -> List<F64> {
  List.filled_by(index.size, axis => {
    (F64(index[axis]) + pick(edit rng, [-0.9e-9, 0.0, 0.25, 0.5, 0.999, 1.0 - 1.1e-9]))
      * widths[axis]
  })
}

// What a stream came to, which shows whether it tried anything.
type Coverage {
  events: List<Event> = [],
  forgotten: Int = 0,
  strays: Int = 0,
  refused: Int = 0,
  passed_over: Int = 0,
}

// Checks every report of a random stream.
fn check_stream(seed: Int, axes: Axes, rhythm: Rhythm, options: Options) -> Coverage {
  var rng = random.new(seed)
  settings = random_settings(edit rng, axes, rhythm, options)
  var tracker = Tracker.new(settings), samples = List<Sample>()
  var previous = List<Group>(), used = Set<Name>(), coverage = Coverage {}
  var twin = Twin { tracker: Tracker.new(settings), rng: random.new(~seed) }
  var now = Moment.epoch() + 1us * pick(edit rng, [0, -123_456_789, 1_800_000_000_654_321])
  for step in 0..15 {
    now += match rhythm {
      :whole | :offbeat => settings.half_life
      :ragged => random_wait(edit rng, longest_wait(edit rng), settings.half_life, rhythm)
    }

    // The optional settings make groups last, so it takes a quiet spell to end them.
    is_quiet = options is not :neither and 7 <= step < 12
    count = if is_quiet { 0 } else { rng.below(40 * axes) }
    for _ in 0..count {
      sample = random_sample(edit rng, now, settings, rhythm)
      position = random_position(edit rng, sample.index, settings.cell_widths)
      tracker.add(Point { time: sample.time, position })
      twin.tracker.add(Point { time: sample.time, position })
      samples.push(sample)
    }

    twin.set_numbers()
    if rng.chance(0.2) { continue }
    is_off_beat = rhythm is :offbeat and rng.chance(0.5)
    time = if is_off_beat { now - 1us * rng.below(settings.half_life.micros()) } else { now }
    report = tracker.checkpoint(time)
    weights = weights_at(samples, time, settings.half_life)
    patches = patches_of(warm_cells(weights, previous, settings))
    heirs = previous.filter_map(earlier => heir_of(earlier, patches))
    expected = patches.filter(patch => earns_name(patch, weights, settings) or heirs.has(patch))
    check_groups(report.groups, expected, weights, rhythm)
    check_strays(report, weights, settings, rhythm)
    check_story(previous, patches, report)
    check_lives(previous, report, weights, settings)
    check_order(report)
    check_new_names(report.events, edit used)
    expect lifestories.apply_events(names(previous), report.events) == names(report.groups)
    twin.check(time, report)

    // Looking again changes nothing. A copy looks, so that the stream doesn't depend on it.
    var again = copy tracker
    expect again.checkpoint(time) == Report { ..report, events: [] }

    // A cell is forgotten at a millionth of one point's weight, or of keep_weight if that's less.
    faint = weights.filter((_, weight) => weight <= 1e-6 and weight <= keep_weight(settings) / 1e6)
    samples.retain(sample => sample.time > time or not faint.has(sample.index))
    previous = report.groups
    coverage.events.extend(report.events)
    coverage.forgotten += faint.size
    coverage.strays += report.strays.size
  }

  Coverage { ..coverage, refused: twin.refused, passed_over: twin.passed_over }
}

test "a Tracker agrees with the model exactly, at whole half-lives" (seed: Int, axes: Axes) {
  _ = check_stream(seed, axes, :whole, each(Options.all))
}

test "a Tracker agrees with the model when equal weights are rounded" (seed: Int, axes: Axes) {
  _ = check_stream(seed, axes, :offbeat, each(Options.all))
}

test "a Tracker agrees with the model at any times" (seed: Int, axes: Axes) {
  _ = check_stream(seed, axes, :ragged, each(Options.all))
}

test "the random streams have every kind of event, and the ragged ones forget cells" {
  axes = Axes(each(1..=3))
  rhythm = each(Rhythm.all)
  options = each(Options.all)
  streams = [1, 2, 3, 4, 5, 6].map(seed => check_stream(seed, axes, rhythm, options))
  events = streams.flat_map(stream => stream.events)
  expect events.any(event => event is :birth(_)) and events.any(event => event is :ending(_))
  expect events.any(event => event is :split(_, _)) and events.any(event => event is :merger(_, _))
  expect streams.any(stream => stream.forgotten > 0) == (rhythm is :ragged)
  expect streams.any(stream => stream.strays > 0) == (options is :naming | :both)
}

test "the random streams have numbers that are refused, and names that are passed over" {
  streams = [1, 2, 3, 4, 5, 6].map(seed => check_stream(seed, 1, :whole, :neither))
  expect streams.any(stream => stream.refused > 0) and streams.any(stream => stream.passed_over > 0)
}
