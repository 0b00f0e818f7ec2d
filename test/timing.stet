// Times the inputs that a tracker could be needlessly slow on.

import graph
import lifestories { Event, Name, Point, Report, Settings, Tracker }
import random { Rng }

import ../tests/helpers { look, put, street }
import ./checks { confirm, confirm_time }

fn since(start: MonotonicTime) -> Duration { Clock.monotonic() - start }

fn first_report(indexes: [List<Int>]) -> Report {
  var tracker = Tracker.new(Settings { ..street, cell_widths: List.filled(indexes[0].size, 1.0) })
  for index in indexes {
    tracker.add(Point { time: Moment.epoch(), position: index.map(n => F64(n)) })
  }

  tracker.checkpoint(Moment.epoch())
}

// 20,000 customers have 20 yes/no habits each. A yes to the last one is `last_yes`.
fn habits(last_yes: Int) -> List<List<Int>> {
  List.filled_by(20_000, customer => {
    bits = 40_503 * customer % 1_048_576
    List.filled_by(19, axis => (bits >> (19 - axis)) & 1) + [(bits & 1) * last_yes]
  })
}

fn one_crowd_of_habits() {
  case = "20 yes/no axes"
  start = Clock.monotonic()
  report = first_report(habits(1))
  confirm_time(case, since(start), 10s)
  confirm(report.events == [:birth(1)], "{case}: one birth")
  confirm(report.groups[0].cells.size == 20_000, "{case}: every cell")
}

fn two_crowds_of_habits() {
  case = "20 yes/no axes, of which only the last tells two crowds apart"
  start = Clock.monotonic()
  report = first_report(habits(2))
  confirm_time(case, since(start), 10s)
  confirm(report.events == [:birth(1), :birth(2)], "{case}: two births")
  for at, group in report.groups {
    confirm(group.cells.size == 10_000, "{case}: every cell")
    confirm(
      group.cells.all(cell => cell.index[19] == 2 * at),
      "{case}: each crowd in its own group",
    )
  }
}

// How cells are spread along each axis. In `alike_at_first`, only the last few axes vary, and in
// `apart_at_last`, they're all yes/no but for a wide one at the end.
type Shape = yes_no | mostly_no | three_way | bell | alike_at_first | apart_at_last

fn random_index(edit rng: Rng, shape: Shape, axes: Size) -> List<Int> {
  List.filled_by(axes, axis => match shape {
    :yes_no => rng.below(2)
    :mostly_no => Int(rng.chance(0.1))
    :three_way => rng.below(3)
    :bell => rng.below(2) + rng.below(2) + Int(rng.chance(0.1))
    :alike_at_first => if axis < axes - 8 { 0 } else { rng.below(4) }
    :apart_at_last => rng.below(if axis < axes - 1 { 2 } else { 10_000 })
  })
}

// Groups sorted cells by plainly comparing every pair.
fn plain_groups(indexes: [List<Int>]) -> List<List<List<Int>>> {
  var sets = graph.UnionFind.new()
  for j, b in indexes {
    for i, a in indexes[..j] {
      if every axis in 0..a.size { -1 <= a[axis] - b[axis] <= 1 } { _ = sets.union(i, j) }
    }
  }

  var groups = Map<Size, List<List<Int>>>()
  for at, index in indexes { groups.get_or_insert(sets.find(at), []).push(index) }
  groups.values()
}

// Whatever the shape, a checkpoint finds those groups, and doesn't take much longer.
fn compare_with_pairs(edit rng: Rng, shape: Shape, axes: Size) {
  case = "{axes} axes, {shape.name}"
  indexes = Set.of(List.filled_by(5000, _ => random_index(edit rng, shape, axes))).keys().sorted()
  plain_start = Clock.monotonic()
  expected = plain_groups(indexes)
  start = Clock.monotonic()
  report = first_report(indexes)

  // The machine may be busy.
  confirm_time(case, since(start), (start - plain_start) * 2 + 250ms)
  found = report.groups.map(group => group.cells.map(cell => cell.index.map(n => Int(n))))
  confirm(found == expected, "{case}: the same groups")
}

// The last round's groups have faded by this one, which has `births` new ones in other cells.
fn round_of_births(edit tracker: Tracker, round: Int, births: Size) -> List<Event> {
  for at in 0..births { put(edit tracker, round % 2 * 10 + 2 * at, time: 1h * round) }
  look(edit tracker, 1h * round).events
}

// The second birth of each round has to pass over every name so far.
fn falling_numbers() {
  case = "25,000 numbers, each one lower than the last"
  start = Clock.monotonic()
  var tracker = Tracker.new(street)
  reports = List.filled_by(25_000, round => {
    tracker.set_next_name(25_000 - round)
    round_of_births(edit tracker, round, 2)
  })

  confirm_time(case, since(start), 2s)
  confirm(reports[0] == [:birth(25_000), :birth(25_001)], "{case}: the first round's names")
  last: List<Event> = [:ending(2), :ending(49_999), :birth(1), :birth(50_000)]
  confirm(reports.last() == last, "{case}: the last round's names")
}

// The order in which numbers are set. `roughly_falling` ones are shuffled with their neighbors,
// `in_turns` goes down three ranges at once, and `between` goes up the even numbers and then down
// the odd ones.
type Order = rising | falling | roughly_falling | shuffled | in_turns | between

fn numbers_in(edit rng: Rng, order: Order, count: Size) -> List<Name> {
  List.filled_by(count, at => match order {
    :rising => 2 * at + 1
    :falling => count - at
    :roughly_falling => count - at + rng.below(4)
    :shuffled => 1 + rng.below(2 * count)
    :in_turns => at % 3 * 10 * count + count - at / 3
    :between => if at < count / 2 { 2 * at + 2 } else { 2 * (count - at) - 1 }
  })
}

// Whatever numbers are set, giving out names doesn't take much longer than just counting up.
fn compare_with_counting(edit rng: Rng, order: Order) {
  case = "numbers set, {order.name}"
  numbers = numbers_in(edit rng, order, 40_000)

  // A round with one birth leaves a gap after it, or fills one without passing over anything.
  births = List.filled_by(numbers.size, at => {
    if order is :between and at < numbers.size / 2 { 1 } else { 1 + rng.below(3) }
  })

  plain_start = Clock.monotonic()
  var plain = Tracker.new(street), tracker = Tracker.new(street)
  for round, count in births { _ = round_of_births(edit plain, round, count) }

  start = Clock.monotonic()
  for round, count in births {
    tracker.set_next_name(numbers[round]) catch :already_used(_) {}
    _ = round_of_births(edit tracker, round, count)
  }

  confirm_time(case, since(start), (start - plain_start) * 5 + 500ms)
}

fn main() {
  one_crowd_of_habits()
  two_crowds_of_habits()
  falling_numbers()

  var rng = random.new(1)
  for shape in Shape.all {
    for axes in [10, 20, 60] { compare_with_pairs(edit rng, shape, axes) }
  }

  for order in Order.all { compare_with_counting(edit rng, order) }
}
