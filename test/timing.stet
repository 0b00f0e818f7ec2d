// Times the inputs that a tracker could be needlessly slow on.

import lifestories { Point, Report, Settings, Tracker }

data Problem { case: Text, problem: Text }

fn confirm(is_true: Bool, case: Str, problem: Str) {
  if not is_true { fail Problem { case, problem } }
}

fn confirm_time(case: Str, start: MonotonicTime, limit: Duration) {
  taken = Clock.monotonic() - start
  confirm(taken < limit, case, "it took {taken}, and {limit} is the limit")
  Console.print("{case}: {taken}, of {limit}")
}

fn tracker_for(axes: Size) -> Tracker {
  Tracker.new(Settings { cell_widths: List.filled(axes, 1.0), half_life: 10m, dense_weight: 1.0 })
}

fn first_report(indexes: [List<Int>]) -> Report {
  var tracker = tracker_for(indexes[0].size)
  for index in indexes {
    tracker.add(Point { time: Moment.epoch(), position: index.map(n => F64(n)) })
  }

  tracker.checkpoint(Moment.epoch())
}

// 20,000 customers have 20 yes/no habits each. A yes to the last one is `last_yes`.
fn habits(last_yes: Int) -> List<List<Int>> {
  List.filled_by(20_000, customer => {
    bits = 40_503 * customer % 1_048_576
    List.filled_by(19, axis => (bits >> (19 - axis)) & 1) + [(bits & 1) * last_yes]
  })
}

fn one_crowd_of_habits() {
  case = "20 yes/no axes"
  start = Clock.monotonic()
  report = first_report(habits(1))
  confirm_time(case, start, 10s)
  confirm(report.events == [:birth(1)], case, "it isn't one birth")
  confirm(report.groups[0].cells.size == 20_000, case, "cells are missing")
}

fn two_crowds_of_habits() {
  case = "20 yes/no axes, of which only the last tells two crowds apart"
  start = Clock.monotonic()
  report = first_report(habits(2))
  confirm_time(case, start, 10s)
  confirm(report.events == [:birth(1), :birth(2)], case, "it isn't two births")
  for at, group in report.groups {
    confirm(group.cells.size == 10_000, case, "cells are missing")
    confirm(group.cells.all(cell => cell.index[19] == 2 * at), case, "the crowds are mixed up")
  }
}

fn main() {
  one_crowd_of_habits()
  two_crowds_of_habits()
}
