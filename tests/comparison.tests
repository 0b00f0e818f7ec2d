// Compares a Tracker with the slow model, and with its twin, on random streams.

import lifestories { Event, Report, Tracker }

import ./model { Model }
import ./streams { Axes, Options, Rhythm, random_stream }
import ./twin { Twin }

// Checks every report of a random stream.
fn check_stream(seed: Int, axes: Axes, rhythm: Rhythm, options: Options) -> Coverage {
  stream = random_stream(seed, axes, rhythm, options)
  var tracker = Tracker.new(stream.settings), reports = List<Report>()
  var model = Model.new(stream.settings), twin = Twin.new(stream.settings, ~seed)
  for step in stream.steps {
    match step {
      :point(sample, point) => {
        tracker.add(point)
        model.add(sample)
        twin.add(point)
      }
      :end_of_round => twin.set_numbers()
      :checkpoint(time) => {
        report = tracker.checkpoint(time)
        outcome = model.outcome_at(time)
        model.check(report, outcome, rhythm)
        model.move_on(outcome, report)
        twin.check(time, report)
        check_second_look(tracker, time, report)
        reports.push(report)
      }
    }
  }

  Coverage.of(reports, model, twin)
}

// Looking again changes nothing. A copy looks, so that the stream doesn't depend on it.
fn check_second_look(tracker: Tracker, time: Moment, first: Report) {
  var again = copy tracker
  expect again.checkpoint(time) == Report { ..first, events: [] }
}

// What a stream came to, which shows whether it tried anything.
type Coverage { events: List<Event>, forgotten: Int, strays: Int, refused: Int, passed_over: Int }

fn Coverage.of(reports: [Report], model: Model, twin: Twin) -> Coverage {
  Coverage {
    events: reports.flat_map(report => report.events),
    forgotten: model.forgotten_cells,
    strays: reports.sum(report => report.strays.size),
    refused: twin.refused,
    passed_over: twin.passed_over,
  }
}

test "a Tracker agrees with the model exactly, at whole half-lives" (seed: Int, axes: Axes) {
  _ = check_stream(seed, axes, :whole, each(Options.all))
}

test "a Tracker agrees with the model when equal weights are rounded" (seed: Int, axes: Axes) {
  _ = check_stream(seed, axes, :offbeat, each(Options.all))
}

test "a Tracker agrees with the model at any times" (seed: Int, axes: Axes) {
  _ = check_stream(seed, axes, :ragged, each(Options.all))
}

test "the random streams have every kind of event, and the ragged ones forget cells" {
  axes = Axes(each(1..=3))
  rhythm = each(Rhythm.all)
  options = each(Options.all)
  streams = [1, 2, 3, 4, 5, 6].map(seed => check_stream(seed, axes, rhythm, options))
  events = streams.flat_map(stream => stream.events)
  expect events.any(event => event is :birth(_)) and events.any(event => event is :ending(_))
  expect events.any(event => event is :split(_, _)) and events.any(event => event is :merger(_, _))
  expect streams.any(stream => stream.forgotten > 0) == (rhythm is :ragged)
  expect streams.any(stream => stream.strays > 0) == (options is :naming | :both)
}

test "the random streams have numbers that are refused, and names that are passed over" {
  streams = [1, 2, 3, 4, 5, 6].map(seed => check_stream(seed, 1, :whole, :neither))
  expect streams.any(stream => stream.refused > 0) and streams.any(stream => stream.passed_over > 0)
}
