#!/bin/sh
# Proves a new program whose own claims rely on the package's, with no proof steps of its own.
#
# That proves the package's claims again from the outside, where Stet infers less about its lemmas.
set -eu

. test/importer.sh

cat > src/main.stet << 'END'
import local/lifestories { Report, Settings, Tracker, apply_events, names_of }

fn look(edit tracker: Tracker, now: Moment) -> Report {
  claim if succeeds {
    apply_events(names_of(old tracker.groups), result.events) == names_of(result.groups)
  }

  tracker.checkpoint(now)
}

fn main() {
  var tracker = Tracker.new(Settings { cell_widths: [1.0], half_life: 10m, dense_weight: 1.0 })
  for event in look(edit tracker, Clock.now()).events { Console.print("{event}") }
}
END

stet prove --fresh

# This one relies on each call, and on the rules that can be put in terms of the public names.
cat > src/main.stet << 'END'
import local/lifestories {
  Coordinate, Group, Name, Point, Report, Settings, Tracker, apply_events, names_of,
}

fn start(take settings: Settings) -> Tracker {
  claim if succeeds { result.groups.is_empty() }
  claim if succeeds {
    every name: Name { not result.has_retired(name) }
  }

  Tracker.new(settings)
}

fn put(edit tracker: Tracker, point: Point) {
  claim if fails { identical(tracker, old tracker) }
  claim identical(tracker.groups, old tracker.groups)

  tracker.add(point)
}

fn renumber(edit tracker: Tracker, name: Name) {
  claim succeeds
    == (1 <= name <= 1_000_000_000_000_000
      and not names_of(old tracker.groups).has(name)
      and not (old tracker).has_retired(name))
  claim identical(tracker.groups, old tracker.groups)

  tracker.set_next_name(name)
}

// The rule about events, in the program's own words.
fn names(groups: [Group]) -> List<Name> { groups.map(group => group.name) }

fn replay(edit tracker: Tracker, now: Moment) -> Report {
  claim if succeeds {
    apply_events(names(old tracker.groups), result.events) == names(tracker.groups)
  }

  tracker.checkpoint(now)
}

fn look(edit tracker: Tracker, now: Moment) -> Report {
  claim terminates
  claim if fails {
    identical(tracker, old tracker)
  } else {
    identical(result.groups, tracker.groups)
  }

  // No group is empty, and no cell is listed twice.
  claim if succeeds {
    every group in result.groups { group.cells.size > 0 }
  }

  claim if succeeds {
    every index: List<Coordinate> {
      result.groups.sum(group => group.cells.count(cell => cell.index == index))
          + result.strays.count(cell => cell.index == index)
        <= 1
    }
  }

  // A group that keeps a name has one of its old cells.
  claim if succeeds {
    every earlier in old tracker.groups {
      every later in result.groups {
        if later.name == earlier.name {
          any cell in earlier.cells {
            any same in later.cells { same.index == cell.index }
          }
        }
      }
    }
  }

  // No name is shared, brought in twice, or brought back.
  claim every name: Name { names_of(tracker.groups).count_of(name) <= 1 }
  claim every name: Name {
    if (old tracker).has_retired(name) { tracker.has_retired(name) }
  }

  claim if succeeds {
    every name: Name { result.events.count(event => event.introduces(name)) <= 1 }
  }

  claim if succeeds {
    every event in result.events {
      every name: Name {
        (if event.retires(name) { tracker.has_retired(name) })
          and (if event.introduces(name) { not (old tracker).has_retired(name) })
      }
    }
  }

  tracker.checkpoint(now)
}

fn main() {
  var tracker = start(Settings { cell_widths: [1.0], half_life: 10m, dense_weight: 1.0 })
  now = Clock.now()
  renumber(edit tracker, 5)
  put(edit tracker, Point { time: now, position: [0.0] })
  for event in look(edit tracker, now).events + replay(edit tracker, now).events {
    Console.print("{event}")
  }
}
END

stet prove
