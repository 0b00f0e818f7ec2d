#!/bin/sh
# Proves a new program whose own claims rely on the package's, with no proof steps of its own.
#
# That proves the package's claims again from the outside, where Stet infers less about its lemmas.
set -eu

package=$PWD
program=$(mktemp -d)
trap 'rm -rf "$program"' EXIT
cd "$program"

stet new . tool empty
rm -f src/main.tests
stet add "$package" local/lifestories > added.txt 2>&1 || { cat added.txt; exit 1; }

cat > src/main.stet << 'END'
import local/lifestories { Report, Settings, Tracker, apply_events, names_of }

fn look(edit tracker: Tracker, now: Moment) -> Report {
  claim if succeeds {
    apply_events(names_of(old tracker.groups), result.events) == names_of(result.groups)
  }

  tracker.checkpoint(now)
}

fn main() {
  var tracker = Tracker.new(Settings { cell_widths: [1.0], half_life: 10m, dense_weight: 1.0 })
  for event in look(edit tracker, Clock.now()).events { Console.print("{event}") }
}
END

stet prove --fresh
