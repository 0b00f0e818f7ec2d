// Holds the points that a checkpoint has found to be early, so that later checkpoints don't have to
// look at them until they're due.

import ./grid { Coordinate }
import ./peak { Peak }
import ./times { Times }

// The times of some of one cell's points. A cell can have several batches.
type Batch { index: List<Coordinate>, times: Times, due: Moment }
  claim every time: Moment {
    if time < @due { @times.count_of(time) == 0 }
  }

pub type Backlog { batches: Heap<Batch>, peak: Peak }
  claim is_heap(@batches.items(), is_due_sooner)

pub fn Backlog.new() -> Backlog {
  claim result.size() == 0

  Backlog { batches: Heap(), peak: Peak.new() }
}

pub fn Backlog.put(edit self, index: List<Coordinate>, take times: Times) {
  claim if (old self).has_axes(index.size) { @has_axes(index.size) }
  claim every other: List<Coordinate> {
    every time: Moment {
      @count_of(other, time)
        == (old self).count_of(other, time) + count_in(index, old times, other, time)
    }
  }

  if times.earliest() is some(due) { @batches.push(Batch { index, times, due }, is_due_sooner) }
}

// Removes a batch whose first point is due by `now`, and returns its cell and all of its times.
pub fn Backlog.take_due(edit self, now: Moment) -> (List<Coordinate>, Times)? {
  claim if result is some((index, times)) {
    @size() < (old self).size()
      and (every axes: Int {
        if (old self).has_axes(axes) { @has_axes(axes) and index.size == axes }
      })
      and every other: List<Coordinate> {
        every time: Moment {
          (old self).count_of(other, time)
            == @count_of(other, time) + count_in(index, times, other, time)
        }
      }
  } else {
    identical(self, old self) and @is_after(now)
  }

  if (try @batches.peek()).due > now { return none }
  Batch { index, times, .. } = try @batches.pop(is_due_sooner)
  if @peak.reset_if_oversized(@batches.size + 1, @batches.size) { @batches.shrink_to_fit() }
  (index, times)
}

fn is_due_sooner(a: Batch, b: Batch) -> Bool { a.due < b.due }

// Claims are written in terms of these definitions, which are never compiled.

// The number of batches.
pub spec fn Backlog.size(self) -> Size { @batches.size }

pub spec fn Backlog.has_axes(self, axes: Int) -> Bool {
  every batch in @batches.items() { batch.index.size == axes }
}

// How many points with this time are held for a cell.
pub spec fn Backlog.count_of(self, index: List<Coordinate>, time: Moment) -> Int {
  opaque
  @batches.items().sum(batch => count_in(batch.index, batch.times, index, time))
}

pub spec fn Backlog.is_after(self, now: Moment) -> Bool {
  every index: List<Coordinate> {
    every time: Moment {
      if time <= now { @count_of(index, time) == 0 }
    }
  }
}

pub spec fn count_in(
  cell: List<Coordinate>,
  times: Times,
  index: List<Coordinate>,
  time: Moment,
) -> Int {
  if cell == index { times.count_of(time) } else { 0 }
}
