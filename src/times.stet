// The times of some points that are waiting to be counted.

import ./peak { Peak }

// Its memory follows the number of times that it has now, however many it has had.
pub type Times { heap: Heap<Moment>, peak: Peak }
  claim is_heap(@heap.items(), is_earlier)

pub fn Times.new() -> Times {
  claim every time: Moment { result.count_of(time) == 0 }

  Times { heap: Heap(), peak: Peak.new() }
}

pub fn Times.earliest(self) -> Moment? {
  claim every time: Moment {
    if @count_of(time) > 0 { result is some(first) and first <= time }
  }

  try @heap.peek()
}

pub fn Times.add(edit self, time: Moment) {
  claim every other: Moment {
    @count_of(other) == (old self).count_of(other) + Int(other == time)
  }

  @heap.push(time, is_earlier)
}

pub fn Times.add_all(edit self, take others: Times) {
  claim every time: Moment {
    @count_of(time) == (old self).count_of(time) + (old others).count_of(time)
  }

  // A large batch can come back at every checkpoint, so it's the smaller heap that's gone through.
  if others.heap.size > @heap.size { swap(edit others, edit self) }
  spec kept = @heap.items()
  for at, time in others.heap.unordered() {
    invariant is_permutation(@heap.items(), kept + others.heap.unordered()[..at])

    @heap.push(time, is_earlier)
  }
}

// Removes and returns the earliest time, if it isn't after `now`.
pub fn Times.take_due(edit self, now: Moment) -> Moment? {
  claim every time: Moment {
    (old self).count_of(time) == @count_of(time) + Int(result == time)
  }

  claim if result is some(due) {
    due <= now and @size() < (old self).size()
  } else {
    every time: Moment {
      if time <= now { @count_of(time) == 0 }
    }
  }

  if (try @heap.peek()) > now { return none }
  due = try @heap.pop(is_earlier)
  if @peak.reset_if_oversized(@heap.size + 1, @heap.size) { @heap.shrink_to_fit() }
  due
}

fn is_earlier(a: Moment, b: Moment) -> Bool { a < b }

// Claims are written in terms of these definitions, which are never compiled.

pub spec fn Times.size(self) -> Size { @heap.size }

pub spec fn Times.count_of(self, time: Moment) -> Int { @heap.items().count_of(time) }
