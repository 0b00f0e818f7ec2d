// A heap or a map keeps the memory of the items that are removed from it. Giving that back means
// copying the rest, so a Peak is kept beside each one to say when that's worth doing.

// Room for this many items isn't worth giving back.
const slack = 8

// The most items that a collection has had since it last gave memory back.
pub type Peak { size: Size }

pub fn Peak.new() -> Peak { Peak { size: 0 } }

// Call this when the collection has gone from `before` items down to `after`. If it now has far
// more room than items, this resets the peak to `after` and returns true. The caller then has to
// shrink the collection, since the peak has forgotten that room and won't ask for it again.
//
// By then the collection has lost more items than it has left to copy, so shrinking adds only a
// constant to the cost of each removal.
pub fn Peak.reset_if_oversized(edit self, before: Size, after: Size) -> Bool {
  @size = max(@size, before)
  if @size <= 2 * after + slack { return false }
  @size = after
  true
}
