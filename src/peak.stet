// A heap or a map keeps the memory of the items that are removed from it. Giving that back means
// copying the rest, so a Peak is kept beside each one to say when that's worth doing.

// Room for this many items isn't worth giving back.
const slack = 8

// The most items that a collection has had since it last gave memory back.
pub type Peak { size: Size }

pub fn Peak.new() -> Peak { Peak { size: 0 } }

// Notes that the collection has gone from `before` items down to `after`, and returns true if it
// should now be shrunk. By then it has lost more items than it has left to copy, so shrinking adds
// only a constant to the cost of each removal.
pub fn Peak.should_shrink(edit self, before: Size, after: Size) -> Bool {
  @size = max(@size, before)
  if @size <= 2 * after + slack { return false }
  @size = after
  true
}
