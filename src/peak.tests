test "a collection never has much more room than items, and copies fewer than it has lost" (
  sizes: List<u8>,
) {
  var peak = Peak.new(), size = 0, room = 0, removed = 0, copied = 0
  for next in sizes {
    room = max(room, next)
    if next < size {
      removed += size - next
      if peak.reset_if_oversized(size, next) {
        room = next
        copied += next
      }
    }

    size = next
    expect room <= 2 * size + 8 and copied <= removed
  }
}
