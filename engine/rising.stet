// Searches in lists that are in order.

// Returns the first position from `start` on whose key is at least `target`, or else the list's
// size. It takes doubling strides, since the answer is usually close by.
pub fn gallop<T: Any>(items: [T], start: Size, target: Int, key: fn(T) -> u32) -> Size {
  require start <= items.size

  var low: Int = start, high: Int = start
  while high < items.size and key(items[high]) < target {
    low = high + 1
    high = min(low + (low - start), items.size)
  }

  while low < high {
    middle = low + (high - low) / 2
    if key(items[middle]) < target { low = middle + 1 } else { high = middle }
  }

  low
}

// Keeps each of `starts` that has one of `positions` exactly `distance` after it.
pub fn keep_followed(edit starts: List<u32>, positions: [u32], distance: Int) {
  var kept = 0, next: Size = 0
  for at in 0..starts.size {
    start = starts[at]
    wanted = Int(start) + distance
    next = gallop(positions, next, wanted, position => position)
    if next < positions.size and positions[next] == wanted {
      starts[kept] = start
      kept += 1
    }
  }

  starts.truncate(kept)
}
