// Searches in lists that are in order.

// Returns the first position from `start` on whose key is at least `target`, or else the list's
// size. It takes doubling strides, since the answer is usually close by.
pub fn gallop<T: Any>(items: [T], start: Size, target: Int, key: fn(T) -> u32) -> Size {
  require start <= items.size
  claim start <= result <= items.size
  claim result == items.size or key(items[result]) >= target
  claim result == start or key(items[result - 1]) < target

  var low: Int = start, high: Int = start
  while high < items.size and key(items[high]) < target {
    low = high + 1
    high = min(low + (low - start), items.size)
  }

  while low < high {
    middle = low + (high - low) / 2
    if key(items[middle]) < target { low = middle + 1 } else { high = middle }
  }

  low
}

pub spec fn is_rising(numbers: [u32]) -> Bool {
  every i in 0..numbers.size {
    every j in 0..i { numbers[j] < numbers[i] }
  }
}

spec fn is_followed(start: u32, positions: [u32], distance: Int) -> Bool {
  any position in positions { position == start + distance }
}

// Keeps each of `starts` that has one of `positions` exactly `distance` after it.
pub fn keep_followed(edit starts: List<u32>, positions: [u32], distance: Int) {
  claim if is_rising(old starts) and is_rising(positions) {
    starts == (old starts).filter(start => is_followed(start, positions, distance))
  }

  var kept = 0, next: Size = 0
  spec all = starts
  spec is_ordered = is_rising(all) and is_rising(positions)
  for at in 0..starts.size {
    invariant starts.size == all.size and 0 <= kept <= at and next <= positions.size
    invariant every i in at..all.size { starts[i] == all[i] }
    invariant if is_ordered and at < all.size and next > 0 {
      positions[next - 1] < all[at] + distance
    }

    invariant if is_ordered {
      starts[..kept] == all[..at].filter(start => is_followed(start, positions, distance))
    }

    start = starts[at]
    wanted = Int(start) + distance
    next = gallop(positions, next, wanted, position => position)
    if next < positions.size and positions[next] == wanted {
      starts[kept] = start
      kept += 1
    }
  }

  starts.truncate(kept)
}
