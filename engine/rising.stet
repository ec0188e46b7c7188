// Searches in lists that are in order.

// Returns the first position from `start` on whose key is at least `target`, or else the list's
// size. It takes doubling strides, since the answer is usually close by.
pub fn gallop<T: Any>(items: [T], start: Size, target: Int, key: fn(T) -> u32) -> Size {
  require start <= items.size
  claim start <= result <= items.size
  claim result == items.size or key(items[result]) >= target
  claim result == start or key(items[result - 1]) < target

  var low: Int = start, high: Int = start
  while high < items.size and key(items[high]) < target {
    low = high + 1
    high = min(low + (low - start), items.size)
  }

  while low < high {
    middle = low + (high - low) / 2
    if key(items[middle]) < target { low = middle + 1 } else { high = middle }
  }

  low
}

pub spec fn is_rising(numbers: [u32]) -> Bool {
  every j in 0..numbers.size {
    every i in 0..j { numbers[i] < numbers[j] }
  }
}

internal inline fn has(numbers: [u32], target: u32) -> Bool {
  proved require is_rising(numbers)
  claim result == numbers.has(target)

  numbers.get(numbers.partition_point(number => number < target)) == target
}

pub proof fn same_members(a: [u32], b: [u32]) {
  require is_rising(a), is_rising(b), every each: u32 { a.has(each) == b.has(each) }
  claim a == b
}
