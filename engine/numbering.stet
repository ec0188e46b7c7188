// The new numbers that compaction gives to records and to terms. One that's dropped gets none.

// Whether these are the positions that the kept items will have once the others are dropped.
pub spec fn is_renumbering(numbers: [u32?]) -> Bool {
  every at, number in numbers {
    if number is some(new) { new == kept_before(numbers, at) }
  }
}

pub spec fn kept_before(numbers: [u32?], end: Int) -> Int {
  require 0 <= end <= numbers.size
  claim 0 <= result <= end

  numbers[..end].count(number => number is not none)
}

pub fn renumbering(kept: [Bool]) -> List<u32?> {
  claim result.size == kept.size and is_renumbering(result)
  claim every at in 0..kept.size { (result[at] is not none) == kept[at] }

  var numbers = List<u32?>(), next: u32 = 0
  for at, is_kept in kept {
    invariant numbers.size == at and next == kept_before(numbers, at) and is_renumbering(numbers)
    invariant every i in 0..at { (numbers[i] is not none) == kept[i] }

    numbers.push(if is_kept { next } else { none })
    if is_kept { next += 1 }
  }

  numbers
}
