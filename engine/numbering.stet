// The new numbers that compaction gives to records and to terms. One that's dropped gets none.

// Whether these are the positions that the kept items will have once the others are dropped.
pub spec fn is_renumbering(numbers: [u32?]) -> Bool {
  every at, number in numbers {
    if number is some(new) { new == kept_before(numbers, at) }
  }
}

pub spec fn kept_before(numbers: [u32?], end: Int) -> Int {
  require 0 <= end <= numbers.size
  claim 0 <= result <= end

  numbers[..end].count(number => number is not none)
}

pub fn renumbering(kept: [Bool]) -> List<u32?> {
  claim result.size == kept.size and is_renumbering(result)
  claim every at in 0..kept.size { (result[at] is not none) == kept[at] }

  var numbers = List<u32?>(), next: u32 = 0
  for is_kept in kept {
    numbers.push(if is_kept { next } else { none })
    if is_kept { next += 1 }
  }

  numbers
}

pub proof fn numbers_rise(numbers: [u32?]) {
  require is_renumbering(numbers)
  claim every j, later in numbers {
    if later is some(high) {
      high < kept_before(numbers, numbers.size) and every i in 0..j {
        if numbers[i] is some(low) { low < high }
      }
    }
  }
}

// The item before `end` that gets this new number.
pub spec fn source_of(numbers: [u32?], new: Int, end: Int) -> Int {
  opaque

  require is_renumbering(numbers), 0 <= end <= numbers.size, 0 <= new < kept_before(numbers, end)
  decreases end
  claim 0 <= result < end and numbers[result] is some(number) and number == new

  if new < kept_before(numbers, end - 1) { source_of(numbers, new, end - 1) } else { end - 1 }
}

pub proof fn counts_the_kept(kept: [Bool], numbers: [u32?], end: Int) {
  require 0 <= end <= numbers.size == kept.size,
    every at, number in numbers { (number is not none) == kept[at] }
  decreases end
  claim kept_before(numbers, end) == kept[..end].count(is_kept => is_kept)

  if end > 0 { counts_the_kept(kept, numbers, end - 1) }
}
