fn in_order(numbers: [u8]) -> List<u32> { Set.of(numbers.map(n => u32(n))).keys().sorted() }

test "galloping finds what a scan finds" (numbers: List<u8>, skipped: u8, target: u8) {
  items = in_order(numbers)
  start = min(Int(skipped), items.size)
  expect gallop(items, start, target, n => n) == start + items[start..].count(n => n < target)
}

test "galloping finds each item of a long list" {
  items = List.filled_by(100, at => u32(2 * at))
  for at in 0..=100 { expect gallop(items, 0, 2 * at - 1, n => n) == at }
}
