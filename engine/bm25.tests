type Positive = u32 where it >= 1

test "a score is what the textbook's formula gives" (
  count: Positive,
  length: u32,
  tokens: Positive,
  records: Positive,
) {
  relative_length = F64(length) / (F64(tokens) / F64(records))
  textbook = F64(count) * 2.2 / (F64(count) + 1.2 * (0.25 + 0.75 * relative_length))
  score = Scorer.new(2.0, 3.0, tokens, records).score(count, length)
  expect (score / (6.0 * textbook)).is_near(1.0, 1e-14)
}

test "a rarer token is worth more, and one that's everywhere is still worth something" {
  expect rarity(1, 2).is_near(0.6931471805599453, 1e-15)
  expect rarity(1, 1000) > rarity(2, 1000)
  expect rarity(2_000_000_000, 2_000_000_000) > 0.0
}
