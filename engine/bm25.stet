// The BM25 formula, for one word or phrase in one field.

const k1 = 1.2  // How slowly repeats of a word stop adding to the score.
const b = 0.75  // How much a field's length counts against it.

pub const base_cost = k1 * (1.0 - b)

// The inverse document frequency of a token that `matching` of the `total` records contain. This
// form is never negative, so a match never lowers a score.
pub fn rarity(matching: Int, total: Int) -> F64 {
  require 0 <= matching <= total

  (1.0 + (F64(total - matching) + 0.5) / (F64(matching) + 0.5)).ln()
}

// Holds what depends on the collection as a whole. Each search makes its own, so none is stale.
pub type Scorer { pub readonly scale: F64, pub readonly cost_per_token: F64 }
  where scale >= 0.0 and 1e-10 <= cost_per_token <= 1e10

// This holds for any length that's part of the field's total.
pub spec fn Scorer.suits(self, length: u32) -> Bool { @cost_per_token * F64(length) <= 1e10 }

// `tokens` is the total length of the field over all of the `records`.
pub fn Scorer.new(weight: F64, rarity_sum: F64, tokens: u32, records: u32) -> Scorer {
  require tokens >= 1, records >= 1
  claim every length: u32 { length > tokens or result.suits(length) }
  claim identical(result, Scorer.of(weight, rarity_sum, tokens, records))

  average_length = F64(tokens) / F64(records)
  Scorer { scale: weight * rarity_sum * (k1 + 1.0), cost_per_token: k1 * b / average_length }
}

// The same for proofs, which need an answer even where `new` would panic.
pub spec fn Scorer.of(weight: F64, rarity_sum: F64, tokens: u32, records: u32) -> Scorer {
  opaque

  scale = weight * rarity_sum * (k1 + 1.0)
  cost_per_token = k1 * b / (F64(tokens) / F64(records))
  if scale >= 0.0 and 1e-10 <= cost_per_token <= 1e10 {
    Scorer { scale, cost_per_token }
  } else {
    Scorer { scale: 0.0, cost_per_token: 1.0 }
  }
}

// Scores `count` occurrences in a field of `length` tokens.
//
// This is the usual count / (count + …), divided through so that count appears once. Each step then
// moves one way as count or length grows, so even after rounding, more occurrences or a shorter
// field never score less.
pub fn Scorer.score(self, count: u32, length: u32) -> F64 {
  require count >= 1
  claim 0.0 <= result <= @scale

  @scale / (1.0 + @damping(length) / F64(count))
}

fn Scorer.damping(self, length: u32) -> F64 { base_cost + @cost_per_token * F64(length) }

// This is about the rounded scores that a search really computes.
pub proof fn more_and_shorter_scores_no_less(
  scorer: Scorer,
  count: u32,
  length: u32,
  more: u32,
  shorter: u32,
) {
  require 1 <= count <= more, shorter <= length
  claim scorer.score(count, length) <= scorer.score(more, shorter)

  prove F64(shorter) <= F64(length)
  prove 1.0 <= F64(count) <= F64(more)
  prove scorer.cost_per_token * F64(shorter) <= scorer.cost_per_token * F64(length)

  low = scorer.damping(shorter)
  high = scorer.damping(length)
  prove 0.0 <= low <= high <= 1e21
  prove low / F64(more) <= high / F64(more)
  prove high / F64(more) <= high / F64(count)
  prove 1.0 <= 1.0 + low / F64(more) <= 1.0 + high / F64(count) <= 1e22
}
