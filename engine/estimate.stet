// Scores in 32-bit floats, which a search uses to decide what it can drop. They take one division,
// and can be added up in any order, since each decision leaves a margin for their rounding.

part proofs/estimate, proofs/margins

import ./bm25 { Scorer }
import ./importers

pub data Candidate { record: u32, estimate: F32 }

// No matcher's estimates are scaled by less, so that a match never has an estimate of 0.
const least_scale = 1e-20

// Converts between one search's scores and its estimates.
//
// The factor brings the highest scale to 1. If that's very large or small, or a score has very many
// addends, the factor is 0. Estimates then rule nothing out, and true scores decide.
pub type Units { factor: F64, addends: F64 }
  claim @factor == 0.0 or (1e-31 <= @factor <= 1e31 and 0.0 <= @addends <= F64(most_addends))

// The margins are proved within these limits.
const widest_scale = 1e30
const most_addends = 1 << 20

// `addends` is the most numbers that a score is the sum of.
pub fn Units.new(highest_scale: F64, addends: Size) -> Units {
  claim result.is_for(addends)
  claim every scale: F64 {
    if 0.0 <= scale <= highest_scale { result.can_scale(scale) }
  }

  is_usual = 1.0 / widest_scale < highest_scale < widest_scale and addends <= most_addends
  Units { factor: if is_usual { 1.0 / highest_scale } else { 0.0 }, addends: F64(addends) }
}

pub spec fn Units.is_for(self, addends: Int) -> Bool {
  @factor == 0.0 or (0 <= addends <= most_addends and identical(@addends, F64(addends)))
}

pub spec fn Units.can_scale(self, score: F64) -> Bool {
  score >= 0.0 and (@factor == 0.0 or (score <= widest_scale and score * @factor <= 1.001))
}

// Each addition is off by at most half an epsilon, and each addend by a few. This allows for twice
// that, since a search also adds up bounds and subtracts them from the bar.
fn Units.lowered(self, sum: F64) -> F64 {
  sum * (1.0 - (@addends + 16.0) * F64(F32.epsilon())) - 2.0 * @addends * least_scale
}

// A record that scores this much has an estimate of at least the result.
pub fn Units.bar(self, score: F64) -> F32 {
  if @factor == 0.0 { 0.0 } else { F32(@lowered(score * @factor)) }
}

// A record with this estimate scores at least the result.
pub fn Units.least_score(self, estimate: F32) -> F64 {
  if @factor == 0.0 { 0.0 } else { @lowered(F64(estimate)) / @factor }
}

// The estimate of one matcher's score or bound.
pub fn Units.estimate(self, score: F64) -> F32 {
  F32(if @factor == 0.0 { least_scale } else { max(score * @factor, least_scale) })
}

pub type Estimator { scale: F32, cost_per_token: F32 }

const base_cost = F32(bm25.base_cost)

pub fn Estimator.unset() -> Estimator { Estimator { scale: 0.0, cost_per_token: 1.0 } }

pub fn Units.estimator(self, scorer: Scorer) -> Estimator {
  claim if @can_scale(scorer.scale) { result.is_usable() }

  Estimator { scale: @estimate(scorer.scale), cost_per_token: F32(scorer.cost_per_token) }
}

// A count of 0 gives 0.
pub inline fn Estimator.estimate(self, count: F32, length: F32) -> F32 {
  @scale * count / (count + base_cost + @cost_per_token * length)
}

// A test, with no division, of whether a posting's estimate may be as much as is needed. It can
// pass one that falls just short, but never fails one that doesn't.
pub type Cutoff { length_per_count: F32, allowance: F32 }

// Dividing by less than this could overflow.
const least_need: F32 = 1e-25

// Solves the formula for the length, with a margin that's far wider than any rounding.
pub fn Estimator.cutoff(self, need: F32) -> Cutoff {
  if need < least_need {
    return Cutoff { length_per_count: F32.infinity(), allowance: 0.0 }
  }

  Cutoff {
    length_per_count: (@scale / need * 1.00001 - 1.0) / @cost_per_token,
    allowance: base_cost / @cost_per_token,
  }
}

// A shorter length than the field's is safe to give. A count or a length of 0 doesn't pass.
pub inline fn Cutoff.passes(self, count: F32, length: F32) -> Bool {
  (length + @allowance < count * @length_per_count) & (length > 0.0)
}

// Rounding can give more occurrences a slightly lower estimate, so this adds a margin. The result
// is at least the estimate for any count up to this one.
pub inline fn Estimator.at_most(self, count: F32, length: F32) -> F32 {
  @estimate(count, length) * 1.00001
}

pub spec fn Estimator.is_usable(self) -> Bool {
  0.0 <= @scale <= 2.0 and 0.0 <= @cost_per_token <= 2e10
}

pub proof fn no_count_is_nothing(estimator: Estimator, length: u32) {
  require estimator.is_usable()
  claim estimator.estimate(0.0, F32(length)) == 0.0
}

// Whether a posting passes, and so does any that outdoes it.
pub spec fn Cutoff.admits(self, count: u32, length: u32) -> Bool {
  every more: u32 {
    every shorter: u32 {
      if more >= count and 1 <= shorter <= length { @passes(F32(more), F32(shorter)) }
    }
  }
}

// What the rest of a search relies on, for one posting. A length of `shorter` is one that's been
// cut to fit, or a peak's.
pub proof fn posting_is_safe(
  units: Units,
  scorer: Scorer,
  count: u32,
  length: u32,
  more: u32,
  shorter: u32,
  need: F32,
) {
  require units.can_scale(scorer.scale),
    scorer.suits(length),
    1 <= count <= more,
    1 <= shorter <= length

  spec estimator = units.estimator(scorer)
  spec estimate = estimator.estimate(F32(count), F32(length))
  claim estimate >= least_estimate and units.is_estimate(estimate, scorer.score(count, length))
  claim estimate <= estimator.at_most(F32(more), F32(length))
  claim if estimate >= need { estimator.cutoff(need).passes(F32(more), F32(shorter)) }

  estimator_is_close(units, scorer, count, length)
  counts_convert(shorter, length)
  more_is_no_less(estimator.scale, estimator.cost_per_token, F32(count), F32(length), F32(more))
  if estimate >= need {
    cutoff_passes(estimator, F32(count), F32(length), F32(more), F32(shorter), need)
  }
}

// No match has a lower estimate.
pub const least_estimate: F32 = 1e-35

pub spec fn are_in_order(candidates: [Candidate]) -> Bool {
  every j in 0..candidates.size {
    every i in 0..j { candidates[i].record < candidates[j].record }
  }
}

pub inline fn drop_below(edit candidates: List<Candidate>, need: F32) {
  claim identical(candidates, (old candidates).filter(each => each.estimate >= need))
  claim if are_in_order(old candidates) { are_in_order(candidates) }

  var size = 0
  for at in 0..candidates.size {
    invariant 0 <= size <= at
      and candidates.size == old candidates.size
      and identical(candidates[at..], (old candidates)[at..])
    invariant identical(
      candidates[..size],
      (old candidates)[..at].filter(each => each.estimate >= need),
    )

    each = candidates[at]
    candidates[size] = each
    size += Int(each.estimate >= need)
  }

  candidates.truncate(size)
}
