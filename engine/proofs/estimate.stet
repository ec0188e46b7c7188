// How far rounding can take an estimate from the score that it stands for.

part of estimate

// Whether this is close enough to be the estimate of one matcher's score.
pub spec fn Units.is_estimate(self, estimate: F32, score: F64) -> Bool {
  opaque

  estimate >= 0.0 and @can_scale(score) and (@factor == 0.0 or is_close(estimate, score * @factor))
}

spec fn is_close(estimate: F32, exact: F64) -> Bool {
  0.0 <= exact <= 1.001
    and 0.0 <= estimate <= 1.01
    and exact * (1.0 - 9e-7) - 1e-22 <= F64(estimate) <= exact * (1.0 + 9e-7) + 1.1e-20
}

proof fn denominator_is_close(cost: F64, count: u32, length: u32) {
  require 1e-10 <= cost <= 1e10, count >= 1, length >= 1, cost * F64(length) <= 1e10

  spec exact = F64(count) + bm25.base_cost + cost * F64(length)
  spec rough = F32(count) + base_cost + F32(cost) * F32(length)
  claim 1.0 <= exact <= 2e10 and 1.0 <= rough <= 2.1e10
  claim exact * (1.0 - 3.2e-7) <= F64(rough) <= exact * (1.0 + 3.2e-7)
}

proof fn quotient_is_close(scale: F64, count: u32, exact: F64, rough: F32) {
  require 1e-20 <= scale <= 1.001, count >= 1, F64(count) <= exact <= 2e10, 1.0 <= rough <= 2.1e10
  require exact * (1.0 - 3.2e-7) <= F64(rough) <= exact * (1.0 + 3.2e-7)

  spec estimate = F64(F32(scale) * F32(count) / rough)
  spec ideal = scale * F64(count) / exact
  claim 4e-31 <= ideal <= 1.002 and ideal * (1.0 - 7e-7) <= estimate <= ideal * (1.0 + 7e-7)

  top = scale * F64(count)
  prove 0.9e-20 <= top <= 5e9
  prove top * (1.0 - 2e-7) <= F64(F32(scale) * F32(count)) <= top * (1.0 + 2e-7)
  prove 4e-31 <= ideal <= 1.002
  prove top * (1.0 - 2.8e-7) <= estimate * F64(rough) <= top * (1.0 + 2.8e-7)
  prove top * (1.0 - 6.2e-7) <= estimate * exact <= top * (1.0 + 6.2e-7)
}

proof fn score_is_close(scale: F64, factor: F64, damping: F64, count: u32, exact: F64) {
  require 0.0 <= scale <= 1e30, 1e-31 <= factor <= 1e31, scale * factor <= 1.001
  require 0.25 <= damping <= 1.1e10, count >= 1, 1.0 <= exact <= 2e10
  require (F64(count) + damping) * (1.0 - 1e-15) <= exact <= (F64(count) + damping) * (1.0 + 1e-15)

  spec scaled = scale / (1.0 + damping / F64(count)) * factor
  spec ideal = max(scale * factor, least_scale) * F64(count) / exact
  claim scaled * (1.0 - 1e-12) - 2e-23 <= ideal <= scaled * (1.0 + 1e-12) + 1.01e-20

  divisor = 1.0 + damping / F64(count)
  share = F64(count) / exact
  prove 1.0 <= divisor <= 1.2e10 and 4e-11 <= share <= 1.001
  prove exact * (1.0 - 1e-14) <= divisor * F64(count) <= exact * (1.0 + 1e-14)
  prove 1.0 - 2e-14 <= divisor * share <= 1.0 + 2e-14
  score = scale / divisor
  prove scale * share * (1.0 - 4e-14) - 1e-55 <= score <= scale * share * (1.0 + 4e-14) + 1e-55
  top = scale * factor
  prove top * share * (1.0 - 1e-13) - 1e-23 <= scaled <= top * share * (1.0 + 1e-13) + 1e-23
  prove max(top, least_scale) * share * (1.0 - 1e-14)
    <= ideal
    <= max(top, least_scale) * share * (1.0 + 1e-14)
  cases top <= least_scale
}

proof fn closeness_adds(estimate: F32, ideal: F64, scaled: F64) {
  require 0.0 <= scaled <= 1.001, 4e-31 <= ideal <= 1.002
  require ideal * (1.0 - 7e-7) <= F64(estimate) <= ideal * (1.0 + 7e-7)
  require scaled * (1.0 - 1e-12) - 2e-23 <= ideal <= scaled * (1.0 + 1e-12) + 1.01e-20
  claim is_close(estimate, scaled)
}

proof fn counts_convert(low: u32, high: u32) {
  require 1 <= low <= high
  claim 1.0 <= F32(low) <= F32(high) <= 5e9
}

proof fn estimator_is_close(units: Units, scorer: Scorer, count: u32, length: u32) {
  require units.can_scale(scorer.scale), scorer.suits(length), count >= 1, length >= 1

  spec estimator = units.estimator(scorer)
  spec estimate = estimator.estimate(F32(count), F32(length))
  claim estimate >= least_estimate and units.is_estimate(estimate, scorer.score(count, length))
  claim 0.9e-20 <= estimator.scale <= 2.0 and 0.9e-10 <= estimator.cost_per_token <= 2e10
  claim estimator.cost_per_token * F32(length) <= 2e10

  cost = scorer.cost_per_token
  exact = F64(count) + bm25.base_cost + cost * F64(length)
  scale = if units.factor == 0.0 {
    least_scale
  } else {
    max(scorer.scale * units.factor, least_scale)
  }

  denominator_is_close(cost, count, length)
  quotient_is_close(scale, count, exact, F32(count) + base_cost + F32(cost) * F32(length))
  score = scorer.score(count, length)
  if units.factor != 0.0 {
    score_is_close(scorer.scale, units.factor, bm25.base_cost + cost * F64(length), count, exact)
    prove 0.0 <= score * units.factor <= scorer.scale * units.factor
    closeness_adds(estimate, scale * F64(count) / exact, score * units.factor)
  }

  unfold units.is_estimate(estimate, score)
}

proof fn more_is_no_less(scale: F32, cost: F32, count: F32, length: F32, more: F32) {
  require 0.9e-20 <= scale <= 2.0,
    0.9e-10 <= cost <= 2e10,
    1.0 <= length <= 5e9,
    cost * length <= 2e10
  require 1.0 <= count <= more <= 5e9

  spec few = scale * count / (count + base_cost + cost * length)
  spec many = scale * more / (more + base_cost + cost * length)
  claim few <= many * 1.00001

  damping = F64(base_cost) + F64(cost * length)
  low = F64(count) / (F64(count) + damping)
  high = F64(more) / (F64(more) + damping)
  prove low <= high * (1.0 + 1e-12)
  share_is_close(scale, count, cost * length)
  share_is_close(scale, more, cost * length)
}

proof fn share_is_close(scale: F32, count: F32, cost: F32) {
  require 0.9e-20 <= scale <= 2.0, 0.0 <= cost <= 2e10, 1.0 <= count <= 5e9

  spec ideal = F64(scale) * (F64(count) / (F64(count) + (F64(base_cost) + F64(cost))))
  claim ideal * (1.0 - 1e-6)
    <= F64(scale * count / (count + base_cost + cost))
    <= ideal * (1.0 + 1e-6)
}

proof fn cutoff_passes(
  estimator: Estimator,
  count: F32,
  length: F32,
  more: F32,
  shorter: F32,
  need: F32,
) {
  require 0.9e-20 <= estimator.scale <= 2.0, 0.9e-10 <= estimator.cost_per_token <= 2e10
  require 1.0 <= count <= more <= 5e9, 1.0 <= shorter <= length <= 5e9
  require estimator.estimate(count, length) >= need

  spec cutoff = estimator.cutoff(need)
  claim cutoff.passes(more, shorter)

  if need >= least_need {
    prove length + cutoff.allowance < count * cutoff.length_per_count
    prove cutoff.allowance >= 0.0 and cutoff.length_per_count > 0.0
    prove shorter + cutoff.allowance <= length + cutoff.allowance
    prove count * cutoff.length_per_count <= more * cutoff.length_per_count
  }
}

pub proof fn sums_rise(low: F32, high: F32, less: F32, more: F32) {
  require 0.0 <= low <= high, 0.0 <= less <= more
  claim low <= low + less <= high + more and less <= low + less

  prove low + less <= high + less
}

pub proof fn estimates_rise(units: Units, low: F64, high: F64) {
  require 0.0 <= low <= high
  claim units.estimate(low) <= units.estimate(high)
}
