import random

type Positive = u32 where it >= 1

const weights: List<F64> = [
  0.0, 5e-324, 1e-300, 1e-279, 1e-31, 1e-25, 0.1, 1.0, 3.0, 1e29, 1e279, 1.7e308,
]

test "a sum of estimates, in any order, keeps within the margin of the true score" (seed: u32) {
  var rng = random.new(seed)
  few = List.filled_by(2, _ => weights[rng.below(weights.size)])
  scorers = List.filled_by([1, 3, 40][rng.below(3)], _ => {
    tokens = u32(1 << rng.below(31)) + 1
    Scorer.new(few[rng.below(2)], 9.0 * rng.float(), tokens, u32(1 << rng.below(32)))
  })

  units = Units.new(scorers.map(scorer => scorer.scale).max() else 0.0, scorers.size)
  var score = 0.0, estimates = List<F32>()
  for scorer in scorers {
    (count, length) =
      (u32(1 + rng.below(1 << rng.below(32))), u32(1 + rng.below(1 << rng.below(32))))
    score += scorer.score(count, length)
    estimates.push(units.estimator(scorer).estimate(F32(count), F32(length)))
  }

  rng.shuffle(edit estimates)
  expect units.bar(score) <= estimates.sum() and units.least_score(estimates.sum()) <= score
}

test "the margin is narrow" {
  units = Units.new(2.0, 10)
  expect 0.49999 < units.bar(1.0) < 0.5 and 0.99999 < units.least_score(0.5) < 1.0
}

test "a cutoff passes a posting that has just what's needed, and fails one well short of it" (
  count: Positive,
  length: Positive,
  tokens: Positive,
  records: Positive,
) {
  weight = each(0.0, 1e-10, 1.0)
  estimator = Units.new(6.6, 1).estimator(Scorer.new(weight, 3.0, tokens, records))
  need = estimator.estimate(F32(count), F32(length))
  cutoff = estimator.cutoff(need)
  expect cutoff.passes(F32(count), F32(length))
  expect not cutoff.passes(0.0, F32(length)) and not cutoff.passes(F32(count), 0.0)
  if weight == 1.0 {
    expect not estimator.cutoff(need * 1.001).passes(F32(count), F32(length))
  }
}
