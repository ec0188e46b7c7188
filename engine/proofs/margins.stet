// Why the margin covers the rounding of a sum of estimates, in whatever order they're added.
//
// A record has a score and an estimate for each matcher. An order lists some of the matchers.

part of estimate

// A true score, which is added up in the order of the matchers.
pub spec fn total(scores: [F64]) -> F64 {
  last = scores.last() else return 0.0
  total(scores[..scores.size - 1]) + last
}

pub spec fn sum_in_order(estimates: [F32], order: [Size]) -> F32 {
  last = order.last() else return 0.0
  sum_in_order(estimates, order[..order.size - 1]) + (estimates.get(last) else 0.0)
}

// The bounds of the matchers to come are added up from the last.
pub spec fn rest_of(bounds: [F32]) -> F32 {
  first = bounds.first() else return 0.0
  rest_of(bounds[1..]) + first
}

pub spec fn is_order(order: [Size], size: Int) -> Bool {
  order.size <= size and every j in 0..order.size {
    order[j] < size and every i in 0..j { order[i] != order[j] }
  }
}

pub spec fn Units.are_estimates(self, estimates: [F32], scores: [F64]) -> Bool {
  @is_for(scores.size)
    and estimates.size == scores.size
    and every at, estimate in estimates { @is_estimate(estimate, scores[at]) }
}

// Whether neither this estimate nor a lower one promises more than the score.
pub spec fn Units.is_fair(self, estimate: F32, score: F64) -> Bool {
  opaque

  every lower: F32 {
    if 0.0 <= lower <= estimate { @least_score(lower) <= score }
  }
}

// Whether this estimate reaches every bar that the score does.
pub spec fn Units.is_full(self, estimate: F32, score: F64) -> Bool {
  opaque

  every lower: F64 {
    if 0.0 <= lower <= score { @bar(lower) <= estimate }
  }
}

// No sum of a record's estimates raises the floor above its score.
pub proof fn sum_is_fair(units: Units, estimates: [F32], scores: [F64], order: [Size], sum: F32) {
  require units.are_estimates(estimates, scores), is_order(order, scores.size), order.size >= 1
  require sum <= sum_in_order(estimates, order)
  claim units.is_fair(sum, total(scores))

  are_not_negative(units, estimates, scores)
  if units.factor != 0.0 {
    scaled = scaled_by(units, estimates, scores)
    size = scores.size
    sum_is_close(estimates, scaled, order)
    part_is_no_more(scaled, order, size)
    total_is_close(scores, scaled, units.factor, size)
    prove every lower: F32 {
      if 0.0 <= lower <= sum { units.least_score(lower) <= total(scores) }
    } by {
      floor_is_low(
        units,
        lower,
        sum_in_order(estimates, order),
        sum_over(scaled, order, size),
        total(scaled),
        total(scores),
        F64(order.size),
      )
    }
  }
}

// A record that scores as much as the bar stands for has, after any of the steps, an estimate that
// the bounds of the others could raise to the bar. So no step drops it.
pub proof fn sum_is_enough(
  units: Units,
  estimates: [F32],
  scores: [F64],
  order: [Size],
  done: Int,
  bounds: [F32],
  lower: F64,
) {
  require units.are_estimates(estimates, scores), is_order(order, scores.size), order.size >= 1
  require every at, score in scores { score == 0.0 or order.any(each => each == at) }
  require 0 <= done <= order.size, bounds.size == order.size - done, 0.0 <= lower <= total(scores)
  require every at, bound in bounds { bound >= units.estimate(scores[order[done + at]]) }

  spec sum = sum_in_order(estimates, order[..done])
  claim sum >= units.bar(lower) - rest_of(bounds)
  claim sum > 0.0 or rest_of(bounds) >= units.bar(lower)
  claim done < order.size or sum >= units.bar(lower)

  are_not_negative(units, estimates, scores)
  sum_is_not_negative(estimates, order[..done])
  later = order[done..]
  least = later.map(at => units.estimate(scores[at]))
  prove every at, bound in least { 0.0 <= bound <= bounds[at] }
  rest_rises(least, bounds)
  if units.factor != 0.0 {
    scaled = scaled_by(units, estimates, scores)
    size = scores.size
    sum_is_close(estimates, scaled, order[..done])
    prove every at, bound in least { is_close(bound, scaled[later[at]]) } by {
      bound_is_close(units, scores[later[at]])
    }

    rest_is_close(least, scaled, later)
    order_splits(order, done)
    sum_splits(scaled, order, order[..done], later, size)
    whole_is_total(scaled, order, size)
    total_is_close(scores, scaled, units.factor, size)
    prove 0.0 <= F64(done) <= F64(size)
      and 0.0 <= F64(later.size) <= F64(size)
      and 1.0 <= F64(size) <= 1_048_576.0
    is_at_least(sum, sum_over(scaled, order[..done], size), F64(done), F64(size))
    is_at_least(rest_of(least), sum_over(scaled, later, size), F64(later.size), F64(size))
    prove identical(scores[..size], scores) and identical(scaled[..size], scaled)
    lower_is_scaled(lower, total(scores), total(scaled), units.factor, F64(size))
    bar_is_low(
      units,
      lower * units.factor,
      total(scaled),
      sum,
      rest_of(least),
      sum_over(scaled, order[..done], size),
      sum_over(scaled, later, size),
    )
    need_falls(units.bar(lower), rest_of(least), rest_of(bounds))
  }
}

proof fn need_falls(bar: F32, rest: F32, more: F32) {
  require -1e7 <= bar <= 1e7, 0.0 <= rest <= more
  claim bar - more <= bar - rest
}

proof fn are_not_negative(units: Units, estimates: [F32], scores: [F64]) {
  require units.are_estimates(estimates, scores)
  claim every at in 0..scores.size { estimates[at] >= 0.0 and units.can_scale(scores[at]) }

  claim total(scores) >= 0.0

  total_is_not_negative(scores)
}

pub proof fn total_is_not_negative(scores: [F64]) {
  require every score in scores { score >= 0.0 }
  decreases scores.size
  claim total(scores) >= 0.0

  if scores.size > 0 { total_is_not_negative(scores[..scores.size - 1]) }
}

pub proof fn sum_is_not_negative(estimates: [F32], order: [Size]) {
  require every estimate in estimates { estimate >= 0.0 }
  decreases order.size
  claim sum_in_order(estimates, order) >= 0.0

  if order.size > 0 { sum_is_not_negative(estimates, order[..order.size - 1]) }
}

proof fn rest_rises(low: [F32], high: [F32]) {
  require low.size == high.size, every at, bound in low { 0.0 <= bound <= high[at] }
  decreases low.size
  claim 0.0 <= rest_of(low) <= rest_of(high)

  if low.size > 0 {
    rest_rises(low[1..], high[1..])
    prove rest_of(low[1..]) + low[0] <= rest_of(high[1..]) + low[0]
    prove rest_of(high[1..]) + low[0] <= rest_of(high[1..]) + high[0]
  }
}

proof fn bound_is_close(units: Units, score: F64) {
  require units.factor != 0.0, units.can_scale(score)
  claim is_close(units.estimate(score), score * units.factor)
}

spec fn are_scaled(scaled: [F64]) -> Bool {
  scaled.size <= most_addends and every each in scaled { 0.0 <= each <= 1.001 }
}

// The scores in the estimates' units.
spec fn scaled_by(units: Units, estimates: [F32], scores: [F64]) -> [F64] {
  opaque

  require units.factor != 0.0, units.are_estimates(estimates, scores)
  claim result.size == scores.size and are_scaled(result)
  claim every at, each in result {
    identical(each, scores[at] * units.factor) and is_close(estimates[at], each)
  }

  prove every at, score in scores { is_close(estimates[at], score * units.factor) } by {
    unfold units.is_estimate(estimates[at], score)
  }

  scores.map(score => score * units.factor)
}

// Adds up the members that are before `end`. It's in 64 bits and in one fixed order, which makes
// it the yardstick for the other sums.
spec fn sum_over(scaled: [F64], members: [Size], end: Int) -> F64 {
  require end <= scaled.size
  decreases end

  if end <= 0 { return 0.0 }
  before = sum_over(scaled, members, end - 1)
  if importers.is_among(end - 1, members) { before + scaled[end - 1] } else { before }
}

proof fn sum_is_small(scaled: [F64], members: [Size], end: Int) {
  require are_scaled(scaled), 0 <= end <= scaled.size
  decreases end
  claim 0.0 <= sum_over(scaled, members, end) <= F64(end) * 1.01 and F64(end) <= 1_048_576.0

  if end > 0 { sum_is_small(scaled, members, end - 1) }
}

proof fn sum_of_few(scaled: [F64], members: [Size], end: Int) {
  require are_scaled(scaled), 0 <= end <= scaled.size, members.size <= 1
  decreases end
  claim sum_over(scaled, members, end)
    == if members.size == 1 and members[0] < end { scaled[members[0]] } else { 0.0 }

  if end > 0 { sum_of_few(scaled, members, end - 1) }
}

// Whether a sum is what two others come to, but for the rounding of this many additions.
spec fn is_near(sum: F64, first: F64, second: F64, count: F64) -> Bool {
  0.0 <= sum <= 2e6
    and 0.0 <= first <= 2e6
    and 0.0 <= second <= 2e6
    and (first + second) * (1.0 - count * 2e-15) - count * 1e-30 <= sum
    and sum <= (first + second) * (1.0 + count * 2e-15) + count * 1e-30
}

proof fn nearness_grows(sum: F64, first: F64, second: F64, count: F64, more: F64) {
  require is_near(sum, first, second, count), 0.0 <= count <= 1_048_576.0, 0.0 <= more <= 1.001
  require sum + more <= 2e6, first + more <= 2e6 or second + more <= 2e6
  claim first + more > 2e6 or is_near(sum + more, first + more, second, count + 1.0)
  claim second + more > 2e6 or is_near(sum + more, first, second + more, count + 1.0)
}

proof fn nearness_stays(sum: F64, first: F64, second: F64, count: F64) {
  require is_near(sum, first, second, count), 0.0 <= count <= 1_048_576.0
  claim is_near(sum, first, second, count + 1.0)
}

spec fn is_split(all: [Size], first: [Size], second: [Size]) -> Bool {
  every at: Size {
    all.has(at) == (first.has(at) or second.has(at)) and not (first.has(at) and second.has(at))
  }
}

proof fn order_splits(order: [Size], at: Int) {
  require 0 <= at <= order.size,
    every j in 0..order.size {
      every i in 0..j { order[i] != order[j] }
    }

  claim is_split(order, order[..at], order[at..])
}

proof fn sum_splits(scaled: [F64], all: [Size], first: [Size], second: [Size], end: Int) {
  require are_scaled(scaled), 0 <= end <= scaled.size, is_split(all, first, second)
  decreases end
  claim is_near(
    sum_over(scaled, all, end),
    sum_over(scaled, first, end),
    sum_over(scaled, second, end),
    F64(end),
  )

  sum_is_small(scaled, all, end)
  sum_is_small(scaled, first, end)
  sum_is_small(scaled, second, end)
  if end > 0 {
    sum_splits(scaled, all, first, second, end - 1)
    prove F64(end) == F64(end - 1) + 1.0
    (sum, a, b) = (
      sum_over(scaled, all, end - 1),
      sum_over(scaled, first, end - 1),
      sum_over(scaled, second, end - 1),
    )
    if all.has(end - 1) {
      nearness_grows(sum, a, b, F64(end - 1), scaled[end - 1])
    } else {
      nearness_stays(sum, a, b, F64(end - 1))
    }
  }
}

// Whether a 32-bit sum of this many estimates is close to the yardstick.
spec fn is_close_sum(sum: F32, exact: F64, count: F64) -> Bool {
  0.0 <= exact <= 2e6
    and 0.0 <= sum <= 3e6
    and exact * (1.0 - 1e-6 - count * 7e-8) - count * 2e-22 <= F64(sum)
    and F64(sum) <= exact * (1.0 + 1e-6 + count * 7e-8) + count * 1.3e-20
}

proof fn closeness_grows(
  sum: F32,
  exact: F64,
  count: F64,
  estimate: F32,
  score: F64,
  next: F64,
  size: F64,
) {
  require is_close_sum(sum, exact, count), is_close(estimate, score), 0.0 <= count <= 1_048_576.0
  require 0.0 <= size <= 1_048_576.0,
    is_near(next, exact, score, size) or is_near(next, score, exact, size)
  claim is_close_sum(sum + estimate, next, count + 1.0)

  prove (exact + score) * (1.0 - 2.5e-9) - 2e-24 <= next <= (exact + score) * (1.0 + 2.5e-9) + 2e-24
}

proof fn sum_is_close(estimates: [F32], scaled: [F64], order: [Size]) {
  require are_scaled(scaled), estimates.size == scaled.size, is_order(order, scaled.size)
  require every at, estimate in estimates { is_close(estimate, scaled[at]) }
  decreases order.size
  claim is_close_sum(
    sum_in_order(estimates, order),
    sum_over(scaled, order, scaled.size),
    F64(order.size),
  )

  (size, at) = (scaled.size, order.size - 1)
  if order.size > 0 {
    sum_is_close(estimates, scaled, order[..at])
    order_splits(order, at)
    sum_splits(scaled, order, order[..at], order[at..], size)
    sum_of_few(scaled, order[at..], size)
    closeness_grows(
      sum_in_order(estimates, order[..at]),
      sum_over(scaled, order[..at], size),
      F64(at),
      estimates[order[at]],
      sum_over(scaled, order[at..], size),
      sum_over(scaled, order, size),
      F64(size),
    )
  }
}

proof fn rest_is_close(bounds: [F32], scaled: [F64], order: [Size]) {
  require are_scaled(scaled), bounds.size == order.size, is_order(order, scaled.size)
  require every at, bound in bounds { is_close(bound, scaled[order[at]]) }
  decreases order.size
  claim is_close_sum(rest_of(bounds), sum_over(scaled, order, scaled.size), F64(order.size))

  size = scaled.size
  if order.size == 0 {
    sum_of_few(scaled, order, size)
  } else {
    rest_is_close(bounds[1..], scaled, order[1..])
    order_splits(order, 1)
    sum_splits(scaled, order, order[..1], order[1..], size)
    sum_of_few(scaled, order[..1], size)
    prove F64(order.size) == F64(order.size - 1) + 1.0
    closeness_grows(
      rest_of(bounds[1..]),
      sum_over(scaled, order[1..], size),
      F64(order.size - 1),
      bounds[0],
      sum_over(scaled, order[..1], size),
      sum_over(scaled, order, size),
      F64(size),
    )
  }
}

proof fn part_is_no_more(scaled: [F64], members: [Size], end: Int) {
  require are_scaled(scaled), 0 <= end <= scaled.size
  decreases end
  claim 0.0 <= sum_over(scaled, members, end) <= total(scaled[..end])

  if end > 0 { part_is_no_more(scaled, members, end - 1) }
}

proof fn whole_is_total(scaled: [F64], members: [Size], end: Int) {
  require are_scaled(scaled),
    0 <= end <= scaled.size,
    every at, each in scaled { each == 0.0 or members.has(at) }
  decreases end
  claim 0.0 <= sum_over(scaled, members, end) == total(scaled[..end])

  if end > 0 { whole_is_total(scaled, members, end - 1) }
}

proof fn scaling_grows(sum: F64, scaled: F64, factor: F64, count: F64, score: F64) {
  require 1e-31 <= factor <= 1e31,
    0.0 <= sum <= 2e36,
    0.0 <= score <= 1e30,
    0.0 <= score * factor <= 1.001
  require 0.0 <= count <= 1_048_576.0, is_scaled_total(sum, scaled, factor, count)
  claim is_scaled_total(sum + score, scaled + score * factor, factor, count + 1.0)
}

spec fn is_scaled_total(sum: F64, scaled: F64, factor: F64, count: F64) -> Bool {
  0.0 <= scaled <= count * 1.01
    and 0.0 <= sum <= count * 1.01e30
    and scaled * (1.0 - count * 2e-15) - count * 1e-24 <= sum * factor
    and sum * factor <= scaled * (1.0 + count * 2e-15) + count * 1e-24
}

proof fn lower_is_scaled(lower: F64, sum: F64, scaled: F64, factor: F64, count: F64) {
  require 1e-31 <= factor <= 1e31, 0.0 <= count <= 1_048_576.0, 0.0 <= lower <= sum
  require is_scaled_total(sum, scaled, factor, count)
  claim 0.0 <= lower * factor <= scaled * (1.0 + count * 2e-15) + count * 1e-24

  prove lower * factor <= sum * factor
}

proof fn total_is_close(scores: [F64], scaled: [F64], factor: F64, end: Int) {
  require are_scaled(scaled), 1e-31 <= factor <= 1e31, 0 <= end <= scores.size == scaled.size
  require every at, score in scores {
    0.0 <= score <= 1e30 and identical(scaled[at], score * factor)
  }

  decreases end
  claim is_scaled_total(total(scores[..end]), total(scaled[..end]), factor, F64(end))

  if end > 0 {
    total_is_close(scores, scaled, factor, end - 1)
    scaling_grows(
      total(scores[..end - 1]),
      total(scaled[..end - 1]),
      factor,
      F64(end - 1),
      scores[end - 1],
    )
  }
}

proof fn floor_is_low(
  units: Units,
  lower: F32,
  sum: F32,
  exact: F64,
  whole: F64,
  score: F64,
  count: F64,
) {
  spec size = units.addends

  require units.factor != 0.0, 1.0 <= count <= size, 0.0 <= exact <= whole
  require is_scaled_total(score, whole, units.factor, size)
  require 0.0 <= lower <= sum, is_close_sum(sum, exact, count)

  claim units.least_score(lower) <= score

  prove F64(lower) <= whole * (1.0 + 1.01e-6 + size * 7e-8) + size * 1.31e-20
  prove units.lowered(F64(lower)) <= whole * (1.0 - 1e-7) - size * 5e-21
  prove units.lowered(F64(lower)) <= score * units.factor * (1.0 - 5e-8) - 1e-21
}

spec fn is_high(sum: F32, exact: F64, size: F64) -> Bool {
  0.0 <= exact <= 2e6
    and 0.0 <= sum <= 3e6
    and exact * (1.0 - 1.01e-6 - size * 7e-8) - size * 2.1e-22 <= F64(sum)
}

proof fn is_at_least(sum: F32, exact: F64, count: F64, size: F64) {
  require is_close_sum(sum, exact, count), 0.0 <= count <= size, 1.0 <= size <= 1_048_576.0
  claim is_high(sum, exact, size)
}

proof fn bar_is_low(
  units: Units,
  score: F64,
  whole: F64,
  sum: F32,
  rest: F32,
  done: F64,
  later: F64,
) {
  spec size = units.addends

  require units.factor != 0.0, size >= 1.0, is_high(sum, done, size), is_high(rest, later, size)
  require is_near(whole, done, later, size),
    0.0 <= score <= whole * (1.0 + size * 2e-15) + size * 1e-24

  spec bar = F32(units.lowered(score))
  claim -1e7 <= bar <= 1e7
    and sum >= bar - rest
    and (sum > 0.0 or rest >= bar)
    and (rest > 0.0 or sum >= bar)

  prove score <= (done + later) * (1.0 + 6e-9) + size * 2e-24
  prove units.lowered(score) <= (done + later) * (1.0 - 1.8e-6 - size * 1e-7) - size * 1.9e-20
  prove F64(bar) <= (F64(sum) + F64(rest)) * (1.0 - 5e-7) - 1e-21
  cases bar - rest >= 0.0
}
