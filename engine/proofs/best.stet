// Why each record that's dropped has been beaten by enough others.

part of best

proof fn floor_is_reached(samples: [Candidate], truth: [F64?], limit: Int, units: Units, nth: F32) {
  require are_in_order(samples), every each in samples { is_fair(each, truth, units) }
  require nth >= 0.0, samples.map(each => each.estimate).count(each => each >= nth) >= limit
  claim is_beaten(truth, limit, units.least_score(nth), truth.size)

  flags = samples.map(each => each.estimate >= nth)

  ranks.enough_beat(
    truth,
    limit,
    units.least_score(nth),
    truth.size,
    samples.map(each => each.record),
    flags,
  )
}

proof fn tie_is_reached(best: Best, scores: [F64], tie: F64) {
  require best.are_true(scores), scores.count(score => score >= tie) >= best.limit
  claim is_beaten(best.truth, best.limit, tie, best.next)

  ranks.enough_beat(
    best.truth,
    best.limit,
    tie,
    best.next,
    best.kept.map(each => each.record),
    scores.map(score => score >= tie),
  )
}

// A record loses if it's below the tie, or if those above it and the earlier ones on it fill the
// room.
proof fn loser_is_beaten(best: Best, scores: [F64], tie: F64, at: Int) {
  require best.are_true(scores),
    0 <= at < scores.size,
    is_beaten(best.truth, best.limit, tie, best.next)

  spec ahead = scores.count(each => each > tie) + scores[..at].count(each => each == tie)
  spec record = best.kept[at].record
  claim if scores[at] < tie or (scores[at] == tie and ahead >= best.limit) {
    not is_top(best.truth, best.limit, record)
  }

  if scores[at] == tie and ahead >= best.limit {
    flags = range_list(0, scores.size)
      .map(i => (scores.get(i) else 0.0) > tie or (i < at and scores.get(i) == tie))
    ahead_are_flagged(scores, tie, at, flags, scores.size)
    ranks.enough_beat(
      best.truth,
      best.limit,
      scores[at],
      record,
      best.kept.map(each => each.record),
      flags,
    )
  }
}

proof fn ahead_are_flagged(scores: [F64], tie: F64, at: Int, flags: [Bool], end: Int) {
  require 0 <= end <= scores.size == flags.size, at >= 0
  require every i, flag in flags { flag == (scores[i] > tie or (i < at and scores[i] == tie)) }
  decreases end
  claim flags[..end].count(flag => flag)
    == scores[..end].count(each => each > tie) + scores[..min(at, end)].count(each => each == tie)

  if end > 0 { ahead_are_flagged(scores, tie, at, flags, end - 1) }
}

// Whether any number that `wanted` of the scores reach is reached by `n` of the numbers.
spec fn is_narrowed<T: Ordered + Plain>(numbers: [T], n: Int, scores: [T], wanted: Int) -> Bool {
  (every score in scores {
    any number in numbers { number <= score }
  })
    and every low: T {
      scores.count(each => each >= low) < wanted or numbers.count(each => each >= low) >= n
    }
}

proof fn counts_split<T: Ordered + Plain>(all: [T], pivot: T, low: T) {
  require pivot <= pivot, every each in all { each <= each }

  spec lower = all.filter(each => each < pivot)

  decreases all.size

  claim all.filter(each => each > pivot).count(each => each >= low)
    <= all.count(each => each >= low)
  claim all.count(each => each >= pivot) == all.size - lower.size
  claim if low < pivot {
    all.count(each => each >= low) == lower.count(each => each >= low) + all.size - lower.size
  } else {
    lower.count(each => each >= low) == 0
  }

  if all.size > 0 { counts_split(all[..all.size - 1], pivot, low) }
}

proof fn pivot_splits<T: Ordered + Plain>(numbers: [T], n: Int, all: [T], wanted: Int, pivot: T) {
  require is_narrowed(numbers, n, all, wanted), pivot <= pivot

  spec lower = all.filter(each => each < pivot)
  claim is_narrowed(numbers, n, all.filter(each => each > pivot), wanted)
  claim if wanted <= all.size - lower.size {
    numbers.count(each => each >= pivot) >= n
  } else {
    is_narrowed(numbers, n, lower, wanted - (all.size - lower.size))
  }

  counts_split(all, pivot, pivot)
  prove every low: T {
    all.filter(each => each > pivot).count(each => each >= low) <= all.count(each => each >= low)
      and (lower.count(each => each >= low) == 0
        or all.count(each => each >= low)
          == lower.count(each => each >= low) + all.size - lower.size)
  } by {
    counts_split(all, pivot, low)
  }
}

proof fn last_are_counted<T: Ordered + Plain>(scores: [T], from: Int, low: T) {
  require 0 <= from <= scores.size, every at in from..scores.size { scores[at] >= low }
  decreases scores.size
  claim scores.count(each => each >= low) >= scores.size - from

  if from < scores.size { last_are_counted(scores[..scores.size - 1], from, low) }
}
