// Keeps the best few of the records that a search scores.
//
// A search offers estimates. So this keeps every record whose estimate is close to the best few's,
// and asks for true scores only at the end, or when many are that close.

part proofs/best

import ./estimate { Candidate, Units, are_in_order }
import ./ranks { are_best, are_scores, is_beaten, is_top, score_in }

pub data Scored { record: u32, score: F64 }

pub type Best {
  pub readonly limit: Size,
  pub readonly units: Units,
  pub readonly kept: List<Candidate> = [],  // In order of record.
  trimmed_size: Size = 0,
  floor: F64 = 0.0,  // At least `limit` records score this much, unless it's 0.
  tie: F64,          // At least `limit` of the records so far score this much.

  // For proofs, each record's true score, and the first record that hasn't been offered yet.
  pub readonly truth: ProofOnly<List<F64?>>,
  pub readonly next: ProofOnly<Int> = proof_only(0),
}
  claim are_scores(@truth)
    and 0 <= @next <= @truth.size
    and are_rated(@kept, @truth, @limit, @units, 0, @next)
  claim @floor >= 0.0 and (@floor == 0.0 or is_beaten(@truth, @limit, @floor, @truth.size))
  claim @tie == -F64.infinity() or (@tie >= 0.0 and is_beaten(@truth, @limit, @tie, @next))

// Whether these are matches in `start..end`, in order. None has too high an estimate, and none that
// belongs in the results has too low a one.
pub spec fn are_rated(
  candidates: [Candidate],
  truth: [F64?],
  limit: Int,
  units: Units,
  start: Int,
  end: Int,
) -> Bool {
  are_in_order(candidates) and every each in candidates {
    start <= each.record < end
      and is_fair(each, truth, units)
      and if is_top(truth, limit, each.record) {
        score_in(truth, each.record) is some(score) and units.is_full(each.estimate, score)
      } else {
        true
      }
  }
}

pub spec fn is_fair(each: Candidate, truth: [F64?], units: Units) -> Bool {
  each.estimate >= 0.0
    and score_in(truth, each.record) is some(score)
    and units.is_fair(each.estimate, score)
}

pub spec fn has_record(candidates: [Candidate], record: Int) -> Bool {
  any each in candidates { each.record == record }
}

// Whether it's for the same search, and has lost none of these records that belongs in the results.
pub spec fn Best.has_top_of(self, before: Best, candidates: [Candidate]) -> Bool {
  @limit == before.limit
    and identical(@units, before.units)
    and identical(@truth, before.truth)
    and every each in candidates {
      not is_top(@truth, @limit, each.record) or has_record(@kept, each.record)
    }
}

pub spec fn Best.are_true(self, scores: [F64]) -> Bool {
  scores.size == @kept.size
    and every at, score in scores { identical(score_in(@truth, @kept[at].record), some(score)) }
}

internal fn Best.new(limit: Size, units: Units, truth: ProofOnly<List<F64?>>) -> Best {
  proved require are_scores(truth)
  claim result.limit == limit
    and identical(result.units, units)
    and identical(result.truth, truth)
    and result.next == 0

  Best { limit, units, tie: if limit == 0 { F64.infinity() } else { -F64.infinity() }, truth }
}

// The score that the next record has to exceed. Records are offered in order, so one that only
// equals an earlier one loses the tie.
pub fn Best.threshold(self) -> F64 {
  claim every record in @next..@truth.size {
    if is_top(@truth, @limit, record) and @truth[record] is some(score) { score > result }
  }

  if @floor > 0.0 { max(@tie, @floor.nextafter(0.0)) } else { @tie }
}

// A record whose estimate is below this can't be among the best.
pub fn Best.bar(self) -> F32 {
  claim identical(result, @units.bar(@level())) and is_level(@level(), @truth, @limit)

  @units.bar(max(@tie, @floor))
}

pub spec fn Best.level(self) -> F64 { max(@tie, @floor) }

// Whether each record that belongs in the results scores at least this much.
pub spec fn is_level(level: F64, truth: [F64?], limit: Int) -> Bool {
  level >= 0.0 and every record, entry in truth {
    if is_top(truth, limit, record) and entry is some(score) { score >= level }
  }
}

// Learns how high the best scores will be from different records that match, without keeping them.
// Each one's estimate may leave some of its matchers out.
internal fn Best.expect_at_least(edit self, samples: [Candidate]) {
  proved require are_in_order(samples) and every each in samples { is_fair(each, @truth, @units) }
  claim identical(self, Best { ..old self, floor: @floor })

  @floor = @floor_given(samples)
}

fn Best.floor_given(self, samples: [Candidate]) -> F64 {
  proved require are_in_order(samples) and every each in samples { is_fair(each, @truth, @units) }
  claim result >= 0.0 and (result == 0.0 or is_beaten(@truth, @limit, result, @truth.size))

  if not (1 <= @limit <= samples.size) { return @floor }
  nth = nth_highest(samples.map(each => each.estimate), @limit)
  proof floor_is_reached(samples, @truth, @limit, @units, nth)
  least = @units.least_score(nth)
  if least > @floor { least } else { @floor }
}

// Takes records that come after all those so far. Returns true if it then has so many close ones
// that it wants `break_ties` to be called.
internal fn Best.offer(edit self, candidates: [Candidate]) -> Bool {
  proved require are_rated(candidates, @truth, @limit, @units, @next, @truth.size)
  claim @has_top_of(old self, old @kept)
    and @has_top_of(old self, candidates)
    and (not result or @kept.size > @limit)
  claim @next == if candidates.last() is some(last) { last.record + 1 } else { old @next }

  @kept.extend(candidates)
  @next = proof_only(if candidates.last() is some(last) { last.record + 1 } else { @next })

  if @kept.size < @limit or @kept.size <= @trimmed_size + @limit / 4 { return false }

  @trim()
  @kept.size > @limit + @limit / 2
}

fn Best.trim(edit self) {
  claim @has_top_of(old self, old @kept) and @next == old @next

  @floor = @floor_given(@kept)
  bar = @bar()

  estimate.drop_below(edit @kept, bar)
  @trimmed_size = @kept.size
}

// Keeps exactly `limit` records, given the true scores of those that are kept now.
internal fn Best.break_ties(edit self, scores: [F64]) {
  proved require @are_true(scores)
  claim @has_top_of(old self, old @kept) and @next == old @next

  tie = if @limit > 0 { nth_highest(scores.list(), @limit) } else { F64.infinity() }
  proof tie_is_reached(self, scores, tie)
  var room = @limit - scores.count(score => score > tie), size = 0
  for at, score in scores {
    invariant 0 <= size <= at
      and @kept.size == scores.size
      and identical(@kept[at..], (old @kept)[at..])
    invariant room
      == @limit - scores.count(each => each > tie) - scores[..at].count(each => each == tie)
    invariant are_rated(
      @kept[..size],
      @truth,
      @limit,
      @units,
      0,
      if at < scores.size { Int((old @kept)[at].record) } else { @next },
    )

    proof loser_is_beaten(old self, scores, tie, at)
    if score == tie { room -= 1 }
    @kept[size] = @kept[at]
    is_kept = score > tie or (score == tie and room >= 0)
    size += Int(is_kept)
  }

  @kept.truncate(size)
  (@tie, @trimmed_size) = (tie, size)
}

// Drops what it can without true scores, once there are no more records.
pub fn Best.finish(edit self) {
  claim @has_top_of(old self, old @kept)

  if @kept.size > max(@limit, @trimmed_size) { @trim() }
}

// Takes the true scores of the records that are kept.
internal fn Best.in_order(self, scores: [F64]) -> List<Scored> {
  proved require @are_true(scores)
  proved require every record in 0..@truth.size {
    not is_top(@truth, @limit, record) or has_record(@kept, record)
  }

  claim are_best(result, @truth, @limit)

  var all =
    List.filled_by(scores.size, at => Scored { record: @kept[at].record, score: scores[at] })
  sort_by_score(edit all)
  proof ranks.first_are_best(all, @truth, @limit)
  all.truncate(@limit)
  all
}

// The sort is stable, so of the records that tie, those that were first stay so.
internal fn sort_by_score(edit all: List<Scored>) {
  proved require every j, later in all {
    later.score >= 0.0
      and every i in 0..j { all[i].score != later.score or all[i].record < later.record }
  }

  claim every j, later in all {
    every i in 0..j {
      ranks.beats(all[i].score, all[i].record, later.score, later.record)
    }
  }

  claim all.size == old all.size and has_all(all, old all) and has_all(old all, all)

  all.sort_with((a, b) => a.score > b.score)
}

pub spec fn has_all(list: [Scored], others: [Scored]) -> Bool {
  every other in others {
    any each in list { identical(each, other) }
  }
}

// This is quickselect, with no branch on a comparison. The highest is number 1.
internal fn nth_highest<T: Ordered + Plain>(take numbers: List<T>, n: Int) -> T {
  require 1 <= n <= numbers.size
  proved require every number in numbers { number <= number }  // None is NaN.
  claim numbers.count(number => number >= result) >= n
    and any number in numbers { number <= result }

  var scores = numbers, lower = copy scores, wanted = n
  for _ in 0..64 {
    (first, middle, last) = (scores[0], scores[scores.size / 2], scores[scores.size - 1])
    pivot = max(min(first, last), min(max(first, last), middle))
    spec all = scores
    var above = 0, below = 0
    for at in 0..scores.size {
      invariant identical(scores[..above], all[..at].filter(each => each > pivot))
      invariant identical(lower[..below], all[..at].filter(each => each < pivot))

      score = scores[at]
      (scores[above], lower[below]) = (score, score)
      above += Int(score > pivot)
      below += Int(score < pivot)
    }

    proof pivot_splits(old numbers, n, all, wanted, pivot)
    if wanted <= above {
      scores.truncate(above)
    } else if wanted <= scores.size - below {
      return pivot
    } else {
      wanted -= scores.size - below
      swap(edit scores, edit lower)
      scores.truncate(below)
    }
  }

  scores.sort()  // The pivots have been bad.
  nth = scores[scores.size - wanted]
  proof last_are_counted(scores, scores.size - wanted, nth)
  nth
}
