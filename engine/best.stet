// Keeps the best few of the records that a search scores.
//
// A search offers estimates. So this keeps every record whose estimate is close to the best few's,
// and asks for true scores only at the end, or when many are that close.

import ./estimate { Candidate, Units }

pub data Scored { record: u32, score: F64 }

pub type Best {
  limit: Size,
  units: Units,
  pub readonly kept: List<Candidate> = [],  // In order of record.
  trimmed_size: Size = 0,
  floor: F64 = 0.0,  // At least `limit` records score this much, unless it's 0.
  tie: F64,          // At least `limit` of the records so far score this much.
}

pub fn Best.new(limit: Size, units: Units) -> Best {
  Best { limit, units, tie: if limit == 0 { F64.infinity() } else { -F64.infinity() } }
}

// The score that the next record has to exceed. Records are offered in order, so one that only
// equals an earlier one loses the tie.
pub fn Best.threshold(self) -> F64 {
  if @floor > 0.0 { max(@tie, @floor.nextafter(0.0)) } else { @tie }
}

// A record whose estimate is below this can't be among the best.
pub fn Best.bar(self) -> F32 { @units.bar(max(@tie, @floor)) }

// Learns how high the best scores will be from different records that match, without keeping them.
// Each one's estimate may leave some of its matchers out.
pub fn Best.expect_at_least(edit self, samples: [Candidate]) { @floor = @floor_given(samples) }

fn Best.floor_given(self, samples: [Candidate]) -> F64 {
  if not (1 <= @limit <= samples.size) { return @floor }
  max(@floor, @units.least_score(nth_highest(samples.map(each => each.estimate), @limit)))
}

// Takes records that come after all those so far.
pub fn Best.offer(edit self, candidates: [Candidate], true_scores: fn([Candidate]) -> List<F64>) {
  @kept.extend(candidates)
  if @kept.size < @limit or @kept.size <= @trimmed_size + @limit / 4 { return }

  @trim()
  if @kept.size > @limit + @limit / 2 { @break_ties(true_scores(@kept)) }
  @trimmed_size = @kept.size
}

fn Best.trim(edit self) {
  @floor = @floor_given(@kept)
  estimate.drop_below(edit @kept, @bar())
}

// Keeps exactly `limit` records, given the true scores of those that are kept now.
fn Best.break_ties(edit self, scores: [F64]) {
  if @limit > 0 { @tie = nth_highest(scores.list(), @limit) }
  var room = @limit - scores.count(score => score > @tie), size = 0
  for at, score in scores {
    if score == @tie { room -= 1 }
    @kept[size] = @kept[at]
    size += Int(score > @tie or (score == @tie and room >= 0))
  }

  @kept.truncate(size)
}

pub fn Best.in_order(edit self, true_scores: fn([Candidate]) -> List<F64>) -> List<Scored> {
  if @kept.size > max(@limit, @trimmed_size) { @trim() }
  scores = true_scores(@kept)
  var all =
    List.filled_by(scores.size, at => Scored { record: @kept[at].record, score: scores[at] })
  all.sort_with((a, b) => a.score > b.score)  // The sort is stable, so earlier records win.
  all.truncate(@limit)
  all
}

// This is quickselect, with no branch on a comparison. The highest is number 1.
fn nth_highest<T: Ordered + Plain>(take numbers: List<T>, n: Int) -> T {
  require 1 <= n <= numbers.size

  var scores = numbers, lower = copy scores, wanted = n
  for _ in 0..64 {
    (first, middle, last) = (scores[0], scores[scores.size / 2], scores[scores.size - 1])
    pivot = max(min(first, last), min(max(first, last), middle))
    var above = 0, below = 0
    for at in 0..scores.size {
      score = scores[at]
      (scores[above], lower[below]) = (score, score)
      above += Int(score > pivot)
      below += Int(score < pivot)
    }

    if wanted <= above {
      scores.truncate(above)
    } else if wanted <= scores.size - below {
      return pivot
    } else {
      wanted -= scores.size - below
      swap(edit scores, edit lower)
      scores.truncate(below)
    }
  }

  scores.sort()  // The pivots have been bad.
  scores[scores.size - wanted]
}
