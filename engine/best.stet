// Keeps the best few of the records that a search scores.
//
// A search adds up a record's scores in whatever order is quickest. That gives an estimate, which
// may round differently from the true score. So this keeps every record whose estimate is close to
// the best few's, and asks for true scores only at the end, or when many are that close.

pub data Scored { record: u32, score: F64 }

pub type Best {
  limit: Size,
  addends: Size,            // The most numbers that a score is the sum of.
  kept: List<Scored> = [],  // In order of record.
  trimmed_size: Size = 0,
  floor: F64 = 0.0,            // At least `limit` records score this much, unless it's 0.
  tie: F64 = -F64.infinity(),  // At least `limit` of the records so far score this much.
}

pub fn Best.new(limit: Size, addends: Size) -> Best {
  Best { limit, addends, tie: if limit == 0 { F64.infinity() } else { -F64.infinity() } }
}

// The score that the next record has to exceed. Records are offered in order, so one that only
// equals an earlier one loses the tie.
pub fn Best.threshold(self) -> F64 {
  if @floor > 0.0 { max(@tie, @floor.nextafter(0.0)) } else { @tie }
}

// A record whose estimate is below this can't be among the best.
pub fn Best.bar(self) -> F64 { @lowered(max(@tie, @floor)) }

// Given a sum in one order, returns a number that the sum in any other order is at least. Each
// addition is off by at most half an epsilon. The rest of the margin covers a search's subtracting
// its bounds from the bar.
fn Best.lowered(self, sum: F64) -> F64 {
  min(sum, F64.max_value()) * (1.0 - 4.0 * F64(@addends + 1) * F64.epsilon())
}

// Learns how high the best scores will be from different records that match, without keeping them.
// Each one's score may leave some of its addends out.
pub fn Best.expect_at_least(edit self, samples: [Scored]) {
  if 1 <= @limit <= samples.size { @floor = max(@floor, @lowered(nth_highest(samples, @limit))) }
}

// Takes the estimates of records that come after all those so far. `rescore` has to replace
// estimates with true scores.
pub fn Best.offer(edit self, estimates: [Scored], rescore: fn(edit List<Scored>)) {
  @kept.extend(estimates)
  if @kept.size < @limit or @kept.size <= @trimmed_size + @limit / 4 { return }

  @trim()
  if @kept.size > @limit + @limit / 2 {
    rescore(edit @kept)
    @break_ties()
  }

  @trimmed_size = @kept.size
}

fn Best.trim(edit self) {
  @expect_at_least(copy @kept)
  drop_below(edit @kept, @bar())
}

// Keeps exactly `limit` records, whose scores have to be true ones.
fn Best.break_ties(edit self) {
  tie = if @limit == 0 { F64.infinity() } else { nth_highest(@kept, @limit) }
  var room = @limit - @kept.count(each => each.score > tie)
  @kept.retain(each => {
    if each.score == tie { room -= 1 }
    each.score > tie or (each.score == tie and room >= 0)
  })

  @tie = tie
}

pub fn Best.in_order(take self, rescore: fn(edit List<Scored>)) -> List<Scored> {
  var best = self
  if best.kept.size > max(best.limit, best.trimmed_size) { best.trim() }
  rescore(edit best.kept)
  best.kept.sort_with((a, b) => a.score > b.score)  // The sort is stable, so earlier records win.
  best.kept.truncate(best.limit)
  take best.kept
}

pub inline fn drop_below(edit records: List<Scored>, bar: F64) {
  var size = 0
  for at in 0..records.size {
    each = records[at]
    records[size] = each
    size += Int(each.score >= bar)
  }

  records.truncate(size)
}

// This is quickselect, with no branch on a comparison. The highest is number 1.
fn nth_highest(records: [Scored], n: Int) -> F64 {
  require 1 <= n <= records.size

  var scores = records.map(each => each.score), lower = List.filled(records.size, 0.0), wanted = n
  for _ in 0..64 {
    (first, middle, last) = (scores[0], scores[scores.size / 2], scores[scores.size - 1])
    pivot = max(min(first, last), min(max(first, last), middle))
    var above = 0, below = 0
    for at in 0..scores.size {
      score = scores[at]
      (scores[above], lower[below]) = (score, score)
      above += Int(score > pivot)
      below += Int(score < pivot)
    }

    if wanted <= above {
      scores.truncate(above)
    } else if wanted <= scores.size - below {
      return pivot
    } else {
      wanted -= scores.size - below
      swap(edit scores, edit lower)
      scores.truncate(below)
    }
  }

  scores.sort()  // The pivots have been bad.
  scores[scores.size - wanted]
}
