// Scores the records of one stretch together, a matcher at a time.
//
// A few matchers, the leaders, put candidates forward. A record that none of them has can't reach
// the bar, so the others are only asked about those candidates. After each matcher, a candidate is
// dropped if its score so far, plus the bounds of the matchers to come, is below the bar.

import masks
import ./best { Scored }
import ./matcher { Matcher }
import ./postings { Hit }

// `rest` is the sum of the bounds of the steps after this one.
pub data Step { matcher: Size, bound: F64, rest: F64 = 0.0 }

// The lists are kept from one stretch to the next, to save allocating them.
pub data Work {
  candidates: List<Scored> = [],  // In order of record.
  hits: List<Hit> = [],
  merged: List<Scored> = [],
  sums: List<F64> = [],  // By record, from the start of the stretch. They're 0 between stretches.
  is_summed: List<u8> = [],
  visited: Int = 0,
}

// Adds a leader's scores to the candidates, and merges in its other records that score `need`.
pub fn Work.lead(edit self, leader: Matcher, end: Int, need: F64) {
  if need > 0.0 { @follow(leader, need) }
  @visited += leader.collect(end, need, edit @hits)
  if @hits.is_empty() { return }

  // If every record was collected, merging is enough to add the scores.
  share = if need > 0.0 { 0.0 } else { 1.0 }
  @merged.grow_to(@candidates.size + @hits.size, Scored { record: 0, score: 0.0 })
  var at = 0, size = 0
  for hit in @hits {
    while at < @candidates.size and @candidates[at].record < hit.record {
      @merged[size] = @candidates[at]
      (at, size) = (at + 1, size + 1)
    }

    var score = leader.score(hit)
    if at < @candidates.size and @candidates[at].record == hit.record {
      score = @candidates[at].score + if share > 0.0 { score } else { 0.0 }
      at += 1
    }

    @merged[size] = Scored { record: hit.record, score }
    size += Int(score >= need)
  }

  @merged.truncate(size)
  @merged.extend(@candidates[at..])
  swap(edit @candidates, edit @merged)
}

// Adds a matcher's scores to the candidates, and drops those that then have less than `need`.
pub fn Work.follow(edit self, follower: Matcher, need: F64) {
  if @candidates.is_empty() { return }
  follower.add_scores(edit @candidates, need, edit @hits)
  if need > 0.0 { best.drop_below(edit @candidates, need) }
}

// Does what `lead` does for each leader in turn. With many of them, adding into a table is quicker
// than merging.
pub simd fn Work.lead_together(
  edit self,
  matchers: [Matcher],
  leaders: [Step],
  start: Int,
  end: Int,
  need: F64,
) {
  size = (end - start).round_up(64)
  @sums.grow_to(size, 0.0)
  @is_summed.grow_to(size, 0)
  edit sums = @sums[..size]
  edit is_summed = @is_summed[..size]
  for step in leaders {
    leader = matchers[step.matcher]
    @visited += leader.collect(end, 0.0, edit @hits)
    for hit in @hits {
      sums[hit.record - start] += leader.score(hit)
      is_summed[hit.record - start] = 1
    }
  }

  for base in 0..size by 64 {
    edit row = sums[base..base + 64]
    edit flags = is_summed[base..base + 64]
    var chosen = masks.bitmask_x64(k => flags[k] != 0) & masks.bitmask_x64(k => row[k] >= need)
    while chosen != 0 {
      k = masks.first_set_bit(chosen)
      @candidates.push(Scored { record: u32(start + base + k), score: row[k] })
      chosen = masks.clear_first_set_bit(chosen)
    }

    row.fill(0.0)
    flags.fill(0)
  }
}
