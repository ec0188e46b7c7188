// Estimates the scores in one stretch of records together, a matcher at a time.
//
// A few matchers, the leaders, put candidates forward. A record that none of them has can't reach
// the bar, so the others are only asked about those candidates. Each step is told what a candidate
// needs by then, which is the bar less the bounds of the matchers to come.

import masks
import ./estimate { Candidate }
import ./matcher { Matcher }
import ./postings { Hit }

// The table of sums has this many records' at a time, which fit in the nearest cache.
pub const table_size = 4096

// The lists are kept from one stretch to the next, to save allocating them.
pub data Work {
  candidates: List<Candidate> = [],  // In order of record.
  hits: List<Hit> = [],
  spare: List<Candidate> = [],
  sums: List<F32> = [],  // They're all 0 between uses.
  visited: Int = 0,
}

// Adds a leader's estimates to the candidates, and merges in its other records that have `need`.
pub fn Work.lead(edit self, edit leader: Matcher, start: Int, end: Int, need: F32) {
  // If every record is collected, merging is enough to add the estimates.
  is_whole = need <= 0.0
  if not is_whole { @follow(leader, need) }
  @visited += leader.collect(start, end, need, edit @hits)
  if @hits.is_empty() { return }

  @spare.grow_to(@candidates.size + @hits.size, Candidate { record: 0, estimate: 0.0 })
  edit merged = @spare[..]
  earlier = @candidates[..]
  var at = 0, size = 0
  for hit in @hits {
    while at < earlier.size and earlier[at].record < hit.record {
      merged[size] = earlier[at]
      (at, size) = (at + 1, size + 1)
    }

    var sum = leader.estimate(hit)
    if at < earlier.size and earlier[at].record == hit.record {
      sum = if is_whole { earlier[at].estimate + sum } else { earlier[at].estimate }
      at += 1
    }

    merged[size] = Candidate { record: hit.record, estimate: sum }
    size += Int(sum >= need)
  }

  @spare.truncate(size)
  @spare.extend(earlier[at..])
  swap(edit @candidates, edit @spare)
}

// Adds a matcher's estimates to the candidates, and drops those that then have less than `need`.
pub fn Work.follow(edit self, follower: Matcher, need: F32) {
  if not @candidates.is_empty() { follower.add_estimates(edit @candidates, need, edit @hits) }
}

// Does what `lead` does for several single words in turn, by adding them up in a table. That's
// quicker than merging unless they're very rare.
pub simd fn Work.lead_together(
  edit self,
  edit matchers: [Matcher],
  leaders: [Size],
  start: Int,
  end: Int,
  need: F32,
) {
  swap(edit @candidates, edit @spare)
  @candidates.clear()
  @sums.grow_to(table_size, 0.0)
  edit sums = @sums[..table_size]
  least = max(need, estimate.least_estimate)  // A record that no leader has is left at 0.
  var carried = 0
  for at in leaders { matchers[at].seek(start) }
  for first in start / 64 * 64..end by table_size {
    stop = min(first + table_size, end)
    while carried < @spare.size and @spare[carried].record < stop {
      sums[@spare[carried].record - first] = @spare[carried].estimate
      carried += 1
    }

    for at in leaders {
      @visited += matchers[at].add_to_table(first, stop, edit sums, proof_only(first))
    }

    for base in 0..stop - first by 64 {
      edit row = sums[base..base + 64]
      var chosen = masks.bitmask_x64(k => row[k] >= least)
      while chosen != 0 {
        k = masks.first_set_bit(chosen)
        @candidates.push(Candidate { record: u32(first + base + k), estimate: row[k] })
        chosen = masks.clear_first_set_bit(chosen)
      }

      for k in 0..64 { row[k] = 0.0 }
    }
  }
}
