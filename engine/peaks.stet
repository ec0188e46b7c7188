// Summarizes postings in a way that bounds their scores under any statistics.
//
// A stored score would go stale as records came and went. But whatever the statistics are, a
// posting scores no more than one with as many occurrences in a field that's no longer. So we keep
// the postings that no other outdoes in both ways, and score those afresh in each search.

import masks
import ./bm25 { Scorer }

pub data Peak { count: u32, length: u32 } where count >= 1

fn Peak.covers(self, other: Peak) -> Bool { @count >= other.count and @length <= other.length }

pub spec fn is_covered(peaks: [Peak], count: u32, length: u32) -> Bool {
  any peak in peaks { peak.count >= count and peak.length <= length }
}

// Makes the peaks cover one more posting.
pub fn include(edit peaks: List<Peak>, new: Peak) {
  claim is_covered(peaks, new.count, new.length)
  claim every count: u32 {
    every length: u32 {
      if is_covered(old peaks, count, length) { is_covered(peaks, count, length) }
    }
  }

  if peaks.any(peak => peak.covers(new)) { return }
  peaks.retain(peak => not new.covers(peak))
  peaks.push(new)
}

// The highest score of any posting that the peaks cover.
pub fn ceiling(peaks: [Peak], scorer: Scorer) -> F64 {
  claim result >= 0.0
  claim every peak in peaks { scorer.score(peak.count, peak.length) <= result }

  var highest = 0.0
  for peak in peaks {
    highest = max(highest, scorer.score(peak.count, peak.length))
  }

  highest
}

pub proof fn ceiling_is_safe(peaks: [Peak], scorer: Scorer, count: u32, length: u32) {
  require count >= 1, is_covered(peaks, count, length)
  claim scorer.score(count, length) <= ceiling(peaks, scorer)

  at = peaks.find_where(peak => peak.count >= count and peak.length <= length) else return
  bm25.more_and_shorter_scores_no_less(scorer, count, length, peaks[at].count, peaks[at].length)
}

const tabled_counts = 32

// Finds the peaks of many postings at once, by keeping the shortest length for each count.
pub type Shortest {
  // Each is one less than a length. A length of 0 wraps around, and so is never the shortest.
  by_count: [u32; tabled_counts] = [u32.max_value(); tabled_counts],
  larger: List<Peak> = [],
}

pub fn Shortest.new() -> Shortest { Shortest {} }

// A length of 0 stands for a record that was removed, and is ignored.
pub inline fn Shortest.add(edit self, count: u32, length: u32) {
  if count < tabled_counts {
    @by_count[count] = min(@by_count[count], length -% 1)
  } else if length > 0 {
    include(edit @larger, Peak { count, length })
  }
}

pub inline fn Shortest.each_peak(self, visit: fn(Peak)) {
  var shortest = u32.max_value()
  for peak in @larger {
    visit(peak)
    shortest = min(shortest, peak.length - 1)
  }

  var used = u64(masks.bitmask_x32(count => @by_count[count] < shortest))
  while used != 0 {
    count = used.bit_width() - 1
    used ^= 1 << count
    if @by_count[count] < shortest {
      shortest = @by_count[count]
      visit(Peak { count: u32(count), length: shortest + 1 })
    }
  }
}
