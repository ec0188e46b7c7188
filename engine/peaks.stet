// Summarizes postings in a way that bounds their scores under any statistics.
//
// A stored score would go stale as records came and went. But whatever the statistics are, a
// posting scores no more than one with as many occurrences in a field that's no longer. So we keep
// the postings that no other outdoes in both ways, and score those afresh in each search.

import masks
import ./bm25 { Scorer }
import ./importers

pub data Peak { count: u32, length: u32 } where count >= 1 and length >= 1

fn Peak.covers(self, other: Peak) -> Bool { @count >= other.count and @length <= other.length }

pub spec fn is_covered(peaks: [Peak], count: u32, length: u32) -> Bool {
  any peak in peaks { peak.count >= count and peak.length <= length }
}

// Makes the peaks cover one more posting.
pub fn include(edit peaks: List<Peak>, new: Peak) {
  claim is_covered(peaks, new.count, new.length)
  claim every peak in peaks { peak == new or (old peaks).has(peak) }
  claim every count: u32 {
    every length: u32 {
      if is_covered(old peaks, count, length) { is_covered(peaks, count, length) }
    }
  }

  if peaks.any(peak => peak.covers(new)) { return }
  peaks.retain(peak => not new.covers(peak))
  peaks.push(new)
}

// The highest score of any posting that the peaks cover.
pub fn ceiling(peaks: [Peak], scorer: Scorer) -> F64 {
  claim result >= 0.0
  claim every peak in peaks { scorer.score(peak.count, peak.length) <= result }

  var highest = 0.0
  for peak in peaks {
    highest = max(highest, scorer.score(peak.count, peak.length))
  }

  highest
}

pub proof fn ceiling_is_safe(peaks: [Peak], scorer: Scorer, count: u32, length: u32) {
  require importers.code_can_hold(peaks.size), count >= 1, is_covered(peaks, count, length)
  claim scorer.score(count, length) <= ceiling(peaks, scorer)

  at = peaks.find_where(peak => peak.count >= count and peak.length <= length) else return
  bm25.more_and_shorter_scores_no_less(scorer, count, length, peaks[at].count, peaks[at].length)
}

const tabled_counts = 32

// Finds the peaks of many postings at once, by keeping the shortest length for each count.
pub type Shortest {
  // Each is one less than a length. A length of 0 wraps around, and so is never the shortest.
  by_count: [u32; tabled_counts] = [u32.max_value(); tabled_counts],
  larger: List<Peak> = [],
}
  claim every peak in @larger { peak.count >= tabled_counts }

pub spec fn Shortest.covers(self, count: u32, length: u32) -> Bool {
  (count < tabled_counts and @by_count[count] < length) or is_covered(@larger, count, length)
}

pub fn Shortest.new() -> Shortest { Shortest {} }

// A length of 0 stands for a record that was removed, and is ignored.
pub inline fn Shortest.add(edit self, count: u32, length: u32) {
  claim length == 0 or @covers(count, length)
  claim every c: u32 {
    every l: u32 {
      if (old self).covers(c, l) { @covers(c, l) }
    }
  }

  if count < tabled_counts {
    @by_count[count] = min(@by_count[count], length -% 1)
  } else if length > 0 {
    include(edit @larger, Peak { count, length })
  }
}

// The highest score of any posting that was added.
pub inline fn Shortest.ceiling(self, scorer: Scorer) -> F64 {
  claim result >= 0.0
  claim every count: u32 {
    every length: u32 {
      if count >= 1 and @covers(count, length) { scorer.score(count, length) <= result }
    }
  }

  var highest = ceiling(@larger, scorer)
  var used = u64(masks.bitmask_x32(count => @by_count[count] < u32.max_value()))
  while used != 0 {
    invariant highest >= ceiling(@larger, scorer)
    invariant every count in 1..tabled_counts {
      @by_count[count] == u32.max_value()
        or has_bit(used, count)
        or scorer.score(u32(count), @by_count[count] + 1) <= highest
    }

    count = masks.first_set_bit(used)
    highest = max(highest, scorer.score(u32(count), @by_count[count] + 1))
    used = masks.clear_first_set_bit(used)
  }

  prove every count: u32 {
    every length: u32 {
      if count >= 1 and @covers(count, length) { scorer.score(count, length) <= highest }
    }
  } by {
    if is_covered(@larger, count, length) {
      ceiling_is_safe(@larger, scorer, count, length)
    } else {
      bm25.more_and_shorter_scores_no_less(scorer, count, length, count, @by_count[count] + 1)
    }
  }

  highest
}

// Pushes the postings that no other outdoes.
pub inline fn Shortest.push_peaks(self, edit peaks: List<Peak>) {
  spec first = old peaks.size
  claim peaks.size >= first and peaks[..first] == old peaks
  claim every c: u32 {
    every l: u32 {
      if @covers(c, l) { is_covered(peaks[first..], c, l) }
    }
  }

  var shortest = u32.max_value()
  for peak in @larger {
    invariant shortest == u32.max_value() or is_covered(@larger, tabled_counts, shortest + 1)

    peaks.push(peak)
    shortest = min(shortest, peak.length - 1)
  }

  var used = u64(masks.bitmask_x32(count => @by_count[count] < shortest))
  spec var above = Int(tabled_counts)
  while used != 0 {
    invariant 0 <= above <= tabled_counts and every count in above..64 { not has_bit(used, count) }
    invariant shortest == u32.max_value() or is_covered(peaks[first..], u32(above), shortest + 1)
    invariant every count in 0..tabled_counts {
      @by_count[count] == u32.max_value()
        or has_bit(used, count)
        or is_covered(peaks[first..], u32(count), @by_count[count] + 1)
    }

    count = used.bit_width() - 1
    proof highest_bit(used)
    used ^= 1 << count
    spec above = count
    if @by_count[count] < shortest {
      shortest = @by_count[count]
      peaks.push(Peak { count: u32(count), length: shortest + 1 })
    }
  }
}

proof fn highest_bit(mask: u64) {
  require mask != 0

  spec top = mask.bit_width() - 1
  claim has_bit(mask, top)
  claim every k in 0..64 {
    has_bit(mask ^ (u64(1) << top), k) == (k < top and has_bit(mask, k))
  }

  claim every k in 0..64 { k <= top or not has_bit(mask, k) }
}
