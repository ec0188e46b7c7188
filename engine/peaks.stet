// Summarizes postings in a way that bounds their scores under any statistics.
//
// A stored score would go stale as records came and went. But whatever the statistics are, a
// posting scores no more than one with as many occurrences in a field that's no longer. So we keep
// the postings that no other outdoes in both ways, and score those afresh in each search.

import ./bm25 { Scorer }

pub data Peak { count: u32, length: u32 } where count >= 1

fn Peak.covers(self, other: Peak) -> Bool { @count >= other.count and @length <= other.length }

// Makes the peaks cover one more posting.
pub fn include(edit peaks: List<Peak>, new: Peak) {
  if peaks.any(peak => peak.covers(new)) { return }
  peaks.retain(peak => not new.covers(peak))
  peaks.push(new)
}

// The highest score of any posting that the peaks cover.
pub fn ceiling(peaks: [Peak], scorer: Scorer) -> F64 {
  var highest = 0.0
  for peak in peaks {
    highest = max(highest, scorer.score(peak.count, peak.length))
  }

  highest
}
