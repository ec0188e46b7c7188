type Positive = u32 where it >= 1

test "the ceiling is exactly the best score, under any statistics" (
  postings: List<Peak>,
  tokens: Positive,
  records: Positive,
) {
  var peaks = List<Peak>()
  for posting in postings { include(edit peaks, posting) }

  scorer = Scorer.new(0.7, 1.3, tokens, records)
  best = postings.map(posting => scorer.score(posting.count, posting.length)).max() else 0.0
  expect ceiling(peaks, scorer) == best
}

test "only the postings that nothing outdoes are kept" {
  var peaks = List<Peak>()
  for (count, length) in [(1, 9), (5, 50), (2, 9), (2, 9), (4, 60)] {
    include(edit peaks, Peak { count: u32(count), length: u32(length) })
  }

  expect peaks == [Peak { count: 5, length: 50 }, Peak { count: 2, length: 9 }]
}
