type Positive = u32 where it >= 1

test "the ceiling is exactly the best score, under any statistics" (
  postings: List<Peak>,
  tokens: Positive,
  records: Positive,
) {
  var peaks = List<Peak>()
  for posting in postings { include(edit peaks, posting) }

  scorer = Scorer.new(0.7, 1.3, tokens, records)
  best = postings.map(posting => scorer.score(posting.count, posting.length)).max() else 0.0
  expect ceiling(peaks, scorer) == best
}

test "only the postings that nothing outdoes are kept" {
  var peaks = List<Peak>()
  for (count, length) in [(1, 9), (5, 50), (2, 9), (2, 9), (4, 60)] {
    include(edit peaks, Peak { count: u32(count), length: u32(length) })
  }

  expect peaks == [Peak { count: 5, length: 50 }, Peak { count: 2, length: 9 }]
}

test "the table finds the same peaks as including each posting" (postings: List<(u8, u8)>) {
  var shortest = Shortest.new(), expected = List<Peak>(), found = List<Peak>()
  for (number, length) in postings {
    count = u32(number % 40) + 1
    shortest.add(count, length)
    if length > 0 { include(edit expected, Peak { count, length }) }
  }

  shortest.push_peaks(edit found)
  expect found.sorted_by(peak => peak.count) == expected.sorted_by(peak => peak.count)
  scorer = Scorer.new(0.7, 1.3, 50, 1)
  expect shortest.ceiling(scorer) == ceiling(expected, scorer)
}
