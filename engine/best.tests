type Few = u8 where it <= 5

// Each estimate is the true score, or the float on either side of it.
test "it keeps what a stable sort of the true scores would put first" (
  batches: List<List<(Few, Few)>>,
  limit: Few,
) {
  var best = Best.new(limit, 3), all = List<Scored>()
  for batch in batches {
    var estimates = List<Scored>()
    for (points, error) in batch {
      scored = Scored { record: u32(all.size), score: 1.0 + F64(points) }
      all.push(scored)
      estimate = F64.from_bits(scored.score.bits() - 1 + u64(error % 3))
      if estimate >= best.bar() and scored.score > best.threshold() {
        estimates.push(Scored { ..scored, score: estimate })
      }
    }

    best.offer(estimates, (edit kept) => { kept = kept.map(each => all[each.record]) })
  }

  found = best.in_order((edit kept) => { kept = kept.map(each => all[each.record]) })
  expect found == all.sorted_by(each => -each.score).first_items(limit)
}

test "any score gets in until it's full" {
  var best = Best.new(2, 1)
  best.offer([Scored { record: 0, score: 5.0 }], (edit _) => {})
  expect best.threshold() < 0.0 and best.bar() == 0.0
  best.offer([Scored { record: 1, score: 3.0 }], (edit _) => {})
  expect 2.999_999_999 < best.threshold() < 3.0
  best.offer([2, 3].map(record => Scored { record: u32(record), score: 3.0 }), (edit _) => {})
  expect best.threshold() == 3.0
  expect Best.new(0, 1).threshold() == F64.infinity()
}

test "the nth highest score is the one that a sort puts there" (scores: List<u8>, n: u8) {
  records = scores.map(score => Scored { record: 0, score: F64(score) })
  if n >= scores.size { return }
  expect nth_highest(records, Int(n) + 1) == F64(scores.sorted().reversed()[n])
}
