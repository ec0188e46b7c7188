type Few = u8 where it <= 5

test "it keeps what a stable sort would put first" (scores: List<Few>, limit: Few) {
  var best = Best.new(limit), all = List<Scored>()
  for record, score in scores {
    scored = Scored { record: u32(record), score: F64(score) }
    best.offer(scored)
    all.push(scored)
  }

  expect best.in_order() == all.sorted_by(each => -each.score).first_items(limit)
}

test "any score gets in until it's full" {
  var best = Best.new(2)
  best.offer(Scored { record: 0, score: 5.0 })
  expect best.threshold() < 0.0
  best.offer(Scored { record: 1, score: 3.0 })
  expect best.threshold() == 3.0
  expect Best.new(0).threshold() == F64.infinity()
}
