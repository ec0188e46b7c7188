type Few = u8 where it <= 5

fn best_of(limit: Size, addends: Size) -> Best {
  Best.new(limit, Units.new(1.0, addends), proof_only([]))
}

// Each estimate is the true score, or the float on either side of it. Scores that differ by less
// than that have estimates in any order.
test "it keeps what a stable sort of the true scores would put first" (
  batches: List<List<(Few, Few)>>,
  limit: Few,
) {
  step = each(1.0, 1e-12)
  var best = best_of(limit, 3), all = List<Scored>()
  for batch in batches {
    var candidates = List<Candidate>()
    for (points, error) in batch {
      scored = Scored { record: u32(all.size), score: 1.0 + step * F64(points) }
      all.push(scored)
      rough = F32.from_bits(F32(scored.score).bits() - 1 + u32(error % 3))
      if rough >= best.bar() and scored.score > best.threshold() {
        candidates.push(Candidate { record: scored.record, estimate: rough })
      }
    }

    if best.offer(candidates) {
      best.break_ties(best.kept.map(each => all[each.record].score))
    }
  }

  best.finish()
  found = best.in_order(best.kept.map(each => all[each.record].score))
  expect found == all.sorted_by(each => -each.score).first_items(limit)
}

fn Best.offer_exactly(edit self, record: u32, score: F32) {
  if @offer([Candidate { record, estimate: score }]) {
    @break_ties(@kept.map(each => F64(each.estimate)))
  }
}

test "any score gets in until it's full" {
  var best = best_of(2, 1)
  best.offer_exactly(0, 5.0)
  expect best.threshold() < 0.0 and best.bar() <= 0.0
  best.offer_exactly(1, 3.0)
  expect 2.9999 < best.threshold() < 3.0
  best.offer_exactly(2, 3.0)
  best.offer_exactly(3, 3.0)
  expect best.threshold() == 3.0
  expect best_of(0, 1).threshold() == F64.infinity()
}

test "the nth highest number is the one that a sort puts there" (numbers: List<u8>, n: u8) {
  if n < numbers.size {
    expect nth_highest(numbers, Int(n) + 1) == numbers.sorted().reversed()[n]
  }
}
