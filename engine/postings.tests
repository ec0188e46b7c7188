import random

// The records are the multiples of 3.
fn random_list(seed: u32, size: Size) -> PostingList {
  var rng = random.new(seed), list = PostingList.new()
  for at in 0..size {
    count = rng.between(1, 9)
    list.push(u32(3 * at), u32(count), u32(count + rng.below(200)))
  }

  list
}

test "find gives the first posting at or after a record" {
  size = each(0, 1, 63, 64, 65, 128, 200)
  list = random_list(1, size)
  for start in 0..=size by 21 {
    for record in 0..3 * size + 3 {
      expect list.find(start, record) == min(max(start, record.ceil_div(3)), size)
    }
  }
}

test "each bound is the best score in its stretch" (seed: u32, size: u8, average_length: u8) {
  list = random_list(seed, size)
  scorer = Scorer.new(1.0, 1.0, u32(average_length) + 1, 1)
  best_of = list.postings.map(posting => scorer.score(posting.count, posting.length))
  expect list.ceiling(scorer) == (best_of.max() else 0.0)

  var record = 0, start = 0
  while record < no_record {
    bound = list.bound(0, record, scorer)
    end = list.find(0, bound.end)
    expect end - start <= block_size and bound.ceiling == (best_of[start..end].max() else 0.0)
    (record, start) = (bound.end, end)
  }
}
