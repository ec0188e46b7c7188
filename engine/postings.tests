import random

// One record in 7 has been removed.
fn length_of(record: u32) -> u32 {
  if record % 7 == 3 { 0 } else { 1 + (record *% 0x9e37_79b9) % 400 }
}

// Each run of postings has its own gaps, so that a list changes form as it grows. Some runs take
// the records' numbers up to where they leave few bits for a count, or none.
fn random_postings(seed: u32) -> List<Posting> {
  var rng = random.new(seed), postings = List<Posting>(), record = -1
  for _ in 0..rng.below(4) {
    gap = [1, 3, 3, 20, 100, 100, 200_000, 1 << 25][rng.below(8)]
    for _ in 0..rng.below(700) {
      record += rng.between(1, gap)
      if record >= no_record { return postings }
      count = if rng.chance(0.03) { rng.between(253, 257) } else { rng.between(1, 9) }
      postings.push(Posting { record: u32(record), count: u32(count) })
    }
  }

  postings
}

fn pushed(postings: [Posting]) -> PostingList {
  var list = PostingList.new()
  for posting in postings { list.push(posting.record, posting.count, length_of) }
  list
}

fn spaced(size: Size, gap: Int) -> List<Posting> {
  List.filled_by(size, at => Posting { record: u32(gap * at), count: 1 })
}

test "a list gives back what was put in it" (seed: u32, made_at_once: u16) {
  postings = random_postings(seed)
  first = postings.first_items(made_at_once % 300)
  var list = PostingList.of(first, length_of)
  for posting in postings[first.size..] { list.push(posting.record, posting.count, length_of) }
  expect list.postings() == postings and list.size == postings.size
}

test "a list is dense only while its term is common" {
  var list = pushed(spaced(200, 3))
  expect list.is_dense and not pushed(spaced(200, 30)).is_dense
  list.push(1_000_000, 1, length_of)
  expect not list.is_dense and list.bytes.size == 4 * 256
}

test "a count is exact however few bits its record leaves" {
  record = u32.max_value() >> each(0..=9)
  postings = [
    Posting { record: 1, count: 300 },
    Posting { record, count: each(1, 2, 255, 1 << 30) },
  ]
  expect pushed(postings).postings() == postings
}

test "find gives the first posting at or after a record" {
  (size, gap) = (each(0, 1, 63, 64, 65, 128, 200, 700), each(3, 17))
  list = pushed(spaced(size, gap))
  for first in 0..=size by 21 {
    start = list.find(0, gap * first)
    for record in 0..gap * size + 3 {
      at = min(max(first, record.ceil_div(gap)), size)
      expect list.record_at(list.find(start, record))
        == if at < size { gap * at } else { no_record }
    }
  }
}

fn best_score(postings: [Posting], scorer: Scorer) -> F64 {
  present = postings.filter(posting => length_of(posting.record) > 0)
  present.map(posting => scorer.score(posting.count, length_of(posting.record))).max() else 0.0
}

test "each bound is the best score in its stretch" (seed: u32, average_length: u8) {
  postings = random_postings(seed)
  list = if seed % 2 == 0 { pushed(postings) } else { PostingList.of(postings, length_of) }
  scorer = Scorer.new(1.0, 1.0, u32(average_length) + 1, 1)
  expect list.ceiling(scorer, length_of) == best_score(postings, scorer)

  var record = 0
  while record < no_record {
    bound = list.bound(0, record, scorer, length_of)
    inside = postings.filter(posting => record <= posting.record < bound.end)
    expect inside.size <= list.block_size() and bound.ceiling == best_score(inside, scorer)
    record = bound.end
  }
}
