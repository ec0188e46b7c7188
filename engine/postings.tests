import random
import ./estimate { Units }

// One record in 7 has been removed.
fn length_of(record: u32) -> u32 {
  if record % 7 == 3 { 0 } else { 1 + (record *% 0x9e37_79b9) % 400 }
}

// Each run of postings has its own gaps, so that a list changes form as it grows. Some runs take
// the records' numbers up to where they leave few bits for a count, or none.
fn random_postings(seed: u32) -> List<Posting> {
  var rng = random.new(seed), postings = List<Posting>(), record = -1
  for _ in 0..rng.below(4) {
    gap = [1, 3, 3, 20, 100, 100, 200_000, 1 << 25][rng.below(8)]
    for _ in 0..rng.below(700) {
      record += rng.between(1, gap)
      if record >= no_record { return postings }
      count = if rng.chance(0.03) { rng.between(253, 257) } else { rng.between(1, 17) }
      postings.push(Posting { record: u32(record), count: u32(count) })
    }
  }

  postings
}

fn pushed(postings: [Posting]) -> PostingList {
  require every at in 1..postings.size { postings[at - 1].record < postings[at].record }

  var list = PostingList.new()
  for posting in postings { list.push(posting.record, posting.count, length_of) }
  list
}

fn spaced(size: Size, gap: Int) -> List<Posting> {
  List.filled_by(size, at => Posting { record: u32(gap * at), count: 1 })
}

test "a list gives back what was put in it" (seed: u32, made_at_once: u16) {
  postings = random_postings(seed)
  first = postings.first_items(made_at_once % 300)
  var list = PostingList.of(first, length_of)
  for posting in postings[first.size..] { list.push(posting.record, posting.count, length_of) }
  expect list.postings() == postings and list.size == postings.size
}

test "a list is dense only while its term is common" {
  var list = pushed(spaced(200, 3))
  expect list.is_dense() and not pushed(spaced(200, 30)).is_dense()
  list.push(1_000_000, 1, length_of)
  expect not list.is_dense() and list.bytes.size == 3 * 256 + 1
}

test "a count is exact however few bits its record leaves" {
  record = u32.max_value() >> each(0..=13)
  postings = [
    Posting { record: 1, count: 300 },
    Posting { record, count: each(1, 2, 14, 15, 16, 255, 1 << 30) },
  ]
  expect pushed(postings).postings() == postings
}

test "find gives the first posting at or after a record" {
  (size, gap) = (each(0, 1, 63, 64, 65, 128, 200, 700), each(3, 17))
  list = pushed(spaced(size, gap))
  for first in 0..=size by 21 {
    start = list.find(0, gap * first)
    for record in 0..gap * size + 3 {
      at = min(max(first, record.ceil_div(gap)), size)
      expect list.record_at(list.find(start, record))
        == if at < size { gap * at } else { no_record }
    }
  }
}

test "first_present passes over removed records and empty places" {
  (size, gap) = (each(0, 1, 200, 700), each(3, 17))
  list = pushed(spaced(size, gap))
  for removed in 0..=gap * size by 7 {
    is_present = List.filled_by(gap * size, record => record >= removed)
    first = removed.round_up(gap)
    expect list.first_present(is_present) == if first < gap * size { first } else { no_record }
  }
}

fn best_score(postings: [Posting], scorer: Scorer) -> F64 {
  present = postings.filter(posting => length_of(posting.record) > 0)
  present.map(posting => scorer.score(posting.count, length_of(posting.record))).max() else 0.0
}

test "each bound is the best score in its stretch" (seed: u32, average_length: u8) {
  postings = random_postings(seed)
  list = if seed % 2 == 0 { pushed(postings) } else { PostingList.of(postings, length_of) }
  scorer = Scorer.new(1.0, 1.0, u32(average_length) + 1, 1)
  expect list.ceiling(scorer, length_of) == best_score(postings, scorer)

  blocks = list.blocks()
  for first in 0..blocks.size {
    start = first * list.block_size()
    for block in blocks[first..].first_items(most_bounded_blocks) {
      inside =
        postings.filter(posting => list.record_at(start) <= posting.record <= block.last_record)
      expect list.bound(first, Int(block.last_record) + 1, scorer) == best_score(inside, scorer)
    }

    expect list.bound(first, Int(blocks[blocks.size - 1].last_record) + 2, scorer) is none
  }
}

test "narrowing keeps the sightings that the list has" (seed: u32, share: u8) {
  set_time_limit(120s)
  postings = random_postings(seed)
  var rng = random.new(seed), sightings = List<Sighting>(), expected = List<Sighting>()
  for at, posting in postings {
    sighting = Sighting {
      record: posting.record,
      count: if rng.chance(0.5) { 4 } else { 256 },
      slot: u32(at),
    }

    if at > 0 and postings[at - 1].record < sighting.record - 1 and rng.below(512) < share {
      sightings.push(Sighting { ..sighting, record: sighting.record - 1 })
    }

    if rng.below(255) < share {
      sightings.push(sighting)
      expected.push(Sighting { ..sighting, count: min(sighting.count, posting.count) })
    }
  }

  if postings.last()?.record != u32.max_value() {
    sightings.push(Sighting { ..no_sighting, record: u32.max_value(), count: 4 })
  }

  pushed(postings).narrow(edit sightings)
  expect sightings == expected
}

test "collecting gives every posting in a range that passes" (
  seed: u32,
  from: u16,
  size: u16,
  need: u8,
) {
  postings = random_postings(seed).filter(posting => posting.record < 20_000)
  lengths = List.filled_by(20_064, record => u16(length_of(u32(record))))
  (start, end) = (Int(from) % 3000, min(Int(from) % 3000 + size, 20_000))
  cutoff = Units.new(2.2, 1).estimator(Scorer.new(1.0, 1.0, 200, 1)).cutoff(F32(need) / 255.0)
  list = pushed(postings)
  var sightings = List<Sighting>()
  stop = if list.is_dense() { min(end, list.place_count()) } else { list.find(0, end) }
  _ = list.collect(
    list.find(0, start),
    stop,
    cutoff,
    lengths,
    edit sightings,
    proof_only(Texts.new()),
  )

  // A dense list may also give a posting whose count is too large to test.
  found = sightings.map(sighting => Posting { record: sighting.record, count: sighting.count })
  expect found.filter(
    each => each.count < 255 or cutoff.passes(F32(each.count), F32(lengths[each.record]))
  )
    == postings.filter(
      each => start <= each.record < end
        and cutoff.passes(F32(each.count), F32(lengths[each.record]))
    )
}

test "a table of many sightings doesn't find record 0 in a list that lacks it" {
  var postings = spaced(100, 9)[1..].list()
  postings.push(Posting { record: each(1000, u32.max_value()), count: 1 })
  var sightings = List.filled_by(100, at => Sighting { record: u32(9 * at), count: 1, slot: 0 })
  pushed(postings).narrow(edit sightings)
  expect sightings.size == 99
}

// Record 80 has a count that doesn't fit in either form, record 160 has a length that doesn't fit,
// and record 240 has been removed.
test "each way of reading gives large counts and lengths their true estimates" {
  gap = each(1, 20)
  var texts = Texts.new(), postings = List<Posting>(), expected = List.filled(320, F32(0))
  estimator = Units.new(2.2, 1).estimator(Scorer.new(1.0, 1.0, 100, 1))
  for record in u32(0)..320 {
    (count, length) = match record {
      80 => (1000, 1000)
      160 => (3, 70_000)
      else => (1, 50)
    }

    texts.push(List.filled(length, u32(0)))
    if record % gap != 0 { continue }
    postings.push(Posting { record, count: u32(count) })
    if record != 240 {
      expected[record] = estimator.estimate(F32(count), F32(length))
    }
  }

  var terms = List<u32>(), sums = List.filled(320, F32(0)), sightings = List<Sighting>()
  texts.remove(240, edit terms)
  list = PostingList.of(postings, record => texts.length(record))
  expect list.is_dense() == (gap == 1)
  _ = list.add_to_table(0, 0, 320, estimator, texts, edit sums)
  expect sums == expected

  _ = list.collect(
    0,
    postings.size,
    estimator.cutoff(expected[80]),
    texts.lengths,
    edit sightings,
    proof_only(texts),
  )
  expect sightings == [Sighting { record: 80, count: 1000, slot: 0 }]
}

test "looking up few candidates or many gives the postings that they have" {
  (postings, count) = (spaced(each(1, 10, 200), each(1, 14)), each(0, 5, 100, 4000))
  candidates = List.filled_by(count, at => Candidate { record: u32(3 * at), estimate: 0.0 })
  var sightings = [no_sighting].list()
  pushed(postings).look_up(candidates, edit sightings)
  shared = postings.filter(each => each.record % 3 == 0 and each.record < 3 * count)
  expect sightings
    == shared.map(each => Sighting { record: each.record, count: 1, slot: each.record / 3 })
}
