import random

// The record and the count of each match in a field, whether or not it has its posting yet.
fn Completions.places(self, corpus: Corpus, field: Size) -> List<(u32, u32)> {
  list = @lists.get(field) else return []
  posted = list.postings().filter(each => corpus.is_present[each.record])
  waiting = @matches.filter(each => each.field == field)
  posted.map(each => (each.record, each.count)) + waiting.map(each => (each.record, each.count))
}

test "a record counts once for a prefix, however many of its words start with it" {
  var corpus = Corpus.new(2)
  _ = corpus.add([["hexagon"], ["hex", "bolt", "hexagonal", "hex"]])
  _ = corpus.add([["he"], ["ahex"]])
  _ = corpus.add([[], ["hexapod"]])
  hex = Completions.of(corpus, "hex")
  expect hex.terms.size == 4 and hex.holders == 2
  expect hex.places(corpus, 0) == [(0, 1)] and hex.places(corpus, 1) == [(0, 3), (2, 1)]

  corpus.remove(2)
  expect Completions.of(corpus, "hex").holders == 1 and Completions.of(corpus, "hexap").holders == 0
  expect Completions.of(corpus, "x") == Completions {}
}

// The lists are dense and sparse, and a few records have counts too large for either form's places.
test "merged postings have the counts that the records' tokens give" {
  var rng = random.new(1), corpus = Corpus.new(2), records = List<List<List<Text>>>()
  for record in 0..1500 {
    if record == 1490 {
      for removed in 0..record by 7 { corpus.remove(u32(removed)) }
    }

    lengths = [rng.below(3), if record % 400 == 1 { 1500 } else { rng.below(12) }]
    records.push(lengths.map(size => List.filled_by(size, _ => "{rng.below(1 + rng.below(300))}")))
    _ = corpus.add(records[record])
  }

  expect corpus.recent_count() > 0
  for prefix in ["", "1", "2", "9", "10", "25", "270", "3000"] {
    merged = Completions.of(corpus, prefix)
    var holders = Set<Int>()
    for field in 0..2 {
      var expected = List<(u32, u32)>()
      for record, fields in records {
        count = fields[field].count(token => token.starts_with(prefix))
        if count == 0 or not corpus.is_present[record] { continue }
        expected.push((u32(record), u32(count)))
        holders.add(record)
      }

      expect merged.places(corpus, field) == expected
    }

    expect merged.holders == holders.size
  }
}
