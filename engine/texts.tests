// These differ in only one of the three parts that a term is stored in.
const confusable: List<u32> = [0, 1, 256, 1 << 24, 0xffff_ffff]

fn terms_of(choices: [u8]) -> List<u32> { choices.map(n => confusable[n % confusable.size]) }

fn texts_of(records: [List<u32>]) -> Texts {
  var texts = Texts.new()
  for terms in records { texts.push(terms) }
  texts
}

fn plain_occurrences(terms: [u32], run: [u32]) -> Int {
  var count = 0
  for start in 0..terms.size { count += Int(terms[start..].starts_with(run)) }
  count
}

test "a phrase is counted as a scan counts it" (choices: List<List<u8>>, wanted: List<u8>) {
  records = choices.map(each => terms_of(each).repeat(5))
  texts = texts_of(records)
  for size in [2, 3, 4, 5, wanted.size].filter(size => 2 <= size <= wanted.size) {
    run = terms_of(wanted[..size])
    for record, terms in records {
      expect texts.occurrences(u32(record), Phrase { terms: run }) == plain_occurrences(terms, run)
    }
  }
}

// Both are made of the same few pieces, so the phrase often matches, or nearly does.
test "a phrase that repeats itself is counted as a scan counts it" (
  piece: List<Bool>,
  wanted: List<Bool>,
  choices: List<List<Bool>>,
) {
  pieces = [[u32(0)] + piece.first_items(3).map(bit => u32(bit)), [0]]
  run = pieces[0].repeat(9) + wanted.first_items(3).flat_map(bit => pieces[Int(bit)])
  records =
    choices.map(bits => bits.flat_map(bit => if bit { pieces[1] } else { pieces[0].repeat(5) }))
  expect repeats.is_repetitive(run)

  texts = texts_of(records)
  var expected = List<Posting>()
  for record, terms in records {
    count = plain_occurrences(terms, run)
    expect texts.occurrences(u32(record), Phrase { terms: run }) == count
    if count > 0 {
      expected.push(Posting { record: u32(record), count: u32(count) })
    }
  }

  expect texts.count_from(0, Phrase { terms: run }) == expected
}

test "a phrase is found anywhere in a block, and never runs into the next record" {
  before = List.filled(each(0..=130), u32(7))
  texts = texts_of([before + [1, 2, 3], before + [1, 2], [3]])
  expect [0, 1, 2].map(record => texts.occurrences(u32(record), Phrase { terms: [1, 2, 3] }))
    == [1, 0, 0]
  expect texts.occurrences(0, Phrase { terms: before + [1, 2] }) == 1
}

// A phrase with endings is one of several plain phrases, which can't match in the same place.
test "a phrase's endings are counted as if each were a phrase of its own" (
  choices: List<List<u8>>,
  wanted: List<u8>,
  last: u8,
  others: List<u8>,
) {
  endings = Set.of(terms_of([last] + others.first_items(2))).keys().sorted()
  records = choices.map(each => List.filled(10, u32(0)) + terms_of(each).repeat(5))
  texts = texts_of(records)
  for run in [
    [],
    terms_of(wanted.first_items(1)),
    terms_of(wanted.first_items(2)),
    List.filled(9, u32(0)),
  ] {
    var expected = List<Posting>()
    for record, terms in records {
      count = endings.sum(ending => plain_occurrences(terms, run + [ending]))
      expect texts.occurrences(u32(record), Phrase { terms: run, endings }) == count
      if count > 0 {
        expected.push(Posting { record: u32(record), count: u32(count) })
      }
    }

    expect texts.count_from(0, Phrase { terms: run, endings }) == expected
  }
}

test "a phrase's ending is never in the next record" {
  run = List.filled(each(1, 2, 9, 64), u32(7))
  texts = texts_of([run, [3], run + [3]])
  expect texts.count_from(0, Phrase { terms: run, endings: [3, 4] })
    == [Posting { record: 2, count: 1 }]
}

test "a length is exact however long it is, until its record is removed" {
  length = each(0, 1, 65_534, 65_535, 65_536)
  var texts = texts_of([[1], List.filled(length, u32(0))]), terms = List<u32>()
  expect texts.length(1) == length
  texts.remove(1, edit terms)
  expect texts.length(1) == 0 and terms == List.filled(length, u32(0))
}

test "a scan of the last records finds each one's count" (
  choices: List<List<u8>>,
  wanted: List<u8>,
  skipped: u8,
) {
  records = choices.map(each => terms_of(each))
  (first, run) = (min(skipped % 3, records.size), terms_of(wanted.first_items(2)))
  if run.is_empty() { return }
  var found = List.filled(records.size, 0)
  for counted in texts_of(records).count_from(u32(first), Phrase { terms: run }) {
    expect counted.count > 0 and found[counted.record] == 0
    found[counted.record] = counted.count
  }

  expect found == List.filled_by(records.size, at => if at < first {
    0
  } else {
    plain_occurrences(records[at], run)
  })
}

test "a record gives back its terms" (choices: List<List<u8>>) {
  records = choices.map(each => terms_of(each))
  var texts = texts_of(records)
  for record, expected in records {
    var even = List<u32>(), all = List<u32>()
    texts.push_terms_where(u32(record), low => low % 2 == 0, edit even)
    texts.remove(u32(record), edit all)
    expect all == expected and even == expected.filter(term => term % 2 == 0)
  }
}

test "renumbering gives what adding only the rest would have" {
  var texts = texts_of([[0, 1], [300, 2, 300], [], [1], [2]])
  var new_terms = List<u32?>.filled(301, none)
  (new_terms[2], new_terms[300]) = (0, 1)
  texts.renumber([none, 0, 1, none, 2], new_terms)
  expected = texts_of([[1, 0, 1], [], [0]])
  expect texts.low[..4] == expected.low[..4]
  expect Texts { ..texts, low: expected.low } == expected
}
