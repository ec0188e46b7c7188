fn sample() -> Corpus {
  var corpus = Corpus.new(2)
  _ = corpus.add([["a"], ["b", "a", "c", "a"]])
  _ = corpus.add([[], ["c", "a"]])
  corpus
}

// Returns the record, the field's length and the positions of each of a token's postings.
fn Corpus.places(self, token: Str, field: Int) -> List<(u32, u32, List<u32>)> {
  list = @term(token)?.list(field) else return []
  list.postings.map(posting => (posting.record, posting.length, list.positions_of(posting).list()))
}

test "each field has its own postings and positions" {
  corpus = sample()
  expect corpus.places("a", 0) == [(0, 1, [0])]
  expect corpus.places("a", 1) == [(0, 4, [1, 3]), (1, 2, [1])]
  expect corpus.places("b", 0) == [] and corpus.term("d") is none
}

test "a record counts once for a token, however often and wherever it has it" {
  corpus = sample()
  expect corpus.term("a")?.record_count == 2 and corpus.term("b")?.record_count == 1
  expect corpus.record_count == 2 and corpus.field_totals == [1, 6]
}

test "removing a record takes it out of every statistic" {
  var corpus = sample()
  corpus.remove(0)
  expect not corpus.has(0) and corpus.has(1)
  expect corpus.term("a")?.record_count == 1 and corpus.term("b") is none
  expect corpus.record_count == 1 and corpus.field_totals == [0, 2]
}

test "compaction drops a removed record's postings and terms, and renumbers the rest" {
  var corpus = sample()
  corpus.remove(0)
  expect corpus.is_mostly_removed()
  corpus.compact()
  expect not corpus.is_mostly_removed()
  expect ["a", "b", "c"].map(token => corpus.vocabulary.find(token)) == [0, none, 1]
  expect corpus.terms.size == 2 and corpus.terms[0].lists.size == 1
  expect corpus.places("a", 1) == [(0, 2, [1])] and corpus.places("c", 1) == [(0, 2, [0])]

  corpus.remove(0)
  expect corpus.term("a") is none and corpus.term("c") is none
}
