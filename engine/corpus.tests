fn sample() -> Corpus {
  var corpus = Corpus.new(2)
  _ = corpus.add([["a"], ["b", "a", "c", "a"]])
  _ = corpus.add([[], ["c", "a"]])
  corpus
}

// Returns the record and the count of each of a token's postings.
fn Corpus.places(self, token: Str, field: Int) -> List<(u32, u32)> {
  list = @list(@term(token) else return [], field) else return []
  list.postings().map(posting => (posting.record, posting.count))
}

fn Corpus.holders(self, token: Str) -> u32 { @records_with(@term(token) else return 0) }

fn Corpus.field_totals(self) -> List<u32> { @fields.map(field => field.token_count) }

fn Corpus.occurrences(self, record: u32, phrase: [Text]) -> u32 {
  @fields[1].texts.occurrences(record, phrase.filter_map(token => @term(token)))
}

test "each field has its own postings and text" {
  corpus = sample()
  expect corpus.places("a", 0) == [(0, 1)] and corpus.places("a", 1) == [(0, 2), (1, 1)]
  expect corpus.places("b", 0) == [] and corpus.term("d") is none
  expect corpus.fields.map(field => field.texts.lengths[..2].list()) == [[1, 0], [4, 2]]
  expect corpus.occurrences(0, ["b", "a", "c", "a"]) == 1 and corpus.occurrences(1, ["c", "a"]) == 1
}

test "a record counts once for a token, however often and wherever it has it" {
  corpus = sample()
  expect corpus.holders("a") == 2 and corpus.holders("b") == 1
  expect corpus.record_count == 2 and corpus.field_totals() == [1, 6]
}

test "removing a record takes it out of every statistic" {
  var corpus = sample()
  corpus.remove(0)
  expect not corpus.has(0) and corpus.has(1)
  expect corpus.holders("a") == 1 and corpus.term("b") is none
  expect corpus.record_count == 1 and corpus.field_totals() == [0, 2]
}

test "compaction drops a removed record's postings and terms, and renumbers the rest" {
  var corpus = sample()
  corpus.remove(0)
  expect corpus.is_mostly_removed()
  corpus.compact()
  expect not corpus.is_mostly_removed()
  expect ["a", "b", "c"].map(token => corpus.vocabulary.find(token)) == [0, none, 1]
  expect corpus.list_fields == [1, 1] and corpus.lists.size == 2
  expect corpus.places("a", 1) == [(0, 1)] and corpus.places("c", 1) == [(0, 1)]
  expect corpus.fields[1].texts.lengths[..2] == [2, 0] and corpus.occurrences(0, ["c", "a"]) == 1

  corpus.remove(0)
  expect corpus.term("a") is none and corpus.term("c") is none
}
