import ./phrase { Phrase }

fn sample() -> Corpus {
  var corpus = Corpus.new(2)
  _ = corpus.add([["a"], ["b", "a", "c", "a"]])
  _ = corpus.add([[], ["c", "a"]])
  corpus
}

// Returns the record and the count of each of a token's postings.
fn Corpus.places(self, token: Str, field: Int) -> List<(u32, u32)> {
  list = @list(@term(token) else return [], field) else return []
  list.postings().map(posting => (posting.record, posting.count))
}

fn Corpus.posted_with(self, token: Str) -> u32 { @posted_holders(@term(token) else return 0) }

fn Corpus.occurrences(self, record: u32, tokens: [Text]) -> u32 {
  @fields[1].occurrences(record, Phrase { terms: tokens.filter_map(token => @term(token)) })
}

test "each field has its own postings and text" {
  corpus = sample()
  expect corpus.places("a", 0) == [(0, 1)] and corpus.places("a", 1) == [(0, 2), (1, 1)]
  expect corpus.places("b", 0) == [] and corpus.term("d") is none
  expect corpus.fields.map(texts => texts.lengths[..2].list()) == [[1, 0], [4, 2]]
  expect corpus.occurrences(0, ["b", "a", "c", "a"]) == 1 and corpus.occurrences(1, ["c", "a"]) == 1
}

test "a record counts once for a token, however often and wherever it has it" {
  corpus = sample()
  expect corpus.posted_with("a") == 2 and corpus.posted_with("b") == 1
  expect corpus.record_count == 2 and corpus.field_totals == [1, 6]
}

test "removing a record takes it out of every statistic" {
  var corpus = sample()
  corpus.remove(0)
  expect corpus.is_present == [false, true]
  expect corpus.posted_with("a") == 1 and corpus.posted_with("b") == 0
  expect corpus.record_count == 1 and corpus.field_totals == [0, 2]
}

test "compaction drops a removed record's postings and terms, and renumbers the rest" {
  var corpus = sample()
  corpus.remove(0)
  expect corpus.is_mostly_removed()
  corpus.compact()
  expect not corpus.is_mostly_removed()
  expect ["a", "b", "c"].map(token => corpus.vocabulary.find(token)) == [0, none, 1]
  expect corpus.list(0, 0) is none and corpus.vocabulary.size == 2
  expect corpus.places("a", 1) == [(0, 1)] and corpus.places("c", 1) == [(0, 1)]
  expect corpus.fields[1].lengths[..2] == [2, 0] and corpus.occurrences(0, ["c", "a"]) == 1

  corpus.remove(0)
  expect corpus.posted_with("a") == 0 and corpus.posted_with("c") == 0
}

test "compaction waits until about half of the long tokens' bytes are unused" {
  var corpus = Corpus.new(1)
  long = "c0ffee".repeat(1000)
  _ = corpus.add([List.filled(100, "{long}")])
  for n in 1..=20 { _ = corpus.add([[long, "{long}{n}", "{long}{n}"]]) }
  for record in u32(1)..=12 {
    expect not corpus.is_mostly_removed() or record > 10
    corpus.remove(record)
  }

  expect corpus.is_mostly_removed()
}

test "only a small share of the records is ever recent, and none is after a removal" {
  var corpus = Corpus.new(1), most = 0
  for _ in 0..1000 {
    _ = corpus.add([["a"]])
    expect corpus.recent_count() <= corpus.record_count / recent_share
    expect corpus.posted_with("a") == corpus.posted_count
    most = max(most, corpus.recent_count())
  }

  expect most >= 10 and corpus.recent_count() > 0
  corpus.remove(999)
  expect corpus.recent_count() == 0 and corpus.posted_with("a") == 999
}
