// Other tests show that the answers are right. These show that records are skipped.

import ./query { Query }
import ./tokens

fn corpus_of(size: Int, text_for: fn(Int) -> Text) -> Corpus {
  var corpus = Corpus.new(1)
  for record in 0..size { _ = corpus.add([tokens.split(text_for(record))]) }
  corpus.post_recent()
  corpus
}

fn ranked(corpus: Corpus, wanted: Query, limit: Size) -> Ranking {
  rank(corpus, [1.0], query.clauses_of(wanted, tokens.split), limit)
}

fn Ranking.records(self) -> List<u32> { @best.map(scored => scored.record) }

// A common word's blocks have 1,024 places, and a rarer word's have 64. The search reads a sample
// of 6, the two blocks that have a better record, and the tail.
test "one word's search reads only the blocks that can improve on what it has" {
  (gap, block_size) = each((1, 1024), (20, 64))
  corpus = corpus_of(12_000, n => match n {
    0 => "a"
    8000 => "a a"
    else => if n % gap == 0 { "a b c" } else { "d b c" }
  })

  ranking = ranked(corpus, Query.words("a"), 1)
  expect ranking.records() == [8000] and ranking.visited <= 6 + 3 * block_size
  expect ranked(corpus, Query.words("a"), 12_000).visited == 12_000 / gap
}

test "records that have only the common word are skipped" {
  corpus = corpus_of(3000, n => if n % 100 == 0 { "common rare" } else { "common" })
  ranking = ranked(corpus, Query.words("common rare"), 2)
  expect ranking.records() == [0, 100] and ranking.visited <= 100 + 30
}

test "records that lack a required word are skipped, even when every result is wanted" {
  corpus = corpus_of(3000, n => if n % 100 == 0 { "common rare" } else { "common" })
  ranking = ranked(corpus, Query { required: [:words("rare common")] }, 3000)
  expect ranking.best.size == 30 and ranking.visited == 30
}

// The search reads a sample and one short stretch, whose records show that there's a tie.
test "records that could only tie are skipped" {
  ranking = ranked(corpus_of(3000, _ => "a b"), each(Query.words("a b"), Query.phrase("a b")), 3)
  expect ranking.records() == [0, 1, 2] and ranking.visited <= 18 + 48
}

test "a block's bound follows the average length" {
  var corpus = corpus_of(200, n => match n {
    0 => "a"
    100 => "a a a a a a b b b b"
    else => "a b b b b"
  })

  expect ranked(corpus, Query.words("a"), 1).records() == [100]

  // Empty records shorten the average, which costs a long record more than a short one.
  for _ in 0..2000 { _ = corpus.add([[]]) }
  expect ranked(corpus, Query.words("a"), 1).records() == [0]

  for record in 200..2200 { corpus.remove(u32(record)) }
  expect ranked(corpus, Query.words("a"), 1).records() == [100]
}
