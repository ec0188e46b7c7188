// Turns a query's clauses into matchers, with the collection's statistics as they are now.

import ./bm25 { Scorer }
import ./corpus { Corpus }
import ./filter { Filter }
import ./matcher { Matcher }
import ./postings { PostingList }
import ./query { Clauses }
import ./wand { Ranking }

pub fn rank(corpus: Corpus, weights: [F64], clauses: Clauses, limit: Size) -> Ranking {
  scored = clauses.scored.flat_map(phrase => matchers_for(corpus, weights, phrase))
  required = clauses.required.map(phrase => matchers_for(corpus, weights, phrase))
  excluded = clauses.excluded.flat_map(phrase => matchers_for(corpus, weights, phrase))
  wand.rank(scored, Filter { corpus, required, excluded }, limit)
}

// Returns a matcher for each field that has all of the phrase's tokens.
fn matchers_for(corpus: Corpus, weights: [F64], phrase: [Text]) -> List<Matcher> {
  from corpus

  var terms = List<u32>(), rarity = 0.0
  for token in phrase {
    term = corpus.term(token) else return []
    rarity += bm25.rarity(corpus.record_counts[term], corpus.record_count)
    terms.push(term)
  }

  var matchers = List<Matcher>()
  for at, field in corpus.fields {
    var lists = List<read PostingList>()
    for term in terms { lists.push(field.list(term) else break) }

    // A field with no tokens left can still have the postings of removed records.
    tokens = field.token_count
    if lists.size < terms.size or tokens == 0 { continue }
    matchers.push(
      Matcher.new(
        lists,
        terms,
        field.texts,
        Scorer.new(weights[at], rarity, tokens, corpus.record_count),
      )
    )
  }

  matchers
}
