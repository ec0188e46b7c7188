// Turns a query's clauses into matchers, with the collection's statistics as they are now.

import ./bm25 { Scorer }
import ./corpus { Corpus }
import ./filter { Filter, Required }
import ./matcher { Matcher }
import ./postings { PostingList }
import ./query { Clauses }
import ./wand { Ranking }

pub fn rank(corpus: Corpus, weights: [F64], clauses: Clauses, limit: Size) -> Ranking {
  var scored = List<Matcher>(), required = List<Required>()
  for at, phrase in clauses.scored {
    from = scored.size
    scored.append(matchers_for(corpus, weights, phrase))
    if at < clauses.required.size { required.push(Required { from, to: scored.size }) }
  }

  excluded = clauses.excluded.flat_map(phrase => matchers_for(corpus, weights, phrase))
  wand.rank(scored, Filter { required, excluded }, corpus.next_record(), limit)
}

// Returns a matcher for each field that has all of the phrase's tokens.
fn matchers_for(corpus: Corpus, weights: [F64], phrase: [Text]) -> List<Matcher> {
  from corpus

  var terms = List<u32>(), rarity = 0.0
  for token in phrase {
    term = corpus.term(token) else return []
    rarity += bm25.rarity(corpus.records_with(term), corpus.record_count)
    terms.push(term)
  }

  var matchers = List<Matcher>()
  for at, field in corpus.fields {
    // A field with no tokens left can still have the postings of removed records.
    if field.token_count == 0 { continue }
    scorer = Scorer.new(weights[at], rarity, field.token_count, corpus.record_count)
    if terms is [term] {
      matchers.push(Matcher.of_word(corpus.list(term, at) else continue, field.texts, scorer))
      continue
    }

    var lists = List<read PostingList>()
    for term in terms { lists.push(corpus.list(term, at) else break) }
    if lists.size == terms.size {
      matchers.push(Matcher.of_phrase(lists, terms, field.texts, scorer))
    }
  }

  matchers
}
