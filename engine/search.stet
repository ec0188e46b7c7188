// Finds the best records for a query, by scoring every record that matches.

import ./best { Best, Scored }
import ./bm25 { Scorer }
import ./corpus { Corpus, Term }
import ./matcher { Matcher }
import ./postings { PostingList, no_record }
import ./query { Clauses }

pub fn rank(corpus: Corpus, weights: [F64], clauses: Clauses, limit: Size) -> List<Scored> {
  var matchers = List<Matcher>(), best = Best.new(limit)
  for phrase in clauses.scored { matchers.append(matchers_for(corpus, weights, phrase)) }

  while matchers.map(each => each.record()).min() is some(record) and record < no_record {
    var total: F64? = none
    for edit each in matchers {
      if each.record() != record { continue }
      if each.score() is some(score) { total = (total else 0.0) + score }
      each.seek(record + 1)
    }

    if total is some(score) and corpus.has(u32(record)) {
      best.offer(Scored { record: u32(record), score })
    }
  }

  best.in_order()
}

// Returns a matcher for each field that has all of the phrase's tokens.
fn matchers_for(corpus: Corpus, weights: [F64], phrase: [Text]) -> List<Matcher> {
  from corpus

  var terms = List<read Term>(), rarity = 0.0
  for token in phrase {
    term = corpus.term(token) else return []
    rarity += bm25.rarity(term.record_count, corpus.record_count)
    terms.push(term)
  }

  var matchers = List<Matcher>()
  for field, weight in weights {
    var lists = List<read PostingList>()
    for term in terms { lists.push(term.list(field) else break) }

    // A field with no tokens left can still have the postings of removed records.
    tokens = corpus.field_totals[field]
    if lists.size < terms.size or tokens == 0 { continue }
    matchers.push(Matcher.new(lists, Scorer.new(weight, rarity, tokens, corpus.record_count)))
  }

  matchers
}
