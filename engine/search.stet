// Finds the best records for a query, by scoring every record that matches.

import ./best { Best, Scored }
import ./bm25 { Scorer }
import ./corpus { Corpus }
import ./query { Clauses }

pub fn rank(corpus: Corpus, weights: [F64], clauses: Clauses, limit: Size) -> List<Scored> {
  var scores = Map<u32, F64>()
  for token in clauses.scored {
    term = corpus.term(token) else continue
    rarity = bm25.rarity(term.record_count, corpus.record_count)
    for field, weight in weights {
      list = term.list(field) else continue
      if corpus.field_totals[field] == 0 { continue }
      scorer = Scorer.new(weight, rarity, corpus.field_totals[field], corpus.record_count)
      for posting in list.postings {
        scores.get_or_insert(posting.record, 0.0) += scorer.score(posting.count, posting.length)
      }
    }
  }

  var best = Best.new(limit)
  for record in scores.keys().sorted() {
    if corpus.has(record) { best.offer(Scored { record, score: scores[record] }) }
  }

  best.in_order()
}
