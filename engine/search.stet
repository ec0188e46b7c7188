// Turns a query's clauses into matchers, with the collection's statistics as they are now.

import ./bm25 { Scorer }
import ./column { Column }
import ./corpus { Corpus }
import ./filter { Filter, Required }
import ./matcher { Matcher }
import ./postings { PostingList }
import ./query { Clauses }
import ./recent { Match, Tally }
import ./wand { Ranking }

pub fn rank(corpus: Corpus, weights: [F64], clauses: Clauses, limit: Size) -> Ranking {
  var scored = List<Matcher>(), filter = Filter { required: [], excluded: [] }
  scored.reserve(min(clauses.scored.size * weights.size, 64))
  var tally = Tally.new(corpus)
  for at, tokens in clauses.scored {
    (from, is_required) = (scored.size, at < clauses.required_count)
    phrase = Phrase.of(corpus, tokens)
    phrase.add_matchers(corpus, weights, edit scored)
    tally.add(corpus, phrase.recent, is_required, field => phrase.scorer(corpus, weights, field))
    if is_required { filter.required.push(Required { from, to: scored.size }) }
  }

  for tokens in clauses.excluded {
    phrase = Phrase.of(corpus, tokens)
    phrase.add_matchers(corpus, weights, edit filter.excluded)
    tally.exclude(phrase.recent)
  }

  var ranking = wand.rank(
    scored,
    filter,
    corpus.posted_count,
    limit,
    proof_only(wand.Goal { columns: [], is_present: [], truth: [] }),
  )
  tally.merge_into(edit ranking.best, limit)
  ranking
}

// A phrase has no terms if one of its tokens is in no record.
type Phrase { terms: List<u32> = [], rarity: F64 = 0.0, recent: List<Match> = [] }

fn Phrase.of(corpus: Corpus, tokens: [Text]) -> Phrase {
  var phrase = Phrase {}
  for token in tokens {
    term = corpus.term(token) else return Phrase {}
    phrase.recent = recent.matches_of(corpus, [term])
    matching = corpus.records_with(term) + recent.count_records(corpus, phrase.recent)
    if matching == 0 { return Phrase {} }
    phrase.rarity += bm25.rarity(matching, corpus.record_count)
    phrase.terms.push(term)
  }

  if tokens.size > 1 { phrase.recent = recent.matches_of(corpus, phrase.terms) }
  phrase
}

fn Phrase.scorer(self, corpus: Corpus, weights: [F64], field: Size) -> Scorer {
  Scorer.new(weights[field], @rarity, corpus.field_totals[field], corpus.record_count)
}

// Adds a matcher for each field that has all of the phrase's terms.
fn Phrase.add_matchers(self, corpus: read Corpus, weights: [F64], edit matchers: List<Matcher>) {
  from corpus

  if @terms.is_empty() { return }
  for field, texts in corpus.fields {
    // A field with no tokens left can still have the postings of removed records.
    if corpus.field_totals[field] == 0 { continue }
    scorer = @scorer(corpus, weights, field)
    column: ProofOnly<Column> = proof_only(
      Column { texts, is_present: corpus.is_present[..corpus.posted_count], terms: @terms, scorer }
    )
    if @terms is [term] {
      matchers.push(Matcher.of_word(corpus.list(term, field) else continue, texts, scorer, column))
      continue
    }

    var lists = List<read PostingList>()
    for term in @terms { lists.push(corpus.list(term, field) else break) }
    if lists.size == @terms.size {
      matchers.push(Matcher.of_phrase(lists, @terms, texts, scorer, column))
    }
  }
}
