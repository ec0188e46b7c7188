// A query's phrases as the corpus knows them, and what they add to each record's score.

import ./bm25 { Scorer }
import ./corpus { Corpus }
import ./importers
import ./phrase { Phrase, occurrences_in }
import ./query { Clause }
import ./shard { count_holders, is_held }

// `rarity` is the sum of its tokens' idfs. The phrase is empty if one of them is in no record.
pub data QueryPhrase { phrase: Phrase = Phrase {}, rarity: F64 = 0.0 }

pub fn QueryPhrase.scorer(self, corpus: Corpus, weights: [F64], field: Size) -> Scorer {
  claim identical(result, @scorer_in(corpus, weights, field))
  claim every length: u32 { length > corpus.field_totals[field] or result.suits(length) }

  Scorer.new(weights[field], @rarity, corpus.field_totals[field], corpus.record_count)
}

// The rest is for proofs. It's all worked out from the texts, with no postings.

pub spec fn QueryPhrase.scorer_in(self, corpus: Corpus, weights: [F64], field: Int) -> Scorer {
  Scorer.of(
    weights.get(field) else 0.0,
    @rarity,
    corpus.field_totals.get(field) else 0,
    corpus.record_count,
  )
}

pub spec fn holders_of(corpus: Corpus, term: u32) -> Int {
  count_holders(corpus.fields, term, 0, corpus.is_present.size)
}

pub spec fn holds_any(corpus: Corpus, record: Int, terms: [u32]) -> Bool {
  any term in terms { is_held(corpus.fields, record, term) }
}

pub spec fn holders_of_any(corpus: Corpus, terms: [u32]) -> Int {
  range_list(0, corpus.is_present.size).count(record => holds_any(corpus, record, terms))
}

// The phrase of the first few tokens, unless one of those is in no record. A Phrase is an ordinary
// record, so it can't have more than `Size.max_items()` terms.
pub spec fn phrase_before(corpus: Corpus, tokens: List<Text>, end: Int) -> QueryPhrase? {
  decreases end
  claim if result is some(wanted) {
    wanted.phrase.terms.size == if 1 <= end <= min(tokens.size, Size.max_items()) { end } else { 0 }
      and wanted.phrase.endings.is_empty()
  }

  if not (1 <= end <= min(tokens.size, Size.max_items())) { return QueryPhrase {} }
  earlier = phrase_before(corpus, tokens, end - 1) else return none
  if not importers.code_can_hold(tokens[end - 1].size) { return none }
  term = corpus.term(tokens[end - 1]) else return none
  holders = holders_of(corpus, term)
  if not (1 <= holders <= corpus.record_count) { return none }
  QueryPhrase {
    phrase: Phrase { terms: earlier.phrase.terms + [term] },
    rarity: earlier.rarity + bm25.rarity(holders, corpus.record_count),
  }
}

pub spec fn phrase_of(corpus: Corpus, tokens: List<Text>) -> QueryPhrase {
  phrase_before(corpus, tokens, tokens.size) else QueryPhrase {}
}

pub spec fn phrase_for(corpus: Corpus, clause: Clause) -> QueryPhrase {
  claim result.phrase.is_valid()

  prefix = clause.prefix else return phrase_of(corpus, clause.tokens)
  earlier = phrase_before(corpus, clause.tokens, clause.tokens.size) else return QueryPhrase {}
  endings = corpus.terms_under(prefix)
  holders = holders_of_any(corpus, endings)
  if not (1 <= holders <= corpus.record_count) { return QueryPhrase {} }
  QueryPhrase {
    phrase: Phrase { terms: earlier.phrase.terms, endings },
    rarity: earlier.rarity + bm25.rarity(holders, corpus.record_count),
  }
}

pub proof fn no_phrase_follows(corpus: Corpus, tokens: List<Text>, end: Int) {
  require 1 <= end <= tokens.size <= Size.max_items(), phrase_before(corpus, tokens, end) is none
  decreases tokens.size - end
  claim phrase_before(corpus, tokens, tokens.size) is none

  if end < tokens.size { no_phrase_follows(corpus, tokens, end + 1) }
}

pub spec fn QueryPhrase.count(self, corpus: Corpus, field: Int, record: Int) -> u32 {
  if @phrase.is_empty() or not (0 <= field < corpus.fields.size) { return 0 }
  texts = corpus.fields[field]
  if texts.live_length(record) == 0 { 0 } else { u32(occurrences_in(texts.text(record), @phrase)) }
}

pub spec fn QueryPhrase.is_in(self, corpus: Corpus, record: Int) -> Bool {
  any field in 0..corpus.fields.size { @count(corpus, field, record) > 0 }
}

// Adds its score in each of a record's first few fields to a sum.
pub spec fn QueryPhrase.add(
  self,
  corpus: Corpus,
  weights: [F64],
  record: Int,
  sum: F64,
  end: Int,
) -> F64 {
  decreases end
  claim not (sum >= 0.0) or result >= 0.0

  if end <= 0 { return sum }
  earlier = @add(corpus, weights, record, sum, end - 1)
  count = @count(corpus, end - 1, record)
  if count == 0 { return earlier }
  earlier
    + @scorer_in(corpus, weights, end - 1).score(count, corpus.fields[end - 1].live_length(record))
}

// A query's clauses, as phrases.
pub spec data Sought { scored: List<QueryPhrase>, required_count: Int, excluded: List<QueryPhrase> }

// A record's score for the first few of them.
pub spec fn Sought.total(self, corpus: Corpus, weights: [F64], record: Int, end: Int) -> F64 {
  decreases end
  claim result >= 0.0

  if not (1 <= end <= @scored.size) { return 0.0 }
  @scored[end - 1].add(
    corpus,
    weights,
    record,
    @total(corpus, weights, record, end - 1),
    corpus.fields.size,
  )
}

pub spec fn has_one(phrases: [QueryPhrase], end: Int, corpus: Corpus, record: Int) -> Bool {
  any at in 0..min(end, phrases.size) { phrases[at].is_in(corpus, record) }
}

pub spec fn has_each(phrases: [QueryPhrase], end: Int, corpus: Corpus, record: Int) -> Bool {
  every at in 0..min(end, phrases.size) { phrases[at].is_in(corpus, record) }
}

pub spec fn Sought.matches(self, corpus: Corpus, record: Int) -> Bool {
  has_one(@scored, @scored.size, corpus, record)
    and has_each(@scored, @required_count, corpus, record)
    and not has_one(@excluded, @excluded.size, corpus, record)
}

pub spec fn Sought.score(self, corpus: Corpus, weights: [F64], record: Int) -> F64? {
  if @matches(corpus, record) { some(@total(corpus, weights, record, @scored.size)) } else { none }
}

// Each record's score, or none if it doesn't match.
pub spec fn Sought.truth(self, corpus: Corpus, weights: [F64]) -> List<F64?> {
  List.filled_by(corpus.is_present.size, record => @score(corpus, weights, record))
}
