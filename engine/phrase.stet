// A query's phrase as the corpus knows it, and what it adds to each record's score. A single word
// is a phrase of one token.

import ./bm25 { Scorer }
import ./corpus { Corpus }
import ./query { Clause }
import ./rising { is_rising }
import ./shard { count_holders, is_held }
import ./texts { occurrences_in }

// A prefix's last token isn't among its terms, and is any one of its endings.
pub data Phrase { terms: List<u32> = [], endings: List<u32> = [], rarity: F64 = 0.0 }

// A phrase is empty if one of its tokens is in no record.
pub inline fn Phrase.is_empty(self) -> Bool { @terms.is_empty() and @endings.is_empty() }

pub fn Phrase.scorer(self, corpus: Corpus, weights: [F64], field: Size) -> Scorer {
  claim identical(result, @scorer_in(corpus, weights, field))
  claim every length: u32 { length > corpus.field_totals[field] or result.suits(length) }

  Scorer.new(weights[field], @rarity, corpus.field_totals[field], corpus.record_count)
}

// The rest is for proofs. It's all worked out from the texts, with no postings.

pub spec fn Phrase.scorer_in(self, corpus: Corpus, weights: [F64], field: Int) -> Scorer {
  Scorer.of(
    weights.get(field) else 0.0,
    @rarity,
    corpus.field_totals.get(field) else 0,
    corpus.record_count,
  )
}

pub spec fn holders_of(corpus: Corpus, term: u32) -> Int {
  count_holders(corpus.fields, term, 0, corpus.is_present.size)
}

pub spec fn holds_any(corpus: Corpus, record: Int, terms: [u32]) -> Bool {
  any term in terms { is_held(corpus.fields, record, term) }
}

pub spec fn holders_of_any(corpus: Corpus, terms: [u32]) -> Int {
  range_list(0, corpus.is_present.size).count(record => holds_any(corpus, record, terms))
}

// The phrase of the first few tokens, unless one of those is in no record.
pub spec fn phrase_before(corpus: Corpus, tokens: List<Text>, end: Int) -> Phrase? {
  decreases end
  claim if result is some(phrase) {
    phrase.terms.size == if 1 <= end <= min(tokens.size, Size.max_items()) { end } else { 0 }
      and phrase.endings.is_empty()
  }

  if not (1 <= end <= min(tokens.size, Size.max_items())) { return Phrase {} }
  earlier = phrase_before(corpus, tokens, end - 1) else return none
  if tokens[end - 1].size > Size.max_items() { return none }  // No token is so long.
  term = corpus.term(tokens[end - 1]) else return none
  holders = holders_of(corpus, term)
  if not (1 <= holders <= corpus.record_count) { return none }
  Phrase {
    terms: earlier.terms + [term],
    rarity: earlier.rarity + bm25.rarity(holders, corpus.record_count),
  }
}

pub spec fn phrase_of(corpus: Corpus, tokens: List<Text>) -> Phrase {
  phrase_before(corpus, tokens, tokens.size) else Phrase {}
}

pub spec fn phrase_for(corpus: Corpus, clause: Clause) -> Phrase {
  claim is_rising(result.endings)

  prefix = clause.prefix else return phrase_of(corpus, clause.tokens)
  earlier = phrase_before(corpus, clause.tokens, clause.tokens.size) else return Phrase {}
  endings = corpus.terms_under(prefix)
  holders = holders_of_any(corpus, endings)
  if not (1 <= holders <= corpus.record_count) { return Phrase {} }
  Phrase {
    terms: earlier.terms,
    endings,
    rarity: earlier.rarity + bm25.rarity(holders, corpus.record_count),
  }
}

pub proof fn no_phrase_follows(corpus: Corpus, tokens: List<Text>, end: Int) {
  require 1 <= end <= tokens.size <= Size.max_items(), phrase_before(corpus, tokens, end) is none
  decreases tokens.size - end
  claim phrase_before(corpus, tokens, tokens.size) is none

  if end < tokens.size { no_phrase_follows(corpus, tokens, end + 1) }
}

pub spec fn Phrase.count(self, corpus: Corpus, field: Int, record: Int) -> u32 {
  if @is_empty() or not (0 <= field < corpus.fields.size) { return 0 }
  texts = corpus.fields[field]
  if texts.live_length(record) == 0 {
    0
  } else {
    u32(occurrences_in(texts.text(record), @terms, @endings))
  }
}

pub spec fn Phrase.is_in(self, corpus: Corpus, record: Int) -> Bool {
  any field in 0..corpus.fields.size { @count(corpus, field, record) > 0 }
}

// Adds its score in each of a record's first few fields to a sum.
pub spec fn Phrase.add(
  self,
  corpus: Corpus,
  weights: [F64],
  record: Int,
  sum: F64,
  end: Int,
) -> F64 {
  decreases end
  claim not (sum >= 0.0) or result >= 0.0

  if end <= 0 { return sum }
  earlier = @add(corpus, weights, record, sum, end - 1)
  count = @count(corpus, end - 1, record)
  if count == 0 { return earlier }
  earlier
    + @scorer_in(corpus, weights, end - 1).score(count, corpus.fields[end - 1].live_length(record))
}

// A query's clauses, as phrases.
pub spec data Sought { scored: List<Phrase>, required_count: Int, excluded: List<Phrase> }

// A record's score for the first few of them.
pub spec fn Sought.total(self, corpus: Corpus, weights: [F64], record: Int, end: Int) -> F64 {
  decreases end
  claim result >= 0.0

  if not (1 <= end <= @scored.size) { return 0.0 }
  @scored[end - 1].add(
    corpus,
    weights,
    record,
    @total(corpus, weights, record, end - 1),
    corpus.fields.size,
  )
}

pub spec fn has_one(phrases: [Phrase], end: Int, corpus: Corpus, record: Int) -> Bool {
  any at in 0..min(end, phrases.size) { phrases[at].is_in(corpus, record) }
}

pub spec fn has_each(phrases: [Phrase], end: Int, corpus: Corpus, record: Int) -> Bool {
  every at in 0..min(end, phrases.size) { phrases[at].is_in(corpus, record) }
}

pub spec fn Sought.matches(self, corpus: Corpus, record: Int) -> Bool {
  has_one(@scored, @scored.size, corpus, record)
    and has_each(@scored, @required_count, corpus, record)
    and not has_one(@excluded, @excluded.size, corpus, record)
}

pub spec fn Sought.score(self, corpus: Corpus, weights: [F64], record: Int) -> F64? {
  if @matches(corpus, record) { some(@total(corpus, weights, record, @scored.size)) } else { none }
}

// Each record's score, or none if it doesn't match.
pub spec fn Sought.truth(self, corpus: Corpus, weights: [F64]) -> List<F64?> {
  List.filled_by(corpus.is_present.size, record => @score(corpus, weights, record))
}
