// Turns a query's clauses into matchers, with the collection's statistics as they are now.

part proofs/search

import ./bm25
import ./column { Column, is_found, total_score }
import ./completions { Completions, Prefixes }
import ./corpus { Corpus }
import ./filter { Filter, Required, are_before, are_over, has_any }
import ./matcher { Matcher }
import ./phrase { Phrase }
import ./postings { PostingList }
import ./query { Clause, Clauses }
import ./ranks { are_best }
import ./recent { Match, RecentScores }
import ./sought as phrases { QueryPhrase, Sought, has_one, phrase_before, phrase_for }
import ./texts { Texts }
import ./wand { Goal, Ranking }

pub spec fn sought_by(clauses: Clauses, corpus: Corpus) -> Sought {
  Sought {
    scored: clauses.scored.map(clause => phrase_for(corpus, clause)),
    required_count: clauses.required_count,
    excluded: clauses.excluded.map(clause => phrase_for(corpus, clause)),
  }
}

pub fn rank(corpus: Corpus, weights: [F64], clauses: Clauses, limit: Size) -> Ranking {
  claim are_best(result.best, sought_by(clauses, corpus).truth(corpus, weights), limit)

  sought: ProofOnly<Sought> = proof_only(sought_by(clauses, corpus))
  prefixes = Prefixes.of(corpus, clauses)
  var scored = List<Matcher>(), filter = Filter { required: [], excluded: [] }
  scored.reserve(min(clauses.scored.size * weights.size, 64))
  var recent_scores = RecentScores.new(corpus)
  for at, clause in clauses.scored {
    invariant are_scored(scored, filter.required, corpus, weights, sought, at)
      and filter.excluded.is_empty()
    invariant recent_scores.is_at(corpus, weights, sought, at, 0)

    (from, is_required) = (scored.size, at < clauses.required_count)
    completions = prefixes.get(clause, corpus)
    (wanted, matches) = look_up(corpus, clause, completions)
    spec (before, ranges) = (scored, filter.required)
    add_matchers(wanted, completions, corpus, weights, edit scored)
    recent_scores.add(corpus, weights, wanted, matches, is_required, sought, at)
    if is_required { filter.required.push(Required { from, to: scored.size }) }
    proof phrase_is_scored(before, scored, ranges, filter.required, corpus, weights, sought, at)
  }

  for at, clause in clauses.excluded {
    // The matchers see to the records that have postings, and `recent_scores` to the recent ones.
    invariant are_found_by(filter.excluded, corpus, sought.excluded, at)
    invariant recent_scores.is_at(corpus, weights, sought, sought.scored.size, at)

    completions = prefixes.get(clause, corpus)
    (wanted, matches) = look_up(corpus, clause, completions)
    add_matchers(wanted, completions, corpus, weights, edit filter.excluded)
    recent_scores.exclude(matches, corpus, weights, sought, at)
  }

  truth: ProofOnly<List<F64?>> = proof_only(sought.truth(corpus, weights))
  goal: ProofOnly<Goal> = proof_only(goal_of(scored, corpus, truth))
  proof goal_is_met(scored, filter, corpus, weights, sought)
  var ranking = wand.rank(scored, filter, corpus.posted_count, limit, goal)
  recent_scores.merge_into(edit ranking.best, limit, truth)
  ranking
}

// Returns a clause's phrase, and its matches in the recent records.
fn look_up(
  corpus: Corpus,
  clause: Clause,
  completions: read Completions,
) -> (QueryPhrase, List<Match>) {
  from completions
  proved require completions.suits(corpus, clause)
  claim identical(result.0, phrase_for(corpus, clause))
    and recent.are_for(result.1, corpus, result.0.phrase)
    and are_endings_of(result.0.phrase, completions, corpus)

  var terms = List<u32>(), rarity = 0.0, word_matches = List<Match>()
  var holders = Map<u32, Int>()  // So a term that's repeated doesn't read the recent records again.
  for at, token in clause.tokens {
    invariant every term, count in holders { count == phrases.holders_of(corpus, term) }
    invariant (at == 0) == holders.is_empty() and (at > 0 or word_matches.is_empty())
    invariant at != 1 or recent.are_matches(word_matches, corpus, Phrase { terms })
    invariant terms.size == at
      and identical(
        phrase_before(corpus, clause.tokens, at),
        some(QueryPhrase { phrase: Phrase { terms }, rarity }),
      )

    term = corpus.term(token) else {
      proof phrases.no_phrase_follows(corpus, clause.tokens, at + 1)
      return (QueryPhrase {}, [])
    }

    matching = holders.get(term) else {
      word_matches = recent.matches_of(corpus, Phrase { terms: [term] })
      counted = corpus.holders(term, recent.count_holders_in(corpus, word_matches, term))
      holders[term] = counted
      counted
    }

    if matching == 0 {
      proof phrases.no_phrase_follows(corpus, clause.tokens, at + 1)
      return (QueryPhrase {}, [])
    }

    rarity += bm25.rarity(matching, corpus.record_count)
    terms.push(term)
  }

  // A prefix is the last token, and its completions are that token's terms.
  if clause.prefix is not none {
    if completions.holders == 0 { return (QueryPhrase {}, []) }
    rarity += bm25.rarity(completions.holders, corpus.record_count)
  }

  // The matches of a single token were found when its holders were counted.
  phrase = Phrase { terms, endings: completions.terms }
  matches = if phrase.size() > 1 {
    recent.matches_of(corpus, phrase)
  } else if clause.prefix is none {
    word_matches
  } else {
    completions.matches
  }

  (QueryPhrase { phrase, rarity }, matches)
}

// Adds a matcher for each field that has all of the phrase's terms.
fn add_matchers(
  wanted: QueryPhrase,
  completions: read Completions,
  corpus: read Corpus,
  weights: [F64],
  edit matchers: List<Matcher>,
) {
  from completions, corpus
  proved require are_endings_of(wanted.phrase, completions, corpus)
  claim has_added(old matchers, matchers, wanted, corpus, weights, corpus.fields.size)

  for field in 0..corpus.fields.size {
    // A field that gets no matcher would have added nothing to any record's score.
    invariant has_added(old matchers, matchers, wanted, corpus, weights, field)

    spec before = matchers
    if matcher_for(wanted, completions, corpus, weights, field) is some(each) {
      matchers.push(each)
    }

    proof field_is_added(old matchers, before, matchers, wanted, corpus, weights, field)
  }
}

inline fn matcher_for(
  wanted: QueryPhrase,
  completions: read Completions,
  corpus: read Corpus,
  weights: [F64],
  field: Size,
) -> Matcher? {
  from completions, corpus
  require field < corpus.fields.size
  proved require are_endings_of(wanted.phrase, completions, corpus)
  claim if result is some(each) {
    is_for(each, wanted, corpus, weights, field)
  } else {
    is_missing(wanted, corpus, field)
  }

  // A field with no tokens left can still have the postings of removed records.
  texts = corpus.fields[field]
  proof lengths_are_counted(texts, texts.record_count())
  if wanted.phrase.is_empty() or corpus.field_totals[field] == 0 { return none }
  scorer = wanted.scorer(corpus, weights, field)
  column: ProofOnly<Column> = proof_only(column_of(wanted, corpus, weights, field))
  if wanted.phrase.terms is [term] and wanted.phrase.endings.is_empty() {
    list = corpus.list(term, field) else {
      proof term_is_missing(wanted, corpus, field, 0)
      return none
    }

    return Matcher.of_word(list, texts, scorer, column)
  }

  var lists = List<read PostingList>()
  for at, term in wanted.phrase.terms {
    invariant lists.size == at

    list = corpus.list(term, field) else {
      proof term_is_missing(wanted, corpus, field, at)
      return none
    }

    lists.push(list)
  }

  if not wanted.phrase.endings.is_empty() {
    merged = completions.lists[field]
    if merged.size == 0 {
      proof endings_are_missing(wanted, merged, corpus, field)
      return none
    }

    lists.push(merged)
  }

  // The matcher outlives `wanted`, so it borrows the endings from where that does.
  phrase = Phrase { terms: wanted.phrase.terms, endings: completions.terms }
  Matcher.of_phrase(lists, phrase, texts, scorer, column)
}
