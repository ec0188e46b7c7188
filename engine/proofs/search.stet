// Why the matchers and the filter give each record that has postings its true score.

part of search

spec fn posted_of(corpus: Corpus) -> [Bool] { corpus.is_present[..corpus.posted_count] }

spec fn column_of(wanted: QueryPhrase, corpus: Corpus, weights: [F64], field: Size) -> Column {
  require field < corpus.fields.size

  Column {
    texts: corpus.fields[field],
    is_present: posted_of(corpus),
    phrase: wanted.phrase,
    scorer: wanted.scorer_in(corpus, weights, field),
  }
}

spec fn columns_of(matchers: [Matcher]) -> [Column] { matchers.map(each => each.column) }

proof fn lengths_are_counted(texts: Texts, end: Int) {
  decreases end
  claim every record in 0..end { texts.live_length(record) <= texts.total_before(end) }

  if end > 0 { lengths_are_counted(texts, end - 1) }
}

spec fn is_for(
  each: Matcher,
  wanted: QueryPhrase,
  corpus: Corpus,
  weights: [F64],
  field: Size,
) -> Bool {
  field < corpus.fields.size
    and identical(each.column, column_of(wanted, corpus, weights, field))
    and each.is_before(0)
}

spec fn is_missing(wanted: QueryPhrase, corpus: Corpus, field: Int) -> Bool {
  every record in 0..corpus.posted_count { wanted.count(corpus, field, record) == 0 }
}

proof fn term_is_missing(wanted: QueryPhrase, corpus: Corpus, field: Int, at: Int) {
  require 0 <= field < corpus.fields.size, 0 <= at < wanted.phrase.terms.size
  require PostingList.new()
    .is_list_for(corpus.fields[field], wanted.phrase.terms[at], corpus.posted_count)
  claim is_missing(wanted, corpus, field)

  prove every record in 0..corpus.posted_count { wanted.count(corpus, field, record) == 0 } by {
    texts.occurs_with_term(corpus.fields[field].text(record), wanted.phrase, at)
  }
}

spec fn are_endings_of(phrase: Phrase, completions: Completions, corpus: Corpus) -> Bool {
  phrase.is_empty()
    or (phrase.endings == completions.terms
      and phrase.is_valid()
      and (phrase.endings.is_empty() or completions.has_lists(corpus)))
}

proof fn endings_are_missing(wanted: QueryPhrase, merged: PostingList, corpus: Corpus, field: Int) {
  require 0 <= field < corpus.fields.size, not wanted.phrase.endings.is_empty(), merged.size == 0
  require merged.is_list_for_any(corpus.fields[field], wanted.phrase.endings, corpus.posted_count)
  claim is_missing(wanted, corpus, field)

  postings.list_is_for_any(merged, corpus.fields[field], wanted.phrase.endings, corpus.posted_count)
  prove every record in 0..corpus.posted_count { wanted.count(corpus, field, record) == 0 } by {
    texts.occurs_with_ending(corpus.fields[field].text(record), wanted.phrase)
  }
}

spec fn are_fresh(matchers: [Matcher], corpus: Corpus) -> Bool {
  are_over(matchers, posted_of(corpus)) and are_before(matchers, 0)
}

// Whether the matchers that were added stand for the phrase in the first few fields.
spec fn has_added(
  before: [Matcher],
  after: [Matcher],
  wanted: QueryPhrase,
  corpus: Corpus,
  weights: [F64],
  end: Int,
) -> Bool {
  before.size <= after.size
    and (every at, each in after {
      if at < before.size {
        identical(each, before[at])
      } else {
        each.column.is_present == posted_of(corpus) and each.is_before(0)
      }
    })
    and (every record in 0..corpus.posted_count {
      (any at in before.size..after.size { after[at].column.count(record) > 0 })
        == any field in 0..end { wanted.count(corpus, field, record) > 0 }
    })
    and every record in 0..corpus.posted_count {
      identical(
        total_score(columns_of(after), record),
        wanted.add(corpus, weights, record, total_score(columns_of(before), record), end),
      )
    }
}

proof fn field_is_added(
  first: [Matcher],
  before: [Matcher],
  after: [Matcher],
  wanted: QueryPhrase,
  corpus: Corpus,
  weights: [F64],
  field: Size,
) {
  require has_added(first, before, wanted, corpus, weights, field)
  require if after.size == before.size + 1 {
    identical(after[..before.size], before)
      and is_for(after[before.size], wanted, corpus, weights, field)
  } else {
    identical(after, before) and is_missing(wanted, corpus, field)
  }

  claim has_added(first, after, wanted, corpus, weights, field + 1)

  if after.size > before.size {
    prove identical(columns_of(after)[..before.size], columns_of(before))
  }
}

// Whether the matchers find just the records that have one of the first few phrases.
spec fn are_found_by(
  matchers: [Matcher],
  corpus: Corpus,
  phrases: [QueryPhrase],
  end: Int,
) -> Bool {
  are_fresh(matchers, corpus) and every record in 0..corpus.posted_count {
    has_any(matchers, record) == has_one(phrases, end, corpus, record)
  }
}

proof fn phrase_is_found(
  before: [Matcher],
  after: [Matcher],
  corpus: Corpus,
  weights: [F64],
  phrases: [QueryPhrase],
  at: Int,
) {
  require 0 <= at < phrases.size, are_found_by(before, corpus, phrases, at)
  require has_added(before, after, phrases[at], corpus, weights, corpus.fields.size)
  claim are_found_by(after, corpus, phrases, at + 1)
}

spec fn is_range_for(
  range: Required,
  matchers: [Matcher],
  wanted: QueryPhrase,
  corpus: Corpus,
) -> Bool {
  range.to <= matchers.size and every record in 0..corpus.posted_count {
    (any at in range.from..range.to { matchers[at].column.count(record) > 0 })
      == wanted.is_in(corpus, record)
  }
}

spec fn are_scored(
  matchers: [Matcher],
  required: [Required],
  corpus: Corpus,
  weights: [F64],
  sought: Sought,
  end: Int,
) -> Bool {
  are_found_by(matchers, corpus, sought.scored, end)
    and required.size == min(end, sought.required_count)
    and end <= sought.scored.size
    and (every at, range in required { is_range_for(range, matchers, sought.scored[at], corpus) })
    and every record in 0..corpus.posted_count {
      identical(
        total_score(columns_of(matchers), record),
        sought.total(corpus, weights, record, end),
      )
    }
}

proof fn phrase_is_scored(
  before: [Matcher],
  after: [Matcher],
  ranges: [Required],
  required: [Required],
  corpus: Corpus,
  weights: [F64],
  sought: Sought,
  at: Int,
) {
  require 0 <= at < sought.scored.size, are_scored(before, ranges, corpus, weights, sought, at)
  require has_added(before, after, sought.scored[at], corpus, weights, corpus.fields.size)
  require required
    == if at < sought.required_count {
      ranges + [Required { from: before.size, to: after.size }]
    } else {
      ranges
    }

  claim are_scored(after, required, corpus, weights, sought, at + 1)

  phrase_is_found(before, after, corpus, weights, sought.scored, at)
}

spec fn goal_of(matchers: [Matcher], corpus: Corpus, truth: [F64?]) -> Goal {
  Goal {
    columns: columns_of(matchers),
    is_present: posted_of(corpus),
    truth: truth[..min(corpus.posted_count, truth.size)],
  }
}

proof fn goal_is_met(
  matchers: [Matcher],
  filter: Filter,
  corpus: Corpus,
  weights: [F64],
  sought: Sought,
) {
  require are_scored(matchers, filter.required, corpus, weights, sought, sought.scored.size)
  require are_found_by(filter.excluded, corpus, sought.excluded, sought.excluded.size)
  claim goal_of(matchers, corpus, sought.truth(corpus, weights))
    .is_for(matchers, filter, corpus.posted_count)

  columns = columns_of(matchers)
  prove every at, each in matchers { identical(columns[at], each.column) }
  prove every record in 0..corpus.posted_count {
    (is_found(columns, record) and filter.allows(columns, record)) == sought.matches(corpus, record)
  } by {
    prove is_found(columns, record) == has_any(matchers, record)
    prove every at, range in filter.required {
      range.is_met(columns, record) == sought.scored[at].is_in(corpus, record)
    }
  }
}
