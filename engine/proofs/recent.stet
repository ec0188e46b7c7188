// Why the recent records get the same scores as any others.

part of recent

proof fn holders_match(corpus: Corpus, matches: [Match], term: u32) {
  spec word = Phrase { terms: [term] }

  require are_matches(matches, corpus, word)

  claim every record in corpus.posted_count..corpus.is_present.size {
    is_held(corpus.fields, record, term) == has_match(matches, matches.size, record)
  } by {
    prove every each in corpus.fields {
      occurrences_in(each.text(record), word) == each.frequency(record, term)
    } by {
      texts.occurs_with_term(each.text(record), word, 0)
    }
  }
}

proof fn each_is_counted(
  fields: [Texts],
  term: u32,
  matches: [Match],
  first: Int,
  end: Int,
  size: Int,
) {
  require first <= end, 0 <= size <= matches.size
  require every j in 0..matches.size {
    first <= matches[j].record and every i in 0..j { matches[i].record < matches[j].record }
  }

  require every at, each in matches { (at < size) == (each.record < end) }
  require every record in first..end {
    is_held(fields, record, term) == has_match(matches, matches.size, record)
  }

  decreases end - first
  claim count_holders(fields, term, first, end) == size

  if end > first {
    each_is_counted(
      fields,
      term,
      matches,
      first,
      end - 1,
      size - Int(size > 0 and matches[size - 1].record == end - 1),
    )
  }
}

spec fn has_match(matches: [Match], end: Int, record: Int) -> Bool {
  any at in 0..min(end, matches.size) { matches[at].record == record }
}

// Whether the matches are the phrase's counts in the recent records, where those aren't 0.
spec fn are_counts(matches: [Match], corpus: Corpus, wanted: QueryPhrase) -> Bool {
  are_in_order(matches)
    and (every each in matches {
      each.field < corpus.fields.size
        and 1 <= each.count == wanted.count(corpus, each.field, each.record)
    })
    and every field in 0..corpus.fields.size {
      every record in corpus.posted_count..corpus.is_present.size {
        wanted.count(corpus, field, record) == 0
          or any each in matches { each.field == field and each.record == record }
      }
    }
}

proof fn matches_are_counts(matches: [Match], corpus: Corpus, wanted: QueryPhrase) {
  require are_for(matches, corpus, wanted.phrase)
  claim are_counts(matches, corpus, wanted)
  claim every record in corpus.posted_count..corpus.is_present.size {
    has_match(matches, matches.size, record) == wanted.is_in(corpus, record)
  }
}

// Adds the scores of those of the first few matches that are a record's to a sum.
spec fn add_matches(
  matches: [Match],
  wanted: QueryPhrase,
  corpus: Corpus,
  weights: [F64],
  record: Int,
  sum: F64,
  end: Int,
) -> F64 {
  decreases end

  if not (1 <= end <= matches.size) { return sum }
  (earlier, last) =
    (add_matches(matches, wanted, corpus, weights, record, sum, end - 1), matches[end - 1])
  if last.record != record or last.count == 0 or last.field >= corpus.fields.size { return earlier }
  earlier + wanted.scorer_in(corpus, weights, last.field)
    .score(last.count, corpus.fields[last.field].live_length(record))
}

proof fn matches_add_up(
  matches: [Match],
  wanted: QueryPhrase,
  corpus: Corpus,
  weights: [F64],
  record: Int,
  sum: F64,
  end: Int,
  fields: Int,
) {
  require are_counts(matches, corpus, wanted),
    corpus.posted_count <= record < corpus.is_present.size
  require 0 <= end <= matches.size, 0 <= fields <= corpus.fields.size
  require every at, each in matches { each.record != record or (at < end) == (each.field < fields) }
  decreases end + fields
  claim identical(
    add_matches(matches, wanted, corpus, weights, record, sum, end),
    wanted.add(corpus, weights, record, sum, fields),
  )

  if end > 0 and matches[end - 1].record != record {
    matches_add_up(matches, wanted, corpus, weights, record, sum, end - 1, fields)
  } else if fields > 0 and wanted.count(corpus, fields - 1, record) == 0 {
    matches_add_up(matches, wanted, corpus, weights, record, sum, end, fields - 1)
  } else if end > 0 {
    matches_add_up(matches, wanted, corpus, weights, record, sum, end - 1, fields - 1)
  }
}

// Whether a match is one of these, or else there are `limit` of the earlier best that beat it.
spec fn is_covered(all: [Scored], before: [Scored], limit: Int, score: F64, record: Int) -> Bool {
  all.any(each => each.record == record)
    or (before.size == limit
      and every each in before { beats(each.score, each.record, score, record) })
}

proof fn none_moves_up(before: [Scored], all: [Scored], truth: [F64?], at: Int) {
  require are_ranked(before, truth),
    are_ranked(all, truth),
    has_all(all, before),
    0 <= at < before.size
  decreases at
  claim any place in at..all.size { identical(all[place], before[at]) }

  if at > 0 { none_moves_up(before, all, truth, at - 1) }
}

proof fn merged_are_best(before: [Scored], all: [Scored], truth: [F64?], limit: Int) {
  require are_ranked(before, truth), are_ranked(all, truth), has_all(all, before), limit >= 0
  require every record, entry in truth {
    if entry is some(score) { is_covered(all, before, limit, score, record) }
  }

  spec results = all[..min(limit, all.size)]
  claim are_best(results, truth, limit)

  if before.size == limit > 0 { none_moves_up(before, all, truth, limit - 1) }
}
