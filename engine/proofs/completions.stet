// Why adding up the terms' lists counts those terms as the texts do.

part of completions

spec fn are_counts(counts: [u32], texts: Texts, terms: [u32], end: Int) -> Bool {
  counts.size <= end <= texts.record_count() and every record in 0..end {
    (counts.get(record) else 0) == count_any(texts.text(record), terms)
  }
}

proof fn term_is_added(
  before: [u32],
  after: [u32],
  list: PostingList,
  texts: Texts,
  terms: [u32],
  at: Int,
  end: Int,
) {
  require is_rising(terms), 0 <= at < terms.size, are_counts(before, texts, terms[..at], end)
  require list.is_list_for(texts, terms[at], end)
  require not list.ends_before(end) or after.size <= end
  require every record in 0..end {
    (after.get(record) else 0) == (before.get(record) else 0) + list.count_of(record)
  }

  claim are_counts(after, texts, terms[..at + 1], end)

  prove every record in 0..end {
    (after.get(record) else 0) == count_any(texts.text(record), terms[..at + 1])
  } by {
    one_more_is_counted(texts.text(record), terms, at)
  }
}

// Whether a record that hasn't been removed has one of the terms in one of its first few fields.
spec fn has_any_before(corpus: Corpus, record: Int, terms: [u32], end: Int) -> Bool {
  any field in 0..min(end, corpus.fields.size) {
    texts = corpus.fields[field]
    texts.live_length(record) > 0 and count_any(texts.text(record), terms) > 0
  }
}

proof fn holders_have_any(corpus: Corpus, record: Int, terms: [u32]) {
  require 0 <= record < corpus.is_present.size
  claim holds_any(corpus, record, terms)
    == has_any_before(corpus, record, terms, corpus.fields.size)
}

proof fn matches_have_any(corpus: Corpus, matches: [Match], record: Int, prefix: Phrase) {
  require corpus.posted_count <= record < corpus.is_present.size
  require prefix.terms.is_empty(), not prefix.is_empty()
  require recent.are_matches(matches, corpus, prefix)
  claim (any each in matches { each.record == record })
    == has_any_before(corpus, record, prefix.endings, corpus.fields.size)

  prove every each in corpus.fields {
    occurrences_in(each.text(record), prefix) == count_any(each.text(record), prefix.endings)
  } by {
    occurs_with_ending(each.text(record), prefix)
  }
}
