// Why the scores that are worked out from a corpus are those of the records that it holds, whatever
// has been added, removed or renumbered on the way. Only proofs use this.

import ./corpus { Corpus, term_is_under, terms_differ }
import ./meaning { Collection, has_phrase, has_prefix, has_token, is_match, length_of, occurrences }
import ./phrase { Phrase, is_match_at }
import ./query { Clause, Clauses }
import ./search { sought_by }
import ./shard { count_holders, is_held }
import ./sought { holders_of_any, holds_any, phrase_before, phrase_for }

// Whether these are the records that are present, in order.
pub spec fn is_listed(corpus: Corpus, all: Collection) -> Bool {
  all.records.size == corpus.record_count and every record, is_there in corpus.is_present {
    not is_there
      or (corpus.rank_of(record) < all.records.size
        and corpus.holds(record, all.records[corpus.rank_of(record)]))
  }
}

proof fn rank_steps(corpus: Corpus, record: Int) {
  require 0 <= record < corpus.is_present.size
  claim corpus.rank_of(record + 1) == corpus.rank_of(record) + Int(corpus.is_present[record])
}

pub spec fn is_spelled(corpus: Corpus, terms: [u32], tokens: [Text]) -> Bool {
  terms.size == tokens.size and every at, token in tokens { corpus.term(token) == terms[at] }
}

pub proof fn fields_are_spelled(corpus: Corpus, record: Int, content: [List<Text>]) {
  require corpus.holds(record, content)
  claim every field, text in content {
    is_spelled(corpus, corpus.fields[field].text(record), text)
      and corpus.fields[field].live_length(record) == text.size
  }
}

pub proof fn token_is_held(corpus: Corpus, record: Int, content: [List<Text>], token: Text) {
  require corpus.holds(record, content)
  claim has_token(content, token)
    == (corpus.term(token) is some(term) and is_held(corpus.fields, record, term))

  fields_are_spelled(corpus, record, content)
  prove every field, text in content {
    every at, each in text {
      (each == token) == (corpus.term(token) == corpus.fields[field].text(record)[at])
    }
  } by {
    terms_differ(corpus, each, token)
  }
}

pub proof fn holders_agree(corpus: Corpus, all: Collection, token: Text, end: Int) {
  require is_listed(corpus, all), 0 <= end <= corpus.is_present.size
  decreases end
  claim corpus.rank_of(end) <= all.records.size
  claim all.records[..corpus.rank_of(end)].count(record => has_token(record, token))
    == if corpus.term(token) is some(term) { count_holders(corpus.fields, term, 0, end) } else { 0 }

  if end > 0 {
    holders_agree(corpus, all, token, end - 1)
    rank_steps(corpus, end - 1)
    if corpus.is_present[end - 1] {
      token_is_held(corpus, end - 1, all.records[corpus.rank_of(end - 1)], token)
    }
  }
}

proof fn prefix_is_held(corpus: Corpus, record: Int, content: [List<Text>], prefix: Text) {
  require corpus.holds(record, content)

  spec endings = corpus.terms_under(prefix)
  claim has_prefix(content, prefix) == holds_any(corpus, record, endings)

  prove every field, text in content {
    every at, each in text {
      each.starts_with(prefix) == endings.has(corpus.fields[field].text(record)[at])
    }
  } by {
    term_is_under(corpus, each, corpus.fields[field].text(record)[at], prefix)
  }
}

proof fn prefix_holders_agree(corpus: Corpus, all: Collection, prefix: Text, end: Int) {
  require is_listed(corpus, all), 0 <= end <= corpus.is_present.size
  decreases end
  claim corpus.rank_of(end) <= all.records.size
  claim all.records[..corpus.rank_of(end)].count(record => has_prefix(record, prefix))
    == range_list(0, end).count(record => holds_any(corpus, record, corpus.terms_under(prefix)))

  if end > 0 {
    prefix_holders_agree(corpus, all, prefix, end - 1)
    if corpus.is_present[end - 1] {
      prefix_is_held(corpus, end - 1, all.records[corpus.rank_of(end - 1)], prefix)
    }
  }
}

proof fn totals_agree(corpus: Corpus, all: Collection, field: Int, end: Int) {
  require is_listed(corpus, all),
    0 <= end <= corpus.is_present.size,
    0 <= field < corpus.fields.size
  decreases end
  claim corpus.rank_of(end) <= all.records.size
  claim all.records[..corpus.rank_of(end)].sum(record => length_of(record, field))
    == corpus.fields[field].total_before(end)

  if end > 0 { totals_agree(corpus, all, field, end - 1) }
}

proof fn phrases_agree(corpus: Corpus, all: Collection, tokens: List<Text>, end: Int) {
  require is_listed(corpus, all), 0 <= end <= tokens.size <= Size.max_items()
  decreases end
  claim if phrase_before(corpus, tokens, end) is some(wanted) {
    identical(wanted.rarity, all.rarity(tokens, end))
      and every at in 0..end { corpus.term(tokens[at]) == wanted.phrase.terms[at] }
  } else {
    any at in 0..end {
      every record in all.records { not has_token(record, tokens[at]) }
    }
  }

  if end > 0 {
    phrases_agree(corpus, all, tokens, end - 1)
    holders_agree(corpus, all, tokens[end - 1], corpus.is_present.size)
  }
}

// Whether the phrase has the terms of the clause's tokens, and those of its prefix as endings.
spec fn stands_for(phrase: Phrase, clause: Clause, corpus: Corpus) -> Bool {
  not phrase.is_empty()
    and is_spelled(corpus, phrase.terms, clause.tokens)
    and if clause.prefix is some(prefix) {
      not phrase.endings.is_empty() and phrase.endings == corpus.terms_under(prefix)
    } else {
      phrase.endings.is_empty()
    }
}

proof fn clauses_agree(corpus: Corpus, all: Collection, clause: Clause) {
  require is_listed(corpus, all)

  spec wanted = phrase_for(corpus, clause)
  claim if wanted.phrase.is_empty() {
    every record in all.records { not has_phrase(record, clause) }
  } else {
    stands_for(wanted.phrase, clause, corpus) and identical(wanted.rarity, all.rarity_of(clause))
  }

  phrases_agree(corpus, all, clause.tokens, clause.tokens.size)
  if clause.prefix is some(prefix) {
    prefix_holders_agree(corpus, all, prefix, corpus.is_present.size)
    prove holders_of_any(corpus, corpus.terms_under(prefix))
      == all.records.count(record => has_prefix(record, prefix))
  }

  prove every record in all.records {
    if has_phrase(record, clause) {
      (every token in clause.tokens { has_token(record, token) })
        and if clause.prefix is some(prefix) { has_prefix(record, prefix) }
    }
  }
}

proof fn occurrences_agree(
  corpus: Corpus,
  terms: [u32],
  text: [Text],
  phrase: Phrase,
  clause: Clause,
  end: Int,
) {
  require is_spelled(corpus, terms, text), stands_for(phrase, clause, corpus), 0 <= end <= text.size
  decreases end
  claim range_list(0, end).count(at => is_match_at(terms, at, phrase))
    == occurrences(text, clause, end)

  if end > 0 {
    occurrences_agree(corpus, terms, text, phrase, clause, end - 1)
    (start, tokens) = (end - 1, clause.tokens)
    if start + tokens.size <= text.size {
      prove every i, token in tokens {
        (text[start + i] == token) == (terms[start + i] == phrase.terms[i])
      } by {
        terms_differ(corpus, token, text[start + i])
      }
    }

    if clause.prefix is some(prefix) and start + tokens.size < text.size {
      last = start + tokens.size
      prove corpus.term(text[last]) == terms[last]  // For importers: see importers.stet.
      term_is_under(corpus, text[last], terms[last], prefix)
    }
  }
}

spec fn is_record(corpus: Corpus, all: Collection, record: Int, content: [List<Text>]) -> Bool {
  is_listed(corpus, all)
    and corpus.holds(record, content)
    and any each in all.records { each == content }
}

proof fn counts_agree(
  corpus: Corpus,
  all: Collection,
  record: Int,
  content: [List<Text>],
  clause: Clause,
  field: Int,
) {
  require is_record(corpus, all, record, content), 0 <= field < content.size

  spec wanted = phrase_for(corpus, clause)
  spec count = occurrences(content[field], clause, content[field].size)
  claim wanted.count(corpus, field, record) == count
  claim count == 0
    or identical(wanted.scorer_in(corpus, all.weights, field), all.scorer(clause, field))

  clauses_agree(corpus, all, clause)
  totals_agree(corpus, all, field, corpus.is_present.size)
  if not wanted.phrase.is_empty() {
    terms = corpus.fields[field].text(record)
    occurrences_agree(corpus, terms, content[field], wanted.phrase, clause, terms.size)
  }
}

proof fn fields_agree(
  corpus: Corpus,
  all: Collection,
  record: Int,
  content: [List<Text>],
  clause: Clause,
  sum: F64,
  end: Int,
) {
  require is_record(corpus, all, record, content), 0 <= end <= content.size
  decreases end
  claim identical(
    phrase_for(corpus, clause).add(corpus, all.weights, record, sum, end),
    all.add(content, clause, sum, end),
  )

  if end > 0 {
    fields_agree(corpus, all, record, content, clause, sum, end - 1)
    counts_agree(corpus, all, record, content, clause, end - 1)
  }
}

proof fn phrase_is_had(
  corpus: Corpus,
  all: Collection,
  record: Int,
  content: [List<Text>],
  clause: Clause,
) {
  require is_record(corpus, all, record, content)
  claim phrase_for(corpus, clause).is_in(corpus, record) == has_phrase(content, clause)

  prove every field, text in content {
    phrase_for(corpus, clause).count(corpus, field, record) == occurrences(text, clause, text.size)
  } by {
    counts_agree(corpus, all, record, content, clause, field)
  }
}

proof fn sums_agree(
  corpus: Corpus,
  all: Collection,
  record: Int,
  content: [List<Text>],
  clauses: Clauses,
  end: Int,
) {
  require is_record(corpus, all, record, content), 0 <= end <= clauses.scored.size
  decreases end
  claim identical(
    sought_by(clauses, corpus).total(corpus, all.weights, record, end),
    all.total(content, clauses.scored, end),
  )

  if end > 0 {
    sums_agree(corpus, all, record, content, clauses, end - 1)
    fields_agree(
      corpus,
      all,
      record,
      content,
      clauses.scored[end - 1],
      all.total(content, clauses.scored, end - 1),
      content.size,
    )
  }
}

proof fn score_is_faithful(corpus: Corpus, all: Collection, clauses: Clauses, record: Int) {
  require is_listed(corpus, all), 0 <= record < corpus.is_present.size, corpus.is_present[record]
  claim identical(
    sought_by(clauses, corpus).score(corpus, all.weights, record),
    all.scores(clauses)[corpus.rank_of(record)],
  )

  (sought, content) = (sought_by(clauses, corpus), all.records[corpus.rank_of(record)])
  sums_agree(corpus, all, record, content, clauses, clauses.scored.size)
  prove every at, clause in clauses.scored {
    sought.scored[at].is_in(corpus, record) == has_phrase(content, clause)
  } by {
    phrase_is_had(corpus, all, record, content, clause)
  }

  prove every at, clause in clauses.excluded {
    sought.excluded[at].is_in(corpus, record) == has_phrase(content, clause)
  }

  prove sought.matches(corpus, record) == is_match(content, clauses)
}

// A record that was removed has no score, and each of the others has the one that it's meant to.
pub proof fn scores_are_faithful(corpus: Corpus, all: Collection, clauses: Clauses) {
  require is_listed(corpus, all)
  claim every record, entry in sought_by(clauses, corpus).truth(corpus, all.weights) {
    identical(
      entry,
      if corpus.is_present[record] { all.scores(clauses)[corpus.rank_of(record)] } else { none },
    )
  } by {
    if corpus.is_present[record] { score_is_faithful(corpus, all, clauses, record) }
  }
}

// Whether these are the numbers of the records that are present, in order.
pub spec fn are_numbers(corpus: Corpus, numbers: [u32]) -> Bool {
  (every j, later in numbers {
    later < corpus.is_present.size
      and corpus.is_present[later]
      and every i in 0..j { numbers[i] < later }
  })
    and every record, is_there in corpus.is_present {
      not is_there or any each in numbers { each == record }
    }
}

proof fn rank_is_size(corpus: Corpus, numbers: [u32], end: Int, size: Int) {
  require are_numbers(corpus, numbers),
    0 <= end <= corpus.is_present.size,
    0 <= size <= numbers.size
  require every at, each in numbers { (at < size) == (each < end) }
  decreases end
  claim corpus.rank_of(end) == size

  if end > 0 {
    rank_is_size(corpus, numbers, end - 1, size - Int(corpus.is_present[end - 1]))
  }
}

pub proof fn ranks_are_places(corpus: Corpus, numbers: [u32]) {
  require are_numbers(corpus, numbers)
  claim numbers.size == corpus.record_count
    and every at, each in numbers { corpus.rank_of(each) == at }

  prove every at, each in numbers { corpus.rank_of(each) == at } by {
    rank_is_size(corpus, numbers, each, at)
  }
}
