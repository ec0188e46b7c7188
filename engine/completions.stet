// All of the tokens that start with a prefix, taken as one word. Each search merges their postings
// afresh, so nothing is kept that a put or a removal would have to bring up to date.

part proofs/completions

import ./corpus { Corpus }
import ./phrase { Phrase, occurrences_in }
import ./postings { Posting, PostingList }
import ./query { Clause, Clauses }
import ./recent { Match }
import ./rising { is_rising }
import ./sought { holders_of_any, holds_any }
import ./texts { Texts, count_any, occurs_with_ending, one_more_is_counted }

pub data Completions {
  terms: List<u32> = [],          // In order. Some may be in no record now.
  lists: List<PostingList> = [],  // By field.
  matches: List<Match> = [],      // In the recent records.
  holders: Int = 0,               // How many records have any of them.
}

pub spec fn Completions.is_for(self, corpus: Corpus, prefix: Str) -> Bool {
  @terms == corpus.terms_under(prefix)
    and is_rising(@terms)
    and @holders == holders_of_any(corpus, @terms)
    and (@terms.is_empty()
      or (@has_lists(corpus) and recent.are_matches(@matches, corpus, Phrase { endings: @terms })))
}

pub spec fn Completions.has_lists(self, corpus: Corpus) -> Bool {
  @lists.size == corpus.fields.size and every field, list in @lists {
    list.is_list_for_any(corpus.fields[field], @terms, corpus.posted_count)
  }
}

pub fn Completions.of(corpus: Corpus, prefix: Str) -> Completions {
  claim result.is_for(corpus, prefix)

  terms = corpus.find_under(prefix)
  if terms.is_empty() { return Completions {} }
  var lists = List<PostingList>(), is_holder = List.filled(corpus.is_present.size, false)
  for field, texts in corpus.fields {
    invariant lists.size == field and every at, list in lists {
      list.is_list_for_any(corpus.fields[at], terms, corpus.posted_count)
    }

    invariant is_holder.size == corpus.is_present.size and every record, flag in is_holder {
      flag == (record < corpus.posted_count and has_any_before(corpus, record, terms, field))
    }

    counts = counts_in(corpus, terms, field)
    mark_holders(counts, texts, edit is_holder)
    lists.push(PostingList.of_counts(counts, texts))
  }

  matches = recent.matches_of(corpus, Phrase { endings: terms })
  spec posted = is_holder
  for done, each in matches {
    invariant is_holder.size == posted.size and every record, flag in is_holder {
      flag == (posted[record] or any at in 0..done { matches[at].record == record })
    }

    is_holder[each.record] = true
  }

  prove every record, flag in is_holder { flag == holds_any(corpus, record, terms) } by {
    holders_have_any(corpus, record, terms)
    if record >= corpus.posted_count {
      matches_have_any(corpus, matches, record, Phrase { endings: terms })
    }
  }

  Completions { terms, lists, matches, holders: is_holder.count(flag => flag) }
}

inline fn mark_holders(counts: [u32], texts: Texts, edit is_holder: [Bool]) {
  proved require counts.size <= is_holder.size == texts.record_count()
  claim every record, flag in is_holder {
    flag
      == ((old is_holder)[record]
        or ((counts.get(record) else 0) > 0 and texts.live_length(record) > 0))
  }

  for record, count in counts {
    is_holder[record] |= (count > 0) & (texts.length(u32(record)) > 0)
  }
}

// The completions of each different prefix that a query has.
pub type Prefixes { by_prefix: Map<Text, Completions> }

const no_completions = Completions {}

pub spec fn Prefixes.are_for(self, corpus: Corpus) -> Bool {
  every prefix, each in @by_prefix { each.is_for(corpus, prefix) }
}

pub spec fn Completions.suits(self, corpus: Corpus, clause: Clause) -> Bool {
  if clause.prefix is some(prefix) { @is_for(corpus, prefix) } else { @terms.is_empty() }
}

pub fn Prefixes.of(corpus: Corpus, clauses: Clauses) -> Prefixes {
  claim result.are_for(corpus)

  var prefixes = Prefixes { by_prefix: Map() }
  for clause in clauses.scored { prefixes.add(corpus, clause) }
  for clause in clauses.excluded { prefixes.add(corpus, clause) }
  prefixes
}

inline fn Prefixes.add(edit self, corpus: Corpus, clause: Clause) {
  proved require @are_for(corpus)
  claim @are_for(corpus)

  if clause.prefix is some(prefix) and not @by_prefix.has(prefix) {
    @by_prefix[prefix] = Completions.of(corpus, prefix)
  }
}

internal inline fn Prefixes.get(self, clause: Clause, _corpus: Corpus) -> read Completions {
  from self
  proved require @are_for(_corpus)
  claim result.suits(_corpus, clause)

  prefix = clause.prefix else return no_completions
  @by_prefix.get(prefix) else panic("each of the query's prefixes was added")
}

// How many of a field's tokens are one of these terms, in each record as far as the last that has
// a posting for any.
fn counts_in(corpus: Corpus, terms: [u32], field: Size) -> List<u32> {
  proved require field < corpus.fields.size and is_rising(terms)
  claim are_counts(result, corpus.fields[field], terms, corpus.posted_count)

  var counts = List<u32>(), scratch = List<Posting>()
  for at, term in terms {
    // The terms so far have been counted as the texts have them, in removed records too.
    invariant are_counts(counts, corpus.fields[field], terms[..at], corpus.posted_count)

    corpus.prefetch_lists(terms[at..], field)
    spec before = counts
    if corpus.list(term, field) is some(list) { list.add_counts(edit counts, edit scratch) }
    proof term_is_added(
      before,
      counts,
      corpus.list(term, field) else PostingList.new(),
      corpus.fields[field],
      terms,
      at,
      corpus.posted_count,
    )
  }

  counts
}
