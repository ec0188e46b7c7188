// All of the tokens that start with a prefix, taken as one word. Each search merges their postings
// afresh, so nothing is kept that a put or a removal would have to bring up to date.

import ./corpus { Corpus }
import ./phrase { holders_of_any }
import ./postings { Posting, PostingList }
import ./query { Clause, Clauses }
import ./recent { Match }
import ./rising { is_rising }
import ./texts { Texts, occurrences_in }

pub data Completions {
  terms: List<u32> = [],          // In order. Some may be in no record now.
  lists: List<PostingList> = [],  // By field.
  matches: List<Match> = [],      // In the recent records.
  holders: Int = 0,               // How many records have any of them.
}

pub spec fn Completions.is_for(self, corpus: Corpus, prefix: Str) -> Bool {
  @terms == corpus.terms_under(prefix)
    and is_rising(@terms)
    and @holders == holders_of_any(corpus, @terms)
    and (@terms.is_empty()
      or (@has_lists(corpus) and recent.are_matches(@matches, corpus, [], @terms)))
}

pub spec fn Completions.has_lists(self, corpus: Corpus) -> Bool {
  @lists.size == corpus.fields.size and every field, list in @lists {
    list.is_list_for_any(corpus.fields[field], @terms, corpus.posted_count)
  }
}

pub fn Completions.of(corpus: Corpus, prefix: Str) -> Completions {
  claim result.is_for(corpus, prefix)

  terms = corpus.find_under(prefix)
  if terms.is_empty() { return Completions {} }
  var lists = List<PostingList>(), is_holder = List.filled(corpus.is_present.size, false)
  for field, texts in corpus.fields {
    counts = counts_in(corpus, terms, field)
    for record, count in counts {
      is_holder[record] |= (count > 0) & (texts.lengths[record] > 0)
    }

    lists.push(PostingList.of_counts(counts, texts))
  }

  matches = recent.matches_of(corpus, [], terms)
  for each in matches { is_holder[each.record] = true }
  Completions { terms, lists, matches, holders: is_holder.count(flag => flag) }
}

// The completions of each different prefix that a query has.
pub type Prefixes { by_prefix: Map<Text, Completions> }

const no_completions = Completions {}

pub spec fn Prefixes.are_for(self, corpus: Corpus) -> Bool {
  every prefix, each in @by_prefix { each.is_for(corpus, prefix) }
}

pub spec fn Completions.suits(self, corpus: Corpus, clause: Clause) -> Bool {
  if clause.prefix is some(prefix) { @is_for(corpus, prefix) } else { @terms.is_empty() }
}

pub fn Prefixes.of(corpus: Corpus, clauses: Clauses) -> Prefixes {
  claim result.are_for(corpus)

  var prefixes = Prefixes { by_prefix: Map() }
  for clause in clauses.scored { prefixes.add(corpus, clause) }
  for clause in clauses.excluded { prefixes.add(corpus, clause) }
  prefixes
}

inline fn Prefixes.add(edit self, corpus: Corpus, clause: Clause) {
  proved require @are_for(corpus)
  claim @are_for(corpus)

  if clause.prefix is some(prefix) and not @by_prefix.has(prefix) {
    @by_prefix[prefix] = Completions.of(corpus, prefix)
  }
}

pub inline fn Prefixes.get(self, clause: Clause, _corpus: Corpus) -> read Completions {
  from self
  proved require @are_for(_corpus)
  claim result.suits(_corpus, clause)

  prefix = clause.prefix else return no_completions
  @by_prefix.get(prefix) else panic("each of the query's prefixes was added")
}

// How many of a field's tokens are one of these terms, in each record as far as the last that has
// a posting for any.
fn counts_in(corpus: Corpus, terms: [u32], field: Size) -> List<u32> {
  var counts = List<u32>(), scratch = List<Posting>()
  for at, term in terms {
    corpus.prefetch_lists(terms[at..], field)
    if corpus.list(term, field) is some(list) { list.add_counts(edit counts, edit scratch) }
  }

  counts
}
