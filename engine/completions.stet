// All of the tokens that start with a prefix, taken as one word. Each search merges their postings
// afresh, so nothing is kept that a put or a removal would have to bring up to date.

import ./corpus { Corpus }
import ./phrase { holders_of_any }
import ./postings { Posting, PostingList }
import ./recent { Match }
import ./rising { is_rising }
import ./texts { Texts, occurrences_in }

pub data Completions {
  terms: List<u32> = [],          // In order. Some may be in no record now.
  lists: List<PostingList> = [],  // By field.
  matches: List<Match> = [],      // In the recent records.
  holders: Int = 0,               // How many records have any of them.
}

pub spec fn Completions.is_for(self, corpus: Corpus, prefix: Str) -> Bool {
  @terms == corpus.terms_under(prefix)
    and is_rising(@terms)
    and @holders == holders_of_any(corpus, @terms)
    and (@terms.is_empty()
      or (@has_lists(corpus) and recent.are_matches(@matches, corpus, [], @terms)))
}

pub spec fn Completions.has_lists(self, corpus: Corpus) -> Bool {
  @lists.size == corpus.fields.size and every field, list in @lists {
    list.is_list_for_any(corpus.fields[field], @terms, corpus.posted_count)
  }
}

pub fn Completions.of(corpus: Corpus, prefix: Str) -> Completions {
  claim result.is_for(corpus, prefix)

  terms = corpus.find_under(prefix)
  if terms.is_empty() { return Completions {} }
  var lists = List<PostingList>(), is_holder = List.filled(corpus.is_present.size, false)
  for field, texts in corpus.fields {
    counts = counts_in(corpus, terms, field)
    for record, count in counts {
      is_holder[record] |= (count > 0) & (texts.lengths[record] > 0)
    }

    lists.push(PostingList.of_counts(counts, texts))
  }

  matches = recent.matches_of(corpus, [], terms)
  for each in matches { is_holder[each.record] = true }
  Completions { terms, lists, matches, holders: is_holder.count(flag => flag) }
}

// How many of a field's tokens are one of these terms, in each record as far as the last that has
// a posting for any.
fn counts_in(corpus: Corpus, terms: [u32], field: Size) -> List<u32> {
  var counts = List<u32>(), scratch = List<Posting>()
  for term in terms {
    if corpus.list(term, field) is some(list) { list.add_counts(edit counts, edit scratch) }
  }

  counts
}
