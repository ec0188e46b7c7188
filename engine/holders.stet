// How many records have a term and which is the first, for a search that asks about many terms. It
// reads the recent records once for them all.

import ./corpus { Corpus }
import ./postings { no_record }

// The recent records that have one term.
data Recent { count: Int, first: Int, last: Int }

pub type Holders { recent: Map<u32, Recent> }

pub fn Holders.of(corpus: Corpus) -> Holders {
  var recent = Map<u32, Recent>()
  for record in corpus.posted_count..corpus.is_present.size {
    for term in corpus.terms_of(u32(record)) {
      edit seen = recent.get_or_insert(term, Recent { count: 1, first: record, last: record })
      seen.count += Int(seen.last != record)
      seen.last = record
    }
  }

  Holders { recent }
}

pub fn Holders.count(self, corpus: Corpus, term: u32) -> Int {
  corpus.records_with(term) + (@recent.get(term)?.count else 0)
}

// Returns no_record if no record has the term.
pub fn Holders.first(self, corpus: Corpus, term: u32) -> Int {
  var first = @recent.get(term)?.first else no_record
  for field in 0..corpus.fields.size {
    if corpus.list(term, field) is some(list) {
      first = min(first, list.first_present(corpus.is_present))
    }
  }

  first
}
