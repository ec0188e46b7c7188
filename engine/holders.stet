// How many records have a term and which is the first, for a search that asks about many terms. It
// reads the recent records once for them all.

import ./corpus { Corpus }
import ./postings { no_record }
import ./shard { count_holders, is_held }
import ./sought { holders_of }

// The recent records that have one term.
data Recent { count: Int, first: Int, last: Int }

pub type Holders { recent: Map<u32, Recent> }

pub spec fn Holders.is_for(self, corpus: Corpus) -> Bool {
  every term: u32 {
    sums_up(@recent.get(term), corpus, term, corpus.is_present.size)
  }
}

// Whether the entry is right for the recent records before `end`.
spec fn sums_up(entry: Recent?, corpus: Corpus, term: u32, end: Int) -> Bool {
  start = corpus.posted_count
  (entry?.count else 0) == count_holders(corpus.fields, term, start, end)
    and (every record in start..(entry?.first else end) {
      not is_held(corpus.fields, record, term)
    })
    and if entry is some(seen) {
      start <= seen.first <= seen.last < end and is_held(corpus.fields, seen.first, term)
    }
}

// The first record that has a term, or no_record if none has.
pub spec fn first_holder(corpus: Corpus, term: u32) -> Int {
  opaque

  claim result == no_record
    or (0 <= result < corpus.is_present.size and is_held(corpus.fields, result, term))
  claim every record in 0..min(result, corpus.is_present.size) {
    not is_held(corpus.fields, record, term)
  }

  range_list(0, corpus.is_present.size).find_where(record => is_held(corpus.fields, record, term))
    else no_record
}

pub fn Holders.of(corpus: Corpus) -> Holders {
  claim result.is_for(corpus)

  var recent = Map<u32, Recent>()
  for record in corpus.posted_count..corpus.is_present.size {
    invariant every term: u32 { sums_up(recent.get(term), corpus, term, record) }

    terms = corpus.terms_of(u32(record))
    spec before = recent
    for at, term in terms {
      invariant every each: u32 {
        if terms[..at].has(each) {
          recent.get(each) is some(seen)
            and seen.count == (before.get(each)?.count else 0) + 1
            and seen.first == (before.get(each)?.first else record)
            and seen.last == record
        } else {
          recent.get(each) == before.get(each)
        }
      }

      edit seen = recent.get_or_insert(term, Recent { count: 1, first: record, last: record })
      seen.count += Int(seen.last != record)
      seen.last = record
    }

    prove every term: u32 { terms.has(term) == is_held(corpus.fields, record, term) }
  }

  Holders { recent }
}

internal fn Holders.count(self, corpus: Corpus, term: u32) -> Int {
  proved require @is_for(corpus)
  claim result == holders_of(corpus, term)

  corpus.holders(term, @recent.get(term)?.count else 0)
}

internal fn Holders.first(self, corpus: Corpus, term: u32) -> Int {
  proved require @is_for(corpus)
  claim result == first_holder(corpus, term)

  var first = @recent.get(term)?.first else no_record
  for field in 0..corpus.fields.size {
    invariant first == no_record or is_held(corpus.fields, first, term)
    invariant 0 <= first <= (@recent.get(term)?.first else no_record)
    invariant every earlier in 0..field {
      every record in 0..min(first, corpus.posted_count) {
        not corpus.is_present[record] or corpus.fields[earlier].frequency(record, term) == 0
      }
    }

    if corpus.list(term, field) is some(list) {
      first = min(first, list.first_present(corpus.is_present))
    }
  }

  first
}
