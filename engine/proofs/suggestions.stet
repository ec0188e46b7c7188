// Why narrowing the words down leaves the best.

part of suggestions

// Where a term first comes, in the first record that has it.
spec fn first_place(corpus: Corpus, term: u32) -> Int {
  record = first_holder(corpus, term)
  if record >= corpus.is_present.size { return 0 }
  corpus.terms_before(record, corpus.fields.size).find(term) else 0
}

spec fn beats(corpus: Corpus, a: u32, b: u32) -> Bool {
  (holders_of(corpus, a), -first_holder(corpus, a), -first_place(corpus, a))
    > (holders_of(corpus, b), -first_holder(corpus, b), -first_place(corpus, b))
}

spec fn has_term(words: [Word], term: u32) -> Bool {
  any word in words { word.term == term }
}

spec fn are_rising(words: [Word]) -> Bool {
  every j in 0..words.size {
    every i in 0..j { words[i].term < words[j].term }
  }
}

// Whether each word starts with the prefix, is in some record, and has its true count.
spec fn are_held(words: [Word], corpus: Corpus, prefix: Str) -> Bool {
  every word in words {
    corpus.terms_under(prefix).has(word.term)
      and 1 <= word.count == holders_of(corpus, word.term)
      and first_holder(corpus, word.term) < corpus.is_present.size
  }
}

// Whether a word that could be suggested is left out only if there are enough, and all beat it.
spec fn has_best(words: [Word], corpus: Corpus, prefix: Str, limit: Int) -> Bool {
  are_held(words, corpus, prefix) and every term in corpus.terms_under(prefix) {
    holders_of(corpus, term) <= 0
      or has_term(words, term)
      or (words.size >= limit and every word in words { beats(corpus, word.term, term) })
  }
}

// Whether the table has each word's position under its term, and nothing else.
spec fn is_table(by_term: [u32?], words: [Word]) -> Bool {
  (every at, word in words { by_term.get(word.term) is some(some(own)) and own == at })
    and every term, entry in by_term {
      if entry is some(at) { at < words.size and words[at].term == term }
    }
}

proof fn holders_have_a_first(corpus: Corpus, term: u32, end: Int) {
  require 0 <= end <= corpus.is_present.size
  decreases end
  claim shard.count_holders(corpus.fields, term, 0, end) >= 0
  claim (shard.count_holders(corpus.fields, term, 0, end) > 0) == (first_holder(corpus, term) < end)

  if end > 0 { holders_have_a_first(corpus, term, end - 1) }
}

proof fn first_are_best(unsorted: [Word], words: [Word], corpus: Corpus, prefix: Str, limit: Int) {
  require limit >= 0, has_best(unsorted, corpus, prefix, limit), are_rising(unsorted)
  require every word in unsorted {
    word.record == first_holder(corpus, word.term) and word.place == first_place(corpus, word.term)
  }

  require is_permutation(words, unsorted)
  require every j, later in words {
    every i in 0..j { not later.is_before(words[i]) }
  }

  claim has_best(words[..min(limit, words.size)], corpus, prefix, limit)
  claim every j, later in words {
    every i in 0..j { beats(corpus, words[i].term, later.term) }
  }

  permutation_distinct(words, unsorted, word => word.term)
}
