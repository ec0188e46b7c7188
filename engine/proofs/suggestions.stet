// Why narrowing the words down leaves the best.

part of suggestions

// Where a term first comes, in the first record that has it.
spec fn first_place(corpus: Corpus, term: u32) -> Int {
  record = first_holder(corpus, term)
  if record >= corpus.is_present.size { return 0 }
  corpus.terms_before(record, corpus.fields.size).find(term) else 0
}

spec fn beats(corpus: Corpus, a: u32, b: u32) -> Bool {
  (holders_of(corpus, a), -first_holder(corpus, a), -first_place(corpus, a))
    > (holders_of(corpus, b), -first_holder(corpus, b), -first_place(corpus, b))
}

spec fn has_term(words: [Word], term: u32) -> Bool {
  any word in words { word.term == term }
}

spec fn are_rising(words: [Word]) -> Bool {
  every j in 0..words.size {
    every i in 0..j { words[i].term < words[j].term }
  }
}

// Whether each word starts with the prefix, is in some record, and has its true count.
spec fn are_held(words: [Word], corpus: Corpus, prefix: Str) -> Bool {
  every word in words {
    corpus.terms_under(prefix).has(word.term)
      and 1 <= word.count == holders_of(corpus, word.term)
      and first_holder(corpus, word.term) < corpus.is_present.size
  }
}

// Whether a word that could be suggested is left out only if there are enough, and all beat it.
spec fn has_best(words: [Word], corpus: Corpus, prefix: Str, limit: Int) -> Bool {
  are_held(words, corpus, prefix) and every term in corpus.terms_under(prefix) {
    holders_of(corpus, term) <= 0
      or has_term(words, term)
      or (words.size >= limit and every word in words { beats(corpus, word.term, term) })
  }
}

spec fn are_best(words: [Word], corpus: Corpus, prefix: Str, limit: Int) -> Bool {
  words.size <= limit and has_best(words, corpus, prefix, limit) and every j, later in words {
    every i in 0..j { beats(corpus, words[i].term, later.term) }
  }
}

// Whether the table has each word's position under its term, and nothing else.
spec fn is_table(by_term: [u32?], words: [Word]) -> Bool {
  (every at, word in words { by_term.get(word.term) is some(some(own)) and own == at })
    and every term, entry in by_term {
      if entry is some(at) { at < words.size and words[at].term == term }
    }
}

proof fn holders_have_a_first(corpus: Corpus, term: u32, end: Int) {
  require 0 <= end <= corpus.is_present.size
  decreases end
  claim shard.count_holders(corpus.fields, term, 0, end) >= 0
  claim (shard.count_holders(corpus.fields, term, 0, end) > 0) == (first_holder(corpus, term) < end)

  if end > 0 { holders_have_a_first(corpus, term, end - 1) }
}

proof fn first_are_best(unsorted: [Word], words: [Word], corpus: Corpus, prefix: Str, limit: Int) {
  require limit >= 0, has_best(unsorted, corpus, prefix, limit), are_rising(unsorted)
  require every word in unsorted {
    word.record == first_holder(corpus, word.term) and word.place == first_place(corpus, word.term)
  }

  require is_permutation(words, unsorted)
  require every j, later in words {
    every i in 0..j { not later.is_before(words[i]) }
  }

  claim has_best(words[..min(limit, words.size)], corpus, prefix, limit)
  claim every j, later in words {
    every i in 0..j { beats(corpus, words[i].term, later.term) }
  }

  permutation_distinct(words, unsorted, word => word.term)
}

proof fn fields_are_joined(corpus: Corpus, record: Int, content: [List<Text>], end: Int) {
  require corpus.holds(record, content), 0 <= end <= content.size
  decreases end
  claim is_spelled(corpus, corpus.terms_before(record, end), content[..end].flat_map(text => text))

  if end > 0 { fields_are_joined(corpus, record, content, end - 1) }
}

// A token's first record in the list is its term's first holder.
proof fn firsts_agree(corpus: Corpus, all: Collection, token: Text, term: u32, end: Int) {
  require is_listed(corpus, all), corpus.term(token) == term
  require 0 <= end <= min(first_holder(corpus, term), corpus.is_present.size)
  decreases end
  claim corpus.rank_of(end) <= all.records.size
  claim every at in 0..corpus.rank_of(end) { not has_token(all.records[at], token) }

  if end > 0 {
    firsts_agree(corpus, all, token, term, end - 1)
    if corpus.is_present[end - 1] {
      faithful.token_is_held(corpus, end - 1, all.records[corpus.rank_of(end - 1)], token)
    }
  }
}

proof fn word_agrees(corpus: Corpus, all: Collection, token: Text, term: u32) {
  require is_listed(corpus, all), corpus.term(token) == term, holders_of(corpus, term) >= 1

  spec record = first_holder(corpus, term)
  claim all.count_with(token) == holders_of(corpus, term)
  claim 0 <= record < corpus.is_present.size and corpus.is_present[record]
  claim all.first_sight(token) == (corpus.rank_of(record), first_place(corpus, term))

  holders_have_a_first(corpus, term, corpus.is_present.size)
  faithful.holders_agree(corpus, all, token, corpus.is_present.size)
  firsts_agree(corpus, all, token, term, record)
  content = all.records[corpus.rank_of(record)]
  faithful.token_is_held(corpus, record, content, token)
  fields_are_joined(corpus, record, content, content.size)
  (terms, tokens) = (corpus.terms_before(record, content.size), content.flat_map(text => text))
  prove every at, each in tokens { (each == token) == (terms[at] == term) } by {
    terms_differ(corpus, each, token)
  }

  prove tokens.find(token) == terms.find(term)
}

proof fn orders_agree(corpus: Corpus, all: Collection, a: Text, b: Text, a_term: u32, b_term: u32) {
  require is_listed(corpus, all), corpus.term(a) == a_term, corpus.term(b) == b_term
  require beats(corpus, a_term, b_term), holders_of(corpus, b_term) >= 1
  claim all.is_suggested_before(a, b)

  word_agrees(corpus, all, a, a_term)
  word_agrees(corpus, all, b, b_term)
}

// Whether no token but this one has the term.
spec fn is_only_token(corpus: Corpus, token: Text, term: u32) -> Bool {
  every other: Text { corpus.term(other) != term or other == token }
}

proof fn held_term_is_spelled(corpus: Corpus, all: Collection, token: Text, term: u32) {
  require is_listed(corpus, all), is_only_token(corpus, token, term)
  require first_holder(corpus, term) < corpus.is_present.size
  claim corpus.term(token) == term

  record = first_holder(corpus, term)
  faithful.fields_are_spelled(corpus, record, all.records[corpus.rank_of(record)])
}

proof fn best_are_suggested(
  corpus: Corpus,
  all: Collection,
  prefix: Text,
  limit: Int,
  words: [Word],
  list: [Suggestion],
) {
  require is_listed(corpus, all), are_best(words, corpus, prefix, limit), list.size == words.size
  require every at, each in list {
    each.count == words[at].count and is_only_token(corpus, each.word, words[at].term)
  }

  claim all.suggests(prefix, limit, list)

  prove every at, each in list {
    corpus.term(each.word) == words[at].term
      and each.word.starts_with(prefix)
      and each.count == all.count_with(each.word)
  } by {
    held_term_is_spelled(corpus, all, each.word, words[at].term)
    term_is_under(corpus, each.word, words[at].term, prefix)
    word_agrees(corpus, all, each.word, words[at].term)
  }

  prove every j, later in list {
    every i in 0..j { all.is_suggested_before(list[i].word, later.word) }
  } by {
    orders_agree(corpus, all, list[i].word, later.word, words[i].term, words[j].term)
  }

  prove every word: Text {
    if word.starts_with(prefix)
        and all.count_with(word) >= 1
        and not list.any(each => each.word == word) {
      list.size == limit and every each in list { all.is_suggested_before(each.word, word) }
    }
  } by {
    faithful.holders_agree(corpus, all, word, corpus.is_present.size)
    if corpus.term(word) is some(term) {
      term_is_under(corpus, word, term, prefix)
      prove every at, each in list { all.is_suggested_before(each.word, word) } by {
        orders_agree(corpus, all, each.word, word, words[at].term, term)
      }
    }
  }
}
