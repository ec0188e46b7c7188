// What follows from the library's claims, as its users see them. They can't import this.

import ./engine/meaning { Collection, has_prefix, has_token, occurrences }
import ./engine/query { Clause, Clauses }
import ./engine/ranks
import ./ranked_search { Hit, Index, Query, Suggestion, placed, simple_tokens }

pub data NotAscii {}

// A generic function is proved only for the types and closures that it's given. This tokeniser can
// fail, which the demo's can't.
fn ascii_tokens(text: Str) -> List<Text> fails NotAscii {
  if text.is_ascii() { simple_tokens(text) } else { fail NotAscii {} }
}

pub fn put_ascii(edit index: Index<Int>, id: Int, fields: [Str]) {
  claim if fails { identical(index, old index) }

  index.put(id, fields, ascii_tokens)
}

pub fn search_ascii(index: Index<Int>, query: Query, limit: Size) -> List<Hit<Int>> {
  claim if succeeds {
    every hit in result { index.has(hit.id) }
  }

  index.search(query, limit, ascii_tokens)
}

pub fn suggest_ascii(index: Index<Int>, text: Str, limit: Size) -> List<Suggestion> {
  claim if not text.is_ascii() { fails }

  index.suggest(text, limit, ascii_tokens)
}

// A search's claim is about any list of the index's records. These show that there's always one.

pub fn new_index(weights: List<F64>) -> Index<Int> {
  claim if succeeds { result.lists([], Collection { weights, records: [] }) }

  Index.new(weights)
}

pub proof fn a_put_comes_last(
  before: Index<Int>,
  after: Index<Int>,
  ids: [Int],
  all: Collection,
  id: Int,
  content: List<List<Text>>,
  now: Collection,
) {
  require before.lists(ids, all), after.has_taken(before, id, content)

  spec at = ids.find_where(each => each == id) else ids.size

  require identical(now.weights, all.weights), now.records == without(all.records, at) + [content]

  claim after.lists(without(ids, at) + [id], now)

  others_stay(before, after, ids, all, id, at)
}

pub proof fn a_removal_leaves_the_rest(
  before: Index<Int>,
  after: Index<Int>,
  ids: [Int],
  all: Collection,
  id: Int,
  now: Collection,
) {
  require before.lists(ids, all), after.has_records_of(before, id), not after.has(id)

  spec at = ids.find_where(each => each == id) else ids.size

  require identical(now.weights, all.weights), now.records == without(all.records, at)

  claim after.lists(without(ids, at), now)

  others_stay(before, after, ids, all, id, at)
}

pub proof fn compaction_leaves_them_all(
  before: Index<Int>,
  after: Index<Int>,
  ids: [Int],
  all: Collection,
) {
  require before.lists(ids, all), after.has_records_of(before, none)
  claim after.lists(ids, all)
}

pub spec fn without<T: Copy>(items: [T], at: Int) -> [T] {
  if 0 <= at < items.size { items[..at] + items[at + 1..] } else { items }
}

proof fn others_stay(
  before: Index<Int>,
  after: Index<Int>,
  ids: [Int],
  all: Collection,
  id: Int,
  at: Int,
) {
  require before.lists(ids, all),
    after.has_records_of(before, id),
    at == (ids.find_where(each => each == id) else ids.size)

  spec (kept, records) = (without(ids, at), without(all.records, at))
  claim every j, each in kept {
    each != id
      and after.holds(each, records[j])
      and every i in 0..j { after.is_earlier(kept[i], each) }
  }

  claim every other: Int {
    other == id or not after.has(other) or any each in kept { each == other }
  }

  prove every j, each in kept {
    each == ids[j + Int(j >= at)] and records[j] == all.records[j + Int(j >= at)]
  }

  prove every j, each in ids { j == at or each == kept[j - Int(j > at)] }
}

// Two indexes that have the same records in the same order give the same answers, whatever else
// either has been through.
pub proof fn history_leaves_no_trace(
  a: Index<Int>,
  b: Index<Int>,
  ids: List<Int>,
  all: Collection,
  clauses: Clauses,
  limit: Size,
  a_hits: [Hit<Int>],
  b_hits: [Hit<Int>],
) {
  require a.lists(ids, all), a.answers(clauses, limit, a_hits)
  require b.lists(ids, all), b.answers(clauses, limit, b_hits)
  claim a_hits.size == b_hits.size
    and every at, hit in a_hits { hit.id == b_hits[at].id and hit.score == b_hits[at].score }

  ranks.best_are_the_same(placed(a_hits, ids), placed(b_hits, ids), all.scores(clauses), limit)
  prove every at, each in placed(a_hits, ids) { ids[each.record] == a_hits[at].id } by {
    prove a.has(a_hits[at].id)
  }

  prove every at, each in placed(b_hits, ids) { ids[each.record] == b_hits[at].id } by {
    prove b.has(b_hits[at].id)
  }
}

// Whether `as_word` has the same weights and records as `all`, except that each token that starts
// with the prefix is just the prefix.
pub spec fn is_folded(all: Collection, as_word: Collection, prefix: Text) -> Bool {
  identical(all.weights, as_word.weights)
    and all.records.size == as_word.records.size
    and every at, record in all.records { is_record_folded(record, as_word.records[at], prefix) }
}

pub spec fn is_record_folded(record: [List<Text>], folded: [List<Text>], prefix: Text) -> Bool {
  record.size == folded.size
    and every field, text in record { is_text_folded(text, folded[field], prefix) }
}

pub spec fn is_text_folded(text: [Text], folded: [Text], prefix: Text) -> Bool {
  text.size == folded.size and every at, token in text {
    folded[at] == if token.starts_with(prefix) { prefix } else { token }
  }
}

// A prefix of one token gives each record the score that a word would, if every token that starts
// with it were that word. It finds the same records, too.
pub proof fn a_prefix_is_one_word(
  all: Collection,
  as_word: Collection,
  prefix: Text,
  by_prefix: Clauses,
  by_word: Clauses,
) {
  require is_folded(all, as_word, prefix)
  require by_prefix.scored == [Clause { tokens: [], prefix }], by_prefix.excluded.is_empty()
  require by_word.scored == [Clause { tokens: [prefix] }], by_word.excluded.is_empty()
  claim identical(all.scores(by_prefix), as_word.scores(by_word))

  (start, word) = (by_prefix.scored[0], by_word.scored[0])
  prove every at, record in all.records {
    identical(all.scores(by_prefix)[at], as_word.scores(by_word)[at])
  } by {
    folded = as_word.records[at]
    folding_keeps_scores(all, as_word, prefix, record, folded, record.size)
    prove every field, text in record {
      occurrences(text, start, text.size) == occurrences(folded[field], word, text.size)
    }
  }
}

proof fn folding_keeps_counts(text: [Text], folded: [Text], prefix: Text, end: Int) {
  require is_text_folded(text, folded, prefix)
  decreases end
  claim occurrences(text, Clause { tokens: [], prefix }, end)
    == occurrences(folded, Clause { tokens: [prefix] }, end)

  if end > 0 { folding_keeps_counts(text, folded, prefix, end - 1) }
}

proof fn folding_keeps_scorers(all: Collection, as_word: Collection, prefix: Text, field: Int) {
  require is_folded(all, as_word, prefix)
  claim identical(
    all.scorer(Clause { tokens: [], prefix }, field),
    as_word.scorer(Clause { tokens: [prefix] }, field),
  )

  prove every at, record in all.records {
    has_prefix(record, prefix) == has_token(as_word.records[at], prefix)
  }

  prove all.records.sum(record => meaning.length_of(record, field))
    == as_word.records.sum(record => meaning.length_of(record, field))
}

proof fn folding_keeps_scores(
  all: Collection,
  as_word: Collection,
  prefix: Text,
  record: [List<Text>],
  folded: [List<Text>],
  end: Int,
) {
  require is_folded(all, as_word, prefix),
    is_record_folded(record, folded, prefix),
    0 <= end <= record.size
  decreases end
  claim identical(
    all.add(record, Clause { tokens: [], prefix }, 0.0, end),
    as_word.add(folded, Clause { tokens: [prefix] }, 0.0, end),
  )

  if end > 0 {
    folding_keeps_scores(all, as_word, prefix, record, folded, end - 1)
    folding_keeps_scorers(all, as_word, prefix, end - 1)
    folding_keeps_counts(record[end - 1], folded[end - 1], prefix, record[end - 1].size)
  }
}

// A shorter list of suggestions is the start of a longer one. That holds across two indexes that
// have the same records in the same order, whatever else either has been through.
pub fn suggest_twice(
  a: Index<Int>,
  b: Index<Int>,
  text: Str,
  few: Size,
  many: Size,
) -> (List<Suggestion>, List<Suggestion>) {
  claim every ids: List<Int> {
    every all: Collection {
      if few <= many and a.lists(ids, all) and b.lists(ids, all) {
        result.0 == result.1.first_items(few)
      }
    }
  }

  (short, long) = (a.suggest(text, few, simple_tokens), b.suggest(text, many, simple_tokens))
  prove every ids: List<Int> {
    every all: Collection {
      if few <= many and a.lists(ids, all) and b.lists(ids, all) { short == long.first_items(few) }
    }
  } by {
    if simple_tokens(text).last() is some(prefix) {
      short_starts_long(all, prefix, few, many, short, long)
    }
  }

  (short, long)
}

proof fn short_starts_long(
  all: Collection,
  prefix: Text,
  few: Int,
  many: Int,
  short: [Suggestion],
  long: [Suggestion],
) {
  require all.suggests(prefix, few, short), all.suggests(prefix, many, long), few <= many
  claim short.size == min(few, long.size) and short == long[..short.size]

  suggestions_agree(all, prefix, few, many, short, long, min(short.size, long.size))
}

proof fn suggestions_agree(
  all: Collection,
  prefix: Text,
  few: Int,
  many: Int,
  short: [Suggestion],
  long: [Suggestion],
  end: Int,
) {
  require all.suggests(prefix, few, short), all.suggests(prefix, many, long)
  require 0 <= end <= min(short.size, long.size)
  decreases end
  claim every at in 0..end { short[at] == long[at] }

  if end > 0 {
    suggestions_agree(all, prefix, few, many, short, long, end - 1)
    prove not all.is_suggested_before(short[end - 1].word, long[end - 1].word)
  }
}
