// The commonest words that start with a prefix.
//
// Ties go by where the present records first have each word. The terms' own order won't do, since a
// term keeps its number once the record that brought it has gone.

part proofs/suggestions

import ./best { nth_highest }
import ./corpus { Corpus, term_is_under, terms_differ }
import ./faithful { is_listed, is_spelled }
import ./holders { Holders, first_holder }
import ./meaning { Collection, has_token }
import ./shard
import ./sought { holders_of }

// A token, and how many records have it in any field.
pub data Suggestion { word: Text, count: Size }

// `record` is the first that has the term, and `place` is where. Each is 0 until it's been found.
data Word { term: u32, count: u32, record: u32 = 0, place: Int = 0 }

// This is higher for a word that more records have, and then for one in an earlier record.
inline fn Word.merit(self) -> u64 { u64(@count) * (1 << 32) + u64(u32.max_value() - @record) }

inline fn Word.is_before(self, other: Word) -> Bool {
  @merit() > other.merit() or (@merit() == other.merit() and @place < other.place)
}

pub fn suggest(corpus: Corpus, prefix: Text, limit: Size) -> List<Suggestion> {
  claim every all: Collection {
    if is_listed(corpus, all) { all.suggests(prefix, limit, result) }
  }

  words = best_words(corpus, prefix, limit)
  tokens = corpus.tokens_of(words.map(word => word.term))
  list = List.filled_by(words.size, at => Suggestion { word: tokens[at], count: words[at].count })
  prove every all: Collection {
    if is_listed(corpus, all) { all.suggests(prefix, limit, list) }
  } by {
    best_are_suggested(corpus, all, prefix, limit, words, list)
  }

  list
}

// A word's record costs more to find than its count, and its place more again. So each is found
// only for the words that still have a chance.
fn best_words(corpus: Corpus, prefix: Str, limit: Size) -> List<Word> {
  claim are_best(result, corpus, prefix, limit)

  if limit == 0 { return [] }
  holders = Holders.of(corpus)
  var words = held_words(corpus, holders, prefix)
  keep_best(edit words, limit, corpus, prefix)

  find_records(corpus, holders, edit words)
  keep_best(edit words, limit, corpus, prefix)

  find_places(corpus, edit words)
  spec unsorted = words
  words.sort_with((a, b) => a.is_before(b))
  proof first_are_best(unsorted, words, corpus, prefix, limit)
  words.truncate(limit)
  words
}

fn held_words(corpus: Corpus, holders: Holders, prefix: Str) -> List<Word> {
  proved require holders.is_for(corpus)
  claim are_held(result, corpus, prefix) and are_rising(result)
  claim every word in result { word.record == 0 and word.place == 0 }
  claim every term in corpus.terms_under(prefix) {
    holders_of(corpus, term) <= 0 or has_term(result, term)
  }

  var words =
    corpus.find_under(prefix).map(term => Word { term, count: u32(holders.count(corpus, term)) })
  words.retain(word => word.count > 0)
  prove every word in words { first_holder(corpus, word.term) < corpus.is_present.size } by {
    holders_have_a_first(corpus, word.term, corpus.is_present.size)
  }

  words
}

// Keeps the best few, and any that tie with the last of those.
fn keep_best(edit words: List<Word>, limit: Size, _corpus: Corpus, _prefix: Str) {
  proved require limit >= 1 and has_best(words, _corpus, _prefix, limit) and are_rising(words)
  proved require every a in words {
    every b in words {
      not (a.merit() > b.merit()) or beats(_corpus, a.term, b.term)
    }
  }

  claim has_best(words, _corpus, _prefix, limit) and are_rising(words)
  claim every word in words { (old words).has(word) }

  if words.size <= limit { return }
  bar = nth_highest(words.map(word => word.merit()), limit)
  prove words.count(word => word.merit() >= bar) >= limit
  words.retain(word => word.merit() >= bar)
  prove words.size >= limit
}

fn find_records(corpus: Corpus, holders: Holders, edit words: [Word]) {
  proved require holders.is_for(corpus)
  claim every at, word in words {
    word == Word { ..(old words)[at], record: word.record }
      and word.record == first_holder(corpus, word.term)
  }

  for edit word in words { word.record = u32(holders.first(corpus, word.term)) }
}

// A record is read only once, however many of the words it's the first to have.
fn find_places(corpus: Corpus, edit words: [Word]) {
  proved require are_rising(words)
  proved require every word in words {
    word.record == first_holder(corpus, word.term) < corpus.is_present.size
  }

  claim every at, word in words {
    word == Word { ..(old words)[at], place: word.place }
      and word.place == first_place(corpus, word.term)
  }

  last = words.last() else return
  var by_term = List<u32?>.filled(Int(last.term) + 1, none)
  for at, word in words {
    invariant by_term.size == last.term + 1 and is_table(by_term, words[..at])

    by_term[word.term] = u32(at)
  }

  records = Set.of(words.map(word => word.record)).into_list()
  for done, record in records {
    invariant every at, word in words {
      word == Word { ..(old words)[at], place: word.place }
        and (not records[..done].has(word.record) or word.place == first_place(corpus, word.term))
    }

    terms = corpus.terms_of(record)
    spec before = words
    for place, term in reverse terms {
      invariant every at, word in words {
        word == Word { ..before[at], place: word.place }
          and if word.record != record {
            word.place == before[at].place
          } else {
            every other in place..terms.size {
              terms[other] != word.term
                or (place <= word.place <= other and terms[word.place] == word.term)
            }
          }
      }

      if by_term.get(term) is some(some(at)) and words[at].record == record {
        words[at].place = place
      }
    }
  }
}
