// The commonest words that start with a prefix.
//
// Ties go by where the present records first have each word. The terms' own order won't do, since a
// term keeps its number once the record that brought it has gone.

import ./best { nth_highest }
import ./corpus { Corpus }
import ./holders { Holders }

// A token, and how many records have it in any field.
pub data Suggestion { word: Text, count: Size }

// `record` is the first that has the term, and `place` is where. Each is 0 until it's been found.
data Word { term: u32, count: Int, record: Int = 0, place: Int = 0 }

inline fn Word.merit(self) -> (Int, Int, Int) { (@count, -@record, -@place) }

// Each part of a word's merit costs more to find than the last, so it's found only for the words
// that still have a chance.
pub fn suggest(corpus: Corpus, prefix: Str, limit: Size) -> List<Suggestion> {
  if limit == 0 { return [] }
  holders = Holders.of(corpus)
  var words =
    corpus.find_under(prefix).map(term => Word { term, count: holders.count(corpus, term) })
  words.retain(word => word.count > 0)
  keep_best(edit words, limit)

  for edit word in words { word.record = holders.first(corpus, word.term) }
  keep_best(edit words, limit)

  find_places(corpus, edit words)
  words.sort_with((a, b) => a.merit() > b.merit())
  words.truncate(limit)

  tokens = corpus.tokens_of(words.map(word => word.term))
  List.filled_by(words.size, at => Suggestion { word: tokens[at], count: words[at].count })
}

// Keeps the best few, and any that tie with the last of those.
fn keep_best(edit words: List<Word>, limit: Size) {
  if words.size <= limit { return }
  bar = nth_highest(words.map(word => word.merit()), limit)
  words.retain(word => word.merit() >= bar)
}

// A record is read only once, however many of the words it's the first to have.
fn find_places(corpus: Corpus, edit words: [Word]) {
  last = words.last() else return
  var by_term = List<u32?>.filled(Int(last.term) + 1, none)
  for at, word in words { by_term[word.term] = u32(at) }

  for record in Set.of(words.map(word => word.record)) {
    for place, term in reverse corpus.terms_of(u32(record)) {
      if by_term.get(term) is some(some(at)) and words[at].record == record {
        words[at].place = place
      }
    }
  }
}
