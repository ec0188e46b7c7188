// What a search means: each record's score, and the words to suggest, given only the weights and
// the records' tokens. Nothing here knows of terms, postings or anything that was removed. Only
// proofs use this.

import ./bm25 { Scorer }
import ./query { Clause, Clauses }
import ./suggestions { Suggestion }

// No index is big enough to reach this.
const most = (1 << 32) - 1

// Each record is its fields' tokens.
pub data Collection { weights: List<F64>, records: List<List<List<Text>>> }

pub spec fn occurs_at(text: [Text], at: Int, phrase: Clause) -> Bool {
  size = phrase.tokens.size + Int(phrase.prefix is not none)
  size >= 1
    and 0 <= at <= text.size - size
    and (every i, token in phrase.tokens { text[at + i] == token })
    and if phrase.prefix is some(prefix) { text[at + size - 1].starts_with(prefix) }
}

// How often a phrase starts before `end`. Occurrences may overlap.
pub spec fn occurrences(text: [Text], phrase: Clause, end: Int) -> Int {
  decreases end
  claim 0 <= result <= max(end, 0)
  claim (result > 0) == any at in 0..end { occurs_at(text, at, phrase) }

  if end <= 0 {
    0
  } else {
    occurrences(text, phrase, end - 1) + Int(occurs_at(text, end - 1, phrase))
  }
}

pub spec fn has_phrase(record: [List<Text>], phrase: Clause) -> Bool {
  any text in record { occurrences(text, phrase, text.size) > 0 }
}

pub spec fn has_token(record: [List<Text>], token: Text) -> Bool {
  any text in record {
    any each in text { each == token }
  }
}

pub spec fn has_prefix(record: [List<Text>], prefix: Text) -> Bool {
  any text in record {
    any each in text { each.starts_with(prefix) }
  }
}

pub spec fn is_match(record: [List<Text>], clauses: Clauses) -> Bool {
  (any phrase in clauses.scored { has_phrase(record, phrase) })
    and (every at, phrase in clauses.scored {
      at >= clauses.required_count or has_phrase(record, phrase)
    })
    and not any phrase in clauses.excluded { has_phrase(record, phrase) }
}

// The sum of the rarities of a phrase's first few tokens.
pub spec fn Collection.rarity(self, tokens: [Text], end: Int) -> F64 {
  decreases end

  if not (1 <= end <= tokens.size) { return 0.0 }
  @rarity(tokens, end - 1)
    + bm25.rarity(@records.count(record => has_token(record, tokens[end - 1])), @records.size)
}

// All of the tokens that start with its prefix count as one word.
pub spec fn Collection.rarity_of(self, phrase: Clause) -> F64 {
  earlier = @rarity(phrase.tokens, phrase.tokens.size)
  prefix = phrase.prefix else return earlier
  earlier + bm25.rarity(@records.count(record => has_prefix(record, prefix)), @records.size)
}

pub spec fn length_of(record: [List<Text>], field: Int) -> Int {
  if 0 <= field < record.size { record[field].size } else { 0 }
}

pub spec fn Collection.scorer(self, phrase: Clause, field: Int) -> Scorer {
  (tokens, records) = (@records.sum(record => length_of(record, field)), @records.size)
  Scorer.of(
    @weights.get(field) else 0.0,
    @rarity_of(phrase),
    u32(tokens.clamp(0, most)),
    u32(min(records, most)),
  )
}

// Adds a phrase's score in each of a record's first few fields to a sum.
pub spec fn Collection.add(self, record: [List<Text>], phrase: Clause, sum: F64, end: Int) -> F64 {
  decreases end

  if not (1 <= end <= record.size) { return sum }
  (earlier, text) = (@add(record, phrase, sum, end - 1), record[end - 1])
  count = occurrences(text, phrase, text.size)
  if count == 0 or text.size > most { return earlier }
  earlier + @scorer(phrase, end - 1).score(u32(count), u32(text.size))
}

// A record's score for the first few phrases.
pub spec fn Collection.total(self, record: [List<Text>], phrases: [Clause], end: Int) -> F64 {
  decreases end

  if not (1 <= end <= phrases.size) { return 0.0 }
  @add(record, phrases[end - 1], @total(record, phrases, end - 1), record.size)
}

// Each record's score, or none if it doesn't match.
pub spec fn Collection.scores(self, clauses: Clauses) -> List<F64?> {
  @records.map(record => if is_match(record, clauses) {
    some(@total(record, clauses.scored, clauses.scored.size))
  } else {
    none
  })
}

// How many records have a token, in any field.
pub spec fn Collection.count_with(self, token: Text) -> Int {
  @records.count(record => has_token(record, token))
}

// The first record that has a token, and how many of its tokens come before that one.
pub spec fn Collection.first_sight(self, token: Text) -> (Int, Int) {
  at = @records.find_where(record => has_token(record, token)) else return (0, 0)
  (at, @records[at].flat_map(text => text).find(token) else 0)
}

pub spec fn Collection.is_suggested_before(self, a: Text, b: Text) -> Bool {
  @count_with(a) > @count_with(b)
    or (@count_with(a) == @count_with(b) and @first_sight(a) < @first_sight(b))
}

// Whether these are the first few words that start with the prefix, with their true counts. A word
// is left out only if there's no room for it, and all of these come before it.
pub spec fn Collection.suggests(self, prefix: Text, limit: Int, list: [Suggestion]) -> Bool {
  list.size <= limit
    and (every j, later in list {
      later.word.starts_with(prefix)
        and 1 <= later.count == @count_with(later.word)
        and every i in 0..j { @is_suggested_before(list[i].word, later.word) }
    })
    and every word: Text {
      if word.starts_with(prefix)
          and @count_with(word) >= 1
          and not list.any(each => each.word == word) {
        list.size == limit and every each in list { @is_suggested_before(each.word, word) }
      }
    }
}
