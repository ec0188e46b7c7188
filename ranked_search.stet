// An in-memory full-text index over a program's own records, ranked by BM25.
//
// Each call that reads text takes a tokeniser, such as `simple_tokens`. Give one index the same
// tokeniser every time, or its queries won't match its records.

pub module

import ./engine/corpus { Corpus }
import ./engine/query as queries
import ./engine/search
import ./engine/tokens

pub type Query = queries.Query
pub type Part = queries.Part

pub data Hit<Id> { id: Id, score: F64 }

pub data BadWeight { field: Int }
pub data WrongFieldCount { expected: Int, given: Int }

// An index holds up to 2^31 - 1 tokens, with each record counting as one more.
pub data Full {}

Full is Shown {
  fn text(self) -> Text {
    "the index can't hold more than {corpus.max_size} tokens and records"
  }
}

BadWeight is Shown {
  fn text(self) -> Text {
    "the weight of field {@field} has to be finite and not negative"
  }
}

WrongFieldCount is Shown {
  fn text(self) -> Text {
    "the index has {@expected} fields, but the record has {@given}"
  }
}

// The corpus knows records by number. `numbers` and `ids` translate in each direction.
pub type Index<Id: Key + Copy + Owned> {
  weights: List<F64>,
  corpus: Corpus,
  numbers: Map<Id, u32>,
  ids: List<Id?>,
}

// Makes an empty index whose records have one field for each weight. A field's scores are
// multiplied by its weight.
pub fn Index.new(weights: [F64]) -> Index<Id> fails BadWeight {
  if weights.find_where(weight => not (weight.is_finite() and weight >= 0.0)) is some(field) {
    fail BadWeight { field }
  }

  Index { weights, corpus: Corpus.new(weights.size), numbers: Map(), ids: [] }
}

pub fn Index.count(self) -> Size { @numbers.size }

pub fn Index.has(self, id: Id) -> Bool { @numbers.has(id) }

// Adds a record, or replaces the one that has this id. The fields are in the order of the weights.
// If this fails, or the tokeniser does, the index is unchanged.
pub fn Index.put<Id: Key + Copy + Owned, E>(
  edit self,
  id: Id,
  fields: [Str],
  tokenize: fn(Str) -> List<Text> fails E,
) fails E | WrongFieldCount | Full {
  claim if fails { identical(self, old self) } else { @has(id) }

  if fields.size != @weights.size {
    fail WrongFieldCount { expected: @weights.size, given: fields.size }
  }

  @put_tokens(id, fields.map(text => tokenize(text)), corpus.max_size)
}

// The limit is a parameter so that a test can reach it.
fn Index.put_tokens(edit self, id: Id, fields: [List<Text>], limit: Int) {
  if not @corpus.has_room(fields, @numbers.get(id), limit) { fail Full {} }
  @remove(id)
  @numbers[id] = @corpus.add(fields)
  @ids.push(id)
}

// Deletes a record, and returns whether it was there.
pub fn Index.remove(edit self, id: Id) -> ignorable Bool {
  record = @numbers.swap_remove(id) else return false
  @corpus.remove(record)
  @ids[record] = none
  if @corpus.is_mostly_removed() { @compact() }
  true
}

// Frees what deleted and replaced records left behind, in time proportional to the index's size.
// It changes no search's answer. `put` and `remove` call it once more than half of the index is
// waste, so you only need it to choose when that pause comes.
pub fn Index.compact(edit self) {
  @corpus.compact()
  @ids.retain(id => id is not none)
  @ids.shrink_to_fit()
  @numbers.shrink_to_fit()
  for record, slot in @ids {
    id = slot else panic("the removed ids were just dropped")
    @numbers[id] = u32(record)
  }
}

// Returns the `limit` best records that match, best first. Among equal scores, the record that was
// put earlier comes first.
pub fn Index.search<Id: Key + Copy + Owned, E>(
  self,
  query: Query,
  limit: Size,
  tokenize: fn(Str) -> List<Text> fails E,
) -> List<Hit<Id>> fails E {
  clauses = queries.clauses_of(query, tokenize)
  search.rank(@corpus, @weights, clauses, limit).best.map(scored => Hit {
    id: @ids[scored.record] else panic("a search finds only records that are in the index"),
    score: scored.score,
  })
}

// A simple tokeniser. A token is a run of letters and digits in any script, with its case folded.
// Accents count, but not whether they were typed as one character or two.
pub fn simple_tokens(text: Str) -> List<Text> { tokens.split(text) }
