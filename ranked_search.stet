// An in-memory full-text index over a program's own records, ranked by BM25.
//
// Each call that reads text takes a tokeniser, such as `simple_tokens`. Give one index the same
// tokeniser every time, or its queries won't match its records.

pub module

part engine/proofs/index

import ./engine/best { Scored }
import ./engine/corpus { Corpus }
import ./engine/faithful
import ./engine/meaning { Collection }
import ./engine/ranks { are_best }
import ./engine/query as queries
import ./engine/search
import ./engine/suggestions
import ./engine/tokens

pub type Query = queries.Query
pub type Part = queries.Part
pub type Suggestion = suggestions.Suggestion

pub data Hit<Id> { id: Id, score: F64 }

pub data BadWeight { field: Int }
pub data WrongFieldCount { expected: Int, given: Int }

// An index holds up to 2^31 - 1 tokens, with each record counting as one more.
pub data Full {}

Full is Shown {
  fn text(self) -> Text {
    "the index can't hold more than {corpus.max_size} tokens and records"
  }
}

BadWeight is Shown {
  fn text(self) -> Text {
    "the weight of field {@field} has to be finite and not negative"
  }
}

WrongFieldCount is Shown {
  fn text(self) -> Text {
    "the index has {@expected} fields, but the record has {@given}"
  }
}

// The corpus knows records by number. `numbers` and `ids` translate in each direction.
pub type Index<Id: Key + Copy + Owned> {
  weights: List<F64>,
  corpus: Corpus,
  numbers: Map<Id, u32>,
  ids: List<Id?>,
}
  claim @weights.size == @corpus.fields.size
  claim every weight in @weights { weight.is_finite() and weight >= 0.0 }
  claim are_linked(@corpus, @numbers, @ids)

  // What deleted and replaced records leave behind is never more than what's there now.
  claim @corpus.stored_size() <= 2 * @corpus.live_size and @corpus.live_size <= corpus.max_size

// Whether the records that are present, and no others, each have an id of their own.
spec fn are_linked<Id: Key + Copy + Owned>(
  records: Corpus,
  numbers: Map<Id, u32>,
  ids: [Id?],
) -> Bool {
  ids.size == records.is_present.size
    and numbers.size == records.record_count
    and (every record, slot in ids { (slot is not none) == records.is_present[record] })
    and (every record, slot in ids {
      if slot is some(id) { numbers.get(id) is some(number) and number == record }
    })
    and every id, record in numbers { record < ids.size and ids[record] == id }
}

// Whether the record with this id has just these tokens in its fields.
pub spec fn Index.holds(self, id: Id, content: [List<Text>]) -> Bool {
  @numbers.get(id) is some(record) and @corpus.holds(record, content)
}

// Whether both records are there, and the first was put earlier, so that it wins a tie.
pub spec fn Index.is_earlier(self, first: Id, second: Id) -> Bool {
  @numbers.get(first) is some(a) and @numbers.get(second) is some(b) and a < b
}

// Whether the index has the same weights as `before`, and apart from one id, the same records with
// the same tokens in the same order.
pub spec fn Index.has_records_of(self, before: Index<Id>, except: Id?) -> Bool {
  identical(@weights, before.weights) and every id: Id {
    if id != except {
      @has(id) == before.has(id)
        and (every content: List<List<Text>> {
          if before.holds(id, content) { @holds(id, content) }
        })
        and every later: Id {
          if later != except and before.is_earlier(id, later) { @is_earlier(id, later) }
        }
    }
  }
}

pub spec fn Index.field_count(self) -> Int { @weights.size }

// How many tokens the records have, with each record counting as one more.
pub spec fn Index.size(self) -> Int { @corpus.live_size }

// The same for one record, or 0 if it isn't there.
pub spec fn Index.size_of(self, id: Id) -> Int {
  if @numbers.get(id) is some(record) { @corpus.record_size(record) } else { 0 }
}

// The size that a put would leave the index with.
pub spec fn Index.size_with(self, id: Id, content: [List<Text>]) -> Int {
  @size() - @size_of(id) + 1 + content.sum(tokens => Int(tokens.size))
}

// Whether `before` has become this index by being given one record, which is now the latest.
pub spec fn Index.has_taken(self, before: Index<Id>, id: Id, content: [List<Text>]) -> Bool {
  @holds(id, content)
    and @has_records_of(before, id)
    and @size() == before.size_with(id, content)
    and every other: Id { other == id or not @has(other) or @is_earlier(other, id) }
}

// Whether the index has just these records, under these ids, and they were put in this order.
internal spec fn Index.lists(self, ids: [Id], all: Collection) -> Bool {
  identical(all.weights, @weights)
    and ids.size == all.records.size
    and (every j, id in ids {
      @holds(id, all.records[j]) and every i in 0..j { @is_earlier(ids[i], id) }
    })
    and every id: Id {
      not @has(id) or any each in ids { each == id }
    }
}

// Makes an empty index whose records have one field for each weight. A field's scores are
// multiplied by its weight.
pub fn Index.new(weights: [F64]) -> Index<Id> fails BadWeight {
  claim succeeds == every weight in weights { weight.is_finite() and weight >= 0.0 }
  claim if succeeds {
    result.field_count() == weights.size and result.count() == 0 and result.size() == 0
  }

  if weights.find_where(weight => not (weight.is_finite() and weight >= 0.0)) is some(field) {
    fail BadWeight { field }
  }

  Index { weights, corpus: Corpus.new(weights.size), numbers: Map(), ids: [] }
}

pub fn Index.count(self) -> Size { @numbers.size }

pub fn Index.has(self, id: Id) -> Bool { @numbers.has(id) }

// Adds a record, or replaces the one that has this id. The fields are in the order of the weights.
// If this fails, or the tokeniser does, the index is unchanged.
pub fn Index.put<Id: Key + Copy + Owned, E>(
  edit self,
  id: Id,
  fields: [Str],
  tokenize: fn(Str) -> List<Text> fails E,
) fails E | WrongFieldCount | Full {
  claim if fails { identical(self, old self) } else { @has(id) and @has_records_of(old self, id) }
  claim if fields.size != (old self).field_count() { fails WrongFieldCount }
  claim if succeeds {
    every text in fields { tokenize(text) returns _ }
  }

  // Any other record is accepted, so long as it can be tokenised and there's room.
  claim every content: List<List<Text>> {
    if content.size == fields.size == (old self).field_count()
        and every at, text in fields { tokenize(text) returns tokens and tokens == content[at] } {
      if (old self).size_with(id, content) <= corpus.max_size {
        succeeds and @has_taken(old self, id, content)
      } else {
        fails Full
      }
    }
  }

  if fields.size != @weights.size {
    fail WrongFieldCount { expected: @weights.size, given: fields.size }
  }

  @put_tokens(id, fields.map(text => tokenize(text)), corpus.max_size)
}

// The limit is a parameter so that a test can reach it.
fn Index.put_tokens(edit self, id: Id, fields: [List<Text>], limit: Int) {
  proved require fields.size == @field_count() and limit <= corpus.max_size
  claim fails == ((old self).size_with(id, fields) > limit)
  claim if fails { identical(self, old self) } else { @has_taken(old self, id, fields) }

  if not @corpus.has_room(fields, @numbers.get(id), limit) { fail Full {} }
  @remove(id)
  @numbers[id] = @corpus.add(fields)
  @ids.push(id)
}

// Deletes a record, and returns whether it was there.
pub fn Index.remove(edit self, id: Id) -> ignorable Bool {
  claim result == (old self).has(id) and not @has(id) and @has_records_of(old self, id)
  claim @size() == (old self).size() - (old self).size_of(id)
  claim result or identical(self, old self)

  record = @numbers.swap_remove(id) else return false
  @corpus.remove(record)
  @ids[record] = none
  if @corpus.is_mostly_removed() { compact_all(edit @corpus, edit @numbers, edit @ids) }
  true
}

// Frees what deleted and replaced records left behind, in time proportional to the index's size.
// It changes no search's answer. `put` and `remove` call it once they estimate that more than half
// of the index is waste. So you only need it to choose when that pause comes, or if the same words
// keep moving between many fields, which leaves waste that the estimate misses.
pub fn Index.compact(edit self) {
  claim @has_records_of(old self, none) and @size() == (old self).size()
  claim @corpus.stored_size() == @size()

  compact_all(edit @corpus, edit @numbers, edit @ids)
}

// This can't be a method, since `remove` calls it just when an Index's claim doesn't hold.
fn compact_all<Id: Key + Copy + Owned>(
  edit records: Corpus,
  edit numbers: Map<Id, u32>,
  edit ids: List<Id?>,
) {
  proved require are_linked(records, numbers, ids)
  claim are_linked(records, numbers, ids) and records.is_compaction_of(old records)
  claim every id: Id {
    if (old numbers).get(id) is some(record) {
      numbers.get(id) is some(new) and new == (old records).rank_of(record)
    } else {
      not numbers.has(id)
    }
  }

  proof ranks_of_ids(records, ids, ids.size)
  records.compact()
  ids.retain(id => id is not none)
  ids.shrink_to_fit()
  numbers.shrink_to_fit()
  prove every at, slot in ids {
    slot is some(id) and (old numbers).get(id) is some(was) and (old records).rank_of(was) == at
  }

  for record, slot in ids {
    invariant numbers.size == old numbers.size
      and every id: Id { numbers.has(id) == (old numbers).has(id) }
    invariant every at in 0..record {
      if ids[at] is some(id) { numbers.get(id) is some(new) and new == at }
    }

    id = slot else panic("the removed ids were just dropped")
    numbers[id] = u32(record)
  }

  prove every id: Id {
    if (old numbers).get(id) is some(was) {
      new = (old records).rank_of(was)
      new < ids.size and ids[new] == id and numbers.get(id) is some(number) and number == new
    }
  }

  prove every id, record in numbers { record < ids.size and ids[record] == id } by {
    prove (old numbers).has(id) and numbers.get(id) == record
  }
}

// Returns the `limit` best records that match, best first. Among equal scores, the record that was
// put earlier comes first.
pub fn Index.search<Id: Key + Copy + Owned, E>(
  self,
  query: Query,
  limit: Size,
  tokenize: fn(Str) -> List<Text> fails E,
) -> List<Hit<Id>> fails E {
  claim if queries.clauses_of(query, tokenize) returns clauses {
    succeeds and @answers(clauses, limit, result)
  } else {
    fails
  }

  @search_clauses(queries.clauses_of(query, tokenize), limit)
}

// Whether these hits are what scoring every record gives.
internal spec fn Index.answers(
  self,
  clauses: queries.Clauses,
  limit: Size,
  hits: [Hit<Id>],
) -> Bool {
  (every hit in hits { @has(hit.id) }) and every ids: List<Id> {
    every all: Collection {
      if @lists(ids, all) {
        ids.size == @count() and are_best(placed(hits, ids), all.scores(clauses), limit)
      }
    }
  }
}

// Gives each hit its id's place in a list.
internal spec fn placed<Id: Key + Copy + Owned>(hits: [Hit<Id>], ids: [Id]) -> [Scored] {
  hits.map(hit => Scored {
    record: u32(min(ids.find_where(id => id == hit.id) else ids.size, corpus.max_size)),
    score: hit.score,
  })
}

fn Index.search_clauses(self, clauses: queries.Clauses, limit: Size) -> List<Hit<Id>> {
  claim @answers(clauses, limit, result)

  best = search.rank(@corpus, @weights, clauses, limit).best
  hits = best.map(scored => Hit {
    id: @ids[scored.record] else panic("a search finds only records that are in the index"),
    score: scored.score,
  })

  prove every ids: List<Id> {
    every all: Collection {
      if @lists(ids, all) {
        ids.size == @count() and are_best(placed(hits, ids), all.scores(clauses), limit)
      }
    }
  } by {
    hits_are_best(self, clauses, limit, best, hits, ids, all)
  }

  hits
}

// Returns up to `limit` of the words that begin with the text's last token. The word that the most
// records have comes first, and among equals, the one that's met first when the records are read in
// the order that they were put. Signs, quotes and stars are left to the tokeniser.
pub fn Index.suggest<Id: Key + Copy + Owned, E>(
  self,
  text: Str,
  limit: Size,
  tokenize: fn(Str) -> List<Text> fails E,
) -> List<Suggestion> fails E {
  claim if tokenize(text) returns words {
    succeeds
      and if words.last() is some(last) {
        @suggests(last, limit, result)
      } else {
        result.is_empty()
      }
  } else {
    fails
  }

  prefix = tokenize(text).last() else return []
  list = suggestions.suggest(@corpus, prefix, limit)
  prove every ids: List<Id> {
    every all: Collection {
      if @lists(ids, all) { all.suggests(prefix, limit, list) }
    }
  } by {
    records_are_listed(self, ids, all)
  }

  list
}

// Whether these suggestions are what reading every record gives.
internal spec fn Index.suggests(self, prefix: Text, limit: Size, list: [Suggestion]) -> Bool {
  every ids: List<Id> {
    every all: Collection {
      if @lists(ids, all) { all.suggests(prefix, limit, list) }
    }
  }
}

// A simple tokeniser. A token is a run of letters and digits in any script, with its case folded.
// Any other number, such as ½, ² or Ⅳ, is a token by itself. Accents count, but not whether they
// were typed as one character or two. It reads İ as i, and reads the text as though it had no soft
// hyphens, zero-width joiners, word joiners or U+FEFF.
pub fn simple_tokens(text: Str) -> List<Text> { tokens.split(text) }
