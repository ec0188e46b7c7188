// The inverted index, and the statistics that BM25 needs. Records are numbered in the order that
// they were added, which is also the order among ties.
//
// Removing a record corrects the statistics at once, but leaves its postings in place.

import ./postings { PostingList }

// A token has a list only for the fields that it has occurred in.
pub type Term { pub readonly record_count: u32 = 0, lists: List<FieldList> = [] }

type FieldList { field: Size, list: PostingList }

// What removal has to undo. A term's number is its position in the corpus's `terms`.
type Record { lengths: List<u32>, terms: List<u32> }

pub type Corpus {
  terms: Map<Text, Term> = Map(),
  records: List<Record?> = [],  // A record that was removed leaves none.
  pub readonly record_count: u32 = 0,
  pub readonly field_totals: List<u32>,  // How many tokens each field has, over all records.
}

pub fn Corpus.new(field_count: Size) -> Corpus {
  Corpus { field_totals: List.filled(field_count, u32(0)) }
}

pub fn Corpus.has(self, record: u32) -> Bool { @records[record] is not none }

// Returns none if no record has the token now.
pub fn Corpus.term(self, token: Str) -> read Term? {
  from self

  term = try @terms.get(token)
  if term.record_count > 0 { term } else { none }
}

pub fn Term.list(self, field: Int) -> read PostingList? {
  (try @lists.first_where(each => each.field == field)).list
}

// Adds a record, given each field's tokens, and returns its number.
pub fn Corpus.add(edit self, fields: [List<Text>]) -> u32 {
  require fields.size == @field_totals.size

  record = u32(@records.size)
  var terms = List<u32>()
  for field, tokens in fields { @add_field(record, field, tokens, edit terms) }

  terms.sort()
  terms.dedup()
  terms.shrink_to_fit()
  for term in terms { @terms.value_at(term).record_count += 1 }
  @records.push(Record { lengths: fields.map(tokens => u32(tokens.size)), terms })
  @record_count += 1
  record
}

data Occurrence { term: u32, position: u32 }

// Adds a posting for each different token of a field, and pushes its term's number onto `terms`.
fn Corpus.add_field(edit self, record: u32, field: Size, tokens: [Text], edit terms: List<u32>) {
  var occurrences = List<Occurrence>()
  for position, token in tokens {
    term = u32(@terms.position_or_insert(token, Term {}))
    occurrences.push(Occurrence { term, position: u32(position) })
  }

  occurrences.sort_by_int(each => each.term)  // The sort is stable, so positions stay in order.
  positions = occurrences.map(each => each.position)
  var start = 0
  for at, occurrence in occurrences {
    if occurrences.get(at + 1)?.term == occurrence.term { continue }
    edit list = @terms.value_at(occurrence.term).list_to_edit(field)
    list.push(record, u32(tokens.size), positions[start..at + 1])
    terms.push(occurrence.term)
    start = at + 1
  }

  @field_totals[field] += u32(tokens.size)
}

fn Term.list_to_edit(edit self, field: Size) -> edit PostingList {
  at = @lists.find_where(each => each.field == field) else {
    @lists.reserve_exact(1)  // Most tokens are rare, and never get a second list.
    @lists.push(FieldList { field, list: PostingList.new() })
    @lists.size - 1
  }

  @lists[at].list
}

pub fn Corpus.remove(edit self, record: u32) {
  removed = @records[record].take() else panic("a record is removed only once")
  for term in removed.terms { @terms.value_at(term).record_count -= 1 }
  for field, length in removed.lengths { @field_totals[field] -= length }
  @record_count -= 1
}
