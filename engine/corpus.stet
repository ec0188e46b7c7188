// The inverted index, and the statistics that BM25 needs. Records are numbered in the order that
// they were added, which is also the order among ties.
//
// Removing a record corrects the statistics at once, but leaves its postings in place until
// the next compaction.

import ./postings { PostingList }
import ./vocabulary { Vocabulary }

// The most that the records' sizes may add up to. As much again may be awaiting compaction, and
// every number, count and position still fits in 32 bits.
pub const max_size = (1 << 31) - 1

// A token has a list only for the fields that it has occurred in.
pub type Term { pub readonly record_count: u32 = 0, lists: List<FieldList> = [] }

type FieldList { field: Size, list: PostingList }

// What removal has to undo. A term's number is its position in the corpus's `terms`.
type Record { lengths: List<u32>, terms: List<u32> }

// A record's size is its tokens plus one, so that an empty record counts too.
fn Record.size(self) -> Int { 1 + @lengths.sum(length => Int(length)) }

pub type Corpus {
  vocabulary: Vocabulary = Vocabulary.new(),
  terms: List<Term> = [],
  records: List<Record?> = [],  // A record that was removed leaves none.
  pub readonly record_count: u32 = 0,
  pub readonly field_totals: List<u32>,  // How many tokens each field has, over all records.
  live_size: Int = 0,
  removed_size: Int = 0,  // The size of the records that were removed since the last compaction.
}

pub fn Corpus.new(field_count: Size) -> Corpus {
  Corpus { field_totals: List.filled(field_count, u32(0)) }
}

pub fn Corpus.has(self, record: u32) -> Bool { @records[record] is not none }

// Returns none if no record has the token now.
pub fn Corpus.term(self, token: Str) -> read Term? {
  from self

  term = @terms[try @vocabulary.find(token)]
  if term.record_count > 0 { term } else { none }
}

pub fn Term.list(self, field: Int) -> read PostingList? {
  (try @lists.first_where(each => each.field == field)).list
}

// Whether a record with these tokens would fit, once the one that it replaces has been removed.
pub fn Corpus.has_room(self, fields: [List<Text>], replaced: u32?, limit: Int) -> Bool {
  var size = @live_size + 1 + fields.sum(tokens => Int(tokens.size))
  if replaced is some(number) and @records[number] is some(record) { size -= record.size() }
  size <= limit
}

// Adds a record, given each field's tokens, and returns its number.
pub fn Corpus.add(edit self, fields: [List<Text>]) -> u32 {
  require fields.size == @field_totals.size

  record = u32(@records.size)
  var terms = List<u32>()
  for field, tokens in fields { @add_field(record, field, tokens, edit terms) }

  terms.sort()
  terms.dedup()
  terms.shrink_to_fit()
  for term in terms { @terms[term].record_count += 1 }
  added = Record { lengths: fields.map(tokens => u32(tokens.size)), terms }
  @live_size += added.size()
  @records.push(added)
  @record_count += 1
  record
}

data Occurrence { term: u32, position: u32 }

// Adds a posting for each different token of a field, and pushes its term's number onto `terms`.
fn Corpus.add_field(edit self, record: u32, field: Size, tokens: [Text], edit terms: List<u32>) {
  var occurrences = List<Occurrence>()
  for position, term in @vocabulary.add(tokens) {
    occurrences.push(Occurrence { term, position: u32(position) })
  }

  @terms.grow_to(@vocabulary.size, Term {})
  occurrences.sort_by_int(each => each.term)  // The sort is stable, so positions stay in order.
  positions = occurrences.map(each => each.position)
  var start = 0
  for at, occurrence in occurrences {
    if occurrences.get(at + 1)?.term == occurrence.term { continue }
    edit list = @terms[occurrence.term].list_to_edit(field)
    list.push(record, u32(tokens.size), positions[start..at + 1])
    terms.push(occurrence.term)
    start = at + 1
  }

  @field_totals[field] += u32(tokens.size)
}

fn Term.list_to_edit(edit self, field: Size) -> edit PostingList {
  at = @lists.find_where(each => each.field == field) else {
    @lists.reserve_exact(1)  // Most tokens are rare, and never get a second list.
    @lists.push(FieldList { field, list: PostingList.new() })
    @lists.size - 1
  }

  @lists[at].list
}

pub fn Corpus.remove(edit self, record: u32) {
  removed = @records[record].take() else panic("a record is removed only once")
  for term in removed.terms { @terms[term].record_count -= 1 }
  for field, length in removed.lengths { @field_totals[field] -= length }
  @record_count -= 1
  @live_size -= removed.size()
  @removed_size += removed.size()
}

// Compacting only then keeps its cost in proportion to what was removed.
pub fn Corpus.is_mostly_removed(self) -> Bool { @removed_size > @live_size }

// Drops what removed records left behind. The others keep their order, and are numbered from 0.
pub fn Corpus.compact(edit self) {
  new_records = renumbering(@records.map(record => record is not none))
  new_terms = renumbering(@terms.map(term => term.record_count > 0))

  @vocabulary.renumber(new_terms)
  @terms.retain(term => term.record_count > 0)
  @terms.shrink_to_fit()
  for at in 0..@terms.size {
    edit lists = @terms[at].lists
    for edit each in lists { each.list = each.list.renumbered(new_records) }
    lists.retain(each => not each.list.postings.is_empty())
  }

  @records.retain(record => record is not none)
  @records.shrink_to_fit()
  for edit slot in @records {
    edit record = slot else panic("the removed records were just dropped")
    for edit term in record.terms {
      term = new_terms[term] else panic("a record keeps its terms")
    }
  }

  @removed_size = 0
}

// Returns the position that each item will have once those that aren't kept are dropped.
fn renumbering(kept: [Bool]) -> List<u32?> {
  var numbers = List<u32?>(), next: u32 = 0
  for is_kept in kept {
    numbers.push(if is_kept { next } else { none })
    if is_kept { next += 1 }
  }

  numbers
}
