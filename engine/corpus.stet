// The inverted index, and the statistics that BM25 needs. Records are numbered in the order that
// they were added, which is also the order among ties.
//
// Removing a record corrects the statistics at once, but leaves its postings in place until
// the next compaction.

import ./postings { Posting, PostingList }
import ./texts { Texts }
import ./vocabulary { Lookup, Vocabulary }

// The most that the records' sizes may add up to. As much again may be awaiting compaction, and
// every number, count and position still fits in 32 bits.
pub const max_size = (1 << 31) - 1

pub type Field {
  pub readonly texts: Texts = Texts.new(),
  pub readonly token_count: u32 = 0,  // Over all records.
}

// Each term has a row of numbers in `rows`, so that a put finds them all in one read from memory:
// - How many records have it.
// - A tally, which is 0 except while a record is being added.
// - For each field, 1 more than the position of its list, or 0 if it has none there.
const records_column = 0
const tally_column = 1
const first_list_column = 2

// A tally counts a term in the field that's being added, and has this bit if an earlier field of
// the record had it.
const in_earlier_field: u32 = 1 << 31

// A posting that a record is about to get.
type Entry { term: u32 = 0, list: u32 = 0, count: u32 = 0 }

// What `add` works in. It's kept since memory that was just used is quicker than any that's new.
type Scratch {
  lookups: List<Lookup> = [],
  terms: List<u32> = [],
  firsts: List<u8> = [],
  entries: List<Entry> = [],
}

// Scratch space for more tokens than this isn't kept.
const most_scratch = 1 << 16

pub type Corpus {
  pub readonly fields: List<Field>,
  pub readonly record_count: u32 = 0,
  vocabulary: Vocabulary = Vocabulary.new(),
  rows: List<u32> = [],
  lists: List<PostingList> = [],
  list_fields: List<u32> = [],
  is_present: List<Bool> = [],  // By record.
  live_size: Int = 0,
  removed_size: Int = 0,  // The size of the records that were removed since the last compaction.
  scratch: Scratch = Scratch {},
}

pub fn Corpus.new(field_count: Size) -> Corpus {
  Corpus { fields: List.filled(field_count, Field {}) }
}

fn Corpus.row_size(self) -> Int { first_list_column + @fields.size }

pub fn Corpus.records_with(self, term: u32) -> u32 { @rows[term * @row_size() + records_column] }

pub fn Corpus.list(self, term: u32, field: Int) -> read PostingList? {
  @lists.get(Int(@rows[term * @row_size() + first_list_column + field]) - 1)
}

pub fn Corpus.has(self, record: u32) -> Bool { @is_present[record] }

// The number that the next record will get.
pub fn Corpus.next_record(self) -> Int { @is_present.size }

// Returns none if no record has the token now.
pub fn Corpus.term(self, token: Str) -> u32? {
  term = try @vocabulary.find(token)
  if @records_with(term) > 0 { term } else { none }
}

// A record's size is its tokens plus one, so that an empty record counts too.
fn Corpus.size_of(self, record: u32) -> Int {
  1 + @fields.sum(field => Int(field.texts.length(record)))
}

// Whether a record with these tokens would fit, once the one that it replaces has been removed.
pub fn Corpus.has_room(self, fields: [List<Text>], replaced: u32?, limit: Int) -> Bool {
  var size = @live_size + 1 + fields.sum(tokens => Int(tokens.size))
  if replaced is some(record) { size -= @size_of(record) }
  size <= limit
}

// Adds a record, given each field's tokens, and returns its number.
pub fn Corpus.add(edit self, fields: [List<Text>]) -> u32 {
  require fields.size == @fields.size

  record = u32(@is_present.size)
  row_size = @row_size()
  @vocabulary.add(
    fields,
    edit @scratch.lookups,
    edit @scratch.terms,
    term => @rows.prefetch(term * row_size),
  )
  @rows.grow_to(@vocabulary.size * row_size, 0)
  token_count = @scratch.terms.size
  @scratch.firsts.grow_to(token_count, 0)
  @scratch.entries.grow_to(token_count, Entry {})

  var start = 0, entry_count = 0
  for at, tokens in fields {
    entry_count += @add_field(at, start, start + tokens.size, entry_count)
    start += tokens.size
  }

  @add_postings(record, entry_count)
  if token_count > most_scratch { @scratch = Scratch {} }
  @is_present.push(true)
  @live_size += 1 + token_count
  @record_count += 1
  record
}

// Stores the text that's in a range of the scratch terms. Writes an entry for each different term
// from `first_entry` on, and returns how many.
fn Corpus.add_field(edit self, field: Size, start: Int, end: Int, first_entry: Int) -> Int {
  (row_size, list_column) = (@row_size(), first_list_column + field)
  terms = @scratch.terms[start..end]
  edit firsts = @scratch.firsts[start..end]
  edit entries = @scratch.entries[first_entry..first_entry + terms.size]
  edit rows = @rows[..]

  // Whether a term is new can't be predicted, so no branch asks.
  var size = 0
  for at, term in terms {
    edit tally = rows[term * row_size + tally_column]
    before = tally
    tally += 1
    firsts[at] = u8(before == 0)
    entries[size].term = term
    size += Int(before & ~in_earlier_field == 0)
    @lists.prefetch(Int(rows[term * row_size + list_column]) - 1)
  }

  for edit entry in entries[..size] {
    edit row = rows.chunk(entry.term, row_size)
    if row[list_column] == 0 {
      @lists.push(PostingList.new())
      @list_fields.push(u32(field))
      row[list_column] = u32(@lists.size)
    }

    entry.list = row[list_column] - 1
    entry.count = row[tally_column] & ~in_earlier_field
    row[records_column] += u32(row[tally_column] < in_earlier_field)
    row[tally_column] = in_earlier_field
    @lists[entry.list].prefetch_for(u32(@is_present.size))
  }

  @fields[field].texts.push(terms, firsts)
  @fields[field].token_count += u32(terms.size)
  size
}

fn Corpus.add_postings(edit self, record: u32, entry_count: Int) {
  row_size = @row_size()
  edit rows = @rows[..]
  edit lists = @lists[..]
  for entry in @scratch.entries[..entry_count] {
    rows[entry.term * row_size + tally_column] = 0
    lists[entry.list].push(
      record,
      entry.count,
      earlier => @fields[@list_fields[entry.list]].texts.length(earlier),
    )
  }
}

pub fn Corpus.remove(edit self, record: u32) {
  require @has(record)

  for field in @fields { field.texts.prefetch_start(record) }
  for field in @fields { field.texts.prefetch_whole(record) }
  (size, row_size) = (@size_of(record), @row_size())
  edit rows = @rows[..]
  for edit field in @fields {
    field.token_count -= field.texts.length(record)
    field.texts.remove(record, (term, first) => { rows[term * row_size + records_column] -= first })
  }

  @is_present[record] = false
  @record_count -= 1
  @live_size -= size
  @removed_size += size
}

// Compacting only then keeps its cost in proportion to what was removed.
pub fn Corpus.is_mostly_removed(self) -> Bool { @removed_size > @live_size }

// Drops what removed records left behind. The others keep their order, and are numbered from 0.
pub fn Corpus.compact(edit self) {
  new_records = renumbering(@is_present)
  new_terms = renumbering(List.filled_by(@vocabulary.size, term => @records_with(u32(term)) > 0))
  @vocabulary.renumber(new_terms)
  for edit field in @fields { field.texts.renumber(new_records, new_terms) }

  var postings = List<Posting>()
  for at, edit list in @lists {
    texts = @fields[@list_fields[at]].texts
    list.renumber(new_records, edit postings, record => texts.length(record))
  }

  new_lists = renumbering(@lists.map(list => list.size > 0))
  @lists.retain(list => list.size > 0)
  @lists.shrink_to_fit()
  for at, field in @list_fields.take() {
    if new_lists[at] is not none { @list_fields.push(field) }
  }

  rows = @rows.take()
  @rows.reserve_exact(@vocabulary.size * @row_size())
  for row in rows.chunks(@row_size()) {
    if row[records_column] == 0 { continue }
    @rows.extend(row[..first_list_column])
    for number in row[first_list_column..] {
      @rows.push(if number > 0 and new_lists[number - 1] is some(new) { new + 1 } else { 0 })
    }
  }

  @is_present = List.filled(@record_count, true)
  @removed_size = 0
  @scratch = Scratch {}
}

// Returns the position that each item will have once those that aren't kept are dropped.
fn renumbering(kept: [Bool]) -> List<u32?> {
  var numbers = List<u32?>(), next: u32 = 0
  for is_kept in kept {
    numbers.push(if is_kept { next } else { none })
    if is_kept { next += 1 }
  }

  numbers
}
