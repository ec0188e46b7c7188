// The inverted index, and the statistics that BM25 needs. Records are numbered in the order that
// they were added, which is also the order among ties.
//
// Removing a record corrects the statistics at once, but leaves its postings in place until
// the next compaction.

import ./postings { Posting, PostingList }
import ./texts { Texts }
import ./vocabulary { Vocabulary }

// The most that the records' sizes may add up to. As much again may be awaiting compaction, and
// every number, count and position still fits in 32 bits.
pub const max_size = (1 << 31) - 1

const no_list: u32 = 0xffff_ffff

// A term has a list only in the fields that it has occurred in.
pub type Field {
  pub readonly texts: Texts = Texts.new(),
  pub readonly token_count: u32 = 0,  // Over all records.
  lists: List<PostingList> = [],
  list_numbers: List<u32> = [],  // By term. It may stop short of the newest ones.
}

pub fn Field.list(self, term: u32) -> read PostingList? { @lists.get(try @list_numbers.get(term)) }

pub type Corpus {
  pub readonly fields: List<Field>,
  pub readonly record_count: u32 = 0,
  pub readonly record_counts: List<u32> = [],  // How many records have each term.
  vocabulary: Vocabulary = Vocabulary.new(),
  tallies: List<u32> = [],      // By term. They're all 0, except while a record is being added.
  is_present: List<Bool> = [],  // By record.
  live_size: Int = 0,
  removed_size: Int = 0,  // The size of the records that were removed since the last compaction.
}

// A tally counts a term in the field that's being added, and has this bit if an earlier field of
// the record had it.
const in_earlier_field: u32 = 1 << 31

pub fn Corpus.new(field_count: Size) -> Corpus {
  Corpus { fields: List.filled(field_count, Field {}) }
}

pub fn Corpus.has(self, record: u32) -> Bool { @is_present[record] }

// The number that the next record will get.
pub fn Corpus.next_record(self) -> Int { @is_present.size }

// Returns none if no record has the token now.
pub fn Corpus.term(self, token: Str) -> u32? {
  term = try @vocabulary.find(token)
  if @record_counts[term] > 0 { term } else { none }
}

// A record's size is its tokens plus one, so that an empty record counts too.
fn Corpus.size_of(self, record: u32) -> Int {
  1 + @fields.sum(field => Int(field.texts.length(record)))
}

// Whether a record with these tokens would fit, once the one that it replaces has been removed.
pub fn Corpus.has_room(self, fields: [List<Text>], replaced: u32?, limit: Int) -> Bool {
  var size = @live_size + 1 + fields.sum(tokens => Int(tokens.size))
  if replaced is some(record) { size -= @size_of(record) }
  size <= limit
}

// Adds a record, given each field's tokens, and returns its number.
pub fn Corpus.add(edit self, fields: [List<Text>]) -> u32 {
  require fields.size == @fields.size

  record = u32(@is_present.size)
  var tallied = List<u32>()
  for at, tokens in fields {
    terms = @vocabulary.add(tokens)
    @record_counts.grow_to(@vocabulary.size, 0)
    @tallies.grow_to(@vocabulary.size, 0)
    (different, firsts) = tally(terms, edit @tallies, edit @record_counts)
    @fields[at].add(record, terms, firsts, different, edit @tallies)
    tallied.extend(different)
  }

  for term in tallied { @tallies[term] = 0 }
  @is_present.push(true)
  @live_size += @size_of(record)
  @record_count += 1
  record
}

// Counts a field's terms. Returns each of them once, and a 1 for each place where a term is new to
// the record. Whether it's new can't be predicted, so no branch asks.
fn tally(terms: [u32], edit tallies: [u32], edit record_counts: [u32]) -> (List<u32>, List<u8>) {
  var different = List.filled(terms.size, u32(0)), firsts = List.filled(terms.size, u8(0))
  var size = 0
  for at, term in terms {
    before = tallies[term]
    tallies[term] = before + 1
    record_counts[term] += u32(before == 0)
    firsts[at] = u8(before == 0)
    different[size] = term
    size += Int(before & ~in_earlier_field == 0)
  }

  different.truncate(size)
  (different, firsts)
}

fn Field.add(
  edit self,
  record: u32,
  terms: [u32],
  firsts: [u8],
  different: [u32],
  edit tallies: [u32],
) {
  @texts.push(terms, firsts)
  @token_count += u32(terms.size)
  for term in different {
    if term >= @list_numbers.size { @list_numbers.grow_to(Int(term) + 1, no_list) }
    if @list_numbers[term] == no_list {
      @list_numbers[term] = u32(@lists.size)
      @lists.push(PostingList.new())
    }

    @lists.prefetch(@list_numbers[term])
  }

  for term in different { @lists[@list_numbers[term]].prefetch_for(record) }
  for term in different {
    count = tallies[term] & ~in_earlier_field
    @lists[@list_numbers[term]].push(record, count, earlier => @texts.length(earlier))
    tallies[term] = in_earlier_field
  }
}

pub fn Corpus.remove(edit self, record: u32) {
  require @has(record)

  size = @size_of(record)
  for edit field in @fields {
    field.token_count -= field.texts.length(record)
    field.texts.remove(record, edit @record_counts)
  }

  @is_present[record] = false
  @record_count -= 1
  @live_size -= size
  @removed_size += size
}

// Compacting only then keeps its cost in proportion to what was removed.
pub fn Corpus.is_mostly_removed(self) -> Bool { @removed_size > @live_size }

// Drops what removed records left behind. The others keep their order, and are numbered from 0.
pub fn Corpus.compact(edit self) {
  new_records = renumbering(@is_present)
  new_terms = renumbering(@record_counts.map(count => count > 0))
  @vocabulary.renumber(new_terms)
  for edit field in @fields { field.renumber(new_records, new_terms) }

  @record_counts.retain(count => count > 0)
  @record_counts.shrink_to_fit()
  @tallies = List.filled(@record_counts.size, u32(0))
  @is_present = List.filled(@record_count, true)
  @removed_size = 0
}

fn Field.renumber(edit self, new_records: [u32?], new_terms: [u32?]) {
  @texts.renumber(new_records, new_terms)
  var scratch = List<Posting>()
  for edit list in @lists {
    list.renumber(new_records, edit scratch, record => @texts.length(record))
  }

  new_lists = renumbering(@lists.map(list => list.size > 0))
  @lists.retain(list => list.size > 0)
  @lists.shrink_to_fit()
  for term, number in @list_numbers.take() {
    if new_terms[term] is none { continue }
    @list_numbers.push(if number == no_list { no_list } else { new_lists[number] else no_list })
  }
}

// Returns the position that each item will have once those that aren't kept are dropped.
fn renumbering(kept: [Bool]) -> List<u32?> {
  var numbers = List<u32?>(), next: u32 = 0
  for is_kept in kept {
    numbers.push(if is_kept { next } else { none })
    if is_kept { next += 1 }
  }

  numbers
}
