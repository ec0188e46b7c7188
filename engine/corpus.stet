// The inverted index, and the statistics that BM25 needs. Records are numbered in the order that
// they were added, which is also the order among ties.
//
// A record's text is stored at once, but a run of puts gets its postings in batches, which several
// cores can share. Until then its records are recent, and a search reads their texts.
//
// Removing a record corrects the statistics at once, but leaves its postings in place until
// the next compaction.

import ./numbering { renumbering }
import ./postings { PostingList }
import ./shard { Shard, shard_count, shard_of }
import ./texts { Texts }
import ./vocabulary { Lookup, Vocabulary }

// The most that the records' sizes may add up to. As much again may be awaiting compaction, and
// every number, count and position still fits in 32 bits.
pub const max_size = (1 << 31) - 1

// The recent records' sizes add up to no more than this, nor to more than a small share of the
// whole.
const most_recent = 1 << 16
const recent_share = 64

// Less work than this, counted in tokens, isn't worth waking other cores for.
const least_for_cores = 4096

// Scratch space for more tokens than this isn't kept.
const most_scratch = 1 << 16

pub type Corpus {
  pub readonly fields: List<Texts>,
  pub readonly field_totals: List<u32>,  // How many tokens each field has, over all records.
  pub readonly record_count: u32 = 0,
  vocabulary: Vocabulary = Vocabulary.new(),
  shards: List<Shard>,
  is_present: List<Bool> = [],          // By record.
  pub readonly posted_count: Size = 0,  // The records from this one on are recent.
  recent_size: Int = 0,
  live_size: Int = 0,
  removed_size: Int = 0,  // The size of the records that were removed since the last compaction.

  // `add` works in these, since memory that was just used is quicker than any that's new.
  lookups: List<Lookup> = [],
  terms: List<u32> = [],
}

pub fn Corpus.new(field_count: Size) -> Corpus {
  Corpus {
    fields: List.filled(field_count, Texts.new()),
    field_totals: List.filled(field_count, u32(0)),
    shards: List.filled(shard_count, Shard.new(field_count)),
  }
}

pub fn Corpus.recent_count(self) -> Size { @is_present.size - @posted_count }

// A token may have a term though no record has it now.
pub fn Corpus.term(self, token: Str) -> u32? { @vocabulary.find(token) }

// This and `list` leave out the recent records.
pub fn Corpus.records_with(self, term: u32) -> u32 { @shards[shard_of(term)].records_with(term) }

pub fn Corpus.list(self, term: u32, field: Int) -> read PostingList? {
  @shards[shard_of(term)].list(term, field)
}

// A record's size is its tokens plus one, so that an empty record counts too.
fn Corpus.size_of(self, record: u32) -> Int { 1 + @fields.sum(texts => Int(texts.length(record))) }

// Whether a record with these tokens would fit, once the one that it replaces has been removed.
pub fn Corpus.has_room(self, fields: [List<Text>], replaced: u32?, limit: Int) -> Bool {
  var size = @live_size + 1 + fields.sum(tokens => Int(tokens.size))
  if size > limit and replaced is some(record) { size -= @size_of(record) }
  size <= limit
}

// Adds a record, given each field's tokens, and returns its number.
pub fn Corpus.add(edit self, fields: [List<Text>]) -> u32 {
  require fields.size == @fields.size

  @vocabulary.add(fields, edit @lookups, edit @terms)
  var start = 0
  for at, tokens in fields {
    @fields[at].push(@terms[start..start + tokens.size])
    @field_totals[at] += u32(tokens.size)
    start += tokens.size
  }

  if start > most_scratch { (@lookups, @terms) = ([], []) }
  record = u32(@is_present.size)
  @is_present.push(true)
  @record_count += 1
  @live_size += 1 + start
  @recent_size += 1 + start
  if @recent_size > min(@live_size / recent_share, most_recent) { @post_recent() }
  record
}

// Gives the recent records their postings.
pub fn Corpus.post_recent(edit self) {
  if @recent_size == 0 { return }
  (first, end, term_count, fields) =
    (@posted_count, @is_present.size, @vocabulary.size, @fields[..])
  each_on_cores(
    edit @shards,
    @recent_size,
    (number, edit each) => each.add(number, fields, first, end, term_count),
  )
  (@posted_count, @recent_size) = (end, 0)
}

inline fn each_on_cores<T>(edit items: [T], work: Int, job: pure fn(Int, edit T)) {
  if work >= least_for_cores {
    items.parallel_each(job)
  } else {
    for at, edit item in items { job(at, edit item) }
  }
}

pub fn Corpus.remove(edit self, record: u32) {
  for texts in @fields { texts.prefetch_start(record) }
  for texts in @fields { texts.prefetch_whole(record) }
  if not replace(edit @is_present[record], false) { panic("a record is removed only once") }
  @post_recent()

  size = @size_of(record)
  @terms.clear()
  for at, edit texts in @fields {
    @field_totals[at] -= texts.length(record)
    texts.remove(record, edit @terms)
  }

  shard.uncount(edit @shards, @terms)
  if size > most_scratch { @terms = [] }
  @record_count -= 1
  @live_size -= size
  @removed_size += size
}

// Compacting only then keeps its cost in proportion to what was removed.
pub fn Corpus.is_mostly_removed(self) -> Bool { @removed_size > @live_size }

// Drops what removed records left behind. The others keep their order, and are numbered from 0.
pub fn Corpus.compact(edit self) {
  @post_recent()
  new_records = renumbering(@is_present)
  new_terms = renumbering(List.filled_by(@vocabulary.size, term => @records_with(u32(term)) > 0))
  work = @live_size + @removed_size
  @vocabulary.renumber(new_terms)
  each_on_cores(edit @fields, work, (_, edit texts) => texts.renumber(new_records, new_terms))
  (fields, numbers) = (@fields[..], new_records.map(number => number else postings.dropped))
  each_on_cores(edit @shards, work, (_, edit each) => each.renumber_records(numbers, fields))

  var before = replace(edit @shards, List.filled(shard_count, Shard.new(@fields.size)))
  for term, number in new_terms {
    if number is some(new) {
      @shards[shard_of(new)].move_in(edit before[shard_of(u32(term))], u32(term))
    }
  }

  @is_present = List.filled(@record_count, true)
  (@posted_count, @removed_size) = (@record_count, 0)
  (@lookups, @terms) = ([], [])
}
