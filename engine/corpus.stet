// The inverted index, and the statistics that BM25 needs. Records are numbered in the order that
// they were added, which is also the order among ties.
//
// A record's text is stored at once, but a run of puts gets its postings in batches, which several
// cores can share. Until then its records are recent, and a search reads their texts.
//
// Removing a record corrects the statistics at once, but leaves its postings in place until
// the next compaction.

part proofs/corpus

import ./numbering { is_renumbering, kept_before, renumbering }
import ./postings { PostingList, no_record }
import ./shard { Shard, count_holders, is_held, shard_count, shard_of }
import ./texts { Texts, count_term }
import ./vocabulary { Lookup, Vocabulary, start_of }

// The most that the records' sizes may add up to. As much again may be awaiting compaction, and
// every number, count and position still fits in 32 bits.
pub const max_size = (1 << 31) - 1

// The recent records' sizes add up to no more than this, nor to more than a small share of the
// whole.
const most_recent = 1 << 16
const recent_share = 64

// Less work than this, counted in tokens, isn't worth waking other cores for.
const least_for_cores = 4096

// Scratch space for more tokens than this isn't kept.
const most_scratch = 1 << 16

// Counts the things that take memory. A record takes some in every field, and so does a term.
data Stock { records: Int, tokens: Int, terms: Int, long_bytes: Int }

// This is rough, since it only decides when to compact. A token counts for its text and not for a
// posting, or a record of repeated words would seem larger than it is, and excuse more waste.
fn Stock.bytes(self, field_count: Size) -> Int {
  @records * (32 + 6 * field_count) + @tokens * 3 + @terms * (100 + 4 * field_count) + @long_bytes
}

pub type Corpus {
  pub readonly fields: List<Texts>,
  pub readonly field_totals: List<u32>,  // How many tokens each field has, over all records.
  pub readonly record_count: u32 = 0,
  vocabulary: Vocabulary = Vocabulary.new(),
  shards: List<Shard>,
  pub readonly is_present: List<Bool> = [],  // By record.
  pub readonly posted_count: Size = 0,       // The records from this one on are recent.
  recent_size: Int = 0,
  pub readonly live_size: Int = 0,
  // The size of the records that were removed since the last compaction.
  pub readonly removed_size: Int = 0,
  removed_bytes: Int = 0,  // About how much memory those left unused.

  // `add` works in these, since memory that was just used is quicker than any that's new.
  lookups: List<Lookup> = [],
  terms: List<u32> = [],
}
  // Every field has every record, and no recent record has been removed.
  claim @is_present.size <= no_record and every texts in @fields { texts.agrees_with(@is_present) }
  claim @posted_count <= @is_present.size <= @posted_count + @recent_size
  claim every record in @posted_count..@is_present.size { @is_present[record] }

  // No two tokens have the same term.
  claim @vocabulary.is_valid()

  // The statistics are those of the records that are present, and of no others.
  claim @record_count == @is_present.count(is_there => is_there)
  claim @field_totals.size == @fields.size
    and every field, total in @field_totals { total == @fields[field].total() }
  claim @live_size == @record_count + @fields.sum(texts => texts.total())

  // All that's stored is counted, as live or as removed.
  claim @removed_size >= 0 and @live_size + @removed_size == @stored_size()

  // Each list has just the postings that the texts call for, and its peaks cover them. Each term's
  // count of records is right too.
  claim @shards.size == shard_count
    and every number, each in @shards { each.is_right(number, @fields, @posted_count) }

// How many records and tokens are stored, including those that await compaction.
pub spec fn Corpus.stored_size(self) -> Int {
  @is_present.size + @fields.sum(texts => texts.stored_tokens())
}

// A record's size is its tokens plus one, so that an empty record counts too.
pub spec fn Corpus.record_size(self, record: Int) -> Int {
  1 + @fields.sum(texts => Int(texts.live_length(record)))
}

// Whether a record is present, with just these tokens in its fields.
pub spec fn Corpus.holds(self, record: Int, content: [List<Text>]) -> Bool {
  0 <= record < @is_present.size
    and @is_present[record]
    and content.size == @fields.size
    and every field, tokens in content { @vocabulary.spells(@fields[field].text(record), tokens) }
}

// The number that compaction would give a record.
pub spec fn Corpus.rank_of(self, record: Int) -> Int {
  @is_present[..record.clamp(0, @is_present.size)].count(is_there => is_there)
}

// So `holds` says all that there is to say about a record's text.
pub proof fn holds_one_content(corpus: Corpus, record: Int, a: [List<Text>], b: [List<Text>]) {
  require corpus.holds(record, a), corpus.holds(record, b)
  claim a == b and corpus.record_size(record) == 1 + a.sum(tokens => Int(tokens.size))

  prove every field in 0..a.size {
    every at in 0..a[field].size { a[field][at] == b[field][at] }
  } by {
    vocabulary.no_term_is_shared(corpus.vocabulary, a[field][at], b[field][at])
  }
}

pub proof fn terms_differ(corpus: Corpus, a: Text, b: Text) {
  require corpus.term(a) is not none
  claim (corpus.term(a) == corpus.term(b)) == (a == b)

  vocabulary.no_term_is_shared(corpus.vocabulary, a, b)
}

pub proof fn term_is_under(corpus: Corpus, token: Text, term: u32, prefix: Text) {
  require corpus.term(token) == term
  claim corpus.terms_under(prefix).has(term) == token.starts_with(prefix)

  vocabulary.term_is_under(corpus.vocabulary, token, term, prefix)
}

pub fn Corpus.new(field_count: Size) -> Corpus {
  claim result.fields.size == field_count
    and result.is_present.is_empty()
    and result.removed_size == 0
    and result.live_size == 0

  proof new_shard_is_right(List.filled(field_count, Texts.new()))
  Corpus {
    fields: List.filled(field_count, Texts.new()),
    field_totals: List.filled(field_count, u32(0)),
    shards: List.filled(shard_count, Shard.new(field_count)),
  }
}

pub fn Corpus.recent_count(self) -> Size { @is_present.size - @posted_count }

// A token may have a term though no record has it now.
pub fn Corpus.term(self, token: Str) -> u32? { @vocabulary.find(token) }

// The terms of the tokens that start with a prefix, in order. They too may be in no record now.
pub spec fn Corpus.terms_under(self, prefix: Str) -> [u32] { @vocabulary.terms_under(prefix) }

pub fn Corpus.find_under(self, prefix: Str) -> List<u32> {
  claim result == @terms_under(prefix)

  @vocabulary.find_under(prefix)
}

pub fn Corpus.tokens_of(self, terms: [u32]) -> List<Text> {
  claim result.size == terms.size and every at, term in terms {
    every token: Text { @term(token) != term or token == result[at] }
  }

  @vocabulary.tokens_of(terms)
}

// A record's terms, one field after another.
internal fn Corpus.terms_of(self, record: u32) -> List<u32> {
  proved require record < @is_present.size
  claim result == @terms_before(record, @fields.size)

  var terms = List<u32>()
  for field, texts in @fields {
    invariant terms == @terms_before(record, field)

    texts.push_terms_where(record, _ => true, edit terms)
  }

  terms
}

// The same for its first few fields.
pub spec fn Corpus.terms_before(self, record: Int, end: Int) -> [u32] {
  require 0 <= record < @is_present.size, 0 <= end <= @fields.size
  decreases end
  claim every term: u32 {
    result.has(term) == any field in 0..end { @fields[field].frequency(record, term) > 0 }
  }

  if end == 0 {
    []
  } else {
    @terms_before(record, end - 1) + @fields[end - 1].text(record)
  }
}

// How many records have a term, given how many of the recent ones do. A search counts those for one
// term at a time, in recent.stet, and a suggestion for all terms at once, in holders.stet.
internal fn Corpus.holders(self, term: u32, recent_holders: Int) -> Int {
  proved require recent_holders == count_holders(@fields, term, @posted_count, @is_present.size)
  claim result == count_holders(@fields, term, 0, @is_present.size)

  // No record is both posted and recent, so the two counts add up.
  proof shard.holders_join(@fields, term, @posted_count, @is_present.size)
  @posted_holders(term) + recent_holders
}

// How many of the records that have their postings have a term.
fn Corpus.posted_holders(self, term: u32) -> u32 {
  claim result == count_holders(@fields, term, 0, @posted_count)

  @shards[shard_of(term)].holders(term)
}

// This leaves out the recent records.
pub fn Corpus.list(self, term: u32, field: Int) -> read PostingList? {
  claim if 0 <= field < @fields.size {
    (result else PostingList.new()).is_list_for(@fields[field], term, @posted_count)
  }

  @shards[shard_of(term)].list(term, field)
}

// For a loop that has these terms' lists still to read. Each takes three reads from memory to
// reach, which for a short list is most of the time.
pub inline fn Corpus.prefetch_lists(self, terms: [u32], field: Int) {
  if terms.get(24) is some(term) { @shards[shard_of(term)].prefetch(term) }
  if terms.get(16) is some(term) { @shards[shard_of(term)].prefetch_list(term, field) }
  if terms.get(8) is some(term) and @list(term, field) is some(list) { list.prefetch_start() }
}

fn Corpus.size_of(self, record: u32) -> Int {
  claim result == @record_size(record)

  1 + @fields.sum(texts => Int(texts.length(record)))
}

// Whether a record with these tokens would fit, once the one that it replaces has been removed.
pub fn Corpus.has_room(self, fields: [List<Text>], replaced: u32?, limit: Int) -> Bool {
  spec freed = if replaced is some(record) { @record_size(record) } else { 0 }
  claim result == (@live_size - freed + 1 + fields.sum(tokens => Int(tokens.size)) <= limit)

  var size = @live_size + 1 + fields.sum(tokens => Int(tokens.size))
  if size > limit and replaced is some(record) { size -= @size_of(record) }
  size <= limit
}

// Adds a record, given each field's tokens, and returns its number.
pub fn Corpus.add(edit self, fields: [List<Text>]) -> u32 {
  require fields.size == @fields.size
  claim result == old @is_present.size and @is_present == old @is_present + [true]
  claim @fields.size == old @fields.size and @removed_size == old @removed_size
  claim @live_size == old @live_size + 1 + fields.sum(tokens => Int(tokens.size))
  claim @holds(result, fields)
  claim every record: u32 {
    every content: List<List<Text>> {
      if (old self).holds(record, content) { @holds(record, content) }
    }
  }

  record = u32(@is_present.size)
  @vocabulary.add(fields, edit @lookups, edit @terms)
  var start = 0
  for at, tokens in fields {
    invariant start == fields[..at].sum(each => Int(each.size)) and start == start_of(fields, at)
    invariant every field in 0..at {
      record < @fields[field].record_count()
        and @vocabulary.spells(@fields[field].text(record), fields[field])
    }

    invariant @fields.size == fields.size == @field_totals.size
    invariant @fields.sum(texts => texts.total())
      == (old @fields).sum(texts => texts.total()) + start
    invariant @fields.sum(texts => texts.stored_tokens())
      == (old @fields).sum(texts => texts.stored_tokens()) + start
    invariant every field, total in @field_totals { total == @fields[field].total() }
    invariant every field in at..fields.size { identical(@fields[field], (old @fields)[field]) }
    invariant every field in 0..at {
      @fields[field].has_kept((old @fields)[field])
        and @fields[field].agrees_with(@is_present + [true])
    }

    @fields[at].push(@terms[start..start + tokens.size])
    @field_totals[at] += u32(tokens.size)
    start += tokens.size
  }

  proof shards_stay_right(@shards, old @fields, @fields, @posted_count)
  if start > most_scratch { (@lookups, @terms) = ([], []) }
  @is_present.push(true)
  @record_count += 1
  @live_size += 1 + start
  @recent_size += 1 + start
  if @recent_size > min(@live_size / recent_share, most_recent) { @post_recent() }
  record
}

// Gives the recent records their postings.
pub fn Corpus.post_recent(edit self) {
  claim identical(self, Corpus {
    ..old self,
    shards: @shards,
    posted_count: @is_present.size,
    recent_size: 0,
  })

  if @recent_size == 0 { return }
  (first, end, vocabulary_size, fields) =
    (@posted_count, @is_present.size, @vocabulary.size, @fields[..])
  each_on_cores(
    edit @shards,
    @recent_size,
    (number, edit each) => each.add(number, fields, first, end, vocabulary_size),
  )
  (@posted_count, @recent_size) = (end, 0)
}

inline fn each_on_cores<T>(edit items: [T], work: Int, job: pure fn(Int, edit T)) {
  if work >= least_for_cores {
    items.parallel_each(job)
  } else {
    for at, edit item in items { job(at, edit item) }
  }
}

pub fn Corpus.remove(edit self, record: u32) {
  claim record < @is_present.size and @is_present == (old @is_present).with_item_at(record, false)
  claim @fields.size == old @fields.size and @stored_size() == (old self).stored_size()
  claim @live_size == old @live_size - (old self).record_size(record)
  claim every other: u32 {
    every content: List<List<Text>> {
      if other != record and (old self).holds(other, content) { @holds(other, content) }
    }
  }

  for texts in @fields { texts.prefetch_start(record) }
  for texts in @fields { texts.prefetch_whole(record) }
  @post_recent()
  size = @size_of(record)
  spec before = self

  if not replace(edit @is_present[record], false) { panic("a record is removed only once") }
  @terms.clear()
  for at in 0..@fields.size {
    invariant @fields.size == before.fields.size == @field_totals.size
    invariant @fields.sum(texts => texts.total())
      == before.fields.sum(texts => texts.total())
        - before.fields[..at].sum(texts => Int(texts.live_length(record)))
    invariant @fields.sum(texts => texts.stored_tokens())
      == before.fields.sum(texts => texts.stored_tokens())
    invariant every field, total in @field_totals { total == @fields[field].total() }
    invariant every field in at..@fields.size { identical(@fields[field], before.fields[field]) }
    invariant every field in 0..at {
      @fields[field].has_kept(before.fields[field]) and @fields[field].agrees_with(@is_present)
    }

    invariant every term: Int {
      (count_term(@terms, term) > 0)
        == any field in 0..at { before.fields[field].frequency(record, term) > 0 }
    }

    @field_totals[at] -= @fields[at].length(record)
    spec terms = @terms
    @fields[at].remove(record, edit @terms)
    proof counts_join(terms, before.fields[at].text(record))
  }

  shard.uncount(edit @shards, @terms)
  proof removal_is_right(before, @shards, @fields, @terms, record)
  @removed_bytes += left_behind(@terms, @shards, @vocabulary).bytes(@fields.size)
  if size > most_scratch { @terms = [] }
  @record_count -= 1
  @live_size -= size
  @removed_size += size
}

// What compaction would free of a record that had these terms, and has just been removed. A term
// that a later record takes up again stays counted, which only brings compaction forward.
fn left_behind(terms: [u32], shards: [Shard], vocabulary: Vocabulary) -> Stock {
  var unused = terms.filter(term => shards[shard_of(term)].holders(term) == 0)
  unused.sort()
  unused.dedup()
  long_bytes = unused.sum(term => Int(vocabulary.long_bytes_of(term)))
  Stock { records: 1, tokens: terms.size, terms: unused.size, long_bytes }
}

// Compacting only then keeps its cost in proportion to what was removed. Counting tokens keeps the
// numbers within 32 bits, but a few tokens can take any amount of memory, so bytes count too.
pub fn Corpus.is_mostly_removed(self) -> Bool {
  stored = Stock {
    records: @is_present.size,
    tokens: @live_size + @removed_size - @is_present.size,
    terms: @vocabulary.size,
    long_bytes: @vocabulary.long_bytes,
  }

  @removed_size > @live_size or 2 * @removed_bytes > stored.bytes(@fields.size)
}

// Whether this has the records that are present in `before`, in order, and stores nothing else.
pub spec fn Corpus.is_compaction_of(self, before: Corpus) -> Bool {
  @is_present.size == before.record_count
    and (every is_there in @is_present { is_there })
    and @stored_size() == @live_size == before.live_size
    and @fields.size == before.fields.size
    and (every j in 0..before.is_present.size {
      every i in 0..j {
        not before.is_present[i] or before.rank_of(i) < before.rank_of(j)
      }
    })
    and every record: u32 {
      every content: List<List<Text>> {
        if before.holds(record, content) { @holds(before.rank_of(record), content) }
      }
    }
}

// Drops what removed records left behind. The others keep their order, and are numbered from 0.
pub fn Corpus.compact(edit self) {
  claim @is_compaction_of(old self)

  @post_recent()
  spec before = self
  new_records = renumbering(@is_present)
  new_terms = renumbering(List.filled_by(@vocabulary.size, term => @posted_holders(u32(term)) > 0))
  work = @live_size + @removed_size
  @vocabulary.renumber(new_terms)
  each_on_cores(edit @fields, work, (_, edit texts) => texts.renumber(new_records, new_terms))
  proof texts_are_compact(before, @fields, new_records, new_terms)

  (fields, numbers) = (@fields[..], new_records.map(number => number else postings.dropped))
  proof numbering.numbers_rise(new_records)
  prove postings.keeps_order(numbers, @record_count)
  each_on_cores(edit @shards, work, (_, edit each) => each.renumber_records(numbers, fields))
  spec renumbered = @shards
  @shards = regrouped(@shards.take(), new_terms, @fields.size)
  proof compaction_is_right(before, renumbered, @shards, @fields, new_records, numbers, new_terms)

  @is_present = List.filled(@record_count, true)
  (@posted_count, @removed_size, @removed_bytes) = (@record_count, 0, 0)
  (@lookups, @terms) = ([], [])
  proof contents_stay(before, self, new_records, new_terms)
}

// Moves each term that's kept to the shard and the row that its new number calls for.
fn regrouped(take shards: List<Shard>, new_terms: [u32?], field_count: Size) -> List<Shard> {
  proved require shards.size == shard_count
    and every each in shards { each.field_count() == field_count }
  proved require is_renumbering(new_terms)
  claim is_regrouped(shards, result, new_terms, new_terms.size, field_count)

  var before = shards, after = List.filled(shard_count, Shard.new(field_count))
  for term, number in new_terms {
    invariant is_regrouped(old shards, after, new_terms, term, field_count)
    invariant has_rows_from(old shards, before, term, field_count)

    new = number else continue
    spec (earlier, source) = (after, before)
    after[shard_of(new)].move_in(edit before[shard_of(u32(term))], u32(term))
    proof term_moved(old shards, source, before, earlier, after, new_terms, term, field_count)
  }

  after
}
