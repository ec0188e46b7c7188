// The postings of one share of the terms. Shards have nothing in common, so each can be brought up
// to date on a core of its own.

import ./postings { Posting, PostingList }
import ./texts { Texts }

// A term's low bits choose its shard, and the rest choose its row there.
pub const shard_bits = 2
pub const shard_count = 1 << shard_bits

// A row has these numbers, so that a put finds them all in one read from memory:
// - How many records have the term.
// - A mark, which is the shard's clock when the term was last added or removed.
// - For each field, 1 more than the position of the term's list, or 0 if it has none there.
const records_column = 0
const mark_column = 1
const first_list_column = 2

pub type Shard {
  row_size: Size,
  rows: List<u32> = [],
  lists: List<PostingList> = [],
  clock: u32 = 0,  // It ticks for each posting that's added, and for each record that's removed.
}

pub fn Shard.new(field_count: Size) -> Shard { Shard { row_size: first_list_column + field_count } }

pub inline fn shard_of(term: u32) -> Int { term % shard_count }

inline fn Shard.row_start(self, term: u32) -> Int { (term >> shard_bits) * @row_size }

// Returns 0 for a term that's newer than any that it has been given.
pub fn Shard.records_with(self, term: u32) -> u32 {
  @rows.get(@row_start(term) + records_column) else 0
}

pub fn Shard.list(self, term: u32, field: Int) -> read PostingList? {
  @lists.get(Int(try @rows.get(@row_start(term) + first_list_column + field)) - 1)
}

// Winds the clock and the marks back to 0 if the clock hasn't this many ticks left.
fn Shard.make_time(edit self, ticks: Size) {
  if @clock + ticks <= u32.max_value() { return }
  for start in 0..@rows.size by @row_size { @rows[start + mark_column] = 0 }
  @clock = 0
}

// A posting that's about to be added.
type Entry { list: u32 = 0, field: u32 = 0, record: u32 = 0, count: u32 = 0 }

// How many steps ahead a loop asks for the memory that it will need.
const lead = 24

// Adds the postings of the records from `first` to just before `end`, for this shard's terms.
pub simd fn Shard.add(
  edit self,
  number: Int,
  fields: [Texts],
  first: Int,
  end: Int,
  term_count: Size,
) {
  @rows.grow_to(term_count.ceil_div(shard_count) * @row_size, 0)
  var terms = List<u32>(), ends = List<Size>()
  terms.reserve(fields.sum(texts => texts.size_from(u32(first))) / (shard_count - 1))
  for record in first..end {
    for texts in fields {
      texts.each_term_where(
        u32(record),
        low => low % shard_count == number,
        term => terms.push(term),
      )
      ends.push(terms.size)
    }
  }

  entries = @tally(terms, ends, first, end)
  edit lists = @lists[..]
  for entry in entries.first_items(lead) { lists[entry.list].prefetch_for(entry.record) }
  for at, entry in entries {
    if at + 2 * lead < entries.size { lists.prefetch(entries[at + 2 * lead].list) }
    if at + lead < entries.size {
      lists[entries[at + lead].list].prefetch_for(entries[at + lead].record)
    }

    lists[entry.list].push(entry.record, entry.count, record => fields[entry.field].length(record))
  }
}

// Returns an entry for each different term in each field of each record, and counts the records.
// `ends` says where each field stops in `terms`.
//
// Each entry has a tick of its own. So a term's mark gives its last entry, and tells whether that's
// in the same field, or at least in the same record.
inline fn Shard.tally(edit self, terms: [u32], ends: [Size], first: Int, end: Int) -> List<Entry> {
  @make_time(terms.size)
  var entries = List.filled(terms.size, Entry {}), clock = Int(@clock), start = 0
  (row_size, first_tick) = (@row_size, clock + 1)
  edit rows = @rows[..]
  for term in terms.first_items(lead) { rows.prefetch((term >> shard_bits) * row_size) }
  for record in u32(first)..u32(end) {
    before_record = clock
    for field, stop in ends.chunk(record - first, row_size - first_list_column) {
      before_field = clock
      for at in start..stop {
        if at + lead < terms.size { rows.prefetch((terms[at + lead] >> shard_bits) * row_size) }
        edit row = rows.chunk(terms[at] >> shard_bits, row_size)
        if row[first_list_column + field] == 0 {
          @lists.push(PostingList.new())
          row[first_list_column + field] = u32(@lists.size)
        }

        // Whether a term is new can't be predicted, so no branch asks.
        (mark, list) = (Int(row[mark_column]), row[first_list_column + field] - 1)
        is_new = Int(mark <= before_field)
        clock += is_new
        tick = max(mark, clock * is_new)
        row[records_column] += u32(mark <= before_record)
        row[mark_column] = u32(tick)
        edit entry = entries[tick - first_tick]
        entry = Entry { list, field: u32(field), record, count: entry.count + 1 }
        if tick - first_tick < 2 * lead { @lists.prefetch(list) }
      }

      start = stop
    }
  }

  entries.truncate(clock + 1 - first_tick)
  @clock = u32(clock)
  entries
}

inline fn Shard.prefetch(self, term: u32) { @rows.prefetch(@row_start(term)) }

// Takes a record that has these terms out of their counts. A term may be given more than once.
pub fn uncount(edit shards: [Shard], terms: [u32]) {
  require shards.size == shard_count

  for edit each in shards {
    each.make_time(1)
    each.clock += 1
  }

  for term in terms { shards[shard_of(term)].prefetch(term) }
  for term in terms {
    edit shard = shards[shard_of(term)]
    start = shard.row_start(term)
    edit row = shard.rows[start..start + first_list_column]
    row[records_column] -= u32(row[mark_column] != shard.clock)
    row[mark_column] = shard.clock
  }
}

// Keeps the postings of the records that have a new number. The texts already have those numbers.
pub fn Shard.renumber_records(edit self, numbers: [u32], fields: [Texts]) {
  var scratch = List<Posting>()
  for row in @rows.chunks(@row_size) {
    for field, number in row[first_list_column..] {
      if number == 0 { continue }
      @lists.prefetch(Int(number) + 16)
      if @lists.get(Int(number) + 4) is some(later) { later.prefetch_start() }
      @lists[number - 1].renumber(numbers, edit scratch, record => fields[field].length(record))
    }
  }
}

// Gives this shard its next term, which was `term` in the other shard. Empty lists are left behind.
pub fn Shard.move_in(edit self, edit other: Shard, term: u32) {
  row = other.rows.chunk(term >> shard_bits, @row_size)
  @rows.push(row[records_column])
  @rows.push(0)
  for number in row[first_list_column..] {
    is_kept = number > 0 and other.lists[number - 1].size > 0
    if is_kept {
      @lists.push(replace(edit other.lists[number - 1], PostingList.new()))
    }

    @rows.push(if is_kept { u32(@lists.size) } else { 0 })
  }
}
