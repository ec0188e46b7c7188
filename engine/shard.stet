// The postings of one share of the terms. Shards have nothing in common, so each can be brought up
// to date on a core of its own.

part proofs/shard

import ./postings { Posting, PostingList, keeps_order, no_record }
import ./texts { Texts, count_term }

// A term's low bits choose its shard, and the rest choose its row there.
pub const shard_bits = 2
pub const shard_count = 1 << shard_bits

// A row has these numbers, so that a put finds them all in one read from memory:
// - How many records have the term.
// - A mark, which is the shard's clock when the term was last added or removed.
// - For each field, 1 more than the position of the term's list, or 0 if it has none there.
const holders_column = 0
const mark_column = 1
const first_list_column = 2

pub type Shard {
  row_size: Size,
  rows: List<u32> = [],
  lists: List<PostingList> = [],
  clock: u32 = 0,  // It ticks for each posting that's added, and for each record that's removed.
}
  claim @row_size >= first_list_column and @rows.size == @row_count() * @row_size
  claim is_table(@rows, @row_size, @lists.size, @clock)

pub spec fn Shard.field_count(self) -> Int { @row_size - first_list_column }

pub spec fn Shard.row_count(self) -> Int { @rows.size / max(@row_size, 1) }

// What the shard has for a row's term. A row that isn't there has no records and empty lists.
pub spec fn Shard.holders_at(self, row: Int) -> Int { cell(@rows, @row_size, row, holders_column) }

pub spec fn Shard.list_at(self, row: Int, field: Int) -> PostingList {
  list_in(@lists, cell(@rows, @row_size, row, first_list_column + field))
}

// Whether each of the lists of the shard with this number is right for the records before `end`.
pub spec fn Shard.has_lists_for(self, number: Int, fields: [Texts], end: Int) -> Bool {
  @field_count() == fields.size and every row: u32 {
    every field in 0..fields.size {
      @list_at(row, field).is_list_for(fields[field], shard_count * row + number, end)
    }
  }
}

// Whether its counts of records are right as well.
pub spec fn Shard.is_right(self, number: Int, fields: [Texts], end: Int) -> Bool {
  @has_lists_for(number, fields, end) and every row: u32 {
    @holders_at(row) == count_holders(fields, shard_count * row + number, 0, end)
  }
}

// How many of a range of records have a term in any field.
pub spec fn count_holders(fields: [Texts], term: Int, from: Int, to: Int) -> Int {
  decreases to - from

  if to <= from {
    0
  } else {
    count_holders(fields, term, from, to - 1) + Int(is_held(fields, to - 1, term))
  }
}

// Whether a record has a term, and hasn't been removed.
pub spec fn is_held(fields: [Texts], record: Int, term: Int) -> Bool {
  any texts in fields {
    texts.live_length(record) > 0 and texts.frequency(record, term) > 0
  }
}

pub fn Shard.new(field_count: Size) -> Shard {
  claim result.field_count() == field_count and result.row_count() == 0
  claim every row: u32 { result.holders_at(row) == 0 }
  claim every row: u32 {
    every field in 0..field_count { identical(result.list_at(row, field), PostingList.new()) }
  }

  Shard { row_size: first_list_column + field_count }
}

pub inline fn shard_of(term: u32) -> Int { term % shard_count }

inline fn Shard.row_start(self, term: u32) -> Int { (term >> shard_bits) * @row_size }

// How many of the records that it has been given have a term, which may be one that it hasn't seen.
pub fn Shard.holders(self, term: u32) -> u32 {
  claim result == @holders_at(term / shard_count)

  @rows.get(@row_start(term) + holders_column) else 0
}

pub fn Shard.list(self, term: u32, field: Int) -> read PostingList? {
  claim if 0 <= field < @field_count() {
    identical(result else PostingList.new(), @list_at(term / shard_count, field))
  }

  @lists.get(Int(try @rows.get(@row_start(term) + first_list_column + field)) - 1)
}

pub inline fn Shard.prefetch_list(self, term: u32, field: Int) {
  @lists.prefetch(Int(@rows.get(@row_start(term) + first_list_column + field) else 0) - 1)
}

// Winds the clock and the marks back to 0 if the clock hasn't this many ticks left.
fn Shard.make_time(edit self, ticks: Size) {
  claim @is_like(old self) and every row: u32 { @holders_at(row) == (old self).holders_at(row) }

  if @clock + ticks <= u32.max_value() { return }
  for row in 0..@rows.size / @row_size {
    invariant every each: u32 {
      every column in 0..@row_size {
        cell(@rows, @row_size, each, column)
          == if each < row and column == mark_column {
            0
          } else {
            cell(old @rows, @row_size, each, column)
          }
      }
    }

    spec before = @rows
    @rows[row * @row_size + mark_column] = 0
    proof row_edited(before, @rows, @row_size, row)
  }

  @clock = 0
}

// A posting that's about to be added.
type Entry { list: u32 = 0, field: u32 = 0, record: u32 = 0, count: u32 = 0 }

// How many steps ahead a loop asks for the memory that it will need.
const lead = 24

// Adds the postings of the records from `first` to just before `end`, for this shard's terms.
internal simd fn Shard.add(
  edit self,
  number: Int,
  fields: [Texts],
  first: Int,
  end: Int,
  vocabulary_size: Size,
) {
  proved require 0 <= number < shard_count and 0 <= first <= end <= no_record
  proved require @is_right(number, fields, first) and are_present(fields, first, end)
  claim @is_right(number, fields, end)

  @rows.grow_to(vocabulary_size.ceil_div(shard_count) * @row_size, 0)
  proof rows_grown(old @rows, @rows, @row_size, vocabulary_size.ceil_div(shard_count))
  (terms, ends) = gather(number, fields, first, end)
  entries = @tally(terms, ends, first, end, number, fields)
  @post(entries, fields, number, first, end)
}

// Whether the fields have a range of records, none of which has been removed.
pub spec fn are_present(fields: [Texts], first: Int, end: Int) -> Bool {
  0 <= first and every texts in fields {
    end <= texts.record_count()
      and every record in first..end { texts.live_length(record) == texts.text(record).size }
  }
}

// Returns one shard's terms in each field of each record, and where each of those runs stops.
inline fn gather(number: Int, fields: [Texts], first: Int, end: Int) -> (List<u32>, List<Size>) {
  proved require 0 <= number < shard_count and 0 <= first <= end
  claim are_runs(result.0, result.1, number, fields, first, end)

  var terms = List<u32>(), ends = List<Size>()
  terms.reserve(fields.sum(texts => texts.size_from(u32(first))) / (shard_count - 1))
  for record in first..end {
    invariant ends.size == run_index(fields.size, first, record, 0)
      and run_start(ends, ends.size) == terms.size
    invariant are_runs(terms, ends, number, fields, first, record)

    for field, texts in fields {
      invariant ends.size == run_index(fields.size, first, record, field)
        and run_start(ends, ends.size) == terms.size
      invariant are_runs(terms, ends, number, fields, first, record)
      invariant every earlier in 0..field {
        is_run(
          terms,
          ends,
          run_index(fields.size, first, record, earlier),
          number,
          fields[earlier],
          record,
        )
      }

      spec (terms_before, ends_before) = (terms, ends)
      texts.push_terms_where(u32(record), low => low % shard_count == number, edit terms)
      ends.push(terms.size)
      proof share_counts(texts.text(record), number)
      proof run_added(terms_before, ends_before, terms, ends, number, fields, field, record)
    }
  }

  (terms, ends)
}

// Returns an entry for each different term in each field of each record, and counts the records.
// `ends` says where each field stops in `terms`.
//
// Each entry has a tick of its own. So a term's mark gives its last entry, and tells whether that's
// in the same field, or at least in the same record.
inline fn Shard.tally(
  edit self,
  terms: [u32],
  ends: [Size],
  first: Int,
  end: Int,
  _number: Int,
  _fields: [Texts],
) -> List<Entry> {
  proved require 0 <= _number < shard_count and 0 <= first <= end and _fields.size == @field_count()
  proved require are_runs(terms, ends, _number, _fields, first, end)
    and are_present(_fields, first, end)
  claim @row_size == old @row_size
  claim are_entries(result, @rows, @row_size, _number, _fields, first, end, 0)
  claim every row: u32 {
    every field in 0.._fields.size {
      identical(@list_at(row, field), (old self).list_at(row, field))
    }
  }

  claim every row: u32 {
    @holders_at(row)
      == (old self).holders_at(row)
        + count_holders(_fields, shard_count * row + _number, first, end)
  }

  @make_time(terms.size)
  spec ready = self
  var entries = List.filled(terms.size, Entry {}), clock = Int(@clock), start = 0
  (row_size, first_tick) = (@row_size, clock + 1)
  edit rows = @rows[..]
  for term in terms.first_items(lead) { rows.prefetch((term >> shard_bits) * row_size) }
  for record in first..end {
    invariant is_tallying(rows, row_size, @lists, entries, first_tick, clock)
      and rows.size == ready.rows.size
    invariant has_same_lists(ready.rows, ready.lists, rows, @lists, row_size)
    invariant start == run_start(ends, run_index(_fields.size, first, record, 0))
    invariant are_entries(
      entries[..clock + 1 - first_tick],
      rows,
      row_size,
      _number,
      _fields,
      first,
      record,
      0,
    )
    invariant every row: u32 {
      cell(rows, row_size, row, holders_column)
        == ready.holders_at(row)
          + count_holders(_fields, shard_count * row + _number, first, record)
    }

    before_record = clock
    for field, stop in ends.chunk(record - first, row_size - first_list_column) {
      invariant is_tallying(rows, row_size, @lists, entries, first_tick, clock)
        and rows.size == ready.rows.size
      invariant has_same_lists(ready.rows, ready.lists, rows, @lists, row_size)
        and before_record <= clock
      invariant start == run_start(ends, run_index(_fields.size, first, record, field))
      invariant are_entries(
        entries[..clock + 1 - first_tick],
        rows,
        row_size,
        _number,
        _fields,
        first,
        record,
        field,
      )
      invariant every row: u32 {
        (cell(rows, row_size, row, mark_column) > before_record) == any earlier in 0..field {
          _fields[earlier].frequency(record, shard_count * row + _number) > 0
        }
      }

      invariant every row: u32 {
        cell(rows, row_size, row, holders_column)
          == ready.holders_at(row)
            + count_holders(_fields, shard_count * row + _number, first, record)
            + Int(cell(rows, row_size, row, mark_column) > before_record)
      }

      spec before = Tallied { rows, lists: @lists, entries, clock }
      run = Run { start, stop, field, record: u32(record), before_record, first_tick, row_size }
      proof run_is_found(terms, ends, _number, _fields, first, end, record, field)
      prove stop == ends[run_index(_fields.size, first, record, field)]
      run.tally(terms, edit rows, edit @lists, edit entries, edit clock)
      proof entries_grow(
        before,
        Tallied { rows, lists: @lists, entries, clock },
        run,
        terms[start..stop],
        _number,
        _fields,
        first,
      )
      start = stop
    }

    prove every row: u32 {
      (cell(rows, row_size, row, mark_column) > before_record)
        == is_held(_fields, record, shard_count * row + _number)
    }

    proof record_ends(
      entries[..clock + 1 - first_tick],
      rows,
      row_size,
      _number,
      _fields,
      first,
      record,
    )
  }

  entries.truncate(clock + 1 - first_tick)
  @clock = u32(clock)
  entries
}

// One field of one record, in a tally. `before_record` is the clock when that record began.
type Run {
  start: Int,
  stop: Int,
  field: Int,
  record: u32,
  before_record: Int,
  first_tick: Int,
  row_size: Int,
}

inline fn Run.tally(
  self,
  terms: [u32],
  edit rows: [u32],
  edit lists: List<PostingList>,
  edit entries: [Entry],
  edit clock: Int,
) {
  spec before = Tallied { rows: old rows, lists: old lists, entries: old entries, clock: old clock }
  proved require 0 <= @start <= @stop <= terms.size and 0 <= @field < @row_size - first_list_column
  proved require @before_record <= clock
    and is_tallying(rows, @row_size, lists, entries, @first_tick, clock)
  claim is_tallying(rows, @row_size, lists, entries, @first_tick, clock)
  claim @has_tallied(terms[@start..@stop], before, Tallied { rows, lists, entries, clock })

  before_field = clock
  for at in @start..@stop {
    if at + lead < terms.size { rows.prefetch((terms[at + lead] >> shard_bits) * @row_size) }
    spec last = Tallied { rows, lists, entries, clock }
    @tally_term(
      terms[at] >> shard_bits,
      before_field,
      edit rows,
      edit lists,
      edit entries,
      edit clock,
    )
    proof step_keeps_table(self, terms[at] / shard_count, before_field, last, Tallied {
      rows,
      lists,
      entries,
      clock,
    })

    proof step_tallies(self, terms[@start..at + 1], before, last, Tallied {
      rows,
      lists,
      entries,
      clock,
    })
  }
}

inline fn Run.tally_term(
  self,
  row_number: u32,
  before_field: Int,
  edit rows: [u32],
  edit lists: List<PostingList>,
  edit entries: [Entry],
  edit clock: Int,
) {
  spec before = Tallied { rows: old rows, lists: old lists, entries: old entries, clock: old clock }
  proved require 0 <= @field < @row_size - first_list_column and before_field >= 0
  proved require cell(rows, @row_size, row_number, mark_column) <= clock
  claim @is_step(row_number, before_field, before, Tallied { rows, lists, entries, clock })

  edit row = rows.chunk(row_number, @row_size)
  if row[first_list_column + @field] == 0 {
    lists.push(PostingList.new())
    row[first_list_column + @field] = u32(lists.size)
  }

  // Whether a term is new can't be predicted, so no branch asks.
  (mark, list) = (Int(row[mark_column]), row[first_list_column + @field] - 1)
  is_new = Int(mark <= before_field)
  clock += is_new
  tick = max(mark, clock * is_new)
  row[holders_column] += u32(mark <= @before_record)
  row[mark_column] = u32(tick)
  edit entry = entries[tick - @first_tick]
  entry = Entry { list, field: u32(@field), record: @record, count: entry.count + 1 }
  if tick - @first_tick < 2 * lead { lists.prefetch(list) }
}

// Pushes each entry onto its list.
inline fn Shard.post(
  edit self,
  entries: [Entry],
  fields: [Texts],
  _number: Int,
  _first: Int,
  _end: Int,
) {
  proved require 0 <= _number < shard_count
    and _first <= _end <= no_record
    and are_present(fields, _first, _end)
  proved require @has_lists_for(_number, fields, _first)
  proved require are_entries(entries, @rows, @row_size, _number, fields, _first, _end, 0)
  claim @has_lists_for(_number, fields, _end) and @rows == old @rows and @row_size == old @row_size

  edit lists = @lists[..]
  spec var ends = List.filled(lists.size, _first)
  for entry in entries.first_items(lead) { lists[entry.list].prefetch_for(entry.record) }
  for at, entry in entries {
    invariant is_posting(old self, lists, ends, entries, at, _number, fields, _first, _end)

    if at + 2 * lead < entries.size { lists.prefetch(entries[at + 2 * lead].list) }
    if at + lead < entries.size {
      lists[entries[at + lead].list].prefetch_for(entries[at + lead].record)
    }

    spec row = row_for(@rows, @row_size, entry)
    proof list_is_ready(old self, lists, ends, entries, at, _number, fields, _first, _end)
    lists[entry.list].post(
      fields[entry.field],
      entry.record,
      entry.count,
      proof_only(shard_count * row + _number),
    )
    spec ends = ends.with_item_at(entry.list, entry.record + 1)
  }

  proof lists_are_done(old self, lists, ends, entries, _number, fields, _first, _end)
}

pub inline fn Shard.prefetch(self, term: u32) { @rows.prefetch(@row_start(term)) }

// Takes a record that has these terms out of their counts. A term may be given more than once.
pub fn uncount(edit shards: [Shard], terms: [u32]) {
  require shards.size == shard_count
  claim every number in 0..shard_count { shards[number].has_lists_of((old shards)[number]) }
  claim every number in 0..shard_count {
    every row: u32 {
      shards[number].holders_at(row)
        == (old shards)[number].holders_at(row)
          - Int(count_term(terms, shard_count * row + number) > 0)
    }
  }

  for number, edit each in shards {
    invariant every other in 0..shard_count {
      if other < number {
        shards[other].is_uncounting((old shards)[other], other, [])
      } else {
        identical(shards[other], (old shards)[other])
      }
    }

    each.make_time(1)
    each.clock += 1
  }

  for term in terms { shards[shard_of(term)].prefetch(term) }
  for at, term in terms {
    invariant every number in 0..shard_count {
      shards[number].is_uncounting((old shards)[number], number, terms[..at])
    }

    shards[shard_of(term)].uncount(term)
  }
}

// The mark tells whether the term has been taken out already.
inline fn Shard.uncount(edit self, term: u32) {
  spec own = term / shard_count
  claim @is_like(old self) and @clock == old @clock
  claim every row: u32 {
    @mark_at(row) == if row == own { Int(@clock) } else { (old self).mark_at(row) }
  }

  claim every row: u32 {
    @holders_at(row)
      == (old self).holders_at(row) - Int(row == own and (old self).mark_at(row) != @clock)
  }

  edit row = @rows.chunk(term >> shard_bits, @row_size)
  row[holders_column] -= u32(row[mark_column] != @clock)
  row[mark_column] = @clock
  proof row_edited(old @rows, @rows, @row_size, own)
}

// Keeps the postings of the records that have a new number. The texts already have those numbers.
internal fn Shard.renumber_records(edit self, numbers: [u32], fields: [Texts]) {
  proved require fields.size == @field_count() and numbers.size <= no_record
  proved require every texts in fields {
    texts.record_count() <= no_record and keeps_order(numbers, texts.record_count())
  }

  claim @is_renumbered(old self, numbers, fields)

  var scratch = List<Posting>()
  for row in u32(0)..u32(@rows.size / @row_size) {
    invariant @lists.size == old @lists.size
      and is_renumbering_lists(old self, @lists, numbers, fields, row, 0)

    proof row_edited(@rows, @rows, @row_size, row)
    for field, number in @rows.chunk(row, @row_size)[first_list_column..] {
      invariant @lists.size == old @lists.size
        and is_renumbering_lists(old self, @lists, numbers, fields, row, field)

      if number != 0 {
        @lists.prefetch(Int(number) + 16)
        if @lists.get(Int(number) + 4) is some(later) { later.prefetch_start() }
        @lists[number - 1].renumber(numbers, fields[field], edit scratch)
      }
    }
  }

  proof past_the_end(@rows, @row_size, @rows.size / @row_size)
}

// Gives this shard its next term, which was `term` in the other shard. Empty lists are left behind.
internal fn Shard.move_in(edit self, edit other: Shard, term: u32) {
  spec source = term / shard_count
  spec target = (old self).row_count()
  proved require @field_count() == other.field_count()
  claim @row_count() == target + 1 and @has_other_rows_of(old self, target)
  claim other.has_other_rows_of(old other, source)
  claim @holders_at(target) == (old other).holders_at(source)
  claim every field in 0..@field_count() {
    is_moved((old other).list_at(source, field), @list_at(target, field))
  }

  row = other.rows.chunk(term >> shard_bits, @row_size)
  proof row_edited(other.rows, other.rows, @row_size, source)
  @rows.push(row[holders_column])
  @rows.push(0)
  for field, number in row[first_list_column..] {
    invariant @rows.size == old @rows.size + first_list_column + field
      and @rows[..old @rows.size] == old @rows
    invariant @rows[old @rows.size + holders_column] == row[holders_column]
      and @rows[old @rows.size + mark_column] == 0
    invariant is_moving(
      old self,
      @rows[old @rows.size + first_list_column..],
      @lists,
      old other,
      source,
    )
    invariant every each: u32 {
      every column in first_list_column..@row_size {
        (each == source and column < first_list_column + field)
          or identical(
            list_in(other.lists, cell(other.rows, @row_size, each, column)),
            list_in(old other.lists, cell(other.rows, @row_size, each, column)),
          )
      }
    }

    prove number == cell(other.rows, @row_size, source, first_list_column + field)
    is_kept = number > 0 and other.lists[number - 1].size > 0
    if is_kept {
      @lists.push(replace(edit other.lists[number - 1], PostingList.new()))
    }

    @rows.push(if is_kept { u32(@lists.size) } else { 0 })
  }

  proof row_added(old @rows, @rows, @row_size, target)
}
