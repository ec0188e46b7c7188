// Why a tally gives each list just the postings that the texts call for, in order.

part of shard

// One number of a row, or 0 if the row isn't there.
spec fn cell(rows: [u32], row_size: Int, row: Int, column: Int) -> u32 {
  opaque

  if row >= 0 and 0 <= column < row_size { rows.get(row * row_size + column) else 0 } else { 0 }
}

spec fn list_in(lists: [PostingList], number: Int) -> PostingList {
  lists.get(number - 1) else PostingList.new()
}

// No mark is after the clock, and no two places in the rows have the same list.
spec fn is_table(rows: [u32], row_size: Int, list_count: Int, clock: Int) -> Bool {
  (every row: u32 { cell(rows, row_size, row, mark_column) <= clock })
    and (every row: u32 {
      every column in first_list_column..row_size {
        cell(rows, row_size, row, column) <= list_count
      }
    })
    and every a: u32 {
      every b: u32 {
        every i in first_list_column..row_size {
          every j in first_list_column..row_size {
            if cell(rows, row_size, a, i) == cell(rows, row_size, b, j) > 0 { a == b and i == j }
          }
        }
      }
    }
}

// Whether two shards have the same lists in the same places.
spec fn Shard.is_like(self, other: Shard) -> Bool {
  @row_size == other.row_size
    and @rows.size == other.rows.size
    and identical(@lists, other.lists)
    and every row: u32 {
      every column in first_list_column..@row_size {
        cell(@rows, @row_size, row, column) == cell(other.rows, @row_size, row, column)
      }
    }
}

spec fn Shard.mark_at(self, row: Int) -> Int { cell(@rows, @row_size, row, mark_column) }

proof fn row_edited(before: [u32], after: [u32], row_size: Int, row: Int) {
  spec start = row * row_size

  require row >= 0, row_size >= 1, start + row_size <= before.size == after.size
  require every at in 0..before.size { start <= at < start + row_size or after[at] == before[at] }

  claim every column in 0..row_size {
    cell(before, row_size, row, column) == before[start + column]
      and cell(after, row_size, row, column) == after[start + column]
  }

  claim every other: u32 {
    every column in 0..row_size {
      other == row or cell(after, row_size, other, column) == cell(before, row_size, other, column)
    }
  }
}

proof fn past_the_end(rows: [u32], row_size: Int, row_count: Int) {
  require row_size >= 1, rows.size <= row_count * row_size
  claim every row: u32 {
    every column in 0..row_size { row < row_count or cell(rows, row_size, row, column) == 0 }
  }
}

proof fn rows_grown(before: [u32], after: [u32], row_size: Int, row_count: Int) {
  require row_size >= 1, before.size == before.size / row_size * row_size
  require after.size == max(before.size, row_count * row_size), after[..before.size] == before
  require every at in before.size..after.size { after[at] == 0 }
  claim after.size == after.size / row_size * row_size
  claim every row: u32 {
    every column in 0..row_size {
      cell(after, row_size, row, column) == cell(before, row_size, row, column)
    }
  }
}

// How many of a run's terms are in this row.
spec fn count_row(run: [u32], row: Int) -> Int {
  claim result >= 0

  last = run.last() else return 0
  count_row(run[..run.size - 1], row) + Int(last / shard_count == row)
}

proof fn share_counts(text: [u32], number: Int) {
  require 0 <= number < shard_count
  decreases text.size
  claim every row: u32 {
    count_row(texts.terms_where(text, low => low % shard_count == number), row)
      == count_term(text, shard_count * row + number)
  }

  if text.size > 0 { share_counts(text[..text.size - 1], number) }
}

spec fn run_index(field_count: Int, first: Int, record: Int, field: Int) -> Int {
  (record - first) * field_count + field
}

spec fn run_start(ends: [Size], index: Int) -> Int { ends.get(index - 1) else 0 }

// Whether one of the runs has a shard's terms in one field of one record.
spec fn is_run(
  terms: [u32],
  ends: [Size],
  index: Int,
  number: Int,
  field: Texts,
  record: Int,
) -> Bool {
  opaque

  0 <= index < ends.size
    and run_start(ends, index) <= ends[index] <= terms.size
    and every row: u32 {
      count_row(terms[run_start(ends, index)..ends[index]], row)
        == field.frequency(record, shard_count * row + number)
    }
}

spec fn are_runs(
  terms: [u32],
  ends: [Size],
  number: Int,
  fields: [Texts],
  first: Int,
  end: Int,
) -> Bool {
  every record in first..end {
    every field in 0..fields.size {
      is_run(
        terms,
        ends,
        run_index(fields.size, first, record, field),
        number,
        fields[field],
        record,
      )
    }
  }
}

proof fn run_added(
  terms: [u32],
  ends: [Size],
  more_terms: [u32],
  more_ends: [Size],
  number: Int,
  fields: [Texts],
  field: Int,
  record: Int,
) {
  require 0 <= field < fields.size,
    terms.is_prefix_of(more_terms),
    run_start(ends, ends.size) == terms.size
  require ends.is_prefix_of(more_ends),
    more_ends.size == ends.size + 1,
    more_ends[ends.size] == more_terms.size
  require every row: u32 {
    count_row(more_terms[terms.size..], row)
      == fields[field].frequency(record, shard_count * row + number)
  }

  claim is_run(more_terms, more_ends, ends.size, number, fields[field], record)
  claim every index: Int {
    every each in 0..fields.size {
      every other: Int {
        if is_run(terms, ends, index, number, fields[each], other) {
          is_run(more_terms, more_ends, index, number, fields[each], other)
        }
      }
    }
  }
}

proof fn run_is_found(
  terms: [u32],
  ends: [Size],
  number: Int,
  fields: [Texts],
  first: Int,
  end: Int,
  record: Int,
  field: Int,
) {
  require are_runs(terms, ends, number, fields, first, end),
    first <= record < end,
    0 <= field < fields.size

  spec index = run_index(fields.size, first, record, field)
  claim 0 <= index < ends.size and run_start(ends, index) <= ends[index] <= terms.size
  claim every row: u32 {
    count_row(terms[run_start(ends, index)..ends[index]], row)
      == fields[field].frequency(record, shard_count * row + number)
  }
}

// What a tally changes.
spec data Tallied { rows: List<u32>, lists: List<PostingList>, entries: List<Entry>, clock: Int }

// The entries for the ticks to come are blank.
spec fn is_tallying(
  rows: [u32],
  row_size: Int,
  lists: [PostingList],
  entries: [Entry],
  first_tick: Int,
  clock: Int,
) -> Bool {
  is_table(rows, row_size, lists.size, clock)
    and 1 <= first_tick <= clock + 1 <= first_tick + entries.size
    and every at in clock + 1 - first_tick..entries.size { entries[at].count == 0 }
}

// A place that had no list may have been given an empty one.
spec fn has_same_lists(
  rows: [u32],
  lists: [PostingList],
  new_rows: [u32],
  new_lists: [PostingList],
  row_size: Int,
) -> Bool {
  lists.size <= new_lists.size
    and (every at, list in new_lists { identical(list, list_in(lists, at + 1)) })
    and every row: u32 {
      every column in first_list_column..row_size {
        cell(new_rows, row_size, row, column) == cell(rows, row_size, row, column)
          or (cell(rows, row_size, row, column) == 0
            and cell(new_rows, row_size, row, column) > lists.size)
      }
    }
}

spec fn Run.mark(self, state: Tallied, row: Int) -> Int {
  cell(state.rows, @row_size, row, mark_column)
}

spec fn Run.holders(self, state: Tallied, row: Int) -> Int {
  cell(state.rows, @row_size, row, holders_column)
}

spec fn Run.list(self, state: Tallied, row: Int) -> Int {
  cell(state.rows, @row_size, row, first_list_column + @field)
}

spec fn Run.is_entry(self, entry: Entry, list: Int, count: Int) -> Bool {
  entry.list + 1 == list
    and entry.field == @field
    and entry.record == @record
    and entry.count == count
}

// What `tally_term` does.
spec fn Run.is_step(self, row: Int, before_field: Int, before: Tallied, after: Tallied) -> Bool {
  is_new = @mark(before, row) <= before_field
  at = @mark(after, row) - @first_tick
  after.rows.size == before.rows.size
    and after.clock == before.clock + Int(is_new)
    and @mark(after, row) == (if is_new { after.clock } else { @mark(before, row) })
    and @holders(after, row) == @holders(before, row) + Int(@mark(before, row) <= @before_record)
    and (if @list(before, row) == 0 {
      identical(after.lists, before.lists + [PostingList.new()])
        and @list(after, row) == after.lists.size
    } else {
      identical(after.lists, before.lists) and @list(after, row) == @list(before, row)
    })
    and (every other: u32 {
      every column in 0..@row_size {
        (other == row and (column < first_list_column or column == first_list_column + @field))
          or cell(after.rows, @row_size, other, column)
            == cell(before.rows, @row_size, other, column)
      }
    })
    and 0 <= at < after.entries.size == before.entries.size
    and @is_entry(after.entries[at], @list(after, row), before.entries[at].count + 1)
    and every other in 0..after.entries.size {
      other == at or after.entries[other] == before.entries[other]
    }
}

// Each of the run's rows has one new entry, which its mark gives, and there are no others.
spec fn Run.has_tallied(self, run: [u32], before: Tallied, after: Tallied) -> Bool {
  after.rows.size == before.rows.size
    and has_same_lists(before.rows, before.lists, after.rows, after.lists, @row_size)
    and @first_tick - 1 <= before.clock <= after.clock < @first_tick + after.entries.size
    and after.entries.size == before.entries.size
    and (every at in 0..before.clock + 1 - @first_tick { after.entries[at] == before.entries[at] })
    and (every row: u32 {
      if count_row(run, row) == 0 {
        @mark(after, row) == @mark(before, row) and @holders(after, row) == @holders(before, row)
      } else {
        before.clock < @mark(after, row) <= after.clock
          and @is_entry(
            after.entries[@mark(after, row) - @first_tick],
            @list(after, row),
            count_row(run, row),
          )
          and @holders(after, row)
            == @holders(before, row) + Int(@mark(before, row) <= @before_record)
      }
    })
    and every at in before.clock + 1 - @first_tick..after.clock + 1 - @first_tick {
      any row: u32 {
        @mark(after, row) == at + @first_tick and @list(after, row) == after.entries[at].list + 1
      }
    }
}

spec fn Run.is_ready(self, state: Tallied) -> Bool {
  0 <= @field < @row_size - first_list_column
    and @before_record <= state.clock
    and is_tallying(state.rows, @row_size, state.lists, state.entries, @first_tick, state.clock)
}

proof fn step_keeps_table(run: Run, row: Int, before_field: Int, before: Tallied, after: Tallied) {
  require 0 <= row <= u32.max_value(),
    run.is_ready(before),
    run.is_step(row, before_field, before, after)
  claim run.is_ready(after)
}

proof fn step_tallies(run: Run, terms: [u32], first: Tallied, before: Tallied, after: Tallied) {
  require terms.size > 0, run.is_ready(first), run.is_ready(before), run.is_ready(after)

  spec row = terms[terms.size - 1] / shard_count

  require run.has_tallied(terms[..terms.size - 1], first, before),
    run.is_step(row, first.clock, before, after)

  claim run.has_tallied(terms, first, after)
}

// The row whose list an entry is for.
spec fn row_for(rows: [u32], row_size: Int, entry: Entry) -> Int {
  opaque

  claim 0 <= result <= u32.max_value()
  claim if any row: u32 {
    cell(rows, row_size, row, first_list_column + entry.field) == entry.list + 1
  } {
    cell(rows, row_size, result, first_list_column + entry.field) == entry.list + 1
  }

  range_list(0, no_record).first_where(
    row => cell(rows, row_size, row, first_list_column + entry.field) == entry.list + 1
  ) else 0
}

// Whether these are the postings of the records before `record`, and of its fields before `field`.
spec fn are_entries(
  entries: [Entry],
  rows: [u32],
  row_size: Int,
  number: Int,
  fields: [Texts],
  first: Int,
  record: Int,
  field: Int,
) -> Bool {
  (every entry in entries {
    entry.field < fields.size
      and first <= entry.record
      and (entry.record < record or (entry.record == record and entry.field < field))
      and any row: u32 {
        cell(rows, row_size, row, first_list_column + entry.field) == entry.list + 1
          and 1
            <= entry.count
            == fields[entry.field].frequency(entry.record, shard_count * row + number)
      }
  })
    and (every j in 0..entries.size {
      every i in 0..j {
        entries[i].list != entries[j].list or entries[i].record < entries[j].record
      }
    })
    and every row: u32 {
      every f in 0..fields.size {
        every r in first..record + Int(f < field) {
          fields[f].frequency(r, shard_count * row + number) == 0 or any entry in entries {
            entry.list + 1 == cell(rows, row_size, row, first_list_column + f) and entry.record == r
          }
        }
      }
    }
}

proof fn record_ends(
  entries: [Entry],
  rows: [u32],
  row_size: Int,
  number: Int,
  fields: [Texts],
  first: Int,
  record: Int,
) {
  require are_entries(entries, rows, row_size, number, fields, first, record, fields.size)
  claim are_entries(entries, rows, row_size, number, fields, first, record + 1, 0)
}

proof fn entries_grow(
  before: Tallied,
  after: Tallied,
  run: Run,
  terms: [u32],
  number: Int,
  fields: [Texts],
  first: Int,
) {
  require run.is_ready(before), run.is_ready(after), run.has_tallied(terms, before, after)
  require fields.size == run.row_size - first_list_column, first <= run.record
  require every row: u32 {
    count_row(terms, row) == fields[run.field].frequency(run.record, shard_count * row + number)
  }

  spec earlier = before.entries[..before.clock + 1 - run.first_tick]
  spec all = after.entries[..after.clock + 1 - run.first_tick]

  require are_entries(
    earlier, before.rows, run.row_size, number, fields, first, run.record, run.field,
  )

  claim are_entries(all, after.rows, run.row_size, number, fields, first, run.record, run.field + 1)

  prove every at in 0..earlier.size { all[at] == earlier[at] }
  prove every at in earlier.size..all.size {
    any row: u32 {
      run.mark(after, row) == at + run.first_tick
        and run.is_entry(all[at], run.list(after, row), count_row(terms, row))
        and count_row(terms, row) > 0
    }
  }
}

// The state of `post`. Each list is right up to its place in `ends`, which parts the entries that
// it has been given from those to come.
spec fn is_posting(
  shard: Shard,
  lists: [PostingList],
  ends: [Int],
  entries: [Entry],
  done: Int,
  number: Int,
  fields: [Texts],
  first: Int,
  end: Int,
) -> Bool {
  ends.size == lists.size == shard.lists.size
    and (every each in ends { first <= each <= end })
    and (every at, entry in entries {
      entry.list < ends.size and (at < done) == (entry.record < ends[entry.list])
    })
    and every row: u32 {
      every field in 0..fields.size {
        list = cell(shard.rows, shard.row_size, row, first_list_column + field)
        list_in(lists, list)
          .is_list_for(fields[field], shard_count * row + number, ends.get(list - 1) else first)
      }
    }
}

proof fn list_is_ready(
  shard: Shard,
  lists: [PostingList],
  ends: [Int],
  entries: [Entry],
  at: Int,
  number: Int,
  fields: [Texts],
  first: Int,
  end: Int,
) {
  require 0 <= at < entries.size,
    shard.field_count() == fields.size,
    end <= no_record,
    are_present(fields, first, end)
  require is_posting(shard, lists, ends, entries, at, number, fields, first, end)
  require are_entries(entries, shard.rows, shard.row_size, number, fields, first, end, 0)

  spec entry = entries[at]
  spec row = row_for(shard.rows, shard.row_size, entry)
  claim entry.field < fields.size and entry.list < lists.size
  claim cell(shard.rows, shard.row_size, row, first_list_column + entry.field) == entry.list + 1
  claim entry.count == fields[entry.field].frequency(entry.record, shard_count * row + number)
  claim lists[entry.list].is_list_for(fields[entry.field], shard_count * row + number, entry.record)

  postings.list_extends(
    lists[entry.list],
    fields[entry.field],
    shard_count * row + number,
    ends[entry.list],
    entry.record,
  )
}

proof fn lists_are_done(
  shard: Shard,
  lists: [PostingList],
  ends: [Int],
  entries: [Entry],
  number: Int,
  fields: [Texts],
  first: Int,
  end: Int,
) {
  require shard.field_count() == fields.size,
    first <= end <= no_record,
    are_present(fields, first, end)
  require is_posting(shard, lists, ends, entries, entries.size, number, fields, first, end)
  require are_entries(entries, shard.rows, shard.row_size, number, fields, first, end, 0)
  claim every row: u32 {
    every field in 0..fields.size {
      list_in(lists, cell(shard.rows, shard.row_size, row, first_list_column + field))
        .is_list_for(fields[field], shard_count * row + number, end)
    }
  } by {
    list = cell(shard.rows, shard.row_size, row, first_list_column + field)
    postings.list_extends(
      list_in(lists, list),
      fields[field],
      shard_count * row + number,
      ends.get(list - 1) else first,
      end,
    )
  }
}

pub spec fn Shard.has_lists_of(self, other: Shard) -> Bool {
  @field_count() == other.field_count() and every row: u32 {
    every field in 0..@field_count() { identical(@list_at(row, field), other.list_at(row, field)) }
  }
}

// The state of `uncount`. The rows of the terms that are done are marked with the clock.
spec fn Shard.is_uncounting(self, before: Shard, number: Int, done: [u32]) -> Bool {
  @is_like(before) and every row: u32 {
    is_done = count_term(done, shard_count * row + number) > 0
    (@mark_at(row) == @clock) == is_done
      and @holders_at(row) == before.holders_at(row) - Int(is_done)
  }
}

pub spec fn Shard.is_renumbered(self, before: Shard, numbers: [u32], fields: [Texts]) -> Bool {
  @field_count() == before.field_count() == fields.size
    and (every row: u32 { @holders_at(row) == before.holders_at(row) })
    and every row: u32 {
      every field in 0..fields.size {
        @list_at(row, field).is_renumbered(before.list_at(row, field), numbers, fields[field])
      }
    }
}

// The state of `renumber_records`, just before one field of one row.
spec fn is_renumbering_lists(
  before: Shard,
  lists: [PostingList],
  numbers: [u32],
  fields: [Texts],
  next_row: Int,
  next_field: Int,
) -> Bool {
  every row: u32 {
    every field in 0..fields.size {
      list = list_in(lists, cell(before.rows, before.row_size, row, first_list_column + field))
      if row < next_row or (row == next_row and field < next_field) {
        list.is_renumbered(before.list_at(row, field), numbers, fields[field])
      } else {
        identical(list, before.list_at(row, field))
      }
    }
  }
}

pub spec fn Shard.has_other_rows_of(self, before: Shard, changed: Int) -> Bool {
  @field_count() == before.field_count()
    and (every row: u32 { row == changed or @holders_at(row) == before.holders_at(row) })
    and every row: u32 {
      every field in 0..@field_count() {
        row == changed or identical(@list_at(row, field), before.list_at(row, field))
      }
    }
}

pub spec fn is_moved(was: PostingList, now: PostingList) -> Bool {
  identical(now, if was.size == 0 { PostingList.new() } else { was })
}

// The state of `move_in`, whose new row has these list numbers so far.
spec fn is_moving(
  before: Shard,
  numbers: [u32],
  lists: [PostingList],
  other: Shard,
  source: Int,
) -> Bool {
  before.lists.size <= lists.size
    and identical(lists[..before.lists.size], before.lists)
    and every field, number in numbers {
      is_moved(other.list_at(source, field), list_in(lists, number))
        and (number == 0
          or (before.lists.size < number <= lists.size
            and every earlier in 0..field { numbers[earlier] < number }))
    }
}

proof fn row_added(before: [u32], after: [u32], row_size: Int, row: Int) {
  require row >= 0,
    row_size >= 1,
    before.size == row * row_size,
    after.size == before.size + row_size
  require after[..before.size] == before
  claim after.size / row_size == row + 1
  claim every column in 0..row_size {
    cell(before, row_size, row, column) == 0
      and cell(after, row_size, row, column) == after[before.size + column]
  }

  claim every other: u32 {
    every column in 0..row_size {
      other == row or cell(after, row_size, other, column) == cell(before, row_size, other, column)
    }
  }
}

pub proof fn holders_join(fields: [Texts], term: Int, middle: Int, end: Int) {
  require 0 <= middle <= end
  decreases end
  claim count_holders(fields, term, 0, end)
    == count_holders(fields, term, 0, middle) + count_holders(fields, term, middle, end)

  if middle < end { holders_join(fields, term, middle, end - 1) }
}
