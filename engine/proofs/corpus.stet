// Why the lists and the counts of records stay right as records are added, removed and renumbered.

part of corpus

proof fn new_shard_is_right(fields: [Texts]) {
  require fields.size <= 1 << 48
  claim every number in 0..shard_count { Shard.new(fields.size).is_right(number, fields, 0) }
}

proof fn counts_join(first: [u32], second: [u32]) {
  claim every term: Int {
    count_term(first + second, term) == count_term(first, term) + count_term(second, term)
  }

  decreases second.size

  if second.size > 0 { counts_join(first, second[..second.size - 1]) }
}

spec fn have_kept(before: [Texts], after: [Texts]) -> Bool {
  after.size == before.size and every field, texts in after { texts.has_kept(before[field]) }
}

proof fn lists_stay_right(each: Shard, number: Int, before: [Texts], after: [Texts], end: Int) {
  require each.has_lists_for(number, before, end), have_kept(before, after)
  claim each.has_lists_for(number, after, end)

  prove every row: u32 {
    every field in 0..after.size {
      each.list_at(row, field).is_list_for(after[field], shard_count * row + number, end)
    }
  } by {
    postings.list_stays_right(
      each.list_at(row, field),
      before[field],
      after[field],
      shard_count * row + number,
      end,
    )
  }
}

// Only a record that has been removed changes a term's count.
proof fn holders_change(before: [Texts], after: [Texts], term: Int, removed: Int, end: Int) {
  require have_kept(before, after), every texts in before { end <= texts.record_count() }
  require every field, texts in after {
    every record in 0..end {
      texts.live_length(record)
        == if record == removed { 0 } else { before[field].live_length(record) }
    }
  }

  decreases end
  claim count_holders(after, term, 0, end)
    == count_holders(before, term, 0, end)
      - Int(0 <= removed < end and is_held(before, removed, term))

  if end > 0 {
    holders_change(before, after, term, removed, end - 1)
    prove every field, texts in after {
      texts.frequency(end - 1, term) == before[field].frequency(end - 1, term)
    }

    prove every field, texts in before {
      texts.frequency(end - 1, term) == after[field].frequency(end - 1, term)
    }
  }
}

proof fn shards_stay_right(shards: [Shard], before: [Texts], after: [Texts], end: Int) {
  require shards.size == shard_count,
    every number, each in shards { each.is_right(number, before, end) }
  require have_kept(before, after), every texts in before { end <= texts.record_count() }
  require every field, texts in after {
    every record in 0..end {
      texts.live_length(record) == before[field].live_length(record)
    }
  }

  claim every number, each in shards { each.is_right(number, after, end) }

  prove every number, each in shards { each.has_lists_for(number, after, end) } by {
    lists_stay_right(each, number, before, after, end)
  }

  prove every number, each in shards {
    every row: u32 {
      each.holders_at(row) == count_holders(after, shard_count * row + number, 0, end)
    }
  } by {
    holders_change(before, after, shard_count * row + number, -1, end)
  }
}

proof fn removal_is_right(
  before: Corpus,
  shards: [Shard],
  fields: [Texts],
  terms: [u32],
  record: Int,
) {
  spec end = before.posted_count

  require 0 <= record < end == before.is_present.size,
    before.is_present[record],
    shards.size == shard_count
  require have_kept(before.fields, fields),
    every texts in fields {
      texts.agrees_with(before.is_present.with_item_at(record, false))
    }

  require every term: Int {
    (count_term(terms, term) > 0)
      == any field in 0..fields.size { before.fields[field].frequency(record, term) > 0 }
  }

  require every number, each in shards { each.has_lists_of(before.shards[number]) }
  require every number, each in shards {
    every row: u32 {
      each.holders_at(row)
        == before.shards[number].holders_at(row)
          - Int(count_term(terms, shard_count * row + number) > 0)
    }
  }

  claim every number, each in shards { each.is_right(number, fields, end) }

  prove every number, each in shards { each.has_lists_for(number, fields, end) } by {
    lists_stay_right(each, number, before.fields, fields, end)
  }

  prove every number, each in shards {
    every row: u32 {
      each.holders_at(row) == count_holders(fields, shard_count * row + number, 0, end)
    }
  } by {
    holders_change(before.fields, fields, shard_count * row + number, record, end)
  }
}

// Whether these are the texts of the records that are present, under new numbers.
spec fn is_compacted(
  before: Corpus,
  fields: [Texts],
  new_records: [u32?],
  new_terms: [u32?],
) -> Bool {
  is_renumbering(new_records)
    and is_renumbering(new_terms)
    and new_records.size == before.is_present.size == before.posted_count
    and (every record, number in new_records { (number is not none) == before.is_present[record] })
    and fields.size == before.fields.size
    and every field, texts in fields {
      texts.is_renumbered(before.fields[field], new_records, new_terms)
    }
}

proof fn texts_are_compact(
  before: Corpus,
  fields: [Texts],
  new_records: [u32?],
  new_terms: [u32?],
) {
  require is_compacted(before, fields, new_records, new_terms)
  claim kept_before(new_records, new_records.size) == before.record_count
  claim every field, each in fields {
    each.stored_tokens() == each.total() == before.fields[field].total()
      and each.agrees_with(List.filled(before.record_count, true))
  }

  claim fields.sum(texts => texts.stored_tokens())
    == fields.sum(texts => texts.total())
    == before.fields.sum(texts => texts.total())

  prove every field, each in fields {
    each.stored_tokens() == each.total() == before.fields[field].total()
      and every record in 0..each.record_count() {
        each.live_length(record) == each.text(record).size
      }
  } by {
    texts.nothing_is_left_behind(
      before.fields[field],
      each,
      before.is_present,
      new_records,
      new_terms,
    )
  }
}

// Whether a row of `after` is what a term had in `before`.
spec fn has_term_of(after: Shard, row: Int, before: [Shard], term: Int, field_count: Int) -> Bool {
  opaque

  require before.size == shard_count, term >= 0

  source = before[term % shard_count]
  after.holders_at(row) == source.holders_at(term / shard_count) and every field in 0..field_count {
    shard.is_moved(source.list_at(term / shard_count, field), after.list_at(row, field))
  }
}

spec fn is_blank(each: Shard, row: Int, field_count: Int) -> Bool {
  each.holders_at(row) == 0
    and every field in 0..field_count { identical(each.list_at(row, field), PostingList.new()) }
}

// Whether the terms before `end` that are kept have their rows in `after`, which has no others.
spec fn is_regrouped(
  before: [Shard],
  after: [Shard],
  new_terms: [u32?],
  end: Int,
  field_count: Int,
) -> Bool {
  before.size == shard_count == after.size
    and 0 <= end <= new_terms.size
    and (every number, each in after {
      each.field_count() == field_count
        and each.row_count()
          == (kept_before(new_terms, end) + shard_count - 1 - number) / shard_count
        and every row: u32 { row < each.row_count() or is_blank(each, row, field_count) }
    })
    and every term in 0..end {
      if new_terms[term] is some(new) {
        new < kept_before(new_terms, end)
          and term < no_record
          and has_term_of(after[new % shard_count], new / shard_count, before, term, field_count)
      }
    }
}

// Whether the rows of the terms from `first` on haven't been touched.
spec fn has_rows_from(before: [Shard], now: [Shard], first: Int, field_count: Int) -> Bool {
  before.size == shard_count == now.size and every number, each in now {
    each.field_count() == field_count and every row: u32 {
      shard_count * row + number < first
        or (each.holders_at(row) == before[number].holders_at(row)
          and every field in 0..field_count {
            identical(each.list_at(row, field), before[number].list_at(row, field))
          })
    }
  }
}

proof fn term_moved(
  shards: [Shard],
  source: [Shard],
  emptied: [Shard],
  earlier: [Shard],
  after: [Shard],
  new_terms: [u32?],
  term: Int,
  field_count: Int,
) {
  require 0 <= term < min(new_terms.size, no_record),
    is_renumbering(new_terms),
    new_terms[term] is not none
  require is_regrouped(shards, earlier, new_terms, term, field_count),
    has_rows_from(shards, source, term, field_count)
  require emptied.size == shard_count == after.size

  spec new = kept_before(new_terms, term)
  spec from = term % shard_count
  spec to = new % shard_count
  spec row = earlier[to].row_count()

  require every number in 0..shard_count {
    number == from or identical(emptied[number], source[number])
  }

  require every number in 0..shard_count {
    number == to or identical(after[number], earlier[number])
  }

  require emptied[from].has_other_rows_of(source[from], term / shard_count)
  require after[to].row_count() == row + 1, after[to].has_other_rows_of(earlier[to], row)
  require after[to].holders_at(row) == source[from].holders_at(term / shard_count)
  require every field in 0..field_count {
    shard.is_moved(source[from].list_at(term / shard_count, field), after[to].list_at(row, field))
  }

  claim is_regrouped(shards, after, new_terms, term + 1, field_count)
    and has_rows_from(shards, emptied, term + 1, field_count)

  prove row == new / shard_count and kept_before(new_terms, term + 1) == new + 1
  prove has_term_of(after[to], row, shards, term, field_count) by {
    unfold has_term_of(after[to], row, shards, term, field_count)
  }

  prove every other in 0..term {
    if new_terms[other] is some(number) {
      has_term_of(after[number % shard_count], number / shard_count, shards, other, field_count)
    }
  } by {
    if new_terms[other] is some(each) {
      unfold has_term_of(after[each % shard_count], each / shard_count, shards, other, field_count)
      unfold has_term_of(
        earlier[each % shard_count],
        each / shard_count,
        shards,
        other,
        field_count,
      )
    }
  }
}

proof fn holders_stay(
  before: Corpus,
  fields: [Texts],
  new_records: [u32?],
  new_terms: [u32?],
  term: Int,
  new: u32,
  end: Int,
) {
  require is_compacted(before, fields, new_records, new_terms), 0 <= end <= new_records.size
  require 0 <= term < new_terms.size, new_terms[term] == new
  decreases end
  claim count_holders(fields, new, 0, kept_before(new_records, end))
    == count_holders(before.fields, term, 0, end)

  if end > 0 {
    holders_stay(before, fields, new_records, new_terms, term, new, end - 1)
    if new_records[end - 1] is some(record) {
      prove every field in 0..fields.size {
        fields[field].frequency(record, new) == before.fields[field].frequency(end - 1, term)
          and fields[field].live_length(record) == before.fields[field].live_length(end - 1)
      } by {
        texts.frequencies_stay(
          before.fields[field],
          fields[field],
          new_records,
          new_terms,
          term,
          new,
        )
      }

      prove is_held(fields, record, new) == is_held(before.fields, end - 1, term)
    }
  }
}

proof fn no_holders(fields: [Texts], term: Int, end: Int) {
  require every texts in fields {
    every record in 0..end { texts.frequency(record, term) == 0 }
  }

  decreases end
  claim count_holders(fields, term, 0, end) == 0

  if end > 0 { no_holders(fields, term, end - 1) }
}

proof fn compaction_is_right(
  before: Corpus,
  renumbered: [Shard],
  shards: [Shard],
  fields: [Texts],
  new_records: [u32?],
  numbers: [u32],
  new_terms: [u32?],
) {
  require is_compacted(before, fields, new_records, new_terms),
    is_regrouped(renumbered, shards, new_terms, new_terms.size, fields.size)
  require every number, each in renumbered {
    each.is_renumbered(before.shards[number], numbers, fields)
  }

  require numbers.size == new_records.size,
    every at, number in numbers { number == (new_records[at] else postings.dropped) }

  spec end = kept_before(new_records, new_records.size)

  require end == before.record_count

  claim every number, each in shards { each.is_right(number, fields, end) }

  prove every number, each in shards {
    every row: u32 {
      each.holders_at(row) == count_holders(fields, shard_count * row + number, 0, end)
        and every field in 0..fields.size {
          each.list_at(row, field).is_list_for(fields[field], shard_count * row + number, end)
        }
    }
  } by {
    new = shard_count * row + number
    if new < kept_before(new_terms, new_terms.size) {
      term = numbering.source_of(new_terms, new, new_terms.size)
      prove has_term_of(each, row, renumbered, term, fields.size)
      unfold has_term_of(each, row, renumbered, term, fields.size)
      holders_stay(before, fields, new_records, new_terms, term, u32(new), new_records.size)
      prove every at in 0..fields.size {
        each.list_at(row, at).is_list_for(fields[at], new, end)
      } by {
        was = before.shards[term % shard_count].list_at(term / shard_count, at)
        list = renumbered[term % shard_count].list_at(term / shard_count, at)
        postings.renumbered_is_right(
          was,
          list,
          before.fields[at],
          fields[at],
          new_records,
          numbers,
          new_terms,
          term,
          u32(new),
        )
        if list.size == 0 { postings.emptied_is_right(list, fields[at], new, end) }
      }
    } else {
      prove every at in 0..fields.size {
        PostingList.new().is_list_for(fields[at], new, end)
          and every record in 0..end { fields[at].frequency(record, new) == 0 }
      } by {
        texts.no_other_terms(before.fields[at], fields[at], new_records, new_terms, new)
      }

      no_holders(fields, new, end)
    }
  }
}

proof fn contents_stay(before: Corpus, after: Corpus, new_records: [u32?], new_terms: [u32?]) {
  require is_compacted(before, after.fields, new_records, new_terms)
  require after.vocabulary.is_renumbered(before.vocabulary, new_terms)
  require after.is_present.size == kept_before(new_records, new_records.size),
    every is_there in after.is_present { is_there }
  claim every record: u32 {
    every content: List<List<Text>> {
      if before.holds(record, content) { after.holds(before.rank_of(record), content) }
    }
  } by {
    numbering.counts_the_kept(before.is_present, new_records, record)
    numbering.numbers_rise(new_records)
    new = before.rank_of(record)
    prove every field in 0..content.size {
      texts.is_renamed(before.fields[field].text(record), after.fields[field].text(new), new_terms)
    }
  }
}
