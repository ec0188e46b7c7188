// How a list's postings are read from its bytes, and why writing one leaves the others alone.

part of postings

// The number in a sparse list's place.
spec fn word_in(bytes: [u8], place_size: Int, place: Int) -> u32 {
  opaque

  at = if place_size == 3 { 3 * place } else { 4 * place }
  if not (0 <= at <= bytes.size - 4) { return 0 }
  top = if place_size == 3 { 0 } else { Int(bytes[at + 3]) }
  u32(
    Int(bytes[at]) + 0x100 * Int(bytes[at + 1]) + 0x1_0000 * Int(bytes[at + 2]) + 0x100_0000 * top
  )
}

spec fn record_in(word: u32, bits: CountBits) -> u32 {
  opaque

  word >> bits
}

spec fn stored_in(word: u32, bits: CountBits) -> u32 {
  opaque

  word & all_ones(bits)
}

spec fn all_ones(bits: CountBits) -> u32 {
  opaque

  claim result <= 255 and (result == 255) == (bits == 8)

  (u32(1) << bits) - 1
}

spec fn is_in_order(postings: [Posting]) -> Bool {
  every j in 0..postings.size {
    every i in 0..j { postings[i].record < postings[j].record }
  }
}

// The count that the postings give a record, or 0.
spec fn count_in(postings: [Posting], record: Int) -> u32 {
  opaque

  claim result == 0 or any each in postings { each.record == record and each.count == result }
  claim if is_in_order(postings) {
    every each in postings { each.record != record or each.count == result }
  }

  postings.first_where(each => each.record == record)?.count else 0
}

spec fn PostingList.summary_or_empty(self) -> Summary {
  if @summary is some(summary) { summary.value } else { Summary {} }
}

spec fn PostingList.large(self) -> [Posting] { @summary_or_empty().large }

spec fn PostingList.places(self) -> Int {
  if @place_size == 1 { @bytes.size - 3 } else { @size }
}

spec fn PostingList.block_start(self, block: Int) -> Int {
  if @place_size == 1 { block * dense_block } else { block * sparse_block }
}

spec fn PostingList.record_of(self, place: Int) -> Int {
  if @place_size == 1 { place } else { record_in(word_in(@bytes, @place_size, place), @count_bits) }
}

spec fn PostingList.stored_at(self, place: Int) -> u32 {
  if @place_size == 1 { return @bytes.get(place) else 0 }
  stored_in(word_in(@bytes, @place_size, place), @count_bits)
}

spec fn full_in(large: [Posting], bits: CountBits, record: Int, stored: u32) -> u32 {
  if stored < all_ones(bits) { stored } else { max(count_in(large, record), 1) }
}

// This is 0 for a dense list's empty place.
spec fn PostingList.count_at(self, place: Int) -> u32 {
  full_in(@large(), @count_bits, @record_of(place), @stored_at(place))
}

// Whether a sparse list's bytes reach far enough for this many places.
spec fn PostingList.has_room_for(self, places: Int) -> Bool {
  places == 0 or (if @place_size == 3 { 3 * places + 1 } else { 4 * places }) <= @bytes.size
}

// Two lists with the same places have the same postings.
proof fn same_places(a: PostingList, b: PostingList) {
  require a.places() <= b.places()
  require every place in 0..a.places() {
    a.record_of(place) == b.record_of(place) and a.count_at(place) == b.count_at(place)
  }

  require every place in a.places()..b.places() { b.count_at(place) == 0 }
  claim every record in 0..no_record { a.count_of(record) == b.count_of(record) }
}

proof fn word_is_loaded(bytes: [u8], place_size: PlaceSize, place: Int) {
  require place_size >= 3, 0 <= place, place * place_size + 4 <= bytes.size
  claim bytes.load_le32(place * place_size) & (u32.max_value() >> (32 - 8 * Int(place_size)))
    == word_in(bytes, place_size, place)
}

proof fn word_unpacks(record: u32, count: u32, bits: CountBits) {
  require count <= all_ones(bits), record <= u32.max_value() >> bits

  spec word = (record <<% bits) | count
  claim record_in(word, bits) == record and stored_in(word, bits) == count
}

proof fn wide_word_unpacks(record: u32, count: u32, bits: CountBits) {
  require count <= all_ones(bits)

  spec word = (u64(record) <<% bits) | u64(count)
  claim if word <= u32.max_value() {
    record_in(u32(word), bits) == record and stored_in(u32(word), bits) == count
  }

  if word <= u32.max_value() { unfold all_ones(bits) }
}

// The words of the first few places depend only on those places' bytes.
proof fn words_stay(before: [u8], after: [u8], place_size: Int, places: Int) {
  spec end = if place_size == 3 { 3 * places } else { 4 * places }

  require places == 0 or end + Int(place_size == 3) <= before.size <= after.size
  require every at in 0..end { after[at] == before[at] }

  claim every place in 0..places {
    word_in(after, place_size, place) == word_in(before, place_size, place)
  }
}

// What storing a word does to the places.
proof fn stored_next(before: [u8], after: [u8], place_size: Int, at: Int, word: u32) {
  require 0 <= at <= before.size - 4, after.size == before.size, after.load_le32(at) == word
  require every i in 0..at { after[i] == before[i] }

  spec next = if place_size == 3 { at / 3 } else { at / 4 }
  claim if (place_size == 3 and at % 3 == 0 and word < 1 << 24)
      or (place_size == 4 and at % 4 == 0) {
    word_in(after, place_size, next) == word and every place in 0..next {
      word_in(after, place_size, place) == word_in(before, place_size, place)
    }
  }

  claim if word < 256 {
    after[at] == word and after[at + 1] == 0 and after[at + 2] == 0 and after[at + 3] == 0
  }
}

// Whether one place has been given this posting, and the others are as they were.
spec fn is_written(before: PostingList, after: PostingList, record: u32, count: u32) -> Bool {
  target = if before.place_size == 1 { Int(record) } else { before.places() }
  after.places() == before.places() + Int(before.place_size != 1)
    and target < after.places()
    and after.record_of(target) == record
    and after.count_at(target) == count
    and every place in 0..before.places() {
      place == target
        or (after.record_of(place) == before.record_of(place)
          and after.count_at(place) == before.count_at(place))
    }
}

proof fn written_is_pushed(before: PostingList, after: PostingList, record: u32, count: u32) {
  require is_written(before, after, record, count), before.ends_before(record)
  require after.place_size == before.place_size
  require after.summary_or_empty().blocks == before.summary_or_empty().blocks
  require every each in after.large() { each.record <= record }
  claim is_pushed(before, after, record, count)
}

// One more than the last posting's record.
spec fn end_of(postings: [Posting]) -> Int {
  if postings.last() is some(last) { last.record + 1 } else { 0 }
}

// Whether these are the postings of the places before `end`.
spec fn PostingList.is_listed(self, postings: [Posting], end: Int) -> Bool {
  is_in_order(postings)
    and (every each in postings {
      each.count >= 1 and any place in 0..end {
        @record_of(place) == each.record and @count_at(place) == each.count
      }
    })
    and every place in 0..end {
      @count_at(place) == 0 or any each in postings { each.record == @record_of(place) }
    }
}

proof fn listed_counts(list: PostingList, postings: [Posting]) {
  require list.is_listed(postings, list.places())
  claim every record in 0..no_record { count_in(postings, record) == list.count_of(record) }
}

spec fn PostingList.peaks_start(self, block: Int) -> Int {
  if 1 <= block <= @block_count() { @summary_or_empty().blocks[block - 1].peaks_end } else { 0 }
}

spec fn PostingList.peaks_between(self, from: Int, to: Int) -> [Peak] {
  require 0 <= from < to <= @block_count()

  @summary_or_empty().block_peaks[@peaks_start(from)..@peaks_start(to)]
}

pub spec fn PostingList.has_short_tail(self) -> Bool {
  most = @block_start(@block_count() + 1)
  @bytes.size
    <= if @place_size == 1 { most + 3 } else if @place_size == 3 { 3 * most + 1 } else { 4 * most }
}

spec fn PostingList.is_covered(self, length_of: fn(u32) -> u32) -> Bool {
  every block in 0..@block_count() {
    every record: u32 {
      if @first_record(block) <= record < @first_record(block + 1)
          and @count_of(record) > 0
          and length_of(record) > 0 {
        is_covered(@peaks_between(block, block + 1), @count_of(record), length_of(record))
          and is_covered(@summary_or_empty().peaks, @count_of(record), length_of(record))
      }
    }
  }
}

// The peaks go on covering their blocks while those postings stay, and each length stays or goes
// to 0.
proof fn cover_stays(
  before: PostingList,
  after: PostingList,
  was: fn(u32) -> u32,
  now: fn(u32) -> u32,
) {
  require after.summary_or_empty().blocks == before.summary_or_empty().blocks
  require after.summary_or_empty().block_peaks == before.summary_or_empty().block_peaks
  require after.summary_or_empty().peaks == before.summary_or_empty().peaks
  require every block in before.summary_or_empty().blocks {
    every record: u32 {
      record > block.last_record or after.count_of(record) == before.count_of(record)
    }
  }

  require every record: u32 {
    before.count_of(record) == 0 or now(record) == 0 or now(record) == was(record)
  }

  claim if before.is_covered(was) { after.is_covered(now) }
}

// Whether the table covers the postings in a range of places.
spec fn PostingList.is_under(
  self,
  shortest: Shortest,
  from: Int,
  to: Int,
  length_of: fn(u32) -> u32,
) -> Bool {
  every place in from..min(to, @places()) {
    if place >= 0 and @count_at(place) > 0 and length_of(u32(@record_of(place))) > 0 {
      shortest.covers(@count_at(place), length_of(u32(@record_of(place))))
    }
  }
}

// Whether `after` has one more block, whose peaks cover what the table does.
spec fn is_extended(before: Summary, after: Summary, shortest: Shortest) -> Bool {
  first = before.block_peaks.size
  after.large == before.large
    and after.blocks.size == before.blocks.size + 1
    and after.blocks[..before.blocks.size] == before.blocks
    and after.blocks[before.blocks.size].peaks_end == after.block_peaks.size
    and after.block_peaks.size >= first
    and after.block_peaks[..first] == before.block_peaks
    and every count: u32 {
      every length: u32 {
        (not shortest.covers(count, length)
            or (is_covered(after.block_peaks[first..], count, length)
              and is_covered(after.peaks, count, length)))
          and (not is_covered(before.peaks, count, length)
            or is_covered(after.peaks, count, length))
      }
    }
}

proof fn block_is_covered(
  before: PostingList,
  after: PostingList,
  shortest: Shortest,
  length_of: fn(u32) -> u32,
) {
  spec block = before.block_count()

  require before.is_covered(length_of),
    is_extended(before.summary_or_empty(), after.summary_or_empty(), shortest)
  require identical(after, PostingList { ..before, summary: after.summary })
  require before.is_under(
    shortest,
    before.block_start(block),
    before.block_start(block + 1),
    length_of,
  )
  require every record in 0..no_record { after.count_of(record) == before.count_of(record) }

  claim after.is_covered(length_of)

  prove every earlier in 0..block {
    after.peaks_between(earlier, earlier + 1) == before.peaks_between(earlier, earlier + 1)
  }

  prove every earlier in 0..=block { after.first_record(earlier) == before.first_record(earlier) }
}

proof fn has_block(list: PostingList, from: Int, to: Int, record: Int) {
  require 0 <= from <= to <= list.block_count()
  decreases to
  claim if list.first_record(from) <= record < list.first_record(to) {
    any block in from..to {
      list.first_record(block) <= record < list.first_record(block + 1)
    }
  }

  if from < to { has_block(list, from, to - 1, record) }
}

spec fn PostingList.is_block_under(self, block: Int, scorer: Scorer, bound: F64) -> Bool {
  require 0 <= block < @block_count()

  every count: u32 {
    every length: u32 {
      if count >= 1 and is_covered(@peaks_between(block, block + 1), count, length) {
        scorer.score(count, length) <= bound
      }
    }
  }
}

proof fn blocks_are_bounded(list: PostingList, from: Int, to: Int, scorer: Scorer) {
  require 0 <= from < to <= list.block_count()

  spec all = list.peaks_between(from, to)
  claim list.is_bound(from, list.first_record(to), scorer, peaks.ceiling(all, scorer))

  prove every block in from..to {
    every count: u32 {
      every length: u32 {
        if count >= 1 and is_covered(list.peaks_between(block, block + 1), count, length) {
          scorer.score(count, length) <= peaks.ceiling(all, scorer)
        }
      }
    }
  } by {
    peaks.ceiling_is_safe(all, scorer, count, length)
  }
}

// A list stays right for further records that lack its term.
pub proof fn list_extends(list: PostingList, texts: Texts, term: Int, from: Int, to: Int) {
  require list.is_list_for(texts, term, from), from <= to <= min(texts.record_count(), no_record)
  require every record in from..to { texts.frequency(record, term) == 0 }
  claim list.is_list_for(texts, term, to)
}

pub proof fn emptied_is_right(list: PostingList, texts: Texts, term: Int, end: Int) {
  require list.size == 0, list.is_list_for(texts, term, end)
  claim PostingList.new().is_list_for(texts, term, end)
}

// A list stays right when records are added to the texts, or removed.
pub proof fn list_stays_right(list: PostingList, before: Texts, after: Texts, term: Int, end: Int) {
  require list.is_list_for(before, term, end), after.has_kept(before)
  claim list.is_list_for(after, term, end)
}

pub proof fn renumbered_is_right(
  was: PostingList,
  list: PostingList,
  before: Texts,
  after: Texts,
  new_records: [u32?],
  numbers: [u32],
  new_terms: [u32?],
  term: Int,
  new: u32,
) {
  require was.is_list_for(before, term, before.record_count()),
    list.is_renumbered(was, numbers, after)
  require after.is_renumbered(before, new_records, new_terms),
    is_renumbering(new_records),
    is_renumbering(new_terms)
  require 0 <= term < new_terms.size, new_terms[term] == new, after.record_count() <= dropped
  require numbers.size == new_records.size,
    every at, number in numbers { number == (new_records[at] else dropped) }
  claim list.is_list_for(after, new, after.record_count())

  texts.frequencies_stay(before, after, new_records, new_terms, term, new)
  prove every record in 0..after.record_count() {
    list.count_of(record) == after.frequency(record, new)
  } by {
    prove numbers[source_of(new_records, record, new_records.size)] == record
  }
}

pub proof fn list_is_for_any(list: PostingList, texts: Texts, terms: [u32], end: Int) {
  require list.is_list_for_any(texts, terms, end)
  claim list.is_summarized(record => texts.live_length(record)) and end <= texts.record_count()
  claim every record: Int {
    list.count_of(record)
      == if 0 <= record < end { count_any(texts.text(record), terms) } else { 0 }
  }

  claim list.size > 0 or every record: Int { list.count_of(record) == 0 }
}
