// How a list's postings are read from its bytes, and why writing one leaves the others alone.

part of postings

// The number in a sparse list's place.
spec fn word_in(bytes: [u8], place_size: Int, place: Int) -> u32 {
  opaque

  at = if place_size == 3 { 3 * place } else { 4 * place }
  if not (0 <= at <= bytes.size - 4) { return 0 }
  top = if place_size == 3 { 0 } else { Int(bytes[at + 3]) }
  u32(
    Int(bytes[at]) + 0x100 * Int(bytes[at + 1]) + 0x1_0000 * Int(bytes[at + 2]) + 0x100_0000 * top
  )
}

spec fn record_in(word: u32, bits: CountBits) -> u32 {
  opaque

  word >> bits
}

spec fn stored_in(word: u32, bits: CountBits) -> u32 {
  opaque

  word & all_ones(bits)
}

spec fn all_ones(bits: CountBits) -> u32 {
  opaque

  claim result <= 255 and (result == 255) == (bits == 8)

  (u32(1) << bits) - 1
}

spec fn is_in_order(postings: [Posting]) -> Bool {
  every j in 0..postings.size {
    every i in 0..j { postings[i].record < postings[j].record }
  }
}

// The count that the postings give a record, or 0.
spec fn count_in(postings: [Posting], record: Int) -> u32 {
  opaque

  claim result == 0 or any each in postings { each.record == record and each.count == result }
  claim if is_in_order(postings) {
    every each in postings { each.record != record or each.count == result }
  }

  postings.first_where(each => each.record == record)?.count else 0
}

spec fn PostingList.summary_or_empty(self) -> Summary {
  if @summary is some(summary) { summary.value } else { Summary {} }
}

spec fn PostingList.large(self) -> [Posting] { @summary_or_empty().large }

spec fn PostingList.places(self) -> Int {
  if @place_size == 1 { @bytes.size - 3 } else { @size }
}

spec fn PostingList.block_start(self, block: Int) -> Int {
  if @place_size == 1 { block * dense_block } else { block * sparse_block }
}

spec fn PostingList.record_of(self, place: Int) -> Int {
  if @place_size == 1 { place } else { record_in(word_in(@bytes, @place_size, place), @count_bits) }
}

spec fn PostingList.stored_at(self, place: Int) -> u32 {
  if @place_size == 1 { return @bytes.get(place) else 0 }
  stored_in(word_in(@bytes, @place_size, place), @count_bits)
}

spec fn full_in(large: [Posting], bits: CountBits, record: Int, stored: u32) -> u32 {
  if stored < all_ones(bits) { stored } else { max(count_in(large, record), 1) }
}

// This is 0 for a dense list's empty place.
spec fn PostingList.count_at(self, place: Int) -> u32 {
  full_in(@large(), @count_bits, @record_of(place), @stored_at(place))
}

// Whether a sparse list's bytes reach far enough for this many places.
spec fn PostingList.has_room_for(self, places: Int) -> Bool {
  places == 0 or (if @place_size == 3 { 3 * places + 1 } else { 4 * places }) <= @bytes.size
}

// Two lists with the same places have the same postings.
proof fn same_places(a: PostingList, b: PostingList) {
  require a.places() <= b.places()
  require every place in 0..a.places() {
    a.record_of(place) == b.record_of(place) and a.count_at(place) == b.count_at(place)
  }

  require every place in a.places()..b.places() { b.count_at(place) == 0 }
  claim every record in 0..no_record { a.count_of(record) == b.count_of(record) }
}

proof fn word_is_loaded(bytes: [u8], place_size: PlaceSize, place: Int) {
  require place_size >= 3, 0 <= place, place * place_size + 4 <= bytes.size
  claim bytes.load_le32(place * place_size) & (u32.max_value() >> (32 - 8 * Int(place_size)))
    == word_in(bytes, place_size, place)

  unfold word_in(bytes, place_size, place)
  cases place_size == 3
}

proof fn word_unpacks(record: u32, count: u32, bits: CountBits) {
  require count <= all_ones(bits), record <= u32.max_value() >> bits

  spec word = (record <<% bits) | count
  claim record_in(word, bits) == record and stored_in(word, bits) == count

  unfold all_ones(bits)
  unfold record_in(word, bits)
  unfold stored_in(word, bits)
}

proof fn wide_word_unpacks(record: u32, count: u32, bits: CountBits) {
  require count <= all_ones(bits)

  spec word = (u64(record) <<% bits) | u64(count)
  claim if word <= u32.max_value() {
    record_in(u32(word), bits) == record and stored_in(u32(word), bits) == count
  }

  if word <= u32.max_value() {
    unfold all_ones(bits)
    prove record <= u32.max_value() >> bits and word == (record <<% bits) | count by bits
    word_unpacks(record, count, bits)
  }
}

// The words of the first few places depend only on those places' bytes.
proof fn words_stay(before: [u8], after: [u8], place_size: Int, places: Int) {
  spec end = if place_size == 3 { 3 * places } else { 4 * places }

  require places == 0 or end + Int(place_size == 3) <= before.size <= after.size
  require every at in 0..end { after[at] == before[at] }

  claim every place in 0..places {
    word_in(after, place_size, place) == word_in(before, place_size, place)
  } by {
    unfold word_in(after, place_size, place)
    unfold word_in(before, place_size, place)
  }
}

// What storing a word does to the places.
proof fn stored_next(before: [u8], after: [u8], place_size: Int, at: Int, word: u32) {
  require 0 <= at <= before.size - 4, after.size == before.size, after.load_le32(at) == word
  require every i in 0..at { after[i] == before[i] }

  spec next = if place_size == 3 { at / 3 } else { at / 4 }
  claim if (place_size == 3 and at % 3 == 0 and word < 1 << 24)
      or (place_size == 4 and at % 4 == 0) {
    word_in(after, place_size, next) == word and every place in 0..next {
      word_in(after, place_size, place) == word_in(before, place_size, place)
    }
  }

  claim if word < 256 {
    after[at] == word and after[at + 1] == 0 and after[at + 2] == 0 and after[at + 3] == 0
  }

  words_stay(before, after, place_size, next)
  unfold word_in(after, place_size, next)
}

// Whether one place has been given this posting, and the others are as they were.
spec fn is_written(before: PostingList, after: PostingList, record: u32, count: u32) -> Bool {
  target = if before.place_size == 1 { Int(record) } else { before.places() }
  after.places() == before.places() + Int(before.place_size != 1)
    and target < after.places()
    and after.record_of(target) == record
    and after.count_at(target) == count
    and every place in 0..before.places() {
      place == target
        or (after.record_of(place) == before.record_of(place)
          and after.count_at(place) == before.count_at(place))
    }
}

proof fn written_is_pushed(before: PostingList, after: PostingList, record: u32, count: u32) {
  require is_written(before, after, record, count), before.ends_before(record)
  require after.place_size == before.place_size
  require after.summary_or_empty().blocks == before.summary_or_empty().blocks
  require every each in after.large() { each.record <= record }
  claim is_pushed(before, after, record, count)
}

// One more than the last posting's record.
spec fn end_of(postings: [Posting]) -> Int {
  if postings.last() is some(last) { last.record + 1 } else { 0 }
}

// Whether these are the postings of the places before `end`.
spec fn PostingList.is_listed(self, postings: [Posting], end: Int) -> Bool {
  is_in_order(postings)
    and (every each in postings {
      each.count >= 1 and any place in 0..end {
        @record_of(place) == each.record and @count_at(place) == each.count
      }
    })
    and every place in 0..end {
      @count_at(place) == 0 or any each in postings { each.record == @record_of(place) }
    }
}

proof fn listed_counts(list: PostingList, postings: [Posting]) {
  require list.is_listed(postings, list.places())
  claim every record in 0..no_record { count_in(postings, record) == list.count_of(record) }
}
