// Which records have one term in one field, and how often.

part reading, proofs/postings, proofs/reading

import masks
import ./bm25 { Scorer }
import ./estimate { Candidate, Cutoff, Estimator }
import ./numbering { is_renumbering, source_of }
import ./peaks { Peak, Shortest, is_covered }
import ./rising
import ./texts { Texts, count_any, long_length }

// Comes after every record's number.
pub const no_record = 1 << 32

// How many places a block has.
const sparse_block = 64
const dense_block = 1024

// A list becomes dense once one record in this many has the term, and stays so until half as many
// do.
const dense_share = 8

// A list has room for at least this many postings. In 16 bytes, lists would be scattered among the
// allocator's blocks for short tokens, which would make those slow to allocate.
const least_room = 10

// A record has a term, or a phrase, `count` times.
pub data Posting { record: u32, count: u32 }

// A list is a row of places, in order of record, and has one of two forms:
// - A sparse list's place holds a record above `count_bits` bits of its count. It's three bytes
//   with 4 of those bits until the records' numbers outgrow it, and then four bytes with up to 8.
// - A dense list has a place of one byte for every record, which holds the count, or 0.
//
// A count that doesn't fit is stored as all ones, and can be found in the summary.
//
// `bytes` has zeros after the last posting, but never goes past the end of that posting's block. So
// `push` notices a full block when it runs out of room. The places after the last summarized block
// are the tail. Up to three spare bytes let any place be read or written as four.
pub type PostingList {
  bytes: List<u8> = [],
  pub readonly size: u32 = 0,
  place_size: PlaceSize = 3,
  count_bits: CountBits = 4,
  summary: Box<Summary>? = none,  // A rare term needs no memory for one.
}
  // It has one of the forms, and its bytes reach past its last place.
  claim (@place_size == 1 and @count_bits == 8)
    or (@place_size == 3 and @count_bits == 4)
    or @place_size == 4
  claim if @place_size == 1 {
    @bytes.size >= 3
      and @places() % dense_block == 0
      and @places() <= no_record
      and (every at in @places()..@bytes.size { @bytes[at] == 0 })
      and (@size > 0 or every byte in @bytes { byte == 0 })
  } else {
    @has_room_for(@size)
  }

  // The records are in order, and each of a sparse list's places has a posting.
  claim @place_size == 1 or every j in 0..@places() {
    every i in 0..j { @record_of(i) < @record_of(j) }
  }
  claim @place_size == 1 or every place in 0..@places() { @count_at(place) >= 1 }
  claim is_in_order(@large()) and every each in @large() { each.count >= 1 }

  // The blocks that are summarized are full, and each knows its last record.
  claim @block_start(@summary_or_empty().blocks.size) <= @places()
  claim every at, block in @summary_or_empty().blocks {
    block.last_record == @record_of(@block_start(at + 1) - 1)
  }

  // Their peaks are in the same order.
  claim every block in 0..@block_count() {
    every earlier in 0..=block {
      @peaks_start(earlier) <= @peaks_start(block + 1) <= @summary_or_empty().block_peaks.size
    }
  }
  claim @peaks_start(@block_count()) == @summary_or_empty().block_peaks.size

pub spec fn PostingList.block_count(self) -> Int { @summary_or_empty().blocks.size }

// The first record that's in this block or a later one, or in the tail.
pub spec fn PostingList.first_record(self, block: Int) -> Int {
  if 1 <= block <= @block_count() {
    @summary_or_empty().blocks[block - 1].last_record + 1
  } else {
    0
  }
}

// Whether each block's peaks, and the list's, cover the block's postings, given these lengths, and
// there's no room for more than one block's places after them.
pub spec fn PostingList.is_summarized(self, length_of: fn(u32) -> u32) -> Bool {
  @has_short_tail() and @is_covered(length_of)
}

// What a record scores by this list, which is 0 if it has no posting or has been removed.
pub spec fn PostingList.score_of(
  self,
  record: u32,
  scorer: Scorer,
  length_of: fn(u32) -> u32,
) -> F64 {
  count = @count_of(record)
  if count == 0 or length_of(record) == 0 { 0.0 } else { scorer.score(count, length_of(record)) }
}

// Whether the list is right for a term, in the records before `end`: it has their counts, and its
// peaks cover them at their lengths.
pub spec fn PostingList.is_list_for(self, texts: Texts, term: Int, end: Int) -> Bool {
  opaque

  0 <= end <= min(texts.record_count(), no_record)
    and @ends_before(end)
    and @is_summarized(record => texts.live_length(record))
    and every record in 0..end { @count_of(record) == texts.frequency(record, term) }
}

// The same for several terms that are taken as one.
pub spec fn PostingList.is_list_for_any(self, texts: Texts, terms: [u32], end: Int) -> Bool {
  opaque

  0 <= end <= min(texts.record_count(), no_record)
    and @ends_before(end)
    and @is_summarized(record => texts.live_length(record))
    and every record in 0..end { @count_of(record) == count_any(texts.text(record), terms) }
}

// How often the list says that a record has the term.
pub spec fn PostingList.count_of(self, record: Int) -> u32 {
  opaque

  claim every place in 0..@places() { @record_of(place) != record or @count_at(place) == result }
  claim result == 0 or any place in 0..@places() { @record_of(place) == record }
  claim if @place_size == 1 { result == @count_at(record) }

  if @place_size == 1 { return @count_at(record) }
  place = range_list(0, @places()).find_where(at => @record_of(at) == record) else return 0
  @count_at(place)
}

// The record that a place is for, or no_record past the last place.
pub spec fn PostingList.next_record(self, place: Int) -> Int {
  if place < @places() { @record_of(place) } else { no_record }
}

// Whether everything that the list knows of is for records before this one.
pub spec fn PostingList.ends_before(self, record: Int) -> Bool {
  (every place in 0..@places() { @count_at(place) == 0 or @record_of(place) < record })
    and (every each in @large() { each.record < record })
    and every block in @summary_or_empty().blocks { block.last_record < record }
}

type PlaceSize = u8 where 1 <= it <= 4
type CountBits = u8 where it <= 8

// A block's peaks are in `block_peaks`, after those of the block before.
type Block { last_record: u32, peaks_end: u32 }

type Summary {
  blocks: List<Block> = [],
  block_peaks: List<Peak> = [],
  peaks: List<Peak> = [],  // These cover all of the blocks.
  large: List<Posting> = [],
}

pub fn PostingList.new() -> PostingList {
  claim result.ends_before(0) and every record in 0..no_record { result.count_of(record) == 0 }
  claim result.block_count() == 0 and result.has_short_tail()

  PostingList {}
}

pub inline fn PostingList.is_dense(self) -> Bool { @place_size == 1 }

// The largest number that a place can hold.
inline fn PostingList.place_mask(self) -> u32 { u32.max_value() >> (32 - 8 * Int(@place_size)) }

inline fn PostingList.word_at(self, place: Int) -> u32 {
  claim if not @is_dense() { result == word_in(@bytes, @place_size, place) }

  word = @bytes.load_le32(place * @place_size) & @place_mask()
  word
}

inline fn PostingList.count_mask(self) -> u32 {
  claim result == all_ones(@count_bits)

  (u32(1) << @count_bits) - 1
}

fn PostingList.block_size(self) -> Int {
  if @is_dense() { dense_block } else { sparse_block }
}

fn PostingList.blocks(self) -> [Block] {
  if @summary is some(summary) { summary.blocks[..] } else { [] }
}

fn PostingList.summary_to_edit(edit self) -> edit Summary {
  if @summary is none { @summary = Box.of(Summary {}) }
  edit summary = @summary else panic("it was just made")
  summary.value
}

pub fn PostingList.place_count(self) -> Size {
  if @is_dense() { @bytes.size - 3 } else { @size }
}

// Where in `bytes` this record's posting would be added. The form can't be predicted, so this and
// `push` don't branch on it.
inline fn PostingList.offset_for(self, record: u32) -> Int {
  [@place_size * Int(@size), Int(record)][Int(@is_dense())]
}

pub inline fn PostingList.prefetch_for(self, record: u32) { @bytes.prefetch(@offset_for(record)) }

// Whether `after` has the postings of `before`, and then this one.
pub spec fn is_pushed(before: PostingList, after: PostingList, record: u32, count: u32) -> Bool {
  after.ends_before(record + 1) and every each in 0..no_record {
    after.count_of(each) == if each == record { count } else { before.count_of(each) }
  }
}

// Adds a record that comes after all of the list's. `length_of` gives the length of the field in an
// earlier record, or 0 if that was removed.
internal inline fn PostingList.push(edit self, record: u32, count: u32, length_of: fn(u32) -> u32) {
  require count >= 1
  proved require @ends_before(record)
  claim is_pushed(old self, self, record, count)
  claim if (old self).is_summarized(length_of) { @is_summarized(length_of) }

  at = @offset_for(record)
  word = (u64(record) * u64(not @is_dense())) << @count_bits | u64(count)
  if at + 4 <= @bytes.size and count < @count_mask() and word <= @place_mask() {
    proof if not @is_dense() { wide_word_unpacks(record, count, @count_bits) }
    @bytes.store_le32(at, u32(word))
    @size += 1
    proof stored_next(old @bytes, @bytes, @place_size, at, u32(word))
    prove is_written(old self, self, record, count)
    proof written_is_pushed(old self, self, record, count)
  } else {
    @make_room_and_push(Posting { record, count }, length_of)
  }
}

// Does `push` for a field's record.
internal inline fn PostingList.post(
  edit self,
  texts: Texts,
  record: u32,
  count: u32,
  _term: ProofOnly<Int>,
) {
  proved require @is_list_for(texts, _term, record) and count == texts.frequency(record, _term)
  claim @is_list_for(texts, _term, record + 1)

  @push(record, count, each => texts.length(each))
}

fn PostingList.make_room_and_push(edit self, posting: Posting, length_of: fn(u32) -> u32) {
  proved require posting.count >= 1 and @ends_before(posting.record)
  claim is_pushed(old self, self, posting.record, posting.count)
  claim if (old self).is_summarized(length_of) { @is_summarized(length_of) }

  if @needs_new_form(posting.record) {
    var postings = @postings()
    spec earlier = postings
    proof listed_counts(self, earlier)
    postings.push(posting)

    self = PostingList.of(postings, length_of)
    return
  }

  if @is_dense() {
    block = Int(posting.record) / dense_block
    @grow_to((block + 1) * dense_block)
    proof cover_stays(old self, self, length_of, length_of)
    @summarize(block, length_of)
  } else if @offset_for(posting.record) + 4 > @bytes.size {
    @grow_to(room_for(Int(@size) + 1))
    proof cover_stays(old self, self, length_of, length_of)
    @summarize(@size / sparse_block, length_of)
  }

  spec roomy = self
  @write(posting)
  proof cover_stays(roomy, self, length_of, length_of)
}

fn PostingList.needs_new_form(self, record: u32) -> Bool {
  if @is_dense() { return 2 * dense_share * Int(@size) < record }
  record > @place_mask() >> @count_bits or suits_dense(@size, record)
}

fn suits_dense(size: Size, last_record: u32) -> Bool {
  size >= 2 * sparse_block and dense_share * size > last_record
}

// How many places a sparse list of this size has room for.
fn room_for(size: Size) -> Size {
  claim size == 0 or result <= ((size - 1) / sparse_block + 1) * sparse_block

  if size > 4 * least_room { return size.round_up(sparse_block) }
  least_room * if size <= least_room { 1 } else if size <= 2 * least_room { 2 } else { 4 }
}

// A List would double its memory. This reserves what `capacity_for` gives, which wastes less.
fn PostingList.grow_to(edit self, places: Size) {
  proved require not @is_dense() or (places % dense_block == 0 and places <= no_record)
  claim identical(self, PostingList { ..old self, bytes: @bytes })
  claim @bytes.size == max(old @bytes.size, (places - 1) * @place_size + 4)
  claim every record in 0..no_record { @count_of(record) == (old self).count_of(record) }
  claim every record in 0..=no_record {
    if (old self).ends_before(record) { @ends_before(record) }
  }

  size = (places - 1) * @place_size + 4
  @bytes.reserve_exact(capacity_for(size) - @bytes.size)
  @bytes.grow_to(size, 0)
  proof if @place_size != 1 { words_stay(old @bytes, @bytes, @place_size, @size) }
  proof same_places(old self, self)
}

// Rounds up to a number that has at most three significant bits.
fn capacity_for(size: Size) -> Size { size.round_up(1 << max(u64(size).bit_width() - 3, 0)) }

// The list has to have room.
inline fn PostingList.write(edit self, posting: Posting) {
  proved require posting.count >= 1 and @ends_before(posting.record)
  proved require @is_dense() or posting.record <= @place_mask() >> @count_bits
  claim is_pushed(old self, self, posting.record, posting.count)
  claim @place_size == old @place_size and @count_bits == old @count_bits
  claim @bytes.size == old @bytes.size and @size == old @size + 1
  claim identical(
    Summary { ..@summary_or_empty(), large: [] },
    Summary { ..(old self).summary_or_empty(), large: [] },
  )

  (at, count) = (@offset_for(posting.record), min(posting.count, @count_mask()))
  word = if @is_dense() { count } else { posting.record << @count_bits | count }
  proof if not @is_dense() { word_unpacks(posting.record, count, @count_bits) }
  if count == @count_mask() and posting.count > 1 { @summary_to_edit().large.push(posting) }
  prove every record in 0..Int(posting.record) {
    count_in(@large(), record) == count_in((old self).large(), record)
  }

  prove full_in(@large(), @count_bits, posting.record, count) == posting.count
  @bytes.store_le32(at, word)
  @size += 1
  proof stored_next(old @bytes, @bytes, @place_size, at, word)
  prove is_written(old self, self, posting.record, posting.count)
  proof written_is_pushed(old self, self, posting.record, posting.count)
}

// Makes a list in the form that suits these postings.
internal fn PostingList.of(postings: [Posting], length_of: fn(u32) -> u32) -> PostingList {
  proved require is_in_order(postings) and every each in postings { each.count >= 1 }
  claim every record in 0..no_record { result.count_of(record) == count_in(postings, record) }
  claim result.ends_before(end_of(postings))
  claim result.is_summarized(length_of)

  last = postings.last()?.record else return PostingList {}
  var list = PostingList {}
  if suits_dense(postings.size, last) {
    list = PostingList { bytes: [0, 0, 0], place_size: 1, count_bits: 8 }
  } else if last > list.place_mask() >> list.count_bits {
    list = PostingList { place_size: 4, count_bits: u8(min(8, last.leading_zeros())) }
  }

  prove list.is_dense() or last <= list.place_mask() >> list.count_bits
  list.grow_to(
    if list.is_dense() { (Int(last) + 1).round_up(dense_block) } else { room_for(postings.size) }
  )
  spec empty = list
  for at, posting in postings {
    invariant list.bytes.size == empty.bytes.size and list.size == at
    invariant list.ends_before(end_of(postings[..at])) and list.summary_or_empty().blocks.is_empty()
    invariant every record in 0..no_record {
      list.count_of(record)
        == if record < end_of(postings[..at]) { count_in(postings, record) } else { 0 }
    }

    list.write(posting)
  }

  list.summarize((list.place_count() - 1) / list.block_size(), length_of)
  list
}

// Makes a list from each record's count.
internal fn PostingList.of_counts(counts: [u32], texts: Texts) -> PostingList {
  proved require counts.size <= no_record
  claim every record in 0..no_record { result.count_of(record) == (counts.get(record) else 0) }
  claim result.ends_before(counts.size)
    and result.is_summarized(record => texts.live_length(record))

  var postings = List<Posting>()
  for record, count in counts {
    invariant is_in_order(postings) and every each in postings {
      each.record < record and 1 <= each.count == counts[each.record]
    }

    if count > 0 { postings.push(Posting { record: u32(record), count }) }
  }

  PostingList.of(postings, record => texts.length(record))
}

// Adds each posting's count to its record's, and makes room for those. `scratch` is only there to
// be reused.
pub fn PostingList.add_counts(self, edit counts: List<u32>, edit scratch: List<Posting>) {
  claim every record in 0..no_record {
    (counts.get(record) else 0) == ((old counts).get(record) else 0) + @count_of(record)
  }

  claim every end in old counts.size..=no_record { not @ends_before(end) or counts.size <= end }

  @unpack(edit scratch)
  last = scratch.last() else return
  counts.grow_to(Int(last.record) + 1, 0)
  spec before = counts
  for at, posting in scratch {
    invariant counts.size == before.size and every record, count in counts {
      count
        == before[record]
          + if record < end_of(scratch[..at]) { count_in(scratch, record) } else { 0 }
    }

    counts[posting.record] += posting.count
  }
}

// Summarizes blocks until this many have been.
simd fn PostingList.summarize(edit self, count: Int, length_of: fn(u32) -> u32) {
  proved require @block_start(count) <= @places()
  claim identical(self, PostingList { ..old self, summary: @summary })
    and @large() == (old self).large()
  claim @blocks().size == max(count, (old self).blocks().size)
  claim every record in 0..no_record { @count_of(record) == (old self).count_of(record) }
  claim if (old self).is_covered(length_of) { @is_covered(length_of) }

  for block in @blocks().size..count {
    invariant @blocks().size == block

    spec before = self
    to = (block + 1) * @block_size()
    shortest = @shortest_in(block * @block_size(), to, length_of)
    last_record = u32(@record_at(to - 1))
    @summary_to_edit().add_block(shortest, last_record)
    proof same_places(before, self)
    proof if before.is_covered(length_of) { block_is_covered(before, self, shortest, length_of) }
  }
}

inline fn Summary.add_block(edit self, shortest: Shortest, last_record: u32) {
  claim is_extended(old self, self, shortest)
    and @blocks[@blocks.size - 1].last_record == last_record

  first_peak = @block_peaks.size
  shortest.push_peaks(edit @block_peaks)
  for at, peak in @block_peaks[first_peak..] {
    invariant every count: u32 {
      every length: u32 {
        if is_covered(old @peaks, count, length)
            or is_covered(@block_peaks[first_peak..][..at], count, length) {
          is_covered(@peaks, count, length)
        }
      }
    }

    peaks.include(edit @peaks, peak)
  }

  @blocks.push(Block { last_record, peaks_end: u32(@block_peaks.size) })
}

// Gives the count that a record's place stands for.
inline fn PostingList.full_count(self, record: u32, stored: u32) -> u32 {
  claim result == full_in(@large(), @count_bits, record, stored)

  if stored < @count_mask() { stored } else { @large_count(record) }
}

// With one bit or none for a count, a 1 is stored as all ones too.
fn PostingList.large_count(self, record: u32) -> u32 {
  claim result == max(count_in(@large(), record), 1)

  summary = @summary else return 1
  at = summary.large.partition_point(posting => posting.record < record)
  if summary.large.get(at) is some(posting) and posting.record == record {
    posting.count
  } else {
    1
  }
}

inline fn PostingList.sparse_at(self, place: Int) -> Posting {
  claim @is_dense() or (result.record == @record_of(place) and result.count == @count_at(place))

  @posting_in(@word_at(place))
}

inline fn PostingList.posting_in(self, word: u32) -> Posting {
  claim result.record == record_in(word, @count_bits)
  claim result.count == full_in(@large(), @count_bits, result.record, stored_in(word, @count_bits))

  record = word >> @count_bits
  Posting { record, count: @full_count(record, word & @count_mask()) }
}

// Sums up the postings in a range of places. In a dense list, both ends are multiples of 64.
inline fn PostingList.shortest_in(self, from: Int, to: Int, length_of: fn(u32) -> u32) -> Shortest {
  proved require 0 <= from <= to <= @places()
  proved require not @is_dense() or (from % 64 == 0 and to % 64 == 0)
  claim @is_under(result, from, to, length_of)

  var shortest = Shortest.new()
  if not @is_dense() {
    for place in from..to {
      posting = @sparse_at(place)
      shortest.add(posting.count, length_of(posting.record))
    }

    return shortest
  }

  for base in from..to by 64 {
    invariant base % 64 == 0 and @is_under(shortest, from, base, length_of)

    counts = @bytes[base..base + 64]
    var present = masks.bitmask_x64(k => counts[k] != 0)
    spec var done = 0
    while present != 0 {
      invariant 0 <= done <= 64 and @is_under(shortest, from, base + done, length_of)
      invariant every k in 0..64 { has_bit(present, k) == (k >= done and counts[k] != 0) }

      k = masks.first_set_bit(present)
      record = u32(base + k)
      shortest.add(@full_count(record, counts[k]), length_of(record))
      spec done = k + 1
      present = masks.clear_first_set_bit(present)
    }
  }

  shortest
}

pub fn PostingList.postings(self) -> List<Posting> {
  claim @is_listed(result, @places())

  var all = List<Posting>()
  @unpack(edit all)
  all
}

// Sets `all` to the postings.
simd fn PostingList.unpack(self, edit all: List<Posting>) {
  claim @is_listed(all, @places())

  all.clear()
  if not @is_dense() {
    all.grow_to(@size, Posting { record: 0, count: 0 })
    for place, edit posting in all {
      invariant every i in 0..place {
        all[i].record == @record_of(i) and all[i].count == @count_at(i)
      }

      posting = @sparse_at(place)
    }

    return
  }

  for base in 0..@place_count() by 64 {
    counts = @bytes[base..base + 64]
    var present = masks.bitmask_x64(k => counts[k] != 0)
    spec var done = 0
    while present != 0 {
      invariant 0 <= done <= 64 and @is_listed(all, base + done)
      invariant every k in 0..64 { has_bit(present, k) == (k >= done and counts[k] != 0) }

      k = masks.first_set_bit(present)
      record = u32(base + k)
      all.push(Posting { record, count: @full_count(record, counts[k]) })
      spec done = k + 1
      present = masks.clear_first_set_bit(present)
    }
  }
}

// The record that a place is for, or no_record past the last place.
pub inline fn PostingList.record_at(self, place: Size) -> Int {
  claim result == @next_record(place)

  if place >= @place_count() { return no_record }
  if @is_dense() { place } else { @word_at(place) >> @count_bits }
}

// Returns the first place from `start` on that has a posting for this record or a later one, or
// else the number of places.
pub fn PostingList.find(self, start: Size, record: Int) -> Size {
  require start <= @place_count()
  claim start <= result <= @places()
  claim result == @places() or (@count_at(result) > 0 and @record_of(result) >= record)
  claim every place in start..result { @count_at(place) == 0 or @record_of(place) < record }
  claim every each: u32 {
    @count_of(each) == 0
      or (each >= @next_record(result)) == (each >= max(@next_record(start), record))
  }

  end = @place_count()
  if @is_dense() {
    var place = min(max(start, record), end)
    while place < end and @bytes[place] == 0 { place += 1 }
    return place
  }

  block = @find_block(start / sparse_block, record)
  stop = if block < @blocks().size { (block + 1) * sparse_block } else { end }
  var low = max(start, block * sparse_block), size = stop - low
  while size > 0 {
    invariant every place in low + size..end { @record_of(place) >= record }

    half = size / 2
    low += (size - half) * Int(@record_at(low + half) < record)
    size = half
  }

  low
}

// Returns the first record that has a posting and is present, or else no_record.
pub fn PostingList.first_present(self, is_present: [Bool]) -> Int {
  claim result == no_record or (is_present.get(result) == true and @count_of(result) > 0)
  claim 0 <= result <= no_record
    and every record in 0..result { is_present.get(record) != true or @count_of(record) == 0 }

  for place in 0..@place_count() {
    record = @record_at(place)
    if is_present.get(record) == true and (not @is_dense() or @bytes[place] != 0) { return record }
  }

  no_record
}

// Returns the number of blocks if the record would be in the tail.
pub fn PostingList.find_block(self, first: Size, record: Int) -> Size {
  claim result <= @block_count()
  claim result == @block_count() or record < @first_record(result + 1)
  claim (not @is_dense() and result == min(first, @block_count()))
    or @first_record(result) <= max(record, 0)

  blocks = @blocks()
  if @is_dense() { return min(record / dense_block, blocks.size) }
  rising.gallop(blocks, min(first, blocks.size), record, block => block.last_record)
}

// A stretch of more blocks than this is likely to score about as much as the whole list.
const most_bounded_blocks = 4

// No posting from the block `first` to just before the record `end` scores more than this. Returns
// none if that takes in the tail or many blocks, so that the list's ceiling has to do.
pub fn PostingList.bound(self, first: Size, end: Int, scorer: Scorer) -> F64? {
  claim if result is some(bound) { @is_bound(first, end, scorer, bound) }

  blocks = @blocks()
  for at in first..min(first + most_bounded_blocks, blocks.size) {
    if Int(blocks[at].last_record) + 1 >= end {
      highest = peaks.ceiling(@peaks_of(first, at + 1), scorer)
      proof blocks_are_bounded(self, first, at + 1, scorer)
      return highest
    }
  }

  none
}

// Whether each record from the block `first` to just before `end` is in a block whose peaks cover
// no posting that scores more than `bound`.
pub spec fn PostingList.is_bound(self, first: Int, end: Int, scorer: Scorer, bound: F64) -> Bool {
  bound >= 0.0 and 0 <= first < @block_count() and every record in @first_record(first)..end {
    any block in first..@block_count() {
      @first_record(block) <= record < @first_record(block + 1)
        and @is_block_under(block, scorer, bound)
    }
  }
}

pub proof fn bound_is_safe(
  list: PostingList,
  first: Size,
  end: Int,
  scorer: Scorer,
  length_of: fn(u32) -> u32,
) {
  require list.is_summarized(length_of)
  claim if list.bound(first, end, scorer) is some(bound) {
    every record: u32 {
      if list.first_record(first) <= record < end {
        list.score_of(record, scorer, length_of) <= bound
      }
    }
  }
}

// The peaks of a range of blocks.
inline fn PostingList.peaks_of(self, from: Int, to: Int) -> [Peak] {
  claim if 0 <= from < to <= @block_count() { result == @peaks_between(from, to) }

  summary = @summary else return []
  first = if from == 0 { 0 } else { summary.blocks[from - 1].peaks_end }
  summary.block_peaks[first..summary.blocks[to - 1].peaks_end]
}

// The highest score in the whole list.
pub fn PostingList.ceiling(self, scorer: Scorer, length_of: fn(u32) -> u32) -> F64 {
  claim result >= 0.0
  claim if @is_summarized(length_of) {
    every record: u32 { @score_of(record, scorer, length_of) <= result }
  }

  tail = @tail_ceiling(scorer, length_of)
  summary = @summary else return tail
  highest = peaks.ceiling(summary.peaks, scorer)
  prove every record: u32 {
    if @is_summarized(length_of) and record < @first_record(@block_count()) {
      @score_of(record, scorer, length_of) <= highest
    }
  } by {
    has_block(self, 0, @block_count(), record)
    if @count_of(record) > 0 and length_of(record) > 0 {
      peaks.ceiling_is_safe(summary.peaks, scorer, @count_of(record), length_of(record))
    }
  }

  max(highest, tail)
}

simd fn PostingList.tail_ceiling(self, scorer: Scorer, length_of: fn(u32) -> u32) -> F64 {
  claim result >= 0.0
  claim every record: u32 {
    if record >= @first_record(@block_count()) { @score_of(record, scorer, length_of) <= result }
  }

  @shortest_in(@blocks().size * @block_size(), @place_count(), length_of).ceiling(scorer)
}

pub fn PostingList.prefetch_start(self) { @bytes.prefetch(0) }

pub fn PostingList.prefetch_tail(self) {
  for line in 1..=4 { @bytes.prefetch(max(@bytes.size - 64 * line, 0)) }
  if @summary is some(summary) { summary.peaks.prefetch(0) }
}

// The new number of a record that isn't kept. No record keeps one so high.
pub const dropped = u32.max_value()

// Whether the records that are kept stay in order, and are numbered below `end`.
pub spec fn keeps_order(numbers: [u32], end: Int) -> Bool {
  every j in 0..numbers.size {
    numbers[j] == dropped
      or (numbers[j] < end and every i in 0..j { numbers[i] == dropped or numbers[i] < numbers[j] })
  }
}

// Whether this has the postings of `before` under their records' new numbers, with peaks for the
// lengths that `texts` has under those.
pub spec fn PostingList.is_renumbered(
  self,
  before: PostingList,
  numbers: [u32],
  texts: Texts,
) -> Bool {
  opaque

  @ends_before(texts.record_count())
    and @is_summarized(record => texts.live_length(record))
    and every record, number in numbers {
      number == dropped or @count_of(number) == before.count_of(record)
    }
}

// Keeps the postings of the records that have a new number, under that number. The texts already
// have those numbers, and `scratch` is only there to be reused.
internal fn PostingList.renumber(
  edit self,
  numbers: [u32],
  texts: Texts,
  edit scratch: List<Posting>,
) {
  proved require keeps_order(numbers, texts.record_count())
    and max(numbers.size, texts.record_count()) <= no_record
  claim @is_renumbered(old self, numbers, texts)

  @unpack(edit scratch)
  spec all = scratch
  var kept = 0
  for at in 0..scratch.size {
    invariant 0 <= kept <= at and scratch.size == all.size and scratch[at..] == all[at..]
    invariant every i in 0..kept {
      any j in 0..at {
        all[j].record < numbers.size
          and numbers[all[j].record] != dropped
          and scratch[i].record == numbers[all[j].record]
          and scratch[i].count == all[j].count
      }
    }

    invariant every j in 0..at {
      all[j].record < numbers.size
        and (numbers[all[j].record] == dropped or any i in 0..kept {
          scratch[i].record == numbers[all[j].record] and scratch[i].count == all[j].count
        })
    }

    number = numbers[scratch[at].record]
    scratch[kept] = Posting { ..scratch[at], record: number }
    kept += Int(number != dropped)
  }

  self = PostingList.of(scratch[..kept], record => texts.length(record))
}
