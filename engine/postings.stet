// Which records have one term in one field, and how often.

part reading

import masks
import ./bm25 { Scorer }
import ./estimate { Candidate, Cutoff, Estimator }
import ./peaks { Peak, Shortest }
import ./rising
import ./texts { Texts, long_length }

// Comes after every record's number.
pub const no_record = 1 << 32

// How many places a block has.
const sparse_block = 64
const dense_block = 1024

// A list becomes dense once one record in this many has the term, and stays so until half as many
// do.
const dense_share = 8

// A list has room for at least this many postings. In 16 bytes, lists would be scattered among the
// allocator's blocks for short tokens, which would make those slow to allocate.
const least_room = 10

pub data Posting { record: u32, count: u32 }

// A list is a row of places, in order of record, and has one of two forms:
// - A sparse list's place holds a record above `count_bits` bits of its count. It's three bytes
//   with 4 of those bits until the records' numbers outgrow it, and then four bytes with up to 8.
// - A dense list has a place of one byte for every record, which holds the count, or 0.
//
// A count that doesn't fit is stored as all ones, and can be found in the summary.
//
// `bytes` has zeros after the last posting, but never goes past the end of that posting's block. So
// `push` notices a full block when it runs out of room. The places after the last summarized block
// are the tail. Up to three spare bytes let any place be read or written as four.
pub type PostingList {
  bytes: List<u8> = [],
  pub readonly size: u32 = 0,
  place_size: PlaceSize = 3,
  count_bits: CountBits = 4,
  summary: Box<Summary>? = none,  // A rare term needs no memory for one.
}

type PlaceSize = u8 where 1 <= it <= 4
type CountBits = u8 where it <= 8

// A block's peaks are in `block_peaks`, after those of the block before.
type Block { last_record: u32, peaks_end: u32 }

type Summary {
  blocks: List<Block> = [],
  block_peaks: List<Peak> = [],
  peaks: List<Peak> = [],  // These cover all of the blocks.
  large: List<Posting> = [],
}

pub fn PostingList.new() -> PostingList { PostingList {} }

pub inline fn PostingList.is_dense(self) -> Bool { @place_size == 1 }

// The largest number that a place can hold.
inline fn PostingList.place_mask(self) -> u32 { u32.max_value() >> (32 - 8 * Int(@place_size)) }

inline fn PostingList.word_at(self, place: Int) -> u32 {
  @bytes.load_le32(place * @place_size) & @place_mask()
}

inline fn PostingList.count_mask(self) -> u32 { (u32(1) << @count_bits) - 1 }

fn PostingList.block_size(self) -> Int {
  if @is_dense() { dense_block } else { sparse_block }
}

fn PostingList.blocks(self) -> [Block] {
  if @summary is some(summary) { summary.blocks[..] } else { [] }
}

fn PostingList.summary_to_edit(edit self) -> edit Summary {
  if @summary is none { @summary = Box.of(Summary {}) }
  edit summary = @summary else panic("it was just made")
  summary.value
}

pub fn PostingList.place_count(self) -> Size {
  if @is_dense() { @bytes.size - 3 } else { @size }
}

// Where in `bytes` this record's posting would be added. The form can't be predicted, so this and
// `push` don't branch on it.
inline fn PostingList.offset_for(self, record: u32) -> Int {
  [@place_size * Int(@size), Int(record)][Int(@is_dense())]
}

pub inline fn PostingList.prefetch_for(self, record: u32) { @bytes.prefetch(@offset_for(record)) }

// Adds a record that comes after all of the list's. `length_of` gives the length of the field in an
// earlier record, or 0 if that was removed.
pub inline fn PostingList.push(edit self, record: u32, count: u32, length_of: fn(u32) -> u32) {
  require count >= 1

  at = @offset_for(record)
  word = (u64(record) * u64(not @is_dense())) << @count_bits | u64(count)
  if at + 4 <= @bytes.size and count < @count_mask() and word <= @place_mask() {
    @bytes.store_le32(at, u32(word))
    @size += 1
  } else {
    @make_room_and_push(Posting { record, count }, length_of)
  }
}

fn PostingList.make_room_and_push(edit self, posting: Posting, length_of: fn(u32) -> u32) {
  if @needs_new_form(posting.record) {
    var postings = @postings()
    postings.push(posting)
    self = PostingList.of(postings, length_of)
    return
  }

  if @is_dense() {
    block = Int(posting.record) / dense_block
    @grow_to((block + 1) * dense_block)
    @summarize(block, length_of)
  } else if @offset_for(posting.record) + 4 > @bytes.size {
    @grow_to(room_for(Int(@size) + 1))
    @summarize(@size / sparse_block, length_of)
  }

  @write(posting)
}

fn PostingList.needs_new_form(self, record: u32) -> Bool {
  if @is_dense() { return 2 * dense_share * Int(@size) < record }
  record > @place_mask() >> @count_bits or suits_dense(@size, record)
}

fn suits_dense(size: Size, last_record: u32) -> Bool {
  size >= 2 * sparse_block and dense_share * size > last_record
}

// How many places a sparse list of this size has room for.
fn room_for(size: Size) -> Size {
  if size > 4 * least_room { return size.round_up(sparse_block) }
  least_room * if size <= least_room { 1 } else if size <= 2 * least_room { 2 } else { 4 }
}

// A List would double its memory. This reserves what `capacity_for` gives, which wastes less.
fn PostingList.grow_to(edit self, places: Size) {
  size = (places - 1) * @place_size + 4
  @bytes.reserve_exact(capacity_for(size) - @bytes.size)
  @bytes.grow_to(size, 0)
}

// Rounds up to a number that has at most three significant bits.
fn capacity_for(size: Size) -> Size { size.round_up(1 << max(u64(size).bit_width() - 3, 0)) }

// The list has to have room.
inline fn PostingList.write(edit self, posting: Posting) {
  count = min(posting.count, @count_mask())
  if count == @count_mask() and posting.count > 1 { @summary_to_edit().large.push(posting) }
  word = if @is_dense() { count } else { posting.record << @count_bits | count }
  @bytes.store_le32(@offset_for(posting.record), word)
  @size += 1
}

// Makes a list in the form that suits these postings, which have to be in order.
pub fn PostingList.of(postings: [Posting], length_of: fn(u32) -> u32) -> PostingList {
  last = postings.last()?.record else return PostingList {}
  var list = PostingList {}
  if suits_dense(postings.size, last) {
    (list.place_size, list.count_bits) = (1, 8)
  } else if last > list.place_mask() >> list.count_bits {
    (list.place_size, list.count_bits) = (4, u8(min(8, last.leading_zeros())))
  }

  list.grow_to(
    if list.is_dense() { (Int(last) + 1).round_up(dense_block) } else { room_for(postings.size) }
  )
  for posting in postings { list.write(posting) }
  list.summarize((list.place_count() - 1) / list.block_size(), length_of)
  list
}

// Summarizes blocks until this many have been.
simd fn PostingList.summarize(edit self, count: Int, length_of: fn(u32) -> u32) {
  for block in @blocks().size..count {
    (from, to) = (block * @block_size(), (block + 1) * @block_size())
    var shortest = Shortest.new()
    @each(from, to, posting => shortest.add(posting.count, length_of(posting.record)))
    last_record = u32(@record_at(to - 1))

    edit summary = @summary_to_edit()
    first_peak = summary.block_peaks.size
    shortest.push_peaks(edit summary.block_peaks)
    for peak in summary.block_peaks[first_peak..] { peaks.include(edit summary.peaks, peak) }
    summary.blocks.push(Block { last_record, peaks_end: u32(summary.block_peaks.size) })
  }
}

// Gives the count that a record's place stands for.
inline fn PostingList.full_count(self, record: u32, stored: u32) -> u32 {
  if stored < @count_mask() { stored } else { @large_count(record) }
}

// With one bit or none for a count, a 1 is stored as all ones too.
fn PostingList.large_count(self, record: u32) -> u32 {
  summary = @summary else return 1
  at = summary.large.partition_point(posting => posting.record < record)
  if summary.large.get(at) is some(posting) and posting.record == record {
    posting.count
  } else {
    1
  }
}

inline fn PostingList.sparse_at(self, place: Int) -> Posting { @posting_in(@word_at(place)) }

inline fn PostingList.posting_in(self, word: u32) -> Posting {
  record = word >> @count_bits
  Posting { record, count: @full_count(record, word & @count_mask()) }
}

// Visits the postings in a range of places. In a dense list, it has to start at a multiple of 64.
inline fn PostingList.each(self, from: Int, to: Int, visit: fn(Posting)) {
  if not @is_dense() {
    for place in from..to { visit(@sparse_at(place)) }
    return
  }

  for base in from..to by 64 {
    counts = @bytes[base..base + 64]
    var present = masks.bitmask_x64(k => counts[k] != 0)
    while present != 0 {
      k = masks.first_set_bit(present)
      record = u32(base + k)
      visit(Posting { record, count: @full_count(record, counts[k]) })
      present = masks.clear_first_set_bit(present)
    }
  }
}

pub simd fn PostingList.postings(self) -> List<Posting> {
  var all = List<Posting>()
  @each(0, @place_count(), posting => all.push(posting))
  all
}

// The record that a place is for, or no_record past the last place.
pub inline fn PostingList.record_at(self, place: Size) -> Int {
  if place >= @place_count() { return no_record }
  if @is_dense() { place } else { @word_at(place) >> @count_bits }
}

// Returns the first place from `start` on that has a posting for this record or a later one, or
// else the number of places.
pub fn PostingList.find(self, start: Size, record: Int) -> Size {
  require start <= @place_count()

  end = @place_count()
  if @is_dense() {
    var place = min(max(start, record), end)
    while place < end and @bytes[place] == 0 { place += 1 }
    return place
  }

  block = @find_block(start / sparse_block, record)
  var low = max(start, block * sparse_block), size = min(end, (block + 1) * sparse_block) - low
  while size > 0 {
    half = size / 2
    low += (size - half) * Int(@word_at(low + half) >> @count_bits < record)
    size = half
  }

  low
}

// Returns the number of blocks if the record would be in the tail.
pub fn PostingList.find_block(self, first: Size, record: Int) -> Size {
  blocks = @blocks()
  if @is_dense() { return min(record / dense_block, blocks.size) }
  rising.gallop(blocks, min(first, blocks.size), record, block => block.last_record)
}

// A stretch of more blocks than this is likely to score about as much as the whole list.
const most_bounded_blocks = 4

// No posting from the block `first` to just before the record `end` scores more than this. Returns
// none if that takes in the tail or many blocks, so that the list's ceiling has to do.
pub fn PostingList.bound(self, first: Size, end: Int, scorer: Scorer) -> F64? {
  blocks = @blocks()
  for at in first..min(first + most_bounded_blocks, blocks.size) {
    if Int(blocks[at].last_record) + 1 >= end {
      return peaks.ceiling(@peaks_of(first, at + 1), scorer)
    }
  }

  none
}

// The peaks of a range of blocks.
inline fn PostingList.peaks_of(self, from: Int, to: Int) -> [Peak] {
  summary = @summary else return []
  first = if from == 0 { 0 } else { summary.blocks[from - 1].peaks_end }
  summary.block_peaks[first..summary.blocks[to - 1].peaks_end]
}

// The highest score in the whole list.
pub fn PostingList.ceiling(self, scorer: Scorer, length_of: fn(u32) -> u32) -> F64 {
  tail = @tail_ceiling(scorer, length_of)
  if @summary is some(summary) { max(peaks.ceiling(summary.peaks, scorer), tail) } else { tail }
}

simd fn PostingList.tail_ceiling(self, scorer: Scorer, length_of: fn(u32) -> u32) -> F64 {
  var shortest = Shortest.new()
  @each(
    @blocks().size * @block_size(),
    @place_count(),
    posting => shortest.add(posting.count, length_of(posting.record)),
  )
  shortest.ceiling(scorer)
}

pub fn PostingList.prefetch_start(self) { @bytes.prefetch(0) }

pub fn PostingList.prefetch_tail(self) {
  for line in 1..=4 { @bytes.prefetch(max(@bytes.size - 64 * line, 0)) }
  if @summary is some(summary) { summary.peaks.prefetch(0) }
}

// The new number of a record that isn't kept. No record keeps one so high.
pub const dropped = u32.max_value()

// Keeps the postings of the records that have a new number, under that number. `length_of` is given
// the new numbers, and `scratch` is only there to be reused.
pub simd fn PostingList.renumber(
  edit self,
  numbers: [u32],
  edit scratch: List<Posting>,
  length_of: fn(u32) -> u32,
) {
  scratch.grow_to(@size, Posting { record: 0, count: 0 })
  var kept = 0
  @each(0, @place_count(), posting => {
    number = numbers[posting.record]
    scratch[kept] = Posting { ..posting, record: number }
    kept += Int(number != dropped)
  })

  self = PostingList.of(scratch[..kept], length_of)
}
