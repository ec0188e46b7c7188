// Where one token occurs in one field, over all records.

import ./bm25 { Scorer }
import ./peaks { Peak }
import ./rising

// Comes after every record's number.
pub const no_record = 1 << 32

const block_size = 64

// The field's length is kept here, so that scoring a posting reads nothing else.
pub data Posting { record: u32, count: u32, length: u32 } where count >= 1

pub fn Posting.score(self, scorer: Scorer) -> F64 { scorer.score(@count, @length) }

fn Posting.peak(self) -> Peak { Peak { count: @count, length: @length } }

// Summarizes block_size postings in a row.
type Block { last_record: u32, peaks: List<Peak> }

// The postings are in order of record.
//
// The tail, after the last full block, has no summary. So a rare token needs no memory for one.
pub type PostingList {
  pub readonly postings: List<Posting> = [],
  blocks: List<Block> = [],
  peaks: List<Peak> = [],  // These cover all of the blocks.
}
  claim @blocks.size == @postings.size / block_size
  claim every i in 0..@postings.size {
    every j in 0..i { @postings[j].record < @postings[i].record }
  }

  claim every at, block in @blocks {
    block.last_record == @postings[at * block_size + block_size - 1].record
  }

  claim every i in 0..@blocks.size * block_size {
    @postings[i].is_under(@blocks[i / block_size].peaks) and @postings[i].is_under(@peaks)
  }

spec fn Posting.is_under(self, summary: [Peak]) -> Bool {
  peaks.is_covered(summary, @count, @length)
}

pub fn PostingList.new() -> PostingList { PostingList {} }

// Adds a record whose field of `length` tokens has the token `count` times.
pub fn PostingList.push(edit self, record: u32, count: u32, length: u32) {
  require count >= 1
  require @postings.is_empty() or @postings[@postings.size - 1].record < record
  claim @postings == old @postings + [Posting { record, count, length }]

  @postings.push(Posting { record, count, length })
  if @postings.size % block_size != 0 { return }

  var block = Block { last_record: record, peaks: [] }
  for posting in @postings.last_items(block_size) {
    peaks.include(edit block.peaks, posting.peak())
  }

  for peak in block.peaks { peaks.include(edit @peaks, peak) }
  @blocks.push(block)
}

// Returns the first posting from `start` on that's for this record or a later one, or else the
// number of postings.
pub fn PostingList.find(self, start: Size, record: Int) -> Size {
  require start <= @postings.size
  claim start <= result <= @postings.size
  claim every i in start..@postings.size { (@postings[i].record < record) == (i < result) }

  block_start = @find_block(start, record) * block_size
  rising.gallop(@postings, max(start, block_start), record, posting => posting.record)
}

// Returns the number of blocks if the record would be in the tail.
fn PostingList.find_block(self, start: Size, record: Int) -> Size {
  rising.gallop(@blocks, start / block_size, record, block => block.last_record)
}

// No record in a stretch that stops just before `end` scores more than `ceiling`.
pub data Bound { end: Int, ceiling: F64 }

// Bounds the stretch from this record to the end of its block, leaving out the postings before
// `start`.
pub fn PostingList.bound(self, start: Size, record: Int, scorer: Scorer) -> Bound {
  require start <= @postings.size
  claim result.end > record or record >= no_record
  claim every i in start..@postings.size {
    if record <= @postings[i].record < result.end { @postings[i].score(scorer) <= result.ceiling }
  }

  at = @find_block(start, record)
  block = @blocks.get(at) else return Bound { end: no_record, ceiling: @tail_ceiling(scorer) }
  prove every i in at * block_size..(at + 1) * block_size {
    @postings[i].score(scorer) <= peaks.ceiling(block.peaks, scorer)
  } by {
    peaks.ceiling_is_safe(block.peaks, scorer, @postings[i].count, @postings[i].length)
  }

  Bound { end: Int(block.last_record) + 1, ceiling: peaks.ceiling(block.peaks, scorer) }
}

// The highest score in the whole list.
pub fn PostingList.ceiling(self, scorer: Scorer) -> F64 {
  claim every posting in @postings { posting.score(scorer) <= result }

  prove every i in 0..@blocks.size * block_size {
    @postings[i].score(scorer) <= peaks.ceiling(@peaks, scorer)
  } by {
    peaks.ceiling_is_safe(@peaks, scorer, @postings[i].count, @postings[i].length)
  }

  max(peaks.ceiling(@peaks, scorer), @tail_ceiling(scorer))
}

fn PostingList.tail_ceiling(self, scorer: Scorer) -> F64 {
  claim result >= 0.0
  claim every i in @blocks.size * block_size..@postings.size {
    @postings[i].score(scorer) <= result
  }

  var highest = 0.0
  for posting in @postings[@blocks.size * block_size..] {
    highest = max(highest, posting.score(scorer))
  }

  highest
}

// Returns the postings of the records that have a new number, under that number.
pub fn PostingList.renumbered(self, numbers: [u32?]) -> PostingList {
  var list = PostingList.new()
  for posting in @postings {
    record = numbers[posting.record] else continue
    list.push(record, posting.count, posting.length)
  }

  list
}
