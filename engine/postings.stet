// Where one token occurs in one field, over all records.

import ./rising

// The field's length is kept here, so that scoring a posting reads nothing else.
pub data Posting { record: u32, count: u32, length: u32, first_position: u32 } where count >= 1

// The postings are in order of record. Each one's positions are a rising run in `positions`.
pub type PostingList { pub readonly postings: List<Posting> = [], positions: List<u32> = [] }

pub fn PostingList.new() -> PostingList { PostingList {} }

// Adds a record whose field of `length` tokens has the token at these positions.
pub fn PostingList.push(edit self, record: u32, length: u32, positions: [u32]) {
  require positions.size >= 1
  require @postings.is_empty() or @postings[@postings.size - 1].record < record

  first_position = u32(@positions.size)
  @postings.push(Posting { record, count: u32(positions.size), length, first_position })
  @positions.extend(positions)
}

// Returns the first posting from `start` on that's for this record or a later one, or else the
// number of postings.
pub fn PostingList.find(self, start: Size, record: Int) -> Size {
  require start <= @postings.size

  rising.gallop(@postings, start, record, posting => posting.record)
}

pub fn PostingList.positions_of(self, posting: Posting) -> [u32] {
  from self

  @positions[posting.first_position..Int(posting.first_position) + posting.count]
}

// Returns the postings of the records that have a new number, under that number.
pub fn PostingList.renumbered(self, numbers: [u32?]) -> PostingList {
  var list = PostingList.new()
  for posting in @postings {
    record = numbers[posting.record] else continue
    list.push(record, posting.length, @positions_of(posting))
  }

  list
}
