// One field of every record, as terms in the order that they were written.
//
// Phrases are matched here, so postings need no positions. Removing a record reads its terms here.

import hint
import masks

// A length of this or more is looked up in `starts`.
const long_length: u16 = 0xffff

// `low` and `lengths` have this many spare items at their ends, so that a whole block can be read
// from any place.
const block_size = 64

// A term is stored in three parts. A phrase is first looked for in `low` alone, which has its
// lowest 8 bits. `middle` has the next 15, above a bit that marks the term's first place in its
// record. `high` has the rest, and only reaches as far as the last term that has any.
pub type Texts {
  low: List<u8> = List.filled(block_size, u8(0)),
  middle: List<u16> = [],
  high: List<u16> = [],
  starts: List<u32> = [0],
  pub readonly lengths: List<u16> = List.filled(block_size, u16(0)),  // A removed record has 0.
}

pub fn Texts.new() -> Texts { Texts {} }

// Adds the next record. `firsts` has a 1 where a term is the first of its kind in the whole record.
pub simd fn Texts.push(edit self, terms: [u32], firsts: [u8]) {
  require firsts.size == terms.size

  (start, end) = (@middle.size, @middle.size + terms.size)
  @low.grow_by(terms.size, 0)
  @middle.grow_by(terms.size, 0)
  edit low = @low[start..end]
  edit middle = @middle[start..end]
  var all: u32 = 0
  for at, term in terms {
    low[at] = u8.wrap(term)
    middle[at] = u16.wrap(term >> 8 << 1) | u16(firsts[at])
    all |= term
  }

  if all >> 23 != 0 {
    @high.grow_to(start, 0)
    for term in terms { @high.push(u16(term >> 23)) }
  }

  @lengths[@starts.size - 1] = u16.of(terms.size) else long_length
  @lengths.push(0)
  @starts.push(u32(end))
}

inline fn Texts.term(self, at: Int) -> u32 {
  u32(@low[at]) | u32(@middle[at] >> 1) << 8 | u32(@high.get(at) else 0) << 23
}

// How many tokens the field has in this record, or 0 if the record was removed.
pub inline fn Texts.length(self, record: u32) -> u32 {
  length = @lengths[record]
  if length < long_length { return length }
  hint.cold_path()
  @starts[Int(record) + 1] - @starts[record]
}

// Gives `visit` each of the record's terms, with the 1 or 0 that it had in `firsts`.
pub inline fn Texts.remove(edit self, record: u32, visit: fn(u32, u32)) {
  (start, end) = (Int(@starts[record]), Int(@starts[Int(record) + 1]))
  if start < @high.size {
    for at in start..end { visit(@term(at), @middle[at] & 1) }
  } else {
    (low, middle) = (@low[start..end], @middle[start..end])
    for at, bits in middle { visit(u32(low[at]) | u32(bits >> 1) << 8, bits & 1) }
  }

  @lengths[record] = 0
}

pub inline fn Texts.prefetch_start(self, record: u32) { @starts.prefetch(record) }

pub inline fn Texts.prefetch_whole(self, record: u32) {
  start = Int(@starts[record])
  for at in start..min(Int(@starts[Int(record) + 1]), start + 256) + 32 by 32 {
    @low.prefetch(at)
    @middle.prefetch(at)
  }
}

pub inline fn Texts.prefetch_text(self, record: u32) {
  (start, end) = (Int(@starts[record]), Int(@starts[Int(record) + 1]))
  for line in 0..6 { @low.prefetch(min(start + 64 * line, end)) }
}

// How often the record has these terms in a row. The occurrences may overlap.
pub inline fn Texts.occurrences(self, record: u32, phrase: [u32]) -> u32 {
  require phrase.size >= 2

  last = phrase.size - 1
  (first_low, second_low, last_low) =
    (u8.wrap(phrase[0]), u8.wrap(phrase[1]), u8.wrap(phrase[last]))
  end = Int(@starts[Int(record) + 1]) - last
  var count: u32 = 0
  for base in Int(@starts[record])..end by block_size {
    (head, tail) = (@low[base..base + block_size + 1], @low[base + last..base + last + block_size])
    var places = masks.bitmask_x64(k => {
      (head[k] == first_low) & (head[k + 1] == second_low) & (tail[k] == last_low)
    })

    while places != 0 {
      at = base + masks.first_set_bit(places)
      if at < end and @has_at(at, phrase) { count += 1 }
      places = masks.clear_first_set_bit(places)
    }
  }

  count
}

inline fn Texts.has_at(self, at: Int, phrase: [u32]) -> Bool {
  for offset, term in phrase {
    if @term(at + offset) != term { return false }
  }

  true
}

// Keeps the records that have a new number, and gives their terms new numbers too. No term's may
// be larger than its old one.
pub fn Texts.renumber(edit self, new_records: [u32?], new_terms: [u32?]) {
  require new_records.size == @starts.size - 1

  var to = 0, kept = 0, start = 0
  for record, number in new_records {
    end = Int(@starts[record + 1])
    if number is not none {
      for at in start..end {
        term = new_terms[@term(at)] else panic("a record keeps its terms")
        @low[to] = u8.wrap(term)
        @middle[to] = u16.wrap(term >> 8 << 1) | (@middle[at] & 1)
        if to < @high.size { @high[to] = u16(term >> 23) }
        to += 1
      }

      @lengths[kept] = @lengths[record]
      kept += 1
      @starts[kept] = u32(to)
    }

    start = end
  }

  cut(edit @low, to + block_size)
  cut(edit @middle, to)
  cut(edit @high, to)
  cut(edit @starts, kept + 1)
  cut(edit @lengths, kept + block_size)
  @lengths[kept..].fill(0)
}

fn cut<T>(edit list: List<T>, size: Size) {
  list.truncate(size)
  list.shrink_to_fit()
}
