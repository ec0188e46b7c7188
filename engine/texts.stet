// One field of every record, as terms in the order that they were written.
//
// Phrases are matched here, so postings need no positions. Removing a record reads its terms here.

import masks

// A length of this or more is looked up in `starts`.
pub const long_length: u16 = 0xffff

// `low` and `lengths` have this many spare items at their ends, so that a whole block can be read
// from any place.
const block_size = 64

// A term is stored in three parts. It's first looked for in `low` alone, which has its lowest 8
// bits. `middle` has the next 16. `high` has the rest, and only reaches as far as the last term
// that has any.
pub type Texts {
  low: List<u8> = List.filled(block_size, u8(0)),
  middle: List<u16> = [],
  high: List<u8> = [],
  starts: List<u32> = [0],
  pub readonly lengths: List<u16> = List.filled(block_size, u16(0)),  // A removed record has 0.
}

pub fn Texts.new() -> Texts { Texts {} }

// Adds the next record.
pub simd fn Texts.push(edit self, terms: [u32]) {
  (start, end) = (@middle.size, @middle.size + terms.size)
  @low.grow_by(terms.size, 0)
  @middle.grow_by(terms.size, 0)
  edit low = @low[start..end]
  edit middle = @middle[start..end]
  var all: u32 = 0
  for at, term in terms {
    low[at] = u8.wrap(term)
    middle[at] = u16.wrap(term >> 8)
    all |= term
  }

  if all >> 24 != 0 {
    @high.grow_to(start, 0)
    for term in terms { @high.push(u8(term >> 24)) }
  }

  @lengths[@starts.size - 1] = u16.of(terms.size) else long_length
  @lengths.push(0)
  @starts.push(u32(end))
}

inline fn joined(low: u8, middle: u16, high: u8) -> u32 {
  u32(low) | u32(middle) << 8 | u32(high) << 24
}

inline fn Texts.term(self, at: Int) -> u32 { joined(@low[at], @middle[at], @high.get(at) else 0) }

// How many tokens the field has in this record, or 0 if the record was removed.
pub inline fn Texts.length(self, record: u32) -> u32 {
  length = @lengths[record]
  if length < long_length { return length }
  @starts[Int(record) + 1] - @starts[record]
}

// How many terms the records from this one on have.
pub fn Texts.size_from(self, record: u32) -> Int { @middle.size - @starts[record] }

// Visits the record's terms whose lowest 8 bits pass a test.
pub inline fn Texts.each_term_where(self, record: u32, test: fn(u8) -> Bool, visit: fn(u32)) {
  end = Int(@starts[Int(record) + 1])
  for base in Int(@starts[record])..end by block_size {
    low = @low[base..base + block_size]
    var places =
      masks.bitmask_x64(k => test(low[k])) & (u64.max_value() >> max(base + block_size - end, 0))
    while places != 0 {
      visit(@term(base + masks.first_set_bit(places)))
      places = masks.clear_first_set_bit(places)
    }
  }
}

// Pushes the record's terms onto `terms`.
pub simd fn Texts.remove(edit self, record: u32, edit terms: List<u32>) {
  (start, end) = (Int(@starts[record]), Int(@starts[Int(record) + 1]))
  if start < @high.size {
    for at in start..end { terms.push(@term(at)) }
  } else {
    (low, middle) = (@low[start..end], @middle[start..end])
    for at, bits in middle { terms.push(joined(low[at], bits, 0)) }
  }

  @lengths[record] = 0
}

pub inline fn Texts.prefetch_start(self, record: u32) { @starts.prefetch(record) }

pub inline fn Texts.prefetch_whole(self, record: u32) {
  start = Int(@starts[record])
  for at in start..min(Int(@starts[Int(record) + 1]), start + 256) + 32 by 32 {
    @low.prefetch(at)
    @middle.prefetch(at)
  }
}

pub inline fn Texts.prefetch_text(self, record: u32) {
  (start, end) = (Int(@starts[record]), Int(@starts[Int(record) + 1]))
  for line in 0..6 { @low.prefetch(min(start + 64 * line, end)) }
}

// How often the record has these terms in a row. The occurrences may overlap.
pub inline fn Texts.occurrences(self, record: u32, phrase: [u32]) -> u32 {
  var count: u32 = 0
  @each_place(@starts[record], @starts[Int(record) + 1], phrase, _ => { count += 1 })
  count
}

// Gives `visit` each record from `first` on that has these terms in a row, and how often it does.
pub simd fn Texts.count_from(self, first: u32, phrase: [u32], visit: fn(u32, u32)) {
  var record = Int(first), count: u32 = 0
  @each_place(@starts[first], @middle.size, phrase, at => {
    if @starts[record + 1] <= at {
      if count > 0 { visit(u32(record), replace(edit count, 0)) }
      while @starts[record + 1] <= at { record += 1 }
    }

    count += u32(at + phrase.size <= @starts[record + 1])
  })

  if count > 0 { visit(u32(record), count) }
}

// Visits each place in a range where the whole phrase starts.
inline fn Texts.each_place(self, start: Int, stop: Int, phrase: [u32], visit: fn(Int)) {
  require phrase.size >= 1

  (second, last) = (min(1, phrase.size - 1), phrase.size - 1)
  lows = [u8.wrap(phrase[0]), u8.wrap(phrase[second]), u8.wrap(phrase[last])]
  end = stop - last
  for base in start..end by block_size {
    span = @low[base..base + last + block_size]
    (head, next, tail) =
      (span[..block_size], span[second..second + block_size], span[last..last + block_size])
    var places =
      masks.bitmask_x64(k => (head[k] == lows[0]) & (next[k] == lows[1]) & (tail[k] == lows[2]))
    while places != 0 {
      at = base + masks.first_set_bit(places)
      if at < end and @has_at(at, phrase) { visit(at) }
      places = masks.clear_first_set_bit(places)
    }
  }
}

inline fn Texts.has_at(self, at: Int, phrase: [u32]) -> Bool {
  for offset, term in phrase {
    if @term(at + offset) != term { return false }
  }

  true
}

// Keeps the records that have a new number, and gives their terms new numbers too. No term's may
// be larger than its old one.
pub fn Texts.renumber(edit self, new_records: [u32?], new_terms: [u32?]) {
  require new_records.size == @starts.size - 1

  var to = 0, kept = 0, start = 0
  edit low = @low[..]
  edit middle = @middle[..]
  edit high = @high[..]
  for record, number in new_records {
    end = Int(@starts[record + 1])
    if number is not none {
      for at in start..end {
        term = new_terms[joined(low[at], middle[at], high.get(at) else 0)]
          else panic("a record keeps its terms")
        (low[to], middle[to]) = (u8.wrap(term), u16.wrap(term >> 8))
        if to < high.size { high[to] = u8(term >> 24) }
        to += 1
      }

      @lengths[kept] = @lengths[record]
      kept += 1
      @starts[kept] = u32(to)
    }

    start = end
  }

  cut(edit @low, to + block_size)
  cut(edit @middle, to)
  cut(edit @high, to)
  cut(edit @starts, kept + 1)
  cut(edit @lengths, kept + block_size)
  @lengths[kept..].fill(0)
}

fn cut<T>(edit list: List<T>, size: Size) {
  list.truncate(size)
  list.shrink_to_fit()
}
