// One field of every record, as terms in the order that they were written.
//
// Phrases are matched here, so postings need no positions. Removing a record reads its terms here.

part proofs/texts

import masks
import ./numbering { is_renumbering, kept_before, source_of }
import ./phrase { Phrase, are_terms_at, is_ending_at, is_match_at, occurrences_in }
import ./postings { Posting }
import ./repeats
import ./rising { is_rising }

// A length of this or more is looked up in `starts`.
pub const long_length: u16 = 0xffff

// `low` and `lengths` have this many spare items at their ends, so that a whole block can be read
// from any place.
const block_size = 64

// A term is stored in three parts. It's first looked for in `low` alone, which has its lowest 8
// bits. `middle` has the next 16. `high` has the rest, and only reaches as far as the last term
// that has any.
pub type Texts {
  low: List<u8> = List.filled(block_size, u8(0)),
  middle: List<u16> = [],
  high: List<u8> = [],
  starts: List<u32> = [0],
  pub readonly lengths: List<u16> = List.filled(block_size, u16(0)),  // A removed record has 0.
}
  claim @starts.size >= 1 and @starts[0] == 0 and @starts[@starts.size - 1] == @middle.size
  claim every j in 0..@starts.size {
    every i in 0..j { @starts[i] <= @starts[j] }
  }
  claim @low.size == @middle.size + block_size and @high.size <= @middle.size
  claim @lengths.size == @starts.size - 1 + block_size
  claim every spare in @starts.size - 1..@lengths.size { @lengths[spare] == 0 }
  claim every record in 0..@starts.size - 1 {
    @lengths[record] == 0
      or @lengths[record] == min(@starts[record + 1] - @starts[record], long_length)
  }

// This includes the records that were removed since the last renumbering.
pub spec fn Texts.record_count(self) -> Int { @starts.size - 1 }

// How many tokens are stored, for all of those records.
pub spec fn Texts.stored_tokens(self) -> Int { @middle.size }

// The terms that a record was given.
pub spec fn Texts.text(self, record: Int) -> [u32] {
  opaque

  require 0 <= record < @record_count()
  claim result.size == @starts[record + 1] - @starts[record]
  claim every at in 0..result.size {
    result[at] == term_in(@low, @middle, @high, @starts[record] + at)
  }

  range_list(@starts[record], @starts[record + 1]).map(at => term_in(@low, @middle, @high, at))
}

spec fn term_in(low: [u8], middle: [u16], high: [u8], at: Int) -> u32 {
  joined(low.get(at) else 0, middle.get(at) else 0, high.get(at) else 0)
}

// What `length` gives, or 0 for a record that's still to come.
pub spec fn Texts.live_length(self, record: Int) -> u32 {
  if not (0 <= record < @record_count()) or @lengths[record] == 0 { return 0 }
  u32(@starts[record + 1] - @starts[record])
}

// How many tokens the records before `end` have, leaving out those that were removed.
pub spec fn Texts.total_before(self, end: Int) -> Int {
  decreases end
  claim result >= 0

  if end <= 0 { 0 } else { @total_before(end - 1) + @live_length(end - 1) }
}

pub spec fn Texts.total(self) -> Int { @total_before(@record_count()) }

// How often a record's text has a term.
pub spec fn Texts.frequency(self, record: Int, term: Int) -> Int {
  if 0 <= record < @record_count() { count_term(@text(record), term) } else { 0 }
}

pub spec fn count_term(text: [u32], term: Int) -> Int {
  claim 0 <= result <= text.size
  claim (result > 0) == any each in text { each == term }

  if text.last() is some(last) {
    count_term(text[..text.size - 1], term) + Int(last == term)
  } else {
    0
  }
}

// How many of a text's terms are among these.
pub spec fn count_any(text: [u32], terms: [u32]) -> Int {
  claim 0 <= result <= text.size
  claim (result > 0) == any each in text { terms.has(each) }

  if text.last() is some(last) {
    count_any(text[..text.size - 1], terms) + Int(terms.has(last))
  } else {
    0
  }
}

// Whether each of the records that `before` has is still here, or has been removed.
pub spec fn Texts.has_kept(self, before: Texts) -> Bool {
  before.record_count() <= @record_count() and every record in 0..before.record_count() {
    @text(record) == before.text(record)
      and (@live_length(record) == before.live_length(record) or @live_length(record) == 0)
  }
}

pub fn Texts.new() -> Texts {
  claim result.record_count() == 0 and result.stored_tokens() == 0

  Texts {}
}

// Adds the next record.
pub simd fn Texts.push(edit self, terms: [u32]) {
  spec added = (old self).record_count()
  claim @record_count() == added + 1 and @stored_tokens() == (old self).stored_tokens() + terms.size
  claim @text(added) == terms and @live_length(added) == terms.size
  claim every record in 0..added { @text(record) == (old self).text(record) }
  claim every record in 0..added { @live_length(record) == (old self).live_length(record) }
  claim @total() == (old self).total() + terms.size

  (start, end) = (@middle.size, @middle.size + terms.size)
  @low.grow_by(terms.size, 0)
  @middle.grow_by(terms.size, 0)
  edit low = @low[start..end]
  edit middle = @middle[start..end]
  var all: u32 = 0
  for at, term in terms {
    invariant if all >> 24 == 0 {
      every i in 0..at { terms[i] >> 24 == 0 }
    }

    low[at] = u8.wrap(term)
    middle[at] = u16.wrap(term >> 8)
    all |= term
  }

  if all >> 24 != 0 {
    @high.grow_to(start, 0)
    spec padded = @high
    for at, term in terms {
      invariant @high.size == start + at and @high[..start] == padded
      invariant every i in 0..at { @high[start + i] == terms[i] >> 24 }

      @high.push(u8(term >> 24))
    }
  }

  @lengths[@starts.size - 1] = u16.of(terms.size) else long_length
  @lengths.push(0)
  @starts.push(u32(end))
}

inline fn joined(low: u8, middle: u16, high: u8) -> u32 {
  u32(low) | u32(middle) << 8 | u32(high) << 24
}

inline fn Texts.term(self, at: Int) -> u32 { joined(@low[at], @middle[at], @high.get(at) else 0) }

// How many tokens the field has in this record, or 0 if the record was removed.
pub inline fn Texts.length(self, record: u32) -> u32 {
  claim result == @live_length(record)

  length = @lengths[record]
  if length < long_length { return length }
  @starts[Int(record) + 1] - @starts[record]
}

// How many tokens the records from this one on have.
pub fn Texts.size_from(self, record: u32) -> Int { @middle.size - @starts[record] }

// Pushes the record's terms whose lowest 8 bits pass a test.
pub inline fn Texts.push_terms_where(
  self,
  record: u32,
  test: fn(u8) -> Bool,
  edit terms: List<u32>,
) {
  claim record < @record_count() and terms == old terms + terms_where(@text(record), test)

  (start, end) = (Int(@starts[record]), Int(@starts[Int(record) + 1]))
  spec text = @text(record)
  var base = start
  while base < end {
    invariant start <= base
      and terms == old terms + terms_where(text[..min(base, end) - start], test)

    low = @low[base..base + block_size]
    proof low_parts(self, record)
    var places = masks.bitmask_x64(k => test(low[k])) & first_bits(end - base)
    spec var done = base
    while places != 0 {
      invariant base <= done <= min(base + block_size, end)
      invariant terms == old terms + terms_where(text[..done - start], test)
      invariant every k in 0..64 {
        has_bit(places, k) == (done <= base + k < end and test(low[k]))
      }

      at = base + masks.first_set_bit(places)
      prove every i in done - start..at - start {
        not has_bit(places, i + start - base) and not test(u8.wrap(text[i]))
      }

      proof none_passes(text, done - start, at - start, test)
      terms.push(@term(at))
      spec done = at + 1
      places = masks.clear_first_set_bit(places)
    }

    prove every i in done - start..min(base + block_size, end) - start {
      not has_bit(places, i + start - base) and not test(u8.wrap(text[i]))
    }

    proof none_passes(text, done - start, min(base + block_size, end) - start, test)
    base += block_size
  }
}

pub spec fn terms_where(text: [u32], test: fn(u8) -> Bool) -> [u32] {
  text.filter(term => test(u8.wrap(term)))
}

// A mask of the lowest `count` bits, or of all 64.
inline fn first_bits(count: Int) -> u64 {
  claim every k in 0..64 { has_bit(result, k) == (k < count) }

  u64.max_value() >> max(64 - count, 0)
}

// Pushes the record's terms onto `terms`.
pub simd fn Texts.remove(edit self, record: u32, edit terms: List<u32>) {
  claim @record_count() == (old self).record_count()
    and @stored_tokens() == (old self).stored_tokens()
  claim record < @record_count() and terms == old terms + @text(record)
  claim every each in 0..@record_count() { @text(each) == (old self).text(each) }
  claim every each in 0..@record_count() {
    @live_length(each) == if each == record { 0 } else { (old self).live_length(each) }
  }

  claim @total() == (old self).total() - (old self).live_length(record)

  (start, end) = (Int(@starts[record]), Int(@starts[Int(record) + 1]))
  if start < @high.size {
    for at in start..end {
      invariant terms == old terms + @text(record)[..at - start]

      terms.push(@term(at))
    }
  } else {
    (low, middle) = (@low[start..end], @middle[start..end])
    for at, bits in middle {
      invariant terms == old terms + @text(record)[..at]

      terms.push(joined(low[at], bits, 0))
    }
  }

  @lengths[record] = 0
}

pub inline fn Texts.prefetch_start(self, record: u32) { @starts.prefetch(record) }

pub inline fn Texts.prefetch_whole(self, record: u32) {
  start = Int(@starts[record])
  for at in start..min(Int(@starts[Int(record) + 1]), start + 256) + 32 by 32 {
    @low.prefetch(at)
    @middle.prefetch(at)
  }
}

pub inline fn Texts.prefetch_text(self, record: u32) {
  (start, end) = (Int(@starts[record]), Int(@starts[Int(record) + 1]))
  for line in 0..6 { @low.prefetch(min(start + 64 * line, end)) }
}

internal inline fn Texts.occurrences(self, record: u32, phrase: Phrase) -> u32 {
  require not phrase.is_empty()
  proved require phrase.is_valid()
  claim record < @record_count() and result == occurrences_in(@text(record), phrase)

  if phrase.terms.is_empty() { return @count_endings(record, phrase) }
  (start, stop) = (Int(@starts[record]), Int(@starts[Int(record) + 1]))
  if phrase.terms.size <= stop - start and repeats.is_repetitive(phrase.terms) {
    return @count_repetitive(record, phrase)
  }

  var count: u32 = 0, base = start
  while base + phrase.terms.size <= stop {
    invariant start <= base and count == @count_between(start, base, stop, phrase)

    var places = @likely_places(base, phrase.terms)
    spec likely = places
    spec var from = 0
    while places != 0 {
      invariant 0 <= from <= block_size
        and count == @count_between(start, base + from, stop, phrase)
      invariant every k in 0..64 { has_bit(places, k) == (k >= from and has_bit(likely, k)) }

      at = base + masks.first_set_bit(places)
      proof none_between(self, start, base + from, at, stop, phrase)
      if @has_at(at, stop, phrase.terms)
          and @has_ending(at + phrase.terms.size, stop, phrase.endings) {
        count += 1
      }

      spec from = at + 1 - base
      places = masks.clear_first_set_bit(places)
    }

    proof none_between(self, start, base + from, base + block_size, stop, phrase)
    base += block_size
  }

  proof count_is_whole(self, record, phrase, base)
  count
}

fn Texts.count_endings(self, record: u32, phrase: Phrase) -> u32 {
  require phrase.terms.is_empty() and not phrase.endings.is_empty()
  proved require phrase.is_valid()
  claim record < @record_count() and result == occurrences_in(@text(record), phrase)

  (start, stop) = (Int(@starts[record]), Int(@starts[Int(record) + 1]))
  var count: u32 = 0
  for at in start..stop { count += u32(@has_ending(at, stop, phrase.endings)) }

  proof counts_agree_before(self, record, phrase, stop - start)
  count
}

fn Texts.count_repetitive(self, record: u32, phrase: Phrase) -> u32 {
  require phrase.terms.size >= 1
  proved require phrase.is_valid()
  claim record < @record_count() and result == occurrences_in(@text(record), phrase)

  (start, stop) = (Int(@starts[record]), Int(@starts[Int(record) + 1]))
  text = List.filled_by(stop - start, at => @term(start + at))
  u32(repeats.count(text, phrase))
}

// Returns a posting for each record from `first` on that has the phrase. It reads their texts as
// one.
internal simd fn Texts.count_from(self, first: u32, phrase: Phrase) -> List<Posting> {
  require not phrase.is_empty()
  proved require phrase.is_valid()
  claim @is_found(first, @record_count(), phrase, result)

  if not phrase.endings.is_empty() or repeats.is_repetitive(phrase.terms) {
    return @count_in_each(first, phrase)
  }

  var found = List<Posting>(), record = Int(first), count: u32 = 0, base = Int(@starts[first])
  while base + phrase.terms.size <= @middle.size {
    var places = @likely_places(base, phrase.terms)
    spec likely = places
    spec var scanned = base
    while places != 0 {
      invariant base <= scanned <= base + block_size
      invariant every k in 0..64 {
        has_bit(places, k) == (base + k >= scanned and has_bit(likely, k))
      }

      at = base + masks.first_set_bit(places)
      proof scan_passes(self, first, record, scanned, at, phrase, found, count)
      if @has_at(at, @middle.size, phrase.terms) {
        while @starts[record + 1] <= at {
          proof scan_leaves(self, first, record, at, phrase, found, count)
          if count > 0 {
            found.push(Posting { record: u32(record), count: replace(edit count, 0) })
          }

          record += 1
        }

        count += u32(at + phrase.terms.size <= @starts[record + 1])
      }

      prove @is_scanned(first, record, at + 1, phrase, found, count)
      spec scanned = at + 1
      places = masks.clear_first_set_bit(places)
    }

    proof scan_passes(self, first, record, scanned, base + block_size, phrase, found, count)
    base += block_size
  }

  proof scan_ends(self, first, record, base, phrase, found, count)
  if count > 0 { found.push(Posting { record: u32(record), count }) }
  found
}

// Does what `count_from` does, a record at a time.
fn Texts.count_in_each(self, first: u32, phrase: Phrase) -> List<Posting> {
  require not phrase.is_empty(), first < @starts.size
  proved require phrase.is_valid()
  claim @is_found(first, @record_count(), phrase, result)

  var found = List<Posting>()
  for record in Int(first)..@starts.size - 1 {
    count = @occurrences(u32(record), phrase)
    if count > 0 { found.push(Posting { record: u32(record), count }) }
  }

  found
}

// Sets a bit for each place in a block where these terms may start, going by the lowest bits of
// three of them.
inline fn Texts.likely_places(self, base: Int, terms: [u32]) -> u64 {
  require terms.size >= 1
  claim every at in base..base + block_size {
    if @is_at(at, terms) { has_bit(result, at - base) }
  }

  (second, last) = (min(1, terms.size - 1), terms.size - 1)
  lows = [u8.wrap(terms[0]), u8.wrap(terms[second]), u8.wrap(terms[last])]
  span = @low[base..base + last + block_size]
  (head, next, tail) =
    (span[..block_size], span[second..second + block_size], span[last..last + block_size])

  masks.bitmask_x64(k => (head[k] == lows[0]) & (next[k] == lows[1]) & (tail[k] == lows[2]))
}

// Whether these terms start here, and end by `stop`.
inline fn Texts.has_at(self, at: Int, stop: Int, terms: [u32]) -> Bool {
  proved require at >= 0 and stop <= @middle.size
  claim result == (at + terms.size <= stop and @is_at(at, terms))

  if at + terms.size > stop { return false }
  for offset, term in terms {
    if @term(at + offset) != term { return false }
  }

  true
}

// Whether a phrase that stops just before this place has the ending that it needs, before `stop`.
inline fn Texts.has_ending(self, at: Int, stop: Int, endings: [u32]) -> Bool {
  proved require at >= 0 and stop <= @middle.size and is_rising(endings)
  claim result == @is_ending(at, stop, endings)

  endings.is_empty() or (at < stop and rising.has(endings, @term(at)))
}

// Whether the second text is the first, with each term under its new number.
pub spec fn is_renamed(before: [u32], after: [u32], new_terms: [u32?]) -> Bool {
  after.size == before.size and every at in 0..before.size {
    before[at] < new_terms.size and new_terms[before[at]] == after[at]
  }
}

// Whether these are the texts that `before` has for the records that have a new number.
pub spec fn Texts.is_renumbered(
  self,
  before: Texts,
  new_records: [u32?],
  new_terms: [u32?],
) -> Bool {
  new_records.size == before.record_count()
    and @record_count() == kept_before(new_records, new_records.size)
    and every record, number in new_records {
      if number is some(new) {
        new < @record_count()
          and @live_length(new) == before.live_length(record)
          and is_renamed(before.text(record), @text(new), new_terms)
      }
    }
}

// Keeps the records that have a new number, and gives their terms new numbers too.
internal fn Texts.renumber(edit self, new_records: [u32?], new_terms: [u32?]) {
  require new_records.size == @starts.size - 1
  proved require is_renumbering(new_records) and is_renumbering(new_terms)
  claim @is_renumbered(old self, new_records, new_terms)

  spec before = self
  var to = 0, kept = 0, start = 0
  edit low = @low[..]
  edit middle = @middle[..]
  edit high = @high[..]
  for record, number in new_records {
    invariant 0 <= kept <= record and kept == kept_before(new_records, record)
    invariant @starts.size == before.starts.size and @lengths.size == before.lengths.size
    invariant start == before.starts[record]
      and 0 <= to <= start
      and @starts[kept] == to
      and @starts[0] == 0
    invariant every i in record + 1..@starts.size { @starts[i] == before.starts[i] }
    invariant every i in record..@lengths.size { @lengths[i] == before.lengths[i] }
    invariant every j in 0..kept + 1 {
      every i in 0..j { @starts[i] <= @starts[j] }
    }

    invariant every i in 0..kept {
      @lengths[i] == 0 or @lengths[i] == min(@starts[i + 1] - @starts[i], long_length)
    }

    invariant every i in start..middle.size {
      term_in(low, middle, high, i) == term_in(before.low, before.middle, before.high, i)
    }

    invariant every r in 0..record {
      if new_records[r] is some(new) {
        new < kept
          and @lengths[new] == before.lengths[r]
          and @starts[new + 1] - @starts[new] == before.starts[r + 1] - before.starts[r]
      }
    }

    invariant every r in 0..record {
      if new_records[r] is some(new) {
        every i in @starts[new]..@starts[new + 1] {
          new_terms.get(
            term_in(before.low, before.middle, before.high, i - @starts[new] + before.starts[r])
          ) == some(some(term_in(low, middle, high, i)))
        }
      }
    }

    end = Int(@starts[record + 1])
    if number is not none {
      move_terms(edit low, edit middle, edit high, start, end, to, new_terms)
      to += end - start
      @lengths[kept] = @lengths[record]
      kept += 1
      @starts[kept] = u32(to)
    }

    start = end
  }

  cut(edit @low, to + block_size)
  cut(edit @middle, to)
  cut(edit @high, to)
  cut(edit @starts, kept + 1)
  cut(edit @lengths, kept + block_size)
  @lengths[kept..].fill(0)
}

// Moves the terms in a range down to `first`, under their new numbers. None of those is larger than
// the old one, so `high` needn't grow.
inline fn move_terms(
  edit low: [u8],
  edit middle: [u16],
  edit high: [u8],
  start: Int,
  end: Int,
  first: Int,
  new_terms: [u32?],
) {
  proved require 0 <= first <= start <= end <= middle.size <= low.size, is_renumbering(new_terms)
  claim every i in 0..middle.size {
    if i < first or i >= end {
      term_in(low, middle, high, i) == term_in(old low, old middle, old high, i)
    }
  }

  claim every i in first..first + end - start {
    new_terms.get(term_in(old low, old middle, old high, i - first + start))
      == some(some(term_in(low, middle, high, i)))
  }

  for at in start..end {
    spec next = first + at - start

    invariant every i in 0..middle.size {
      if i < first or i >= at {
        term_in(low, middle, high, i) == term_in(old low, old middle, old high, i)
      }
    }

    invariant every i in first..next {
      new_terms.get(term_in(old low, old middle, old high, i - first + start))
        == some(some(term_in(low, middle, high, i)))
    }

    to = first + (at - start)
    term = new_terms[joined(low[at], middle[at], high.get(at) else 0)]
      else panic("a record keeps its terms")
    (low[to], middle[to]) = (u8.wrap(term), u16.wrap(term >> 8))
    if to < high.size { high[to] = u8(term >> 24) }
  }
}

fn cut<T>(edit list: List<T>, size: Size) {
  list.truncate(size)
  list.shrink_to_fit()
}
