// The loops in which a search reads a list's postings.

part of postings

// A posting that a search has found. `slot` is its position among the candidates that were looked
// up.
pub data Hit { record: u32, count: u32, slot: u32 }

// What a dense list holds for a count that doesn't fit.
const large_mark = 255

const no_hit = Hit { record: 0, count: 0, slot: 0 }

// Pushes the postings in a range of places that pass the cutoff, and perhaps a few with large
// counts that don't. It skips each block whose peaks don't pass, and returns how many places it
// read.
pub simd fn PostingList.collect(
  self,
  start: Size,
  stop: Size,
  cutoff: Cutoff,
  lengths: [u16],
  edit hits: List<Hit>,
) -> Int {
  block_count = @blocks().size
  var from = start, block = start / @block_size(), visited = 0
  while from < stop {
    to = min((block + 1) * @block_size(), stop)
    if block >= block_count
        or @peaks_of(block, block + 1)
          .any(peak => cutoff.passes(F32(peak.count), F32(peak.length))) {
      if @is_dense() {
        @collect_dense(from, to, cutoff, lengths, edit hits)
      } else {
        @collect_sparse(from, to, cutoff, lengths, edit hits)
      }

      visited += to - from
    }

    (from, block) = (to, block + 1)
  }

  visited
}

inline fn PostingList.collect_sparse(
  self,
  from: Int,
  to: Int,
  cutoff: Cutoff,
  lengths: [u16],
  edit hits: List<Hit>,
) {
  var size = hits.size
  hits.grow_by(to - from, no_hit)
  for place in from..to {
    posting = @sparse_at(place)
    hits[size] = Hit { record: posting.record, count: posting.count, slot: 0 }
    size += Int(cutoff.passes(F32(posting.count), F32(lengths[posting.record])))
  }

  hits.truncate(size)
}

inline fn PostingList.collect_dense(
  self,
  from: Int,
  to: Int,
  cutoff: Cutoff,
  lengths: [u16],
  edit hits: List<Hit>,
) {
  for base in from / 64 * 64..to by 64 {
    counts = @bytes[base..base + 64]
    sizes = lengths[base..base + 64]
    var chosen = masks.bitmask_x64(k => cutoff.passes(F32(counts[k]), F32(sizes[k])))
    chosen |= masks.bitmask_x64(k => (counts[k] == large_mark) & (sizes[k] != 0))
    chosen &= (u64.max_value() <<% max(from - base, 0))
      & (u64.max_value() >> max(base + 64 - to, 0))
    while chosen != 0 {
      k = masks.first_set_bit(chosen)
      record = u32(base + k)
      hits.push(Hit { record, count: @full_count(record, counts[k]), slot: 0 })
      chosen = masks.clear_first_set_bit(chosen)
    }
  }
}

// Adds the estimates from the place `start` to just before the record `end` to a table, whose first
// sum is for the record `first`, a multiple of 64. Returns the place that it stopped at.
pub inline fn PostingList.add_to_table(
  self,
  start: Size,
  first: Int,
  end: Int,
  estimator: Estimator,
  texts: Texts,
  edit sums: [F32],
) -> Size {
  if @is_dense() {
    return @add_dense_to_table(start, first, end, estimator, texts, edit sums)
  }

  (bytes, step, place_mask) = (@bytes[..], Int(@place_size), @place_mask())
  (bits, mask, lengths) = (@count_bits, @count_mask(), texts.lengths[..])
  var at = step * start
  stop = step * Int(@size)
  while at < stop {
    word = bytes.load_le32(at) & place_mask
    record = word >> bits
    if record >= end { break }
    bytes.prefetch(at + 256)
    var count = word & mask, length = u32(lengths[record])
    if count == mask or length == long_length {
      (count, length) = (@full_count(record, count), texts.length(record))
    }

    sums[record - first] += estimator.estimate(F32(count * u32(length != 0)), F32(length))
    at += step
  }

  at / step
}

inline fn PostingList.add_dense_to_table(
  self,
  start: Size,
  first: Int,
  end: Int,
  estimator: Estimator,
  texts: Texts,
  edit sums: [F32],
) -> Size {
  stop = min(end, @place_count())
  for base in start / 64 * 64..stop by 64 {
    (counts, lengths) = (@bytes[base..base + 64], texts.lengths[base..base + 64])
    edit row = sums[base - first..base - first + 64]
    if base >= start
        and base + 64 <= stop
        and masks.bitmask_x64(k => (counts[k] == large_mark) | (lengths[k] == long_length)) == 0 {
      for k in 0..64 {
        count = if lengths[k] == 0 { 0 } else { counts[k] }
        row[k] += estimator.estimate(F32(count), F32(lengths[k]))
      }

      continue
    }

    for record in u32(max(base, start))..u32(min(base + 64, stop)) {
      if lengths[record - base] == 0 { continue }
      count = @full_count(record, counts[record - base])
      row[record - base] += estimator.estimate(F32(count), F32(texts.length(record)))
    }
  }

  stop
}

// Adds a dense list's estimate to each candidate.
pub fn PostingList.add_dense(
  self,
  edit candidates: [Candidate],
  estimator: Estimator,
  texts: Texts,
) {
  for each in candidates { @bytes.prefetch(each.record) }
  for edit each in candidates {
    count = @full_count(each.record, @bytes.get(each.record) else 0)
    each.estimate += estimator.estimate(F32(count), F32(texts.length(each.record)))
  }
}

// Sets `hits` to the postings of these candidates, which have to be in order.
pub fn PostingList.look_up(self, candidates: [Candidate], edit hits: List<Hit>) {
  // With far fewer postings than candidates, it's quicker to look for those among these.
  if candidates.size > 16 * Int(@size) and not @is_dense() {
    hits.clear()
    var slot: Size = 0
    for place in 0..Int(@size) {
      posting = @sparse_at(place)
      slot = rising.gallop(candidates, slot, posting.record, each => each.record)
      if candidates.get(slot)?.record != posting.record { continue }
      hits.push(Hit { record: posting.record, count: posting.count, slot: u32(slot) })
    }

    return
  }

  hits.truncate(candidates.size)
  hits.grow_to(candidates.size, no_hit)
  for slot, each in candidates {
    hits[slot] = Hit { record: each.record, count: u32.max_value(), slot: u32(slot) }
  }

  @narrow(edit hits)
}

// Keeps the hits whose records are in this list too, and lowers each count to this list's. The hits
// have to be in order.
pub simd fn PostingList.narrow(self, edit hits: List<Hit>) {
  if @is_dense() { return @narrow_dense(edit hits) }
  if hits.size <= lanes { return @narrow_by_search(0, @size, edit hits) }

  from = @find(0, hits[0].record)
  to = @find(from, Int(hits[hits.size - 1].record) + 1)
  if hits.size >= least_for_table and hits.size * postings_per_search >= to - from {
    @narrow_by_table(from, to, edit hits)
  } else {
    @narrow_by_search(from, to, edit hits)
  }
}

// Writes a hit at `size` with its count lowered to a posting's, and keeps it if that's its
// record's.
inline fn keep_if_same(edit hits: [Hit], edit size: Int, hit: Hit, posting: Posting) {
  hits[size] = Hit { ..hit, count: min(hit.count, posting.count) }
  size += Int((posting.record == hit.record) & (posting.count > 0))
}

inline fn PostingList.narrow_dense(self, edit hits: List<Hit>) {
  for hit in hits { @bytes.prefetch(hit.record) }
  var size = 0
  for at in 0..hits.size {
    hit = hits[at]
    count = @full_count(hit.record, @bytes.get(hit.record) else 0)
    keep_if_same(edit hits, edit size, hit, Posting { record: hit.record, count })
  }

  hits.truncate(size)
}

// How many binary searches are run side by side, so that their reads from memory overlap.
const lanes = 16

// Only the places from `start` to just before `end` may have the hits' records.
inline fn PostingList.narrow_by_search(self, start: Size, end: Size, edit hits: List<Hit>) {
  (bytes, step, place_mask, bits) = (@bytes[..], Int(@place_size), @place_mask(), @count_bits)
  var from = start, size = 0
  for base in 0..hits.size by lanes {
    group = min(lanes, hits.size - base)
    wanted = hits[base..base + group]
    to = if base + group == hits.size {
      end
    } else {
      @find(from, Int(wanted[group - 1].record) + 1)
    }

    if from == to { continue }

    // Each lane ends at the last place whose record isn't after its own, or else at `from`.
    var offsets = [step * from; lanes], width = to - from
    while width > 1 {
      stride = step * (width / 2)
      for k in 0..group {
        record = (bytes.load_le32(offsets[k] + stride) & place_mask) >> bits
        offsets[k] += stride * Int(record <= wanted[k].record)
      }

      width -= width / 2
    }

    for k in 0..group {
      hit = hits[base + k]
      keep_if_same(edit hits, edit size, hit, @posting_in(bytes.load_le32(offsets[k]) & place_mask))
    }

    from = to
  }

  hits.truncate(size)
}

// A search takes about as long as copying this many postings to a table.
const postings_per_search = 24
const least_for_table = 64
const table_size = 4096

// Copies the postings of a window of records to a table, and looks up that window's hits. What
// earlier windows left there does no harm, since it has other records.
inline fn PostingList.narrow_by_table(self, start: Size, end: Size, edit hits: List<Hit>) {
  (bytes, step, place_mask, bits) = (@bytes[..], Int(@place_size), @place_mask(), @count_bits)
  var words = [u32(0); table_size], offset = step * start, at = 0, size = 0
  words[0] = 1 << bits  // A 0 there would look like record 0.
  while at < hits.size {
    window_end = Int(hits[at].record) + table_size
    while offset < step * end {
      word = bytes.load_le32(offset) & place_mask
      if word >> bits >= window_end { break }
      words[(word >> bits) % table_size] = word
      offset += step
    }

    while at < hits.size and hits[at].record < window_end {
      hit = hits[at]
      keep_if_same(edit hits, edit size, hit, @posting_in(words[hit.record % table_size]))
      at += 1
    }
  }

  hits.truncate(size)
}
