// The loops in which a search reads a list's postings.

part of postings

// A posting that a search has found. `slot` is its position among the candidates that were looked
// up.
pub data Sighting { record: u32, count: u32, slot: u32 }

// What a dense list holds for a count that doesn't fit.
const large_mark = 255

pub spec fn are_rising(sightings: [Sighting]) -> Bool {
  every j in 0..sightings.size {
    sightings[j].count >= 1 and every i in 0..j { sightings[i].record < sightings[j].record }
  }
}

// The sightings with their new counts, and without those whose new count is 0.
pub spec fn recounted(sightings: [Sighting], count_for: fn(Sighting) -> u32) -> [Sighting] {
  sighting = sightings.last() else return []
  earlier = recounted(sightings[..sightings.size - 1], count_for)
  if count_for(sighting) == 0 {
    earlier
  } else {
    earlier + [Sighting { ..sighting, count: count_for(sighting) }]
  }
}

pub spec fn PostingList.narrowed(self, sightings: [Sighting]) -> [Sighting] {
  recounted(sightings, sighting => min(sighting.count, @count_of(sighting.record)))
}

// Whether there's a sighting, with its slot, for just the candidates whose count isn't 0.
pub spec fn are_sightings_among(
  sightings: [Sighting],
  candidates: [Candidate],
  count_of: fn(u32) -> u32,
) -> Bool {
  are_rising(sightings)
    and (every sighting in sightings {
      sighting.slot < candidates.size
        and candidates[sighting.slot].record == sighting.record
        and sighting.count == count_of(sighting.record)
    })
    and every slot, each in candidates {
      count_of(each.record) == 0 or any sighting in sightings { sighting.slot == slot }
    }
}

const no_sighting = Sighting { record: 0, count: 0, slot: 0 }

// Pushes the postings in a range of places that pass the cutoff, and perhaps a few with large
// counts that don't. It skips each block whose peaks don't pass, and returns how many places it
// read.
internal simd fn PostingList.collect(
  self,
  start: Size,
  stop: Size,
  cutoff: Cutoff,
  lengths: [u16],
  edit sightings: List<Sighting>,
  _texts: ProofOnly<Texts>,
) -> Int {
  proved require start <= stop <= @place_count()
    and sightings.is_empty()
    and lengths == _texts.lengths
  proved require @is_summarized(record => _texts.live_length(record))
  claim are_rising(sightings)
  claim every sighting in sightings {
    @next_record(start) <= sighting.record < @next_record(stop)
      and sighting.count == @count_of(sighting.record)
      and _texts.live_length(sighting.record) > 0
  }

  claim every record: u32 {
    if @next_record(start) <= record < @next_record(stop) and @is_admitted(record, cutoff, _texts) {
      any sighting in sightings { sighting.record == record }
    }
  }

  block_count = @blocks().size
  var from = start, block = start / @block_size(), visited = 0
  while from < stop {
    invariant from == stop or (block >= 0 and @block_start(block) <= from < @block_start(block + 1))

    to = min((block + 1) * @block_size(), stop)
    if block >= block_count
        or @peaks_of(block, block + 1)
          .any(peak => cutoff.passes(F32(peak.count), F32(peak.length))) {
      if @is_dense() {
        @collect_dense(
          from,
          to,
          cutoff,
          lengths,
          edit sightings,
          proof_only(start),
          proof_only(_texts),
        )
      } else {
        @collect_sparse(
          from,
          to,
          cutoff,
          lengths,
          edit sightings,
          proof_only(start),
          proof_only(_texts),
        )
      }

      visited += to - from
    } else {
      proof block_has_none(self, block, cutoff, _texts)
    }

    (from, block) = (to, block + 1)
  }

  visited
}

// Whether a record that hasn't been removed has a posting that the cutoff admits.
pub spec fn PostingList.is_admitted(self, record: Int, cutoff: Cutoff, texts: Texts) -> Bool {
  opaque

  @count_of(record) > 0
    and texts.live_length(record) > 0
    and cutoff.admits(@count_of(record), texts.live_length(record))
}

inline fn PostingList.collect_sparse(
  self,
  from: Int,
  to: Int,
  cutoff: Cutoff,
  lengths: [u16],
  edit sightings: List<Sighting>,
  _start: ProofOnly<Size>,
  _texts: ProofOnly<Texts>,
) {
  proved require not @is_dense() and _start <= from <= to <= @places() and lengths == _texts.lengths
  proved require @is_collected(sightings, _start, from, cutoff, _texts)
  claim @is_collected(sightings, _start, to, cutoff, _texts)

  var size = sightings.size
  sightings.grow_by(to - from, no_sighting)
  for place in from..to {
    invariant 0 <= size <= sightings.size
      and @is_collected(sightings[..size], _start, place, cutoff, _texts)

    posting = @sparse_at(place)
    sightings[size] = Sighting { record: posting.record, count: posting.count, slot: 0 }
    passes = cutoff.passes(F32(posting.count), F32(lengths[posting.record]))
    proof test_is_safe(self, posting.record, cutoff, _texts)
    size += Int(passes)
  }

  sightings.truncate(size)
}

inline fn PostingList.collect_dense(
  self,
  from: Int,
  to: Int,
  cutoff: Cutoff,
  lengths: [u16],
  edit sightings: List<Sighting>,
  _start: ProofOnly<Size>,
  _texts: ProofOnly<Texts>,
) {
  proved require @is_dense() and _start <= from < to <= @places() and lengths == _texts.lengths
  proved require @is_collected(sightings, _start, from, cutoff, _texts)
  claim @is_collected(sightings, _start, to, cutoff, _texts)

  for base in from / 64 * 64..to by 64 {
    invariant base + 64 > from and @is_collected(sightings, _start, max(from, base), cutoff, _texts)

    counts = @bytes[base..base + 64]
    sizes = lengths[base..base + 64]
    var chosen =
      masks.bitmask_x64(k => cutoff.passes(F32(counts[k]), F32(sizes[k])) & (counts[k] != 0))
    chosen |= masks.bitmask_x64(k => (counts[k] == large_mark) & (sizes[k] != 0))
    prove every k in 0..64 {
      if has_bit(chosen, k) {
        counts[k] != 0 and _texts.live_length(base + k) > 0
      } else {
        not @is_admitted(base + k, cutoff, _texts)
      }
    } by {
      test_is_safe(self, base + k, cutoff, _texts)
    }

    spec passing = chosen
    chosen &= bits_between(from - base, to - base)
    spec var done = max(from, base)
    while chosen != 0 {
      invariant max(from, base) <= done <= min(base + 64, to)
        and @is_collected(sightings, _start, done, cutoff, _texts)
      invariant every k in 0..64 {
        has_bit(chosen, k) == (done <= base + k < to and has_bit(passing, k))
      }

      k = masks.first_set_bit(chosen)
      prove every place in done..base + k {
        not has_bit(chosen, place - base) and not @is_admitted(place, cutoff, _texts)
      }

      record = u32(base + k)
      sightings.push(Sighting { record, count: @full_count(record, counts[k]), slot: 0 })
      spec done = base + k + 1
      chosen = masks.clear_first_set_bit(chosen)
    }

    prove every place in done..min(base + 64, to) {
      not has_bit(chosen, place - base) and not @is_admitted(place, cutoff, _texts)
    }
  }
}

inline fn bits_between(from: Int, to: Int) -> u64 {
  require from < 64, to > 0
  claim every k in 0..64 { has_bit(result, k) == (from <= k < to) }

  (u64.max_value() <<% max(from, 0)) & (u64.max_value() >> max(64 - to, 0))
}

// What a record adds to a sum of estimates, which is 0 if it has no posting or has been removed.
pub spec fn PostingList.estimate_of(self, record: Int, estimator: Estimator, texts: Texts) -> F32 {
  opaque

  (count, length) = (@count_of(record), texts.live_length(record))
  if count == 0 or length == 0 { 0.0 } else { estimator.estimate(F32(count), F32(length)) }
}

// Whether the estimates of the records in `from..to` have been added to a table.
pub spec fn PostingList.has_added(
  self,
  before: [F32],
  sums: [F32],
  first: Int,
  from: Int,
  to: Int,
  estimator: Estimator,
  texts: Texts,
) -> Bool {
  sums.size == before.size and every at in 0..sums.size {
    if from <= first + at < to and @count_of(first + at) > 0 {
      sums[at] == before[at] + @estimate_of(first + at, estimator, texts)
    } else {
      sums[at] == before[at]
    }
  }
}

// Adds the estimates from the place `start` to just before the record `end` to a table, whose first
// sum is for the record `first`, a multiple of 64. Returns the place that it stopped at.
internal inline fn PostingList.add_to_table(
  self,
  start: Size,
  first: Int,
  end: Int,
  estimator: Estimator,
  texts: Texts,
  edit sums: [F32],
) -> Size {
  proved require @can_add(start, first, end, estimator, texts, sums)
  claim start <= result <= @place_count()
    and @has_added(old sums, sums, first, @next_record(start), end, estimator, texts)
  claim every record: u32 {
    @count_of(record) == 0 or (record >= @next_record(result)) == (record >= end)
  }

  if @is_dense() {
    return @add_dense_to_table(start, first, end, estimator, texts, edit sums)
  }

  (bytes, step, place_mask) = (@bytes[..], Int(@place_size), @place_mask())
  (bits, mask, lengths) = (@count_bits, @count_mask(), texts.lengths[..])
  var at = step * start
  stop = step * Int(@size)
  while at < stop {
    spec place = @place_at(at)

    invariant @is_offset(at)
      and start <= place <= @places()
      and (place == start or @record_of(place - 1) < end)
    invariant @has_added(
      old sums,
      sums,
      first,
      @next_record(start),
      @next_record(place),
      estimator,
      texts,
    )

    word = bytes.load_le32(at) & place_mask
    proof word_is_loaded(@bytes, @place_size, place)
    record = word >> bits
    prove record == @record_of(place) and word & mask == @stored_at(place)
    if record >= end { break }
    bytes.prefetch(at + 256)
    var count = word & mask, length = u32(lengths[record])
    if count == mask or length == long_length {
      (count, length) = (@full_count(record, count), texts.length(record))
    }

    prove count == @count_of(record) and length == texts.live_length(record)
    added = estimator.estimate(F32(count * u32(length != 0)), F32(length))
    spec before = sums
    sums[record - first] += added
    proof estimate_is_added(self, record, estimator, texts, before[record - first], added)
    proof place_is_added(self, old sums, before, sums, first, start, place, estimator, texts)
    at += step
  }

  at / step
}

inline fn PostingList.add_dense_to_table(
  self,
  start: Size,
  first: Int,
  end: Int,
  estimator: Estimator,
  texts: Texts,
  edit sums: [F32],
) -> Size {
  proved require @is_dense() and @can_add(start, first, end, estimator, texts, sums)
  claim result == min(end, @places())
    and @has_added(old sums, sums, first, start, end, estimator, texts)

  stop = min(end, @place_count())
  for base in start / 64 * 64..stop by 64 {
    invariant base + 64 > start and @has_added(old sums, sums, first, start, base, estimator, texts)

    edit row = sums[base - first..base - first + 64]
    if base >= start and base + 64 <= stop and @is_plain(base, texts) {
      @add_plain_row(base, estimator, texts, edit row)
    } else {
      @add_row(base, max(base, start), min(base + 64, stop), estimator, texts, edit row)
    }
  }

  stop
}

// Whether 64 records' counts and lengths all fit where they're usually kept.
inline fn PostingList.is_plain(self, base: Int, texts: Texts) -> Bool {
  proved require @is_dense()
  claim if result { @are_plain(base, texts) }

  (counts, lengths) = (@bytes[base..base + 64], texts.lengths[base..base + 64])
  large = masks.bitmask_x64(k => (counts[k] == large_mark) | (lengths[k] == long_length))

  large == 0
}

inline fn PostingList.add_plain_row(
  self,
  base: Int,
  estimator: Estimator,
  texts: Texts,
  edit row: [F32],
) {
  proved require @are_plain(base, texts)
    and row.size == 64
    and are_sums(row)
    and @has_estimates(estimator, texts)
  claim @has_added(old row, row, base, base, base + 64, estimator, texts)

  (counts, lengths) = (@bytes[base..base + 64], texts.lengths[base..base + 64])
  for k in 0..64 {
    invariant @has_added(old row, row, base, base, base + k, estimator, texts)

    count = if lengths[k] == 0 { 0 } else { counts[k] }
    added = estimator.estimate(F32(count), F32(lengths[k]))
    proof estimate_is_added(self, base + k, estimator, texts, row[k], added)
    row[k] += added
  }
}

inline fn PostingList.add_row(
  self,
  base: Int,
  from: Int,
  to: Int,
  estimator: Estimator,
  texts: Texts,
  edit row: [F32],
) {
  proved require @is_dense()
    and 0 <= base <= from <= to <= base + row.size
    and are_sums(row)
    and @has_estimates(estimator, texts)
  claim @has_added(old row, row, base, from, to, estimator, texts)

  for record in from..to {
    invariant @has_added(old row, row, base, from, record, estimator, texts)

    (count, length) = (@full_count(u32(record), @bytes[record]), texts.length(u32(record)))
    added = estimator.estimate(F32(count * u32(length != 0)), F32(length))
    proof estimate_is_added(self, record, estimator, texts, row[record - base], added)
    row[record - base] += added
  }
}

// Adds a dense list's estimate to each candidate.
internal fn PostingList.add_dense(
  self,
  edit candidates: [Candidate],
  estimator: Estimator,
  texts: Texts,
) {
  proved require @is_dense()
  claim every at, each in candidates { @is_raised((old candidates)[at], each, estimator, texts) }

  for each in candidates { @bytes.prefetch(each.record) }
  for at, edit each in candidates {
    invariant every i, other in candidates {
      if i < at {
        @is_raised((old candidates)[i], other, estimator, texts)
      } else {
        identical(other, (old candidates)[i])
      }
    }

    count = @full_count(each.record, @bytes.get(each.record) else 0)
    each.estimate += estimator.estimate(F32(count), F32(texts.length(each.record)))
  }
}

// Sets `sightings` to the postings of these candidates.
internal fn PostingList.look_up(self, candidates: [Candidate], edit sightings: List<Sighting>) {
  proved require estimate.are_in_order(candidates)
  claim are_sightings_among(sightings, candidates, record => @count_of(record))

  // With far fewer postings than candidates, it's quicker to look for those among these.
  if candidates.size > 16 * Int(@size) and not @is_dense() {
    sightings.clear()
    var slot: Size = 0
    for place in 0..Int(@size) {
      invariant slot <= candidates.size and are_rising(sightings)
      invariant every at in 0..slot { candidates[at].record < @next_record(place) }
      invariant every sighting in sightings {
        sighting.slot < candidates.size
          and candidates[sighting.slot].record == sighting.record
          and sighting.count == @count_of(sighting.record)
          and sighting.record < @next_record(place)
      }

      invariant every at, each in candidates {
        @count_of(each.record) == 0
          or each.record >= @next_record(place)
          or any sighting in sightings { sighting.slot == at }
      }

      posting = @sparse_at(place)
      slot = rising.gallop(candidates, slot, posting.record, each => each.record)
      if candidates.get(slot)?.record != posting.record { continue }
      sightings.push(Sighting { record: posting.record, count: posting.count, slot: u32(slot) })
    }

    return
  }

  sightings.truncate(candidates.size)
  sightings.grow_to(candidates.size, no_sighting)
  for slot, each in candidates {
    sightings[slot] = Sighting { record: each.record, count: u32.max_value(), slot: u32(slot) }
  }

  spec all = sightings
  @narrow(edit sightings)
  proof narrowed_has(self, all)
}

// Keeps the sightings whose records are in this list too, and lowers each count to this list's.
internal simd fn PostingList.narrow(self, edit sightings: List<Sighting>) {
  proved require are_rising(sightings)
  claim sightings == @narrowed(old sightings)

  if @is_dense() { return @narrow_dense(edit sightings) }
  if sightings.size <= lanes { return @narrow_by_search(0, @size, edit sightings) }

  from = @find(0, sightings[0].record)
  to = @find(from, Int(sightings[sightings.size - 1].record) + 1)
  if sightings.size >= least_for_table and sightings.size * postings_per_search >= to - from {
    @narrow_by_table(from, to, edit sightings)
  } else {
    @narrow_by_search(from, to, edit sightings)
  }
}

// Moves a sighting down to `size` with its count lowered to a posting's, and keeps it if that's its
// record's.
inline fn PostingList.keep_if_same(
  self,
  edit sightings: [Sighting],
  edit size: Int,
  at: Int,
  posting: Posting,
  _all: ProofOnly<List<Sighting>>,
) {
  proved require at < _all.size and @is_narrowing(_all, sightings, at, size) and are_rising(_all)
  proved require @count_of(_all[at].record)
    == if posting.record == _all[at].record { posting.count } else { 0 }
  claim @is_narrowing(_all, sightings, at + 1, size)

  sighting = sightings[at]
  sightings[size] = Sighting { ..sighting, count: min(sighting.count, posting.count) }
  size += Int((posting.record == sighting.record) & (posting.count > 0))
}

inline fn PostingList.narrow_dense(self, edit sightings: List<Sighting>) {
  proved require @is_dense() and are_rising(sightings)
  claim sightings == @narrowed(old sightings)

  for sighting in sightings { @bytes.prefetch(sighting.record) }
  var size = 0
  for at in 0..sightings.size {
    sighting = sightings[at]
    count = @full_count(sighting.record, @bytes.get(sighting.record) else 0)
    @keep_if_same(
      edit sightings,
      edit size,
      at,
      Posting { record: sighting.record, count },
      proof_only(old sightings),
    )
  }

  sightings.truncate(size)
}

// How many binary searches are run side by side, so that their reads from memory overlap.
const lanes = 16

// Only the places from `start` to just before `end` may have the sightings' records.
inline fn PostingList.narrow_by_search(
  self,
  start: Size,
  end: Size,
  edit sightings: List<Sighting>,
) {
  proved require not @is_dense() and are_rising(sightings) and @is_range_for(start, end, sightings)
  claim sightings == @narrowed(old sightings)

  var from = start, size = 0, base = 0
  while base < sightings.size {
    invariant @is_narrowing(old sightings, sightings, base, size)
    invariant base == sightings.size or @is_range_for(from, end, (old sightings)[base..])

    group = min(lanes, sightings.size - base)
    to = if base + group == sightings.size {
      end
    } else {
      @find(from, Int(sightings[base + group - 1].record) + 1)
    }

    spec wanted = (old sightings)[base..base + group]
    prove sightings[base..base + group] == wanted and @is_range_for(from, to, wanted)
    if from == to {
      proof none_is_kept(self, old sightings, base, base + group)
    } else {
      offsets = @search_lanes(from, to, sightings[base..base + group])
      for k in 0..group {
        posting = @posting_in(@word_from(offsets[k]))
        @keep_if_same(edit sightings, edit size, base + k, posting, proof_only(old sightings))
      }
    }

    (from, base) = (to, base + group)
  }

  sightings.truncate(size)
}

// Each lane ends at the offset of the last place whose record isn't after its own, or else of
// `from`.
inline fn PostingList.search_lanes(self, from: Size, to: Size, wanted: [Sighting]) -> [Int; lanes] {
  proved require not @is_dense() and from < to <= @size and wanted.size <= lanes
  claim every k in 0..wanted.size { @is_lane(result[k], 1, from, to, wanted[k].record) }

  step = Int(@place_size)
  var offsets = [step * from; lanes], width = to - from
  while width > 1 {
    stride = step * (width / 2)
    for k in 0..wanted.size {
      invariant every i in 0..wanted.size {
        @is_lane(
          offsets[i],
          if i < k { width - width / 2 } else { width },
          from,
          to,
          wanted[i].record,
        )
      }

      record = @word_from(offsets[k] + stride) >> @count_bits
      prove @is_offset(offsets[k] + stride)
        and @place_at(offsets[k] + stride) == @place_at(offsets[k]) + width / 2
      prove record == @record_of(@place_at(offsets[k]) + width / 2)
      offsets[k] += stride * Int(record <= wanted[k].record)
    }

    width -= width / 2
  }

  offsets
}

// The word of the sparse place that starts at this byte.
inline fn PostingList.word_from(self, offset: Int) -> u32 {
  proved require not @is_dense() and @is_offset(offset)
  claim result == word_in(@bytes, @place_size, @place_at(offset))

  word = @bytes.load_le32(offset) & @place_mask()
  proof word_is_loaded(@bytes, @place_size, @place_at(offset))
  word
}

// A search takes about as long as copying this many postings to a table.
const postings_per_search = 24
const least_for_table = 64
const table_size = 4096

// Copies the postings of a window of records to a table, and looks up that window's sightings. What
// earlier windows left there does no harm, since it has other records.
inline fn PostingList.narrow_by_table(
  self,
  start: Size,
  end: Size,
  edit sightings: List<Sighting>,
) {
  proved require not @is_dense() and are_rising(sightings) and @is_range_for(start, end, sightings)
  claim sightings == @narrowed(old sightings)

  (step, bits) = (Int(@place_size), @count_bits)
  var words = [u32(0); table_size], offset = step * start, at = 0, size = 0
  words[0] = 1 << bits  // A 0 there would look like record 0.
  while at < sightings.size {
    invariant @is_narrowing(old sightings, sightings, at, size)
      and @is_offset(offset)
      and start <= @place_at(offset) <= end
    invariant at == sightings.size
      or @is_window(words, start, @place_at(offset), sightings[at].record)

    spec first = Int(sightings[at].record)
    window_end = Int(sightings[at].record) + table_size
    while offset < step * end {
      invariant @is_offset(offset) and start <= @place_at(offset) <= end

      word = @word_from(offset)
      prove word >> bits == @record_of(@place_at(offset))
      if word >> bits >= window_end { break }
      spec before = words
      words[(word >> bits) % table_size] = word
      proof window_fills(self, before, words, start, @place_at(offset), first)
      offset += step
    }

    while at < sightings.size and sightings[at].record < window_end {
      invariant @is_narrowing(old sightings, sightings, at, size)
        and (at == sightings.size or sightings[at].record >= first)

      posting = @posting_in(words[sightings[at].record % table_size])
      proof window_answers(self, words, start, @place_at(offset), first, sightings[at].record)
      @keep_if_same(edit sightings, edit size, at, posting, proof_only(old sightings))
      at += 1
    }
  }

  sightings.truncate(size)
}
