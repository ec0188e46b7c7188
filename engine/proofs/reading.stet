// Why each way of reading a list finds just the postings that it has.

part of postings

pub proof fn recounted_has(sightings: [Sighting], count_for: fn(Sighting) -> u32) {
  require are_rising(sightings)

  spec kept = recounted(sightings, count_for)

  decreases sightings.size

  claim are_rising(kept)
  claim every each in kept {
    any sighting in sightings {
      sighting.record == each.record
        and sighting.slot == each.slot
        and count_for(sighting) == each.count
    }
  }

  claim every sighting in sightings {
    count_for(sighting) == 0 or any each in kept {
      sighting.record == each.record
        and sighting.slot == each.slot
        and count_for(sighting) == each.count
    }
  }

  if sightings.size > 0 { recounted_has(sightings[..sightings.size - 1], count_for) }
}

pub proof fn narrowed_has(list: PostingList, sightings: [Sighting]) {
  require are_rising(sightings)

  spec kept = list.narrowed(sightings)
  claim are_rising(kept)
  claim every each in kept {
    any sighting in sightings {
      sighting.record == each.record
        and sighting.slot == each.slot
        and min(sighting.count, list.count_of(sighting.record)) == each.count
    }
  }

  claim every sighting in sightings {
    list.count_of(sighting.record) == 0 or any each in kept {
      sighting.record == each.record
        and sighting.slot == each.slot
        and min(sighting.count, list.count_of(sighting.record)) == each.count
    }
  }
}

// The state of a narrowing in place, once `done` of the sightings have become `size`.
spec fn PostingList.is_narrowing(
  self,
  all: [Sighting],
  sightings: [Sighting],
  done: Int,
  size: Int,
) -> Bool {
  0 <= size <= done <= sightings.size == all.size
    and (every at in done..sightings.size { sightings[at] == all[at] })
    and sightings[..size] == @narrowed(all[..done])
}

proof fn none_is_kept(list: PostingList, sightings: [Sighting], from: Int, to: Int) {
  require 0 <= from <= to <= sightings.size,
    every sighting in sightings[from..to] { list.count_of(sighting.record) == 0 }
  decreases to
  claim list.narrowed(sightings[..to]) == list.narrowed(sightings[..from])

  if from < to { none_is_kept(list, sightings, from, to - 1) }
}

// Whether no place outside this range has one of the sightings' records.
spec fn PostingList.is_range_for(self, start: Int, end: Int, sightings: [Sighting]) -> Bool {
  0 <= start <= end <= @places() and every sighting in sightings {
    (every place in 0..start { @record_of(place) < sighting.record })
      and every place in end..@places() { @record_of(place) > sighting.record }
  }
}

spec fn PostingList.is_offset(self, offset: Int) -> Bool {
  offset >= 0 and if @place_size == 3 { offset % 3 == 0 } else { offset % 4 == 0 }
}

spec fn PostingList.place_at(self, offset: Int) -> Int {
  if @place_size == 3 { offset / 3 } else { offset / 4 }
}

// Whether only `width` places from this offset on can have the record, of those in `from..to`.
spec fn PostingList.is_lane(
  self,
  offset: Int,
  width: Int,
  from: Int,
  to: Int,
  record: Int,
) -> Bool {
  place = @place_at(offset)
  @is_offset(offset)
    and from <= place <= to - width
    and (place == from or @record_of(place) <= record)
    and (place + width == to or @record_of(place + width) > record)
}

// Whether the table has the words of the places in `start..done` that are in the window of records
// from `first`, and nothing that could be taken for another record's.
spec fn PostingList.is_window(self, words: [u32], start: Int, done: Int, first: Int) -> Bool {
  words.size == table_size
    and (every at, word in words {
      record_in(word, @count_bits) % table_size != at
        or any place in start..done { word == word_in(@bytes, @place_size, place) }
    })
    and every place in start..done {
      @record_of(place) < first + table_size
        and (@record_of(place) < first
          or words.get(@record_of(place) % table_size) == word_in(@bytes, @place_size, place))
    }
}

proof fn window_fills(
  list: PostingList,
  before: [u32],
  after: [u32],
  start: Int,
  done: Int,
  first: Int,
) {
  require list.place_size != 1,
    0 <= start <= done < list.places(),
    list.is_window(before, start, done, first)
  require list.record_of(done) < first + table_size
  require after == before.with_item_at(
    list.record_of(done) % table_size,
    word_in(list.bytes, list.place_size, done),
  )
  claim list.is_window(after, start, done + 1, first)
}

proof fn window_answers(
  list: PostingList,
  words: [u32],
  start: Int,
  done: Int,
  first: Int,
  record: u32,
) {
  require list.place_size != 1,
    0 <= start <= done <= list.places(),
    list.is_window(words, start, done, first)
  require first <= record < first + table_size
  require every place in 0..list.places() {
    list.record_of(place) != record or start <= place < done
  }

  spec word = words[record % table_size]
  claim list.count_of(record)
    == if record_in(word, list.count_bits) == record {
      full_in(list.large(), list.count_bits, record, stored_in(word, list.count_bits))
    } else {
      0
    }
}

// Whether these are postings of the places in `start..done`, with all that the cutoff admits.
spec fn PostingList.is_collected(
  self,
  sightings: [Sighting],
  start: Int,
  done: Int,
  cutoff: Cutoff,
  texts: Texts,
) -> Bool {
  are_rising(sightings)
    and (every sighting in sightings {
      @next_record(start) <= sighting.record < @next_record(done)
        and sighting.count == @count_of(sighting.record)
        and texts.live_length(sighting.record) > 0
    })
    and every place in start..done {
      not @is_admitted(@record_of(place), cutoff, texts)
        or any sighting in sightings { sighting.record == @record_of(place) }
    }
}

// A length that's been cut to 16 bits is safe to test.
proof fn test_is_safe(list: PostingList, record: Int, cutoff: Cutoff, texts: Texts) {
  require 0 <= record < texts.lengths.size

  spec length = texts.lengths[record]
  claim (length > 0) == (texts.live_length(record) > 0) and (F32(length) > 0.0) == (length > 0)
  claim if list.is_admitted(record, cutoff, texts) {
    length > 0
      and list.count_of(record) > 0
      and cutoff.passes(F32(list.count_of(record)), F32(length))
  }
}

proof fn block_has_none(list: PostingList, block: Int, cutoff: Cutoff, texts: Texts) {
  require 0 <= block < list.block_count(), list.is_summarized(record => texts.live_length(record))
  require every peak in list.peaks_between(block, block + 1) {
    not cutoff.passes(F32(peak.count), F32(peak.length))
  }

  claim every place in list.block_start(block)..list.block_start(block + 1) {
    not list.is_admitted(list.record_of(place), cutoff, texts)
  } by {
    record = list.record_of(place)
    prove is_covered(
      list.peaks_between(block, block + 1),
      list.count_of(u32(record)),
      texts.live_length(u32(record)),
    )
  }
}

pub spec fn are_sums(sums: [F32]) -> Bool {
  every sum in sums { sum >= 0.0 }
}

// Whether the table has room for the postings from `start` on that are before `end`.
pub spec fn PostingList.can_add(
  self,
  start: Int,
  first: Int,
  end: Int,
  estimator: Estimator,
  texts: Texts,
  sums: [F32],
) -> Bool {
  0 <= start <= @places()
    and 0 <= first <= @next_record(start) < end <= no_record
    and are_sums(sums)
    and @has_estimates(estimator, texts)
}

pub spec fn PostingList.has_estimates(self, estimator: Estimator, texts: Texts) -> Bool {
  estimator.is_usable() and every record: Int { @estimate_of(record, estimator, texts) >= 0.0 }
}

proof fn estimate_is_added(
  list: PostingList,
  record: Int,
  estimator: Estimator,
  texts: Texts,
  sum: F32,
  added: F32,
) {
  spec length = texts.live_length(record)

  require list.has_estimates(estimator, texts), sum >= 0.0, 0 <= record <= 1 << 56
  require identical(
    added,
    estimator.estimate(F32(if length == 0 { 0 } else { list.count_of(record) }), F32(length)),
  )

  claim list.count_of(record) > 0 or sum + added == sum
  claim sum + added == sum + list.estimate_of(record, estimator, texts)

  estimate.no_count_is_nothing(estimator, length)
}

proof fn place_is_added(
  list: PostingList,
  blank: [F32],
  before: [F32],
  after: [F32],
  first: Int,
  start: Int,
  place: Int,
  estimator: Estimator,
  texts: Texts,
) {
  spec record = list.record_of(place)
  spec at = record - first

  require list.place_size != 1,
    0 <= start <= place < list.places(),
    are_sums(blank),
    list.has_estimates(estimator, texts)
  require list.has_added(blank, before, first, list.next_record(start), record, estimator, texts)
  require 0 <= at < before.size == after.size,
    after[at] == before[at] + list.estimate_of(record, estimator, texts)
  require every i in 0..after.size { i == at or identical(after[i], before[i]) }

  claim list.has_added(
    blank,
    after,
    first,
    list.next_record(start),
    list.next_record(place + 1),
    estimator,
    texts,
  )

  prove before[at] == blank[at] >= 0.0
  prove after[at] == blank[at] + list.estimate_of(record, estimator, texts)
}

spec fn PostingList.are_plain(self, base: Int, texts: Texts) -> Bool {
  0 <= base <= min(@bytes.size, texts.lengths.size) - 64 and every at in base..base + 64 {
    @bytes[at] == @count_of(at) and texts.lengths[at] == texts.live_length(at)
  }
}

pub spec fn PostingList.is_raised(
  self,
  before: Candidate,
  after: Candidate,
  estimator: Estimator,
  texts: Texts,
) -> Bool {
  added = estimator.estimate(F32(@count_of(before.record)), F32(texts.live_length(before.record)))
  after.record == before.record and identical(after.estimate, before.estimate + added)
}
