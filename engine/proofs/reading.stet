// Why each way of reading a list finds just the postings that it has.

part of postings

pub proof fn recounted_has(hits: [Hit], count_for: fn(Hit) -> u32) {
  require are_rising(hits)

  spec kept = recounted(hits, count_for)

  decreases hits.size

  claim are_rising(kept)
  claim every each in kept {
    any hit in hits {
      hit.record == each.record and hit.slot == each.slot and count_for(hit) == each.count
    }
  }

  claim every hit in hits {
    count_for(hit) == 0 or any each in kept {
      hit.record == each.record and hit.slot == each.slot and count_for(hit) == each.count
    }
  }

  if hits.size > 0 { recounted_has(hits[..hits.size - 1], count_for) }
}

pub proof fn narrowed_has(list: PostingList, hits: [Hit]) {
  require are_rising(hits)

  spec kept = list.narrowed(hits)
  claim are_rising(kept)
  claim every each in kept {
    any hit in hits {
      hit.record == each.record
        and hit.slot == each.slot
        and min(hit.count, list.count_of(hit.record)) == each.count
    }
  }

  claim every hit in hits {
    list.count_of(hit.record) == 0 or any each in kept {
      hit.record == each.record
        and hit.slot == each.slot
        and min(hit.count, list.count_of(hit.record)) == each.count
    }
  }

  recounted_has(hits, hit => min(hit.count, list.count_of(hit.record)))
}

// The state of a narrowing in place, once `done` of the hits have become `size`.
spec fn PostingList.is_narrowing(self, all: [Hit], hits: [Hit], done: Int, size: Int) -> Bool {
  0 <= size <= done <= hits.size == all.size
    and (every at in done..hits.size { hits[at] == all[at] })
    and hits[..size] == @narrowed(all[..done])
}

proof fn none_is_kept(list: PostingList, hits: [Hit], from: Int, to: Int) {
  require 0 <= from <= to <= hits.size,
    every hit in hits[from..to] { list.count_of(hit.record) == 0 }
  decreases to
  claim list.narrowed(hits[..to]) == list.narrowed(hits[..from])

  if from < to { none_is_kept(list, hits, from, to - 1) }
}

// Whether no place outside this range has one of the hits' records.
spec fn PostingList.is_range_for(self, start: Int, end: Int, hits: [Hit]) -> Bool {
  0 <= start <= end <= @places() and every hit in hits {
    (every place in 0..start { @record_of(place) < hit.record })
      and every place in end..@places() { @record_of(place) > hit.record }
  }
}

spec fn PostingList.is_offset(self, offset: Int) -> Bool {
  offset >= 0 and if @place_size == 3 { offset % 3 == 0 } else { offset % 4 == 0 }
}

spec fn PostingList.place_at(self, offset: Int) -> Int {
  if @place_size == 3 { offset / 3 } else { offset / 4 }
}

// Whether only `width` places from this offset on can have the record, of those in `from..to`.
spec fn PostingList.is_lane(
  self,
  offset: Int,
  width: Int,
  from: Int,
  to: Int,
  record: Int,
) -> Bool {
  place = @place_at(offset)
  @is_offset(offset)
    and from <= place <= to - width
    and (place == from or @record_of(place) <= record)
    and (place + width == to or @record_of(place + width) > record)
}

proof fn blanks_are_harmless(bits: CountBits) {
  claim record_in(0, bits) == 0 and record_in(u32(1) << bits, bits) == 1

  unfold record_in(0, bits)
  unfold record_in(u32(1) << bits, bits)
}

// Whether the table has the words of the places in `start..done` that are in the window of records
// from `first`, and nothing that could be taken for another record's.
spec fn PostingList.is_window(self, words: [u32], start: Int, done: Int, first: Int) -> Bool {
  words.size == table_size
    and (every at, word in words {
      record_in(word, @count_bits) % table_size != at
        or any place in start..done { word == word_in(@bytes, @place_size, place) }
    })
    and every place in start..done {
      @record_of(place) < first + table_size
        and (@record_of(place) < first
          or words.get(@record_of(place) % table_size) == word_in(@bytes, @place_size, place))
    }
}

proof fn window_fills(
  list: PostingList,
  before: [u32],
  after: [u32],
  start: Int,
  done: Int,
  first: Int,
) {
  require list.place_size != 1,
    0 <= start <= done < list.places(),
    list.is_window(before, start, done, first)
  require list.record_of(done) < first + table_size
  require after == before.with_item_at(
    list.record_of(done) % table_size,
    word_in(list.bytes, list.place_size, done),
  )
  claim list.is_window(after, start, done + 1, first)

  prove every place in start..done {
    list.record_of(place) < first
      or list.record_of(place) % table_size != list.record_of(done) % table_size
  }
}

proof fn window_answers(
  list: PostingList,
  words: [u32],
  start: Int,
  done: Int,
  first: Int,
  record: u32,
) {
  require list.place_size != 1,
    0 <= start <= done <= list.places(),
    list.is_window(words, start, done, first)
  require first <= record < first + table_size
  require every place in 0..list.places() {
    list.record_of(place) != record or start <= place < done
  }

  spec word = words[record % table_size]
  claim list.count_of(record)
    == if record_in(word, list.count_bits) == record {
      full_in(list.large(), list.count_bits, record, stored_in(word, list.count_bits))
    } else {
      0
    }
}
