// Why scanning the stored terms, a block at a time, counts a phrase as a record's own text would.

part of texts

// Whether the stored terms have these ones at this place, whichever records they belong to.
spec fn Texts.is_at(self, at: Int, terms: [u32]) -> Bool {
  0 <= at <= @middle.size - terms.size and every offset in 0..terms.size {
    term_in(@low, @middle, @high, at + offset) == terms[offset]
  }
}

spec fn Texts.is_ending(self, at: Int, stop: Int, endings: [u32]) -> Bool {
  endings.is_empty() or (at < stop and endings.has(term_in(@low, @middle, @high, at)))
}

// How many occurrences start in `from..to`, and end by `stop`.
spec fn Texts.count_between(self, from: Int, to: Int, stop: Int, phrase: Phrase) -> Int {
  decreases to - from
  claim result >= 0

  if to <= from { return 0 }
  @count_between(from, to - 1, stop, phrase) + Int(
    to - 1 + phrase.terms.size <= stop
      and @is_at(to - 1, phrase.terms)
      and @is_ending(to - 1 + phrase.terms.size, stop, phrase.endings)
  )
}

proof fn none_between(texts: Texts, start: Int, from: Int, to: Int, stop: Int, phrase: Phrase) {
  require from <= to
  require every at in from..to {
    at + phrase.terms.size > stop or not texts.is_at(at, phrase.terms)
  }

  decreases to - from
  claim texts.count_between(start, to, stop, phrase)
    == texts.count_between(start, from, stop, phrase)

  if from < to { none_between(texts, start, from, to - 1, stop, phrase) }
}

proof fn same_place(texts: Texts, record: Int, phrase: Phrase, at: Int) {
  require 0 <= record < texts.record_count(), 0 <= at < texts.text(record).size

  spec place = texts.starts[record] + at
  claim are_terms_at(texts.text(record), at, phrase.terms)
    == (place + phrase.terms.size <= texts.starts[record + 1] and texts.is_at(place, phrase.terms))
  claim is_ending_at(texts.text(record), at + phrase.terms.size, phrase.endings)
    == texts.is_ending(place + phrase.terms.size, texts.starts[record + 1], phrase.endings)
}

proof fn counts_agree_before(texts: Texts, record: Int, phrase: Phrase, end: Int) {
  require 0 <= record < texts.record_count(), 0 <= end <= texts.text(record).size

  spec start = Int(texts.starts[record])
  spec text = texts.text(record)

  decreases end

  claim texts.count_between(start, start + end, texts.starts[record + 1], phrase)
    == range_list(0, end).count(at => is_match_at(text, at, phrase))

  if end > 0 {
    counts_agree_before(texts, record, phrase, end - 1)
    same_place(texts, record, phrase, end - 1)
  }
}

// A scan may stop anywhere after the last place that leaves room for the phrase.
proof fn count_is_whole(texts: Texts, record: Int, phrase: Phrase, to: Int) {
  require 0 <= record < texts.record_count(), phrase.terms.size >= 1

  spec start = Int(texts.starts[record])
  spec stop = Int(texts.starts[record + 1])

  require to + phrase.terms.size > stop

  claim texts.count_between(start, to, stop, phrase) == occurrences_in(texts.text(record), phrase)

  counts_agree_before(texts, record, phrase, stop - start)
  none_between(texts, start, min(to, stop), max(to, stop), stop, phrase)
}

// `found` has just the records in `first..end` that have the phrase, in order.
pub spec fn Texts.is_found(self, first: Int, end: Int, phrase: Phrase, found: [Posting]) -> Bool {
  0 <= first <= end <= @record_count()
    and (every each in found {
      first <= each.record < end and 1 <= each.count == occurrences_in(@text(each.record), phrase)
    })
    and (every record in first..end {
      if occurrences_in(@text(record), phrase) > 0 {
        any each in found { each.record == record }
      }
    })
    and every j in 0..found.size {
      every i in 0..j { found[i].record < found[j].record }
    }
}

// The state of `count_from`, once it has looked at the places before `place`. Its record may lag
// behind that, since it only moves on at an occurrence.
spec fn Texts.is_scanned(
  self,
  first: Int,
  record: Int,
  place: Int,
  phrase: Phrase,
  found: [Posting],
  count: Int,
) -> Bool {
  phrase.endings.is_empty()
    and @is_found(first, record, phrase, found)
    and @starts[record] <= place
    and if record == @record_count() {
      count == 0
    } else {
      count == @count_between(@starts[record], place, @starts[record + 1], phrase)
        and every at in Int(@starts[record + 1])..place { not @is_at(at, phrase.terms) }
    }
}

proof fn scan_passes(
  texts: Texts,
  first: Int,
  record: Int,
  from: Int,
  to: Int,
  phrase: Phrase,
  found: [Posting],
  count: Int,
) {
  require texts.is_scanned(first, record, from, phrase, found, count), from <= to
  require every at in from..to { not texts.is_at(at, phrase.terms) }
  claim texts.is_scanned(first, record, to, phrase, found, count)
}

proof fn scan_leaves(
  texts: Texts,
  first: Int,
  record: Int,
  place: Int,
  phrase: Phrase,
  found: [Posting],
  count: Int,
) {
  require texts.is_scanned(first, record, place, phrase, found, count), phrase.terms.size >= 1
  require record < texts.record_count(), texts.starts[record + 1] <= place
  claim count == occurrences_in(texts.text(record), phrase)
  claim if record + 1 < texts.record_count() {
    texts.count_between(texts.starts[record + 1], place, texts.starts[record + 2], phrase) == 0
  }

  count_is_whole(texts, record, phrase, place)
}

proof fn scan_ends(
  texts: Texts,
  first: Int,
  record: Int,
  place: Int,
  phrase: Phrase,
  found: [Posting],
  count: Int,
) {
  require texts.is_scanned(first, record, place, phrase, found, count), phrase.terms.size >= 1
  require place + phrase.terms.size > texts.middle.size
  claim if record < texts.record_count() { count == occurrences_in(texts.text(record), phrase) }
  claim every later in record + 1..texts.record_count() {
    occurrences_in(texts.text(later), phrase) == 0
  } by {
    start = texts.starts[later]
    count_is_whole(texts, later, phrase, max(place, start))
    none_between(texts, start, start, max(place, start), texts.starts[later + 1], phrase)
  }

  if record < texts.record_count() { count_is_whole(texts, record, phrase, place) }
}

proof fn low_parts(texts: Texts, record: Int) {
  require 0 <= record < texts.record_count()
  claim every at, term in texts.text(record) {
    u8.wrap(term) == texts.low[texts.starts[record] + at]
  }
}

proof fn none_passes(text: [u32], from: Int, to: Int, test: fn(u8) -> Bool) {
  require 0 <= from <= to <= text.size, every at in from..to { not test(u8.wrap(text[at])) }
  decreases to
  claim terms_where(text[..to], test) == terms_where(text[..from], test)

  if from < to { none_passes(text, from, to - 1, test) }
}

proof fn renamed_counts(before: [u32], after: [u32], new_terms: [u32?], term: Int, new: u32) {
  require is_renamed(before, after, new_terms), is_renumbering(new_terms)
  require 0 <= term < new_terms.size, new_terms[term] == new
  decreases before.size
  claim count_term(after, new) == count_term(before, term)

  if before.size > 0 {
    renamed_counts(before[..before.size - 1], after[..after.size - 1], new_terms, term, new)
  }
}

// A term that's kept occurs as often as it did, in each record that's kept.
pub proof fn frequencies_stay(
  before: Texts,
  after: Texts,
  new_records: [u32?],
  new_terms: [u32?],
  term: Int,
  new: u32,
) {
  require after.is_renumbered(before, new_records, new_terms), is_renumbering(new_terms)
  require 0 <= term < new_terms.size, new_terms[term] == new
  claim every record, number in new_records {
    if number is some(kept) { after.frequency(kept, new) == before.frequency(record, term) }
  } by {
    if number is some(each) {
      renamed_counts(before.text(record), after.text(each), new_terms, term, new)
    }
  }
}

pub proof fn no_other_terms(
  before: Texts,
  after: Texts,
  new_records: [u32?],
  new_terms: [u32?],
  term: Int,
) {
  require after.is_renumbered(before, new_records, new_terms),
    is_renumbering(new_records),
    is_renumbering(new_terms)
  require term >= kept_before(new_terms, new_terms.size)
  claim every record in 0..after.record_count() { after.frequency(record, term) == 0 } by {
    numbering.numbers_rise(new_terms)
    prove is_renamed(
      before.text(source_of(new_records, record, new_records.size)),
      after.text(record),
      new_terms,
    )
  }
}

// Whether just the records that aren't present have lost their lengths.
pub spec fn Texts.agrees_with(self, is_present: [Bool]) -> Bool {
  @record_count() == is_present.size and every record, is_there in is_present {
    @live_length(record) == if is_there { @text(record).size } else { 0 }
  }
}

// Once the removed records have been dropped, nothing is stored but the others' tokens.
pub proof fn nothing_is_left_behind(
  before: Texts,
  after: Texts,
  is_present: [Bool],
  new_records: [u32?],
  new_terms: [u32?],
) {
  require before.agrees_with(is_present),
    after.is_renumbered(before, new_records, new_terms),
    is_renumbering(new_records)
  require every record, number in new_records { (number is not none) == is_present[record] }
  claim after.stored_tokens() == after.total() == before.total()
  claim every record in 0..after.record_count() {
    after.live_length(record) == after.text(record).size
  } by {
    prove is_renamed(
      before.text(source_of(new_records, record, new_records.size)),
      after.text(record),
      new_terms,
    )
  }

  totals_stay(before, after, is_present, new_records, new_terms, new_records.size)
}

proof fn totals_stay(
  before: Texts,
  after: Texts,
  is_present: [Bool],
  new_records: [u32?],
  new_terms: [u32?],
  end: Int,
) {
  require before.agrees_with(is_present),
    after.is_renumbered(before, new_records, new_terms),
    is_renumbering(new_records)
  require every record, number in new_records { (number is not none) == is_present[record] }
  require 0 <= end <= new_records.size

  spec kept = kept_before(new_records, end)

  decreases end

  claim kept <= after.record_count()
    and after.starts[kept] == after.total_before(kept) == before.total_before(end)

  if end > 0 {
    totals_stay(before, after, is_present, new_records, new_terms, end - 1)
  }
}

// A phrase occurs no more often than any of its terms, and one of a single term as often as that.
pub proof fn occurs_with_term(text: [u32], phrase: Phrase, offset: Int) {
  require 0 <= offset < phrase.terms.size
  claim occurrences_in(text, phrase) <= count_term(text, phrase.terms[offset])
  claim phrase.size() > 1 or occurrences_in(text, phrase) == count_term(text, phrase.terms[0])

  occurs_before(text, phrase, offset, text.size)
}

proof fn occurs_before(text: [u32], phrase: Phrase, offset: Int, end: Int) {
  require 0 <= offset < phrase.terms.size, 0 <= end <= text.size

  spec found = range_list(0, end).count(at => is_match_at(text, at, phrase))

  decreases end

  claim found <= count_term(text[..min(end + offset, text.size)], phrase.terms[offset])
  claim phrase.size() > 1 or found == count_term(text[..end], phrase.terms[0])

  if end > 0 { occurs_before(text, phrase, offset, end - 1) }
}

// Nor does it occur more often than its endings, and with no other terms it occurs as often.
pub proof fn occurs_with_ending(text: [u32], phrase: Phrase) {
  require not phrase.endings.is_empty()
  claim occurrences_in(text, phrase) <= count_any(text, phrase.endings)
  claim phrase.terms.size > 0 or occurrences_in(text, phrase) == count_any(text, phrase.endings)

  ends_before(text, phrase, text.size)
}

proof fn ends_before(text: [u32], phrase: Phrase, end: Int) {
  require not phrase.endings.is_empty(), 0 <= end <= text.size

  spec found = range_list(0, end).count(at => is_match_at(text, at, phrase))

  decreases end

  claim found <= count_any(text[..min(end + phrase.terms.size, text.size)], phrase.endings)
  claim phrase.terms.size > 0 or found == count_any(text[..end], phrase.endings)

  if end > 0 { ends_before(text, phrase, end - 1) }
}

pub proof fn one_more_is_counted(text: [u32], terms: [u32], at: Int) {
  require is_rising(terms), 0 <= at < terms.size
  decreases text.size
  claim count_any(text, terms[..at + 1])
    == count_any(text, terms[..at]) + count_term(text, terms[at])

  if text.size > 0 { one_more_is_counted(text[..text.size - 1], terms, at) }
}
