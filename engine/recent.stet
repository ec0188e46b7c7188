// Searches the recent records, which have no postings yet, by reading their texts. There are few of
// them, so every match is scored.

import ./best { Scored }
import ./bm25 { Scorer }
import ./corpus { Corpus }
import ./texts { occurrences_in }

// A phrase occurs `count` times in this field of this record.
pub data Match { record: u32, field: Size, count: u32 }

// Whether each match is a recent record's true count, in one of the first few fields.
spec fn are_right(matches: [Match], corpus: Corpus, phrase: [u32], field_count: Int) -> Bool {
  require field_count <= corpus.fields.size

  every each in matches {
    each.field < field_count
      and corpus.posted_count <= each.record < corpus.fields[each.field].record_count()
      and 1 <= each.count == occurrences_in(corpus.fields[each.field].text(each.record), phrase)
  }
}

// Whether every recent record that has the phrase in one of the first few fields has a match there.
spec fn are_all(matches: [Match], corpus: Corpus, phrase: [u32], field_count: Int) -> Bool {
  require field_count <= corpus.fields.size

  every field in 0..field_count {
    every record in corpus.posted_count..corpus.fields[field].record_count() {
      if occurrences_in(corpus.fields[field].text(record), phrase) > 0 {
        any each in matches { each.field == field and each.record == record }
      }
    }
  }
}

// By field and then by record, so none comes twice.
spec fn are_in_order(matches: [Match]) -> Bool {
  every j in 0..matches.size {
    every i in 0..j {
      (matches[i].field, matches[i].record) < (matches[j].field, matches[j].record)
    }
  }
}

pub fn matches_of(corpus: Corpus, phrase: [u32]) -> List<Match> {
  claim are_right(result, corpus, phrase, corpus.fields.size) and are_in_order(result)
  claim if corpus.recent_count() > 0 { are_all(result, corpus, phrase, corpus.fields.size) }

  var matches = List<Match>()
  if corpus.recent_count() == 0 { return matches }
  for field, texts in corpus.fields {
    invariant are_right(matches, corpus, phrase, field) and are_in_order(matches)
    invariant are_all(matches, corpus, phrase, field)

    spec before = matches
    all = texts.count_from(u32(corpus.posted_count), phrase)
    for at, found in all {
      invariant matches.size == before.size + at and matches[..before.size] == before
      invariant every i in 0..at {
        matches[before.size + i] == Match { record: all[i].record, field, count: all[i].count }
      }

      matches.push(Match { record: found.record, field, count: found.count })
    }

    prove every i in before.size..matches.size { matches[i].record == all[i - before.size].record }
  }

  matches
}

// How many different records the matches are in.
pub fn count_records(corpus: Corpus, matches: [Match]) -> Int {
  if matches.is_empty() or matches[0].field == matches[matches.size - 1].field {
    return matches.size
  }

  var is_counted = List.filled(corpus.recent_count(), false)
  matches.count(each => not replace(edit is_counted[each.record - corpus.posted_count], true))
}

// `required` is how many of the query's required phrases the record has, counting from the first.
type Row { score: F64 = 0.0, required: Size = 0, is_found: Bool = false }

// Adds up the recent records' scores. It has to be given the required phrases, then the optional
// ones and then the excluded ones.
pub type Tally { first: Size, rows: List<Row>, required: Size = 0 }

pub fn Tally.new(corpus: Corpus) -> Tally {
  Tally { first: corpus.posted_count, rows: List.filled(corpus.recent_count(), Row {}) }
}

pub fn Tally.add(
  edit self,
  corpus: Corpus,
  matches: [Match],
  is_required: Bool,
  scorer_for: fn(Size) -> Scorer,
) {
  for each in matches {
    edit row = @rows[each.record - @first]
    row.score += scorer_for(each.field)
      .score(each.count, corpus.fields[each.field].length(each.record))
    row.is_found = true
    if is_required and row.required == @required { row.required += 1 }
  }

  if is_required { @required += 1 }
}

pub fn Tally.exclude(edit self, matches: [Match]) {
  for each in matches { @rows[each.record - @first].is_found = false }
}

// Merges the records that were found into the best of the earlier ones.
pub fn Tally.merge_into(self, edit best: List<Scored>, limit: Size) {
  earlier = best.size
  threshold = if best.size < limit {
    -F64.infinity()
  } else {
    best.last()?.score else F64.infinity()
  }

  for at, row in @rows {
    if row.score > threshold and row.is_found and row.required == @required {
      best.push(Scored { record: u32(@first + at), score: row.score })
    }
  }

  if best.size > earlier { best.sort_with((a, b) => a.score > b.score) }
  best.truncate(limit)
}
