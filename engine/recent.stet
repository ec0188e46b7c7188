// Searches the recent records, which have no postings yet, by reading their texts. There are few of
// them, so every match is scored.

import ./best { Scored }
import ./bm25 { Scorer }
import ./corpus { Corpus }

// A phrase occurs `count` times in this field of this record.
pub data Match { record: u32, field: Size, count: u32 }

// The matches are in order of field.
pub fn matches_of(corpus: Corpus, phrase: [u32]) -> List<Match> {
  var matches = List<Match>()
  if corpus.recent_count() == 0 { return matches }
  for field, texts in corpus.fields {
    texts.count_from(u32(corpus.posted_count), phrase, (record, count) => matches.push(Match {
      record,
      field,
      count,
    }))
  }

  matches
}

// How many different records the matches are in.
pub fn count_records(corpus: Corpus, matches: [Match]) -> Int {
  if matches.is_empty() or matches[0].field == matches[matches.size - 1].field {
    return matches.size
  }

  var is_counted = List.filled(corpus.recent_count(), false)
  matches.count(each => not replace(edit is_counted[each.record - corpus.posted_count], true))
}

// `required` is how many of the query's required phrases the record has, counting from the first.
type Row { score: F64 = 0.0, required: Size = 0, is_found: Bool = false }

// Adds up the recent records' scores. It has to be given the required phrases, then the optional
// ones and then the excluded ones.
pub type Tally { first: Size, rows: List<Row>, required: Size = 0 }

pub fn Tally.new(corpus: Corpus) -> Tally {
  Tally { first: corpus.posted_count, rows: List.filled(corpus.recent_count(), Row {}) }
}

pub fn Tally.add(
  edit self,
  corpus: Corpus,
  matches: [Match],
  is_required: Bool,
  scorer_for: fn(Size) -> Scorer,
) {
  for each in matches {
    edit row = @rows[each.record - @first]
    row.score += scorer_for(each.field)
      .score(each.count, corpus.fields[each.field].length(each.record))
    row.is_found = true
    if is_required and row.required == @required { row.required += 1 }
  }

  if is_required { @required += 1 }
}

pub fn Tally.exclude(edit self, matches: [Match]) {
  for each in matches { @rows[each.record - @first].is_found = false }
}

// Merges the records that were found into the best of the earlier ones.
pub fn Tally.merge_into(self, edit best: List<Scored>, limit: Size) {
  earlier = best.size
  threshold = if best.size < limit {
    -F64.infinity()
  } else {
    best.last()?.score else F64.infinity()
  }

  for at, row in @rows {
    if row.score > threshold and row.is_found and row.required == @required {
      best.push(Scored { record: u32(@first + at), score: row.score })
    }
  }

  if best.size > earlier { best.sort_with((a, b) => a.score > b.score) }
  best.truncate(limit)
}
