// Searches the recent records, which have no postings yet, by reading their texts. There are few of
// them, so every match is scored.

part proofs/recent

import ./best { Scored, has_all, sort_by_score }
import ./corpus { Corpus }
import ./phrase { Phrase, occurrences_in }
import ./ranks { are_best, are_ranked, are_scores, beats, score_in }
import ./shard { count_holders, is_held }
import ./sought { QueryPhrase, Sought, has_each, has_one }
import ./texts { Texts }

// A phrase occurs `count` times in this field of this record.
pub data Match { record: u32, field: Size, count: u32 }

// Whether each match is a recent record's true count, in one of the first few fields.
spec fn are_right(matches: [Match], corpus: Corpus, phrase: Phrase, field_count: Int) -> Bool {
  require field_count <= corpus.fields.size

  every each in matches {
    each.field < field_count
      and corpus.posted_count <= each.record < corpus.fields[each.field].record_count()
      and 1 <= each.count == occurrences_in(corpus.fields[each.field].text(each.record), phrase)
  }
}

// Whether every recent record that has the phrase in one of the first few fields has a match there.
spec fn are_all(matches: [Match], corpus: Corpus, phrase: Phrase, field_count: Int) -> Bool {
  require field_count <= corpus.fields.size

  every field in 0..field_count {
    every record in corpus.posted_count..corpus.fields[field].record_count() {
      if occurrences_in(corpus.fields[field].text(record), phrase) > 0 {
        any each in matches { each.field == field and each.record == record }
      }
    }
  }
}

// By field and then by record, so none comes twice.
spec fn are_in_order(matches: [Match]) -> Bool {
  every j in 0..matches.size {
    every i in 0..j {
      (matches[i].field, matches[i].record) < (matches[j].field, matches[j].record)
    }
  }
}

pub spec fn are_matches(matches: [Match], corpus: Corpus, phrase: Phrase) -> Bool {
  are_right(matches, corpus, phrase, corpus.fields.size)
    and are_all(matches, corpus, phrase, corpus.fields.size)
    and are_in_order(matches)
}

pub spec fn are_for(matches: [Match], corpus: Corpus, phrase: Phrase) -> Bool {
  if phrase.is_empty() { matches.is_empty() } else { are_matches(matches, corpus, phrase) }
}

internal fn matches_of(corpus: Corpus, phrase: Phrase) -> List<Match> {
  proved require phrase.is_valid()
  claim are_matches(result, corpus, phrase)

  var matches = List<Match>()
  if corpus.recent_count() == 0 { return matches }
  for field, texts in corpus.fields {
    invariant are_right(matches, corpus, phrase, field) and are_in_order(matches)

    // None is missed, as well as none wrong.
    invariant are_all(matches, corpus, phrase, field)

    spec before = matches
    all = texts.count_from(u32(corpus.posted_count), phrase)
    for at, found in all {
      invariant matches.size == before.size + at and matches[..before.size] == before
      invariant every i in 0..at {
        matches[before.size + i] == Match { record: all[i].record, field, count: all[i].count }
      }

      matches.push(Match { record: found.record, field, count: found.count })
    }

    prove every i in before.size..matches.size { matches[i].record == all[i - before.size].record }
  }

  matches
}

// How many different records a term's matches are in.
internal fn count_holders_in(corpus: Corpus, matches: [Match], _term: u32) -> Int {
  proved require are_matches(matches, corpus, Phrase { terms: [_term] })
  claim result == count_holders(corpus.fields, _term, corpus.posted_count, corpus.is_present.size)

  proof holders_match(corpus, matches, _term)
  if matches.is_empty() or matches[0].field == matches[matches.size - 1].field {
    proof each_is_counted(
      corpus.fields, _term, matches, corpus.posted_count, corpus.is_present.size, matches.size,
    )
    return matches.size
  }

  var is_found = List.filled(corpus.recent_count(), false)
  for done, each in matches {
    invariant every at, flag in is_found {
      flag == has_match(matches, done, corpus.posted_count + at)
    }

    is_found[each.record - corpus.posted_count] = true
  }

  is_found.count(flag => flag)
}

// `required` is how many of the query's required phrases the record has, counting from the first.
data Row { score: F64 = 0.0, required: Size = 0, is_found: Bool = false }

// Adds up the recent records' scores. It has to be given the required phrases, then the optional
// ones and then the excluded ones.
pub type RecentScores { first: Size, rows: List<Row>, required: Size = 0 }

// Whether it has been given this many of the scored phrases, and this many of the excluded ones.
pub spec fn RecentScores.is_at(
  self,
  corpus: Corpus,
  weights: [F64],
  sought: Sought,
  scored: Int,
  excluded: Int,
) -> Bool {
  @first == corpus.posted_count
    and @rows.size == corpus.recent_count()
    and @required == min(scored, sought.required_count)
    and every at, row in @rows {
      identical(row.score, sought.total(corpus, weights, @first + at, scored))
        and row.required <= @required
        and (row.required == @required) == has_each(sought.scored, @required, corpus, @first + at)
        and row.is_found
          == (has_one(sought.scored, scored, corpus, @first + at)
            and not has_one(sought.excluded, excluded, corpus, @first + at))
    }
}

pub spec fn RecentScores.is_new(self, corpus: Corpus) -> Bool {
  @first == corpus.posted_count
    and @rows.size == corpus.recent_count()
    and @required == 0
    and every row in @rows { identical(row, Row {}) }
}

pub fn RecentScores.new(corpus: Corpus) -> RecentScores {
  claim result.is_new(corpus)

  RecentScores { first: corpus.posted_count, rows: List.filled(corpus.recent_count(), Row {}) }
}

internal fn RecentScores.add(
  edit self,
  corpus: Corpus,
  weights: [F64],
  wanted: QueryPhrase,
  matches: [Match],
  is_required: Bool,
  _sought: ProofOnly<Sought>,
  _done: Int,
) {
  proved require 0 <= _done < _sought.scored.size
    and identical(wanted, _sought.scored[_done])
    and are_for(matches, corpus, wanted.phrase)
  proved require @is_at(corpus, weights, _sought, _done, 0)
    and is_required == (_done < _sought.required_count)
  claim @is_at(corpus, weights, _sought, _done + 1, 0)

  for done, each in matches {
    invariant every at, row in @rows {
      (was, has) = ((old @rows)[at], has_match(matches, done, @first + at))
      identical(
        row.score,
        add_matches(matches, wanted, corpus, weights, @first + at, was.score, done),
      )
        and row.is_found == (was.is_found or has)
        and row.required == was.required + Int(is_required and has and was.required == @required)
    }

    edit row = @rows[each.record - @first]
    row.score += wanted.scorer(corpus, weights, each.field)
      .score(each.count, corpus.fields[each.field].length(each.record))
    row.is_found = true
    if is_required and row.required == @required { row.required += 1 }
  }

  proof matches_are_counts(matches, corpus, wanted)
  prove every at, row in @rows {
    identical(row.score, _sought.total(corpus, weights, @first + at, _done + 1))
  } by {
    matches_add_up(
      matches,
      wanted,
      corpus,
      weights,
      @first + at,
      (old @rows)[at].score,
      matches.size,
      corpus.fields.size,
    )
  }

  if is_required { @required += 1 }
}

internal fn RecentScores.exclude(
  edit self,
  matches: [Match],
  _corpus: Corpus,
  _weights: [F64],
  _sought: ProofOnly<Sought>,
  _done: Int,
) {
  proved require 0 <= _done < _sought.excluded.size
    and are_for(matches, _corpus, _sought.excluded[_done].phrase)
  proved require @is_at(_corpus, _weights, _sought, _sought.scored.size, _done)
  claim @is_at(_corpus, _weights, _sought, _sought.scored.size, _done + 1)

  for done, each in matches {
    invariant every at, row in @rows {
      identical(row, Row {
        ..(old @rows)[at],
        is_found: (old @rows)[at].is_found and not has_match(matches, done, @first + at),
      })
    }

    @rows[each.record - @first].is_found = false
  }

  proof matches_are_counts(matches, _corpus, _sought.excluded[_done])
}

// Whether it has each recent record's true score.
pub spec fn RecentScores.is_done(self, truth: [F64?]) -> Bool {
  truth.size == @first + @rows.size and every at, row in @rows {
    identical(
      truth[@first + at],
      if row.is_found and row.required == @required { some(row.score) } else { none },
    )
  }
}

pub spec fn RecentScores.earlier(self, truth: [F64?]) -> [F64?] { truth[..min(@first, truth.size)] }

// Merges the records that were found into the best of the earlier ones.
internal fn RecentScores.merge_into(
  self,
  edit best: List<Scored>,
  limit: Size,
  truth: ProofOnly<List<F64?>>,
) {
  proved require @is_done(truth) and are_scores(truth) and are_best(best, @earlier(truth), limit)
  claim are_best(best, truth, limit)

  earlier = best.size
  threshold = if best.size < limit {
    -F64.infinity()
  } else {
    best.last()?.score else F64.infinity()
  }

  for at, row in @rows {
    invariant every j, later in best {
      later.record < @first + at
        and score_in(truth, later.record) == later.score
        and every i in 0..j {
          if j < earlier {
            beats(best[i].score, best[i].record, later.score, later.record)
          } else {
            best[i].record < later.record
          }
        }
    }

    invariant every record in 0..@first + at {
      if truth[record] is some(score) { is_covered(best, old best, limit, score, record) }
    }

    if row.score > threshold and row.is_found and row.required == @required {
      best.push(Scored { record: u32(@first + at), score: row.score })
    }
  }

  if best.size > earlier { sort_by_score(edit best) }
  proof merged_are_best(old best, best, truth, limit)
  best.truncate(limit)
}
