// Walks the records that have one phrase in one field. A single word is a phrase of one token.

import ./bm25 { Scorer }
import ./postings { Bound, PostingList }
import ./texts { Texts }

type Cursor { list: read PostingList, at: Size, record: Int }

fn Cursor.new(list: read PostingList) -> Cursor {
  var cursor = Cursor { list, at: 0, record: 0 }
  cursor.move_to(list.find(0, 0))
  cursor
}

fn Cursor.move_to(edit self, at: Size) {
  @at = at
  @record = @list.record_at(at)
}

fn Cursor.seek(edit self, record: Int) {
  if @record < record { @move_to(@list.find(@at + 1, record)) }
}

fn Cursor.count(self) -> u32 { @list.count_at(@at) }

// The matcher stops wherever the phrase's rarest token is, which is its lead. The other tokens are
// looked at only when the score is asked for. A phrase occurs no more often than its lead, so the
// lead's bounds hold for the phrase.
pub type Matcher {
  lead: Cursor,
  followers: List<Cursor>,
  terms: List<u32>,
  texts: read Texts,
  scorer: Scorer,
  last_bound: Bound = Bound { end: 0, ceiling: 0.0 },
}

// Takes the list of each of the phrase's tokens, in order.
pub fn Matcher.new(
  lists: [read PostingList],
  terms: [u32],
  texts: read Texts,
  scorer: Scorer,
) -> Matcher {
  lead = lists.find_min_by(list => list.size) else panic("a phrase has a token")
  var followers = List<Cursor>()
  for at, list in lists {
    if at != lead { followers.push(Cursor.new(list)) }
  }

  Matcher { lead: Cursor.new(lists[lead]), followers, terms, texts, scorer }
}

// The next record that may have the phrase, or no_record.
pub fn Matcher.record(self) -> Int { @lead.record }

// Passes over the records before this one.
pub fn Matcher.seek(edit self, record: Int) { @lead.seek(record) }

// No record scores more than this.
pub fn Matcher.ceiling(self) -> F64 { @lead.list.ceiling(@scorer, record => @texts.length(record)) }

// Bounds a stretch that starts at this record, which mustn't be before the last call's.
pub fn Matcher.bound(edit self, record: Int) -> Bound {
  if record >= @last_bound.end {
    @last_bound = @lead.list.bound(@lead.at, record, @scorer, each => @texts.length(each))
  }

  @last_bound
}

// The most that the current record can score, without looking at any positions.
pub fn Matcher.best_case(self) -> F64 { @scorer.score(@lead.count(), @length()) }

fn Matcher.length(self) -> u32 { @texts.length(u32(@lead.record)) }

// The phrase's score in the current record, or none if it isn't there.
pub fn Matcher.score(edit self) -> F64? {
  count = @count()
  if count == 0 { none } else { @scorer.score(count, @length()) }
}

// How often the phrase occurs in the current record.
pub fn Matcher.count(edit self) -> u32 {
  if @followers.is_empty() { return @lead.count() }

  record = @lead.record
  for edit follower in @followers {
    follower.seek(record)
    if follower.record != record { return 0 }
  }

  @texts.occurrences(u32(record), @terms)
}
