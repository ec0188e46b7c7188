// Finds and scores one phrase in one field. A single word is a phrase of one token.

import ./best { Scored }
import ./bm25 { Scorer }
import ./postings { Hit, PostingList }
import ./texts { Texts }

// The phrase's rarest token is its lead, and the others follow, from rare to common. A phrase
// occurs no more often than its lead, so the lead's bounds hold for the phrase.
pub type Matcher {
  lead: read PostingList,
  followers: List<read PostingList>,
  phrase: List<u32>,  // This is empty for a single word.
  texts: read Texts,
  scorer: Scorer,
  place: Size = 0,                // In the lead.
  pub readonly record: Int = -1,  // The next that may have the phrase, once `seek` has been called.
}

pub fn Matcher.of_word(list: read PostingList, texts: read Texts, scorer: Scorer) -> Matcher {
  Matcher { lead: list, followers: [], phrase: [], texts, scorer }
}

// Takes the list and the term of each of the phrase's tokens.
pub fn Matcher.of_phrase(
  take lists: List<read PostingList>,
  phrase: [u32],
  texts: read Texts,
  scorer: Scorer,
) -> Matcher {
  var followers = lists
  followers.sort_with((a, b) => a.size < b.size)
  lead = followers.remove(0)
  Matcher { lead, followers, phrase, texts, scorer }
}

// How many postings there are to read.
pub fn Matcher.size(self) -> Int { @lead.size }

// Passes over the records before this one.
pub fn Matcher.seek(edit self, record: Int) {
  if @record >= record { return }
  @place = @lead.find(@place, record)
  @record = @lead.record_at(@place)
}

// No record scores more than this.
pub fn Matcher.ceiling(self) -> F64 { @lead.ceiling(@scorer, record => @texts.length(record)) }

// No record from the current one to just before `end` scores more than this.
pub fn Matcher.bound(self, end: Int, ceiling: F64) -> F64 {
  if @record >= end { 0.0 } else { @lead.bound(@place, end, @scorer) else ceiling }
}

// Sets `hits` to the records, from the current one to just before `end`, that have the phrase. It
// may leave out any that score less than `need`. Returns how many places it read.
pub fn Matcher.collect(self, end: Int, need: F64, edit hits: List<Hit>) -> Int {
  hits.clear()
  if @record >= end { return 0 }
  cutoff = @scorer.cutoff(need)
  visited = @lead.collect(@place, end, cutoff, @texts.lengths, edit hits)
  @confirm(edit hits, hit => cutoff.passes(hit.count, @texts.lengths[hit.record]))
  visited
}

pub inline fn Matcher.score(self, hit: Hit) -> F64 {
  @scorer.score(hit.count, @texts.length(hit.record))
}

// Adds the phrase's score to each candidate that has it, but may pass over one that would still
// have less than `need`. `hits` is only there to be reused.
pub fn Matcher.add_scores(self, edit candidates: [Scored], need: F64, edit hits: List<Hit>) {
  @lead.look_up(candidates, edit hits)
  @confirm(edit hits, hit => candidates[hit.slot].score + @score(hit) >= need)
  for hit in hits { candidates[hit.slot].score += @score(hit) }
}

// Sets `hits` to the candidates that have the phrase.
pub fn Matcher.find_among(self, candidates: [Scored], edit hits: List<Hit>) {
  @lead.look_up(candidates, edit hits)
  @confirm(edit hits, _ => true)
}

// Turns the lead's hits into the phrase's. Reading a record's text costs most, so that's done last,
// and only if `is_wanted` accepts the most occurrences that the tokens' counts allow.
inline fn Matcher.confirm(self, edit hits: List<Hit>, is_wanted: fn(Hit) -> Bool) {
  if @phrase.is_empty() { return }
  for follower in @followers { follower.narrow(edit hits) }

  var size = 0
  for at in 0..hits.size {
    hit = hits[at]
    hits[size] = hit
    size += Int(is_wanted(hit))
  }

  hits.truncate(size)
  count_phrase(@texts, @phrase, edit hits)
}

simd fn count_phrase(texts: Texts, phrase: [u32], edit hits: List<Hit>) {
  for hit in hits { texts.prefetch_start(hit.record) }
  for hit in hits.first_items(8) { texts.prefetch_text(hit.record) }
  var size = 0
  for at in 0..hits.size {
    if at + 8 < hits.size { texts.prefetch_text(hits[at + 8].record) }
    hit = Hit { ..hits[at], count: texts.occurrences(hits[at].record, phrase) }
    hits[size] = hit
    size += Int(hit.count > 0)
  }

  hits.truncate(size)
}
