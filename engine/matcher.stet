// Finds and scores one phrase in one field. A single word is a phrase of one token.

import ./bm25 { Scorer }
import ./estimate { Candidate, Estimator, Units }
import ./postings { Hit, PostingList }
import ./texts { Texts, occurrences_in }

// The phrase's rarest token is its lead, and the others follow, from rare to common. A phrase
// occurs no more often than its lead, so the lead's bounds hold for the phrase.
pub type Matcher {
  lead: read PostingList,
  followers: List<read PostingList>,
  phrase: List<u32>,  // This is empty for a single word.
  texts: read Texts,
  pub readonly scorer: Scorer,
  estimator: Estimator = Estimator.unset(),
  pub readonly ceiling: F64 = 0.0,  // No record scores more than this.
  pub readonly bound: F64 = 0.0,    // No record in the stretch scores more than this.

  // The lead's postings before `place` have been passed over, and any from there on are for
  // `record` or a later one. Bounds move only `block`, which doesn't touch the postings.
  place: Size = 0,
  block: Size = 0,
  pub readonly record: Int = 0,
}

pub fn Matcher.of_word(list: read PostingList, texts: read Texts, scorer: Scorer) -> Matcher {
  Matcher { lead: list, followers: [], phrase: [], texts, scorer }
}

// Takes the list and the term of each of the phrase's tokens.
pub fn Matcher.of_phrase(
  take lists: List<read PostingList>,
  phrase: [u32],
  texts: read Texts,
  scorer: Scorer,
) -> Matcher {
  var followers = lists
  followers.sort_with((a, b) => a.size < b.size)
  lead = followers.remove(0)
  Matcher { lead, followers, phrase, texts, scorer }
}

// How many postings there are to read.
pub fn Matcher.size(self) -> Int { @lead.size }

pub fn Matcher.is_phrase(self) -> Bool { not @phrase.is_empty() }

pub fn Matcher.is_dense(self) -> Bool { @lead.is_dense() }

pub fn Matcher.prefetch(self) { @lead.prefetch_tail() }

// A matcher that's scored needs this first.
pub fn Matcher.prepare(edit self, units: Units) {
  @estimator = units.estimator(@scorer)
  @ceiling = @lead.ceiling(@scorer, record => @texts.length(record))
}

// Moves to the lead's first posting for this record or a later one.
pub fn Matcher.seek(edit self, record: Int) {
  if @lead.record_at(@place) < record or @lead.is_dense() { @place = @lead.find(@place, record) }
  @record = @lead.record_at(@place)
}

pub fn Matcher.rewind(edit self) { (@place, @record) = (0, 0) }

// Sets `bound`. Each stretch has to come after the last.
pub fn Matcher.bound_stretch(edit self, start: Int, end: Int) {
  @block = @lead.find_block(@block, start)
  @bound = if @record >= end { 0.0 } else { @lead.bound(@block, end, @scorer) else @ceiling }
}

// Sets `hits` to the records in a stretch that have the phrase, and moves past them. It may leave
// out any whose estimate is less than `need`. Returns how many places it read.
pub fn Matcher.collect(edit self, start: Int, end: Int, need: F32, edit hits: List<Hit>) -> Int {
  hits.clear()
  @seek(start)
  if @record >= end { return 0 }
  (from, cutoff) = (@place, @estimator.cutoff(need))
  @seek(end)
  stop = if @lead.is_dense() { min(@place, end) } else { @place }
  visited = @lead.collect(from, stop, cutoff, @texts.lengths, edit hits, proof_only(@texts))
  @confirm(edit hits, hit => cutoff.passes(F32(hit.count), F32(@texts.lengths[hit.record])))
  visited
}

// Adds a word's estimates to a table that starts at the record `first`, and moves on to `end`.
// Returns how many places it read.
pub inline fn Matcher.add_to_table(edit self, first: Int, end: Int, edit sums: [F32]) -> Int {
  if @record >= end { return 0 }
  from = @place
  @place = @lead.add_to_table(from, first, end, @estimator, @texts, edit sums)
  @record = @lead.record_at(@place)
  @place - from
}

pub inline fn Matcher.score(self, hit: Hit) -> F64 {
  @scorer.score(hit.count, @texts.length(hit.record))
}

pub inline fn Matcher.estimate(self, hit: Hit) -> F32 {
  @estimator.estimate(F32(hit.count), F32(@texts.length(hit.record)))
}

// Adds the phrase's estimate to each candidate that has it, and drops those that then have less
// than `need`. `hits` is only there to be reused.
pub fn Matcher.add_estimates(
  self,
  edit candidates: List<Candidate>,
  need: F32,
  edit hits: List<Hit>,
) {
  if @lead.is_dense() and not @is_phrase() {
    @lead.add_dense(edit candidates, @estimator, @texts)
  } else {
    @lead.look_up(candidates, edit hits)
    @confirm(
      edit hits,
      hit => candidates[hit.slot].estimate
          + @estimator.at_most(F32(hit.count), F32(@texts.length(hit.record)))
        >= need,
    )
    for hit in hits { candidates[hit.slot].estimate += @estimate(hit) }
  }

  if need > 0.0 { estimate.drop_below(edit candidates, need) }
}

// Sets `hits` to the candidates that have the phrase.
pub fn Matcher.find_among(self, candidates: [Candidate], edit hits: List<Hit>) {
  @lead.look_up(candidates, edit hits)
  @confirm(edit hits, _ => true)
}

// Turns the lead's hits into the phrase's. Reading a record's text costs most, so that's done last,
// and only if `is_wanted` accepts the most occurrences that the tokens' counts allow.
inline fn Matcher.confirm(self, edit hits: List<Hit>, is_wanted: fn(Hit) -> Bool) {
  if @phrase.is_empty() { return }
  for follower in @followers { follower.narrow(edit hits) }

  var size = 0
  for at in 0..hits.size {
    hit = hits[at]
    hits[size] = hit
    size += Int(is_wanted(hit))
  }

  hits.truncate(size)
  count_phrase(@texts, @phrase, edit hits)
}

// The hits whose records have the phrase, each with the number of times that it does.
spec fn phrase_hits(texts: Texts, phrase: [u32], hits: [Hit]) -> [Hit] {
  hit = hits.last() else return []
  earlier = phrase_hits(texts, phrase, hits[..hits.size - 1])
  if hit.record >= texts.record_count() { return earlier }
  count = occurrences_in(texts.text(hit.record), phrase)
  if count == 0 { earlier } else { earlier + [Hit { ..hit, count: u32(count) }] }
}

simd fn count_phrase(texts: Texts, phrase: [u32], edit hits: List<Hit>) {
  claim hits == phrase_hits(texts, phrase, old hits)

  for hit in hits { texts.prefetch_start(hit.record) }
  for hit in hits.first_items(8) { texts.prefetch_text(hit.record) }
  var size = 0
  for at in 0..hits.size {
    invariant 0 <= size <= at and hits.size == old hits.size and hits[at..] == (old hits)[at..]
    invariant hits[..size] == phrase_hits(texts, phrase, (old hits)[..at])

    if at + 8 < hits.size { texts.prefetch_text(hits[at + 8].record) }
    hit = Hit { ..hits[at], count: texts.occurrences(hits[at].record, phrase) }
    hits[size] = hit
    size += Int(hit.count > 0)
  }

  hits.truncate(size)
}
