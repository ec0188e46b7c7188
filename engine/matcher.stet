// Finds and scores one phrase in one field. A prefix's last token has one list, which is those of
// its endings merged.

part proofs/matcher

import ./bm25 { Scorer }
import ./column { Column, Task, are_candidates, estimate_in, has_followed, is_there }
import ./estimate { Candidate, Estimator, Units }
import ./phrase { Phrase, occurrences_in }
import ./postings { PostingList, Sighting, are_rising, are_sightings_among, no_record, recounted }
import ./texts { Texts }

// The phrase's rarest token is its lead, and the others follow once each, from rare to common. A
// phrase occurs no more often than its lead, so the lead's bounds hold for the phrase.
pub type Matcher {
  lead: read PostingList,
  followers: List<read PostingList>,
  phrase: Phrase?,  // With only one token there's none to look for, as the lead has its counts.
  texts: read Texts,
  pub readonly scorer: Scorer,
  estimator: Estimator = Estimator.unset(),
  pub readonly ceiling: F64 = 0.0,  // No record scores more than this.
  pub readonly bound: F64 = 0.0,    // No record in the stretch scores more than this.

  // The lead's postings before `place` have been passed over, and any from there on are for
  // `record` or a later one. Bounds move only `block`, which doesn't touch the postings.
  place: Size = 0,
  block: Size = 0,
  pub readonly record: Int = 0,

  pub readonly column: ProofOnly<Column>,
  pub readonly units: ProofOnly<Units> = proof_only(Units.new(0.0, 0)),
}
  claim @column.is_sound()
    and identical(@column.texts, @texts)
    and identical(@column.scorer, @scorer)
  claim is_lead(@lead, @column) and every follower in @followers { has_room_for(follower, @column) }
  claim if @phrase is some(phrase) {
    identical(phrase, @column.phrase) and phrase.is_valid()
  } else {
    is_whole(@lead, @column)
  }
  claim @place <= @lead.place_count() and @record <= @lead.next_record(@place)

// Whether it's been prepared for these units, and stands for this column.
pub spec fn Matcher.is_for(self, column: Column, units: Units) -> Bool {
  identical(@column, column) and identical(@units, units) and @is_prepared()
}

pub spec fn are_for(matchers: [Matcher], task: Task) -> Bool {
  task.is_sound()
    and matchers.size == task.columns.size
    and every at, each in matchers { each.is_for(task.columns[at], task.units) }
}

pub spec fn Matcher.is_prepared(self) -> Bool {
  @column.fits(@units)
    and identical(@estimator, @units.estimator(@scorer))
    and is_ceiling(@ceiling, @column)
}

pub spec fn is_ceiling(ceiling: F64, column: Column) -> Bool {
  ceiling >= 0.0 and every record: u32 { column.score(record) <= ceiling }
}

// Whether it has passed over no record from this one on.
pub spec fn Matcher.is_before(self, start: Int) -> Bool {
  @block <= @lead.block_count() and @lead.first_record(@block) <= start and every record: u32 {
    record < start or @lead.count_of(record) == 0 or record >= @lead.next_record(@place)
  }
}

// Whether it has passed over all of the earlier ones too.
pub spec fn Matcher.is_at(self, start: Int) -> Bool {
  @is_before(start) and @record == @lead.next_record(@place) and @record >= min(start, no_record)
}

// Whether only its position and its bound have changed.
pub spec fn Matcher.is_moved(self, before: Matcher) -> Bool {
  identical(@column, before.column)
    and identical(@units, before.units)
    and identical(@estimator, before.estimator)
    and identical(@ceiling, before.ceiling)
    and identical(@phrase, before.phrase)
}

internal fn Matcher.of_word(
  list: read PostingList,
  texts: read Texts,
  scorer: Scorer,
  column: ProofOnly<Column>,
) -> Matcher {
  proved require column.is_sound()
    and identical(column.texts, texts)
    and identical(column.scorer, scorer)
  proved require column.phrase.terms.size == 1
    and column.phrase.endings.is_empty()
    and list.is_list_for(texts, column.phrase.terms[0], column.is_present.size)
  claim identical(result.column, column) and result.is_before(0)

  proof list_leads(list, column, 0)
  Matcher { lead: list, followers: [], phrase: none, texts, scorer, column }
}

// Takes the list of each of the phrase's tokens. If it has endings, their list is last.
internal fn Matcher.of_phrase(
  take lists: List<read PostingList>,
  take phrase: Phrase,
  texts: read Texts,
  scorer: Scorer,
  column: ProofOnly<Column>,
) -> Matcher {
  from lists, phrase, texts
  proved require column.is_sound()
    and identical(column.texts, texts)
    and identical(column.scorer, scorer)
  proved require identical(column.phrase, phrase) and phrase.is_valid()
  proved require lists.size == phrase.size()
  proved require every at, list in lists {
    if at < phrase.terms.size {
      list.is_list_for(texts, phrase.terms[at], column.is_present.size)
    } else {
      list.is_list_for_any(texts, phrase.endings, column.is_present.size)
    }
  }

  claim identical(result.column, column) and result.is_before(0)

  prove every at, list in lists { is_lead(list, column) } by {
    if at < phrase.terms.size {
      list_leads(list, column, at)
    } else {
      merged_list_leads(list, column)
    }
  }

  var followers = List<read PostingList>(), seen = Set<u32>()
  for at, list in lists {
    invariant every follower in followers {
      is_lead(follower, column) and (phrase.size() > 1 or is_whole(follower, column))
    }

    if at == phrase.terms.size or seen.add(phrase.terms[at]) { followers.push(list) }
  }

  followers.sort_with((a, b) => a.size < b.size)
  lead = followers.remove(0)
  Matcher {
    lead,
    followers,
    phrase: if phrase.size() > 1 { phrase } else { none },
    texts,
    scorer,
    column,
  }
}

// How many postings there are to read.
pub fn Matcher.size(self) -> Int { @lead.size }

pub fn Matcher.is_phrase(self) -> Bool { @phrase is not none }

pub fn Matcher.is_dense(self) -> Bool { @lead.is_dense() }

pub fn Matcher.prefetch(self) { @lead.prefetch_tail() }

// A matcher that's scored needs this first.
internal fn Matcher.prepare(edit self, units: Units) {
  proved require units.can_scale(@scorer.scale) and @is_before(0)
  claim @is_for(old @column, units) and @is_before(0)

  ceiling = @lead.ceiling(@scorer, record => @texts.length(record))
  prove every record: u32 { @column.score(record) <= ceiling } by {
    scores_no_more(@lead, @column, record)
  }

  (@estimator, @ceiling, @units) = (units.estimator(@scorer), ceiling, proof_only(units))
}

// Moves to the lead's first posting for this record or a later one.
pub fn Matcher.seek(edit self, record: Int) {
  claim identical(self, Matcher { ..old self, place: @place, record: @record })
  claim @record == @lead.next_record(@place) >= min(record, no_record) and @place >= old @place
  claim every start: Int {
    if (old self).is_before(start) { @is_before(max(start, record)) }
  }

  place = if @lead.record_at(@place) < record or @lead.is_dense() {
    @lead.find(@place, record)
  } else {
    @place
  }

  (@place, @record) = (place, @lead.record_at(place))
}

pub fn Matcher.rewind(edit self) {
  claim @is_moved(old self) and @is_before(0)

  (@place, @block, @record) = (0, 0, 0)
}

// Sets `bound`. Each stretch has to come after the last.
internal fn Matcher.bound_stretch(edit self, start: Int, end: Int) {
  proved require @is_prepared() and @is_before(start) and start >= 0
  claim @is_moved(old self) and @is_before(start) and @record == old @record
  claim @bound >= 0.0 and every record: u32 {
    if start <= record < end { @column.score(record) <= @bound }
  }

  @block = @lead.find_block(@block, start)
  if @record >= end {
    @bound = 0.0
  } else if @lead.bound(@block, end, @scorer) is some(bound) {
    proof postings.bound_is_safe(@lead, @block, end, @scorer, record => @texts.live_length(record))
    prove every record: u32 {
      if start <= record < end { @column.score(record) <= bound }
    } by {
      scores_no_more(@lead, @column, record)
    }

    @bound = bound
  } else {
    @bound = @ceiling
  }
}

// Sets `sightings` to the records in a stretch that have the phrase, and moves past them. It may
// leave out any whose estimate is less than `need`. Returns how many places it read.
internal fn Matcher.collect(
  edit self,
  start: Int,
  end: Int,
  need: F32,
  edit sightings: List<Sighting>,
) -> Int {
  proved require @is_prepared() and @is_before(start) and 0 <= start <= end <= no_record
  claim @is_moved(old self) and @is_before(end) and are_rising(sightings)
  claim every sighting in sightings {
    start <= sighting.record < end and sighting.count == @column.count(sighting.record)
  }

  claim every record: u32 {
    if start <= record < end and @column.count(record) > 0 and @estimate_of(record) >= need {
      any sighting in sightings { sighting.record == record }
    }
  }

  sightings.clear()
  @seek(start)
  if @record >= end { return 0 }
  (from, cutoff) = (@place, @estimator.cutoff(need))
  @seek(end)
  stop = if @lead.is_dense() { min(@place, end) } else { @place }
  prove every record: u32 {
    @lead.count_of(record) == 0
      or (@lead.next_record(from) <= record < @lead.next_record(stop)) == (start <= record < end)
  }

  visited = @lead.collect(from, stop, cutoff, @texts.lengths, edit sightings, proof_only(@texts))
  prove every record: u32 {
    if @column.count(record) > 0 and @estimate_of(record) >= need {
      @lead.is_admitted(record, cutoff, @texts) and @is_let_through(cutoff, record)
    }
  } by {
    cutoff_admits(self, need, record)
  }

  @confirm(
    edit sightings,
    sighting => cutoff.passes(F32(sighting.count), F32(@texts.lengths[sighting.record])),
  )
  visited
}

pub spec fn Matcher.estimate_of(self, record: Int) -> F32 { @column.estimate(@units, record) }

// Adds a word's estimates to a table that starts at the record `first`, and moves on to `end`.
// Returns how many places it read.
internal inline fn Matcher.add_to_table(
  edit self,
  first: Int,
  end: Int,
  edit sums: [F32],
  _start: ProofOnly<Int>,
) -> Int {
  proved require @is_prepared() and @is_at(_start) and not @is_phrase() and postings.are_sums(sums)
  proved require 0 <= first <= _start <= end <= no_record
  claim @is_moved(old self) and @is_at(end) and not @is_phrase()
  claim every at, sum in sums {
    sum == (old sums)[at] + if _start <= first + at < end { @estimate_of(first + at) } else { 0.0 }
  }

  proof word_estimates(self)
  if @record >= end { return 0 }
  from = @place
  place = @lead.add_to_table(from, first, end, @estimator, @texts, edit sums)
  (@place, @record) = (place, @lead.record_at(place))
  place - from
}

pub inline fn Matcher.score(self, sighting: Sighting) -> F64 {
  claim sighting.count != @column.count(sighting.record)
    or identical(result, @column.score(sighting.record))

  @scorer.score(sighting.count, @texts.length(sighting.record))
}

pub inline fn Matcher.estimate(self, sighting: Sighting) -> F32 {
  claim if @is_prepared() and 1 <= sighting.count == @column.count(sighting.record) {
    identical(result, @estimate_of(sighting.record))
  }

  proof unfold @column.estimate(@units, sighting.record)
  @estimator.estimate(F32(sighting.count), F32(@texts.length(sighting.record)))
}

// Adds the phrase's estimate to each candidate that has it, and drops those that then have less
// than `need`. `sightings` is only there to be reused.
internal fn Matcher.add_estimates(
  self,
  edit candidates: List<Candidate>,
  need: F32,
  edit sightings: List<Sighting>,
) {
  proved require @is_prepared() and are_candidates(candidates, @column.is_present)
  claim has_followed(old candidates, candidates, @column, @units, need, none)

  proof column.estimates_are_safe(@column, @units)
  if @lead.is_dense() and not @is_phrase() {
    @lead.add_dense(edit candidates, @estimator, @texts)
    prove every at, each in candidates { @has_raised((old candidates)[at], each, need) } by {
      dense_is_raised(self, (old candidates)[at], each, need)
    }
  } else {
    @lead.look_up(candidates, edit sightings)
    prove every each in candidates { @is_worth_reading(each, need) } by {
      most_is_enough(self, each, need)
    }

    @confirm(
      edit sightings,
      sighting => candidates[sighting.slot].estimate
          + @estimator.at_most(F32(sighting.count), F32(@texts.length(sighting.record)))
        >= need,
    )
    prove every slot, each in candidates {
      @column.count(each.record) == 0
        or not (each.estimate + @estimate_of(each.record) >= need)
        or any sighting in sightings { sighting.slot == slot }
    }

    @raise(edit candidates, sightings, proof_only(need))
  }

  spec raised = candidates
  if need > 0.0 { estimate.drop_below(edit candidates, need) }
  proof raising_follows(self, old candidates, raised, candidates, need)
}

inline fn Matcher.raise(
  self,
  edit candidates: [Candidate],
  sightings: [Sighting],
  _need: ProofOnly<F32>,
) {
  proved require @is_prepared()
    and are_candidates(candidates, @column.is_present)
    and are_rising(sightings)
  proved require every sighting in sightings {
    sighting.slot < candidates.size
      and candidates[sighting.slot].record == sighting.record
      and sighting.count == @column.count(sighting.record)
  }

  proved require every slot, each in candidates {
    @column.count(each.record) == 0
      or not (each.estimate + @estimate_of(each.record) >= _need)
      or any sighting in sightings { sighting.slot == slot }
  }

  claim every at, each in candidates { @has_raised((old candidates)[at], each, _need) }

  proof column.estimates_are_safe(@column, @units)
  for done, sighting in sightings {
    invariant every at, each in candidates {
      was = (old candidates)[at]
      each.record == was.record
        and identical(
          each.estimate,
          if any i in 0..done { sightings[i].slot == at } {
            was.estimate + @estimate_of(was.record)
          } else {
            was.estimate
          },
        )
    }

    candidates[sighting.slot].estimate += @estimate(sighting)
  }
}

// Sets `sightings` to the candidates that have the phrase.
internal fn Matcher.find_among(self, candidates: [Candidate], edit sightings: List<Sighting>) {
  proved require estimate.are_in_order(candidates)
    and every each in candidates { is_there(@column.is_present, each.record) }
  claim are_sightings_among(sightings, candidates, record => @column.count(record))

  @lead.look_up(candidates, edit sightings)
  @confirm(edit sightings, _ => true)
}

// Turns the lead's sightings into the phrase's. Reading a record's text costs most, so that's done
// last, and only if `is_wanted` accepts the most occurrences that the tokens' counts allow.
inline fn Matcher.confirm(self, edit sightings: List<Sighting>, is_wanted: fn(Sighting) -> Bool) {
  proved require are_rising(sightings)
  proved require every sighting in sightings {
    is_there(@column.is_present, sighting.record)
      and sighting.count == @lead.count_of(sighting.record)
  }

  claim are_among(sightings, old sightings)
    and every sighting in sightings { sighting.count == @column.count(sighting.record) }
  claim every sighting in old sightings {
    count = @column.count(sighting.record)
    if count > 0 and every more: u32 {
      more < count or is_wanted(Sighting { ..sighting, count: more })
    } {
      has_sighting(sightings, sighting)
    }
  }

  phrase = @phrase else return
  for follower in @followers {
    invariant are_among(sightings, old sightings)
      and every sighting in sightings { sighting.count >= @column.count(sighting.record) }
    invariant every sighting in old sightings {
      @column.count(sighting.record) == 0 or has_sighting(sightings, sighting)
    }

    proof postings.narrowed_has(follower, sightings)
    follower.narrow(edit sightings)
  }

  spec narrowed = sightings
  var size = 0
  for at in 0..sightings.size {
    invariant 0 <= size <= at
      and sightings.size == narrowed.size
      and sightings[at..] == narrowed[at..]
    invariant sightings[..size] == narrowed[..at].filter(each => is_wanted(each))

    sighting = sightings[at]
    sightings[size] = sighting
    size += Int(is_wanted(sighting))
  }

  sightings.truncate(size)
  prove are_among(sightings, old sightings)
    and every sighting in narrowed { not is_wanted(sighting) or has_sighting(sightings, sighting) }
  prove every sighting in old sightings {
    count = @column.count(sighting.record)
    if count > 0 and every more: u32 {
      more < count or is_wanted(Sighting { ..sighting, count: more })
    } {
      has_sighting(sightings, sighting)
    }
  } by {
    if narrowed.first_where(each => each.record == sighting.record and each.slot == sighting.slot)
        is some(own) {
      prove own == Sighting { ..sighting, count: own.count }
        and is_wanted(Sighting { ..sighting, count: own.count })
    }
  }

  prove every sighting in sightings {
    count_in(@texts, phrase, sighting) == @column.count(sighting.record)
  }

  proof postings.recounted_has(sightings, each => count_in(@texts, phrase, each))
  count_phrase(@texts, phrase, edit sightings)
}

// How many times a sighting's record has the phrase.
spec fn count_in(texts: Texts, phrase: Phrase, sighting: Sighting) -> u32 {
  if sighting.record < texts.record_count() {
    u32(occurrences_in(texts.text(sighting.record), phrase))
  } else {
    0
  }
}

simd fn count_phrase(texts: Texts, phrase: Phrase, edit sightings: List<Sighting>) {
  proved require phrase.is_valid()
  claim sightings == recounted(old sightings, each => count_in(texts, phrase, each))

  for sighting in sightings { texts.prefetch_start(sighting.record) }
  for sighting in sightings.first_items(8) { texts.prefetch_text(sighting.record) }
  var size = 0
  for at in 0..sightings.size {
    invariant 0 <= size <= at
      and sightings.size == old sightings.size
      and sightings[at..] == (old sightings)[at..]
    invariant sightings[..size]
      == recounted((old sightings)[..at], each => count_in(texts, phrase, each))

    if at + 8 < sightings.size { texts.prefetch_text(sightings[at + 8].record) }
    sighting = Sighting { ..sightings[at], count: texts.occurrences(sightings[at].record, phrase) }

    sightings[size] = sighting
    size += Int(sighting.count > 0)
  }

  sightings.truncate(size)
}
