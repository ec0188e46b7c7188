// Why a matcher's lists, bounds and cutoffs hold for its phrase.

part of matcher

// Whether no record has the phrase more often than it has this list's term.
spec fn has_room_for(list: PostingList, column: Column) -> Bool {
  every record: Int { column.count(record) <= list.count_of(record) }
}

spec fn is_lead(list: PostingList, column: Column) -> Bool {
  has_room_for(list, column) and is_summed_up(list, column.texts) and every record: Int {
    list.count_of(record) == 0 or 0 <= record < column.is_present.size
  }
}

spec fn is_summed_up(list: PostingList, texts: Texts) -> Bool {
  opaque

  list.is_summarized(record => texts.live_length(record))
}

// Whether the list's counts are the phrase's own.
spec fn is_whole(list: PostingList, column: Column) -> Bool {
  every record: Int {
    not is_there(column.is_present, record) or column.count(record) == list.count_of(record)
  }
}

proof fn list_leads(list: PostingList, column: Column, offset: Int) {
  require column.is_sound(), 0 <= offset < column.phrase.terms.size
  require list.is_list_for(column.texts, column.phrase.terms[offset], column.is_present.size)
  claim is_lead(list, column) and (column.phrase.size() > 1 or is_whole(list, column))

  prove every record in 0..column.is_present.size {
    if column.is_present[record] {
      column.count(record) <= list.count_of(record)
        and (column.phrase.size() > 1 or column.count(record) == list.count_of(record))
    }
  } by {
    texts.occurs_with_term(column.texts.text(record), column.phrase, offset)
  }
}

proof fn merged_list_leads(list: PostingList, column: Column) {
  require column.is_sound(), not column.phrase.endings.is_empty()
  require list.is_list_for_any(column.texts, column.phrase.endings, column.is_present.size)
  claim is_lead(list, column) and (column.phrase.terms.size > 0 or is_whole(list, column))

  prove every record in 0..column.is_present.size {
    if column.is_present[record] {
      column.count(record) <= list.count_of(record)
        and (column.phrase.terms.size > 0 or column.count(record) == list.count_of(record))
    }
  } by {
    texts.occurs_with_ending(column.texts.text(record), column.phrase)
  }
}

proof fn scores_no_more(list: PostingList, column: Column, record: u32) {
  require is_lead(list, column)
  claim column.score(record)
    <= list.score_of(record, column.scorer, each => column.texts.live_length(each))

  (count, length) = (column.count(record), column.texts.live_length(record))
  if count > 0 {
    bm25.more_and_shorter_scores_no_less(
      column.scorer,
      count,
      length,
      list.count_of(record),
      length,
    )
  }
}

// Whether the cutoff passes the record, whichever of its tokens' counts it's given.
spec fn Matcher.is_let_through(self, cutoff: estimate.Cutoff, record: Int) -> Bool {
  0 <= record < @texts.lengths.size and every more: u32 {
    more < @column.count(record) or cutoff.passes(F32(more), F32(@texts.lengths[record]))
  }
}

proof fn cutoff_admits(matcher: Matcher, need: F32, record: u32) {
  require matcher.is_prepared(),
    matcher.column.count(record) > 0,
    matcher.estimate_of(record) >= need

  spec cutoff = matcher.estimator.cutoff(need)
  claim matcher.lead.is_admitted(record, cutoff, matcher.texts)
    and matcher.is_let_through(cutoff, record)

  (count, length) = (matcher.column.count(record), matcher.texts.live_length(record))
  unfold matcher.column.estimate(matcher.units, record)
  prove every more: u32 {
    every shorter: u32 {
      if more >= count and 1 <= shorter <= length { cutoff.passes(F32(more), F32(shorter)) }
    }
  } by {
    estimate.posting_is_safe(matcher.units, matcher.scorer, count, length, more, shorter, need)
  }

  unfold matcher.lead.is_admitted(record, cutoff, matcher.texts)
  short = matcher.texts.lengths[record]
  prove 1 <= short <= length and identical(F32(short), F32(u32(short)))
}

proof fn word_estimates(matcher: Matcher) {
  require matcher.is_prepared(), not matcher.is_phrase()
  claim matcher.lead.has_estimates(matcher.estimator, matcher.texts)
  claim every record: Int {
    identical(
      matcher.lead.estimate_of(record, matcher.estimator, matcher.texts),
      matcher.estimate_of(record),
    ) and (matcher.lead.count_of(record) > 0 or identical(matcher.estimate_of(record), 0.0))
  }

  column.estimates_are_safe(matcher.column, matcher.units)
  prove every record: Int {
    identical(
      matcher.lead.estimate_of(record, matcher.estimator, matcher.texts),
      matcher.estimate_of(record),
    )
  }
}

// A candidate that would fall short anyway may be left as it was.
spec fn Matcher.has_raised(self, before: Candidate, after: Candidate, need: F32) -> Bool {
  sum = before.estimate + @estimate_of(before.record)
  after.record == before.record
    and after.estimate >= estimate.least_estimate
    and column.is_stepped(after.estimate, sum, need, true)
}

proof fn dense_is_raised(matcher: Matcher, before: Candidate, after: Candidate, need: F32) {
  require matcher.is_prepared(), not matcher.is_phrase(), before.estimate >= estimate.least_estimate
  require is_there(matcher.column.is_present, before.record)
  require matcher.lead.is_raised(before, after, matcher.estimator, matcher.texts)
  claim matcher.has_raised(before, after, need)

  column.estimates_are_safe(matcher.column, matcher.units)
  unfold matcher.column.estimate(matcher.units, before.record)
  estimate.no_count_is_nothing(matcher.estimator, matcher.texts.live_length(before.record))
  (count, length) = (matcher.lead.count_of(before.record), matcher.texts.live_length(before.record))
  added = matcher.estimator.estimate(F32(count), F32(length))
  estimate.sums_rise(before.estimate, before.estimate, added, matcher.estimate_of(before.record))
}

// Whether a candidate that will have what's needed passes the early test, with any higher count.
spec fn Matcher.is_worth_reading(self, each: Candidate, need: F32) -> Bool {
  count = @column.count(each.record)
  count == 0 or not (each.estimate + @estimate_of(each.record) >= need) or every more: u32 {
    more < count
      or each.estimate + @estimator.at_most(F32(more), F32(@texts.live_length(each.record))) >= need
  }
}

proof fn most_is_enough(matcher: Matcher, each: Candidate, need: F32) {
  require matcher.is_prepared(), each.estimate > 0.0
  claim matcher.is_worth_reading(each, need)

  (count, length) = (matcher.column.count(each.record), matcher.texts.live_length(each.record))
  prove every more: u32 {
    if more >= count > 0 {
      each.estimate + matcher.estimate_of(each.record)
        <= each.estimate + matcher.estimator.at_most(F32(more), F32(length))
    }
  } by {
    estimate.posting_is_safe(matcher.units, matcher.scorer, count, length, more, length, need)
    estimate.sums_rise(
      each.estimate,
      each.estimate,
      matcher.estimate_of(each.record),
      matcher.estimator.at_most(F32(more), F32(length)),
    )
  }
}

proof fn raising_follows(
  matcher: Matcher,
  before: [Candidate],
  raised: [Candidate],
  after: [Candidate],
  need: F32,
) {
  require matcher.is_prepared(),
    are_candidates(before, matcher.column.is_present),
    raised.size == before.size
  require every at, each in raised { matcher.has_raised(before[at], each, need) }
  require identical(after, raised) or identical(after, raised.filter(each => each.estimate >= need))
  claim has_followed(before, after, matcher.column, matcher.units, need, none)

  column.estimates_are_safe(matcher.column, matcher.units)
  prove are_candidates(raised, matcher.column.is_present)
  prove are_candidates(after, matcher.column.is_present)
  prove every record: u32 {
    was = estimate_in(before, record)
    if was > 0.0 {
      column.is_stepped(estimate_in(raised, record), was + matcher.estimate_of(record), need, true)
    } else {
      identical(was, 0.0) and identical(estimate_in(raised, record), 0.0)
    }
  }

  prove every record: u32 {
    identical(estimate_in(after, record), estimate_in(raised, record))
      or (identical(estimate_in(after, record), 0.0) and not (estimate_in(raised, record) >= need))
  }
}

spec fn has_sighting(sightings: [Sighting], sighting: Sighting) -> Bool {
  any each in sightings {
    each.record == sighting.record and each.slot == sighting.slot
  }
}

spec fn are_among(sightings: [Sighting], all: [Sighting]) -> Bool {
  are_rising(sightings) and every sighting in sightings { has_sighting(all, sighting) }
}

pub proof fn has_none_before(matcher: Matcher, start: Int) {
  require matcher.is_before(start)
  claim every record in start..matcher.record { matcher.column.count(record) == 0 }
}
