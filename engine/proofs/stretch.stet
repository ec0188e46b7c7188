// Why merging, and adding up in a table, lose no record that has what's needed.

part of stretch

spec fn can_merge(earlier: [Candidate], sightings: [Sighting], leader: Matcher) -> Bool {
  leader.is_prepared()
    and are_candidates(earlier, leader.column.is_present)
    and are_rising(sightings)
    and every sighting in sightings { sighting.count == leader.column.count(sighting.record) }
}

// What a merge leaves a record with, or 0 if it's left out.
spec fn merged_estimate(
  record: Int,
  earlier: [Candidate],
  sightings: [Sighting],
  leader: Matcher,
  need: F32,
) -> F32 {
  (was, own) = (estimate_in(earlier, record), leader.estimate_of(record))
  if not sightings.any(sighting => sighting.record == record) { return was }
  sum = if was == 0.0 { own } else if need <= 0.0 { was + own } else { was }
  if sum >= need { sum } else { 0.0 }
}

// Whether these are what a merge makes of the records before `end`.
spec fn is_merged(
  merged: [Candidate],
  end: Int,
  earlier: [Candidate],
  sightings: [Sighting],
  leader: Matcher,
  need: F32,
) -> Bool {
  are_candidates(merged, leader.column.is_present)
    and (every each in merged {
      each.record < end
        and identical(each.estimate, merged_estimate(each.record, earlier, sightings, leader, need))
    })
    and every record: u32 {
      record >= end
        or merged_estimate(record, earlier, sightings, leader, need) == 0.0
        or any each in merged { each.record == record }
    }
}

spec fn next_record(at: Int, done: Int, earlier: [Candidate], sightings: [Sighting]) -> Int {
  min(
    if 0 <= at < earlier.size { Int(earlier[at].record) } else { no_record },
    if 0 <= done < sightings.size { Int(sightings[done].record) } else { no_record },
  )
}

// The state of a merge that has taken `at` of the earlier candidates and `done` of the sightings.
spec fn is_merging(
  merged: [Candidate],
  at: Int,
  done: Int,
  earlier: [Candidate],
  sightings: [Sighting],
  leader: Matcher,
  need: F32,
) -> Bool {
  opaque

  end = next_record(at, done, earlier, sightings)
  0 <= at <= earlier.size
    and 0 <= done <= sightings.size
    and (every i in 0..at { earlier[i].record < end })
    and (every i in 0..done { sightings[i].record < end })
    and is_merged(merged, end, earlier, sightings, leader, need)
}

proof fn earlier_is_kept(
  merged: [Candidate],
  at: Int,
  done: Int,
  earlier: [Candidate],
  sightings: [Sighting],
  leader: Matcher,
  need: F32,
) {
  require can_merge(earlier, sightings, leader),
    is_merging(merged, at, done, earlier, sightings, leader, need)
  require 0 <= at < earlier.size,
    done == sightings.size
      or (0 <= done < sightings.size and earlier[at].record < sightings[done].record)
  claim is_merging(merged + [earlier[at]], at + 1, done, earlier, sightings, leader, need)
}

proof fn sighting_is_merged(
  merged: [Candidate],
  from: Int,
  at: Int,
  done: Int,
  sum: F32,
  earlier: [Candidate],
  sightings: [Sighting],
  leader: Matcher,
  need: F32,
) {
  require can_merge(earlier, sightings, leader),
    is_merging(merged, from, done, earlier, sightings, leader, need)
  require 0 <= done < sightings.size, 0 <= from <= earlier.size

  spec record = sightings[done].record
  spec own = leader.estimate_of(record)

  require from == earlier.size or earlier[from].record >= record
  require if from < earlier.size and earlier[from].record == record {
    at == from + 1
      and identical(
        sum,
        if need <= 0.0 { earlier[from].estimate + own } else { earlier[from].estimate },
      )
  } else {
    at == from and identical(sum, own)
  }

  spec after = if sum >= need { merged + [Candidate { record, estimate: sum }] } else { merged }
  claim is_merging(after, at, done + 1, earlier, sightings, leader, need)

  column.estimates_are_safe(leader.column, leader.units)
  if from < earlier.size {
    estimate.sums_rise(earlier[from].estimate, earlier[from].estimate, own, own)
  }
}

proof fn rest_is_kept(
  merged: [Candidate],
  at: Int,
  earlier: [Candidate],
  sightings: [Sighting],
  leader: Matcher,
  need: F32,
) {
  require can_merge(earlier, sightings, leader),
    is_merging(merged, at, sightings.size, earlier, sightings, leader, need)
  decreases earlier.size - at
  claim 0 <= at <= earlier.size
    and is_merged(merged + earlier[at..], no_record, earlier, sightings, leader, need)

  if at < earlier.size {
    rest_is_kept(merged + [earlier[at]], at + 1, earlier, sightings, leader, need)
  }
}

proof fn leading_follows(
  before: [Candidate],
  followed: [Candidate],
  after: [Candidate],
  sightings: [Sighting],
  leader: Matcher,
  need: F32,
  start: Int,
  end: Int,
) {
  require are_candidates(before, leader.column.is_present), can_merge(followed, sightings, leader)
  require if need <= 0.0 {
    identical(followed, before)
  } else {
    has_followed(before, followed, leader.column, leader.units, need, none)
  }

  require every sighting in sightings { start <= sighting.record < end }
  require every record: u32 {
    if start <= record < end
        and leader.column.count(record) > 0
        and leader.estimate_of(record) >= need {
      any sighting in sightings { sighting.record == record }
    }
  }

  require if sightings.is_empty() {
    identical(after, followed)
  } else {
    is_merged(after, no_record, followed, sightings, leader, need)
  }

  claim has_followed(before, after, leader.column, leader.units, need, (start, end))

  column.estimates_are_safe(leader.column, leader.units)

  prove every record: u32 {
    was = estimate_in(before, record)
    is_stepped(
      estimate_in(after, record),
      was + leader.estimate_of(record),
      need,
      start <= record < end,
    ) and (was > 0.0 or start <= record < end or estimate_in(after, record) == 0.0)
  } by {
    (earlier, own) = (estimate_in(before, record), leader.estimate_of(record))
    estimate.sums_rise(earlier, earlier, own, own)
  }
}

// Whether the leaders have been moved on to `end`, and the others left alone.
pub spec fn are_led(before: [Matcher], after: [Matcher], leaders: [Size], end: Int) -> Bool {
  after.size == before.size and every at, each in after {
    if leaders.has(at) {
      each.is_moved(before[at]) and each.is_at(end)
    } else {
      identical(each, before[at])
    }
  }
}

// Whether just the candidates before `carried` are before this record.
spec fn is_carried(candidates: [Candidate], carried: Int, record: Int) -> Bool {
  0 <= carried <= candidates.size
    and every at, each in candidates { (at < carried) == (each.record < record) }
}

spec fn is_added(
  before: [F32],
  sums: [F32],
  task: Task,
  leaders: [Size],
  first: Int,
  from: Int,
  stop: Int,
) -> Bool {
  sums.size == before.size and every at, sum in sums {
    sum
      == if from <= first + at < stop {
        task.add(before[at], leaders, first + at)
      } else {
        before[at]
      }
  }
}

proof fn leader_is_added(
  blank: [F32],
  before: [F32],
  after: [F32],
  task: Task,
  leaders: [Size],
  first: Int,
  from: Int,
  stop: Int,
) {
  require leaders.size > 0,
    task.is_sound(),
    leaders[leaders.size - 1] < task.columns.size,
    postings.are_sums(before)

  spec own = task.columns[leaders[leaders.size - 1]]

  require is_added(blank, before, task, leaders[..leaders.size - 1], first, from, stop),
    after.size == before.size
  require every at, sum in after {
    sum
      == before[at]
        + if from <= first + at < stop { own.estimate(task.units, first + at) } else { 0.0 }
  }

  claim is_added(blank, after, task, leaders, first, from, stop) and postings.are_sums(after)

  prove every at, sum in after {
    sum >= 0.0
      and sum
        == if from <= first + at < stop {
          task.add(blank[at], leaders, first + at)
        } else {
          blank[at]
        }
  } by {
    if from <= first + at < stop {
      (earlier, added) = (
        task.add(blank[at], leaders[..leaders.size - 1], first + at),
        own.estimate(task.units, first + at),
      )
      estimate.sums_rise(earlier, before[at], added, added)
    }
  }
}

// Whether `after` adds the records of the table's first `done` sums that have `least`.
spec fn is_picked(
  before: [Candidate],
  after: [Candidate],
  sums: [F32],
  first: Int,
  done: Int,
  least: F32,
) -> Bool {
  0 <= done <= sums.size
    and before.size <= after.size
    and (every at, each in before { identical(after[at], each) })
    and (every j in before.size..after.size {
      first <= after[j].record < first + done
        and after[j].estimate >= least
        and identical(after[j].estimate, sums[after[j].record - first])
        and every i in before.size..j { after[i].record < after[j].record }
    })
    and every at in 0..done {
      not (sums[at] >= least) or any j in before.size..after.size { after[j].record == first + at }
    }
}

proof fn table_is_led(
  spare: [Candidate],
  before: [Candidate],
  after: [Candidate],
  sums: [F32],
  task: Task,
  leaders: [Size],
  need: F32,
  least: F32,
  start: Int,
  first: Int,
  stop: Int,
) {
  spec from = max(first, start)

  require task.is_sound(),
    are_candidates(spare, task.is_present),
    0 <= first,
    from <= stop <= first + sums.size
  require has_led(spare, before, task, leaders, need, start, from),
    is_picked(before, after, sums, first, sums.size, least)
  require identical(
    least,
    if need > estimate.least_estimate { need } else { estimate.least_estimate },
  )
  require every at, sum in sums {
    sum
      == if from <= first + at < stop {
        task.add(estimate_in(spare, first + at), leaders, first + at)
      } else {
        0.0
      }
  }

  claim has_led(spare, after, task, leaders, need, start, stop)

  prove every record in from..stop {
    sum = sums[record - first]
    sum == 0.0 or (sum >= estimate.least_estimate and column.is_there(task.is_present, record))
  } by {
    column.adding_rises(
      task,
      estimate_in(spare, record),
      estimate_in(spare, record),
      leaders,
      record,
    )
  }

  prove are_candidates(after, task.is_present)
  prove every record: u32 {
    from <= record < stop or identical(estimate_in(after, record), estimate_in(before, record))
  }
}
