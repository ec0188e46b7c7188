// Estimates the scores in one stretch of records together, a matcher at a time.
//
// A few matchers, the leaders, put candidates forward. A record that none of them has can't reach
// the bar, so the others are only asked about those candidates. Each step is told what a candidate
// needs by then, which is the bar less the bounds of the matchers to come.

part proofs/stretch

import masks
import ./column { Task, are_candidates, estimate_in, has_followed, is_stepped }
import ./estimate { Candidate }
import ./matcher { Matcher, are_for }
import ./postings { Sighting, are_rising, no_record }

// The table of sums has this many records' at a time, which fit in the nearest cache.
pub const table_size = 4096

// The lists are kept from one stretch to the next, to save allocating them.
pub data Work {
  candidates: List<Candidate> = [],  // In order of record.
  sightings: List<Sighting> = [],
  spare: List<Candidate> = [],
  sums: List<F32> = [],  // They're all 0 between uses.
  visited: Int = 0,
}

// Adds a leader's estimates to the candidates, and merges in its other records that have `need`.
internal fn Work.lead(edit self, edit leader: Matcher, start: Int, end: Int, need: F32) {
  proved require leader.is_prepared() and leader.is_before(start) and 0 <= start <= end <= no_record
  proved require are_candidates(@candidates, leader.column.is_present)
  claim has_followed(old @candidates, @candidates, leader.column, leader.units, need, (start, end))
  claim leader.is_moved(old leader) and leader.is_before(end) and identical(@sums, old @sums)

  // If every record is collected, merging is enough to add the estimates.
  is_whole = need <= 0.0
  if not is_whole { @follow(leader, need) }
  spec followed = @candidates
  @visited += leader.collect(start, end, need, edit @sightings)
  if not @sightings.is_empty() {
    merge(@candidates, @sightings, leader, need, edit @spare)
    swap(edit @candidates, edit @spare)
  }

  proof leading_follows(
    old @candidates,
    followed,
    @candidates,
    @sightings,
    leader,
    need,
    start,
    end,
  )
}

// Sets `merged` to the earlier candidates and the sightings' records, but for any sighting that
// lacks `need`.
inline fn merge(
  earlier: [Candidate],
  sightings: [Sighting],
  leader: Matcher,
  need: F32,
  edit merged: List<Candidate>,
) {
  proved require can_merge(earlier, sightings, leader)
  claim is_merged(merged, no_record, earlier, sightings, leader, need)

  merged.grow_to(earlier.size + sightings.size, Candidate { record: 0, estimate: 0.0 })
  edit room = merged[..]
  var at = 0, size = 0
  for done, sighting in sightings {
    invariant 0 <= size <= room.size
      and is_merging(room[..size], at, done, earlier, sightings, leader, need)

    while at < earlier.size and earlier[at].record < sighting.record {
      spec before = room[..size]
      room[size] = earlier[at]
      proof earlier_is_kept(before, at, done, earlier, sightings, leader, need)
      (at, size) = (at + 1, size + 1)
    }

    spec before = room[..size]
    spec from = at
    var sum = leader.estimate(sighting)
    if at < earlier.size and earlier[at].record == sighting.record {
      sum = if need <= 0.0 { earlier[at].estimate + sum } else { earlier[at].estimate }
      at += 1
    }

    room[size] = Candidate { record: sighting.record, estimate: sum }
    size += Int(sum >= need)
    proof sighting_is_merged(before, from, at, done, sum, earlier, sightings, leader, need)
  }

  merged.truncate(size)
  proof rest_is_kept(merged, at, earlier, sightings, leader, need)
  merged.extend(earlier[at..])
}

// Adds a matcher's estimates to the candidates, and drops those that then have less than `need`.
internal fn Work.follow(edit self, follower: Matcher, need: F32) {
  proved require follower.is_prepared() and are_candidates(@candidates, follower.column.is_present)
  claim has_followed(old @candidates, @candidates, follower.column, follower.units, need, none)
  claim identical(@sums, old @sums)

  proof column.estimates_are_safe(follower.column, follower.units)
  if not @candidates.is_empty() {
    follower.add_estimates(edit @candidates, need, edit @sightings)
  }
}

pub spec fn are_zeros(sums: [F32]) -> Bool {
  every sum in sums { sum == 0.0 }
}

// Whether a record's estimate is its last one plus the leaders', if that's what's needed.
pub spec fn has_led(
  before: [Candidate],
  after: [Candidate],
  task: Task,
  leaders: [Size],
  need: F32,
  start: Int,
  end: Int,
) -> Bool {
  are_candidates(after, task.is_present) and every record: u32 {
    if start <= record < end {
      is_stepped(
        estimate_in(after, record),
        task.add(estimate_in(before, record), leaders, record),
        need,
        true,
      )
    } else {
      estimate_in(after, record) == 0.0
    }
  }
}

// Does what `lead` does for several single words in turn, by adding them up in a table. That's
// quicker than merging unless they're very rare.
internal simd fn Work.lead_together(
  edit self,
  edit matchers: [Matcher],
  leaders: [Size],
  start: Int,
  end: Int,
  need: F32,
  task: ProofOnly<Task>,
) {
  proved require are_for(matchers, task)
    and estimate.is_order(leaders, matchers.size)
    and 0 <= start < end <= no_record
  proved require every at in leaders {
    matchers[at].is_before(start) and not matchers[at].is_phrase()
  }

  proved require are_candidates(@candidates, task.is_present) and are_zeros(@sums)
  proved require every each in @candidates { start <= each.record < end }
  claim has_led(old @candidates, @candidates, task, leaders, need, start, end) and are_zeros(@sums)
  claim are_led(old matchers, matchers, leaders, end)

  swap(edit @candidates, edit @spare)
  @candidates.clear()
  @sums.grow_to(table_size, 0.0)
  edit sums = @sums[..table_size]

  // A record that no leader has is left at 0.
  least = if need > estimate.least_estimate { need } else { estimate.least_estimate }
  for done, at in leaders {
    invariant are_led(old matchers, matchers, leaders[..done], start)

    matchers[at].seek(start)
  }

  var carried = 0, first = start / 64 * 64
  while first < end {
    spec from = min(max(first, start), end)

    invariant first >= 0
      and first + 64 > start
      and are_zeros(sums)
      and are_led(old matchers, matchers, leaders, from)
    invariant is_carried(@spare, carried, from)
      and has_led(@spare, @candidates, task, leaders, need, start, from)

    stop = min(first + table_size, end)
    carry(@spare, edit carried, first, stop, edit sums, proof_only(from))
    spec copied = sums
    @visited += add_leaders(edit matchers, leaders, first, stop, edit sums, proof_only(from), task)
    spec (before, table) = (@candidates, sums)
    prove every at, sum in sums {
      sum
        == if from <= first + at < stop {
          task.add(estimate_in(@spare, first + at), leaders, first + at)
        } else {
          0.0
        }
    } by {
      if from <= first + at < stop {
        column.adding_rises(task, estimate_in(@spare, first + at), copied[at], leaders, first + at)
        column.adding_rises(task, copied[at], estimate_in(@spare, first + at), leaders, first + at)
      }
    }

    pick(edit sums, first, stop, least, edit @candidates)
    proof table_is_led(
      @spare, before, @candidates, table, task, leaders, need, least, start, first, stop,
    )
    first += table_size
  }
}

// Copies the candidates that are before `stop` to the table.
inline fn carry(
  candidates: [Candidate],
  edit carried: Int,
  first: Int,
  stop: Int,
  edit sums: [F32],
  _from: ProofOnly<Int>,
) {
  proved require estimate.are_in_order(candidates)
    and is_carried(candidates, carried, _from)
    and are_zeros(sums)
    and _from <= stop
  claim is_carried(candidates, carried, stop)
  claim every at, sum in sums {
    if _from <= first + at < stop {
      identical(sum, estimate_in(candidates, first + at))
        or (sum == 0.0 and estimate_in(candidates, first + at) == 0.0)
    } else {
      sum == 0.0
    }
  }

  while carried < candidates.size and candidates[carried].record < stop {
    sums[candidates[carried].record - first] = candidates[carried].estimate
    carried += 1
  }
}

// Returns how many places it read.
inline fn add_leaders(
  edit matchers: [Matcher],
  leaders: [Size],
  first: Int,
  stop: Int,
  edit sums: [F32],
  _from: ProofOnly<Int>,
  _task: ProofOnly<Task>,
) -> Int {
  proved require are_for(matchers, _task)
    and estimate.is_order(leaders, matchers.size)
    and postings.are_sums(sums)
  proved require 0 <= first <= _from <= stop <= no_record
  proved require every at in leaders { matchers[at].is_at(_from) and not matchers[at].is_phrase() }
  claim are_led(old matchers, matchers, leaders, stop)
    and is_added(old sums, sums, _task, leaders, first, _from, stop)

  var visited = 0
  for done, at in leaders {
    invariant are_led(old matchers, matchers, leaders[..done], stop) and postings.are_sums(sums)

    spec before = sums
    prove identical(matchers[at], (old matchers)[at])
    visited += matchers[at].add_to_table(first, stop, edit sums, proof_only(_from))
    proof leader_is_added(old sums, before, sums, _task, leaders[..done + 1], first, _from, stop)
  }

  visited
}

// Makes candidates of the table's records that have `least`, and leaves it blank.
inline fn pick(
  edit sums: [F32],
  first: Int,
  stop: Int,
  least: F32,
  edit candidates: List<Candidate>,
) {
  proved require least > 0.0
    and first >= 0
    and every at, sum in sums { first + at < stop or sum == 0.0 }
  claim are_zeros(sums) and is_picked(old candidates, candidates, old sums, first, sums.size, least)

  var base = 0
  while base < stop - first {
    invariant every at, sum in sums {
      if at < base { sum == 0.0 } else { identical(sum, (old sums)[at]) }
    }

    edit row = sums[base..base + 64]
    var chosen = masks.bitmask_x64(k => row[k] >= least)
    spec var done = base
    while chosen != 0 {
      invariant base <= done <= base + 64
        and is_picked(old candidates, candidates, old sums, first, done, least)
      invariant every k in 0..64 {
        has_bit(chosen, k) == (base + k >= done and (old sums)[base + k] >= least)
      }

      k = masks.first_set_bit(chosen)

      candidates.push(Candidate { record: u32(first + base + k), estimate: row[k] })
      spec done = base + k + 1
      chosen = masks.clear_first_set_bit(chosen)
    }

    row.fill(0.0)
    base += 64
  }
}
