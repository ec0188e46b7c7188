// Block-max WAND. It visits records in order, and passes over any stretch whose ceilings add up to
// no more than the worst score that's being kept.

import ./best { Best, Scored }
import ./filter { Filter }
import ./matcher { Matcher }
import ./postings { Bound, no_record }

// `visited` counts the records that weren't skipped.
pub data Ranking { best: List<Scored>, visited: Int }

// Ranks the records that the filter allows. Their scores are added in the order of the matchers.
pub fn rank(take matchers: List<Matcher>, take filter: Filter, limit: Size) -> Ranking {
  var queue = Queue.new(matchers), best = Best.new(limit), visited = 0
  var candidate = 0  // Every record before this one has been dealt with.
  loop {
    threshold = best.threshold()
    candidate = filter.skip(max(candidate, queue.pivot(threshold)))
    if candidate == no_record { break }

    reach = queue.reach(candidate)
    bound = queue.bound(reach, candidate)
    if bound.ceiling <= threshold {
      candidate = bound.end
      queue.seek(queue.strongest(reach), candidate)
    } else if queue.entries[0].record < candidate {
      queue.catch_up(candidate, bound.ceiling - threshold)
    } else {
      visited += 1
      record = u32(candidate)
      if queue.best_case(reach) > threshold and filter.allows(record) {
        if queue.score(reach) is some(score) { best.offer(Scored { record, score }) }
      }

      candidate += 1
      for at in reverse 0..reach { queue.seek(at, candidate) }
    }
  }

  Ranking { best: best.in_order(), visited }
}

// A copy of what the inner loops need to know about a matcher.
type Entry { record: Int, matcher: Size, ceiling: F64 }

fn Entry.is_before(self, other: Entry) -> Bool {
  @record < other.record or (@record == other.record and @matcher < other.matcher)
}

// The entries are in order of record, and then of matcher. So a record's scores are always added in
// the same order, and round in the same way, whatever was skipped.
type Queue { matchers: List<Matcher>, entries: List<Entry> }

fn Queue.new(take matchers: List<Matcher>) -> Queue {
  var entries = List<Entry>()
  for at, each in matchers {
    entries.push(Entry { record: each.record(), matcher: at, ceiling: each.ceiling() })
  }

  entries.sort_with((a, b) => a.is_before(b))
  Queue { matchers, entries }
}

// Moves one entry's matcher on to a record, and the entry to its new place.
fn Queue.seek(edit self, start: Int, record: Int) {
  var entry = @entries[start], at = start
  edit moved = @matchers[entry.matcher]
  moved.seek(record)
  entry.record = moved.record()
  while at + 1 < @entries.size and @entries[at + 1].is_before(entry) {
    @entries[at] = @entries[at + 1]
    at += 1
  }

  @entries[at] = entry
}

// Moves the entries that lag behind a record up to it, nearest first. It stops once those that turn
// out not to have the record have used up the `lead` that its bound had over the threshold. That
// only saves work, so its rounding doesn't matter.
fn Queue.catch_up(edit self, record: Int, lead: F64) {
  var lost = 0.0
  for at in reverse 0..@reach(record - 1) {
    moved = @entries[at].matcher
    @seek(at, record)
    if @matchers[moved].record() > record { lost += @matchers[moved].bound(record).ceiling }
    if lost >= lead { return }
  }
}

// The first record that enough matchers may have for it to beat the threshold, or no_record.
fn Queue.pivot(self, threshold: F64) -> Int {
  var sum = 0.0
  for at, entry in @entries {
    sum += entry.ceiling
    if in_any_order(sum, at + 1) > threshold { return entry.record }
  }

  no_record
}

// How many entries are at this record or before it. The others don't have it.
fn Queue.reach(self, record: Int) -> Int {
  @entries.find_where(entry => entry.record > record) else @entries.size
}

// Bounds the total score in a stretch that starts at this record. It stops where a block does, or
// where another matcher joins in.
fn Queue.bound(edit self, reach: Int, record: Int) -> Bound {
  var sum = 0.0, end = @entries.get(reach)?.record else no_record
  for entry in @entries[..reach] {
    bound = @matchers[entry.matcher].bound(record)
    sum += bound.ceiling
    end = min(end, bound.end)
  }

  Bound { end, ceiling: in_any_order(sum, reach) }
}

// Which of the first entries can score most. It's usually the rarest, so it will move furthest.
fn Queue.strongest(self, count: Int) -> Int {
  @entries[..count].find_max_by(entry => entry.ceiling) else panic("the pivot's entry is in reach")
}

// What the first entries' record would score if each phrase were wherever its lead is.
fn Queue.best_case(self, reach: Int) -> F64 {
  var sum = 0.0
  for entry in @entries[..reach] { sum += @matchers[entry.matcher].best_case() }
  sum
}

// The score of the first entries' record, or none if it turns out to have none of their phrases.
fn Queue.score(edit self, reach: Int) -> F64? {
  var total: F64? = none
  for entry in @entries[..reach] {
    if @matchers[entry.matcher].score() is some(score) { total = (total else 0.0) + score }
  }

  total
}

// Given one sum of `count` numbers that aren't negative, returns a bound on their sum in any order.
//
// Ceilings are added in the queue's order and scores in the query's, so they can round differently.
// Each addition is off by at most half an epsilon. Two numbers have only one sum, and leaving that
// as it is lets short queries skip the records that would only tie.
fn in_any_order(sum: F64, count: Int) -> F64 {
  if count <= 2 { sum } else { sum * (1.0 + 2.0 * F64(count) * F64.epsilon()) }
}
