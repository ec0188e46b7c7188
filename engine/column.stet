// What a matcher stands for in proofs: one phrase's count and score in one field of each record.
// It's worked out from the texts alone, with no postings.

import ./bm25 { Scorer }
import ./estimate { Candidate, Units, are_in_order }
import ./phrase { Phrase, occurrences_in }
import ./texts { Texts }

// `is_present` has the records that have postings.
pub spec data Column { texts: Texts, is_present: List<Bool>, phrase: Phrase, scorer: Scorer }

pub spec fn Column.is_sound(self) -> Bool {
  not @phrase.is_empty()
    and @is_present.size <= min(@texts.record_count(), 1 << 32)
    and (every record, is_there in @is_present {
      @texts.live_length(record) == if is_there { @texts.text(record).size } else { 0 }
    })
    and every record: Int { @scorer.suits(@texts.live_length(record)) }
}

pub spec fn is_there(is_present: [Bool], record: Int) -> Bool {
  0 <= record < is_present.size and is_present[record]
}

pub spec fn Column.count(self, record: Int) -> u32 {
  opaque

  claim result == 0 or (is_there(@is_present, record) and @texts.live_length(record) > 0)
  claim if @is_sound() and is_there(@is_present, record) {
    result == occurrences_in(@texts.text(record), @phrase)
  }

  if not is_there(@is_present, record) or @texts.live_length(record) == 0 { return 0 }
  u32(occurrences_in(@texts.text(record), @phrase))
}

pub spec fn Column.score(self, record: Int) -> F64 {
  opaque

  claim result >= 0.0
  claim identical(
    result,
    if @count(record) == 0 {
      0.0
    } else {
      @scorer.score(@count(record), @texts.live_length(record))
    },
  )

  if @count(record) == 0 { 0.0 } else { @scorer.score(@count(record), @texts.live_length(record)) }
}

pub spec fn Column.estimate(self, units: Units, record: Int) -> F32 {
  opaque

  if @count(record) == 0 { return 0.0 }
  units.estimator(@scorer).estimate(F32(@count(record)), F32(@texts.live_length(record)))
}

pub spec fn Column.fits(self, units: Units) -> Bool {
  @is_sound() and units.can_scale(@scorer.scale)
}

// Just the records that have the phrase have an estimate, and it's close to their score.
pub proof fn estimates_are_safe(column: Column, units: Units) {
  require column.fits(units)
  claim every record: Int {
    value = column.estimate(units, record)
    units.is_estimate(value, column.score(record))
      and if column.count(record) == 0 {
        identical(value, 0.0)
      } else {
        value >= estimate.least_estimate
      }
  } by {
    (count, length) = (column.count(record), column.texts.live_length(record))
    if count > 0 {
      estimate.posting_is_safe(units, column.scorer, count, length, count, length, 0.0)
    }
  }
}

// Whether the candidates are records that are present, in order, and each has some estimate.
pub spec fn are_candidates(candidates: [Candidate], is_present: [Bool]) -> Bool {
  are_in_order(candidates) and every each in candidates {
    is_there(is_present, each.record) and each.estimate >= estimate.least_estimate
  }
}

// A record that isn't a candidate has 0.
pub spec fn estimate_in(candidates: [Candidate], record: Int) -> F32 {
  opaque

  claim identical(result, 0.0)
    or any each in candidates { each.record == record and identical(each.estimate, result) }
  claim if are_in_order(candidates) {
    every each in candidates { each.record != record or identical(each.estimate, result) }
  }

  candidates.first_where(each => each.record == record)?.estimate else 0.0
}

// What a step does to one record, whose estimate would come to `sum`. It may lose the record or
// some of that sum, but not if it's one that the step is for and the sum is what's needed.
pub spec fn is_stepped(after: F32, sum: F32, need: F32, is_wanted: Bool) -> Bool {
  0.0 <= after <= sum and (not is_wanted or not (sum >= need) or after == sum)
}

// Whether a column's estimates have been added to the candidates. A leader's step is for the
// records of a stretch, which may join them, and a follower's is for those that are candidates
// already.
pub spec fn has_followed(
  before: [Candidate],
  after: [Candidate],
  column: Column,
  units: Units,
  need: F32,
  stretch: (Int, Int)?,
) -> Bool {
  are_candidates(after, column.is_present) and every record: u32 {
    was = estimate_in(before, record)
    is_wanted = if stretch is some((start, end)) { start <= record < end } else { was > 0.0 }
    is_stepped(estimate_in(after, record), was + column.estimate(units, record), need, is_wanted)
      and (was > 0.0 or is_wanted or estimate_in(after, record) == 0.0)
  }
}

// Whether a record has the phrase of one of these columns.
pub spec fn is_found(columns: [Column], record: Int) -> Bool {
  any column in columns { column.count(record) > 0 }
}

// A record's true score, which adds up its columns in order.
pub spec fn total_score(columns: [Column], record: Int) -> F64 {
  claim result >= 0.0

  last = columns.last() else return 0.0
  earlier = total_score(columns[..columns.size - 1], record)
  if last.count(record) == 0 { earlier } else { earlier + last.score(record) }
}

// The columns that one search adds up.
pub spec data Task { columns: List<Column>, is_present: List<Bool>, units: Units }

pub spec fn Task.is_sound(self) -> Bool {
  @units.is_for(@columns.size)
    and @is_present.size <= 1 << 32
    and every column in @columns { column.fits(@units) and column.is_present == @is_present }
}

// Adds some columns' estimates for a record to a sum, in this order.
pub spec fn Task.add(self, sum: F32, order: [Size], record: Int) -> F32 {
  last = order.last() else return sum
  @add(sum, order[..order.size - 1], record)
    + if last < @columns.size { @columns[last].estimate(@units, record) } else { 0.0 }
}

pub proof fn adding_rises(task: Task, low: F32, high: F32, order: [Size], record: Int) {
  require task.is_sound(), 0.0 <= low <= high

  spec sum = task.add(low, order, record)

  decreases order.size

  claim low <= sum <= task.add(high, order, record)
  claim if any at in order {
    at < task.columns.size and task.columns[at].count(record) > 0
  } {
    sum >= estimate.least_estimate and is_there(task.is_present, record)
  } else {
    sum == low
  }

  if order.last() is some(last) {
    earlier = order[..order.size - 1]
    adding_rises(task, low, high, earlier, record)
    if last < task.columns.size { estimates_are_safe(task.columns[last], task.units) }
    added = if last < task.columns.size {
      task.columns[last].estimate(task.units, record)
    } else {
      0.0
    }

    estimate.sums_rise(
      task.add(low, earlier, record),
      task.add(high, earlier, record),
      added,
      added,
    )
  }
}
