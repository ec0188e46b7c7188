// What it means for results to be the best, given each record's true score, or none if it doesn't
// match. Only proofs use this.

import ./best { Scored }

// A higher score wins, and so does the earlier of two records that tie.
pub spec fn beats(score: F64, record: Int, other_score: F64, other: Int) -> Bool {
  score > other_score or (score == other_score and record < other)
}

// Whether these are the best few matches, with their true scores, best first. A match is left out
// only if there's no room for it, and all of these beat it.
pub spec fn are_best(results: [Scored], truth: [F64?], limit: Int) -> Bool {
  results.size <= limit and are_ranked(results, truth) and every record, entry in truth {
    if entry is some(score) and not results.any(each => each.record == record) {
      results.size == limit
        and every each in results { beats(each.score, each.record, score, record) }
    }
  }
}

pub spec fn are_ranked(results: [Scored], truth: [F64?]) -> Bool {
  (every each in results { score_in(truth, each.record) == each.score })
    and every j, later in results {
      every i in 0..j {
        beats(results[i].score, results[i].record, later.score, later.record)
      }
    }
}

pub spec fn score_in(truth: [F64?], record: Int) -> F64? {
  if 0 <= record < truth.size { truth[record] } else { none }
}

pub spec fn are_scores(truth: [F64?]) -> Bool {
  every entry in truth {
    if entry is some(score) { score >= 0.0 }
  }
}

// Whether a record matches, and would beat this one.
pub spec fn outranks(truth: [F64?], other: Int, score: F64, record: Int) -> Bool {
  score_in(truth, other) is some(own) and beats(own, other, score, record)
}

// How many of the records before `end` would.
pub spec fn count_better(truth: [F64?], score: F64, record: Int, end: Int) -> Int {
  decreases end
  claim result >= 0

  if end <= 0 {
    0
  } else {
    count_better(truth, score, record, end - 1) + Int(outranks(truth, end - 1, score, record))
  }
}

// Whether at least `limit` records would.
pub spec fn is_beaten(truth: [F64?], limit: Int, score: F64, record: Int) -> Bool {
  opaque

  count_better(truth, score, record, truth.size) >= limit
}

// Whether a record belongs in the results.
pub spec fn is_top(truth: [F64?], limit: Int, record: Int) -> Bool {
  score_in(truth, record) is some(score) and not is_beaten(truth, limit, score, record)
}

// It's enough to find that many better records among some that are in order.
pub proof fn enough_beat(
  truth: [F64?],
  limit: Int,
  score: F64,
  record: Int,
  others: [u32],
  flags: [Bool],
) {
  require others.size == flags.size,
    every j in 0..others.size {
      every i in 0..j { others[i] < others[j] }
    }

  require every at, flag in flags { not flag or outranks(truth, others[at], score, record) }
  require flags.count(flag => flag) >= limit
  claim is_beaten(truth, limit, score, record)

  flagged_are_counted(truth, score, record, others, flags, flags.size, truth.size)
}

proof fn flagged_are_counted(
  truth: [F64?],
  score: F64,
  record: Int,
  others: [u32],
  flags: [Bool],
  size: Int,
  end: Int,
) {
  require 0 <= size <= others.size == flags.size,
    end >= 0,
    every j in 0..others.size {
      every i in 0..j { others[i] < others[j] }
    }

  require every at in 0..size {
    not flags[at] or (others[at] < end and outranks(truth, others[at], score, record))
  }

  decreases size + end
  claim flags[..size].count(flag => flag) <= count_better(truth, score, record, end)

  if size > 0 {
    if not flags[size - 1] {
      flagged_are_counted(truth, score, record, others, flags, size - 1, end)
    } else if others[size - 1] == end - 1 {
      flagged_are_counted(truth, score, record, others, flags, size - 1, end - 1)
    } else {
      flagged_are_counted(truth, score, record, others, flags, size, end - 1)
    }
  }
}

proof fn better_are_listed(truth: [F64?], score: F64, record: Int, results: [Scored], end: Int) {
  require every other in 0..end {
    not outranks(truth, other, score, record) or results.any(each => each.record == other)
  }

  decreases end
  claim count_better(truth, score, record, end)
    <= results.count(each => each.record < end and outranks(truth, each.record, score, record))

  if end > 0 { better_are_listed(truth, score, record, results, end - 1) }
}

// A ranked list that has every top record starts with the best.
pub proof fn first_are_best(all: [Scored], truth: [F64?], limit: Int) {
  require limit >= 0, are_scores(truth), are_ranked(all, truth)
  require every record in 0..truth.size {
    not is_top(truth, limit, record) or all.any(each => each.record == record)
  }

  spec results = all[..min(limit, all.size)]
  claim are_best(results, truth, limit)

  prove every record, entry in truth {
    if entry is some(score) and not results.any(each => each.record == record) {
      results.size == limit
        and every each in results { beats(each.score, each.record, score, record) }
    }
  } by {
    if entry is some(own) { left_out_is_beaten(all, truth, limit, own, record) }
  }
}

proof fn left_out_is_beaten(all: [Scored], truth: [F64?], limit: Int, score: F64, record: Int) {
  require limit >= 0,
    are_scores(truth),
    are_ranked(all, truth),
    identical(score_in(truth, record), some(score))
  require every other in 0..truth.size {
    not is_top(truth, limit, other) or all.any(each => each.record == other)
  }

  spec results = all[..min(limit, all.size)]

  require not results.any(each => each.record == record)
  decreases count_better(truth, score, record, truth.size)

  claim results.size == limit
    and every each in results { beats(each.score, each.record, score, record) }

  // Either a better record was left out too, or all of the better ones are among the results.
  missing = range_list(0, truth.size).first_where(
    other => outranks(truth, other, score, record) and not results.any(each => each.record == other)
  )

  if all.any(each => each.record == record) { return }
  if missing is some(missed) and truth[missed] is some(higher) {
    left_out_is_beaten(all, truth, limit, higher, missed)
  } else {
    better_are_listed(truth, score, record, results, truth.size)
  }
}

// Numbering the records afresh changes nothing, so long as they keep their order.
pub proof fn best_are_renumbered(
  before: [Scored],
  truth: [F64?],
  after: [Scored],
  scores: [F64?],
  numbers: [u32],
  limit: Int,
) {
  require are_best(before, truth, limit), numbers.size == scores.size, after.size == before.size
  require every j, later in numbers {
    later < truth.size
      and identical(scores[j], truth[later])
      and every i in 0..j { numbers[i] < later }
  }

  require every at, each in after {
    each.record < numbers.size
      and numbers[each.record] == before[at].record
      and identical(each.score, before[at].score)
  }

  claim are_best(after, scores, limit)
}

// There's only one way to be the best.
pub proof fn best_are_the_same(a: [Scored], b: [Scored], truth: [F64?], limit: Int) {
  require are_best(a, truth, limit), are_best(b, truth, limit)
  claim a.size == b.size
    and every at, each in a { each.record == b[at].record and each.score == b[at].score }

  first_are_the_same(a, b, truth, limit, min(a.size, b.size))
}

proof fn first_are_the_same(a: [Scored], b: [Scored], truth: [F64?], limit: Int, end: Int) {
  require are_best(a, truth, limit), are_best(b, truth, limit), 0 <= end <= min(a.size, b.size)
  decreases end
  claim every at in 0..end { a[at].record == b[at].record }

  if end > 0 { first_are_the_same(a, b, truth, limit, end - 1) }
}
