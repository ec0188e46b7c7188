// Decides which records a search may return.

import ./column { Column, Task, are_candidates, estimate_in }
import ./estimate { Candidate }
import ./matcher { Matcher, are_for }
import ./postings { Sighting, no_record }

// A required phrase has a matcher for each field that it may be in. Those are among the search's
// scored matchers, and this is their range.
pub data Required { from: Size, to: Size }

pub data Filter { required: List<Required>, excluded: List<Matcher> }

pub spec fn Required.is_met(self, columns: [Column], record: Int) -> Bool {
  any at in @from..min(@to, columns.size) { columns[at].count(record) > 0 }
}

pub spec fn has_any(matchers: [Matcher], record: Int) -> Bool {
  any each in matchers { each.column.count(record) > 0 }
}

pub spec fn Filter.allows(self, columns: [Column], record: Int) -> Bool {
  not has_any(@excluded, record) and every range in @required { range.is_met(columns, record) }
}

pub spec fn are_over(matchers: [Matcher], is_present: [Bool]) -> Bool {
  every each in matchers { each.column.is_present == is_present }
}

pub spec fn are_before(matchers: [Matcher], start: Int) -> Bool {
  every each in matchers { each.is_before(start) }
}

// Passes over records that lack a required phrase's lead. The one that it stops at may still not
// be allowed.
internal fn Filter.skip(self, edit matchers: [Matcher], start: Int, _task: ProofOnly<Task>) -> Int {
  proved require are_for(matchers, _task) and are_before(matchers, start) and start <= no_record
  claim are_for(matchers, _task) and are_before(matchers, result) and start <= result <= no_record
  claim every passed in start..result { not @allows(_task.columns, passed) }

  var record = start
  for range in @required {
    invariant are_for(matchers, _task)
      and are_before(matchers, record)
      and start <= record <= no_record

    var nearest = no_record
    for at in range.from..range.to {
      invariant are_for(matchers, _task)
        and are_before(matchers, record)
        and record <= nearest <= no_record
      invariant every field in range.from..min(at, matchers.size) {
        every passed in record..nearest { _task.columns[field].count(passed) == 0 }
      }

      matchers[at].seek(record)
      proof matcher.has_none_before(matchers[at], record)
      nearest = min(nearest, matchers[at].record)
    }

    record = nearest
  }

  record
}

// Drops the candidates that aren't allowed. `sightings` is only there to be reused.
internal fn Filter.apply(
  self,
  matchers: [Matcher],
  edit candidates: List<Candidate>,
  edit sightings: List<Sighting>,
  task: ProofOnly<Task>,
) {
  proved require are_for(matchers, task)
    and are_over(@excluded, task.is_present)
    and are_candidates(candidates, task.is_present)
  claim are_candidates(candidates, task.is_present)
  claim every record: u32 {
    is_kept_if(old candidates, candidates, record, @allows(task.columns, record))
  }

  if not @excluded.is_empty() {
    keep(edit candidates, @excluded, false, edit sightings, task)
  }

  for done, range in @required {
    invariant every record: u32 {
      is_kept_if(
        old candidates,
        candidates,
        record,
        not has_any(@excluded, record)
          and every at in 0..done { @required[at].is_met(task.columns, record) },
      )
    }

    fields = matchers[range.from..range.to]

    keep(edit candidates, fields, true, edit sightings, task)
  }
}

pub spec fn is_kept_if(
  before: [Candidate],
  after: [Candidate],
  record: Int,
  is_kept: Bool,
) -> Bool {
  identical(estimate_in(after, record), if is_kept { estimate_in(before, record) } else { 0.0 })
}

// Keeps the candidates that one of the matchers finds, or else those that none does.
fn keep(
  edit candidates: List<Candidate>,
  matchers: [Matcher],
  if_found: Bool,
  edit sightings: List<Sighting>,
  _task: ProofOnly<Task>,
) {
  proved require are_over(matchers, _task.is_present)
    and are_candidates(candidates, _task.is_present)
  claim are_candidates(candidates, _task.is_present)
  claim every record: u32 {
    is_kept_if(old candidates, candidates, record, has_any(matchers, record) == if_found)
  }

  if candidates.is_empty() { return }
  var is_found = List.filled(candidates.size, false), size = 0
  for done, each in matchers {
    invariant every slot, flag in is_found {
      flag == has_any(matchers[..done], candidates[slot].record)
    }

    each.find_among(candidates, edit sightings)
    spec before = is_found
    for at, sighting in sightings {
      invariant every slot, flag in is_found {
        flag == (before[slot] or any i in 0..at { sightings[i].slot == slot })
      }

      is_found[sighting.slot] = true
    }
  }

  for at in 0..candidates.size {
    candidates[size] = candidates[at]
    size += Int(is_found[at] == if_found)
  }

  candidates.truncate(size)
  prove identical(
    candidates,
    (old candidates).filter(each => has_any(matchers, each.record) == if_found),
  )
}
