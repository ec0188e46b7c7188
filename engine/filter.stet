// Decides which records a search may return.

import ./estimate { Candidate }
import ./matcher { Matcher }
import ./postings { Hit, no_record }

// A required phrase has a matcher for each field that it may be in. Those are among the search's
// scored matchers, and this is their range.
pub data Required { from: Size, to: Size }

pub data Filter { required: List<Required>, excluded: List<Matcher> }

// Passes over records that lack a required phrase's lead. The one that it stops at may still not
// be allowed.
pub fn Filter.skip(self, edit matchers: [Matcher], start: Int) -> Int {
  var record = start
  for range in @required {
    var nearest = no_record
    for edit field in matchers[range.from..range.to] {
      field.seek(record)
      nearest = min(nearest, field.record)
    }

    record = nearest
  }

  record
}

// Drops the candidates that aren't allowed. `hits` is only there to be reused.
pub fn Filter.apply(
  self,
  matchers: [Matcher],
  edit candidates: List<Candidate>,
  edit hits: List<Hit>,
) {
  if not @excluded.is_empty() { keep(edit candidates, @excluded, false, edit hits) }
  for range in @required {
    keep(edit candidates, matchers[range.from..range.to], true, edit hits)
  }
}

// Keeps the candidates that one of the matchers finds, or else those that none does.
fn keep(
  edit candidates: List<Candidate>,
  matchers: [Matcher],
  if_found: Bool,
  edit hits: List<Hit>,
) {
  if candidates.is_empty() { return }
  var is_found = List.filled(candidates.size, false), size = 0
  for each in matchers {
    each.find_among(candidates, edit hits)
    for hit in hits { is_found[hit.slot] = true }
  }

  for at in 0..candidates.size {
    candidates[size] = candidates[at]
    size += Int(is_found[at] == if_found)
  }

  candidates.truncate(size)
}
