// Decides which records a search may return. Each call's record mustn't be before the last call's.

import ./corpus { Corpus }
import ./matcher { Matcher }
import ./postings { no_record }

// Each required phrase has a matcher for each field that it may be in.
pub data Filter { corpus: read Corpus, required: List<List<Matcher>>, excluded: List<Matcher> }

// Passes over records that lack a required phrase's lead. The one that it stops at may still not
// be allowed.
pub fn Filter.skip(edit self, start: Int) -> Int {
  var record = start
  for edit fields in @required {
    var nearest = no_record
    for edit field in fields {
      field.seek(record)
      nearest = min(nearest, field.record())
    }

    record = nearest
  }

  record
}

pub fn Filter.allows(edit self, record: u32) -> Bool {
  if not @corpus.has(record) { return false }
  for edit fields in @required {
    if not any_matches(edit fields, record) { return false }
  }

  not any_matches(edit @excluded, record)
}

fn any_matches(edit matchers: [Matcher], record: u32) -> Bool {
  for edit each in matchers {
    each.seek(record)
    if each.record() == record and each.count() > 0 { return true }
  }

  false
}
