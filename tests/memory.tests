// An index whose records keep changing doesn't keep growing. The claims count tokens, and these
// tests count bytes.

import ranked_search { Index }
import sim
import ./model { split_at_spaces }

// A copy has to allocate all that the index holds.
fn bytes_in(index: Index<Int>) -> Int {
  var copies = List<Index<Int>>()
  sim.bytes_allocated(() => copies.push(index))
}

// The record's other fields are empty.
fn put(edit index: Index<Int>, field_count: Size, id: Int, text: Str) {
  index.put(id, [text] + List.filled(field_count - 1, ""[..]), split_at_spaces)
}

test "replacing a record that has one very long token doesn't grow the index" {
  var index = Index<Int>.new([1.0])
  for id in 1..=100 { put(edit index, 1, id, "some words ".repeat(10)) }
  attachment = "c0ffee".repeat(2000)
  put(edit index, 1, 0, attachment)
  before = bytes_in(index)
  for draft in 0..200 { put(edit index, 1, 0, "{attachment}{draft}") }
  expect bytes_in(index) <= 3 * before
}

test "replacing a short record that has many fields doesn't grow the index" {
  var index = Index<Int>.new(List.filled(100, 1.0))
  put(edit index, 100, 1, "some words ".repeat(1000))
  before = bytes_in(index)
  for draft in 0..600 { put(edit index, 100, 0, "draft{draft}") }
  expect bytes_in(index) <= 3 * before
}
