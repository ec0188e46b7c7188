// An index whose records keep changing doesn't keep growing. The claims count tokens, and these
// tests count bytes.

import ranked_search { Index }
import sim
import ./model { split_at_spaces }

// A copy has to allocate all that the index holds.
fn bytes_in(index: Index<Int>) -> Int {
  var copies = List<Index<Int>>()
  sim.bytes_allocated(() => copies.push(index))
}

// The record's other fields are empty.
fn put(edit index: Index<Int>, field_count: Size, id: Int, text: Str) {
  index.put(id, [text] + List.filled(field_count - 1, ""[..]), split_at_spaces)
}

test "replacing a record that has one very long token doesn't grow the index" {
  var index = Index<Int>.new([1.0])
  for id in 1..=100 { put(edit index, 1, id, "some words ".repeat(10)) }
  attachment = "c0ffee".repeat(2000)
  put(edit index, 1, 0, attachment)
  before = bytes_in(index)
  for draft in 0..200 { put(edit index, 1, 0, "{attachment}{draft}") }
  expect bytes_in(index) <= 3 * before
}

test "replacing a short record that has many fields doesn't grow the index" {
  var index = Index<Int>.new(List.filled(100, 1.0))
  put(edit index, 100, 1, "some words ".repeat(1000))
  before = bytes_in(index)
  for draft in 0..600 { put(edit index, 100, 0, "draft{draft}") }
  expect bytes_in(index) <= 3 * before
}

// Each of these takes its memory in a different part of the index.
type Content = nothing | same_words | new_words | long_words | huge_word | same_huge_word
type Id = u8 where it < 3
type Step = put(Id, Content) | remove(Id)

fn Content.text(self, serial: Int) -> Text {
  match self {
    :nothing => ""
    :same_words => "some words ".repeat(20)
    :new_words => List.filled_by(20, at => "{serial}.{at}").join(" ")
    :long_words => List.filled_by(5, at => "{serial}.{at}.".repeat(40)).join(" ")
    :huge_word => "{serial}.".repeat(2000)
    :same_huge_word => "c0ffee".repeat(2000)
  }
}

// One large record stays throughout, so that counting tokens would seldom call for compaction.
fn compare_with_new_index(is_wide: Bool, steps: [Step]) {
  field_count: Size = if is_wide { 60 } else { 1 }
  var index = Index<Int>.new(List.filled(field_count, 1.0))
  put(edit index, field_count, -1, "some words ".repeat(2000))
  index.compact()  // This frees the scratch space for that record, which would hide some waste.
  start = index
  var texts = Map<Int, Text>()
  for serial in 0..300 {
    match steps[serial % steps.size] {
      :put(id, content) => {
        texts[id] = content.text(serial)
        put(edit index, field_count, id, texts[id])
      }
      :remove(id) => {
        _ = texts.swap_remove(id)
        index.remove(id)
      }
    }

    if serial % 50 != 49 { continue }
    var new = copy start
    for id, text in texts { put(edit new, field_count, id, text) }
    expect bytes_in(index) <= 3 * bytes_in(new)
  }
}

test "an index never takes much more memory than a new one with the same records" (
  is_wide: Bool,
  steps: List<Step>,
) {
  set_time_limit(120s)
  if not steps.is_empty() { compare_with_new_index(is_wide, steps) }
}

// The large record repeats two words, so its tokens take the least memory that any can.
test "a record of repeated words doesn't excuse more waste than its memory does" {
  steps = [Step.put(0, :new_words), Step.put(0, :same_words)]
    + List.filled(23, Step.put(0, :nothing))
    + [Step.put(1, :new_words)]
  compare_with_new_index(false, steps)
}

// The estimate of waste misses the lists that a live word leaves behind in other fields.
test "compact frees what words leave behind as they move between many fields" {
  set_time_limit(120s)
  words = List.filled_by(500, at => "w{at} ").join("")
  var index = Index<Int>.new(List.filled(200, 1.0))
  put(edit index, 200, 1, words.repeat(200))
  var new = copy index
  for field in 0..200 {
    fields = List.filled_by(200, at => if at == field { words[..] } else { "" })
    index.put(2, fields, split_at_spaces)
    if field == 199 { new.put(2, fields, split_at_spaces) }
  }

  index.compact()
  new.compact()  // This adds the postings that its last record was waiting for.
  expect bytes_in(index) <= bytes_in(new)
}
