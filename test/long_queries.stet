// Checks that a long query doesn't take time in proportion to its size times the text's. Each
// search is timed against other work on the same machine, with a wide margin.

import ranked_search { Index, Query, simple_tokens }

data TooSlow { what: Text, took: Duration, allowed: Duration }

// It has three tries, in case the machine is busy.
fn check_time(what: Str, index: Index<Int>, query: Query, allowed: Duration) {
  var took = 0s
  for _ in 0..3 {
    start = Clock.monotonic()
    _ = index.search(query, 10, simple_tokens)
    took = Clock.monotonic() - start
    if took <= allowed { return }
  }

  fail TooSlow { what, took, allowed }
}

// A phrase can be found by reading the text once, which is less work than putting it.
fn check_phrase(what: Str, records: [Text], phrase: Str) {
  start = Clock.monotonic()
  var index = Index<Int>.new([1.0])
  for id, text in records { index.put(id, [text], simple_tokens) }
  _ = simple_tokens(phrase)
  check_time(what, index, Query.phrase(phrase), (Clock.monotonic() - start) * 5)
}

fn main() {
  check_phrase("zeros in a table of zeros", ["0,".repeat(200_000)], "0,".repeat(5000))
  check_phrase("one word in many records", List.filled(50_000, "the end"), "the ".repeat(10_000))
}
