// Checks that a long query doesn't take time in proportion to the square of its size, or to its
// size times the text's. Each search is timed against other work on the same machine, with a wide
// margin.

import ranked_search { Index, Part, Query, simple_tokens }

data TooSlow { what: Text, took: Duration, allowed: Duration }

fn time_of(index: Index<Int>, query: Query) -> Duration {
  start = Clock.monotonic()
  _ = index.search(query, 10, simple_tokens)
  Clock.monotonic() - start
}

// It has three tries, in case the machine is busy.
fn check_time(what: Str, index: Index<Int>, query: Query, allowed: Duration) {
  var took = 0s
  for _ in 0..3 {
    took = time_of(index, query)
    if took <= allowed { return }
  }

  fail TooSlow { what, took, allowed }
}

// A phrase can be found by reading the text once, which is less work than putting it.
fn check_phrase(what: Str, records: [Text], phrase: Str) {
  start = Clock.monotonic()
  var index = Index<Int>.new([1.0])
  for id, text in records { index.put(id, [text], simple_tokens) }
  _ = simple_tokens(phrase)
  allowed = (Clock.monotonic() - start) * 5
  check_time(what, index, Query.phrase(phrase), allowed)
  check_time("{what}, as a prefix", index, Query.prefix(phrase), allowed)
}

// About `size` tokens, which go round this many different words.
fn cycle(period: Int, size: Int) -> Text {
  List.filled_by(period, n => "w{n} ").join("").repeat(size / period)
}

// Text that repeats lets a phrase nearly match in many places.
fn check_phrases_that_repeat(period: Int) {
  half = cycle(period, 15_000)
  phrases = [
    ("a whole phrase", half + half),
    ("a phrase with an odd start", "odd {half}{half}"),
    ("a phrase with an odd middle", "{half}odd {half}"),
    ("a phrase with an odd end", "{half}{half}odd"),
  ]

  collections: List<(Text, List<Text>)> = [
    ("one long record", ["odd " + cycle(period, 400_000)]),
    ("records a little too short", List.filled(20, "odd " + cycle(period, 29_000))),
    ("many short records", List.filled(20_000, "odd " + cycle(period, max(period, 10)))),
    ("a record that's waiting", ["x ".repeat(4_000_000), "odd " + cycle(period, 60_000)]),
  ]

  for (kind, phrase) in phrases {
    for (place, records) in collections {
      check_phrase("{kind} of period {period}, in {place}", records, phrase)
    }
  }
}

// Record n has words of its own, and phrases that it shares with three others.
fn numbered_records() -> Index<Int> {
  var index = Index<Int>.new([1.0])
  for n in 0..6000 {
    text = List.filled_by(10, k => "u{n}x{k} v{n}x{k} a{n / 4}x{k} b{n / 4}x{k}").join(" ")
    index.put(n, [text], simple_tokens)
  }

  index
}

table Kind       | records: Int | letters: Str {
  rare_words     | 6000         | "u"
  rare_phrases   | 6000         | "u v"
  shared_words   | 1500         | "a"
  shared_phrases | 1500         | "a b"
}

fn Kind.parts(self) -> List<Part> {
  List.filled_by(
    10 * @records,
    n => Part.phrase(@letters.words().map(letter => "{letter}{n / 10}x{n % 10}").join(" ")),
  )
}

// Asking for two lists of parts at once takes about as long as asking for each by itself.
fn check_mixtures() {
  index = numbered_records()
  times = Kind.all.map(kind => time_of(index, Query { optional: kind.parts() }))
  for first in Kind.all {
    for second in Kind.all {
      (some_parts, others) = (first.parts(), second.parts())
      allowed = (times[Int(first)] + times[Int(second)]) * 5
      for (role, query) in [
        ("optional", Query { optional: some_parts + others }),
        ("required", Query { optional: some_parts, required: others }),
        ("excluded", Query { optional: some_parts, excluded: others }),
      ] {
        check_time("{first.name} with {role} {second.name}", index, query, allowed)
      }
    }
  }
}

fn main() {
  check_mixtures()
  check_phrase("zeros in a table of zeros", ["0,".repeat(200_000)], "0,".repeat(5000))
  check_phrase("one word in many records", List.filled(50_000, "the end"), "the ".repeat(10_000))
  for period in [1, 2, 30] { check_phrases_that_repeat(period) }
}
