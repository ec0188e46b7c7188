// Checks and times a large index. Its argument is the number of records, which is 50,000 if it's
// left out. Each has about 100 tokens, whose frequencies fall off as they do in real text.

import random { Rng }
import ranked_search { Index, Query, simple_tokens }

const vocabulary = 200_000.0
const weights = [3.0, 1.0]

data Disagreement { what: Text }

// Word n is about n times rarer than word 1.
fn random_text(edit rng: Rng, length: Int) -> Text {
  var text = ""
  for _ in 0..length {
    text.add("w{vocabulary.pow(rng.float()).to_int() else panic("it's at most the vocabulary")} ")
  }

  text
}

fn put_record(edit index: Index<Int>, id: Int) {
  var rng = random.stream(1, id)
  subject = random_text(edit rng, rng.between(2, 8))
  body = random_text(edit rng, 10 + rng.below(1 + rng.below(340)))
  index.put(id, [subject, body], simple_tokens)
}

fn queries() -> List<(Text, Query)> {
  var rng = random.new(2)
  typed = [
    "w1",
    "w500",
    "w1 w2",
    "w3 w40 w5000",
    "w1 w2 w3 w4 w5 w6",
    `"w1 w2"`,
    `"w20 w1 w3"`,
    "+w900 +w2 w7 -w30",
    "w*",
    "w12345*",
    `"w1 w2*"`,
    "+w90* w7 -w30*",
  ]

  named = typed.map(text => ("{text}", Query.parse(text)))
  named + [30, 1000].map(size => ("{size} words", Query.words(random_text(edit rng, size))))
}

// With no limit there's no threshold, so every match is scored.
fn compare_with_scoring_everything(index: Index<Int>) {
  for (name, query) in queries() {
    start = Clock.monotonic()
    all = index.search(query, index.count(), simple_tokens)
    middle = Clock.monotonic()
    top = index.search(query, 10, simple_tokens)
    times = "top 10 in {Clock.monotonic() - middle}, all {all.size} in {middle - start}"
    Console.print("  {name.pad_end(20)}{times}")
    if top != all.first_items(10) { fail Disagreement { what: "the top 10 for {name}" } }
  }
}

fn compare_answers(index: Index<Int>, expected: Index<Int>) {
  for (name, query) in queries() {
    if index.search(query, 100, simple_tokens) != expected.search(query, 100, simple_tokens) {
      fail Disagreement { what: "{name}, after removals" }
    }
  }

  // Most of the words are rare, and tie.
  for limit in [10, 1 << 40] {
    start = Clock.monotonic()
    words = index.suggest("w", limit, simple_tokens)
    Console.print("  suggested {words.size} words in {Clock.monotonic() - start}")
    if words != expected.suggest("w", limit, simple_tokens) {
      fail Disagreement { what: "{words.size} suggestions, after removals" }
    }
  }
}

fn timed<E>(label: Str, work: fn() fails E) fails E {
  start = Clock.monotonic()
  work()
  Console.print("{label} in {Clock.monotonic() - start}")
}

// One record is a whole book, and a phrase of one repeated word matches nearly everywhere in it.
fn check_long_record() {
  var index = Index<Int>.new([1.0])
  index.put(0, ["la ".repeat(1_000_000)], simple_tokens)
  if index.search(Query.phrase("la ".repeat(20)), 1, simple_tokens).size != 1 {
    fail Disagreement { what: "a long record" }
  }
}

fn main() -> u8 {
  count = match Env.args() {
    [] => 50_000
    [argument] if argument.to_int() is some(number) and number >= 0 => number
    else => {
      Log.line("the only argument is a number of records")
      return 2
    }
  }

  var index = Index<Int>.new(weights)
  timed("added {count} records", () => for id in 0..count { put_record(edit index, id) })
  compare_with_scoring_everything(index)

  timed("removed a third", () => for id in 0..count by 3 { index.remove(id) })
  var never_added = Index<Int>.new(weights)
  for id in 0..count {
    if id % 3 != 0 { put_record(edit never_added, id) }
  }

  compare_answers(index, never_added)
  timed("compacted", () => index.compact())
  compare_answers(index, never_added)
  timed("searched a record of a million tokens", () => check_long_record())
  0
}
