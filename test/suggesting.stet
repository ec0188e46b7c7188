// Checks and times suggestions on the mailbox of bench/mail.stet, and where very many words tie.

import random { Rng }
import ranked_search { Index, Query, Suggestion, simple_tokens }
import ../bench/mailbox { Message, make_message, make_words }

const count = 200_000

// The top 10 may take this many times as long as a put. That's about four times what was asked for,
// in case the machine is busy.
const most_puts = 10_000

data Disagreement { typed: Text }
data TooSlow { what: Text, took: Duration, allowed: Duration }

// The top 10 are the start of the whole list, and a search for each finds its number of records.
fn check(index: Index<Int>, typed: Str, top: [Suggestion]) {
  all = index.suggest(typed, 1 << 40, simple_tokens)
  if top != all.first_items(10) { fail Disagreement { typed } }
  for each in top {
    hits = index.search(Query.words(each.word), index.count(), simple_tokens)
    if hits.size != each.count { fail Disagreement { typed } }
  }
}

// Each is asked for straight after some puts, which leave records waiting for their postings.
fn time(what: Str, edit index: Index<Int>, texts: [Text], messages: [Message], allowed: Duration) {
  var rng = random.new(2), times = List<Duration>()
  for round, typed in texts {
    for _ in 0..rng.between(1, 200) {
      message = messages[rng.below(count)]
      index.put(count + rng.below(1 << 40), [message.subject, message.body], simple_tokens)
    }

    before = Clock.monotonic()
    top = index.suggest(typed, 10, simple_tokens)
    times.push(Clock.monotonic() - before)

    if round % 10 == 0 { check(index, typed, top) }
  }

  times.sort()
  took = times[times.size / 2]
  Console.print("{what.pad_end(28)}median {took}, slowest {times[times.size - 1]}")
  if took > allowed { fail TooSlow { what, took, allowed } }
}

// Returns the first few letters of 50 words, which are as likely as they're common.
fn beginnings(edit rng: Rng, messages: [Message], size: Size) -> List<Text> {
  List.filled_by(50, _ => "{messages[rng.below(count)].subject.first_chars(size)}")
}

// One record is the first to have a million words, which all tie.
fn check_long_record() {
  words = List.filled_by(1_000_000, n => "p{1_000_000 - n}")
  var index = Index<Int>.new([1.0])
  index.put(0, [words.join(" ")], simple_tokens)
  for limit in [10, words.size] {
    before = Clock.monotonic()
    suggestions = index.suggest("p", limit, simple_tokens)
    Console.print("{limit} of one record's million words in {Clock.monotonic() - before}")
    if suggestions.map(each => each.word) != words[..limit] { fail Disagreement { typed: "p" } }
  }
}

fn main() {
  var rng = random.new(1), index = Index<Int>.new([3.0, 1.0])
  words = make_words(edit rng)
  messages = List.filled_by(count, _ => make_message(edit rng, words))
  start = Clock.monotonic()
  for id, message in messages {
    index.put(id, [message.subject, message.body], simple_tokens)
  }

  allowed = (Clock.monotonic() - start) * most_puts / count
  letters = beginnings(edit rng, messages, 1)
  time("one letter", edit index, letters, messages, allowed)
  time("three letters", edit index, beginnings(edit rng, messages, 3), messages, allowed)

  // This is too few for a compaction, so every list starts with postings that don't count.
  for id in 0..count * 9 / 20 { index.remove(id) }
  time("the oldest 45% deleted", edit index, letters, messages, allowed)

  for id, message in messages {
    index.put(id, ["{message.subject} 7{id}", message.body], simple_tokens)
  }

  // This reads 200,000 words' lists, where a letter matches a few tens of thousands at most.
  time("a number in each, all tied", edit index, List.filled(50, "7"), messages, 4 * allowed)
  check_long_record()
}
