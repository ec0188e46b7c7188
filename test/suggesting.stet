// Checks and times suggestions on the mailbox of bench/mail.stet, and where very many words tie.

import random { Rng }
import ranked_search { Index, Query, Suggestion, simple_tokens }
import ./helpers/timing { Disagreement, Mailbox, message_count }

// The top 10 may take as long as this many puts.
const usual_limit = 10_000

// The top 10 are the start of the whole list, and a search for each finds its number of records.
fn check(index: Index<Int>, typed: Str, top: [Suggestion]) {
  all = index.suggest(typed, 1 << 40, simple_tokens)
  if top != all.first_items(10) { fail Disagreement { typed } }
  for each in top {
    hits = index.search(Query.words(each.word), index.count(), simple_tokens)
    if hits.size != each.count { fail Disagreement { typed } }
  }
}

// Each is asked for straight after a run of puts.
fn time(what: Str, edit mail: Mailbox, texts: [Text], most_puts: Int = usual_limit) {
  var rng = random.new(2), times = List<Duration>()
  for round, typed in texts {
    mail.put_run(edit rng)
    before = Clock.monotonic()
    top = mail.index.suggest(typed, 10, simple_tokens)
    times.push(Clock.monotonic() - before)

    if round % 10 == 0 { check(mail.index, typed, top) }
  }

  mail.check_times(what, times, most_puts)
}

// Returns the first few letters of 50 words, which are as likely as they're common.
fn beginnings(edit rng: Rng, mail: Mailbox, size: Size) -> List<Text> {
  List.filled_by(50, _ => "{mail.messages[rng.below(message_count)].subject.first_chars(size)}")
}

// One record is the first to have a million words, which all tie.
fn check_long_record() {
  words = List.filled_by(1_000_000, n => "p{1_000_000 - n}")
  var index = Index<Int>.new([1.0])
  index.put(0, [words.join(" ")], simple_tokens)
  for limit in [10, words.size] {
    before = Clock.monotonic()
    suggestions = index.suggest("p", limit, simple_tokens)
    Console.print("{limit} of one record's million words in {Clock.monotonic() - before}")
    if suggestions.map(each => each.word) != words[..limit] { fail Disagreement { typed: "p" } }
  }
}

fn main() {
  var rng = random.new(1), mail = Mailbox.new(edit rng)
  letters = beginnings(edit rng, mail, 1)
  time("one letter", edit mail, letters)
  triples = beginnings(edit rng, mail, 3)
  time("three letters", edit mail, triples)

  // This is too few for a compaction, so every list starts with postings that don't count.
  for id in 0..message_count * 9 / 20 { mail.index.remove(id) }
  time("the oldest 45% deleted", edit mail, letters)

  for id, message in mail.messages {
    mail.index.put(id, ["{message.subject} 7{id}", message.body], simple_tokens)
  }

  // This reads 200,000 words' lists, where a letter matches a few tens of thousands at most.
  time("a number in each, all tied", edit mail, List.filled(50, "7"), 4 * usual_limit)
  check_long_record()
}
