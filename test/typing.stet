// Checks and times searches as they're typed, on the mailbox of bench/mail.stet. Each comes
// straight after a put or a deletion.

import random { Rng }
import ranked_search { Index, Query, simple_tokens }
import ../bench/mailbox { Message, make_message, make_words }

const count = 200_000

data Disagreement { typed: Text }
data TooSlow { what: Text, took: Duration, allowed: Duration }

// A search may take this many times as long as a put. That's three or four times what was asked
// for, in case the machine is busy.
table Kind      | puts: Int {
  one_letter    | 25_000
  two_letters   | 25_000
  three_letters | 25_000
  rare_words    | 2500
  after_words   | 25_000
  in_a_phrase   | 25_000
  common_phrase | 25_000
}

// The first words are the commonest.
fn Kind.text(self, edit rng: Rng, words: [Text], messages: [Message]) -> Text {
  tokens = simple_tokens(messages[rng.below(count)].body.repeat(4))
  (earlier, last) = (tokens[..rng.between(1, 3)].join(" "), tokens[rng.below(tokens.size)])
  match self {
    :one_letter => last.first_chars(1)
    :two_letters => last.first_chars(2)
    :three_letters => last.first_chars(3)
    :rare_words => words[rng.between(10_000, words.size - 1)].first_chars(5)
    :after_words => "{earlier} {last.first_chars(1)}"
    :in_a_phrase => "\"{earlier} {last.first_chars(1)}"
    :common_phrase => {
      common = List.filled_by(rng.between(1, 5), _ => words[rng.below(3)])
      "\"{common.join(" ")} {last.first_chars(1)}"
    }
  }
}

fn change(edit index: Index<Int>, edit rng: Rng, messages: [Message]) {
  if rng.chance(0.2) {
    index.remove(rng.below(count))
    return
  }

  // A run of puts leaves records waiting for their postings.
  for _ in 0..rng.between(1, 200) {
    message = messages[rng.below(count)]
    index.put(count + rng.below(1 << 40), [message.subject, message.body], simple_tokens)
  }
}

fn main() {
  var rng = random.new(1), index = Index<Int>.new([3.0, 1.0])
  words = make_words(edit rng)
  messages = List.filled_by(count, _ => make_message(edit rng, words))
  start = Clock.monotonic()
  for id, message in messages {
    index.put(id, [message.subject, message.body], simple_tokens)
  }

  putting = Clock.monotonic() - start

  for kind in Kind.all {
    var times = List<Duration>()
    for round in 0..50 {
      change(edit index, edit rng, messages)
      typed = kind.text(edit rng, words, messages)
      before = Clock.monotonic()
      top = index.search(Query.parse_unfinished(typed), 10, simple_tokens)
      times.push(Clock.monotonic() - before)

      // With no limit there's no threshold, so every match is scored.
      if round % 5 != 0 { continue }
      all = index.search(Query.parse_unfinished(typed), index.count(), simple_tokens)
      if top != all.first_items(10) { fail Disagreement { typed } }
    }

    times.sort()
    (took, allowed) = (times[times.size / 2], putting * kind.puts / count)
    Console.print("{kind.name.pad_end(15)}median {took}, slowest {times[times.size - 1]}")
    if took > allowed { fail TooSlow { what: kind.name, took, allowed } }
  }
}
