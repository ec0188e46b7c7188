// Checks and times searches as they're typed, on the mailbox of bench/mail.stet. Each comes
// straight after a put or a deletion.

import random { Rng }
import ranked_search { Query, simple_tokens }
import ./helpers/timing { Disagreement, Mailbox, message_count }

// A search may take as long as this many puts.
table Kind      | puts: Int {
  one_letter    | 25_000
  two_letters   | 25_000
  three_letters | 25_000
  rare_words    | 2500
  after_words   | 25_000
  in_a_phrase   | 25_000
  common_phrase | 25_000
}

fn Kind.text(self, edit rng: Rng, mail: Mailbox) -> Text {
  words = mail.words
  tokens = simple_tokens(mail.messages[rng.below(message_count)].body.repeat(4))
  (earlier, last) = (tokens[..rng.between(1, 3)].join(" "), tokens[rng.below(tokens.size)])
  match self {
    :one_letter => last.first_chars(1)
    :two_letters => last.first_chars(2)
    :three_letters => last.first_chars(3)
    :rare_words => words[rng.between(10_000, words.size - 1)].first_chars(5)
    :after_words => "{earlier} {last.first_chars(1)}"
    :in_a_phrase => "\"{earlier} {last.first_chars(1)}"
    :common_phrase => {
      common = List.filled_by(rng.between(1, 5), _ => words[rng.below(3)])
      "\"{common.join(" ")} {last.first_chars(1)}"
    }
  }
}

fn main() {
  var rng = random.new(1), mail = Mailbox.new(edit rng)
  for kind in Kind.all {
    var times = List<Duration>()
    for round in 0..50 {
      if rng.chance(0.2) {
        mail.index.remove(rng.below(message_count))
      } else {
        mail.put_run(edit rng)
      }

      typed = kind.text(edit rng, mail)
      before = Clock.monotonic()
      top = mail.index.search(Query.parse_unfinished(typed), 10, simple_tokens)
      times.push(Clock.monotonic() - before)

      // With no limit there's no threshold, so every match is scored.
      if round % 5 != 0 { continue }
      all = mail.index.search(Query.parse_unfinished(typed), mail.index.count(), simple_tokens)
      if top != all.first_items(10) { fail Disagreement { typed } }
    }

    mail.check_times(kind.name, times, kind.puts)
  }
}
