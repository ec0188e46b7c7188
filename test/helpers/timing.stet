// For scripts that time calls on the mailbox of bench/mail.stet.
//
// A call's time limit is a number of puts, timed on the same machine, so it holds on a slow one.
// Each limit is several times what the call usually takes, in case the machine is busy.

import random { Rng }
import ranked_search { Index, simple_tokens }
import ../../bench/mailbox { Message, make_message, make_words }

pub const message_count = 200_000

pub data Disagreement { typed: Text }
pub data TooSlow { what: Text, took: Duration, allowed: Duration }

pub data Mailbox {
  words: List<Text>,  // The first are the commonest.
  messages: List<Message>,
  index: Index<Int>,  // At first it has each message, under its position.
  putting: Duration,  // How long those puts took in all.
}

pub fn Mailbox.new(edit rng: Rng) -> Mailbox {
  words = make_words(edit rng)
  messages = List.filled_by(message_count, _ => make_message(edit rng, words))
  var index = Index<Int>.new([3.0, 1.0])
  start = Clock.monotonic()
  for id, message in messages {
    index.put(id, [message.subject, message.body], simple_tokens)
  }

  putting = Clock.monotonic() - start
  Mailbox { words, messages, index, putting }
}

// Puts some messages again under new ids, which leaves records waiting for their postings.
pub fn Mailbox.put_run(edit self, edit rng: Rng) {
  for _ in 0..rng.between(1, 200) {
    message = @messages[rng.below(message_count)]
    @index.put(message_count + rng.below(1 << 40), [message.subject, message.body], simple_tokens)
  }
}

// Prints the median and the slowest of the times, and fails if the median is over the limit.
pub fn Mailbox.check_times(self, what: Str, times: [Duration], most_puts: Int) {
  sorted = times.sorted()
  (took, allowed) = (sorted[sorted.size / 2], @putting * most_puts / message_count)
  Console.print("{what.pad_end(28)}median {took}, slowest {sorted[sorted.size - 1]}")
  if took > allowed { fail TooSlow { what, took, allowed } }
}
