// Times a mail archive in daily use. Messages are put, and then searched for while others are
// replaced and deleted. The argument is the number of messages, which is 200,000 if it's left out.
//
// All of the text is made before the clock starts. The checksum covers every id and score, so two
// builds that print the same one gave the same answers.

import io
import random { Rng }
import ranked_search { Index, Query, simple_tokens }
import ./mailbox { Message, make_message, make_words }

type Kind = words | phrase | signed | passage
data Search { kind: Kind, typed: Text, limit: Size }

fn make_search(edit rng: Rng, messages: [Message]) -> Search {
  kind: Kind = match rng.below(100) {
    0 => :passage
    1..=10 => :signed
    11..=30 => :phrase
    else => :words
  }

  tokens = some_tokens(edit rng, messages, if kind is :passage { 40 } else { 1 })
  other = some_tokens(edit rng, messages, 1)
  parts = match kind {
    :words => pick(edit rng, tokens, rng.between(1, 6), "")
    :phrase => pick(edit rng, tokens, rng.below(3), "")
      + ["\"{excerpt(edit rng, tokens, rng.between(2, 4))}\""]
    :signed => pick(edit rng, tokens, rng.between(1, 2), "+")
      + pick(edit rng, tokens, rng.below(3), "")
      + pick(edit rng, other, 1, "-")
    :passage => [excerpt(edit rng, tokens, 40)]
  }

  Search { kind, typed: parts.join(" "), limit: if rng.chance(0.5) { 10 } else { 50 } }
}

// Returns the body of a message that has at least this many tokens.
fn some_tokens(edit rng: Rng, messages: [Message], least: Int) -> List<Text> {
  loop {
    tokens = simple_tokens(messages[rng.below(messages.size)].body)
    if tokens.size >= least { return tokens }
  }
}

fn pick(edit rng: Rng, tokens: [Text], count: Int, sign: Str) -> List<Text> {
  List.filled_by(count, _ => "{sign}{tokens[rng.below(tokens.size)]}")
}

fn excerpt(edit rng: Rng, tokens: [Text], length: Int) -> Text {
  tokens[rng.below(max(1, tokens.size - length + 1))..].first_items(length).join(" ")
}

// Returns 0 on a system that doesn't say.
fn peak_megabytes() -> Int {
  status = io.read("/proc/self/status") catch _ { return 0 }
  line = status.lines().first_where(line => line.starts_with("VmHWM:")) else return 0
  (line.words().get(1)?.to_int() else 0) / 1024
}

fn main() -> u8 {
  count = match Env.args() {
    [] => 200_000
    [argument] if argument.to_int() is some(number) and number >= 10 => number
    else => {
      Log.line("the only argument is a number of messages, which is at least 10")
      return 2
    }
  }

  var rng = random.new(1)
  words = make_words(edit rng)
  messages = List.filled_by(count, _ => make_message(edit rng, words))
  edits = List.filled_by(count / 5, _ => make_message(edit rng, words))
  searches = List.filled_by(count / 10, _ => make_search(edit rng, messages))
  var doomed = List.filled_by(count, id => id)
  rng.shuffle(edit doomed)
  memory_before = peak_megabytes()

  start = Clock.monotonic()
  var index = Index<Int>.new([3.0, 1.0])
  for id, message in messages {
    index.put(id, [message.subject, message.body], simple_tokens)
  }

  Console.print("put      {(Clock.monotonic() - start).ms()} ms")

  var searching = List.filled(Kind.all.size, 0s), replacing = 0s, deleting = 0s
  var replaced = 0, deleted = 0, checksum: u64 = 0
  for step, search in searches {
    before = Clock.monotonic()
    for hit in index.search(Query.parse(search.typed), search.limit, simple_tokens) {
      checksum = (checksum.rotate_left(7) ^ hit.score.bits()) *% 0x9e37_79b9 +% u64(hit.id)
    }

    after_search = Clock.monotonic()
    while replaced < edits.size * (step + 1) / searches.size {
      id = doomed[rng.between(deleted, count - 1)]
      index.put(id, [edits[replaced].subject, edits[replaced].body], simple_tokens)
      replaced += 1
    }

    after_replacing = Clock.monotonic()
    while deleted < count * 2 / 3 * (step + 1) / searches.size {
      index.remove(doomed[deleted])
      deleted += 1
    }

    searching[Int(search.kind)] += after_search - before
    replacing += after_replacing - after_search
    deleting += Clock.monotonic() - after_replacing
  }

  total = Clock.monotonic() - start
  for kind in Kind.all {
    Console.print("{kind.name.pad_end(9)}{searching[Int(kind)].ms()} ms")
  }

  Console.print("replace  {replacing.ms()} ms\ndelete   {deleting.ms()} ms")
  Console.print("total    {total.ms()} ms\nmemory   {peak_megabytes() - memory_before} MB")
  Console.print("checksum {checksum.hex(16)} of {words.size} words")
  0
}
