// Times loads that are unlike a mail archive, so that tuning for one doesn't slow the others
// unseen. Two builds that print the same checksums gave the same answers.

import random { Rng }
import ranked_search { Index, Query, simple_tokens }

// Each record has `fields` fields of about `length` words. Each word starts with `stem`.
table Load  | records: Int | fields: Int | length: Int | vocabulary: F64 | stem: Str  | rounds: Int {
  tiny      | 4            | 2           | 4           | 20.0            | "w"        | 5000
  small     | 300          | 2           | 10          | 2000.0          | "w"        | 100
  one_field | 100_000      | 1           | 50          | 100_000.0       | "w"        | 1
  wide      | 3000         | 100         | 3           | 100_000.0       | "w"        | 1
  books     | 200          | 1           | 50_000      | 100_000.0       | "w"        | 1
  alike     | 100_000      | 1           | 3           | 2.0             | "w"        | 1
  cyrillic  | 20_000       | 2           | 30          | 100_000.0       | "Приветик" | 1
  millions  | 2_000_000    | 1           | 3           | 1_000_000.0     | "w"        | 1
}

fn make_text(edit rng: Rng, load: Load, length: Int) -> Text {
  var text = ""
  for _ in 0..length {
    text.add("{load.stem}{load.vocabulary.pow(rng.float()).to_int_clamped(1, 1 << 30)} ")
  }

  text
}

fn make_query(edit rng: Rng, load: Load) -> Query {
  words = make_text(edit rng, load, rng.between(1, 4))
  match rng.below(5) {
    0 => Query.phrase(make_text(edit rng, load, 2))
    1 => Query.parse("+{words} -{make_text(edit rng, load, 1)}")
    else => Query.words(words)
  }
}

fn searched(index: Index<Int>, queries: [Query], checksum: u64) -> u64 {
  var sum = checksum
  for query in queries {
    for hit in index.search(query, 10, simple_tokens) {
      sum = (sum.rotate_left(7) ^ hit.score.bits()) *% 0x9e37_79b9 +% u64(hit.id)
    }
  }

  sum
}

fn run(load: Load) {
  var rng = random.new(1), times = [0s; 3], checksum: u64 = 0
  records = List.filled_by(load.records, _ => {
    List.filled_by(load.fields, _ => make_text(edit rng, load, 1 + rng.below(2 * load.length)))
  })

  queries = List.filled_by(min(5 * load.records, 500), _ => make_query(edit rng, load))
  for _ in 0..load.rounds {
    start = Clock.monotonic()
    var index = Index<Int>.new(List.filled_by(load.fields, field => 1.0 / F64(1 + field)))
    for id, fields in records { index.put(id, fields.map(text => text[..]), simple_tokens) }
    after_putting = Clock.monotonic()
    checksum = searched(index, queries, checksum)
    after_searching = Clock.monotonic()
    for id in 0..load.records {
      if id % 4 != 0 { index.remove(id) }
    }

    times[0] += after_putting - start
    times[1] += after_searching - after_putting
    times[2] += Clock.monotonic() - after_searching
    checksum = searched(index, queries, checksum)
  }

  shown = "put {times[0].ms()} ms, search {times[1].ms()} ms, remove {times[2].ms()} ms"
  Console.print("{load.name.pad_end(10)}{checksum.hex(16)}  {shown}")
}

fn main() {
  for load in Load.all { run(load) }
}
