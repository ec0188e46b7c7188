# ranked_search
An in-memory full-text index over your program's own records, with weighted fields, phrases,
deletion and BM25 ranking. Searches use block-max WAND to skip what can't reach the top, and return
exactly what scoring every record would.

Add it to a project with `stet add DIR local/ranked_search`, where DIR is this folder.

```stet
import local/ranked_search { Index, Query, simple_tokens }

fn main() {
  var mail = Index<Int>.new([3.0, 1.0])  // The weights of a subject and a body.
  mail.put(1, ["Annual report", "The budget is attached."], simple_tokens)
  mail.put(2, ["Lunch?", "After the annual report is out."], simple_tokens)
  mail.put(3, ["Annual report", "A draft, so far."], simple_tokens)
  mail.put(4, ["Annual report", "Sent by mistake."], simple_tokens)
  mail.remove(4)

  for hit in mail.search(Query.parse(`"annual report" -draft`), 10, simple_tokens) {
    Console.print("{hit.id} {hit.score.to_fixed(2)}")  // Prints "1 0.74", and then "2 0.24".
  }
}
```
demo/main.stet is a parts catalogue to start from. Build it with `stet build demo/main.stet -o tmp/demo`.

| Call | What it does |
|-|-|
| `Index<Id>.new(weights)` | Makes an index with a field for each weight. Id is any type that can be a Map's key. It fails with `BadWeight` if a weight is negative or isn't finite. |
| `put(id, fields, tokenize)` | Adds or replaces a record. It fails with `WrongFieldCount`, or with `Full` past 2^31 - 1 tokens, where each record counts as one more. |
| `remove(id)` | Deletes a record, and returns whether it was there. |
| `search(query, limit, tokenize)` | Returns up to `limit` of `Hit { id, score }`, best first. Among ties, the record that was put earlier comes first. |
| `has(id)`, `count()` | Say what's in the index. |
| `compact()` | Frees what deleted and replaced records left behind. `put` and `remove` do this themselves once over half of the index is waste, so call it only to choose when that pause comes. |

## Queries
| Query | Finds records with |
|-|-|
| `Query.words("hex bolt")` | Either word, in any field |
| `Query.phrase("hex bolt")` | Those tokens in a row, within one field |
| `Query { required: [:words("hex bolt")], optional: [:phrase("zinc plated")], excluded: [:words("brass")] }` | Both "hex" and "bolt", and no "brass". The phrase adds to the score |
| ``Query.parse(`+hex +bolt "zinc plated" -brass`)`` | The same, from a search box. Any text is accepted |

## Tokenisers
A tokeniser is any function or closure from a `Str` to a `List<Text>`. Give one index the same one on
every call. If it fails, its failure passes through. `simple_tokens` takes runs of letters and
digits in any script, and folds their case. It doesn't stem, drop accents, or split languages that
are written without spaces.

## Scores
Each required or optional word or phrase adds this for each field that has it, with k1 = 1.2 and
b = 0.75:

    weight × idf × count × (k1 + 1) / (count + k1 × (1 - b + b × length / average length))

A word's idf is ln(1 + (N - n + 0.5) / (n + 0.5)), where n of the N records have it in any field. A
phrase's is the sum of its words'. A field's average length is over all N records.

## Speed
These times are from test/scale.stet, with a million records of about 100 tokens each. The index
took about 30 s to build, 3 s to compact, and 30 bytes for each token.

| Query | Top 10 | Every match |
|-|-:|-:|
| A word that 2% of the records have | 0.1 ms | 3 ms |
| A word that 92% have | 6 ms | 150 ms |
| Three words, from common to rare | 2 ms | 120 ms |
| A phrase of the two commonest words | 30 ms | 130 ms |
| 30 words | 55 ms | 360 ms |
| 1,000 words, where skipping gains little | 3.8 s | 4.4 s |

## What's proved
- No posting scores more than the bound of its block, or the ceiling of its list, whatever the
  weights and the collection's statistics are at the time. That's for the rounded floats that a
  search really computes. That the bounds are tight, and that they hold for phrases, is only tested.
- Seeking in a posting list stops at the first posting for that record or a later one.
- Given two tokens' positions in order, phrase matching keeps exactly the places where the second
  is at the right distance from the first. Finding those positions is only tested.
- A `put` that fails leaves the index as it was. That's checked for Int and Text ids, with
  `simple_tokens`, and for Int ids with a tokeniser that fails.

## What's only tested
- That a search returns the same records, scores and order as scoring everything. The WAND loop,
  which adds the bounds up and skips by them, is compared to the last bit with a plain model
  (tests/model.tests), through ties, phrases and shifting statistics.
- That a deleted or replaced record leaves no trace in any answer, and that compaction changes no
  answer and keeps the index from growing.
- That scores follow the formula above, and that a phrase never spans two fields.
- The query parser and `simple_tokens`.

List accesses and arithmetic that aren't proved safe are checked at run time.
