# ranked_search
This package makes your program's own records searchable. It keeps an index in memory, finds words,
phrases and prefixes in weighted fields, ranks the records by BM25, and suggests words as they're
typed. A search skips what can't reach the top, yet returns exactly what scoring every record would.

## Getting started
Add the package to your project with `stet add DIR local/ranked_search`, where DIR is this folder. This
program then runs as shown, and demo/main.stet is another to start from.

```stet
import local/ranked_search { Index, Query, simple_tokens }

fn main() {
  var mail = Index<Int>.new([3.0, 1.0])  // The weights of a subject and a body.
  mail.put(1, ["Annual report", "The budget is attached."], simple_tokens)
  mail.put(2, ["Lunch?", "After the annual report is out."], simple_tokens)
  mail.put(3, ["Annual report", "A draft, so far."], simple_tokens)
  mail.put(4, ["Annual report", "Sent by mistake."], simple_tokens)
  mail.remove(4)

  for hit in mail.search(Query.parse(`"annual report" -draft`), 10, simple_tokens) {
    Console.print("{hit.id} {hit.score.to_fixed(2)}")  // Prints "1 0.74", and then "2 0.24".
  }

  for typed in ["a", "at", "att"] {
    hits = mail.search(Query.parse_unfinished(typed), 10, simple_tokens)
    Console.print("{hits.map(hit => hit.id)}")  // Prints [3, 1, 2], and then [1] twice.
  }

  for each in mail.suggest("report a", 3, simple_tokens) {
    Console.print("{each.word} {each.count}")  // Prints "annual 3", "attached 1" and "after 1".
  }
}
```

| Call | What it does |
|-|-|
| `Index<Id>.new(weights)` | It makes an index with a field for each weight, and fails with `BadWeight` if one is negative or isn't finite. Id is any type that can be a Map's key. |
| `put(id, fields, tokenize)` | It adds or replaces a record. It fails with `WrongFieldCount`, or with `Full` past 2^31 - 1 tokens, where each record counts as one more. |
| `remove(id)` | It deletes a record, and returns whether it was there. |
| `search(query, limit, tokenize)` | It returns up to `limit` of `Hit { id, score }`, best first. Among ties, the record that was put earlier comes first. |
| `suggest(text, limit, tokenize)` | It returns up to `limit` of `Suggestion { word, count }`. |
| `has(id)`, `count()` | They say what's in the index. |
| `compact()` | It frees what deleted and replaced records left behind. `put` and `remove` do that themselves once about half of the index is waste, so you seldom need it. |

A deleted record counts as never added, and a replaced one as put when it was replaced.

## Queries
| Query | What a record needs |
|-|-|
| `Query.words("hex bolt")` | It needs either word, in any field. |
| `Query.phrase("hex bolt")` | It needs those tokens in a row, within one field. |
| `Query.prefix("hex bol")` | It needs the same, but the last token only has to begin with "bol". |
| `Query { required: [:words("hex bolt")], optional: [:phrase("zinc plated")], excluded: [:prefix("bra")] }` | It needs both words, and none that begins with "bra". The phrase adds to its score. |
| ``Query.parse(`+hex +bolt "zinc plated" -bra*`)`` | It needs the same. This reads a search box, and accepts any text. |

**Quotes.** `“ ” „ « »` are quotes too, and any quote closes one of them, but only `"` closes `"`. Single
quotes are text. A quote opens a phrase at the start of a word, after any sign and any of `( ) [ ] , ;`,
so `-("hex zinc")` excludes the phrase. Elsewhere it's text, as in `3/4"`. Brackets don't group anything.

**Stars.** A word or a phrase that ends in `*` is a prefix, and its tokens stay together, as in `M8x1.2*`.
Any other star is text. A prefix may be as short as one character.

**Typing.** Call `Query.parse_unfinished` at each key. It reads a last word or unclosed phrase that has no
space after it as a prefix, which keeps its sign. What `Query.parse` would make of that part is optional
too, so nothing that the finished text finds is lost, and `m8` puts M8 above M80. A part that's excluded
or ends in a star is read in the ordinary way.

**Suggestions.** `suggest` reads no signs, quotes or stars. It returns the tokens that begin with the
text's last token, if it has one, and `count` is how many records have each, in a field of any weight.
The commonest comes first. Among equals, the first is the one that's met first when the records are read
in the order that they were put, field by field.

## Tokenisers
A tokeniser is any function or closure from a `Str` to a `List<Text>`. Give one index the same one on
every call. If it fails, its failure passes through. Tokens are compared just as it gave them, so with
one that stems, a half-typed word may be longer than the stem that it's meant to find.

`simple_tokens` takes runs of letters and digits in any script, folds their case, and reads İ as i. Each
other number, such as ½, ² or Ⅳ, is a token by itself. It ignores soft hyphens, zero-width joiners, word
joiners and U+FEFF, but a zero-width space or non-joiner splits a word. It doesn't stem, drop accents, or
split languages that are written without spaces.

## Scores
Each required or optional word, phrase or prefix adds this for each field that has it, with k1 = 1.2
and b = 0.75:

    weight × idf × count × (k1 + 1) / (count + k1 × (1 - b + b × length / average length))

A word's idf is ln(1 + (N - n + 0.5) / (n + 0.5)), where n of the N records have it in any field, and a
phrase's is the sum of its words'. A field's average length is over all N records. All the tokens that
begin with a prefix's last one count as one word.

## Limits
| Limit | What you can do |
|-|-|
| `simple_tokens` drops punctuation, so "1/2" is the same as "1.2", "C#" as "C++", and "-40" as "40". | Pass a tokeniser that keeps it. |
| A leading minus excludes, so `sensor -40` hides "Sensor -40 C". | Type `sensor "-40"`, or use `Query.words`. |
| Suggestions are folded, so "Straße" is suggested as "strasse". | Keep a Map from each token to a spelling to show. |
| The dotless ı is a letter of its own, so `IŞIK` doesn't find "Işık". | For Turkish, have your tokeniser replace I with ı first. |
| Full-width, half-width and keycap forms don't match plain ones, so `m8` doesn't find "Ｍ８". | Have your tokeniser apply `unicode.nfkc` and remove U+FE0F and U+20E3 first. That also makes ½ and ² plain digits. |
| A half-typed Korean syllable doesn't begin the whole one, so 하 doesn't find "한국". | Search only with the syllables that the keyboard has finished. |
| A query has no size limit, and a thousand phrases or prefixes can take seconds. | If strangers type the queries, limit their size. |
| When the same words keep moving between many fields, an index can reach ten times the memory that it needs. | Call `compact()`, which frees that. |

## Speed
These times are from one four-core machine, with 200,000 messages of about 135 words. That index takes
about 250 MB, or 9 bytes for each token.

| Call | Usual time |
|-|-:|
| A put, a replacement or a deletion | 4 to 13 µs |
| A search for a few words or a phrase | 0.1 ms |
| A search for a prefix, from a rare one to a single letter | 1.5 to 15 ms |
| Ten suggestions | 1 to 3 ms |

- A search is quickest when few results are wanted. It skips far less if its largest weight × idf is
  outside about 1e-30 to 1e30, or if its parts times the fields come to over a million.
- Each prefix and each call of `suggest` reads all of the index's different tokens. A prefix also reads
  every posting that it matches, and holds a few bytes for each record until the search returns.
- A phrase is slower in records as long as books, or if it has its first word more than eight times.
- Each different token takes 4 bytes for every field, which adds up if there are hundreds.
- Searches read the text of the latest puts, up to 65,536 tokens. `compact()` spares them that.
- Puts, compaction and long searches use up to four cores, which changes no answer.
- If your own claims rest on the package's, your first release proves those again, which takes minutes.

## What's proved
- **A search returns what scoring every record would.** Given the query's tokens, its hits are the
  `limit` best matches, with the same scores and the earlier record first among ties. A phrase matches
  just where its tokens are consecutive within one field, and a prefix matches just the tokens that
  begin with it.
- **A prefix of one token is one word.** Searched for by itself, it gives the results and scores that a
  word would, if every token that begins with it were that word.
- **Suggestions are what reading every record would give,** in their words, counts and order. A shorter
  list is always the start of a longer one.
- **What was deleted or replaced affects no answer.** Two indexes with the same weights and the same
  records in the same order give the same answers, whatever else either has been through.
- **Each change does just what it says.** `new` and `put` refuse only what's described above, and a `put`
  that fails changes nothing. `put`, `remove` and `compact` keep every other record, and its place.
- **Deleted and replaced text doesn't pile up.** An index never stores more than twice as many tokens as
  its records have, with each record counting as one more. After `compact` it stores just theirs.

The proofs are about the code that runs, with its rounded floats. They're checked for Int and Text ids
with `simple_tokens`, and for Int ids with a tokeniser that can fail. Those about `compact`, suggestions,
a prefix being one word and two indexes agreeing are checked for Int ids only. They assume the standard
library's claims, and that work which is shared among cores has the result that a plain loop would.

## What's only tested
- The proofs start from tokens. So `simple_tokens`, parsing a query and turning its parts into phrases
  are only tested, as are the rules above for quotes, stars and typing. So is the rule that, with
  `simple_tokens`, a search for a suggested word matches as many records as its count.
- Which counts and lengths go into a score is proved, but the formulas under Scores are only tested.
- The proofs count stored tokens and not bytes, so it's only tested that memory doesn't keep growing.
- The proofs are about calls that return. It's only tested that no call panics or runs forever, that
  searches skip records and are fast, and that a program which imports the package can be released.

The tests also compare the whole package with a plain model, to the last bit of each score.
[MAINTAINING.md](MAINTAINING.md) is for those who change the package.
