# ranked_search
An in-memory full-text index over your program's own records, with weighted fields, phrases,
prefixes, word suggestions, deletion and BM25 ranking. Searches use block-max WAND to skip what can't
reach the top, and return exactly what scoring every record would.

Add it to a project with `stet add DIR local/ranked_search`, where DIR is this folder. On four
cores, `stet release` then builds a program like this one in about 20 s, and in a few seconds after
that. It doesn't prove the package's claims again unless your own claims rest on them, and then the
first release takes about three minutes.

```stet
import local/ranked_search { Index, Query, simple_tokens }

fn main() {
  var mail = Index<Int>.new([3.0, 1.0])  // The weights of a subject and a body.
  mail.put(1, ["Annual report", "The budget is attached."], simple_tokens)
  mail.put(2, ["Lunch?", "After the annual report is out."], simple_tokens)
  mail.put(3, ["Annual report", "A draft, so far."], simple_tokens)
  mail.put(4, ["Annual report", "Sent by mistake."], simple_tokens)
  mail.remove(4)

  for hit in mail.search(Query.parse(`"annual report" -draft`), 10, simple_tokens) {
    Console.print("{hit.id} {hit.score.to_fixed(2)}")  // Prints "1 0.74", and then "2 0.24".
  }
}
```
demo/main.stet is a parts catalogue to start from. Build it with `stet build demo/main.stet -o tmp/demo`.

| Call | What it does |
|-|-|
| `Index<Id>.new(weights)` | Makes an index with a field for each weight. Id is any type that can be a Map's key. It fails with `BadWeight` if a weight is negative or isn't finite. |
| `put(id, fields, tokenize)` | Adds or replaces a record. It fails with `WrongFieldCount`, or with `Full` past 2^31 - 1 tokens, where each record counts as one more. |
| `remove(id)` | Deletes a record, and returns whether it was there. |
| `search(query, limit, tokenize)` | Returns up to `limit` of `Hit { id, score }`, best first. Among ties, the record that was put earlier comes first. |
| `suggest(text, limit, tokenize)` | Returns up to `limit` of `Suggestion { word, count }`, the words that begin with the text's last token, commonest first. |
| `has(id)`, `count()` | Say what's in the index. |
| `compact()` | Frees what deleted and replaced records left behind. `put` and `remove` do this themselves once over half of the index is waste, going by its tokens or by an estimate of its bytes, so call it only to choose when that pause comes, or to free what the estimate misses. It also adds any postings that are waiting (see Speed for both). |

## Queries
| Query | Finds records with |
|-|-|
| `Query.words("hex bolt")` | Either word, in any field |
| `Query.phrase("hex bolt")` | Those tokens in a row, within one field |
| `Query.prefix("hex bol")`, or the part `:prefix("hex bol")` | The same, except that the last token matches any token that begins with it, such as "bol" or "bolts" |
| `Query { required: [:words("hex bolt")], optional: [:phrase("zinc plated")], excluded: [:words("brass")] }` | Both "hex" and "bolt", and no "brass". The phrase adds to the score |
| ``Query.parse(`+hex +bolt "zinc plated" -brass`)`` | The same, from a search box. Any text is accepted |
| ``Query.parse(`hex* -"zinc pla*"`)`` | A word that begins with "hex", and no "zinc" that's followed by one in "pla" |

In a search box, `“`, `”`, `„`, `«` and `»` are quotes too. A phrase that one of them opens ends at the
next of any of them, or at `"`. One that `"` opens ends only at `"`, so it can have the others inside
it. Single quotes and apostrophes are text.

A quote opens a phrase at the start of a word, or when nothing but `(`, `)`, `[`, `]`, `,` and `;` comes
before it there, after any sign. Those characters are then dropped, so `-("hex zinc")` excludes the
phrase. Brackets don't group anything. Any other quote inside a word is text, as in `3/4"`.

A word that ends in `*` is a prefix, and its tokens stay together, as in `M8x1.2*`. So is a phrase
whose last character other than spaces is `*`. The tokeniser doesn't get that star, and any other star
is text. A prefix may be as short as one character, and none of the tokens that it matches is left
out. Tokens are compared just as the tokeniser gave them, so with one that stems, a half-typed word
may be longer than the stem that it's meant to find.

## Search as you type
Call `Query.parse_unfinished` at each key. With the mail above:

```stet
for typed in ["a", "at", "att"] {
  hits = mail.search(Query.parse_unfinished(typed), 10, simple_tokens)
  Console.print("{hits.map(hit => hit.id)}")  // Prints [3, 1, 2], and then [1] twice.
}
```
It differs from `Query.parse` only in a last word or unclosed phrase that has no space after it. That
part is a prefix, and keeps its sign. Each token of an unsigned word is also an optional word, so
`zinc,br` still finds "zinc bolt", and `m8` puts M8 above M80. A required word or a phrase is also an
optional phrase. If the part is excluded or ends in a star, it's read in the ordinary way, so typing
`-draft` doesn't first hide every record with a word in "d". Text that's being typed matches every
record that it would if it were finished.

## Suggesting words
`suggest` returns words in place of records, to show under the search box. With the mail above:

```stet
for each in mail.suggest("report a", 3, simple_tokens) {
  Console.print("{each.word} ({each.count})")  // Prints "annual (3)", "attached (1)" and "after (1)".
}
```
- The text goes to the tokeniser as it is, with no reading of signs, quotes or stars. Only its last
  token is used, and if it has none, nothing is suggested.
- The words are the tokens that begin with that one, itself included, just as the tokeniser gave them.
  `count` is how many records have the word in any field, even one of weight 0.
- The word in the most records comes first. Among equals, the one that came into the index first comes
  first, with a record's fields read in order, each from start to end. So a catalogue's M8, M10 and M12
  stay that way round.
- A deleted record counts as never added, and a replaced one as put when it was replaced. So replacing
  the first record that has M8 may move that word after the others.

## Tokenisers
A tokeniser is any function or closure from a `Str` to a `List<Text>`. Give one index the same one on
every call. If it fails, its failure passes through. `simple_tokens` takes runs of letters and
digits in any script, and folds their case. It doesn't stem, drop accents, or split languages that
are written without spaces.

Each number that isn't a decimal digit, such as ½, ², ₂ or Ⅳ (Unicode's classes No and Nl), is a token
by itself, with its case folded. So "1½" is "1" and then "½". It isn't turned into plain digits, and a
mark after it is dropped, as after punctuation. İ is read as i, also where it's written as I or i with
a combining dot above.

`simple_tokens` reads a text as though it had no soft hyphens (U+00AD), zero-width joiners (U+200D),
word joiners (U+2060) or U+FEFF. A zero-width space (U+200B) or non-joiner (U+200C) splits a word. A
tokeniser of your own gets the text with all of these in it.

## Limits
| Limit | What you can do |
|-|-|
| `simple_tokens` drops punctuation within sizes and names, so "1/2" is the same as "1.2", and "C#" as "C++". | Pass a tokeniser of your own that keeps those characters. |
| A leading minus on a number excludes it, so `sensor -40` hides "Sensor -40 C". | Type `sensor "-40"`, or use `Query.words`, which reads no signs. Telling -40 from 40 takes a tokeniser of your own. |
| Suggestions are folded spellings, so "Straße" is suggested as "strasse". | Keep a Map from each token to a spelling that you want to show. |
| The dotless ı is a letter of its own, since a text doesn't say which language it's in. So `IŞIK` doesn't find "Işık". | For Turkish, have your tokeniser replace each I with ı before it calls `simple_tokens`. |
| Full-width and keycap forms don't match plain ones, so `m8` doesn't find "Ｍ８", nor `1` "1️⃣". Nor do half-width kana. | Have your tokeniser apply `unicode.nfkc` and remove U+FE0F and U+20E3 first. That also turns ½ and ² into plain digits. |
| A half-typed Korean syllable isn't the start of the whole one, so 하 and 한구 don't find "한국". | Search and suggest only with the syllables that the keyboard has finished composing. |

## Scores
Each required or optional word, phrase or prefix adds this for each field that has it, with k1 = 1.2
and b = 0.75:

    weight × idf × count × (k1 + 1) / (count + k1 × (1 - b + b × length / average length))

A word's idf is ln(1 + (N - n + 0.5) / (n + 0.5)), where n of the N records have it in any field. A
phrase's is the sum of its words'. A field's average length is over all N records.

For a prefix, all the tokens that begin with its last one are one word, so n counts the records that
have any of them. Its count is the number of places where it matches.

## Speed
bench/mail.stet puts 200,000 messages of about 135 words, and then runs 20,000 searches while it
replaces a fifth of them and deletes two thirds. On four cores that takes 3.5 to 4 s, and on one
about a fifth longer. The index peaks at about 250 MB, which is 9 bytes for each token.

| In that run | Time for each |
|-|-:|
| A put | 6 µs |
| A replacement | 10 µs |
| A deletion, with its share of compaction | 3.5 µs |
| A search of one to six words | 65 µs |
| A search with a phrase, or with required and excluded words | 80 µs |
| A search of a passage of 40 words | 0.5 ms |

These times are from test/scale.stet, with a million records of about 100 tokens each. That index
took about 7 s to build, with the making of its text, and 0.5 s to compact.

| Query | Top 10 | Every match |
|-|-:|-:|
| A word that 2% of the records have | 0.1 ms | 1.4 ms |
| A word that 92% have | 0.4 ms | 90 ms |
| Three words, from common to rare | 0.2 ms | 60 ms |
| A phrase of the two commonest words | 1 ms | 40 ms |
| 30 words | 2 ms | 130 ms |
| 1,000 words | 40 ms | 0.9 s |

- A run of puts, a compaction and a long search use up to four cores. The answers don't depend on
  how many there are.
- A run of puts adds its postings in batches. Searches find the waiting records by reading their
  text, which is at most 65,536 tokens. To spare them that after a bulk load, call `compact()`.
- A phrase is matched in the text of each record that has all of its words, so it's slower in records
  as long as books. However long the phrase is, that text is read only a few times.
- Each word and phrase of a query is a search of its own, so a thousand phrases can read a record a
  thousand times. If strangers type the queries, limit their size.
- A search skips far less if its largest weight × idf is outside about 1e-30 to 1e30, or if its words
  and phrases times the fields come to over a million.
- Each different token takes 4 bytes for every field, which adds up if there are hundreds of fields.
- The estimate that decides on compaction is rough. When the same words keep moving between many
  fields, an index can reach several times the memory that it needs before it compacts. With 500 words
  that moved through 200 fields, it reached 10 times. Calling `compact()` frees that.

bench/odd.stet times other shapes of collection. Build either benchmark as you would the demo.

### What prefixes cost
Puts and the index's memory cost nothing more, since nothing is stored for prefixes. The search does
the work, and it's the same straight after a put or a deletion. test/typing.stet times the top 10 on
the mailbox above, which has 300,000 different words. These are from a machine on which bench/mail.stet
took 6 s, and where a search now and then took twice as long as the slowest here.

| Text that's being typed | Usually | Slowest of 50 |
|-|-:|-:|
| One letter | 18 ms | 32 ms |
| Two or three letters | 4 ms | 30 ms |
| The start of a rare word | 2.5 ms | 4 ms |
| One letter after other words, or in a phrase | 20 ms | 45 ms |

- Each different prefix reads all of the index's different tokens, which takes 1 to 2 ms for 300,000,
  and makes a pass over the records for each field that has one of its words. A rare prefix took 15 ms
  with a million records, or with two million long tokens.
- It then reads every posting of the tokens that it matches, at about 8 ns each, however few results
  are wanted. One that matched every token of test/scale.stet's million records took 0.8 s.
- Until it returns, a search holds up to about 4 bytes for each record that has each prefix in each
  field, and 12 for every record while it merges one.
- So a query of 1,000 different prefixes takes 2.5 s on the mailbox. If strangers type the queries,
  limit their size.
- A phrase that has its first word more than eight times is slower to match, prefix or not. Ten of the
  mailbox's commonest word and then one letter took up to 150 ms.

### What suggestions cost
Nothing is stored for these either. test/suggesting.stet times the top 10 on the same mailbox, straight
after a run of puts, on a machine on which bench/mail.stet took 5 s.

| Text | Usually | Slowest of 50 |
|-|-:|-:|
| One letter | 4 ms | 5 to 15 ms |
| Three letters | 2 ms | 4 ms |
| One letter, once the oldest 45% of the messages are deleted | 4 ms | 6 ms |
| The start of 200,000 numbers that all tie, one added to each message | 23 ms | 30 ms |

- Each call reads all of the index's different tokens twice, and the text of the records that are
  waiting for their postings.
- Each word that's returned, or that's in as many records as the last of those, takes about 0.1 µs
  more, and some more for each deleted record that had it and isn't yet compacted away.
- The first record to have each word that's returned is read whole. The top 10 from one record of a
  million different words took 75 ms, and all of them 0.3 s.

## How a search works
It goes through the records in order, in engine/wand.stet. The lists' ceilings give WAND's pivot, and
the blocks' bounds say whether the stretch of records from there could beat the worst result so far.
A stretch that could is scored together, a list at a time and not a record at a time, and a record is
dropped once its bounds fall short. That uses 32-bit estimates with a margin for their rounding. Only
the records that remain get true scores.

A prefix's tokens first have their lists merged into one for each field, in engine/completions.stet,
and the search then treats that as a word's.

Suggestions, in engine/suggestions.stet, start from each word's count of records, which BM25 keeps
anyway. Postings and texts are read only to put the best few, and those that tie with them, in order.

Claims are beside the code that they're about, and the longer arguments are in engine/proofs/.

## What's proved
**A search returns what scoring every record would.** Given the query's tokens, its hits are the
`limit` best matches, or all of them if there are fewer, with the same scores and the earlier record
first among ties. engine/meaning.stet says what those scores are, from nothing but the weights and
the tokens of the records that are in the index now. The proof is about the code that runs, with its
rounded floats, so it includes these:
- A list gives back the postings that were packed into it, and seeking stops at the right one.
- No posting scores more than its block's bound or its list's ceiling, whatever the weights and the
  collection's statistics have become since it was added.
- The 32-bit estimates, with their margins and cutoffs, never drop a record that belongs in the top.
- A phrase matches just where its tokens are consecutive within one field, both in records that have
  their postings and in those that are waiting for them.
- A prefix matches every token that begins with its last one, and no other, whether it's required,
  optional or excluded.

**A prefix of one token is one word.** Searched for by itself, it finds the same records with the same
scores as a word would, if every token that begins with it were that word. proved.stet draws that
conclusion.

**Suggestions are what reading every record would give.** Each begins with the text's last token and
comes once, and its number is exactly how many of the present records have it. They're in the order
given above, and a word is left out only if the list is full of words that come before it. A text with
no tokens suggests nothing, and the call fails just when the tokeniser does. proved.stet concludes that
a shorter list is always the start of a longer one.

**What was deleted or replaced affects no answer.** Two indexes with the same weights and the same
records in the same order give the same answers, whatever else either has been through. So compaction
changes no answer, and words that only deleted or replaced records had change nothing for a prefix.
The same goes for suggestions and their order. proved.stet draws those conclusions too.

**Each change does just what it says.**
- `new` accepts just the weights that are finite and not negative.
- `put` accepts just the records that have the right number of fields, can be tokenised and fit. The
  index then has those tokens under that id, as its latest record. A `put` that fails changes nothing.
- `remove` deletes its record, and says whether it was there.
- `put`, `remove` and `compact` keep every other record, with its tokens and its place in the order.

**Deleted and replaced text doesn't pile up.** An index never stores more than twice as many tokens as
its present records have, with each record counting as one more. After `compact` it stores just theirs.

### Where the proofs stop
- They're about calls that return. That no call panics or runs forever is only tested. List accesses
  and arithmetic that aren't proved safe are checked at run time, and so is a scorer's range.
- They start from tokens. Parsing a query, finished or not, and turning its parts into a list of
  phrases and prefixes without repeats, are only tested, and so is `simple_tokens`.
- The proofs and the search share the code for BM25 and idf, in engine/bm25.stet. Which counts, lengths
  and statistics go into it is proved. That it computes the formulas under Scores is only tested.
- That an index's memory doesn't keep growing is only tested (tests/memory.tests). The proof counts the
  tokens of stored records. It doesn't count bytes, or show that a word which no record has any more is
  ever freed. Words that keep moving between many fields can waste more than usual (see Speed).
- They're checked for Int and Text ids with `simple_tokens`, and for Int ids with a tokeniser that can
  fail. The claims of `compact` and `suggest`, and proved.stet's conclusions, are checked for Int ids
  only.
- A program whose own claims rest on them proves them again, for its own ids and tokeniser. That proof
  is stricter than this project's, so after changing a claim or a proof, run slow/relying_on_claims.sh,
  which releases such a program.
- They assume the standard library's claims, and that work which is shared among cores has the result
  that a plain loop would.

## What's only tested
Besides what's named just above:
- That a search does skip records, that bounds are tight, and that it's fast. A search that skipped
  nothing would meet every claim. test/long_queries.stet times long phrases, and queries of many parts,
  test/typing.stet times prefixes, and test/suggesting.stet times suggestions.
- That a phrase means the same in any quotes, and that the four invisible characters change no token.
  Both are tried on drawn texts, and on very long ones in test/long_texts.stet.
- That text which is being typed matches all that it would if it were finished, and that with
  `simple_tokens` a search for a suggested word matches as many records as its number says. Both are
  tried on drawn texts.
- That a program which imports the package can be released. test/importers.sh releases four, which
  between them make every call.
- The whole library at once, from a text to its hits or suggestions. It's compared to the last bit with
  a plain model (tests/model.tests), through ties, phrases, prefixes, extreme weights, shifting
  statistics, records whose postings are waiting and searches that are split among cores.
