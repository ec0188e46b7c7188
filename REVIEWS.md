# Reviews

## 2027-01-07, at dcc0d98, with stet 20270105-b000e3838

### Bug
**A program that imports the package and searches can't be released.**
- Input: make a project with `stet new DIR tool`, and add the package with `stet add`, as README.md
  says. Replace the starter's code and tests with README.md's first example, and run `stet check --fix`
  and `stet release`.
- Right answer: a release that prints "1 0.74" and "2 0.24". SPEC.md asks for "a package that other
  programs import", and this is its own example, with Int ids, `simple_tokens` and no claims of its own.
- What happened: `stet run` prints those lines, but after two minutes the release ends with "The release
  wasn't built" and "FAILED: 3 claims aren't proved". They're at engine/best.stet:78, engine/peaks.stet:48
  and engine/vocabulary.stet:158. `stet prove` there fails on the same three.
- A program that only puts and suggests fails too, at engine/best.stet:246,
  engine/proofs/suggestions.stet:79 and engine/vocabulary.stet:158. One that only puts is released.
- It doesn't show in this project, where `stet prove --fresh` and `stet release demo/main.stet` pass.
  The importer's `stet prove deps` passes too, and its release still fails afterwards.

### For the owner to decide
None of these breaks a written rule, but each could hurt a user.
- **`simple_tokens` drops fractions, superscripts and subscripts.** "1½" and "1¼" are both the token
  "1", so `+1½` finds a 1¼ inch pipe, and `pipe -1¼` hides the 1½ inch one. "CO₂" is "co", and "¾" is
  nothing. A parts catalogue is one of the spec's two uses.
- **Suggestions show folded spellings that nobody wrote.** "Straße" is suggested as "strasse", and
  "οδός" as "οδόσ", which is a misspelling.
- **Some words can't be found as people type them.** `istanbul` doesn't find "İstanbul", nor `IŞIK`
  "Işık". As README.md warns, `北京` doesn't find "我住在北京".
- **A quoted phrase straight after punctuation becomes separate words.** `("hex zinc")` and
  `"hex zinc","bolt hex"` find records that have neither phrase. NOTES.md gives this rule.
- **Queries have no size limit,** as README.md warns. On the mailbox, 1,000 prefixes (7 KB) took 3.4 s,
  and 10,000 (88 KB) took 31 s.

### What was tried, with no wrong answer or panic
All of it was from a separate project that imports the package.
- About 300,000 searches of 700 drawn indexes, and suggestions from each, against tests/model.tests to
  the last bit. They had up to 20 fields, extreme weights, many ties, shifting statistics, deletions,
  replacements and compaction, with limits from 0 to 2^56.
- An index of exactly 2^31 - 1 tokens: one more is refused, and it still replaces, searches and
  compacts. Also 18 million records with as many different words, most of them then deleted.
- Queries of 100,000 words or exclusions (about 1 s at most) or phrases (7 s), a token of 10 MB,
  800,000 accents on one letter, and words that keep moving through 200 fields, whose memory levels off.
- Stray signs, quotes and stars, text in a dozen scripts, no fields, empty tokens, records and tuples as
  ids, closures as tokenisers, a copied index, searches from several cores at once, and README.md's
  examples.

### What's called proved
README.md said that "an index doesn't keep growing" is proved, but the claim counts only the stored
texts. In a scratch copy whose compaction never freed a word, all 603 claims were still proved, and
only tests failed. README.md now says which part is proved.

## 2027-01-07, a second review, at df6eedc, with the same stet

### No new bug, but the one above is still there
**A program that imports the package and searches still can't be released,** on the same three claims.
- It also fails when the package comes from `stet publish`. That command passes here, but warns that
  importers "will have to prove the claims that they rely on", and gives 15 reasons, with their lines.
  So the project can show that much by itself. `stet release` of the package passes with no such warning.
- Importers that don't search or suggest were released. They put, removed and compacted with Text and
  record ids, and put with tokenisers that drop stop words, count their calls or log.

### For the owner to decide
These are besides the five above. None breaks a written rule, but each could hurt a user.
- **Search as you type can find nothing where the finished search finds records.** With "zinc bolt" and
  "brass bolt", `Query.parse` finds both for `zinc,brass`, and `Query.parse_unfinished` finds neither,
  since a last word's tokens become a phrase.
- **`simple_tokens` confuses sizes.** With "Pipe 1/2 inch" and "Pipe 1.2 m", `+1/2` finds both, and
  `pipe -1.2` hides both. `plate 1.5` gives "Plate 1.5 mm" and "Plate 5.1 mm" the same score. Likewise
  `guide -C#` hides "C++ guide" too.
- **A negative number is an exclusion.** `sensor -40` hides "Sensor -40 C", and finds "Sensor 20 C".
- **Korean results and suggestions come and go as a word is typed.** A keyboard gives ㅎ, 하, 한, 한ㄱ, 한구
  and 한국 in turn, and only 한 and 한국 find "한국 여행".
- **Some other forms of letters and digits don't match the plain ones.** `m8` doesn't find the full-width
  "Ｍ８", `ボルト` the half-width "ﾎﾞﾙﾄ", or `1` "1️⃣ Install". The numeral "Ⅳ" is no token at all, so
  `henry -Ⅳ` still finds "Henry Ⅳ".

### What was tried, with no wrong answer or panic
- A model in Python, written from README.md and NOTES.md, that shares no code with the library. It has
  its own tokeniser, query parser and BM25. It agreed, with scores to 1e-9, on 6,266 searches and
  suggestions typed a key at a time, with signs, quotes, stars and odd spaces. The records were 12,000
  and more paragraphs of real source code, with replacements and deletions between the queries.
- The same calls through an importer that was built for JavaScript and for Wasm. Both gave the native
  answers to the last bit.
- `simple_tokens` on every assigned character of Unicode 14 outside private use, alone and inside a
  word, against Python's tables, composed and decomposed. Every token reads back as itself, so a
  suggestion can be searched for.
- Four cores putting, removing and searching in one locked index, and a search that was stopped by a
  CPU limit.
- The process's real memory over 8 million puts and nearly as many deletions, with 50,000 messages
  present. It stayed between 250 and 335 MB once full, while the words grew longer.
- Times, with limits from 1 to 10 million, for 200,000 identical bodies, scores that rise with each
  record, a list of 50,000 part numbers, and 300 mostly empty fields. The slowest search took 1.1 s.
  Ids that are multiples of large powers of two, and one draft saved 200,000 times, were quick too.
