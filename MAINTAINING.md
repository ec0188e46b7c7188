# Maintaining ranked_search
README.md says what the package does and what's proved. NOTES.md has the rules that it has to keep.

## Words
| Word | Meaning |
|-|-|
| Term | The number that the vocabulary gives a token. |
| Posting | A record, and how often it has a term in one field. |
| Holders | The records that have a term in any field, or how many they are. |
| Recent record | One that was just put, and waits for a batch to give it postings. The others are posted. |
| Phrase | Some terms in a row, and for a prefix, the endings that its last token stands for. |
| Sighting | A posting that a search has found. A hit is a result that a user gets. |

## How it works
ranked_search.stet is all that users see, and the rest is in engine/.

**A put** stores the record's terms in texts.stet at once. corpus.stet adds postings in batches, and
after a removal it corrects the statistics but leaves the postings until the next compaction.

**A search** starts in search.stet, which looks up each clause's phrase and makes a matcher for each
field. A prefix's tokens first have their lists merged, in completions.stet, so nothing is stored for
prefixes. recent.stet scores the recent records by reading their texts.

wand.stet goes through the posted records in order. The lists' ceilings give WAND's pivot, and the
blocks' bounds say whether the stretch of records from there could beat the worst result so far. A
stretch that could is scored together, a list at a time, and a record is dropped once its bounds fall
short. That uses 32-bit estimates with a margin for their rounding, and only the records that remain
get true scores. Phrases are confirmed in the texts, so postings have no positions.

**Suggestions,** in suggestions.stet, start from each term's holders, which BM25 counts anyway. Postings
and texts are read only to put the best few, and those that tie with them, in order.

## Changing a proof
Claims are beside the code that they're about, and the longer arguments are in engine/proofs/.
engine/meaning.stet says what the right answers are, from only the weights and the records' tokens, and
proved.stet draws the conclusions that README.md gives. Keep each spec function, and tests/model.tests,
apart from the code that it checks, however alike they look.

The gate is `stet prove --thorough`, and then `stet test --thorough --scripts`. An importer's proof is
stricter than that, for the reasons in engine/importers.stet, which also says why some functions have
to be `internal`. So run slow/relying_on_claims.sh after changing or pruning a claim or a proof.
`stet prove --prune` can't tell which steps an importer needs, but it keeps any that has a comment.

## Tests and benchmarks
| Where | What it checks |
|-|-|
| engine/*.tests | Each checks the module of the same name. |
| tests/ | These check the package as users see it. They share helpers.tests and the plain model. |
| test/ | These scripts run large inputs, time them, and release importers, one of which is README.md's example. |
| bench/ | mail.stet times a mailbox in daily use, and odd.stet other shapes of collection. |

Build a benchmark with `stet build bench/mail.stet -o tmp/mail`. Two builds that print the same checksum
gave the same answers. README.md's times are from that one, test/typing.stet and test/suggesting.stet.
