# Notes

## Open questions about the spec
None.

## Rules that must always hold
1. A search gives me the same top results as scoring every record would, with the same scores and
   the same order among ties. That holds with prefixes anywhere in my query, and however much the
   collection has changed since I added a record.
2. Once I've deleted or replaced a record, searches and suggestions answer as though it had never been
   added. So words that only such records had change nothing in a prefix's answer, and no suggestion
   keeps a number or a place that such a record gave it.
3. A phrase matches only consecutive tokens within one field.
4. A call that's refused leaves my index as it was.
5. An index whose records keep changing doesn't keep growing, however long their words are.
6. A phrase typed in any of `“ ” „ « »`, with no other quote inside it, means just what it does in
   straight quotes.
7. With `simple_tokens`, adding a soft hyphen, a zero-width joiner, a word joiner or U+FEFF anywhere in
   my records changes no result and no score.
8. A search for a prefix of one token gives exactly the results and scores that a word would, if every
   token in my records that begins with it were that word. None of those tokens is left out.
9. The number beside a suggestion is exactly how many of my records have that word. With
   `simple_tokens`, a search for the word matches just that many.
10. A shorter list of suggestions is always the start of a longer one.
11. Text that's still being typed matches every record that the same text matches when finished.
12. A program that imports the package can be released, whichever calls it makes.

## Other rules
- Searching and suggesting call the tokeniser even with a limit of 0 or no records, so its failure
  passes through then too.
- A word, phrase or prefix that a query has twice counts once, even if it's both required and optional.
  A prefix and a word or phrase with the same tokens are different, and both score.
- A query part with no tokens is ignored, even a required one. A query with nothing required or
  optional finds nothing.
- Each token of an excluded `:words` part rules a record out by itself.
- A phrase's occurrences may overlap, so "no no" occurs twice in "no no no".
- Positions count the tokens that the tokeniser returns, so a phrase can span a stop word that it drops.
- `Query.parse` splits unquoted text at spaces before the tokeniser sees it. A sign counts only at the
  start of the text or after a space, so `"Star Wars"-themed` excludes nothing, and the sign in
  `(-"hex zinc")` is text, as its quotes then are. A phrase that isn't closed runs to the end. A signed
  word with several tokens, such as `-e-mail`, is a phrase.
- The brackets, commas and semicolons before an opening quote are dropped. What follows a closing quote
  is a new word. So the tokeniser gets the `)` of `("hex zinc")`, which `simple_tokens` drops.
- To `Query.parse` an invisible character is text. So a sign or an opening quote straight after one is
  inside a word, and is text too. So is a star straight before one. A tokeniser of your own gets them all.
- Only the last star of `hex**` makes the prefix, and the tokeniser gets the other. Spaces may follow a
  phrase's star, and the tokeniser doesn't get them. A star after a closing quote is a word of its own.
- A prefix's last token is the last that the tokeniser returns, so with `simple_tokens` `hex-*` and
  `"hex *"` mean `hex*`. If a tokeniser returns an empty last token, every token begins with that, for
  suggestions too.
- In text that's still being typed, a word that follows a closing quote with no space between is the
  last word. An unclosed phrase that ends in a space is read in the ordinary way. A quote that's
  only text, as in `3/4"`, doesn't stop the last word's tokens from being optional words (rule 11).
- A numeral is a character of Unicode's class No or Nl. `simple_tokens` folds its case, doesn't turn it
  into plain digits, and drops a mark after it, as after punctuation.
- `simple_tokens` drops every dot that's directly above an i, even if the i also has a mark below it or
  comes from the ligature ﬁ. A dot above another accent, or on another letter, stays.
- A field of weight 0 matches, and adds nothing, so a record can be found with a score of 0. The field
  still counts toward a word's idf, and can meet a required or excluded part.
- Weights near the largest float can make scores infinite, and those tie.
