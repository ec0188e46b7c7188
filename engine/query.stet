// What a search asks for, as text and then as tokens.

// Each token of `words` is looked for by itself. Those of a `phrase` have to be consecutive, and in
// one field. A part that has no tokens is ignored.
pub type Part = words(Text) | phrase(Text)

// A record is found if it has all that's required, nothing that's excluded, and at least one word
// or phrase that's required or optional. Each of those that it has adds to its score, once.
pub data Query { required: List<Part> = [], optional: List<Part> = [], excluded: List<Part> = [] }

// Finds records that have any of these words.
pub fn Query.words(text: Str) -> Query { Query { optional: [:words(text)] } }

// Finds records that have this phrase.
pub fn Query.phrase(text: Str) -> Query { Query { optional: [:phrase(text)] } }

// A query as phrases of one or more tokens, with no repeats. `scored` has the required ones and
// then the optional ones, which is the order that their scores are added in.
pub data Clauses {
  scored: List<List<Text>>,
  required: List<List<Text>>,
  excluded: List<List<Text>>,
}

pub fn clauses_of<E>(query: Query, tokenize: fn(Str) -> List<Text> fails E) -> Clauses fails E {
  required = phrases_of(query.required, tokenize)
  Clauses {
    scored: required.union(phrases_of(query.optional, tokenize)).keys(),
    required: required.keys(),
    excluded: phrases_of(query.excluded, tokenize).keys(),
  }
}

fn phrases_of<E>(parts: [Part], tokenize: fn(Str) -> List<Text> fails E) -> Set<List<Text>> {
  var phrases = Set<List<Text>>()
  for part in parts {
    match part {
      :words(text) => for token in tokenize(text) { phrases.add([token]) }
      :phrase(text) => {
        tokens = tokenize(text)
        if not tokens.is_empty() { phrases.add(tokens) }
      }
    }
  }

  phrases
}
