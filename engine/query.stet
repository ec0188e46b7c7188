// What a search asks for, as text and then as tokens.

// Each token of `words` is looked for by itself. Those of a `phrase` have to be consecutive, and in
// one field. A part that has no tokens is ignored.
pub type Part = words(Text) | phrase(Text)

// A record is found if it has any optional part.
pub data Query { optional: List<Part> = [] }

// Finds records that have any of these words.
pub fn Query.words(text: Str) -> Query { Query { optional: [:words(text)] } }

// Finds records that have this phrase.
pub fn Query.phrase(text: Str) -> Query { Query { optional: [:phrase(text)] } }

// A query as phrases of one or more tokens, with no repeats, in the order that their scores are
// added.
pub data Clauses { scored: List<List<Text>> }

pub fn clauses_of<E>(query: Query, tokenize: fn(Str) -> List<Text> fails E) -> Clauses fails E {
  Clauses { scored: phrases_of(query.optional, tokenize).keys() }
}

fn phrases_of<E>(parts: [Part], tokenize: fn(Str) -> List<Text> fails E) -> Set<List<Text>> {
  var phrases = Set<List<Text>>()
  for part in parts {
    match part {
      :words(text) => for token in tokenize(text) { phrases.add([token]) }
      :phrase(text) => {
        tokens = tokenize(text)
        if not tokens.is_empty() { phrases.add(tokens) }
      }
    }
  }

  phrases
}
