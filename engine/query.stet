// What a search asks for, as text and then as tokens.

// Each token of `words` is looked for by itself.
pub type Part = words(Text)

// A record is found if it has any optional part.
pub data Query { optional: List<Part> = [] }

// Finds records that have any of these words.
pub fn Query.words(text: Str) -> Query { Query { optional: [:words(text)] } }

// A query's tokens, with no repeats, in the order that their scores are added.
pub data Clauses { scored: List<Text> }

pub fn clauses_of<E>(query: Query, tokenize: fn(Str) -> List<Text> fails E) -> Clauses fails E {
  var scored = Set<Text>()
  for part in query.optional {
    match part {
      :words(text) => scored.extend(tokenize(text))
    }
  }

  Clauses { scored: scored.keys() }
}
