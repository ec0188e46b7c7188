// What the tests of the package's behavior share. Records are numbered from 1, in the order that
// they're put, and the tokeniser is `simple_tokens`.

import ranked_search { Hit, Index, Query, Suggestion, simple_tokens }

// Each record has one field.
pub fn index_of(records: [Str], weight: F64 = 1.0) -> Index<Int> {
  var index = Index<Int>.new([weight])
  for at, record in records { index.put(at + 1, [record], simple_tokens) }
  index
}

// Each record has two fields, with these weights.
pub fn index_of_pairs(weights: [F64], records: [(Str, Str)]) -> Index<Int> {
  var index = Index<Int>.new(weights)
  for at, (first, second) in records { index.put(at + 1, [first, second], simple_tokens) }
  index
}

// Parts whose names and descriptions have words that begin alike.
pub fn catalogue() -> Index<Int> {
  index_of_pairs(
    [3.0, 1.0],
    [
      ("Hex bolt M8x1.25", "Zinc plated steel"),
      ("Hexagon nut M8", "Fits hex bolts and hexagonal studs"),
      ("Carriage bolt M80", "Zinc plate washer included"),
      ("Café hook", "Brass, with a bolt"),
    ],
  )
}

// The mail of README.md's example.
pub fn readme_mail() -> Index<Int> {
  var mail = index_of_pairs(
    [3.0, 1.0],
    [
      ("Annual report", "The budget is attached."),
      ("Lunch?", "After the annual report is out."),
      ("Annual report", "A draft, so far."),
      ("Annual report", "Sent by mistake."),
    ],
  )

  mail.remove(4)
  mail
}

// Each hit's id, and its score to four places.
pub fn shown(hits: [Hit<Int>]) -> List<Text> { hits.map(hit => "{hit.id} {hit.score.to_fixed(4)}") }

pub fn hits_for(index: Index<Int>, typed: Str, limit: Size = 10) -> List<Hit<Int>> {
  index.search(Query.parse(typed), limit, simple_tokens)
}

pub fn found(index: Index<Int>, typed: Str) -> List<Text> { shown(hits_for(index, typed)) }

// The same, for text that's still being typed.
pub fn found_so_far(index: Index<Int>, typed: Str) -> List<Text> {
  shown(index.search(Query.parse_unfinished(typed), 10, simple_tokens))
}

pub fn ids_found(index: Index<Int>, typed: Str) -> List<Int> { ids_for(index, Query.parse(typed)) }

pub fn ids_for(index: Index<Int>, query: Query, limit: Size = 10) -> List<Int> {
  index.search(query, limit, simple_tokens).map(hit => hit.id)
}

// Each suggestion's word and count.
pub fn listed(suggestions: [Suggestion]) -> Text {
  suggestions.map(each => "{each.word} {each.count}").join(", ")
}

pub fn suggested(index: Index<Int>, text: Str, limit: Size = 10) -> Text {
  listed(index.suggest(text, limit, simple_tokens))
}

pub data Unreadable {}

// A tokeniser that can fail.
pub fn refuse_questions(text: Str) -> List<Text> fails Unreadable {
  if text.has('?') { fail Unreadable {} }
  simple_tokens(text)
}

// A tokeniser that can return an empty token.
pub fn split_at_commas(text: Str) -> List<Text> { text.split(',').map(tag => "{tag.trim()}") }
