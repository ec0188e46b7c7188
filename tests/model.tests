// A plain search, which keeps no index and scores every record from its words. It calls nothing of
// the package's.

import ranked_search { Part, Query }

data Row { id: Int, fields: List<List<Text>> }

// If it's a prefix, its last word only has to begin the word in that place.
data Phrase { words: List<Text>, is_prefix: Bool = false }

// The rows are in the order that they were put.
pub type Model { weights: List<F64>, rows: List<Row> = [] }

pub fn Model.new(weights: [F64]) -> Model { Model { weights } }

pub fn split_at_spaces(text: Str) -> List<Text> { text.words().map(word => "{word}") }

pub fn Model.count(self) -> Size { @rows.size }

pub fn Model.put(edit self, id: Int, fields: [Text]) {
  _ = @remove(id)
  @rows.push(Row { id, fields: fields.map(text => split_at_spaces(text)) })
}

pub fn Model.remove(edit self, id: Int) -> Bool {
  at = @rows.find_where(row => row.id == id) else return false
  @rows.remove(at)
  true
}

// Returns the id and score of every record that matches, best first. The arithmetic is in the same
// order as the package's, so that scores can be compared to the last bit.
pub fn Model.search(self, query: Query) -> List<(Int, F64)> {
  required = phrases_of(query.required)
  excluded = phrases_of(query.excluded)
  scored = phrases_of(query.required + query.optional)
  rarities =
    scored.map(phrase => List.filled_by(phrase.words.size, at => @rarity(phrase, at)).sum())
  averages = List.filled_by(@weights.size, field => @average_length(field))
  var hits = List<(Int, F64)>()
  for row in @rows {
    if not scored.any(phrase => row.has(phrase)) { continue }
    if not required.all(phrase => row.has(phrase)) { continue }
    if excluded.any(phrase => row.has(phrase)) { continue }
    var score = 0.0
    for at, phrase in scored {
      for field, words in row.fields {
        count = occurrences(phrase, words)
        if count == 0 { continue }
        damping = 1.2 * 0.25 + 1.2 * 0.75 / averages[field] * F64(words.size)
        score += @weights[field] * rarities[at] * 2.2 / (1.0 + damping / F64(count))
      }
    }

    hits.push((row.id, score))
  }

  hits.sorted_by(((_, score)) => -score)
}

// Returns every word that begins with the text's last, with its number of records, best first.
pub fn Model.suggest(self, text: Str) -> List<(Text, Int)> {
  start = split_at_spaces(text).last() else return []
  var counts = Map<Text, Int>()  // In the order that the words are met.
  for row in @rows {
    for word in Set.of(
      row.fields.flat_map(words => words.filter(each => each.starts_with(start)))
    ) {
      counts.increment(word)
    }
  }

  counts.map((word, count) => (word, count)).sorted_by(((_, count)) => -count)
}

fn Model.average_length(self, field: Int) -> F64 {
  F64(@rows.sum(row => Int(row.fields[field].size))) / F64(@rows.size)
}

fn Model.rarity(self, phrase: Phrase, at: Int) -> F64 {
  matching =
    @rows.count(row => row.fields.any(words => words.any(word => phrase.accepts(at, word))))
  (1.0 + (F64(@rows.size - matching) + 0.5) / (F64(matching) + 0.5)).ln()
}

fn Row.has(self, phrase: Phrase) -> Bool { @fields.any(words => occurrences(phrase, words) > 0) }

fn Phrase.accepts(self, at: Int, word: Text) -> Bool {
  if @is_prefix and at == @words.size - 1 {
    word.starts_with(@words[at])
  } else {
    word == @words[at]
  }
}

fn occurrences(phrase: Phrase, words: [Text]) -> Int {
  var count = 0
  for start in 0..words.size - phrase.words.size + 1 {
    var matched = 0
    while matched < phrase.words.size and phrase.accepts(matched, words[start + matched]) {
      matched += 1
    }

    count += Int(matched == phrase.words.size)
  }

  count
}

fn phrases_of(parts: [Part]) -> List<Phrase> {
  var phrases = List<Phrase>()
  for part in parts {
    match part {
      :words(text) => for word in split_at_spaces(text) {
        phrases.push_unique(Phrase { words: [word] })
      }
      :phrase(text) | :prefix(text) => if not text.is_blank() {
        phrases.push_unique(Phrase { words: split_at_spaces(text), is_prefix: part is :prefix(_) })
      }
    }
  }

  phrases
}
