// Runs the same changes and searches on an index and on the plain model.

import random { Rng }
import ranked_search { Index, Part, Query }
import ./model { Model, split_at_spaces }

type Pair { index: Index<Int>, model: Model }

fn Pair.new(weights: [F64]) -> Pair {
  Pair { index: Index.new(weights), model: Model.new(weights) }
}

fn Pair.put(edit self, id: Int, fields: [Text]) {
  @index.put(id, fields.map(text => text[..]), split_at_spaces)
  @model.put(id, fields)
}

fn Pair.remove(edit self, id: Int) { expect @index.remove(id) == @model.remove(id) }

fn Pair.compare(self, query: Query) {
  expect @index.count() == @model.count()
  all = @model.search(query)
  for limit in [0, 1, 2, 5, 20, all.size + 1] {
    hits = @index.search(query, limit, split_at_spaces)
    expect hits.map(hit => (hit.id, hit.score)) == all.first_items(limit)
  }
}

fn Pair.compare_suggestions(self, text: Str) {
  all = @model.suggest(text)
  for limit in [0, 1, 2, 5, 20, all.size / 2, all.size + 1] {
    suggestions = @index.suggest(text, limit, split_at_spaces)
    expect suggestions.map(each => (each.word, Int(each.count))) == all.first_items(limit)
  }
}

// Compares the query, and then one in which about half of its parts have become prefixes.
fn Pair.compare_with_prefixes(self, query: Query, seed: Int) {
  @compare(query)
  var rng = random.new(seed)
  @compare(Query {
    required: some_as_prefixes(edit rng, query.required),
    optional: some_as_prefixes(edit rng, query.optional),
    excluded: some_as_prefixes(edit rng, query.excluded),
  })
}

// A prefix may lose its last character, and so be no more than the "w" that all words start with.
fn some_as_prefixes(edit rng: Rng, parts: [Part]) -> List<Part> {
  parts.map(part => match part {
    :words(text) | :phrase(text) if rng.chance(0.5) => Part.prefix(text[..text.size - rng.below(2)])
    else => part
  })
}

// With so few words and ids, records often tie and steps often name the same record. One word
// begins with another, for prefixes.
type Word = a | b | ab
type Id = u8 where it < 6
type Wanted { required: Piece?, optional: List<Piece>, excluded: Piece? }
type Piece { words: List<Word>, kind: Kind }
type Kind = words | phrase | prefix
type Step = put(Id, List<Word>, List<Word>) | remove(Id) | compact | search(Wanted)

table Weight | value: F64 {
  zero       | 0.0
  tiny       | 5e-324
  faint      | 1e-30  // Estimates stop pruning at about these two.
  strong     | 1e30
  tenth      | 0.1
  one        | 1.0
  three      | 3.0
  huge       | 1.7e308
}

fn text_of(words: [Word]) -> Text { words.map(word => "{word.name}").join(" ") }

fn Piece.part(self) -> Part {
  match @kind {
    :words => :words(text_of(@words))
    :phrase => :phrase(text_of(@words))
    :prefix => :prefix(text_of(@words))
  }
}

fn Wanted.query(self) -> Query {
  Query {
    required: if @required is some(piece) { [piece.part()] } else { [] },
    optional: @optional.map(piece => piece.part()),
    excluded: if @excluded is some(piece) { [piece.part()] } else { [] },
  }
}

test "any few steps give the model's answers" (first: Weight, second: Weight, steps: List<Step>) {
  var pair = Pair.new([first.value, second.value])
  for step in steps {
    match step {
      :put(id, title, body) => pair.put(id, [text_of(title), text_of(body)])
      :remove(id) => pair.remove(id)
      :compact => pair.index.compact()
      :search(wanted) => pair.compare(wanted.query())
    }

    pair.compare(Query.words("a b ab"))
    pair.compare(Query { optional: [:phrase("a b"), :phrase("a a")] })
    pair.compare(Query { optional: [:prefix("a"), :prefix("a a")] })
    pair.compare_suggestions("a")
  }
}

// For some of these weights, the two light fields change the last record's score only if they're
// added to each other first. They are in its score, but not in the sum of its ceilings.
test "a record that wins only by rounding isn't skipped" {
  light = F64(each(1..40)) * 1e-17
  var pair = Pair.new([light, light, 1.0])
  pair.put(0, ["b", "b", "a"])
  pair.put(1, ["b", "b", "a"])
  pair.put(2, ["a", "a", "a"])
  pair.compare(Query.words("a"))
}

// Low numbers are common and high ones are rare.
fn random_text(edit rng: Rng, length: Int, vocabulary: Int) -> Text {
  List.filled_by(length, _ => "w{rng.below(1 + rng.below(vocabulary))}").join(" ")
}

fn random_parts(edit rng: Rng, count: Int, vocabulary: Int) -> List<Part> {
  List.filled_by(count, _ => if rng.chance(0.3) {
    Part.phrase(random_text(edit rng, rng.between(2, 3), vocabulary))
  } else {
    Part.words(random_text(edit rng, 1, vocabulary))
  })
}

fn random_query(edit rng: Rng, vocabulary: Int) -> Query {
  Query {
    required: random_parts(edit rng, [0, 0, 0, 1, 2][rng.below(5)], vocabulary),
    optional: random_parts(edit rng, rng.between(0, 6), vocabulary),
    excluded: random_parts(edit rng, [0, 0, 0, 1, 2][rng.below(5)], vocabulary),
  }
}

// Each era has its own field lengths and share of removals, so the averages and the rarities move
// far from what they were when the older records were added.
test "a collection whose statistics keep shifting gives the model's answers" (seed: u32) {
  set_time_limit(120s)
  var rng = random.new(seed)
  weights = List.filled_by(rng.between(1, 3), _ => [0.0, 0.3, 1.0, 1.0, 4.0][rng.below(5)])
  vocabulary = [3, 8, 30][rng.below(3)]
  var pair = Pair.new(weights)
  for era in 0..4 {
    longest = weights.map(_ => [0, 2, 6, 30][rng.below(4)])
    removals = if era == 0 { 0.0 } else { [0.1, 0.5, 0.95][rng.below(3)] }
    for _ in 0..400 {
      id = rng.below(600)
      if rng.chance(removals) {
        pair.remove(id)
      } else {
        pair.put(id, longest.map(most => random_text(edit rng, rng.between(0, most), vocabulary)))
      }
    }

    for round in 0..10 {
      pair.compare_with_prefixes(random_query(edit rng, vocabulary), seed + 10 * era + round)
    }

    pair.compare_suggestions("w")
  }
}

// This uses no model, so it holds even if the model shares a mistake with the package.
test "a removed record leaves no trace in any answer" (
  records: List<(List<Word>, List<Word>, Bool)>,
  wanted: Wanted,
) {
  var with_all = Index<Int>.new([2.0, 1.0]), never_added = Index<Int>.new([2.0, 1.0])
  for id, (title, body, is_kept) in records {
    with_all.put(id, [text_of(title), text_of(body)], split_at_spaces)
    if is_kept {
      never_added.put(id, [text_of(title), text_of(body)], split_at_spaces)
    }
  }

  for id, (_, _, is_kept) in records {
    if not is_kept { with_all.remove(id) }
  }

  query = wanted.query()
  expect with_all.search(query, 3, split_at_spaces) == never_added.search(query, 3, split_at_spaces)
  expect with_all.suggest("a", 3, split_at_spaces) == never_added.suggest("a", 3, split_at_spaces)
}

// Nor does this. The words "a" and "ab" are the two that begin with "a".
test "a prefix gives what a word would, if all of its words were that one" (
  records: List<(Id, List<Word>, List<Word>)>,
  weight: Weight,
) {
  var index = Index<Int>.new([weight.value, 1.0]), as_one = Index<Int>.new([weight.value, 1.0])
  for (id, title, body) in records {
    fields = [text_of(title), text_of(body)]
    index.put(id, [fields[0], fields[1]], split_at_spaces)
    as_one.put(id, [fields[0].replace("ab", "a"), fields[1].replace("ab", "a")], split_at_spaces)
  }

  for limit in [1, 3, 10] {
    expect index.search(Query.prefix("a"), limit, split_at_spaces)
      == as_one.search(Query.words("a"), limit, split_at_spaces)
  }
}

// Most words are rare, as in real text, and a few records are long enough for a count or a length
// not to fit where it's usually kept.
fn mail_text(edit rng: Rng, length: Int) -> Text {
  List.filled_by(length, _ => "w{3000.0.pow(rng.float()).to_int_clamped(1, 3000)}").join(" ")
}

fn mail_parts(edit rng: Rng, count: Int) -> List<Part> {
  List.filled_by(count, _ => if rng.chance(0.2) {
    Part.phrase(mail_text(edit rng, 2))
  } else {
    Part.words(mail_text(edit rng, 1))
  })
}

test "thousands of records like mail give the model's answers" {
  set_time_limit(120s)
  var rng = random.new(each(1, 2)), pair = Pair.new([3.0, 1.0])
  for id in 0..5000 {
    length = if id == 1234 { 70_000 } else if id % 1000 == 500 { 4000 } else { 1 + rng.below(20) }
    pair.put(id, [mail_text(edit rng, rng.between(0, 4)), mail_text(edit rng, length)])
  }

  for round in 0..40 {
    for _ in 0..130 { pair.remove(rng.below(5000)) }
    for _ in 0..rng.below(12) {  // These are searched before they have postings.
      pair.put(5000 + rng.below(1000), [mail_text(edit rng, 3), mail_text(edit rng, 30)])
    }

    query = Query {
      required: mail_parts(edit rng, Int(rng.chance(0.2))),
      optional: mail_parts(edit rng, [1, 2, 3, 6, 15][rng.below(5)]),
      excluded: mail_parts(edit rng, Int(rng.chance(0.2))),
    }

    pair.compare_with_prefixes(query, round)
    pair.compare_suggestions("w{1 + round}")
  }
}

// There are enough postings for the rest of a search to be split among cores, and many records tie
// across the parts.
test "a search that's split into parts gives the model's answers" {
  set_time_limit(120s)
  var rng = random.new(3), pair = Pair.new([2.0, 1.0])
  for id in 0..9000 {
    pair.put(id, [random_text(edit rng, 2, 3), random_text(edit rng, rng.between(3, 6), 3)])
  }

  for _ in 0..500 { pair.remove(rng.below(9000)) }
  for typed in [`"w0 w1" w2`, `+"w0 w0" w1 -"w2 w2"`, `"w0 w1" "w1 w0" "w0 w2"`] {
    pair.compare(Query.parse(typed))
  }

  pair.compare(Query { optional: [:prefix("w0 w"), :words("w2")], excluded: [:prefix("w2 w2 w")] })
}

// A large record comes first, so that the others wait for their postings.
test "records that were just put give the model's answers" (
  records: List<(Id, List<Word>, List<Word>)>,
  wanted: Wanted,
  weight: Weight,
) {
  var pair = Pair.new([weight.value, 1.0])
  pair.put(99, ["a", "b " + "x ".repeat(2000)])
  for (id, title, body) in records.first_items(8) { pair.put(id, [text_of(title), text_of(body)]) }
  pair.compare(wanted.query())
  pair.compare(Query.words("a b ab"))
  pair.compare(Query { optional: [:prefix("a"), :prefix("b a")] })
  pair.compare_suggestions("b a")
}

// Most of the words are in few records, so they tie, and their first records keep being removed.
test "suggestions that tie stay in the model's order through any changes" (seed: u32) {
  set_time_limit(120s)
  var rng = random.new(seed), pair = Pair.new([1.0, 0.0, 1.0])
  pair.put(-1, ["x ".repeat(rng.below(2000)), "", ""])  // A long one keeps others waiting.
  for _ in 0..60 {
    id = rng.below(12)
    match rng.below(10) {
      0 => pair.index.compact()
      1 | 2 => pair.remove(id)
      else => pair.put(id, List.filled_by(3, _ => random_text(edit rng, rng.below(4), 40)))
    }

    pair.compare_suggestions("w")
  }
}

// This uses no model. A search for the word says how many records have it.
test "a suggestion's number is how many records it finds, whatever the limit" (
  records: List<(Id, List<Word>, List<Word>)>,
) {
  var index = Index<Int>.new([1.0, 0.0])
  for (id, title, body) in records {
    index.put(id, [text_of(title), text_of(body)], split_at_spaces)
  }

  all = index.suggest("a", 10, split_at_spaces)
  for limit in 0..3 {
    expect index.suggest("a", limit, split_at_spaces) == all.first_items(limit)
  }

  for each in all {
    expect index.search(Query.words(each.word), 10, split_at_spaces).size == each.count
  }
}
