// Each rule of the package, on a few records that can be checked by hand.

import ranked_search { BadWeight, Index, Query, WrongFieldCount, simple_tokens }
import ./helpers {
  Unreadable, found, ids_for, index_of, index_of_pairs, refuse_questions, shown, split_at_commas,
  suggested,
}

test "a score is the weighted sum of each field's BM25" {
  index = index_of_pairs([3.0, 1.0], [("bolt", "bolt bolt steel"), ("wing nut set", "brass")])
  [hit] = index.search(Query.words("Bolt"), 10, simple_tokens) else panic("one record has it")

  // ln 2 × (3 × 2.2 / (1 + 1.2 × 0.625) + 2 × 2.2 / (2 + 1.2 × 1.375))
  expect hit.id == 1 and hit.score.is_near(3.449729764, 1e-9)
}

test "the weights decide which field counts for more" {
  records = [("nut", "bolt"), ("bolt", "nut")]
  expect ids_for(index_of_pairs([2.0, 1.0], records), Query.words("bolt")) == [2, 1]
  expect ids_for(index_of_pairs([1.0, 2.0], records), Query.words("bolt")) == [1, 2]
}

test "a field of weight 0 matches, and scores nothing" {
  index = index_of_pairs([1.0, 0.0], [("nut", "bolt"), ("bolt", "nut")])
  expect ids_for(index, Query.words("bolt")) == [2, 1]
  expect index.search(Query.words("bolt"), 2, simple_tokens)[1].score == 0.0
}

test "a field of weight 0 can meet a required or an excluded part" {
  index = index_of_pairs([1.0, 0.0], [("bolt", "brass"), ("bolt", "steel"), ("brass nut", "")])
  expect found(index, "bolt +brass") == ["1 0.5235", "3 0.3902"]
  expect found(index, "bolt -brass") == ["2 0.5235"]
}

test "a huge weight makes scores infinite, and those tie" {
  records = ["a"[..], "a a", "b", "b", "b", "b"]
  expect found(index_of(records), "a") == ["2 1.1789", "1 1.0935"]
  hits = index_of(records, 1.7e308).search(Query.parse("a"), 10, simple_tokens)
  expect hits.map(hit => (hit.id, hit.score)) == [(1, F64.infinity()), (2, F64.infinity())]
}

test "ties are in the order of putting, and a replaced record goes last" {
  var index = index_of_pairs([1.0, 1.0], [("a", ""), ("a", ""), ("a", "")])
  expect ids_for(index, Query.words("a"), 2) == [1, 2]
  index.put(1, ["a", ""], simple_tokens)
  expect ids_for(index, Query.words("a")) == [2, 3, 1] and index.count() == 3
}

test "a replaced or removed record's old words find nothing" {
  var index = index_of_pairs([1.0, 1.0], [("old", ""), ("gone", "")])
  index.put(1, ["new", ""], simple_tokens)
  expect index.remove(2)
  expect not index.remove(2) and not index.has(2) and index.has(1)
  expect ids_for(index, Query.words("old gone")) == [] and ids_for(index, Query.words("new")) == [1]
}

test "a phrase matches consecutive tokens, in order, within one field" {
  index = index_of_pairs(
    [1.0, 1.0],
    [
      ("steel hex bolt", ""),
      ("hex", "bolt"),
      ("hex head bolt", ""),
      ("bolt hex", ""),
      ("hex nut", "long bolt"),  // The positions are consecutive, but in different fields.
      ("", "Hex-Bolt"),
    ],
  )

  expect ids_for(index, Query.phrase("hex bolt")).sorted() == [1, 6]
  expect ids_for(index, Query.phrase("hex screw")) == []
}

test "a phrase can repeat a token, and its occurrences can overlap" {
  index = index_of_pairs([1.0, 1.0], [("no yes no", ""), ("no no yes", ""), ("no no no", "")])
  expect ids_for(index, Query.phrase("no no")) == [3, 2]
  expect ids_for(index, Query.phrase("no no no no")) == []
}

fn without_stop_words(text: Str) -> List<Text> {
  simple_tokens(text).filter(token => token != "of" and token != "the")
}

test "a phrase can span a word that the tokeniser drops" {
  var index = Index<Int>.new([1.0])
  for at, name in ["Bank of England", "Bank England", "bank in England"] {
    index.put(at + 1, [name], without_stop_words)
  }

  for (typed, expected) in [
    (`"bank of the england"`, "1 0.2836, 2 0.2836"),
    (`"bank england"`, "1 0.2836, 2 0.2836"),
    ("+the bank", "1 0.1418, 2 0.1418, 3 0.1196"),
    ("the", ""),
  ] {
    expect shown(index.search(Query.parse(typed), 10, without_stop_words)).join(", ") == expected
  }
}

test "a word that's asked for twice counts once" {
  index = index_of_pairs([1.0, 1.0], [("a", ""), ("b", "")])
  twice = Query { optional: [:words("a a"), :phrase("a")] }
  expect index.search(twice, 1, simple_tokens) == index.search(Query.words("a"), 1, simple_tokens)
}

test "required words can be in different fields, and optional ones then only rank" {
  index = index_of_pairs([1.0, 1.0], [("hex", "bolt"), ("hex bolt", "steel"), ("hex", "steel")])
  expect ids_for(index, Query { required: [:words("hex bolt")] }).sorted() == [1, 2]
  expect ids_for(index, Query { required: [:words("bolt")], optional: [:words("steel")] }) == [2, 1]
  expect ids_for(index, Query { required: [:words("hex unheard")] }) == []
  expect ids_for(index, Query { required: [:phrase("?")], optional: [:words("bolt")] }).size == 2
}

test "an excluded word or phrase rules a record out, and finds nothing by itself" {
  index =
    index_of_pairs([1.0, 1.0], [("nut", "brass plated"), ("nut", "plated brass"), ("nut", "")])
  nuts = Query.words("nut")
  expect ids_for(index, Query { ..nuts, excluded: [:words("brass tin")] }) == [3]
  expect ids_for(index, Query { ..nuts, excluded: [:phrase("brass plated")] }) == [2, 3]
  expect ids_for(index, Query { excluded: [:words("brass")] }) == []
}

test "only a prefix's last token may be the start of a word" {
  index = index_of_pairs(
    [1.0, 1.0],
    [("hex bolts", ""), ("hexagon bolt", ""), ("hex", "bolt"), ("hex bolt", "")],
  )
  expect ids_for(index, Query.prefix("hex bolt")) == [1, 4]
  expect ids_for(index, Query.prefix("hexa")) == [2] and ids_for(index, Query.prefix("exa")) == []
  expect ids_for(index, Query { required: [:prefix("?")], optional: [:words("bolts")] }) == [1]
  expect ids_for(index, Query { required: [:prefix("nu")], optional: [:words("bolts")] }) == []
}

test "a prefix that's asked for twice counts once, and apart from its word" {
  index = index_of_pairs([1.0, 1.0], [("a", ""), ("b", "")])
  score = index.search(Query.words("a"), 1, simple_tokens)[0].score
  twice = Query { required: [:prefix("a")], optional: [:prefix("A")] }
  expect index.search(twice, 1, simple_tokens)[0].score == score
  both = Query { optional: [:prefix("a"), :words("a")] }
  expect index.search(both, 1, simple_tokens)[0].score == 2.0 * score
}

test "a hyphen after a closing quote rules nothing out" {
  title = `A "Star Wars"-themed party`
  expect ids_for(index_of_pairs([1.0, 1.0], [(title, "")]), Query.parse(title)) == [1]
}

test "empty indexes, records, queries and limits find nothing" {
  expect ids_for(index_of_pairs([1.0, 1.0], []), Query.words("a")) == []
  index = index_of_pairs([1.0, 1.0], [("", ""), ("a", "")])
  expect ids_for(index, Query {}) == [] and ids_for(index, Query.words("?!")) == []
  expect ids_for(index, Query.words("a"), 0) == []
    and ids_for(index, Query.words("a"), 1 << 56) == [2]
}

test "an index can have no fields" {
  var index = Index<Int>.new([])
  for id in [1, 2, 1] { index.put(id, [], simple_tokens) }
  expect index.count() == 2 and found(index, "a*") == [] and suggested(index, "a") == ""
}

test "a refusal says what's wrong" {
  var index = Index<Int>.new([]), messages = List<Text>()
  index.put(1, ["a"], simple_tokens) catch e { messages.push("{e}") }
  _ = Index<Int>.new([1.0, -1.0, F64.nan()]) catch e { messages.push("{e}") }
  expect messages == [
    "the index has 0 fields, but the record has 1",
    "the weight of field 1 has to be finite and not negative",
  ]
}

test "a bad weight is refused" {
  expect Index<Int>.new([1.0, each(-1.0, F64.nan(), F64.infinity())]) fails BadWeight { field: 1 }
}

test "a refused replacement keeps the old record" {
  var index = index_of_pairs([1.0, 1.0], [("old", "")])
  expect index.put(1, ["new"], simple_tokens) fails WrongFieldCount { expected: 2, given: 1 }
  expect index.put(1, ["new", "?"], refuse_questions) fails Unreadable {}
  expect ids_for(index, Query.words("old")) == [1] and ids_for(index, Query.words("new")) == []
}

test "a search passes on its tokeniser's failure, even if it could find nothing" {
  (index, limit) = (index_of(["hex bolt", "hex nut"]), each(10, 0))
  for typed in ["hex ?", "hex -?"] {
    expect index.search(Query.parse(typed), limit, refuse_questions) fails Unreadable {}
  }

  expect index_of([]).search(Query.parse("?"), limit, refuse_questions) fails Unreadable {}
  expect shown(index.search(Query.parse("hex"), 10, refuse_questions)) == ["1 0.1823", "2 0.1823"]
}

test "changing a copy of an index leaves the original alone" {
  original = index_of(["hex bolt", "hex nut"])
  var changed = copy original
  changed.remove(1)
  changed.put(3, ["hexagon"], simple_tokens)
  changed.compact()
  expect found(changed, "hex*") == ["3 0.2111", "2 0.1604"]
  expect suggested(changed, "h") == "hex 1, hexagon 1"
  expect found(original, "hex*") == ["1 0.1823", "2 0.1823"] and suggested(original, "h") == "hex 2"
}

data PartNumber { maker: Text, serial: Int }

test "the caller brings its own id type and tokeniser" {
  var index = Index<PartNumber>.new([1.0])
  id = PartNumber { maker: "Acme", serial: 7 }
  index.put(id, ["Hex Bolt, M8"], split_at_commas)
  expect index.search(Query.words("Hex Bolt"), 1, split_at_commas).map(hit => hit.id) == [id]
  expect index.search(Query.words("Hex"), 1, split_at_commas).is_empty()
}

test "every token begins with an empty one" {
  var index = Index<Int>.new([1.0])
  for at, tags in ["a,b", "a", "a,", "b,a", "a,a very long tag"] {
    index.put(at + 1, [tags], split_at_commas)
  }

  expect index.search(Query.prefix("a,"), 10, split_at_commas).map(hit => hit.id) == [1, 3, 5]
}
