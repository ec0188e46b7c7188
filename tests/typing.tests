// Searching for text that's still being typed.

import ranked_search { Index, Query, simple_tokens }
import ./helpers { catalogue, found, found_so_far, ids_for, index_of, readme_mail }
import ./model { split_at_spaces }

test "a word that's still being typed is a prefix, and the whole word scores more" {
  index = catalogue()
  expect found_so_far(index, "m8") == ["2 4.6819", "3 1.0700", "1 0.9416"]
  expect found_so_far(index, "m8 ") == ["2 3.6119"]
  expect found_so_far(index, "m8*") == ["2 1.0700", "3 1.0700", "1 0.9416"]
  expect found_so_far(index, "+zinc carr") == ["3 4.3222", "1 0.7880"]
  expect found_so_far(index, "zinc +carr") == ["3 4.3222"]
}

test "an unclosed phrase is still being typed, but a closed or excluded part isn't" {
  index = catalogue()
  expect found_so_far(index, `"zinc pla`) == ["1 1.5759", "3 1.4205"]
  expect found_so_far(index, `"zinc pla"`) == []
  expect found_so_far(index, "bolt -he") == ["3 1.0700", "1 0.9416", "4 0.3655"]
  expect found_so_far(index, "bolt -hex") == ["3 1.0700", "4 0.3655"]
}

test "the README's search narrows as it's typed" {
  for (typed, ids) in [("a", "[3, 1, 2]"), ("at", "[1]"), ("att", "[1]")] {
    expect "{ids_for(readme_mail(), Query.parse_unfinished(typed))}" == ids
  }
}

test "each token of a word that's being typed finds records" {
  index = index_of(["zinc bolt", "brass bolt", "zinc brass nut"])
  expect found_so_far(index, "zinc,brass") == ["3 1.6833", "1 0.4992", "2 0.4992"]
  expect found_so_far(index, "zinc,br") == ["3 1.2625", "1 0.4992"]
  for typed in ["+zinc,br", `"zinc,br`, "zinc,br*"] {
    expect found_so_far(index, typed) == ["3 0.8416"]
  }
}

test "a size that's being typed puts the exact one first" {
  index = index_of(["M8x1.25 bolt", "M8x1.2 bolt"])
  expect found_so_far(index, "M8x1.2") == ["2 1.2401", "1 0.5470"]
}

test "a phrase that's being typed after a bracket stays together" {
  index = index_of(["hex zinc bolt", "zinc hex bolt", "bolt hex"])
  expect found_so_far(index, `("hex zi`) == ["1 0.5742"]
}

test "a quote that's only text doesn't stop a word from being completed" {
  index = index_of([`3/4" pipe`, "4 elbows", "3/40 gauge"])
  expect found(index, `3/4"`) == ["1 0.8943", "2 0.5235", "3 0.4471"]
  expect found_so_far(index, `3/4"`) == ["1 1.4685", "3 1.0213", "2 0.5235"]
}

// With so few keys, what's typed often has words of the records.
table Key | text: Str {
  a       | "a"
  b       | "b"
  half    | "½"
  space   | " "
  comma   | ","
  bracket | "("
  quote   | "\""
  curly   | "”"
  plus    | "+"
  minus   | "-"
  star    | "*"
}

fn text_of(keys: [Key]) -> Text { keys.map(key => "{key.text}").join("") }

fn check_typing(records: [Text], keys: [Key], tokenize: fn(Str) -> List<Text>) {
  var index = Index<Int>.new([1.0])
  for id, record in records { index.put(id, [record], tokenize) }
  for end in 0..=keys.size {
    typed = text_of(keys[..end])
    so_far = index.search(Query.parse_unfinished(typed), records.size, tokenize).map(hit => hit.id)
    for hit in index.search(Query.parse(typed), records.size, tokenize) {
      expect so_far.has(hit.id)
    }
  }
}

test "text that's being typed matches every record that it would if it were finished" (
  drawn: List<List<Key>>,
  keys: List<Key>,
) {
  records = drawn.map(record => text_of(record)) + ["a", "b", "a b", "ab ½", text_of(keys)]
  check_typing(records, keys, simple_tokens)
  check_typing(records, keys, split_at_spaces)
}
