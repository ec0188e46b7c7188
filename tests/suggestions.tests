// Suggesting words for what's being typed.

import ranked_search { Index, Suggestion, simple_tokens }
import ./helpers { Unreadable, index_of_pairs, listed, readme_mail, split_at_commas, suggested }
import ./model { split_at_spaces }

// Several of their words tie, and the sizes aren't put in alphabetical order.
fn fasteners() -> Index<Int> {
  index_of_pairs(
    [3.0, 1.0],
    [
      ("Hex bolt M8", "Zinc plated steel, hex head"),
      ("Hexagon nut M10", "Fits hex bolts and hexagonal studs"),
      ("Carriage bolt M12", "Zinc plate washer included"),
      ("Café hook", "Brass, with a bolt and a plate"),
    ],
  )
}

test "the commonest word comes first, and then the one that came in first" {
  index = fasteners()
  for text in ["hex", "HEX"] {
    expect suggested(index, text) == "hex 2, hexagon 1, hexagonal 1"
  }

  expect suggested(index, "b") == "bolt 3, bolts 1, brass 1"
  expect suggested(index, "m") == "m8 1, m10 1, m12 1"
  expect suggested(index, "ca") == "carriage 1, café 1"
}

test "the limit cuts the suggestions short" {
  index = fasteners()
  expect suggested(index, "h") == "hex 2, head 1, hexagon 1, hexagonal 1, hook 1"
  expect suggested(index, "h", 2) == "hex 2, head 1" and suggested(index, "h", 0) == ""
  expect suggested(index, "h", 1 << 56) == suggested(index, "h")
}

test "only the text's last token is used" {
  index = fasteners()
  for text in ["pla", "brass pla", "pla ", `-"pla*`] {
    expect suggested(index, text) == "plate 2, plated 1"
  }

  for text in ["cafe", "exa", "*", ""] { expect suggested(index, text) == "" }
  expect suggested(Index<Int>.new([3.0, 1.0]), "hex") == ""
}

test "a record that was just put counts straight away" {
  var index = fasteners()
  index.put(5, ["Stud M12", "Hexagonal"], simple_tokens)
  expect suggested(index, "m") == "m12 2, m8 1, m10 1"
  expect suggested(index, "hex") == "hex 2, hexagonal 2, hexagon 1"
  expect suggested(index, "st") == "steel 1, studs 1, stud 1"
}

test "a record counts once for a word, whatever its fields' weights" {
  var index = Index<Int>.new([1.0, 0.0])
  index.put(1, ["pear pear pear", "plum"], simple_tokens)
  index.put(2, ["peach", "plum peach"], simple_tokens)
  expect suggested(index, "p") == "plum 2, pear 1, peach 1"
}

test "none of a hundred thousand words is left out" {
  set_time_limit(120s)
  var index = Index<Int>.new([1.0])
  for id in 1..=100_000 { index.put(id, ["p{id}"], simple_tokens) }
  index.put(100_001, ["p77 pa"], simple_tokens)

  expect suggested(index, "p", 3) == "p77 2, p1 1, p2 1"
  all = index.suggest("p", 1_000_000, simple_tokens)
  expect all.size == 100_001 and all.last() == Suggestion { word: "pa", count: 1 }
}

test "words are suggested just as the tokeniser gave them" {
  var index = Index<Int>.new([1.0])
  index.put(1, ["C++ manual"], split_at_spaces)
  index.put(2, ["c++ guide for C++ and C#"], split_at_spaces)
  expect listed(index.suggest("C", 10, split_at_spaces)) == "C++ 2, C# 1"
  expect listed(index.suggest("c+", 10, split_at_spaces)) == "c++ 1"
  for text in ["C*", "+C", `"C`] { expect index.suggest(text, 10, split_at_spaces).is_empty() }
}

test "deleted and replaced records change no word, number or place" {
  should_compact = each(false, true)
  var index = fasteners()
  index.put(5, ["Stud M8", "Hexagonal or hexagon"], simple_tokens)
  index.remove(1)
  if should_compact { index.compact() }
  expect suggested(index, "m") == "m10 1, m12 1, m8 1" and suggested(index, "m", 1) == "m10 1"
  expect suggested(index, "h") == "hexagon 2, hexagonal 2, hex 1, hook 1"

  index.put(2, ["Nut M10", ""], simple_tokens)
  if should_compact { index.compact() }
  expect suggested(index, "m") == "m12 1, m8 1, m10 1"
  expect suggested(index, "h") == "hook 1, hexagonal 1, hexagon 1"
}

test "the README's mail suggests three words" {
  expect suggested(readme_mail(), "report a", 3) == "annual 3, attached 1, after 1"
}

test "an empty last token suggests every word, however short or long" {
  var index = Index<Int>.new([1.0])
  index.put(1, ["a very long tag,,é"], split_at_commas)
  index.put(2, ["é"], split_at_commas)
  expect listed(index.suggest("a,", 10, split_at_commas)) == "é 2, a very long tag 1,  1"
}

fn unreadable(_text: Str) -> List<Text> fails Unreadable { fail Unreadable {} }

test "a tokeniser's failure passes through" {
  expect fasteners().suggest("hex", each(0, 10), unreadable) fails Unreadable {}
  expect Index<Int>.new([1.0]).suggest("", 10, unreadable) fails Unreadable {}
}
