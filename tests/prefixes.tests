// Finding words by their beginnings, from the search box to the scores.

import ranked_search { Index, Query, simple_tokens }
import ./helpers { catalogue, found, hits_for, index_of, shown }
import ./model { split_at_spaces }

test "a word that ends in a star finds the words that begin with it" {
  index = catalogue()
  for text in ["hex*", "HEX*", "hex* Hex*"] {
    expect found(index, text) == ["2 2.9336", "1 1.8299"]
  }

  expect shown(index.search(Query.prefix("hex"), 10, simple_tokens)) == ["2 2.9336", "1 1.8299"]
  expect found(index, "hex hex*") == ["1 3.6598", "2 3.5268"]
  expect found(index, "caf*") == ["4 4.1822"]
  for text in ["cafe*", "exa*", "he*x", "*"] { expect found(index, text) == [] }
}

test "a prefix can be required or excluded" {
  index = catalogue()
  expect found(index, "bol*") == ["3 0.3161", "1 0.2782", "4 0.1080", "2 0.0902"]
  expect hits_for(index, "bol* -hexa*") == hits_for(index, "bol*")[..3]
  hits = hits_for(index, "+m8* hook")
  expect shown(hits) == ["2 1.0700", "3 1.0700", "1 0.9416"] and hits[0].score == hits[1].score
  expect found(index, "+* hook") == ["4 4.1822"]
}

test "a phrase that ends in a star is a prefix" {
  index = catalogue()
  for text in [`"zinc pla*"`, "« zinc pla* »", `"zinc pla*`] {
    expect found(index, text) == ["1 1.5759", "3 1.4205"]
  }

  expect found(index, "M8x1.2*") == ["1 6.3570"]
  expect found(index, `bolt -"zinc pla*"`) == ["4 0.3655"]
  for text in [`"m80 zin*"`, `"zin* plated"`, `"zinc pla"*`] { expect found(index, text) == [] }
}

test "the words of deleted and replaced records change nothing in a prefix's answer" {
  should_compact = each(false, true)
  var index = catalogue()
  index.remove(2)
  if should_compact { index.compact() }
  expect found(index, "hexa*") == []
  expect found(index, "hex*") == ["1 2.5894"] and found(index, "hex") == ["1 2.5894"]

  index.put(3, ["Hexapod", "Zinc"], simple_tokens)
  if should_compact { index.compact() }
  expect found(index, "hexa*") == ["3 3.8402"] and found(index, "hex*") == ["3 1.8402", "1 1.0912"]
  expect found(index, "carr*") == []
}

test "a prefix leaves out none of a hundred thousand words" {
  set_time_limit(120s)
  var index = Index<Int>.new([1.0])
  for id in 1..=100_000 { index.put(id, ["p{id}"], simple_tokens) }
  index.put(100_001, ["pa pb"], simple_tokens)
  index.put(100_002, ["q"], simple_tokens)

  expect hits_for(index, "p*", 3).map(hit => hit.id) == [100_001, 1, 2]
  expect hits_for(index, "p*", 1_000_000).size == 100_001
  ids = [9999] + List.filled_by(10, n => 99_990 + n)
  expect shown(hits_for(index, "p9999*", 20)) == ids.map(id => "{id} 9.0706")
  expect found(index, "q p77777 pb -p*") == ["100002 11.1075"]
}

test "tokens are compared just as the tokeniser gave them" {
  var index = Index<Int>.new([1.0])
  index.put(1, ["C++ manual"], split_at_spaces)
  index.put(2, ["c++ guide"], split_at_spaces)
  expect shown(index.search(Query.parse("C+*"), 10, split_at_spaces)) == ["1 0.6931"]
  expect shown(index.search(Query.parse("c*"), 10, split_at_spaces)) == ["2 0.6931"]
}

test "a prefix's last token is the last that the tokeniser returns" {
  index = index_of(["hex zinc bolt", "zinc hexagon", "bolt"])
  expect found(index, each("hex*", "hex-*", "hex**", `"hex *"`)) == ["2 0.4700", "1 0.3902"]
}
