fn Vocabulary.terms_of(edit self, tokens: [Text]) -> List<u32> {
  proved require @is_valid()

  var lookups = List<Lookup>(), terms = List<u32>()
  half = tokens.size / 2
  @add([tokens[..half].list(), tokens[half..].list()], edit lookups, edit terms)
  terms
}

// The plain version is a Map, in which a token's position is its term.
fn compare(vocabulary: Vocabulary, plain: Map<Text, Bool>, tokens: [Text]) {
  expect vocabulary.size == plain.size
  for token in tokens {
    expect vocabulary.find(token) == plain.position(token).map(at => u32(at))
  }

  sizes = plain.keys().map(token => if token.size > longest_short { Int(token.size) } else { 0 })
  expect vocabulary.long_bytes == sizes.sum()
  for term, size in sizes { expect vocabulary.long_bytes_of(u32(term)) == size }
  compare_prefixes(vocabulary, plain.keys(), tokens)

  terms = List.filled_by(plain.size, term => u32(term))
  for some_terms in [terms, terms.reversed().filter(term => term % 3 == 1), []] {
    expect vocabulary.tokens_of(some_terms) == some_terms.map(term => "{plain.key_at(term)}")
  }
}

// Tries each beginning of each token, from none of it to all of it.
fn compare_prefixes(vocabulary: Vocabulary, by_term: [Text], tokens: [Text]) {
  var prefixes = Set<Text>()
  for token in tokens {
    for size in 0..=min(token.size, longest_short + 3) { prefixes.add(token.first_bytes(size)) }
  }

  for prefix in prefixes {
    var expected = List<u32>()
    for term, token in by_term {
      if token.starts_with(prefix) { expected.push(u32(term)) }
    }

    expect vocabulary.find_under(prefix) == expected
  }
}

fn add_and_drop(tokens: [Text], is_kept: fn(Int) -> Bool) {
  var vocabulary = Vocabulary.new(), plain = Map<Text, Bool>()
  compare(vocabulary, plain, tokens)
  expect vocabulary.terms_of(tokens)
    == tokens.map(token => u32(plain.position_or_insert(token, true)))
  compare(vocabulary, plain, tokens)

  var kept = Map<Text, Bool>(), numbers = List<u32?>()
  for term, token in plain.keys() {
    numbers.push(if is_kept(term) { u32(kept.position_or_insert(token, true)) } else { none })
  }

  vocabulary.renumber(numbers)
  compare(vocabulary, kept, tokens)
  expect vocabulary.terms_of(tokens)
    == tokens.map(token => u32(kept.position_or_insert(token, true)))
}

test "any tokens are numbered as a Map numbers them" (tokens: List<Text>, dropped: Set<u8>) {
  add_and_drop(tokens + tokens, term => not dropped.has(u8.wrap(term)))
}

test "tokens that differ in one byte, or only in size, are told apart" {
  filler = each("a", "\u{0}")
  var tokens = List<Text>()
  for size in 0..=longest_short + 2 {
    tokens.push(filler.repeat(size))
    for at in 0..size {
      tokens.push("{filler.repeat(at)}b{filler.repeat(size - at - 1)}")
    }
  }

  add_and_drop(tokens, term => term % 3 != 0)
}

test "tokens that were made to collide are still found" {
  tokens = List.filled_by(30_000, n => "{n}").filter(token => home(key_of(token.bytes), 256) == 7)
  var vocabulary = Vocabulary.new()
  _ = vocabulary.terms_of(tokens)
  expect not vocabulary.crowded.is_empty()
  add_and_drop(tokens, term => term % 3 != 0)
}
