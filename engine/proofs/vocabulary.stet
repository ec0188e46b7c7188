// Why the table finds each key, and gives no two tokens the same term.

part of vocabulary

proof fn keys_differ(a: [u8], b: [u8]) {
  require a.size <= 1 << 48, b.size <= 1 << 48
  claim key_of(a) == no_key or key_of(a) != key_of(b) or a == b

  if key_of(a) != no_key and key_of(a) == key_of(b) {
    prove 1 <= a.size <= longest_short and a.size == b.size
    prove a[0] == b[0] and a[a.size / 2] == b[a.size / 2] and a[a.size - 1] == b[a.size - 1]
    if a.size >= 4 {
      (first, second) = (Int(a.size > 4), max(a.size - 5, 0))
      prove a.load_le32(first) == b.load_le32(first) and a.load_le32(second) == b.load_le32(second)
      prove every at in first..first + 4 { a[at] == b[at] }
      prove every at in second..second + 4 { a[at] == b[at] }
    }

    prove every at in 0..a.size { a[at] == b[at] }
  }
}

proof fn key_spells(token: [u8]) {
  require 1 <= token.size <= longest_short

  spec key = key_of(token)
  claim key.size() == token.size and every at, byte in token { key.byte(at) == byte }

  prove key.size() == token.size
  prove every at in 0..longest_short { at >= token.size or key.byte(at) == token[at] } by {
    cases token.size
  }
}

spec fn is_key_under(key: Key, prefix: [u8]) -> Bool {
  max(prefix.size, 1) <= key.size() <= longest_short
    and every at, byte in prefix { key.byte(at) == byte }
}

spec fn Vocabulary.is_under(self, term: u32, prefix: Str) -> Bool {
  (any key: Key { @term_for(key) == term and is_key_under(key, prefix.bytes) })
    or any token: Text { @long.get(token) == term and token.starts_with(prefix) }
}

// Whether there's a flag for each term, which is set only if its token starts with the prefix.
spec fn Vocabulary.are_under(self, flags: [Bool], prefix: Str) -> Bool {
  flags.size == @size and every term: u32 { flags.get(term) != true or @is_under(term, prefix) }
}

spec fn is_noted(flags: [Bool], key: Key, term: u32, prefix: Str) -> Bool {
  not is_key_under(key, prefix.bytes) or flags.get(term) == true
}

spec fn Vocabulary.has_noted_keys(self, flags: [Bool], prefix: Str) -> Bool {
  every key: Key {
    if @term_for(key) is some(term) { is_noted(flags, key, term, prefix) }
  }
}

// Whether a lookup would pass over the slots from the key's first to just before `end`.
spec fn are_taken(slots: [Slot], key: Key, end: Int) -> Bool {
  every at in max(home(key, slots.size), 0)..min(end, slots.size) {
    slots[at].ends != 0 and slots[at].key() != key
  }
}

spec fn is_reached(slots: [Slot], key: Key, at: Int) -> Bool {
  first = home(key, slots.size)
  0 <= first <= at < min(first + most_probes, slots.size) and are_taken(slots, key, at)
}

spec fn is_crowded_out(slots: [Slot], key: Key) -> Bool {
  are_taken(slots, key, home(key, slots.size) + most_probes)
}

spec fn Vocabulary.term_for(self, key: Key) -> u32? { term_in(@slots, @crowded, key) }

spec fn term_in(slots: [Slot], crowded: Map<Key, u32>, key: Key) -> u32? {
  opaque

  claim if slots.any(slot => slot.ends != 0 and slot.key() == key) {
    any slot in slots { slot.ends != 0 and slot.key() == key and result == slot.term }
  } else {
    result == crowded.get(key)
  }

  slot =
    slots.first_where(each => each.ends != 0 and each.key() == key) else return crowded.get(key)
  slot.term
}

spec fn Vocabulary.has_valid_keys(self) -> Bool {
  every a: Key {
    if @term_for(a) is some(term) {
      term < @size and every b: Key { a == b or @term_for(b) != term }
    }
  }
}

// Whether each term is below the size, and belongs to only one key or long token.
pub spec fn Vocabulary.is_valid(self) -> Bool {
  @has_valid_keys() and every a: Text {
    if @long.get(a) is some(term) {
      term < @size
        and (every b: Text { a == b or @long.get(b) != term })
        and every key: Key { @term_for(key) != term }
    }
  }
}

spec fn Vocabulary.are_keys(self, keys: [Key]) -> Bool {
  every term, key in keys {
    key == no_key or (@term_for(key) is some(own) and own == term)
  }
}

spec fn Vocabulary.are_tokens(self, tokens: Map<u32, Text>) -> Bool {
  every term, token in tokens { @is_token_of(token, term) }
}

spec fn have_keys(lookups: [Lookup], tokens: [Text]) -> Bool {
  lookups.size == tokens.size and every at, lookup in lookups {
    key_of(tokens[at].bytes) == Key { middle: lookup.middle, ends: lookup.ends }
  }
}

spec fn are_prepared(lookups: [Lookup], fields: [List<Text>], count: Int) -> Bool {
  require 0 <= count <= fields.size

  every field in 0..count {
    start = start_of(fields, field)
    start + fields[field].size <= min(lookups.size, start_of(fields, count))
      and have_keys(lookups[start..start + fields[field].size], fields[field])
  }
}
