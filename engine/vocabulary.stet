// Gives each different token a number, its term, counting from 0.

part proofs/vocabulary

import ./importers
import ./numbering { is_renumbering, kept_before }
import ./rising { is_rising }

// A short token is spelled out in its slot, so finding it takes one read from memory.
const longest_short = 11

// A token that would be further than this from its first slot goes in the Map instead. The hash
// isn't secret, so this is what stops text that was made to collide from slowing every lookup.
const most_probes = 32

data Key { middle: u64, ends: u32 }

// An empty slot's `ends` is 0, which no key's is.
data Slot { middle: u64 = 0, ends: u32 = 0, term: u32 = 0 }

// Stands for every token that isn't short, and is never put in a slot.
const no_key = Key { middle: 0, ends: 1 }

const zeros: List<u8> = [0, 0, 0, 0]

// Two short tokens have the same key only if they're equal. It's made of the size, three single
// bytes and two runs of four, which overlap as needed. That takes no branch on the size.
inline fn key_of(token: [u8]) -> Key {
  claim result.ends != 0

  size = token.size
  if size == 0 or size > longest_short { return no_key }

  ends = u32(size) << 24 | u32(token[0]) << 16 | u32(token[size / 2]) << 8 | u32(token[size - 1])
  runs = [zeros[..], token][Int(size >= 4)]
  (first, second) = (runs.load_le32(Int(runs.size > 4)), runs.load_le32(max(runs.size - 5, 0)))
  Key { middle: u64(first) << 32 | u64(second), ends }
}

inline fn Key.size(self) -> Int { @ends >> 24 }

// Reads a byte of a short token back from its key.
inline fn Key.byte(self, at: Size) -> u8 {
  require at < @size() <= longest_short

  if at == 0 { return u8.wrap(@ends >> 16) }
  if at == @size() - 1 { return u8.wrap(@ends) }
  if at == @size() / 2 { return u8.wrap(@ends >> 8) }
  second = max(@size() - 5, 0)
  place = if at >= second { at - second } else { at + 3 }
  u8.wrap(@middle >> (8 * place))
}

fn Key.token(self) -> Text {
  claim every token: Text {
    if self != no_key and key_of(token.bytes) == self { result == token }
  } by {
    if self != no_key and key_of(token.bytes) == self { key_spells(token.bytes) }
  }

  List.filled_by(@size(), at => @byte(at)).into_text() else panic("a key is made from a token")
}

inline fn Key.starts_with(self, prefix: [u8]) -> Bool {
  claim result == is_key_under(self, prefix)

  // The first byte rules out most keys, by a branch that's easier to predict than the size's.
  if prefix.size > 0 and u8.wrap(@ends >> 16) != prefix[0] { return false }
  if not (max(prefix.size, 1) <= @size() <= longest_short) { return false }
  for at, byte in prefix {
    if @byte(at) != byte { return false }
  }

  true
}

inline fn Key.hash(self) -> u64 {
  (@middle ^ (u64(@ends) *% 0xff51_afd7_ed55_8ccd)) *% 0x9e37_79b9_7f4a_7c15
}

inline fn Slot.key(self) -> Key { Key { middle: @middle, ends: @ends } }

pub type Vocabulary {
  pub readonly size: Size = 0,
  slots: List<Slot> = List.filled(16, Slot {}),
  long: Map<Text, u32> = Map(),      // In order of term.
  pub readonly long_bytes: Int = 0,  // The sizes of those tokens, added up.
  crowded: Map<Key, u32> = Map(),
}
  // Each key is where a lookup will find it.
  claim every at, slot in @slots {
    slot.ends == 0 or (slot.key() != no_key and is_reached(@slots, slot.key(), at))
  }
  claim every key, _ in @crowded {
    key != no_key and key.ends != 0 and is_crowded_out(@slots, key)
  }

pub spec fn Vocabulary.term_of(self, token: Str) -> u32? {
  key = if importers.code_can_hold(token.size) { key_of(token.bytes) } else { no_key }
  if key == no_key { @long.get(token) } else { @term_for(key) }
}

// Whether these terms are those of these tokens.
pub spec fn Vocabulary.spells(self, terms: [u32], tokens: [Text]) -> Bool {
  terms.size == tokens.size and every at, token in tokens { @term_of(token) == terms[at] }
}

// Whether every token that has a term in `before` still has that one.
pub spec fn Vocabulary.extends(self, before: Vocabulary) -> Bool {
  every token: Text {
    before.term_of(token) is none or @term_of(token) == before.term_of(token)
  }
}

pub proof fn no_term_is_shared(vocabulary: Vocabulary, a: Text, b: Text) {
  require vocabulary.is_valid(), vocabulary.term_of(a) is not none
  claim (vocabulary.term_of(a) == vocabulary.term_of(b)) == (a == b)

  keys_differ(a.bytes, b.bytes)
}

pub fn Vocabulary.new() -> Vocabulary {
  claim result.is_valid()

  Vocabulary {}
}

inline fn home(key: Key, slot_count: Size) -> Int { Int(key.hash().mul_high(u64(slot_count))) }

// Returns the slot that has this key, or else the empty one that it would go in.
inline fn find_slot(slots: [Slot], key: Key) -> Int? {
  claim if result is some(at) {
    is_reached(slots, key, at) and (slots[at].key() == key or slots[at].ends == 0)
  } else {
    is_crowded_out(slots, key)
  }

  first = home(key, slots.size)
  for at in first..min(first + most_probes, slots.size) {
    if slots[at].key() == key or slots[at].ends == 0 { return at }
  }

  none
}

pub fn Vocabulary.find(self, token: Str) -> u32? {
  claim result == @term_of(token)

  key = key_of(token.bytes)
  if key == no_key { return @long.get(token) }
  at = find_slot(@slots, key) else return @crowded.get(key)
  if @slots[at].ends == 0 { none } else { @slots[at].term }
}

// The terms of the tokens that start with a prefix, in order.
pub spec fn Vocabulary.terms_under(self, prefix: Str) -> [u32] {
  opaque

  claim is_rising(result) and result.size <= 1 << 32
  claim every term: u32 {
    result.has(term) == (term < @size and @is_under(term, prefix))
  }

  if not importers.code_can_hold(prefix.size) { return [] }
  range_list(0, min(@size, 1 << 32)).map(term => u32(term)).filter(term => @is_under(term, prefix))
}

pub proof fn term_is_under(vocabulary: Vocabulary, token: Text, term: u32, prefix: Text) {
  require vocabulary.is_valid(), vocabulary.term_of(token) == term
  claim vocabulary.terms_under(prefix).has(term) == token.starts_with(prefix)

  key = key_of(token.bytes)
  if key != no_key { key_spells(token.bytes) }
}

// This reads the whole table. That takes about a millisecond for 300,000 tokens, where keeping them
// in order would cost every put some time and every token some memory.
internal fn Vocabulary.find_under(self, prefix: Str) -> List<u32> {
  proved require @is_valid()
  claim result == @terms_under(prefix)

  var is_found = List.filled(@size, false)
  for at, slot in @slots {
    invariant @are_under(is_found, prefix)
    invariant every each in @slots[..at] { is_noted(is_found, each.key(), each.term, prefix) }

    prove slot.ends == 0 or @term_for(slot.key()) == slot.term
    if slot.key().starts_with(prefix.bytes) { is_found[slot.term] = true }
  }

  for key, term in @crowded {
    invariant @are_under(is_found, prefix)
    invariant every each in @slots { is_noted(is_found, each.key(), each.term, prefix) }
    invariant every each, number in @crowded {
      _rest.has(each) or is_noted(is_found, each, number, prefix)
    }

    prove @term_for(key) == term
    if key.starts_with(prefix.bytes) { is_found[term] = true }
  }

  prove @has_noted_keys(is_found, prefix)
  for token, term in @long {
    invariant @are_under(is_found, prefix) and @has_noted_keys(is_found, prefix)
    invariant every each, number in @long {
      _rest.has(each) or not each.starts_with(prefix) or is_found.get(number) == true
    }

    if token.starts_with(prefix) { is_found[term] = true }
  }

  prove every term: u32 {
    (is_found.get(term) == true) == (term < @size and @is_under(term, prefix))
  }

  var terms = List<u32>()
  for term, flag in is_found {
    invariant is_rising(terms)
    invariant every each: u32 {
      terms.has(each) == (each < term and is_found.get(each) == true)
    }

    if flag { terms.push(u32(term)) }
  }

  proof rising.same_members(terms, @terms_under(prefix))
  terms
}

// Whether no token but this one has the term.
pub spec fn Vocabulary.is_token_of(self, token: Text, term: u32) -> Bool {
  every other: Text { @term_of(other) != term or other == token }
}

// Returns each term's token. Nothing leads from a term to its slot, so this reads the whole table.
internal fn Vocabulary.tokens_of(self, terms: [u32]) -> List<Text> {
  proved require @is_valid()
  claim result.size == terms.size and every at, term in terms { @is_token_of(result[at], term) }

  if terms.is_empty() { return [] }
  var is_wanted = List.filled(@size, false), tokens = Map<u32, Text>()
  for term in terms { is_wanted[term] = true }
  for slot in @slots {
    invariant @are_tokens(tokens)

    prove slot.ends == 0 or @term_for(slot.key()) == slot.term

    // Whether a slot is empty can't be predicted, so it has no branch of its own.
    if is_wanted[slot.term] & (slot.ends != 0) { tokens[slot.term] = slot.key().token() }
  }

  for key, term in @crowded {
    invariant @are_tokens(tokens)

    prove @term_for(key) == term
    if is_wanted[term] { tokens[term] = key.token() }
  }

  for token, term in @long {
    invariant @are_tokens(tokens)

    if is_wanted[term] { tokens[term] = token }
  }

  terms.map(term => tokens.get(term) else panic("every term has a token"))
}

// What a term adds to `long_bytes`, which is 0 if its token is short.
pub fn Vocabulary.long_bytes_of(self, term: u32) -> Size {
  var low = 0, high = @long.size
  while low < high {
    middle = low + (high - low) / 2
    if @long.value_at(middle) == term { return @long.key_at(middle).size }
    if @long.value_at(middle) < term { low = middle + 1 } else { high = middle }
  }

  0
}

// A token's key, and its first slot.
pub type Lookup { middle: u64 = 0, ends: u32 = 0, home: Size = 0 }

// Sets `terms` to the term of each token of each field, and adds the tokens that are new. `lookups`
// is only there to be reused.
internal fn Vocabulary.add(
  edit self,
  fields: [List<Text>],
  edit lookups: List<Lookup>,
  edit terms: List<u32>,
) {
  proved require @is_valid()
  claim @is_valid() and @extends(old self) and @spells_fields(terms, fields, fields.size)

  size = fields.sum(tokens => Int(tokens.size))
  lookups.grow_to(size, Lookup {})
  terms.grow_to(size, 0)
  terms.truncate(size)

  // Asking for all of the slots first lets the reads from memory overlap.
  var start = 0
  for field, tokens in fields {
    invariant start == start_of(fields, field) and are_prepared(lookups, fields, field)

    prepare(@slots, tokens, edit lookups[start..start + tokens.size])
    start += tokens.size
  }

  start = 0
  for field, tokens in fields {
    invariant start == start_of(fields, field) and @is_valid() and @extends(old self)
    invariant @spells_fields(terms, fields, field)

    @add_tokens(tokens, lookups[start..start + tokens.size], edit terms[start..start + tokens.size])
    start += tokens.size
  }
}

// Where a field's terms start, when all of a record's are in one list.
pub spec fn start_of(fields: [List<Text>], field: Int) -> Int {
  require 0 <= field <= fields.size
  claim result >= 0

  if field == 0 { 0 } else { start_of(fields, field - 1) + fields[field - 1].size }
}

// Whether the list starts with the terms of the first few fields.
pub spec fn Vocabulary.spells_fields(self, terms: [u32], fields: [List<Text>], count: Int) -> Bool {
  require 0 <= count <= fields.size

  every field in 0..count {
    start = start_of(fields, field)
    start + fields[field].size <= min(terms.size, start_of(fields, count))
      and @spells(terms[start..start + fields[field].size], fields[field])
  }
}

fn prepare(slots: [Slot], tokens: [Text], edit lookups: [Lookup]) {
  require lookups.size == tokens.size
  claim have_keys(lookups, tokens)

  for at, token in tokens {
    key = key_of(token.bytes)
    lookups[at] = Lookup { middle: key.middle, ends: key.ends, home: home(key, slots.size) }
    slots.prefetch(lookups[at].home)
  }
}

inline fn Vocabulary.add_tokens(edit self, tokens: [Text], lookups: [Lookup], edit terms: [u32]) {
  proved require @is_valid() and have_keys(lookups, tokens) and terms.size == tokens.size
  claim @is_valid() and @extends(old self) and @spells(terms, tokens)

  for at, lookup in lookups {
    // If the table has just grown, this is the wrong slot, which only costs time.
    slot = @slots[lookup.home]
    is_found = (slot.middle ^ lookup.middle) | u64(slot.ends ^ lookup.ends) == 0
    key = Key { middle: lookup.middle, ends: lookup.ends }
    prove if is_found { slot.key() == key and @term_of(tokens[at]) == slot.term }
    terms[at] = if is_found { slot.term } else { @add_one(key, tokens[at]) }
  }
}

fn Vocabulary.add_one(edit self, key: Key, token: Str) -> u32 {
  proved require @is_valid() and key == key_of(token.bytes)
  claim @is_valid() and @extends(old self) and @term_of(token) == result

  new = u32(@size)
  term = if key == no_key { @long.get_or_insert(token, new) } else { @get_or_insert(key, new) }
  if term == new {
    @size += 1
    if key == no_key { @long_bytes += token.size }
    prove @is_valid() and @extends(old self) and @term_of(token) == term
    if @size - @long.size > @slots.size / 8 * 5 { @rebuild(2 * @slots.size, kept => kept) }
  }

  term
}

inline fn Vocabulary.get_or_insert(edit self, key: Key, term: u32) -> u32 {
  proved require key != no_key and key.ends != 0
  claim result == ((old self).term_for(key) else term)
    and @size == old @size
    and identical(@long, old @long)
  claim every other: Key {
    @term_for(other) == if other == key { some(result) } else { (old self).term_for(other) }
  }

  at = find_slot(@slots, key) else return @crowded.get_or_insert(key, term)
  if @slots[at].ends == 0 {
    @slots[at] = Slot { middle: key.middle, ends: key.ends, term }
  }

  @slots[at].term
}

// Inserts the oldest terms first. They tend to be the commonest, and so get their first choice.
fn Vocabulary.rebuild(edit self, slot_count: Size, new_term: fn(u32) -> u32?) {
  proved require @has_valid_keys()
  claim @size == old @size and identical(@long, old @long)
  claim every key: Key {
    @term_for(key) == if (old self).term_for(key) is some(term) { new_term(term) } else { none }
  }

  keys = @keys_by_term()
  (@slots, @crowded) = ([], Map())  // The old table is freed before the new one is made.
  @slots = List.filled(slot_count, Slot {})
  for term, key in keys {
    invariant every each: Key {
      @term_for(each)
        == if (old self).term_for(each) is some(was) and was < term { new_term(was) } else { none }
    }

    @slots.prefetch(home(keys.get(term + 16) else no_key, slot_count))
    if key != no_key and new_term(u32(term)) is some(new) { _ = @get_or_insert(key, new) }
  }
}

// A long token's term gets no_key.
fn Vocabulary.keys_by_term(self) -> List<Key> {
  proved require @has_valid_keys()
  claim result.size == @size and @are_keys(result)
  claim every key: Key {
    if @term_for(key) is some(term) { key != no_key and key.ends != 0 and result[term] == key }
  }

  var keys = List.filled(@size, no_key)
  for at, slot in @slots {
    invariant keys.size == @size and @are_keys(keys)
    invariant every each in @slots[..at] { each.ends == 0 or keys.get(each.term) == each.key() }

    prove slot.ends == 0 or @term_for(slot.key()) == slot.term
    if slot.ends != 0 { keys[slot.term] = slot.key() }
  }

  for key, term in @crowded {
    invariant keys.size == @size and @are_keys(keys)
    invariant every each in @slots { each.ends == 0 or keys.get(each.term) == each.key() }
    invariant every each, number in @crowded { _rest.has(each) or keys.get(number) == each }

    prove @term_for(key) == term
    keys[term] = key
  }

  keys
}

// Keeps the terms that have a new number.
internal fn Vocabulary.renumber(edit self, numbers: [u32?]) {
  require numbers.size == @size
  proved require @is_valid() and is_renumbering(numbers)
  claim @is_valid() and @is_renumbered(old self, numbers)

  @long.retain((_, term) => numbers[term] is not none)
  @long.shrink_to_fit()
  @long_bytes = 0
  spec kept = @long
  for at in 0..@long.size {
    invariant every i, entry in @long.entry_list() {
      was = kept.entry_list()[i]
      entry.key == was.key
        and if i < at {
          numbers.get(was.value) == some(some(entry.value))
        } else {
          entry.value == was.value
        }
    }

    @long_bytes += @long.key_at(at).size
    edit term = @long.value_at(at)
    term = numbers[term] else panic("the others were just dropped")
  }

  prove every token: Text {
    @long.get(token) == if (old @long).get(token) is some(term) { numbers[term] } else { none }
  }

  size = numbers.count(number => number is not none)
  @rebuild(16 + (size - @long.size) * 7 / 4, term => numbers[term])
  @size = size
  proof numbering.numbers_rise(numbers)
  prove size == kept_before(numbers, numbers.size)
}

// Whether each token has its term's new number, or none if that was dropped.
pub spec fn Vocabulary.is_renumbered(self, before: Vocabulary, numbers: [u32?]) -> Bool {
  every token: Text {
    if before.term_of(token) is some(term) {
      term < numbers.size and @term_of(token) == numbers[term]
    } else {
      @term_of(token) is none
    }
  }
}
