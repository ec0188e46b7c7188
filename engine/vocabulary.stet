// Gives each different token a number, its term, counting from 0.

// A short token is spelled out in its slot, so finding it takes one read from memory.
const longest_short = 11

// A token that would be further than this from its first slot goes in the Map instead. The hash
// isn't secret, so this is what stops text that was made to collide from slowing every lookup.
const most_probes = 32

data Key { middle: u64, ends: u32 }

// An empty slot's `ends` is 0, which no key's is.
data Slot { middle: u64 = 0, ends: u32 = 0, term: u32 = 0 }

// Stands for every token that isn't short, and is never put in a slot.
const no_key = Key { middle: 0, ends: 1 }

const zeros: List<u8> = [0, 0, 0, 0]

// Two short tokens have the same key only if they're equal. It's made of the size, three single
// bytes and two runs of four, which overlap as needed. That takes no branch on the size.
inline fn key_of(token: [u8]) -> Key {
  size = token.size
  if size == 0 or size > longest_short { return no_key }

  ends = u32(size) << 24 | u32(token[0]) << 16 | u32(token[size / 2]) << 8 | u32(token[size - 1])
  runs = [zeros[..], token][Int(size >= 4)]
  (first, second) = (runs.load_le32(Int(runs.size > 4)), runs.load_le32(max(runs.size - 5, 0)))
  Key { middle: u64(first) << 32 | u64(second), ends }
}

inline fn Key.hash(self) -> u64 {
  (@middle ^ (u64(@ends) *% 0xff51_afd7_ed55_8ccd)) *% 0x9e37_79b9_7f4a_7c15
}

inline fn Slot.key(self) -> Key { Key { middle: @middle, ends: @ends } }

pub type Vocabulary {
  pub readonly size: Size = 0,
  slots: List<Slot> = List.filled(16, Slot {}),
  long: Map<Text, u32> = Map(),
  crowded: Map<Key, u32> = Map(),
}

pub fn Vocabulary.new() -> Vocabulary { Vocabulary {} }

inline fn home(key: Key, slot_count: Size) -> Int { Int(key.hash().mul_high(u64(slot_count))) }

// Returns the slot that has this key, or else the empty one that it would go in.
inline fn find_slot(slots: [Slot], key: Key) -> Int? {
  first = home(key, slots.size)
  for at in first..min(first + most_probes, slots.size) {
    if slots[at].key() == key or slots[at].ends == 0 { return at }
  }

  none
}

pub fn Vocabulary.find(self, token: Str) -> u32? {
  key = key_of(token.bytes)
  if key == no_key { return @long.get(token) }
  at = find_slot(@slots, key) else return @crowded.get(key)
  if @slots[at].ends == 0 { none } else { @slots[at].term }
}

// A token's key, and its first slot.
pub type Lookup { middle: u64 = 0, ends: u32 = 0, home: Size = 0 }

// Sets `terms` to the term of each token of each field, and adds the tokens that are new. `lookups`
// is only there to be reused.
pub fn Vocabulary.add(
  edit self,
  fields: [List<Text>],
  edit lookups: List<Lookup>,
  edit terms: List<u32>,
) {
  size = fields.sum(tokens => Int(tokens.size))
  lookups.grow_to(size, Lookup {})
  terms.grow_to(size, 0)
  terms.truncate(size)

  // Asking for all of the slots first lets the reads from memory overlap.
  var start = 0
  for tokens in fields {
    prepare(@slots, tokens, edit lookups[start..start + tokens.size])
    start += tokens.size
  }

  start = 0
  for tokens in fields {
    edit found = terms[start..start + tokens.size]
    for at, lookup in lookups[start..start + tokens.size] {
      // If the table has just grown, this is the wrong slot, which only costs time.
      slot = @slots[lookup.home]
      is_found = (slot.middle ^ lookup.middle) | u64(slot.ends ^ lookup.ends) == 0
      key = Key { middle: lookup.middle, ends: lookup.ends }
      found[at] = if is_found { slot.term } else { @add_one(key, tokens[at]) }
    }

    start += tokens.size
  }
}

fn prepare(slots: [Slot], tokens: [Text], edit lookups: [Lookup]) {
  require lookups.size == tokens.size

  for at, token in tokens {
    key = key_of(token.bytes)
    lookups[at] = Lookup { middle: key.middle, ends: key.ends, home: home(key, slots.size) }
    slots.prefetch(lookups[at].home)
  }
}

fn Vocabulary.add_one(edit self, key: Key, token: Str) -> u32 {
  new = u32(@size)
  term = if key == no_key { @long.get_or_insert(token, new) } else { @get_or_insert(key, new) }
  if term == new {
    @size += 1
    if @size - @long.size > @slots.size / 8 * 5 { @rebuild(2 * @slots.size, kept => kept) }
  }

  term
}

inline fn Vocabulary.get_or_insert(edit self, key: Key, term: u32) -> u32 {
  at = find_slot(@slots, key) else return @crowded.get_or_insert(key, term)
  if @slots[at].ends == 0 {
    @slots[at] = Slot { middle: key.middle, ends: key.ends, term }
  }

  @slots[at].term
}

// Inserts the oldest terms first. They tend to be the commonest, and so get their first choice.
fn Vocabulary.rebuild(edit self, slot_count: Size, new_term: fn(u32) -> u32?) {
  var keys = List.filled(@size, no_key)
  for slot in @slots.take() {
    if slot.ends != 0 { keys[slot.term] = slot.key() }
  }

  for key, term in replace(edit @crowded, Map()) { keys[term] = key }
  @slots = List.filled(slot_count, Slot {})
  for term, key in keys {
    @slots.prefetch(home(keys.get(term + 16) else no_key, slot_count))
    if key != no_key and new_term(u32(term)) is some(new) { _ = @get_or_insert(key, new) }
  }
}

// Keeps the terms that have a new number. Those have to count up from 0.
pub fn Vocabulary.renumber(edit self, numbers: [u32?]) {
  require numbers.size == @size

  @long.retain((_, term) => numbers[term] is not none)
  @long.shrink_to_fit()
  for at in 0..@long.size {
    edit term = @long.value_at(at)
    term = numbers[term] else panic("the others were just dropped")
  }

  size = numbers.count(number => number is not none)
  @rebuild(16 + (size - @long.size) * 7 / 4, term => numbers[term])
  @size = size
}
