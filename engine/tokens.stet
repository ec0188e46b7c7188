// The default tokeniser. `split` cuts a text into runs at its ASCII separators, and most of those
// are tokens already. `split_run` cuts the others into words and numerals, and `token_of` has the
// steps that make a word a token.

import masks
import unicode

// A short token is copied with this many bytes and then cut to size. That's faster than a copy
// whose length varies, and the allocator would round up to it anyway.
const short_size = 16

// Spaces that let a whole block, or a short token's copy, be read at the end of the text.
const padding: Text = " ".repeat(64)

const dot_above = '\u{307}'

// No token crosses an ASCII separator, so each run between two of them is split by itself. A run
// that's all ASCII is one token.
pub simd fn split(text: Str) -> List<Text> {
  var lower = ""
  lower.reserve(text.size + padding.size)
  lower.add(text)
  lower.add(padding)
  lower.lower_from(0)

  edges = run_edges(lower.bytes)
  var tokens = List<Text>()
  tokens.reserve(edges.size / 2)
  for run in 0..edges.size / 2 {
    (start, end) = (edges[2 * run], edges[2 * run + 1])
    ahead = lower[start..]
    bytes = ahead.bytes[..short_size]
    size = end - start
    ascii_size = masks.bitmask_x16(k => bytes[k] >= 128).trailing_zeros()
    if size <= ascii_size and ahead.is_boundary(short_size) {
      var token: Text = copy ahead[..short_size]
      token.truncate(size)
      tokens.push(token)
    } else if is_folded_word(ahead.bytes[..size]) {
      tokens.push(ahead[..size])
    } else {
      split_run(ahead[..size], edit tokens)
    }
  }

  tokens
}

// Returns where each run starts and then where it ends. The text has to end with the padding.
inline fn run_edges(text: [u8]) -> List<Size> {
  var edges = List<Size>(), in_run: u64 = 0
  edges.reserve(text.size / 2)
  for number in 0..text.size / 64 {
    block = text.chunk(number, 64)
    inside = masks.bitmask_x64(k => may_be_in_token(block[k]))
    var changes = inside ^ ((inside <<% 1) | in_run)
    in_run = inside >> 63

    // Writing a fixed number, and dropping the spare ones, saves a branch that's hard to predict.
    size = edges.size + changes.count_ones()
    while changes != 0 {
      at = edges.size
      edges.grow_by(32, 0)
      for edit edge in edges[at..at + 32] {
        edge = 64 * number + masks.first_set_bit(changes)
        changes = masks.clear_first_set_bit(changes)
      }
    }

    edges.truncate(size)
  }

  edges
}

inline fn may_be_in_token(byte: u8) -> Bool {
  (byte >= 128) | (byte -% 'a' < 26) | (byte -% '0' < 10)
}

fn split_run(run: Str, edit tokens: List<Text>) {
  var start = 0, oddities = Oddities {}
  for (at, c) in unicode.char_indices(run) {
    // A mark, such as an accent or a vowel sign, continues a word but doesn't begin one.
    kind = kind_of(c)
    if kind is :letter_or_digit or (start < at and kind is :mark) {
      if c == 'İ' or c == dot_above { oddities.has_dot = true }
      continue
    }

    // So does an invisible character, which is then left out of the token.
    if start < at and is_invisible(c) {
      oddities.has_invisible = true
      continue
    }

    if start < at { tokens.push(token_of(run[start..at], oddities)) }
    (start, oddities) = (at + c.utf8_size(), Oddities {})
    if kind is :numeral { tokens.push(folded(run[at..start])) }
  }

  if start < run.size { tokens.push(token_of(run[start..], oddities)) }
}

// What one word has that calls for an extra step. Few words have either, so the rest skip those.
data Oddities {
  has_invisible: Bool = false,
  has_dot: Bool = false,  // An İ or a combining dot above. Nothing else can put a dot on an i.
}

// A word loses its invisible characters, has its case folded, and then loses any dot on an i.
inline fn token_of(word: Str, oddities: Oddities) -> Text {
  visible: Str = if oddities.has_invisible { without_invisibles(word) } else { word }
  if oddities.has_dot { folded_without_dots_on_i(visible) } else { folded(visible) }
}

// The soft hyphen, the zero-width joiner, the word joiner and the byte order mark. The zero-width
// space and non-joiner do split a word, since people often type a space in their place.
fn is_invisible(c: Char) -> Bool { c is '\u{ad}' | '\u{200d}' | '\u{2060}' | '\u{feff}' }

fn without_invisibles(word: Str) -> Text {
  var visible = ""
  visible.reserve(word.size)
  for c in word.chars {
    if not is_invisible(c) { visible.push_char(c) }
  }

  visible
}

fn folded(word: Str) -> Text {
  if word.is_ascii() { word } else { unicode.name_key(word) }
}

// The dots go after folding, which can make an i, as from ﬁ. Other marks may then combine with it.
fn folded_without_dots_on_i(word: Str) -> Text {
  // İ would fold to an i and a dot. Replacing it first spares most such words the rest of the work.
  var undotted = ""
  undotted.reserve(word.size)
  for c in word.chars {
    undotted.push_char(if c == 'İ' { 'i' } else { c })
  }

  if undotted.is_ascii() { return undotted }
  key = unicode.name_key(undotted)
  if not key.chars.has(dot_above) { return key }

  var plain = "", is_on_i = false
  for c in unicode.nfd(key).chars {
    if is_on_i and c == dot_above { continue }
    is_on_i = c == 'i' or (is_on_i and is_sorted_before_dot(c))
    plain.push_char(c)
  }

  unicode.nfc(plain)
}

// A normal form puts a mark that's below a letter, such as ị's, before one that's above it.
fn is_sorted_before_dot(c: Char) -> Bool {
  kind_of(c) is :mark and unicode.nfd("{dot_above}{c}") == "{c}{dot_above}"
}

// Says which characters of two bytes are letters that folding leaves alone. None of those combines
// with the letter before it, so a word of them is left alone too.
const is_folded_letter: List<Bool> = List.filled_by(0x800, code => is_own_key(code))

fn is_own_key(code: Int) -> Bool {
  c = Char.of(u32(code)) else return false
  unicode.is_letter(c) and unicode.name_key("{c}") == "{c}"
}

// The run's ASCII is already in lower case.
fn is_folded_word(run: [u8]) -> Bool {
  for at, byte in run {
    if byte < 0xc0 { continue }
    if byte >= 0xe0 or not is_folded_letter[Int(byte & 31) * 64 + (run[at + 1] & 63)] {
      return false
    }
  }

  true
}

// A numeral is a number that isn't a decimal digit, such as ½, ² or Ⅳ. It's a token by itself.
type Kind = letter_or_digit | mark | numeral | other

inline fn kind_of(c: Char) -> Kind {
  if c is 'a'..='z' | '0'..='9' or unicode.is_letter(c) { return :letter_or_digit }
  match unicode.category(c) {
    :decimal_number => :letter_or_digit
    :nonspacing_mark | :spacing_mark | :enclosing_mark => :mark
    :letter_number | :other_number => :numeral
    else => :other
  }
}
