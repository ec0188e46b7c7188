import unicode

test split {
  ""                         => []
  " ,.- "                    => []
  "Hello, World"             => ["hello", "world"]
  "M8x20 hex-bolt!"          => ["m8x20", "hex", "bolt"]
  "ann@example.org"          => ["ann", "example", "org"]
  "«Été»\u{a0}ПРИВЕТ—Straße" => ["été", "привет", "strasse"]
  "हिन्दी भाषा"               => ["हिन्दी", "भाषा"]
  "a \u{2764}\u{fe0f} b"     => ["a", "b"]
}

test "an accent gives the same token however it was typed" {
  expect split("cafe\u{301}") == split("CAF\u{c9}")
  expect split("cafe") != split("café")
}

test "a word stays whole across a soft hyphen, a joiner or U+FEFF" {
  expect split("\u{feff}A\u{200d}b\u{ad}\u{ad}c\u{2060} d") == ["abc", "d"]
  expect split("cafe\u{ad}\u{301}") == ["café"] and split("café") == ["café"]
  expect split("\u{ad} \u{200d}\u{301}") == []
}

test "a zero-width space or non-joiner splits a word" {
  expect split("a\u{200b}b\u{200c}c") == ["a", "b", "c"]
}

test "texts that are joined by a space keep their tokens" (left: Text, right: Text) {
  expect split("{left} {right}") == split(left) + split(right)
  expect split(left).all(token => not token.is_empty())
}

const invisible: List<Char> = ['\u{ad}', '\u{200d}', '\u{2060}', '\u{feff}']

// An i has a dot above if the word is the same as one with the dot straight after that i.
fn plain_token(word: Str) -> Text {
  letters = unicode.nfd(unicode.name_key(word))
  for (dot, c) in unicode.char_indices(letters) {
    if c != '\u{307}' { continue }
    i = letters[..dot].find_last('i') else continue
    (start, end) = (letters[..=i], letters[i + 1..dot] + letters[dot + 2..])
    if unicode.nfd("{start}{c}{end}") == letters { return plain_token(start + end) }
  }

  unicode.nfc(letters)
}

// Reads a character at a time, and folds every word in the same way.
fn plain_split(text: Str) -> List<Text> {
  var tokens = List<Text>(), word = ""
  for c in "{text} ".chars {
    if invisible.has(c) { continue }
    is_accent = unicode.category(c) is :nonspacing_mark | :spacing_mark | :enclosing_mark
    if unicode.is_letter(c) or unicode.is_digit(c) or (is_accent and not word.is_empty()) {
      word.push_char(c)
      continue
    }

    if not word.is_empty() { tokens.push(plain_token(word)) }
    word.clear()
    if unicode.category(c).label is "No" | "Nl" { tokens.push(unicode.name_key("{c}")) }
  }

  tokens
}

test "any text is split as the plain version splits it" (text: Text) {
  expect split(text) == plain_split(text)
}

const pieces: List<Text> = [
  "a",
  "Z",
  "7",
  " ",
  ", ",
  "é",
  "É",
  "ß",
  "\u{301}",
  "’",
  "語",
  "½",
  "Ⅳ",
  "İ",
  "\u{307}",
  "😀",
  "\u{a0}",
  "\u{ad}",
  "\u{200b}",
  "\u{200c}",
  "\u{200d}",
  "\u{2060}",
  "\u{feff}",
]

test "tokens of any size can be anywhere in a block" (runs: List<(u8, u8)>) {
  text = runs.map(((piece, count)) => pieces[piece % pieces.size].repeat(count % 19)).join("")
  expect split(text) == plain_split(text)
}

test "a text can end anywhere in a block" {
  text = each("a", "a ", "é").repeat(each(0..=130))
  expect split(text) == plain_split(text)
}

test "each character of one or two bytes is folded as the plain version folds it" {
  for code in 0..0x800 {
    c = Char.of(u32(code)) else panic("the surrogates come later")
    text = "{c} A{c} {c}{c}e é{c} σ{c}"
    expect split(text) == plain_split(text)
  }
}

test "each format character splits a word unless it's one of the four invisible ones" {
  for code in 0..0x110000 {
    c = Char.of(u32(code)) else continue
    if unicode.category(c) is not :format { continue }
    expect split("a{c}b").join(" ") == if invisible.has(c) { "ab" } else { "a b" }
  }
}

// The rest don't use the plain version, so they hold even if that shares a mistake with `split`.

// Otherwise two sizes or names that differ only in that character would be taken for each other.
test "no letter or number of any kind is lost" {
  for code in 0..0x110000 {
    c = Char.of(u32(code)) else continue
    if unicode.category(c).label[0] is not 'L' | 'N' { continue }
    expect split("{c}").size == 1 and split("1{c}") != split("1")
  }
}

const numerals: List<Char> = List
  .filled_by(0x20000, code => Char.of(u32(code)) else ' ')
  .filter(c => unicode.category(c).label is "No" | "Nl")

test "a number that isn't a decimal digit is a token by itself, whatever is beside it" {
  (before, after) = (each(pieces), each("", "x", "7", "É", "\u{301}", "\u{ad}\u{301}é", "½"))
  for c in numerals {
    expect split("{before}{c}{after}") == split(before) + [unicode.fold_full("{c}")] + split(after)
  }
}

test "adding invisible characters anywhere changes no token" (
  drawn: Text,
  chosen: List<u8>,
  additions: List<(u16, u8)>,
) {
  for text in [drawn, chosen.map(piece => pieces[piece % pieces.size]).join("")] {
    var chars = text.char_list()
    for (at, which) in additions {
      chars.insert(at % (chars.size + 1), invisible[which % invisible.size])
      expect split(chars.map(c => "{c}").join("")) == split(text)
    }
  }
}

// Letters that are or end in a kind of i, and marks that go above, below and through them.
const dotted_pieces: List<Text> = [
  "i",
  "I",
  "İ",
  "ı",
  "í",
  "ị",
  "ﬁ",
  "z",
  "½",
  " ",
  "\u{ad}",
  "\u{301}",
  "\u{307}",
  "\u{323}",
  "\u{328}",
  "\u{334}",
  "\u{345}",
  "\u{20dd}",
]

fn dotted_text(chosen: [u8]) -> Text {
  chosen.map(piece => dotted_pieces[piece % dotted_pieces.size]).join("")
}

// The plain version starts again for each dot that it drops.
type Few = List<u8> where it.size <= 64

test "an i gives the same tokens however it and its dot are written" (before: Few, after: Few) {
  (start, end) = (dotted_text(before), dotted_text(after))
  tokens = split("{start}i{end}")
  for i in ["I", "İ", "i\u{307}", "I\u{307}", "I\u{ad}\u{307}"] {
    text = "{start}{i}{end}"
    expect split(text) == tokens and plain_split(text) == tokens
    expect split(unicode.nfc(text)) == tokens and split(unicode.nfd(text)) == tokens
  }

  expect split("{start}ı{end}") != tokens
}

test "only a dot that's directly above an i is dropped" {
  expect split("İ\u{301} Ị\u{307} İ\u{307} ﬁ\u{307}") == ["í", "ị", "i", "fi"]
  for word in ["ż", "iż", "j\u{307}", "ı\u{307}", "í\u{307}"] { expect split(word) == [word] }
}

// A dash that isn't ASCII keeps both words in one run. The marks make folding split some letters.
test "an odd word changes no later word of its run" {
  for code in 0..0x2000 {
    c = Char.of(u32(code)) else panic("the surrogates come later")
    word = "i{c}\u{323}"
    expect split("İ\u{ad}—{word}") == ["i"] + split(word) and split(word) == plain_split(word)
  }
}

// Otherwise a search for a word that was suggested would look for some other word.
test "each token reads back as itself" (drawn: Text, chosen: List<u8>) {
  for token in split("{drawn} {dotted_text(chosen)}") { expect split(token) == [token] }
}
