// The default tokeniser.

import unicode

pub fn split(text: Str) -> List<Text> {
  var tokens = List<Text>(), start = 0
  for (at, c) in unicode.char_indices(text) {
    // A mark, such as an accent or a vowel sign, continues a word but doesn't begin one.
    if is_letter_or_digit(c) or (start < at and is_mark(c)) { continue }
    if start < at { tokens.push(folded(text[start..at])) }
    start = at + c.utf8_size()
  }

  if start < text.size { tokens.push(folded(text[start..])) }
  tokens
}

fn is_letter_or_digit(c: Char) -> Bool {
  if Int(c) < 128 { return c is 'a'..='z' | 'A'..='Z' | '0'..='9' }
  unicode.is_letter(c) or unicode.is_digit(c)
}

fn is_mark(c: Char) -> Bool {
  Int(c) >= 128 and unicode.category(c) is :nonspacing_mark | :spacing_mark | :enclosing_mark
}

fn folded(word: Str) -> Text {
  if word.is_ascii() { word.lower_ascii() } else { unicode.name_key(word) }
}
