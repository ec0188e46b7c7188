// Makes messages whose words are as common, and as long, as those of real mail.

import random { Rng }

const vocabulary_size = 300_000
const letters = "eeeeeetttttaaaaooooiiiinnnnsssshhhrrrddlllcuumwfgypbvkjxqz"
const accented: List<Text> = ["é", "è", "ü", "ö", "ñ", "ç", "å"]
const punctuation: List<Text> = [", ", ", ", ", ", ". ", ". ", "? ", ".\n\n", ": ", " - ", "'"]

// Common words are short, as in real text.
pub fn make_words(edit rng: Rng) -> List<Text> {
  var words = Set<Text>()
  while words.size < vocabulary_size {
    var word = ""
    for _ in 0..1 + u64(words.size).bit_width() / 4 + rng.below(3 + min(words.size / 100, 4)) {
      word.push_char(Char(letters[rng.below(letters.size)]))
    }

    if words.size > 100 and rng.chance(0.03) { word.add(accented[rng.below(accented.size)]) }
    words.add(word)
  }

  words.keys()
}

// Word n is about n times rarer than the first.
fn make_text(edit rng: Rng, words: [Text], length: Int) -> Text {
  var text = "", is_capital = true
  for _ in 0..length {
    rank = 0.6 * (F64(words.size) / 0.6).pow(rng.float()) - 0.6
    word = words[rank.to_int_clamped(0, words.size - 1)]
    if rng.chance(0.01) {
      text.add(word.upper_ascii())
    } else if is_capital or rng.chance(0.05) {
      text.add("{word[..1].upper_ascii()}{word[1..]}")
    } else {
      text.add(word)
    }

    gap = if rng.chance(0.14) { punctuation[rng.below(punctuation.size)][..] } else { " " }
    text.add(gap)
    is_capital = gap[0] is '.' | '?'
  }

  text.shrink_to_fit()
  text
}

pub data Message { subject: Text, body: Text }

// The lengths of bodies are log-normal, with a mean of about 130.
pub fn make_message(edit rng: Rng, words: [Text]) -> Message {
  var normal = -6.0
  for _ in 0..12 { normal += rng.float() }
  length = (4.37 + normal).exp().to_int_clamped(1, 20_000)
  Message {
    subject: make_text(edit rng, words, rng.between(2, 9)),
    body: make_text(edit rng, words, length),
  }
}
