// What's looked for in a field's text. A single word is a phrase of one token, and so is a prefix
// of one token.

import ./rising { is_rising }

// These terms in a row, and then any one of the endings if there are any. Those are the terms that
// a prefix's last token stands for, in order. They can be very many, so a phrase only borrows them.
pub data Phrase { terms: List<u32> = [], endings: [u32] = [] }

// How many tokens a match has.
pub inline fn Phrase.size(self) -> Int { @terms.size + Int(not @endings.is_empty()) }

// An empty phrase stands for one that has a token which is in no record, so nothing matches it.
pub inline fn Phrase.is_empty(self) -> Bool { @terms.is_empty() and @endings.is_empty() }

// Its endings have to be in order for them to be searched.
pub spec fn Phrase.is_valid(self) -> Bool { is_rising(@endings) }

// How often a text has the phrase. The occurrences may overlap.
pub spec fn occurrences_in(text: [u32], phrase: Phrase) -> Int {
  opaque

  claim 0 <= result <= text.size

  range_list(0, text.size).count(at => is_match_at(text, at, phrase))
}

pub spec fn is_match_at(text: [u32], at: Int, phrase: Phrase) -> Bool {
  are_terms_at(text, at, phrase.terms)
    and is_ending_at(text, at + phrase.terms.size, phrase.endings)
}

pub spec fn is_ending_at(text: [u32], at: Int, endings: [u32]) -> Bool {
  endings.is_empty() or (0 <= at < text.size and endings.has(text[at]))
}

pub spec fn are_terms_at(text: [u32], at: Int, terms: [u32]) -> Bool {
  0 <= at <= text.size - terms.size and text[at..at + terms.size] == terms
}
