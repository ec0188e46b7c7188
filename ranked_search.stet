// An in-memory full-text index over a program's own records, ranked by BM25.

pub module

import ./engine/tokens

// A simple tokeniser. A token is a run of letters and digits in any script, with its case folded.
// Accents count, but not whether they were typed as one character or two.
pub fn simple_tokens(text: Str) -> List<Text> { tokens.split(text) }
