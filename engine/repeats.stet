// Counts a phrase that repeats itself, by the method of Knuth, Morris and Pratt, which reads the
// text once. Comparing such a phrase afresh at each place could take its size times the text's.

import ./phrase { Phrase, are_terms_at, is_match_at, occurrences_in }
import ./rising

const most_overlaps = 8

// Comparisons that start at different places can overlap only where the phrase has its first term
// again. So unless this is true, they read each of a text's terms only a few times.
pub inline fn is_repetitive(terms: [u32]) -> Bool {
  terms.size > most_overlaps and terms.count(term => term == terms[0]) > most_overlaps
}

internal fn count(text: [u32], phrase: Phrase) -> Int {
  require phrase.terms.size >= 1
  proved require phrase.is_valid()
  claim result == occurrences_in(text, phrase)

  fallbacks = fallbacks_of(phrase.terms)
  var found = 0, matched: Size = 0
  for at in 0..text.size {
    // `matched` is the most of the phrase's first terms that the text so far ends with.
    invariant is_longest(text, at, phrase.terms, matched)
    invariant found == range_list(0, max(at + 1 - phrase.terms.size, 0))
      .count(start => is_match_at(text, start, phrase))

    matched = advance(phrase.terms, fallbacks, matched, text, at)
    proof whole_match(text, at + 1, phrase.terms)
    if matched == phrase.terms.size {
      found += Int(
        phrase.endings.is_empty()
          or (at + 1 < text.size and rising.has(phrase.endings, text[at + 1]))
      )
    }
  }

  proof none_starts_late(text, phrase, text.size)
  found
}

// For each number of terms that have matched, how many still do from the next place that could
// start a match.
fn fallbacks_of(terms: [u32]) -> List<Size> {
  require terms.size >= 1
  claim result.size == terms.size and are_fallbacks(result, terms)

  var fallbacks: List<Size> = [0]
  rest = terms[1..]
  for at in 0..rest.size {
    fallbacks.push(advance(terms, fallbacks, fallbacks[at], rest, at))
  }

  fallbacks
}

// Given how many of the phrase's terms match just before `at`, returns how many do just after it.
fn advance(terms: [u32], fallbacks: [Size], matched: Size, text: [u32], at: Size) -> Size {
  proved require terms.size >= 1 and at < text.size and matched <= fallbacks.size
  proved require are_fallbacks(fallbacks, terms) and is_longest(text, at, terms, matched)
  claim is_longest(text, at + 1, terms, result)

  proof matches_grow(text, at, terms)
  var size = matched
  while size == terms.size or terms[size] != text[at] {
    invariant every longer in size + 2..terms.size + 1 {
      not ends_with(text, at + 1, terms, longer)
    }

    decreases size

    if size == 0 { return 0 }
    proof shorter_matches(text, at, terms, size)
    size = fallbacks[size - 1]
  }

  size + 1
}

// Whether the text before `end` ends with the first `size` terms of the phrase.
spec fn ends_with(text: [u32], end: Int, terms: [u32], size: Int) -> Bool {
  opaque

  claim if result { 0 <= size <= terms.size and size <= end <= text.size }
  claim if size == 0 and 0 <= end <= text.size { result }

  0 <= size <= terms.size and size <= end <= text.size and text[end - size..end] == terms[..size]
}

spec fn is_longest(text: [u32], end: Int, terms: [u32], size: Int) -> Bool {
  ends_with(text, end, terms, size)
    and every longer in size + 1..terms.size + 1 { not ends_with(text, end, terms, longer) }
}

spec fn are_fallbacks(fallbacks: [Size], terms: [u32]) -> Bool {
  terms.size >= 1 and every at, size in fallbacks { is_longest(terms[1..], at, terms, size) }
}

proof fn matches_grow(text: [u32], at: Int, terms: [u32]) {
  require 0 <= at < text.size
  claim every size in 1..terms.size + 1 {
    ends_with(text, at + 1, terms, size)
      == (ends_with(text, at, terms, size - 1) and terms[size - 1] == text[at])
  }
}

// What has matched is part of the phrase, so the phrase alone says which shorter matches there are.
proof fn shorter_matches(text: [u32], end: Int, terms: [u32], size: Int) {
  require size >= 1, ends_with(text, end, terms, size)
  claim every shorter in 0..size {
    ends_with(text, end, terms, shorter) == ends_with(terms[1..], size - 1, terms, shorter)
  }
}

proof fn whole_match(text: [u32], end: Int, terms: [u32]) {
  claim ends_with(text, end, terms, terms.size) == are_terms_at(text, end - terms.size, terms)
}

proof fn none_starts_late(text: [u32], phrase: Phrase, end: Int) {
  require phrase.terms.size >= 1, max(text.size + 1 - phrase.terms.size, 0) <= end
  decreases end
  claim range_list(0, end).count(start => is_match_at(text, start, phrase))
    == range_list(0, max(text.size + 1 - phrase.terms.size, 0))
      .count(start => is_match_at(text, start, phrase))

  if end > max(text.size + 1 - phrase.terms.size, 0) { none_starts_late(text, phrase, end - 1) }
}
