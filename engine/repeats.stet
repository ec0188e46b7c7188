// Counts a phrase that repeats itself, by the method of Knuth, Morris and Pratt, which reads the
// text once. Comparing such a phrase afresh at each place could take its size times the text's.

import ./rising { is_rising }
import ./texts { is_match_at, is_phrase_at, occurrences_in }

const most_overlaps = 8

// Comparisons that start at different places can overlap only where the phrase has its first term
// again. So unless this is true, they read each of a text's terms only a few times.
pub inline fn is_repetitive(phrase: [u32]) -> Bool {
  phrase.size > most_overlaps and phrase.count(term => term == phrase[0]) > most_overlaps
}

internal fn count(text: [u32], phrase: [u32], endings: [u32]) -> Int {
  require phrase.size >= 1
  proved require is_rising(endings)
  claim result == occurrences_in(text, phrase, endings)

  fallbacks = fallbacks_of(phrase)
  var found = 0, matched: Size = 0
  for at in 0..text.size {
    // `matched` is the most of the phrase's first terms that the text so far ends with.
    invariant is_longest(text, at, phrase, matched)
    invariant found == range_list(0, max(at + 1 - phrase.size, 0))
      .count(start => is_match_at(text, start, phrase, endings))

    matched = advance(phrase, fallbacks, matched, text, at)
    proof whole_match(text, at + 1, phrase)
    if matched == phrase.size {
      found += Int(endings.is_empty() or (at + 1 < text.size and rising.has(endings, text[at + 1])))
    }
  }

  proof none_starts_late(text, phrase, endings, text.size)
  found
}

// For each number of terms that have matched, how many still do from the next place that could
// start a match.
fn fallbacks_of(phrase: [u32]) -> List<Size> {
  require phrase.size >= 1
  claim result.size == phrase.size and are_fallbacks(result, phrase)

  var fallbacks: List<Size> = [0]
  rest = phrase[1..]
  for at in 0..rest.size {
    fallbacks.push(advance(phrase, fallbacks, fallbacks[at], rest, at))
  }

  fallbacks
}

// Given how many of the phrase's terms match just before `at`, returns how many do just after it.
fn advance(phrase: [u32], fallbacks: [Size], matched: Size, text: [u32], at: Size) -> Size {
  proved require phrase.size >= 1 and at < text.size and matched <= fallbacks.size
  proved require are_fallbacks(fallbacks, phrase) and is_longest(text, at, phrase, matched)
  claim is_longest(text, at + 1, phrase, result)

  proof matches_grow(text, at, phrase)
  var size = matched
  while size == phrase.size or phrase[size] != text[at] {
    invariant every longer in size + 2..phrase.size + 1 {
      not ends_with(text, at + 1, phrase, longer)
    }

    decreases size

    if size == 0 { return 0 }
    proof shorter_matches(text, at, phrase, size)
    size = fallbacks[size - 1]
  }

  size + 1
}

// Whether the text before `end` ends with the first `size` terms of the phrase.
spec fn ends_with(text: [u32], end: Int, phrase: [u32], size: Int) -> Bool {
  opaque

  claim if result { 0 <= size <= phrase.size and size <= end <= text.size }
  claim if size == 0 and 0 <= end <= text.size { result }

  0 <= size <= phrase.size and size <= end <= text.size and text[end - size..end] == phrase[..size]
}

spec fn is_longest(text: [u32], end: Int, phrase: [u32], size: Int) -> Bool {
  ends_with(text, end, phrase, size)
    and every longer in size + 1..phrase.size + 1 { not ends_with(text, end, phrase, longer) }
}

spec fn are_fallbacks(fallbacks: [Size], phrase: [u32]) -> Bool {
  phrase.size >= 1 and every at, size in fallbacks { is_longest(phrase[1..], at, phrase, size) }
}

proof fn matches_grow(text: [u32], at: Int, phrase: [u32]) {
  require 0 <= at < text.size
  claim every size in 1..phrase.size + 1 {
    ends_with(text, at + 1, phrase, size)
      == (ends_with(text, at, phrase, size - 1) and phrase[size - 1] == text[at])
  }
}

// What has matched is part of the phrase, so the phrase alone says which shorter matches there are.
proof fn shorter_matches(text: [u32], end: Int, phrase: [u32], size: Int) {
  require size >= 1, ends_with(text, end, phrase, size)
  claim every shorter in 0..size {
    ends_with(text, end, phrase, shorter) == ends_with(phrase[1..], size - 1, phrase, shorter)
  }
}

proof fn whole_match(text: [u32], end: Int, phrase: [u32]) {
  claim ends_with(text, end, phrase, phrase.size) == is_phrase_at(text, end - phrase.size, phrase)
}

proof fn none_starts_late(text: [u32], phrase: [u32], endings: [u32], end: Int) {
  require phrase.size >= 1, max(text.size + 1 - phrase.size, 0) <= end
  decreases end
  claim range_list(0, end).count(start => is_match_at(text, start, phrase, endings))
    == range_list(0, max(text.size + 1 - phrase.size, 0))
      .count(start => is_match_at(text, start, phrase, endings))

  if end > max(text.size + 1 - phrase.size, 0) { none_starts_late(text, phrase, endings, end - 1) }
}
