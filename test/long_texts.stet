// Reads texts that have millions of quotes, brackets, stars, numerals, marks or invisible
// characters. If each of those meant another pass over the text, this would take hours.

import ranked_search { Index, Query, simple_tokens }

const count = 2_000_000

data Wrong { what: Text }

fn check(what: Str, is_right: Bool) {
  if not is_right { fail Wrong { what } }
}

fn check_quotes() {
  check("many phrases", Query.parse("-«a b» ".repeat(count)).excluded.size == count)
  check("nothing but quotes", Query.parse("“„".repeat(count)).optional.size == count)
  check("phrases in brackets", Query.parse(`("a b"),`.repeat(count)).optional.size == count + 1)
  brackets = "(".repeat(count)
  check("nothing but brackets", Query.parse(brackets) == Query.words(brackets))
  words = "été ".repeat(count) + "fin"
  check("a phrase that isn't closed", Query.parse("“{words}") == Query.phrase(words))
}

fn check_stars() {
  check("many prefixes", Query.parse(`a* "b c* " `.repeat(count)).optional.size == 2 * count)
  check("nothing but stars", Query.parse("*".repeat(count)) == Query.prefix("*".repeat(count - 1)))

  // A prefix that a query repeats is looked for once.
  var index = Index<Int>.new([1.0])
  index.put(1, [List.filled_by(100_000, n => "a{n}").join(" ")], simple_tokens)
  hits = index.search(Query.parse_unfinished("a* ".repeat(count) + "a"), 10, simple_tokens)
  check("one prefix many times", hits == index.search(Query.prefix("a"), 10, simple_tokens))
}

fn check_tokens() {
  check("many numerals", simple_tokens("1½".repeat(count)).size == 2 * count)
  check(
    "a word of dotted letters",
    simple_tokens("İi\u{307}".repeat(count)) == ["ii".repeat(count)],
  )
  (below, dots) = ("\u{323}".repeat(count), "\u{307}".repeat(count))
  check("many marks on an i", simple_tokens("İ{below}{dots}") == simple_tokens("i{below}"))
}

// The two records have to tie.
fn check_invisible(what: Str, piece: Str, visible: Str) {
  var index = Index<Int>.new([1.0])
  index.put(1, [piece.repeat(count) + " end"], simple_tokens)
  index.put(2, [visible.repeat(count) + " end"], simple_tokens)
  hits = index.search(Query.parse("„{piece.repeat(count)} end“"), 10, simple_tokens)
  check(what, hits.map(hit => hit.id) == [1, 2] and hits[0].score == hits[1].score)
}

fn main() {
  check_quotes()
  check_stars()
  check_tokens()
  check_invisible("many words", "Ver\u{ad}siche\u{ad}rung ", "Versicherung ")
  check_invisible("many words with no spaces", "é\u{2060}té—", "été—")
  check_invisible("one long word", "É\u{200d}", "É")
  check_invisible("nothing visible", "\u{feff}\u{ad}", "")
}
