import unicode

test "signs and quotes sort a search box's text into parts" {
  expect Query.parse(` budget +"annual report" -draft "next year" +2027`) == Query {
    required: [:phrase("annual report"), :phrase("2027")],
    optional: [:words("budget"), :phrase("next year")],
    excluded: [:phrase("draft")],
  }
}

test "a sign or a quote inside a word is just text" {
  expect Query.parse(`e-mail 3/4" c++`).optional
    == [:words("e-mail"), :words(`3/4"`), :words("c++")]
  expect Query.parse("-e-mail") == Query { excluded: [:phrase("e-mail")] }
}

test "a query that's half typed still means something" {
  expect Query.parse(`"annual rep`) == Query.phrase("annual rep")
  expect Query.parse("a - b")
    == Query { optional: [:words("a"), :words("b")], excluded: [:phrase("")] }
  expect Query.parse(" \u{3000}") == Query {}
}

test "only the star that ends a word or a phrase makes a prefix, and it's left out" {
  expect Query.parse(`a* +b.c* -d** e*f *g`) == Query {
    required: [:prefix("b.c")],
    optional: [:prefix("a"), :words("e*f"), :words("*g")],
    excluded: [:prefix("d*")],
  }

  expect Query.parse(`"a* b" "a b"*`).optional == [:phrase("a* b"), :phrase("a b"), :prefix("")]
  expect Query.parse("« a b*\u{a0} »") == Query.prefix(" a b")
  expect Query.parse("a*\u{2060}") == Query.words("a*\u{2060}")
}

table Key    | text: Str {
  letter     | "é"
  space      | " "
  wide_space | "\u{3000}"
  quote      | "\""
  curly      | "”"
  guillemet  | "«"
  plus       | "+"
  minus      | "-"
  star       | "*"
  bracket    | "("
}

fn text_of(keys: [Key]) -> Text { keys.map(key => "{key.text}").join("") }

fn Key.is_quote(self) -> Bool { self is :quote | :curly | :guillemet }

fn text_without_quotes(keys: [Key]) -> Text { text_of(keys.filter(key => not key.is_quote())) }

test "no letter is lost or repeated" (keys: List<Key>) {
  text = text_of(keys)
  query = Query.parse(text)
  letters = (query.required + query.optional + query.excluded).sum(part => match part {
    :words(inside) | :phrase(inside) | :prefix(inside) => inside.count("é")
  })

  expect letters == text.count("é")
}

// A stray sign would hide records from someone who never asked for that.
test "only a sign that starts the text or follows a space requires or excludes" (keys: List<Key>) {
  query = Query.parse(text_of(keys))
  var leading = List<Key>()
  for at, key in keys {
    if at == 0 or keys[at - 1] is :space | :wide_space { leading.push(key) }
  }

  (pluses, minuses) = (leading.count(key => key is :plus), leading.count(key => key is :minus))
  expect query.required.size <= pluses and query.excluded.size <= minuses

  // Those count unless they're inside a phrase.
  if not keys.any(key => key.is_quote()) {
    expect query.required.size == pluses and query.excluded.size == minuses
  }
}

const quotes: List<Text> = ["\"", "“", "”", "„", "«", "»"]

test "a phrase in any quotes means what it does in straight ones" (
  before: List<Key>,
  inside: List<Key>,
  after: List<Key>,
) {
  (start, phrase, end) = (text_without_quotes(before), text_without_quotes(inside), text_of(after))
  for lead in ["", "-", "{start} ", "{start} +", "{start} -", "{start} \"a\"", "{start} “a”"] {
    closed = Query.parse("{lead}\"{phrase}\"{end}")
    for opening in quotes[1..] {
      expect Query.parse("{lead}{opening}{phrase}") == Query.parse("{lead}\"{phrase}")
      for closing in quotes {
        expect Query.parse("{lead}{opening}{phrase}{closing}{end}") == closed
      }
    }
  }
}

test "only a straight quote ends a phrase that a straight one opened" (keys: List<Key>) {
  phrase = text_of(keys.filter(key => key is not :quote))
  for inner in quotes[1..] {
    whole = "{phrase}{inner}{phrase}"
    start = unicode.trim("x{whole}")[1..].strip_suffix("*")
    expected = if start is some(text) { Query.prefix(text) } else { Query.phrase(whole) }
    expect Query.parse("\"{whole}\"") == expected
  }
}

const punctuation: List<Text> = ["(", ")", "[", "]", ",", ";"]

test "brackets, commas and semicolons before a phrase change nothing" (
  before: List<Key>,
  chosen: List<u8>,
  after: List<Key>,
) {
  (start, end) = (text_without_quotes(before), text_of(after))
  marks = chosen.map(at => punctuation[at % punctuation.size]).join("")
  for lead in ["", "+", "-", "{start} ", "{start} +", "{start} -", "{start} \"a\"", "“a”"] {
    for opening in quotes {
      (marked, bare) = ("{lead}{marks}{opening}{end}", "{lead}{opening}{end}")
      expect Query.parse(marked) == Query.parse(bare)
      expect Query.parse_unfinished(marked) == Query.parse_unfinished(bare)
    }
  }
}

test "a quote is text if any other character comes before it in its word" {
  for code in 0..0x10000 {
    c = Char.of(u32(code)) else continue
    if c.is_space() or quotes.has("{c}") or punctuation.has("{c}") { continue }
    word = "({c},\"a"
    expect Query.parse("{word} b").optional == [:words(word), :words("b")]
  }
}

test "brackets group nothing, and stay in a word that opens no phrase" {
  expect Query.parse(`-(a b) ("c");`)
    == Query { optional: [:words("b)"), :phrase("c"), :words(");")], excluded: [:phrase("(a")] }
}

test "no quote opens a phrase after a letter" {
  word = "a{each(quotes)}b"
  expect Query.parse("{word} -{word} c")
    == Query { optional: [:words(word), :words("c")], excluded: [:phrase(word)] }
}

// These include single quotes, primes, and the quotes of Chinese and Japanese.
test "no other character opens or ends a phrase" {
  for code in 0..0x10000 {
    c = Char.of(u32(code)) else continue
    if quotes.has("{c}") { continue }
    expect Query.parse("“a{c}b”") == Query.phrase("a{c}b")
    expect Query.parse("{c}a b").optional.last() == Part.words("b")
  }
}

test "an unfinished word or phrase is a prefix with its sign, and also optional as it is" (
  before: List<Key>,
  inside: List<Key>,
) {
  start = "{text_without_quotes(before)} "
  earlier = Query.parse(start)
  word = "é{text_of(inside.filter(key => key is not :space | :wide_space))}é"
  phrase = "{text_without_quotes(inside)}é"
  for (opening, last) in [("", word), ("\"", phrase), ("«", phrase)] {
    whole: Part = if opening.is_empty() { :words(last) } else { :phrase(last) }
    expect Query.parse_unfinished("{start}{opening}{last}")
      == Query { ..earlier, optional: earlier.optional + [:prefix(last), whole] }
    expect Query.parse_unfinished("{start}+{opening}{last}") == Query {
      ..earlier,
      required: earlier.required + [:prefix(last)],
      optional: earlier.optional + [:phrase(last)],
    }
  }
}

test "text that ends in a space, a star or a closed phrase is read in the ordinary way" (
  keys: List<Key>,
) {
  (text, plain) = (text_of(keys), text_without_quotes(keys))
  for whole in ["{text} ", "{text}\u{3000}", "{text}*", "{plain} \"a\"", "{plain} +„a b“"] {
    expect Query.parse_unfinished(whole) == Query.parse(whole)
  }
}

// Each key would otherwise hide records that the finished query finds.
test "unfinished text excludes just what it would if it were finished" (keys: List<Key>) {
  text = text_of(keys)
  expect Query.parse_unfinished(text).excluded == Query.parse(text).excluded
  excluding = "{text_without_quotes(keys)} -{each("", "\"", "«")}dr"
  expect Query.parse_unfinished(excluding) == Query.parse(excluding)
}

test "a word straight after a closing quote is unfinished, and has no sign" {
  expect Query.parse_unfinished(`"a"-b`).optional == [:phrase("a"), :prefix("-b"), :words("-b")]
  expect Query.parse_unfinished("") == Query {}
}
