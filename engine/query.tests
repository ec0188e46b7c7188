test "signs and quotes sort a search box's text into parts" {
  expect Query.parse(` budget +"annual report" -draft "next year" +2027`) == Query {
    required: [:phrase("annual report"), :phrase("2027")],
    optional: [:words("budget"), :phrase("next year")],
    excluded: [:phrase("draft")],
  }
}

test "a sign or a quote inside a word is just text" {
  expect Query.parse(`e-mail 3/4" c++`).optional
    == [:words("e-mail"), :words(`3/4"`), :words("c++")]
  expect Query.parse("-e-mail") == Query { excluded: [:phrase("e-mail")] }
}

test "a query that's half typed still means something" {
  expect Query.parse(`"annual rep`) == Query.phrase("annual rep")
  expect Query.parse("a - b")
    == Query { optional: [:words("a"), :words("b")], excluded: [:phrase("")] }
  expect Query.parse(" \u{3000}") == Query {}
}

table Key    | text: Str {
  letter     | "é"
  space      | " "
  wide_space | "\u{3000}"
  quote      | "\""
  plus       | "+"
  minus      | "-"
}

test "no letter is lost or repeated" (keys: List<Key>) {
  text = keys.map(key => "{key.text}").join("")
  query = Query.parse(text)
  letters = (query.required + query.optional + query.excluded).sum(part => match part {
    :words(inside) | :phrase(inside) => inside.count("é")
  })

  expect letters == text.count("é")
}

// A stray sign would hide records from someone who never asked for that.
test "only a sign that starts the text or follows a space requires or excludes" (keys: List<Key>) {
  query = Query.parse(keys.map(key => "{key.text}").join(""))
  var leading = List<Key>()
  for at, key in keys {
    if at == 0 or keys[at - 1] is :space | :wide_space { leading.push(key) }
  }

  (pluses, minuses) = (leading.count(key => key is :plus), leading.count(key => key is :minus))
  expect query.required.size <= pluses and query.excluded.size <= minuses

  // Those count unless they're inside a phrase.
  if not keys.has(:quote) {
    expect query.required.size == pluses and query.excluded.size == minuses
  }
}
