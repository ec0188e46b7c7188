test "signs and quotes sort a search box's text into parts" {
  expect Query.parse(` budget +"annual report" -draft "next year" +2027`) == Query {
    required: [:phrase("annual report"), :phrase("2027")],
    optional: [:words("budget"), :phrase("next year")],
    excluded: [:phrase("draft")],
  }
}

test "a sign or a quote inside a word is just text" {
  expect Query.parse(`e-mail 3/4" c++`).optional
    == [:words("e-mail"), :words(`3/4"`), :words("c++")]
  expect Query.parse("-e-mail") == Query { excluded: [:phrase("e-mail")] }
}

test "a query that's half typed still means something" {
  expect Query.parse(`"annual rep`) == Query.phrase("annual rep")
  expect Query.parse("a - b")
    == Query { optional: [:words("a"), :words("b")], excluded: [:phrase("")] }
  expect Query.parse(" \u{3000}") == Query {}
}

table Key    | text: Str {
  letter     | "é"
  space      | " "
  wide_space | "\u{3000}"
  quote      | "\""
  plus       | "+"
  minus      | "-"
}

test "no letter is lost or repeated" (keys: List<Key>) {
  text = keys.map(key => "{key.text}").join("")
  query = Query.parse(text)
  letters = (query.required + query.optional + query.excluded).sum(part => match part {
    :words(inside) | :phrase(inside) => inside.count("é")
  })

  expect letters == text.count("é")
}
