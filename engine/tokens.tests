test split {
  ""                         => []
  " ,.- "                    => []
  "Hello, World"             => ["hello", "world"]
  "M8x20 hex-bolt!"          => ["m8x20", "hex", "bolt"]
  "ann@example.org"          => ["ann", "example", "org"]
  "«Été»\u{a0}ПРИВЕТ—Straße" => ["été", "привет", "strasse"]
  "हिन्दी भाषा"               => ["हिन्दी", "भाषा"]
  "a \u{2764}\u{fe0f} b"     => ["a", "b"]
}

test "an accent gives the same token however it was typed" {
  expect split("cafe\u{301}") == split("CAF\u{c9}")
  expect split("cafe") != split("café")
}

test "texts that are joined by a space keep their tokens" (left: Text, right: Text) {
  expect split("{left} {right}") == split(left) + split(right)
  expect split(left).all(token => not token.is_empty())
}
