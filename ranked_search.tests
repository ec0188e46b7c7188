// What only the package's own module can see. The tests of its behavior are in tests/.

test "replacing records over and over doesn't grow the index" {
  var index = Index<Int>.new([1.0])
  text = each("", "some words")
  for step in 0..1000 {
    index.put(step % 10, [text], simple_tokens)
    expect index.ids.size <= 20
  }

  for id in 0..10 { index.remove(id) }
  expect index.ids.is_empty()
}

test "removing one large record among many small ones frees it" {
  var index = Index<Int>.new([1.0])
  for id in 0..10 { index.put(id, ["small"], simple_tokens) }
  index.put(10, ["large ".repeat(100)], simple_tokens)
  index.remove(10)
  expect index.ids.size == 10
}
