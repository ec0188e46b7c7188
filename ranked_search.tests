// What only the package's own module can see. The tests of its behavior are in tests/.

test "replacing records over and over doesn't grow the index" {
  var index = Index<Int>.new([1.0])
  text = each("", "some words")
  for step in 0..1000 {
    index.put(step % 10, [text], simple_tokens)
    expect index.ids.size <= 20
  }

  for id in 0..10 { index.remove(id) }
  expect index.ids.is_empty()
}

test "removing one large record among many small ones frees it" {
  var index = Index<Int>.new([1.0])
  for id in 0..10 { index.put(id, ["small"], simple_tokens) }
  index.put(10, ["large ".repeat(100)], simple_tokens)
  index.remove(10)
  expect index.ids.size == 10
}

test "a full index refuses a record, but takes a replacement that fits" {
  var index = Index<Int>.new([1.0])
  index.put_tokens(0, [["a", "b"]], 6)
  index.put_tokens(1, [["c", "d"]], 6)
  before = index
  expect index.put_tokens(2, [[]], 6) fails Full {}
  expect index.put_tokens(1, [["x", "y", "z"]], 6) fails Full {}
  expect index == before

  index.put_tokens(1, [["x", "y"]], 6)
  index.remove(0)
  index.put_tokens(2, [["a", "b"]], 6)
  expect index.count() == 2
}
