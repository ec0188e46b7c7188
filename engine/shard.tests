test "the counts are right when the clock runs out" {
  var texts = Texts.new(), shards = List.filled(shard_count, Shard.new(1))
  shards[0].clock = u32.max_value() - u32(each(0..12))
  for record in 0..4 {
    texts.push([0, 4, 0])
    shards[0].add(0, [texts], record, record + 1, 5)
  }

  for left in reverse 0..4 {
    uncount(edit shards, [0, 4, 0])
    expect shards[0].holders(0) == left and shards[0].holders(4) == left
  }

  expect shards[0].list(0, 0)?.postings()
    == List.filled_by(4, at => Posting { record: u32(at), count: 2 })
}
