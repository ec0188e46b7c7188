type Token = a | b | c
data Record { title: List<Token>, body: List<Token>, is_removed: Bool }

fn Record.has(self, token: Token) -> Bool { @title.has(token) or @body.has(token) }

fn tokens_of(tokens: [Token]) -> List<Text> { tokens.map(token => "{token.name}") }

// A large record comes first, so that those after the last removal wait for their postings.
test "the holders are those that a scan of the records finds" (records: List<Record>) {
  var corpus = Corpus.new(2), present = Map<Int, Record>()
  _ = corpus.add([tokens_of(Token.all), []])
  _ = corpus.add([[], List.filled(5000, "x")])
  corpus.remove(0)
  for record in records {
    number = corpus.add([tokens_of(record.title), tokens_of(record.body)])
    if record.is_removed { corpus.remove(number) } else { present[number] = record }

    holders = Holders.of(corpus)
    for token in Token.all {
      term = corpus.term(token.name) else panic("the first record had every token")
      numbers = present.keys().filter(each => present[each].has(token))
      expect holders.count(corpus, term) == numbers.size
      expect holders.first(corpus, term) == (numbers.first() else no_record)
    }
  }
}
