// Text as people type it and paste it, from the search box to the scores.

import ranked_search { Index, Query, Suggestion, simple_tokens }
import ./helpers { found, hits_for, ids_found, index_of, index_of_pairs, shown }
import ./model { split_at_spaces }

fn mailbox() -> Index<Int> {
  index_of_pairs(
    [3.0, 1.0],
    [
      ("Annual report", "The budget is attached."),
      ("Expense report", "The budget for the annual picnic."),
      ("Bug report", "It crashes."),
    ],
  )
}

test "curly quotes and guillemets make a phrase, however they're paired" {
  typed = each(
    "“annual report”",
    "„annual report“",
    "”annual report”",
    "« annual report »",
    "»annual report«",
    "“annual report",
  )

  expect found(mailbox(), typed) == ["1 1.8106"]
}

test "a phrase in any quotes can be excluded" {
  typed = each(`budget -"annual report"`, "budget -“annual report”")
  expect found(mailbox(), typed) == ["2 0.3902"]
}

test "a phrase in any quotes can be required" {
  typed = each("+«annual report» budget", `+“annual report" budget`, "+“annual report”-budget")
  expect found(mailbox(), typed) == ["1 2.2806"]
}

test "curly quotes inside straight ones don't end the phrase" {
  expect found(mailbox(), `"the “annual” picnic"`) == ["2 1.5947"]
}

test "a quote inside a word opens no phrase, and nor does a single quote" {
  typed = each("annual” report", "‘annual report’", "'annual report'")
  expect found(mailbox(), typed) == ["1 1.8106", "2 0.7908", "3 0.4006"]
}

test "a word is found whether or not it has soft hyphens" {
  index = index_of(["Ver\u{ad}siche\u{ad}rung heute", "Versicherung heute", "rung"])
  word = each("Versicherung", "Versi\u{2060}cherung")
  expect found(index, word) == ["1 0.4345", "2 0.4345"]
  hits = hits_for(index, word)
  expect hits[0].score == hits[1].score
  expect found(index, "“versicherung heute”") == ["1 0.8689", "2 0.8689"]
  expect found(index, "rung") == ["3 1.1727"]
}

test "a caller's own tokeniser gets the invisible characters" {
  word = "co{each("\u{ad}", "\u{200d}", "\u{2060}", "\u{feff}")}op"
  var index = Index<Int>.new([1.0])
  index.put(1, [word], split_at_spaces)
  expect index.search(Query.parse("coop"), 10, split_at_spaces).is_empty()
  expect shown(index.search(Query.parse(word), 10, split_at_spaces)) == ["1 0.2877"]
}

test "a fraction is a word of its own" {
  index = index_of(["Pipe 1½ inch", "Pipe 1¼ inch", "Pipe ¾ inch", "Pipe 1 ½ inch"])
  expect found(index, "+1½") == ["1 1.0220", "4 1.0220"]
  expect ids_found(index, "pipe -1¼") == [3, 1, 4]
  expect found(index, "¾") == ["3 1.3113"]
  expect ids_found(index, "1¼") == [2, 1, 4]
  expect ids_found(index, "+1") == [1, 2, 4]
}

test "so is a subscript, a superscript or a Roman numeral" {
  index = index_of(["CO₂ sensor", "CO sensor", "Henry Ⅳ", "10²³ mm²x"])
  expect simple_tokens("10²³ mm²x") == ["10", "²", "³", "mm", "²", "x"]
  expect ids_found(index, "+CO₂") == [1]
  expect ids_found(index, "co") == [2, 1]
  expect ids_found(index, "ⅳ") == [3] and ids_found(index, "henry -Ⅳ") == []
}

test "İ is read as i, but the dotless ı is a letter of its own" {
  index = index_of(["İstanbul", "Istanbul", "I\u{307}zmir", "Işık"])
  for typed in ["istanbul", "İSTANBUL"] { expect found(index, typed) == ["1 0.6931", "2 0.6931"] }
  expect ids_found(index, "izmir") == [3]
  expect index.suggest("is", 10, simple_tokens) == [Suggestion { word: "istanbul", count: 2 }]
  expect ids_found(index, "Işık") == [4] and ids_found(index, "IŞIK") == []
}

test "a phrase after a bracket or a comma stays together" {
  index = index_of(["hex zinc bolt", "zinc hex bolt", "bolt hex"])
  for typed in [`("hex zinc")`, "[«hex zinc»]"] { expect found(index, typed) == ["1 0.5742"] }
  expect found(index, `"hex zinc","bolt hex"`) == ["1 0.5742", "3 0.2975"]
  expect ids_found(index, `bolt -("hex zinc")`) == [3, 2]
  for typed in [`(3/4") hex zinc`, `size:"hex zinc"`] {
    expect ids_found(index, typed) == [1, 2, 3]
  }
}

test "a sign after a bracket is text, and so are the quotes that follow it" {
  index = index_of(["hex zinc bolt", "zinc hexagon", "bolt"])
  expect found(index, `bolt (-"hex zinc")`) == ["1 1.5947", "3 0.5909", "2 0.4700"]
}

const spellings: List<Text> = [
  "i",
  "I",
  "İ",
  "ı",
  "ﬁ",
  "ß",
  "Σ",
  "1",
  "½",
  "Ⅳ",
  " ",
  "-",
  "\u{ad}",
  "\u{307}",
  "\u{323}",
]

test "a search for a suggested word matches as many records as the number beside it" (
  drawn: List<List<u8>>,
) {
  records = drawn.map(record => record.map(at => spellings[at % spellings.size]).join(""))
  index = index_of(records.map(record => record[..]))
  for start in spellings {
    for each in index.suggest(start, 1000, simple_tokens) {
      expect index.search(Query.parse(each.word), records.size, simple_tokens).size == each.count
    }
  }
}
