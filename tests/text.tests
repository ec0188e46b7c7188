// Text as people type it and paste it, from the search box to the scores.

import ranked_search { Index, Query, simple_tokens }

fn mailbox() -> Index<Int> {
  var index = Index<Int>.new([3.0, 1.0])
  index.put(1, ["Annual report", "The budget is attached."], simple_tokens)
  index.put(2, ["Expense report", "The budget for the annual picnic."], simple_tokens)
  index.put(3, ["Bug report", "It crashes."], simple_tokens)
  index
}

// Each hit's id and score.
fn found(index: Index<Int>, typed: Str) -> List<Text> {
  index.search(Query.parse(typed), 10, simple_tokens).map(hit => "{hit.id} {hit.score.to_fixed(4)}")
}

test "curly quotes and guillemets make a phrase, however they're paired" {
  typed = each(
    "“annual report”",
    "„annual report“",
    "”annual report”",
    "« annual report »",
    "»annual report«",
    "“annual report",
  )

  expect found(mailbox(), typed) == ["1 1.8106"]
}

test "a phrase in any quotes can be excluded" {
  typed = each(`budget -"annual report"`, "budget -“annual report”")
  expect found(mailbox(), typed) == ["2 0.3902"]
}

test "a phrase in any quotes can be required" {
  typed = each("+«annual report» budget", `+“annual report" budget`, "+“annual report”-budget")
  expect found(mailbox(), typed) == ["1 2.2806"]
}

test "curly quotes inside straight ones don't end the phrase" {
  expect found(mailbox(), `"the “annual” picnic"`) == ["2 1.5947"]
}

test "a quote inside a word opens no phrase, and nor does a single quote" {
  typed = each("annual” report", "‘annual report’", "'annual report'")
  expect found(mailbox(), typed) == ["1 1.8106", "2 0.7908", "3 0.4006"]
}
