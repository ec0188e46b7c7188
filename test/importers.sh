#!/bin/sh
# Releases new programs that add the package as README.md says, and runs them.
set -eu
. test/helpers/importer.sh

awk '/^```stet/ { inside = 1; next } inside && /^```/ { exit } inside' README.md \
  | release readme "1 0.74" "2 0.24"

release suggesting "annual (1)" "attached (1)" <<'END'
import local/ranked_search { Index, simple_tokens }

fn main() {
  var mail = Index<Int>.new([3.0, 1.0])
  mail.put(1, ["Annual report", "The budget is attached."], simple_tokens)
  for each in mail.suggest("report a", 3, simple_tokens) {
    Console.print("{each.word} ({each.count})")
  }
}
END

release own_ids_and_tokens "inbox 1" "C++ (1)" <<'END'
import local/ranked_search { Index, Query }

data Place { folder: Text, number: Int }
data HasTab {}

fn split_at_spaces(text: Str) -> List<Text> fails HasTab {
  if text.has('\t') { fail HasTab {} }
  text.words().map(word => "{word}")
}

fn main() {
  var mail = Index<Place>.new([1.0])
  mail.put(Place { folder: "inbox", number: 1 }, ["C++ guide"], split_at_spaces)
  mail.put(Place { folder: "inbox", number: 2 }, ["C# guide"], split_at_spaces)
  mail.remove(Place { folder: "inbox", number: 2 })
  mail.compact()

  for hit in mail.search(Query.parse_unfinished("gui"), 10, split_at_spaces) {
    Console.print("{hit.id.folder} {hit.id.number}")
  }

  for each in mail.suggest("C", 10, split_at_spaces) {
    Console.print("{each.word} ({each.count})")
  }
}
END
