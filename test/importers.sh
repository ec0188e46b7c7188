#!/bin/sh
# Releases new programs that add the package as README.md says, and runs them.
set -eu
. test/helpers/importer.sh

# engine/importers.stet gives the reasons for the first two checks.
awk '/^[a-z ]*fn / { name = FILENAME ": " $0; is_pub = $1 == "pub" }
  is_pub && /^ *proved require/ { print "Importers would have to prove " name; is_pub = 0; found = 1 }
  END { exit found }' ./*.stet engine/*.stet engine/proofs/*.stet

# keeps FILE FUNCTION TEXT checks that a function still has a line that an importer's proof needs.
# Running that proof takes minutes, so it's left to slow/relying_on_claims.sh.
keeps() {
  sed -n "/^[a-z ]*fn $2(/,/^}/p" "engine/$1" | grep -qF "$3" && return
  echo "$2 in engine/$1 has lost what importers need. See engine/importers.stet."
  return 1
}

keeps vocabulary.stet Vocabulary.term_of importers.code_can_hold
keeps vocabulary.stet Vocabulary.terms_under importers.code_can_hold
keeps sought.stet phrase_before importers.code_can_hold
keeps peaks.stet ceiling_is_safe importers.code_can_hold
keeps proofs/margins.stet sum_over importers.is_among
keeps faithful.stet occurrences_agree "For importers"

awk '/^```stet/ { inside = 1; next } inside && /^```/ { exit } inside' README.md \
  | release readme "1 0.74" "2 0.24" "[3, 1, 2]" "[1]" "[1]" "annual 3" "attached 1" "after 1"

release suggesting "annual (1)" "attached (1)" <<'END'
import local/ranked_search { Index, simple_tokens }

fn main() {
  var mail = Index<Int>.new([3.0, 1.0])
  mail.put(1, ["Annual report", "The budget is attached."], simple_tokens)
  for each in mail.suggest("report a", 3, simple_tokens) {
    Console.print("{each.word} ({each.count})")
  }
}
END

release own_ids_and_tokens "inbox 1" "C++ (1)" <<'END'
import local/ranked_search { Index, Query }

data Place { folder: Text, number: Int }
data HasTab {}

fn split_at_spaces(text: Str) -> List<Text> fails HasTab {
  if text.has('\t') { fail HasTab {} }
  text.words().map(word => "{word}")
}

fn main() {
  var mail = Index<Place>.new([1.0])
  mail.put(Place { folder: "inbox", number: 1 }, ["C++ guide"], split_at_spaces)
  mail.put(Place { folder: "inbox", number: 2 }, ["C# guide"], split_at_spaces)
  mail.remove(Place { folder: "inbox", number: 2 })
  mail.compact()

  for hit in mail.search(Query.parse_unfinished("gui"), 10, split_at_spaces) {
    Console.print("{hit.id.folder} {hit.id.number}")
  }

  for each in mail.suggest("C", 10, split_at_spaces) {
    Console.print("{each.word} ({each.count})")
  }
}
END

release every_call "true 1" "a" "a" "a" "a" "a" "a" "bolt (1)" "true 0" "1" <<'END'
import local/ranked_search { Index, Query, simple_tokens }

// A tokeniser may do things that no claim can describe.
fn logged_tokens(text: Str) -> List<Text> {
  Log.line("reading {text.size} bytes")
  simple_tokens(text)
}

fn main() {
  var parts = Index<Text>.new([1.0]), calls = 0
  parts.put("a", ["Hex bolt"], text => {
    calls += 1
    simple_tokens(text)
  })

  Console.print("{parts.has("a")} {parts.count()}")
  queries = [
    Query.words("bolt"),
    Query.phrase("hex bolt"),
    Query.prefix("hex b"),
    Query.parse("+hex -nut"),
    Query.parse_unfinished("he"),
    Query { required: [:words("hex")] },
  ]

  for query in queries {
    for hit in parts.search(query, 10, logged_tokens) { Console.print(hit.id) }
  }

  for each in parts.suggest("b", 10, logged_tokens) { Console.print("{each.word} ({each.count})") }
  was_there = parts.remove("a")
  parts.compact()
  Console.print("{was_there} {parts.count()}")
  Console.print("{calls}")
}
END
