#!/bin/sh
# Releases a program whose own claims rest on those of every call. It has to prove the package's
# claims again, for its own ids and tokeniser, and takes less for granted than the package's own
# `stet prove` does. That takes minutes. Run it from the package's folder after changing a proof.
set -eu
. test/helpers/importer.sh

release relying "inbox 1" "C++ (1)" <<'END'
import local/ranked_search { Hit, Index, Query, Suggestion }

data Place { folder: Text, number: Int }
data HasTab {}

fn split_at_spaces(text: Str) -> List<Text> fails HasTab {
  if text.has('\t') { fail HasTab {} }
  text.words().map(word => "{word}")
}

fn new_mailbox() -> Index<Place> {
  claim succeeds and result.count() == 0

  Index.new([1.0])
}

fn file(edit mail: Index<Place>, place: Place, text: Str) {
  claim if succeeds { mail.has(place) } else { identical(mail, old mail) }

  mail.put(place, [text], split_at_spaces)
}

fn shred(edit mail: Index<Place>, place: Place) {
  claim not mail.has(place) and mail.has_records_of(old mail, place)

  mail.remove(place)
  mail.compact()
}

fn find(mail: Index<Place>, typed: Str) -> List<Hit<Place>> {
  claim if succeeds {
    every hit in result { mail.has(hit.id) }
  }

  mail.search(Query.parse_unfinished(typed), 10, split_at_spaces)
}

fn complete(mail: Index<Place>, typed: Str) -> List<Suggestion> {
  claim fails == typed.has('\t')

  mail.suggest(typed, 10, split_at_spaces)
}

fn main() {
  var mail = new_mailbox()
  file(edit mail, Place { folder: "inbox", number: 1 }, "C++ guide")
  file(edit mail, Place { folder: "inbox", number: 2 }, "C# guide")
  shred(edit mail, Place { folder: "inbox", number: 2 })
  for hit in find(mail, "gui") { Console.print("{hit.id.folder} {hit.id.number}") }
  for each in complete(mail, "C") { Console.print("{each.word} ({each.count})") }
}
END
