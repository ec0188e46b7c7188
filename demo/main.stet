// A parts catalogue that favors names over descriptions.

import ranked_search { Index, Query, simple_tokens }

data Item { code: Text, name: Text, description: Text }

const catalogue: List<Item> = [
  Item { code: "B-10", name: "Hex bolt", description: "Zinc plated steel, M8" },
  Item { code: "B-11", name: "Carriage bolt", description: "Brass, with a hex nut" },
  Item { code: "N-20", name: "Wing nut", description: "Steel. Fits any M8 hex bolt" },
  Item { code: "W-30", name: "Washer", description: "Stainless steel" },
]

fn show(index: Index<Text>, typed: Str) {
  hits = index.search(Query.parse(typed), 3, simple_tokens)
  Console.print("{typed}: {hits.map(hit => "{hit.id} ({hit.score.to_fixed(2)})").join(", ")}")
}

fn main() {
  var index = Index<Text>.new([3.0, 1.0])  // The weights of a name and a description.
  for item in catalogue {
    index.put(item.code, [item.name, item.description], simple_tokens)
  }

  show(index, "hex bolt")
  show(index, `"hex bolt"`)
  show(index, "+steel -zinc nut")

  Console.print("B-10 is withdrawn, and W-30 gets a new description.")
  index.remove("B-10")
  index.put("W-30", ["Washer", "Goes under a hex bolt"], simple_tokens)
  show(index, `"hex bolt"`)
}
