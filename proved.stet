// A generic function is proved only for the types and closures that it's given. This gives `put` a
// tokeniser that can fail, which the demo's doesn't. The package's users can't import it.

import ./ranked_search { Index, simple_tokens }

pub data NotAscii {}

pub fn put_ascii(edit index: Index<Int>, id: Int, fields: [Str]) {
  claim if fails { identical(index, old index) }

  index.put(id, fields, text => if text.is_ascii() {
    simple_tokens(text)
  } else {
    fail NotAscii {}
  })
}
