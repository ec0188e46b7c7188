// What a search asks for, as text and then as tokens.

import unicode

// Each token of `words` is looked for by itself. Those of a `phrase` have to be consecutive, and in
// one field. A `prefix` is a phrase whose last token matches any token that begins with it. A part
// that has no tokens is ignored.
pub type Part = words(Text) | phrase(Text) | prefix(Text)

// A record is found if it has all that's required, nothing that's excluded, and at least one word,
// phrase or prefix that's required or optional. Each of those that it has adds to its score, once.
pub data Query { required: List<Part> = [], optional: List<Part> = [], excluded: List<Part> = [] }

// Finds records that have any of these words.
pub fn Query.words(text: Str) -> Query { Query { optional: [:words(text)] } }

// Finds records that have this phrase.
pub fn Query.phrase(text: Str) -> Query { Query { optional: [:phrase(text)] } }

// Finds records that have this phrase, or one whose last word only begins as this one's does.
pub fn Query.prefix(text: Str) -> Query { Query { optional: [:prefix(text)] } }

// Reads what a person types into a search box, such as `budget +"annual report" -draft`.
//
// The quotes " “ ” „ « and » make a phrase, and one that isn't closed runs to the end. Only a sign,
// and then any of ( ) [ ] , and ; may come before the opening quote in its word. A leading +
// requires a word or a phrase, and a leading - excludes it. A * at the end of either makes it a
// prefix. Any text is accepted.
pub fn Query.parse(text: Str) -> Query { read_query(text, false) }

// Reads text that's still being typed. A last word or unclosed phrase with no space after it is a
// prefix. What `parse` would make of it is optional too, so nothing that `parse` finds is lost, and
// a record with the whole word scores more. If it's excluded or ends in a *, it's no different.
pub fn Query.parse_unfinished(text: Str) -> Query {
  (_, spaces) = unicode.split_suffix_where(text, c => c.is_space())
  read_query(text, spaces.is_empty())
}

fn read_query(text: Str, may_go_on: Bool) -> Query {
  var query = Query {}, rest = unicode.trim(text), starts_word = true
  while not rest.is_empty() {
    // Straight after a closing quote, as in "Star Wars"-themed, a sign is just text.
    sign = rest[0]
    is_signed = starts_word and sign is '+' | '-'
    (part, after) = read_part(if is_signed { rest[1..] } else { rest }, is_signed)
    is_unfinished = may_go_on and after is none
    match part {
      // As a prefix, -draft would first hide every record that has a word in "d".
      _ if is_signed and sign == '-' => query.excluded.push(part)
      :words(start) | :phrase(start) if is_unfinished => {
        query.add(:prefix(start), is_signed)
        query.add(part, false)
      }
      else => query.add(part, is_signed)
    }

    following = after else break
    rest = unicode.trim(following)
    starts_word = rest.size < following.size
  }

  query
}

fn Query.add(edit self, take part: Part, is_required: Bool) {
  if is_required { @required.push(part) } else { @optional.push(part) }
}

// A quote still opens a phrase after these, as in ("hex zinc") or "hex","zinc".
const before_phrase = ascii_set("()[],;")

// Returns the part that the text begins with, and what follows it, which is none if no space or
// quote ends the part.
fn read_part(text: Str, is_signed: Bool) -> (Part, Str?) {
  var rest = text[text.skip(0, before_phrase)..]

  // Only a straight quote closes a straight one, so a pasted sentence can have others inside it.
  if rest.strip_prefix("\"") is some(quoted) {
    (phrase, after) = quoted.cut('"')
    return (phrase_or_prefix(phrase), after)
  }

  // Languages pair the other quotes differently, so any quote closes one.
  if rest.next_char() is some(opening) and is_quote(opening) {
    (phrase, closing) = unicode.split_prefix_where(rest, c => not is_quote(c))
    if closing.is_empty() { return (phrase_or_prefix(phrase), none) }
    return (phrase_or_prefix(phrase), closing[closing.first_chars(1).size..])
  }

  // A signed word's tokens stay together, or -e-mail would exclude every record that says "mail".
  (word, following) = unicode.split_prefix_where(text, c => not c.is_space())
  after: Str? = if following.is_empty() { none } else { following }
  if word.strip_suffix("*") is some(start) { return (:prefix(start), after) }
  (if is_signed { :phrase(word) } else { :words(word) }, after)
}

fn phrase_or_prefix(quoted: Str) -> Part {
  (text, _) = unicode.split_suffix_where(quoted, c => c.is_space())
  if text.strip_suffix("*") is some(start) { :prefix(start) } else { :phrase(quoted) }
}

fn is_quote(c: Char) -> Bool { c is '"' | '“' | '”' | '„' | '«' | '»' }

// These tokens in a row, and then any token that starts with the prefix, if there is one.
pub data Clause { tokens: List<Text>, prefix: Text? = none }

// A query as clauses of one or more tokens, with no repeats. `scored` has the required ones and
// then the optional ones, which is the order that their scores are added in.
pub data Clauses { scored: List<Clause>, required_count: Size, excluded: List<Clause> }

pub fn clauses_of<E>(query: Query, tokenize: fn(Str) -> List<Text> fails E) -> Clauses fails E {
  var scored = Set<Clause>(), excluded = Set<Clause>()
  add_clauses(query.required, tokenize, edit scored)
  required_count = scored.size
  add_clauses(query.optional, tokenize, edit scored)
  add_clauses(query.excluded, tokenize, edit excluded)
  Clauses { scored: scored.into_list(), required_count, excluded: excluded.into_list() }
}

fn add_clauses<E>(
  parts: [Part],
  tokenize: fn(Str) -> List<Text> fails E,
  edit clauses: Set<Clause>,
) {
  for part in parts {
    match part {
      :words(text) => {
        tokens = tokenize(text)
        for token in take tokens { clauses.put(Clause { tokens: [token] }) }
      }
      :phrase(text) => {
        tokens = tokenize(text)
        if not tokens.is_empty() { clauses.put(Clause { tokens }) }
      }
      :prefix(text) => {
        var tokens = tokenize(text)
        prefix = tokens.pop()
        if prefix is not none { clauses.put(Clause { tokens, prefix }) }
      }
    }
  }
}
