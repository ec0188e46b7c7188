// What the engine does so that programs which import the package can be released. This project's
// own proof passes without any of it, so it can look like clutter. test/importers.sh checks that
// it's still in place, and slow/relying_on_claims.sh that it's enough.
//
// A function that has a `proved require` is `internal`, and never `pub`. Otherwise every importer
// would have to prove that requirement, and with it nearly all of the package's claims.
//
// An importer whose own claims rest on the package's does prove them again, and more strictly. A
// proof's lists, strings and numbers have no limit, but those of ordinary code do. This project may
// take for granted that a spec's call of ordinary code returns, while an importer has to prove that
// the arguments are within those limits. The functions below give it what it needs.

// Whether a list or a string of this size can be passed to ordinary code. Any that exists at run
// time can, so testing this first changes nothing that a claim says about a real call.
pub spec fn code_can_hold(size: Int) -> Bool { size <= Size.max_items() }

// Like `numbers.has(number)`, but for any Int, where that takes only a Size.
pub spec fn is_among(number: Int, numbers: [Size]) -> Bool { numbers.any(each => each == number) }
