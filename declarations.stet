// What the user has declared. An array keeps a log of the declarations that stand, and the rest of
// the package refers to one by its turn, which is its index in that log.

pub data Declaration<T: Owned> { number: Int, statement: Statement<T> }

// Each case is named after a call, and holds that call's arguments.
pub type Statement<T: Owned> = tie(Int, Int, Int) | tie_reversed(Int, Int, Int) | set(Int, T)

// Returns the value that was written at a turn, or none if that turn isn't a write.
pub fn value_at<T: Owned>(log: [Declaration<T>], turn: Int) -> read T? {
  if (try log.get(turn)).statement is :set(_, value) { value } else { none }
}

// All comparing of values goes through this. An importer's release proves many of the claims again
// for its own type, and a proof that looks inside that type's `==` can fail, as for a list of
// records whose `==` may overflow. So this tells its callers the outcome in opaque terms.
pub fn are_equal<T: Owned + Equal>(a: T, b: T) -> Bool {
  claim if result { agree(a, b) } else { differ(a, b) }

  compare(a, b) is some(true)
}

// A user's `==` may panic or never end, and the claims still need a value then. This never returns
// none, but since its result is optional, a proof takes it to be none in those cases (`stet doc
// PROVE-MORE.grows`). Without the loop, the prover would read a short `==` in place of this call,
// and some releases in slow/value_types.sh would fail.
fn compare<T: Owned + Equal>(a: T, b: T) -> Bool? {
  for _ in 0..1 { return a == b }
  none
}

// The claims are written in terms of these definitions, which are never compiled.

// `a == b` returns true.
pub spec fn agree<T: Owned + Equal>(a: T, b: T) -> Bool {
  opaque

  compare(a, b) is some(true)
}

// `a == b` returns false.
pub spec fn differ<T: Owned + Equal>(a: T, b: T) -> Bool {
  opaque

  compare(a, b) is some(false)
}

// The values are identical or equal. It takes both words, since a NaN isn't equal to itself, and
// 0.0 and -0.0 aren't identical.
pub spec fn are_alike<T: Owned + Equal>(a: T?, b: T?) -> Bool {
  identical(a, b) or (a is some(x) and b is some(y) and agree(x, y))
}

// Whether two of the written values are always alike when a third is like them both. That's so for
// the built-in `==`, but not for one that means "close enough". An importer has to prove some of
// the claims for its own type, so they mustn't assume anything about `==`.
pub spec fn has_consistent_equality<T: Owned + Equal>(log: [Declaration<T>]) -> Bool {
  opaque

  every i in log {
    every j in log {
      every k in log {
        (a, b, c) = (value_of(i), value_of(j), value_of(k))
        if a is not none and are_alike(a, b) and are_alike(a, c) { are_alike(b, c) }
      }
    }
  }
}

// The value that was written at a turn, if there is such a write.
pub spec fn written<T: Owned>(log: [Declaration<T>], turn: Size?) -> T? {
  value_of(try log.get(try turn))
}

pub spec fn value_of<T: Owned>(declaration: Declaration<T>) -> T? {
  if declaration.statement is :set(_, value) { value } else { none }
}

pub proof fn likeness_spreads<T: Owned + Equal>(
  log: [Declaration<T>],
  i: Size?,
  j: Size?,
  k: Size?,
) {
  require has_consistent_equality(log)

  spec (a, b, c) = (written(log, i), written(log, j), written(log, k))
  claim if a is not none and are_alike(a, b) and are_alike(a, c) { are_alike(b, c) }
}

pub proof fn likeness_of_writes<T: Owned + Equal>(
  log: [Declaration<T>],
  i: Declaration<T>,
  j: Declaration<T>,
  k: Declaration<T>,
) {
  require has_consistent_equality(log), any each in log { identical(i, each) }
  require any each in log { identical(j, each) }
  require any each in log { identical(k, each) }

  spec (a, b, c) = (value_of(i), value_of(j), value_of(k))
  claim if a is not none and are_alike(a, b) and are_alike(a, c) { are_alike(b, c) }
}
