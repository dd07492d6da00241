// How the package compares two of the user's values, and how its claims speak of that.
//
// An importer's release proves many of the claims again for its own type of value. A proof that
// looks inside that type's `==` can fail, as for a list of records whose `==` may overflow. So `==`
// is used in just one place, and everything else goes through these words:
// - Code calls `are_equal`.
// - A claim about how that turned out says `agree` or `differ`. Neither holds if `==` panics or
//   never ends, so `not agree` doesn't imply `differ`.
// - A claim that a value shows, or is kept, says `are_alike`, which also holds for a NaN.
// - A claim that's about three values at once needs `has_consistent_equality`.
//
// `compare` is private, and only there to define the others. For the types that it tries,
// proved.stet proves that `are_equal` and `agree` mean `==`, and that `differ` means `!=`.
//
// One claim of `EquatedArray.set` does say `!=`, so that users can rely on it in their own terms. A
// release doesn't need that claim to rule out panics. It does need those of `add_write`, which a
// withdrawal calls, so they say `differ`.
import ./declarations { Declaration, value_of, written }

pub fn are_equal<T: Owned + Equal>(a: T, b: T) -> Bool {
  claim if result { agree(a, b) } else { differ(a, b) }

  compare(a, b) is some(true)
}

// A user's `==` may panic or never end, and the claims still need a value then. This never returns
// none, but since its result is optional, a proof takes it to be none in those cases (`stet doc
// PROVE-MORE.grows`). Without the loop, the prover would read a short `==` in place of this call,
// and some releases in slow/value_types.sh would fail.
fn compare<T: Owned + Equal>(a: T, b: T) -> Bool? {
  for _ in 0..1 { return a == b }
  none
}

// The claims are written in terms of these definitions, which are never compiled.

// `a == b` returns true.
pub spec fn agree<T: Owned + Equal>(a: T, b: T) -> Bool {
  opaque

  compare(a, b) is some(true)
}

// `a == b` returns false.
pub spec fn differ<T: Owned + Equal>(a: T, b: T) -> Bool {
  opaque

  compare(a, b) is some(false)
}

// The values are identical or equal. It takes both words, since a NaN isn't equal to itself, and
// 0.0 and -0.0 aren't identical.
pub spec fn are_alike<T: Owned + Equal>(a: T?, b: T?) -> Bool {
  identical(a, b) or (a is some(x) and b is some(y) and agree(x, y))
}

// Whether two of the written values are always alike when a third is like them both. That's so for
// the built-in `==`, but not for one that means "close enough". An importer has to prove some of
// the claims for its own type, so they mustn't assume anything about `==`.
pub spec fn has_consistent_equality<T: Owned + Equal>(log: [Declaration<T>]) -> Bool {
  opaque

  every i in log {
    every j in log {
      every k in log {
        (a, b, c) = (value_of(i), value_of(j), value_of(k))
        if a is not none and are_alike(a, b) and are_alike(a, c) { are_alike(b, c) }
      }
    }
  }
}

// Applies that to the writes at three turns.
pub proof fn likeness_spreads<T: Owned + Equal>(
  log: [Declaration<T>],
  i: Size?,
  j: Size?,
  k: Size?,
) {
  require has_consistent_equality(log)

  spec (a, b, c) = (written(log, i), written(log, j), written(log, k))
  claim if a is not none and are_alike(a, b) and are_alike(a, c) { are_alike(b, c) }
}
