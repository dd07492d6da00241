// The limits on a tie's work, which is counted in lookups: calls of `Forest.root`. They're plain
// numbers, and not worked out from the blocks' widths, so that slower code can't loosen them.
// Nothing here is compiled.

// An accepted tie may make this many, and as many again each time that it joins two blocks.
pub const lookups_per_join = 16

// A refused tie may make this many for each cell of its length.
pub const lookups_per_refused_cell = 6

// A tie of this length kept to those limits, given how many joins of blocks it left behind. If it's
// refused, it leaves none.
pub spec fn are_few_lookups(lookups: Int, is_accepted: Bool, length: Int, joins: Int) -> Bool {
  if is_accepted {
    lookups <= lookups_per_join * (1 + joins)
  } else {
    lookups <= lookups_per_refused_cell * max(length, 0) and joins == 0
  }
}
