// The lemmas behind the claims in equated.stet.
part of equated

// A tie between positions says the same as one between the places where its stretches start.
proof fn places_match(tie: Tie, size: Int, start: Int) {
  require tie.fits(size),
    start == if tie.is_reversed { 2 * size - tie.second - tie.length } else { tie.second }
  claim every labels: List<Int> {
    if labels.size == size {
      tie.holds_in(labels) == honors(labels, tie.first, start, tie.length)
    }
  }
}

proof fn values_are_kept<T: Owned + Equal>(before: EquatedArray<T>, after: EquatedArray<T>) {
  require is_merged(after.grouping(), before.grouping()),
    identical(after.cells.values, before.cells.values)
  claim after.keeps_values_of(before)
}
