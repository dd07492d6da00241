// The lemmas behind the claims in equated.stet.
part of equated

// A tie between positions says the same as one between the places where its stretches start.
proof fn places_match(tie: Tie, size: Int, start: Int) {
  require tie.fits(size),
    start == if tie.is_reversed { 2 * size - tie.second - tie.length } else { tie.second }
  claim every labels: List<Int> {
    if labels.size == size {
      tie.holds_in(labels) == honors(labels, tie.first, start, tie.length)
    }
  }
}

proof fn values_are_kept<T: Owned + Equal>(before: EquatedArray<T>, after: EquatedArray<T>) {
  require is_merged(after.grouping(), before.grouping()),
    after.cells.writes == before.cells.writes,
    identical(after.log, before.log),
    keeps_values(before.grouping(), after.grouping(), before.cells.writes, before.log)
  claim after.keeps_values_of(before)
}

proof fn firsts_match_leaders(labels: [Int]) {
  require every label in labels { labels.get(label) == label }
  claim firsts(labels, labels.size).size
    == range_list(0, labels.size).count(p => labels.get(p) == p)

  count_at_most(
    labels.size,
    p => is_first(labels, p),
    p => labels.get(p) == p,
    p => labels.get(p) else 0,
  )
  count_at_most(
    labels.size,
    p => labels.get(p) == p,
    p => is_first(labels, p),
    p => labels.find(p) else 0,
  )
}
