// The lemmas behind the claims in equated.stet.
part of equated

proof fn writes_are_logged<T: Owned>(cells: Cells, log: [Declaration<T>]) {
  require follows(cells, facts_of(log))
  claim are_logged(cells.writes, log)

  writes_are_facts(cells, facts_of(log))
}

proof fn values_are_kept<T: Owned + Equal>(before: EquatedArray<T>, after: EquatedArray<T>) {
  require is_merged(after.grouping(), before.grouping()),
    after.cells.writes == before.cells.writes,
    before.log.is_prefix_of(after.log),
    keeps_values(before.grouping(), after.grouping(), before.cells.writes, before.log)
  claim after.keeps_values_of(before)

  writes_reach_roots(after.cells)
  prove every p in 0..after.size() {
    identical(after.known(p), value_shown(after.grouping(), before.cells.writes, before.log, p))
  }
}

proof fn firsts_match_leaders(labels: [Int]) {
  require every label in labels { labels.get(label) == label }
  claim firsts(labels, labels.size).size
    == range_list(0, labels.size).count(p => labels.get(p) == p)

  count_at_most(
    labels.size,
    p => is_first(labels, p),
    p => labels.get(p) == p,
    p => labels.get(p) else 0,
  )
  count_at_most(
    labels.size,
    p => labels.get(p) == p,
    p => is_first(labels, p),
    p => labels.find(p) else 0,
  )
}
