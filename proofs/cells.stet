// The lemmas behind the claims in cells.stet.
part of cells

proof fn write_is_counted<T: Owned + Equal>(roots: [Int], before: [T?], after: [T?], root: Int) {
  require is_free_root(roots, before, root), not is_free_root(roots, after, root)
  require before.size == after.size
  require every p in 0..before.size { p == root or (before[p] is none) == (after[p] is none) }
  claim free_root_count(roots, after) == free_root_count(roots, before) - 1

  count_differs_at(
    range_list(0, roots.size),
    root,
    p => is_free_root(roots, before, p),
    p => is_free_root(roots, after, p),
  )
}

proof fn write_keeps_values<T: Owned + Equal>(roots: [Int], before: [T?], after: [T?], root: Int) {
  require roots.size == before.size, every p in 0..roots.size { is_root(roots, roots[p]) }
  require has_values_at_roots(roots, before), is_free_root(roots, before, root)
  require before.size == after.size
  require every p in 0..before.size { p == root or identical(before[p], after[p]) }
  claim has_values_at_roots(roots, after)
}

proof fn join_is_counted<T: Owned + Equal>(
  before: [Int],
  after: [Int],
  values: [T?],
  child: Int,
  parent: Int,
) {
  require is_root(before, child),
    is_root(before, parent),
    child != parent,
    values.size == before.size
  claim if is_attached(before, after, child, parent) {
    root_count(after) == root_count(before) - 1
      and free_root_count(after, values)
        == free_root_count(before, values) - Int(values[child] is none)
  }

  if is_attached(before, after, child, parent) {
    count_differs_at(
      range_list(0, before.size),
      child,
      p => is_root(before, p),
      p => is_root(after, p),
    )
  }
}

proof fn root_is_counted<T: Owned + Equal>(roots: [Int], values: [T?], root: Int) {
  require is_root(roots, root)
  claim root_count(roots) > 0
  claim if is_free_root(roots, values, root) { free_root_count(roots, values) > 0 }

  prove range_list(0, roots.size)[root] == root
}

proof fn join_keeps_values<T: Owned + Equal>(
  before: [Int],
  after: [Int],
  values: [T?],
  a: Int,
  b: Int,
) {
  require before.size == values.size, every p in 0..before.size { is_root(before, before[p]) }
  require has_values_at_roots(before, values), is_root(before, a), is_root(before, b)
  require values[a] is none or values[b] is none or are_alike(values[a], values[b])
  require (is_attached(before, after, a, b) and (values[a] is none or values[b] is not none))
    or (is_attached(before, after, b, a) and (values[b] is none or values[a] is not none))
  claim every p in 0..after.size { is_root(after, after[p]) }
  claim has_values_at_roots(after, values)
}

proof fn join_stays_balanced<T: Owned + Equal>(
  before: Forest,
  after: Forest,
  values: [T?],
  a: Int,
  b: Int,
) {
  spec roots = before.roots()

  require roots.size == values.size, is_root(roots, a), is_root(roots, b)
  require is_nearly_balanced(roots, before.skews(), values)
  require if (values[a] is none) == (values[b] is none) {
    after.skews() == before.skews()
      and (is_attached(roots, after.roots(), a, b) or is_attached(roots, after.roots(), b, a))
  } else if values[a] is none {
    is_attached(roots, after.roots(), a, b) and after.skews_only(before, a)
  } else {
    is_attached(roots, after.roots(), b, a) and after.skews_only(before, b)
  }

  claim is_nearly_balanced(after.roots(), after.skews(), values)
}
