// The lemmas behind the claims in cells.stet.
part of cells

proof fn write_is_counted<T: Owned + Equal>(roots: [Int], before: [T?], after: [T?], root: Int) {
  require is_free_root(roots, before, root), not is_free_root(roots, after, root)
  require before.size == after.size
  require every p in 0..before.size { p == root or (before[p] is none) == (after[p] is none) }
  claim free_root_count(roots, after) == free_root_count(roots, before) - 1

  count_differs_at(
    range_list(0, roots.size),
    root,
    p => is_free_root(roots, before, p),
    p => is_free_root(roots, after, p),
  )
}

proof fn join_is_counted<T: Owned + Equal>(
  before: [Int],
  after: [Int],
  values: [T?],
  child: Int,
  parent: Int,
) {
  require is_root(before, child),
    is_root(before, parent),
    child != parent,
    values.size == before.size
  claim if is_attached(before, after, child, parent) {
    root_count(after) == root_count(before) - 1
      and free_root_count(after, values)
        == free_root_count(before, values) - Int(values[child] is none)
  }

  if is_attached(before, after, child, parent) {
    count_differs_at(
      range_list(0, before.size),
      child,
      p => is_root(before, p),
      p => is_root(after, p),
    )
  }
}

proof fn root_is_counted<T: Owned + Equal>(roots: [Int], values: [T?], root: Int) {
  require is_root(roots, root)
  claim root_count(roots) > 0
  claim if is_free_root(roots, values, root) { free_root_count(roots, values) > 0 }

  prove range_list(0, roots.size)[root] == root

  count_range(range_list(0, roots.size), p => is_root(roots, p))
  count_range(range_list(0, roots.size), p => is_free_root(roots, values, p))
}
