// The lemmas behind the claims in cells.stet.
part of cells

proof fn write_is_counted(roots: [Int], before: [Size?], after: [Size?], root: Int) {
  require is_free_root(roots, before, root), not is_free_root(roots, after, root)
  require before.size == after.size
  require every p in 0..before.size { p == root or (before[p] is none) == (after[p] is none) }
  claim free_root_count(roots, after) == free_root_count(roots, before) - 1

  count_differs_at(
    range_list(0, roots.size),
    root,
    p => is_free_root(roots, before, p),
    p => is_free_root(roots, after, p),
  )
}

proof fn join_is_counted(before: [Int], after: [Int], writes: [Size?], child: Int, parent: Int) {
  require is_root(before, child),
    is_root(before, parent),
    child != parent,
    writes.size == before.size
  claim if is_attached(before, after, child, parent) {
    root_count(after) == root_count(before) - 1
      and free_root_count(after, writes)
        == free_root_count(before, writes) - Int(writes[child] is none)
  }

  if is_attached(before, after, child, parent) {
    count_differs_at(
      range_list(0, before.size),
      child,
      p => is_root(before, p),
      p => is_root(after, p),
    )
  }
}

proof fn root_is_counted(roots: [Int], writes: [Size?], root: Int) {
  require is_root(roots, root)
  claim root_count(roots) > 0
  claim if is_free_root(roots, writes, root) { free_root_count(roots, writes) > 0 }

  prove range_list(0, roots.size)[root] == root
}

proof fn join_stays_balanced(before: Forest, after: Forest, writes: [Size?], a: Int, b: Int) {
  spec roots = before.roots()

  require roots.size == writes.size, is_root(roots, a), is_root(roots, b)
  require is_nearly_balanced(roots, before.skews(), writes)
  require if (writes[a] is none) == (writes[b] is none) {
    after.skews() == before.skews()
      and (is_attached(roots, after.roots(), a, b) or is_attached(roots, after.roots(), b, a))
  } else if writes[a] is none {
    is_attached(roots, after.roots(), a, b) and after.skews_only(before, a)
  } else {
    is_attached(roots, after.roots(), b, a) and after.skews_only(before, b)
  }

  claim is_nearly_balanced(after.roots(), after.skews(), writes)
}
