// The lemmas behind the claims in rings.stet.
part of rings

proof fn merged_is_described(layout: Layout, next: [Int], a: Int, b: Int) {
  require layout.labels.size == next.size, describes(layout, next)
  require 0 <= a < next.size, 0 <= b < next.size, layout.labels[a] != layout.labels[b]

  spec after = merged(layout, a, b)
  spec swapped = next.with_item_at(a, next[b]).with_item_at(b, next[a])
  claim describes(after, swapped)
}

// The members are the first ones round the ring from its start, and `at` comes next.
spec fn has_walked(layout: Layout, start: Int, members: [Int], at: Int) -> Bool {
  0 <= start < layout.labels.size
    and 0 < members.size <= layout.sizes[start]
    and (every i, member in members { is_along(layout, start, member, i) })
    and is_along(
      layout,
      start,
      at,
      if members.size == layout.sizes[start] { 0 } else { members.size },
    )
}

spec fn is_along(layout: Layout, start: Int, p: Int, distance: Int) -> Bool {
  require 0 <= start < layout.labels.size

  layout.labels.get(p) == layout.labels[start] and layout.distance(start, p) == distance
}

proof fn walk_starts(layout: Layout, next: [Int], start: Int) {
  require layout.labels.size == next.size, describes(layout, next), 0 <= start < next.size
  claim has_walked(layout, start, [start], next[start])
}

proof fn walk_goes_on(layout: Layout, next: [Int], start: Int, members: [Int], at: Int) {
  require layout.labels.size == next.size, describes(layout, next)
  require has_walked(layout, start, members, at), at != start
  claim has_walked(layout, start, members + [at], next[at])
  claim members.size < next.size

  pigeonhole_in_range(members + [at], member => member, 0, next.size)
}

proof fn walk_ends(layout: Layout, next: [Int], start: Int, members: [Int]) {
  require layout.labels.size == next.size, describes(layout, next)
  require has_walked(layout, start, members, start)
  claim members.all_distinct(member => member)
    and every member in members { 0 <= member < next.size }
  claim every p in 0..next.size { members.has(p) == (layout.labels[p] == layout.labels[start]) }

  prove every p in 0..next.size {
    if layout.labels[p] == layout.labels[start] { members[layout.distance(start, p)] == p }
  }
}

proof fn sorted_walk(sorted: [Int], walked: [Int], labels: [Int], start: Int) {
  require is_permutation(sorted, walked),
    every j in 0..sorted.size {
      every i in 0..j { sorted[i] <= sorted[j] }
    }

  require walked.all_distinct(member => member),
    every member in walked { 0 <= member < labels.size }
  require 0 <= start < labels.size,
    every p in 0..labels.size { walked.has(p) == (labels[p] == labels[start]) }
  claim sorted == group_of(labels, start)

  permutation_has_same_items(sorted, walked)
  permutation_distinct(sorted, walked, member => member)
  group_is_listed(labels, start)
  same_members_sorted(sorted, group_of(labels, start), (a, b) => a < b)
}
