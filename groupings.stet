// The terms in which claims speak of groups: how they're listed, and which positions a tie puts in
// one. Nothing here is compiled.
//
// A grouping is a list of labels, one for each position, that puts equal labels in one group. A
// chain of ties connects two positions exactly when every grouping that honors those ties has them
// together. Stretches are given by their places (see mirror.stet).

// Whatever `inner` has in one group, `outer` has in one too.
pub spec fn includes(outer: [Int], inner: [Int]) -> Bool {
  outer.size == inner.size and every p in 0..inner.size {
    every q in 0..inner.size {
      if inner[p] == inner[q] { outer[p] == outer[q] }
    }
  }
}

// Code could hold these labels, so they're among those that `every labels: List<Int>` covers.
pub spec fn is_storable(labels: [Int]) -> Bool {
  labels.size <= Size.max_items()
    and every label in labels { Int.min_value() <= label <= Int.max_value() }
}

// The positions that are in one group with this one, in ascending order.
pub spec fn group_of(labels: [Int], position: Int) -> [Int] {
  range_list(0, labels.size).filter(p => labels.get(p) == labels.get(position))
}

// The lowest position of each group that starts before `end`, in ascending order.
pub spec fn firsts(labels: [Int], end: Int) -> [Int] {
  range_list(0, end).filter(p => is_first(labels, p))
}

pub spec fn is_first(labels: [Int], position: Int) -> Bool {
  0 <= position < labels.size and not labels[..position].has(labels[position])
}

pub spec fn label_at(labels: [Int], place: Int) -> Int? {
  labels.get(if place < labels.size { place } else { 2 * labels.size - 1 - place })
}

// The two stretches' cells are grouped with each other at this distance from their starts.
pub spec fn honors_at(labels: [Int], place: Int, facing: Int, offset: Int) -> Bool {
  label_at(labels, place + offset) == label_at(labels, facing + offset)
}

pub spec fn honors(labels: [Int], place: Int, facing: Int, length: Int) -> Bool {
  every offset in 0..length { honors_at(labels, place, facing, offset) }
}

// A chain through the groups in `before` and the tie connects positions a and b.
pub spec fn connects(before: [Int], place: Int, facing: Int, length: Int, a: Int, b: Int) -> Bool {
  0 <= a < before.size and 0 <= b < before.size and every labels: List<Int> {
    if includes(labels, before) and honors(labels, place, facing, length) { labels[a] == labels[b] }
  }
}

// The tie connects positions a and b by itself, in an array of this size.
pub spec fn connects_alone(
  size: Int,
  place: Int,
  facing: Int,
  length: Int,
  a: Int,
  b: Int,
) -> Bool {
  opaque

  every labels: List<Int> {
    if labels.size == size and honors(labels, place, facing, length) {
      labels.get(a) == labels.get(b)
    }
  }
}

// A chain through the groups in `before` and the tie connects any two positions that `after` has in
// one group.
pub spec fn is_implied(before: [Int], place: Int, facing: Int, length: Int, after: [Int]) -> Bool {
  every labels: List<Int> {
    if includes(labels, before) and honors(labels, place, facing, length) {
      includes(labels, after)
    }
  }
}

pub proof fn group_is_listed(labels: [Int], position: Int) {
  spec listed = group_of(labels, position)
  claim every p in listed { 0 <= p < labels.size and labels[p] == labels.get(position) }
  claim every p in 0..labels.size {
    if labels[p] == labels.get(position) { listed.has(p) }
  }

  claim listed.strictly_sorted((a, b) => a < b)
}
