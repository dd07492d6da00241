// The lemmas behind the claims in paths.stet.
part of paths

// The search has reached `at`. The joins before `limit` connect that to its next goal, and to none
// of the positions that it has left.
spec fn is_on_the_way(
  forest: Forest,
  to: Int,
  hops: [Hop],
  at: Int,
  ahead: [Crossing],
  limit: Int,
) -> Bool {
  opaque

  0 <= limit <= forest.journal.size - ahead.size
    and forest.are_joined(limit, at, goal_after(ahead, ahead.size, to))
    and (every hop in hops { not forest.are_joined(limit, hop.from, at) })
    and (every k, crossing in ahead {
      limit <= crossing.join < forest.journal.size - k
        and forest.are_joined(crossing.join, at, crossing.from)
        and forest.are_joined(crossing.join, crossing.to, goal_after(ahead, k, to))
    })
    and (every k in 0..ahead.size {
      every j in 0..k { ahead[k].join < ahead[j].join }
    })
    and every crossing in ahead {
      every hop in hops { not forest.are_joined(crossing.join, hop.from, crossing.to) }
    }
}

// Where the path has to go after it has made the crossing at this index.
spec fn goal_after(ahead: [Crossing], index: Int, to: Int) -> Int {
  ahead.get(index - 1)?.from else to
}

spec fn is_crossing(forest: Forest, pairs: [(Int, Int)], crossing: Crossing) -> Bool {
  Crossing { from, to, join } = crossing
  0 <= join < forest.journal.size
    and 0 <= from < forest.roots().size
    and 0 <= to < forest.roots().size
    and (pairs.get(join) == (from, to) or pairs.get(join) == (to, from))
    and not forest.are_joined(join, from, to)
    and forest.are_joined(join + 1, from, to)
}

proof fn stay_joined(forest: Forest, count: Int, later: Int) {
  require 0 <= count <= later <= forest.journal.size
  claim every a: Int {
    every b: Int {
      if forest.are_joined(count, a, b) { forest.are_joined(later, a, b) }
    }
  }

  trees_grow(forest, count, later)
}

proof fn crossing_is_planned(
  forest: Forest,
  to: Int,
  hops: [Hop],
  at: Int,
  ahead: [Crossing],
  limit: Int,
  crossing: Crossing,
) {
  spec goal = goal_after(ahead, ahead.size, to)
  spec join = crossing.join

  require is_on_the_way(forest, to, hops, at, ahead, limit), 0 <= join < forest.journal.size
  require not forest.are_joined(join, at, goal)
  require forest.are_joined(join, at, crossing.from), forest.are_joined(join, crossing.to, goal)

  claim is_on_the_way(forest, to, hops, at, ahead + [crossing], join)

  if limit <= join { stay_joined(forest, limit, join) }
  stay_joined(forest, join, limit)
}

proof fn crossing_is_made(
  forest: Forest,
  pairs: [(Int, Int)],
  to: Int,
  hops: [Hop],
  ahead: [Crossing],
  limit: Int,
  hop: Hop,
) {
  require ahead.size > 0, is_on_the_way(forest, to, hops, hop.from, ahead, limit)
  require every crossing in ahead { is_crossing(forest, pairs, crossing) }

  spec last = ahead[ahead.size - 1]

  require hop.from == last.from, hop.to == last.to

  claim is_on_the_way(forest, to, hops + [hop], hop.to, ahead[..ahead.size - 1], last.join)
  claim hop.from != hop.to and every earlier in hops { earlier.from != hop.to }

  prove every k in 0..ahead.size - 1 { forest.are_joined(ahead[k].join, hop.from, hop.to) } by {
    stay_joined(forest, last.join + 1, ahead[k].join)
  }
}

proof fn path_is_short(hops: [Hop], from: Int, to: Int, size: Int) {
  require is_path(hops, from, to), size >= 0, every hop in hops { 0 <= hop.from < size }
  claim hops.size <= size

  pigeonhole_in_range(hops, hop => hop.from, 0, size)
}

proof fn path_goes_on(hops: [Hop], from: Int, hop: Hop) {
  require is_path(hops, from, hop.from),
    hop.from != hop.to,
    every earlier in hops { earlier.from != hop.to }
  claim is_path(hops + [hop], from, hop.to)
}

proof fn hops_add_up(joins: [Joined], first: Hop, second: Hop, both: Hop) {
  require is_implied_by(joins, first), is_implied_by(joins, second)
  require first.turn == second.turn, first.to == second.from, both == Hop { ..first, to: second.to }
  claim is_implied_by(joins, both)
}
