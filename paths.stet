// Finds how two tied positions are connected.
//
// Each join was made for one pair of positions that a tie put face to face, and only if they were
// in different groups. So the pairs never form a loop, and just one path of them leads from a
// position to any other in its group. That path crosses the pair whose join first put the two
// together. The parts before and after it are older, and are found in the same way.
part proofs/paths

import ./forest { Forest, Join, is_attached, trees_grow }

// Two positions that are connected by the tie that was made at this turn.
pub data Hop { from: Int, to: Int, turn: Size }

// One join's pair, in the direction that the path crosses it.
type Crossing { from: Int, to: Int, join: Int }

// Returns the path between two nodes of one tree, given the pair that each join was made for.
pub fn path(forest: Forest, pairs: [(Int, Int)], from: Int, to: Int) -> List<Hop> {
  spec size = forest.roots().size
  proved require spans(forest, pairs) and 0 <= from < size and 0 <= to < size
  proved require forest.roots()[from] == forest.roots()[to]
  claim is_path(result, from, to)
  claim every hop in result { is_implied_by(joins_of(forest.journal, pairs), hop) }

  joined_at = forest.join_of_each_node()
  var hops = List<Hop>(), at = from, ahead = List<Crossing>()
  spec var limit = forest.journal.size

  // A path can be as long as the array, which is too deep to recurse. Each hop takes two passes.
  for pass in 0..2 * joined_at.size + pairs.size + 1 {
    // The hops lead as far as `at`.
    invariant 0 <= at < size and is_path(hops, from, at)
    invariant every hop in hops {
      0 <= hop.from < size and is_implied_by(joins_of(forest.journal, pairs), hop)
    }

    invariant every crossing in ahead { is_crossing(forest, pairs, crossing) }
    invariant is_on_the_way(forest, to, hops, at, ahead, limit)
    invariant pass == 2 * hops.size + ahead.size and hops.size <= size and ahead.size <= pairs.size

    goal = ahead.last()?.from else to
    if at != goal {
      proof stay_joined(forest, limit, forest.journal.size)
      (join, is_on_child_side) = forest.meeting(joined_at, at, goal)
      (a, b) = pairs[join]
      crossing = if is_on_child_side {
        Crossing { from: a, to: b, join }
      } else {
        Crossing { from: b, to: a, join }
      }

      prove is_crossing(forest, pairs, crossing)
      proof crossing_is_planned(forest, to, hops, at, ahead, limit, crossing)
      ahead.push(crossing)
      spec limit = join
    } else {
      spec planned = ahead
      crossing = ahead.pop() else return hops
      hop = Hop { from: at, to: crossing.to, turn: forest.journal[crossing.join].turn }
      proof crossing_is_made(forest, pairs, to, hops, planned, limit, hop)

      // The hop ends where no earlier one started, so this is still a path.
      proof path_goes_on(hops, from, hop)
      hops.push(hop)
      at = hop.to
      spec limit = crossing.join
      proof path_is_short(hops, from, at, size)
    }
  }

  never
}

// Makes one hop of each run of a path that's made by the same tie.
pub fn shortened(hops: [Hop], joins: ProofOnly<List<Joined>>) -> List<Hop> {
  spec from = hops.first()?.from else 0
  spec to = hops.last()?.to else 0

  proved require is_path(hops, from, to) and every hop in hops { is_implied_by(joins, hop) }
  claim is_path(result, from, to) and (result.size == 0) == (hops.size == 0)
  claim every hop in result { is_implied_by(joins, hop) }
  claim every i in 1..result.size { result[i - 1].turn != result[i].turn }

  var short = List<Hop>()
  for done, hop in hops {
    // The short path leads as far as the hops that are done.
    invariant (short.size == 0) == (done == 0)
      and is_path(short, from, hops.get(done - 1)?.to else from)
    invariant every kept in short {
      every j in done..hops.size { kept.from != hops[j].to }
    }

    if short.last() is some(last) and last.turn == hop.turn {
      longer = Hop { ..last, to: hop.to }
      proof hops_add_up(joins, last, hop, longer)
      short[short.size - 1] = longer
    } else {
      short.push(hop)
    }
  }

  short
}

// The claims are written in terms of these definitions, which are never compiled.

// Each hop starts where the last one ended, and no position is visited twice.
pub spec fn is_path(hops: [Hop], from: Int, to: Int) -> Bool {
  (if hops.size == 0 { from == to } else { hops[0].from == from and hops[hops.size - 1].to == to })
    and (every i in 1..hops.size { hops[i - 1].to == hops[i].from })
    and every j in 0..hops.size {
      every i in 0..=j { hops[i].from != hops[j].to }
    }
}

// Each join has a pair, with one member in the child's tree and then one in the parent's.
pub spec fn spans(forest: Forest, pairs: [(Int, Int)]) -> Bool {
  pairs.size == forest.journal.size and every i, pair in pairs {
    is_pair_of(forest.roots_after(i), forest.roots_after(i + 1), forest.journal[i].child, pair)
  }
}

pub spec fn is_pair_of(before: [Int], after: [Int], child: Int, pair: (Int, Int)) -> Bool {
  before.get(pair.0) == child
    and before.get(pair.1) is some(parent)
    and parent != child
    and is_attached(before, after, child, parent)
}

// One join's pair, with its turn.
pub spec data Joined { from: Int, to: Int, turn: Int }

pub spec fn joins_of(journal: [Join], pairs: [(Int, Int)]) -> [Joined] {
  opaque

  claim result.size == journal.size
  claim every i, join in result {
    join.turn == journal[i].turn
      and (i >= pairs.size or (join.from == pairs[i].0 and join.to == pairs[i].1))
  }

  last = journal.last() else return []
  (from, to) = pairs.get(journal.size - 1) else (0, 0)
  joins_of(journal[..journal.size - 1], pairs) + [Joined { from, to, turn: last.turn }]
}

// Joins were made at the hop's turn, and they connect its two positions by themselves.
pub spec fn is_implied_by(joins: [Joined], hop: Hop) -> Bool {
  opaque

  (any join in joins { join.turn == hop.turn }) and every labels: List<Int> {
    if honors_turn(labels, joins, hop.turn) { labels.get(hop.from) == labels.get(hop.to) }
  }
}

pub spec fn honors_turn(labels: [Int], joins: [Joined], turn: Int) -> Bool {
  every join in joins {
    if join.turn == turn { labels.get(join.from) == labels.get(join.to) }
  }
}
