// Finds how two tied positions are connected.
//
// Each join was made for one pair of positions that a tie put face to face, and only if they were
// in different groups. So the pairs never form a loop, and just one path of them leads from a
// position to any other in its group. That path crosses the pair whose join first put the two
// together. The parts before and after it are older, and are found in the same way.

import ./forest { Forest }

// Two positions that are connected by the tie that was made at this turn.
pub data Hop { from: Int, to: Int, turn: Size }

// One join's pair, in the direction that the path crosses it.
type Crossing { from: Int, to: Int, join: Int }

// Returns the path between two nodes of one tree. Each of the forest's joins has a pair, whose
// first member was on the child's side.
pub fn path(forest: Forest, pairs: [(Int, Int)], from: Int, to: Int) -> List<Hop> {
  joined_at = forest.join_of_each_node()
  var hops = List<Hop>(), at = from, ahead = List<Crossing>()

  // A path can be as long as the array, which is too deep to recurse.
  for _ in 0..3 * joined_at.size {
    goal = ahead.last()?.from else to
    if at != goal {
      (join, is_on_child_side) = forest.meeting(joined_at, at, goal)
      (a, b) = pairs[join]
      ahead.push(
        if is_on_child_side {
          Crossing { from: a, to: b, join }
        } else {
          Crossing { from: b, to: a, join }
        }
      )
    } else {
      crossing = ahead.pop() else return hops
      hops.push(Hop { from: at, to: crossing.to, turn: forest.journal[crossing.join].turn })
      at = crossing.to
    }
  }

  never
}

// Makes one hop of each run that's made by the same tie.
pub fn shortened(hops: [Hop]) -> List<Hop> {
  var short = List<Hop>()
  for hop in hops {
    if short.last() is some(last) and last.turn == hop.turn {
      short[short.size - 1].to = hop.to
    } else {
      short.push(hop)
    }
  }

  short
}
