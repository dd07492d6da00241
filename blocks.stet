// Remembers which long stretches are already tied, so that a tie only visits the cells where it may
// add something.
//
// Each level has a block starting at every place (see mirror.stet), and a forest of the blocks that
// are known to be tied cell for cell. A tie skips two blocks that are in one tree. Otherwise it
// ties the narrower blocks inside them, and then joins their trees. A level has fewer joins to make
// than it has blocks, so all the accepted ties together go down from it only that many times.
part proofs/blocks

import ./cells { Cells, Conflict, is_merged, keeps_values }
import ./chains { connects, honors, honors_at, includes, is_implied }
import ./declarations { Declaration }
import ./forest { Forest, is_attached, join_count }
import ./logarithm { log2 }

// Blocks are 8, 64, 512... cells wide. Using every power of two was slower on a million cells, and
// took nearly three times the memory.
const growth = 8

// No array has room for blocks that are wider than this many levels reach, which limits the
// recursion.
const max_levels = 19

type Width = Int where it > 0

type Level { width: Width, forest: Forest }
  claim @forest.is_balanced()

// The levels go from narrow to wide. Each is made when a tie is first long enough to use it.
pub type Blocks { levels: List<Level> }
  claim widens(@levels)

pub fn Blocks.new() -> Blocks {
  claim every roots: List<Int> { result.agrees_with(roots) }

  Blocks { levels: [] }
}

// Makes all of a tie or none of it, given the places where its stretches start. A conflict may only
// appear through the tie's own earlier joins, so it can't be found by comparing the stretches
// first.
pub fn Blocks.tie<T: Owned + Equal>(
  edit self,
  edit cells: Cells,
  first: Int,
  second: Int,
  length: Int,
  log: [Declaration<T>],
  is_checked: Bool,
) fails Conflict {
  require 0 <= first <= 2 * cells.size() - length, 0 <= second <= 2 * cells.size() - length
  proved require cells.is_before(log.size) and @agrees_with(cells.roots())
  spec before = (old cells).roots()

  claim @agrees_with(cells.roots()) and cells.writes == old cells.writes
  claim if fails Conflict { a, b } {
    cells.roots() == before
      and connects(before, first, second, length, a, b)
      and cells.disagree(before, log, a, b)
  } else {
    is_merged(cells.roots(), before)
      and (not is_checked or keeps_values(before, cells.roots(), cells.writes, log))
      and honors(cells.roots(), first, second, length)
      and is_implied(before, first, second, length, cells.roots())
  }

  claim if succeeds {
    Forest.root.calls.size <= 2 * growth * (1 + @joins() - old @joins())
  } else {
    Forest.root.calls.size <= 6 * max(length, 0) and @joins() == old @joins()
  }

  depth = @make_levels(cells, length)
  spec made = @levels
  tie_through(
    edit @levels[..depth],
    edit cells,
    first,
    second,
    length,
    log,
    is_checked,
  ) catch conflict {
    @roll_back(edit cells, log.size)
    proof same_joins(made, @levels)
    fail conflict
  }

  proof still_agree(made, before, cells.roots())
  proof joins_are_split(made, depth)
  proof joins_are_split(@levels, depth)
}

// Takes back the tie that was made at a turn, which has to be the newest.
pub fn Blocks.roll_back(edit self, edit cells: Cells, turn: Size) {
  claim cells.roots() == (old cells).roots_before(turn) and cells.writes == old cells.writes

  for edit level in @levels { level.forest.roll_back(turn) }
  cells.roll_back(turn)
}

// Makes any missing level whose blocks fit in this length, and returns how many levels do fit.
fn Blocks.make_levels(edit self, cells: Cells, length: Int) -> Size {
  require length <= 2 * cells.size()
  proved require @agrees_with(cells.roots())
  claim @agrees_with(cells.roots())
  claim @joins() == old @joins()
  claim result <= max_levels and length < width_after(@levels, result)
  claim result <= @levels.size and (result == 0 or @levels[result - 1].width <= length)

  var depth = 0, width = growth
  while width <= length {
    invariant 0 <= depth <= @levels.size and width == width_after(@levels, depth)
    invariant depth <= max_levels and width == growth << (3 * depth)
    decreases length - width

    if depth == @levels.size {
      @levels.push(Level { width, forest: Forest.new(2 * cells.size()) })
    }

    depth += 1
    width *= growth
  }

  depth
}

// Ties two stretches through the last of the levels, whose blocks are no wider than they are.
fn tie_through<T: Owned + Equal>(
  edit levels: [Level],
  edit cells: Cells,
  first: Int,
  second: Int,
  length: Int,
  log: [Declaration<T>],
  is_checked: Bool,
) fails Conflict {
  require 0 <= first <= 2 * cells.size() - length, 0 <= second <= 2 * cells.size() - length
  require levels.size <= max_levels
  proved require widens(levels) and (levels.is_empty() or levels[levels.size - 1].width <= length)
  proved require length <= width_after(levels, levels.size)
  proved require all_agree(levels, cells.roots())
  spec before = (old cells).roots()
  decreases levels.size

  claim cells.writes == old cells.writes
    and cells.roots_before(log.size) == (old cells).roots_before(log.size)
  claim have_same_past(levels, old levels, log.size)
  claim if fails Conflict { a, b } {
    connects(before, first, second, length, a, b) and cells.disagree(before, log, a, b)
  } else {
    is_merged(cells.roots(), before)
      and (not is_checked or keeps_values(before, cells.roots(), cells.writes, log))
      and honors(cells.roots(), first, second, length)
      and is_implied(before, first, second, length, cells.roots())
      and all_agree(levels, cells.roots())
  }

  // Each pass makes two lookups, and only goes down a level if it then joins two blocks.
  claim if succeeds {
    Forest.root.calls.size <= 2 * growth * (1 + total_joins(levels) - total_joins(old levels))
  }

  // Even with nothing to skip, the lookups are in proportion to the length. Naming the outcome
  // means that the limit on a whole block only has to be proved as the call ends.
  claim if fails { Forest.root.calls.size <= 6 * max(length, 0) }
  claim if length == width_after(levels, levels.size) and (succeeds or fails) {
    Forest.root.calls.size <= 3 * length - 3
  }

  if levels.is_empty() {
    return cells.join_stretches(first, second, length, log, is_checked)
  }

  top = levels.size - 1
  width = levels[top].width
  var done = 0
  spec var passes = 0
  spec var covered = 0
  while done < length {
    invariant have_same_past(levels, old levels, log.size) and all_agree(levels, cells.roots())

    // The first `done` cells are tied.
    invariant 0 <= done <= length and honors(cells.roots(), first, second, done)

    // So far nothing is tied that the tie doesn't imply.
    invariant is_merged(cells.roots(), before)
      and (not is_checked or keeps_values(before, cells.roots(), cells.writes, log))
      and is_implied(before, first, second, length, cells.roots())

    // There are at most `growth` passes, and each keeps within both limits on lookups.
    invariant 0 <= passes <= growth and covered == passes * width and done == min(covered, length)
    invariant Forest.root.calls.size
      <= 2 * passes + 2 * growth * (total_joins(levels) - total_joins(old levels))
    invariant Forest.root.calls.size <= 3 * covered - passes <= growth * (3 * width - 1)
    decreases length - done

    offset = min(done, length - width)  // The last block overlaps the one before it.
    a = levels[top].forest.root(first + offset)
    b = levels[top].forest.root(second + offset)
    spec start = cells.roots()
    spec blocks = levels[top].forest.roots()
    proof pass_fits(passes, width, covered)
    proof part_is_implied(before, first, second, length, start, offset, width)
    if a != b {
      tie_through(
        edit levels[..top],
        edit cells,
        first + offset,
        second + offset,
        width,
        log,
        is_checked,
      )
      proof still_agrees(blocks, width, start, cells.roots())
      levels[top].forest.join(a, b, log.size)
      proof joined_blocks_agree(
        blocks,
        levels[top].forest.roots(),
        width,
        cells.roots(),
        first + offset,
        second + offset,
      )
    } else {
      proof one_tree_is_tied(blocks, width, start, first + offset, second + offset)
    }

    proof still_honors(start, cells.roots(), first, second, done)
    proof honors_further(cells.roots(), first, second, done, offset, width)
    done = offset + width
    spec passes += 1
    spec covered += width
  }
}

// The claims are written in terms of these definitions, which are never compiled.

// Every level says only what's true of the cells that have these roots.
pub spec fn Blocks.agrees_with(self, roots: [Int]) -> Bool {
  3 * @levels.size <= log2(roots.size) + 1 and all_agree(@levels, roots)
}

// The number of times that two trees of blocks have been joined, on all the levels.
pub spec fn Blocks.joins(self) -> Int { total_joins(@levels) }

pub proof fn joins_are_few(blocks: Blocks, roots: [Int]) {
  require blocks.agrees_with(roots)
  claim 0 <= 3 * blocks.joins() <= 2 * roots.size * (log2(roots.size) + 1)

  prove 0 <= blocks.joins() <= blocks.levels.size * (2 * roots.size)
}

spec fn total_joins(levels: [Level]) -> Int {
  levels.sum(level => join_count(level.forest.roots()))
}

spec fn all_agree(levels: [Level], roots: [Int]) -> Bool {
  every level in levels { agrees(level.forest.roots(), level.width, roots) }
}

// Each block is tied, cell for cell, to the root of its tree.
spec fn agrees(blocks: [Int], width: Int, roots: [Int]) -> Bool {
  blocks.size == 2 * roots.size
    and every place in 0..blocks.size { honors(roots, place, blocks[place], width) }
}

spec fn widens(levels: [Level]) -> Bool {
  every i, level in levels { level.width == width_after(levels, i) }
}

spec fn width_after(levels: [Level], depth: Int) -> Int {
  growth * (levels.get(depth - 1)?.width else 1)
}

spec fn have_same_past(a: [Level], b: [Level], turn: Int) -> Bool {
  a.size == b.size and every i in 0..a.size {
    a[i].width == b[i].width and a[i].forest.has_past_of(b[i].forest, turn)
  }
}
