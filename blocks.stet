// Remembers which long stretches are already tied, so that a tie only visits the cells where it may
// add something.
//
// Each level has a block starting at every place (see mirror.stet), and a forest of the blocks that
// are known to be tied cell for cell. A tie skips two blocks that are in one tree. Otherwise it
// ties the narrower blocks inside them, and then joins their trees. A level has fewer joins to make
// than it has blocks, so all the accepted ties together go down from it only that many times.
part proofs/blocks

import ./cells {
  Cells, Conflict, OnConflict, are_logged, block_is_part, is_merged, keeps_values, part_is_seen,
  tie_begins, turn_is_undone, values_are_still_kept, values_stay,
}
import ./declarations { Declaration }
import ./forest { Forest, is_attached, join_count, past_is_kept }
import ./groupings { connects, honors, includes, is_implied }
import ./logarithm { log2 }
import ./lookups { are_few_lookups, lookups_per_refused_cell }

// Blocks are 8, 64, 512... cells wide. Using every power of two was slower on a million cells, and
// took nearly three times the memory.
const growth = 8

// No array has room for blocks that are wider than this many levels reach, which limits the
// recursion.
const max_levels = 19

type Width = Int where it > 0

type Level { width: Width, forest: Forest }
  claim @forest.is_balanced()

// The levels go from narrow to wide. Each is made when a tie is first long enough to use it.
pub type Blocks { levels: List<Level> }
  claim widens(@levels)

pub fn Blocks.new() -> Blocks {
  claim every forest: Forest { result.agrees_with(forest, 0) }

  Blocks { levels: [] }
}

// Makes all of a tie or none of it, given the places where its stretches start. A conflict may only
// appear through the tie's own earlier joins, so it can't be found by comparing the stretches
// first.
pub fn Blocks.tie<T: Owned + Equal>(
  edit self,
  edit cells: Cells,
  place: Int,
  facing: Int,
  length: Int,
  log: [Declaration<T>],
  on_conflict: OnConflict,
) fails Conflict {
  require 0 <= place <= 2 * cells.size() - length, 0 <= facing <= 2 * cells.size() - length
  proved require cells.is_before(log.size) and are_logged(cells.writes, log)
  proved require @agrees_with(cells.forest, log.size)
  spec before = (old cells).roots()

  claim cells.writes == old cells.writes and (on_conflict is :refuse or succeeds)
  claim if succeeds {
    @agrees_with(cells.forest, log.size + 1)
      and cells.is_within(log.size)
      and cells.adds_part_of(old cells, log.size, place, facing, length)
  } else {
    @agrees_with(cells.forest, log.size)
      and cells.is_before(log.size)
      and cells.grew_from(old cells, log.size)
  }

  claim if fails Conflict { a, b } {
    cells.roots() == before
      and connects(before, place, facing, length, a, b)
      and cells.disagree(before, log, a, b)
  } else {
    is_merged(cells.roots(), before)
      and (on_conflict is :ignore or keeps_values(before, cells.roots(), cells.writes, log))
      and honors(cells.roots(), place, facing, length)
      and is_implied(before, place, facing, length, cells.roots())
  }

  claim are_few_lookups(Forest.root.calls.size, succeeds, length, @joins() - old @joins())

  depth = @make_levels(cells, length, proof_only(log.size))
  spec made = @levels
  tie_through(
    edit @levels[..depth],
    edit cells,
    place,
    facing,
    length,
    log,
    on_conflict,
  ) catch conflict {
    spec (tried, joined) = (cells, @levels)
    proof past_still_agrees(made, (old cells).forest, joined, cells.forest, log.size)
    @roll_back(edit cells, log.size)
    proof turn_is_undone(old cells, tried, cells, log.size)
    proof levels_are_restored(made, joined, @levels, log.size)
    fail conflict
  }

  proof part_is_seen(cells, old cells, log.size, place, facing, length)
  proof all_grew(@levels, made, depth, log.size)
  proof still_agree(made, before, cells.roots())
  proof turn_ends(self, cells.forest, log.size)
  proof joins_are_split(made, depth)
}

// Takes back the tie that was made at a turn, which has to be the newest.
pub fn Blocks.roll_back(edit self, edit cells: Cells, turn: Size) {
  proved require @agreed_until(cells.forest, turn) and cells.forest.is_before(turn + 1)
  claim @agrees_with(cells.forest, turn) and have_grown(old @levels, @levels, turn)
  claim (old cells).grew_from(cells, turn) and cells.forest.is_before(turn)

  for edit level in @levels { level.forest.roll_back(turn) }
  cells.roll_back(turn)
  proof past_still_agrees(old @levels, (old cells).forest, @levels, cells.forest, turn)
  proof past_is_present(@levels, cells.forest, turn)
}

// Makes any missing level whose blocks fit in this length, and returns how many levels do fit.
fn Blocks.make_levels(edit self, cells: Cells, length: Int, turn: ProofOnly<Int>) -> Size {
  require length <= 2 * cells.size()
  proved require @agrees_with(cells.forest, turn)
  claim @agrees_with(cells.forest, turn)
  claim @joins() == old @joins()
  claim result <= max_levels and length < width_after(@levels, result)
  claim result <= @levels.size and (result == 0 or @levels[result - 1].width <= length)

  var depth = 0, width = growth
  while width <= length {
    invariant 0 <= depth <= @levels.size and width == width_after(@levels, depth)
    invariant depth <= max_levels and width == growth << (3 * depth)
    decreases length - width

    if depth == @levels.size {
      level = Level { width, forest: Forest.new(2 * cells.size()) }
      proof new_level_agrees(@levels, level, cells.forest, turn)
      @levels.push(level)
    }

    depth += 1
    width *= growth
  }

  depth
}

// Ties two stretches through the last of the levels, whose blocks are no wider than they are.
fn tie_through<T: Owned + Equal>(
  edit levels: [Level],
  edit cells: Cells,
  place: Int,
  facing: Int,
  length: Int,
  log: [Declaration<T>],
  on_conflict: OnConflict,
) fails Conflict {
  require 0 <= place <= 2 * cells.size() - length, 0 <= facing <= 2 * cells.size() - length
  require levels.size <= max_levels
  proved require widens(levels) and (levels.is_empty() or levels[levels.size - 1].width <= length)
  proved require length <= width_after(levels, levels.size)
  proved require all_agree(levels, cells.roots()) and are_before(levels, log.size + 1)
  proved require cells.is_within(log.size) and are_logged(cells.writes, log)
  spec before = (old cells).roots()
  decreases levels.size

  claim cells.writes == old cells.writes
    and cells.is_within(log.size)
    and (on_conflict is :refuse or succeeds)
  claim cells.adds_part_of(old cells, log.size, place, facing, length)
  claim have_grown(levels, old levels, log.size) and are_before(levels, log.size + 1)
  claim if fails Conflict { a, b } {
    connects(before, place, facing, length, a, b) and cells.disagree(before, log, a, b)
  } else {
    is_merged(cells.roots(), before)
      and (on_conflict is :ignore or keeps_values(before, cells.roots(), cells.writes, log))
      and honors(cells.roots(), place, facing, length)
      and is_implied(before, place, facing, length, cells.roots())
      and all_agree(levels, cells.roots())
  }

  // Each pass makes two lookups, and only goes down a level if it then joins two blocks.
  claim if succeeds {
    Forest.root.calls.size <= 2 * growth * (1 + total_joins(levels) - total_joins(old levels))
  }

  // Even with nothing to skip, the lookups are in proportion to the length. Naming the outcome
  // means that the limit on a whole block only has to be proved as the call ends.
  claim if fails {
    Forest.root.calls.size <= lookups_per_refused_cell * max(length, 0)
  }

  claim if length == width_after(levels, levels.size) and (succeeds or fails) {
    Forest.root.calls.size <= 3 * length - 3
  }

  if levels.is_empty() {
    return cells.join_stretches(place, facing, length, log, on_conflict)
  }

  top = levels.size - 1
  width = levels[top].width
  var done = 0
  spec var passes = 0
  spec var covered = 0
  proof values_stay(before, cells.writes, log)
  proof tie_begins(cells, log.size, place, facing, length)
  while done < length {
    invariant have_grown(levels, old levels, log.size) and are_before(levels, log.size + 1)
    invariant all_agree(levels, cells.roots())
    invariant cells.writes == old cells.writes and cells.is_within(log.size)
    invariant cells.adds_part_of(old cells, log.size, place, facing, length)

    // The first `done` cells are tied.
    invariant 0 <= done <= length and honors(cells.roots(), place, facing, done)

    // So far nothing is tied that the tie doesn't imply.
    invariant is_merged(cells.roots(), before)
      and (on_conflict is :ignore or keeps_values(before, cells.roots(), cells.writes, log))
      and is_implied(before, place, facing, length, cells.roots())

    // There are at most `growth` passes, and each keeps within both limits on lookups.
    invariant 0 <= passes <= growth and covered == passes * width and done == min(covered, length)
    invariant Forest.root.calls.size
      <= 2 * passes + 2 * growth * (total_joins(levels) - total_joins(old levels))
    invariant Forest.root.calls.size <= 3 * covered - passes <= growth * (3 * width - 1)
    decreases length - done

    offset = min(done, length - width)  // The last block overlaps the one before it.
    a = levels[top].forest.root(place + offset)
    b = levels[top].forest.root(facing + offset)
    spec start = cells.roots()
    spec blocks = levels[top].forest.roots()
    proof pass_fits(passes, width, covered)
    proof part_is_implied(before, place, facing, length, start, offset, width)
    if a != b {
      proof block_is_part(old cells, cells, log.size, place, facing, length, offset, width)
      tie_through(
        edit levels[..top],
        edit cells,
        place + offset,
        facing + offset,
        width,
        log,
        on_conflict,
      )
      proof if on_conflict is :refuse {
        values_are_still_kept(before, start, cells.roots(), cells.writes, log)
      }

      proof still_agrees(blocks, width, start, cells.roots())
      levels[top].forest.join(a, b, log.size)
      proof joined_blocks_agree(
        blocks,
        levels[top].forest.roots(),
        width,
        cells.roots(),
        place + offset,
        facing + offset,
      )
    } else {
      proof one_tree_is_tied(blocks, width, start, place + offset, facing + offset)
    }

    proof still_honors(start, cells.roots(), place, facing, done)
    proof honors_further(cells.roots(), place, facing, done, offset, width)
    done = offset + width
    spec passes += 1
    spec covered += width
  }
}

// The claims are written in terms of these definitions, which are never compiled.

// Every level says only what's true of the cells that have this forest, as a turn begins.
pub spec fn Blocks.agrees_with(self, cells: Forest, turn: Int) -> Bool {
  @agreed_until(cells, turn) and are_before(@levels, turn) and all_agree(@levels, cells.roots())
}

// That was so when this turn began, and when each earlier one did. No later one has begun.
pub spec fn Blocks.agreed_until(self, cells: Forest, turn: Int) -> Bool {
  3 * @levels.size <= log2(cells.roots().size) + 1
    and are_before(@levels, turn + 1)
    and all_agreed(@levels, cells, turn)
}

// The number of times that two trees of blocks have been joined, on all the levels.
pub spec fn Blocks.joins(self) -> Int { total_joins(@levels) }

pub proof fn joins_are_few(blocks: Blocks, cells: Forest, turn: Int) {
  spec roots = cells.roots()

  require blocks.agrees_with(cells, turn)

  claim 0 <= 3 * blocks.joins() <= 2 * roots.size * (log2(roots.size) + 1)

  prove 0 <= blocks.joins() <= blocks.levels.size * (2 * roots.size)
}

spec fn total_joins(levels: [Level]) -> Int {
  levels.sum(level => join_count(level.forest.roots()))
}

spec fn all_agree(levels: [Level], roots: [Int]) -> Bool {
  every level in levels { agrees(level.forest.roots(), level.width, roots) }
}

// Each block is tied, cell for cell, to the root of its tree.
spec fn agrees(blocks: [Int], width: Int, roots: [Int]) -> Bool {
  blocks.size == 2 * roots.size
    and every place in 0..blocks.size { honors(roots, place, blocks[place], width) }
}

spec fn widens(levels: [Level]) -> Bool {
  every i, level in levels { level.width == width_after(levels, i) }
}

spec fn width_after(levels: [Level], depth: Int) -> Int {
  growth * (levels.get(depth - 1)?.width else 1)
}

spec fn all_agreed(levels: [Level], cells: Forest, turn: Int) -> Bool {
  opaque

  every past in 0..=turn {
    every level in levels {
      agrees(level.forest.roots_before(past), level.width, cells.roots_before(past))
    }
  }
}

spec fn are_before(levels: [Level], turn: Int) -> Bool {
  every level in levels { level.forest.is_before(turn) }
}

spec fn have_grown(levels: [Level], earlier: [Level], turn: Int) -> Bool {
  levels.size == earlier.size and every i in 0..levels.size {
    levels[i].width == earlier[i].width and levels[i].forest.grew_from(earlier[i].forest, turn)
  }
}
