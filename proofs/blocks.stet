// The lemmas behind the claims in blocks.stet.
part of blocks

proof fn still_honors(before: [Int], after: [Int], place: Int, facing: Int, length: Int) {
  require includes(after, before), honors(before, place, facing, length)
  claim honors(after, place, facing, length)
}

proof fn still_agrees(blocks: [Int], width: Int, before: [Int], after: [Int]) {
  require includes(after, before), agrees(blocks, width, before)
  claim agrees(blocks, width, after)
}

proof fn still_agree(levels: [Level], before: [Int], after: [Int]) {
  require includes(after, before), all_agree(levels, before)
  claim all_agree(levels, after)
}

proof fn one_tree_is_tied(blocks: [Int], width: Int, roots: [Int], a: Int, b: Int) {
  require agrees(blocks, width, roots),
    0 <= a < blocks.size,
    0 <= b < blocks.size,
    blocks[a] == blocks[b]
  claim honors(roots, a, b, width)
}

proof fn joined_blocks_agree(
  before: [Int],
  after: [Int],
  width: Int,
  roots: [Int],
  a: Int,
  b: Int,
) {
  require agrees(before, width, roots),
    0 <= a < before.size,
    0 <= b < before.size,
    honors(roots, a, b, width)
  require is_attached(before, after, before[a], before[b])
    or is_attached(before, after, before[b], before[a])
  claim agrees(after, width, roots)
}

proof fn honors_further(
  labels: [Int],
  place: Int,
  facing: Int,
  done: Int,
  offset: Int,
  width: Int,
) {
  require 0 <= offset <= done,
    honors(labels, place, facing, done),
    honors(labels, place + offset, facing + offset, width)
  claim honors(labels, place, facing, offset + width)
}

proof fn part_is_implied(
  before: [Int],
  place: Int,
  facing: Int,
  length: Int,
  now: [Int],
  offset: Int,
  width: Int,
) {
  require 0 <= offset <= length - width, is_implied(before, place, facing, length, now)
  claim every labels: List<Int> {
    if includes(labels, before) and honors(labels, place, facing, length) {
      includes(labels, now) and honors(labels, place + offset, facing + offset, width)
    }
  }
}

proof fn joins_are_split(levels: [Level], depth: Int) {
  require 0 <= depth <= levels.size
  claim total_joins(levels) == total_joins(levels[..depth]) + total_joins(levels[depth..])
}

proof fn pass_fits(passes: Int, width: Int, covered: Int) {
  require 0 <= passes, 0 < width, covered == passes * width, covered < growth * width
  claim passes < growth and covered + width == (passes + 1) * width
  claim 3 * (covered + width) - (passes + 1) <= growth * (3 * width - 1)
}

proof fn all_grew(levels: [Level], earlier: [Level], depth: Int, turn: Int) {
  require levels.size == earlier.size, 0 <= depth <= levels.size, are_before(earlier, turn)
  require have_grown(levels[..depth], earlier[..depth], turn),
    identical(levels[depth..], earlier[depth..])
  claim have_grown(levels, earlier, turn) and are_before(levels, turn + 1)
}

proof fn past_still_agrees(
  levels: [Level],
  cells: Forest,
  other: [Level],
  other_cells: Forest,
  turn: Int,
) {
  require all_agreed(levels, cells, turn)
  require have_grown(other, levels, turn) or have_grown(levels, other, turn)
  require other_cells.grew_from(cells, turn) or cells.grew_from(other_cells, turn)
  claim all_agreed(other, other_cells, turn)

  same_past(cells, other_cells, turn)
  prove every i in 0..levels.size { levels[i].forest.has_past_of(other[i].forest, turn) }
}

proof fn same_past(one: Forest, other: Forest, turn: Int) {
  require one.grew_from(other, turn) or other.grew_from(one, turn)
  claim one.has_past_of(other, turn)

  // Either forest may be the older.
  if one.grew_from(other, turn) {
    past_is_kept(one, other, turn)
  } else {
    past_is_kept(other, one, turn)
  }
}

proof fn past_is_present(levels: [Level], cells: Forest, turn: Int) {
  require turn >= 0,
    all_agreed(levels, cells, turn),
    are_before(levels, turn),
    cells.is_before(turn)
  claim all_agree(levels, cells.roots())

  prove cells.roots_before(turn) == cells.roots()
}

proof fn levels_are_restored(start: [Level], middle: [Level], end: [Level], turn: Int) {
  require turn >= 0, have_grown(middle, start, turn), are_before(start, turn)
  require have_grown(middle, end, turn), are_before(end, turn)
  claim total_joins(start) == total_joins(end)

  prove every i in 0..start.size { start[i].forest.roots() == end[i].forest.roots() } by {
    past_is_kept(middle[i].forest, start[i].forest, turn)
    past_is_kept(middle[i].forest, end[i].forest, turn)
    prove start[i].forest.roots_before(turn) == end[i].forest.roots_before(turn)
  }
}

proof fn new_level_agrees(levels: [Level], level: Level, cells: Forest, turn: Int) {
  require all_agreed(levels, cells, turn), level.forest.journal.is_empty()
  require level.forest.roots() == range_list(0, 2 * cells.roots().size)
  claim all_agreed(levels + [level], cells, turn)
}

pub proof fn turn_ends(blocks: Blocks, cells: Forest, turn: Int) {
  require blocks.agreed_until(cells, turn),
    all_agree(blocks.levels, cells.roots()),
    cells.is_before(turn + 1)
  claim blocks.agrees_with(cells, turn + 1)
}

pub proof fn turn_reopens(blocks: Blocks, cells: Forest, turn: Int) {
  require blocks.agrees_with(cells, turn + 1)
  claim blocks.agreed_until(cells, turn)
}
