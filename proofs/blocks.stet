// The lemmas behind the claims in blocks.stet.
part of blocks

proof fn still_honors(before: [Int], after: [Int], first: Int, second: Int, length: Int) {
  require includes(after, before), honors(before, first, second, length)
  claim honors(after, first, second, length)
}

proof fn still_agrees(blocks: [Int], width: Int, before: [Int], after: [Int]) {
  require includes(after, before), agrees(blocks, width, before)
  claim agrees(blocks, width, after)
}

proof fn still_agree(levels: [Level], before: [Int], after: [Int]) {
  require includes(after, before), all_agree(levels, before)
  claim all_agree(levels, after)
}

proof fn one_tree_is_tied(blocks: [Int], width: Int, roots: [Int], a: Int, b: Int) {
  require agrees(blocks, width, roots),
    0 <= a < blocks.size,
    0 <= b < blocks.size,
    blocks[a] == blocks[b]
  claim honors(roots, a, b, width)
}

proof fn joined_blocks_agree(
  before: [Int],
  after: [Int],
  width: Int,
  roots: [Int],
  a: Int,
  b: Int,
) {
  require agrees(before, width, roots),
    0 <= a < before.size,
    0 <= b < before.size,
    honors(roots, a, b, width)
  require is_attached(before, after, before[a], before[b])
    or is_attached(before, after, before[b], before[a])
  claim agrees(after, width, roots)
}

proof fn honors_further(
  labels: [Int],
  first: Int,
  second: Int,
  done: Int,
  offset: Int,
  width: Int,
) {
  require 0 <= offset <= done,
    honors(labels, first, second, done),
    honors(labels, first + offset, second + offset, width)
  claim honors(labels, first, second, offset + width)
}

proof fn part_is_implied(
  before: [Int],
  first: Int,
  second: Int,
  length: Int,
  now: [Int],
  offset: Int,
  width: Int,
) {
  require 0 <= offset <= length - width, is_implied(before, first, second, length, now)
  claim every labels: List<Int> {
    if includes(labels, before) and honors(labels, first, second, length) {
      includes(labels, now) and honors(labels, first + offset, second + offset, width)
    }
  }
}

proof fn same_joins(a: [Level], b: [Level]) {
  require a.size == b.size, every i in 0..a.size { a[i].forest.roots() == b[i].forest.roots() }
  claim total_joins(a) == total_joins(b)
}

proof fn joins_are_split(levels: [Level], depth: Int) {
  require 0 <= depth <= levels.size
  claim total_joins(levels) == total_joins(levels[..depth]) + total_joins(levels[depth..])
}

proof fn pass_fits(passes: Int, width: Int, covered: Int) {
  require 0 <= passes, 0 < width, covered == passes * width, covered < growth * width
  claim passes < growth and covered + width == (passes + 1) * width
  claim 3 * (covered + width) - (passes + 1) <= growth * (3 * width - 1)
}
