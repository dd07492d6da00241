// Remembers which long stretches are already tied, so that a tie only visits the cells where it may
// add something.
//
// Each level has a block starting at every place (see mirror.stet), and a forest of the blocks that
// are known to be tied cell for cell. A tie skips two blocks that are in one tree. Otherwise it
// ties the narrower blocks inside them, and then joins their trees. A level has fewer joins to make
// than it has blocks, so all the accepted ties together go down from it only that many times.
import ./cells { Cells, Conflict }
import ./forest { Forest }

// Blocks are 8, 64, 512... cells wide. Using every power of two was slower on a million cells, and
// took nearly three times the memory.
const growth = 8

type Level { width: Int, forest: Forest }

// The levels go from narrow to wide. Each is made when a tie is first long enough to use it.
pub type Blocks { levels: List<Level> }

pub fn Blocks.new() -> Blocks { Blocks { levels: [] } }

// Ties two stretches, given the places where they start. Afterward, both the blocks and the cells
// have to be committed, or both rolled back if it failed.
pub fn Blocks.tie<T: Owned + Equal>(
  edit self,
  edit cells: Cells<T>,
  first: Int,
  second: Int,
  length: Int,
) fails Conflict {
  var depth = 0, width = growth
  while width <= length {
    if depth == @levels.size {
      @levels.push(Level { width, forest: Forest.new(2 * cells.size()) })
    }

    depth += 1
    width *= growth
  }

  tie_through(edit @levels[..depth], edit cells, first, second, length)
}

// Ties two stretches through the last of the levels, whose blocks are no wider than they are.
fn tie_through<T: Owned + Equal>(
  edit levels: [Level],
  edit cells: Cells<T>,
  first: Int,
  second: Int,
  length: Int,
) fails Conflict {
  if levels.is_empty() { return cells.join_stretches(first, second, length) }

  top = levels.size - 1
  width = levels[top].width
  var done = 0
  while done < length {
    offset = min(done, length - width)  // The last block overlaps the one before it.
    a = levels[top].forest.root(first + offset)
    b = levels[top].forest.root(second + offset)
    if a != b {
      tie_through(edit levels[..top], edit cells, first + offset, second + offset, width)
      levels[top].forest.join(a, b)
    }

    done = offset + width
  }
}

pub fn Blocks.commit(edit self) {
  for edit level in @levels { level.forest.commit() }
}

pub fn Blocks.roll_back(edit self) {
  for edit level in @levels { level.forest.roll_back() }
}
