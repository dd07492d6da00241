// The array's positions, one by one: which group each is in, and what each group holds.
import ./forest { Forest }
import ./mirror { position_at }
import ./rings { Rings }

// A group's value is kept at its root. A root that has a value is never put under one that has
// none, so no join moves a value, and rolling back doesn't have to restore any.
pub type Cells<T: Owned + Equal> {
  forest: Forest,
  values: List<T?>,
  pub readonly free_groups: Int,
  committed_free_groups: Int,

  // These two only follow the joins that have been committed.
  rings: Rings,
  pub readonly group_count: Int,
}

// Two positions whose groups can't be joined, because they hold different values.
pub data Conflict { a: Int, b: Int }

pub fn Cells.new(size: Size) -> Cells<T> {
  Cells {
    forest: Forest.new(size),
    values: List.filled_by(size, _ => none),
    free_groups: size,
    committed_free_groups: size,
    rings: Rings.new(size),
    group_count: size,
  }
}

pub fn Cells.size(self) -> Size { @values.size }

pub fn Cells.root(self, position: Int) -> Int { @forest.root(position) }

pub fn Cells.value(self, position: Int) -> read T? { try @values[@root(position)] }

pub fn Cells.group(self, position: Int) -> List<Int> { @rings.members(position) }

// Gives a position's group a value, or returns false if it already has a different one. A write
// can't be rolled back, so make it only when every join has been committed.
pub fn Cells.write(edit self, position: Int, take value: T) -> Bool {
  root = @root(position)
  if @values[root] is some(known) { return known == value }
  @values[root] = value
  @free_groups -= 1
  @committed_free_groups = @free_groups
  true
}

// Puts two positions in one group.
pub fn Cells.join(edit self, first: Int, second: Int) fails Conflict {
  a = @root(first)
  b = @root(second)
  if a == b { return }

  a_is_free = @values[a] is none
  b_is_free = @values[b] is none
  if a_is_free or b_is_free {
    @free_groups -= 1
  } else if @values[a] != @values[b] {
    fail Conflict { a, b }
  }

  // A position's group gets a value only once, so ignoring the sizes then lengthens its path to the
  // root by at most one link in all.
  if a_is_free == b_is_free {
    @forest.join(a, b)
  } else if a_is_free {
    @forest.attach(a, b)
  } else {
    @forest.attach(b, a)
  }
}

// Joins two stretches cell by cell, given the places where they start. If that fails, the cells
// before the conflict stay joined until the caller rolls back.
pub fn Cells.join_stretches(edit self, first: Int, second: Int, length: Int) fails Conflict {
  for offset in 0..length {
    @join(position_at(first + offset, @size()), position_at(second + offset, @size()))
  }
}

// Keeps the joins that were made since the last commit.
pub fn Cells.commit(edit self) {
  @forest.each_new_join((a, b) => {
    @rings.merge(a, b)
    @group_count -= 1
  })

  @forest.commit()
  @committed_free_groups = @free_groups
}

// Takes back the joins that were made since the last commit.
pub fn Cells.roll_back(edit self) {
  @forest.roll_back()
  @free_groups = @committed_free_groups
}
