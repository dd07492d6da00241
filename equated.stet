// An array in which whole stretches can be declared equal, forward or reversed, so that filling one
// position fills every position tied to it.

pub module

import ./blocks { Blocks }
import ./cells { Cells }
import ./mirror

// Positions count from 0. A call that reads requires a position inside the array, as an index does.
pub type EquatedArray<T: Owned + Equal> { cells: Cells<T>, blocks: Blocks }
  claim @cells.is_committed() and @blocks.agrees_with(@cells.roots())

// Why a tie or a write was refused. The array is then as it was before the call.
pub type Refusal =
  // The stretch or position isn't inside the array, or the length is negative.
  | out_of_range
  // The tie would connect these two positions, which hold different values.
  | conflict(Int, Int)
  // The write was to this position, which already has a different value.
  | already_known(Int)

Refusal is Shown {
  fn text(self) -> Text {
    match self {
      :out_of_range => "the stretch or position isn't inside the array"
      :conflict(a, b) => "it would tie positions {a} and {b}, which hold different values"
      :already_known(position) => "position {position} already has a different value"
    }
  }
}

// Makes an array with no ties and no values.
pub fn EquatedArray.new(size: Size) -> EquatedArray<T> {
  EquatedArray { cells: Cells.new(size), blocks: Blocks.new() }
}

pub fn EquatedArray.size(self) -> Size { @cells.size() }

// Returns the number of groups that have no value yet. Each can be filled independently.
pub fn EquatedArray.free_choices(self) -> Int { @cells.counts.free }

// Returns the value that was set at a position, or at any that's tied to it.
pub fn EquatedArray.value(self, position: Int) -> read T? {
  require 0 <= position < @size()

  @cells.value(position)
}

// Returns the value of every position, in order.
pub fn EquatedArray.values<T: Owned + Equal + Copy>(self) -> List<T?> {
  List.filled_by(@size(), position => @value(position))
}

// Returns whether a chain of ties connects two positions. Holding equal values doesn't tie them.
pub fn EquatedArray.are_tied(self, a: Int, b: Int) -> Bool {
  require 0 <= a < @size(), 0 <= b < @size()

  @cells.root(a) == @cells.root(b)
}

// Returns a position and all those that are tied to it, in ascending order.
pub fn EquatedArray.group(self, position: Int) -> List<Int> {
  require 0 <= position < @size()

  @cells.group(position)
}

// Returns the number of groups, with or without a value.
pub fn EquatedArray.group_count(self) -> Int { @cells.counts.groups }

// Returns every group, ordered by their first positions. A position that's tied to no other is a
// group of its own.
pub fn EquatedArray.groups(self) -> List<List<Int>> {
  var groups = List<List<Int>>(), is_listed = List.filled(@size(), false)
  for position in 0..@size() {
    if is_listed[position] { continue }
    group = @group(position)
    for member in group { is_listed[member] = true }
    groups.push(group)
  }

  groups
}

// Fills a position, and so every position that's tied to it, now or later.
pub fn EquatedArray.set(edit self, position: Int, take value: T) fails Refusal {
  if not (0 <= position < @size()) { fail :out_of_range }
  if not @cells.write(position, value) { fail :already_known(position) }
}

// Declares that the stretch that starts at `second` repeats the one that starts at `first`. They
// may overlap.
pub fn EquatedArray.tie(edit self, first: Int, second: Int, length: Int) fails Refusal {
  if not (@has_stretch(first, length) and @has_stretch(second, length)) { fail :out_of_range }
  @tie_places(first, second, length)
}

// Declares that the stretch that starts at `second` mirrors the one that starts at `first`. Each is
// named by its lowest position, so `first` is tied to `second + length - 1`. A stretch that mirrors
// itself is a palindrome.
pub fn EquatedArray.tie_reversed(edit self, first: Int, second: Int, length: Int) fails Refusal {
  if not (@has_stretch(first, length) and @has_stretch(second, length)) { fail :out_of_range }
  @tie_places(first, mirror.reversed_start(second, length, @size()), length)
}

fn EquatedArray.has_stretch(self, start: Int, length: Int) -> Bool {
  start >= 0 and length >= 0 and start <= @size() - length
}

fn EquatedArray.tie_places(edit self, first: Int, second: Int, length: Int) fails Refusal {
  @blocks.tie(edit @cells, first, second, length) catch conflict {
    fail :conflict(conflict.a, conflict.b)
  }
}
