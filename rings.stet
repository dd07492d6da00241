// Links the members of each group in a circle, so that one group can be listed without searching
// the whole array.

pub type Rings { next: List<Int> }

// Starts with each number in a ring of its own.
pub fn Rings.new(size: Size) -> Rings { Rings { next: List.filled_by(size, member => member) } }

// Makes one ring of two. The members have to be in different rings, or this would split theirs.
pub fn Rings.merge(edit self, a: Int, b: Int) { @next.swap(a, b) }

// Returns the members of a ring, in ascending order.
pub fn Rings.members(self, start: Int) -> List<Int> {
  var members: List<Int> = [start], at = @next[start]
  while at != start {
    members.push(at)
    at = @next[at]
  }

  members.sort()
  members
}
