// What a tie means, in the terms that the claims use. Nothing here is compiled.
//
// The code keeps a tie as a `Statement`, from the user's call to the log and back, and only turns
// it into places (see mirror.stet) to join the cells. The claims have this type of their own, whose
// numbers can't overflow.
import ./declarations { Statement }

// The arguments of `tie` or `tie_reversed`. `first` and `second` are positions.
pub spec data Tie { first: Int, second: Int, length: Int, is_reversed: Bool }

pub spec fn tie_of<T: Owned>(statement: Statement<T>) -> Tie {
  require statement is not :set(_, _)

  match statement {
    :tie(first, second, length) => Tie { first, second, length, is_reversed: false }
    :tie_reversed(first, second, length) => Tie { first, second, length, is_reversed: true }
    :set(_, _) => never
  }
}

pub spec fn Tie.fits(self, size: Int) -> Bool {
  @length >= 0
    and 0 <= @first
    and @first + @length <= size
    and 0 <= @second
    and @second + @length <= size
}

// The position that's declared equal to `first + offset`.
pub spec fn Tie.partner(self, offset: Int) -> Int {
  if @is_reversed { @second + @length - 1 - offset } else { @second + offset }
}

pub spec fn Tie.holds_in(self, labels: [Int]) -> Bool {
  every offset in 0..@length { labels.get(@first + offset) == labels.get(@partner(offset)) }
}

// The tie connects positions a and b by itself, perhaps through its own overlap.
pub spec fn Tie.connects(self, size: Int, a: Int, b: Int) -> Bool {
  opaque

  every labels: List<Int> {
    if labels.size == size and @holds_in(labels) { labels.get(a) == labels.get(b) }
  }
}
