// Stretches are addressed by places in the array followed by its mirror image. The array "abc" has
// the six places "abccba". Reading the array backward is reading its image forward, so the rest of
// the package needs only one kind of tie.
//
// That kind is always given as `place, facing, length`: it ties `place + k` to `facing + k`, for
// each `k` below `length`. The names `first` and `second` are kept for positions in the array.

// Returns the array's position that's seen at a place.
pub fn position_at(place: Size, size: Size) -> Int {
  if place < size { place } else { 2 * size - 1 - place }
}

// Returns the place where a stretch of the array starts when it's read backward.
pub fn reversed_start(start: Size, length: Size, size: Size) -> Int { 2 * size - start - length }

expect [0, 1, 2, 3, 4, 5].map(place => position_at(place, 3)) == [0, 1, 2, 2, 1, 0]
expect reversed_start(0, 2, 3) == 4
