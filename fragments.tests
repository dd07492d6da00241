import ./helpers { Roughly, array_of, fragment_of, roughly, shown, standing, step }

// Accepted fragments

test "a fragment's values become writes, numbered from left to right" {
  var array = EquatedArray<Char>.new(8)
  array.set_fragment(2, ['a', 'b', 'c'])
  expect shown(array) == "..abc..." and array.group_count() == 8 and array.free_choices() == 5
  expect array.declarations() == [
    Declaration { number: 1, statement: :set(2, 'a') },
    Declaration { number: 2, statement: :set(3, 'b') },
    Declaration { number: 3, statement: :set(4, 'c') },
  ]
}

test "a hole gets no number, and a fragment's writes are cited and withdrawn singly" {
  var array = EquatedArray<Char>.new(10)
  array.tie(0, 5, 5)
  array.set_fragment(1, ['x', none, 'z'])
  expect standing(array) == [1, 2, 3]
  expect shown(array) == ".x.z..x.z." and array.free_choices() == 3
  expect array.why_value(8) == Source { write: 3, chain: [step(3, 8, 1)] }
  array.withdraw([2])
  expect shown(array) == "...z....z."
}

test "a hole can get a value through a tie, even from its own fragment" {
  var array = array_of(".....")
  array.tie_reversed(0, 0, 5)
  array.set_fragment(0, fragment_of("a..ba"))
  expect shown(array) == "ab.ba" and array.last_number() == 4
}

test "running out of numbers doesn't stop a fragment" {
  var array = array_of("...")
  array.last_number = Int.max_value() - 1
  array.set_fragment(0, fragment_of("abc"))
  expect shown(array) == "abc" and array.last_number() == Int.max_value()
}

// Refused fragments

test "all of a fragment has to be inside the array, and holes alone declare nothing" {
  var array = array_of("...z")
  huge = Int.max_value()
  (start, pattern) = each((3, "ab"), (3, "z."), (-1, "a"), (huge, "a"), (5, ""), (-huge - 1, ""))
  expect array.set_fragment(start, fragment_of(pattern)) fails :out_of_range
  array.set_fragment(4, [])
  array.set_fragment(0, fragment_of("...."))
  expect shown(array) == "...z" and array.last_number() == 1
}

test "a refused fragment names its lowest mismatch, and a value that already shows is written" {
  var array = array_of("...qr.")
  expect array.set_fragment(1, fragment_of("abcde")) fails :already_known(3)
  expect shown(array) == "...qr."
  array.set_fragment(1, fragment_of("ab.r"))
  expect standing(array) == [1, 2, 3, 4, 5] and shown(array) == ".abqr."
  array.withdraw([2])
  expect array.value(4) == 'r' and array.why_value(4) == Source { write: 5, chain: [] }
}

test "a fragment has to match the values that show through ties" {
  var array = EquatedArray<Char>.new(10)
  array.tie_reversed(0, 5, 5)
  array.set(8, 'k')
  expect array.set_fragment(0, fragment_of("abc")) fails :already_known(1)
  array.set_fragment(0, fragment_of("akc"))
  expect standing(array) == [1, 2, 3, 4, 5]
  expect shown(array) == "akc....cka" and array.free_choices() == 2
}

test "a fragment that gives tied positions different values is refused, and leaves no trace" {
  var array = array_of(".....")
  array.tie_reversed(0, 0, 5)
  expect array.set_fragment(0, fragment_of("abcde")) fails :already_known(3)
  expect shown(array) == "....." and array.free_choices() == 3
  expect standing(array) == [1] and array.last_number() == 1
}

test "a mismatch with the array is named ahead of one within the fragment" {
  var array = array_of("..z")
  array.tie(0, 1, 1)
  expect array.set_fragment(0, fragment_of("abc")) fails :already_known(2)
  expect array.set_fragment(0, fragment_of("abz")) fails :already_known(1)
}

// Types of value

test "a fragment's NaNs only conflict if they're tied, and its two zeros don't" {
  var array = EquatedArray<F64>.new(4)
  nan = 0.0 / 0.0
  array.tie(0, 1, 1)
  expect array.set_fragment(0, [nan, nan]) fails :already_known(1)
  array.set_fragment(0, [0.0, -0.0, nan, nan])
  expect array.value(1) == 0.0 and array.free_choices() == 0
  expect array.set_fragment(2, [none, nan]) fails :already_known(3)
}

test "with an == that means close enough, a fragment is still all or nothing" {
  var array = EquatedArray<Roughly>.new(3)
  array.tie(0, 1, 2)
  expect array.set_fragment(0, [5, 6, 7].map(level => some(roughly(level)))) fails :already_known(2)

  expect standing(array) == [1]
  array.set_fragment(0, [6, 5, 7].map(level => some(roughly(level))))
  expect standing(array) == [1, 2, 3, 4]
}

test "a value that's itself none isn't a hole" {
  var array = EquatedArray<Int?>.new(2)
  array.set_fragment(0, [none, some(none)])
  expect array.value(0) is none and array.value(1) is some(none)
  expect array.set_fragment(1, [some(7)]) fails :already_known(1)
}

// This only compiles if a fragment's values are never copied.
fn is_moved_in<T: Owned + Equal>(take value: T, expected: T) -> Bool {
  var array = EquatedArray<T>.new(2)
  array.set_fragment(0, [none, value])
  array.value(0) is none and array.value(1) == expected
}

expect is_moved_in<Text>("red", "red")
