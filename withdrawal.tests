import ./helpers { Roughly, array_of, fragment_of, roughly, shown, standing, step }

// Withdrawing

test "a withdrawal is all or nothing, and no number is reused" {
  var array = EquatedArray<Int>.new(4)
  array.tie(0, 2, 2)
  array.set(0, 9)
  expect array.withdraw([1, 7, 0]) fails NotStanding { number: 7 }
  expect array.value(2) == 9
  array.withdraw([])
  array.withdraw([2, 2])
  expect array.free_choices() == 2
  expect array.withdraw([2]) fails NotStanding { number: 2 }
  array.set(2, 8)
  expect array.last_number() == 3
  expect array.declarations() == [
    Declaration { number: 1, statement: :tie(0, 2, 2) },
    Declaration { number: 3, statement: :set(2, 8) },
  ]
}

test "declarations that added nothing take over from those that are withdrawn" {
  var array = EquatedArray<Int>.new(200)
  array.tie(0, 100, 100)
  array.tie(10, 110, 80)
  array.set(20, 7)
  array.set(120, 7)
  array.withdraw([1, 3])
  expect array.group_count() == 120 and array.free_choices() == 119 and array.value(20) == 7
  expect array.why_value(20) == Source { write: 4, chain: [step(120, 20, 2)] }
  expect array.why_tied(5, 105) is none
  array.tie(0, 100, 100)
  expect array.last_number() == 5 and array.group_count() == 100
  array.withdraw([5])
  expect array.group_count() == 120
  array.tie(0, 100, 100)
  expect array.last_number() == 6 and array.group_count() == 100
}

test "a reversed tie is still reversed after an older write is withdrawn" {
  var array = EquatedArray<Int>.new(200)
  array.set(0, 1)
  array.tie_reversed(0, 100, 100)
  array.set(198, 2)
  array.withdraw([1])
  expect array.value(199) is none and array.group_count() == 100 and array.free_choices() == 99
  expect array.value(1) == 2 and array.why_value(1) == Source { write: 3, chain: [step(198, 1, 2)] }
  expect array.declarations()[0] is Declaration { number: 2, statement: :tie_reversed(0, 100, 100) }
}

test "a group shows the zero that's left when the other is withdrawn" {
  var array = EquatedArray<F64>.new(1)
  array.set(0, 0.0)
  array.set(0, -0.0)
  array.withdraw([1])
  expect array.value(0) is some(zero) and zero.bits() == (-0.0).bits()
}

test "with an == that means close enough, a withdrawal still takes just what it names" {
  var array = EquatedArray<Roughly>.new(2)
  array.set(0, roughly(6))
  array.set(0, roughly(5))
  array.set(each(0, 1), roughly(7))
  array.tie(0, 1, 1)
  array.withdraw([1])
  expect standing(array) == [2, 3, 4] and array.are_tied(0, 1) and array.free_choices() == 0
}

// Clearing

test "clearing a position withdraws the writes in its group, so that it can be corrected" {
  var array = EquatedArray<Char>.new(8)
  array.tie(0, 3, 3)
  array.set_fragment(0, fragment_of("abcabca"))
  array.clear(3)
  expect shown(array) == ".bc.bca." and standing(array) == [1, 3, 4, 6, 7, 8]
  array.clear(7)
  expect shown(array) == ".bc.bca." and standing(array) == [1, 3, 4, 6, 7, 8]
  array.set(3, 'z')
  expect shown(array) == "zbczbca." and array.last_number() == 9
}

test "a tie that was refused is accepted once one of its values is cleared" {
  var array = array_of("a..b..")
  array.tie(3, 5, 1)
  array.set(5, 'b')
  expect array.tie(0, 3, 2) fails :conflict(_, _)
  array.clear(5)
  expect standing(array) == [1, 3]
  array.tie(0, 3, 2)
  expect array.last_number() == 5 and shown(array) == "a..a.a"
  expect array.group_count() == 3 and array.free_choices() == 2
}

test "clearing goes by the ties that stand, and what it withdraws can't be withdrawn again" {
  var array = array_of("a.aa")
  array.tie(0, 2, 1)
  array.tie(2, 3, 1)
  array.withdraw([5])
  array.clear(0)
  expect shown(array) == "...a"
  expect array.withdraw([4, 2]) fails NotStanding { number: 2 }
  expect standing(array) == [3, 4]
}

test "clearing a position outside the array is refused" {
  var array = array_of("ab")
  expect array.clear(each(-1, 2, Int.min_value(), Int.max_value())) fails :out_of_range
  expect shown(array) == "ab" and standing(array) == [1, 2]
}

test "with an == that means close enough, clearing still leaves other groups alone" {
  var array = EquatedArray<Roughly>.new(3)
  for position in [0, 1] {
    for level in [6, 5, 7] { array.set(position, roughly(level)) }
  }

  array.tie(0, 2, 1)
  array.clear(2)
  expect array.value(0) is none and array.value(1)?.exact() == 6 and standing(array) == [4, 5, 6, 7]
}
