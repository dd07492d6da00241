// Tests of writes, ties, groups and declarations. Each part of equated.stet has its own tests.
import sim
import tasks
import ./helpers { array_of, fragment_of, shown, standing }

// Writes

test "each new value takes away one free choice" {
  var array = EquatedArray<Char>.new(4)
  expect shown(array) == "...." and array.free_choices() == 4
  array.set(1, 'a')
  array.set(1, 'a')
  expect shown(array) == ".a.." and array.free_choices() == 3
}

test "a known value can't be replaced" {
  var array = array_of(".a")
  expect array.set(1, 'b') fails :already_known(1)
  expect shown(array) == ".a" and array.free_choices() == 1
}

test "a write outside the array is refused" {
  var array = array_of("..")
  expect array.set(each(-1, 2, Int.min_value(), Int.max_value()), 'a') fails :out_of_range
  expect shown(array) == ".."
}

// Ties

test "a tie carries values both ways, whether they're set before or after it" {
  var array = array_of("a.....c")
  array.tie(0, 4, 3)
  expect shown(array) == "a.c.a.c" and array.free_choices() == 2
  array.set(5, 'b')
  expect shown(array) == "abc.abc" and array.free_choices() == 1
  expect array.set(1, 'x') fails :already_known(1)
}

test "a reversed tie mirrors a stretch" {
  var array = array_of("abc.....")
  array.tie_reversed(0, 4, 3)
  expect shown(array) == "abc.cba."
}

test "a stretch that overlaps its repeat is periodic" {
  var array = array_of("ab.....")
  array.tie(0, 2, 5)
  expect shown(array) == "abababa"
}

test "a stretch that mirrors itself is a palindrome, with a free middle" {
  var array = array_of("a..b.")
  array.tie_reversed(0, 0, 5)
  expect shown(array) == "ab.ba" and array.free_choices() == 1
}

test "equal values don't tie positions, and don't stop a tie" {
  var array = array_of("aa")
  expect not array.are_tied(0, 1)
  array.tie(0, 1, 1)
  expect array.are_tied(0, 1) and array.free_choices() == 0
}

test "an empty stretch ties nothing, even in an empty array" {
  size = each(0, 3)
  var array = EquatedArray<Char>.new(size)
  array.tie(0, size, 0)
  array.tie_reversed(size, 0, 0)
  expect array.free_choices() == size
}

// Refused ties

test "a tie that conflicts at its last cell leaves no trace" {
  var array = array_of("a.x..y")
  expect array.tie(0, 3, 3) fails :conflict(2, 5)
  expect shown(array) == "a.x..y" and array.free_choices() == 3
  expect not array.are_tied(1, 4)
  expect array.group(1) == [1] and array.group_count() == 6
}

test "the blocks that a refused tie got through aren't remembered as tied" {
  var array = EquatedArray<Char>.new(2000)
  array.set(999, 'x')
  array.set(1999, 'y')
  expect array.tie(0, 1000, 1000) fails :conflict(999, 1999)
  expect array.free_choices() == 1998
  array.tie(0, 1000, 999)
  expect array.free_choices() == 999
}

test "a conflict is found when no two facing cells disagree" {
  var array = array_of("a...b")
  expect array.tie(0, 1, 4) fails :conflict(0, 4)
  expect shown(array) == "a...b"
}

test "a stretch outside the array is refused" {
  var array = array_of("a...")
  huge = Int.max_value()
  (start, length) = each((-1, 1), (3, 2), (5, 0), (0, -1), (0, 5), (huge, huge), (1, -huge - 1))
  (first, second) = each((0, start), (start, 0))
  expect array.tie(first, second, length) fails :out_of_range
  expect array.tie_reversed(first, second, length) fails :out_of_range
  expect array.why_refused(first, second, length) == :out_of_range
  expect array.why_refused_reversed(first, second, length) == :out_of_range
  expect shown(array) == "a..." and array.free_choices() == 3
}

// Groups

test "groups follow chains of ties, and come in order" {
  var array = array_of("......a")
  array.tie(4, 2, 2)
  array.tie_reversed(0, 2, 2)
  expect array.groups() == [[0, 3, 5], [1, 2, 4], [6]]
  expect array.group(4) == [1, 2, 4]
  expect array.group_count() == 3 and array.free_choices() == 2
}

// The ends of the array

test "an array with no positions takes only an empty tie or fragment" {
  var array = array_of("")
  expect array.values().is_empty() and array.groups().is_empty()
  expect array.group_count() == 0 and array.free_choices() == 0
  expect array.set(0, 'a') fails :out_of_range
  expect array.clear(0) fails :out_of_range
  array.set_fragment(0, [])
  expect array.last_number() == 0 and array.why_refused(0, 0, 0) == :accepted
  array.tie(0, 0, 0)
  expect standing(array) == [1]
  array.withdraw([1])
  expect standing(array).is_empty()
}

test "reading a position outside the array panics, and so does a negative size" {
  array = array_of("....")
  outside = each(-1, 4)
  sim.allow_panics(5)
  expect tasks.isolated(() => array.value(outside) is none) fails tasks.StopReport(_)
  expect tasks.isolated(() => array.group(outside)) fails tasks.StopReport(_)
  expect tasks.isolated(() => array.are_tied(outside, 0)) fails tasks.StopReport(_)
  expect tasks.isolated(() => array.are_tied(0, outside)) fails tasks.StopReport(_)
  expect tasks.isolated(() => EquatedArray<Char>.new(min(outside, -1))) fails tasks.StopReport(_)
}

// Declarations

test "every accepted call is numbered and listed, even if it adds nothing" {
  var array = array_of("....")
  expect array.last_number() == 0 and array.declarations().is_empty()
  array.set(0, 'a')
  array.tie(0, 2, 2)
  array.set(2, 'a')
  array.tie_reversed(4, 1, 0)
  expect array.last_number() == 4
  expect array.declarations() == [
    Declaration { number: 1, statement: :set(0, 'a') },
    Declaration { number: 2, statement: :tie(0, 2, 2) },
    Declaration { number: 3, statement: :set(2, 'a') },
    Declaration { number: 4, statement: :tie_reversed(4, 1, 0) },
  ]
}

test "a refused call gets no number" {
  var array = array_of("ab")
  expect array.set(0, 'x') fails :already_known(0)
  expect array.set(2, 'x') fails :out_of_range
  expect array.tie(0, 1, 1) fails :conflict(0, 1)
  expect array.tie_reversed(0, 1, 2) fails :out_of_range
  expect array.last_number() == 2 and array.declarations().size == 2
  array.tie(0, 0, 0)
  expect array.last_number() == 3
}

test "running out of numbers doesn't stop a tie or a write" {
  var array = array_of("..")
  array.last_number = Int.max_value() - 1
  array.set(0, 'a')
  array.tie(0, 1, 1)
  expect shown(array) == "aa" and array.last_number() == Int.max_value()
}

// Copies, and types of value

test "a copy can be changed without touching the original" {
  array = array_of("a.")
  var trial = copy array
  trial.tie(0, 1, 1)
  expect shown(trial) == "aa" and shown(array) == "a."
}

test "a copy and its original each number and withdraw their own declarations" {
  var array = array_of("....")
  array.tie(0, 2, 2)
  array.set(0, 'a')
  var other = copy array
  other.withdraw([1])
  other.set(2, 'b')
  array.set(1, 'c')
  expect shown(array) == "acac"
  array.clear(2)
  expect shown(array) == ".c.c" and standing(array) == [1, 3]
  expect shown(other) == "a.b." and standing(other) == [2, 3]
}

test "values are compared by ==, so NaNs conflict and the two zeros don't" {
  var array = EquatedArray<F64>.new(4)
  for position, value in [0.0, -0.0, 0.0 / 0.0, 0.0 / 0.0] { array.set(position, value) }
  array.tie(0, 1, 1)
  expect array.value(0) == 0.0 and array.value(1) == 0.0
  expect array.tie(2, 3, 1) fails :conflict(2, 3)
  expect array.why_refused(2, 3, 1) is :conflict(Clash { earlier: 3, later: 4, .. })
}

// This only compiles if the array never copies a value.
fn is_held_and_listed<T: Owned + Equal>(take value: T, expected: T) -> Bool {
  var array = EquatedArray<T>.new(2)
  array.set(0, value)
  array.tie(0, 1, 1)
  array.value(1) == expected
    and array.declarations()[0].statement is :set(0, listed)
    and listed == expected
}

expect is_held_and_listed<Text>("red", "red")

// The words of a refusal

test "a refusal explains itself" {
  expect "{Refusal.conflict(2, 5)}" == "it would tie positions 2 and 5, which hold different values"
  expect "{Refusal.already_known(1)}" == "position 1 would have two different values"
  expect "{Refusal.out_of_range}" == "the stretch or position isn't inside the array"
  expect "{NotStanding { number: 7 }}" == "no standing declaration has the number 7"
}

test "a refusal for a value reads the same, whether or not the position shows one" {
  var array = array_of("......")
  array.tie(1, 4, 1)
  words = "position 4 would have two different values"
  expect array.set_fragment(0, fragment_of("abcde")) fails Refusal(first) and "{first}" == words
  expect shown(array) == "......" and array.last_number() == 1
  array.set(1, 'b')
  expect array.set(4, 'e') fails Refusal(second) and "{second}" == words
  array.set(4, 'b')
  expect array.last_number() == 3
}
