import sim
import tasks

// Shows an array of letters, with a dot for each unknown one.
fn shown(array: EquatedArray<Char>) -> Text {
  array.values().map(value => "{value else '.'}").join("")
}

fn array_of(pattern: Str) -> EquatedArray<Char> {
  var array = EquatedArray<Char>.new(pattern.size)
  for position, letter in pattern.char_list() {
    if letter != '.' { array.set(position, letter) }
  }

  array
}

test "each new value takes away one free choice" {
  var array = EquatedArray<Char>.new(4)
  expect shown(array) == "...." and array.free_choices() == 4
  array.set(1, 'a')
  array.set(1, 'a')
  expect shown(array) == ".a.." and array.free_choices() == 3
}

test "a known value can't be replaced" {
  var array = array_of(".a")
  expect array.set(1, 'b') fails :already_known(1)
  expect shown(array) == ".a" and array.free_choices() == 1
}

test "a write outside the array is refused" {
  var array = array_of("..")
  expect array.set(each(-1, 2, Int.min_value(), Int.max_value()), 'a') fails :out_of_range
  expect shown(array) == ".."
}

test "a tie carries values both ways, whether they're set before or after it" {
  var array = array_of("a.....c")
  array.tie(0, 4, 3)
  expect shown(array) == "a.c.a.c" and array.free_choices() == 2
  array.set(5, 'b')
  expect shown(array) == "abc.abc" and array.free_choices() == 1
  expect array.set(1, 'x') fails :already_known(1)
}

test "a reversed tie mirrors a stretch" {
  var array = array_of("abc.....")
  array.tie_reversed(0, 4, 3)
  expect shown(array) == "abc.cba."
}

test "a stretch that overlaps its repeat is periodic" {
  var array = array_of("ab.....")
  array.tie(0, 2, 5)
  expect shown(array) == "abababa"
}

test "a stretch that mirrors itself is a palindrome, with a free middle" {
  var array = array_of("a..b.")
  array.tie_reversed(0, 0, 5)
  expect shown(array) == "ab.ba" and array.free_choices() == 1
}

test "equal values don't tie positions, and don't stop a tie" {
  var array = array_of("aa")
  expect not array.are_tied(0, 1)
  array.tie(0, 1, 1)
  expect array.are_tied(0, 1) and array.free_choices() == 0
}

test "a tie that conflicts at its last cell leaves no trace" {
  var array = array_of("a.x..y")
  expect array.tie(0, 3, 3) fails :conflict(2, 5)
  expect shown(array) == "a.x..y" and array.free_choices() == 3
  expect not array.are_tied(1, 4)
  expect array.group(1) == [1] and array.group_count() == 6
}

test "the blocks that a refused tie got through aren't remembered as tied" {
  var array = EquatedArray<Char>.new(2000)
  array.set(999, 'x')
  array.set(1999, 'y')
  expect array.tie(0, 1000, 1000) fails :conflict(999, 1999)
  expect array.free_choices() == 1998
  array.tie(0, 1000, 999)
  expect array.free_choices() == 999
}

test "a conflict is found when no two facing cells disagree" {
  var array = array_of("a...b")
  expect array.tie(0, 1, 4) fails :conflict(0, 4)
  expect shown(array) == "a...b"
}

test "a stretch outside the array is refused" {
  var array = array_of("a...")
  huge = Int.max_value()
  (start, length) = each((-1, 1), (3, 2), (5, 0), (0, -1), (0, 5), (huge, huge), (1, -huge - 1))
  (first, second) = each((0, start), (start, 0))
  expect array.tie(first, second, length) fails :out_of_range
  expect array.tie_reversed(first, second, length) fails :out_of_range
  expect array.why_refused(first, second, length) == :out_of_range
  expect array.why_refused_reversed(first, second, length) == :out_of_range
  expect shown(array) == "a..." and array.free_choices() == 3
}

test "an empty stretch ties nothing, even in an empty array" {
  size = each(0, 3)
  var array = EquatedArray<Char>.new(size)
  array.tie(0, size, 0)
  array.tie_reversed(size, 0, 0)
  expect array.free_choices() == size
}

test "groups follow chains of ties, and come in order" {
  var array = array_of("......a")
  array.tie(4, 2, 2)
  array.tie_reversed(0, 2, 2)
  expect array.groups() == [[0, 3, 5], [1, 2, 4], [6]]
  expect array.group(4) == [1, 2, 4]
  expect array.group_count() == 3 and array.free_choices() == 2
}

test "a refusal explains itself" {
  expect "{Refusal.conflict(2, 5)}" == "it would tie positions 2 and 5, which hold different values"
  expect "{Refusal.already_known(1)}" == "position 1 would have two different values"
  expect "{Refusal.out_of_range}" == "the stretch or position isn't inside the array"
  expect "{NotStanding { number: 7 }}" == "no standing declaration has the number 7"
}

test "values are compared by ==, so NaNs conflict and the two zeros don't" {
  var array = EquatedArray<F64>.new(4)
  for position, value in [0.0, -0.0, 0.0 / 0.0, 0.0 / 0.0] { array.set(position, value) }
  array.tie(0, 1, 1)
  expect array.value(0) == 0.0 and array.value(1) == 0.0
  expect array.tie(2, 3, 1) fails :conflict(2, 3)
  expect array.why_refused(2, 3, 1) is :conflict(Clash { earlier: 3, later: 4, .. })
}

test "a copy can be changed without touching the original" {
  array = array_of("a.")
  var trial = copy array
  trial.tie(0, 1, 1)
  expect shown(trial) == "aa" and shown(array) == "a."
}

test "every accepted call is numbered and listed, even if it adds nothing" {
  var array = array_of("....")
  expect array.last_number() == 0 and array.declarations().is_empty()
  array.set(0, 'a')
  array.tie(0, 2, 2)
  array.set(2, 'a')
  array.tie_reversed(4, 1, 0)
  expect array.last_number() == 4
  expect array.declarations() == [
    Declaration { number: 1, statement: :set(0, 'a') },
    Declaration { number: 2, statement: :tie(0, 2, 2) },
    Declaration { number: 3, statement: :set(2, 'a') },
    Declaration { number: 4, statement: :tie_reversed(4, 1, 0) },
  ]
}

test "a refused call gets no number" {
  var array = array_of("ab")
  expect array.set(0, 'x') fails :already_known(0)
  expect array.set(2, 'x') fails :out_of_range
  expect array.tie(0, 1, 1) fails :conflict(0, 1)
  expect array.tie_reversed(0, 1, 2) fails :out_of_range
  expect array.last_number() == 2 and array.declarations().size == 2
  array.tie(0, 0, 0)
  expect array.last_number() == 3
}

// This only compiles if the array never copies a value.
fn is_held_and_listed<T: Owned + Equal>(take value: T, expected: T) -> Bool {
  var array = EquatedArray<T>.new(2)
  array.set(0, value)
  array.tie(0, 1, 1)
  array.value(1) == expected
    and array.declarations()[0].statement is :set(0, listed)
    and listed == expected
}

expect is_held_and_listed<Text>("red", "red")

fn standing<T: Owned + Equal>(array: EquatedArray<T>) -> List<Int> {
  array.declarations().map(declaration => declaration.number)
}

test "a withdrawal is all or nothing, and no number is reused" {
  var array = EquatedArray<Int>.new(4)
  array.tie(0, 2, 2)
  array.set(0, 9)
  expect array.withdraw([1, 7, 0]) fails NotStanding { number: 7 }
  expect array.value(2) == 9
  array.withdraw([])
  array.withdraw([2, 2])
  expect array.free_choices() == 2
  expect array.withdraw([2]) fails NotStanding { number: 2 }
  array.set(2, 8)
  expect array.last_number() == 3
  expect array.declarations() == [
    Declaration { number: 1, statement: :tie(0, 2, 2) },
    Declaration { number: 3, statement: :set(2, 8) },
  ]
}

test "a group shows the zero that's left when the other is withdrawn" {
  var array = EquatedArray<F64>.new(1)
  array.set(0, 0.0)
  array.set(0, -0.0)
  array.withdraw([1])
  expect array.value(0) is some(zero) and zero.bits() == (-0.0).bits()
}

type Rough { level: u8 }

Rough is Equal {
  fn equals(self, other: Rough) -> Bool { Int(@level) - other.level is -1..=1 }
}

test "with an == that means close enough, a withdrawal still takes just what it names" {
  var array = EquatedArray<Rough>.new(2)
  array.set(0, Rough { level: 6 })
  array.set(0, Rough { level: 5 })
  array.set(each(0, 1), Rough { level: 7 })
  array.tie(0, 1, 1)
  array.withdraw([1])
  expect standing(array) == [2, 3, 4] and array.are_tied(0, 1) and array.free_choices() == 0
}

test "running out of numbers doesn't stop a tie or a write" {
  var array = array_of("..")
  array.last_number = Int.max_value() - 1
  array.set(0, 'a')
  array.tie(0, 1, 1)
  expect shown(array) == "aa" and array.last_number() == Int.max_value()
}

fn step(from: Int, to: Int, number: Int) -> Step { Step { from, to, tie: :standing(number) } }

test "a value is traced to its write, and corrected by withdrawing that" {
  var array = array_of(".......")
  array.tie_reversed(0, 0, 7)
  array.tie(0, 4, 3)
  array.set(1, 'b')
  array.withdraw([2])
  expect array.groups() == [[0, 6], [1, 5], [2, 4], [3]] and array.free_choices() == 3
  expect array.value(5) == 'b' and array.why_value(5) == Source { write: 3, chain: [step(1, 5, 1)] }
  expect array.why_value(1) == Source { write: 3, chain: [] }
  expect array.set(5, 'x') fails :already_known(5)
  array.withdraw([3])
  expect array.free_choices() == 4 and array.why_value(5) is none
  array.set(5, 'x')
  expect array.last_number() == 4 and array.value(1) == 'x'
}

test "declarations that added nothing take over from those that are withdrawn" {
  var array = EquatedArray<Int>.new(200)
  array.tie(0, 100, 100)
  array.tie(10, 110, 80)
  array.set(20, 7)
  array.set(120, 7)
  array.withdraw([1, 3])
  expect array.group_count() == 120 and array.free_choices() == 119 and array.value(20) == 7
  expect array.why_value(20) == Source { write: 4, chain: [step(120, 20, 2)] }
  expect array.why_tied(5, 105) is none
  array.tie(0, 100, 100)
  expect array.last_number() == 5 and array.group_count() == 100
  array.withdraw([5])
  expect array.group_count() == 120
  array.tie(0, 100, 100)
  expect array.last_number() == 6 and array.group_count() == 100
}

test "a tie that connects two positions through its own overlap is one step" {
  var array = EquatedArray<Int>.new(1_000_000)
  array.tie(0, 1, 999_999)
  array.set(0, 5)
  expect array.value(999_999) == 5
  expect array.why_value(999_999) == Source { write: 2, chain: [step(0, 999_999, 1)] }
  array.withdraw([1])
  expect array.value(0) == 5 and array.values().count(value => value is not none) == 1
  expect array.free_choices() == 999_999
}

test "a chain runs from the first position to the second, and is empty if they're the same" {
  var array = array_of("......")
  array.tie(0, 1, 1)
  array.tie_reversed(1, 4, 2)
  expect array.why_tied(0, 5) is some(chain) and chain == [step(0, 1, 1), step(1, 5, 2)]
  expect array.why_tied(5, 0) is some(back) and back == [step(5, 1, 2), step(1, 0, 1)]
  position = each(0, 3)
  expect array.why_tied(position, position) is some(empty) and empty.is_empty()
}

test "asking about a position outside the array panics" {
  array = array_of("a.")
  outside = each(-1, 2)
  sim.allow_panics(3)
  expect tasks.isolated(() => array.why_tied(outside, 0)) fails tasks.StopReport(_)
  expect tasks.isolated(() => array.why_tied(0, outside)) fails tasks.StopReport(_)
  expect tasks.isolated(() => array.why_value(outside)) fails tasks.StopReport(_)
}

fn proposed(from: Int, to: Int) -> Step { Step { from, to, tie: :proposed } }

test "a refused tie is traced to a wrong guess, and accepted once that's withdrawn" {
  var array = EquatedArray<Char>.new(20)
  array.set(0, 'a')
  array.set(19, 'b')
  array.tie(0, 5, 1)
  array.tie(19, 10, 1)
  expect array.tie(5, 10, 1) fails :conflict(_, _)
  expect array.why_refused(5, 10, 1) == :conflict(Clash {
    earlier: 1,
    later: 2,
    chain: [step(0, 5, 3), proposed(5, 10), step(10, 19, 4)],
  })

  array.withdraw([4])
  array.tie(5, 10, 1)
  expect array.last_number() == 5 and array.value(10) == 'a' and array.value(19) == 'b'
  expect array.group_count() == 18 and array.free_choices() == 16
  expect standing(array) == [1, 2, 3, 5]
}

test "asking about a tie doesn't declare it" {
  var array = EquatedArray<Int>.new(6)
  array.set(5, 2)
  array.set(0, 1)
  array.tie(3, 2, 1)
  expect array.why_refused(0, 3, 3) == :conflict(Clash {
    earlier: 1,
    later: 2,
    chain: [proposed(5, 2), step(2, 3, 3), proposed(3, 0)],
  })

  expect array.why_refused_reversed(0, 0, 6)
    == :conflict(Clash { earlier: 1, later: 2, chain: [proposed(5, 0)] })
  expect array.why_refused(0, 3, 2) == :accepted
  expect array.why_refused(0, 3, 4) == :out_of_range
  expect array.group_count() == 5 and array.free_choices() == 3
  array.tie(0, 0, 0)
  expect array.last_number() == 4
}

// Makes a fragment of letters, with a hole for each dot.
fn fragment_of(pattern: Str) -> List<Char?> {
  pattern.char_list().map(letter => if letter == '.' { none } else { letter })
}

test "a fragment's values become writes, numbered from left to right" {
  var array = EquatedArray<Char>.new(8)
  array.set_fragment(2, ['a', 'b', 'c'])
  expect shown(array) == "..abc..." and array.group_count() == 8 and array.free_choices() == 5
  expect array.declarations() == [
    Declaration { number: 1, statement: :set(2, 'a') },
    Declaration { number: 2, statement: :set(3, 'b') },
    Declaration { number: 3, statement: :set(4, 'c') },
  ]
}

test "a hole gets no number, and a fragment's writes are cited and withdrawn singly" {
  var array = EquatedArray<Char>.new(10)
  array.tie(0, 5, 5)
  array.set_fragment(1, ['x', none, 'z'])
  expect standing(array) == [1, 2, 3]
  expect shown(array) == ".x.z..x.z." and array.free_choices() == 3
  expect array.why_value(8) == Source { write: 3, chain: [step(3, 8, 1)] }
  array.withdraw([2])
  expect shown(array) == "...z....z."
}

test "a refused fragment names its lowest mismatch, and a value that already shows is written" {
  var array = array_of("...qr.")
  expect array.set_fragment(1, fragment_of("abcde")) fails :already_known(3)
  expect shown(array) == "...qr."
  array.set_fragment(1, fragment_of("ab.r"))
  expect standing(array) == [1, 2, 3, 4, 5] and shown(array) == ".abqr."
  array.withdraw([2])
  expect array.value(4) == 'r' and array.why_value(4) == Source { write: 5, chain: [] }
}

test "a fragment has to match the values that show through ties" {
  var array = EquatedArray<Char>.new(10)
  array.tie_reversed(0, 5, 5)
  array.set(8, 'k')
  expect array.set_fragment(0, fragment_of("abc")) fails :already_known(1)
  array.set_fragment(0, fragment_of("akc"))
  expect standing(array) == [1, 2, 3, 4, 5]
  expect shown(array) == "akc....cka" and array.free_choices() == 2
}

test "all of a fragment has to be inside the array, and holes alone declare nothing" {
  var array = array_of("...z")
  huge = Int.max_value()
  (start, pattern) = each((3, "ab"), (3, "z."), (-1, "a"), (huge, "a"), (5, ""), (-huge - 1, ""))
  expect array.set_fragment(start, fragment_of(pattern)) fails :out_of_range
  array.set_fragment(4, [])
  array.set_fragment(0, fragment_of("...."))
  expect shown(array) == "...z" and array.last_number() == 1
}

test "a hole can get a value through a tie, even from its own fragment" {
  var array = array_of(".....")
  array.tie_reversed(0, 0, 5)
  array.set_fragment(0, fragment_of("a..ba"))
  expect shown(array) == "ab.ba" and array.last_number() == 4
}

test "a fragment that gives tied positions different values is refused, and leaves no trace" {
  var array = array_of(".....")
  array.tie_reversed(0, 0, 5)
  expect array.set_fragment(0, fragment_of("abcde")) fails :already_known(3)
  expect shown(array) == "....." and array.free_choices() == 3
  expect standing(array) == [1] and array.last_number() == 1
}

test "a refusal for a value reads the same, whether or not the position shows one" {
  var array = array_of("......")
  array.tie(1, 4, 1)
  words = "position 4 would have two different values"
  expect array.set_fragment(0, fragment_of("abcde")) fails Refusal(first) and "{first}" == words
  expect shown(array) == "......" and array.last_number() == 1
  array.set(1, 'b')
  expect array.set(4, 'e') fails Refusal(second) and "{second}" == words
  array.set(4, 'b')
  expect array.last_number() == 3
}

test "a mismatch with the array is named ahead of one within the fragment" {
  var array = array_of("..z")
  array.tie(0, 1, 1)
  expect array.set_fragment(0, fragment_of("abc")) fails :already_known(2)
  expect array.set_fragment(0, fragment_of("abz")) fails :already_known(1)
}

test "a fragment's NaNs only conflict if they're tied, and its two zeros don't" {
  var array = EquatedArray<F64>.new(4)
  nan = 0.0 / 0.0
  array.tie(0, 1, 1)
  expect array.set_fragment(0, [nan, nan]) fails :already_known(1)
  array.set_fragment(0, [0.0, -0.0, nan, nan])
  expect array.value(1) == 0.0 and array.free_choices() == 0
  expect array.set_fragment(2, [none, nan]) fails :already_known(3)
}

test "with an == that means close enough, a fragment is still all or nothing" {
  var array = EquatedArray<Rough>.new(3)
  array.tie(0, 1, 2)
  expect array.set_fragment(0, [5, 6, 7].map(level => some(Rough {
    level: u8(level),
  }))) fails :already_known(2)

  expect standing(array) == [1]
  array.set_fragment(0, [6, 5, 7].map(level => some(Rough { level: u8(level) })))
  expect standing(array) == [1, 2, 3, 4]
}

// This only compiles if a fragment's values are never copied.
fn is_moved_in<T: Owned + Equal>(take value: T, expected: T) -> Bool {
  var array = EquatedArray<T>.new(2)
  array.set_fragment(0, [none, value])
  array.value(0) is none and array.value(1) == expected
}

expect is_moved_in<Text>("red", "red")

test "a value that's itself none isn't a hole" {
  var array = EquatedArray<Int?>.new(2)
  array.set_fragment(0, [none, some(none)])
  expect array.value(0) is none and array.value(1) is some(none)
  expect array.set_fragment(1, [some(7)]) fails :already_known(1)
}

test "running out of numbers doesn't stop a fragment" {
  var array = array_of("...")
  array.last_number = Int.max_value() - 1
  array.set_fragment(0, fragment_of("abc"))
  expect shown(array) == "abc" and array.last_number() == Int.max_value()
}

test "clearing a position withdraws the writes in its group, so that it can be corrected" {
  var array = EquatedArray<Char>.new(8)
  array.tie(0, 3, 3)
  array.set_fragment(0, fragment_of("abcabca"))
  array.clear(3)
  expect shown(array) == ".bc.bca." and standing(array) == [1, 3, 4, 6, 7, 8]
  array.clear(7)
  expect shown(array) == ".bc.bca." and standing(array) == [1, 3, 4, 6, 7, 8]
  array.set(3, 'z')
  expect shown(array) == "zbczbca." and array.last_number() == 9
}

test "clearing a position outside the array is refused" {
  var array = array_of("ab")
  expect array.clear(each(-1, 2, Int.min_value(), Int.max_value())) fails :out_of_range
  expect shown(array) == "ab" and standing(array) == [1, 2]
}

test "with an == that means close enough, clearing still leaves other groups alone" {
  var array = EquatedArray<Rough>.new(3)
  for position in [0, 1] {
    for level in [6, 5, 7] { array.set(position, Rough { level: u8(level) }) }
  }

  array.tie(0, 2, 1)
  array.clear(2)
  expect array.value(0) is none and array.value(1)?.level == 6 and standing(array) == [4, 5, 6, 7]
}
