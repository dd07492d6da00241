// Shows an array of letters, with a dot for each unknown one.
fn shown(array: EquatedArray<Char>) -> Text {
  array.values().map(value => "{value else '.'}").join("")
}

fn array_of(pattern: Str) -> EquatedArray<Char> {
  var array = EquatedArray<Char>.new(pattern.size)
  for position, letter in pattern.char_list() {
    if letter != '.' { array.set(position, letter) }
  }

  array
}

test "each new value takes away one free choice" {
  var array = EquatedArray<Char>.new(4)
  expect shown(array) == "...." and array.free_choices() == 4
  array.set(1, 'a')
  array.set(1, 'a')
  expect shown(array) == ".a.." and array.free_choices() == 3
}

test "a known value can't be replaced" {
  var array = array_of(".a")
  expect array.set(1, 'b') fails :already_known(1)
  expect shown(array) == ".a" and array.free_choices() == 1
}

test "a write outside the array is refused" {
  var array = array_of("..")
  expect array.set(each(-1, 2, Int.min_value(), Int.max_value()), 'a') fails :out_of_range
  expect shown(array) == ".."
}
