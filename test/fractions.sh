#!/bin/sh
# Releases a program whose values are pairs of fractions, once for each way of holding a pair that
# it's given: array, list or map. All three take over a minute, so two are left to slow/.
set -eu

. test/support/new_program.sh

# Takes the type of a pair, and an expression that makes one of `a` and `b`.
release_with() {
  cat >src/main.stet <<END
import me/equated { EquatedArray }

type Fraction { top: Int, bottom: Int }

Fraction is Equal {
  fn equals(self, other: Fraction) -> Bool { @top * other.bottom == other.top * @bottom }
}

fn pair(first: (Int, Int), second: (Int, Int)) -> $1 {
  a = Fraction { top: first.0, bottom: first.1 }
  b = Fraction { top: second.0, bottom: second.1 }
  $2
}

fn show(array: EquatedArray<$1>) {
  Console.print("[{array.last_number()}] {array.group_count()} groups, {array.free_choices()} free")
}

fn main() {
  var array = EquatedArray<$1>.new(4)
  array.set(0, pair((1, 2), (1, 3)))
  array.set_fragment(1, [pair((2, 4), (2, 6)), none, pair((1, 2), (1, 4))])
  array.tie(0, 1, 1)
  show(array)

  array.tie(0, 3, 1) catch _ { Console.print("refused") }
  if array.why_refused(0, 3, 1) is :conflict(clash) {
    Console.print("writes {clash.earlier} and {clash.later}")
  }

  array.withdraw([3])
  array.tie_reversed(0, 0, 4)
  show(array)
  Console.print("{array.why_value(3) is not none} {array.why_tied(0, 2) is not none}")
}
END

  stet release
  test "$(out/main)" = "[4] 3 groups, 1 free
refused
writes 1 and 3
[5] 1 groups, 0 free
true true"
}

for holder in ${*:-array}; do
  case $holder in
    array) release_with '[Fraction; 2]' '[a, b]' ;;
    list) release_with 'List<Fraction>' '[a, b]' ;;
    map) release_with 'Map<Int, Fraction>' 'Map.of_pairs([(0, a), (1, b)])' ;;
    *) exit 2 ;;
  esac
done
