#!/bin/sh
# Adds the package to a new program, as a user would, and releases that program.
set -eu

. test/support/new_program.sh

if grep -E 'unproved|could panic|may not terminate' added.txt; then exit 1; fi

# A program proves the package's claims again for its own type of value. This one's == could
# overflow, so they mustn't assume that it returns. It makes every kind of call, since the release
# is also refused if a `proved require` that it reaches calls ordinary code, even `size()`.
cat >src/main.stet <<'END'
import me/equated { EquatedArray }

type Roughly { level: Int }

Roughly is Equal {
  fn equals(self, other: Roughly) -> Bool { (@level - other.level).abs() <= 1 }
}

fn main() {
  var array = EquatedArray<Roughly>.new(4)
  array.set(0, Roughly { level: 5 })
  array.set(3, Roughly { level: 6 })
  array.tie_reversed(0, 0, 4)
  Console.print("{array.groups()}, {array.free_choices()} free")

  array.set(1, Roughly { level: 9 })
  if array.why_refused(0, 1, 1) is :conflict(clash) { array.withdraw([clash.later]) }
  is_accepted = array.why_refused_reversed(0, 0, 2) is :accepted
  reasons = (array.why_tied(0, 3)?.size else 0, array.why_value(1)?.write else 0)
  Console.print("{array.declarations().size} of {array.last_number()} stand, {is_accepted}, {reasons}")

  array.set_fragment(0, [none, Roughly { level: 2 }, Roughly { level: 8 }]) catch refusal {
    Console.print("{refusal}")
  }

  array.set_fragment(0, [none, Roughly { level: 2 }, Roughly { level: 3 }])
  Console.print("{array.last_number()} made, {array.free_choices()} free")

  array.clear(1)
  Console.print("{array.values().count(value => value is none)} of {array.size()} unknown")
  array.tie(0, 1, 1)
  Console.print("{array.group(2)} of {array.group_count()}, {array.are_tied(0, 2)}")
  Console.print("level {array.value(2)?.level else 0}")
}
END

stet release
test "$(out/main)" = "[[0, 3], [1, 2]], 1 free
3 of 4 stand, true, (1, 0)
position 2 would have two different values
6 made, 0 free
2 of 4 unknown
[0, 1, 2, 3] of 1, true
level 5"
