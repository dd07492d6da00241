#!/bin/sh
# Releases a program that makes every kind of call, once for each way of holding a record whose own
# == may overflow, panic or never end. A release proves some of the package's claims again for its
# type of value, so each type can fail by itself. Run this from the package's folder.
set -eu

cache=empty
. test/support/new_program.sh

failures=0

# Takes the type of a value, and an expression that makes one of the record `a`.
release_with() {
  cat >src/main.stet <<END
import me/equated { EquatedArray }

type Item { level: Int }

Item is Equal {
  fn equals(self, other: Item) -> Bool { $equality }
}

$declarations

fn value(level: Int) -> $1 {
  a = Item { level }
  $2
}

fn main() {
  var array = EquatedArray<$1>.new(4)
  array.set(0, value(1))
  array.set_fragment(1, [some(value(1)), none, some(value(2))])
  array.tie(0, 1, 1)
  array.tie_reversed(0, 0, 4) catch _ { Console.print("refused") }
  if array.why_refused(0, 3, 1) is :conflict(clash) { array.withdraw([clash.later]) }
  if array.why_refused_reversed(0, 0, 4) is :accepted { array.tie_reversed(0, 0, 4) }
  Console.print("{array.why_value(3) is not none} {array.why_tied(0, 2) is not none}")
  Console.print("{array.value(2) is not none} {array.values().size} {array.are_tied(0, 2)}")
  array.clear(2)
  Console.print("{array.groups()} {array.group(1)} {array.group_count()} {array.free_choices()}")
  Console.print("{array.declarations().size} of {array.last_number()}")
}
END

  if stet release >released.txt 2>&1 && test "$(out/main)" = "refused
true true
true 4 true
[[0, 1, 2, 3]] [0, 1, 2, 3] 1 1
2 of 5"; then
    echo "released: $1, $kind"
  else
    echo "FAILED: $1, $kind: $(tail -n 1 released.txt)"
    failures=$((failures + 1))
  fi
}

for kind in overflowing panicking looping; do
  case $kind in
    overflowing) equality='@level * 3 == other.level * 3' ;;
    panicking) equality='if @level < 0 { panic("negative") } else { @level == other.level }' ;;
    looping) equality='while @level < 0 {}; @level == other.level' ;;
  esac

  declarations=
  release_with 'Item' 'a'
  release_with 'Item?' 'a'
  release_with '(Item, Text)' '(a, "red")'
  release_with '[Item; 2]' '[a, a]'
  release_with '[[Item; 3]; 3]' '[[a; 3]; 3]'
  release_with 'List<Item>' '[a, a]'
  release_with 'List<[Item; 2]>' '[[a, a]]'
  release_with 'Map<Int, Item>' 'Map.of_pairs([(0, a)])'
  release_with 'Map<Text, List<Item>>' 'var map = Map<Text, List<Item>>(); map["red"] = [a]; map'
  release_with 'Deque<Item>' 'var deque = Deque<Item>(); deque.push_back(a); deque'
  release_with 'Box<[Item; 2]>' 'Box.of([a, a])'
  release_with 'Frozen<[Item; 2]>' 'Frozen.of([a, a])'

  declarations='type Shape = one(Item) | pair([Item; 2]) | many(List<Item>)'
  release_with 'Shape' 'if level == 1 { :pair([a, a]) } else if level == 2 { :one(a) } else { :many([a]) }'
done

test "$failures" = 0
