#!/bin/sh
# Adds the package to a new program, as a user would, and releases that program.
set -eu

package=$PWD
folder=$(mktemp -d)
trap 'rm -rf "$folder"' EXIT
stet new "$folder/user" tool empty >/dev/null
cd "$folder/user"

stet add "$package" me/equated >added.txt 2>&1 || { cat added.txt; exit 1; }
if grep -E 'unproved|could panic|may not terminate' added.txt; then exit 1; fi

# A program proves the package's claims again for its own type of value. This one's == could
# overflow, so they mustn't assume that it returns.
cat >src/main.stet <<'END'
import me/equated { EquatedArray }

type Shade { level: Int }

Shade is Equal {
  fn equals(self, other: Shade) -> Bool { (@level - other.level).abs() <= 1 }
}

fn main() {
  var array = EquatedArray<Shade>.new(4)
  array.set(0, Shade { level: 5 })
  array.set(3, Shade { level: 6 })
  array.tie_reversed(0, 0, 4)
  Console.print("{array.groups()}, {array.free_choices()} free")
}
END

stet release
test "$(out/main)" = "[[0, 3], [1, 2]], 1 free"
