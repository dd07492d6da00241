// Makes a million ties in an array of 4 KB tiles, held in each way that README.md advises for large
// values. With the tiles themselves as the values, this would take 4 GB.
import equated { EquatedArray }
import tasks
import ./support/checks { check }

type Tile = [u32; 1024]

fn tie_tiles<T: Owned + Equal + Copy>(tile: T) {
  var array = EquatedArray<T>.new(1000)
  for k in 0..1_000_000 { array.tie(k % 500, 500 + k % 500, 1) }
  check(array.group_count() == 500 and array.free_choices() == 500, "the groups")
  check(array.last_number() == 1_000_000, "the last number")
  array.withdraw([1_000_000])
  check(array.group_count() == 500, "the groups without the last tie")
  array.set(0, tile)
  check(array.value(500) == tile, "the tile")
}

fn main() {
  tile: Tile = [7; 1024]
  limits = tasks.Limits { memory: 100_000_000 }
  tasks.isolated(limits, f: () => tie_tiles(Box.of(tile)))
  tasks.isolated(limits, f: () => tie_tiles(Frozen.of(tile)))
}
