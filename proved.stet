// This file is only here for its proofs. The package's users can't import it.
import ./equated { EquatedArray }

// A generic function is only proved for the types that it's given, and an importer's release proves
// some of the claims again for its own. So give it the kinds of value whose `==` differs.
pub data Thread { name: Text, tags: Set<Text> }
pub type Roughly { amount: Int }

Roughly is Equal {
  fn equals(self, other: Roughly) -> Bool { i128(@amount) - other.amount is -1..=1 }
}

pub fn use_each_kind(text: Text, number: F64, thread: Thread, roughly: Roughly) {
  use_each_call(text)
  use_each_call(number)
  use_each_call(thread)
  use_each_call(roughly)
}

fn use_each_call<T: Owned + Equal + Copy>(value: T) {
  var array = EquatedArray<T>.new(2)
  array.set(0, value)
  array.tie(0, 1, 1)
  array.tie_reversed(0, 0, 2)
  _ = (array.values(), array.are_tied(0, 1), array.group_count(), array.free_choices())
}
