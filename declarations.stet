// What the user has declared. An array keeps a log of the declarations that stand, and the rest of
// the package refers to one by its turn, which is its index in that log.

pub data Declaration<T: Owned> { number: Int, statement: Statement<T> }

// Each case is named after a call, and holds that call's arguments.
pub type Statement<T: Owned> = tie(Int, Int, Int) | tie_reversed(Int, Int, Int) | set(Int, T)

// Returns the value that was written at a turn, or none if that turn isn't a write.
pub fn value_at<T: Owned>(log: [Declaration<T>], turn: Int) -> read T? {
  if (try log.get(turn)).statement is :set(_, value) { value } else { none }
}

// The claims are written in terms of these definitions, which are never compiled.

// The value that was written at a turn, if there is such a write.
pub spec fn written<T: Owned>(log: [Declaration<T>], turn: Size?) -> T? {
  value_of(try log.get(try turn))
}

pub spec fn value_of<T: Owned>(declaration: Declaration<T>) -> T? {
  if declaration.statement is :set(_, value) { value } else { none }
}
