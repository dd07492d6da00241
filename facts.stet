// Says what it means for the cells to follow from the log, whatever its values are. Nothing here is
// compiled.
part proofs/facts

import ./cells { Cells, growth_is_seen, joins_make_groups, part_is_seen, writes_reach_roots }
import ./declarations { Declaration, Statement }
import ./forest { trees_grew_since }
import ./groupings { honors, includes, is_storable }
import ./paths { Hop, honors_turn, is_implied_by }
import ./ties { Tie, tie_of }

// A declaration without its number or its value.
pub spec type Fact = tie(Tie) | write(Int)

pub spec fn fact_of<T: Owned>(statement: Statement<T>) -> Fact {
  if statement is :set(position, _) { :write(position) } else { :tie(tie_of(statement)) }
}

pub spec fn facts_of<T: Owned>(log: [Declaration<T>]) -> [Fact] {
  log.map(declaration => fact_of(declaration.statement))
}

pub spec fn facts_with(facts: [Fact], proposed: Tie?) -> [Fact] {
  if proposed is some(tie) { facts + [:tie(tie)] } else { facts }
}

pub spec fn Fact.fits(self, size: Int) -> Bool {
  match self {
    :tie(tie) => tie.fits(size)
    :write(position) => 0 <= position < size
  }
}

// Each fact took effect at its turn, and each write and each join in the cells comes from one.
pub spec fn follows(cells: Cells, facts: [Fact]) -> Bool {
  opaque

  (every turn, fact in facts {
    fact.fits(cells.roots().size) and took_effect(cells, fact, turn)
  })
    and (every root, write in cells.writes {
      if write is some(turn) {
        facts.get(turn) is some(:write(position)) and cells.roots_before(turn).get(position) == root
      }
    })
    and has_declared_joins(cells, facts)
}

spec fn took_effect(cells: Cells, fact: Fact, turn: Int) -> Bool {
  match fact {
    :tie(tie) => tie.holds_in(cells.roots_before(turn + 1))
    :write(position) => cells.roots_before(turn).get(position) is some(root)
      and cells.writes.get(root) is some(some(shown))
      and shown <= turn
  }
}

pub spec fn has_declared_joins(cells: Cells, facts: [Fact]) -> Bool {
  opaque

  every join in cells.joins() {
    is_declared(facts, join.turn, cells.roots().size, join.from, join.to)
  }
}

// The turn is a tie's, which connects positions a and b by itself.
pub spec fn is_declared(facts: [Fact], turn: Int, size: Int, a: Int, b: Int) -> Bool {
  facts.get(turn) is some(:tie(tie)) and tie.connects(size, a, b)
}

pub spec fn ties_hold(facts: [Fact], labels: [Int]) -> Bool {
  every fact in facts {
    if fact is :tie(tie) { tie.holds_in(labels) }
  }
}

// The place that faces a tie's first position (see mirror.stet).
pub spec fn facing_place(tie: Tie, size: Int) -> Int {
  if tie.is_reversed { 2 * size - tie.second - tie.length } else { tie.second }
}
