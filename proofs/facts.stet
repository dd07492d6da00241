// The lemmas about the definitions in facts.stet.
part of facts

// A tie between positions says the same as one between the places where its stretches start.
pub proof fn places_match(tie: Tie, size: Int) {
  require tie.fits(size)
  claim every labels: List<Int> {
    if labels.size == size {
      tie.holds_in(labels) == honors(labels, tie.first, facing_place(tie, size), tie.length)
    }
  }
}

pub proof fn joins_are_declared(before: Cells, after: Cells, facts: [Fact], tie: Tie) {
  spec size = after.size()

  require has_declared_joins(before, facts), tie.fits(size)
  require after.adds_part_of(before, facts.size, tie.first, facing_place(tie, size), tie.length)

  claim has_declared_joins(after, facts + [:tie(tie)])

  part_is_seen(after, before, facts.size, tie.first, facing_place(tie, size), tie.length)
  places_match(tie, size)
  prove every i in before.joins().size..after.joins().size {
    tie.connects(size, after.joins()[i].from, after.joins()[i].to)
  }
}

pub proof fn tie_follows(before: Cells, after: Cells, facts: [Fact], tie: Tie) {
  spec size = after.size()

  require follows(before, facts),
    tie.fits(size),
    tie.holds_in(after.roots()),
    after.is_within(facts.size)
  require after.adds_part_of(before, facts.size, tie.first, facing_place(tie, size), tie.length)

  claim follows(after, facts + [:tie(tie)])

  growth_is_seen(after, before, facts.size)
  joins_are_declared(before, after, facts, tie)
  prove every turn, fact in facts { took_effect(after, fact, turn) }
}

pub proof fn refusal_follows(before: Cells, after: Cells, facts: [Fact]) {
  require follows(before, facts), after.grew_from(before, facts.size), after.is_before(facts.size)
  claim follows(after, facts)

  growth_is_seen(after, before, facts.size)
}

pub proof fn write_follows(before: Cells, after: Cells, facts: [Fact], position: Int, turn: Size) {
  require follows(before, facts),
    before.is_before(turn),
    turn == facts.size,
    0 <= position < before.size()
  require after.has_joins_of(before)

  spec root = before.roots()[position]

  require after.writes
    == if before.writes[root] is none {
      before.writes.with_item_at(root, some(turn))
    } else {
      before.writes
    }

  claim follows(after, facts + [:write(position)])

  prove after.roots_before(turn) == before.roots() and after.joins() == before.joins()
  prove has_declared_joins(after, facts + [:write(position)])
}

pub proof fn fact_is_undone(
  before: Cells,
  unjoined: Cells,
  after: Cells,
  facts: [Fact],
  turn: Size,
) {
  require follows(before, facts), before.is_before(turn + 1), turn == facts.size - 1
  require before.grew_from(unjoined, turn),
    unjoined.forest.is_before(turn),
    after.has_joins_of(unjoined)
  require if facts[turn] is :write(position)
      and after.roots().get(position) is some(root)
      and before.writes[root] == turn {
    after.writes == before.writes.with_item_at(root, none)
  } else {
    after.writes == before.writes
  }

  claim follows(after, facts[..turn]) and after.is_before(turn)

  growth_is_seen(before, unjoined, turn)
  prove before.roots_before(turn) == after.roots() and after.joins() == unjoined.joins()
  prove every past in 0..turn { took_effect(after, facts[past], past) }
  prove every i, join in after.joins() { join == before.joins()[i] and join.turn < turn }
  prove has_declared_joins(after, facts[..turn])
}

pub proof fn ties_are_facts(cells: Cells, facts: [Fact]) {
  require follows(cells, facts)
  claim ties_hold(facts, cells.roots())

  prove every turn, fact in facts {
    if fact is :tie(tie) { tie.holds_in(cells.roots()) }
  } by {
    trees_grew_since(cells.forest, turn + 1)
  }
}

// No two positions are in one group unless the ties put them there.
pub proof fn facts_make_groups(cells: Cells, facts: [Fact], labels: [Int]) {
  require follows(cells, facts), labels.size == cells.roots().size, ties_hold(facts, labels)
  require is_storable(labels)
  claim includes(labels, cells.roots())

  // Without this step the search is long, and an importer's release may give up on it.
  prove every join in cells.joins() { labels.get(join.from) == labels.get(join.to) } by {
    prove is_declared(facts, join.turn, labels.size, join.from, join.to)
  }

  joins_make_groups(cells, labels, cells.joins().size)
}

// Every write in the cells is a fact about a position in its group.
pub proof fn writes_are_facts(cells: Cells, facts: [Fact]) {
  require follows(cells, facts)
  claim every fact in facts { fact.fits(cells.size()) }
  claim every root, write in cells.writes {
    if write is some(turn) {
      facts.get(turn) is some(:write(position))
        and cells.roots().get(position) == cells.roots()[root]
    }
  }

  prove every root, write in cells.writes {
    if write is some(turn) {
      facts.get(turn) is some(:write(position))
        and cells.roots().get(position) == cells.roots()[root]
    }
  } by {
    trees_grew_since(cells.forest, write else 0)
  }
}

pub proof fn write_is_shown(cells: Cells, facts: [Fact], turn: Int, position: Int) {
  require follows(cells, facts), facts.get(turn) is some(:write(written)) and written == position
  claim cells.roots().get(position) is some(root) and cells.writes.get(root) is some(some(_))

  trees_grew_since(cells.forest, turn)
}

pub proof fn hops_are_declared(cells: Cells, facts: [Fact], hop: Hop) {
  require has_declared_joins(cells, facts), is_implied_by(cells.joins(), hop)
  claim is_declared(facts, hop.turn, cells.size(), hop.from, hop.to)

  if facts.get(hop.turn) is some(:tie(tie)) {
    prove every labels: List<Int> {
      if labels.size == cells.size() and tie.holds_in(labels) {
        honors_turn(labels, cells.joins(), hop.turn)
      }
    }
  }
}

pub proof fn follows_has_declared_joins(cells: Cells, facts: [Fact]) {
  require follows(cells, facts)
  claim has_declared_joins(cells, facts)
}
