// The lemmas behind the claims in equated.stet and its other parts.
part of equated

import ../cells {
  Cells, are_logged, is_merged, keeps_values, value_shown, write_shown, writes_reach_roots,
}
import ../counting { count_at_most }
import ../equality { are_alike, has_consistent_equality, likeness_spreads }
import ../facts {
  facts_make_groups, facts_of, follows, ties_are_facts, write_is_shown, writes_are_facts,
}
import ../groupings { firsts, includes, is_first, is_storable }

proof fn writes_are_logged<T: Owned>(cells: Cells, log: [Declaration<T>]) {
  require follows(cells, facts_of(log))
  claim are_logged(cells.writes, log)
}

proof fn values_are_kept<T: Owned + Equal>(before: EquatedArray<T>, after: EquatedArray<T>) {
  require is_merged(after.grouping(), before.grouping()),
    after.cells.writes == before.cells.writes,
    before.log.is_prefix_of(after.log),
    keeps_values(before.grouping(), after.grouping(), before.cells.writes, before.log)
  claim after.keeps_values_of(before)

  writes_reach_roots(after.cells)
  prove every p in 0..after.size() {
    identical(after.known(p), value_shown(after.grouping(), before.cells.writes, before.log, p))
  }
}

proof fn tie_keeps_writes<T: Owned + Equal>(before: EquatedArray<T>, after: EquatedArray<T>) {
  require after.keeps_values_of(before), after.grouping().size == before.grouping().size
  require after.log.size == before.log.size + 1, before.log.is_prefix_of(after.log)
  require after.log[before.log.size].statement is not :set(_, _),
    after.cells.writes == before.cells.writes
  claim after.keeps_writes_of(before)

  if before.shows_every_write() and has_consistent_equality(before.log) {
    prove every turn, declaration in before.log {
      if declaration.statement is :set(position, value) {
        are_alike(after.known(position), some(value))
      }
    } by {
      if declaration.statement is :set(position, _) {
        spec writes = before.cells.writes
        likeness_spreads(
          before.log,
          write_shown(before.grouping(), writes, position),
          write_shown(after.grouping(), writes, position),
          turn,
        )
      }
    }
  }
}

// A write and the one that its group now shows were in one group before, and like its value.
proof fn withdrawal_keeps_writes<T: Owned + Equal>(
  before: EquatedArray<T>,
  after: EquatedArray<T>,
) {
  require after.grouping().size == before.grouping().size
  require every declaration in after.log {
    any earlier in before.log { identical(declaration, earlier) }
  }

  claim after.keeps_writes_of(before)

  if before.shows_every_write() and has_consistent_equality(before.log) {
    groups_split(before, after)
    prove every turn, declaration in after.log {
      if declaration.statement is :set(position, value) {
        are_alike(after.known(position), some(value))
      }
    } by {
      if declaration.statement is :set(position, _) {
        spec facts = facts_of(after.log)
        write_is_shown(after.cells, facts, turn, position)
        writes_are_facts(after.cells, facts)
        spec shown = write_shown(after.grouping(), after.cells.writes, position) else 0
        if after.log[shown].statement is :set(source, _) {
          likeness_spreads(
            before.log,
            write_shown(before.grouping(), before.cells.writes, position),
            turn_in(before.log, after.log[shown]),
            turn_in(before.log, declaration),
          )
        }
      }
    }
  }
}

// The turn at which a log has this declaration.
spec fn turn_in<T: Owned>(log: [Declaration<T>], declaration: Declaration<T>) -> Size? {
  Size.of(try log.find_where(each => identical(each, declaration)))
}

proof fn groups_split<T: Owned + Equal>(before: EquatedArray<T>, after: EquatedArray<T>) {
  require after.grouping().size == before.grouping().size
  require every declaration in after.log {
    any earlier in before.log { identical(declaration, earlier) }
  }

  claim includes(before.grouping(), after.grouping())

  ties_are_facts(before.cells, facts_of(before.log))

  facts_make_groups(after.cells, facts_of(after.log), before.grouping())
}

proof fn trial_has_no_conflict<T: Owned + Equal>(
  array: EquatedArray<T>,
  tie: Tie,
  roots: List<Int>,
) {
  spec (writes, log) = (array.cells.writes, array.log)

  require includes(roots, array.grouping()),
    is_storable(roots),
    tie.holds_in(roots),
    keeps_values(array.grouping(), roots, writes, log)

  claim not has_consistent_equality(log) or array.has_room_for(tie)

  if has_consistent_equality(log) {
    prove every a in 0..roots.size {
      every b in 0..roots.size {
        if roots[a] == roots[b] {
          array.known(a) is none
            or array.known(b) is none
            or are_alike(array.known(a), array.known(b))
        }
      }
    } by {
      likeness_spreads(
        log,
        write_shown(array.grouping(), writes, a),
        write_shown(roots, writes, a),
        write_shown(array.grouping(), writes, a),
      )
      likeness_spreads(
        log,
        write_shown(array.grouping(), writes, b),
        write_shown(roots, writes, b),
        write_shown(array.grouping(), writes, b),
      )
      likeness_spreads(
        log,
        write_shown(roots, writes, a),
        write_shown(array.grouping(), writes, a),
        write_shown(array.grouping(), writes, b),
      )
    }
  }
}

proof fn firsts_match_leaders(labels: [Int]) {
  require every label in labels { labels.get(label) == label }
  claim firsts(labels, labels.size).size
    == range_list(0, labels.size).count(p => labels.get(p) == p)

  count_at_most(
    labels.size,
    p => is_first(labels, p),
    p => labels.get(p) == p,
    p => labels.get(p) else 0,
  )
  count_at_most(
    labels.size,
    p => labels.get(p) == p,
    p => is_first(labels, p),
    p => labels.find(p) else 0,
  )
}
