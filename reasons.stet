// The three questions that a user can ask of an array, and their answers.
part of equated

import ./cells { Cells, block_is_part }
import ./declarations { written }
import ./equality { are_alike, has_consistent_equality }
import ./facts {
  fact_of, facts_of, facts_with, follows_has_declared_joins, has_declared_joins, hops_are_declared,
  joins_are_declared, places_match, writes_are_facts,
}
import ./forest { is_root }
import ./groupings { honors, includes }
import ./ties { tie_of }

// One link of a chain. The tie connects these two positions by itself, perhaps through its own
// overlap. Each step starts where the last one ended, no position is visited twice, and no two
// steps in a row cite the same tie.
pub data Step { from: Int, to: Int, tie: Cited }

// A standing tie, by its number, or the tie that you asked about.
pub type Cited = standing(Int) | proposed

// The number of the write whose value a position shows, and a chain from that write's position.
pub data Source { write: Int, chain: List<Step> }

// How declaring a tie would turn out.
pub type Verdict = accepted | out_of_range | conflict(Clash)

// The numbers of two writes of different values, and a chain from the earlier one's position to the
// later one's.
pub data Clash { earlier: Int, later: Int, chain: List<Step> }

// Returns a chain of standing ties from a to b, or none if they aren't tied.
pub fn EquatedArray.why_tied(self, a: Int, b: Int) -> List<Step>? {
  require 0 <= a < @size(), 0 <= b < @size()
  claim (result is not none) == (@grouping()[a] == @grouping()[b])
  claim if result is some(chain) { @is_chain(chain, a, b, none) }
  claim terminates

  proof follows_has_declared_joins(@cells, facts_of(@log))
  if @are_tied(a, b) { @steps(@cells, a, b, proof_only(none)) } else { none }
}

// Returns where a position's value comes from, or none if it has no value. This also explains why a
// write to that position is refused.
pub fn EquatedArray.why_value(self, position: Int) -> Source? {
  require 0 <= position < @size()
  claim (result is none) == (@known(position) is none)
  claim if result is some(source) {
    any declaration in @log {
      declaration.number == source.write
        and declaration.statement is :set(start, value)
        and identical(@known(position), some(value))
        and @is_chain(source.chain, start, position, none)
    }
  }

  claim terminates

  proof follows_has_declared_joins(@cells, facts_of(@log))
  proof writes_are_facts(@cells, facts_of(@log))
  (write, start) = @number_and_position(try @cells.write_shown_at(position))
  Source { write, chain: @steps(@cells, start, position, proof_only(none)) }
}

// Returns how `tie` would turn out, and why, without declaring it. It's tried on a copy, so this
// takes time in proportion to the array's size.
pub fn EquatedArray.why_refused(self, first: Int, second: Int, length: Int) -> Verdict {
  claim @is_verdict_on(Tie { first, second, length, is_reversed: false }, result)
  claim terminates

  @verdict(:tie(first, second, length))
}

// The same, for `tie_reversed`.
pub fn EquatedArray.why_refused_reversed(self, first: Int, second: Int, length: Int) -> Verdict {
  claim @is_verdict_on(Tie { first, second, length, is_reversed: true }, result)
  claim terminates

  @verdict(:tie_reversed(first, second, length))
}

fn EquatedArray.verdict(self, statement: Statement<T>) -> Verdict {
  proved require statement is not :set(_, _)
  spec tie = tie_of(statement)
  claim @is_verdict_on(tie, result)

  (place, facing, length) = @places_of(statement) else return :out_of_range
  var trial = copy @cells
  proof places_match(tie, @size())
  trial.join_stretches(place, facing, length, @log, on_conflict: :refuse) catch conflict {
    spec stopped = trial
    proof block_is_part(@cells, trial, @log.size, place, facing, length, 0, length)

    // Making the tie regardless connects the two writes.
    trial.join_stretches(place, facing, length, @log, on_conflict: :ignore) catch _ { never }
    proof follows_has_declared_joins(@cells, facts_of(@log))
    proof joins_are_declared(@cells, trial, facts_of(@log), tie)
    prove includes(trial.roots(), stopped.roots()) and includes(stopped.roots(), @grouping())
    prove includes(trial.roots(), @grouping()) and honors(trial.roots(), place, facing, length)
    prove @would_conflict(tie, conflict.a, conflict.b)
    return :conflict(@clash(trial, conflict.a, conflict.b, proof_only(tie)))
  }

  proof trial_has_no_conflict(self, tie, trial.roots())
  :accepted
}

// Explains a conflict between the groups of two roots, which the trial has joined.
fn EquatedArray.clash(self, trial: Cells, a: Int, b: Int, tie: ProofOnly<Tie>) -> Clash {
  proved require has_declared_joins(trial, facts_of(@log) + [:tie(tie)])
  proved require includes(trial.roots(), @grouping()) and trial.has_together(a, b) and a != b
  proved require is_root(@grouping(), a) and @known(a) is not none
  proved require is_root(@grouping(), b) and @known(b) is not none
  claim @is_clash_of(tie, result, a, b) or @is_clash_of(tie, result, b, a)

  proof writes_are_facts(@cells, facts_of(@log))
  one = @cells.write_shown_at(a) else never
  other = @cells.write_shown_at(b) else never
  (earlier, from) = @number_and_position(min(one, other))
  (later, to) = @number_and_position(max(one, other))
  Clash { earlier, later, chain: @steps(trial, from, to, proof_only(some(tie))) }
}

// Returns the number and the position of the write that was made at a turn.
fn EquatedArray.number_and_position(self, turn: Size) -> (Int, Int) {
  proved require written(@log, turn) is not none

  declaration = @log.get(turn) else never
  :set(position, _) = declaration.statement else never
  (declaration.number, position)
}

// The cells are the array's own, or a trial in which the proposed tie has the next turn.
fn EquatedArray.steps(
  self,
  cells: Cells,
  from: Int,
  to: Int,
  proposed: ProofOnly<Tie?>,
) -> List<Step> {
  spec facts = facts_with(facts_of(@log), proposed)
  proved require cells.has_together(from, to) and has_declared_joins(cells, facts)
  proved require cells.roots().size == @grouping().size
  claim @is_chain(result, from, to, proposed)

  hops = cells.chain(from, to)
  chain = hops.map(hop => Step { from: hop.from, to: hop.to, tie: @cited(hop.turn) })
  prove every i, hop in hops { @is_step(chain[i], proposed) } by {
    hops_are_declared(cells, facts, hop)
  }

  prove every hop in hops { hop.turn <= @log.size } by { hops_are_declared(cells, facts, hop) }
  chain
}

fn EquatedArray.cited(self, turn: Size) -> Cited {
  if @log.get(turn) is some(declaration) { :standing(declaration.number) } else { :proposed }
}

// The claims are written in terms of these definitions, which are never compiled.

// The steps lead from one position to the other, and visit none twice. No two in a row cite the
// same tie, unless the numbers have run out.
pub spec fn EquatedArray.is_chain(self, chain: [Step], from: Int, to: Int, proposed: Tie?) -> Bool {
  opaque

  (if chain.size == 0 {
    from == to
  } else {
    chain[0].from == from and chain[chain.size - 1].to == to
  })
    and (every step in chain { @is_step(step, proposed) })
    and (every i in 1..chain.size { chain[i - 1].to == chain[i].from })
    and (every i in 1..chain.size {
      chain[i - 1].tie != chain[i].tie or @last_number == max_number
    })
    and every j in 0..chain.size {
      every i in 0..=j { chain[i].from != chain[j].to }
    }
}

// The step cites a standing tie or the proposed one, which connects its positions by itself.
pub spec fn EquatedArray.is_step(self, step: Step, proposed: Tie?) -> Bool {
  size = @grouping().size
  match step.tie {
    :proposed => proposed is some(tie) and tie.connects(size, step.from, step.to)
    :standing(number) => any declaration in @log {
      declaration.number == number
        and fact_of(declaration.statement) is :tie(tie)
        and tie.connects(size, step.from, step.to)
    }
  }
}

pub spec fn EquatedArray.is_verdict_on(self, tie: Tie, verdict: Verdict) -> Bool {
  size = @grouping().size
  match verdict {
    :out_of_range => not tie.fits(size)
    :accepted => tie.fits(size) and (not has_consistent_equality(@log) or @has_room_for(tie))
    :conflict(clash) => tie.fits(size) and any a in 0..size {
      any b in 0..size {
        @would_conflict(tie, a, b)
          and (@is_clash_of(tie, clash, a, b) or @is_clash_of(tie, clash, b, a))
      }
    }
  }
}

// Some grouping honors this tie and the old ones, and has no group with two different values.
pub spec fn EquatedArray.has_room_for(self, tie: Tie) -> Bool {
  any labels: List<Int> {
    includes(labels, @grouping()) and tie.holds_in(labels) and every a in 0..labels.size {
      every b in 0..labels.size {
        if labels[a] == labels[b] {
          @known(a) is none or @known(b) is none or are_alike(@known(a), @known(b))
        }
      }
    }
  }
}

// The clash names standing writes of the values that a and b show, in the order they were made, and
// has a chain from the first one's position to the second one's.
pub spec fn EquatedArray.is_clash_of(self, tie: Tie, clash: Clash, a: Int, b: Int) -> Bool {
  opaque

  any j in 0..@log.size {
    any i in 0..j {
      @log[i].number == clash.earlier
        and @log[j].number == clash.later
        and @log[i].statement is :set(from, one)
        and @log[j].statement is :set(to, other)
        and identical(@known(a), some(one))
        and identical(@known(b), some(other))
        and @is_chain(clash.chain, from, to, tie)
    }
  }
}
