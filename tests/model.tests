// Compares the package with a plain model that was written from SPEC.md and NOTES.md, and shares no
// code with it.
import equated { EquatedArray, NotStanding, Refusal, Statement, Step }
import random

// The model

// The declarations that stand. Everything else is worked out from them when it's needed.
type Model {
  size: Size,
  pairs: List<(Int, Int)> = [],
  writes: List<(Int, Int)> = [],
  standing: List<(Int, Call)> = [],
  last_number: Int = 0,
}

type Call = tie(Int, Int, Int) | tie_reversed(Int, Int, Int) | set(Int, Int)
type Action = declare(Call) | withdraw(List<Int>) | set_fragment(Int, List<Int?>) | clear(Int)
type Outcome = accepted | out_of_range | conflict

// Labels each position with the lowest one that a chain of pairs leads to.
fn Model.labels(self) -> List<Int> {
  var neighbors = List.filled(@size, List<Int>())
  for (a, b) in @pairs {
    neighbors[a].push(b)
    neighbors[b].push(a)
  }

  var labels = List.filled(@size, -1)
  for start in 0..@size {
    var waiting: List<Int> = [start]
    while waiting.pop() is some(position) {
      if labels[position] >= 0 { continue }
      labels[position] = start
      waiting.extend(neighbors[position])
    }
  }

  labels
}

// Returns the value under each label, or none if some group has two.
fn Model.group_values(self) -> Map<Int, Int>? {
  labels = @labels()
  var values = Map<Int, Int>()
  for (position, value) in @writes {
    if values.get_or_insert(labels[position], value) != value { return none }
  }

  values
}

fn Model.has(self, start: Int, length: Int) -> Bool {
  start >= 0 and length >= 0 and start + length <= @size
}

fn Model.call(self, number: Int) -> Call {
  (@standing.first_where(each => each.0 == number) else panic("{number} isn't standing")).1
}

fn Model.apply(edit self, call: Call) -> Outcome {
  var next = copy self
  match call {
    :tie(a, b, length) => {
      if not (@has(a, length) and @has(b, length)) { return :out_of_range }
      for k in 0..length { next.pairs.push((a + k, b + k)) }
    }
    :tie_reversed(a, b, length) => {
      if not (@has(a, length) and @has(b, length)) { return :out_of_range }
      for k in 0..length { next.pairs.push((a + k, b + length - 1 - k)) }
    }
    :set(position, value) => {
      if not @has(position, 1) { return :out_of_range }
      next.writes.push((position, value))
    }
  }

  if next.group_values() is none { return :conflict }
  next.last_number += 1
  next.standing.push((next.last_number, call))
  self = next
  :accepted
}

// Starts again with the other declarations, or returns the first number that isn't standing.
fn Model.withdraw(edit self, numbers: [Int]) -> Int? {
  for number in numbers {
    if not @standing.any(each => each.0 == number) { return number }
  }

  standing = @standing.filter(each => not numbers.has(each.0))
  var next = Model { size: @size }
  for (_, call) in standing { expect next.apply(call) == :accepted }
  self = Model { ..next, standing, last_number: @last_number }
  none
}

// Withdraws exactly the standing writes in a position's group.
fn Model.clear(edit self, position: Int) {
  labels = @labels()
  writes = @standing.filter(each => each.1 is :set(at, _) and labels[at] == labels[position])
  expect @withdraw(writes.map(each => each.0)) is none
}

// Writes all of a fragment, or returns why it can't.
fn Model.set_fragment(edit self, start: Int, fragment: [Int?]) -> Refusal? {
  if not @has(start, fragment.size) { return :out_of_range }
  labels = @labels()
  known = @group_values() else panic("the model accepted a conflict")
  for offset, cell in fragment {
    if cell is some(value) and (known.get(labels[start + offset]) else value) != value {
      return :already_known(start + offset)
    }
  }

  var next = copy self
  for offset, cell in fragment {
    if cell is some(value) and next.apply(:set(start + offset, value)) != :accepted {
      return :already_known(start + offset)
    }
  }

  self = next
  none
}

// Returns every true sentence that could explain a refusal of these cells. They lie in the array.
fn Model.true_refusals(self, start: Int, fragment: [Int?]) -> List<Text> {
  labels = @labels()
  var writes = copy @writes
  for offset, cell in fragment {
    if cell is some(value) { writes.push((start + offset, value)) }
  }

  var sentences = List<Text>()
  for position, label in labels {
    values = writes.filter(write => labels[write.0] == label).map(write => write.1)
    if Set.of(values).size > 1 {
      sentences.push("position {position} would have two different values")
    }
  }

  sentences
}

// Comparing an array with the model

fn call_of(statement: Statement<Int>) -> Call {
  match statement {
    :tie(a, b, length) => :tie(a, b, length)
    :tie_reversed(a, b, length) => :tie_reversed(a, b, length)
    :set(position, value) => :set(position, value)
  }
}

fn apply(edit array: EquatedArray<Int>, call: Call) -> Outcome {
  {
    match call {
      :tie(a, b, length) => array.tie(a, b, length)
      :tie_reversed(a, b, length) => array.tie_reversed(a, b, length)
      :set(position, value) => array.set(position, value)
    }
  } catch refusal {
    if refusal is :conflict(a, b) {
      expect array.value(a) is some(x) and array.value(b) is some(y) and x != y
    }

    return if refusal is :out_of_range { :out_of_range } else { :conflict }
  }

  :accepted
}

fn expect_same(array: EquatedArray<Int>, model: Model) {
  labels = model.labels()
  known = model.group_values() else panic("the model accepted a conflict")
  var groups = Map<Int, List<Int>>()
  for position, label in labels { groups.get_or_insert(label, []).push(position) }

  expect array.values() == labels.map(label => known.get(label))
  expect array.groups() == groups.values()
  expect array.group_count() == groups.size
  expect array.free_choices() == groups.size - known.size
  for position, label in labels {
    expect array.are_tied(position, label)
    expect array.are_tied(position, model.size / 2) == (label == labels[model.size / 2])
  }
}

// Makes the calls on both, and then the accepted ones again in the opposite order.
fn compare(size: Size, calls: [Call]) {
  var array = EquatedArray<Int>.new(size), model = Model { size }, accepted = List<Call>()
  for call in calls {
    outcome = model.apply(call)
    expect apply(edit array, call) == outcome
    expect_same(array, model)
    if outcome == :accepted { accepted.push(call) }
  }

  var backward = EquatedArray<Int>.new(size)
  for call in reverse accepted { expect apply(edit backward, call) == :accepted }
  expect_same(backward, model)
}

// Does the same thing to both.
fn act(edit array: EquatedArray<Int>, edit model: Model, action: Action) {
  match action {
    :declare(call) => expect apply(edit array, call) == model.apply(call)
    :withdraw(numbers) => {
      if model.withdraw(numbers) is some(missing) {
        expect array.withdraw(numbers) fails NotStanding(refusal) and refusal.number == missing
      } else {
        array.withdraw(numbers)
      }
    }
    :set_fragment(start, fragment) => {
      if model.set_fragment(start, fragment) is some(expected) {
        expect array.set_fragment(start, fragment) fails Refusal(refusal) and refusal == expected
      } else {
        array.set_fragment(start, fragment)
      }
    }
    :clear(position) => {
      model.clear(position)
      array.clear(position)
    }
  }

  expect_same(array, model)
  expect array.last_number() == model.last_number
  expect array.declarations().map(each => (each.number, call_of(each.statement))) == model.standing
}

// Checks all that NOTES.md and README.md ask of a chain.
fn Model.expect_chain(self, chain: [Step], from: Int, to: Int, proposed: Call? = none) {
  var visited: List<Int> = [from]
  for index, step in chain {
    expect step.from == visited[index] and not visited.has(step.to)
    expect index == 0 or step.tie != chain[index - 1].tie
    tie = match step.tie {
      :standing(number) => @call(number)
      :proposed => proposed else panic("no tie was proposed")
    }

    var alone = Model { size: @size }
    expect alone.apply(tie) == :accepted
    labels = alone.labels()
    expect labels[step.from] == labels[step.to]
    visited.push(step.to)
  }

  expect visited.last() == to
}

fn expect_reasons(array: EquatedArray<Int>, model: Model, a: Int, b: Int) {
  labels = model.labels()
  expect (array.why_tied(a, b) is not none) == (labels[a] == labels[b])
  if array.why_tied(a, b) is some(chain) { model.expect_chain(chain, a, b) }

  expect (array.why_value(a) is none) == (array.value(a) is none)
  if array.why_value(a) is some(source) {
    :set(position, value) = model.call(source.write) else panic("a tie was cited as a write")
    expect array.value(a) == value
    model.expect_chain(source.chain, position, a)
  }
}

fn expect_verdict(array: EquatedArray<Int>, model: Model, call: Call) {
  verdict = match call {
    :tie(a, b, length) => array.why_refused(a, b, length)
    :tie_reversed(a, b, length) => array.why_refused_reversed(a, b, length)
    :set(_, _) => return
  }

  var trial = copy model
  outcome = trial.apply(call)
  match verdict {
    :accepted => expect outcome == :accepted
    :out_of_range => expect outcome == :out_of_range
    :conflict(clash) => {
      :set(from, one) = model.call(clash.earlier) else panic("a tie was cited as a write")
      :set(to, other) = model.call(clash.later) else panic("a tie was cited as a write")
      expect outcome == :conflict and clash.earlier < clash.later and one != other
      model.expect_chain(clash.chain, from, to, call)
    }
  }
}

// Making up calls

fn every_tie(size: Size) -> List<Call> {
  var ties = List<Call>()
  for length in 1..=size {
    for a in 0..=size - length {
      for b in 0..=size - length {
        ties.extend([:tie(a, b, length), :tie_reversed(a, b, length)])
      }
    }
  }

  ties
}

// Each digit of the code, in base 3, is a hole or one of two values.
fn coded_fragment(code: Int, size: Size) -> List<Int?> {
  List.filled_by(size, offset => {
    digit = code / 3.pow(offset) % 3
    if digit == 0 { none } else { digit }
  })
}

// Starts are multiples of `grid`, so that long ties meet again before everything is in one group.
// Earlier calls are often repeated, since a refused tie mustn't be remembered as made.
fn random_calls(edit rng: random.Rng, size: Size, count: Size) -> List<Call> {
  grid = 1 + rng.below(size / 8 + 1)
  var calls = List<Call>()
  for _ in 0..count {
    length = rng.below(size / (1 + rng.below(4)) + 1)
    a = rng.below(size - length + 1) / grid * grid
    b = rng.below(size - length + 1) / grid * grid
    calls.push(match rng.below(8) {
      0 | 1 => :set(rng.below(size), rng.below(2))
      2 | 3 => :tie_reversed(a, b, length)
      4 if not calls.is_empty() => calls[rng.below(calls.size)]
      else => :tie(a, b, length)
    })
  }

  calls
}

// Picks the newest declaration, or up to three of any age, which may repeat or be gone already.
fn random_numbers(edit rng: random.Rng, model: Model) -> List<Int> {
  if rng.below(2) == 0 and model.standing.last() is some((newest, _)) { return [newest] }
  List.filled_by(rng.below(4), _ => {
    if rng.below(8) > 0 and rng.choice(model.standing) is some((number, _)) {
      number
    } else {
      rng.below(model.last_number + 2)
    }
  })
}

// Most values agree with each other, so that long fragments are often accepted.
fn random_fragment(edit rng: random.Rng, size: Size) -> List<Int?> {
  List.filled_by(size, _ => if rng.below(3) == 0 { none } else { Int(rng.below(12) == 0) })
}

// Ties and writes

test "every two ties on five cells with two values agree with the model" {
  ties = every_tie(5)
  for first in ties {
    for second in ties { compare(5, [:set(0, 1), :set(3, 2), first, second]) }
  }
}

type Near = Int where -1 <= it <= 12
type NearCall = tie(Near, Near, Near) | tie_reversed(Near, Near, Near) | set(Near, Bool)

test "any calls on a small array agree with the model" (calls: List<NearCall>) {
  compare(11, calls.map(call => match call {
    :tie(a, b, length) => Call.tie(a, b, length)
    :tie_reversed(a, b, length) => Call.tie_reversed(a, b, length)
    :set(position, value) => Call.set(position, Int(value))
  }))
}

test "long overlapping ties agree with the model" {
  var rng = random.new(each(0..20))
  size = each(8, 9, 63, 64, 65, 200, 513, 1100)
  compare(size, random_calls(edit rng, size, 25))
}

// Withdrawals and reasons

test "withdrawals and reasons among ties of any length agree with the model" {
  var rng = random.new(each(0..12))
  size = each(1, 5, 9, 20, 65, 200, 600)
  var array = EquatedArray<Int>.new(size), model = Model { size }
  for call in random_calls(edit rng, size, 30) {
    expect_verdict(array, model, call)
    act(edit array, edit model, :declare(call))
    if rng.below(3) == 0 {
      act(edit array, edit model, :withdraw(random_numbers(edit rng, model)))
    }

    a = rng.below(size)
    expect_reasons(array, model, a, rng.below(size))
    expect_reasons(array, model, a, try rng.choice(array.group(a)))
  }
}

test "every reason for a tie on five cells, after any other, agrees with the model" {
  ties = every_tie(5)
  for first in ties {
    var array = EquatedArray<Int>.new(5), model = Model { size: 5 }
    for call in [Call.set(3, 2), Call.set(0, 1), first] {
      act(edit array, edit model, :declare(call))
    }

    for second in ties { expect_verdict(array, model, second) }
  }
}

// Many short ties make deep trees, and chains of many steps.
test "long chains of short ties agree with the model" {
  var rng = random.new(each(0..10))
  var array = EquatedArray<Int>.new(60), model = Model { size: 60 }
  for _ in 0..80 {
    (a, b, length) = (rng.below(60), rng.below(60), 1 + rng.below(2))
    call: Call = match rng.below(12) {
      0 => :set(a, rng.below(3))
      1..=4 => :tie_reversed(a, b, length)
      else => :tie(a, b, length)
    }

    expect_verdict(array, model, call)
    act(edit array, edit model, :declare(call))
    if rng.below(8) == 0 {
      act(edit array, edit model, :withdraw(random_numbers(edit rng, model)))
    }

    expect_reasons(array, model, a, try rng.choice(array.group(a)))
  }
}

// Fragments and clearing

test "every fragment of four cells, after any tie and a write, agrees with the model" {
  start = each(0, 1)
  for tie in every_tie(5) {
    var array = EquatedArray<Int>.new(5), model = Model { size: 5 }
    for call in [tie, Call.set(3, 2)] { act(edit array, edit model, :declare(call)) }
    for code in 0..3.pow(4) {
      var trial = copy array, trial_model = copy model
      act(edit trial, edit trial_model, :set_fragment(start, coded_fragment(code, 4)))
    }
  }
}

test "what a refusal says of any write or fragment is true" {
  for tie in every_tie(5) {
    var array = EquatedArray<Int>.new(5), model = Model { size: 5 }
    for call in [tie, Call.set(4, 2)] { act(edit array, edit model, :declare(call)) }
    for position in 0..5 {
      var trial = copy array
      trial.set(position, 1) catch refusal {
        expect model.true_refusals(position, [1]).has("{refusal}")
      }
    }

    for code in 0..3.pow(4) {
      var trial = copy array
      fragment = coded_fragment(code, 4)
      trial.set_fragment(0, fragment) catch refusal {
        expect model.true_refusals(0, fragment).has("{refusal}")
      }
    }
  }
}

test "fragments and clearing among ties, withdrawals and reasons agree with the model" {
  var rng = random.new(each(0..12))
  size = each(1, 5, 9, 20, 65, 200)

  // Runs that clear keep their fragments' starts in the array and seldom withdraw, so that there's
  // more to clear.
  is_clearing = each(false, true)
  var array = EquatedArray<Int>.new(size), model = Model { size }
  for call in random_calls(edit rng, size, 20) {
    act(edit array, edit model, :declare(call))
    fragment = random_fragment(edit rng, rng.below(min(size, 12) + 1))
    start = if is_clearing { rng.below(size) } else { rng.below(size + 3) - 1 }
    act(edit array, edit model, :set_fragment(start, fragment))
    if is_clearing { act(edit array, edit model, :clear(rng.below(size))) }
    if not is_clearing or rng.below(4) == 0 {
      act(edit array, edit model, :withdraw(random_numbers(edit rng, model)))
    }

    expect_reasons(array, model, rng.below(size), rng.below(size))
  }
}

// Floats. The laws about order and withdrawal are only proved for integers.

type Spot = Int where 0 <= it <= 5
type FloatCall = tie(Spot, Spot, Spot) | tie_reversed(Spot, Spot, Spot) | set(Spot, Float)

table Float  | number: F64 {
  zero       | 0.0
  minus_zero | -0.0
  one        | 1.0
  nan        | 0.0 / 0.0
}

fn is_accepted(edit array: EquatedArray<F64>, call: FloatCall) -> Bool {
  {
    match call {
      :tie(a, b, length) => array.tie(a, b, length)
      :tie_reversed(a, b, length) => array.tie_reversed(a, b, length)
      :set(position, value) => array.set(position, value.number)
    }
  } catch _ {
    return false
  }

  true
}

// Both zeros stand for 0. A NaN equals nothing, so each stands for a negative number of its own.
fn FloatCall.on_integers(self, index: Int) -> Call {
  match self {
    :tie(a, b, length) => :tie(a, b, length)
    :tie_reversed(a, b, length) => :tie_reversed(a, b, length)
    :set(position, :nan) => :set(position, -1 - index)
    :set(position, value) => :set(position, Int(value is :one))
  }
}

fn expect_alike(floats: EquatedArray<F64>, integers: EquatedArray<Int>) {
  expect floats.groups() == integers.groups() and floats.free_choices() == integers.free_choices()
  for position, value in integers.values() {
    match value {
      none => expect floats.value(position) is none
      some(n) if n < 0 => expect floats.value(position) is some(x) and x.is_nan()
      some(n) => expect floats.value(position) == F64(n)
    }
  }
}

fn bits(array: EquatedArray<F64>) -> List<u64?> {
  array.values().map(value => value.map(x => x.bits()))
}

test "floats act as integers do, in either order" (calls: List<FloatCall>) {
  var floats = EquatedArray<F64>.new(6), integers = EquatedArray<Int>.new(6)
  var accepted = List<FloatCall>()
  for index, call in calls {
    outcome = apply(edit integers, call.on_integers(index))
    expect is_accepted(edit floats, call) == (outcome == :accepted)
    expect_alike(floats, integers)
    if outcome == :accepted { accepted.push(call) }
  }

  var backward = EquatedArray<F64>.new(6)
  for call in reverse accepted { expect is_accepted(edit backward, call) }
  expect_alike(backward, integers)
}

test "after a withdrawal, floats are bit for bit those of a new array" (
  steps: List<(FloatCall, Bool)>,
) {
  var array = EquatedArray<F64>.new(6), fresh = EquatedArray<F64>.new(6), numbers = List<Int>()
  for (call, is_kept) in steps {
    if not is_accepted(edit array, call) { continue }
    if is_kept { expect is_accepted(edit fresh, call) } else { numbers.push(array.last_number()) }
  }

  array.withdraw(numbers)
  expect bits(array) == bits(fresh) and array.groups() == fresh.groups()
  for (call, _) in steps {
    expect is_accepted(edit array, call) == is_accepted(edit fresh, call)
  }

  expect bits(array) == bits(fresh) and array.free_choices() == fresh.free_choices()
}

test "clearing leaves the floats in other groups bit for bit" (calls: List<FloatCall>, at: Spot) {
  var array = EquatedArray<F64>.new(6)
  for call in calls { _ = is_accepted(edit array, call) }
  var expected = bits(array)
  for position in array.group(at) { expected[position] = none }
  groups = array.groups()
  array.clear(at)
  expect bits(array) == expected and array.groups() == groups
}
