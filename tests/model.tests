// Runs random programs through the package and through a model that's written from the spec.
//
// The model keeps every qubit that there ever was in one array. It can't see the hidden outcomes,
// so it keeps a branch for each way that they could have come out, and the package has to agree
// with one of those. Measuring a reachable qubit would agree with none. It also keeps the states
// that there would be with no collector, one for each way that the resets could have come out.
// Every qubit that's called exact has to agree with all of those.

import qubits { Gate, Pauli, Qubit, Ref, Report, Simulator, Term }
import random { Rng }
import ../plain { Amplitude }
import ./helpers { added_since }

const max_qubits = 7

// Each reset can double the model's states, so a program only resets while it has fewer than this.
const many_states = 16

// What the roots or an object hold. The model numbers things in the order that they were made.
data Holder<Q, R> { qubits: List<Q> = [], objects: List<R> = [] }
data Node { holder: Holder<Qubit, Ref> = Holder<Qubit, Ref> {} }

// A few qubits can't make a large load, so programs also store thousands of empty objects. The
// model only counts that padding, by whether the roots hold it.
type Model {
  limit: Int,
  made: Int = 0,
  groups: List<List<Int>> = [],
  roots: Holder<Int, Int> = Holder<Int, Int> {},
  objects: List<Holder<Int, Int>?> = [],
  held_padding: Int = 0,
  loose_padding: Int = 0,
  branches: List<List<Amplitude>> = [[plain.unit]],
  uncollected: List<List<Amplitude>> = [[plain.unit]],
  inexact: Set<Int> = Set(),
  totals: Report = Report {},
  last_load: Int = 0,
}

fn bytes_of(groups: [List<Int>]) -> Int { groups.sum(group => 16 << group.size) }

fn Model.live(self) -> List<Int> { @groups.flatten() }

fn Model.object_count(self) -> Int {
  @objects.count(object => object is not none) + @held_padding + @loose_padding
}

fn Model.load_with(self, groups: [List<Int>]) -> Int {
  bytes_of(groups) + 256 * (groups.flatten().size + @object_count())
}

// Whether a call that would leave these groups has to collect first.
fn Model.must_collect(self, groups: [List<Int>]) -> Bool {
  load = @load_with(groups)
  bytes_of(groups) > @limit or (load > 1_048_576 and load > 2 * @last_load)
}

fn Model.merged(self, operands: [Int]) -> List<List<Int>> {
  touched = @groups.filter(group => group.any(qubit => operands.has(qubit)))
  @groups.filter(group => not touched.has(group)) + [touched.flatten()]
}

// Whether a gate has to collect first for the size of the array that it would make. It takes 17
// qubits to pass this bound, so here it shows that smaller merges don't.
fn Model.is_large_merge(self, operands: [Int]) -> Bool {
  groups = @merged(operands)
  bytes = bytes_of(groups.last_items(1))
  groups.size < @groups.size
    and bytes > 1_048_576
    and bytes > 256 * (@live().size + @object_count())
}

fn Model.collect(edit self, operands: [Int]) {
  var reached = copy @roots
  for _ in 0..@objects.size {
    for number, object in @objects {
      if object is some(holder) and reached.objects.has(number) {
        for qubit in holder.qubits { reached.qubits.push_unique(qubit) }
        for next in holder.objects { reached.objects.push_unique(next) }
      }
    }
  }

  for number, edit object in @objects {
    if object is not none and not reached.objects.has(number) {
      object = none
      @totals.freed_objects += 1
    }
  }

  @totals.freed_objects += replace(edit @loose_padding, 0)

  held = reached.qubits + operands
  for group in @groups.take() {
    kept = group.filter(qubit => held.has(qubit))
    if kept.is_empty() {
      @totals.dropped_groups += 1
      @totals.dropped_qubits += group.size
      continue
    }

    for qubit in group.filter(qubit => not held.has(qubit)) {
      if @is_uncertain(qubit) { @inexact.extend(kept) }
      @branches = collapsed(@branches, qubit, false) + collapsed(@branches, qubit, true)
      @totals.measured_qubits += 1
    }

    @groups.push(kept)
  }

  @totals.collections += 1
  @last_load = @load_with(@groups)
}

// Returns the states in which a measurement could have this value, once it has.
fn collapsed(states: [List<Amplitude>], qubit: Int, value: Bool) -> List<List<Amplitude>> {
  possible = states.filter(state => plain.probability(state, [(qubit, value)]) > 1e-20)
  possible.map(state => plain.collapsed(state, qubit, value))
}

fn Model.is_uncertain(self, qubit: Int) -> Bool {
  [false, true].all(value => not collapsed(@branches, qubit, value).is_empty())
}

// A textbook's reset measures the qubit, and flips it if it was 1.
fn after_reset(states: [List<Amplitude>], qubit: Int) -> List<List<Amplitude>> {
  var flipped = collapsed(states, qubit, true)
  for edit state in flipped { plain.apply(edit state, :x, [], qubit) }
  collapsed(states, qubit, false) + flipped
}

// These two return false if there's no room.
fn Model.allocate(edit self) -> Bool {
  if @must_collect(@groups + [[@made]]) { @collect([]) }
  if bytes_of(@groups) + 32 > @limit { return false }
  @branches = @branches.map(branch => plain.joined(branch, [plain.unit, plain.nought]))
  @uncollected = @uncollected.map(state => plain.joined(state, [plain.unit, plain.nought]))
  @groups.push([@made])
  @made += 1
  true
}

fn Model.controlled(edit self, gate: Gate, operands: [Int]) -> Bool {
  if @must_collect(@merged(operands)) or @is_large_merge(operands) { @collect(operands) }
  if bytes_of(@merged(operands)) > @limit { return false }
  @groups = @merged(operands)
  for group in @groups {
    if group.any(qubit => @inexact.has(qubit)) { @inexact.extend(group) }
  }

  @apply(gate, operands)
  true
}

fn Model.apply(edit self, gate: Gate, operands: [Int]) {
  for edit branch in @branches { plain.apply(edit branch, gate, operands[1..], operands[0]) }
  for edit state in @uncollected { plain.apply(edit state, gate, operands[1..], operands[0]) }
}

fn Model.measure(edit self, qubit: Int, value: Bool) {
  @branches = collapsed(@branches, qubit, value)
  @uncollected = collapsed(@uncollected, qubit, value)
  @set_apart(qubit)
}

fn Model.reset(edit self, qubit: Int) {
  for group in @groups {
    if group.has(qubit) and @is_uncertain(qubit) { @inexact.extend(group) }
  }

  @branches = after_reset(@branches, qubit)
  @uncollected = after_reset(@uncollected, qubit)
  @set_apart(qubit)
}

// Makes a qubit exact, and gives it a group of its own.
fn Model.set_apart(edit self, qubit: Int) {
  @inexact.retain(other => other != qubit)
  for edit group in @groups { group.retain(member => member != qubit) }
  @groups = @groups.filter(group => not group.is_empty()) + [[qubit]]
}

// The package and the model side by side, with the handle for each of the model's numbers.
type Trial {
  sim: Simulator<Node>,
  model: Model,
  handles: Holder<Qubit, Ref>,
  held_padding: List<Ref> = [],

  // Another simulator's handles. The roots and the objects all hold them, and the model never hears
  // of them, so the two only agree if those make no difference.
  foreign: Holder<Qubit, Ref>,

  // One generator chooses the program's steps, and the other what's read after each.
  rng: Rng,
  questions: Rng,
}

fn Trial.real(self, holder: Holder<Int, Int>) -> Node {
  held = holder.qubits.map(number => @handles.qubits[number]) + @foreign.qubits
  objects = holder.objects.map(number => @handles.objects[number]) + @foreign.objects
  Node { holder: Holder { qubits: held, objects } }
}

fn Trial.step(edit self) {
  var roots = @real(@model.roots)
  roots.holder.objects.extend(@held_padding)
  operands = @rng.sample(@model.live(), @rng.between(1, 3))
  real_operands = operands.map(number => @handles.qubits[number])
  match @rng.below(17) {
    0..=2 if @model.made < max_qubits => @allocate(roots)
    3..=9 if not operands.is_empty() => {
      gate = plain.sample_gates[@rng.below(plain.sample_gates.size)]
      has_room = @model.controlled(gate, operands)
      if has_room {
        @sim.controlled(gate, real_operands[1..], real_operands[0], roots)
      } else {
        expect @sim.controlled(
          gate,
          real_operands[1..],
          real_operands[0],
          roots,
        ) fails :over_memory_limit(_)
      }
    }
    10 if not operands.is_empty() => @model.measure(operands[0], @sim.measure(real_operands[0]))
    11..=13 => @rewire(operands)
    14 => {
      @model.roots.qubits = @rng.sample(@model.roots.qubits, max(@model.roots.qubits.size - 1, 0))
      @model.roots.objects = @rng.sample(@model.roots.objects, 1)
    }
    15 => {
      before = @model.totals
      @model.collect([])
      expect @sim.collect(roots) == added_since(before, @model.totals)
    }
    16 => if @rng.choice(@model.groups) is some(group) {
      @model.roots.qubits.retain(number => not group.has(number))
      @model.roots.objects.clear()
    }
    else => {}
  }
}

// A new qubit is turned by a random angle, so that gates on it have something to entangle.
fn Trial.allocate(edit self, roots: Node) {
  if not @model.allocate() {
    expect @sim.allocate(roots) fails :over_memory_limit(_)
    return
  }

  qubit = @sim.allocate(roots)
  number = @handles.qubits.size
  @handles.qubits.push(qubit)
  @model.roots.qubits.push(number)
  gate = Gate.ry(0.5 + 2.0 * @rng.float())
  @sim.apply(gate, qubit)
  @model.apply(gate, [number])
}

// Resets any live qubit, even one that has been abandoned.
fn Trial.reset(edit self) {
  if @model.uncollected.size >= many_states { return }
  number = @rng.choice(@model.live()) else return
  @sim.reset(@handles.qubits[number])
  @model.reset(number)
}

// Stores a new object or overwrites an old one. Its links may form cycles, or be stale.
fn Trial.rewire(edit self, held: [Int]) {
  numbers = List.filled_by(@handles.objects.size, number => number)
  holder = Holder { qubits: copy held.first_items(1), objects: @rng.sample(numbers, 2) }
  node = @real(holder)
  number = @rng.below(numbers.size + 1)
  if number == numbers.size {
    @handles.objects.push(@sim.store(node))
    @model.objects.push(holder)
    @model.roots.objects.push(number)
  } else if edit @sim.object(@handles.objects[number]) is some(object) {
    object = node
    @model.objects[number] = holder
  }
}

// Brings the load close to the bound, so that the next few calls land below it, on it and above it.
// Padding that's held raises the next bound, and is let go the next time.
fn Trial.pad(edit self) {
  is_held = @held_padding.is_empty() and @model.last_load < 1 << 19 and @rng.chance(0.5)
  @held_padding.clear()
  @model.loose_padding += replace(edit @model.held_padding, 0)

  room = max(1_048_576, 2 * @model.last_load) - @model.load_with(@model.groups)
  padding = List.filled_by(max(room / 256 + @rng.between(-2, 1), 0), _ => @sim.store(Node {}))
  if is_held {
    @model.held_padding = padding.size
    @held_padding = padding
  } else {
    @model.loose_padding += padding.size
  }
}

// Tries a foreign qubit and a foreign Ref in every call. A gate has it among live qubits.
fn Trial.intrude(edit self) {
  qubit = @rng.choice(@foreign.qubits) else return
  ref = @rng.choice(@foreign.objects) else return
  expect not @handles.qubits.has(qubit) and not @handles.objects.has(ref)
  expect not @sim.has(qubit) and @sim.object(ref) is none

  var operands = @rng.sample(@model.live(), @rng.below(3)).map(number => @handles.qubits[number])
  operands.insert(@rng.below(operands.size + 1), qubit)
  expect @sim.apply(:h, qubit) fails :foreign(qubit)
  expect @sim.controlled(:h, operands[1..], operands[0], ()) fails :foreign(qubit)
  expect @sim.measure(qubit) fails :foreign(qubit)
  expect @sim.reset(qubit) fails :foreign(qubit)
  expect @sim.probability(qubit) fails :foreign(qubit)
  expect @sim.joint_probability(operands.map(operand => (operand, true))) fails :foreign(qubit)
  expect @sim.array_size(qubit) fails :foreign(qubit)
  expect @sim.is_exact(qubit) fails :foreign(qubit)
  expect @sim.density_matrix(operands) fails :foreign(qubit)
  term = Term { weight: 1.0, factors: operands.map(operand => (operand, Pauli.y)) }
  expect @sim.expectation([term]) fails :foreign(qubit)
  if operands.size == 2 {
    expect @sim.cnot(operands[0], operands[1], ()) fails :foreign(qubit)
  }
}

fn Trial.compare(edit self) {
  expect @sim.totals == @model.totals and @sim.group_count() == @model.groups.size
  expect @sim.qubit_count() == @model.live().size
  expect @sim.object_count() == @model.object_count()
  expect @sim.bytes_used() == bytes_of(@model.groups) and @sim.bytes_used() <= @model.limit
  for number, qubit in @handles.qubits { expect @sim.has(qubit) == @model.live().has(number) }
  for number, ref in @handles.objects {
    expect (@sim.object(ref) is none) == (@model.objects[number] is none)
  }

  for group in @model.groups {
    for number in group {
      expect @sim.array_size(@handles.qubits[number]) == 1 << group.size
    }
  }

  // Ask about each live qubit, and about a random outcome of them all.
  everyone = @model.live().map(number => (number, @rng.chance(0.5)))
  for outcome in everyone.chunks(1).list() + [everyone[..]] {
    chance = @sim.joint_probability(outcome.map(((n, value)) => (@handles.qubits[n], value)))
    @model.branches.retain(branch => plain.is_close(plain.probability(branch, outcome), chance))
  }

  @model.branches = @agreeing(copy @model.branches, @model.live())
  expect not @model.branches.is_empty()

  exact = @model.live().filter(number => @sim.is_exact(@handles.qubits[number]))
  expect exact == @model.live().filter(number => not @model.inexact.has(number))
  expect not @model.uncollected.is_empty()
  expect @agreeing(copy @model.uncollected, exact).size == @model.uncollected.size
}

// Reads a random sum and a random matrix of some of these qubits, and returns the states that have
// the same answers.
fn Trial.agreeing(edit self, states: [List<Amplitude>], numbers: [Int]) -> List<List<Amplitude>> {
  terms = List.filled_by(2, _ => {
    named = @questions.sample(numbers, @questions.below(max_qubits + 1))
    (@questions.normal(), named.map(number => (number, Pauli.all[@questions.below(3)])))
  })

  sum = @sim.expectation(terms.map(((weight, factors)) => {
    Term { weight, factors: factors.map(((number, pauli)) => (@handles.qubits[number], pauli)) }
  }))

  asked = @questions.sample(numbers, @questions.below(5))
  matrix = @sim.density_matrix(asked.map(number => @handles.qubits[number]))
  states.filter(state => {
    plain.is_close(
      sum,
      terms.sum(((weight, factors)) => weight * plain.expectation(state, factors)),
    ) and plain.is_matrix(matrix, plain.density_matrix(state, asked))
  })
}

fn run_trial(
  seed: Int,
  limit: Size,
  pads: Bool = false,
  take foreign: Holder<Qubit, Ref> = Holder<Qubit, Ref> {},
  resets: Bool = false,
) -> Report {
  var trial = Trial {
    sim: Simulator<Node>.new(seed, limit),
    model: Model { limit },
    handles: Holder<Qubit, Ref> {},
    foreign,
    rng: random.stream(seed, 99),
    questions: random.stream(seed, 100),
  }

  for _ in 0..60 {
    if pads and trial.rng.chance(0.1) { trial.pad() }
    trial.intrude()
    if resets and trial.rng.chance(0.12) { trial.reset() } else { trial.step() }
    trial.compare()
  }

  trial.sim.totals
}

test "a random program agrees with the model" (seed: Int, limit: u8) {
  set_time_limit(120s)
  _ = run_trial(seed, 4 * Int(limit))
}

test "programs under a tight limit agree with the model, and reach every kind of removal" {
  set_time_limit(120s)
  reports = List.filled_by(100, seed => run_trial(seed, 128 << (seed % 4)))
  expect reports.sum(report => report.measured_qubits) >= 50
  expect reports.sum(report => report.dropped_qubits - report.dropped_groups) >= 10
  expect reports.sum(report => report.freed_objects) >= 50
}

test "a program whose load is near its bound agrees with the model" (seed: Int, limit: u8?) {
  set_time_limit(120s)
  _ = run_trial(seed, if limit is some(words) { 4 * Int(words) } else { 1 << 56 }, pads: true)
}

test "a program that resets qubits agrees with the model" (seed: Int, limit: u8, pads: Bool) {
  set_time_limit(120s)
  _ = run_trial(seed, 4 * Int(limit), pads, resets: true)
}

test "programs that reset qubits under a tight limit agree with the model" {
  set_time_limit(120s)
  reports = List.filled_by(100, seed => run_trial(seed, 128 << (seed % 4), resets: true))
  expect reports.sum(report => report.measured_qubits) >= 25
}

type SeedBit = Int where 0 <= it < 64

// The other seed differs in just one bit, and its simulator makes as many handles as a program
// does.
test "another simulator's handles make no difference" (seed: Int, bit: SeedBit, limit: u8) {
  set_time_limit(120s)
  var other = Simulator<Node>.new(seed ^ (1 <<% bit), 1024), foreign = Holder<Qubit, Ref> {}
  for _ in 0..max_qubits {
    foreign.qubits.push(other.allocate(foreign))
    foreign.objects.push(other.store(Node {}))
  }

  _ = run_trial(seed, 4 * Int(limit), pads: each(false, true), foreign: foreign)
}
