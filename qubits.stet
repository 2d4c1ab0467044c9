// A small quantum simulator whose collector removes the qubits that a program has abandoned, even
// if they're entangled with ones that it still uses.
//
// A call that may collect takes `roots`, which is any value, such as a record or a tuple. It has to
// lead to every qubit and object that the program will use again, however large the limit is.
//
// This file has the public calls. collector.stet says when a call collects, estimates.stet has
// `estimate`, and specs.stet defines the terms that the claims use.

pub module

part collector, estimates, specs

import math { ExactSum }
import random { Rng }
import ./averages { Average }
import ./complex
import ./gates
import ./groups { Register, Sizes }
import ./handles
import ./objects { Objects }
import ./reports
import ./state { State, default_page_bits }
import ./tracing { holdings_of }

pub type Complex = complex.Complex
pub type Estimate = averages.Estimate
pub type Gate = gates.Gate
pub type Pauli = gates.Pauli
pub type Qubit = handles.Qubit
pub type Ref = handles.Ref
pub type Report = reports.Report
pub type Holdings = tracing.Holdings
pub trait Traced = tracing.Traced

// Two roots as one, which borrows them.
pub data Both<First: Traced, Second: Traced> { first: read First, second: read Second }

// Adds to the roots, as a function does that was given its caller's and has qubits of its own. A
// tuple would do too, but it copies what's put in it.
//
// A function can't pass this to itself, since its type would grow at each level. It should pass on
// its roots unchanged, beside a list of its own qubits, as README.md shows.
pub fn both<First: Traced, Second: Traced>(first: First, second: Second) -> Both<First, Second> {
  Both { first, second }
}

// An amplitude is two 64-bit floats.
pub const bytes_per_amplitude = 16

// A density matrix of this many qubits takes 16 MB.
pub const max_matrix_qubits = 10

// Why a call was refused.
pub type Error =
  | collected(Qubit)  // The qubit was missing from the roots of an earlier call.
  | foreign(Qubit)    // The qubit was made by a simulator with a different seed.
  | repeated(Qubit)   // The call, or one of its terms, was given the same qubit twice.
  | angle_not_finite
  | weight_not_finite
  | too_many_qubits          // A density matrix was asked of more than `max_matrix_qubits`.
  | over_memory_limit(Size)  // The arrays wouldn't fit in this many bytes, even after a collection.

Error is Shown {
  fn text(self) -> Text {
    match self {
      :collected(qubit) => "qubit {qubit.number} was collected, since no root led to it"
      :foreign(qubit) => "qubit {qubit.number} belongs to another simulator"
      :repeated(qubit) => "qubit {qubit.number} was given twice"
      :angle_not_finite => "the gate's angle isn't a finite number"
      :weight_not_finite => "a term's weight isn't a finite number"
      :too_many_qubits => "a density matrix can have at most {max_matrix_qubits} qubits"
      :over_memory_limit(bytes) => "the qubits in use need more than memory_limit, {bytes} bytes"
    }
  }
}

// One term of an observable: a weight times a Pauli operator on each of some different qubits.
pub data Term { weight: F64, factors: List<(Qubit, Pauli)> = [] }

fn Term.qubits(self) -> List<Qubit> { @factors.map(((qubit, _)) => qubit) }

// `Object` is the type of the objects in its heap. A program that shares none can leave it out.
pub type Simulator<Object: Traced + Owned = ()> {
  pub readonly memory_limit: Size,
  register: Register,
  objects: Objects<Object>,

  // Collections and resets have their own generator, so they never use up a draw of `measure`.
  visible_draws: Rng,
  hidden_draws: Rng,

  // All the collections so far, and the load that the last of them left.
  pub readonly totals: Report,
  last_load: Int,
}
  claim @register.amplitudes * bytes_per_amplitude <= @memory_limit
  claim every pub method except [object] { @memory_limit == old @memory_limit }

  // Its qubits and its objects all have the seed that it was given.
  claim @objects.seed == @register.seed
  claim every pub method except [object] { @seed() == (old self).seed() }

  // The first four may collect, and `object` only lends an object. No other call can lose a qubit.
  claim every pub method except [allocate, controlled, cnot, collect, object] {
    every qubit: Qubit { @has(qubit) == (old self).has(qubit) }
  }

  // Nor can one lose or change an object, which would abandon the qubits that it holds.
  claim every pub method except [allocate, controlled, cnot, collect, object] {
    every ref: Ref {
      if (old @objects).has(ref) { @objects.keeps_object(old @objects, ref) }
    }
  }

  // Nor can one collect, or put off the next collection.
  claim every pub method except [allocate, controlled, cnot, collect, object] {
    identical(@totals, old @totals) and @last_load == old @last_load
  }

  // Only a controlled gate can put two qubits in one array.
  claim every pub method except [controlled, cnot, object] {
    @register.joins_nothing(old @register)
  }

  // Only measuring or resetting a qubit can hide that a hidden outcome may have affected it.
  claim every pub method except [measure, reset, object] { @register.stays_inexact(old @register) }

  // A call that doesn't collect, merge, measure or reset makes nothing inexact either.
  claim every pub method except [allocate, controlled, cnot, collect, measure, reset, object] {
    every qubit: Qubit {
      @register.is_inexact(qubit) == (old @register).is_inexact(qubit)
    }
  }

  // Neither the collector nor a reset ever uses up one of the program's draws.
  claim every pub method except [measure, object] { identical(@visible_draws, old @visible_draws) }

// A qubit is only measured if the program measures or resets it, or by a sweep that removes it.
claim never uses Register.measure except [Simulator.measure]
claim never uses Register.reset except [Simulator.reset]
claim never uses State.remove except [Simulator.measure, Register.reset, Register.sweep]

// A program may give the same seed to generators of its own, and `random.new` is that seed's stream
// 0. So these are numbers that no program would count to. The digits spell "qubits".
const visible_stream = -0x7175_6269_7473
const hidden_stream = visible_stream - 1

// The seed decides every measurement, both the program's and the collector's. The limit is on the
// bytes of all the arrays together, and a group of n qubits takes 16 * 2^n of them.
pub fn Simulator.new(seed: Int, memory_limit: Size) -> Simulator<Object> {
  claim result.memory_limit == memory_limit and result.seed() == seed and result.last_load == 0

  Simulator {
    memory_limit,
    register: Register(seed, default_page_bits),
    objects: Objects<Object>.new(seed),
    visible_draws: random.stream(seed, visible_stream),
    hidden_draws: random.stream(seed, hidden_stream),
    totals: Report {},
    last_load: 0,
  }
}

// Returns a new qubit, which is 0 and has an array of its own. It collects first if there's no
// room, or if the load would be over 1 MiB and more than twice what the last collection left.
pub fn Simulator.allocate(edit self, roots: any Traced) -> Qubit fails Error {
  claim @keeps_reachable(old self, holdings_of(roots), [])
  claim @spares_groups_in_use(old self, holdings_of(roots), [])
  claim if succeeds { result.seed == @seed() and @register.array_size(result) == 2 }
  claim if succeeds { not @register.is_inexact(result) }
  claim if succeeds { @piles_up_no_garbage(old self, holdings_of(roots), [result]) }

  // The load can cause a collection, but never a refusal.
  claim if succeeds {
    @collects_just_when_due_for_a_qubit(old self, holdings_of(roots), result)
  }

  claim succeeds
    or (fails :over_memory_limit(_) and @is_out_of_room_for_a_qubit(old self, holdings_of(roots)))

  if @should_collect(@register.sizes_if_allocated()) {
    @collect(roots)
    @check_room(@register.sizes_if_allocated())
  }

  // These steps save the claims a long search.
  spec ready = self
  prove @has_collected_since(old self) == (old self).is_due_for_a_qubit()
  qubit = @register.allocate()
  prove @load() == ready.load() + 288
  prove if @has_collected_since(old self) { @has_no_garbage(old self, holdings_of(roots), [qubit]) }
  qubit
}

// Applies a gate to one qubit. That needs no memory, so it never collects.
pub fn Simulator.apply(edit self, gate: Gate, target: Qubit) fails Error {
  claim succeeds == (gate.has_finite_angle() and (old self).has(target))
  claim (fails :foreign(target)) == (gate.has_finite_angle() and target.seed != @seed())
  claim if fails { identical(self, old self) }
  claim @has_lost_nothing(old self) and @register.keeps_arrays_apart_from(old @register, [target])

  if not gate.has_finite_angle() { fail :angle_not_finite }
  @check_live(target)
  @register.apply(gate.matrix(), [], target)
}

// Applies a gate to the target wherever all of the controls are 1, after merging their groups. Like
// `allocate`, it collects first if it would pass the limit or both of the load's bounds, even if it
// merges nothing. It also does if it would merge them into a large array. The controls and the
// target count as roots.
pub fn Simulator.controlled(
  edit self,
  gate: Gate,
  controls: [Qubit],
  target: Qubit,
  roots: any Traced,
) fails Error {
  spec operands = controls + [target]
  claim @keeps_reachable(old self, holdings_of(roots), operands)
  claim @merges_only(old self, operands)
  claim @spares_bystanders(old self, holdings_of(roots), operands)
  claim if succeeds {
    @piles_up_no_garbage(old self, holdings_of(roots), operands)
      and @swells_no_array(old self, holdings_of(roots), operands)
  }

  claim if succeeds {
    every control in controls { @register.shares_array(control, target) }
  }

  claim if succeeds { @is_as_exact_as_its_parts(old self, operands) }

  // A valid gate is only refused if it didn't fit, and still doesn't once all the garbage is gone.
  claim if gate.has_finite_angle() and (old self).are_valid(operands) {
    @collects_just_when_due(old self, holdings_of(roots), operands)
      and (succeeds or (fails :over_memory_limit(_) and @is_out_of_room(old self, operands)))
  } else {
    fails and not (fails :over_memory_limit(_)) and identical(self, old self)
  }

  claim every qubit: Qubit {
    (fails :foreign(qubit))
      == (gate.has_finite_angle() and (old self).is_first_foreign(operands, qubit))
  }

  if not gate.has_finite_angle() { fail :angle_not_finite }
  @gather(controls + [target], roots)
  @register.apply(gate.matrix(), controls, target)
}

// Flips the target wherever the control is 1. It may collect, as `controlled` does.
pub fn Simulator.cnot(edit self, control: Qubit, target: Qubit, roots: any Traced) fails Error {
  claim @keeps_reachable(old self, holdings_of(roots), [control, target])
  claim @merges_only(old self, [control, target])
  claim @spares_bystanders(old self, holdings_of(roots), [control, target])
  claim if succeeds {
    @piles_up_no_garbage(old self, holdings_of(roots), [control, target])
      and @swells_no_array(old self, holdings_of(roots), [control, target])
  }

  claim if succeeds { @register.shares_array(control, target) }
  claim if succeeds { @is_as_exact_as_its_parts(old self, [control, target]) }
  claim if (old self).has(control) and (old self).has(target) and control != target {
    @collects_just_when_due(old self, holdings_of(roots), [control, target])
      and (succeeds
        or (fails :over_memory_limit(_) and @is_out_of_room(old self, [control, target])))
  } else {
    fails and not (fails :over_memory_limit(_)) and identical(self, old self)
  }

  claim (fails :foreign(control)) == (control.seed != @seed())
  claim if (old self).has(control) { (fails :foreign(target)) == (target.seed != @seed()) }

  @controlled(:x, [control], target, roots)
}

// Measures a qubit, and returns true for 1. The qubit keeps that value, in an array of its own.
pub fn Simulator.measure(edit self, qubit: Qubit) -> Bool fails Error {
  claim succeeds == (old self).has(qubit)
  claim (fails :foreign(qubit)) == (qubit.seed != @seed())
  claim if fails { identical(self, old self) }
  claim @has_lost_nothing(old self) and @register.keeps_arrays_apart_from(old @register, [qubit])
  claim identical(@hidden_draws, old @hidden_draws)
  claim every other: Qubit {
    @register.is_inexact(other) == (other != qubit and (old @register).is_inexact(other))
  }

  @check_live(qubit)
  @register.measure(qubit, edit @visible_draws)
}

// Makes a qubit 0, in an array of its own, and keeps its handle. That needs no memory, so it never
// collects.
//
// Careful: it leaves a shared array by a hidden measurement, which can make the others inexact.
pub fn Simulator.reset(edit self, qubit: Qubit) fails Error {
  claim succeeds == (old self).has(qubit)
  claim (fails :foreign(qubit)) == (qubit.seed != @seed())
  claim (fails :collected(qubit)) == (qubit.seed == @seed() and not (old self).has(qubit))
  claim if fails { identical(self, old self) }
  claim if succeeds { @register.is_like_new(qubit) }
  claim if succeeds { @register.has_split_off(old @register, qubit) }
  claim @has_lost_nothing(old self) and @register.keeps_arrays_apart_from(old @register, [qubit])
  claim @register.others_stay_inexact(old @register, qubit)
  claim @bytes_used() <= (old self).bytes_used()

  @check_live(qubit)
  @register.reset(qubit, edit @hidden_draws)
}

// Returns the chance that measuring the qubit would give 1, without disturbing it.
//
// Careful: that's the chance given the hidden outcomes so far, so a collection or a reset can
// change it. It's the average over seeds that they leave alone, and so the statistics of `measure`.
pub fn Simulator.probability(self, qubit: Qubit) -> F64 fails Error {
  claim (fails :foreign(qubit)) == (qubit.seed != @seed())

  @joint_probability([(qubit, true)])
}

// Like `probability`, for the chance that each of several qubits would have its value.
pub fn Simulator.joint_probability(self, outcome: [(Qubit, Bool)]) -> F64 fails Error {
  claim every qubit: Qubit {
    (fails :foreign(qubit)) == @is_first_foreign(outcome.map(((asked, _)) => asked), qubit)
  }

  @check_operands(outcome.map(((qubit, _)) => qubit))
  @register.probability(outcome)
}

// Returns the expectation value of the sum of these terms, without disturbing anything. Like
// `probability`, it's the value given the hidden outcomes so far.
pub fn Simulator.expectation(self, terms: [Term]) -> F64 fails Error {
  spec has_finite_weights = every term in terms { term.weight.is_finite() }
  claim (fails :weight_not_finite) == not has_finite_weights
  claim succeeds == (has_finite_weights and every term in terms { @are_valid(term.qubits()) })
  claim every qubit: Qubit {
    (fails :foreign(qubit))
      == (has_finite_weights and any k in 0..terms.size {
        @is_first_foreign(terms[k].qubits(), qubit)
          and every j in 0..k { @are_valid(terms[j].qubits()) }
      })
  }

  if not terms.all(term => term.weight.is_finite()) { fail :weight_not_finite }
  for term in terms { @check_operands(term.qubits()) }

  // Large terms may cancel, and a plain sum would lose the small ones beside them, or overflow.
  var sum = ExactSum.new()
  for term in terms {
    sum.add_product(term.weight, @register.expectation(term.factors))
  }

  sum.value()
}

// Returns the reduced density matrix of these qubits, as its rows, without disturbing anything. The
// first qubit is the index's most significant bit. The matrix isn't part of the limit or the load.
//
// Careful: it's the matrix given the hidden outcomes so far. For purity or entropy, average the
// matrix over seeds first.
pub fn Simulator.density_matrix(self, qubits: [Qubit]) -> List<List<Complex>> fails Error {
  claim (fails :too_many_qubits) == (qubits.size > 10)
  claim succeeds == (qubits.size <= 10 and @are_valid(qubits))
  claim every qubit: Qubit {
    (fails :foreign(qubit)) == (qubits.size <= 10 and @is_first_foreign(qubits, qubit))
  }

  if qubits.size > max_matrix_qubits { fail :too_many_qubits }
  @check_operands(qubits)
  @register.density_matrix(qubits)
}

// Returns false if a hidden outcome may have affected this qubit's group. What's read of exact
// qubits is what a simulator with no collector would give after the same visible outcomes.
pub fn Simulator.is_exact(self, qubit: Qubit) -> Bool fails Error {
  claim succeeds == @has(qubit)
  claim (fails :foreign(qubit)) == (qubit.seed != @seed())
  claim if succeeds { result == not @register.is_inexact(qubit) }

  @check_live(qubit)
  @register.is_exact(qubit)
}

// Moves an object into the heap. It stays for as long as the roots lead to a Ref to it.
pub fn Simulator.store(edit self, take object: Object) -> Ref {
  claim result.seed == @seed()

  @objects.store(object)
}

// Returns an object to read or edit in place, or none if it has been collected, or if the Ref was
// made by a simulator with a different seed.
pub fn Simulator.object(self, ref: Ref) -> edit Object? { try @objects.get(ref) }

// A function that lends a place can't have claims of its own.
pub proof fn foreign_ref_finds_nothing<Object: Traced + Owned>(sim: Simulator<Object>, ref: Ref) {
  claim if ref.seed != sim.seed() { sim.object(ref) is none }
}

// Removes every qubit and object that the roots don't lead to.
pub fn Simulator.collect(edit self, roots: any Traced) -> ignorable Report {
  claim @keeps_reachable(old self, holdings_of(roots), [])
  claim @has_just_reachable(old self, holdings_of(roots), [])
  claim @spares_groups_in_use(old self, holdings_of(roots), [])
  claim @last_load == @load()

  // Foreign handles keep nothing alive.
  claim if @are_all_foreign(holdings_of(roots)) {
    (every qubit: Qubit { not @has(qubit) }) and every ref: Ref { not @objects.has(ref) }
  }

  proof objects.foreign_refs_lead_nowhere(@objects, holdings_of(roots))
  @collect_keeping(holdings_of(roots), [])
}

// Returns false once a qubit has been collected, and for one from a simulator with another seed.
pub fn Simulator.has(self, qubit: Qubit) -> Bool {
  claim if qubit.seed != @seed() { not result }

  @register.has(qubit)
}

// Returns the number of amplitudes in the array of this qubit's group.
pub fn Simulator.array_size(self, qubit: Qubit) -> Size fails Error {
  claim (fails :foreign(qubit)) == (qubit.seed != @seed())

  @check_live(qubit)
  @register.array_size(qubit)
}

// Returns the size of all the arrays together.
pub fn Simulator.bytes_used(self) -> Int {
  claim result == 16 * @register.stored_count() and result <= @memory_limit

  @register.amplitudes * bytes_per_amplitude
}

// These counts include what has been abandoned but not yet collected.
pub fn Simulator.qubit_count(self) -> Size { @register.qubit_count() }
pub fn Simulator.group_count(self) -> Size { @register.group_count() }
pub fn Simulator.object_count(self) -> Size { @objects.count() }

fn Simulator.check_live(self, qubit: Qubit) fails Error {
  if qubit.seed != @register.seed { fail :foreign(qubit) }
  if not @has(qubit) { fail :collected(qubit) }
}

fn Simulator.check_operands(self, operands: [Qubit]) fails Error {
  claim succeeds == @are_valid(operands)
  claim if fails {
    (fails :collected(_)) or (fails :foreign(_)) or (fails :repeated(_))
  }

  claim every qubit: Qubit {
    (fails :foreign(qubit)) == @is_first_foreign(operands, qubit)
  }

  var seen = Set<Qubit>()
  for k, qubit in operands {
    invariant @are_valid(operands[..k])
    invariant every other: Qubit { seen.has(other) == operands[..k].has(other) }

    @check_live(qubit)
    if not seen.add(qubit) { fail :repeated(qubit) }
  }
}
