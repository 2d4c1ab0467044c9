// Times programs that mustn't be slow, and fails if one is.

import math { pi }
import qubits { Gate, Pauli, Qubit, Ref, Simulator, Term, Traced, both }
import random
import ./timing { TooSlow, check_time, time_of }

// Abandons 1,000 qubits in a small group, while a group of 1 GB is held.
fn abandon_beside_a_large_group() {
  var sim = Simulator.new(1, 16 << 30)
  large = List.filled_by(26, _ => sim.allocate(()))
  sim.controlled(:z, large[1..], large[0], large)
  a = sim.allocate(large)
  sim.apply(:h, a)
  held = (large, a)
  sim.collect(held)
  before = sim.totals.collections
  time = time_of(() => {
    for _ in 0..1000 {
      sim.cnot(a, sim.allocate(held), held)
      for _ in 0..10 { sim.apply(:h, a) }
    }
  })

  step = "abandon beside a large group"
  collections = sim.totals.collections - before
  Console.print("{step}: {collections} collections, {sim.totals.measured_qubits} measured")
  check_time(step, time, 1s)
}

data Step<Handle> { handle: Handle, angle: F64 }

// Returns the time that it takes just to read a circuit. `simd` keeps this from being inlined in a
// loop, which would then only read it once.
simd fn time_to_read<Handle: Equal>(circuit: [Step<Handle>]) -> Duration {
  time_of(() => {
    // Using the count keeps the compiler from dropping the loop.
    repeats = circuit[1..].count(step => step.handle == circuit[0].handle)
    if repeats == 0 { panic("a circuit names each handle many times") }
  })
}

fn run_steps(edit sim: Simulator, steps: [Step<Qubit>], roots: any Traced) -> Duration {
  time_of(() => {
    for step in steps {
      sim.controlled(:ry(step.angle), [step.handle], sim.allocate(roots), roots)
    }
  })
}

// Runs a circuit of 300,000 steps twice, with its 8 qubits as the roots and with the whole of it.
fn run_a_circuit_that_is_a_root() {
  var bare = Simulator.new(1, 1 << 30)
  held = List.filled_by(8, _ => bare.allocate(()))
  for qubit in held { bare.apply(:h, qubit) }
  bare.controlled(:z, held[1..], held[0], held)
  var rooted = copy bare
  circuit = List.filled_by(300_000, k => Step { handle: held[k % 8], angle: 0.1 })

  // The two take turns, and each one's best part counts, so that a busy machine can't fail this.
  var bare_time = 1h, rooted_time = 1h, read_time = 1h
  for part in 0..300 {
    steps = circuit[1000 * part..1000 * (part + 1)]
    bare_time = min(bare_time, run_steps(edit bare, steps, held))
    rooted_time = min(rooted_time, run_steps(edit rooted, steps, circuit))
    read_time = min(read_time, time_to_read(circuit))
  }

  step = "run a circuit that's a root"
  for sim in [bare, rooted] {
    (collections, measured) = (sim.totals.collections, sim.totals.measured_qubits)
    Console.print(
      "{step}: {collections} collections, {measured} measured, {sim.bytes_used()} bytes"
    )
  }

  same = held.count(qubit => bare.probability(qubit).bits() == rooted.probability(qubit).bits())
  Console.print("{same} chances are the same")

  // A part has 143 collections. The second bound is for a machine that's slow just to read a list.
  check_time(step, rooted_time, max(bare_time * 4, bare_time + read_time * (2 * 143)))
}

// Tracing a circuit has to take about as long as reading it, whichever handles it names.
fn check_tracing<Handle: Traced + Equal + Copy + Owned>(
  step: Str,
  edit sim: Simulator,
  handles: [Handle],
) {
  var rng = random.new(1), bare_time = 1h, rooted_time = 1h, read_time = 1h
  circuit =
    List.filled_by(300_000, _ => Step { handle: handles[rng.below(handles.size)], angle: 0.1 })
  for _ in 0..100 {
    bare_time = min(bare_time, time_of(() => sim.collect(handles)))
    rooted_time = min(rooted_time, time_of(() => sim.collect(circuit)))
    read_time = min(read_time, time_to_read(circuit))
  }

  check_time(step, rooted_time, bare_time + read_time * 8)
}

// The gaps are of handles that were made between those that are kept. Each is tried as the size of
// every gap, and as the bound for random ones.
fn trace_circuits_of_every_kind() {
  var rng = random.new(1), kept = 0
  for (count, gap) in [(1, 0), (8, 0), (8, 63), (8, 1023), (8, 999), (100, 255), (1000, 0)] {
    for is_even in [true, false] {
      var sim = Simulator.new(1, 1 << 30), held = List<Qubit>(), refs = List<Ref>()
      for _ in 0..count {
        held.push(sim.allocate(both(held, refs)))
        refs.push(sim.store(()))
        for _ in 0..if is_even { gap } else { rng.below(gap + 1) } {
          _ = sim.allocate(both(held, refs))
          _ = sim.store(())
        }
      }

      var twin = copy sim
      check_tracing("trace {count} qubits with gaps of {gap}", edit sim, held)
      check_tracing("trace {count} objects with gaps of {gap}", edit twin, refs)
      kept += sim.qubit_count() + twin.object_count()
    }
  }

  Console.print("trace circuits of every kind: {kept} kept")
}

// Returns a simulator whose qubits have each had this gate, and then a cnot onto the next. The
// handles are the same for any gate.
fn chain(count: Size, gate: Gate) -> (Simulator, List<Qubit>) {
  var sim = Simulator.new(1, 1 << 30)
  held = List.filled_by(count, _ => sim.allocate(()))
  for qubit in held { sim.apply(gate, qubit) }
  for k in 1..count { sim.cnot(held[k - 1], held[k], held) }
  (sim, held)
}

// Some work mustn't take much longer on the second simulator, whose amplitudes are tiny.
fn compare<E>(step: Str, ordinary: Simulator, tiny: Simulator, work: fn(edit Simulator) fails E)
    fails E | TooSlow {
  var ordinary_time = 1h, tiny_time = 1h
  for _ in 0..50 {
    var first = copy ordinary, second = copy tiny
    ordinary_time = min(ordinary_time, time_of(() => work(edit first)))
    tiny_time = min(tiny_time, time_of(() => work(edit second)))
  }

  check_time(step, tiny_time, ordinary_time * 3 / 2)
}

// Each :rx(pi) leaves 6e-17 where :x leaves 0, and the chain multiplies those together.
fn read_a_term_after_half_turns() {
  (ordinary, held) = chain(20, :x)
  (tiny, _) = chain(20, :rx(pi))
  term = Term { weight: 1.0, factors: held.map(qubit => (qubit, Pauli.z)) }
  step = "read a term after half turns"
  Console.print("{step}: {tiny.expectation([term])}")
  compare(step, ordinary, tiny, (edit sim) => { _ = sim.expectation([term]) })
}

// With these angles, many of the amplitudes, their squares, or their products with a tiny angle's
// sine would be subnormal.
fn use_amplitudes_of_every_size() {
  (ordinary, held) = chain(16, :rx(1.0))
  for angle in [1e-9, 1e-17, 2e-20, 2e-39] {
    (tiny, _) = chain(16, :rx(angle))
    for qubit in [held[0], held[5], held[15]] {
      for gate in [Gate.h, :t, :rx(1e-160), :rz(1e-175), :phase(1e-300)] {
        compare("{gate} after {angle}", ordinary, tiny, (edit sim) => sim.apply(gate, qubit))
      }

      term = Term { weight: 1.0, factors: [(qubit, :x)] }
      compare("read after {angle}", ordinary, tiny, (edit sim) => {
        _ = sim.probability(qubit)
        _ = sim.expectation([term])
        _ = sim.density_matrix([qubit, held[1]])
      })

      compare("remove and merge after {angle}", ordinary, tiny, (edit sim) => {
        sim.reset(qubit)
        sim.apply(:ry(1e-150), qubit)
        sim.cnot(qubit, held[1], held)
      })
    }
  }
}

fn main() {
  use_amplitudes_of_every_size()
  read_a_term_after_half_turns()
  abandon_beside_a_large_group()
  trace_circuits_of_every_kind()
  run_a_circuit_that_is_a_root()
}
