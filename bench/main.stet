// Times the simulator on one group that fills its memory limit, and then on many small groups.
//
// Its argument is the large group's number of qubits.

import qubits { Pauli, Qubit, Ref, Simulator, Term, both }
import ./timing { log_time }

const small_jobs = 1_000_000

data Node { qubit: Qubit, next: Ref? }

fn main() -> u8 {
  [argument] = Env.args() else return usage()
  count = argument.to_int() else return usage()
  if not 16 <= count <= 40 { return usage() }
  large_group(count)
  round_trip(count)
  readings()
  small_groups()
  0
}

fn usage() -> u8 {
  Log.line("usage: bench QUBITS, from 16 to 40")
  2
}

// Adds a qubit to the first one's group, with a value that depends on that one's.
fn grow(edit sim: Simulator, edit held: List<Qubit>) {
  held.push(sim.allocate(held))
  sim.controlled(:ry(F64(held.size)), [held[0]], held[held.size - 1], held)
}

fn large_group(count: Int) {
  // There's room for the group, and for one qubit that's about to join it.
  var sim = Simulator.new(1, (16 << count) + 32)
  var held: List<Qubit> = [sim.allocate(())]
  sim.apply(:h, held[0])
  log_time("build the group", () => {
    for _ in 1..count { grow(edit sim, edit held) }
  })

  for bit in [0, 1, 8, count - 1] {
    log_time("h on bit {bit}", () => sim.apply(:h, held[bit]))
    log_time("t on bit {bit}", () => sim.apply(:t, held[bit]))
    log_time("cnot from bit {bit}", () => sim.cnot(held[bit], held[5], held))
  }

  for pauli in Pauli.all {
    term = Term { weight: 1.0, factors: held.map(qubit => (qubit, pauli)) }
    log_time("expect {pauli} on every qubit", () => { _ = sim.expectation([term]) })
  }

  log_time("a matrix of 2 qubits", () => { _ = sim.density_matrix([held[0], held[count - 1]]) })

  for bit in [count - 1, 8, 1, 0] {
    held.remove(bit)
    log_time("collect bit {bit}", () => sim.collect(held))
    log_time("merge a new qubit", () => grow(edit sim, edit held))
  }

  log_time("abandon a qubit and merge another, 10 times", () => {
    for round in 0..10 {
      held.remove(1 + round)
      grow(edit sim, edit held)
    }
  })

  chance = sim.probability(held[count - 1])
  Console.print("{sim.totals.measured_qubits} measured, {sim.bytes_used()} bytes")
  Console.print("the newest qubit's chance is {chance}")

  // A qubit that leaves joins again as the highest bit, so each call is timed on a full group.
  log_time("measure bit 0", () => { _ = sim.measure(held[0]) })
  sim.cnot(held[1], held[0], held)
  log_time("reset bit 0", () => sim.reset(held[1]))
  sim.cnot(held[0], held[1], held)
  log_time("drop the group", () => sim.collect(()))
}

// Entangles every other qubit of one group, and abandons the rest, which sit between them. Undoing
// the gates gives all zeros only if no amplitude was misplaced and no survivor was measured.
fn round_trip(count: Int) {
  var sim = Simulator.new(1, 16 << count)
  all = List.filled_by(count, _ => sim.allocate(()))
  for k, qubit in all { sim.apply(:rx(F64(k + 1)), qubit) }
  sim.controlled(:phase(0.0), all[1..], all[0], all)

  kept = List.filled_by(count / 2, k => all[2 * k + 1])
  for k in 1..kept.size { sim.controlled(:ry(F64(k)), [kept[k - 1]], kept[k], all) }
  log_time("collect half of the qubits", () => sim.collect(kept))
  for k in reverse 1..kept.size { sim.controlled(:ry(-F64(k)), [kept[k - 1]], kept[k], kept) }
  for k, qubit in kept { sim.apply(:rx(-F64(2 * k + 2)), qubit) }
  fidelity = sim.joint_probability(kept.map(qubit => (qubit, false)))
  Console.print("fidelity {fidelity.to_fixed(12)} in {sim.bytes_used()} bytes")
}

// Reads 18 qubits while they're separate, and again once they share an array of 16 pages. The merge
// changes no state, so the two have to agree.
fn readings() {
  var sim = Simulator.new(1, 16 << 18)
  all = List.filled_by(18, _ => sim.allocate(()))
  for k, qubit in all {
    sim.apply(:ry(0.3 + 0.1 * F64(k)), qubit)
    sim.apply(:rz(1.0 + F64(k)), qubit)
  }

  separate = read_out(sim, all)
  sim.controlled(:phase(0.0), all[1..], all[0], all)
  merged = read_out(sim, all)
  gaps = List.filled_by(merged.size, k => (merged[k] - separate[k]).abs())
  Console.print("{gaps.count(gap => gap < 1e-12)} of {gaps.size} readings agree")
  Console.print("the readings' gaps add up to {gaps.sum()}")
}

// Each list of bits has some that pick a row and some that pick a page. Bit 0 picks a lane.
fn read_out(sim: Simulator, all: [Qubit]) -> List<F64> {
  var numbers = List<F64>()
  for bits in [[17, 0, 5][..], [3, 16][..], [9, 0, 17, 1, 13, 14, 4, 15, 8, 2][..]] {
    asked = bits.map(bit => all[bit])
    for shift in 0..3 {
      factors = List.filled_by(asked.size, k => (asked[k], Pauli.all[(k + shift) % 3]))
      numbers.push(sim.expectation([Term { weight: 1.0, factors }]))
    }

    for entry in sim.density_matrix(asked).flatten() { numbers.extend([entry.re, entry.im]) }
  }

  numbers
}

fn small_groups() {
  var sim = Simulator<Node>.new(1, 64 * small_jobs)
  var head: Ref? = none

  // The other halves are held until the end, so that one collection removes them all.
  var others = List<Qubit>()
  log_time("make a million pairs, and a list that holds half of each", () => {
    for _ in 0..small_jobs {
      qubit = sim.allocate(both(head, others))
      other = sim.allocate(both((head, qubit), others))
      others.push(other)
      sim.apply(:h, qubit)
      sim.cnot(qubit, other, both(head, others))
      head = sim.store(Node { qubit, next: head })
    }
  })

  log_time("collect the other halves", () => sim.collect(head))
  Console.print("{sim.totals.measured_qubits} measured, {sim.bytes_used()} bytes")
  log_time("drop them all", () => sim.collect(()))

  pair = [sim.allocate(()), sim.allocate(())]
  log_time("a million h gates on a pair", () => {
    for _ in 0..small_jobs { sim.apply(:h, pair[0]) }
  })

  log_time("a million cnot gates on a pair", () => {
    for _ in 0..small_jobs { sim.cnot(pair[0], pair[1], pair) }
  })

  log_time("a million merges and measurements", () => {
    for _ in 0..small_jobs {
      sim.cnot(pair[0], pair[1], pair)
      _ = sim.measure(pair[1])
    }
  })

  log_time("a million merges and resets", () => {
    for _ in 0..small_jobs {
      sim.cnot(pair[0], pair[1], pair)
      sim.reset(pair[1])
    }
  })
}
