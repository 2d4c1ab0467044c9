// What several files of tests share.

import qubits { Pauli, Qubit, Report, Simulator, Term, Traced, both }

// Under this limit nothing collects until the load passes 1 MiB, so a small test needs no roots.
pub const gibibyte = 1 << 30

// Returns new qubits that are all 0 or all 1, with equal chances.
pub fn entangled(edit sim: Simulator, count: Int, roots: any Traced) -> List<Qubit> {
  var chain: List<Qubit> = [sim.allocate(roots)]
  sim.apply(:h, chain[0])
  while chain.size < count {
    chain.push(sim.allocate(both(roots, chain)))
    sim.cnot(chain[0], chain[chain.size - 1], both(roots, chain))
  }

  chain
}

pub fn bell_pair(edit sim: Simulator) -> (Qubit, Qubit) {
  pair = entangled(edit sim, 2, ())
  (pair[0], pair[1])
}

// Entangles four qubits, with amplitudes that are all different.
pub fn tangle(edit sim: Simulator) -> List<Qubit> {
  all = List.filled_by(4, _ => sim.allocate(()))
  for k, qubit in all { sim.apply(:ry(0.9 + 0.4 * F64(k)), qubit) }
  for k, qubit in all {
    sim.controlled(:rx(1.0 + F64(k)), [qubit], all[(k + 1) % 4], all)
  }

  all
}

// Returns the expectation value of one product of Pauli operators.
pub fn expectation_of(sim: Simulator, factors: [(Qubit, Pauli)]) -> F64 {
  sim.expectation([Term { weight: 1.0, factors }])
}

// Returns what the collections between two totals did.
pub fn added_since(before: Report, after: Report) -> Report {
  Report {
    collections: after.collections - before.collections,
    measured_qubits: after.measured_qubits - before.measured_qubits,
    dropped_groups: after.dropped_groups - before.dropped_groups,
    dropped_qubits: after.dropped_qubits - before.dropped_qubits,
    freed_objects: after.freed_objects - before.freed_objects,
  }
}
