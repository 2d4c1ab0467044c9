// Tests recursive functions that pass on their roots as README.md says.

import qubits { Qubit, Report, Simulator, Traced, both }
import ../plain { is_close }
import ./helpers { expectation_of, gibibyte }

// What a collection at the bottom did, and the size of the last ancilla's array after it.
data Bottom { report: Report, qubit_count: Int, array_size: Int }

fn nest(
  edit sim: Simulator,
  above: Qubit,
  levels: Int,
  has_gates: Bool,
  roots: any Traced,
  edit mine: List<Qubit>,
) -> Bottom {
  if levels == 0 {
    report = sim.collect(both(roots, mine))
    return Bottom { report, qubit_count: sim.qubit_count(), array_size: sim.array_size(above) }
  }

  ancilla = sim.allocate(both(roots, mine))
  mine.push(ancilla)
  if has_gates { sim.cnot(above, ancilla, both(roots, mine)) }
  bottom = nest(edit sim, ancilla, levels - 1, has_gates, roots, edit mine)
  if has_gates { sim.cnot(above, ancilla, both(roots, mine)) }
  _ = mine.pop()
  bottom
}

test "every level's ancilla is held at the bottom, and is garbage once it's uncomputed" {
  var sim = Simulator.new(1, gibibyte), ancillas = List<Qubit>()
  a = sim.allocate(())
  sim.apply(:h, a)
  expect nest(edit sim, a, 10, true, a, edit ancillas)
    == Bottom { report: Report { collections: 1 }, qubit_count: 11, array_size: 2048 }

  expect sim.collect(a) == Report { collections: 1, measured_qubits: 10 } and sim.is_exact(a)
  expect is_close(expectation_of(sim, [(a, :x)]), 1.0)
}

test "the ancillas of 1,000 levels are all held at the bottom" {
  var sim = Simulator.new(1, gibibyte), ancillas = List<Qubit>()
  a = sim.allocate(())
  expect nest(edit sim, a, 1000, false, a, edit ancillas)
    == Bottom { report: Report { collections: 1 }, qubit_count: 1001, array_size: 2 }
}
