// Tests the collections that come before the limit is reached, because the load has grown.

import qubits { Qubit, Report, Simulator }

const gibibyte = 1 << 30

test "entangled temporaries are collected long before a generous limit" {
  var sim = Simulator.new(1, gibibyte)
  mine = sim.allocate(())
  for round in 1..=1000 {
    temporary = sim.allocate(mine)
    if round == 15 { expect sim.totals.collections == 0 }
    sim.cnot(mine, temporary, mine)
    if round == 15 {
      expect sim.totals == Report { collections: 1, measured_qubits: 14 } and sim.bytes_used() == 64
    }
  }

  expect sim.totals == Report { collections: 71, measured_qubits: 994 }
  expect sim.qubit_count() == 7 and sim.bytes_used() == 2048
}

// test/memory.sh makes five million of these checks, and measures the process.
test "check qubits that were measured and abandoned don't pile up" {
  var sim = Simulator.new(1, 64 << 20), held = List<Qubit>()
  for _ in 0..3 { held.push(sim.allocate(held)) }
  for round in 0..10_000 {
    check = sim.allocate(held)
    expect sim.qubit_count() <= 3640
    sim.cnot(held[round % 2], check, held)
    sim.cnot(held[round % 2 + 1], check, held)
    expect not sim.measure(check)
  }

  expect sim.totals.measured_qubits == 0 and held.all(qubit => sim.has(qubit))
}
