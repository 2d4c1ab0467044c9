// Tests that the qubits which a collection leaves keep their state, or their chances over seeds.

import qubits { Qubit, Ref, Report, Simulator }
import ../plain { is_close, is_set }
import ./helpers { gibibyte }

data Node { qubit: Qubit, next: Ref? = none }

test "an abandoned half of a Bell pair is measured out, and its partner is fair over seeds" {
  var ones = 0
  for seed in 0..1000 {
    var sim = Simulator.new(seed, gibibyte)
    kept = sim.allocate(())
    abandoned = sim.allocate(())
    sim.apply(:h, kept)
    sim.cnot(kept, abandoned, ())
    expect is_close(sim.probability(kept), 0.5) and sim.array_size(kept) == 4
    expect sim.collect(kept) == Report { collections: 1, measured_qubits: 1 }
    expect sim.array_size(kept) == 2 and sim.bytes_used() == 32 and not sim.has(abandoned)
    ones += Int(sim.measure(kept))
  }

  expect 450 <= ones <= 550  // That's three standard deviations.
}

test "qubits that are only reached through objects stay in superposition" {
  var sim = Simulator<Node>.new(1, gibibyte)
  far = sim.allocate(())
  near = sim.allocate(())
  sim.apply(:h, far)
  sim.cnot(far, near, ())
  tail = sim.store(Node { qubit: far })
  head = sim.store(Node { qubit: near, next: tail })
  if edit sim.object(tail) is some(node) { node.next = head }
  expect sim.collect(head) == Report { collections: 1 }

  // Undoing the gates only gives 0 if neither qubit was measured.
  sim.cnot(far, near, ())
  sim.apply(:h, far)
  expect is_close(sim.joint_probability([(far, false), (near, false)]), 1.0)

  sim.collect(())
  expect sim.totals
    == Report { collections: 2, dropped_groups: 1, dropped_qubits: 2, freed_objects: 2 }
  expect sim.object(head) is none and sim.object_count() == 0 and sim.bytes_used() == 0
}

test "a survivor keeps its state through thousands of collections" {
  var sim = Simulator.new(1, 128)
  kept = sim.allocate(())
  sim.apply(:ry(1.0), kept)
  for _ in 0..3000 {
    // This merges the two without entangling them, so neither hidden outcome may matter.
    temporary = sim.allocate(kept)
    sim.apply(:h, temporary)
    sim.cnot(kept, temporary, kept)
  }

  expect sim.totals.measured_qubits >= 2998
  sim.apply(:ry(-1.0), kept)
  expect sim.probability(kept) < 1e-24
}

// Entangles three qubits with three temporaries, collecting after each if `collects`, and carries
// on with gates that would show any harm to their phases. Returns the chance of each outcome.
fn final_chances(seed: Int, collects: Bool) -> List<F64> {
  var sim = Simulator.new(seed, gibibyte)
  kept = List.filled_by(3, _ => sim.allocate(()))
  for k, qubit in kept {
    sim.apply(:ry(0.9 + 0.4 * F64(k)), qubit)
    sim.cnot(qubit, kept[(k + 1) % 3], kept)
    temporary = sim.allocate(kept)
    sim.controlled(:rx(1.0 + F64(k)), [qubit], temporary, kept)
    if collects { sim.collect(kept) }
    sim.apply(:t, qubit)
    sim.apply(:h, qubit)
  }

  List.filled_by(8, bits => {
    sim.joint_probability(List.filled_by(3, k => (kept[k], is_set(bits, k))))
  })
}

test "over many seeds, survivors have the chances that they'd have with no collector" {
  set_time_limit(120s)
  runs = List.filled_by(4000, seed => final_chances(seed, true))
  for bits, expected in final_chances(0, false) {
    mean = runs.sum(run => run[bits]) / 4000.0
    variance = runs.sum(run => (run[bits] - mean).powi(2)) / 4000.0
    expect variance > 1e-4  // Otherwise the hidden outcomes would make no difference here.
    expect (mean - expected).abs() < 4.0 * (variance / 4000.0).sqrt()
  }
}

test "the same seed gives the same hidden outcomes" (seed: Int) {
  expect final_chances(seed, true) == final_chances(seed, true)
}
