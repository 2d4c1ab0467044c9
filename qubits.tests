import ./plain { is_close }

data Node { qubit: Qubit, next: Ref? = none }

test "an abandoned half of a Bell pair is measured out, and its partner is fair over seeds" {
  var ones = 0
  for seed in 0..1000 {
    var sim = Simulator.new(seed)
    kept = sim.allocate()
    abandoned = sim.allocate()
    sim.apply(:h, kept)
    sim.cnot(kept, abandoned)
    expect is_close(sim.probability(kept), 0.5) and sim.array_size(kept) == 4
    expect sim.collect(kept) == Report { collections: 1, measured_qubits: 1 }
    expect sim.array_size(kept) == 2 and sim.bytes_used() == 32 and not sim.has(abandoned)
    ones += Int(sim.measure(kept))
  }

  expect 450 <= ones <= 550  // That's three standard deviations.
}

test "qubits that are only reached through objects stay in superposition" {
  var sim = Simulator<Node>.new(1)
  far = sim.allocate()
  near = sim.allocate()
  sim.apply(:h, far)
  sim.cnot(far, near)
  tail = sim.store(Node { qubit: far })
  head = sim.store(Node { qubit: near, next: tail })
  if edit sim.object(tail) is some(node) { node.next = head }
  expect sim.collect(head) == Report { collections: 1 }

  // Undoing the gates only gives 0 if neither qubit was measured.
  sim.cnot(far, near)
  sim.apply(:h, far)
  expect is_close(sim.joint_probability([(far, false), (near, false)]), 1.0)

  _ = sim.collect(())
  expect sim.totals
    == Report { collections: 2, dropped_groups: 1, dropped_qubits: 2, freed_objects: 2 }
  expect sim.object(head) is none and sim.object_count() == 0 and sim.bytes_used() == 0
}

test "a collected qubit is refused by every call, and can't be revived" {
  var sim = Simulator.new(1)
  gone = sim.allocate()
  _ = sim.collect(())
  live = sim.allocate()
  _ = sim.collect((gone, live))
  expect sim.apply(:x, gone) fails :collected(gone)
  expect sim.cnot(gone, live) fails :collected(gone)
  expect sim.cnot(live, gone) fails :collected(gone)
  expect sim.measure(gone) fails :collected(gone)
  expect sim.probability(gone) fails :collected(gone)
  expect sim.array_size(gone) fails :collected(gone)
  expect sim.qubit_count() == 1 and sim.probability(live) == 0.0
}

test "a repeated qubit or a bad angle is refused before anything is merged" {
  var sim = Simulator.new(1)
  a = sim.allocate()
  b = sim.allocate()
  expect sim.cnot(a, a) fails :repeated(a)
  expect sim.controlled(:x, [a, a], b) fails :repeated(a)
  expect sim.joint_probability([(a, true), (a, false)]) fails :repeated(a)
  expect sim.apply(:rx(0.0 / 0.0), a) fails :angle_not_finite
  expect sim.controlled(:phase(F64.infinity()), [a], b) fails :angle_not_finite
  expect sim.group_count() == 2 and sim.joint_probability([(a, false), (b, false)]) == 1.0
}

test "the collector doesn't use up the program's draws" (seed: Int) {
  expect coin_flips(seed, true) == coin_flips(seed, false)
}

fn coin_flips(seed: Int, collects: Bool) -> List<Bool> {
  var sim = Simulator.new(seed)
  coin = sim.allocate()
  other = sim.allocate()
  List.filled_by(8, _ => {
    sim.cnot(other, sim.allocate())
    if collects { _ = sim.collect((coin, other)) }
    sim.apply(:h, coin)
    sim.measure(coin)
  })
}
