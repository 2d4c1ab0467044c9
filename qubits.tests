import ./plain { is_close }
import ./tests/helpers { entangled, gibibyte }

const largest_limit = 1 << 56

data Node { qubit: Qubit, next: Ref? = none }

test "an abandoned half of a Bell pair is measured out, and its partner is fair over seeds" {
  var ones = 0
  for seed in 0..1000 {
    var sim = Simulator.new(seed, gibibyte)
    kept = sim.allocate(())
    abandoned = sim.allocate(())
    sim.apply(:h, kept)
    sim.cnot(kept, abandoned, ())
    expect is_close(sim.probability(kept), 0.5) and sim.array_size(kept) == 4
    expect sim.collect(kept) == Report { collections: 1, measured_qubits: 1 }
    expect sim.array_size(kept) == 2 and sim.bytes_used() == 32 and not sim.has(abandoned)
    ones += Int(sim.measure(kept))
  }

  expect 450 <= ones <= 550  // That's three standard deviations.
}

test "qubits that are only reached through objects stay in superposition" {
  var sim = Simulator<Node>.new(1, gibibyte)
  far = sim.allocate(())
  near = sim.allocate(())
  sim.apply(:h, far)
  sim.cnot(far, near, ())
  tail = sim.store(Node { qubit: far })
  head = sim.store(Node { qubit: near, next: tail })
  if edit sim.object(tail) is some(node) { node.next = head }
  expect sim.collect(head) == Report { collections: 1 }

  // Undoing the gates only gives 0 if neither qubit was measured.
  sim.cnot(far, near, ())
  sim.apply(:h, far)
  expect is_close(sim.joint_probability([(far, false), (near, false)]), 1.0)

  sim.collect(())
  expect sim.totals
    == Report { collections: 2, dropped_groups: 1, dropped_qubits: 2, freed_objects: 2 }
  expect sim.object(head) is none and sim.object_count() == 0 and sim.bytes_used() == 0
}

test "a collected qubit is refused by every call, and can't be revived" {
  var sim = Simulator.new(1, gibibyte)
  gone = sim.allocate(())
  sim.collect(())
  live = sim.allocate(())
  sim.collect((gone, live))
  expect sim.apply(:x, gone) fails :collected(gone)
  expect sim.cnot(gone, live, ()) fails :collected(gone)
  expect sim.cnot(live, gone, ()) fails :collected(gone)
  expect sim.measure(gone) fails :collected(gone)
  expect sim.probability(gone) fails :collected(gone)
  expect sim.array_size(gone) fails :collected(gone)
  expect sim.qubit_count() == 1 and sim.probability(live) == 0.0
}

test "a repeated qubit or a bad angle is refused before anything is merged" {
  var sim = Simulator.new(1, gibibyte)
  a = sim.allocate(())
  b = sim.allocate(())
  expect sim.cnot(a, a, ()) fails :repeated(a)
  expect sim.controlled(:x, [a, a], b, ()) fails :repeated(a)
  expect sim.joint_probability([(a, true), (a, false)]) fails :repeated(a)
  expect sim.apply(:rx(0.0 / 0.0), a) fails :angle_not_finite
  expect sim.controlled(:phase(F64.infinity()), [a], b, ()) fails :angle_not_finite
  expect sim.group_count() == 2 and sim.joint_probability([(a, false), (b, false)]) == 1.0
}

test "a huge angle turns a qubit as any other does" {
  var sim = Simulator.new(1, gibibyte)
  qubit = sim.allocate(())
  sim.apply(:ry(2e22), qubit)
  sine = -0.8522008497671888  // That's the sine of 10^22, from another library.
  expect is_close(sim.probability(qubit), sine * sine)
}

test "a gate with many controls only acts where all of them are 1" {
  count = each(0..=5)
  for values in 0..1 << count {
    var sim = Simulator.new(1, gibibyte)
    controls = List.filled_by(count, _ => sim.allocate(()))
    target = sim.allocate(())
    for k, control in controls {
      if plain.is_set(values, k) { sim.apply(:x, control) }
    }

    sim.controlled(:x, controls, target, ())
    expect sim.array_size(target) == 2 << count
    expect sim.measure(target) == (values == (1 << count) - 1)
  }
}

test "a merge that just fits doesn't collect, and one that's a byte over does" {
  short_by = each(0, 1)
  var sim = Simulator.new(1, 32 * 16 - short_by)
  left = entangled(edit sim, 3, ())[0]
  right = entangled(edit sim, 2, left)
  expect sim.totals.collections == 0
  sim.cnot(left, right[0], right)
  expect sim.totals == Report { collections: short_by, measured_qubits: 2 * short_by }
  expect sim.array_size(left) == if short_by == 0 { 32 } else { 8 }
}

test "the limit is on all the arrays together" {
  var sim = Simulator.new(1, 23 * 16)
  bystanders = entangled(edit sim, 3, ())
  left = entangled(edit sim, 2, bystanders)
  right = entangled(edit sim, 2, (bystanders, left))
  expect sim.cnot(left[0], right[0], (bystanders, left, right)) fails :over_memory_limit(368)
  sim.cnot(left[0], right[0], (left, right))
  expect sim.totals == Report { collections: 2, dropped_groups: 1, dropped_qubits: 3 }
}

test "a gate's own qubits survive its collection, though no root holds them" {
  var sim = Simulator.new(1, 16 * 16)
  controls = [entangled(edit sim, 2, ())[1], entangled(edit sim, 2, ())[0]]
  target = sim.allocate(())
  sim.controlled(:x, controls, target, ())
  expect sim.totals.measured_qubits == 2 and sim.array_size(target) == 8
  expect sim.measure(target) == (sim.measure(controls[0]) and sim.measure(controls[1]))
}

test "a gate that's refused merges nothing, even if some of its groups would fit" {
  var sim = Simulator.new(1, 7 * 16)
  all = List.filled_by(3, _ => sim.allocate(()))
  for control in all[..2] { sim.apply(:x, control) }
  expect sim.controlled(:x, all[..2], all[2], all) fails :over_memory_limit(112)
  expect sim.group_count() == 3 and sim.probability(all[2]) == 0.0
}

test "a merge that's too large to count is refused" {
  var sim = Simulator.new(1, largest_limit)
  all = List.filled_by(each(53, 62, 63, 64, 200), _ => sim.allocate(()))
  expect sim.controlled(:x, all[1..], all[0], ()) fails :over_memory_limit(largest_limit)
}

test "allocating collects when it has to, and fails if every qubit is held" {
  var sim = Simulator.new(1, 64)
  held = sim.allocate(())
  for _ in 0..10 { _ = sim.allocate(held) }
  expect sim.totals == Report { collections: 9, dropped_groups: 9, dropped_qubits: 9 }
  expect sim.allocate((held, sim.allocate(held))) fails :over_memory_limit(64)

  var full = Simulator.new(1, each(0, 31))
  expect full.allocate(()) fails :over_memory_limit(_)
}

test "a program can abandon entangled qubits forever in a fixed amount of memory" {
  var sim = Simulator.new(1, 1024)
  kept = entangled(edit sim, 3, ())
  for _ in 0..500 {
    sim.cnot(kept[0], sim.allocate(kept), kept)
    expect sim.bytes_used() <= 1024
  }

  expect sim.totals.measured_qubits + sim.qubit_count() == 503
  expect sim.measure(kept[1]) == sim.measure(kept[2])
}

test "a survivor keeps its state through thousands of collections" {
  var sim = Simulator.new(1, 128)
  kept = sim.allocate(())
  sim.apply(:ry(1.0), kept)
  for _ in 0..3000 {
    // This merges the two without entangling them, so neither hidden outcome may matter.
    temporary = sim.allocate(kept)
    sim.apply(:h, temporary)
    sim.cnot(kept, temporary, kept)
  }

  expect sim.totals.measured_qubits >= 2998
  sim.apply(:ry(-1.0), kept)
  expect sim.probability(kept) < 1e-24
}

test "calls that need no qubit work under a limit of 0" {
  var sim = Simulator.new(1, 0)
  lowest = Term { weight: -F64.max_value() }
  expect sim.joint_probability([]) == 1.0
  expect sim.expectation([lowest, lowest]) == -F64.infinity()
  expect sim.collect(()) == Report { collections: 1 }
}

test "each error has a message" {
  qubit = Qubit { seed: 1, number: 3 }
  expect "{Error.collected(qubit)}" == "qubit 3 was collected, since no root led to it"
  expect "{Error.foreign(qubit)}" == "qubit 3 belongs to another simulator"
  expect "{Error.repeated(qubit)}" == "qubit 3 was given twice"
  expect "{Error.angle_not_finite}" == "the gate's angle isn't a finite number"
  expect "{Error.weight_not_finite}" == "a term's weight isn't a finite number"
  expect "{Error.too_many_qubits}" == "a density matrix can have at most 10 qubits"
  expect "{Error.over_memory_limit(64)}"
    == "the qubits in use need more than memory_limit, 64 bytes"
}
