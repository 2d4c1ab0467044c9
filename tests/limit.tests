// Tests the collections and the refusals that come from the memory limit.

import qubits { Report, Simulator }
import ./helpers { entangled }

const largest_limit = 1 << 56

test "a merge that just fits doesn't collect, and one that's a byte over does" {
  short_by = each(0, 1)
  var sim = Simulator.new(1, 32 * 16 - short_by)
  left = entangled(edit sim, 3, ())[0]
  right = entangled(edit sim, 2, left)
  expect sim.totals.collections == 0
  sim.cnot(left, right[0], right)
  expect sim.totals == Report { collections: short_by, measured_qubits: 2 * short_by }
  expect sim.array_size(left) == if short_by == 0 { 32 } else { 8 }
}

test "the limit is on all the arrays together" {
  var sim = Simulator.new(1, 23 * 16)
  bystanders = entangled(edit sim, 3, ())
  left = entangled(edit sim, 2, bystanders)
  right = entangled(edit sim, 2, (bystanders, left))
  expect sim.cnot(left[0], right[0], (bystanders, left, right)) fails :over_memory_limit(368)
  sim.cnot(left[0], right[0], (left, right))
  expect sim.totals == Report { collections: 2, dropped_groups: 1, dropped_qubits: 3 }
}

test "a gate's own qubits survive its collection, though no root holds them" {
  var sim = Simulator.new(1, 16 * 16)
  controls = [entangled(edit sim, 2, ())[1], entangled(edit sim, 2, ())[0]]
  target = sim.allocate(())
  sim.controlled(:x, controls, target, ())
  expect sim.totals.measured_qubits == 2 and sim.array_size(target) == 8
  expect sim.measure(target) == (sim.measure(controls[0]) and sim.measure(controls[1]))
}

test "a gate that's refused merges nothing, even if some of its groups would fit" {
  var sim = Simulator.new(1, 7 * 16)
  all = List.filled_by(3, _ => sim.allocate(()))
  for control in all[..2] { sim.apply(:x, control) }
  expect sim.controlled(:x, all[..2], all[2], all) fails :over_memory_limit(112)
  expect sim.group_count() == 3 and sim.probability(all[2]) == 0.0
}

test "a merge that's too large to count is refused" {
  var sim = Simulator.new(1, largest_limit)
  all = List.filled_by(each(53, 62, 63, 64, 200), _ => sim.allocate(()))
  expect sim.controlled(:x, all[1..], all[0], ()) fails :over_memory_limit(largest_limit)
}

test "allocating collects when it has to, and fails if every qubit is held" {
  var sim = Simulator.new(1, 64)
  held = sim.allocate(())
  for _ in 0..10 { _ = sim.allocate(held) }
  expect sim.totals == Report { collections: 9, dropped_groups: 9, dropped_qubits: 9 }
  expect sim.allocate((held, sim.allocate(held))) fails :over_memory_limit(64)

  var full = Simulator.new(1, each(0, 31))
  expect full.allocate(()) fails :over_memory_limit(_)
}

test "a program can abandon entangled qubits forever in a fixed amount of memory" {
  var sim = Simulator.new(1, 1024)
  kept = entangled(edit sim, 3, ())
  for _ in 0..500 {
    sim.cnot(kept[0], sim.allocate(kept), kept)
    expect sim.bytes_used() <= 1024
  }

  expect sim.totals.measured_qubits + sim.qubit_count() == 503
  expect sim.measure(kept[1]) == sim.measure(kept[2])
}
