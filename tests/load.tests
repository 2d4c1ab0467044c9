// Tests the collections that come before the limit is reached, because the load has grown.

import qubits { Qubit, Report, Simulator }
import ../plain { is_close }
import ./helpers { gibibyte }

test "entangled temporaries are collected long before a generous limit" {
  var sim = Simulator.new(1, gibibyte)
  mine = sim.allocate(())
  for round in 1..=1000 {
    temporary = sim.allocate(mine)
    if round == 15 { expect sim.totals.collections == 0 }
    sim.cnot(mine, temporary, mine)
    if round == 15 {
      expect sim.totals == Report { collections: 1, measured_qubits: 14 } and sim.bytes_used() == 64
    }
  }

  expect sim.totals == Report { collections: 71, measured_qubits: 994 }
  expect sim.qubit_count() == 7 and sim.bytes_used() == 2048
}

// test/memory.sh makes five million of these checks, and measures the process.
test "check qubits that were measured and abandoned don't pile up" {
  var sim = Simulator.new(1, 64 << 20), held = List<Qubit>()
  for _ in 0..3 { held.push(sim.allocate(held)) }
  for round in 0..10_000 {
    check = sim.allocate(held)
    expect sim.qubit_count() <= 3640
    sim.cnot(held[round % 2], check, held)
    sim.cnot(held[round % 2 + 1], check, held)
    expect not sim.measure(check)
  }

  expect sim.totals.measured_qubits == 0 and held.all(qubit => sim.has(qubit))
}

test "a group that's wholly held is collected each time it doubles, and never measured" {
  var sim = Simulator.new(1, gibibyte)
  var held: List<Qubit> = [sim.allocate(())]
  sim.apply(:h, held[0])
  for round in 1..=19 {
    held.push(sim.allocate(held))
    expect sim.totals.collections == max(round - 15, 0)
    sim.cnot(held[0], held[round], held)
    expect sim.totals == Report { collections: max(round - 14, 0) }
  }

  expect sim.bytes_used() == 16_777_216
  for qubit in held { expect is_close(sim.probability(qubit), 0.5) }
}

test "a load of exactly 1 MiB isn't collected, and the next qubit collects it" {
  var sim = Simulator<Int>.new(1, gibibyte)
  for number in 0..4087 { _ = sim.store(number) }
  for _ in 0..8 { _ = sim.allocate(()) }
  expect sim.bytes_used() + 256 * (sim.qubit_count() + sim.object_count()) == 1_048_576
  expect sim.totals == Report {}

  _ = sim.allocate(())
  expect sim.totals
    == Report { collections: 1, dropped_groups: 8, dropped_qubits: 8, freed_objects: 4087 }
  expect sim.qubit_count() == 1
}

test "qubits that are all held are traced once for each doubling, and none is refused" {
  set_time_limit(120s)
  var sim = Simulator.new(1, each(gibibyte, 3_200_000))
  var held = List<Qubit>(), collecting = List<Int>()
  for count in 1..=100_000 {
    held.push(sim.allocate(held))
    if sim.totals.collections > collecting.size { collecting.push(count) }
  }

  expect collecting == [3641, 7281, 14_561, 29_121, 58_241]
  expect sim.totals == Report { collections: 5 } and sim.qubit_count() == 100_000
}

test "a gate that merges nothing collects too, unless it's invalid or takes no roots" {
  var sim = Simulator<Int>.new(1, gibibyte)
  p = sim.allocate(())
  q = sim.allocate(p)
  sim.cnot(p, q, ())
  for number in 0..5000 { _ = sim.store(number) }
  sim.apply(:x, p)
  expect sim.cnot(p, p, ()) fails :repeated(p)
  expect sim.totals == Report {} and sim.object_count() == 5000

  sim.cnot(p, q, ())
  expect sim.totals == Report { collections: 1, freed_objects: 5000 }
  expect sim.joint_probability([(p, true), (q, true)]) == 1.0
}

test "a collection sets the next bound, even one that was asked for or that ends in a refusal" {
  is_refused = each(false, true)
  var sim = Simulator<Int>.new(1, 32)
  qubit = sim.allocate(())
  held = (qubit, List.filled_by(3000, number => sim.store(number)))
  if is_refused {
    expect sim.allocate(held) fails :over_memory_limit(32)
  } else {
    sim.collect(held)
  }

  // That left 288 + 3,000 * 256, so 3,001 more objects stay within twice as much, and 3,002 don't.
  for number in 0..3001 { _ = sim.store(number) }
  sim.controlled(:x, [], qubit, held)
  expect sim.totals == Report { collections: 1 }
  _ = sim.store(0)
  sim.controlled(:x, [], qubit, held)
  expect sim.totals == Report { collections: 2, freed_objects: 3002 }
}

test "a copy of a simulator has its own load and its own objects" {
  var original = Simulator<Int>.new(1, gibibyte)
  ref = original.store(5)
  for _ in 0..3640 { _ = original.allocate(ref) }
  expect original.bytes_used() + 256 * (3640 + 1) == 1_048_576

  var twin = copy original
  if edit twin.object(ref) is some(number) { number = 6 }
  _ = twin.allocate(ref)
  expect twin.totals == Report { collections: 1, dropped_groups: 3640, dropped_qubits: 3640 }
  expect twin.qubit_count() == 1 and twin.object(ref) == 6
  expect original.totals == Report {}
  expect original.qubit_count() == 3640 and original.object(ref) == 5
}
