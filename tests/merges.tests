// Tests the collections that come before a merge because its array is large. Most also hold a
// group of 22 qubits, so that the load alone would call for none.

import qubits { Qubit, Ref, Report, Simulator }
import ../plain { is_close }
import ./helpers { added_since, expectation_of, gibibyte }

data Held { large: List<Qubit>, a: Qubit, objects: List<Ref>, temporaries: List<Qubit> = [] }

// Makes the group, a separate qubit in a superposition and some objects, and then collects.
fn set_up(edit sim: Simulator, object_count: Size) -> Held {
  large = List.filled_by(22, _ => sim.allocate(()))
  sim.apply(:ry(1.0), large[0])
  sim.controlled(:z, large[1..], large[0], large)
  a = sim.allocate(large)
  sim.apply(:h, a)
  held = Held { large, a, objects: List.filled_by(object_count, _ => sim.store(())) }
  sim.collect(held)
  held
}

// test/speed.sh times these rounds beside a group of 26.
test "a large group doesn't let abandoned qubits swell a small one" {
  set_time_limit(120s)
  var sim = Simulator.new(1, gibibyte)
  held = set_up(edit sim, 0)
  before = sim.totals
  x_before = expectation_of(sim, [(held.large[0], :x)])
  for round in 1..=1000 {
    sim.cnot(held.a, sim.allocate(held), held)
    if round == 15 {
      expect added_since(before, sim.totals) == Report {}
      expect sim.array_size(held.a) == 65_536
    }

    if round == 16 {
      expect added_since(before, sim.totals) == Report { collections: 1, measured_qubits: 15 }
      expect sim.array_size(held.a) == 4
    }
  }

  expect added_since(before, sim.totals) == Report { collections: 66, measured_qubits: 990 }
  expect sim.array_size(held.a) == 2048
  expect sim.bytes_used() == 67_141_632
  expect sim.array_size(held.large[0]) == 1 << 22 and sim.is_exact(held.large[0])
  expect expectation_of(sim, [(held.large[0], :x)]) == x_before
}

test "a merge doesn't collect until it passes 256 bytes for each qubit and object" {
  set_time_limit(120s)
  (object_count, collecting_round) = each((8152, 16), (8153, 17))
  var sim = Simulator.new(1, gibibyte)
  held = set_up(edit sim, object_count)
  before = sim.totals
  for _ in 1..collecting_round { sim.cnot(held.a, sim.allocate(held), held) }
  expect added_since(before, sim.totals) == Report {}
  sim.cnot(held.a, sim.allocate(held), held)
  expect added_since(before, sim.totals)
    == Report { collections: 1, measured_qubits: collecting_round - 1 }
}

test "a large merge measures nothing that's held, and a gate that merges nothing doesn't collect" {
  set_time_limit(120s)
  var sim = Simulator.new(1, gibibyte)
  var held = set_up(edit sim, 0)
  before = sim.totals
  for round in 1..=19 {
    temporary = sim.allocate(held)
    held.temporaries.push(temporary)
    sim.cnot(held.a, temporary, held)
    expect added_since(before, sim.totals) == Report { collections: max(round - 15, 0) }
  }

  expect sim.is_exact(held.a) and is_close(sim.probability(held.a), 0.5)
  expect sim.bytes_used() == 83_886_080
  for _ in 0..10 { sim.cnot(held.a, held.temporaries[18], held) }
  expect added_since(before, sim.totals) == Report { collections: 4 }
}

test "a merge that has all three reasons to collect does so once" {
  var sim = Simulator.new(1, 1_048_608)
  group = List.filled_by(16, _ => sim.allocate(()))
  sim.controlled(:z, group[1..], group[0], group)
  extra = sim.allocate(group)
  before = sim.totals
  if each(false, true) {
    expect sim.cnot(group[0], extra, group) fails :over_memory_limit(1_048_608)
    expect added_since(before, sim.totals) == Report { collections: 1 }
    expect sim.group_count() == 2 and sim.bytes_used() == 1_048_608
  } else {
    sim.cnot(group[0], extra, group[..15])
    expect added_since(before, sim.totals) == Report { collections: 1, measured_qubits: 1 }
    expect not sim.has(group[15]) and sim.is_exact(extra)
    expect sim.group_count() == 1 and sim.bytes_used() == 1_048_576
  }
}
