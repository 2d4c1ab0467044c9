// Tests what the public calls accept and refuse. tests/ has a file for each larger topic.

import ./plain { is_close }
import ./tests/helpers { gibibyte }

test "a collected qubit is refused by every call, and can't be revived" {
  var sim = Simulator.new(1, gibibyte)
  gone = sim.allocate(())
  sim.collect(())
  live = sim.allocate(())
  sim.collect((gone, live))
  expect sim.apply(:x, gone) fails :collected(gone)
  expect sim.cnot(gone, live, ()) fails :collected(gone)
  expect sim.cnot(live, gone, ()) fails :collected(gone)
  expect sim.measure(gone) fails :collected(gone)
  expect sim.probability(gone) fails :collected(gone)
  expect sim.array_size(gone) fails :collected(gone)
  expect sim.qubit_count() == 1 and sim.probability(live) == 0.0
}

test "a repeated qubit or a bad angle is refused before anything is merged" {
  var sim = Simulator.new(1, gibibyte)
  a = sim.allocate(())
  b = sim.allocate(())
  expect sim.cnot(a, a, ()) fails :repeated(a)
  expect sim.controlled(:x, [a, a], b, ()) fails :repeated(a)
  expect sim.joint_probability([(a, true), (a, false)]) fails :repeated(a)
  expect sim.apply(:rx(0.0 / 0.0), a) fails :angle_not_finite
  expect sim.controlled(:phase(F64.infinity()), [a], b, ()) fails :angle_not_finite
  expect sim.group_count() == 2 and sim.joint_probability([(a, false), (b, false)]) == 1.0
}

test "a huge angle turns a qubit as any other does" {
  var sim = Simulator.new(1, gibibyte)
  qubit = sim.allocate(())
  sim.apply(:ry(2e22), qubit)
  sine = -0.8522008497671888  // That's the sine of 10^22, from another library.
  expect is_close(sim.probability(qubit), sine * sine)
}

test "a gate with many controls only acts where all of them are 1" {
  count = each(0..=5)
  for values in 0..1 << count {
    var sim = Simulator.new(1, gibibyte)
    controls = List.filled_by(count, _ => sim.allocate(()))
    target = sim.allocate(())
    for k, control in controls {
      if plain.is_set(values, k) { sim.apply(:x, control) }
    }

    sim.controlled(:x, controls, target, ())
    expect sim.array_size(target) == 2 << count
    expect sim.measure(target) == (values == (1 << count) - 1)
  }
}

test "calls that need no qubit work under a limit of 0" {
  var sim = Simulator.new(1, 0)
  lowest = Term { weight: -F64.max_value() }
  expect sim.joint_probability([]) == 1.0
  expect sim.expectation([lowest, lowest]) == -F64.infinity()
  expect sim.collect(()) == Report { collections: 1 }
}

test "each error has a message" {
  qubit = Qubit { seed: 1, number: 3 }
  expect "{Error.collected(qubit)}" == "qubit 3 was collected, since no root led to it"
  expect "{Error.foreign(qubit)}" == "qubit 3 belongs to another simulator"
  expect "{Error.repeated(qubit)}" == "qubit 3 was given twice"
  expect "{Error.angle_not_finite}" == "the gate's angle isn't a finite number"
  expect "{Error.weight_not_finite}" == "a term's weight isn't a finite number"
  expect "{Error.too_many_qubits}" == "a density matrix can have at most 10 qubits"
  expect "{Error.over_memory_limit(64)}"
    == "the qubits in use need more than memory_limit, 64 bytes"
}
