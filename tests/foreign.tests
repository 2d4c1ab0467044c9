// Tests what a simulator makes of the handles of one that has a different seed.

import qubits { Qubit, Report, Simulator }

const gibibyte = 1 << 30

test "another simulator's qubit is refused by every call" {
  var first = Simulator.new(1, gibibyte), second = Simulator.new(2, gibibyte)
  a = first.allocate(())
  b = second.allocate(())
  expect second.apply(:x, a) fails _
  expect a != b and not second.has(a) and second.probability(b) == 0.0
}

test "another simulator's handles keep nothing alive in the roots" {
  var first = Simulator<Qubit>.new(1, gibibyte), second = Simulator<Qubit>.new(2, gibibyte)
  a = first.allocate(())
  ref = first.store(a)
  _ = second.store(second.allocate(()))
  expect second.object(ref) is none
  expect second.collect((a, ref))
    == Report { collections: 1, dropped_groups: 1, dropped_qubits: 1, freed_objects: 1 }
  expect first.has(a) and first.object(ref) == a and first.totals == Report {}
}
