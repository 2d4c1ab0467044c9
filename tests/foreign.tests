// Tests what a simulator makes of the handles of another, or of a copy of itself.

import qubits { Qubit, Report, Simulator }
import ./helpers { gibibyte }

test "another simulator's qubit is refused by every call" {
  var first = Simulator.new(1, gibibyte), second = Simulator.new(2, gibibyte)
  a = first.allocate(())
  b = second.allocate(())
  expect second.apply(:x, a) fails :foreign(a)
  expect second.cnot(a, b, ()) fails :foreign(a)
  expect second.cnot(b, a, ()) fails :foreign(a)
  expect second.measure(a) fails :foreign(a)
  expect second.probability(a) fails :foreign(a)
  expect second.joint_probability([(b, false), (a, false)]) fails :foreign(a)
  expect second.array_size(a) fails :foreign(a)
  expect a != b and not second.has(a) and second.probability(b) == 0.0

  var twin = copy first
  twin.apply(:x, a)
  expect twin.probability(a) == 1.0
}

test "if several qubits are bad, the first decides the error" {
  var first = Simulator.new(1, gibibyte), second = Simulator.new(2, gibibyte)
  foreign = first.allocate(())
  gone = second.allocate(())
  live = second.allocate(())
  first.collect(())  // It's foreign to the second, whatever has become of it in the first.
  second.collect(live)
  expect second.cnot(foreign, gone, ()) fails :foreign(foreign)
  expect second.cnot(gone, foreign, ()) fails :collected(gone)
  expect second.cnot(foreign, foreign, ()) fails :foreign(foreign)
  expect second.controlled(:x, [live, live], foreign, ()) fails :repeated(live)
  expect second.controlled(:x, [live, foreign], live, ()) fails :foreign(foreign)
}

test "another simulator's handles keep nothing alive in the roots" {
  var first = Simulator<Qubit>.new(1, gibibyte), second = Simulator<Qubit>.new(2, gibibyte)
  a = first.allocate(())
  ref = first.store(a)
  _ = second.store(second.allocate(()))
  expect second.object(ref) is none
  expect second.collect((a, ref))
    == Report { collections: 1, dropped_groups: 1, dropped_qubits: 1, freed_objects: 1 }
  expect first.has(a) and first.object(ref) == a and first.totals == Report {}
}

test "going back to a saved copy revives a handle that was made since" {
  var sim = Simulator.new(1, gibibyte)
  saved = copy sim
  stale = sim.allocate(())
  sim = saved
  expect sim.apply(:x, stale) fails :collected(stale)

  fresh = sim.allocate(())
  expect fresh == stale
  sim.apply(:x, stale)
  expect sim.probability(fresh) == 1.0
}
